// Finds the worst years, without working out the exact loss of those that can't be among them.
//
// Each year starts with a ceiling on its loss. The years with the highest ceilings are run exactly,
// until enough exact losses stand above all the ceilings that are left.
import parallel
import ./catalog { Catalog, Season }
import ./contracts { Gross, Tower }
import ./ledger { Run, Year }
import ./portfolio { Portfolio }
import ./ranking { Measure, Standing }

// A year that hasn't been run stands no higher than `standing`.
data Contender { season: Size, standing: Standing, was_run: Bool }

// Returns years that include the `count` worst by `measure`, or all of them if there are fewer.
pub fn run_worst(
  catalog: Catalog,
  portfolio: Portfolio,
  tower: Tower,
  measure: Measure,
  count: Int,
  span_size: Size,
) -> List<Run> {
  require count >= 1, span_size >= 1

  var contenders = parallel.filled_by(catalog.seasons.size, season => {
    year = at_most(catalog.seasons[season], portfolio, tower, measure)
    Contender { season, standing: measure.standing(year), was_run: false }
  })

  // Each round takes more spare years, so that there are few rounds even if the ceilings are loose.
  var runs = List<Run>(), spare = 1
  loop {
    contenders.sort_by(contender => contender.standing)
    if contenders.first_items(count).all(contender => contender.was_run) { return runs }

    edit leaders = contenders.first_items(min(count, contenders.size) + spare)
    seasons = leaders.filter(one => not one.was_run).map(one => one.season)
    var next = runs.size
    runs.append(ledger.run_seasons(catalog, seasons, portfolio, tower, span_size))
    for edit leader in leaders {
      if leader.was_run { continue }
      (leader.standing, leader.was_run) = (measure.standing(runs[next].year), true)
      next += 1
    }

    spare *= 2
  }
}

// A year whose damage and whose loss by `measure` are at least the real one's. The insurer's and
// the reinsurer's losses never fall when a storm's insured loss rises, so their worst case is that
// all the damage is insured. The owners' is that none is.
fn at_most(season: Season, portfolio: Portfolio, tower: Tower, measure: Measure) -> Year {
  storms = season.storms.map(storm => {
    damage = portfolio.survey.ceiling(storm.track)
    Gross { damage, insured: if measure is :owner { 0 } else { damage } }
  })

  ledger.settle_year(season.year, storms, tower)
}
