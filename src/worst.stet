// Finds the worst years, without working out the exact loss of those that can't be among them.
//
// Each storm starts with a ceiling on its damage, and so each year with a ceiling on its loss. The
// storms of the years that stand highest are run exactly, until enough exact losses stand above all
// the ceilings that are left.
import parallel
import ./catalog { Catalog }
import ./contracts { Gross, Tower }
import ./ledger { Run, Strike }
import ./money { Amount }
import ./portfolio { Portfolio }
import ./ranking { Measure, Standing }

// Which of a year's storms have been run. The large ones, which could reach a layer, go first,
// since they're often enough to rule the year out.
type Progress = not_started | large_storms | all_storms

// A year stands no higher than `standing`, and exactly there once all of its storms have been run.
// There's a ceiling for each storm, and once the year is started, room for its exact loss.
data Contender {
  season: Size,
  ceilings: List<Amount>,
  strikes: List<Strike?> = [],
  progress: Progress = :not_started,
  standing: Standing = (0, 0, 1),
}

// Returns the `count` worst years by `measure`, or all those with storms if there are fewer.
pub fn run_worst(
  catalog: Catalog,
  portfolio: Portfolio,
  tower: Tower,
  measure: Measure,
  count: Int,
  span_size: Size,
) -> List<Run> {
  require count >= 1, span_size >= 1

  var contenders = parallel.filled_by(catalog.seasons.size, season => {
    ceilings =
      catalog.seasons[season].storms.map(storm => portfolio.survey.ceiling(catalog.track(storm)))
    var contender = Contender { season, ceilings }
    contender.update_standing(catalog, tower, measure)
    contender
  })

  // Each round takes more spare years, so that there are few rounds even if the ceilings are loose.
  var order = List.filled_by(contenders.size, season => season), spare = 1
  wanted = min(count, order.size)
  loop {
    order.sort_by(season => contenders[season].standing)
    leaders = order[..wanted]
    if leaders.all(season => contenders[season].progress is :all_storms) { break }

    is_early = leaders.any(season => contenders[season].progress is :not_started)
    goal: Progress = if is_early { :large_storms } else { :all_storms }
    seasons = order.first_items(wanted + spare + if is_early { wanted / 32 } else { 0 })
      .filter(season => Int(contenders[season].progress) < Int(goal))
    advance(edit contenders, seasons, goal, catalog, portfolio, tower, span_size)
    for season in seasons { contenders[season].update_standing(catalog, tower, measure) }
    spare *= 2
  }

  order[..wanted].map(season => {
    var strikes = List<Strike>()
    for strike in take contenders[season].strikes.take() { strikes.push(strike else Strike {}) }
    ledger.settle(catalog.seasons[season].year, edit strikes, tower)
  })
}

// Runs the storms that `seasons` need in order to reach `goal`. One with a ceiling of 0 never is.
fn advance(
  edit contenders: [Contender],
  seasons: [Int],
  goal: Progress,
  catalog: Catalog,
  portfolio: Portfolio,
  tower: Tower,
  span_size: Size,
) {
  require span_size >= 1

  small = if goal is :large_storms { tower.lowest_attachment() } else { 0 }
  var storms = List<(Int, Int)>()
  for season in seasons {
    edit contender = contenders[season]
    contender.progress = goal
    contender.strikes.grow_to(contender.ceilings.size, none)
    for s, ceiling in contender.ceilings {
      if ceiling > small and contender.strikes[s] is none { storms.push((season, s)) }
    }
  }

  chosen = storms.map(((season, s)) => catalog.seasons[season].storms[s])
  for i, strike in take ledger.strike_storms(catalog, chosen, portfolio, tower, span_size) {
    (season, s) = storms[i]
    contenders[season].strikes[s] = strike
  }
}

// The insurer's and the reinsurer's losses never fall when a storm's insured loss rises, so their
// worst case is that all of a ceiling is insured. The owners' is that none is.
fn Contender.update_standing(edit self, catalog: Catalog, tower: Tower, measure: Measure) {
  storms = List.filled_by(@ceilings.size, s => {
    if @strikes.get(s) is some(some(strike)) { return strike.gross }
    Gross { damage: @ceilings[s], insured: if measure is :owner { 0 } else { @ceilings[s] } }
  })

  @standing = measure.standing(ledger.settle_year(catalog.seasons[@season].year, storms, tower))
}
