// Finds the worst years, without working out the exact loss of those that can't be among them.
//
// Each storm starts with a ceiling on its damage, and so each year with a ceiling on its loss. The
// storms of the years that stand highest are run exactly, until enough exact losses stand above all
// the ceilings that are left.
part proofs/worst

import parallel
import ./catalog { Catalog, Season, Storm, YearNumber }
import ./contracts { Gross, Tower }
import ./ledger { Run, Strike, Year, batches_change_nothing, true_loss, true_losses }
import ./money { Amount, Total }
import ./portfolio { Portfolio }
import ./ranking { Measure, Standing }

// Which of a year's storms have been run. The large ones, which could reach a layer, go first,
// since they're often enough to rule the year out.
type Progress = not_started | large_storms | all_storms

// A year stands no higher than `standing`, and exactly there once all of its storms have been run.
// There's a ceiling for each storm, and once the year is started, room for its exact loss.
data Contender {
  year: YearNumber,
  ceilings: List<Amount>,
  strikes: List<Strike?> = [],
  progress: Progress = :not_started,
  standing: Standing = (0, 0, 1),
}

// What the search takes on trust from the vector code, which is only tested.
pub spec fn storms_run_true(catalog: Catalog, portfolio: Portfolio) -> Bool {
  batches_change_nothing(catalog, portfolio) and every season in catalog.seasons {
    every storm in season.storms {
      if ceiling_of(storm, catalog, portfolio) returns ceiling {
        true_loss(storm, catalog, portfolio).damage <= ceiling
      }
    }
  }
}

fn ceiling_of(storm: Storm, catalog: Catalog, portfolio: Portfolio) -> Amount {
  portfolio.survey.ceiling(catalog.track(storm))
}

// Returns the `count` worst years by `measure`, or all those with storms if there are fewer.
pub fn run_worst(
  catalog: Catalog,
  portfolio: Portfolio,
  tower: Tower,
  measure: Measure,
  count: Int,
  span_size: Size,
) -> List<Run> {
  require count >= 1, span_size >= 1
  claim result.size == min(count, catalog.seasons.size)
  claim every run in result { run.year.is_settled(tower) }

  claim if storms_run_true(catalog, portfolio) {
    are_worst(result.map(run => run.year), catalog, portfolio, tower, measure)
  }

  // Up to `count`, as many of them are over any bar as of all the catalog's years.
  claim if storms_run_true(catalog, portfolio) {
    every bar: Total {
      measure.years_losing_over(bar, result.map(run => run.year))
        == min(seasons_losing_over(bar, catalog, portfolio, tower, measure), count)
    }
  }

  (contenders, order) = search(catalog, portfolio, tower, measure, count, span_size)
  leaders = order.first_items(count)
  runs = leaders.map(y => contenders[y].settle(tower))
  spec years = runs.map(run => run.year)
  prove if storms_run_true(catalog, portfolio) {
    are_leaders(years, contenders, order, catalog, portfolio, tower, measure)
  } by {
    prove every i, y in leaders {
      years[i].is_true_to(catalog.seasons[y], catalog, portfolio, tower)
    } by {
      exact_when_complete(
        contenders[y],
        true_losses(catalog.seasons[y], catalog, portfolio),
        :damage,
      )
    }
  }

  proof if storms_run_true(catalog, portfolio) {
    leaders_are_worst(years, contenders, order, catalog, portfolio, tower, measure)
  }

  prove every bar: Total {
    if storms_run_true(catalog, portfolio) {
      measure.years_losing_over(bar, years)
        == min(seasons_losing_over(bar, catalog, portfolio, tower, measure), years.size)
    }
  } by {
    leaders_count(bar, years, contenders, order, catalog, portfolio, tower, measure)
  }

  runs
}

pub spec fn seasons_losing_over(
  bar: Int,
  catalog: Catalog,
  portfolio: Portfolio,
  tower: Tower,
  measure: Measure,
) -> Int {
  catalog.seasons.count(
    season => measure.of_storms(true_losses(season, catalog, portfolio), tower) > bar
  )
}

// Each of `years` is a different season's, with its storms' true losses, and every other season
// comes after them all.
pub spec fn are_worst(
  years: [Year],
  catalog: Catalog,
  portfolio: Portfolio,
  tower: Tower,
  measure: Measure,
) -> Bool {
  (every year in years {
    any season in catalog.seasons { year.is_true_to(season, catalog, portfolio, tower) }
  })
    and (every j in 0..years.size {
      every i in 0..j { years[i].number != years[j].number }
    })
    and every season in catalog.seasons {
      (any year in years { year.number == season.year }) or every year in years {
        comes_before(year, season, catalog, portfolio, tower, measure)
      }
    }
}

spec fn comes_before(
  year: Year,
  season: Season,
  catalog: Catalog,
  portfolio: Portfolio,
  tower: Tower,
  measure: Measure,
) -> Bool {
  storms = true_losses(season, catalog, portfolio)
  (loss, damage) = (measure.of_storms(storms, tower), storms.sum(storm => storm.damage))
  if measure.of(year.loss) != loss { return measure.of(year.loss) > loss }
  if year.loss.damage != damage { return year.loss.damage > damage }
  year.number < season.year
}

// Returns a contender for each season, and the seasons' positions from the worst to the best. The
// first `count` have had all of their storms run.
fn search(
  catalog: Catalog,
  portfolio: Portfolio,
  tower: Tower,
  measure: Measure,
  count: Int,
  span_size: Size,
) -> (List<Contender>, List<Int>) {
  require count >= 1, span_size >= 1
  claim result.0.size == catalog.seasons.size
  claim is_permutation(result.1, range_list(0, catalog.seasons.size))
  claim every y in result.1.first_items(count) { result.0[y].progress is :all_storms }
  claim every j in 0..result.1.size {
    every i in 0..j {
      result.0[result.1[i]].standing <= result.0[result.1[j]].standing
    }
  }

  claim if storms_run_true(catalog, portfolio) {
    are_right(result.0, catalog, portfolio, tower, measure)
  }

  var contenders = parallel.filled_by(
    catalog.seasons.size,
    y => Contender.new(y, catalog, portfolio, tower, measure),
  )

  // Each round takes more spare years, so that there are few rounds even if the ceilings are loose.
  var order = List.filled_by(contenders.size, y => y), spare = 1
  wanted = min(count, order.size)
  loop {
    invariant is_permutation(order, range_list(0, catalog.seasons.size))

    // No year is worse than its contender's standing, and a finished one is exactly there.
    invariant if storms_run_true(catalog, portfolio) {
      are_right(contenders, catalog, portfolio, tower, measure)
    }

    order.sort_by(y => contenders[y].standing)
    leaders = order[..wanted]
    if leaders.all(y => contenders[y].progress is :all_storms) { return (contenders, order) }

    is_early = leaders.any(y => contenders[y].progress is :not_started)
    goal: Progress = if is_early { :large_storms } else { :all_storms }
    chosen = order.first_items(wanted + spare + if is_early { early_extra(wanted) } else { 0 })
      .filter(y => Int(contenders[y].progress) < Int(goal))
    advance(edit contenders, chosen, goal, catalog, portfolio, tower, measure, span_size)
    spare *= 2
  }
}

// Some leaders drop back once their large storms have been run, and the years just behind take
// their places. Starting about 3% more years at once saves rounds for little work, and changes no
// answer.
fn early_extra(wanted: Size) -> Size { wanted / 32 }

fn Contender.new(
  y: Int,
  catalog: Catalog,
  portfolio: Portfolio,
  tower: Tower,
  measure: Measure,
) -> Contender {
  require 0 <= y < catalog.seasons.size
  claim if storms_run_true(catalog, portfolio) {
    result.is_right(
      catalog.seasons[y].year,
      true_losses(catalog.seasons[y], catalog, portfolio),
      tower,
      measure,
    )
  }

  season = catalog.seasons[y]
  ceilings = season.storms.map(storm => ceiling_of(storm, catalog, portfolio))
  var contender = Contender { year: season.year, ceilings }
  contender.update_standing(tower, measure)
  proof worst_case_is_right(contender, true_losses(season, catalog, portfolio), tower, measure)
  contender
}

// Brings the `chosen` contenders to `goal`.
fn advance(
  edit contenders: [Contender],
  chosen: [Int],
  goal: Progress,
  catalog: Catalog,
  portfolio: Portfolio,
  tower: Tower,
  measure: Measure,
  span_size: Size,
) {
  require span_size >= 1
  spec was_right = batches_change_nothing(catalog, portfolio)
    and are_right(old contenders, catalog, portfolio, tower, measure)
  claim if was_right { are_right(contenders, catalog, portfolio, tower, measure) }

  small = if goal is :large_storms { tower.lowest_attachment() } else { 0 }
  waiting = storms_above(contenders, chosen, small)
  storms = waiting.map(((y, s)) => catalog.seasons[y].storms[s])
  for i, strike in take ledger.strike_storms(catalog, storms, portfolio, tower, span_size) {
    invariant if was_right { are_right(contenders, catalog, portfolio, tower, measure) }
    invariant every y in chosen {
      every s, ceiling in contenders[y].ceilings {
        ceiling <= small or contenders[y].has_run(s) or waiting[i..].has((y, s))
      }
    }

    (y, s) = waiting[i]
    contenders[y].record(s, strike)
  }

  for y in chosen {
    contenders[y].progress = goal
    contenders[y].update_standing(tower, measure)
    prove if was_right {
      contenders[y].is_right(
        catalog.seasons[y].year,
        true_losses(catalog.seasons[y], catalog, portfolio),
        tower,
        measure,
      )
    } by {
      worst_case_is_right(
        contenders[y],
        true_losses(catalog.seasons[y], catalog, portfolio),
        tower,
        measure,
      )
    }
  }
}

// The storms that haven't been run and may do more than `small` damage, each as its contender's
// position and its own.
fn storms_above(contenders: [Contender], chosen: [Int], small: Amount) -> List<(Int, Int)> {
  claim every y in chosen {
    0 <= y < contenders.size and every s, ceiling in contenders[y].ceilings {
      ceiling <= small or contenders[y].has_run(s) or result.has((y, s))
    }
  }

  var storms = List<(Int, Int)>()
  for y in chosen {
    contender = contenders[y]
    for s, ceiling in contender.ceilings {
      if ceiling > small and not contender.has_run(s) { storms.push((y, s)) }
    }
  }

  storms
}

fn Contender.has_run(self, s: Int) -> Bool { @strikes.get(s) is some(some(_)) }

fn Contender.record(edit self, s: Int, take strike: Strike) {
  // A ceiling that's too low here could be hiding one of the worst years.
  require strike.gross.damage <= @ceilings[s]

  @strikes.grow_to(@ceilings.size, none)
  @strikes[s] = strike
}

// The insurer's and the reinsurer's losses never fall when a storm's insured loss rises, so their
// worst case is that all of a ceiling is insured. The owners' is that none is.
fn Contender.update_standing(edit self, tower: Tower, measure: Measure) {
  claim identical(self, Contender { ..old self, standing: @standing })
  claim @stands_at_worst_case(tower, measure)

  storms = List.filled_by(@ceilings.size, s => {
    if @strikes.get(s) is some(some(strike)) { return strike.gross }
    Gross { damage: @ceilings[s], insured: if measure is :owner { 0 } else { @ceilings[s] } }
  })

  @standing = measure.standing(ledger.settle_year(@year, storms, tower))
}

// A storm that was never run has a ceiling of 0.
fn Contender.settle(self, tower: Tower) -> Run {
  claim result.year.number == @year and result.year.is_settled(tower)
  claim if @has_run_above(0) {
    result.year.is_of(@worst_cases(:damage))
      and result.year.has_totals_of(@worst_cases(:damage), tower)
  }

  var strikes = List.filled_by(@ceilings.size, s => if @strikes.get(s) is some(some(strike)) {
    strike
  } else {
    Strike {}
  })

  ledger.settle(@year, edit strikes, tower)
}
