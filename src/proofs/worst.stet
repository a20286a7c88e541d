// Why the years that the search ends with are the worst.
part of worst

// Each ceiling is at least its storm's damage, and each storm that's been run has its true loss.
spec fn Contender.knows(self, losses: [Gross]) -> Bool {
  @ceilings.size == losses.size and every s, loss in losses {
    loss.damage <= @ceilings[s]
      and if @strikes.get(s) is some(some(strike)) { strike.gross == loss }
  }
}

spec fn Contender.has_run_above(self, small: Int) -> Bool {
  every s, ceiling in @ceilings { ceiling <= small or @has_run(s) }
}

spec fn Contender.is_right(
  self,
  year: Int,
  losses: [Gross],
  tower: Tower,
  measure: Measure,
) -> Bool {
  (loss, damage) = (measure.of_storms(losses, tower), losses.sum(storm => storm.damage))
  @knows(losses)
    and @year == year
    and @standing.2 == year
    and -@standing.0 >= loss
    and -@standing.1 >= damage
    and if @progress is :all_storms {
      @has_run_above(0) and -@standing.0 == loss and -@standing.1 == damage
    }
}

spec fn are_right(
  contenders: [Contender],
  catalog: Catalog,
  portfolio: Portfolio,
  tower: Tower,
  measure: Measure,
) -> Bool {
  contenders.size == catalog.seasons.size and every y, season in catalog.seasons {
    contenders[y].is_right(season.year, true_losses(season, catalog, portfolio), tower, measure)
  }
}

spec fn Contender.stands_at_worst_case(self, tower: Tower, measure: Measure) -> Bool {
  @standing.2 == @year
    and -@standing.0 == measure.of_storms(@worst_cases(measure), tower)
    and -@standing.1 == @worst_cases(measure).sum(storm => storm.damage)
}

spec fn Contender.worst_cases(self, measure: Measure) -> [Gross] {
  claim result.size == @ceilings.size

  range_list(0, @ceilings.size).map(s => {
    ceiling = @ceilings[s]
    if @strikes.get(s) is some(some(strike)) { return strike.gross }
    Gross { damage: ceiling, insured: if measure is :owner { 0 } else { ceiling } }
  })
}

proof fn worst_case_is_right(
  contender: Contender,
  losses: [Gross],
  tower: Tower,
  measure: Measure,
) {
  claim if contender.knows(losses)
      and contender.stands_at_worst_case(tower, measure)
      and (contender.progress is not :all_storms or contender.has_run_above(0)) {
    contender.is_right(contender.year, losses, tower, measure)
  }

  if contender.knows(losses) {
    worst = contender.worst_cases(measure)
    worse_storms_stand_higher(worst, losses, tower, measure)
  }
}

spec fn is_worse(storm: Gross, other: Gross, measure: Measure) -> Bool {
  storm.damage >= other.damage
    and if measure is :owner {
      storm.damage - storm.insured >= other.damage - other.insured
    } else {
      storm.insured >= other.insured
    }
}

proof fn worse_storms_stand_higher(
  storms: [Gross],
  others: [Gross],
  tower: Tower,
  measure: Measure,
) {
  require storms.size == others.size
  require every s in 0..storms.size { is_worse(storms[s], others[s], measure) }
  claim storms.sum(storm => storm.damage) >= others.sum(storm => storm.damage)
  claim measure.of_storms(storms, tower) >= measure.of_storms(others, tower)

  if measure is not :owner { ledger.recoveries_rise_slowly(others, storms, tower) }
}

proof fn exact_when_complete(contender: Contender, losses: [Gross], measure: Measure) {
  claim if contender.knows(losses) and contender.has_run_above(0) {
    identical(contender.worst_cases(measure), losses)
  }
}

// `years` are those of the first contenders in `order`, which is by standing.
spec fn are_leaders(
  years: [Year],
  contenders: [Contender],
  order: [Int],
  catalog: Catalog,
  portfolio: Portfolio,
  tower: Tower,
  measure: Measure,
) -> Bool {
  are_right(contenders, catalog, portfolio, tower, measure)
    and is_permutation(order, range_list(0, contenders.size))
    and years.size <= order.size
    and (every y in order { 0 <= y < contenders.size })
    and (every j in 0..order.size {
      every i in 0..j {
        contenders[order[i]].standing <= contenders[order[j]].standing
      }
    })
    and every i, year in years {
      contenders[order[i]].progress is :all_storms
        and year.is_true_to(catalog.seasons[order[i]], catalog, portfolio, tower)
    }
}

proof fn leaders_are_worst(
  years: [Year],
  contenders: [Contender],
  order: [Int],
  catalog: Catalog,
  portfolio: Portfolio,
  tower: Tower,
  measure: Measure,
) {
  require are_leaders(years, contenders, order, catalog, portfolio, tower, measure)
  claim are_worst(years, catalog, portfolio, tower, measure)
}

proof fn leaders_count(
  bar: Int,
  years: [Year],
  contenders: [Contender],
  order: [Int],
  catalog: Catalog,
  portfolio: Portfolio,
  tower: Tower,
  measure: Measure,
) {
  require are_leaders(years, contenders, order, catalog, portfolio, tower, measure)
  claim measure.years_losing_over(bar, years)
    == min(seasons_losing_over(bar, catalog, portfolio, tower, measure), years.size)

  losses =
    catalog.seasons.map(season => measure.of_storms(true_losses(season, catalog, portfolio), tower))
  leading = years.map(year => measure.of(year.loss))

  highest_count(bar, leading, losses, order)
}

proof fn highest_count(bar: Int, leading: [Int], losses: [Int], order: [Int]) {
  require is_permutation(order, range_list(0, losses.size)), leading.size <= order.size
  require every y in order { 0 <= y < losses.size }
  require every i in 0..leading.size { leading[i] == losses[order[i]] }
  require every i in 0..leading.size {
    every j in leading.size..order.size { losses[order[i]] >= losses[order[j]] }
  }

  claim leading.count(loss => loss > bar) == min(losses.count(loss => loss > bar), leading.size)

  sorted = order.map(y => losses.get(y) else 0)
  prove sorted.count(loss => loss > bar) == losses.count(loss => loss > bar)
  rest = sorted[leading.size..]
  prove sorted == leading + rest
}
