// Ranks the years from worst to best, and reads off the loss at a given rarity.
import ./catalog { YearNumber }
import ./contracts { Gross, Tower }
import ./ledger { Year, recovered }
import ./money { Loss, Total, rounded_ratio }

// Which part of a year's loss makes it bad.
pub table Measure | title: Str {
  damage          | "total damage"
  owner           | "the owners' loss"
  insurer         | "the insurer's loss"
  reinsurer       | "the reinsurer's loss"
}

pub fn Measure.of(self, loss: Loss) -> Total {
  match self {
    :damage => loss.damage
    :owner => loss.owner
    :insurer => loss.insurer
    :reinsurer => loss.reinsurer
  }
}

// The same, of a year that has these storms.
pub spec fn Measure.of_storms(self, storms: [Gross], tower: Tower) -> Int {
  match self {
    :damage => storms.sum(storm => storm.damage)
    :owner => storms.sum(storm => storm.damage - storm.insured)
    :insurer => storms.sum(storm => storm.insured) - recovered(storms, tower.layers)
    :reinsurer => recovered(storms, tower.layers)
  }
}

// The lower a year's standing, the worse it is.
pub type Standing = (i128, i128, YearNumber)

// Caps make many years tie. Then the one with more damage is worse, and then the earlier one.
pub fn Measure.standing(self, year: Year) -> Standing { @standing_of(year.number, year.loss) }

fn Measure.standing_of(self, number: YearNumber, loss: Loss) -> Standing {
  (-@of(loss), -loss.damage, number)
}

// The R of "1 in R years".
pub type Period = Int where it >= 1, "must be at least 1"

// `index` is a position in the years that were ranked.
pub data RankedYear { index: Size, number: YearNumber, loss: Loss }

spec fn Measure.is_as_bad(self, year: RankedYear, other: RankedYear) -> Bool {
  if @of(year.loss) != @of(other.loss) { return @of(year.loss) > @of(other.loss) }
  if year.loss.damage != other.loss.damage { return year.loss.damage > other.loss.damage }
  year.number <= other.number
}

// `worst_first` has the years that it was given, and the rest of `year_count` come after them, with
// no loss. The report gives it only the worst years, so it's right only as far down as those go.
pub type Ranking {
  pub readonly measure: Measure,
  pub readonly year_count: YearNumber,
  pub readonly worst_first: List<RankedYear>,
}
  claim every i in 0..@worst_first.size {
    every j in i..@worst_first.size { @measure.is_as_bad(@worst_first[i], @worst_first[j]) }
  }

// A year that's left out counts as having no storms, so `years` has to include the worst ones, as
// far down as any rank that will be asked for.
pub fn Ranking.new(years: [Year], year_count: YearNumber, measure: Measure) -> Ranking {
  require years.size <= year_count
  claim result.year_count == year_count and result.measure == measure
  claim result.is_of(years)
  claim every bar: Total {
    result.years_reaching(bar + 1) == measure.years_losing_over(bar, years)
  }

  var worst_first = List.filled_by(years.size, index => {
    RankedYear { index, number: years[index].number, loss: years[index].loss }
  })

  worst_first.sort_by(year => measure.standing_of(year.number, year.loss))
  Ranking { measure, year_count, worst_first }
}

// It has each of `years` once, and no others.
pub spec fn Ranking.is_of(self, years: [Year]) -> Bool {
  @worst_first.size == years.size
    and (every ranked in @worst_first {
      ranked.index < years.size
        and ranked.number == years[ranked.index].number
        and ranked.loss == years[ranked.index].loss
    })
    and every index, year in years {
      @worst_first.has(RankedYear { index, number: year.number, loss: year.loss })
    }
}

pub spec fn Measure.years_losing_over(self, bar: Int, years: [Year]) -> Int {
  years.count(year => @of(year.loss) > bar)
}

// The year that stands at 1 in `period`. It's the last of the `rank` worst years, whose losses add
// up to `tail`. `year` is none if the rank falls among the years without storms.
pub data Rarity { period: Period, rank: Int, year: YearNumber?, loss: Loss, tail: Loss }

pub fn Rarity.tail_average(self, measure: Measure) -> Total {
  rounded_ratio(measure.of(@tail), @rank)
}

pub fn Ranking.at(self, period: Period) -> Rarity {
  require period <= @year_count

  // The loss is reached in at least 1 of every `period` years, counting those without storms...
  claim @years_reaching(@measure.of(result.loss)) * period >= @year_count

  // ...and no greater loss is.
  claim @years_reaching(@measure.of(result.loss) + 1) * period < @year_count

  // The rank is the number of years over the period, rounded up, and the year is the one there.
  claim result.period == period and (result.rank - 1) * period < @year_count <= result.rank * period
  claim match @worst_first.get(result.rank - 1) {
    some(year) => result.year == year.number and result.loss == year.loss
    none => result.year is none and result.loss.damage == 0
  }

  // The tail is that year and all the worse ones.
  claim every part: Measure {
    part.of(result.tail) == @worst(result.rank).sum(year => part.of(year.loss))
  }

  rank = @year_count.ceil_div(period)
  var tail = Loss.zero()
  for y, year in @worst(rank) {
    invariant every part: Measure {
      part.of(tail) == @worst(rank)[..y].sum(worse => part.of(worse.loss))
    }

    tail.add(year.loss)
  }

  match @worst_first.get(rank - 1) {
    some(year) => Rarity { period, rank, year: year.number, loss: year.loss, tail }
    none => Rarity { period, rank, year: none, loss: Loss.zero(), tail }
  }
}

// The years that it was given, among the `rank` worst.
pub fn Ranking.worst(self, rank: Int) -> [RankedYear] {
  require rank >= 0

  @worst_first[..min(rank, @worst_first.size)]
}

// How many of the catalog's years lose at least `amount`.
spec fn Ranking.years_reaching(self, amount: Int) -> Int {
  if amount <= 0 { return @year_count }
  @worst_first.count(year => @measure.of(year.loss) >= amount)
}
