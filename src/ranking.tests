import ./money { Amount }

// Each loss is its damage, what's insured and what's recovered. The years are numbered from 1.
fn ranking_of(
  losses: [(Amount, Amount, Amount)],
  year_count: YearNumber,
  measure: Measure,
) -> Ranking {
  years = List.filled_by(losses.size, i => {
    (damage, insured, recovered) = losses[i]
    Year { number: i + 1, entries: [], loss: Loss.divide(damage, insured, recovered) }
  })

  Ranking.new(years, year_count, measure)
}

test "years without storms count in the rankings" {
  ranking = ranking_of([(10, 0, 0), (30, 0, 0), (20, 0, 0)], 100, :damage)
  rarities = [100, 99, 50, 34, 33, 1].map(period => ranking.at(Period(period)))
  expect rarities.map(rarity => rarity.rank) == [1, 2, 2, 3, 4, 100]
  expect rarities.map(rarity => rarity.loss.damage) == [30, 20, 20, 10, 0, 0]
  expect rarities.map(rarity => rarity.tail.damage) == [30, 50, 50, 60, 60, 60]
  expect rarities[3].year == 1 and rarities[4].year is none
}

test "each measure has its own worst year" {
  losses: List<(Amount, Amount, Amount)> = [(90, 60, 30), (50, 0, 0), (50, 50, 0), (50, 50, 50)]
  expect Measure.all.map(measure => ranking_of(losses, 4, measure).worst_first[0].number)
    == [1, 2, 3, 4]
}

test "ties go to the year with more damage, and then to the earlier one" {
  ranking = ranking_of([(50, 9, 5), (60, 9, 5), (50, 9, 5), (7, 7, 6)], 4, :reinsurer)
  expect ranking.worst_first.map(year => year.number) == [4, 2, 1, 3]
}

test "a catalog may be empty, or as long as an Int allows" {
  expect ranking_of([], 1, :damage).at(1).loss == Loss.zero()
  longest = YearNumber(Int.max_value())
  expect ranking_of([(5, 0, 0)], longest, :damage).at(longest).loss.damage == 5
  expect ranking_of([(5, 0, 0)], longest, :damage).at(2).rank == 1 << 62
}
