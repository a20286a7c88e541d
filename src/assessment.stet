// Finds the year that stands at each rarity, among all of a catalog's years.
import ./catalog { Catalog }
import ./contracts { Tower }
import ./drivers { are_ranked }
import ./ledger { Run }
import ./portfolio { Portfolio }
import ./ranking { Measure, Period, Ranking, Rarity }
import ./worst { are_worst, run_worst, seasons_losing_over, storms_run_true }

// `ranking` is of `runs`, which are only the worst years.
pub data Assessment { runs: List<Run>, ranking: Ranking, rarities: List<Rarity> }

pub fn assess(
  catalog: Catalog,
  portfolio: Portfolio,
  tower: Tower,
  measure: Measure,
  periods: [Period],
  span_size: Size,
) -> Assessment {
  require span_size >= 1, every period in periods { period <= catalog.year_count }
  claim result.ranking.year_count == catalog.year_count and result.ranking.measure == measure
  claim result.ranking.is_of(result.runs.map(run => run.year))
  claim are_ranked(result.runs, result.ranking)
  claim result.rarities.size == periods.size
  claim every i, period in periods { result.rarities[i] == result.ranking.at(period) }
  claim every rarity in result.rarities {
    rarity.rank >= 1 and every part: Measure {
      part.of(rarity.tail) == result.ranking.worst(rarity.rank).sum(year => part.of(year.loss))
    }
  }

  // No year that a rarity needs is left out.
  claim every rarity in result.rarities {
    result.runs.size >= min(rarity.rank, catalog.seasons.size)
  }

  claim if storms_run_true(catalog, portfolio) {
    are_worst(result.runs.map(run => run.year), catalog, portfolio, tower, measure)
  }

  // Of all the catalog's years, at least 1 in R reach the 1-in-R loss, and fewer exceed it.
  claim if storms_run_true(catalog, portfolio) {
    every rarity in result.rarities {
      loss = measure.of(rarity.loss)
      (loss == 0
          or seasons_losing_over(loss - 1, catalog, portfolio, tower, measure) * rarity.period
            >= catalog.year_count)
        and seasons_losing_over(loss, catalog, portfolio, tower, measure) * rarity.period
          < catalog.year_count
    }
  }

  longest_tail = catalog.year_count.ceil_div(periods.min() else catalog.year_count)
  runs = run_worst(catalog, portfolio, tower, measure, longest_tail, span_size)
  ranking = Ranking.new(runs.map(run => run.year), catalog.year_count, measure)
  prove every run in runs {
    every part: Measure {
      part.of(run.year.loss) == run.year.entries.sum(entry => part.of(entry.loss))
    }
  } by {
    cases part
  }

  prove every period in periods { longest_tail * period >= catalog.year_count }
  rarities = periods.map(period => ranking.at(period))
  prove every rarity in rarities { rarity.rank <= longest_tail }
  Assessment { runs, ranking, rarities }
}
