// Finds the accounts that contribute most to the worst years.
//
// Keeping every account's loss from every storm would take too much memory, so the worst years are
// run a second time, once the ranking has said which they are.
import parallel
import ./catalog { Catalog }
import ./ledger { Year }
import ./money { Amount, Loss, share_of }
import ./portfolio { Portfolio }
import ./ranking { Measure, Ranking, Rarity }
import ./wind { TrackPoint }

pub data Driver { account: Text, loss: Loss }

// The accounts' losses over a rarity's worst years. `others` covers all that aren't in `top`.
pub data Drivers { top: List<Driver>, others: Loss }

// Returns the drivers of each rarity. They go from the commonest to the rarest, so each one's years
// include the next one's, and working backward runs no year twice.
pub fn find_drivers(
  catalog: Catalog,
  portfolio: Portfolio,
  years: [Year],
  ranking: Ranking,
  rarities: [Rarity],
  top_count: Size,
  core_count: Int,
) -> List<Drivers> {
  require core_count >= 1

  var losses = List.filled(portfolio.account_names.size, Loss.zero())
  var found = List<Drivers>(), done = 0
  for rarity in reverse rarities {
    var tracks = List<[TrackPoint]>(), totals = List<Loss>()
    for ranked in ranking.worst(rarity.rank)[done..] {
      for s, storm in catalog.season_of(ranked.number).storms {
        tracks.push(storm.track)
        totals.push(years[ranked.index].entries[s].loss)
      }

      done += 1
    }

    for account, loss in account_losses(portfolio, tracks, totals, core_count) {
      losses[account].add(loss)
    }

    found.push(leading_accounts(portfolio, losses, ranking.measure, top_count, rarity.tail))
  }

  found.reverse()
  found
}

// Each account's loss from some storms. The layers' payments for a storm are put down to its
// accounts in proportion to what their policies paid.
fn account_losses(
  portfolio: Portfolio,
  tracks: [[TrackPoint]],
  totals: [Loss],
  core_count: Int,
) -> List<Loss> {
  ends = List<Size>.filled_by(portfolio.account_names.size, account => account + 1)
  jobs = portfolio.plan(tracks)
  parallel.fold(
    jobs.size,
    core_count,
    List.filled(ends.size, Loss.zero()),
    (edit losses, j) => {
      var before = List<Amount>.filled(jobs[j].size, 0)
      portfolio.run(tracks, jobs[j], ends, (s, account, gross) => {
        total = totals[jobs[j][s]]
        whole = Amount(total.insurer + total.reinsurer)
        recovered = share_of(Amount(total.reinsurer), before[s], gross.insured, whole)
        before[s] += gross.insured
        losses[account].add(Loss.divide(gross.damage, gross.insured, recovered))
      })
    },
    (edit losses, take more) => {
      for account, loss in more { losses[account].add(loss) }
    },
  )
}

// Accounts that tie are listed by name, and one that adds nothing to the measure isn't listed.
fn leading_accounts(
  portfolio: Portfolio,
  losses: [Loss],
  measure: Measure,
  top_count: Size,
  tail: Loss,
) -> Drivers {
  var order = List.filled_by(losses.size, account => account)
  order.sort_by(account => -measure.of(losses[account]))

  var top = List<Driver>(), others = Loss.zero(), all = Loss.zero()
  for account in order {
    loss = losses[account]
    all.add(loss)
    if top.size < top_count and measure.of(loss) > 0 {
      top.push(Driver { account: portfolio.account_names[account], loss })
    } else {
      others.add(loss)
    }
  }

  if all != tail { panic("the accounts' losses add up to the portfolio's") }
  Drivers { top, others }
}
