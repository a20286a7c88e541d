// Finds the accounts that contribute most to the worst years.
//
// Keeping every account's loss from every storm would take too much memory, so the worst years are
// run a second time, once the ranking has said which they are.
import ./catalog { Catalog, Season }
import ./ledger { Year }
import ./money { Amount, Loss, share_out }
import ./portfolio { Claim, Portfolio, Tally }
import ./ranking { Measure, Ranking, Rarity }

pub data Driver { account: Text, loss: Loss }

// The accounts' losses over a rarity's worst years. `others` covers all that aren't in `top`.
pub data Drivers { top: List<Driver>, others: Loss }

// One core's running totals, by account.
data Worker { tally: Tally, losses: List<Loss> }

// Returns the drivers of each rarity. They go from the commonest to the rarest, so each one's years
// include the next one's, and working backward runs no year twice.
pub fn find_drivers(
  catalog: Catalog,
  portfolio: Portfolio,
  years: [Year],
  ranking: Ranking,
  rarities: [Rarity],
  top_count: Size,
  core_count: Int,
) -> List<Drivers> {
  require core_count >= 1

  var workers = List.filled_by(core_count, _ => {
    Worker {
      tally: portfolio.new_tally(),
      losses: List.filled(portfolio.account_names.size, Loss.zero()),
    }
  })

  var found = List<Drivers>(), done = 0
  for rarity in reverse rarities {
    new_years = ranking.worst(rarity.rank)[done..]
    workers.parallel_each((core, edit worker) => {
      for i in core..new_years.size by core_count {
        year = years[new_years[i].index]
        worker.add_year(portfolio, catalog.season_of(year.number), year)
      }
    })

    done += new_years.size
    found.push(leading_accounts(portfolio, workers, ranking.measure, top_count, rarity.tail))
  }

  found.reverse()
  found
}

fn Worker.add_year(edit self, portfolio: Portfolio, season: Season, year: Year) {
  for s, storm in season.storms {
    claims = portfolio.claims(storm.track, edit @tally)
    for i, loss in divide_claims(claims, Amount(year.entries[s].loss.reinsurer)) {
      @losses[claims[i].account].add(loss)
    }
  }
}

// Divides each claim's loss. The layers' payments for a storm are put down to its accounts in
// proportion to what their policies paid.
fn divide_claims(claims: [Claim], recovered: Amount) -> List<Loss> {
  claim result.size == claims.size
  claim every i, loss in result {
    loss.damage == claims[i].damage and loss.insurer + loss.reinsurer == claims[i].insured
  }

  claim result.sum(loss => loss.reinsurer) == recovered

  // allow(slow-guard): sharing out goes through the claims anyway.
  shares = share_out(recovered, claims.map(one => one.insured))
  List.filled_by(claims.size, i => Loss.divide(claims[i].damage, claims[i].insured, shares[i]))
}

// Accounts that tie are listed by name, and one that adds nothing to the measure isn't listed.
fn leading_accounts(
  portfolio: Portfolio,
  workers: [Worker],
  measure: Measure,
  top_count: Size,
  tail: Loss,
) -> Drivers {
  var losses = List.filled(portfolio.account_names.size, Loss.zero())
  for worker in workers {
    for account, loss in worker.losses { losses[account].add(loss) }
  }

  var order = List.filled_by(losses.size, account => account)
  order.sort_by(account => -measure.of(losses[account]))

  var top = List<Driver>(), others = Loss.zero(), all = Loss.zero()
  for account in order {
    loss = losses[account]
    all.add(loss)
    if top.size < top_count and measure.of(loss) > 0 {
      top.push(Driver { account: portfolio.account_names[account], loss })
    } else {
      others.add(loss)
    }
  }

  if all != tail { panic("the accounts' losses add up to the portfolio's") }
  Drivers { top, others }
}
