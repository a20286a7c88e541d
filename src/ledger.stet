// Runs each year's storms past the portfolio and through the layers.
import parallel
import ./catalog { Catalog, YearNumber }
import ./contracts { Cover, Gross, Layer, Tower }
import ./money { Amount, Loss }
import ./portfolio { Portfolio }
import ./wind { TrackPoint }

// One storm's cost after reinsurance. There's a payment for each layer of the tower.
pub data Entry { loss: Loss, payments: List<Amount> }

// There's an entry for each storm of the year's season, in the same order.
pub data Year { number: YearNumber, entries: List<Entry>, loss: Loss }

// A year, and for each of its storms that a layer pays for, what the policies paid before each span
// of accounts. From there, one account's share can be found without running the earlier spans
// again.
pub data Run { year: Year, paid_before: List<List<Amount>> }

// Returns a Year for each of the catalog's seasons, in the same order.
pub fn run_catalog(catalog: Catalog, portfolio: Portfolio, tower: Tower) -> List<Year> {
  var tracks = List<[TrackPoint]>(), starts: List<Int> = [0]
  for season in catalog.seasons {
    for storm in season.storms { tracks.push(catalog.track(storm)) }
    starts.push(tracks.size)
  }

  strikes = strike_all(tracks, portfolio, tower, span_size: 1 << 32)
  parallel.filled_by(catalog.seasons.size, y => {
    storms = strikes[starts[y]..starts[y + 1]].map(strike => strike.gross)
    settle_year(catalog.seasons[y].year, storms, tower)
  })
}

// `strikes` are the year's, in date order. It takes their lists.
pub fn settle(number: YearNumber, edit strikes: [Strike], tower: Tower) -> Run {
  year = settle_year(number, strikes.map(strike => strike.gross), tower)
  Run { year, paid_before: List.filled_by(strikes.size, s => strikes[s].paid_before.take()) }
}

// What a storm does to the portfolio. `paid_before` is empty if no layer could pay for it.
pub data Strike { gross: Gross = Gross { damage: 0, insured: 0 }, paid_before: List<Amount> = [] }

pub fn strike_all(
  tracks: [[TrackPoint]],
  portfolio: Portfolio,
  tower: Tower,
  span_size: Size,
) -> List<Strike> {
  require span_size >= 1

  account_count = portfolio.account_names.size()
  ends = List<Size>.filled_by(account_count.ceil_div(span_size), span => (span + 1) * span_size)
  jobs = portfolio.plan(tracks)
  var results = parallel.map(jobs, job => {
    var found = List.filled(job.size, Strike {})
    for edit strike in found { strike.paid_before.reserve_exact(ends.size) }
    portfolio.book.run(tracks, job, ends, portfolio.curves, (s, span, part) => {
      edit strike = found[s]
      strike.paid_before.grow_to(span + 1, strike.gross.insured)
      strike.gross = strike.gross.plus(part)
    })

    for edit strike in found {
      if strike.gross.insured <= tower.lowest_attachment() { strike.paid_before = [] }
    }

    found
  })

  var strikes = List.filled(tracks.size, Strike {})
  for j, job in jobs {
    for s, storm in job { swap(edit strikes[storm], edit results[j][s]) }
  }

  strikes
}

// Takes a year's storms through the layers in the order given, starting with full caps.
pub fn settle_year(number: YearNumber, storms: [Gross], tower: Tower) -> Year {
  claim result.entries.size == storms.size
  claim every s, entry in result.entries { is_fair(entry, storms[s], tower) }
  claim every i, layer in tower.layers { paid_by(i, result.entries) <= layer.yearly_cap }

  // Each layer pays all that it owes for a storm, from what the year's earlier storms left of its
  // cap.
  claim every s, entry in result.entries {
    every i, layer in tower.layers {
      entry.payments[i] == owed(layer, storms[s].insured, paid_by(i, result.entries[..s]))
    }
  }

  claim result.loss.owner == result.entries.sum(entry => entry.loss.owner)
  claim result.loss.insurer == result.entries.sum(entry => entry.loss.insurer)
  claim result.loss.reinsurer == result.entries.sum(entry => entry.loss.reinsurer)

  var cover = Cover.new(tower), entries = List<Entry>(), total = Loss.zero()
  for storm in storms {
    invariant every i, paid in cover.paid { paid == paid_by(i, entries) }

    payments = cover.pay(storm.insured)
    loss = Loss.divide(storm.damage, storm.insured, payments.sum())
    total.add(loss)
    entries.push(Entry { loss, payments })
  }

  Year { number, entries, loss: total }
}

spec fn is_fair(entry: Entry, storm: Gross, tower: Tower) -> Bool {
  entry.loss.damage == storm.damage
    and entry.loss.owner == storm.damage - storm.insured
    and entry.loss.reinsurer == entry.payments.sum()
    and entry.payments.size == tower.layers.size
    and every i, layer in tower.layers { entry.payments[i] <= layer.event_limit }
}

spec fn owed(layer: Layer, insured: Int, paid_earlier: Int) -> Int {
  min(min(max(insured - layer.attachment, 0), layer.event_limit), layer.yearly_cap - paid_earlier)
}

spec fn paid_by(layer: Int, entries: [Entry]) -> Int {
  entries.sum(entry => entry.payments.get(layer) else 0)
}
