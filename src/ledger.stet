// Runs each year's storms past the portfolio and through the layers.
import parallel
import ./catalog { Catalog, YearNumber }
import ./contracts { Cover, Gross, Layer, Tower }
import ./money { Amount, Loss }
import ./portfolio { Portfolio }
import ./wind { TrackPoint }

// One storm's cost after reinsurance. There's a payment for each layer of the tower.
pub data Entry { loss: Loss, payments: List<Amount> }

// There's an entry for each storm of the year's season, in the same order.
pub data Year { number: YearNumber, entries: List<Entry>, loss: Loss }

// Returns a Year for each of the catalog's seasons, in the same order.
pub fn run_catalog(catalog: Catalog, portfolio: Portfolio, tower: Tower) -> List<Year> {
  run_seasons(catalog, List.filled_by(catalog.seasons.size, season => season), portfolio, tower)
}

// Returns a Year for each of `seasons`, which are positions in the catalog's.
pub fn run_seasons(
  catalog: Catalog,
  seasons: [Size],
  portfolio: Portfolio,
  tower: Tower,
) -> List<Year> {
  var tracks = List<[TrackPoint]>(), starts: List<Size> = [0]
  for season in seasons {
    for storm in catalog.seasons[season].storms { tracks.push(storm.track) }
    starts.push(tracks.size)
  }

  losses = gross_losses(tracks, portfolio)
  parallel.filled_by(seasons.size, i => {
    settle_year(catalog.seasons[seasons[i]].year, losses[starts[i]..starts[i + 1]], tower)
  })
}

fn gross_losses(tracks: [[TrackPoint]], portfolio: Portfolio) -> List<Gross> {
  nothing = Gross { damage: 0, insured: 0 }
  jobs = portfolio.plan(tracks)
  results = parallel.map(jobs, job => {
    var totals = List.filled(job.size, nothing)
    portfolio.run(tracks, job, [portfolio.account_names.size], (s, _, part) => {
      totals[s] = totals[s].plus(part)
    })

    totals
  })

  var losses = List.filled(tracks.size, nothing)
  for j, job in jobs {
    for s, storm in job { losses[storm] = results[j][s] }
  }

  losses
}

// Takes a year's storms through the layers in the order given, starting with full caps.
pub fn settle_year(number: YearNumber, storms: [Gross], tower: Tower) -> Year {
  claim result.entries.size == storms.size
  claim every s, entry in result.entries { is_fair(entry, storms[s], tower) }
  claim every i, layer in tower.layers { paid_by(i, result.entries) <= layer.yearly_cap }

  // Each layer pays all that it owes for a storm, from what the year's earlier storms left of its
  // cap.
  claim every s, entry in result.entries {
    every i, layer in tower.layers {
      entry.payments[i] == owed(layer, storms[s].insured, paid_by(i, result.entries[..s]))
    }
  }

  claim result.loss.owner == result.entries.sum(entry => entry.loss.owner)
  claim result.loss.insurer == result.entries.sum(entry => entry.loss.insurer)
  claim result.loss.reinsurer == result.entries.sum(entry => entry.loss.reinsurer)

  var cover = Cover.new(tower), entries = List<Entry>(), total = Loss.zero()
  for storm in storms {
    invariant every i, paid in cover.paid { paid == paid_by(i, entries) }

    payments = cover.pay(storm.insured)
    loss = Loss.divide(storm.damage, storm.insured, payments.sum())
    total.add(loss)
    entries.push(Entry { loss, payments })
  }

  Year { number, entries, loss: total }
}

spec fn is_fair(entry: Entry, storm: Gross, tower: Tower) -> Bool {
  entry.loss.damage == storm.damage
    and entry.loss.owner == storm.damage - storm.insured
    and entry.loss.reinsurer == entry.payments.sum()
    and entry.payments.size == tower.layers.size
    and every i, layer in tower.layers { entry.payments[i] <= layer.event_limit }
}

spec fn owed(layer: Layer, insured: Int, paid_earlier: Int) -> Int {
  min(min(max(insured - layer.attachment, 0), layer.event_limit), layer.yearly_cap - paid_earlier)
}

spec fn paid_by(layer: Int, entries: [Entry]) -> Int {
  entries.sum(entry => entry.payments.get(layer) else 0)
}
