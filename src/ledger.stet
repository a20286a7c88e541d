// Runs each year's storms past the portfolio and through the layers.
part proofs/ledger

import parallel
import ./catalog { Catalog, Season, Storm, YearNumber }
import ./contracts { Cover, Gross, Layer, Tower }
import ./money { Amount, Loss, percent_rounded_down }
import ./portfolio { Portfolio }
import ./spans
import ./wind { TrackPoint }

// One storm's cost after reinsurance. The reinsurer has a payment for each layer of the tower.
pub data Entry { loss: Loss, payments: List<Amount> }

// There's an entry for each storm of the year's season, in the same order.
pub data Year { number: YearNumber, entries: List<Entry>, loss: Loss }

// A year, and the totals by span (spans.stet) of each of its storms.
pub data Run { year: Year, before_spans: List<List<Gross>> }

// Returns a Year for each of the catalog's seasons, in the same order.
pub fn run_catalog(catalog: Catalog, portfolio: Portfolio, tower: Tower) -> List<Year> {
  claim is_ledger(result, catalog, tower)

  // Each storm gets its own loss.
  claim if batches_change_nothing(catalog, portfolio) {
    every y, season in catalog.seasons { result[y].is_true_to(season, catalog, portfolio, tower) }
  }

  var storms = List<Storm>(), starts: List<Int> = [0]
  for y, season in catalog.seasons {
    invariant starts.size == y + 1 and starts[y] == storms.size
    invariant every x in 0..y {
      0 <= starts[x] <= starts[x + 1] <= storms.size
        and storms[starts[x]..starts[x + 1]] == catalog.seasons[x].storms
    }

    storms.extend(season.storms)
    starts.push(storms.size)
  }

  // No account's own loss is needed, so the portfolio isn't divided into spans.
  strikes = strike_storms(catalog, storms, portfolio, tower, spans.whole_portfolio_size)
  parallel.filled_by(catalog.seasons.size, y => {
    losses = strikes[starts[y]..starts[y + 1]].map(strike => strike.gross)
    settle_year(catalog.seasons[y].year, losses, tower)
  })
}

// There's a year for each season, with an entry for each storm, that was settled with full caps.
pub spec fn is_ledger(years: [Year], catalog: Catalog, tower: Tower) -> Bool {
  years.size == catalog.seasons.size and every y, season in catalog.seasons {
    years[y].number == season.year
      and years[y].entries.size == season.storms.size
      and years[y].is_settled(tower)
  }
}

// `strikes` are the year's, in date order. It takes their lists.
pub fn settle(number: YearNumber, edit strikes: [Strike], tower: Tower) -> Run {
  claim result.year.number == number and result.year.is_settled(tower)
  claim result.year.is_of((old strikes).map(strike => strike.gross))
  claim result.year.has_totals_of((old strikes).map(strike => strike.gross), tower)
  claim result.before_spans == (old strikes).map(strike => strike.before_spans)

  year = settle_year(number, strikes.map(strike => strike.gross), tower)
  var before_spans = List<List<Gross>>()
  for edit strike in strikes { before_spans.push(strike.before_spans.take()) }
  Run { year, before_spans }
}

pub fn strike_storms(
  catalog: Catalog,
  storms: [Storm],
  portfolio: Portfolio,
  tower: Tower,
  span_size: Size,
) -> List<Strike> {
  require span_size >= 1
  claim result.size == storms.size

  strike_all(storms.map(storm => catalog.track(storm)), portfolio, tower, span_size)
}

// What a storm does to the portfolio when it's run by itself.
pub spec fn true_loss(storm: Storm, catalog: Catalog, portfolio: Portfolio) -> Gross {
  opaque
  run_alone(storm, catalog, portfolio) else Gross.zero()
}

fn run_alone(storm: Storm, catalog: Catalog, portfolio: Portfolio) -> Gross? {
  strike_storms(catalog, [storm], portfolio, Tower.new([]) catch _ { return none }, 1)[0].gross
}

pub spec fn true_losses(season: Season, catalog: Catalog, portfolio: Portfolio) -> [Gross] {
  season.storms.map(storm => true_loss(storm, catalog, portfolio))
}

pub spec fn Year.is_true_to(
  self,
  season: Season,
  catalog: Catalog,
  portfolio: Portfolio,
  tower: Tower,
) -> Bool {
  storms = true_losses(season, catalog, portfolio)
  @number == season.year and @is_of(storms) and @has_totals_of(storms, tower)
}

// A storm's loss is the same whichever others it's run with. This is only tested, so the claims
// that need it have it as a condition.
pub spec fn batches_change_nothing(catalog: Catalog, portfolio: Portfolio) -> Bool {
  every storms: List<Storm> {
    every tower: Tower {
      every span_size: SpanSize {
        if strike_storms(catalog, storms, portfolio, tower, span_size) returns strikes {
          every i, storm in storms { strikes[i].gross == true_loss(storm, catalog, portfolio) }
        }
      }
    }
  }
}

type SpanSize = Size where it >= 1

// What a storm does to the portfolio, and its totals by span (spans.stet).
pub data Strike { gross: Gross = Gross.zero(), before_spans: List<Gross> = [] }

// A strike as its parts come in, each with the number of its span.
type RunningTotal {
  strike: Strike = Strike {},
  parts: ProofOnly<List<(Size, Gross)>> = proof_only([]),
}
  claim every (span, _) in @parts { span < @strike.before_spans.size }
  claim is_total_before(@strike.gross, @strike.before_spans.size, @parts)
  claim every span, total in @strike.before_spans { is_total_before(total, span, @parts) }

spec fn is_total_before(total: Gross, span: Int, parts: [(Size, Gross)]) -> Bool {
  total.damage == parts.sum(part => if part.0 < span { part.1.damage } else { 0 })
    and total.insured == parts.sum(part => if part.0 < span { part.1.insured } else { 0 })
}

fn RunningTotal.add(edit self, span: Size, part: Gross) {
  require span + 1 >= @strike.before_spans.size
  claim @parts == old @parts + [(span, part)]

  @strike.before_spans.grow_to(span + 1, @strike.gross)
  @strike.gross = @strike.gross.plus(part)
  @parts = proof_only(@parts + [(span, part)])
}

fn RunningTotal.finish(take self, tower: Tower) -> Strike {
  claim result.gross == old @strike.gross
  claim result.before_spans == old @strike.before_spans
    or every layer in tower.layers { result.gross.insured <= layer.attachment }

  if @strike.gross.insured <= tower.lowest_attachment() { return Strike { gross: @strike.gross } }
  take @strike
}

fn strike_all(
  tracks: [[TrackPoint]],
  portfolio: Portfolio,
  tower: Tower,
  span_size: Size,
) -> List<Strike> {
  require span_size >= 1
  claim result.size == tracks.size

  account_count = portfolio.account_names.size()
  ends = List<Size>.filled_by(account_count.ceil_div(span_size), span => (span + 1) * span_size)
  jobs = portfolio.plan(tracks)
  var results = parallel.map(jobs, job => {
    var totals = List.filled(job.size, RunningTotal {})
    for edit total in totals { total.strike.before_spans.reserve_exact(ends.size) }
    portfolio.book.run(
      tracks,
      job,
      ends,
      portfolio.curves,
      (s, span, part) => totals[s].add(span, part),
    )
    var found = List<Strike>()
    for total in take totals { found.push(total.finish(tower)) }
    found
  })

  var strikes = List.filled(tracks.size, Strike {})
  for j, job in jobs {
    for s, storm in job { swap(edit strikes[storm], edit results[j][s]) }
  }

  strikes
}

// Takes a year's storms through the layers in the order given, starting with full caps.
pub fn settle_year(number: YearNumber, storms: [Gross], tower: Tower) -> Year {
  claim result.number == number and result.is_of(storms)
  claim result.is_settled(tower)

  // The reinsurer pays just its share of each layer's full loss, and so at most that of its cap.
  claim every i, layer in tower.layers {
    paid_by(i, result.entries) == percent_rounded_down(full_loss(storms, layer), layer.share)
  }

  claim every i, layer in tower.layers {
    paid_by(i, result.entries) * 1_000_000 <= layer.yearly_cap * layer.share.units
  }

  claim result.has_totals_of(storms, tower)

  var cover = Cover.new(tower), entries = List<Entry>(), total = Loss.zero()
  for s, storm in storms {
    invariant every i, paid in cover.paid { paid == paid_by(i, entries) }
    invariant every i, layer in tower.layers {
      cover.full_losses[i] == full_loss(storms[..s], layer)
    }

    invariant every i, layer in tower.layers {
      cover.full_losses[i] == full_loss_of(entries, layer)
    }

    invariant are_paid_in_turn(entries, tower)
    invariant total.reinsurer == cover.paid.sum()

    payments = cover.pay(storm.insured)
    loss = Loss.divide(storm.damage, storm.insured, payments.sum())
    total.add(loss)
    spec earlier = entries
    entries.push(Entry { loss, payments })
    prove every i, layer in tower.layers { cover.full_losses[i] == full_loss_of(entries, layer) }
    proof one_more_in_turn(earlier, entries, tower)
  }

  Year { number, entries, loss: total }
}

// What all of `layer` would pay in this year. No other layer has a part in it.
pub fn Year.full_loss(self, layer: Layer) -> Amount {
  claim result == full_loss_of(@entries, layer)

  var so_far: Amount = 0
  for entry in @entries {
    so_far = layer.full_loss_after(so_far, Amount(entry.loss.insured()))
  }

  so_far
}

// There's an entry for each of `storms`, with its damage and what the policies paid for it.
pub spec fn Year.is_of(self, storms: [Gross]) -> Bool {
  @entries.size == storms.size and every s, entry in @entries {
    entry.loss.damage == storms[s].damage and entry.insured() == storms[s].insured
  }
}

// After each storm, the reinsurer has paid its share of each layer's full loss so far. The year's
// loss is the sum of its storms'.
pub spec fn Year.is_settled(self, tower: Tower) -> Bool {
  (every entry in @entries { is_fair(entry, tower) })
    and are_paid_in_turn(@entries, tower)
    and @loss.damage == @entries.sum(entry => entry.loss.damage)
    and @loss.owner == @entries.sum(entry => entry.loss.owner)
    and @loss.insurer == @entries.sum(entry => entry.loss.insurer)
    and @loss.reinsurer == @entries.sum(entry => entry.loss.reinsurer)
}

spec fn are_paid_in_turn(entries: [Entry], tower: Tower) -> Bool {
  opaque
  every s in 0..entries.size {
    every i, layer in tower.layers {
      paid_by(i, entries[..s + 1])
        == percent_rounded_down(full_loss_of(entries[..s + 1], layer), layer.share)
    }
  }
}

// A year's totals don't depend on the order of its storms.
pub spec fn Year.has_totals_of(self, storms: [Gross], tower: Tower) -> Bool {
  @loss.damage == storms.sum(storm => storm.damage)
    and @loss.owner == storms.sum(storm => storm.damage - storm.insured)
    and @loss.insurer + @loss.reinsurer == storms.sum(storm => storm.insured)
    and @loss.reinsurer == recovered(storms, tower.layers)
}

spec fn Entry.insured(self) -> Int { @loss.insurer + @loss.reinsurer }

spec fn is_fair(entry: Entry, tower: Tower) -> Bool {
  entry.loss.reinsurer == entry.payments.sum()
    and entry.payments.size == tower.layers.size
    and every i, layer in tower.layers { entry.payments[i] <= layer.event_limit }
}

// What the reinsurer pays in a year that has these storms.
pub spec fn recovered(storms: [Gross], layers: [Layer]) -> Int {
  layers.sum(layer => percent_rounded_down(full_loss(storms, layer), layer.share))
}

spec fn full_loss(storms: [Gross], layer: Layer) -> Int {
  min(storms.sum(storm => due(layer, storm.insured)), layer.yearly_cap)
}

// The same, for storms that have been settled.
pub spec fn full_loss_of(entries: [Entry], layer: Layer) -> Int {
  min(entries.sum(entry => due(layer, entry.insured())), layer.yearly_cap)
}

spec fn due(layer: Layer, insured: Int) -> Int {
  min(max(insured - layer.attachment, 0), layer.event_limit)
}

pub spec fn paid_by(layer: Int, entries: [Entry]) -> Int {
  entries.sum(entry => entry.payments.get(layer) else 0)
}
