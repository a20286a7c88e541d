// Prices each layer from all of the catalog's years.
import big { Integer }
import ./catalog { YearNumber }
import ./contracts { Layer, Tower }
import ./exact { deviation, is_deviation, is_nearest, nearest }
import ./ledger { Year, full_loss_of, paid_by }
import ./money { Amount, Total, hundred_percent, percent_of, percent_rounded_down }

// `average` and `deviation` are of the reinsurer's yearly payments. `loss_on_line` is in hundredths
// of a percent.
pub data Price {
  years_hit: Size,
  years_used_up: Size,
  average: Total,
  deviation: Total,
  loss_on_line: Total?,
  premium: Total,
}

const unpriced = Price {
  years_hit: 0,
  years_used_up: 0,
  average: 0,
  deviation: 0,
  loss_on_line: none,
  premium: 0,
}

// There's a price for each layer of the tower, in the same order.
pub data Pricing { layers: List<Price>, all: Price }

// `years` are those with storms. The rest of `year_count` lose nothing.
pub fn price(years: [Year], year_count: YearNumber, tower: Tower) -> Pricing {
  require years.size <= year_count
  proved require every year in years { year.is_settled(tower) }
  claim result.layers.size == tower.layers.size

  // A layer's figures follow from its own terms and the storms' insured losses, and no other layer.
  claim every i, layer in tower.layers {
    result.layers[i].is_of(layer, years.map(year => full_loss_of(year.entries, layer)), year_count)
  }

  // Its average is that of its column in the ledger.
  claim every i, one in result.layers {
    is_nearest(one.average, years.sum(year => paid_by(i, year.entries)), year_count)
  }

  claim result.all.is_of_all(result.layers, years, year_count, tower)

  var layers = List.filled(tower.layers.size, unpriced)
  layers.parallel_each((i, edit one) => { one = price_layer(tower.layers[i], years, year_count) })
  prove every i, one in layers {
    is_nearest(one.average, years.sum(year => paid_by(i, year.entries)), year_count)
  } by {
    column_is_paid(years, tower, i)
  }

  Pricing { layers, all: price_all(layers, years, year_count, tower) }
}

fn price_all(layers: [Price], years: [Year], year_count: YearNumber, tower: Tower) -> Price {
  require years.size <= year_count
  claim result.is_of_all(layers, years, year_count, tower)

  Price {
    years_hit: years.count(year => tower.layers.any(layer => year.full_loss(layer) > 0)),
    years_used_up: years.count(
      year => tower.layers.any(layer => is_used_up(layer, year.full_loss(layer)))
    ),
    average: layers.sum(one => one.average),
    deviation: deviation(years.map(year => year.loss.reinsurer), year_count),
    loss_on_line: none,
    premium: layers.sum(one => one.premium),
  }
}

// A cap of 0 is never hit, and so never used up.
fn is_used_up(layer: Layer, full_loss: Amount) -> Bool {
  full_loss > 0 and full_loss == layer.yearly_cap
}

fn price_layer(layer: Layer, years: [Year], year_count: YearNumber) -> Price {
  require years.size <= year_count
  claim result.is_of(layer, years.map(year => full_loss_of(year.entries, layer)), year_count)

  full_losses = years.map(year => year.full_loss(layer))
  prove full_losses == years.map(year => full_loss_of(year.entries, layer))
  Price.of(layer, full_losses, year_count)
}

fn Price.of(layer: Layer, full_losses: [Amount], year_count: YearNumber) -> Price {
  require full_losses.size <= year_count
  claim result.is_of(layer, full_losses, year_count)

  payments = full_losses.map(full_loss => Total(percent_of(full_loss, layer.share)))
  paid = Integer.from_i128(payments.sum())
  Price {
    years_hit: full_losses.count(full_loss => full_loss > 0),
    years_used_up: full_losses.count(full_loss => is_used_up(layer, full_loss)),
    average: nearest(paid, Integer.from_int(year_count)),
    deviation: deviation(payments, year_count),
    loss_on_line: loss_on_line(layer, full_losses, year_count),
    premium: premium(layer, paid, full_losses, year_count),
  }
}

fn loss_on_line(layer: Layer, full_losses: [Amount], year_count: YearNumber) -> Total? {
  claim is_loss_on_line(result, layer, full_losses, year_count)

  if layer.event_limit == 0 { return none }
  lost = Integer.from_i128(full_losses.sum(full_loss => Total(full_loss)))
  nearest(lost.mul_int(10_000), Integer.from_int(year_count).mul_int(layer.event_limit))
}

// Over all the years, the premiums up front and for reinstatements come to what was `paid`.
fn premium(layer: Layer, paid: Integer, full_losses: [Amount], year_count: YearNumber) -> Total {
  claim is_premium(result, layer, paid.value(), full_losses, year_count)

  if layer.event_limit == 0 { return 0 }
  most = max(layer.yearly_cap - layer.event_limit, 0)
  reinstated = Integer.from_i128(full_losses.sum(full_loss => Total(min(full_loss, most))))

  // A premium is paid once for each year, and once more for each whole limit that's reinstated at
  // 100%. The count of those is scaled, so that it's a whole number.
  scale = Integer.from_int(layer.event_limit).mul_int(hundred_percent)
  times_paid = scale.mul_int(year_count).add(reinstated.mul_int(layer.reinstatement.units))
  nearest(paid.mul(scale), times_paid)
}

// The figures of a layer that has these full losses, in a catalog of `year_count` years.
pub spec fn Price.is_of(self, layer: Layer, full_losses: [Int], year_count: Int) -> Bool {
  payments = full_losses.map(full_loss => percent_rounded_down(full_loss, layer.share))
  @years_hit == full_losses.count(full_loss => full_loss > 0)
    and @years_used_up == full_losses.count(full_loss => 0 < full_loss == layer.yearly_cap)
    and is_nearest(@average, payments.sum(), year_count)
    and is_deviation(@deviation, payments, year_count)
    and is_loss_on_line(@loss_on_line, layer, full_losses, year_count)
    and is_premium(@premium, layer, payments.sum(), full_losses, year_count)
}

spec fn is_loss_on_line(found: Total?, layer: Layer, full_losses: [Int], year_count: Int) -> Bool {
  opaque
  match found {
    none => layer.event_limit == 0
    some(hundredths) => layer.event_limit > 0
      and is_nearest(hundredths, 10_000 * full_losses.sum(), year_count * layer.event_limit)
  }
}

// The premium is (paid / year_count) / (1 + rate * (reinstated / year_count) / limit), where the
// rate is in millionths. Here both sides of that ratio are multiplied out.
spec fn is_premium(
  found: Int,
  layer: Layer,
  paid: Int,
  full_losses: [Int],
  year_count: Int,
) -> Bool {
  opaque
  (limit, rate) = (layer.event_limit, layer.reinstatement.units)
  if limit == 0 { return found == 0 }
  reinstated = full_losses.sum(full_loss => max(min(full_loss, layer.yearly_cap - limit), 0))
  is_nearest(found, paid * (limit * 1_000_000), limit * 1_000_000 * year_count + reinstated * rate)
}

spec fn Price.is_of_all(
  self,
  layers: [Price],
  years: [Year],
  year_count: Int,
  tower: Tower,
) -> Bool {
  @years_hit
      == years.count(year => tower.layers.any(layer => full_loss_of(year.entries, layer) > 0))
    and @years_used_up == years.count(
      year => tower.layers.any(layer => 0 < full_loss_of(year.entries, layer) == layer.yearly_cap)
    )
    and @average == layers.sum(one => one.average)
    and is_deviation(@deviation, years.map(year => year.loss.reinsurer), year_count)
    and @loss_on_line is none
    and @premium == layers.sum(one => one.premium)
}

// Over the years, a layer's column in the ledger adds up to the shares of its full losses.
proof fn column_is_paid(years: [Year], tower: Tower, i: Int) {
  require 0 <= i < tower.layers.size, every year in years { year.is_settled(tower) }

  spec layer = tower.layers[i]
  claim years.sum(year => paid_by(i, year.entries))
    == years
      .map(year => full_loss_of(year.entries, layer))
      .map(full_loss => percent_rounded_down(full_loss, layer.share))
      .sum()

  prove every year in years {
    paid_by(i, year.entries) == percent_rounded_down(full_loss_of(year.entries, layer), layer.share)
  } by {
    ledger.year_pays_its_share(year, tower, i)
  }
}
