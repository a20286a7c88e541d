// A slow, plain model of README.md's rules, with small random worlds to try it on. It shares no
// code with the program.
import random { Rng }

pub data Place { latitude: F64, longitude: F64 }
data Site { place: Place, account: Int, value: Int, curve: Int }
data Policy { deductible: Int, limit: Int }
pub data Point { place: Place, wind: F64, radius: F64 }
data Storm { name: Text, year: Int, day: Int, track: List<Point> }

// The share and the reinstatement premium are in millionths.
data Layer { attachment: Int, event_limit: Int, yearly_cap: Int, share: Int, reinstatement: Int }

// Account n is named An, and has policy n. A curve is a list of winds and whole percents.
pub type World {
  pub years: Int,
  curves: List<List<(Int, Int)>>,
  policies: List<Policy>,
  layers: List<Layer>,
  sites: List<Site>,
  storms: List<Storm>,
}

// Damage, and then the owner's, the insurer's and the reinsurer's parts.
type Parts = [Int; 4]

data Outcome { storm: Storm, by_account: List<Parts>, full_losses: List<Int>, payments: List<Int> }

pub fn Place.distance_to(self, other: Place) -> F64 {
  north = ((@latitude - other.latitude).to_radians() / 2.0).sin()
  east = ((@longitude - other.longitude).to_radians() / 2.0).sin()
  narrowing = @latitude.to_radians().cos() * other.latitude.to_radians().cos()
  2.0 * 6371.0 * (north * north + narrowing * east * east).sqrt()
}

pub fn peak_wind(site: Place, track: [Point]) -> F64 {
  var peak = 0.0
  for point in track {
    distance = site.distance_to(point.place)
    peak = max(peak, point.wind * (point.radius / max(distance, point.radius)).sqrt())
  }

  peak
}

fn nearest(dividend: Int, divisor: Int) -> Int { (2 * dividend + divisor) / (2 * divisor) }

fn World.damage(self, site: Site, storm: Storm) -> Int {
  wind = peak_wind(site.place, storm.track).round().to_int() else panic("a wind is finite")
  curve = @curves[site.curve]
  (low, low_percent) = curve.last_where(point => point.0 <= wind) else return 0
  (high, high_percent) = curve.first_where(point => point.0 > wind) else (wind + 1, low_percent)
  weighted = low_percent * (high - wind) + high_percent * (wind - low)
  nearest(site.value * nearest(weighted * 10_000, high - low), 1_000_000)
}

fn World.outcomes(self) -> List<Outcome> {
  var outcomes = List<Outcome>()
  for storm in @storms.sorted_by(storm => (storm.year, storm.day, storm.name[..])) {
    var damage = List.filled(@policies.size, 0)
    for site in @sites { damage[site.account] += @damage(site, storm) }
    insured = List.filled_by(
      damage.size,
      a => (damage[a] - @policies[a].deductible).clamp(0, @policies[a].limit),
    )

    earlier = outcomes.filter(outcome => outcome.storm.year == storm.year)
    full_losses = List.filled_by(@layers.size, l => {
      layer = @layers[l]
      cap_left = layer.yearly_cap - earlier.sum(outcome => outcome.full_losses[l])
      (insured.sum() - layer.attachment).clamp(0, min(layer.event_limit, cap_left))
    })

    payments = List.filled_by(@layers.size, l => {
      full_so_far = earlier.sum(outcome => outcome.full_losses[l]) + full_losses[l]
      full_so_far * @layers[l].share / 1_000_000 - earlier.sum(outcome => outcome.payments[l])
    })

    so_far = List.filled_by(
      damage.size + 1,
      a => payments.sum() * insured[..a].sum() / max(insured.sum(), 1),
    )
    by_account = List<Parts>.filled_by(damage.size, a => {
      recovered = so_far[a + 1] - so_far[a]
      [damage[a], damage[a] - insured[a], insured[a] - recovered, recovered]
    })

    outcomes.push(Outcome { storm, by_account, full_losses, payments })
  }

  outcomes
}

fn total(all: [Parts]) -> Parts {
  [all.sum(p => p[0]), all.sum(p => p[1]), all.sum(p => p[2]), all.sum(p => p[3])]
}

fn joined(numbers: [Int], separator: Str) -> Text { numbers.map(n => "{n}").join(separator) }

fn counted(count: Int, noun: Str) -> Text {
  if count == 1 { "1 {noun}" } else { "{count.with_commas()} {noun}s" }
}

// The first two lines of the report and of the prices.
pub fn World.overview(self) -> List<Text> {
  quiet_years = @years - Set.of(@storms.map(storm => storm.year)).size
  storms = "{counted(@storms.size, "storm")} in {counted(@years, "year")}"
  with_site = Set.of(@sites.map(site => site.account)).size
  sites = "{counted(@sites.size, "site")} in {counted(with_site, "account")}"
  without = @policies.size - with_site
  ending = if without == 0 { "" } else { ", and {counted(without, "account")} without a site" }
  [
    "Catalog: {storms}, {quiet_years} of them without a storm",
    "Portfolio: {sites}, worth {@sites.sum(site => site.value).with_commas()}{ending}",
  ]
}

// The ledger's rows, without the header.
pub fn World.ledger(self) -> List<Text> {
  @outcomes().map(outcome => {
    storm = outcome.storm
    amounts = copy total(outcome.by_account)[..]
    "{storm.year},{storm.day},{storm.name},{joined(amounts + outcome.payments, ",")}"
  })
}

// The report's row for 1 in `period`, and then its table of accounts. `part` is the position in
// Parts that years are ranked by.
pub fn World.report(self, period: Int, part: Int, top: Int) -> List<Text> {
  outcomes = @outcomes()
  var years = List.filled_by(@years, y => {
    (
      y + 1,
      total(outcomes.filter(one => one.storm.year == y + 1).map(one => total(one.by_account))),
    )
  })

  quiet =
    List.filled_by(@years, y => y + 1).filter(year => not @storms.any(storm => storm.year == year))
  years.sort_by(((year, parts)) => (-parts[part], -parts[0], quiet.has(year), year))

  var rank = 1
  while rank * period < @years { rank += 1 }
  worst = years[..rank]
  (year, parts) = worst[rank - 1]
  average = nearest(worst.sum(one => one.1[part]), rank)
  year_name = if quiet.has(year) { "-" } else { "{year}" }
  var lines: List<Text> = ["1 in {period} {rank} {year_name} {joined(parts, " ")} {average}"]

  in_tail = outcomes.filter(outcome => worst.any(one => one.0 == outcome.storm.year))
  accounts = List.filled_by(@policies.size, a => (a, total(in_tail.map(one => one.by_account[a]))))
  all = total(worst.map(one => one.1))
  if all[part] == 0 { return lines }

  // The rest are added up here, where the program takes a remainder.
  var others = List<Parts>()
  for place, (a, losses) in accounts.sorted_by(((a, losses)) => (-losses[part], a)) {
    if place < top and losses[part] > 0 {
      lines.push(account_row("A{a}", losses, part, all))
    } else {
      others.push(losses)
    }
  }

  if total(others)[0] > 0 {
    lines.push(account_row("(others)", total(others), part, all))
  }

  lines.push(account_row("(all)", all, part, all))
  lines
}

// More than one rounding is right for `--per-year`, so its `rows` are judged by the report's.
pub fn World.expect_per_year(self, rows: [Text], period: Int, part: Int, top: Int) {
  sums = @report(period, part, top)
  expect rows.size == sums.size and rows[0] == sums[0]
  if rows.size == 1 { return }

  rarity = sums[0].words().list()
  (years, tail_average) = (number(rarity[3]), number(rarity[9]))
  var averages = List<Parts>()
  for r in 1..rows.size {
    (row, sum) = (rows[r].words().list(), sums[r].words().list())
    expect row.size == 6 and row[0] == sum[0] and row[5] == sum[5]
    parts = [number(row[1]), number(row[2]), number(row[3]), number(row[4])]
    expect parts[0] == parts[1] + parts[2] + parts[3]
    for p, average in parts { expect (average * years - number(sum[1 + p])).abs() < years }
    averages.push(parts)
  }

  all = averages.pop() else panic("a table ends with (all)")
  expect total(averages) == all and all[part] == tail_average
}

fn number(word: Str) -> Int { word.to_int() else panic("it's a number") }

fn account_row(name: Str, losses: Parts, part: Int, all: Parts) -> Text {
  share = nearest(10_000 * losses[part], all[part])
  "{name} {joined(losses, " ")} {two_places(share)}%"
}

fn two_places(hundredths: Int) -> Text {
  "{hundredths / 100}.{hundredths / 10 % 10}{hundredths % 10}"
}

// The rows of the table of prices, without the header.
pub fn World.pricing(self) -> List<Text> {
  outcomes = @outcomes()
  years = List.filled_by(@years, y => outcomes.filter(outcome => outcome.storm.year == y + 1))
  var lines = List<Text>(), averages = 0, premiums = 0
  var hit = Set<Int>(), used_up = Set<Int>()
  for l, layer in @layers {
    full = years.map(year => year.sum(outcome => outcome.full_losses[l]))
    paid = years.map(year => year.sum(outcome => outcome.payments[l]))
    own_hit = List.filled_by(@years, y => y).filter(y => full[y] > 0)
    own_used_up = own_hit.filter(y => full[y] >= layer.yearly_cap)
    reinstated = full.sum(loss => max(min(loss, layer.yearly_cap - layer.event_limit), 0))

    // The average is divided by `over / under`.
    under = 1_000_000 * @years * layer.event_limit
    over = under + layer.reinstatement * reinstated
    (average, premium) = (nearest(paid.sum(), @years), nearest(paid.sum() * under, @years * over))
    on_line = nearest(10_000 * full.sum(), @years * layer.event_limit)
    figures = joined([own_hit.size, own_used_up.size, average, deviation(paid)], " ")
    lines.push("L{l} {F64(layer.share) / 10_000.0}% {figures} {two_places(on_line)}% {premium}")

    hit.extend(own_hit)
    used_up.extend(own_used_up)
    (averages, premiums) = (averages + average, premiums + premium)
  }

  all_paid = years.map(year => year.sum(outcome => outcome.payments.sum()))
  lines + ["(all) - {hit.size} {used_up.size} {averages} {deviation(all_paid)} - {premiums}"]
}

// Counts the halves, 0.5, 1.5 and so on, whose squares the variance reaches.
fn deviation(losses: [Int]) -> Int {
  n = losses.size
  squares = losses.sum(loss => (n * loss - losses.sum()).pow(2))
  var halves = 0
  while (2 * halves + 1).pow(2) * n.pow(3) <= 4 * squares { halves += 1 }
  halves
}

// There are few years, days and accounts, so that ties and spent caps are common. In half of the
// worlds, no amount is more than a few units.
pub fn World.draw(edit rng: Rng) -> World {
  years = 1 + rng.below(8)
  unit = [1, 1000][rng.below(2)]
  policies = List.filled_by(1 + rng.below(4), _ => Policy {
    deductible: rng.below(300 / unit + 1),
    limit: rng.below(3000 / unit),
  })

  curves = List.filled_by(2, _ => draw_curve(edit rng))
  sites = List.filled_by(rng.below(9), _ => {
    Site {
      place: draw_place(edit rng),
      account: rng.below(policies.size),
      value: rng.below(5000 / unit),
      curve: rng.below(2),
    }
  })

  var layers = List<Layer>(), top = 0
  (has_shares, has_reinstatements) = (rng.below(3) > 0, rng.below(3) > 0)
  for _ in 0..rng.below(4) {
    layer = Layer {
      attachment: top + (200 / unit + 1) * rng.below(2),
      event_limit: 1 + rng.below(900 / unit + 2),
      yearly_cap: rng.below(1500 / unit + 3),
      share: if has_shares { draw_millionths(1_000_000, edit rng) } else { 1_000_000 },
      reinstatement: if has_reinstatements { draw_millionths(10_000_000, edit rng) } else { 0 },
    }

    layers.push(layer)
    top = layer.attachment + layer.event_limit
  }

  storms = List.filled_by(rng.below(12), n => {
    Storm {
      name: "T{n}",
      year: 1 + rng.below(years),
      day: 9 + rng.below(3),
      track: draw_track(sites, edit rng),
    }
  })

  World { years, curves, policies, layers, sites, storms }
}

fn draw_millionths(most: Int, edit rng: Rng) -> Int {
  [0, most, most / 2, most / 8, rng.below(most), rng.below(most)][rng.below(6)]
}

fn draw_place(edit rng: Rng) -> Place {
  Place { latitude: rng.float() * 3.0, longitude: 178.0 + rng.float() * 4.0 }
}

fn draw_curve(edit rng: Rng) -> List<(Int, Int)> {
  var wind = 40, percent = 0
  List.filled_by(1 + rng.below(3), _ => {
    wind += 1 + rng.below(70)
    percent += rng.below(34)
    (wind, percent)
  })
}

fn draw_track(sites: [Site], edit rng: Rng) -> List<Point> {
  loop {
    track = List.filled_by(1 + rng.below(4), _ => {
      Point {
        place: draw_place(edit rng),
        wind: [rng.float() * 300.0, F64(rng.below(300)) + 0.5][rng.below(2)],
        radius: 20.0 + rng.float() * 50.0,
      }
    })

    if sites.all(site => is_peak_clear(site.place, track)) { return track }
  }
}

// Distances are in single precision, so beyond a point's radius, a wind that's almost exactly
// between two whole numbers may round either way. Well within it, a half has to go up.
fn is_peak_clear(site: Place, track: [Point]) -> Bool {
  peak = peak_wind(site, track)
  narrower = track.map(point => Point { ..point, radius: point.radius - 0.1 })
  (peak.floor_mod(1.0) - 0.5).abs() > 0.01
    or (peak.floor_mod(1.0) == 0.5 and peak_wind(site, narrower) == peak)
}

// The name and text of each input file, with its rows in a random order.
pub fn World.files(self, edit rng: Rng) -> List<(Text, Text)> {
  var sites = List<Text>()
  var curves = List<Text>()
  var policies = List<Text>()
  var layers = List<Text>()
  var storms = List<Text>()
  for n, site in @sites {
    sites.push(
      "S{n},A{site.account},{site.place.latitude},{site.place.longitude},{site.value},C{site.curve}"
    )
  }

  for n, curve in @curves {
    for (wind, percent) in curve { curves.push("C{n},{wind},{percent}") }
  }

  for n, policy in @policies { policies.push("A{n},{policy.deductible},{policy.limit}") }

  // A column is left out if no layer needs it.
  var layers_header = "layer,attachment,event_limit,yearly_cap"
  for n, layer in @layers {
    layers.push("L{n},{layer.attachment},{layer.event_limit},{layer.yearly_cap}")
  }

  if @layers.any(layer => layer.share != 1_000_000) {
    layers_header.add(",share_percent")
    for n, layer in @layers { layers[n].add(",{percent_cell(layer.share)}") }
  }

  if @layers.any(layer => layer.reinstatement != 0) {
    layers_header.add(",reinstatement_percent")
    for n, layer in @layers { layers[n].add(",{percent_cell(layer.reinstatement)}") }
  }

  for storm in @storms {
    for point in storm.track {
      place = "{point.place.latitude},{point.place.longitude}"
      storms.push("{storm.name},{storm.year},{storm.day},{place},{point.wind},{point.radius}")
    }
  }

  [
    ("sites", shuffled("site,account,latitude,longitude,value,curve", sites, edit rng)),
    ("curves", shuffled("curve,wind_kmh,damage_percent", curves, edit rng)),
    ("policies", shuffled("account,deductible,limit", policies, edit rng)),
    ("layers", shuffled(layers_header, layers, edit rng)),
    ("storms", shuffled("storm,year,day,latitude,longitude,wind_kmh,radius_km", storms, edit rng)),
  ]
}

fn percent_cell(millionths: Int) -> Text {
  "{millionths / 10_000}.{(millionths % 10_000).zero_pad(4)}"
}

fn shuffled(header: Str, take lines: List<Text>, edit rng: Rng) -> Text {
  rng.shuffle(edit lines)
  "{header}\n{lines.join("\n")}"
}
