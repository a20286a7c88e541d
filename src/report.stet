// What the command prints.
import csv
import unicode { Align }
import ./averages
import ./catalog { Catalog, Storm }
import ./contracts { Tower }
import ./drivers { Drivers }
import ./ledger { Entry, Year, is_ledger }
import ./money { Loss, Total, rounded_ratio }
import ./names { remainder_label, total_label }
import ./portfolio { Portfolio }
import ./pricing { Price, Pricing }
import ./ranking { Measure, Rarity }

const loss_headings: List<Text> = ["Damage", "Owner", "Insurer", "Reinsurer"]

pub fn overview(catalog: Catalog, portfolio: Portfolio) -> Text {
  quiet_years = catalog.year_count - catalog.seasons.size
  storms = "{counted(catalog.storm_count(), "storm")} in {counted(catalog.year_count, "year")}"
  sites =
    "{counted(portfolio.site_count, "site")} in {counted(portfolio.accounts_with_sites, "account")}"
  others = portfolio.account_names.size() - portfolio.accounts_with_sites
  ending = if others == 0 { "" } else { ", and {counted(others, "account")} without a site" }
  "Catalog: {storms}, {quiet_years.with_commas()} of them without a storm\n"
    + "Portfolio: {sites}, worth {portfolio.value.with_commas()}{ending}\n"
}

pub fn rarity_table(rarities: [Rarity], measure: Measure) -> Text {
  // Each row ends with its Tail average.
  claim before aligned(rows) {
    rows.size == rarities.size + 1 and every i, rarity in rarities {
      rows[i + 1].last() == with_commas(rarity.tail_average(measure))
    }
  }

  headings: List<Text> = ["Rarity", "Rank", "Year"]
  var lines: List<List<Text>> = [headings + loss_headings + ["Tail average"]]
  for rarity in rarities {
    year = if rarity.year is some(number) { "{number}" } else { "-" }
    labels: List<Text> = ["1 in {rarity.period.with_commas()}", rarity.rank.with_commas(), year]
    lines.push(labels + loss_cells(rarity.loss) + [with_commas(rarity.tail_average(measure))])
  }

  "Years ranked by {measure.title}\n{aligned(lines)}"
}

pub fn drivers_table(
  rarity: Rarity,
  drivers: Drivers,
  measure: Measure,
  is_per_year: Bool,
) -> Text {
  // The rows add up to "(all)", in every column.
  proved require every part: Measure { drivers.total(part) == part.of(rarity.tail) }

  // With or without `is_per_year`, the table has the same rows, in order, with the same Shares.
  claim account_line.calls.size
    == if measure.of(rarity.tail) == 0 { 0 } else { rows_above_all(drivers) + 1 }
  claim before account_line(name, loss, share) {
    row = account_line.calls.size
    sum = row_sum(row, drivers, rarity)
    name == row_label(row, drivers)
      and share == rounded_ratio(10_000 * measure.of(sum), measure.of(rarity.tail))
      and if is_per_year { averages.is_average(loss, sum, rarity.rank) } else { loss == sum }
  }

  // The averages that are printed are those that add up, and "(all)" has the Tail average.
  claim before account_line(_, loss, _) {
    not is_per_year
      or (last averages.per_year returned rows and rows.get(account_line.calls.size) == loss)
  }

  claim before account_line(_, loss, _) {
    if is_per_year and account_line.calls.size == rows_above_all(drivers) {
      measure.of(loss) == rarity.tail_average(measure)
    }
  }

  span = if rarity.rank == 1 {
    "the worst year"
  } else {
    "the {rarity.rank.with_commas()} worst years"
  }

  subject = if is_per_year { "average yearly losses" } else { "losses" }
  title = "1 in {rarity.period.with_commas()}: accounts' {subject} in {span}\n"
  whole = measure.of(rarity.tail)
  if whole == 0 { return title + "No account adds to {measure.title}.\n" }

  var labels = drivers.top.map(driver => driver.account)
  var sums = drivers.top.map(driver => driver.loss)
  if drivers.others.damage > 0 {
    labels.push(remainder_label)
    sums.push(drivers.others)
  }

  labels.push(total_label)
  sums.push(rarity.tail)

  // "(others)" is only left out if all of its figures are 0.
  prove averages.adds_up(sums)
  amounts = if is_per_year { averages.per_year(sums, rarity.rank, measure) } else { copy sums }

  headings: List<Text> = ["Account"]
  var lines: List<List<Text>> = [headings + loss_headings + ["Share"]]
  for i, label in labels {
    invariant account_line.calls.size == i

    lines.push(account_line(label, amounts[i], rounded_ratio(10_000 * measure.of(sums[i]), whole)))
  }

  title + aligned(lines)
}

spec fn rows_above_all(drivers: Drivers) -> Int {
  drivers.top.size + if drivers.others.damage > 0 { 1 } else { 0 }
}

spec fn row_label(row: Int, drivers: Drivers) -> Str {
  if drivers.top.get(row) is some(driver) { return driver.account }
  if row < rows_above_all(drivers) { remainder_label } else { total_label }
}

spec fn row_sum(row: Int, drivers: Drivers, rarity: Rarity) -> Loss {
  if drivers.top.get(row) is some(driver) { return driver.loss }
  if row < rows_above_all(drivers) { drivers.others } else { rarity.tail }
}

// `share` is in hundredths of a percent.
fn account_line(name: Str, loss: Loss, share: Total) -> List<Text> {
  label: List<Text> = [name]
  label + loss_cells(loss) + [percentage(share)]
}

pub fn pricing_table(tower: Tower, pricing: Pricing) -> Text {
  var lines: List<List<Text>> = [
    [
      "Layer", "Share", "Years hit", "Years used up", "Average", "Deviation", "Loss on line",
      "Premium",
    ],
  ]
  for i, layer in tower.layers {
    share = "{layer.share.text().without_trailing_zeros()}%"
    lines.push(price_line(layer.name, share, pricing.layers[i]))
  }

  lines.push(price_line(total_label, "-", pricing.all))
  aligned(lines)
}

fn price_line(name: Str, share: Str, price: Price) -> List<Text> {
  [
    name,
    share,
    price.years_hit.with_commas(),
    price.years_used_up.with_commas(),
    with_commas(price.average),
    with_commas(price.deviation),
    if price.loss_on_line is some(hundredths) { percentage(hundredths) } else { "-" },
    with_commas(price.premium),
  ]
}

// A CSV row for each storm, in date order. `years` are those that were run from `catalog`.
pub fn ledger_csv(catalog: Catalog, tower: Tower, years: [Year]) -> Text {
  proved require is_ledger(years, catalog, tower)

  // The rows go through the storms in order, and each has its own storm's entry.
  claim ledger_row.calls.size == storms_before(catalog, catalog.seasons.size)
  claim before ledger_row(_, storm, entry) {
    any y, season in catalog.seasons {
      s = ledger_row.calls.size - storms_before(catalog, y)
      season.storms.get(s) == storm and years[y].entries.get(s) == entry
    }
  }

  var out = csv.Writer.for_people(',', line_ending: :lf)
  for name in ["year", "day", "storm", "damage", "owner", "insurer", "reinsurer"] {
    out.write_cell(name)
  }

  for layer in tower.layers { out.write_cell("layer {layer.name}") }
  out.end_row()

  for y, season in catalog.seasons {
    invariant ledger_row.calls.size == storms_before(catalog, y)

    for s, storm in season.storms {
      invariant ledger_row.calls.size == storms_before(catalog, y) + s

      for cell in ledger_row(catalog, storm, years[y].entries[s]) { out.write_cell(cell) }
      out.end_row()
    }
  }

  out.take_text()
}

spec fn storms_before(catalog: Catalog, season: Int) -> Int {
  catalog.seasons.first_items(season).sum(earlier => earlier.storms.size)
}

fn ledger_row(catalog: Catalog, storm: Storm, entry: Entry) -> List<Text> {
  claim result.size == 7 + entry.payments.size
  claim result[0] == signed_decimal(storm.year) and result[1] == signed_decimal(storm.day)
  claim result[3] == signed_decimal(entry.loss.damage)
  claim result[4] == signed_decimal(entry.loss.owner)
  claim result[5] == signed_decimal(entry.loss.insurer)
  claim result[6] == signed_decimal(entry.loss.reinsurer)
  claim every i, payment in entry.payments { result[7 + i] == signed_decimal(payment) }

  var cells: List<Text> = ["{storm.year}", "{storm.day}", catalog.name(storm)]
  for amount in columns(entry.loss) { cells.push("{amount}") }
  for payment in entry.payments { cells.push("{payment}") }
  cells
}

fn columns(loss: Loss) -> [Total; 4] { [loss.damage, loss.owner, loss.insurer, loss.reinsurer] }

fn loss_cells(loss: Loss) -> List<Text> { columns(loss).map(amount => with_commas(amount)) }

// The first column is aligned left, and the numbers after it right.
fn aligned(lines: [List<Text>]) -> Text {
  alignments = List.filled_by(lines[0].size, i => if i == 0 { Align.left } else { Align.right })
  unicode.format_table(lines, alignments)
}

fn percentage(hundredths: Total) -> Text {
  "{hundredths / 100}.{Int(hundredths % 100).zero_pad(2)}%"
}

fn counted(count: Int, noun: Str) -> Text {
  "{count.with_commas()} {noun}{if count == 1 { "" } else { "s" }}"
}

// Only an Int has a method for this, and a total can be larger.
fn with_commas(amount: Total) -> Text {
  if Int.of(amount) is some(small) { return small.with_commas() }
  "{with_commas(amount / 1000)},{Int(amount % 1000).zero_pad(3)}"
}

expect with_commas(100_000_000_000_000_000_007) == "100,000,000,000,000,000,007"
