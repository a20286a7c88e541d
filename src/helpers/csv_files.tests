// Helpers for the tests that write input files.
import random { Rng }

pub const sites_header = "site,account,latitude,longitude,value,curve"
pub const curves_header = "curve,wind_kmh,damage_percent"
pub const policies_header = "account,deductible,limit"
pub const layers_header = "layer,attachment,event_limit,yearly_cap"
pub const storms_header = "storm,year,day,latitude,longitude,wind_kmh,radius_km"

// A file with these rows, in one of the many forms that mean the same: its columns are in any
// order, and it may have another one, quotes, CR LF, blank lines or a byte-order mark.
pub fn draw_file(header: Str, rows: [List<Text>], edit rng: Rng) -> Text {
  titles = header.split(',').list()
  var order = List.filled_by(titles.size + rng.below(2), column => column)
  if rng.below(2) == 0 { rng.shuffle(edit order) }
  ending = ["\n", "\n", "\r\n", "\n\n"][rng.below(4)]
  has_quotes = rng.below(3) == 0
  var lines: List<Text> = [order.map(column => Text(titles.get(column) else "note")).join(",")]
  for row in rows {
    lines.push(
      order
        .map(column => {
          cell = row.get(column) else "é"
          if has_quotes and rng.below(9) == 0 { "\"{cell}\"" } else { "{cell}" }
        })
        .join(",")
    )
  }

  ["", "\u{feff}"][rng.below(2)] + lines.join(ending) + ["", ending][rng.below(2)]
}

// Changes one cell, usually to something that it can't be.
pub fn spoil(edit rows: List<List<Text>>, edit rng: Rng) {
  if rows.is_empty() { return }
  (row, column) = (rng.below(rows.size), rng.below(rows[0].size))
  other = rows[rng.below(rows.size)][column]
  wrong: List<Text> = [
    other,
    other,
    "{rows[row][column]}\u{a0}",
    " {rows[row][column]}",
    "",
    " ",
    "-1",
    "0",
    "367",
    "1e9",
    "x",
    "(all)",
    "(others)",
    "1,2",
    "a\"",
    "\r",
    "1000000000000000001",
  ]
  rows[row][column] = wrong[rng.below(wrong.size)]
}
