import random { Rng }
import system { FakeDisk }

// A file with these rows, in one of the many forms that mean the same: its columns are in any
// order, and it may have another one, quotes, CR LF, blank lines or a byte-order mark.
pub fn draw_file(titles: [Str], rows: [List<Text>], edit rng: Rng) -> Text {
  var order = List.filled_by(titles.size + rng.below(2), column => column)
  if rng.below(2) == 0 { rng.shuffle(edit order) }
  ending = ["\n", "\n", "\r\n", "\n\n"][rng.below(4)]
  has_quotes = rng.below(3) == 0
  var lines: List<Text> = [order.map(column => Text(titles.get(column) else "note")).join(",")]
  for row in rows {
    lines.push(
      order
        .map(column => {
          cell = row.get(column) else "é"
          if has_quotes and rng.below(9) == 0 { "\"{cell}\"" } else { "{cell}" }
        })
        .join(",")
    )
  }

  ["", "\u{feff}"][rng.below(2)] + lines.join(ending) + ["", ending][rng.below(2)]
}

// Changes one cell, usually to something that it can't be.
pub fn spoil(edit rows: List<List<Text>>, edit rng: Rng) {
  if rows.is_empty() { return }
  (row, column) = (rng.below(rows.size), rng.below(rows[0].size))
  other = rows[rng.below(rows.size)][column]
  wrong: List<Text> = [
    other,
    other,
    "{rows[row][column]}\u{a0}",
    " {rows[row][column]}",
    "",
    " ",
    "-1",
    "0",
    "367",
    "1e9",
    "x",
    "(all)",
    "(others)",
    "1,2",
    "a\"",
    "\r",
    "1000000000000000001",
  ]
  rows[row][column] = wrong[rng.below(wrong.size)]
}

fn second_column(text: Str, piece_size: Size) -> List<Text> {
  io.save("file", text)
  fold(
    io.open("file"),
    ["b"],
    piece_size,
    List<Text>(),
    (cells, columns) => List.filled_by(
      cells.row_count,
      row => cells.at(row, columns[0]).utf8_lossy(),
    ),
    (edit all, take more) => all.append(more),
  )
}

with Fs, Disk, FileInfo, FileControl = FakeDisk.new()

test "every row is read once, wherever the file is cut" {
  long = "x".repeat(700)
  text = "a,b\n1,one\n2,{long}\n,\n4,four{each("", "\n")}"
  expect second_column(text, each(1, 2, 3, 5, 6, 7, 300, 9999)) == ["one", long, "", "four"]
  expect second_column(each("a,b", "a,b\n"), 4).is_empty()
}

test "a cut inside quotes is left to the plain reader" {
  text = "a,b\n1,\"x\n2,y\n3,z\"\n"
  expect second_column(text, 99) == ["x\n2,y\n3,z"]
  expect second_column(text, each(1..8)) fails cells.NeedsPlainReader {}
}

test "a file without its header, or with a stray CR at its end, is left to the plain reader" {
  expect second_column(
    each("", "\na,b", "a,c", "b,b", "b\n", "a,b\r", "a,b\n1,2\r"),
    99,
  ) fails cells.NeedsPlainReader {}
}
