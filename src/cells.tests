import random { Rng }
import ./rows { each_row }

fn cells_of(lines: Str, width: Size) -> Cells { Cells.new(concat(["\n", lines, "\n"]), width) }

fn texts(cells: Cells) -> List<List<Text>> {
  List.filled_by(cells.row_count, row => {
    List.filled_by(cells.width, column => cells.at(row, column).utf8_lossy())
  })
}

fn draw_text(parts: [Str], most: Size, edit rng: Rng) -> Text {
  List.filled_by(rng.below(most + 1), _ => Text(parts[rng.below(parts.size)])).join("")
}

test "cells are split as the library splits them" (seed: u32) {
  var rng = random.new(seed)
  parts: List<Str> = [
    "a",
    "",
    "é",
    "a",
    "1234567890",
    "\"a,\nb\"",
    "\u{feff}",
    ",",
    "\n",
    "\r",
    "\"",
  ]
  allowed = parts[..3 + rng.below(parts.size - 2)]
  ending = ["\n", "\n", "\r\n"][rng.below(3)]
  text = List
    .filled_by(rng.below(50), _ => {
      "{draw_text(allowed, 1, edit rng)},{draw_text(allowed, 1, edit rng)}"
    })
    .join(ending)

  expected = csv.rows("\n{text}\n", ',') catch _ { [["invalid"]] }
  if expected.all(row => row.size == 2) {
    expect texts(cells_of(text, 2)) == expected
  } else {
    expect cells_of(text, 2) fails NeedsPlainReader {}
  }
}

test "a long row doesn't make up for a short one, and text has to be UTF-8" {
  expect cells_of("a,b,c\nd", 2) fails NeedsPlainReader {}
  expect Cells.new(['\n', 'a', ',', 0xc3, '\n'], 2) fails NeedsPlainReader {}
}

data FloatRow { number: F64 }
FloatRow is csv.Csv

data WholeRow { number: Int }
WholeRow is csv.Csv

fn expect_plain_number(cell: Str) {
  var float: u64? = none, whole: Int? = none
  each_row<FloatRow>("number,x\n{cell},7", (row, _) => {
    if -1e300 <= row.number <= 1e300 { float = row.number.bits() }
  }) catch _ {}

  each_row<WholeRow>("number,x\n{cell},7", (row, _) => {
    if row.number >= 0 { whole = row.number }
  }) catch _ {}

  cells = cells_of("{cell},7", 2)
  found_float: u64? = cells.floats(0, Bounds { low: -1e300, high: 1e300 })[0].bits() catch _ {
    none
  }

  found_whole: Int? = cells.whole_numbers(0, Int.max_value())[0] catch _ { none }
  expect (cell, found_float) == (cell, float)

  // A whole number with a point or an exponent, such as 5.00 or 1e+3, may be left to the plain
  // reader.
  if found_whole is not none or not (cell.has('.') or cell.contains("e+")) {
    expect (cell, found_whole) == (cell, whole)
  }
}

test "a number is read just as the plain reader reads it" (seed: u32) {
  var rng = random.new(seed)
  digits: List<Str> = ["0", "1", "2", "3", "4", "5", "6", "7", "8", "9"]
  odd: List<Str> = [".", ".", "-", "+", "e", " ", "/", ":", "_", "&", ">", "é", "inf", "x"]
  for _ in 0..20 {
    sign = ["", "-"][rng.below(2)]
    expect_plain_number("{sign}{draw_text(digits, 9, edit rng)}")
    expect_plain_number("{sign}{draw_text(digits, 5, edit rng)}.{draw_text(digits, 7, edit rng)}")
    expect_plain_number(draw_text(digits[..8] + odd, 6, edit rng))
  }
}

test "an oddly spelled number is read just as the plain reader reads it" {
  expect_plain_number(each("1.000", "1.00", "0e+7", "-.0", "1.0.0", "1 .0", "+1.0", "-0.0"))
  expect_plain_number(
    each("", "-", ".", "-.", "5.", ".5", "-.5", "-0", "+5", "1e3", "1.0", "1.500")
  )
  expect_plain_number(
    each("1..2", "1.2.3", "--1", "1-", "NaN", " 1", "0x10", "99999999", "-9999999")
  )
}

test "a row counts as a change if any of the chosen columns differs from the row above" {
  long = "x".repeat(40)
  cells =
    cells_of("a,1,p,q\na,1,r,q\na,12,r,q\na,12,r,z\n{long}a,1,r,z\n{long}a,1,r,z\n{long}b,1,r,z", 4)
  expect cells.changes([3, 0, 1]) == [0, 2, 3, 4, 6]
  expect cells_of("\"a,b\",c\na,\"b,c\"", 2).changes([0, 1]) == [0, 1]
}
