// Reads a piece of a CSV file a column at a time, with vectors. It only says whether the piece is
// valid, and leaves it to rows.stet to say what's wrong with one that isn't.
import csv
import masks
import ./names { Index, Key, is_name, max_short_size }
import ./wind { Bounds }

// The file has a mistake, or a form that only the plain reader follows.
pub data NeedsPlainReader {}

// Vector loads may go this far past the last cell.
const padding = 64

// Rows of `width` cells. Each cell lies between two neighboring `marks`, which are positions in
// `bytes`.
pub type Cells { bytes: List<u8>, marks: List<u32>, width: Size, pub readonly row_count: Size }

// `lines` starts with the line feed before its first row, and ends with the one after its last.
pub fn Cells.new(take lines: List<u8>, width: Size) -> Cells {
  require width >= 2, lines.size >= 1

  size = lines.size
  if size >= 1 << 31 { fail NeedsPlainReader {} }
  lines.grow_by(padding, ' ')
  var marks = List<u32>()
  scan = find_marks(lines, size, edit marks)
  if not scan.is_ascii and lines.utf8() is none { fail NeedsPlainReader {} }

  row_count = scan.line_feeds - 1
  is_simple = not scan.has_quote_or_return
    and marks.size == row_count * width + 1
    and marks[1..].chunks(width).all(row => lines[row[width - 1]] == '\n')
  if is_simple { return Cells { bytes: lines, marks, width, row_count } }
  unquoted(lines[..size].utf8() else fail NeedsPlainReader {}, width)
}

data Scan { line_feeds: Size, is_ascii: Bool, has_quote_or_return: Bool }

// Finds the commas and the line feeds among the first `size` bytes.
simd fn find_marks(bytes: [u8], size: Size, edit marks: List<u32>) -> Scan {
  require size + padding <= bytes.size, size < 1 << 31

  var count = 0, line_feeds = 0, all_bits = [u8(0); 64], specials = [u8(0); 64]
  marks.grow_to(size / 5 + 64, 0)
  for at in 0..size by 64 {
    block = bytes[at..at + 64]
    for k in 0..64 {
      all_bits[k] |= block[k]
      specials[k] |= if (block[k] == '"') | (block[k] == '\r') { 0xff } else { 0 }
    }

    feeds = masks.bitmask_x64(k => block[k] == '\n')
    var rest = masks.bitmask_x64(k => block[k] == ',') | feeds
    line_feeds += feeds.count_ones()
    if count + 64 > marks.size { marks.grow_to(2 * marks.size, 0) }
    edit found = marks[count..count + 64]
    count += rest.count_ones()

    // Most blocks have about this many, and it's quicker to write a few spare ones than to test.
    for k in 0..12 {
      found[k] = u32(at + rest.trailing_zeros())
      rest &= rest -% 1
    }

    var k = 12
    while rest != 0 {
      found[k] = u32(at + rest.trailing_zeros())
      (rest, k) = (rest & (rest - 1), k + 1)
    }
  }

  marks.truncate(count)
  Scan {
    line_feeds,
    is_ascii: all_bits.is_ascii(),
    has_quote_or_return: specials.any(byte => byte != 0),
  }
}

// Copies out the cells of rows that have quotes, CR LF or blank lines. A byte that no text has
// separates them, so that runs of cells can still be compared whole.
fn unquoted(text: Str, width: Size) -> Cells {
  var reader = csv.reader(text, ','), bytes: List<u8> = [0xff], marks: List<u32> = [0]
  var row_count = 0
  while (reader.next() catch _ { fail NeedsPlainReader {} }) {
    if reader.row.size != width { fail NeedsPlainReader {} }
    for cell in reader.row {
      bytes.extend(cell)
      marks.push(u32(bytes.size))
      bytes.push(0xff)
    }

    row_count += 1
  }

  bytes.grow_by(padding, ' ')
  Cells { bytes, marks, width, row_count }
}

pub inline fn Cells.at(self, row: Size, column: Size) -> [u8] {
  cell = row * @width + column
  @bytes[@marks[cell] + 1..@marks[cell + 1]]
}

// A cell that isn't blank, and doesn't begin or end with a space.
pub inline fn Cells.name(self, row: Size, column: Size) -> [u8] {
  claim if succeeds { result == @at(row, column) }
  claim if is_utf8(@at(row, column)) { succeeds == is_name(@at(row, column)) }

  cell = @at(row, column)
  if cell.size > 0 and cell[0] is '!'..='~' and cell[cell.size - 1] is '!'..='~' {
    proof if is_utf8(cell) { utf8_chars_cut(cell, cell.size - 1) }
    return cell
  }

  text = cell.utf8() else fail NeedsPlainReader {}
  if names.has_space_at_an_end(text) { fail NeedsPlainReader {} }
  cell
}

// The same as `names.key_of`, but with no branch on a short name's size.
pub inline fn Cells.key(self, row: Size, column: Size) -> Key {
  cell = @at(row, column)
  if cell.size > max_short_size { return names.key_of(cell) }
  names.short_key(@bytes.load_le64(@marks[row * @width + column] + 1), cell.size)
}

// A column of names, as their numbers in `index`.
pub fn Cells.numbers_in(self, column: Size, index: Index) -> List<u32> {
  List.filled_by(@row_count, row => {
    index.find(@at(row, column), @key(row, column)) else fail NeedsPlainReader {}
  })
}

// The rows in which any of `columns` differs from the row above, and the first row.
pub fn Cells.changes(self, columns: [Size]) -> List<Size> {
  var is_new = List.filled(@row_count, false)
  for first in columns {
    if first > 0 and columns.has(first - 1) { continue }
    var end = first + 1
    while columns.has(Size(end)) { end += 1 }
    @mark_changes(first, end, edit is_new)
  }

  var rows = List<Size>()
  for row, is_changed in is_new {
    if is_changed or row == 0 { rows.push(row) }
  }

  rows
}

simd fn Cells.mark_changes(self, first: Size, end: Size, edit is_new: [Bool]) {
  var last_start = 0, last_size = 0
  for row in 0..is_new.size {
    start = Int(@marks[row * @width + first]) + 1
    size = @marks[row * @width + end] - start
    (here, above) = (@bytes[start..start + 32], @bytes[last_start..last_start + 32])
    same_bytes = masks.bitmask_x32(k => here[k] != above[k]).trailing_zeros()
    is_new[row] |= if size <= 32 {
      (size != last_size) | (same_bytes < size)
    } else {
      @bytes[start..start + size] != @bytes[last_start..last_start + last_size]
    }

    (last_start, last_size) = (start, size)
  }
}

// A column of numbers that are all within `bounds`.
pub simd fn Cells.floats(self, column: Size, bounds: Bounds) -> List<F64> {
  Bounds { low, high } = bounds
  var numbers = @short_numbers(column, allows_point: true), in_range = 0
  for number in numbers { in_range += Int((low <= number) & (number <= high)) }
  if in_range == numbers.size { return numbers }

  for row, edit number in numbers {
    if number.is_nan() {
      number = @at(row, column).trim_chars(" ").to_float() else fail NeedsPlainReader {}
    }

    if not (low <= number <= high) { fail NeedsPlainReader {} }
  }

  numbers
}

// Spreadsheets may write one as 12.0.
pub fn Cells.whole_number(self, row: Size, column: Size) -> Int {
  cell = @at(row, column).trim_chars(" ")
  digits = cell.strip_suffix(".0") else cell
  digits.to_int() else fail NeedsPlainReader {}
}

// A column of whole numbers that are all from 0 to `high`.
pub simd fn Cells.whole_numbers(self, column: Size, high: Int) -> List<Int> {
  short = @short_numbers(column, allows_point: false)
  List.filled_by(short.size, row => {
    number = if short[row].is_nan() {
      @whole_number(row, column)
    } else {
      short[row].to_int_clamped(-100_000_000, 100_000_000)
    }

    if not (0 <= number <= high) { fail NeedsPlainReader {} }
    number
  })
}

const lanes = 64

// The column's numbers of up to eight characters, such as 12 or -0.25, and NaN for its other cells.
inline fn Cells.short_numbers(self, column: Size, allows_point: Bool) -> List<F64> {
  var numbers = List.filled(@row_count.round_up(lanes), 0.0)
  var words = [u64(0); lanes], sizes = [u64(0); lanes]
  for first in 0..@row_count by lanes {
    @load_cells(first, column, edit words, edit sizes)
    edit found = numbers[first..first + lanes]
    for part in 0..lanes / 8 {
      var own_words = [u64(0); 8], own_sizes = [u64(0); 8], row = [0.0; 8]
      for k in 0..8 {
        (own_words[k], own_sizes[k]) = (words[8 * part + k], sizes[8 * part + k])
      }

      for k in 0..8 {
        row[k] = short_number(own_words[k], own_sizes[k], allows_point)
      }

      for k in 0..8 { found[8 * part + k] = row[k] }
    }
  }

  numbers.truncate(@row_count)
  numbers
}

// The first eight bytes and the size of the column's cells, from row `first` on.
inline fn Cells.load_cells(
  self,
  first: Size,
  column: Size,
  edit words: [u64; lanes],
  edit sizes: [u64; lanes],
) {
  (bytes, marks, width) = (@bytes[..], @marks[first * @width + column..], @width)
  for k in 0..min(@row_count - first, lanes) {
    (before, after) = (marks[k * width], marks[k * width + 1])
    (words[k], sizes[k]) = (bytes.load_le64(Int(before) + 1), u64(after -% before -% 1))
  }
}

const each_byte: u64 = 0x0101_0101_0101_0101

// Reads the first `size` bytes of `word` all at once. The digits make a whole number that a float
// holds exactly, so dividing it by a power of ten rounds just as `to_float` does.
inline fn short_number(word: u64, size: u64, allows_point: Bool) -> F64 {
  is_negative = word & 0xff == '-'
  sign_bits: u64 = if is_negative { 8 } else { 0 }

  // The last character goes to the top byte, and zeros come in below the first digit.
  spare_bits = (64 -% (size <<% 3) +% sign_bits) & 63
  marked = ((word ^ (each_byte * '0')) >> Int(sign_bits)) <<% Int(spare_bits)

  // Of the characters that are allowed, only a point has this bit.
  point = (marked & (each_byte * 0x10)) >> 4
  digits = marked ^ ((point <<% 5) -% (point <<% 1))
  point_byte = (point <<% 8) -% point
  flaws = (((digits +% each_byte * 0x76) | digits) & (each_byte * 0x80))
    | (digits & point_byte)
    | (point & (point -% 1))
    | (point & if allows_point { (u64(1) <<% Int(spare_bits)) | (1 << 56) } else { each_byte })
  is_valid = (flaws == 0) & (size <= 8) & ((size <<% 3) > sign_bits)

  before_point = if point == 0 { 0 } else { digits & (point -% 1) }
  joined = (digits ^ before_point) | (before_point <<% 8)
  pairs = ((joined <<% 3) +% (joined <<% 1) +% (joined >> 8)) & 0x00ff_00ff_00ff_00ff
  fours = ((pairs *% (1 + (100 << 16))) >> 16) & 0x0000_ffff_0000_ffff
  whole = F64(i32.wrap((fours & 0xffff) * 10_000 + (fours >> 32)))

  var divisor = if is_negative { -1.0 } else { 1.0 }
  divisor *= if point & 0x0001_0001_0001_0001 != 0 { 10.0 } else { 1.0 }
  divisor *= if point & 0x0000_0101_0000_0101 != 0 { 100.0 } else { 1.0 }
  divisor *= if point & 0x0000_0000_0101_0101 != 0 { 10_000.0 } else { 1.0 }
  whole / if is_valid { divisor } else { F64.nan() }
}
