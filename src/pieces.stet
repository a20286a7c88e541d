// Reads a CSV file on all cores, a piece at a time, so that it's never all in memory.
import cores
import csv
import io
import ./cells { Cells, NeedsPlainReader }

// A piece and what's made from it fit in a core's cache.
pub const usual_piece_size = 128 * 1024

// The titles in a file's first line.
pub type Header { titles: List<Text> }

fn Header.new(line: [u8]) -> Header {
  text = line.utf8() else fail NeedsPlainReader {}
  reader = csv.named_reader(text, ',') catch _ { fail NeedsPlainReader {} }

  // With one column, a blank line would look like a row.
  if reader.names.size < 2 { fail NeedsPlainReader {} }
  Header { titles: reader.names }
}

// The position of the column with this title.
pub fn Header.column(self, title: Str) -> Size {
  Size(@titles.find(Text(title)) else fail NeedsPlainReader {})
}

// Passes each piece of the file to `parse`, along with what `find_columns` found in the header, and
// then each result to `add`, in order.
//
// Every piece is cut at a line feed. If that's inside quotes, the first such piece has a quote that
// isn't closed, so the file is left to the plain reader. So is a pipe, which can be read only once.
pub inline fn fold<C: Plain, S: Owned, R: Copy + Owned>(
  file: io.File,
  piece_size: Size,
  take initial: S,
  find_columns: fn(Header) -> C fails NeedsPlainReader,
  parse: concurrent fn(Cells, C) -> R fails NeedsPlainReader,
  add: concurrent fn(edit S, take R) fails NeedsPlainReader,
) -> S fails NeedsPlainReader {
  require piece_size >= 1

  {
    before = file.stat()
    if before.kind != :file { fail NeedsPlainReader {} }
    first_line = read_lines(file, 0, 0)
    header = Header.new(first_line)
    columns = find_columns(header)

    first = first_line.size - 1
    starts =
      List.filled_by(max(before.size - first, 0).ceil_div(piece_size), i => first + i * piece_size)
    total = cores.fold(starts, :in_order, initial, start => {
      var lines = read_lines(file, start, piece_size)
      lines.remove_range(0, lines.find_or_end('\n'))
      parse(Cells.new(lines, header.titles.size), columns)
    }, add)

    check_unchanged(file, before)
    total
  } catch _ {
    fail NeedsPlainReader {}
  }
}

// An open file keeps its contents if another is renamed over it, but not if it's written to in
// place. What was read since `before` could then be from two versions, so the plain reader starts
// again.
pub fn check_unchanged(file: io.File, before: io.Stat) {
  if file.stat() != before { fail NeedsPlainReader {} }
}

// Returns `size` bytes from `start`, and then the rest up to and including the next line feed.
fn read_lines(file: io.File, start: Size, size: Size) -> List<u8> {
  var bytes = List<u8>(), more = size + 256
  bytes.reserve_exact(more + 64)
  loop {
    had = bytes.size
    bytes.grow_by(more, 0)
    count = file.read_at(start + had, edit bytes[had..])
    bytes.truncate(had + count)

    // No line starts here, so there's no need to find the end of this very long one.
    if size > 0 and not bytes.first_items(size).has('\n') { return ['\n'] }

    from = min(max(size, had), bytes.size)
    if bytes[from..].find('\n') is some(at) {
      bytes.truncate(from + at + 1)
      return bytes
    }

    if count < more {
      // A line feed would turn a stray CR at the end of the file into a valid ending.
      if bytes.last() == '\r' { fail NeedsPlainReader {} }
      if bytes.last() != '\n' { bytes.push('\n') }
      return bytes
    }

    more = bytes.size
  }
}
