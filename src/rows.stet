// Reads the rows of a CSV file as records, and says which line is at fault.
import csv

// What's wrong with a file, in words for the analyst.
pub data Invalid { message: Text }

pub fn invalid_at(line: Int, message: Str) -> Invalid {
  Invalid { message: "line {line}: {message}" }
}

// Calls `handle` with each row and its line number. Columns are found by the names in the header.
// If the header lacks one that's `optional`, its field keeps its default.
pub fn each_row<T: csv.Csv + Owned>(
  text: Str,
  handle: fn(T, Int) fails Invalid,
  optional: [Str] = [],
) {
  var reader = csv.named_reader(text, ',') catch e { fail unreadable(e) }

  // Other columns are ignored, so a slip in an optional one's name would silently give the default.
  for heading in reader.names {
    for name in optional {
      if heading != name and letters_and_digits(heading) == letters_and_digits(name) {
        fail Invalid { message: "the header's column \"{heading}\" must be spelled {name}" }
      }
    }
  }

  // Without this, an empty file or the wrong one could pass for a list with nothing in it.
  for name in csv.column_names<T>() {
    if not (reader.names.has(name) or optional.has(name)) {
      fail Invalid { message: "the header has no column {name}" }
    }
  }

  options = csv.RecordOptions { allow_missing: optional }
  while (reader.next() catch e { fail unreadable(e) }) {
    row = reader.decode<T>(options) catch e { fail invalid_at(e.line, "{e.column} {e.message}") }
    handle(row, reader.line)
  }
}

// Just A to Z and 0 to 9, in lower case.
fn letters_and_digits(heading: Str) -> List<u8> {
  heading.bytes.lower_ascii().filter(byte => byte is 'a'..='z' | '0'..='9')
}

fn unreadable(error: csv.ParseError) -> Invalid { invalid_at(error.line, "{error.kind.message()}") }
