// Reads a valid catalog quickly. input.stet has the plain reader, which defines the format.
import io
import ./catalog { Catalog, Day, Draft, YearNumber }
import ./cells { Cells, NeedsPlainReader }
import ./names { Names }
import ./pieces { Header }
import ./portfolio { Portfolio }
import ./wind {
  Position, TrackPoint, latitude_bounds, longitude_bounds, radius_bounds, speed_bounds,
}

data Columns {
  storm: Size,
  year: Size,
  day: Size,
  latitude: Size,
  longitude: Size,
  wind_kmh: Size,
  radius_km: Size,
}

fn Columns.of(header: Header) -> Columns {
  Columns {
    storm: header.column("storm"),
    year: header.column("year"),
    day: header.column("day"),
    latitude: header.column("latitude"),
    longitude: header.column("longitude"),
    wind_kmh: header.column("wind_kmh"),
    radius_km: header.column("radius_km"),
  }
}

// Some rows in a row that are about one storm. Their points end at `end` in their piece's.
data Stretch { year: YearNumber, day: Day, end: Size }

// There's a name for each stretch.
data Piece { names: Names, stretches: List<Stretch>, points: List<TrackPoint> }

// The tracks leave out the points that can't damage any site of `portfolio`.
pub fn read(
  file: io.File,
  year_count: YearNumber,
  portfolio: Portfolio,
  piece_size: Size,
) -> Catalog {
  require piece_size >= 1

  draft = pieces.fold(
    file,
    piece_size,
    Draft.new(),
    header => Columns.of(header),
    (cells, columns) => read_piece(cells, columns, year_count, portfolio),
    (edit all, take piece) => piece.add_to(edit all),
  )

  draft.finish(year_count)
}

fn Piece.add_to(self, edit draft: Draft) {
  var start = 0
  for i, stretch in @stretches {
    draft.add(@names.at(i), stretch.year, stretch.day, @points[start..stretch.end]) catch _ {
      fail NeedsPlainReader {}
    }

    start = stretch.end
  }
}

fn read_piece(
  cells: Cells,
  columns: Columns,
  year_count: YearNumber,
  portfolio: Portfolio,
) -> Piece {
  (rows, points) = harmful_points(cells, columns, portfolio)
  var piece = Piece { names: Names.new(), stretches: [], points }, end = 0
  changes = cells.changes([columns.storm, columns.year, columns.day])
  for i, row in changes {
    year = YearNumber.of(cells.whole_number(row, columns.year)) else fail NeedsPlainReader {}
    day = Day.of(cells.whole_number(row, columns.day)) else fail NeedsPlainReader {}
    if year > year_count { fail NeedsPlainReader {} }

    next_row = changes.get(i + 1) else cells.row_count
    while end < rows.size and rows[end] < next_row { end += 1 }
    piece.names.push(cells.name(row, columns.storm))
    piece.stretches.push(Stretch { year, day, end })
  }

  piece
}

// Checks every row's point, and returns the rows and the points that may damage a site.
fn harmful_points(
  cells: Cells,
  columns: Columns,
  portfolio: Portfolio,
) -> (List<u32>, List<TrackPoint>) {
  latitudes = cells.floats(columns.latitude, latitude_bounds)
  longitudes = cells.floats(columns.longitude, longitude_bounds)
  speeds = cells.floats(columns.wind_kmh, speed_bounds)
  radii = cells.floats(columns.radius_km, radius_bounds)

  // A point gives no place more than its own speed, so a slow one can go before it has a position.
  harmless_speed = wind.harmless_speed(portfolio.survey.harmless_wind)
  var rows = List.filled(cells.row_count, u32(0)), count = 0
  for row, speed in speeds {
    rows[count] = u32(row)
    count += Int(speed > harmless_speed)
  }

  rows.truncate(count)
  centers = wind.positions(rows.map(row => latitudes[row]), rows.map(row => longitudes[row]))
  var points =
    List.filled_by(count, i => TrackPoint.new(centers[i], speeds[rows[i]], radii[rows[i]]))
  portfolio.survey.keep_harmful(edit points, edit rows)
  (rows, points)
}
