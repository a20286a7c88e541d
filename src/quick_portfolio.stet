// Reads valid policies and sites quickly. input.stet has the plain readers, which define the
// formats.
import io
import parallel
import ./book { Intake }
import ./cells { Cells, NeedsPlainReader }
import ./contracts { Policy }
import ./money { Amount, max_amount }
import ./names { Index, Names, is_table_label, max_short_size, mix }
import ./pieces { Header }
import ./portfolio { Accounts }
import ./tiles { Site }
import ./wind { latitude_bounds, longitude_bounds }

data PolicyColumns { account: Size, deductible: Size, limit: Size }

fn PolicyColumns.of(header: Header) -> PolicyColumns {
  PolicyColumns {
    account: header.column("account"),
    deductible: header.column("deductible"),
    limit: header.column("limit"),
  }
}

// Returns the accounts in the order of their names.
pub fn read_policies(file: io.File, piece_size: Size) -> Accounts {
  require piece_size >= 1

  found = pieces.fold(
    file,
    piece_size,
    Accounts { names: Names.new(), policies: [] },
    header => PolicyColumns.of(header),
    (cells, columns) => accounts_in(cells, columns),
    (edit all, take more) => {
      all.names.extend(more.names)
      all.policies.extend(more.policies)
    },
  )

  order = found.names.order()
  var sorted = Names.new()
  for i, account in order {
    if i > 0 and found.names.at(account) == sorted.at(i - 1) { fail NeedsPlainReader {} }
    sorted.push(found.names.at(account))
  }

  Accounts { names: sorted, policies: order.map(account => found.policies[account]) }
}

fn accounts_in(cells: Cells, columns: PolicyColumns) -> Accounts {
  var found = Names.new()
  for row in 0..cells.row_count {
    name = cells.name(row, columns.account)
    if is_table_label(name) { fail NeedsPlainReader {} }
    found.push(name)
  }

  deductibles = cells.whole_numbers(columns.deductible, max_amount)
  limits = cells.whole_numbers(columns.limit, max_amount)
  policies =
    List.filled_by(limits.size, i => Policy { deductible: deductibles[i], limit: limits[i] })
  Accounts { names: found, policies }
}

// Names that rise from `first` to `last` can't repeat, which saves remembering them. A shorter one
// counts as lower, as with numbers.
type NameOrder = no_names | rising(first: List<u8>, last: List<u8>) | unordered

inline fn comes_before(a: [u8], b: [u8]) -> Bool {
  a.size < b.size or (a.size == b.size and a.less(b))
}

fn NameOrder.then(take self, take later: NameOrder) -> NameOrder {
  match (self, later) {
    (:no_names, only) | (only, :no_names) => only
    (:rising(first, a), :rising(b, last)) if comes_before(a, b) => :rising(first, last)
    else => :unordered
  }
}

data SiteColumns {
  site: Size,
  account: Size,
  latitude: Size,
  longitude: Size,
  value: Size,
  curve: Size,
}

fn SiteColumns.of(header: Header) -> SiteColumns {
  SiteColumns {
    site: header.column("site"),
    account: header.column("account"),
    latitude: header.column("latitude"),
    longitude: header.column("longitude"),
    value: header.column("value"),
    curve: header.column("curve"),
  }
}

data Piece { sites: List<Site>, value: Amount, order: NameOrder }
data Found { intake: Intake, value: Amount = 0, order: NameOrder = :no_names }

pub fn read_sites(
  file: io.File,
  account_names: Names,
  curve_names: Names,
  piece_size: Size,
) -> Intake {
  require piece_size >= 1

  (accounts, curves) = (Index.of(account_names), Index.of(curve_names))
  before = file.stat()
  found = pieces.fold(
    file,
    piece_size,
    Found { intake: Intake.new(account_names.size()) },
    header => SiteColumns.of(header),
    (cells, columns) => sites_in(cells, columns, accounts, curves),
    (edit all, take piece) => {
      all.value = Amount.of(all.value + piece.value) else fail NeedsPlainReader {}
      all.intake.add(piece.sites)
      all.order = replace(edit all.order, :no_names).then(piece.order)
    },
  )

  if found.order is :unordered { check_site_names(file, piece_size) }

  // `pieces.fold` notices a change only during its own pass. One between the two passes would mean
  // that the names that were checked aren't those of the sites that were read.
  pieces.check_unchanged(file, before)
  take found.intake
}

fn sites_in(cells: Cells, columns: SiteColumns, accounts: Index, curves: Index) -> Piece {
  positions = wind.positions(
    cells.floats(columns.latitude, latitude_bounds),
    cells.floats(columns.longitude, longitude_bounds),
  )
  values = cells.whole_numbers(columns.value, max_amount)
  var value: Amount = 0
  for one in values { value = Amount.of(value + one) else fail NeedsPlainReader {} }

  account_numbers = cells.numbers_in(columns.account, accounts)
  curve_numbers = cells.numbers_in(columns.curve, curves)
  sites = List.filled_by(cells.row_count, row => {
    Site {
      position: positions[row],
      value: values[row],
      account: account_numbers[row],
      curve: curve_numbers[row],
    }
  })

  Piece { sites, value, order: order_of(cells, columns.site) }
}

fn order_of(cells: Cells, column: Size) -> NameOrder {
  if cells.row_count == 0 { return :no_names }
  var last = cells.name(0, column), last_key = cells.key(0, column)
  for row in 1..cells.row_count {
    (name, key) = (cells.name(row, column), cells.key(row, column))
    is_rising = if name.size <= max_short_size { last_key < key } else { comes_before(last, name) }
    if not is_rising { return :unordered }
    (last, last_key) = (name, key)
  }

  :rising(copy cells.at(0, column), copy last)
}

const bucket_count = 64

// Reads the file again, to see that each name is valid and no two have the same hash.
fn check_site_names(file: io.File, piece_size: Size) {
  require piece_size >= 1

  buckets = pieces.fold(
    file,
    piece_size,
    List.filled(bucket_count, List<u64>()),
    header => header.column("site"),
    (cells, site_column) => {
      List.filled_by(cells.row_count, row => mix(names.key_of(cells.name(row, site_column))))
    },
    (edit all, take hashes) => {
      for one in hashes { all[Int(one % bucket_count)].push(one) }
    },
  )

  if parallel.map(buckets, bucket => Set.of(bucket).size < bucket.size).has(true) {
    fail NeedsPlainReader {}
  }
}
