// The formats of the analyst's files. Every name and number is checked here, as it comes in.
import csv { Csv }
import ./book { Intake }
import ./catalog { Catalog, Day, Draft, YearNumber }
import ./contracts { Layer, Policy, Reinstatement, Tower }
import ./curves { Curve, Point }
import ./money { Amount, Percent }
import ./names { Names, has_space_at_an_end, is_name, is_table_label, total_label }
import ./portfolio { Account }
import ./rows { Invalid, each_row, invalid_at }
import ./tiles { Site }
import ./wind { Latitude, Longitude, Position, Radius, Speed, TrackPoint, Wind }

type NotBlank = Text where not it.is_blank(), "can't be blank"
type Name = NotBlank where not has_space_at_an_end(it), "can't begin or end with a space"

claim every text: Text { (Name.of(text) is not none) == is_name(text) }

data CurveRow { curve: Name, wind_kmh: Wind, damage_percent: Percent }
CurveRow is Csv

data PolicyRow { account: Name, deductible: Amount, limit: Amount }
PolicyRow is Csv

data LayerRow {
  layer: Name,
  attachment: Amount,
  event_limit: Amount,
  yearly_cap: Amount,
  share_percent: Percent = 100,
  reinstatement_percent: Reinstatement = 0,
}

LayerRow is Csv

data SiteRow {
  site: Name,
  account: Name,
  latitude: Latitude,
  longitude: Longitude,
  value: Amount,
  curve: Name,
}

SiteRow is Csv

data TrackRow {
  storm: Name,
  year: YearNumber,
  day: Day,
  latitude: Latitude,
  longitude: Longitude,
  wind_kmh: Speed,
  radius_km: Radius,
}

TrackRow is Csv

pub fn read_curves(text: Str) -> Map<Text, Curve> {
  var points_by_name = Map<Text, List<Point>>()
  each_row<CurveRow>(text, (row, _) => {
    point = Point { wind: row.wind_kmh, damage: row.damage_percent }
    points_by_name.get_or_insert(row.curve, []).push(point)
  })

  var by_name = Map<Text, Curve>()
  for name, points in points_by_name {
    by_name[name] = Curve.new(points) catch flaw {
      problem = match flaw {
        :repeated(speed) => "has two points at {speed} km/h"
        :falls(speed) => "does less damage at {speed} km/h than at a lower wind"
        :damage_in_calm => "does damage at 0 km/h"
      }

      fail Invalid { message: "curve {name} {problem}" }
    }
  }

  by_name
}

// Returns the accounts in the order of their names, so that the order of rows can't move a unit of
// rounding from one to another.
pub fn read_policies(text: Str) -> List<Account> {
  var accounts = List<Account>(), names = Set<Text>()
  each_row<PolicyRow>(text, (row, line) => {
    check_account_name(row.account, line)
    add_new_name(edit names, "account", row.account, line)
    policy = Policy { deductible: row.deductible, limit: row.limit }
    accounts.push(Account { name: row.account, policy })
  })

  accounts.sort_by(account => account.name[..])
  accounts
}

// The table of prices adds a row of its own, whose name no layer in it may have.
pub fn read_layers(text: Str, is_for_pricing: Bool = false) -> Tower {
  var layers = List<Layer>(), names = Set<Text>()
  each_row<LayerRow>(
    text,
    (row, line) => {
      if is_for_pricing and row.layer == total_label {
        fail invalid_at(line, "layer can't be named {row.layer} with --pricing")
      }

      add_new_name(edit names, "layer", row.layer, line)
      layers.push(Layer {
        name: row.layer,
        attachment: row.attachment,
        event_limit: row.event_limit,
        yearly_cap: row.yearly_cap,
        share: row.share_percent,
        reinstatement: row.reinstatement_percent,
      })
    },
    optional: ["share_percent", "reinstatement_percent"],
  )

  Tower.new(layers) catch e {
    fail Invalid { message: "layers {e.lower} and {e.upper} overlap" }
  }
}

pub fn read_sites(text: Str, account_names: Names, curve_names: Names) -> Intake {
  (account_numbers, curve_numbers) = (numbered(account_names), numbered(curve_names))
  var sites = List<Site>(), names = Set<Text>(), total: Amount = 0
  each_row<SiteRow>(text, (row, line) => {
    add_new_name(edit names, "site", row.site, line)
    check_account_name(row.account, line)
    account = account_numbers.get(row.account)
      else fail invalid_at(line, "account {row.account} has no policy")
    curve = curve_numbers.get(row.curve) else fail invalid_at(line, "there's no curve {row.curve}")
    total = Amount.of(total + row.value)
      else fail invalid_at(line, "the sites are worth more than 10^18 in all")
    position = Position.at(row.latitude, row.longitude)
    sites.push(Site { position, value: row.value, account, curve })
  })

  var intake = Intake.new(account_names.size())
  intake.add(sites)
  intake
}

pub fn read_storms(text: Str, year_count: YearNumber) -> Catalog {
  var draft = Draft.new()
  each_row<TrackRow>(text, (row, line) => {
    if row.year > year_count {
      fail invalid_at(line, "year {row.year} is past the catalog's last, which is {year_count}")
    }

    point = TrackPoint.new(Position.at(row.latitude, row.longitude), row.wind_kmh, row.radius_km)
    draft.add(row.storm, row.year, row.day, [point]) catch first {
      fail invalid_at(line, "storm {row.storm} is already on day {first.day} of year {first.year}")
    }
  })

  draft.finish(year_count)
}

fn add_new_name(edit names: Set<Text>, kind: Str, name: Str, line: Int) {
  if not names.add(name) { fail invalid_at(line, "{kind} {name} is listed twice") }
}

fn check_account_name(name: Str, line: Int) {
  if is_table_label(name) { fail invalid_at(line, "account can't be named {name}") }
}

fn numbered(names: Names) -> Map<Text, u32> {
  var numbers = Map<Text, u32>()
  for number in 0..names.size() { numbers[names.text(number)] = u32(number) }
  numbers
}
