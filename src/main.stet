import cli
import io
import parallel
import system
import ./assessment { Assessment, assess }
import ./catalog { Catalog, YearNumber }
import ./contracts { Tower }
import ./drivers
import ./input
import ./ledger
import ./names { Names }
import ./pieces { usual_piece_size }
import ./portfolio { Accounts, Portfolio }
import ./pricing
import ./quick_portfolio
import ./quick_storms
import ./ranking { Measure, Period }
import ./report
import ./rows { Invalid }
import ./source { Opener, Source }
import ./spans

// Runs a catalog of storms past a portfolio of insured sites, and reports the worst years.
// Each file is CSV, with a header that names the columns below.
data Options {
  sites: cli.File,     // site, account, latitude, longitude, value, curve
  curves: cli.File,    // curve, wind_kmh, damage_percent
  policies: cli.File,  // account, deductible, limit
  // layer, attachment, event_limit, yearly_cap, and optionally share_percent, reinstatement_percent
  layers: cli.File,
  storms: cli.File,  // storm, year, day, latitude, longitude, wind_kmh, radius_km
  years: YearNumber,  // how many years the catalog covers, counting those without storms
  rarity: List<Period>,  // report the 1-in-N year (default: 10, 100, 250 and 1000, where they fit)
  rank_by: Measure = :reinsurer,  // whose loss makes a year bad
  top: Size = 10,  // how many accounts to list for each rarity
  per_year: Bool,  // show the accounts' average yearly losses, in place of their sums
  ledger: Bool,  // print each storm's loss as CSV, in place of the report
  pricing: Bool,  // print each layer's average loss and premium, in place of the report
}
  where not (ledger and pricing), "--ledger and --pricing can't be used together",
    rarity.all(period => period <= years), "a --rarity can't be more than --years"

Options is cli.Cli { rank_by as "--rank-by", per_year as "--per-year" }

const usual_periods: List<Period> = [10, 100, 250, 1000]

// The rarities to report, from the commonest to the rarest.
fn Options.periods(self) -> List<Period> {
  var periods = if @rarity.is_empty() {
    usual_periods.filter(period => period <= @years)
  } else {
    @rarity
  }

  if periods.is_empty() { return [@years] }
  periods.sort()
  periods.dedup()
  periods
}

// Why a run stopped, and the code to exit with.
data Stop { exit_code: u8, message: Text }

fn unreadable(error: io.Error) -> Stop { Stop { exit_code: 2, message: error.unquoted() } }

fn open(edit opener: Opener, file: cli.File) -> Source {
  opener.open(file) catch e { fail unreadable(e) }
}

fn load<T: Owned>(from: Source, parse: fn(Str) -> T fails Invalid) -> T {
  text = from.text() catch e { fail unreadable(e) }
  parse(text) catch e {
    fail Stop { exit_code: 1, message: "{from.name}: {e.message}" }
  }
}

// A quick reader gives up at any mistake, and then the plain one says what and where it is.
fn load_quickly<T: Owned, E>(
  from: Source,
  quick: fn(io.File) -> T fails E,
  plain: fn(Str) -> T fails Invalid,
) -> T {
  quick(from.file) catch _ { load(from, plain) }
}

// All that the five files say. Each output takes it apart, so that the portfolio's memory is free
// again before a long text is put together.
data Study { catalog: Catalog, portfolio: Portfolio, tower: Tower }

// Each file is opened only when those before it have been read, so this order decides which of two
// mistakes is reported.
fn read_study(options: Options) -> Study {
  var opener = Opener.new()
  curves = load(open(edit opener, options.curves), text => input.read_curves(text))
  accounts = load_quickly(
    open(edit opener, options.policies),
    file => quick_portfolio.read_policies(file, usual_piece_size),
    text => Accounts.of(input.read_policies(text)),
  )

  tower = load(open(edit opener, options.layers), text => input.read_layers(text, options.pricing))
  curve_names = Names.of(curves.keys())
  sites = load_quickly(
    open(edit opener, options.sites),
    file => quick_portfolio.read_sites(file, accounts.names, curve_names, usual_piece_size),
    text => input.read_sites(text, accounts.names, curve_names),
  )

  portfolio = Portfolio.new(accounts, curves.values(), sites)
  catalog = load_quickly(
    open(edit opener, options.storms),
    file => quick_storms.read(file, options.years, portfolio, usual_piece_size),
    text => input.read_storms(text, options.years),
  )

  Study { catalog, portfolio, tower }
}

fn Study.ledger_text(take self) -> Text {
  Study { catalog, portfolio, tower } = take self
  every_year = ledger.run_catalog(catalog, portfolio, tower)
  report.ledger_csv(catalog, tower, every_year)
}

fn Study.pricing_text(take self) -> Text {
  Study { catalog, portfolio, tower } = take self
  every_year = ledger.run_catalog(catalog, portfolio, tower)
  prices = pricing.price(every_year, catalog.year_count, tower)
  "{report.overview(catalog, portfolio)}\n{report.pricing_table(tower, prices)}"
}

fn Study.report_text(take self, options: Options) -> Text {
  // The report's rarities are those that were assessed, by the measure that was asked for.
  claim before report.rarity_table(rarities, measure) {
    measure == options.rank_by and last assess returned found and found.rarities == rarities
  }

  claim before report.drivers_table(_, _, measure, is_per_year) {
    measure == options.rank_by and is_per_year == options.per_year
  }

  Study { catalog, portfolio, tower } = take self
  Assessment { runs, ranking, rarities } =
    assess(catalog, portfolio, tower, options.rank_by, options.periods(), spans.usual_size)
  found = parallel.map(rarities, rarity => {
    tail = drivers.Tail.new(catalog, runs, spans.usual_size, ranking, rarity.rank)
    tail.drivers(portfolio, options.top)
  })

  var sections: List<Text> = [
    report.overview(catalog, portfolio),
    report.rarity_table(rarities, ranking.measure),
  ]
  for i, rarity in rarities {
    sections.push(report.drivers_table(rarity, found[i], ranking.measure, options.per_year))
  }

  sections.join("\n")
}

fn execute(options: Options) {
  study = read_study(options)
  if options.ledger { return print(study.ledger_text()) }
  if options.pricing { return print(study.pricing_text()) }
  print(study.report_text(options))
}

fn print(output: Str) {
  io.with_stdout(add => add(output)) catch e {
    fail Stop { exit_code: 3, message: "the output is incomplete: {e.text()}" }
  }
}

// `cli.read` has `reject_repeats`, but that lets a flag be repeated. It takes no argument that
// starts with "--" as a value, so each of those is an option.
fn repeated_option() -> Text? {
  var seen = Set<Text>()
  for argument in Env.args() {
    option = argument.cut('=').0
    if option.starts_with("--") and option != "--rarity" and not seen.add(option) { return option }
  }

  none
}

fn main() -> u8 {
  if repeated_option() is some(option) {
    return cli.report(cli.invalid("stormloss", "{system.unquoted_line(option)} was given twice"))
  }

  options = cli.read<Options>("stormloss") catch e { return cli.report(e) }
  execute(options) catch stop {
    return io.report(stop.exit_code, "stormloss: {system.unquoted_line(stop.message)}")
  }

  0
}
