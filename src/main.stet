import cli
import cores
import io
import system
import ./catalog { YearNumber }
import ./input
import ./ledger
import ./report
import ./rows { Invalid }

// Runs a catalog of storms past a portfolio of insured sites, and reports the worst years.
// Each file is CSV, with a header that names the columns below.
data Options {
  sites: cli.File,     // site, account, latitude, longitude, value, curve
  curves: cli.File,    // curve, wind_kmh, damage_percent
  policies: cli.File,  // account, deductible, limit
  layers: cli.File,    // layer, attachment, event_limit, yearly_cap
  storms: cli.File,    // storm, year, day, latitude, longitude, wind_kmh, radius_km
  years: YearNumber,   // how many years the catalog covers, counting those without storms
}

Options is cli.Cli

// Why a run stopped, and the code to exit with.
data Stop { exit_code: u8, message: Text }

fn load<T: Owned>(file: cli.File, parse: fn(Str) -> T fails Invalid) -> T {
  text = io.read_text(file.path()) catch e { fail Stop { exit_code: 2, message: "{e.unquoted()}" } }
  parse(text) catch e {
    fail Stop { exit_code: 1, message: "{file.text()}: {e.message}" }
  }
}

fn run(options: Options) {
  curves = load(options.curves, text => input.read_curves(text))
  accounts = load(options.policies, text => input.read_policies(text))
  tower = load(options.layers, text => input.read_layers(text))
  portfolio = load(options.sites, text => input.read_sites(text, accounts, curves))
  catalog = load(options.storms, text => input.read_storms(text, options.years))

  years = ledger.run_catalog(catalog, portfolio, tower, cores.count())
  output = report.ledger_csv(catalog, tower, years)
  io.with_stdout(print => print(output)) catch e {
    fail Stop { exit_code: 3, message: "the output is incomplete: {e.text()}" }
  }
}

fn main() -> u8 {
  options = cli.read<Options>("stormloss") catch e { return cli.report(e) }
  run(options) catch stop {
    return io.report(stop.exit_code, "stormloss: {system.unquoted_line(stop.message)}")
  }

  0
}
