import cli

// Runs a catalog of storms past a portfolio of insured sites, and reports the worst years.
data Options {}

Options is cli.Cli

fn main() -> u8 {
  _ = cli.read<Options>("stormloss") catch e { return cli.report(e) }
  0
}
