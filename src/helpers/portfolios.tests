// Helpers for the tests that need a portfolio or its layers, and for running storms past one.
import random { Rng }
import ../book { Intake }
import ../contracts { Layer, Policy, Tower }
import ../curves { Curve, Point }
import ../money { Amount, FourPlaces, Percent }
import ../portfolio { Account, Accounts, Portfolio }
import ../tiles { Site }
import ../wind { TrackPoint, plain_peak }
import ./places { Region }

pub fn portfolio_with(
  accounts: [Account],
  all_curves: [Curve],
  sites: [Site],
  block_size: Size = 1000,
) -> Portfolio {
  var intake = Intake.new(accounts.size, block_size)
  intake.add(sites)
  Portfolio.new(Accounts.of(accounts), copy all_curves, intake)
}

// Where the sites of `draw_portfolio` are.
pub const insured_region = Region { south: 0.0, west: 0.0, height: 4.0, width: 9.0 }

// Values run from those where rounding matters most to the greatest.
pub fn draw_portfolio(edit rng: Rng) -> Portfolio {
  scale = [3, 1000, 1000, 4_000_000_000, 1_000_000_000_000_000][rng.below(5)]
  accounts = List.filled_by(1 + rng.below([4, 120][rng.below(2)]), a => {
    Account {
      name: "A{a.zero_pad(3)}",
      policy: Policy { deductible: rng.below(scale), limit: rng.below(5 * scale) },
    }
  })

  all_curves = List.filled_by(5, _ => {
    Curve.new([Point { wind: 60 + rng.below(60), damage: 1 }, Point { wind: 300, damage: 100 }])
  })

  sites = List.filled_by(rng.below(500), _ => {
    Site {
      position: insured_region.draw_position(edit rng),
      value: rng.below(scale),
      account: u32(rng.below(accounts.size)),
      curve: u32(rng.below(if rng.below(20) == 0 { 5 } else { 2 })),  // Three are rare.
    }
  })

  portfolio_with(accounts, all_curves, sites, block_size: 1 + rng.below(50))
}

fn draw_share(edit rng: Rng) -> Percent {
  shares: List<Percent> = [100, 100, 50, 0.0001, 0, Percent(FourPlaces.units(rng.below(1_000_000)))]
  shares[rng.below(shares.size)]
}

// The caps are low enough that years often tie.
pub fn draw_tower(portfolio: Portfolio, edit rng: Rng) -> Tower {
  unit = portfolio.value / 50 + 1
  Tower.new(List.filled_by(rng.below(3), i => {
    Layer {
      name: "L{i}",
      attachment: i * unit,
      event_limit: unit,
      yearly_cap: rng.below(3 * unit),
      share: draw_share(edit rng),
    }
  }))
}

pub data Claim { account: Size, damage: Amount, insured: Amount }

// For each storm, there's a claim for each account that it damages.
pub fn claims_of(portfolio: Portfolio, storms: [List<TrackPoint>]) -> List<List<Claim>> {
  tracks = storms.map(track => track[..])
  ends = List<Size>.filled_by(portfolio.account_names.size(), account => account + 1)
  var claims = List.filled(tracks.size, List<Claim>())
  for job in portfolio.plan(tracks) {
    portfolio.book.run(tracks, job, ends, portfolio.curves, (s, account, gross) => {
      claims[job[s]].push(Claim { account, damage: gross.damage, insured: gross.insured })
    })
  }

  claims
}

// Every track point against every site, one site at a time and with nothing ruled out.
pub fn plain_damage(sites: [Site], all_curves: [Curve], track: [TrackPoint]) -> List<Int> {
  sites.map(site => all_curves[site.curve].damage(site.value, plain_peak(site.position, track)))
}
