import random { Rng }
import ./curves { Point }
import ./helpers/places { Region }
import ./helpers/portfolios { Claim, claims_of, plain_damage, portfolio_with }
import ./money { FourPlaces, Percent, max_amount }
import ./tiles { Site, tile_size }
import ./wind { Position }

const home = Position.at(25.0, -80.0)
const far_away = Position.at(-25.0, 100.0)

// Damage rises from nothing at 100 km/h to everything at 300.
fn portfolio_of(sites: [(Position, Amount, u32)]) -> Portfolio {
  curve = Curve.new([Point { wind: 100, damage: 0 }, Point { wind: 300, damage: 100 }])
  policy = Policy { deductible: 100, limit: 1000 }
  portfolio_with(
    ["a", "b", "c"].map(name => Account { name, policy }),
    [curve],
    sites.map(((position, value, account)) => Site { position, value, account, curve: 0 }),
  )
}

fn claims_for(portfolio: Portfolio, speeds: [F64]) -> List<Claim> {
  claims_of(portfolio, [speeds.map(speed => TrackPoint(home, speed, 30.0))])[0]
}

test "a storm that passes a site many times damages it once, by its peak" {
  expect claims_for(portfolio_of([(home, 1000, 0)]), [150.0, 200.0, 200.0, 180.0])
    == [Claim { account: 0, damage: 500, insured: 400 }]
}

test "a deductible and a limit apply once to all of an account's sites" {
  sites: List<(Position, Amount, u32)> = [
    (home, 2000, 2),
    (home, 120, 0),
    (far_away, 9000, 1),
    (home, 120, 0),
    (home, 2000, 2),
  ]

  expect claims_for(portfolio_of(sites), [200.0]) == [
    Claim { account: 0, damage: 120, insured: 20 },
    Claim { account: 2, damage: 2000, insured: 1000 },
  ]
}

test "every site counts once, however full the last tile is" {
  count = each(0, 1, tile_size - 1, tile_size, tile_size + 1)
  portfolio = portfolio_of(List.filled(count, (home, Amount(1), u32(1))))
  expect claims_for(portfolio, [300.0]).sum(each_claim => each_claim.damage) == count
}

test "one storm leaves nothing behind for the next" {
  portfolio = portfolio_of([(home, 1000, 0), (far_away, 1000, 1)])
  centers = List.filled_by(3 * batch_size, i => [home, far_away][i % 2])
  tracks = centers.map(center => List.filled(1, TrackPoint(center, 300.0, 30.0)))
  var claims = List<Claim>()
  job = List<Size>.filled_by(tracks.size, i => i)
  portfolio.book.run(
    tracks.map(track => track[..]),
    job,
    [1, 2, 3],
    portfolio.curves,
    (_, account, gross) => {
      claims.push(Claim { account, damage: gross.damage, insured: gross.insured })
    },
  )

  expect claims.size == tracks.size and claims.count(one => one.account == 0) == tracks.size / 2
  expect claims.all(one => one.damage == 1000 and one.insured == 900)
}

test "damage is exact at every size of site and of account" (seed: u32) {
  var rng = random.new(seed)
  scales = [1, 100, 2_000_000_000, 1 << 33, 1 << 52, max_amount / 10]
  sites = List.filled_by(rng.below(10), _ => {
    scale = scales[rng.below(scales.size)]
    (home, Amount(scale - rng.below([2, scale][rng.below(2)])), u32(rng.below(3)))
  })

  speed = 101 + rng.below(200)
  share = (speed - 100) * 5000
  var expected = [0; 3], found = [0; 3]
  for (_, value, account) in sites {
    expected[account] += Int((i128(value) * share + 500_000) / 1_000_000)
  }

  for one in claims_for(portfolio_of(sites), [F64(speed)]) {
    found[one.account] = one.damage
    expect one.insured == (one.damage - 100).clamp(0, 1000)
  }

  expect found == expected
}

// A square that starts 5 degrees west of the date line.
fn pacific(degrees: F64) -> Region {
  Region { south: 20.0, west: 175.0, height: degrees, width: degrees }
}

// Each site is its own account, and each curve jumps, so one km/h at any site changes the answer.
fn expect_plain_damage(site_count: Size, spread: F64, storm_count: Size, edit rng: Rng) {
  all_curves = List.filled_by(4, _ => {
    Curve.new([Point { wind: 1 + rng.below(150), damage: 1 }, Point { wind: 400, damage: 100 }])
  })

  sites = List.filled_by(site_count, i => {
    Site {
      position: pacific(spread).draw_position(edit rng),
      value: 1_000_000,
      account: u32(i),
      curve: u32(rng.below(if rng.below(20) == 0 { 4 } else { 2 })),  // The last two are rare.
    }
  })

  top_speed = [200, 200, 450][rng.below(3)]
  tracks = List.filled_by(storm_count, _ => {
    List.filled_by(rng.below(70), _ => {
      center = pacific(12.0).draw_position(edit rng)
      TrackPoint(center, F64(rng.below(top_speed)), 5.0 + 60.0 * rng.float())
    })
  })

  accounts = sites.map(_ => Account { name: "a", policy: Policy { deductible: 0, limit: 0 } })
  for s, claims in claims_of(portfolio_with(accounts, all_curves, sites), tracks) {
    var damage = List.filled(sites.size, 0)
    for one in claims { damage[one.account] = one.damage }
    expect damage == plain_damage(sites, all_curves, tracks[s])
  }
}

test "ruling out track points changes no site's damage" (seed: u32) {
  var rng = random.new(seed)
  expect_plain_damage(
    rng.below(20 * tile_size),
    [0.001, 1.0, 12.0][rng.below(3)],
    1 + rng.below(10),
    edit rng,
  )
}

test "passing over whole regions changes no site's damage" {
  var rng = random.new(each(0..4))
  expect_plain_damage(17 * 16 * tile_size + 300, 30.0, 1, edit rng)
}

test "a wind that only just rounds up to a damaging one isn't ruled out" {
  portfolio = portfolio_of([(home, 1000, 0)])
  expect claims_for(portfolio, [100.49]).is_empty()
  expect claims_for(portfolio, [100.51]) == [Claim { account: 0, damage: 5, insured: 0 }]
}

// At one place the ceilings have no slack but their margins, and every site's damage rounds up.
test "ceilings allow for rounding, and for rare curves" {
  all_curves = [50, 60, 90].map(percent => Curve.new([
    Point { wind: 1, damage: Percent(FourPlaces(percent)) },
  ]))
  (value, rare_count) = (each(1, 1001), each(0, 2))
  sites = List.filled_by(100, i => {
    Site {
      position: home,
      value,
      account: u32(i),
      curve: if i < rare_count { u32(i + 1) } else { 0 },
    }
  })

  accounts = sites.map(_ => Account { name: "a", policy: Policy { deductible: 0, limit: 0 } })
  portfolio = portfolio_with(accounts, all_curves, sites)
  track = [TrackPoint(home, 200.0, 30.0)]
  damage = plain_damage(sites, all_curves, track)
  expect portfolio.survey.ceiling(track) >= damage.sum()

  weight = each(1.0, 0.001)
  for account, ceiling in portfolio.book.ceilings([track], [weight], all_curves) {
    expect ceiling >= (F64(damage[account]) * weight).ceil()
  }
}

test "a giant account's ceiling covers all of its slots" {
  portfolio = portfolio_of([(home, 9_000_000_000_000_000, 1), (home, 5, 2)])
  ceilings = portfolio.book.ceilings([[TrackPoint(home, 300.0, 30.0)]], [1.0], portfolio.curves)
  expect ceilings.size == 3 and ceilings[1] >= 9e15 and ceilings[2] >= 5.0
}
