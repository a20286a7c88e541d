import random

// Each row is the owner's, the insurer's and the reinsurer's part.
type Parts = [i128; 3]

fn loss_of(parts: Parts) -> Loss { Loss.of_parts(parts[0], parts[1], parts[2]) }

fn total(losses: [Loss]) -> Loss {
  var all = Loss.zero()
  for loss in losses { all.add(loss) }
  all
}

fn averages_of(rows: [Parts], years: Int, measure: Measure) -> List<Loss> {
  sums = rows.map(parts => loss_of(parts))
  per_year(sums + [total(sums)], years, measure)
}

fn parts_of(rows: [Parts], years: Int, measure: Measure) -> List<Parts> {
  averages_of(rows, years, measure).map(loss => [loss.owner, loss.insurer, loss.reinsurer])
}

fn nearest(sum: i128, years: Int) -> i128 {
  sum / years + if 2 * (sum % years) >= years { 1 } else { 0 }
}

fn is_near(average: Loss, sum: Loss, years: Int) -> Bool {
  Measure.all.all(part => -years < part.of(average) * years - part.of(sum) < years)
}

// Every table of `size` rows whose parts are less than `years`.
fn tables(size: Int, years: Int) -> List<List<Parts>> {
  List.filled_by(years.pow(3 * size), code => {
    digits = List.filled_by(3 * size, place => i128(code / years.pow(place) % years))
    List<Parts>.filled_by(size, r => [digits[3 * r], digits[3 * r + 1], digits[3 * r + 2]])
  })
}

fn expect_rules(rows: [Parts], years: Int, measure: Measure) {
  averages = averages_of(rows, years, measure)
  above = rows.map(parts => loss_of(parts))
  sums = above + [total(above)]
  expect averages.size == sums.size and total(averages[..rows.size]) == averages[rows.size]
  expect measure.of(averages[rows.size]) == nearest(measure.of(total(above)), years)
  for i, sum in sums { expect is_near(averages[i], sum, years) }

  // If the nearest figures add up, those are the ones.
  plain = sums.map(sum => {
    loss_of([nearest(sum.owner, years), nearest(sum.insurer, years), nearest(sum.reinsurer, years)])
  })

  if total(plain[..rows.size]) == plain[rows.size]
      and plain.map(loss => loss.damage) == sums.map(sum => nearest(sum.damage, years)) {
    expect averages == plain
  }
}

test "a row's averages add up to its average damage" {
  // The nearest figures would be 0 + 0 + 0 = 1, and then 1 + 1 + 0 = 1.
  expect parts_of([[3, 4, 2]], 10, :reinsurer) == [[0, 1, 0], [0, 1, 0]]
  expect parts_of([[55, 60, 0]], 100, :reinsurer) == [[0, 1, 0], [0, 1, 0]]
}

test "the figure that years are ranked by stays at its nearest" {
  expect parts_of([[55, 60, 0]], 100, :owner) == [[1, 0, 0], [1, 0, 0]]
  expect parts_of([[3, 4, 2]], 10, :insurer) == [[1, 0, 0], [1, 0, 0]]
}

test "a column of averages adds up, by moving those closest to a half and then the lower rows" {
  expect parts_of([[0, 0, 33], [0, 0, 24], [0, 0, 13]], 10, :reinsurer).map(parts => parts[2])
    == [3, 3, 1, 7]
  expect parts_of([[0, 0, 1], [0, 0, 1], [0, 0, 1]], 2, :reinsurer).map(parts => parts[2])
    == [1, 1, 0, 2]
}

test "(all) is only rounded another way if the rows can't add up to it" {
  // In one row, the reinsurer's half and the owner's can both go up.
  expect parts_of([[1, 1, 1]], 2, :owner) == [[1, 0, 1], [1, 0, 1]]
  expect parts_of([[1, 1, 0], [0, 0, 1]], 2, :owner) == [[1, 0, 0], [0, 0, 1], [1, 0, 1]]

  // Here that would make 2 of the first row's damage, which is exactly 1.
  expect parts_of([[1, 0, 1], [0, 1, 0]], 2, :owner) == [[1, 0, 0], [0, 1, 0], [1, 1, 0]]
}

// Every way to round `parts` that has its damage within a unit too.
fn roundings(parts: Parts, years: Int) -> List<Loss> {
  List
    .filled_by(8, ups => {
      loss_of([
        parts[0] / years + ups % 2,
        parts[1] / years + ups / 2 % 2,
        parts[2] / years + ups / 4,
      ])
    })
    .filter(loss => is_near(loss, loss_of(parts), years))
}

test "no rounding of two rows adds up to an (all) that was given up" {
  (years, measure) = (each(2, 3, 4), each(Measure.all))
  for rows in tables(2, years) {
    whole = [rows[0][0] + rows[1][0], rows[0][1] + rows[1][1], rows[0][2] + rows[1][2]]
    usual = averages_of([whole], years, measure)[1]
    if averages_of(rows, years, measure)[2] == usual { continue }
    for first in roundings(rows[0], years) {
      expect roundings(rows[1], years).all(second => total([first, second]) != usual)
    }
  }
}

test "averages keep the rules in every table of three rows over 2 or 3 years, or two over 4 or 5" {
  (years, size) = each((2, 3), (3, 3), (4, 2), (5, 2))
  measure = each(Measure.all)
  for rows in tables(size, years) { expect_rules(rows, years, measure) }
}

test "averages keep the rules in tables of any size, whose rows are often alike" (
  seed: u32,
  measure: Measure,
) {
  var rng = random.new(seed)
  years = [1, 2, 3, 4, 7, 100, Int.max_value()][rng.below(7)]
  kinds = List<Parts>.filled_by(1 + rng.below(8), _ => {
    [draw_sum(years, edit rng), draw_sum(years, edit rng), draw_sum(years, edit rng)]
  })

  expect_rules(List.filled_by(rng.below(200), _ => kinds[rng.below(kinds.size)]), years, measure)
}

fn draw_sum(years: Int, edit rng: random.Rng) -> i128 {
  whole = [0, 1, 1_000_000_000_000][rng.below(3)]
  i128(whole) * years + [0, 1, years / 2, rng.below(years)][rng.below(4)]
}

test "an average can be more than an Int holds" {
  vast: i128 = 100_000_000_000_000_000_000
  expect parts_of([[2 * vast + 1, 1, 0]], 2, :owner) == [[vast + 1, 0, 0], [vast + 1, 0, 0]]
}
