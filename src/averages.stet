// Turns a table of losses over a tail into yearly averages, in whole units, that still add up.
//
// Rounding each figure alone would lose or make up units, both along a row and down a column. So
// each starts at its nearest, and then some are rounded the other way until everything adds up.
part proofs/averages

import ./money { Loss, rounded_ratio }
import ./ranking { Measure }

// The last of `sums` is "(all)", which the others add up to. Years are ranked by `measure`.
pub fn per_year(sums: [Loss], years: Int, measure: Measure) -> List<Loss> {
  require years >= 1
  proved require adds_up(sums)
  claim result.size == sums.size and every i, sum in sums { is_average(result[i], sum, years) }
  claim measure.of(result[sums.size - 1]) == rounded_ratio(measure.of(sums[sums.size - 1]), years)

  // No unit is lost or made up. Along a row, that's true of any Loss.
  claim adds_up(result)

  var lines = sums.map(sum => Line.nearest(sum, years))
  all = sums.size - 1

  // This one has to stay the Tail average, and a cell that counts as exact is never changed.
  lines[all].cells[Int(measure)].excess = 0
  spec first = lines
  prove every i, sum in sums { first[i].rounds(sum, years) }
  for edit line in lines { line.balance(years) }

  prove come_from(lines, first, years)
  lines[all] = lines[all].negated()
  balance_columns(edit lines, years)
  spec balanced = lines
  lines[all] = lines[all].negated()
  prove come_from(lines, first, years)

  averages = lines.map(line => line.loss())
  prove every i, line in lines { line.shows(averages[i]) }
  prove every i, sum in sums { is_average(averages[i], sum, years) } by {
    stays_near(first[i], lines[i], sum, averages[i], years)
  }

  prove every i in 0..all { balanced[i].shows(averages[i]) }
  prove every part: Measure { balanced[all].figure(part) == -part.of(averages[all]) }
  proof columns_add_up(balanced, averages)
  averages
}

// The last row is the total of the others, in every column.
pub spec fn adds_up(rows: [Loss]) -> Bool {
  rows.size >= 1 and every part: Measure {
    rows[..rows.size - 1].sum(row => part.of(row)) == part.of(rows[rows.size - 1])
  }
}

// Each figure is less than a unit from the exact average.
pub spec fn is_average(average: Loss, sum: Loss, years: Int) -> Bool {
  every part: Measure { -years < part.of(average) * years - part.of(sum) < years }
}

// A measure's position in its table.
type Column = Int where 0 <= it < 4
const columns: [Column; 4] = [0, 1, 2, 3]

// A rounded average. `amount` times the number of years is `excess` more than the sum.
data Cell { amount: i128, excess: Int }

fn Cell.nearest(sum: i128, years: Int) -> Cell {
  claim result.amount == rounded_ratio(sum, years)
  claim result.amount * years - result.excess == sum and -years < result.excess < years

  amount = rounded_ratio(sum, years)
  Cell { amount, excess: Int(amount * years - sum) }
}

fn Cell.negated(self) -> Cell { Cell { amount: -@amount, excess: -@excess } }

// Rounds it the other way.
fn Cell.flip(edit self, years: Int) {
  step = @excess.sign()
  @amount -= step
  @excess -= step * years
}

// A row of the table. Its damage is negated, and so is the whole of "(all)", so that the table
// adds up when every line and every column comes to 0.
data Line { cells: [Cell; 4] }

fn Line.nearest(sum: Loss, years: Int) -> Line {
  Line {
    cells: [
      Cell.nearest(sum.damage, years).negated(),
      Cell.nearest(sum.owner, years),
      Cell.nearest(sum.insurer, years),
      Cell.nearest(sum.reinsurer, years),
    ],
  }
}

fn Line.negated(self) -> Line {
  Line {
    cells: [@cells[0].negated(), @cells[1].negated(), @cells[2].negated(), @cells[3].negated()],
  }
}

fn Line.loss(self) -> Loss {
  Loss.of_parts(@cells[1].amount, @cells[2].amount, @cells[3].amount)
}

fn Line.surplus(self) -> i128 {
  @cells[0].amount + @cells[1].amount + @cells[2].amount + @cells[3].amount
}

// Flips the cells that were rounded furthest, until the line comes to 0.
fn Line.balance(edit self, years: Int) {
  proved require @is_near(years)
  claim @is_balanced() and @comes_from(old self, years)

  while @surplus() != 0 {
    direction = if @surplus() > 0 { 1 } else { -1 }
    furthest = @cells.find_max_by(cell => direction * cell.excess) else panic("a line has cells")
    @cells[furthest].flip(years)
  }
}

// Whether it can give up a unit in one column for a unit in another, and still be a rounding.
fn Line.can_move(self, from: Column, to: Column) -> Bool {
  @cells[from].excess > 0 and @cells[to].excess < 0
}

fn Line.move(edit self, from: Column, to: Column, years: Int) {
  require @can_move(from, to)

  @cells[from].flip(years)
  @cells[to].flip(years)
}

// Moves units within lines, from the columns that have too many to those that have too few. Each
// round uses up a shortest route, and opens none as short, so even a long table takes only a few.
fn balance_columns(edit lines: [Line], years: Int) {
  proved require are_ready(lines, years)
  claim come_from(lines, old lines, years)
  claim every column in 0..4 { lines.sum(line => line.cells[column].amount) == 0 }

  loop {
    invariant come_from(lines, old lines, years)

    surpluses = columns.map(column => lines.sum(line => line.cells[column].amount))
    if surpluses.all(surplus => surplus == 0) { return }

    // "(all)" only takes part if it has to.
    rows = lines.size - 1
    (route, line_count) = match find_route(lines[..rows], surpluses) {
      some(route) => (route, rows)
      none => (find_route(lines, surpluses) else panic("some rounding adds up"), lines.size)
    }

    for i in 1..route.stops.size {
      move_units(edit lines[..line_count], route.stops[i - 1], route.stops[i], route.units, years)
    }
  }
}

// A way to move `units` from the first of these columns to the last, through the others.
data Route { stops: List<Column>, units: Size }

// A shortest route from a column with a surplus to one with a shortfall.
//
// The whole table always has one. Suppose that the columns which a surplus can reach had no
// shortfall. Then they'd be at least a unit over in all. But no line can move a unit out of them,
// so none is over its exact total in them, except "(all)" by the Tail average's half a unit at
// most.
fn find_route(lines: [Line], surpluses: [i128]) -> Route? {
  var routes = Deque<Route>()
  for from in columns {
    if surpluses[from] > 0 {
      routes.push_back(Route { stops: [from], units: Size(surpluses[from]) })
    }
  }

  while routes.pop_front() is some(route) {
    from = route.stops[route.stops.size - 1]
    if surpluses[from] < 0 {
      return Route { ..route, units: min(route.units, Size(-surpluses[from])) }
    }

    for to in columns {
      if route.stops.has(to) { continue }
      units = min(route.units, lines.count(line => line.can_move(from, to)))
      if units > 0 { routes.push_back(Route { stops: route.stops + [to], units }) }
    }
  }

  none
}

// Moves a unit in each of `count` lines. It takes those that were rounded furthest, and then the
// last ones.
fn move_units(edit lines: [Line], from: Column, to: Column, count: Size, years: Int) {
  proved require are_ready(lines, years)
  claim come_from(lines, old lines, years)

  var able = List<(i128, Size)>()
  for i, line in lines {
    if line.can_move(from, to) {
      able.push((i128(line.cells[from].excess) - line.cells[to].excess, i))
    }
  }

  able.sort()
  for (_, i) in able[able.size - count..] { lines[i].move(from, to, years) }
}
