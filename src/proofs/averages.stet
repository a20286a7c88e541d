// Why the averages stay within a unit as cells are flipped, and add up in the end.
part of averages

// It's `first`, or that rounded the other way.
spec fn Cell.comes_from(self, first: Cell, years: Int) -> Bool {
  self == first
    or (first.excess > 0 and @amount == first.amount - 1 and @excess == first.excess - years)
    or (first.excess < 0 and @amount == first.amount + 1 and @excess == first.excess + years)
}

spec fn Line.is_near(self, years: Int) -> Bool {
  every column in 0..4 { -years < @cells[column].excess < years }
}

spec fn Line.comes_from(self, first: Line, years: Int) -> Bool {
  every column in 0..4 { @cells[column].comes_from(first.cells[column], years) }
}

spec fn Line.is_balanced(self) -> Bool {
  @cells[0].amount + @cells[1].amount + @cells[2].amount + @cells[3].amount == 0
}

// Each line adds up, and is still a rounding of the one in `first`.
spec fn come_from(lines: [Line], first: [Line], years: Int) -> Bool {
  lines.size == first.size
    and every i, line in lines { line.is_balanced() and line.comes_from(first[i], years) }
}

spec fn are_ready(lines: [Line], years: Int) -> Bool {
  every line in lines { line.is_balanced() and line.is_near(years) }
}

// The figure that it has for `part`.
spec fn Line.figure(self, part: Measure) -> Int {
  if part is :damage { -@cells[0].amount } else { @cells[Int(part)].amount }
}

spec fn Line.shows(self, loss: Loss) -> Bool {
  every part: Measure { @figure(part) == part.of(loss) }
}

// Each figure is less than a unit off, and a cell that can be flipped has its true excess.
spec fn Line.rounds(self, sum: Loss, years: Int) -> Bool {
  @is_near(years) and every part: Measure {
    off = @figure(part) * years - part.of(sum)
    excess = if part is :damage { -@cells[0].excess } else { @cells[Int(part)].excess }
    -years < off < years and (excess == off or excess == 0)
  }
}

proof fn stays_near(first: Line, line: Line, sum: Loss, average: Loss, years: Int) {
  require first.rounds(sum, years), line.comes_from(first, years), line.shows(average)
  claim is_average(average, sum, years)
}

proof fn columns_add_up(lines: [Line], rows: [Loss]) {
  spec all = rows.size - 1

  require lines.size == rows.size, all >= 0, every i in 0..all { lines[i].shows(rows[i]) }
  require every part: Measure { lines[all].figure(part) == -part.of(rows[all]) }
  require every column in 0..4 { lines.sum(line => line.cells[column].amount) == 0 }

  claim adds_up(rows)

  prove every part: Measure { rows[..all].sum(row => part.of(row)) == part.of(rows[all]) } by {
    sums_match(lines, rows, part, all)
  }
}

proof fn sums_match(lines: [Line], rows: [Loss], part: Measure, count: Int) {
  require 0 <= count <= lines.size, count <= rows.size
  require every i in 0..count { lines[i].shows(rows[i]) }
  claim rows[..count].sum(row => part.of(row))
    == (if part is :damage { -1 } else { 1 })
      * lines[..count].sum(line => line.cells[Int(part)].amount)

  if count > 0 { sums_match(lines, rows, part, count - 1) }
}
