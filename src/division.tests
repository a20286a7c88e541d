import sim
import tasks
import ./spans { before_only_span }

// Three spans, of which the second isn't damaged.
const before_spans: List<Gross> = [
  Gross { damage: 0, insured: 0 },
  Gross { damage: 150, insured: 100 },
  Gross { damage: 150, insured: 100 },
]

fn bill() -> Bill {
  Bill { whole: Gross { damage: 400, insured: 300 }, recovered: 100, before_spans }
}

test "an account's share is the same whether or not the earlier spans are run" {
  spans: List<Size> = each([0, 1, 2], [0, 2], [2])
  var division = Division.new(bill(), spans)
  if spans[0] == 0 {
    expect division.next(0, Gross { damage: 150, insured: 100 }) == Loss.divide(150, 100, 33)
  }

  expect division.next(spans.size - 1, Gross { damage: 100, insured: 100 })
    == Loss.divide(100, 100, 33)
  expect division.next(spans.size - 1, Gross { damage: 150, insured: 100 })
    == Loss.divide(150, 100, 34)
  division.finish()
}

test "the loss of the spans that aren't run again comes from the portfolio's run" {
  expect bill().loss_outside([]) == Loss.divide(400, 300, 100)
  expect bill().loss_outside([0, 1]) == Loss.divide(250, 200, 67)
  expect bill().loss_outside([2]) == Loss.divide(150, 100, 33)
  expect Bill { ..bill(), before_spans: before_only_span }.loss_outside([0]) == Loss.zero()
}

test "a span whose accounts don't add up stops the run" {
  sim.allow_panics(1)
  spans: List<Size> = [0]
  var division = Division.new(bill(), spans)
  _ = division.next(
    0,
    each(Gross { damage: 149, insured: 100 }, Gross { damage: 150, insured: 101 }, Gross.zero()),
  )
  expect tasks.isolated(() => {
    var last = copy division
    last.finish()
  }) fails tasks.StopReport { .. }
}
