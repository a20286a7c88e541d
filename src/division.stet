// Divides one storm's loss among the accounts of some spans, and checks that their losses add up.
import ./contracts { Gross }
import ./money { Amount, Loss, running_share, share_of }

// One storm's cost to the whole portfolio, what the layers paid for it, and its totals by span
// (spans.stet).
pub data Bill { whole: Gross, recovered: Amount, before_spans: [Gross] }

// The cost to the accounts before `span`.
fn Bill.before(self, span: Int) -> Gross { @before_spans.get(span) else @whole }

// The loss of some accounts, whose policies paid `gross.insured` after the others had paid
// `paid_before`.
fn Bill.loss_of(self, gross: Gross, paid_before: Amount) -> Loss {
  claim result.damage == gross.damage and result.insurer + result.reinsurer == gross.insured
  claim result.reinsurer == @recovered_by(paid_before + gross.insured) - @recovered_by(paid_before)

  Loss.divide(
    gross.damage,
    gross.insured,
    share_of(@recovered, paid_before, gross.insured, @whole.insured),
  )
}

spec fn Bill.recovered_by(self, paid: Int) -> Int {
  running_share(@recovered, paid, @whole.insured)
}

// What the accounts that aren't in `spans` lost when the whole portfolio was run.
pub fn Bill.loss_outside(self, spans: [Size]) -> Loss {
  claim every figure: Figure {
    figure.total([result]) + figure.in_spans(spans, self) == figure.up_to(@whole, self)
  }

  var rest = @loss_of(@whole, 0)
  for span in spans {
    (start, end) = (@before(span), @before(span + 1))
    cost = Gross { damage: end.damage - start.damage, insured: end.insured - start.insured }
    rest = rest.without(@loss_of(cost, start.insured))
  }

  rest
}

// An account's loss, without the running total.
pub fn Bill.rough_loss(self, gross: Gross) -> Loss {
  claim result.damage == gross.damage and result.insurer + result.reinsurer == gross.insured

  // Its true share is the same or a unit more, whatever the earlier accounts were paid.
  claim every paid: Amount {
    0 <= @recovered_by(paid + gross.insured) - @recovered_by(paid) - result.reinsurer <= 1
  }

  @loss_of(gross, 0)
}

// The layers' payments are put down to the accounts by a running total of their costs, `so_far`. It
// goes through `spans`, and has reached the one at `position`.
pub type Division {
  bill: Bill,
  spans: [Size],
  position: Size = 0,
  so_far: Gross,
  given: ProofOnly<List<Loss>> = proof_only([]),
}
  // The losses that have been given out are those of the spans that are done, and of this one so
  // far.
  claim @position < @spans.size or (@position == @spans.size and @so_far == @bill.whole)
  claim every figure: Figure {
    figure.total(@given)
      == figure.in_spans(@spans[..@position], @bill)
        + figure.up_to(@so_far, @bill)
        - figure.up_to(start_of(@position, @spans, @bill), @bill)
  }
  claim every method { identical(@bill, old @bill) and @spans == old @spans }

pub fn Division.new(bill: Bill, spans: [Size]) -> Division {
  claim identical(result.bill, bill) and result.spans == spans and result.given.is_empty()

  Division { bill, spans, so_far: start_of(0, spans, bill) }
}

fn start_of(position: Size, spans: [Size], bill: Bill) -> Gross {
  if spans.get(position) is some(span) { bill.before(span) } else { bill.whole }
}

// The loss of the next accounts, which are in the span at `position`.
pub fn Division.next(edit self, position: Size, gross: Gross) -> Loss {
  require @position <= position < @spans.size
  claim result.damage == gross.damage and result.insurer + result.reinsurer == gross.insured
  claim @given == old @given + [result] and @position == position

  @move_to(position)
  loss = @bill.loss_of(gross, @so_far.insured)
  @so_far = @so_far.plus(gross)
  @given = proof_only(@given + [loss])
  loss
}

pub fn Division.finish(edit self) {
  claim @given == old @given
  claim every figure: Figure { figure.total(@given) == figure.in_spans(@spans, @bill) }

  @move_to(@spans.size)
}

fn Division.move_to(edit self, position: Size) {
  require @position <= position <= @spans.size
  claim @position == position
    and @given == old @given
    and identical(@bill, old @bill)
    and @spans == old @spans

  while @position < position {
    if @so_far != @bill.before(@spans[@position] + 1) {
      panic("the accounts' losses don't add up to the portfolio's")
    }

    @position += 1
    @so_far = start_of(@position, @spans, @bill)
  }
}

// If every span is divided, the accounts' losses add up to the portfolio's.
pub proof fn all_spans_add_up(bill: Bill, spans: [Size]) {
  require spans.size >= bill.before_spans.size, every i, span in spans { span == i }
  require bill.before(0) == Gross.zero(), bill.recovered <= bill.whole.insured
  claim Figure.damage.in_spans(spans, bill) == bill.whole.damage
  claim Figure.insured.in_spans(spans, bill) == bill.whole.insured
  claim Figure.recovered.in_spans(spans, bill) == bill.recovered

  prove every figure: Figure {
    every count in 0..spans.size + 1 {
      figure.in_spans(spans[..count], bill) == figure.up_to(bill.before(count), bill)
    }
  }
}

// For claims. These three decide a loss.
type Figure = damage | insured | recovered

spec fn Figure.total(self, losses: [Loss]) -> Int {
  match self {
    :damage => losses.sum(loss => loss.damage)
    :insured => losses.sum(loss => loss.insurer + loss.reinsurer)
    :recovered => losses.sum(loss => loss.reinsurer)
  }
}

// The figure of the portfolio's first accounts, whose cost is `cost`.
spec fn Figure.up_to(self, cost: Gross, bill: Bill) -> Int {
  match self {
    :damage => cost.damage
    :insured => cost.insured
    :recovered => bill.recovered_by(cost.insured)
  }
}

spec fn Figure.in_spans(self, spans: [Size], bill: Bill) -> Int {
  spans.sum(span => @up_to(bill.before(span + 1), bill) - @up_to(bill.before(span), bill))
}
