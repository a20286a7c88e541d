// A span is a run of accounts that are next to each other in the order of their names.
//
// An account's share of what the layers pay for a storm depends on all the accounts before it. So
// when the portfolio is run, a storm can keep its *totals by span*, in a list that's called
// `before_spans`. Item n is the storm's cost to the accounts before span n, and the list stops at
// the last span that's damaged. One span can then be run again, and checked, without the others.
//
// To save memory, a storm keeps them only if its insured loss is above the lowest attachment, and
// otherwise the list is empty. So every storm that a layer pays for has them. One that no layer
// pays for may or may not, since a cap may have run out, or a share been rounded down to 0.
import ./contracts { Gross }

// Longer spans take less memory, but more time for each account that's run again.
pub const usual_size = 512

// An account's number is a u32, so a span of this size holds any portfolio.
pub const whole_portfolio_size = 1 << 32

// The totals by span of any storm, if the whole portfolio is one span.
pub const before_only_span: List<Gross> = [Gross.zero()]
