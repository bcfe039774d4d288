// The donor's limits on moving money between budget lines without asking.
import ./budgets { Id }
import ./money { Cost, Euros }

pub type Percent = Decimal(2) where it >= 0, "can't be negative"

// If both are given, the lower applies. If neither is, there's no limit.
pub data Limit { percent: Percent? = none, amount: Cost? = none }

pub data Limits {
  into_line: Limit = Limit {},    // a percent is of the line's approved amount
  out_of_line: Limit = Limit {},  // the same
  total: Limit = Limit {},        // on all transfers together, and a percent is of the whole budget
  lines: Map<Id, LineLimits> = Map(),
}

// One line's own limits, each of which replaces the general one.
pub data LineLimits { into_line: Limit? = none, out_of_line: Limit? = none }

pub fn Limits.into(self, line: Id) -> Limit { @lines.get(line)?.into_line else @into_line }
pub fn Limits.out_of(self, line: Id) -> Limit { @lines.get(line)?.out_of_line else @out_of_line }

// The limits that apply to a line: its own where it has one, and otherwise the general one.
pub spec fn limit_into(limits: Limits, line: Id) -> Limit {
  if limits.lines.get(line) is some(own) and own.into_line is some(limit) { return limit }
  limits.into_line
}

pub spec fn limit_out_of(limits: Limits, line: Id) -> Limit {
  if limits.lines.get(line) is some(own) and own.out_of_line is some(limit) { return limit }
  limits.out_of_line
}

// Whether moving this many cents breaks a limit, with nothing rounded. The limit itself is allowed.
pub spec fn breaks(limit: Limit, approved_cents: Int, moved_cents: Int) -> Bool {
  (limit.amount is some(amount) and moved_cents > amount.units)
    or (limit.percent is some(percent) and moved_cents * 100_00 > approved_cents * percent.units)
}

// The most that may be moved without asking, or none if any amount may be.
pub fn Limit.allowance(self, approved: Cost) -> Cost? {
  claim every moved: Cost {
    (result is some(allowed) and moved > allowed) == breaks(self, approved.units, moved.units)
  }

  percent = @percent else return @amount

  // A share that's too large for an Int is above every amount.
  cents = approved.units.mul_div(percent.units, 100_00, :floor) else return @amount
  share = Euros.units(cents)
  if @amount is some(amount) { min(amount, share) } else { share }
}
