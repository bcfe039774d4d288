// Decides whether a line needs the donor's consent, and why.
import ./budgets { Id }
import ./limits { Limits, breaks, limit_into, limit_out_of }
import ./money { Cost }
import ./positions { Gap, Position, approved_cents }

pub type Reason = not_in_budget | receives_too_much | gives_too_much | total_too_high

// The line needs the donor's consent if there's any reason. A limit that's none is no limit.
// `overrun` and `gives` include the agreed transfers, which the limits leave out.
pub data Verdict {
  line: Id,
  approved: Cost?,
  gain_held_back: Cost,
  overrun: Cost,
  may_receive: Cost?,
  gives: Cost,
  may_give: Cost?,
  reasons: List<Reason>,
}

pub fn Verdict.needs_consent(self) -> Bool { not @reasons.is_empty() }

// The donor's rule, for a line that's over and gives these many cents besides what's agreed.
pub spec fn must_ask(
  position: Position,
  limits: Limits,
  over: Int,
  gives: Int,
  is_total_broken: Bool,
) -> Bool {
  approved = approved_cents(position.approved)
  breaks(limit_into(limits, position.line), approved, over)
    or breaks(limit_out_of(limits, position.line), approved, gives)
    or (over > 0 and (is_total_broken or position.approved is none))
}

pub fn is_over(moved: Cost, allowance: Cost?) -> Bool {
  allowance is some(allowed) and moved > allowed
}

// `gives` is what the line gives besides its agreed transfers.
pub fn judge(
  position: Position,
  limits: Limits,
  gap: Gap,
  gives: Cost,
  is_total_broken: Bool,
) -> Verdict {
  claim result.needs_consent()
    == must_ask(position, limits, gap.over.units, gives.units, is_total_broken)

  may_receive = limits.into(position.line).allowance(position.budget())
  may_give = limits.out_of(position.line).allowance(position.budget())
  var reasons = List<Reason>()
  if position.approved is none and gap.over > 0 {
    reasons.push(:not_in_budget)
  } else if is_over(gap.over, may_receive) {
    reasons.push(:receives_too_much)
  }

  if is_over(gives, may_give) { reasons.push(:gives_too_much) }
  if is_total_broken and gap.over > 0 { reasons.push(:total_too_high) }
  Verdict {
    line: position.line,
    approved: position.approved,
    gain_held_back: position.gain_held_back,
    overrun: position.overrun(),
    may_receive,
    gives: position.spare() - gap.spare + gives,
    may_give,
    reasons,
  }
}
