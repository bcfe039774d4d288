// Decides whether a line needs the donor's consent, and why.
import ./budgets { Id }
import ./limits { Limits, breaks, limit_into, limit_out_of }
import ./money { Cost }
import ./positions { Gap, Position, approved_cents, overrun_cents, spare_cents }

pub type Reason = not_in_budget | receives_too_much | gives_too_much | total_too_high

// The line needs the donor's consent if there's any reason. A limit that's none is no limit.
// `overrun` and `gives` include the agreed transfers, which the limits leave out.
pub data Verdict {
  line: Id,
  approved: Cost?,
  gain_held_back: Cost,
  overrun: Cost,
  may_receive: Cost?,
  gives: Cost,
  may_give: Cost?,
  reasons: List<Reason>,
}

pub fn Verdict.needs_consent(self) -> Bool { not @reasons.is_empty() }

// The donor's rule, for a line that's over and gives these many cents besides what's agreed.
pub spec fn must_ask(
  position: Position,
  limits: Limits,
  over: Int,
  gives: Int,
  is_total_broken: Bool,
) -> Bool {
  approved = approved_cents(position.approved)
  breaks(limit_into(limits, position.line), approved, over)
    or breaks(limit_out_of(limits, position.line), approved, gives)
    or (over > 0 and (is_total_broken or position.approved is none))
}

pub fn is_over(moved: Cost, allowance: Cost?) -> Bool {
  allowance is some(allowed) and moved > allowed
}

// Whether there's a verdict for each position, with its line's figures. A line's overrun is what it
// uses above its approved amount.
pub spec fn are_on(judged: [Verdict], positions: [Position]) -> Bool {
  judged.size == positions.size and every at, verdict in judged {
    verdict.line == positions[at].line
      and verdict.approved == positions[at].approved
      and verdict.gain_held_back == positions[at].gain_held_back
      and verdict.overrun.units == overrun_cents(positions[at])
  }
}

// Each line's verdict, on the gap that its agreed transfers leave and the gift that's proposed.
pub fn judge_all(
  positions: [Position],
  gaps: [Gap],
  gifts: [Cost],
  limits: Limits,
  is_total_broken: Bool,
) -> List<Verdict> {
  proved require gaps.size == positions.size and gifts.size == positions.size
  claim are_on(result, positions)
  claim every at, verdict in result {
    verdict.gives.units == spare_cents(positions[at]) - gaps[at].spare.units + gifts[at].units
      and verdict.needs_consent()
        == must_ask(positions[at], limits, gaps[at].over.units, gifts[at].units, is_total_broken)
  }

  List.filled_by(positions.size, at => {
    judge(positions[at], limits, gaps[at], gifts[at], is_total_broken)
  })
}

// `gives` is what the line gives besides its agreed transfers.
fn judge(
  position: Position,
  limits: Limits,
  gap: Gap,
  gives: Cost,
  is_total_broken: Bool,
) -> Verdict {
  claim result.needs_consent()
    == must_ask(position, limits, gap.over.units, gives.units, is_total_broken)

  may_receive = limits.into(position.line).allowance(position.budget())
  may_give = limits.out_of(position.line).allowance(position.budget())
  var reasons = List<Reason>()
  if position.approved is none and gap.over > 0 {
    reasons.push(:not_in_budget)
  } else if is_over(gap.over, may_receive) {
    reasons.push(:receives_too_much)
  }

  if is_over(gives, may_give) { reasons.push(:gives_too_much) }
  if is_total_broken and gap.over > 0 { reasons.push(:total_too_high) }
  Verdict {
    line: position.line,
    approved: position.approved,
    gain_held_back: position.gain_held_back,
    overrun: position.overrun(),
    may_receive,
    gives: position.spare() - gap.spare + gives,
    may_give,
    reasons,
  }
}
