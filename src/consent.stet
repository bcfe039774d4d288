// Tests all spending since the grant began against one budget and the donor's limits.
import ./budgets { Id }
import ./fifo { Queue }
import ./limits { Limits, breaks }
import ./money { Cost, Euros }
import ./transfers { Offer }

// Where a line stands. `approved` is none if the budget doesn't have the line.
pub data Position { line: Id, approved: Cost?, spent: Cost, gain_held_back: Cost }

pub type Reason = not_in_budget | receives_too_much | gives_too_much | total_too_high

// The line needs the donor's consent if there's any reason. A limit that's none is no limit.
pub data Verdict {
  line: Id,
  approved: Cost?,
  gain_held_back: Cost = 0,  // A settlement that was saved without this still opens.
  overrun: Cost,
  may_receive: Cost?,
  gives: Cost,
  may_give: Cost?,
  reasons: List<Reason>,
}

// A proposed transfer. It needs consent if the line at either end does.
pub data Transfer { from: Id, to: Id, amount: Cost, needs_consent: Bool }

pub data Review {
  verdicts: List<Verdict>,  // one for each position
  transfers: List<Transfer>,
  overrun: Cost,  // of all the lines together
  may_move: Cost?,
  uncovered: Cost,  // the part of that which no line can give
}

pub fn Verdict.needs_consent(self) -> Bool { not @reasons.is_empty() }

fn Position.budget(self) -> Cost { @approved else 0 }

// A gain is unspent, but it may go back to the donor, so it can't pay for anything else too.
fn Position.used(self) -> Cost { @spent + @gain_held_back }
fn Position.overrun(self) -> Cost { max(@used() - @budget(), 0) }

fn Position.offer(self, limits: Limits) -> Offer {
  spare = max(@budget() - @used(), 0)
  may_give = limits.out_of(@line).allowance(@budget())
  Offer { spare, free: min(spare, may_give else spare) }
}

spec fn approved_cents(position: Position) -> Int {
  if position.approved is some(amount) { amount.units } else { 0 }
}

spec fn used_cents(position: Position) -> Int {
  position.spent.units + position.gain_held_back.units
}

spec fn overrun_cents(position: Position) -> Int {
  max(used_cents(position) - approved_cents(position), 0)
}

spec fn breaks_total(positions: [Position], limits: Limits) -> Bool {
  breaks(limits.total, positions.sum(approved_cents), positions.sum(overrun_cents))
}

// The donor's rule, for a line that gives this much to others.
spec fn must_ask(position: Position, limits: Limits, gives: Cost, is_total_broken: Bool) -> Bool {
  approved = approved_cents(position)
  overrun = overrun_cents(position)
  breaks(limits.into(position.line), approved, overrun)
    or breaks(limits.out_of(position.line), approved, gives.units)
    or (overrun > 0 and (is_total_broken or position.approved is none))
}

pub fn review(positions: [Position], limits: Limits) -> Review {
  // A line is flagged exactly when the donor's rule says so.
  claim result.verdicts.size == positions.size and every at, verdict in result.verdicts {
    verdict.line == positions[at].line
      and verdict.needs_consent()
        == must_ask(positions[at], limits, verdict.gives, breaks_total(positions, limits))
  }

  // A line's overrun is what it uses above its approved amount.
  claim every at, verdict in result.verdicts {
    verdict.approved == positions[at].approved
      and verdict.gain_held_back == positions[at].gain_held_back
      and verdict.overrun.units == overrun_cents(positions[at])
  }

  // No line gives money that it has spent or holds back.
  claim every at, verdict in result.verdicts {
    position = positions[at]
    verdict.gives == 0 or verdict.gives.units + used_cents(position) <= approved_cents(position)
  }

  // Every euro of overrun is given by another line, or is reported as uncovered.
  claim result.verdicts.sum(verdict => verdict.gives.units) + result.uncovered.units
    == positions.sum(overrun_cents)

  // What's uncovered is exactly what all the lines use above the whole budget.
  claim result.uncovered.units == max(positions.sum(used_cents) - positions.sum(approved_cents), 0)

  overrun = positions.sum(position => position.overrun())
  budget = positions.sum(position => position.budget())
  may_move = limits.total.allowance(budget)
  is_total_broken = is_over(overrun, may_move)
  prove overrun.units == positions.sum(overrun_cents)
  prove budget.units == positions.sum(approved_cents)

  offers = positions.map(position => position.offer(limits))
  prove positions.sum(overrun_cents) - offers.sum(offer => offer.spare.units)
    == positions.sum(used_cents) - positions.sum(approved_cents)

  given = transfers.contributions(offers, overrun)
  verdicts = List.filled_by(positions.size, at => {
    judge(positions[at], limits, given[at], is_total_broken)
  })

  prove verdicts.map(verdict => verdict.gives) == given
  Review {
    verdicts,
    transfers: pair(verdicts),
    overrun,
    may_move,
    uncovered: overrun - given.sum(),
  }
}

fn is_over(moved: Cost, allowance: Cost?) -> Bool { allowance is some(allowed) and moved > allowed }

fn judge(position: Position, limits: Limits, gives: Cost, is_total_broken: Bool) -> Verdict {
  claim result.needs_consent() == must_ask(position, limits, gives, is_total_broken)

  overrun = position.overrun()
  may_receive = limits.into(position.line).allowance(position.budget())
  may_give = limits.out_of(position.line).allowance(position.budget())
  var reasons = List<Reason>()
  if position.approved is none and overrun > 0 {
    reasons.push(:not_in_budget)
  } else if is_over(overrun, may_receive) {
    reasons.push(:receives_too_much)
  }

  if is_over(gives, may_give) { reasons.push(:gives_too_much) }
  if is_total_broken and overrun > 0 { reasons.push(:total_too_high) }
  Verdict {
    line: position.line,
    approved: position.approved,
    gain_held_back: position.gain_held_back,
    overrun,
    may_receive,
    gives,
    may_give,
    reasons,
  }
}

// Pairs the lines that give with those that have overrun, both in the budget's order.
fn pair(verdicts: [Verdict]) -> List<Transfer> {
  var givers = Queue.new(verdicts.map(verdict => verdict.gives.units)), pairs = List<Transfer>()
  for receiver in verdicts {
    for draw in givers.pay(receiver.overrun.units).draws {
      giver = verdicts[draw.lot]
      pairs.push(Transfer {
        from: giver.line,
        to: receiver.line,
        amount: Euros.units(draw.units),
        needs_consent: giver.needs_consent() or receiver.needs_consent(),
      })
    }
  }

  pairs
}
