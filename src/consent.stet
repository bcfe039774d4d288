// Tests all spending since the grant began against one budget and the donor's limits.
import ./agreed { agreed_from, agreed_to }
import ./budgets { Id }
import ./fifo { Queue, drawn_from }
import ./grants { Consent }
import ./limits { Limits, breaks, limit_into, limit_out_of }
import ./money { Cost, Euros }
import ./transfers { Offer }

// Where a line stands. `approved` is none if the budget doesn't have the line.
pub data Position {
  line: Id,
  approved: Cost?,
  spent: Cost,
  gain_held_back: Cost,
  is_provisional: Bool,
}

// What a line is over, or has unused, that no agreed transfer has moved.
pub data Gap { over: Cost, spare: Cost }

pub type Reason = not_in_budget | receives_too_much | gives_too_much | total_too_high

// The line needs the donor's consent if there's any reason. A limit that's none is no limit.
// `overrun` and `gives` include the agreed transfers, which the limits leave out.
pub data Verdict {
  line: Id,
  approved: Cost?,
  gain_held_back: Cost,
  overrun: Cost,
  may_receive: Cost?,
  gives: Cost,
  may_give: Cost?,
  reasons: List<Reason>,
}

// An agreed transfer names its `consent`, and needs no other. Any other is proposed, and needs
// consent if the line at either end does.
pub data Transfer { from: Id, to: Id, amount: Cost, needs_consent: Bool, consent: Id? = none }

pub data Review {
  verdicts: List<Verdict>,    // one for each position
  transfers: List<Transfer>,  // the agreed ones first
  overrun: Cost,              // of all the lines together
  may_move: Cost?,
  uncovered: Cost,  // the part of that which no line can give
  // One line's estimate can change the totals, and what every other line gives or gets.
  is_provisional: Bool,
}

pub fn Verdict.needs_consent(self) -> Bool { not @reasons.is_empty() }

fn Position.budget(self) -> Cost { @approved else 0 }

// A gain is unspent, but it may go back to the donor, so it can't pay for anything else too.
fn Position.used(self) -> Cost { @spent + @gain_held_back }
fn Position.overrun(self) -> Cost { max(@used() - @budget(), 0) }
fn Position.spare(self) -> Cost { max(@budget() - @used(), 0) }

fn Position.offer(self, limits: Limits, spare: Cost) -> Offer {
  may_give = limits.out_of(@line).allowance(@budget())
  Offer { spare, free: min(spare, may_give else spare) }
}

spec fn approved_cents(position: Position) -> Int {
  if position.approved is some(amount) { amount.units } else { 0 }
}

spec fn used_cents(position: Position) -> Int {
  position.spent.units + position.gain_held_back.units
}

spec fn overrun_cents(position: Position) -> Int {
  max(used_cents(position) - approved_cents(position), 0)
}

spec fn spare_cents(position: Position) -> Int {
  max(approved_cents(position) - used_cents(position), 0)
}

spec fn breaks_total(positions: [Position], limits: Limits, moves: [Transfer]) -> Bool {
  rest = positions.sum(position => overrun_cents(position) - agreed_to(moves, position.line))
  breaks(limits.total, positions.sum(approved_cents), rest)
}

// The donor's rule, for a line that's over and gives these many cents besides what's agreed.
spec fn must_ask(
  position: Position,
  limits: Limits,
  over: Int,
  gives: Int,
  is_total_broken: Bool,
) -> Bool {
  approved = approved_cents(position)
  breaks(limit_into(limits, position.line), approved, over)
    or breaks(limit_out_of(limits, position.line), approved, gives)
    or (over > 0 and (is_total_broken or position.approved is none))
}

// Whether this is a consent's `to` line and is covered, or its `from` line and has no more to give.
pub spec fn is_used_up(given: Consent, position: Position, moves: [Transfer]) -> Bool {
  (position.line == given.to and agreed_to(moves, given.to) == overrun_cents(position))
    or (position.line == given.from and agreed_from(moves, given.from) == spare_cents(position))
}

// The cents that these transfers take from a line, and those that they bring to it.
pub spec fn taken_from(moves: [Transfer], line: Id) -> Int {
  moves.sum(move => if move.from == line { move.amount.units } else { 0 })
}

pub spec fn brought_to(moves: [Transfer], line: Id) -> Int {
  moves.sum(move => if move.to == line { move.amount.units } else { 0 })
}

// Whether a transfer moves something between two of these lines, and needs consent just when it
// isn't agreed and one of them does.
pub spec fn is_between(move: Transfer, verdicts: [Verdict]) -> Bool {
  move.amount > 0 and any giver in verdicts {
    giver.line == move.from and any receiver in verdicts {
      receiver.line == move.to
        and move.needs_consent
          == (move.consent is none and (giver.needs_consent() or receiver.needs_consent()))
    }
  }
}

// Whether the transfers take just what each line gives, and bring none more than its overrun.
pub spec fn carry_out(moves: [Transfer], verdicts: [Verdict]) -> Bool {
  every verdict in verdicts {
    taken_from(moves, verdict.line) == verdict.gives.units
      and brought_to(moves, verdict.line) <= verdict.overrun.units
  }
}

// The donor's rule again, going only by what the trustees are shown: each line's approved amount
// and overrun, and the transfers. The agreed ones count toward no limit.
pub spec fn is_flagged_rightly(shown: Review, limits: Limits) -> Bool {
  every verdict in shown.verdicts {
    approved = verdict.approved?.units else 0
    over = verdict.overrun.units - agreed_to(shown.transfers, verdict.line)
    given = taken_from(shown.transfers, verdict.line) - agreed_from(shown.transfers, verdict.line)
    breaks_own = breaks(limit_into(limits, verdict.line), approved, over)
      or breaks(limit_out_of(limits, verdict.line), approved, given)
    may_not_overrun =
      verdict.approved is none or shows_total_broken(shown.verdicts, shown.transfers, limits)
    verdict.needs_consent() == (breaks_own or (over > 0 and may_not_overrun))
  }
}

spec fn shows_total_broken(verdicts: [Verdict], moves: [Transfer], limits: Limits) -> Bool {
  budget = verdicts.sum(verdict => verdict.approved?.units else 0)
  rest = verdicts.sum(verdict => verdict.overrun.units - agreed_to(moves, verdict.line))
  breaks(limits.total, budget, rest)
}

// `consents` are those in force, in the order to take them.
pub fn review(positions: [Position], limits: Limits, consents: [Consent]) -> Review {
  spec are_distinct = positions.all_distinct(position => position.line)

  claim result.verdicts.size == positions.size
    and every at, verdict in result.verdicts { verdict.line == positions[at].line }

  // A line is flagged exactly when the donor's rule says so.
  claim if are_distinct or consents.is_empty() {
    every at, verdict in result.verdicts {
      over = overrun_cents(positions[at]) - agreed_to(result.transfers, verdict.line)
      gives = verdict.gives.units - agreed_from(result.transfers, verdict.line)
      is_total_broken = breaks_total(positions, limits, result.transfers)
      verdict.needs_consent() == must_ask(positions[at], limits, over, gives, is_total_broken)
    }
  }

  // A line's overrun is what it uses above its approved amount.
  claim every at, verdict in result.verdicts {
    verdict.approved == positions[at].approved
      and verdict.gain_held_back == positions[at].gain_held_back
      and verdict.overrun.units == overrun_cents(positions[at])
  }

  // No line gives money that it has spent or holds back.
  claim every at, verdict in result.verdicts {
    position = positions[at]
    verdict.gives == 0 or verdict.gives.units + used_cents(position) <= approved_cents(position)
  }

  // Every euro of overrun is given by another line, or is reported as uncovered.
  claim result.verdicts.sum(verdict => verdict.gives.units) + result.uncovered.units
    == positions.sum(overrun_cents)

  // What's uncovered is exactly what all the lines use above the whole budget.
  claim result.uncovered.units == max(positions.sum(used_cents) - positions.sum(approved_cents), 0)

  // The transfers are what the verdicts say, and cover all the rest of the overruns.
  claim every move in result.transfers { is_between(move, result.verdicts) }
  claim if are_distinct {
    carry_out(result.transfers, result.verdicts) and is_flagged_rightly(result, limits)
  }

  claim result.transfers.sum(move => move.amount.units) + result.uncovered.units
    == result.verdicts.sum(verdict => verdict.overrun.units)

  // Each agreed transfer is within a consent of its own, and none stops short while it's of use.
  claim every move in result.transfers {
    move.consent is none or any given in consents { agreed.is_allowed_by(move, given) }
  }

  claim if consents.all_distinct(given => given.id) { agreed.come_first_and_once(result.transfers) }
  claim if are_distinct {
    every given in consents {
      if agreed.is_left_over(given, result.transfers) {
        any position in positions { is_used_up(given, position, result.transfers) }
      }
    }
  }

  claim result.is_provisional == positions.any(position => position.is_provisional)

  var gaps = positions.map(position => Gap { over: position.overrun(), spare: position.spare() })
  spec whole = gaps
  prove whole.map(gap => gap.over.units) == positions.map(overrun_cents)
  prove whole.map(gap => gap.spare.units) == positions.map(spare_cents)
  prove positions.sum(overrun_cents) - positions.sum(spare_cents)
    == positions.sum(used_cents) - positions.sum(approved_cents)
  granted = agreed.transfer(consents, positions, edit gaps)

  overrun = positions.sum(position => position.overrun())
  rest = gaps.sum(gap => gap.over)
  budget = positions.sum(position => position.budget())
  may_move = limits.total.allowance(budget)
  is_total_broken = is_over(rest, may_move)
  prove overrun.units == positions.sum(overrun_cents)
  prove budget.units == positions.sum(approved_cents)

  offers = List.filled_by(positions.size, at => positions[at].offer(limits, gaps[at].spare))
  prove rest.units == gaps.sum(gap => gap.over.units)
  prove offers.sum(offer => offer.spare).units == gaps.sum(gap => gap.spare.units)

  given = transfers.contributions(offers, rest)
  verdicts = List.filled_by(positions.size, at => {
    judge(positions[at], limits, gaps[at], given[at], is_total_broken)
  })

  prove every at, verdict in verdicts {
    verdict.gives.units == whole[at].spare.units - gaps[at].spare.units + given[at].units
  }

  proof gifts_add_up(verdicts, whole, gaps, given)
  prove given.sum() <= rest
  proposed = pair(verdicts, given, gaps)

  spec moves = granted + proposed
  prove every verdict in verdicts {
    agreed_from(moves, verdict.line) == taken_from(granted, verdict.line)
      and agreed_to(moves, verdict.line) == brought_to(granted, verdict.line)
      and taken_from(moves, verdict.line)
        == taken_from(granted, verdict.line) + taken_from(proposed, verdict.line)
      and brought_to(moves, verdict.line)
        == brought_to(granted, verdict.line) + brought_to(proposed, verdict.line)
  } by {
    agreed.splits(granted, proposed, verdict.line)
  }

  prove verdicts.map(verdict => verdict.overrun.units) == positions.map(overrun_cents)
  prove verdicts.sum(verdict => verdict.overrun.units) == overrun.units
  prove verdicts.sum(verdict => verdict.gives.units)
    == whole.sum(gap => gap.spare.units) - gaps.sum(gap => gap.spare.units) + given.sum().units
  prove verdicts.map(verdict => verdict.approved?.units else 0) == positions.map(approved_cents)
  prove if are_distinct or consents.is_empty() {
    positions.map(position => overrun_cents(position) - agreed_to(moves, position.line))
        == gaps.map(gap => gap.over.units)
      and verdicts.map(verdict => verdict.overrun.units - agreed_to(moves, verdict.line))
        == gaps.map(gap => gap.over.units)
  }

  prove if are_distinct or consents.is_empty() {
    breaks_total(positions, limits, moves) == is_total_broken
      and shows_total_broken(verdicts, moves, limits) == is_total_broken
  }

  Review {
    verdicts,
    transfers: granted + proposed,
    overrun,
    may_move,
    uncovered: rest - given.sum(),
    is_provisional: positions.any(position => position.is_provisional),
  }
}

proof fn gifts_add_up(verdicts: [Verdict], whole: [Gap], gaps: [Gap], given: [Cost]) {
  require whole.size == verdicts.size and gaps.size == verdicts.size and given.size == verdicts.size
  require every at, verdict in verdicts {
    verdict.gives.units == whole[at].spare.units - gaps[at].spare.units + given[at].units
  }

  claim verdicts.sum(verdict => verdict.gives.units)
    == whole.sum(gap => gap.spare.units)
      - gaps.sum(gap => gap.spare.units)
      + given.sum(gift => gift.units)
  decreases verdicts.size

  last = verdicts.size - 1
  if last >= 0 {
    gifts_add_up(verdicts[..last], whole[..last], gaps[..last], given[..last])
  }
}

fn is_over(moved: Cost, allowance: Cost?) -> Bool { allowance is some(allowed) and moved > allowed }

// `gives` is what the line gives besides its agreed transfers.
fn judge(
  position: Position,
  limits: Limits,
  gap: Gap,
  gives: Cost,
  is_total_broken: Bool,
) -> Verdict {
  claim result.needs_consent()
    == must_ask(position, limits, gap.over.units, gives.units, is_total_broken)

  may_receive = limits.into(position.line).allowance(position.budget())
  may_give = limits.out_of(position.line).allowance(position.budget())
  var reasons = List<Reason>()
  if position.approved is none and gap.over > 0 {
    reasons.push(:not_in_budget)
  } else if is_over(gap.over, may_receive) {
    reasons.push(:receives_too_much)
  }

  if is_over(gives, may_give) { reasons.push(:gives_too_much) }
  if is_total_broken and gap.over > 0 { reasons.push(:total_too_high) }
  Verdict {
    line: position.line,
    approved: position.approved,
    gain_held_back: position.gain_held_back,
    overrun: position.overrun(),
    may_receive,
    gives: position.spare() - gap.spare + gives,
    may_give,
    reasons,
  }
}

// Pairs the lines that give with those that are still over, both in the budget's order.
fn pair(verdicts: [Verdict], gifts: [Cost], gaps: [Gap]) -> List<Transfer> {
  proved require gifts.size == verdicts.size and gaps.size == verdicts.size
  proved require gifts.sum().units <= gaps.sum(gap => gap.over.units)
  spec are_distinct = verdicts.all_distinct(verdict => verdict.line)

  claim every move in result { move.consent is none and is_between(move, verdicts) }
  claim if are_distinct {
    every at, verdict in verdicts {
      taken_from(result, verdict.line) == gifts[at].units
        and brought_to(result, verdict.line) <= gaps[at].over.units
    }
  }

  claim result.sum(move => move.amount.units) == gifts.sum().units

  var givers = Queue.new(gifts.map(gift => gift.units)), pairs = List<Transfer>()
  spec given = gifts.sum().units
  for at, receiver in verdicts {
    invariant every move in pairs { move.consent is none and is_between(move, verdicts) }
    invariant pairs.sum(move => move.amount.units) + givers.left.sum() == given
    invariant givers.left.sum() == max(given - gaps[..at].sum(done => done.over.units), 0)
    invariant if are_distinct {
      every i, verdict in verdicts {
        taken_from(pairs, verdict.line) + givers.left[i] == gifts[i].units
          and brought_to(pairs, verdict.line) <= if i < at { gaps[i].over.units } else { 0 }
      }
    }

    spec before = pairs
    draws = givers.pay(gaps[at].over.units).draws
    for done, draw in draws {
      invariant pairs.sum(move => move.amount.units)
        == before.sum(move => move.amount.units) + draws[..done].sum(each => each.units)
      invariant if are_distinct {
        every i, verdict in verdicts {
          taken_from(pairs, verdict.line)
            == taken_from(before, verdict.line) + drawn_from(draws[..done], i)
        }
      }

      invariant if are_distinct {
        every i, verdict in verdicts {
          brought_to(pairs, verdict.line)
            == brought_to(before, verdict.line)
              + if i == at { draws[..done].sum(each => each.units) } else { 0 }
        }
      }

      giver = verdicts[draw.lot]
      pairs.push(Transfer {
        from: giver.line,
        to: receiver.line,
        amount: Euros.units(draw.units),
        needs_consent: giver.needs_consent() or receiver.needs_consent(),
      })
    }
  }

  prove every i in 0..verdicts.size { givers.left[i] == 0 }
  pairs
}
