// Tests all spending since the grant began against one budget and the donor's limits.
import ./agreed { is_used_up }
import ./grants { Consent }
import ./limits { Limits, breaks, limit_into, limit_out_of }
import ./money { Cost }
import ./positions { Gap, Position, approved_cents, overrun_cents, spare_cents, used_cents }
import ./proposed { is_between, pair }
import ./transfers { Transfer, agreed_from, agreed_to, brought_to, taken_from }
import ./verdicts { Verdict, is_over, judge, must_ask }

pub data Review {
  verdicts: List<Verdict>,    // one for each position
  transfers: List<Transfer>,  // the agreed ones first
  overrun: Cost,              // of all the lines together
  may_move: Cost?,
  uncovered: Cost,  // the part of that which no line can give
  // One line's estimate can change the totals, and what every other line gives or gets.
  is_provisional: Bool,
}

spec fn breaks_total(positions: [Position], limits: Limits, moves: [Transfer]) -> Bool {
  rest = positions.sum(position => overrun_cents(position) - agreed_to(moves, position.line))
  breaks(limits.total, positions.sum(position => approved_cents(position.approved)), rest)
}

// Whether the transfers take just what each line gives, and bring none more than its overrun.
pub spec fn carry_out(moves: [Transfer], verdicts: [Verdict]) -> Bool {
  every verdict in verdicts {
    taken_from(moves, verdict.line) == verdict.gives.units
      and brought_to(moves, verdict.line) <= verdict.overrun.units
  }
}

// The donor's rule again, going only by what the trustees are shown: each line's approved amount
// and overrun, and the transfers. The agreed ones count toward no limit.
pub spec fn is_flagged_rightly(shown: Review, limits: Limits) -> Bool {
  every verdict in shown.verdicts {
    approved = approved_cents(verdict.approved)
    over = verdict.overrun.units - agreed_to(shown.transfers, verdict.line)
    given = taken_from(shown.transfers, verdict.line) - agreed_from(shown.transfers, verdict.line)
    breaks_own = breaks(limit_into(limits, verdict.line), approved, over)
      or breaks(limit_out_of(limits, verdict.line), approved, given)
    may_not_overrun =
      verdict.approved is none or shows_total_broken(shown.verdicts, shown.transfers, limits)
    verdict.needs_consent() == (breaks_own or (over > 0 and may_not_overrun))
  }
}

spec fn shows_total_broken(verdicts: [Verdict], moves: [Transfer], limits: Limits) -> Bool {
  budget = verdicts.sum(verdict => approved_cents(verdict.approved))
  rest = verdicts.sum(verdict => verdict.overrun.units - agreed_to(moves, verdict.line))
  breaks(limits.total, budget, rest)
}

// `consents` are those in force, in the order to take them.
pub fn review(positions: [Position], limits: Limits, consents: [Consent]) -> Review {
  spec are_distinct = positions.all_distinct(position => position.line)

  claim result.verdicts.size == positions.size
    and every at, verdict in result.verdicts { verdict.line == positions[at].line }

  // A line is flagged exactly when the donor's rule says so.
  claim if are_distinct or consents.is_empty() {
    every at, verdict in result.verdicts {
      over = overrun_cents(positions[at]) - agreed_to(result.transfers, verdict.line)
      gives = verdict.gives.units - agreed_from(result.transfers, verdict.line)
      is_total_broken = breaks_total(positions, limits, result.transfers)
      verdict.needs_consent() == must_ask(positions[at], limits, over, gives, is_total_broken)
    }
  }

  // A line's overrun is what it uses above its approved amount.
  claim every at, verdict in result.verdicts {
    verdict.approved == positions[at].approved
      and verdict.gain_held_back == positions[at].gain_held_back
      and verdict.overrun.units == overrun_cents(positions[at])
  }

  // No line gives money that it has spent or holds back.
  claim every at, verdict in result.verdicts {
    position = positions[at]
    verdict.gives == 0
      or verdict.gives.units + used_cents(position) <= approved_cents(position.approved)
  }

  // Every euro of overrun is given by another line, or is reported as uncovered.
  claim result.verdicts.sum(verdict => verdict.gives.units) + result.uncovered.units
    == positions.sum(overrun_cents)

  // What's uncovered is exactly what all the lines use above the whole budget.
  claim result.uncovered.units == max(
    positions.sum(used_cents) - positions.sum(position => approved_cents(position.approved)),
    0,
  )

  // The transfers are what the verdicts say, and cover all the rest of the overruns.
  claim every move in result.transfers { is_between(move, result.verdicts) }
  claim if are_distinct {
    carry_out(result.transfers, result.verdicts) and is_flagged_rightly(result, limits)
  }

  claim result.transfers.sum(move => move.amount.units) + result.uncovered.units
    == result.verdicts.sum(verdict => verdict.overrun.units)

  // Each agreed transfer is within a consent of its own, and none stops short while it's of use.
  claim every move in result.transfers {
    move.consent is none or any given in consents { agreed.is_allowed_by(move, given) }
  }

  claim if consents.all_distinct(given => given.id) { agreed.come_first_and_once(result.transfers) }
  claim if are_distinct {
    every given in consents {
      if agreed.is_left_over(given, result.transfers) {
        any position in positions { is_used_up(given, position, result.transfers) }
      }
    }
  }

  claim result.is_provisional == positions.any(position => position.is_provisional)

  var gaps = positions.map(position => Gap { over: position.overrun(), spare: position.spare() })
  spec whole = gaps
  prove whole.map(gap => gap.over.units) == positions.map(overrun_cents)
  prove whole.map(gap => gap.spare.units) == positions.map(spare_cents)
  prove positions.sum(overrun_cents) - positions.sum(spare_cents)
    == positions.sum(used_cents) - positions.sum(position => approved_cents(position.approved))
  granted = agreed.transfer(consents, positions, edit gaps)

  overrun = positions.sum(position => position.overrun())
  rest = gaps.sum(gap => gap.over)
  budget = positions.sum(position => position.budget())
  may_move = limits.total.allowance(budget)
  is_total_broken = is_over(rest, may_move)
  prove overrun.units == positions.sum(overrun_cents)
  prove budget.units == positions.sum(position => approved_cents(position.approved))

  offers =
    List.filled_by(positions.size, at => proposed.offer(positions[at], limits, gaps[at].spare))
  prove rest.units == gaps.sum(gap => gap.over.units)
  prove offers.sum(offer => offer.spare).units == gaps.sum(gap => gap.spare.units)

  given = proposed.contributions(offers, rest)
  verdicts = List.filled_by(positions.size, at => {
    judge(positions[at], limits, gaps[at], given[at], is_total_broken)
  })

  prove every at, verdict in verdicts {
    verdict.gives.units == whole[at].spare.units - gaps[at].spare.units + given[at].units
  }

  proof gifts_add_up(verdicts, whole, gaps, given)
  prove given.sum() <= rest
  paired = pair(verdicts, given, gaps)

  spec moves = granted + paired
  prove every verdict in verdicts {
    agreed_from(moves, verdict.line) == taken_from(granted, verdict.line)
      and agreed_to(moves, verdict.line) == brought_to(granted, verdict.line)
      and taken_from(moves, verdict.line)
        == taken_from(granted, verdict.line) + taken_from(paired, verdict.line)
      and brought_to(moves, verdict.line)
        == brought_to(granted, verdict.line) + brought_to(paired, verdict.line)
  } by {
    transfers.splits(granted, paired, verdict.line)
  }

  prove verdicts.map(verdict => verdict.overrun.units) == positions.map(overrun_cents)
  prove verdicts.sum(verdict => verdict.overrun.units) == overrun.units
  prove verdicts.sum(verdict => verdict.gives.units)
    == whole.sum(gap => gap.spare.units) - gaps.sum(gap => gap.spare.units) + given.sum().units
  prove verdicts.map(verdict => approved_cents(verdict.approved))
    == positions.map(position => approved_cents(position.approved))
  prove if are_distinct or consents.is_empty() {
    positions.map(position => overrun_cents(position) - agreed_to(moves, position.line))
        == gaps.map(gap => gap.over.units)
      and verdicts.map(verdict => verdict.overrun.units - agreed_to(moves, verdict.line))
        == gaps.map(gap => gap.over.units)
  }

  prove if are_distinct or consents.is_empty() {
    breaks_total(positions, limits, moves) == is_total_broken
      and shows_total_broken(verdicts, moves, limits) == is_total_broken
  }

  Review {
    verdicts,
    transfers: granted + paired,
    overrun,
    may_move,
    uncovered: rest - given.sum(),
    is_provisional: positions.any(position => position.is_provisional),
  }
}

proof fn gifts_add_up(verdicts: [Verdict], whole: [Gap], gaps: [Gap], given: [Cost]) {
  require whole.size == verdicts.size and gaps.size == verdicts.size and given.size == verdicts.size
  require every at, verdict in verdicts {
    verdict.gives.units == whole[at].spare.units - gaps[at].spare.units + given[at].units
  }

  claim verdicts.sum(verdict => verdict.gives.units)
    == whole.sum(gap => gap.spare.units)
      - gaps.sum(gap => gap.spare.units)
      + given.sum(gift => gift.units)
  decreases verdicts.size

  last = verdicts.size - 1
  if last >= 0 {
    gifts_add_up(verdicts[..last], whole[..last], gaps[..last], given[..last])
  }
}
