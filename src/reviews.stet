// Tests all spending since the grant began against one budget and the donor's limits. A settlement
// and a forecast each hold one review, in their field `consent`.
part proofs/reviews

import ./agreed
import ./grants { Consent }
import ./limits { Limits, breaks, limit_into, limit_out_of }
import ./money { Cost }
import ./positions {
  Gap, Position, approved_cents, budget_cents, gaps_of, overrun_cents, spare_cents, used_cents,
  whole_budget,
}
import ./proposed
import ./transfers { Transfer, agreed_from, agreed_to, brought_to, taken_from }
import ./verdicts { Verdict, is_over, must_ask }

pub data Review {
  verdicts: List<Verdict>,    // one for each position
  transfers: List<Transfer>,  // the agreed ones first
  overrun: Cost,              // of all the lines together
  may_move: Cost?,
  uncovered: Cost,  // the part of that which no line can give
  // One line's estimate can change the totals, and what every other line gives or gets.
  is_provisional: Bool,
}

// Whether the transfers take just what each line gives, and bring none more than its overrun.
pub spec fn carry_out(moves: [Transfer], verdicts: [Verdict]) -> Bool {
  every verdict in verdicts {
    taken_from(moves, verdict.line) == verdict.gives.units
      and brought_to(moves, verdict.line) <= verdict.overrun.units
  }
}

// Whether no line gives money that it has spent or holds back, and every euro of overrun is given
// by another line or is uncovered. What's uncovered is just what all use above the whole budget.
pub spec fn covers_overruns(review: Review, positions: [Position]) -> Bool {
  uncovered = review.uncovered.units
  review.verdicts.size == positions.size
    and (every at, verdict in review.verdicts { verdict.gives.units <= spare_cents(positions[at]) })
    and review.verdicts.sum(verdict => verdict.gives.units) + uncovered
      == positions.sum(overrun_cents)
    and review.transfers.sum(move => move.amount.units) + uncovered
      == review.verdicts.sum(verdict => verdict.overrun.units)
    and uncovered == max(positions.sum(used_cents) - budget_cents(positions), 0)
}

// Whether each line is flagged exactly when the donor's rule says so, of what isn't agreed.
pub spec fn is_flagged_by_position(review: Review, positions: [Position], limits: Limits) -> Bool {
  moves = review.transfers
  rest = positions.sum(position => overrun_cents(position) - agreed_to(moves, position.line))
  is_total_broken = breaks(limits.total, budget_cents(positions), rest)
  review.verdicts.size == positions.size and every at, verdict in review.verdicts {
    over = overrun_cents(positions[at]) - agreed_to(moves, verdict.line)
    gives = verdict.gives.units - agreed_from(moves, verdict.line)
    verdict.needs_consent() == must_ask(positions[at], limits, over, gives, is_total_broken)
  }
}

// The donor's rule again, going only by what the trustees are shown: each line's approved amount
// and overrun, and the transfers. The agreed ones count toward no limit.
pub spec fn is_flagged_rightly(shown: Review, limits: Limits) -> Bool {
  every verdict in shown.verdicts {
    approved = approved_cents(verdict.approved)
    over = verdict.overrun.units - agreed_to(shown.transfers, verdict.line)
    given = taken_from(shown.transfers, verdict.line) - agreed_from(shown.transfers, verdict.line)
    breaks_own = breaks(limit_into(limits, verdict.line), approved, over)
      or breaks(limit_out_of(limits, verdict.line), approved, given)
    may_not_overrun =
      verdict.approved is none or shows_total_broken(shown.verdicts, shown.transfers, limits)
    verdict.needs_consent() == (breaks_own or (over > 0 and may_not_overrun))
  }
}

spec fn shows_total_broken(verdicts: [Verdict], moves: [Transfer], limits: Limits) -> Bool {
  budget = verdicts.sum(verdict => approved_cents(verdict.approved))
  rest = verdicts.sum(verdict => verdict.overrun.units - agreed_to(moves, verdict.line))
  breaks(limits.total, budget, rest)
}

// `consents` are those in force, in the order to take them.
internal fn Review.of(positions: [Position], limits: Limits, consents: [Consent]) -> Review {
  // A transfer names its lines, so two with one id couldn't be told apart.
  proved require positions.all_distinct(position => position.line)

  claim verdicts.are_on(result.verdicts, positions)
  claim is_flagged_by_position(result, positions, limits) and is_flagged_rightly(result, limits)
  claim covers_overruns(result, positions)

  // The transfers are what the verdicts say.
  claim every move in result.transfers { proposed.is_between(move, result.verdicts) }
  claim carry_out(result.transfers, result.verdicts)

  // Each agreed transfer is within a consent of its own, and none stops short while it's of use.
  claim every move in result.transfers {
    move.consent is none or any given in consents { agreed.is_allowed_by(move, given) }
  }

  claim if consents.all_distinct(given => given.id) { agreed.come_first_and_once(result.transfers) }
  claim every given in consents {
    if agreed.is_left_over(given, result.transfers) {
      any position in positions { agreed.is_used_up(given, position, result.transfers) }
    }
  }

  claim result.is_provisional == positions.any(position => position.is_provisional)

  // The agreed transfers go first, and the limits are tested on the gaps that they leave.
  var gaps = gaps_of(positions)
  granted = agreed.transfer(consents, positions, edit gaps)
  still_over = gaps.sum(gap => gap.over)
  gifts = proposed.choose_gifts(positions, gaps, limits, still_over)
  may_move = limits.total.allowance(whole_budget(positions))
  judged = verdicts.judge_all(positions, gaps, gifts, limits, is_over(still_over, may_move))
  paired = proposed.pair(judged, gifts, gaps)

  proof {
    prove still_over.units == gaps.sum(gap => gap.over.units)
    prove gifts.sum().units == gifts.sum(gift => gift.units)
    amounts_add_up(positions, gaps, gifts, judged)
    agreed_parts_are_left_out(positions, gaps, judged, granted, paired)
  }

  review = Review {
    verdicts: judged,
    transfers: granted + paired,
    overrun: positions.sum(position => position.overrun()),
    may_move,
    uncovered: still_over - gifts.sum(),
    is_provisional: positions.any(position => position.is_provisional),
  }

  proof flags_can_be_checked(review, positions, limits)
  review
}
