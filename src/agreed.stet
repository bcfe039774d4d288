// Turns the donor's consents into agreed transfers.
import time { Date }
import ./budgets { Id }
import ./grants { Consent }
import ./positions { Gap, Position, overrun_cents, spare_cents }
import ./transfers { Transfer, agreed_from, agreed_to, brought_to, taken_from }

// Whether a transfer names this consent, is between its lines, and is within its amount.
pub spec fn is_allowed_by(move: Transfer, given: Consent) -> Bool {
  move.consent == given.id
    and move.from == given.from
    and move.to == given.to
    and move.amount <= given.amount
}

// Whether the agreed transfers come first, and no two name the same consent.
pub spec fn come_first_and_once(moves: [Transfer]) -> Bool {
  every later, move in moves {
    if move.consent is not none {
      every at in 0..later {
        moves[at].consent is not none and moves[at].consent != move.consent
      }
    }
  }
}

// Whether any of a consent's amount is left, once these transfers are made.
pub spec fn is_left_over(given: Consent, moves: [Transfer]) -> Bool {
  given.amount > 0
    and every move in moves { move.consent != given.id or move.amount != given.amount }
}

// Whether this is a consent's `to` line and is covered, or its `from` line and has no more to give.
pub spec fn is_used_up(given: Consent, position: Position, moves: [Transfer]) -> Bool {
  (position.line == given.to and agreed_to(moves, given.to) == overrun_cents(position))
    or (position.line == given.from and agreed_from(moves, given.from) == spare_cents(position))
}

// Whether the budget that was approved on this day replaced a consent. It does even one of its own
// day.
pub fn is_replaced(given: Consent, approved: Date) -> Bool { given.date <= approved }

// The consents that the budget approved on this day didn't replace, by date and then the file's
// order.
pub fn in_force(consents: [Consent], approved: Date) -> List<Consent> {
  claim every given in result { consents.has(given) and given.date > approved }
  claim every given in consents { given.date <= approved or result.has(given) }
  claim if consents.all_distinct(given => given.id) { result.all_distinct(given => given.id) }
  claim every at in 1..result.size { result[at - 1].date <= result[at].date }

  consents.filter(given => not is_replaced(given, approved)).sorted_by(given => given.date)
}

spec fn has_line(positions: [Position], line: Id) -> Bool {
  any position in positions { position.line == line }
}

// Whether these gaps are what the transfers leave of the earlier ones.
spec fn are_left(gaps: [Gap], before: [Gap], moves: [Transfer], positions: [Position]) -> Bool {
  every at, position in positions {
    gaps[at].over.units + brought_to(moves, position.line) == before[at].over.units
      and gaps[at].spare.units + taken_from(moves, position.line) == before[at].spare.units
  }
}

spec fn is_blocked(given: Consent, positions: [Position], gaps: [Gap]) -> Bool {
  any at, position in positions {
    (position.line == given.to and gaps[at].over == 0)
      or (position.line == given.from and gaps[at].spare == 0)
  }
}

// Makes each consent's transfer in turn, and takes it out of the gaps of its two lines. There's a
// gap for each position, and a position for each line that a consent names.
pub fn transfer(consents: [Consent], positions: [Position], edit gaps: [Gap]) -> List<Transfer> {
  proved require gaps.size == positions.size
  proved require positions.all_distinct(position => position.line)
  spec before = old gaps

  // Each transfer is between two of the lines, and within a consent of its own.
  claim every move in result {
    move.amount > 0
      and not move.needs_consent
      and any given in consents { is_allowed_by(move, given) }
  }

  claim every move in result {
    has_line(positions, move.from) and has_line(positions, move.to)
  }

  claim if consents.all_distinct(given => given.id) { come_first_and_once(result) }

  // The gaps shrink by just what's moved.
  claim every at, gap in gaps {
    gap.over <= before[at].over and gap.spare <= before[at].spare
  }

  claim gaps.sum(gap => gap.over.units) + result.sum(move => move.amount.units)
    == before.sum(gap => gap.over.units)
  claim gaps.sum(gap => gap.spare.units) + result.sum(move => move.amount.units)
    == before.sum(gap => gap.spare.units)
  claim are_left(gaps, before, result, positions)

  // A consent falls short only if its line needs no more, or the other has no more to give.
  claim every given in consents {
    if is_left_over(given, result) { is_blocked(given, positions, gaps) }
  }

  // A forecast comes here after each plan, so a grant with no consents doesn't pay for the map.
  if consents.is_empty() { return [] }

  places = Map.of_pairs(List.filled_by(positions.size, at => (positions[at].line, at)))
  var moves = List<Transfer>()
  for done, given in consents {
    invariant every move in moves {
      move.amount > 0
        and not move.needs_consent
        and any earlier in consents[..done] { is_allowed_by(move, earlier) }
    }

    invariant every move in moves {
      has_line(positions, move.from) and has_line(positions, move.to)
    }

    invariant if consents.all_distinct(each => each.id) { come_first_and_once(moves) }
    invariant every at, gap in gaps {
      gap.over <= before[at].over and gap.spare <= before[at].spare
    }

    invariant gaps.sum(gap => gap.over.units) + moves.sum(move => move.amount.units)
      == before.sum(gap => gap.over.units)
    invariant gaps.sum(gap => gap.spare.units) + moves.sum(move => move.amount.units)
      == before.sum(gap => gap.spare.units)
    invariant are_left(gaps, before, moves, positions)
    invariant every earlier in consents[..done] {
      if is_left_over(earlier, moves) { is_blocked(earlier, positions, gaps) }
    }

    (from, to) = (places[given.from], places[given.to])

    prove positions[from].line == given.from and positions[to].line == given.to

    // Even with the donor's consent, a line can't give what it has spent or holds back.
    amount = min(given.amount, min(gaps[to].over, gaps[from].spare))
    if amount <= 0 { continue }
    gaps[from].spare -= amount
    gaps[to].over -= amount
    moves.push(Transfer {
      from: given.from,
      to: given.to,
      amount,
      needs_consent: false,
      consent: given.id,
    })
  }

  moves
}
