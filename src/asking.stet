// Works out when the donor has to be asked about each line.
import time { Date }
import ./budgets { Id }
import ./grants { Consent }
import ./limits { Limits }
import ./line_totals { SettledLine }
import ./reviews { Review }
import ./spending { CostedExpense }

pub type Ask = now | before(Deadline)

// The first plan with which a line is flagged, and the day it's due. It may be another line's.
pub data Deadline { plan: Id, date: Date }

// An open plan's due date, and the expense that the forecast has in its place, under the same id.
pub data Step { due: Date, expense: CostedExpense }

// Whether the overruns come to more than the other lines may give without asking.
fn is_short(review: Review) -> Bool {
  review.uncovered > 0 or review.verdicts.any(verdict => verdict.reasons.has(:gives_too_much))
}

// Whether a line's time is now if it's flagged today, and it has one if it's flagged in the end.
// Any other may only have one if it could give too much on the way.
pub spec fn agrees_with_verdicts(ask: Ask?, today: Review, expected: Review, at: Int) -> Bool {
  0 <= at < min(today.verdicts.size, expected.verdicts.size)
    and if today.verdicts[at].needs_consent() {
      ask is some(:now)
    } else if expected.verdicts[at].needs_consent() {
      ask is not none
    } else {
      ask is none or (is_short(expected) and expected.verdicts[at].may_give is not none)
    }
}

// When to ask about each line, or none if neither today's review nor any step flags it.
// `so_far` has the lines at the forecast's costs with no plan, and the steps add the rest.
pub fn when(
  today: Review,
  expected: Review,
  so_far: [SettledLine],
  steps: [Step],
  limits: Limits,
  consents: [Consent],
) -> List<Ask?> {
  proved require so_far.all_distinct(settled => settled.line)
  claim result.size == today.verdicts.size
    and every at, ask in result { agrees_with_verdicts(ask, today, expected, at) }

  var asks: List<Ask?> =
    today.verdicts.map(verdict => if verdict.needs_consent() { Ask.now } else { none })

  // A plan never lowers an overrun or adds room, even after the agreed transfers. So the only flag
  // that a later plan can clear is for giving too much, which takes a grant that ends up short. Any
  // other line that the expected review doesn't flag needn't be watched, which saves much time.
  ends_short = is_short(expected)
  var waiting = List.filled_by(asks.size, at => at).filter(at => {
    last = expected.verdicts[at]
    asks[at] is none and (last.needs_consent() or (ends_short and last.may_give is not none))
  })

  var lines = copy so_far
  var positions = List.filled_by(lines.size, at => lines[at].position(today.verdicts[at].approved))
  places = Map.of_pairs(List.filled_by(lines.size, at => (lines[at].line, at)))

  // A line that gives too much may stop doing so with a later plan, so no step can be skipped.
  var ask = Ask.now, taken = 0
  loop {
    invariant asks.size == today.verdicts.size and every at, known in asks {
      if today.verdicts[at].needs_consent() {
        known is some(:now)
      } else if expected.verdicts[at].needs_consent() {
        known is not none or waiting.has(at)
      } else if known is not none or waiting.has(at) {
        ends_short and expected.verdicts[at].may_give is not none
      }
    }

    invariant every at in waiting {
      0 <= at < asks.size and not today.verdicts[at].needs_consent()
    }

    verdicts = Review.of(positions, limits, consents).verdicts
    spec before = asks
    for at in waiting {
      invariant asks.size == before.size and every other, known in asks {
        known == before[other] or (known is not none and waiting.has(other))
      }

      if verdicts[at].needs_consent() { asks[at] = ask }
    }

    waiting.retain(at => asks[at] is none)
    if waiting.is_empty() or taken == steps.size { break }

    step = steps[taken]
    changed = places[step.expense.line]
    lines[changed].add(step.expense)
    positions[changed] = lines[changed].position(positions[changed].approved)
    ask = :before(Deadline { plan: step.expense.id, date: step.due })
    taken += 1
  }

  if waiting.any(at => expected.verdicts[at].needs_consent()) {
    panic("with every plan, the review is the expected one")
  }

  asks
}
