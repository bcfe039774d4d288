// Works out when the donor has to be asked about each line.
import time { Date }
import ./budgets { Id }
import ./consent { Review }
import ./grants { Consent }
import ./limits { Limits }
import ./settlement { SettledLine }
import ./spending { CostedExpense }

pub type Ask = now | before(Deadline)

// The first plan with which a line is flagged, and the day it's due. It may be another line's.
pub data Deadline { plan: Id, date: Date }

// An open plan's due date, and the expense that the forecast has in its place, under the same id.
pub data Step { due: Date, expense: CostedExpense }

// When to ask about each line, or none if neither today's review nor the expected one flags it.
// `so_far` has the lines at the forecast's costs with no plan, and the steps add the rest.
pub fn when(
  today: Review,
  expected: Review,
  so_far: [SettledLine],
  steps: [Step],
  limits: Limits,
  consents: [Consent],
) -> List<Ask?> {
  claim result.size == today.verdicts.size and every at, ask in result {
    (ask is not none)
        == (today.verdicts[at].needs_consent() or expected.verdicts[at].needs_consent())
      and if today.verdicts[at].needs_consent() { ask is some(:now) }
  }

  var asks: List<Ask?> =
    today.verdicts.map(verdict => if verdict.needs_consent() { Ask.now } else { none })
  var waiting = List
    .filled_by(asks.size, at => at)
    .filter(at => asks[at] is none and expected.verdicts[at].needs_consent())
  var lines = copy so_far
  var positions = List.filled_by(lines.size, at => lines[at].position(today.verdicts[at].approved))
  places = Map.of_pairs(List.filled_by(lines.size, at => (lines[at].line, at)))

  // A line that gives too much may stop doing so with a later plan, so no step can be skipped.
  var ask = Ask.now, taken = 0
  loop {
    invariant asks.size == today.verdicts.size and every at, known in asks {
      if today.verdicts[at].needs_consent() {
        known is some(:now)
      } else {
        (known is not none or waiting.has(at)) == expected.verdicts[at].needs_consent()
      }
    }

    invariant every at in waiting {
      0 <= at < asks.size and not today.verdicts[at].needs_consent()
    }

    verdicts = consent.review(positions, limits, consents).verdicts
    spec before = asks
    for at in waiting {
      invariant asks.size == before.size and every other, known in asks {
        known == before[other] or (known is not none and waiting.has(other))
      }

      if verdicts[at].needs_consent() { asks[at] = ask }
    }

    waiting.retain(at => asks[at] is none)
    if waiting.is_empty() { return asks }

    step = steps.get(taken) else panic("with every plan, the review is the expected one")
    changed = places[step.expense.line]
    lines[changed].add(step.expense)
    positions[changed] = lines[changed].position(positions[changed].approved)
    ask = :before(Deadline { plan: step.expense.id, date: step.due })
    taken += 1
  }
}
