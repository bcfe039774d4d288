// Works out when the donor has to be asked about each line.
import time { Date }
import ./budgets { Id }
import ./grants { Consent }
import ./limits { Limits }
import ./line_totals { SettledLine }
import ./positions { Position }
import ./reviews { Review }
import ./spending { CostedExpense }
import ./verdicts { Verdict }

pub type Ask = now | before(Deadline)

// The first plan with which a line is flagged, and the day it's due. It may be another line's.
pub data Deadline { plan: Id, date: Date }

// An open plan's due date, and the expense that the forecast has in its place, under the same id.
pub data Step { due: Date, expense: CostedExpense }

// Whether the overruns come to more than the other lines may give without asking.
fn is_short(review: Review) -> Bool {
  review.uncovered > 0 or review.verdicts.any(verdict => verdict.reasons.has(:gives_too_much))
}

// Whether a line's time is now if it's flagged today, and it has one if it's flagged in the end.
// Any other may only have one if it could give too much on the way.
pub spec fn agrees_with_verdicts(ask: Ask?, today: Review, expected: Review, at: Int) -> Bool {
  0 <= at < min(today.verdicts.size, expected.verdicts.size)
    and if today.verdicts[at].needs_consent() {
      ask is some(:now)
    } else if expected.verdicts[at].needs_consent() {
      ask is not none
    } else {
      ask is none or (is_short(expected) and expected.verdicts[at].may_give is not none)
    }
}

// When to ask about each line, or none if neither today's review nor any step flags it.
// `so_far` has the lines at the forecast's costs with no plan, and the steps add the rest.
pub fn when(
  today: Review,
  expected: Review,
  so_far: [SettledLine],
  steps: [Step],
  limits: Limits,
  consents: [Consent],
) -> List<Ask?> {
  proved require so_far.all_distinct(settled => settled.line)
  claim result.size == today.verdicts.size
    and every at, ask in result { agrees_with_verdicts(ask, today, expected, at) }

  watched = lines_to_watch(today, expected)
  first_flags = steps_until_flagged(watched, Progress.new(so_far, today), steps, limits, consents)
  List.filled_by(today.verdicts.size, at => {
    time_to_ask(today.verdicts[at], expected.verdicts[at], first_flags.get(at), steps)
  })
}

// The places of the lines that today's review doesn't flag, and that a step could.
//
// A plan never lowers an overrun or adds room, even after the agreed transfers. So the only flag
// that a later plan can clear is for giving too much, which takes a grant that ends up short. Any
// other line that the expected review doesn't flag needn't be watched, which saves much time.
fn lines_to_watch(today: Review, expected: Review) -> List<Int> {
  ends_short = is_short(expected)
  List.filled_by(today.verdicts.size, at => at).filter(at => {
    last = expected.verdicts[at]
    not today.verdicts[at].needs_consent()
      and (last.needs_consent() or (ends_short and last.may_give is not none))
  })
}

// For each watched line that's ever flagged, how many steps had been taken when it first was. A
// line that gives too much may stop doing so with a later plan, so no step can be skipped.
fn steps_until_flagged(
  watched: [Int],
  take progress: Progress,
  steps: [Step],
  limits: Limits,
  consents: [Consent],
) -> Map<Int, Int> {
  claim every at, _ in result { watched.has(at) }

  var first_flags = Map<Int, Int>(), waiting = copy watched
  for taken in 0..=steps.size {
    invariant (every at in waiting { watched.has(at) })
      and every at, _ in first_flags { watched.has(at) }

    if waiting.is_empty() { break }
    if taken > 0 { progress.spend(steps[taken - 1].expense) }
    verdicts = Review.of(progress.positions, limits, consents).verdicts
    for at in waiting {
      if verdicts[at].needs_consent() { first_flags[at] = taken }
    }

    waiting.retain(at => not verdicts[at].needs_consent())
  }

  first_flags
}

// `first_flag` is how many steps had been taken when the line was first flagged, if it ever was.
fn time_to_ask(today: Verdict, expected: Verdict, first_flag: Int?, steps: [Step]) -> Ask? {
  if today.needs_consent() or first_flag == 0 { return Ask.now }
  taken = first_flag else {
    if expected.needs_consent() { panic("with every plan, the review is the expected one") }
    return none
  }

  step = steps[taken - 1]
  Ask.before(Deadline { plan: step.expense.id, date: step.due })
}

// The lines partway through the plans. Each has its position at the same place.
type Progress { lines: List<SettledLine>, positions: List<Position>, places: Map<Id, Int> }
  claim @positions.all_distinct(position => position.line)
  claim @lines.size == @positions.size
    and every at, position in @positions { position.line == @lines[at].line }

// Today's review has each line's approved amount.
fn Progress.new(lines: [SettledLine], today: Review) -> Progress {
  proved require lines.all_distinct(settled => settled.line)

  Progress {
    lines: copy lines,
    positions: List.filled_by(lines.size, at => lines[at].position(today.verdicts[at].approved)),
    places: Map.of_pairs(List.filled_by(lines.size, at => (lines[at].line, at))),
  }
}

fn Progress.spend(edit self, expense: CostedExpense) {
  at = @places[expense.line]
  @lines[at].add(expense)
  @positions[at] = @lines[at].position(@positions[at].approved)
}
