// Proposes transfers for the overruns that no consent covers, from the lines with money unused.
import ./fifo { Queue, drawn_from }
import ./limits { Limits }
import ./money { Cost, Euros }
import ./positions { Gap, Position }
import ./transfers { Transfer, brought_to, taken_from }
import ./verdicts { Verdict }

// `spare` is all that a line could give, and `free` is the part that it may give without asking.
data Offer { spare: Cost, free: Cost } where free <= spare

// What each line gives toward a need, out of what's spare in its gap.
pub fn choose_gifts(positions: [Position], gaps: [Gap], limits: Limits, need: Cost) -> List<Cost> {
  proved require gaps.size == positions.size
  claim result.size == gaps.size and every at, gift in result { gift <= gaps[at].spare }
  claim result.sum().units == min(need.units, gaps.sum(gap => gap.spare.units))

  offers = List.filled_by(positions.size, at => offer_of(positions[at], limits, gaps[at].spare))
  prove offers.sum(offer => offer.spare).units == gaps.sum(gap => gap.spare.units)
  contributions(offers, need)
}

fn offer_of(position: Position, limits: Limits, spare: Cost) -> Offer {
  may_give = limits.out_of(position.line).allowance(position.budget())
  Offer { spare, free: min(spare, may_give else spare) }
}

// What each offer gives toward a need.
fn contributions(offers: [Offer], need: Cost) -> List<Cost> {
  claim result.size == offers.size and every at in 0..offers.size { result[at] <= offers[at].spare }

  // The need is met as far as it can be, and no further.
  claim result.sum() == min(need, offers.sum(offer => offer.spare))

  // No line goes past what it may give freely, unless there's no other way.
  claim if need <= offers.sum(offer => offer.free) {
    every at in 0..offers.size { result[at] <= offers[at].free }
  }

  freely = largest_first(offers.map(offer => offer.free), need)
  beyond = largest_first(offers.map(offer => offer.spare - offer.free), need - freely.sum())
  List.filled_by(offers.size, at => freely[at] + beyond[at])
}

// Takes from the largest amounts first, so that the fewest lines are touched.
fn largest_first(amounts: [Cost], need: Cost) -> List<Cost> {
  claim result.size == amounts.size and every at in 0..amounts.size { result[at] <= amounts[at] }
  claim result.sum() == min(need, amounts.sum())

  order = List.filled_by(amounts.size, at => at).sorted_by(at => -amounts[at])
  var taken = List<Cost>.filled(amounts.size, 0), due = need
  for done, at in order {
    invariant taken.size == amounts.size and every i in 0..amounts.size { taken[i] <= amounts[i] }
    invariant taken.sum() + due == need
    invariant due == 0 or every i in order[..done] { taken[i] == amounts[i] }

    part = min(due, amounts[at] - taken[at])
    taken[at] += part
    due -= part
  }

  taken
}

// Whether a transfer moves something between two of these lines, and needs consent just when it
// isn't agreed and one of them does.
pub spec fn is_between(move: Transfer, verdicts: [Verdict]) -> Bool {
  move.amount > 0 and any giver in verdicts {
    giver.line == move.from and any receiver in verdicts {
      receiver.line == move.to
        and move.needs_consent
          == (move.consent is none and (giver.needs_consent() or receiver.needs_consent()))
    }
  }
}

// Pairs the lines that give with those that are still over, both in the budget's order.
pub fn pair(verdicts: [Verdict], gifts: [Cost], gaps: [Gap]) -> List<Transfer> {
  proved require gifts.size == verdicts.size and gaps.size == verdicts.size
  proved require gifts.sum().units <= gaps.sum(gap => gap.over.units)
  proved require verdicts.all_distinct(verdict => verdict.line)

  claim every move in result { move.consent is none and is_between(move, verdicts) }
  claim every at, verdict in verdicts {
    taken_from(result, verdict.line) == gifts[at].units
      and brought_to(result, verdict.line) <= gaps[at].over.units
  }

  claim result.sum(move => move.amount.units) == gifts.sum().units

  var givers = Queue.new(gifts.map(gift => gift.units)), pairs = List<Transfer>()
  spec given = gifts.sum().units
  for at, receiver in verdicts {
    invariant every move in pairs { move.consent is none and is_between(move, verdicts) }
    invariant pairs.sum(move => move.amount.units) + givers.left.sum() == given
    invariant givers.left.sum() == max(given - gaps[..at].sum(done => done.over.units), 0)
    invariant every i, verdict in verdicts {
      taken_from(pairs, verdict.line) + givers.left[i] == gifts[i].units
        and brought_to(pairs, verdict.line) <= if i < at { gaps[i].over.units } else { 0 }
    }

    spec before = pairs
    draws = givers.pay(gaps[at].over.units).draws
    for done, draw in draws {
      invariant pairs.sum(move => move.amount.units)
        == before.sum(move => move.amount.units) + draws[..done].sum(each => each.units)
      invariant every i, verdict in verdicts {
        taken_from(pairs, verdict.line)
          == taken_from(before, verdict.line) + drawn_from(draws[..done], i)
      }

      invariant every i, verdict in verdicts {
        brought_to(pairs, verdict.line)
          == brought_to(before, verdict.line)
            + if i == at { draws[..done].sum(each => each.units) } else { 0 }
      }

      giver = verdicts[draw.lot]
      pairs.push(Transfer {
        from: giver.line,
        to: receiver.line,
        amount: Euros.units(draw.units),
        needs_consent: giver.needs_consent() or receiver.needs_consent(),
      })
    }
  }

  prove every i in 0..verdicts.size { givers.left[i] == 0 }
  pairs
}
