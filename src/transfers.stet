// Chooses the lines whose unspent money could cover the others' overruns.
import ./money { Cost }

// `spare` is all that a line could give, and `free` is the part that it may give without asking.
pub data Offer { spare: Cost, free: Cost } where free <= spare

// What each line gives toward a need.
pub fn contributions(offers: [Offer], need: Cost) -> List<Cost> {
  claim result.size == offers.size and every at in 0..offers.size { result[at] <= offers[at].spare }

  // The need is met as far as it can be, and no further.
  claim result.sum() == min(need, offers.sum(offer => offer.spare))

  // No line goes past what it may give freely, unless there's no other way.
  claim if need <= offers.sum(offer => offer.free) {
    every at in 0..offers.size { result[at] <= offers[at].free }
  }

  freely = largest_first(offers.map(offer => offer.free), need)
  beyond = largest_first(offers.map(offer => offer.spare - offer.free), need - freely.sum())
  List.filled_by(offers.size, at => freely[at] + beyond[at])
}

// Takes from the largest amounts first, so that the fewest lines are touched.
fn largest_first(amounts: [Cost], need: Cost) -> List<Cost> {
  claim result.size == amounts.size and every at in 0..amounts.size { result[at] <= amounts[at] }
  claim result.sum() == min(need, amounts.sum())

  order = List.filled_by(amounts.size, at => at).sorted_by(at => -amounts[at])
  var taken = List<Cost>.filled(amounts.size, 0), due = need
  for done, at in order {
    invariant taken.size == amounts.size and every i in 0..amounts.size { taken[i] <= amounts[i] }
    invariant taken.sum() + due == need
    invariant due == 0 or every i in order[..done] { taken[i] == amounts[i] }

    part = min(due, amounts[at] - taken[at])
    taken[at] += part
    due -= part
  }

  taken
}
