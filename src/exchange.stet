// Exchange gains to return and losses to absorb.
import ./money { Cost, Euros }

// A gain, or a loss if it's negative.
pub data Difference { gain: Euros, is_provisional: Bool }

// `unsettled` is the net gain on provisional amounts, which nobody owes yet. It can be zero, so
// `is_provisional` says whether there are any.
pub data Outcome { to_return: Cost, to_absorb: Cost, unsettled: Euros, is_provisional: Bool }

pub const nothing_netted = Outcome {
  to_return: 0,
  to_absorb: 0,
  unsettled: 0,
  is_provisional: false,
}

// Nets differences that may offset each other, such as those of one budget line.
pub fn net(differences: [Difference]) -> Outcome {
  claim result.to_return - result.to_absorb
    == differences.filter(item => not item.is_provisional).sum(item => item.gain)
  claim result.to_return == 0 or result.to_absorb == 0
  claim result.unsettled == differences.filter(item => item.is_provisional).sum(item => item.gain)
  claim result.is_provisional == differences.any(item => item.is_provisional)

  var netted = nothing_netted
  for at, difference in differences {
    invariant netted.unsettled
      == differences[..at].filter(item => item.is_provisional).sum(item => item.gain)

    netted.add(difference)
  }

  netted
}

// Nets one more difference with those that this outcome is of.
internal fn Outcome.add(edit self, difference: Difference) {
  if difference.is_provisional {
    @unsettled += difference.gain
    @is_provisional = true
  } else {
    settled = @to_return - @to_absorb + difference.gain
    @to_return = max(settled, 0)
    @to_absorb = max(-settled, 0)
  }
}

pub spec fn is_sum_of(whole: Outcome, outcomes: [Outcome]) -> Bool {
  whole.to_return.units == outcomes.sum(outcome => outcome.to_return.units)
    and whole.to_absorb.units == outcomes.sum(outcome => outcome.to_absorb.units)
    and whole.unsettled.units == outcomes.sum(outcome => outcome.unsettled.units)
    and whole.is_provisional == outcomes.any(outcome => outcome.is_provisional)
}

// Adds up outcomes without letting one's loss offset another's gain.
pub fn total(outcomes: [Outcome]) -> Outcome {
  claim is_sum_of(result, outcomes)

  Outcome {
    to_return: outcomes.sum(outcome => outcome.to_return),
    to_absorb: outcomes.sum(outcome => outcome.to_absorb),
    unsettled: outcomes.sum(outcome => outcome.unsettled),
    is_provisional: outcomes.any(outcome => outcome.is_provisional),
  }
}
