// Pays amounts out of a queue of lots, oldest first. Every amount counts one currency's smallest
// unit.

pub type Units = Int where it >= 0

// A payment took `units` from a lot, which had `available` just before.
pub data Draw { lot: Size, available: Units, units: Units } where 0 < units <= available

// Where one payment came from. `unfunded` is the part that no lot was left for.
pub data Funding { draws: List<Draw> = [], unfunded: Units = 0 }

// `left` is what remains of each lot. `oldest` saves each payment from searching the empty ones.
pub type Queue { pub readonly left: List<Units>, oldest: Size }
  claim @oldest <= @left.size and every at in 0..@oldest { @left[at] == 0 }

pub spec fn drawn_from(draws: [Draw], lot: Int) -> Int {
  draws.sum(draw => if draw.lot == lot { draw.units } else { 0 })
}

// How many of these draws took one unit of a lot. Units are numbered down to 1 as they're taken.
pub spec fn times_taken(draws: [Draw], lot: Int, unit: Int) -> Int {
  draws.count(draw => draw.lot == lot and draw.available - draw.units < unit <= draw.available)
}

pub fn Queue.new(take lots: List<Units>) -> Queue {
  claim result.left == old lots

  Queue { left: lots, oldest: 0 }
}

pub fn Queue.pay(edit self, amount: Units) -> Funding {
  spec before = old @left

  // The whole payment is accounted for, and the lots lose just what it drew.
  claim result.draws.sum(draw => draw.units) + result.unfunded == amount
  claim @left.sum() == before.sum() - (amount - result.unfunded)
  claim @left.size == before.size and every at in 0..@left.size { @left[at] <= before[at] }
  claim every lot in 0..@left.size { @left[lot] + drawn_from(result.draws, lot) == before[lot] }

  // A lot gives only what it had, and only once every older lot is empty.
  claim every draw in result.draws {
    draw.lot < before.size
      and draw.available == before[draw.lot]
      and @left[draw.lot] == draw.available - draw.units
      and every older in 0..draw.lot { @left[older] == 0 }
  }

  claim every at in 1..result.draws.size { result.draws[at - 1].lot < result.draws[at].lot }

  // However many of the oldest lots are counted, they pay all that they can.
  claim every count in 0..=@left.size {
    @left[..count].sum() == max(before[..count].sum() - amount, 0)
  }

  // Nothing is unfunded while there's money left.
  claim if result.unfunded > 0 {
    every units in @left { units == 0 }
  }

  var draws = List<Draw>(), due = amount
  while due > 0 and @oldest < @left.size {
    invariant if due > 0 {
      every at in @oldest..@left.size { @left[at] == before[at] }
    }

    invariant every count in 0..=@left.size {
      @left[..count].sum() == max(before[..count].sum() - (amount - due), 0)
    }

    available = @left[@oldest]
    units = min(due, available)
    if units > 0 { draws.push(Draw { lot: @oldest, available, units }) }
    @left[@oldest] = available - units
    due -= units
    if units == available { @oldest += 1 }
  }

  Funding { draws, unfunded: due }
}
