// Where each line stands against its approved amount, before any money is moved between lines.
import ./budgets { Id }
import ./money { Cost }

// Where a line stands. `approved` is none if the budget doesn't have the line.
pub data Position {
  line: Id,
  approved: Cost?,
  spent: Cost,
  gain_held_back: Cost,
  is_provisional: Bool,
}

// What a line is over, or has unused, that no agreed transfer has moved.
pub data Gap { over: Cost, spare: Cost }

internal fn Position.budget(self) -> Cost { @approved else 0 }

// A gain is unspent, but it may go back to the donor, so it can't pay for anything else too.
internal fn Position.used(self) -> Cost { @spent + @gain_held_back }
internal fn Position.overrun(self) -> Cost { max(@used() - @budget(), 0) }
internal fn Position.spare(self) -> Cost { max(@budget() - @used(), 0) }

// A line that the budget doesn't have was approved nothing.
pub spec fn approved_cents(approved: Cost?) -> Int {
  if approved is some(amount) { amount.units } else { 0 }
}

pub spec fn used_cents(position: Position) -> Int {
  position.spent.units + position.gain_held_back.units
}

pub spec fn overrun_cents(position: Position) -> Int {
  max(used_cents(position) - approved_cents(position.approved), 0)
}

pub spec fn spare_cents(position: Position) -> Int {
  max(approved_cents(position.approved) - used_cents(position), 0)
}

pub spec fn budget_cents(positions: [Position]) -> Int {
  positions.sum(position => approved_cents(position.approved))
}

pub fn whole_budget(positions: [Position]) -> Cost {
  claim result.units == budget_cents(positions)

  positions.sum(position => position.budget())
}

// Each line's gap before any transfer.
pub fn gaps_of(positions: [Position]) -> List<Gap> {
  claim result.size == positions.size and every at, gap in result {
    gap.over.units == overrun_cents(positions[at]) and gap.spare.units == spare_cents(positions[at])
  }

  claim result.sum(gap => gap.over.units) == positions.sum(overrun_cents)
  claim result.sum(gap => gap.spare.units) == positions.sum(spare_cents)

  positions.map(position => Gap { over: position.overrun(), spare: position.spare() })
}
