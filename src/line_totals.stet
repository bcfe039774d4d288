// Each budget line's spending, and its exchange gain or loss.
import ./budgets { Budget, Id }
import ./exchange { Outcome, nothing_netted }
import ./money { Cost }
import ./positions { Position }
import ./spending { CostedExpense, Spending, is_total_of, nothing_spent }

// One line's totals since the grant began.
pub data SettledLine { line: Id, spending: Spending, exchange: Outcome }

// A line's real cost and its gain held back. That covers both what it has spent and has to return,
// and what its expenses would have cost at the budgeted rates.
pub spec fn committed_cents(line: SettledLine) -> Int {
  max(line.spending.cost.units + line.exchange.to_return.units, line.spending.at_budget_rates.units)
}

spec fn gain_cents(expense: CostedExpense) -> Int {
  expense.at_budget_rates.units - expense.cost.units
}

// Whether the net gain on the final expenses is returned, or their net loss is absorbed, and
// nothing is settled on the provisional ones.
pub spec fn is_outcome_of(outcome: Outcome, expenses: [CostedExpense]) -> Bool {
  gain = expenses.filter(expense => not expense.is_provisional).sum(gain_cents)
  outcome.to_return.units == max(gain, 0)
    and outcome.to_absorb.units == max(-gain, 0)
    and outcome.unsettled.units
      == expenses.filter(expense => expense.is_provisional).sum(gain_cents)
    and outcome.is_provisional == expenses.any(expense => expense.is_provisional)
}

// Whether each expense is on exactly one line, its own, and each line's figures are its expenses'.
pub spec fn add_up(lines: [SettledLine], expenses: [CostedExpense]) -> Bool {
  lines.all_distinct(settled => settled.line)
    and (every expense in expenses {
      any settled in lines { settled.line == expense.line }
    })
    and every settled in lines {
      own = expenses.filter(expense => expense.line == settled.line)
      is_total_of(settled.spending, own) and is_outcome_of(settled.exchange, own)
    }
}

pub proof fn lines_show_estimates(lines: [SettledLine], expenses: [CostedExpense]) {
  require add_up(lines, expenses)

  spec has_estimate = expenses.any(expense => expense.is_provisional)

  claim lines.any(settled => settled.spending.is_provisional) == has_estimate
  claim lines.any(settled => settled.exchange.is_provisional) == has_estimate
}

// Counts one more expense. A settlement totals a line this way, and so does each step of a
// forecast.
internal fn SettledLine.add(edit self, expense: CostedExpense) {
  claim @line == old @line
  claim every own: List<CostedExpense> {
    if is_total_of(old @spending, own) and is_outcome_of(old @exchange, own) {
      is_total_of(@spending, own + [expense]) and is_outcome_of(@exchange, own + [expense])
    }
  }

  @spending.add(expense)
  @exchange.add(expense.difference())
}

pub fn settled_lines(ids: Set<Id>, expenses: [CostedExpense]) -> List<SettledLine> {
  claim result.map(settled => settled.line) == ids.keys()
  claim add_up(result, expenses)

  spending.by_line(ids, expenses).map((line, own) => settled_line(line, own))
}

fn settled_line(line: Id, own: [CostedExpense]) -> SettledLine {
  claim result.line == line
  claim is_total_of(result.spending, own) and is_outcome_of(result.exchange, own)

  var settled = SettledLine { line, spending: nothing_spent, exchange: nothing_netted }
  for at, expense in own {
    invariant is_total_of(settled.spending, own[..at])
      and is_outcome_of(settled.exchange, own[..at])

    settled.add(expense)
  }

  settled
}

// The gain to return, or the net gain on all the line's expenses if that's more. A provisional gain
// may yet be owed, and a provisional loss can't lower what's owed already.
fn SettledLine.gain_held_back(self) -> Cost {
  max(@exchange.to_return, @spending.at_budget_rates - @spending.cost)
}

internal fn SettledLine.position(self, approved: Cost?) -> Position {
  Position {
    line: @line,
    approved,
    spent: @spending.cost,
    gain_held_back: @gain_held_back(),
    is_provisional: @spending.is_provisional,
  }
}

// Whether there's a position for each line, which uses what that line has committed.
pub spec fn stand_at(lines: [SettledLine], positions: [Position]) -> Bool {
  positions.size == lines.size and every at, position in positions {
    position.line == lines[at].line
      and position.spent == lines[at].spending.cost
      and position.spent.units + position.gain_held_back.units == committed_cents(lines[at])
      and position.is_provisional == lines[at].spending.is_provisional
  }
}

pub fn positions_of(budget: Budget, lines: [SettledLine]) -> List<Position> {
  claim stand_at(lines, result)
  claim if budget.lines.all_distinct(line => line.id) {
    every position in result {
      position.approved == budget.lines.first_where(line => line.id == position.line)?.amount
    }
  }

  approved = Map.of(budget.lines, line => (line.id, line.amount))
  lines.map(settled => settled.position(approved.get(settled.line)))
}
