// Expenses with their budgeted and real costs, and their totals.
import json { Json }
import time { Date }
import ./budgets { Budget, Id }
import ./costing { Value, cents_of }
import ./exchange { Difference }
import ./grants { Expense, Grant }
import ./journal { Entry }
import ./ledger { Ledger }
import ./money { Cost, Money }
import ./proofs/euros { spent_at }

pub data CostedExpense is Json {
  id: Id,
  date: Date,
  line: Id,
  amount: Money,
  at_budget_rates: Cost,
  cost: Cost,
  is_provisional: Bool,
}

// What the trustees recorded of an expense, before and after it's costed.
pub spec fn record_of(expense: Expense) -> (Id, Date, Id, Money) {
  (expense.id, expense.date, expense.line, expense.amount)
}

pub spec fn record_behind(expense: CostedExpense) -> (Id, Date, Id, Money) {
  (expense.id, expense.date, expense.line, expense.amount)
}

// Whether an expense has the value of its own entry, and what it was budgeted to cost on its date.
pub spec fn is_valued(
  expense: CostedExpense,
  entries: [Entry],
  values: [Value],
  versions: [Budget],
) -> Bool {
  budgets.value_on(versions, expense.amount, expense.date, expense.id) returns planned
    and expense.at_budget_rates == planned
    and any at, entry in entries {
      entry is :expense(own)
        and record_of(own) == record_behind(expense)
        and at < values.size
        and expense.cost == values[at].cost
        and expense.is_provisional == values[at].is_provisional
    }
}

// The expenses among the entries, oldest first, given the value of each entry's payment.
pub fn costed_expenses(grant: Grant, books: Ledger, values: [Value]) -> List<CostedExpense> {
  claim if succeeds {
    result.map(record_behind) == journal.expenses_in(books.entries).map(record_of)
  }

  claim if succeeds {
    every expense in result { is_valued(expense, books.entries, values, grant.budgets) }
  }

  claim if succeeds {
    result.sum(expense => expense.cost.units)
      == range_list(0, books.entries.size).sum(at => spent_at(books.entries, cents_of(values), at))
  }

  var expenses = List<CostedExpense>()
  for at, entry in books.entries {
    invariant expenses.sum(done => done.cost.units)
      == range_list(0, at).sum(done => spent_at(books.entries, cents_of(values), done))

    :expense(expense) = entry else continue
    expenses.push(CostedExpense {
      id: expense.id,
      date: expense.date,
      line: expense.line,
      amount: expense.amount,
      at_budget_rates: budgets.value_on(grant.budgets, expense.amount, expense.date, expense.id),
      cost: values[at].cost,
      is_provisional: values[at].is_provisional,
    })
  }

  expenses
}

// An expense that cost less than it would have at the budgeted rate is a gain.
pub fn CostedExpense.difference(self) -> Difference {
  Difference { gain: @at_budget_rates - @cost, is_provisional: @is_provisional }
}

// `provisional` is the part of `cost` that's from provisional expenses. It can round to zero, so
// `is_provisional` says whether there are any. It has no default, since JSON that lacked it would
// then be read as final.
pub data Spending {
  at_budget_rates: Cost = 0,
  cost: Cost = 0,
  provisional: Cost = 0,
  is_provisional: Bool,
}

pub const nothing_spent = Spending { is_provisional: false }

// Whether these are the totals of these expenses.
pub spec fn is_total_of(total: Spending, expenses: [CostedExpense]) -> Bool {
  estimates = expenses.filter(expense => expense.is_provisional)
  total.at_budget_rates.units == expenses.sum(expense => expense.at_budget_rates.units)
    and total.cost.units == expenses.sum(expense => expense.cost.units)
    and total.provisional.units == estimates.sum(expense => expense.cost.units)
    and total.is_provisional == (estimates.size > 0)
}

pub fn Spending.of(expenses: [CostedExpense]) -> Spending {
  claim is_total_of(result, expenses)

  var total = nothing_spent
  for expense in expenses { total.add(expense) }
  total
}

internal fn Spending.add(edit self, expense: CostedExpense) {
  @at_budget_rates += expense.at_budget_rates
  @cost += expense.cost
  if expense.is_provisional {
    @provisional += expense.cost
    @is_provisional = true
  }
}

// The expenses of each of these lines, which have to include every expense's line.
pub fn by_line(lines: Set<Id>, expenses: [CostedExpense]) -> Map<Id, List<CostedExpense>> {
  claim result.keys() == lines.keys()
  claim every expense in expenses { result.has(expense.line) }
  claim every line, own in result { own == expenses.filter(expense => expense.line == line) }

  var groups = Map.of(lines.keys(), line => (line, List<CostedExpense>()))
  for at, expense in expenses {
    invariant groups.keys() == lines.keys()
    invariant every done in expenses[..at] { groups.has(done.line) }
    invariant every line, own in groups { own == expenses[..at].filter(done => done.line == line) }

    edit group = groups.get(expense.line) else panic("an expense's line is in a budget")
    group.push(expense)
  }

  groups
}
