// The terms in which `settle` makes its claims. None of this is built into the program.
import time { Date }
import ./agreed
import ./budgets { Budget, Id }
import ./costing { Value }
import ./exchange { Difference, Outcome }
import ./grants { Consent, Expense, Grant }
import ./journal { Entry }
import ./ledger { Account, Ledger }
import ./money { Currency, Money, euro }
import ./positions { Position, approved_cents }
import ./purchases
import ./reviews { Review }
import ./settlement { Funds, SettledLine }
import ./spending { CostedExpense, is_total_of }
import ./transfers { agreed_from, agreed_to }
import ./verdicts { Verdict }

// A line's real cost and its gain held back. That covers both what it has spent and has to return,
// and what its expenses would have cost at the budgeted rates.
pub spec fn committed_cents(line: SettledLine) -> Int {
  max(line.spending.cost.units + line.exchange.to_return.units, line.spending.at_budget_rates.units)
}

pub spec fn units_in(amount: Money, currency: Currency) -> Int {
  if amount.currency == currency { amount.units } else { 0 }
}

// Whether an account's totals are those of the grant's own records, without going through entries.
pub spec fn has_totals_of(account: Account, grant: Grant) -> Bool {
  currency = account.balance.currency
  paid_in = if currency == euro { grant.installments.sum(paid => paid.amount.units) } else { 0 }
  account.received.units
      == paid_in + grant.conversions.sum(change => units_in(change.bought, currency))
    and account.converted.units == grant.conversions.sum(change => units_in(change.sold, currency))
    and account.spent.units == grant.expenses.sum(expense => units_in(expense.amount, currency))
}

pub proof fn entries_have_the_records(accounts: [Account], grant: Grant) {
  require ledger.account_for(accounts, journal.recorded(grant))
  claim every account in accounts { has_totals_of(account, grant) } by {
    totals_by_kind(grant, account.balance.currency)
  }
}

proof fn totals_by_kind(grant: Grant, currency: Currency) {
  spec entries = journal.recorded(grant)

  claim entries.sum(entry => entry.received_in(currency))
      == (if currency == euro { grant.installments.sum(paid => paid.amount.units) } else { 0 })
        + grant.conversions.sum(change => units_in(change.bought, currency)) by {
    journal.sum_by_kind(grant, entry => entry.received_in(currency))
    prove grant.expenses.sum(expense => Entry.expense(expense).received_in(currency)) == 0
    prove grant.conversions.sum(change => Entry.conversion(change).received_in(currency))
      == grant.conversions.sum(change => units_in(change.bought, currency))
    prove grant.installments.sum(paid => Entry.installment(paid).received_in(currency))
      == if currency == euro { grant.installments.sum(paid => paid.amount.units) } else { 0 }
  }

  claim entries.sum(entry => entry.converted_from(currency))
      == grant.conversions.sum(change => units_in(change.sold, currency)) by {
    journal.sum_by_kind(grant, entry => entry.converted_from(currency))
    prove grant.expenses.sum(expense => Entry.expense(expense).converted_from(currency)) == 0
    prove grant.installments.sum(paid => Entry.installment(paid).converted_from(currency)) == 0
  }

  claim entries.sum(entry => entry.spent_in(currency))
      == grant.expenses.sum(expense => units_in(expense.amount, currency)) by {
    journal.sum_by_kind(grant, entry => entry.spent_in(currency))
    prove grant.conversions.sum(change => Entry.conversion(change).spent_in(currency)) == 0
    prove grant.installments.sum(paid => Entry.installment(paid).spent_in(currency)) == 0
  }
}

// What the trustees recorded of an expense, before and after it's costed.
pub spec fn record_of(expense: Expense) -> (Id, Date, Id, Money) {
  (expense.id, expense.date, expense.line, expense.amount)
}

pub spec fn record_behind(expense: CostedExpense) -> (Id, Date, Id, Money) {
  (expense.id, expense.date, expense.line, expense.amount)
}

// Whether an expense has the value of its own entry, and what it was budgeted to cost on its date.
pub spec fn is_valued(
  expense: CostedExpense,
  entries: [Entry],
  values: [Value],
  versions: [Budget],
) -> Bool {
  budgets.value_on(versions, expense.amount, expense.date, expense.id) returns planned
    and expense.at_budget_rates == planned
    and any at, entry in entries {
      entry is :expense(own)
        and record_of(own) == record_behind(expense)
        and at < values.size
        and expense.cost == values[at].cost
        and expense.is_provisional == values[at].is_provisional
    }
}

// Whether these books match the grant's records oldest first, these values follow that matching
// back to euros, and the expenses have those values.
pub spec fn is_traced(
  expenses: [CostedExpense],
  grant: Grant,
  books: Ledger,
  values: [Value],
) -> Bool {
  opaque
  journal.is_journal_of(books.entries, grant)
    and ledger.is_sound(books)
    and purchases.are_nearest(books.rates, books.entries)
    and costing.are_values_of(values, books, grant.budgets)
    and every expense in expenses { is_valued(expense, books.entries, values, grant.budgets) }
}

spec fn gain_cents(expense: CostedExpense) -> Int {
  expense.at_budget_rates.units - expense.cost.units
}

// Whether the net gain on the final expenses is returned, or their net loss is absorbed, and
// nothing is settled on the provisional ones.
pub spec fn is_outcome_of(outcome: Outcome, expenses: [CostedExpense]) -> Bool {
  gain = expenses.filter(expense => not expense.is_provisional).sum(gain_cents)
  outcome.to_return.units == max(gain, 0)
    and outcome.to_absorb.units == max(-gain, 0)
    and outcome.unsettled.units
      == expenses.filter(expense => expense.is_provisional).sum(gain_cents)
    and outcome.is_provisional == expenses.any(expense => expense.is_provisional)
}

pub proof fn differences_are_gains(expenses: [CostedExpense], differences: [Difference]) {
  require differences.size == expenses.size and every at, item in differences {
    item.gain.units == gain_cents(expenses[at])
      and item.is_provisional == expenses[at].is_provisional
  }

  claim differences.filter(item => not item.is_provisional).sum(item => item.gain.units)
    == expenses.filter(expense => not expense.is_provisional).sum(gain_cents)
  claim differences.filter(item => item.is_provisional).sum(item => item.gain.units)
    == expenses.filter(expense => expense.is_provisional).sum(gain_cents)
  decreases expenses.size

  last = expenses.size - 1
  if last >= 0 { differences_are_gains(expenses[..last], differences[..last]) }
}

// Whether each expense is on exactly one line, its own, and each line's figures are its expenses'.
pub spec fn add_up(lines: [SettledLine], expenses: [CostedExpense]) -> Bool {
  lines.all_distinct(settled => settled.line)
    and (every expense in expenses {
      any settled in lines { settled.line == expense.line }
    })
    and every settled in lines {
      own = expenses.filter(expense => expense.line == settled.line)
      is_total_of(settled.spending, own) and is_outcome_of(settled.exchange, own)
    }
}

pub proof fn lines_show_estimates(lines: [SettledLine], expenses: [CostedExpense]) {
  require add_up(lines, expenses)

  spec has_estimate = expenses.any(expense => expense.is_provisional)

  claim lines.any(settled => settled.spending.is_provisional) == has_estimate
  claim lines.any(settled => settled.exchange.is_provisional) == has_estimate
}

// Whether each of the budget's lines has a verdict, and each verdict has the amount that this
// budget gives its line, or none if it doesn't have the line.
pub spec fn follow(verdicts: [Verdict], budget: Budget) -> Bool {
  (every line in budget.lines {
    any verdict in verdicts { verdict.line == line.id }
  })
    and every verdict in verdicts {
      verdict.approved == budget.lines.first_where(line => line.id == verdict.line)?.amount
    }
}

// Whether agreed transfers cover all that a consent's `to` line is over, or take all that its
// `from` line has unused.
pub spec fn is_of_no_more_use(given: Consent, lines: [SettledLine], shown: Review) -> Bool {
  shown.verdicts.size == lines.size and any at, verdict in shown.verdicts {
    room = approved_cents(verdict.approved) - committed_cents(lines[at])
    (verdict.line == given.to and agreed_to(shown.transfers, verdict.line) == max(-room, 0))
      or (verdict.line == given.from and agreed_from(shown.transfers, verdict.line) == max(room, 0))
  }
}

pub proof fn used_up_shows(
  consents: [Consent],
  positions: [Position],
  lines: [SettledLine],
  shown: Review,
) {
  require shown.verdicts.size == lines.size and positions.size == lines.size
  require every at, position in positions {
    shown.verdicts[at].line == position.line
      and shown.verdicts[at].approved == position.approved
      and position.spent.units + position.gain_held_back.units == committed_cents(lines[at])
  }

  claim every given in consents {
    if (any position in positions { agreed.is_used_up(given, position, shown.transfers) }) {
      is_of_no_more_use(given, lines, shown)
    }
  }
}

pub spec fn is_balanced(funds: Funds) -> Bool {
  funds.installments.units + funds.advanced.units + funds.gain_converting_back.units
    == funds.spent.units + funds.held_abroad.units + funds.held_in_euros.units
}
