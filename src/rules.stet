// The terms in which `settle` makes its claims. None of this is built into the program.
import ./agreed
import ./budgets { Budget }
import ./costing { Value }
import ./grants { Consent, Grant }
import ./journal { Entry }
import ./ledger { Account, Ledger }
import ./line_totals { SettledLine, committed_cents }
import ./money { Currency, Money, euro }
import ./positions { Position, approved_cents }
import ./purchases
import ./reviews { Review }
import ./spending { CostedExpense, is_valued }
import ./transfers { agreed_from, agreed_to }
import ./verdicts { Verdict }

pub spec fn units_in(amount: Money, currency: Currency) -> Int {
  if amount.currency == currency { amount.units } else { 0 }
}

// Whether an account's totals are those of the grant's own records, without going through entries.
pub spec fn has_totals_of(account: Account, grant: Grant) -> Bool {
  currency = account.balance.currency
  paid_in = if currency == euro { grant.installments.sum(paid => paid.amount.units) } else { 0 }
  account.received.units
      == paid_in + grant.conversions.sum(change => units_in(change.bought, currency))
    and account.converted.units == grant.conversions.sum(change => units_in(change.sold, currency))
    and account.spent.units == grant.expenses.sum(expense => units_in(expense.amount, currency))
}

pub proof fn entries_have_the_records(accounts: [Account], grant: Grant) {
  require ledger.account_for(accounts, journal.recorded(grant))
  claim every account in accounts { has_totals_of(account, grant) } by {
    totals_by_kind(grant, account.balance.currency)
  }
}

proof fn totals_by_kind(grant: Grant, currency: Currency) {
  spec entries = journal.recorded(grant)

  claim entries.sum(entry => entry.received_in(currency))
      == (if currency == euro { grant.installments.sum(paid => paid.amount.units) } else { 0 })
        + grant.conversions.sum(change => units_in(change.bought, currency)) by {
    journal.sum_by_kind(grant, entry => entry.received_in(currency))
    prove grant.expenses.sum(expense => Entry.expense(expense).received_in(currency)) == 0
    prove grant.conversions.sum(change => Entry.conversion(change).received_in(currency))
      == grant.conversions.sum(change => units_in(change.bought, currency))
    prove grant.installments.sum(paid => Entry.installment(paid).received_in(currency))
      == if currency == euro { grant.installments.sum(paid => paid.amount.units) } else { 0 }
  }

  claim entries.sum(entry => entry.converted_from(currency))
      == grant.conversions.sum(change => units_in(change.sold, currency)) by {
    journal.sum_by_kind(grant, entry => entry.converted_from(currency))
    prove grant.expenses.sum(expense => Entry.expense(expense).converted_from(currency)) == 0
    prove grant.installments.sum(paid => Entry.installment(paid).converted_from(currency)) == 0
  }

  claim entries.sum(entry => entry.spent_in(currency))
      == grant.expenses.sum(expense => units_in(expense.amount, currency)) by {
    journal.sum_by_kind(grant, entry => entry.spent_in(currency))
    prove grant.conversions.sum(change => Entry.conversion(change).spent_in(currency)) == 0
    prove grant.installments.sum(paid => Entry.installment(paid).spent_in(currency)) == 0
  }
}

// Whether these books match the grant's records oldest first, these values follow that matching
// back to euros, and the expenses have those values.
pub spec fn is_traced(
  expenses: [CostedExpense],
  grant: Grant,
  books: Ledger,
  values: [Value],
) -> Bool {
  opaque
  journal.is_journal_of(books.entries, grant)
    and ledger.is_sound(books)
    and purchases.are_nearest(books.rates, books.entries)
    and costing.are_values_of(values, books, grant.budgets)
    and every expense in expenses { is_valued(expense, books.entries, values, grant.budgets) }
}

// Whether each of the budget's lines has a verdict, and each verdict has the amount that this
// budget gives its line, or none if it doesn't have the line.
pub spec fn follow(verdicts: [Verdict], budget: Budget) -> Bool {
  (every line in budget.lines {
    any verdict in verdicts { verdict.line == line.id }
  })
    and every verdict in verdicts {
      verdict.approved == budget.lines.first_where(line => line.id == verdict.line)?.amount
    }
}

// Whether agreed transfers cover all that a consent's `to` line is over, or take all that its
// `from` line has unused.
pub spec fn is_of_no_more_use(given: Consent, lines: [SettledLine], shown: Review) -> Bool {
  shown.verdicts.size == lines.size and any at, verdict in shown.verdicts {
    room = approved_cents(verdict.approved) - committed_cents(lines[at])
    (verdict.line == given.to and agreed_to(shown.transfers, verdict.line) == max(-room, 0))
      or (verdict.line == given.from and agreed_from(shown.transfers, verdict.line) == max(room, 0))
  }
}

pub proof fn used_up_shows(
  consents: [Consent],
  positions: [Position],
  lines: [SettledLine],
  shown: Review,
) {
  require shown.verdicts.size == lines.size and positions.size == lines.size
  require every at, position in positions {
    shown.verdicts[at].line == position.line
      and shown.verdicts[at].approved == position.approved
      and position.spent.units + position.gain_held_back.units == committed_cents(lines[at])
  }

  claim every given in consents {
    if (any position in positions { agreed.is_used_up(given, position, shown.transfers) }) {
      is_of_no_more_use(given, lines, shown)
    }
  }
}
