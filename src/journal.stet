// A grant's installments, conversions and expenses as one list, in the order that they happened.
import time { Date }
import ./budgets { Id }
import ./fifo { Units }
import ./grants { Amount, Conversion, Expense, Grant, Installment }
import ./money { Currency, Money, euro }

pub type Entry = installment(Installment) | conversion(Conversion) | expense(Expense)

// The grant's records, with each kind in the trustees' order.
pub spec fn recorded(grant: Grant) -> [Entry] {
  grant.installments.map(installment => Entry.installment(installment))
    + grant.conversions.map(conversion => Entry.conversion(conversion))
    + grant.expenses.map(expense => Entry.expense(expense))
}

pub proof fn sum_by_kind(grant: Grant, f: fn(Entry) -> Int) {
  claim recorded(grant).sum(f)
    == grant.installments.sum(installment => f(Entry.installment(installment)))
      + grant.conversions.sum(conversion => f(Entry.conversion(conversion)))
      + grant.expenses.sum(expense => f(Entry.expense(expense)))
}

pub spec fn expenses_in(listed: [Entry]) -> [Expense] {
  listed.flat_map(entry => if entry is :expense(expense) { [expense] } else { [] })
}

// Whether these are the grant's records in order of date. Within a day, installments come first and
// expenses last, and each kind keeps the trustees' order.
pub spec fn is_journal_of(listed: [Entry], grant: Grant) -> Bool {
  is_permutation(listed, recorded(grant))
    and (every at in 1..listed.size { listed[at - 1].date() <= listed[at].date() })
    and keeps_ties(listed, recorded(grant), (a, b) => a.date() < b.date())
}

pub fn entries(grant: Grant) -> List<Entry> {
  claim is_journal_of(result, grant)
  claim is_permutation(expenses_in(result), grant.expenses)

  sorted = unsorted_entries(grant).sorted_by(entry => entry.date())
  proof same_expenses(sorted, recorded(grant))
  prove expenses_in(grant.installments.map(installment => Entry.installment(installment))) == []
  prove expenses_in(grant.conversions.map(conversion => Entry.conversion(conversion))) == []
  prove expenses_in(grant.expenses.map(expense => Entry.expense(expense))) == grant.expenses
  prove expenses_in(recorded(grant)) == grant.expenses
  sorted
}

proof fn same_expenses(a: [Entry], b: [Entry]) {
  require is_permutation(a, b)
  claim is_permutation(expenses_in(a), expenses_in(b))

  prove every expense: Expense {
    expenses_in(a).count_of(expense) == expenses_in(b).count_of(expense)
  } by {
    // Each list has the expense as often as it has its entry.
    count_expense(a, expense)
    count_expense(b, expense)
  }
}

proof fn count_expense(listed: [Entry], expense: Expense) {
  claim expenses_in(listed).count_of(expense) == listed.count_of(Entry.expense(expense))
}

fn unsorted_entries(grant: Grant) -> List<Entry> {
  grant.installments.map(installment => Entry.installment(installment))
    + grant.conversions.map(conversion => Entry.conversion(conversion))
    + grant.expenses.map(expense => Entry.expense(expense))
}

pub fn Entry.id(self) -> Id {
  match self {
    :installment(installment) => installment.id
    :conversion(conversion) => conversion.id
    :expense(expense) => expense.id
  }
}

pub fn Entry.date(self) -> Date {
  match self {
    :installment(installment) => installment.date
    :conversion(conversion) => conversion.date
    :expense(expense) => expense.date
  }
}

// The money that the entry brings in.
pub fn Entry.receipt(self) -> Amount? {
  match self {
    :installment(installment) => Money.of_euros(installment.amount)
    :conversion(conversion) => conversion.bought
    :expense(_) => none
  }
}

// The money that the entry pays out.
pub fn Entry.payment(self) -> Amount? {
  match self {
    :installment(_) => none
    :conversion(conversion) => conversion.sold
    :expense(expense) => expense.amount
  }
}

pub fn Entry.pays_foreign(self) -> Bool { @payment() is some(paid) and paid.currency != euro }

pub fn Entry.received_in(self, currency: Currency) -> Units {
  match self {
    :installment(installment) if currency == euro => installment.amount.units
    :conversion(conversion) if conversion.bought.currency == currency => conversion.bought.units
    else => 0
  }
}

pub fn Entry.spent_in(self, currency: Currency) -> Units {
  match self {
    :expense(expense) if expense.amount.currency == currency => expense.amount.units
    else => 0
  }
}

pub fn Entry.converted_from(self, currency: Currency) -> Units {
  match self {
    :conversion(conversion) if conversion.sold.currency == currency => conversion.sold.units
    else => 0
  }
}
