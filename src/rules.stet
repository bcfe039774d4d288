// The terms in which `settle` makes its claims. None of this is built into the program.
part proofs/rules

import time { Date }
import ./agreed
import ./budgets { Budget }
import ./costing { Value }
import ./grants { Consent, Grant }
import ./journal { Entry }
import ./ledger { Account, Ledger }
import ./line_totals { SettledLine, committed_cents }
import ./money { Currency, Money, euro }
import ./positions { Position, approved_cents, used_cents }
import ./purchases
import ./reviews { Review }
import ./spending { CostedExpense, is_valued }
import ./transfers { agreed_from, agreed_to, brought_to, taken_from }
import ./verdicts { Verdict }

pub spec fn units_in(amount: Money, currency: Currency) -> Int {
  if amount.currency == currency { amount.units } else { 0 }
}

// Whether an account's totals are those of the grant's own records, without going through entries.
pub spec fn has_totals_of(account: Account, grant: Grant) -> Bool {
  currency = account.balance.currency
  paid_in = if currency == euro { grant.installments.sum(paid => paid.amount.units) } else { 0 }
  account.received.units
      == paid_in + grant.conversions.sum(change => units_in(change.bought, currency))
    and account.converted.units == grant.conversions.sum(change => units_in(change.sold, currency))
    and account.spent.units == grant.expenses.sum(expense => units_in(expense.amount, currency))
}

// Whether these books match the grant's records oldest first, these values follow that matching
// back to euros, and the expenses have those values.
pub spec fn is_traced(
  expenses: [CostedExpense],
  grant: Grant,
  books: Ledger,
  values: [Value],
) -> Bool {
  opaque
  journal.is_journal_of(books.entries, grant)
    and ledger.is_sound(books)
    and purchases.are_nearest(books.circles.rates, books.entries)
    and costing.are_values_of(values, books, grant.budgets)
    and every expense in expenses { is_valued(expense, books.entries, values, grant.budgets) }
}

pub spec fn have_verdicts(lines: [SettledLine], shown: Review) -> Bool {
  shown.verdicts.map(verdict => verdict.line) == lines.map(settled => settled.line)
}

// Whether the verdicts go by the last approved budget, and this is the day of its approval.
pub spec fn follows_last_budget(shown: Review, approved: Date, versions: [Budget]) -> Bool {
  any at, budget in versions {
    budgets.is_last_approved(versions, at)
      and budget.approved == approved
      and follow(shown.verdicts, budget)
  }
}

// Whether each of the budget's lines has a verdict, and each verdict has the amount that this
// budget gives its line, or none if it doesn't have the line.
pub spec fn follow(verdicts: [Verdict], budget: Budget) -> Bool {
  (every line in budget.lines {
    any verdict in verdicts { verdict.line == line.id }
  })
    and every verdict in verdicts {
      verdict.approved == budget.lines.first_where(line => line.id == verdict.line)?.amount
    }
}

// What a line has unused of its approved amount. It's negative if the line is over.
spec fn room_cents(verdict: Verdict, line: SettledLine) -> Int {
  approved_cents(verdict.approved) - committed_cents(line)
}

// Whether each verdict shows its line's gain held back, and an overrun that counts it.
pub spec fn shows_overruns(shown: Review, lines: [SettledLine]) -> Bool {
  shown.verdicts.size == lines.size and every at, verdict in shown.verdicts {
    lines[at].spending.cost.units + verdict.gain_held_back.units == committed_cents(lines[at])
      and verdict.overrun.units == max(-room_cents(verdict, lines[at]), 0)
  }
}

// Whether all that a line has committed or gives comes out of its approved amount, or is shown as
// its overrun, and a line that gives has no overrun. No transfer takes money that's spent or held
// back, or brings a line more than it's over.
pub spec fn promises_no_euro_twice(shown: Review, lines: [SettledLine]) -> Bool {
  shown.verdicts.size == lines.size and every at, verdict in shown.verdicts {
    room = room_cents(verdict, lines[at])
    verdict.gives.units <= room + verdict.overrun.units
      and (verdict.gives == 0 or verdict.overrun == 0)
      and taken_from(shown.transfers, verdict.line) <= max(room, 0)
      and brought_to(shown.transfers, verdict.line) <= max(-room, 0)
  }
}

// Whether the amount over budget is exactly what's committed beyond the approved budget, and the
// transfers cover all the rest of the overruns.
pub spec fn shows_amount_over_budget(shown: Review, lines: [SettledLine]) -> Bool {
  budget = shown.verdicts.sum(verdict => approved_cents(verdict.approved))
  shown.uncovered.units == max(lines.sum(committed_cents) - budget, 0)
    and shown.transfers.sum(move => move.amount.units) + shown.uncovered.units
      == shown.verdicts.sum(verdict => verdict.overrun.units)
}

// Whether a consent excuses at most its amount, once, and only between its own lines. One that the
// budget approved on this day replaced excuses nothing.
pub spec fn stays_within(shown: Review, consents: [Consent], approved: Date) -> Bool {
  agreed.come_first_and_once(shown.transfers) and every move in shown.transfers {
    move.consent is none
      or any given in consents { given.date > approved and agreed.is_allowed_by(move, given) }
  }
}

// Whether each consent after that day is used in full, unless it's of no more use.
pub spec fn uses_in_full(
  shown: Review,
  consents: [Consent],
  approved: Date,
  lines: [SettledLine],
) -> Bool {
  every given in consents {
    if given.date > approved and agreed.is_left_over(given, shown.transfers) {
      is_of_no_more_use(given, lines, shown)
    }
  }
}

// Whether agreed transfers cover all that a consent's `to` line is over, or take all that its
// `from` line has unused.
pub spec fn is_of_no_more_use(given: Consent, lines: [SettledLine], shown: Review) -> Bool {
  shown.verdicts.size == lines.size and any at, verdict in shown.verdicts {
    room = room_cents(verdict, lines[at])
    (verdict.line == given.to and agreed_to(shown.transfers, verdict.line) == max(-room, 0))
      or (verdict.line == given.from and agreed_from(shown.transfers, verdict.line) == max(room, 0))
  }
}
