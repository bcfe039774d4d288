// The lemmas that lead from the claims of `settle`'s steps to its own.
part of rules

pub proof fn entries_have_the_records(accounts: [Account], grant: Grant) {
  require ledger.account_for(accounts, journal.recorded(grant))
  claim every account in accounts { has_totals_of(account, grant) } by {
    totals_by_kind(grant, account.balance.currency)
  }
}

proof fn totals_by_kind(grant: Grant, currency: Currency) {
  spec entries = journal.recorded(grant)

  claim entries.sum(entry => entry.received_in(currency))
      == (if currency == euro { grant.installments.sum(paid => paid.amount.units) } else { 0 })
        + grant.conversions.sum(change => units_in(change.bought, currency)) by {
    journal.sum_by_kind(grant, entry => entry.received_in(currency))
    prove grant.expenses.sum(expense => Entry.expense(expense).received_in(currency)) == 0
    prove grant.conversions.sum(change => Entry.conversion(change).received_in(currency))
      == grant.conversions.sum(change => units_in(change.bought, currency))
    prove grant.installments.sum(paid => Entry.installment(paid).received_in(currency))
      == if currency == euro { grant.installments.sum(paid => paid.amount.units) } else { 0 }
  }

  claim entries.sum(entry => entry.converted_from(currency))
      == grant.conversions.sum(change => units_in(change.sold, currency)) by {
    journal.sum_by_kind(grant, entry => entry.converted_from(currency))
    prove grant.expenses.sum(expense => Entry.expense(expense).converted_from(currency)) == 0
    prove grant.installments.sum(paid => Entry.installment(paid).converted_from(currency)) == 0
  }

  claim entries.sum(entry => entry.spent_in(currency))
      == grant.expenses.sum(expense => units_in(expense.amount, currency)) by {
    journal.sum_by_kind(grant, entry => entry.spent_in(currency))
    prove grant.conversions.sum(change => Entry.conversion(change).spent_in(currency)) == 0
    prove grant.installments.sum(paid => Entry.installment(paid).spent_in(currency)) == 0
  }
}

pub proof fn review_follows_budget(
  shown: Review,
  positions: [Position],
  lines: [SettledLine],
  budget: Budget,
) {
  require verdicts.are_on(shown.verdicts, positions), line_totals.stand_at(lines, positions)
  require every line in budget.lines { lines.map(settled => settled.line).has(line.id) }
  require every position in positions {
    position.approved == budget.lines.first_where(line => line.id == position.line)?.amount
  }

  claim have_verdicts(lines, shown) and follow(shown.verdicts, budget)
}

// What a review says of its positions holds of the lines that they came from.
pub proof fn review_is_of_lines(shown: Review, positions: [Position], lines: [SettledLine]) {
  require verdicts.are_on(shown.verdicts, positions), line_totals.stand_at(lines, positions)
  require reviews.covers_overruns(shown, positions)
  require reviews.carry_out(shown.transfers, shown.verdicts)
  claim shows_overruns(shown, lines) and promises_no_euro_twice(shown, lines)
  claim shows_amount_over_budget(shown, lines)

  prove positions.map(used_cents) == lines.map(committed_cents)
  prove positions.map(position => approved_cents(position.approved))
    == shown.verdicts.map(verdict => approved_cents(verdict.approved))
}

pub proof fn used_up_shows(
  consents: [Consent],
  positions: [Position],
  lines: [SettledLine],
  shown: Review,
) {
  require verdicts.are_on(shown.verdicts, positions), line_totals.stand_at(lines, positions)
  claim every given in consents {
    if (any position in positions { agreed.is_used_up(given, position, shown.transfers) }) {
      is_of_no_more_use(given, lines, shown)
    }
  }
}
