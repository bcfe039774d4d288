// Settles a grant at the rates that were really obtained.
import json { Json }
import time { Date }
import ./agreed
import ./budgets { Budget, Id }
import ./changing_back
import ./costing { Value }
import ./exchange { Outcome }
import ./funds { Funds }
import ./grants { Consent, Grant }
import ./journal
import ./ledger { Account, Ledger }
import ./limits { Limits }
import ./line_totals { SettledLine, positions_of, settled_lines }
import ./problems { Problem }
import ./proposed
import ./restatement { Restatement }
import ./reviews { Review }
import ./rules
import ./spending { CostedExpense, costed_expenses, record_behind, record_of }
import ./tracing { Payment }

pub data Settlement {
  name: Text,
  accounts: List<Account>,
  funds: Funds,
  expenses: List<CostedExpense>,  // oldest first
  lines: List<SettledLine>,
  converted_back: Outcome,  // on money that was changed back into euros, or to repay its advance
  exchange: Outcome,        // the lines' outcomes and that one, added up
  budget_approved: Date,    // the budget that the limits were tested against
  consent: Review,          // its verdicts are in the order of `lines`
  due_to_rates: List<Id>,   // the lines that need consent, and wouldn't have at budgeted rates
  restatement: Restatement,
  payments: Map<Id, Payment>,  // how each expense and conversion was funded
}

pub Settlement is Json

// Fails with a Problem if the grant's records can't be settled.
pub fn settle(grant: Grant) -> Settlement {
  // In each of the grant's currencies, receipts equal spending, onward conversions and balance.
  claim if succeeds { ledger.account_for(result.accounts, journal.recorded(grant)) }
  claim if succeeds {
    every account in result.accounts { rules.has_totals_of(account, grant) }
  }

  // No money is changed from or into a currency that the budgets don't know, where a misspelling
  // would part it from what it paid for.
  claim if succeeds {
    grants.are_in_known_currencies(grant.conversions, grant.budgets)
  }

  // Every conversion and quote has a rate that a forecast can use.
  claim if succeeds { grants.has_usable_rates(grant) }

  // Rounding never makes or loses a cent: the euros that came in are spent or still held.
  claim if succeeds { funds.is_balanced(result.funds) }
  claim if succeeds {
    result.funds.installments == grant.installments.sum(installment => installment.amount)
      and result.funds.spent.units == result.expenses.sum(expense => expense.cost.units)
  }

  // No expense is dropped, repeated or changed, and each counts toward its own line.
  claim if succeeds {
    is_permutation(result.expenses.map(record_behind), grant.expenses.map(record_of))
  }

  claim if succeeds { line_totals.add_up(result.lines, result.expenses) }

  // One line's gain is returned in full, even if another line has a loss.
  claim if succeeds {
    exchange.is_sum_of(
      result.exchange,
      result.lines.map(line => line.exchange) + [result.converted_back],
    )
  }

  // An expense's cost, and whether it's provisional, come from the conversions behind it. So does
  // the gain or loss on changing money back.
  claim if succeeds {
    any matched: Ledger {
      any valued: List<Value> {
        rules.is_traced(result.expenses, grant, matched, valued)
          and changing_back.is_outcome(result.converted_back, matched, grant.budgets, valued)
          and result.funds.is_provisional == valued.any(value => value.is_provisional)
      }
    }
  }

  // No total that counts a provisional expense is given as final.
  claim if succeeds {
    has_estimate = result.expenses.any(expense => expense.is_provisional)
    result.consent.is_provisional == has_estimate
      and result.exchange.is_provisional == (has_estimate or result.converted_back.is_provisional)
      and if result.exchange.is_provisional { result.funds.is_provisional }
  }

  // Each expense is in exactly one report's period, or not yet reported. No report without
  // `lines` passes for one that gave its figures.
  claim if succeeds {
    restatement.restates(result.restatement, grant.reports, result.expenses)
  }

  // Each line has a verdict, whose approved amount is from the last approved budget.
  claim if succeeds { rules.have_verdicts(result.lines, result.consent) }
  claim if succeeds {
    rules.follows_last_budget(result.consent, result.budget_approved, grant.budgets)
  }

  // A line needs consent exactly when the grant's limits say so, of what isn't agreed.
  claim if succeeds { reviews.is_flagged_rightly(result.consent, grant.limits) }

  // No euro is promised twice, and the transfers cover all but the amount over budget.
  claim if succeeds { rules.shows_overruns(result.consent, result.lines) }
  claim if succeeds { rules.promises_no_euro_twice(result.consent, result.lines) }
  claim if succeeds { rules.shows_amount_over_budget(result.consent, result.lines) }

  // A transfer needs approval exactly when it isn't agreed and the line at either end needs
  // consent.
  claim if succeeds {
    every move in result.consent.transfers { proposed.is_between(move, result.consent.verdicts) }
  }

  // A consent excuses no more than it says, and no less while it's of use.
  claim if succeeds {
    rules.stays_within(result.consent, grant.consents, result.budget_approved)
      and rules.uses_in_full(result.consent, grant.consents, result.budget_approved, result.lines)
  }

  // Match each payment with the money that funded it, and follow that back to euros.
  grant.check()
  books = Ledger.of(journal.entries(grant))
  grant.check_room_for(costing.borrowed_total(books, grant.budgets))
  values = costing.values(books, grant.budgets)
  expenses = costed_expenses(grant, books, values)

  // Total each line, and test the limits against the last approved budget.
  lines = settled_lines(grant.line_ids(), expenses)
  budget = grant.budgets[budgets.last_approved(grant.budgets) else fail Problem.no_approved_budget]
  budget_approved = budget.approved else panic("the last approved budget has a date")
  consents = agreed.in_force(grant.consents, budget_approved)
  standing = positions_of(budget, lines)
  review = Review.of(standing, grant.limits, consents)
  converted_back = changing_back.outcome(books, grant.budgets, values)

  proof {
    ledger.accounts_ignore_order(books.accounts, books.entries, journal.recorded(grant))
    rules.entries_have_the_records(books.accounts, grant)
    permutation_map(journal.expenses_in(books.entries), grant.expenses, record_of)
    prove rules.is_traced(expenses, grant, books, values)
    rules.review_follows_budget(review, standing, lines, budget)
    rules.review_is_of_lines(review, standing, lines)
    rules.used_up_shows(consents, standing, lines, review)
    line_totals.lines_show_estimates(lines, expenses)
    changing_back.shows_in_values(converted_back, books, grant.budgets, values)
    prove if expenses.any(expense => expense.is_provisional) {
      values.any(value => value.is_provisional)
    }
  }

  Settlement {
    name: grant.name,
    accounts: books.accounts,
    funds: Funds.of(grant, books, values),
    expenses,
    lines,
    converted_back,
    exchange: exchange.total(lines.map(line => line.exchange) + [converted_back]),
    budget_approved,
    consent: review,
    due_to_rates: due_to_rates(review, budget, lines, grant.limits, consents),
    restatement: restatement.restate(grant.reports, expenses, grant.line_ids()),
    payments: tracing.payments(books, values, grant.budgets),
  }
}

// An expense or a conversion, and then each conversion behind it. It's none if there's no such id.
pub fn Settlement.trace(self, id: Str) -> List<Payment>? { tracing.follow(@payments, id) }

// Tests the limits again as if the budgeted rates had been obtained, to see what the real ones
// changed.
fn due_to_rates(
  review: Review,
  budget: Budget,
  lines: [SettledLine],
  limits: Limits,
  consents: [Consent],
) -> List<Id> {
  proved require lines.all_distinct(settled => settled.line)

  var as_budgeted = positions_of(budget, lines)
  for at, edit position in as_budgeted {
    position.spent = lines[at].spending.at_budget_rates
    position.gain_held_back = 0
  }

  var changed = List<Id>()
  for at, before in Review.of(as_budgeted, limits, consents).verdicts {
    if review.verdicts[at].needs_consent() and not before.needs_consent() {
      changed.push(before.line)
    }
  }

  changed
}
