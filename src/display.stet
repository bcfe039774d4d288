// A settlement or a forecast as plain text, for trustees to read.
import printf
import time { Date }
import ./agreed { is_replaced }
import ./budgets { Id }
import ./exchange { Outcome }
import ./forecasting { Forecast }
import ./grants { Consent }
import ./money { Cost, Euros, Money, euro }
import ./restatement { Figures }
import ./reviews { Review }
import ./settlement { Settlement }
import ./spending { CostedExpense }
import ./tables { Table, left, right }
import ./tracing { Payment }
import ./verdicts { Reason, Verdict }

// `consents` are all the grant's, since a settlement has only those that moved something.
pub fn summary(settled: Settlement, consents: [Consent]) -> Text {
  sections = [
    printf.replace_control_chars(settled.name) + "\nAmounts are in euros unless marked.\n",
    spent_section(settled),
    transfers_section(settled.consent),
    consents_section(
      marked("Consents", settled.consent.is_provisional),
      consents,
      settled.consent,
      settled.budget_approved,
    ),
    exchange_section(settled),
    reports_section(settled),
    accounts_section(settled),
    funds_section(settled),
  ]

  sections.filter(text => not text.is_empty()).join("\n")
}

fn spent_section(settled: Settlement) -> Text {
  costs = Costs {
    headings: ["Spent"],
    lines: settled.lines.map(line => CostRow {
      cells: [euros(line.spending.cost)],
      is_marked: line.spending.is_provisional,
    }),
    total: CostRow {
      cells: [euros(settled.funds.spent)],
      is_marked: settled.consent.is_provisional,
    },
  }

  title = "Against the budget approved on {settled.budget_approved}"
  verdicts_section(title, settled.consent, costs, Set.of(settled.due_to_rates))
}

// The columns in which a settlement's table of verdicts differs from a forecast's.
data Costs { headings: List<Text>, lines: List<CostRow>, total: CostRow }

// A forecast marks no row as provisional, since it says at the top that all of them are.
data CostRow { cells: List<Text>, is_marked: Bool = false }

fn verdicts_section(title: Str, review: Review, costs: Costs, due_to_rates: Set<Id>) -> Text {
  columns = [left("Line"), right("Approved")]
    + costs.headings.map(heading => right(heading))
    + [right("Gain held back"), right("Over"), right("Limit"), left("Consent")]
  var listing = Table(title, columns)
  moved = moved_by_line(review)
  for at, verdict in review.verdicts {
    listing.add(
      [verdict.line, optional_euros(verdict.approved)] + costs.lines[at].cells + [
        euros(verdict.gain_held_back),
        euros(verdict.overrun),
        optional_euros(verdict.may_receive),
        answer(verdict, moved[verdict.line], due_to_rates.has(verdict.line)),
        mark(costs.lines[at].is_marked),
      ]
    )
  }

  approved = review.verdicts.sum(verdict => verdict.approved else 0)
  listing.add(
    ["Total", euros(approved)] + costs.total.cells + [
      euros(review.verdicts.sum(verdict => verdict.gain_held_back)),
      euros(review.overrun),
      optional_euros(review.may_move),
      "",
      mark(costs.total.is_marked),
    ]
  )
  listing.text()
}

// A line's part in the transfers.
data Moved {
  has_consent: Bool = false,  // whether it's at either end of an agreed one
  gives_agreed: Cost = 0,
  gives_proposed: Cost = 0,
}

fn moved_by_line(review: Review) -> Map<Id, Moved> {
  var moved = Map.of(review.verdicts, verdict => (verdict.line, Moved {}))
  for transfer in review.transfers {
    if transfer.consent is none {
      moved[transfer.from].gives_proposed += transfer.amount
    } else {
      moved[transfer.from].gives_agreed += transfer.amount
      moved[transfer.from].has_consent = true
      moved[transfer.to].has_consent = true
    }
  }

  moved
}

fn answer(verdict: Verdict, moved: Moved, is_due_to_rates: Bool) -> Text {
  if not verdict.needs_consent() {
    return if moved.has_consent { "given" } else { "not needed" }
  }

  reasons = verdict.reasons.map(reason => explain(reason, verdict, moved)).join("; ")
  "NEEDED{if is_due_to_rates { " at the real rates" } else { "" }}: {reasons}"
}

fn explain(reason: Reason, verdict: Verdict, moved: Moved) -> Text {
  match reason {
    :not_in_budget => "not in this budget"
    :receives_too_much => "over its limit"
    :gives_too_much => {
      agreed = moved.gives_agreed
      aside: Text = if agreed > 0 { ", besides the {euros(agreed)} agreed" } else { "" }
      "gives {euros(moved.gives_proposed)}, and may give {optional_euros(verdict.may_give)}{aside}"
    }
    :total_too_high => "the total is over its limit"
  }
}

fn transfers_section(review: Review) -> Text {
  if review.overrun == 0 { return "" }

  var listing = Table(marked("Proposed transfers", review.is_provisional), [
    left("From"),
    left("To"),
    right("Amount"),
    left("Approval"),
  ])
  for transfer in review.transfers {
    approval: Text = match transfer.consent {
      some(id) => "given by {id}"
      none => if transfer.needs_consent { "NEEDED" } else { "not needed" }
    }

    listing.add([transfer.from, transfer.to, euros(transfer.amount), approval])
  }

  var text: Text = if listing.is_empty() { "" } else { listing.text() }
  if review.uncovered > 0 {
    uncovered = marked(euros(review.uncovered), review.is_provisional)
    text += "OVER BUDGET: no line can cover {uncovered}, "
    text += "so the nonprofit pays that unless the donor adds it.\n"
  }

  text
}

// `approved` is the day of the last approved budget.
fn consents_section(title: Str, consents: [Consent], review: Review, approved: Date) -> Text {
  if consents.is_empty() { return "" }

  var moved = Map<Id, Cost>()
  for transfer in review.transfers {
    if transfer.consent is some(id) { moved[id] = transfer.amount }
  }

  var listing = Table(title, [
    left("Consent"),
    left("Date"),
    left("From"),
    left("To"),
    right("Amount"),
    right("Moved"),
  ])
  for given in consents.sorted_by(given => given.date) {
    listing.add([
      given.id,
      "{given.date}",
      given.from,
      given.to,
      euros(given.amount),
      euros(moved.get(given.id) else 0),
      if is_replaced(given, approved) { "replaced" } else { "" },
    ])
  }

  listing.text()
}

fn exchange_section(settled: Settlement) -> Text {
  var listing = Table("Exchange gains and losses", [
    left("Line"),
    right("At budget rates"),
    right("Real cost"),
    right("To return"),
    right("To absorb"),
    right("Unsettled"),
  ])
  for line in settled.lines {
    spent = line.spending
    listing.add(
      [line.line, euros(spent.at_budget_rates), euros(spent.cost)] + outcome_cells(line.exchange)
    )
  }

  back = settled.converted_back
  if back.is_provisional or back.to_return > 0 or back.to_absorb > 0 {
    listing.add(["Changed back", "", ""] + outcome_cells(back))
  }

  at_budget_rates = settled.lines.sum(line => line.spending.at_budget_rates)
  listing.add(
    ["Total", euros(at_budget_rates), euros(settled.funds.spent)] + outcome_cells(settled.exchange)
  )
  listing.text()
}

fn outcome_cells(outcome: Outcome) -> List<Text> {
  [
    euros(outcome.to_return),
    euros(outcome.to_absorb),
    euros(outcome.unsettled),
    mark(outcome.is_provisional),
  ]
}

fn reports_section(settled: Settlement) -> Text {
  if settled.restatement.reports.is_empty() { return "" }
  var listing = Table("Restated reports", [
    left("Report"),
    left("Through"),
    left("Line"),
    right("Reported"),
    right("Restated"),
    right("Adjustment"),
  ])
  for report in settled.restatement.reports {
    for line, figures in report.lines {
      listing.add([report.id, "{report.through}", line] + figure_cells(figures, report.is_assumed))
    }

    listing.add(
      [report.id, "{report.through}", "Total"] + figure_cells(report.total, report.is_assumed)
    )
  }

  rest = settled.restatement.unreported
  listing.add(["Not yet reported", "", "", "", euros(rest.cost), "", mark(rest.is_provisional)])
  listing.text()
}

fn figure_cells(figures: Figures, is_assumed: Bool) -> List<Text> {
  spent = figures.spending
  [
    euros(figures.reported),
    euros(spent.cost),
    euros(figures.adjustment),
    mark(spent.is_provisional),
    if is_assumed { "assumed" } else { "" },
  ]
}

fn accounts_section(settled: Settlement) -> Text {
  var listing = Table("Each currency, in its own units", [
    left("Currency"),
    right("Received"),
    right("Spent"),
    right("Converted"),
    right("Balance"),
  ])
  for account in settled.accounts {
    amounts = [account.received, account.spent, account.converted, account.balance]
    note: Text = if account.balance.units < 0 { "advanced by the nonprofit" } else { "" }
    listing.add(
      [Text(account.balance.currency)]
        + amounts.map(amount => amount.number().with_commas())
        + [note]
    )
  }

  listing.text()
}

fn funds_section(settled: Settlement) -> Text {
  funds = settled.funds
  rows: List<List<Text>> = [
    ["  Installments", euros(funds.installments)],
    ["+ Advanced in other currencies", euros(funds.advanced)],
    ["+ Gained by changing back", euros(funds.gain_converting_back)],
    ["- Spent", euros(funds.spent)],
    ["- Held in other currencies, at cost", euros(funds.held_abroad)],
    ["= Held in euros", euros(funds.held_in_euros)],
  ]

  tables.labeled_amounts(marked("Where the euros are", funds.is_provisional), rows)
}

pub fn expenses(costed: [CostedExpense]) -> Text {
  var listing = Table("Expenses, with their costs in euros", [
    left("Expense"),
    left("Date"),
    left("Line"),
    right("Amount"),
    right("At budget rates"),
    right("Real cost"),
    right("Gain"),
  ])
  for expense in costed {
    listing.add([
      expense.id,
      "{expense.date}",
      expense.line,
      with_currency(expense.amount),
      euros(expense.at_budget_rates),
      euros(expense.cost),
      euros(expense.difference().gain),
      mark(expense.is_provisional),
    ])
  }

  listing.text()
}

pub fn trail(payments: [Payment]) -> Text { payments.map(payment_section).join("\n") }

fn payment_section(payment: Payment) -> Text {
  paid = with_currency(payment.paid)
  action = if payment.bought is some(bought) {
    "changed {paid} into {with_currency(bought)}"
  } else {
    "spent {paid}"
  }

  var listing = Table("{printf.replace_control_chars(payment.id)} {action} on {payment.date}", [
    left("Funded by"),
    left("Date"),
    right("Amount"),
    right("Euros"),
  ])
  for source in payment.sources {
    note: Text = match source.rate {
      some(:conversion(id)) => "repaid an advance, by {id}'s rate"
      some(:budgeted) => "repaid an advance, at the budgeted rate"
      none => if source.date > payment.date { "repaid an advance" } else { "" }
    }

    listing.add([
      source.id,
      "{source.date}",
      with_currency(source.amount),
      euros(source.cost),
      note,
    ])
  }

  if payment.advance is some(advance) {
    note: Text = if advance.amount.currency == euro { "" } else { "at the budgeted rate" }
    listing.add(["An advance", "", with_currency(advance.amount), euros(advance.cost), note])
  }

  listing.add(["Total", "", paid, euros(payment.cost), mark(payment.is_provisional)])
  listing.text()
}

// `today` is the review in the settlement of the same grant, and `consents` are all that grant's.
pub fn forecast(ahead: Forecast, today: Review, consents: [Consent]) -> Text {
  sections = [
    printf.replace_control_chars(ahead.name)
      + "\nA forecast: all figures are estimates. Amounts are in euros unless marked.\n",
    expected_section(ahead),
    asks_section(ahead, today),
    transfers_section(ahead.consent),
    consents_section("Consents", consents, ahead.consent, ahead.budget_approved),
    plans_section(ahead),
    conversions_section(ahead),
    "Euros left afterward: {euros(ahead.euros_left)}\n",
  ]

  sections.filter(text => not text.is_empty()).join("\n")
}

fn expected_section(ahead: Forecast) -> Text {
  costs = Costs {
    headings: ["Cost so far", "Planned", "Gain or loss"],
    lines: ahead.lines.map(line => CostRow {
      cells: [euros(line.cost_so_far), euros(line.planned_cost), euros(line.expected_gain)],
    }),
    // Gains and losses have no total, since one line's loss doesn't offset another's gain.
    total: CostRow {
      cells: [
        euros(ahead.lines.sum(line => line.cost_so_far)),
        euros(ahead.lines.sum(line => line.planned_cost)),
        "",
      ],
    },
  }

  title = "Expected against the budget approved on {ahead.budget_approved}"
  verdicts_section(title, ahead.consent, costs, due_to_rates: Set())
}

fn asks_section(ahead: Forecast, today: Review) -> Text {
  var listing = Table("When to ask the donor", [left("Line"), left("Ask")])
  for at, line in ahead.lines {
    when: Text = match (line.ask else continue) {
      :now => "now"
      :before(deadline) => "before {deadline.plan}, due {deadline.date}"
    }

    aside = if ahead.consent.verdicts[at].needs_consent() {
      ""
    } else if today.verdicts[at].needs_consent() {
      ", since today's settlement flags it"
    } else {
      ", though not flagged in the end"
    }

    listing.add([line.line, when + aside])
  }

  if listing.is_empty() { "" } else { listing.text() }
}

fn plans_section(ahead: Forecast) -> Text {
  if ahead.plans.is_empty() { return "No plan is open.\n" }
  var listing =
    Table("Open plans", [left("Plan"), left("Due"), left("Line"), right("Open"), right("Cost")])
  for plan in ahead.plans {
    listing.add([plan.id, "{plan.date}", plan.line, with_currency(plan.open), euros(plan.cost)])
  }

  listing.text()
}

fn conversions_section(ahead: Forecast) -> Text {
  if ahead.conversions.is_empty() { return "There's no conversion to make.\n" }
  var listing = Table("Conversions to make", [right("Sell"), right("Buy"), left("Rate from")])
  for conversion in ahead.conversions {
    source: Text = match conversion.rate {
      :quote => "the quote"
      :conversion(id) => "conversion {id}"
      :budgeted => "the budget"
    }

    listing.add([with_currency(conversion.sold), with_currency(conversion.bought), source])
  }

  listing.text()
}

fn with_currency(amount: Money) -> Text { "{amount.currency} {amount.number().with_commas()}" }
fn euros(amount: Euros) -> Text { amount.text().with_commas() }

fn optional_euros(amount: Cost?) -> Text {
  if amount is some(known) { euros(known) } else { "none" }
}

fn marked(text: Str, is_provisional: Bool) -> Text {
  if is_provisional { "{text} (provisional)" } else { text }
}

fn mark(is_provisional: Bool) -> Text {
  if is_provisional { "provisional" } else { "" }
}
