// A settlement or a forecast as plain text, for trustees to read.
import printf
import time { Date }
import unicode { Align }
import ./agreed { is_replaced }
import ./budgets { Id }
import ./exchange { Outcome }
import ./forecasting { Forecast }
import ./grants { Consent }
import ./money { Cost, Euros, Money, euro }
import ./restatement { Figures }
import ./reviews { Review }
import ./settlement { Settlement }
import ./spending { CostedExpense }
import ./tracing { Payment }
import ./verdicts { Reason, Verdict }

// `consents` are all the grant's, since a settlement has only those that moved something.
pub fn summary(settled: Settlement, consents: [Consent]) -> Text {
  sections = [
    printf.replace_control_chars(settled.name) + "\nAmounts are in euros unless marked.\n",
    verdicts_section(settled),
    transfers_section(settled.consent),
    consents_section(
      marked("Consents", settled.consent.is_provisional),
      consents,
      settled.consent,
      settled.budget_approved,
    ),
    exchange_section(settled),
    reports_section(settled),
    accounts_section(settled),
    funds_section(settled),
  ]

  sections.filter(text => not text.is_empty()).join("\n")
}

fn verdicts_section(settled: Settlement) -> Text {
  var rows: List<List<Text>> = [
    ["Line", "Approved", "Spent", "Gain held back", "Over", "Limit", "Consent"],
  ]
  due_to_rates = Set.of(settled.due_to_rates)
  agreed = agreed_gifts(settled.consent)
  for at, verdict in settled.consent.verdicts {
    spent = settled.lines[at].spending
    rows.push([
      verdict.line,
      optional_euros(verdict.approved),
      euros(spent.cost),
      euros(verdict.gain_held_back),
      euros(verdict.overrun),
      optional_euros(verdict.may_receive),
      answer(verdict, agreed.get(verdict.line), due_to_rates.has(verdict.line)),
      mark(spent.is_provisional),
    ])
  }

  review = settled.consent
  rows.push([
    "Total",
    euros(review.verdicts.sum(verdict => verdict.approved else 0)),
    euros(settled.funds.spent),
    euros(review.verdicts.sum(verdict => verdict.gain_held_back)),
    euros(review.overrun),
    optional_euros(review.may_move),
    "",
    mark(review.is_provisional),
  ])
  section("Against the budget approved on {settled.budget_approved}", rows, 1, 5)
}

// Each line that's at either end of an agreed transfer, with what it gives by them.
fn agreed_gifts(review: Review) -> Map<Id, Cost> {
  var gifts = Map<Id, Cost>()
  for transfer in review.transfers {
    if transfer.consent is none { continue }
    gifts.get_or_insert(transfer.from, 0) += transfer.amount
    if not gifts.has(transfer.to) { gifts[transfer.to] = 0 }
  }

  gifts
}

fn answer(verdict: Verdict, agreed_gift: Cost?, is_due_to_rates: Bool) -> Text {
  if not verdict.needs_consent() {
    return if agreed_gift is none { "not needed" } else { "given" }
  }

  reasons = verdict.reasons.map(reason => explain(reason, verdict, agreed_gift else 0)).join("; ")
  "NEEDED{if is_due_to_rates { " at the real rates" } else { "" }}: {reasons}"
}

fn explain(reason: Reason, verdict: Verdict, agreed_gift: Cost) -> Text {
  match reason {
    :not_in_budget => "not in this budget"
    :receives_too_much => "over its limit"
    :gives_too_much => {
      proposed = euros(verdict.gives - agreed_gift)
      aside: Text = if agreed_gift > 0 { ", besides the {euros(agreed_gift)} agreed" } else { "" }
      "gives {proposed}, and may give {optional_euros(verdict.may_give)}{aside}"
    }
    :total_too_high => "the total is over its limit"
  }
}

fn transfers_section(review: Review) -> Text {
  if review.overrun == 0 { return "" }

  var rows: List<List<Text>> = [["From", "To", "Amount", "Approval"]]
  for transfer in review.transfers {
    approval: Text = match transfer.consent {
      some(id) => "given by {id}"
      none => if transfer.needs_consent { "NEEDED" } else { "not needed" }
    }

    rows.push([transfer.from, transfer.to, euros(transfer.amount), approval])
  }

  var text = if review.transfers.is_empty() {
    Text("")
  } else {
    section(marked("Proposed transfers", review.is_provisional), rows, 2, 1)
  }

  if review.uncovered > 0 {
    uncovered = marked(euros(review.uncovered), review.is_provisional)
    text += "OVER BUDGET: no line can cover {uncovered}, "
    text += "so the nonprofit pays that unless the donor adds it.\n"
  }

  text
}

// `approved` is the day of the last approved budget.
fn consents_section(title: Str, consents: [Consent], review: Review, approved: Date) -> Text {
  if consents.is_empty() { return "" }

  var moved = Map<Id, Cost>()
  for transfer in review.transfers {
    if transfer.consent is some(id) { moved[id] = transfer.amount }
  }

  var rows: List<List<Text>> = [["Consent", "Date", "From", "To", "Amount", "Moved"]]
  for given in consents.sorted_by(given => given.date) {
    rows.push([
      given.id,
      "{given.date}",
      given.from,
      given.to,
      euros(given.amount),
      euros(moved.get(given.id) else 0),
      if is_replaced(given, approved) { "replaced" } else { "" },
    ])
  }

  section(title, rows, 4, 2)
}

fn exchange_section(settled: Settlement) -> Text {
  var rows: List<List<Text>> = [
    ["Line", "At budget rates", "Real cost", "To return", "To absorb", "Unsettled"],
  ]
  for line in settled.lines {
    spent = line.spending
    rows.push(
      [line.line, euros(spent.at_budget_rates), euros(spent.cost)] + outcome_cells(line.exchange)
    )
  }

  back = settled.converted_back
  if back.is_provisional or back.to_return > 0 or back.to_absorb > 0 {
    rows.push(["Changed back", "", ""] + outcome_cells(back))
  }

  at_budget_rates = settled.lines.sum(line => line.spending.at_budget_rates)
  rows.push(
    ["Total", euros(at_budget_rates), euros(settled.funds.spent)] + outcome_cells(settled.exchange)
  )
  section("Exchange gains and losses", rows, 1, 5)
}

fn outcome_cells(outcome: Outcome) -> List<Text> {
  [
    euros(outcome.to_return),
    euros(outcome.to_absorb),
    euros(outcome.unsettled),
    mark(outcome.is_provisional),
  ]
}

fn reports_section(settled: Settlement) -> Text {
  if settled.restatement.reports.is_empty() { return "" }
  var rows: List<List<Text>> = [["Report", "Through", "Line", "Reported", "Restated", "Adjustment"]]
  for report in settled.restatement.reports {
    for line, figures in report.lines {
      rows.push([report.id, "{report.through}", line] + figure_cells(figures, report.is_assumed))
    }

    rows.push(
      [report.id, "{report.through}", "Total"] + figure_cells(report.total, report.is_assumed)
    )
  }

  rest = settled.restatement.unreported
  rows.push(["Not yet reported", "", "", "", euros(rest.cost), "", mark(rest.is_provisional)])
  section("Restated reports", rows, 3, 3)
}

fn figure_cells(figures: Figures, is_assumed: Bool) -> List<Text> {
  spent = figures.spending
  [
    euros(figures.reported),
    euros(spent.cost),
    euros(figures.adjustment),
    mark(spent.is_provisional),
    if is_assumed { "assumed" } else { "" },
  ]
}

fn accounts_section(settled: Settlement) -> Text {
  var rows: List<List<Text>> = [["Currency", "Received", "Spent", "Converted", "Balance"]]
  for account in settled.accounts {
    amounts = [account.received, account.spent, account.converted, account.balance]
    note: Text = if account.balance.units < 0 { "advanced by the nonprofit" } else { "" }
    rows.push(
      [Text(account.balance.currency)]
        + amounts.map(amount => amount.number().with_commas())
        + [note]
    )
  }

  section("Each currency, in its own units", rows, 1, 4)
}

fn funds_section(settled: Settlement) -> Text {
  funds = settled.funds
  rows: List<List<Text>> = [
    ["  Installments", euros(funds.installments)],
    ["+ Advanced in other currencies", euros(funds.advanced)],
    ["+ Gained by changing back", euros(funds.gain_converting_back)],
    ["- Spent", euros(funds.spent)],
    ["- Held in other currencies, at cost", euros(funds.held_abroad)],
    ["= Held in euros", euros(funds.held_in_euros)],
  ]

  section(marked("Where the euros are", funds.is_provisional), rows, 1, 1)
}

pub fn expenses(costed: [CostedExpense]) -> Text {
  var rows: List<List<Text>> = [
    ["Expense", "Date", "Line", "Amount", "At budget rates", "Real cost", "Gain"],
  ]
  for expense in costed {
    rows.push([
      expense.id,
      "{expense.date}",
      expense.line,
      with_currency(expense.amount),
      euros(expense.at_budget_rates),
      euros(expense.cost),
      euros(expense.difference().gain),
      mark(expense.is_provisional),
    ])
  }

  section("Expenses, with their costs in euros", rows, 3, 4)
}

pub fn trail(payments: [Payment]) -> Text { payments.map(payment_section).join("\n") }

fn payment_section(payment: Payment) -> Text {
  var rows: List<List<Text>> = [["Funded by", "Date", "Amount", "Euros"]]
  for source in payment.sources {
    note: Text = match source.rate {
      some(:conversion(id)) => "repaid an advance, by {id}'s rate"
      some(:budgeted) => "repaid an advance, at the budgeted rate"
      none => if source.date > payment.date { "repaid an advance" } else { "" }
    }

    rows.push([source.id, "{source.date}", with_currency(source.amount), euros(source.cost), note])
  }

  if payment.advance is some(advance) {
    note: Text = if advance.amount.currency == euro { "" } else { "at the budgeted rate" }
    rows.push(["An advance", "", with_currency(advance.amount), euros(advance.cost), note])
  }

  paid = with_currency(payment.paid)
  rows.push(["Total", "", paid, euros(payment.cost), mark(payment.is_provisional)])
  action = if payment.bought is some(bought) {
    "changed {paid} into {with_currency(bought)}"
  } else {
    "spent {paid}"
  }

  section("{printf.replace_control_chars(payment.id)} {action} on {payment.date}", rows, 2, 2)
}

// `today` is the review in the settlement of the same grant, and `consents` are all that grant's.
pub fn forecast(ahead: Forecast, today: Review, consents: [Consent]) -> Text {
  sections = [
    printf.replace_control_chars(ahead.name)
      + "\nA forecast: all figures are estimates. Amounts are in euros unless marked.\n",
    expected_section(ahead),
    asks_section(ahead, today),
    transfers_section(ahead.consent),
    consents_section("Consents", consents, ahead.consent, ahead.budget_approved),
    plans_section(ahead),
    conversions_section(ahead),
    "Euros left afterward: {euros(ahead.euros_left)}\n",
  ]

  sections.filter(text => not text.is_empty()).join("\n")
}

fn expected_section(ahead: Forecast) -> Text {
  var rows: List<List<Text>> = [
    [
      "Line", "Approved", "Cost so far", "Planned", "Gain or loss", "Gain held back", "Over",
      "Limit",
      "Consent",
    ],
  ]
  review = ahead.consent
  agreed = agreed_gifts(review)
  for at, line in ahead.lines {
    verdict = review.verdicts[at]
    rows.push([
      line.line,
      optional_euros(verdict.approved),
      euros(line.cost_so_far),
      euros(line.planned_cost),
      euros(line.expected_gain),
      euros(verdict.gain_held_back),
      euros(verdict.overrun),
      optional_euros(verdict.may_receive),
      answer(verdict, agreed.get(line.line), false),
    ])
  }

  // Gains and losses have no total, since one line's loss doesn't offset another's gain.
  rows.push([
    "Total",
    euros(review.verdicts.sum(verdict => verdict.approved else 0)),
    euros(ahead.lines.sum(line => line.cost_so_far)),
    euros(ahead.lines.sum(line => line.planned_cost)),
    "",
    euros(review.verdicts.sum(verdict => verdict.gain_held_back)),
    euros(review.overrun),
    optional_euros(review.may_move),
  ])
  section("Expected against the budget approved on {ahead.budget_approved}", rows, 1, 7)
}

fn asks_section(ahead: Forecast, today: Review) -> Text {
  var rows: List<List<Text>> = [["Line", "Ask"]]
  for at, line in ahead.lines {
    when: Text = match (line.ask else continue) {
      :now => "now"
      :before(deadline) => "before {deadline.plan}, due {deadline.date}"
    }

    aside = if ahead.consent.verdicts[at].needs_consent() {
      ""
    } else if today.verdicts[at].needs_consent() {
      ", since today's settlement flags it"
    } else {
      ", though not flagged in the end"
    }

    rows.push([line.line, when + aside])
  }

  if rows.size == 1 { "" } else { section("When to ask the donor", rows, 2, 0) }
}

fn plans_section(ahead: Forecast) -> Text {
  if ahead.plans.is_empty() { return "No plan is open.\n" }
  var rows: List<List<Text>> = [["Plan", "Due", "Line", "Open", "Cost"]]
  for plan in ahead.plans {
    rows.push([plan.id, "{plan.date}", plan.line, with_currency(plan.open), euros(plan.cost)])
  }

  section("Open plans", rows, 3, 2)
}

fn conversions_section(ahead: Forecast) -> Text {
  if ahead.conversions.is_empty() { return "There's no conversion to make.\n" }
  var rows: List<List<Text>> = [["Sell", "Buy", "Rate from"]]
  for conversion in ahead.conversions {
    source: Text = match conversion.rate {
      :quote => "the quote"
      :conversion(id) => "conversion {id}"
      :budgeted => "the budget"
    }

    rows.push([with_currency(conversion.sold), with_currency(conversion.bought), source])
  }

  section("Conversions to make", rows, 0, 2)
}

// A titled table, which begins with `words` columns of text and then has `numbers` of amounts.
fn section(title: Str, rows: [List<Text>], words: Size, numbers: Size) -> Text {
  alignments = List.filled(words, Align.left) + List.filled(numbers, Align.right)
  "## {title}\n{unicode.format_table(rows, alignments)}"
}

fn with_currency(amount: Money) -> Text { "{amount.currency} {amount.number().with_commas()}" }
fn euros(amount: Euros) -> Text { amount.text().with_commas() }

fn optional_euros(amount: Cost?) -> Text {
  if amount is some(known) { euros(known) } else { "none" }
}

fn marked(text: Str, is_provisional: Bool) -> Text {
  if is_provisional { "{text} (provisional)" } else { text }
}

fn mark(is_provisional: Bool) -> Text {
  if is_provisional { "provisional" } else { "" }
}
