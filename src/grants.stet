// What the trustees supply: the budgets, the donor's limits and consents, the record of money
// received, converted and spent, and what they expect.
part reading

import decimal
import format
import json { Json }
import scan
import time { Date }
import ./budgets { Budget, Id }
import ./limits { Limits }
import ./money { Currency, Euros, Money, dollar, euro }
import ./problems { Problem }

pub data Grant {
  name: Text,
  budgets: List<Budget>,
  limits: Limits,
  installments: List<Installment> = [],
  conversions: List<Conversion> = [],
  expenses: List<Expense> = [],
  reports: List<Report> = [],
  plans: List<Plan> = [],
  quotes: List<Quote> = [],
  consents: List<Consent> = [],
}

pub type Amount = Money where it.units > 0, "must be above zero"
pub type Payout = Euros where it > 0, "must be above zero"

pub data Installment { id: Id, date: Date, amount: Payout }

// `sold` is what left one account and `bought` is what reached the other, so fees are in the rate.
pub data Conversion { id: Id, date: Date, sold: Amount, bought: Amount }

// `plan` is the one that it pays toward.
pub data Expense { id: Id, date: Date, line: Id, amount: Amount, plan: Id? = none }

// Spending that's expected, and is due on `date`. Once it's closed, no more of it is.
pub data Plan { id: Id, date: Date, line: Id, amount: Amount, closed: Date? = none }

// The rate that's expected for buying a currency, with euros or dollars.
pub data Quote { sold: Amount, bought: Amount }

// The donor's agreement to move up to `amount` between two lines. It has to be above zero, which is
// left to `check` so that the refusal can give the id.
pub data Consent { id: Id, date: Date, from: Id, to: Id, amount: Euros }

// A report that was sent to the donor, on the days since the one before it. `lines` has the euros
// that it gave for that period. If it's none, they're taken to have been at the budgeted rates.
pub data Report { id: Id, through: Date, lines: Map<Id, Euros>? = none }

// The grant without anything that's dated after this day. A budget approved later is still a draft,
// and every plan and quote is kept, though a plan that was closed later isn't closed yet.
pub fn Grant.as_of(take self, day: Date) -> Grant {
  spec whole = old self

  claim result.installments == whole.installments.filter(installment => installment.date <= day)
  claim result.conversions == whole.conversions.filter(conversion => conversion.date <= day)
  claim result.expenses == whole.expenses.filter(expense => expense.date <= day)
  claim result.consents == whole.consents.filter(consent => consent.date <= day)
  claim identical(result.reports, whole.reports.filter(report => report.through <= day))
  claim result.name == whole.name and identical(result.limits, whole.limits)
  claim result.budgets.size == whole.budgets.size and every at, budget in whole.budgets {
    is_approved = budget.approved is some(date) and date <= day
    identical(
      result.budgets[at],
      if is_approved { budget } else { Budget { ..budget, approved: none } },
    )
  }

  claim result.quotes == whole.quotes
  claim result.plans.size == whole.plans.size and every at, plan in whole.plans {
    is_closed = plan.closed is some(date) and date <= day
    result.plans[at] == if is_closed { plan } else { Plan { ..plan, closed: none } }
  }

  @installments.retain(installment => installment.date <= day)
  @conversions.retain(conversion => conversion.date <= day)
  @expenses.retain(expense => expense.date <= day)
  @consents.retain(consent => consent.date <= day)
  @reports.retain(report => report.through <= day)
  for edit budget in @budgets {
    if budget.approved is some(date) and date > day { budget.approved = none }
  }

  for edit plan in @plans {
    if plan.closed is some(date) and date > day { plan.closed = none }
  }

  self
}

// Every line that a budget or a draft has, in the order of first mention.
pub fn Grant.line_ids(self) -> Set<Id> {
  claim every budget in @budgets {
    every line in budget.lines { result.has(line.id) }
  }

  Set.of(@budgets.flat_map(budget => budget.lines.map(line => line.id)))
}

// The ids of the installments, conversions, expenses, plans and consents, which share one set.
internal fn Grant.ids(self) -> List<Id> {
  @installments.map(x => x.id)
    + @conversions.map(x => x.id)
    + @expenses.map(x => x.id)
    + @plans.map(x => x.id)
    + @consents.map(x => x.id)
}

// Whether each conversion and quote is between two currencies, and no quote sells anything but
// euros or dollars.
pub spec fn has_usable_rates(grant: Grant) -> Bool {
  (every conversion in grant.conversions { conversion.sold.currency != conversion.bought.currency })
    and every quote in grant.quotes { is_usable(quote) }
}

spec fn is_usable(quote: Quote) -> Bool {
  (quote.sold.currency == euro or quote.sold.currency == dollar)
    and quote.bought.currency != quote.sold.currency
}

// Whether each sells and buys euros, dollars or a currency with a rate in a budget or a draft.
pub spec fn are_in_known_currencies(conversions: [Conversion], versions: [Budget]) -> Bool {
  opaque
  every conversion in conversions {
    is_in_known_currency(conversion.sold, versions)
      and is_in_known_currency(conversion.bought, versions)
  }
}

spec fn is_in_known_currency(amount: Money, versions: [Budget]) -> Bool {
  amount.currency == euro
    or amount.currency == dollar
    or any budget in versions { budget.rates.has(amount.currency) }
}

// Fails if the records contradict each other.
pub fn Grant.check(self) fails Problem {
  claim if succeeds {
    every budget in @budgets { budget.lines.all_distinct(line => line.id) }
  }

  claim if succeeds { has_usable_rates(self) }
  claim if succeeds { are_in_known_currencies(@conversions, @budgets) }
  claim if succeeds { @consents.all_distinct(consent => consent.id) }

  if budgets.last_approved(@budgets) is none { fail Problem.no_approved_budget }
  for budget in @budgets {
    if budget.rates.has(euro) { fail Problem.rate_for_euros }
    if repeated(budget.lines.map(line => line.id)) is some(id) { fail Problem.repeated_line(id) }
  }

  if repeated(@ids()) is some(id) { fail Problem.repeated_id(id) }

  check_conversions(@conversions, @budgets)
  lines = @line_ids()
  for expense in @expenses {
    if not lines.has(expense.line) { fail Problem.unknown_line(expense.id, expense.line) }
  }

  for line, _ in @limits.lines {
    if not lines.has(line) { fail Problem.unknown_line("a limit", line) }
  }

  check_reports(@reports, lines)
  check_plans(@plans, @expenses, lines)
  check_quotes(@quotes, @budgets)
  check_consents(@consents, lines)
  if @magnitude() > Int.max_value() { fail Problem.too_large }
}

// A borrowed rate can value money at more than any record does, so those cents have to fit too.
pub fn Grant.check_room_for(self, borrowed: i128) fails Problem {
  if borrowed > 0 and @magnitude() + borrowed > Int.max_value() { fail Problem.too_large }
}

// Any other currency is taken for a misspelling.
fn is_known(currency: Currency, versions: [Budget]) -> Bool {
  currency == euro or currency == dollar or versions.any(budget => budget.rates.has(currency))
}

fn check_conversions(conversions: [Conversion], versions: [Budget]) {
  claim if succeeds { are_in_known_currencies(conversions, versions) }
  claim if succeeds {
    every conversion in conversions { conversion.sold.currency != conversion.bought.currency }
  }

  for conversion in conversions {
    (sold, bought) = (conversion.sold.currency, conversion.bought.currency)
    if sold == bought { fail Problem.same_currency(conversion.id) }
    if not is_known(sold, versions) { fail Problem.unbudgeted_sale(conversion.id, sold) }
    if not is_known(bought, versions) { fail Problem.unbudgeted_purchase(conversion.id, bought) }
  }
}

fn check_reports(reports: [Report], lines: Set<Id>) {
  if repeated(reports.map(report => report.id)) is some(id) { fail Problem.repeated_id(id) }
  if repeated(reports.map(report => report.through)) is some(day) { fail Problem.same_period(day) }
  for report in reports {
    amounts = report.lines else continue
    for line, _ in amounts {
      if not lines.has(line) { fail Problem.unknown_line(report.id, line) }
    }
  }
}

fn check_plans(plans: [Plan], expenses: [Expense], lines: Set<Id>) {
  for plan in plans {
    if not lines.has(plan.line) { fail Problem.unknown_line(plan.id, plan.line) }
  }

  by_id = Map.of(plans, plan => (plan.id, plan))
  for expense in expenses {
    id = expense.plan else continue
    plan = by_id.get(id) else fail Problem.unknown_plan(expense.id, id)
    if plan.line != expense.line { fail Problem.plan_on_other_line(expense.id, id) }
    if plan.amount.currency != expense.amount.currency {
      fail Problem.plan_in_other_currency(expense.id, id)
    }
  }
}

fn check_quotes(quotes: [Quote], versions: [Budget]) {
  claim if succeeds {
    every quote in quotes { is_usable(quote) }
  }

  var quoted = Set<Currency>()
  for quote in quotes {
    Quote { sold, bought } = quote
    currency = bought.currency
    if not [euro, dollar].has(sold.currency) or currency == euro or currency == sold.currency {
      fail Problem.misdirected_quote(sold, bought)
    }

    if not is_known(currency, versions) { fail Problem.unbudgeted_quote(sold, bought) }
    if quoted.has(currency) { fail Problem.repeated_quote(sold, bought) }
    quoted.add(currency)
  }
}

fn check_consents(consents: [Consent], lines: Set<Id>) {
  for consent in consents {
    for line in [consent.from, consent.to] {
      if not lines.has(line) { fail Problem.unknown_line(consent.id, line) }
    }

    if consent.from == consent.to { fail Problem.same_line(consent.id) }
    if consent.amount <= 0 { fail Problem.not_above_zero(consent.id) }
  }
}

fn repeated<T: Key + Copy + Owned>(items: [T]) -> T? {
  claim (result is none) == items.all_distinct(item => item)

  var seen = Set<T>()
  for at, item in items {
    invariant every earlier in items[..at] { seen.has(earlier) }
    invariant every found in seen { items[..at].has(found) }
    invariant items[..at].all_distinct(earlier => earlier)

    if seen.has(item) { return item }
    seen.add(item)
  }

  none
}

// All the amounts added up, with every budgeted value that may stand in for one. No total in a
// settlement is larger than this and the borrowed values, so if they fit, nothing overflows later.
fn Grant.magnitude(self) -> i128 {
  var total: i128 = 0
  for budget in @budgets {
    for line in budget.lines { total += line.amount.units }
  }

  for installment in @installments { total += installment.amount.units }
  for conversion in @conversions {
    total += i128(conversion.sold.units) + conversion.bought.units

    // Dollars, or a currency that's only in a draft, may have no approved rate. A conversion needs
    // one only where it's estimated, which is reported then.
    value = budgets.value_on(
      @budgets, conversion.sold, conversion.date, conversion.id,
    ) catch :no_rate(_, _) {
      continue
    }

    total += value.units
  }

  for expense in @expenses {
    value = budgets.value_on(@budgets, expense.amount, expense.date, expense.id)
    total += i128(expense.amount.units) + value.units
  }

  for report in @reports {
    amounts = report.lines else continue
    for _, amount in amounts { total += i128(amount.units).abs() }
  }

  total
}
