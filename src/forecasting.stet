// Forecasts a grant's settlement, by settling it as if its open plans had been carried out.
import json { Json }
import time { Date }
import ./agreed
import ./asking { Ask, Step }
import ./budgets { Id }
import ./grants { Amount, Conversion, Expense, Grant, Plan }
import ./line_totals { SettledLine, settled_lines }
import ./money { Cost, Euros }
import ./plans
import ./reviews { Review }
import ./settlement { Settlement, settle }
import ./shortfalls { PlannedConversion }
import ./spending { record_of }

pub data Forecast {
  name: Text,
  lines: List<ForecastLine>,
  budget_approved: Date,                 // the budget that the limits were tested against
  consent: Review,                       // its verdicts are in the order of `lines`
  plans: List<OpenPlan>,                 // by due date
  conversions: List<PlannedConversion>,  // in the order to make them
  euros_left: Euros,                     // negative if some are lacking
  is_provisional: Bool,                  // always true, since every figure is an estimate
}

pub Forecast is Json

pub data ForecastLine {
  line: Id,
  cost_so_far: Cost,  // of its expenses, once the forecast's conversions have repaid the advances
  planned_cost: Cost,
  expected_gain: Euros,  // on both of those, and negative for a loss
  ask: Ask?,             // none if neither today's settlement nor any step of the plans flags it
}

pub data OpenPlan { id: Id, date: Date, line: Id, open: Amount, cost: Cost }

// Whether `done` is the grant with just these conversions and plans recorded, on this day.
spec fn is_carried_out(
  done: Grant,
  grant: Grant,
  conversions: [PlannedConversion],
  open: [Plan],
  day: Date,
) -> Bool {
  opaque
  identical(done.budgets, grant.budgets)
    and identical(done.limits, grant.limits)
    and done.consents == grant.consents
    and done.installments == grant.installments
    and done.conversions.map(change => (change.date, change.sold, change.bought))
      == grant.conversions.map(change => (change.date, change.sold, change.bought))
        + conversions.map(change => (day, change.sold, change.bought))
    and done.expenses.map(record_of)
      == grant.expenses.map(record_of) + open.map(plan => (plan.id, day, plan.line, plan.amount))
}

// Whether no record and no approval is later than this day, or on it unless it's the calendar's
// last.
spec fn follows(day: Date, date: Date) -> Bool {
  date < day or (date == day and day.plus_days(1) is none)
}

spec fn is_after_records(day: Date, grant: Grant) -> Bool {
  (every installment in grant.installments { follows(day, installment.date) })
    and (every conversion in grant.conversions { follows(day, conversion.date) })
    and every expense in grant.expenses { follows(day, expense.date) }
}

// Whether the forecast has this settlement's costs, verdicts, transfers and euros left.
spec fn shows(ahead: Forecast, settled: Settlement) -> Bool {
  ahead.consent == Review { ..settled.consent, is_provisional: true }
    and ahead.euros_left == settled.funds.held_in_euros
    and ahead.budget_approved == settled.budget_approved
    and ahead.lines.size == settled.lines.size
    and every at, line in ahead.lines {
      spent = settled.lines[at].spending
      line.line == settled.lines[at].line
        and line.cost_so_far.units + line.planned_cost.units == spent.cost.units
        and line.expected_gain.units == spent.at_budget_rates.units - spent.cost.units
    }
}

// Whether the forecast buys each shortfall and spends these open plans on this day, which makes the
// grant `done`, and shows that one's settlement. `today` is the grant's own.
spec fn is_forecast_by(
  ahead: Forecast,
  grant: Grant,
  today: Settlement,
  open: [Plan],
  day: Date,
  done: Grant,
) -> Bool {
  opaque
  plans.are_open(open, grant.plans, grant.expenses)
    and ahead.plans.map(plan => (plan.id, plan.date, plan.line, plan.open))
      == open.map(plan => (plan.id, plan.date, plan.line, plan.amount))
    and is_after_records(day, grant)
    and follows(day, today.budget_approved)
    and shortfalls.cover(ahead.conversions, today.accounts, open)
    and (every made in ahead.conversions { shortfalls.is_priced_rightly(made, grant, day) })
    and is_carried_out(done, grant, ahead.conversions, open, day)
    and settle(done) returns settled
    and shows(ahead, settled)
}

// Whether it's the settlement that we'd get by buying each shortfall and spending each open amount.
spec fn is_a_settlement(ahead: Forecast, grant: Grant, today: Settlement) -> Bool {
  any open: List<Plan> {
    any day: Date {
      any done: Grant { is_forecast_by(ahead, grant, today, open, day, done) }
    }
  }
}

// Whether no flagged line is left without a time to ask, and none that's due today is put off.
spec fn asks_in_time(ahead: Forecast, today: Review) -> Bool {
  every at, line in ahead.lines {
    asking.agrees_with_verdicts(line.ask, today, ahead.consent, at)
  }
}

// Fails with a Problem if the grant can't be settled, as it is or with its plans carried out.
// The command is proved to give the same forecast, by the claim on `output` in main.stet.
pub fn forecast(grant: Grant) -> Forecast {
  claim if succeeds {
    settle(grant) returns today and is_a_settlement(result, grant, today)
  }

  // A line needs consent exactly when the grant's limits say so, of what isn't agreed.
  claim if succeeds { reviews.is_flagged_rightly(result.consent, grant.limits) }
  claim if succeeds {
    settle(grant) returns today and asks_in_time(result, today.consent)
  }

  claim if succeeds { result.is_provisional and result.consent.is_provisional }

  forecast_from(grant, settle(grant))
}

// The same, for a caller that needs today's settlement too, and so has made it already.
// `today` has to be `settle(grant)`, which main.stet claims of every call that the command makes.
pub fn forecast_from(grant: Grant, today: Settlement) -> Forecast {
  proved require grants.has_usable_rates(grant)
  claim if succeeds {
    is_a_settlement(result, grant, today)
      and reviews.is_flagged_rightly(result.consent, grant.limits)
      and asks_in_time(result, today.consent)
      and result.is_provisional
      and result.consent.is_provisional
  }

  day = day_after(grant, today.budget_approved)
  open = plans.still_open(grant.plans, grant.expenses)

  // Valuing the plans first blames a missing rate on a plan, and not on its conversion.
  for plan in open {
    _ = budgets.value_on(grant.budgets, plan.amount, day, plan.id)
  }

  conversions = shortfalls.buy(grant, today.accounts, open, day)
  done = carried_out(grant, conversions, open, day)
  settled = settle(done)

  // Nothing is dated after the plans' expenses, so they come last.
  planned = settled.expenses[grant.expenses.size..]
  so_far = settled_lines(grant.line_ids(), settled.expenses[..grant.expenses.size])
  steps = List.filled_by(open.size, at => Step { due: open[at].date, expense: planned[at] })
  consents = agreed.in_force(grant.consents, today.budget_approved)
  asks = asking.when(today.consent, settled.consent, so_far, steps, grant.limits, consents)
  spec whole = settled
  ahead = Forecast {
    name: grant.name,
    lines: List.filled_by(so_far.size, at => line_of(so_far[at], settled.lines[at], asks[at])),
    budget_approved: settled.budget_approved,
    consent: Review { ..settled.consent, is_provisional: true },
    plans: List.filled_by(open.size, at => open_plan(open[at], planned[at].cost)),
    conversions,
    euros_left: settled.funds.held_in_euros,
    is_provisional: true,
  }

  prove shows(ahead, whole)
  prove is_forecast_by(ahead, grant, today, open, day, done)
  ahead
}

// The day after every record and approval. None follows the calendar's last, so that one is reused.
fn day_after(grant: Grant, last_approval: Date) -> Date {
  claim is_after_records(result, grant) and follows(result, last_approval)

  dates = grant.installments.map(x => x.date)
    + grant.conversions.map(x => x.date)
    + grant.expenses.map(x => x.date)
  last = max(last_approval, dates.max() else last_approval)
  prove every date in dates { date <= last }
  proof time.epoch_day_is_monotonic(last, last.plus_days(1) else last)
  last.plus_days(1) else last
}

// The grant with these conversions recorded, and with an expense in place of each open plan.
fn carried_out(grant: Grant, conversions: [PlannedConversion], open: [Plan], date: Date) -> Grant {
  claim is_carried_out(result, grant, conversions, open, date)

  taken = Set.of(grant.ids())
  made = conversions.map(conversion => Conversion {
    id: unused_id("buy {conversion.bought.currency}", taken),
    date,
    sold: conversion.sold,
    bought: conversion.bought,
  })

  Grant {
    ..grant,
    conversions: grant.conversions + made,
    expenses: grant.expenses.map(expense => Expense { ..expense, plan: none })
      + open.map(plan => Expense { id: plan.id, date, line: plan.line, amount: plan.amount }),
    plans: [],
  }
}

fn unused_id(take wanted: Id, taken: Set<Id>) -> Id {
  while taken.has(wanted) { wanted += "'" }
  wanted
}

fn line_of(so_far: SettledLine, whole: SettledLine, ask: Ask?) -> ForecastLine {
  ForecastLine {
    line: whole.line,
    cost_so_far: so_far.spending.cost,
    planned_cost: whole.spending.cost - so_far.spending.cost,
    expected_gain: whole.spending.at_budget_rates - whole.spending.cost,
    ask,
  }
}

fn open_plan(plan: Plan, cost: Cost) -> OpenPlan {
  OpenPlan { id: plan.id, date: plan.date, line: plan.line, open: plan.amount, cost }
}
