// Forecasts a grant's settlement, by settling it as if its open plans had been carried out.
import json { Json }
import time { Date }
import ./asking { Ask, Step }
import ./budgets { Id }
import ./consent { Review }
import ./grants { Amount, Conversion, Expense, Grant, Plan }
import ./money { Cost, Euros }
import ./plans
import ./settlement { SettledLine, settle }
import ./shortfalls { PlannedConversion }

pub data Forecast {
  name: Text,
  lines: List<ForecastLine>,
  budget_approved: Date,                 // the budget that the limits were tested against
  consent: Review,                       // its verdicts are in the order of `lines`
  plans: List<OpenPlan>,                 // by due date
  conversions: List<PlannedConversion>,  // in the order to make them
  euros_left: Euros,                     // negative if some are lacking
  is_provisional: Bool,                  // always true, since every figure is an estimate
}

pub Forecast is Json

pub data ForecastLine {
  line: Id,
  cost_so_far: Cost,  // of its expenses, once the forecast's conversions have repaid the advances
  planned_cost: Cost,
  expected_gain: Euros,  // on both of those, and negative for a loss
  ask: Ask?,             // none if neither the forecast nor today's settlement flags it
}

pub data OpenPlan { id: Id, date: Date, line: Id, open: Amount, cost: Cost }

// Fails with a Problem if the grant can't be settled, as it is or with its plans carried out.
pub fn forecast(grant: Grant) -> Forecast {
  today = settle(grant)
  day = day_after(grant, today.budget_approved)
  open = plans.still_open(grant.plans, grant.expenses)

  // Asking first blames a missing rate on the plan that needs it, and not on its conversion.
  for plan in open {
    _ = budgets.value_on(grant.budgets, plan.amount, day, plan.id)
  }

  conversions = shortfalls.buy(grant, today.accounts, open, day)
  settled = settle(carried_out(grant, conversions, open, day))

  // Nothing is dated after the plans' expenses, so they come last.
  planned = settled.expenses[grant.expenses.size..]
  so_far = settlement.settled_lines(grant.line_ids(), settled.expenses[..grant.expenses.size])
  steps = List.filled_by(open.size, at => Step { due: open[at].date, expense: planned[at] })
  asks = asking.when(today.consent, settled.consent, so_far, steps, grant.limits)
  Forecast {
    name: grant.name,
    lines: List.filled_by(so_far.size, at => line_of(so_far[at], settled.lines[at], asks[at])),
    budget_approved: settled.budget_approved,
    consent: Review { ..settled.consent, is_provisional: true },
    plans: List.filled_by(open.size, at => open_plan(open[at], planned[at].cost)),
    conversions,
    euros_left: settled.funds.held_in_euros,
    is_provisional: true,
  }
}

// The day after every record and approval. None follows the calendar's last, so that one is reused.
fn day_after(grant: Grant, last_approval: Date) -> Date {
  var last = last_approval
  for installment in grant.installments { last = max(last, installment.date) }
  for conversion in grant.conversions { last = max(last, conversion.date) }
  for expense in grant.expenses { last = max(last, expense.date) }
  last.plus_days(1) else last
}

// The grant with these conversions recorded, and with an expense in place of each open plan.
fn carried_out(grant: Grant, conversions: [PlannedConversion], open: [Plan], date: Date) -> Grant {
  taken = Set.of(grant.ids())
  made = conversions.map(conversion => Conversion {
    id: unused_id("buy {conversion.bought.currency}", taken),
    date,
    sold: conversion.sold,
    bought: conversion.bought,
  })

  Grant {
    ..grant,
    conversions: grant.conversions + made,
    expenses: grant.expenses.map(expense => Expense { ..expense, plan: none })
      + open.map(plan => Expense { id: plan.id, date, line: plan.line, amount: plan.amount }),
    plans: [],
  }
}

fn unused_id(take wanted: Id, taken: Set<Id>) -> Id {
  while taken.has(wanted) { wanted += "'" }
  wanted
}

fn line_of(so_far: SettledLine, whole: SettledLine, ask: Ask?) -> ForecastLine {
  ForecastLine {
    line: whole.line,
    cost_so_far: so_far.spending.cost,
    planned_cost: whole.spending.cost - so_far.spending.cost,
    expected_gain: whole.spending.at_budget_rates - whole.spending.cost,
    ask,
  }
}

fn open_plan(plan: Plan, cost: Cost) -> OpenPlan {
  OpenPlan { id: plan.id, date: plan.date, line: plan.line, open: plan.amount, cost }
}
