import ./answers { asks, before_plan, flagged, to_buy }
import ./budgets { Budget }
import ./samples { amount, convert, day, pay, plan, planned_grant, quote, spend }
import ./transfers { Transfer }

fn plan_costs(ahead: Forecast) -> List<Text> { ahead.plans.map(open => "{open.id} {open.cost}") }

// The first line's cost so far, planned cost, expected gain and overrun.
fn field(ahead: Forecast) -> (Euros, Euros, Euros, Euros) {
  line = ahead.lines[0]
  (line.cost_so_far, line.planned_cost, line.expected_gain, ahead.consent.verdicts[0].overrun)
}

fn to_field(from: Id, euros: Cost) -> Transfer {
  Transfer { from, to: "field", amount: euros, needs_consent: true }
}

test "a line is flagged before its money is spent" {
  grant = planned_grant()
  var unplanned = Grant { ..grant, plans: [] }
  unplanned.expenses[0].plan = none
  expect settle(grant) == settle(unplanned)
  expect flagged(settle(grant).consent) == []

  ahead = forecast(grant)
  expect ahead.conversions == [
    PlannedConversion {
      sold: amount("USD 750"),
      bought: amount("KES 50000"),
      rate: :conversion("c2"),
    },
    PlannedConversion {
      sold: amount("EUR 200"),
      bought: amount("USD 250"),
      rate: :conversion("c1"),
    },
  ]
  expect ahead.plans[0]
    == OpenPlan { id: "p1", date: day(60), line: "field", open: amount("KES 30000"), cost: 360 }
  expect plan_costs(ahead) == ["p1 360.00", "p2 480.00", "p3 1400.00"]
  expect field(ahead) == (360, 840, -200, 200)
  expect flagged(ahead.consent) == ["field"]
  expect asks(ahead) == [before_plan("p2", 121), none, none]
  expect ahead.consent.transfers == [to_field("kit", 200)]
  expect ahead.euros_left == -600
}

test "once a forecast is carried out, its figures are final and nothing is open" {
  var grant = planned_grant()
  ahead = forecast(grant)
  convert(edit grant, "c3", 182, "USD 750", "KES 50000")
  convert(edit grant, "c4", 182, "EUR 200", "USD 250")
  pay(edit grant, "e2", 182, "p1", "KES 30000")
  pay(edit grant, "e3", 182, "p2", "KES 40000")
  pay(edit grant, "e4", 182, "p3", "EUR 1400")
  settled = settle(grant)
  expect settled.expenses.map(expense => expense.cost) == [360, 360, 480, 1400]
  expect settled.consent == Review { ..ahead.consent, is_provisional: false }
  expect settled.funds.held_in_euros == -600 and not settled.funds.is_provisional
  after = forecast(grant)
  expect after.plans == [] and after.conversions == []
  expect after.is_provisional and after.consent == ahead.consent
  expect asks(after) == [Ask.now, none, none]
}

test "a quote for dollars reaches the shillings that they buy" {
  var grant = planned_grant()
  quote(edit grant, "EUR 1", "USD 1")
  ahead = forecast(grant)
  expect to_buy(ahead.conversions)
    == ["USD 750.00 for KES 50000.00 by c2", "EUR 250.00 for USD 250.00 by quote"]
  expect plan_costs(ahead) == ["p1 370.00", "p2 520.00", "p3 1400.00"]
  expect ahead.consent.verdicts[0].overrun == 250 and ahead.euros_left == -650
}

test "an expected gain is held back" {
  var grant = planned_grant()
  quote(edit grant, "EUR 1", "KES 200")
  ahead = forecast(grant)
  expect to_buy(ahead.conversions) == ["EUR 250.00 for KES 50000.00 by quote"]
  expect plan_costs(ahead) == ["p1 290.00", "p2 200.00", "p3 1400.00"]
  expect ahead.lines[0].expected_gain == 150 and ahead.consent.verdicts[0].gain_held_back == 150
  expect ahead.consent.overrun == 0 and flagged(ahead.consent) == []
}

test "planned money isn't given away" {
  var grant = planned_grant()
  plan(edit grant, "p4", 182, "kit", "EUR 450")
  ahead = forecast(grant)
  expect ahead.consent.transfers == [to_field("staff", 100), to_field("kit", 50)]
  expect ahead.consent.uncovered == 50 and ahead.euros_left == -1050
}

test "a plan that's overpaid with an advance isn't open, and the advance is repaid" {
  var grant = planned_grant()
  pay(edit grant, "e2", 60, "p1", "KES 35000")
  advance = settle(grant).expenses[1]
  expect advance.cost == 390 and advance.is_provisional
  ahead = forecast(grant)
  expect plan_costs(ahead) == ["p2 480.00", "p3 1400.00"]
  expect to_buy(ahead.conversions)
    == ["USD 825.00 for KES 55000.00 by c2", "EUR 260.00 for USD 325.00 by c1"]
  expect field(ahead) == (780, 480, -210, 260)
  expect asks(ahead) == [before_plan("p2", 121), none, none]
  expect forecast(grant.as_of(day(59))) == forecast(planned_grant())
}

test "a closed plan isn't spent" {
  var grant = planned_grant()
  grant.plans[0].closed = day(61)
  ahead = forecast(grant)
  expect to_buy(ahead.conversions) == ["USD 300.00 for KES 20000.00 by c2"]
  expect field(ahead) == (360, 480, -140, 0)
  expect flagged(ahead.consent) == [] and ahead.euros_left == -400
  expect forecast(grant.as_of(day(60))) == forecast(planned_grant())
}

test "repaying an advance can flag a line, with no plan" {
  var grant = Grant { ..planned_grant(), plans: [], expenses: [] }
  spend(edit grant, "e1", 41, "field", "KES 95000")
  today = settle(grant)
  expect today.expenses[0].cost == 1050 and today.expenses[0].is_provisional
  expect flagged(today.consent) == []
  ahead = forecast(grant)
  expect to_buy(ahead.conversions)
    == ["USD 675.00 for KES 45000.00 by c2", "EUR 140.00 for USD 175.00 by c1"]
  expect field(ahead) == (1140, 0, -190, 140)
  expect asks(ahead) == [Ask.now, none, none]
  expect ahead.consent.transfers == [to_field("staff", 140)] and ahead.euros_left == 860
}

test "with no conversion yet, the last approved rate is used" {
  var grant = Grant { ..planned_grant(), conversions: [] }
  expect forecast(grant).conversions == [
    PlannedConversion { sold: amount("EUR 1000"), bought: amount("KES 100000"), rate: :budgeted },
  ]
  expect flagged(forecast(grant).consent) == []
  var revised = Budget { ..grant.budgets[0], approved: day(91) }
  revised.rates["KES"] = 80
  grant.budgets.push(revised)
  ahead = forecast(grant)
  expect to_buy(ahead.conversions) == ["EUR 1250.00 for KES 100000.00 by budget"]
  expect field(ahead) == (375, 875, -75, 250)
  expect asks(ahead) == [before_plan("p2", 121), none, none]
}

test "an open plan needs an approved rate, even with a quote, and a closed one doesn't" {
  var grant = planned_grant()
  plan(edit grant, "p4", 182, "kit", "UGX 400000")
  if each(false, true) {
    grant.budgets.push(Budget { rates: Map.of_pairs([("UGX", 4000)]), lines: [] })
    quote(edit grant, "EUR 1", "UGX 4000")
  }

  expect settle(grant) == settle(planned_grant())
  expect forecast(grant) fails :no_rate("p4", "UGX")
  grant.plans[3].closed = day(2)
  expect forecast(grant) == forecast(planned_grant())
}

test "dollars that are only passed through need a quote or a rate" {
  var grant = Grant { ..planned_grant(), conversions: [] }
  _ = grant.budgets[0].rates.swap_remove("USD")
  quote(edit grant, "USD 1", "KES 100")
  expect forecast(grant) fails :no_rate("the forecast", "USD")
  quote(edit grant, "EUR 1", "USD 2")
  expect field(forecast(grant)) == (150, 350, 500, 0)
}

test "plans that are too large to add up refuse only the forecast" {
  var grant = planned_grant()
  plan(edit grant, "p4", 182, "kit", "EUR 92233720368547758.07")
  expect settle(grant) == settle(planned_grant())
  expect forecast(grant) fails :too_large
}

test "dollars that were spent on the last day of records keep their cost" {
  var grant = planned_grant()
  spend(edit grant, "e2", 50, "kit", "USD 500")
  quote(edit grant, "EUR 1", "USD 1")
  expect forecast(grant).lines[2].cost_so_far == 400
}

test "no id and no date of a record gets in the forecast's way" {
  var grant = planned_grant()
  grant.installments[0].id = "buy KES"
  grant.expenses[0].id = "buy KES'"
  grant.expenses[0].date = Date.of(9999, 12, each(30, 31)) else panic("that's a date")
  expect forecast(grant) == forecast(planned_grant())
}
