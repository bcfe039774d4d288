import ./answers { asks, before_plan, moves, reasons }
import ./budgets { Budget, Line }
import ./forecasting { forecast }
import ./grants { Grant }
import ./limits { Limit }
import ./samples { agree, convert, day, overrun_grant, plan, spend, three_line_grant }
import ./settlement { settle }

test "a consent clears the line that it covers, and changes none of its figures" {
  var grant = overrun_grant()
  agree(edit grant, "k1", 41, "kit", "field", 250)
  settled = settle(grant)
  expect settled.consent.verdicts[0].overrun == 250 and settled.exchange.to_absorb == 250
  expect reasons(settled.consent) == [[], [], []]
  expect moves(settled.consent) == ["kit to field 250.00 by k1"]
  expect settled.consent.verdicts.map(verdict => verdict.gives) == [0, 0, 250]

  unasked = settle(overrun_grant()).consent
  expect reasons(unasked) == [[:receives_too_much], [], []]
  expect moves(unasked) == ["staff to field 250.00 ask"]
}

test "a consent moves no more than its line is over" {
  var grant = overrun_grant()
  agree(edit grant, "k1", 41, "kit", "field", 250)
  grant.expenses[0].amount = samples.amount("KES 94400")
  expect moves(settle(grant).consent) == ["kit to field 180.00 by k1"]
  grant.expenses[0].amount = samples.amount("KES 72000")
  expect moves(settle(grant).consent) == [] and reasons(settle(grant).consent) == [[], [], []]
}

test "what a consent doesn't cover is tested against the whole limit" {
  var grant = overrun_grant()
  agree(edit grant, "k1", 41, "kit", "field", 250)
  spend(edit grant, "e2", 61, "field", "EUR 100")
  reached = settle(grant).consent
  expect reached.verdicts[0].overrun == 350 and reasons(reached) == [[], [], []]
  expect moves(reached) == ["kit to field 250.00 by k1", "staff to field 100.00"]

  grant.expenses[1].amount = samples.amount("EUR 100.01")
  passed = settle(grant)
  expect reasons(passed.consent) == [[:receives_too_much], [], []]
  expect passed.due_to_rates == ["field"]
  expect moves(passed.consent) == ["kit to field 250.00 by k1", "staff to field 100.01 ask"]
}

test "an agreed transfer counts toward neither the giver's limit nor the total" {
  var grant = overrun_grant()
  agree(edit grant, "k1", 41, "kit", "field", 250)
  grant.limits.out_of_line = Limit { percent: 10 }
  grant.limits.total = Limit { amount: 100 }
  expect reasons(settle(grant).consent) == [[], [], []]
  spend(edit grant, "e2", 61, "field", "EUR 100")
  expect reasons(settle(grant).consent) == [[], [], []]
  grant.limits.total = Limit { amount: 99.99 }
  expect reasons(settle(grant).consent) == [[:total_too_high], [], []]
}

test "a line that's wholly covered isn't flagged when another breaks the total" {
  var grant = overrun_grant()
  agree(edit grant, "k1", 41, "kit", "field", 250)
  grant.limits.total = Limit { amount: 100 }
  spend(edit grant, "e2", 61, "staff", "EUR 1601")
  expect reasons(settle(grant).consent) == [[], [:total_too_high], []]
  expect moves(settle(grant).consent) == ["kit to field 250.00 by k1", "kit to staff 101.00 ask"]
}

test "consents are taken by date, and then in the file's order" {
  var grant = overrun_grant()
  agree(edit grant, "k1", 41, "kit", "field", 250)
  agree(edit grant, "k2", 36, "staff", "field", 100)
  expect moves(settle(grant).consent)
    == ["staff to field 100.00 by k2", "kit to field 150.00 by k1"]
  grant.consents[1].date = day(41)
  expect moves(settle(grant).consent) == ["kit to field 250.00 by k1"]
}

test "a consent covers earlier spending, but not as of a day before it was given" {
  var grant = overrun_grant()
  agree(edit grant, "k1", 41, "kit", "field", 250)
  agreed_first = settle(grant)
  grant.consents[0].date = day(74)
  expect settle(grant) == agreed_first
  expect settle(grant.as_of(day(73))) == settle(overrun_grant())
}

test "a budget that's approved on or after a consent's day replaces it, and a draft doesn't" {
  var grant = overrun_grant()
  agree(edit grant, "k1", 41, "kit", "field", 250)
  unrevised = settle(grant)
  grant.budgets.push(Budget { ..grant.budgets[0], approved: none })
  expect settle(grant) == unrevised
  grant.budgets[1].approved = day(40)
  expect settle(grant).consent == unrevised.consent
  grant.budgets[1].approved = day(each(41, 91))
  expect reasons(settle(grant).consent) == [[:receives_too_much], [], []]
  expect moves(settle(grant).consent) == ["staff to field 250.00 ask"]
}

test "a consent takes nothing that its giver has spent, and excuses only what it moves" {
  var grant = overrun_grant()
  agree(edit grant, "k1", 41, "kit", "field", 250)
  spend(edit grant, "e2", 61, "kit", "EUR 400")
  expect moves(settle(grant).consent) == ["kit to field 100.00 by k1", "staff to field 150.00 ask"]
  spend(edit grant, "e3", 62, "kit", "EUR 100")
  expect settle(grant) == settle(Grant { ..grant, consents: [] })
}

test "a consent takes no gain that's held back, and nothing that an earlier one took" {
  var grant = overrun_grant()
  agree(edit grant, "k1", 41, "kit", "field", 250)
  grant.budgets[0].rates["USD"] = 1
  samples.convert(edit grant, "c2", 15, "EUR 100", "USD 200")
  spend(edit grant, "e2", 61, "kit", "USD 200")
  spend(edit grant, "e3", 61, "staff", "EUR 1600")
  agree(edit grant, "k2", 42, "kit", "staff", 100)
  expect moves(settle(grant).consent) == ["kit to field 250.00 by k1", "kit to staff 50.00 by k2"]
  expect settle(grant).consent.uncovered == 50
}

test "a consent covers a line that's only in a draft, up to its amount" {
  var grant = three_line_grant()
  convert(edit grant, "c1", 10, "EUR 2500", "KES 200000")
  agree(edit grant, "k1", 41, "kit", "field", 250)
  grant.budgets.push(Budget { lines: [Line { id: "drones", amount: 100 }] })
  agree(edit grant, "k2", 41, "kit", "drones", 80)
  spend(edit grant, "e1", 60, "drones", "EUR 80")
  expect reasons(settle(grant).consent) == [[], [], [], []]
  spend(edit grant, "e2", 60, "drones", "EUR 0.01")
  expect reasons(settle(grant).consent) == [[], [], [], [:not_in_budget]]
}

test "consents of any size are no larger than the overrun" {
  var grant = overrun_grant()
  agree(edit grant, "k1", 41, "kit", "field", 250)
  for id in ["k2", "k3"] {
    agree(edit grant, id, 2, "staff", "field", 92233720368547758.07)
  }

  expect moves(settle(grant).consent) == ["staff to field 250.00 by k2"]
}

test "a consent puts off the time to ask, or ends the need to" {
  var grant = three_line_grant()
  convert(edit grant, "c1", 10, "EUR 2500", "KES 200000")
  agree(edit grant, "k1", 41, "kit", "field", 250)
  plan(edit grant, "p1", 60, "field", "KES 100000")
  plan(edit grant, "p2", 121, "field", "EUR 150")
  expected = forecast(grant).consent
  expect expected.verdicts[0].overrun == 400
  expect moves(expected) == ["kit to field 250.00 by k1", "staff to field 150.00 ask"]
  expect asks(forecast(grant)) == [before_plan("p2", 121), none, none]
  expect asks(forecast(Grant { ..grant, consents: [] })) == [before_plan("p1", 60), none, none]

  grant.plans[1].amount = samples.amount("EUR 100")
  expect reasons(forecast(grant).consent) == [[], [], []]
    and asks(forecast(grant)) == [none, none, none]
}

test "we're told to ask before a plan spends the money that a consent would move" {
  var grant = overrun_grant()
  agree(edit grant, "k1", 41, "kit", "field", 250)
  plan(edit grant, "p1", 121, "kit", "EUR 400")
  expect asks(forecast(grant)) == [before_plan("p1", 121), none, none]
}
