import ./answers { to_buy }
import ./budgets { Budget }
import ./plans
import ./samples { convert, day, plan, planned_grant, quote, spend, two_line_grant }
import ./settlement

fn conversions_for(grant: Grant) -> List<PlannedConversion> {
  open = plans.still_open(grant.plans, grant.expenses)
  buy(grant, settlement.settle(grant).accounts, open, day(365))
}

test "a shortfall is the open plans less the balance, and that of dollars counts those sold" {
  expect to_buy(conversions_for(planned_grant()))
    == ["USD 750.00 for KES 50000.00 by c2", "EUR 200.00 for USD 250.00 by c1"]
}

test "nothing is bought while a balance covers the plans, and euros never are" {
  var grant = planned_grant()
  grant.plans.truncate(1)
  grant.plans[0].amount = samples.amount("KES 50000")
  plan(edit grant, "p2", 100, "kit", "USD 500")
  plan(edit grant, "p3", 100, "kit", "EUR 9000")
  expect to_buy(conversions_for(grant)) == []
}

test "advances are repaid, alphabetically and with dollars last" {
  var grant = two_line_grant()
  grant.budgets[0].rates["ZAR"] = 20
  for spent in ["USD 125", "ZAR 200", "UGX 4000", "KES 100"] {
    spend(edit grant, spent, 2, "staff", spent)
  }

  quote(edit grant, "USD 1", "ZAR 16")
  expect to_buy(conversions_for(grant)) == [
    "EUR 1.00 for KES 100.00 by budget",
    "EUR 1.00 for UGX 4000 by budget",
    "USD 12.50 for ZAR 200.00 by quote",
    "EUR 110.00 for USD 137.50 by budget",
  ]
}

test "the last conversion is by date and then the file's order, and sold euros or dollars" {
  var grant = two_line_grant()
  convert(edit grant, "tied", 5, "EUR 1", "KES 100")
  convert(edit grant, "last", 5, "EUR 2", "KES 100")
  convert(edit grant, "older", 4, "EUR 3", "KES 100")
  convert(edit grant, "other", 6, "EUR 4", "UGX 100")
  convert(edit grant, "cross", 6, "UGX 100", "KES 100")
  plan(edit grant, "p1", 9, "staff", "KES 1400")
  expect to_buy(conversions_for(grant)) == ["EUR 20.00 for KES 1000.00 by last"]
  quote(edit grant, "EUR 5", "KES 100")
  expect to_buy(conversions_for(grant)) == ["EUR 50.00 for KES 1000.00 by quote"]
}

test "the last approved rate is never a draft's, and outlives a budget that leaves it out" {
  var grant = two_line_grant()
  grant.budgets += [
    Budget { approved: day(9), lines: [] },
    Budget { approved: day(5), rates: Map.of_pairs([("KES", 80)]), lines: [] },
    Budget { rates: Map.of_pairs([("KES", 50)]), lines: [] },
  ]
  plan(edit grant, "p1", 2, "staff", "KES 800")
  expect to_buy(conversions_for(grant)) == ["EUR 10.00 for KES 800.00 by budget"]
}

test "what's sold is rounded to the nearest cent, with a half going up, and is at least one" {
  (planned, sold) = each(("0.01", "0.01"), ("2.49", "0.02"), ("2.50", "0.03"))
  var grant = two_line_grant()
  if each(false, true) { quote(edit grant, "EUR 1", "KES 100") }
  plan(edit grant, "p1", 2, "staff", "KES {planned}")
  expect to_buy(conversions_for(grant))[0].starts_with("EUR {sold} for KES {planned}")
}

test "a shortfall or a price that's too large is refused" {
  var grant = two_line_grant()
  plan(edit grant, "p1", 2, "staff", "UGX 5000000000000000000")
  expect conversions_for(grant).size == 1
  if each(false, true) {
    plan(edit grant, "p2", 2, "staff", "UGX 5000000000000000000")
  } else {
    quote(edit grant, "EUR 1", "UGX 1")
  }

  expect conversions_for(grant) fails :too_large
}
