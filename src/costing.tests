import ./answers { costs }
import ./samples { convert, receive, spend, two_line_grant }
import ./settlement { settle }

test "an expense costs what its shillings' dollars cost in euros" {
  var grant = two_line_grant()
  receive(edit grant, "i1", 1, 1000)
  convert(edit grant, "c1", 2, "EUR 100", "USD 125")
  convert(edit grant, "c2", 3, "EUR 100", "USD 100")
  convert(edit grant, "c3", 4, "USD 100", "KES 10000")  // 80 euros
  convert(edit grant, "c4", 5, "USD 50", "KES 4000")    // 20 and 25 euros
  spend(edit grant, "e1", 6, "staff", "KES 5000")
  spend(edit grant, "e2", 7, "staff", "KES 7000")
  spend(edit grant, "e3", 8, "staff", "USD 10")
  expect costs(settle(grant)) == "40.00 62.50 10.00"
}

test "thirds of a conversion add up to what it cost" {
  var grant = two_line_grant()
  convert(edit grant, "c1", 1, "EUR 1", "UGX 3")
  for number in 1..=3 { spend(edit grant, "e{number}", 2, "staff", "UGX 1") }
  expect costs(settle(grant)) == "0.33 0.34 0.33"
}

test "an expense stays provisional until all of it has a conversion behind it" {
  var grant = two_line_grant()
  spend(edit grant, "e1", 1, "staff", "KES 1000")
  expect costs(settle(grant)) == "10.00?"
  convert(edit grant, "c1", 2, "EUR 12", "KES 999")
  expect costs(settle(grant)) == "12.01?"
  convert(edit grant, "c2", 3, "EUR 2", "KES 100")
  expect costs(settle(grant)) == "12.02"
}

test "an expense is provisional if the dollars behind it were never bought" {
  var grant = two_line_grant()
  convert(edit grant, "c1", 1, "USD 100", "KES 5000")
  spend(edit grant, "e1", 2, "staff", "KES 2500")
  expect costs(settle(grant)) == "40.00?"
  convert(edit grant, "c2", 3, "EUR 90", "USD 100")
  expect costs(settle(grant)) == "45.00"
}

test "an expense in euros is final, even before an installment" {
  var grant = two_line_grant()
  spend(edit grant, "e1", 1, "staff", "EUR 12.34")
  expect costs(settle(grant)) == "12.34"
}

test "money that's converted back and forth keeps its cost" {
  var grant = two_line_grant()
  convert(edit grant, "c1", 1, "EUR 80", "USD 100")
  convert(edit grant, "c2", 2, "USD 100", "KES 10000")
  convert(edit grant, "c3", 3, "KES 10000", "USD 50")
  spend(edit grant, "e1", 4, "staff", "USD 25")
  expect costs(settle(grant)) == "40.00"
}

test "a currency that's only passed through needs an approved rate only if it's unfunded" {
  var grant = two_line_grant()
  grant.budgets.push(Budget { rates: Map.of_pairs([("GBP", 0.85)]), lines: [] })
  convert(edit grant, "c1", 2, "GBP 100", "KES 10000")
  spend(edit grant, "e1", 3, "staff", "KES 10000")
  expect settle(grant) fails :no_rate("c1", "GBP")
  convert(edit grant, "c0", 1, "EUR 120", "GBP 100")
  expect costs(settle(grant)) == "120.00"
}

test "leftovers that repay their own advance have the budgeted rate if euros never bought any" {
  var grant = two_line_grant()
  convert(edit grant, "c1", 1, "USD 100", "KES 10000")
  spend(edit grant, "e1", 2, "staff", "KES 7500")
  convert(edit grant, "c2", 3, "KES 2500", "USD 24")
  expect costs(settle(grant)) == "60.00?"
}
