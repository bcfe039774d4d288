import ./grants { Grant }
import ./samples { day, pay, plan, planned_grant, spend }

fn open_in(grant: Grant) -> List<Text> {
  still_open(grant.plans, grant.expenses).map(open => "{open.id} {open.amount}")
}

test "a plan's open amount is what the expenses that name it haven't paid" {
  var grant = planned_grant()
  spend(edit grant, "e2", 42, "field", "KES 5000")
  expect open_in(grant) == ["p1 KES 30000.00", "p2 KES 40000.00", "p3 EUR 1400.00"]
  pay(edit grant, "e3", 42, "p1", "KES 29999.99")
  expect open_in(grant) == ["p1 KES 0.01", "p2 KES 40000.00", "p3 EUR 1400.00"]
}

test "a plan that's paid or overpaid isn't open, and leaves the others as they were" {
  var grant = planned_grant()
  pay(edit grant, "e2", 42, "p1", each("KES 30000", "KES 35000"))
  expect open_in(grant) == ["p2 KES 40000.00", "p3 EUR 1400.00"]
}

test "a closed plan isn't open, whatever the date of its closing" {
  var grant = planned_grant()
  grant.plans[0].closed = day(each(1, 61, 99_999))
  expect open_in(grant) == ["p2 KES 40000.00", "p3 EUR 1400.00"]
}

test "plans go by due date and then the file's order, and overdue ones count" {
  var grant = planned_grant()
  plan(edit grant, "a", 121, "kit", "EUR 1")
  plan(edit grant, "z", 2, "kit", "EUR 1")
  expect still_open(grant.plans, grant.expenses).map(open => open.id)
    == ["z", "p1", "p2", "a", "p3"]
}
