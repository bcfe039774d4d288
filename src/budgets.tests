import ./samples { day }

fn budget(approved: Date?, shillings: Rate?) -> Budget {
  var rates = Map<Currency, Rate>()
  if shillings is some(rate) { rates["KES"] = rate }
  Budget { approved, rates, lines: [] }
}

test "the last approved budget goes by date, and a draft never counts" {
  draft = budget(none, none)
  expect last_approved([]) is none
  expect last_approved([draft]) is none
  expect last_approved([budget(day(9), none), budget(day(1), none), draft]) == 0
  expect last_approved([draft, budget(day(1), none), budget(day(1), none)]) == 2
}

test "an amount is valued at the rate in force on its date" {
  budgets = [budget(day(20), 200), budget(none, 1), budget(day(10), 100), budget(day(30), none)]
  shillings = Money { currency: "KES", units: 1000_00 }
  expect value_on(budgets, shillings, day(1), "e") == 10
  expect value_on(budgets, shillings, day(19), "e") == 10
  expect value_on(budgets, shillings, day(20), "e") == 5
  expect value_on(budgets, shillings, day(31), "e") == 5
}

test "a draft's rate is never used, and euros need none" {
  budgets = [budget(day(1), none), budget(none, 100)]
  expect value_on(budgets, Money { currency: "KES", units: 1 }, day(2), "e") fails :no_rate(
    "e",
    "KES",
  )
  expect value_on(budgets, Money.of_euros(1.25), day(2), "e") == 1.25
}
