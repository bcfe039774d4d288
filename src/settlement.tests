import ./samples { convert, receive, spend }

// Staff are paid in shillings that came cheap, and travel in ones that came dear.
fn mixed_grant() -> Grant {
  var grant = samples.grant()
  receive(edit grant, "i1", 1, 1000)
  convert(edit grant, "c1", 2, "EUR 400", "USD 500")
  convert(edit grant, "c2", 3, "USD 125", "KES 12500")
  convert(edit grant, "c3", 3, "USD 125", "UGX 320000")
  spend(edit grant, "e1", 4, "staff", "KES 12500")
  spend(edit grant, "e2", 4, "travel", "UGX 160000")
  grant
}

test "one line's gain is returned in full, though another line has a loss" {
  settled = settle(mixed_grant())
  expect settled.lines[0].spending == Spending { at_budget_rates: 125, cost: 100 }
  expect settled.lines[0].exchange == Outcome { to_return: 25, to_absorb: 0, unsettled: 0 }
  expect settled.lines[1].exchange == Outcome { to_return: 0, to_absorb: 10, unsettled: 0 }
  expect settled.exchange == Outcome { to_return: 25, to_absorb: 10, unsettled: 0 }
}

test "gains and losses offset each other inside a line" {
  var grant = mixed_grant()
  spend(edit grant, "e3", 5, "staff", "UGX 160000")
  expect settle(grant).lines[0].exchange == Outcome { to_return: 15, to_absorb: 0, unsettled: 0 }
}

test "the loss on a provisional expense isn't settled" {
  var grant = mixed_grant()
  spend(edit grant, "e3", 5, "staff", "UGX 200000")  // 50 euros of c3, and 10 at the budgeted rate
  staff = settle(grant).lines[0]
  expect staff.exchange == Outcome { to_return: 25, to_absorb: 0, unsettled: -10 }
  expect staff.spending
    == Spending { at_budget_rates: 175, cost: 160, provisional: 60, is_provisional: true }
}

test "changing money back into euros has its own gain or loss" {
  var grant = mixed_grant()
  convert(edit grant, "c4", 5, "USD 125", "EUR 103")
  settled = settle(grant)
  expect settled.converted_back == Outcome { to_return: 3, to_absorb: 0, unsettled: 0 }
  expect settled.exchange.to_return == 28
}

test "the funds say where every euro is" {
  var grant = mixed_grant()
  convert(edit grant, "c4", 5, "USD 125", "EUR 103")
  spend(edit grant, "e3", 6, "staff", "KES 700")
  expect settle(grant).funds == Funds {
    installments: 1000,
    advanced: 7,
    gain_converting_back: 3,
    spent: 157,
    held_abroad: 150,
    held_in_euros: 703,
  }
}
