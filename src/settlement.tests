import ./answers { flagged, reasons }
import ./budgets { Budget, Line }
import ./generated { Day, Event, Outlook, Swap, Terms, grant_of, planned_grant_of, with_swaps }
import ./limits { Limit }
import ./money { Cost, Euros }
import ./samples { convert, day, receive, spend, three_line_grant, two_line_grant }
import ./spending { Spending }
import ./transfers { Transfer }

// Staff are paid in shillings that came cheap, and travel in ones that came dear.
fn mixed_grant() -> Grant {
  var grant = two_line_grant()
  receive(edit grant, "i1", 1, 1000)
  convert(edit grant, "c1", 2, "EUR 400", "USD 500")
  convert(edit grant, "c2", 3, "USD 125", "KES 12500")
  convert(edit grant, "c3", 3, "USD 125", "UGX 320000")
  spend(edit grant, "e1", 4, "staff", "KES 12500")
  spend(edit grant, "e2", 4, "travel", "UGX 160000")
  grant
}

test "one line's gain is returned in full, though another line has a loss" {
  settled = settle(mixed_grant())
  expect settled.lines[0].spending
    == Spending { at_budget_rates: 125, cost: 100, is_provisional: false }
  expect settled.lines[0].exchange
    == Outcome { to_return: 25, to_absorb: 0, unsettled: 0, is_provisional: false }
  expect settled.lines[1].exchange
    == Outcome { to_return: 0, to_absorb: 10, unsettled: 0, is_provisional: false }
  expect settled.exchange
    == Outcome { to_return: 25, to_absorb: 10, unsettled: 0, is_provisional: false }
}

test "gains and losses offset each other inside a line" {
  var grant = mixed_grant()
  spend(edit grant, "e3", 5, "staff", "UGX 160000")
  expect settle(grant).lines[0].exchange
    == Outcome { to_return: 15, to_absorb: 0, unsettled: 0, is_provisional: false }
}

test "the loss on a provisional expense isn't settled" {
  var grant = mixed_grant()
  spend(edit grant, "e3", 5, "staff", "UGX 200000")  // 50 euros of c3, and 10 at the budgeted rate
  staff = settle(grant).lines[0]
  expect staff.exchange
    == Outcome { to_return: 25, to_absorb: 0, unsettled: -10, is_provisional: true }
  expect staff.spending
    == Spending { at_budget_rates: 175, cost: 160, provisional: 60, is_provisional: true }
}

test "changing money back into euros has its own gain or loss" {
  var grant = mixed_grant()
  convert(edit grant, "c4", 5, "USD 125", "EUR 103")
  settled = settle(grant)
  expect settled.converted_back
    == Outcome { to_return: 3, to_absorb: 0, unsettled: 0, is_provisional: false }
  expect settled.exchange.to_return == 28
}

test "the gain on changing back money that was never bought isn't settled" {
  var grant = two_line_grant()
  convert(edit grant, "c1", 2, "USD 125", "EUR 103")
  expect settle(grant).exchange
    == Outcome { to_return: 0, to_absorb: 0, unsettled: 3, is_provisional: true }
  convert(edit grant, "c2", 3, "EUR 105", "USD 125")
  expect settle(grant).exchange
    == Outcome { to_return: 0, to_absorb: 2, unsettled: 0, is_provisional: false }
}

test "the funds say where every euro is" {
  var grant = mixed_grant()
  convert(edit grant, "c4", 5, "USD 125", "EUR 103")
  spend(edit grant, "e3", 6, "staff", "KES 700")
  expect settle(grant).funds == Funds {
    installments: 1000,
    advanced: 7,
    gain_converting_back: 3,
    spent: 157,
    held_abroad: 150,
    held_in_euros: 703,
    is_provisional: true,
  }
}

// Travel has spent exactly its 1,000 euros, and may go 10% over.
fn full_grant() -> Grant {
  var grant = two_line_grant()
  grant.limits.into_line = Limit { percent: 10 }
  spend(edit grant, "e1", 2, "travel", "KES 100000")
  grant
}

test "a real rate can put a line over its limit" {
  var grant = full_grant()
  expect flagged(settle(grant).consent) == []
  convert(edit grant, "c1", 1, "EUR 1100.01", "KES 100000")
  expect flagged(settle(grant).consent) == ["travel"]
  expect settle(grant).due_to_rates == ["travel"]
}

test "overruns add up over the whole grant" {
  var grant = full_grant()
  spend(edit grant, "e2", 100, "travel", "EUR 60")
  expect flagged(settle(grant).consent) == []
  spend(edit grant, "e3", 200, "travel", "EUR 60")
  expect flagged(settle(grant).consent) == ["travel"]
  expect settle(grant).due_to_rates == []
}

test "a revised budget counts only once it's approved" {
  var grant = full_grant()
  spend(edit grant, "e2", 3, "travel", "EUR 200")
  spend(edit grant, "e3", 3, "drones", "EUR 1")
  spend(edit grant, "e4", 3, "staff", "EUR 1")
  revised = [Line { id: "travel", amount: 1100 }, Line { id: "drones", amount: 900 }]
  grant.budgets.push(Budget { lines: copy revised })
  expect flagged(settle(grant).consent) == ["travel", "drones"]
  grant.budgets[1].approved = day(50)
  expect flagged(settle(grant).consent) == ["staff"]
  expect settle(grant).budget_approved == day(50)
  expect flagged(settle(grant.as_of(day(49))).consent) == ["travel", "drones"]
}

// Lines of 500 euros each, all received, where a euro should buy KES 125. A line may go 10% over.
fn shilling_grant(ids: [Id]) -> Grant {
  var grant = two_line_grant()
  grant.budgets[0].rates["KES"] = 125
  grant.budgets[0].lines = ids.map(id => Line { id, amount: 500 })
  grant.limits.into_line = Limit { percent: 10 }
  receive(edit grant, "i1", 1, Euros.units(500_00 * ids.size))
  grant
}

// Lines a and b, after one conversion and then one expense of a's.
fn after_a_spends(sold: Str, bought: Str, spent: Str) -> Grant {
  var grant = shilling_grant(["a", "b"])
  convert(edit grant, "c1", 2, sold, bought)
  spend(edit grant, "e1", 3, "a", spent)
  grant
}

// What a line has spent, what it holds back, and how far it's over.
fn standing(settled: Settlement, at: Size) -> (Cost, Cost, Cost) {
  verdict = settled.consent.verdicts[at]
  (settled.lines[at].spending.cost, verdict.gain_held_back, verdict.overrun)
}

test "a gain can't be both spent and returned" {
  var grant = after_a_spends("EUR 500", "KES 75000", "KES 75000")
  spend(edit grant, "e2", 3, "b", "EUR 500")
  settled = settle(grant)
  expect settled.funds.spent == 1000 and settled.exchange.to_return == 100
  expect settled.consent.uncovered == 100
  expect standing(settled, 0) == (500, 100, 100)
  expect settled.consent.verdicts.map(verdict => verdict.overrun) == [100, 0]
  expect reasons(settled.consent) == [[:receives_too_much], []]
  expect settled.due_to_rates == []
  expect settled.consent.transfers == []
}

test "a gain that's still provisional isn't given to another line" {
  var grant = after_a_spends("EUR 400", "KES 62400", "KES 62500")
  spend(edit grant, "e2", 3, "b", "EUR 540")
  settled = settle(grant)
  expect settled.lines[0].spending.is_provisional
  expect standing(settled, 0) == (400.80, 99.20, 0)
  expect settled.consent.verdicts[0].gives == 0
  expect settled.consent.transfers == []
  expect settled.consent.uncovered == 40
}

test "another line covers an overrun that comes from a gain" {
  review = settle(after_a_spends("EUR 500", "KES 75000", "KES 75000")).consent
  expect review.transfers == [Transfer { from: "b", to: "a", amount: 100, needs_consent: true }]
  expect review.uncovered == 0
}

test "a gain may take a line to its limit, but not past it by a cent" {
  at_limit = after_a_spends("EUR 500", "KES 68750", "KES 68750")
  expect standing(settle(at_limit), 0) == (500, 50, 50)
  expect settle(at_limit).consent.transfers
    == [Transfer { from: "b", to: "a", amount: 50, needs_consent: false }]
  expect flagged(settle(at_limit).consent) == []

  past_limit = after_a_spends("EUR 500", "KES 68751.25", "KES 68751.25")
  expect standing(settle(past_limit), 0) == (500, 50.01, 50.01)
  expect flagged(settle(past_limit).consent) == ["a"]
}

test "a gain held back counts toward the total limit" {
  var grant = shilling_grant(["a", "b", "c"])
  grant.limits.into_line = Limit { percent: 25 }
  convert(edit grant, "c1", 2, "EUR 500", "KES 75000")
  spend(edit grant, "e1", 3, "a", "KES 75000")
  spend(edit grant, "e2", 3, "b", "EUR 400")
  spend(edit grant, "e3", 3, "c", "EUR 600")
  review = settle(grant).consent
  expect review.verdicts.map(verdict => verdict.overrun) == [100, 0, 100]
  expect review.transfers == [Transfer { from: "b", to: "a", amount: 100, needs_consent: false }]
  expect review.uncovered == 100
  expect flagged(settle(grant).consent) == []
  grant.limits.total = Limit { percent: 10 }
  expect flagged(settle(grant).consent) == ["a", "c"]
}

test "a line whose gain fills its budget isn't over, and gives nothing" {
  var grant = after_a_spends("EUR 400", "KES 62500", "KES 62500")
  spend(edit grant, "e2", 3, "b", "EUR 540")
  settled = settle(grant)
  expect standing(settled, 0) == (400, 100, 0)
  expect standing(settled, 1) == (540, 0, 40)
  expect settled.consent.verdicts[0].gives == 0 and settled.consent.uncovered == 40
  expect flagged(settle(grant).consent) == []
}

test "a line with a loss holds nothing back" {
  grant = after_a_spends("EUR 560", "KES 62500", "KES 62500")
  settled = settle(grant)
  expect standing(settled, 0) == (560, 0, 60)
  expect settled.lines[0].exchange.to_absorb == 60
  expect flagged(settle(grant).consent) == ["a"] and settled.due_to_rates == ["a"]
}

test "a provisional gain is held back, but isn't settled" {
  grant = after_a_spends("EUR 500", "KES 75000", "KES 75125")
  settled = settle(grant)
  expect settled.lines[0].spending.is_provisional
  expect settled.lines[0].exchange
    == Outcome { to_return: 0, to_absorb: 0, unsettled: 100, is_provisional: true }
  expect standing(settled, 0) == (501, 100, 101)
  expect flagged(settle(grant).consent) == ["a"]
}

test "a provisional loss doesn't free a gain that has to be returned" {
  var grant = after_a_spends("EUR 400", "KES 62500", "KES 62500")
  convert(edit grant, "c2", 4, "EUR 60", "KES 6250")
  spend(edit grant, "e2", 5, "a", "KES 6375")
  settled = settle(grant)
  expect settled.lines[0].exchange
    == Outcome { to_return: 100, to_absorb: 0, unsettled: -10, is_provisional: true }
  expect standing(settled, 0) == (461, 100, 61)
  expect flagged(settle(grant).consent) == ["a"]
}

test "a gain from changing money back isn't held back on any line" {
  var grant = after_a_spends("EUR 1000", "KES 125000", "KES 62500")
  before = settle(grant).consent
  convert(edit grant, "c2", 4, "KES 62500", "EUR 600")
  expect settle(grant).exchange.to_return == 100
  expect settle(grant).consent == before
}

test "each expense's budgeted value is rounded by itself" {
  var grant = two_line_grant()
  convert(edit grant, "c1", 2, "EUR 0.05", "UGX 200")  // That's just the budgeted rate.
  for number in 1..=10 { spend(edit grant, "e{number}", 3, "staff", "UGX 20") }
  staff = settle(grant).lines[0]
  expect staff.spending.at_budget_rates == 0.10 and staff.exchange.to_return == 0.05
}

// The settlement as it stood on a day, or as it stands, in JSON. Otherwise, why there's none.
fn answer_on(grant: Grant, on: Day?) -> Text {
  dated = if on is some(number) { grant.as_of(day(number)) } else { grant }
  json.encode(settle(dated)) catch problem { "{problem}" }
}

// A settlement also holds all that `expenses` and `trace` answer.
test "plans and quotes never change a settlement" (
  terms: Terms,
  drawn: List<Event>,
  swaps: List<Swap>,
  outlook: Outlook,
  on: Day?,
) {
  events = with_swaps(drawn, swaps)
  expect answer_on(planned_grant_of(terms, events, outlook), on)
    == answer_on(grant_of(terms, outlook.after(events)), on)
}

// Field spends shillings that cost 1,250 euros, which were changed into this amount on the way.
fn passing_through(between: Str) -> Grant {
  var grant = three_line_grant()
  convert(edit grant, "c1", 10, "EUR 2500", between)
  convert(edit grant, "c2", 11, between, "KES 200000")
  spend(edit grant, "e1", 60, "field", "KES 100000")
  grant
}

fn expect_overrun(grant: Grant) {
  field = settle(grant).lines[0].spending
  expect field.cost == 1250
    and not field.is_provisional
    and flagged(settle(grant).consent) == ["field"]
}

test "a currency that money only passes through needs a rate, and a draft's will do" {
  var grant = passing_through("GBP 2000")
  expect answer_on(grant, none) == "c1 buys GBP, which no budget or draft has a rate for"
  grant.budgets.push(Budget { rates: Map.of_pairs([("GBP", 0.85)]), lines: [] })
  expect_overrun(grant)
}

test "money may pass through dollars, even if no budget has a rate for them" {
  var grant = passing_through("USD 2750")
  expect_overrun(grant)
  _ = grant.budgets[0].rates.swap_remove("USD")
  expect_overrun(grant)
}
