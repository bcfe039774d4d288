// The grants that tests start with, and short ways to add records to them. There are two bases,
// `two_line_grant` and `three_line_grant`. Each other sample here calls one, and only adds records.
import time { Date }
import ./budgets { Budget, Id, Line }
import ./grants { Amount, Consent, Conversion, Expense, Grant, Installment, Payout, Plan, Quote }
import ./limits { Limit, Limits }
import ./money { Euros, Money }

// A day of 2026, where 1 is the first of January.
pub fn day(number: Int) -> Date {
  Date.of(2025, 12, 31)?.plus_days(number) else panic("day {number} is out of range")
}

pub fn amount(text: Str) -> Amount { Money.read(text) else panic("{text} isn't an amount") }

pub fn receive(edit grant: Grant, id: Id, on: Int, euros: Payout) {
  grant.installments.push(Installment { id, date: day(on), amount: euros })
}

pub fn convert(edit grant: Grant, id: Id, on: Int, sold: Str, bought: Str) {
  grant.conversions.push(Conversion {
    id,
    date: day(on),
    sold: amount(sold),
    bought: amount(bought),
  })
}

pub fn spend(edit grant: Grant, id: Id, on: Int, line: Id, spent: Str) {
  grant.expenses.push(Expense { id, date: day(on), line, amount: amount(spent) })
}

pub fn plan(edit grant: Grant, id: Id, due: Int, line: Id, expected: Str) {
  grant.plans.push(Plan { id, date: day(due), line, amount: amount(expected) })
}

// Records an expense toward a plan, on that plan's line.
pub fn pay(edit grant: Grant, id: Id, on: Int, toward: Id, spent: Str) {
  line = grant.plans.first_where(known => known.id == toward)?.line else panic("no plan {toward}")
  grant.expenses.push(Expense { id, date: day(on), line, amount: amount(spent), plan: toward })
}

pub fn quote(edit grant: Grant, sold: Str, bought: Str) {
  grant.quotes.push(Quote { sold: amount(sold), bought: amount(bought) })
}

pub fn agree(edit grant: Grant, id: Id, on: Int, from: Id, to: Id, euros: Euros) {
  grant.consents.push(Consent { id, date: day(on), from, to, amount: euros })
}

// Lines staff and travel of 1,000 euros each, where a euro should buy USD 1.25, KES 100 or UGX
// 4,000. It has no limits and no records.
pub fn two_line_grant() -> Grant {
  budget = Budget {
    approved: day(1),
    rates: Map.of_pairs([("USD", 1.25), ("KES", 100), ("UGX", 4000)]),
    lines: [Line { id: "staff", amount: 1000 }, Line { id: "travel", amount: 1000 }],
  }

  Grant { name: "Maps", budgets: [budget], limits: Limits {} }
}

const ten_percent_in = Limits { into_line: Limit { percent: 10 } }

// Lines field, staff and kit of 1,000, 1,500 and 500 euros, where a euro should buy USD 1.10 or KES
// 100. Its only record is the installment i1.
pub fn three_line_grant(limits: Limits = ten_percent_in, received: Payout = 3000) -> Grant {
  budget = Budget {
    approved: day(1),
    rates: Map.of_pairs([("USD", 1.10), ("KES", 100)]),
    lines: [
      Line { id: "field", amount: 1000 },
      Line { id: "staff", amount: 1500 },
      Line { id: "kit", amount: 500 },
    ],
  }

  var grant = Grant { name: "Maps", budgets: [budget], limits }
  receive(edit grant, "i1", 1, received)
  grant
}

// Field spends shillings that cost 1,250 euros, so it's 250 over and needs consent.
pub fn overrun_grant() -> Grant {
  var grant = three_line_grant()
  convert(edit grant, "c1", 10, "EUR 2500", "KES 200000")
  spend(edit grant, "e1", 60, "field", "KES 100000")  // 1 March
  grant
}

// Shillings came dear, and more are planned on field than are left. Kit has no plan.
pub fn planned_grant() -> Grant {
  var grant = three_line_grant(received: 2000)
  convert(edit grant, "c1", 15, "EUR 1000", "USD 1250")
  convert(edit grant, "c2", 32, "USD 750", "KES 50000")
  plan(edit grant, "p1", 60, "field", "KES 60000")   // 1 March
  plan(edit grant, "p2", 121, "field", "KES 40000")  // 1 May
  plan(edit grant, "p3", 152, "staff", "EUR 1400")   // 1 June
  pay(edit grant, "e1", 41, "p1", "KES 30000")
  grant
}

// A line may give 10 percent. With p1, staff gives more than that, until p2 spends its room.
pub fn crowding_grant() -> Grant {
  var grant = three_line_grant(Limits { out_of_line: Limit { percent: 10 } })
  plan(edit grant, "p1", 60, "field", "EUR 1250")   // 1 March
  plan(edit grant, "p2", 121, "staff", "EUR 1400")  // 1 May
  grant
}

// The nonprofit's own dollars buy shillings, and the leftovers are changed back into `came_back`.
// Then `sold` buys more dollars.
pub fn advanced_grant(
  came_back: Str = "USD 10",
  sold: Str = "EUR 693",
  bought: Str = "USD 990",
) -> Grant {
  var grant = two_line_grant()
  receive(edit grant, "i1", 1, 2000)
  convert(edit grant, "c1", 32, "USD 1000", "KES 100000")
  spend(edit grant, "e1", 41, "staff", "KES 99000")
  convert(edit grant, "c2", 60, "KES 1000", came_back)
  convert(edit grant, "c3", 91, sold, bought)
  grant
}
