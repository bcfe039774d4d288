// Short ways to write the parts of a grant in tests.
import time { Date }
import ./budgets { Budget, Id, Line }
import ./grants { Amount, Consent, Conversion, Expense, Grant, Installment, Payout, Plan, Quote }
import ./limits { Limit, Limits }
import ./money { Euros, Money }

// A day of 2026, where 1 is the first of January.
pub fn day(number: Int) -> Date {
  Date.of(2025, 12, 31)?.plus_days(number) else panic("day {number} is out of range")
}

pub fn amount(text: Str) -> Amount { Money.read(text) else panic("{text} isn't an amount") }

// A grant of two lines of 1,000 euros, where a euro should buy USD 1.25, KES 100 or UGX 4,000.
pub fn grant() -> Grant {
  budget = Budget {
    approved: day(1),
    rates: Map.of_pairs([("USD", 1.25), ("KES", 100), ("UGX", 4000)]),
    lines: [Line { id: "staff", amount: 1000 }, Line { id: "travel", amount: 1000 }],
  }

  Grant { name: "Maps", budgets: [budget], limits: Limits {} }
}

pub fn receive(edit grant: Grant, id: Id, on: Int, euros: Payout) {
  grant.installments.push(Installment { id, date: day(on), amount: euros })
}

pub fn convert(edit grant: Grant, id: Id, on: Int, sold: Str, bought: Str) {
  grant.conversions.push(Conversion {
    id,
    date: day(on),
    sold: amount(sold),
    bought: amount(bought),
  })
}

pub fn spend(edit grant: Grant, id: Id, on: Int, line: Id, spent: Str) {
  grant.expenses.push(Expense { id, date: day(on), line, amount: amount(spent) })
}

pub fn plan(edit grant: Grant, id: Id, due: Int, line: Id, expected: Str) {
  grant.plans.push(Plan { id, date: day(due), line, amount: amount(expected) })
}

// Records an expense toward a plan, on that plan's line.
pub fn pay(edit grant: Grant, id: Id, on: Int, toward: Id, spent: Str) {
  line = grant.plans.first_where(known => known.id == toward)?.line else panic("no plan {toward}")
  grant.expenses.push(Expense { id, date: day(on), line, amount: amount(spent), plan: toward })
}

pub fn quote(edit grant: Grant, sold: Str, bought: Str) {
  grant.quotes.push(Quote { sold: amount(sold), bought: amount(bought) })
}

pub fn agree(edit grant: Grant, id: Id, on: Int, from: Id, to: Id, euros: Euros) {
  grant.consents.push(Consent { id, date: day(on), from, to, amount: euros })
}

// Lines field and staff of 1,000 euros each, with all 2,000 received on the first day.
pub fn field_grant() -> Grant {
  var paid = grant()
  paid.budgets[0].lines = [Line { id: "field", amount: 1000 }, Line { id: "staff", amount: 1000 }]
  receive(edit paid, "i1", 1, 2000)
  paid
}

// Shillings came dear, and the donor has agreed that kit may give field 250. Nothing is spent yet.
pub fn agreed_grant() -> Grant {
  var agreed = Grant {
    name: "Maps",
    budgets: planned_grant().budgets,
    limits: planned_grant().limits,
  }

  receive(edit agreed, "i1", 1, 3000)
  convert(edit agreed, "c1", 15, "EUR 2500", "KES 200000")
  agree(edit agreed, "k1", 41, "kit", "field", 250)  // 10 February
  agreed
}

// Shillings came dear, and more are planned on field than are left. Kit has no plan.
pub fn planned_grant() -> Grant {
  budget = Budget {
    approved: day(1),
    rates: Map.of_pairs([("USD", 1.25), ("KES", 100)]),
    lines: [
      Line { id: "field", amount: 1000 },
      Line { id: "staff", amount: 1500 },
      Line { id: "kit", amount: 500 },
    ],
  }

  limits = Limits { into_line: Limit { percent: 10 } }
  var planned = Grant { name: "Maps", budgets: [budget], limits }
  receive(edit planned, "i1", 1, 2000)
  convert(edit planned, "c1", 15, "EUR 1000", "USD 1250")
  convert(edit planned, "c2", 32, "USD 750", "KES 50000")
  plan(edit planned, "p1", 60, "field", "KES 60000")   // 1 March
  plan(edit planned, "p2", 121, "field", "KES 40000")  // 1 May
  plan(edit planned, "p3", 152, "staff", "EUR 1400")   // 1 June
  pay(edit planned, "e1", 41, "p1", "KES 30000")
  planned
}

// Lines field, staff and kit of 1,000, 1,500 and 500 euros, all received and none spent. A line may
// receive 10 percent.
pub fn unspent_grant() -> Grant {
  var unspent = Grant { ..agreed_grant(), conversions: [], consents: [] }
  unspent.budgets[0].rates["USD"] = 1.10
  unspent
}

// On 1 February, field spends shillings that cost 1,250 euros, and needs consent.
pub fn overrun_grant() -> Grant {
  var overrun = unspent_grant()
  convert(edit overrun, "c1", 10, "EUR 2500", "KES 200000")
  spend(edit overrun, "e1", 32, "field", "KES 100000")
  overrun
}

// A line may give 10 percent. With p1, staff gives more than that, until p2 spends its room.
pub fn crowding_grant() -> Grant {
  var crowding = Grant { ..unspent_grant(), limits: Limits { out_of_line: Limit { percent: 10 } } }
  plan(edit crowding, "p1", 60, "field", "EUR 1250")   // 1 March
  plan(edit crowding, "p2", 121, "staff", "EUR 1400")  // 1 May
  crowding
}
