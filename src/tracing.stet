// The audit trail, from an expense back through its conversions to the donor's installments.
import graph
import json { Json }
import time { Date }
import ./budgets { Budget, Id }
import ./costing { Value }
import ./fifo { Draw }
import ./ledger { Ledger }
import ./money { Cost, Money, euro }

// The part of a payment that came from one conversion or installment. If that's dated after the
// payment, it repaid what the nonprofit had advanced. If it did so out of the advance's own
// proceeds, `cost` is the part's value at `rate`. Otherwise `rate` is none.
pub data Source { id: Id, date: Date, amount: Money, cost: Cost, rate: BorrowedRate? = none }

// The real rate of one conversion of euros, or the budgeted one if euros never bought the currency.
pub type BorrowedRate = conversion(Id) | budgeted

// The part of a payment that nothing has funded yet. In another currency than euros, its cost is an
// estimate at the budgeted rate.
pub data Advance { amount: Money, cost: Cost }

// An expense, or a conversion if `bought` isn't none.
pub data Payment is Json {
  id: Id,
  date: Date,
  paid: Money,
  bought: Money?,
  cost: Cost,
  is_provisional: Bool,
  sources: List<Source>,  // oldest first
  advance: Advance?,
}

// Every expense and conversion, oldest first.
pub fn payments(books: Ledger, values: [Value], versions: [Budget]) -> Map<Id, Payment> {
  var all = Map<Id, Payment>()
  for at, entry in books.entries {
    paid = entry.payment() else continue
    funding = books.fundings[at]
    sources = funding.draws.map(draw => source_of(books, values, versions, at, draw))
    var advance: Advance? = none
    if funding.unfunded > 0 {
      amount = Money { ..paid, units: funding.unfunded }
      advance = Advance {
        amount,
        cost: budgets.value_on(versions, amount, entry.date(), entry.id()),
      }
    }

    all[entry.id()] = Payment {
      id: entry.id(),
      date: entry.date(),
      paid,
      bought: entry.receipt(),
      cost: values[at].cost,
      is_provisional: values[at].is_provisional,
      sources,
      advance,
    }
  }

  all
}

fn source_of(books: Ledger, values: [Value], versions: [Budget], at: Size, draw: Draw) -> Source {
  lot = books.entries[draw.lot]
  receipt = lot.receipt() else panic("a lot is an entry with a receipt")
  var source = Source {
    id: lot.id(),
    date: lot.date(),
    amount: Money { ..receipt, units: draw.units },
    cost: costing.draw_cost(lot, values[draw.lot], draw),
  }

  if books.came_back(at, draw) {
    source.cost = costing.borrowed_value(books, versions, at, draw).cost
    source.rate = if books.circles.rates[draw.lot] is some(purchase) {
      BorrowedRate.conversion(books.entries[purchase.at].id())
    } else {
      BorrowedRate.budgeted
    }
  }

  source
}

// A payment and then each conversion behind it, nearest first, as far as those paid in euros.
pub fn follow(all: Map<Id, Payment>, id: Str) -> List<Payment>? {
  start = try all.get(id)
  behind = graph.reachable([start.id], next => {
    payment = all[next]
    if payment.paid.currency == euro { [] } else { payment.sources.map(source => source.id) }
  })

  behind.keys().map(found => all[found])
}
