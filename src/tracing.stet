// The audit trail, from an expense back through its conversions to the donor's installments.
import graph
import json { Json }
import time { Date }
import ./budgets { Budget, Id }
import ./costing { Value }
import ./ledger { Ledger }
import ./money { Cost, Money, euro }

// The part of a payment that came from one conversion or installment. If that's dated after the
// payment, it repaid what the nonprofit had advanced.
pub data Source { id: Id, date: Date, amount: Money, cost: Cost }

// The part of a payment that nothing has funded yet. In another currency than euros, its cost is an
// estimate at the budgeted rate.
pub data Advance { amount: Money, cost: Cost }

// An expense, or a conversion if `bought` isn't none.
pub data Payment is Json {
  id: Id,
  date: Date,
  paid: Money,
  bought: Money?,
  cost: Cost,
  is_provisional: Bool,
  sources: List<Source>,  // oldest first
  advance: Advance?,
}

// Every expense and conversion, oldest first.
pub fn payments(books: Ledger, values: [Value], versions: [Budget]) -> Map<Id, Payment> {
  var all = Map<Id, Payment>()
  for at, entry in books.entries {
    paid = entry.payment() else continue
    funding = books.fundings[at]
    sources = funding.draws.map(draw => Source {
      id: books.entries[draw.lot].id(),
      date: books.entries[draw.lot].date(),
      amount: Money { ..paid, units: draw.units },
      cost: if books.came_back(at, draw) {
        costing.borrowed_value(books, versions, at, draw).cost
      } else {
        costing.draw_cost(books.entries[draw.lot], values[draw.lot], draw)
      },
    })

    var advance: Advance? = none
    if funding.unfunded > 0 {
      amount = Money { ..paid, units: funding.unfunded }
      advance = Advance {
        amount,
        cost: budgets.value_on(versions, amount, entry.date(), entry.id()),
      }
    }

    all[entry.id()] = Payment {
      id: entry.id(),
      date: entry.date(),
      paid,
      bought: entry.receipt(),
      cost: values[at].cost,
      is_provisional: values[at].is_provisional,
      sources,
      advance,
    }
  }

  all
}

// A payment and then each conversion behind it, nearest first, as far as those paid in euros.
pub fn follow(all: Map<Id, Payment>, id: Str) -> List<Payment>? {
  start = try all.get(id)
  behind = graph.reachable([start.id], next => {
    payment = all[next]
    if payment.paid.currency == euro { [] } else { payment.sources.map(source => source.id) }
  })

  behind.keys().map(found => all[found])
}
