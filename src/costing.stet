// Works out what each payment really cost in euros, by following its funding back to them.
import ./budgets { Budget }
import ./fifo { Draw, Units }
import ./journal { Entry }
import ./ledger { Ledger }
import ./money { Cost, Euros, Money, euro }

// A provisional cost includes an estimate at a budgeted rate, in place of a missing conversion.
pub data Value { cost: Cost, is_provisional: Bool }

// What `units` of a lot are worth, if all `size` of them cost `cost`.
fn worth(cost: Cost, size: Units, units: Units) -> Cost {
  require 0 < size and units <= size
  claim if units == size { result == cost }
  claim if units == 0 { result == 0 }
  claim 2 * (result.units * size - cost.units * units).abs() <= size

  Euros.units(cost.units.mul_div(units, size, :half_up) else never)
}

// A draw costs the fall in its lot's worth. Rounding each draw by itself would make or lose cents.
fn share(cost: Cost, size: Units, draw: Draw) -> Cost {
  require draw.available <= size
  claim worth(cost, size, draw.available - draw.units) + result == worth(cost, size, draw.available)
  claim (result.units * size - cost.units * draw.units).abs() <= size

  worth(cost, size, draw.available) - worth(cost, size, draw.available - draw.units)
}

// The size of an entry's receipt and what it cost, given the value of the entry's payment. Euros
// are worth their face, whatever was sold for them.
fn lot(entry: Entry, paid: Value) -> (Units, Cost) {
  receipt = entry.receipt() else panic("a lot is an entry with a receipt")
  (receipt.units, if receipt.currency == euro { Euros.units(receipt.units) } else { paid.cost })
}

// What a draw on this entry's receipt cost, given the value of the entry's own payment.
pub fn draw_cost(source: Entry, paid: Value, draw: Draw) -> Cost {
  (size, cost) = lot(source, paid)
  share(cost, size, draw)
}

// What the units that are left of this entry's receipt cost.
pub fn held_cost(source: Entry, paid: Value, left: Units) -> Cost {
  (size, cost) = lot(source, paid)
  worth(cost, size, left)
}

// The budgeted value of the part of an entry's payment that has no conversion behind it. Euros need
// none, so they're never estimated.
pub fn estimate(entry: Entry, unfunded: Units, versions: [Budget]) -> Cost {
  paid = entry.payment() else return 0
  if unfunded == 0 or paid.currency == euro { return 0 }
  budgets.value_on(versions, Money { ..paid, units: unfunded }, entry.date(), entry.id())
}

// Whether an entry's value is known, and is provisional just when it should be.
spec fn is_marked_rightly(books: Ledger, known: [Value?], at: Int) -> Bool {
  draws = books.fundings[at].draws
  known[at] is some(value)
    and if books.entries[at].pays_foreign() {
      (every draw in draws { draw.lot < known.size and known[draw.lot] is not none })
        and value.is_provisional
          == (books.fundings[at].unfunded > 0
            or any draw in draws { known[draw.lot] is some(source) and source.is_provisional })
    } else {
      not value.is_provisional
    }
}

// The value of each entry's payment. An installment's is zero.
pub fn values(books: Ledger, versions: [Budget]) -> List<Value> {
  // A payment in another currency is provisional exactly when part of it is unfunded, or is funded
  // by a conversion that's provisional itself. One in euros never is.
  claim if succeeds {
    result.size == books.entries.size and every at in 0..result.size {
      result[at].is_provisional
        == (books.entries[at].pays_foreign()
          and (books.fundings[at].unfunded > 0
            or any draw in books.fundings[at].draws { result[draw.lot].is_provisional }))
    }
  }

  var known = List<Value?>.filled(books.entries.size, none)
  for next in sources_first(books) {
    invariant every at in 0..known.size { known[at] is none or is_marked_rightly(books, known, at) }

    if known[next] is not none { panic("each entry is valued once") }
    known[next] = value_of(books, versions, known, next)
  }

  known.map(value => value else panic("every entry is valued"))
}

fn value_of(books: Ledger, versions: [Budget], known: [Value?], at: Size) -> Value {
  entry = books.entries[at]
  paid = entry.payment() else return Value { cost: 0, is_provisional: false }
  if paid.currency == euro {
    return Value { cost: Euros.units(paid.units), is_provisional: false }
  }

  funding = books.fundings[at]
  var cost = estimate(entry, funding.unfunded, versions), is_provisional = funding.unfunded > 0
  for done, draw in funding.draws {
    invariant every earlier in funding.draws[..done] {
      earlier.lot < known.size and known[earlier.lot] is not none
    }

    invariant is_provisional
      == (funding.unfunded > 0 or any earlier in funding.draws[..done] {
        known[earlier.lot] is some(value) and value.is_provisional
      })

    source = known[draw.lot] else panic("a source is valued before what it funded")
    cost += draw_cost(books.entries[draw.lot], source, draw)
    is_provisional = is_provisional or source.is_provisional
  }

  Value { cost, is_provisional }
}

// The entries' positions, each after those that its cost depends on. The order of dates won't do,
// since a conversion can repay an earlier advance.
fn sources_first(books: Ledger) -> List<Size> {
  order = books.dependencies().reverse_toposort() catch _ { panic("a ledger has no circles") }
  order.map(node => Size(node))
}
