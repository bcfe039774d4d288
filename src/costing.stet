// Works out what each payment really cost in euros, by following its funding back to them.
import ./budgets { Budget }
import ./fifo { Draw, Units }
import ./journal { Entry }
import ./ledger { Ledger }
import ./money { Cost, Euros, Money, euro }

// A provisional cost includes an estimate at a budgeted rate, in place of a missing conversion.
pub data Value { cost: Cost, is_provisional: Bool }

// This fraction of a number of cents, to the nearest cent, with a half going up.
pub spec fn fraction_of(cents: Int, units: Int, size: Int) -> Int {
  opaque

  claim if size > 0 and units == size { result == cents }
  claim if units == 0 { result == 0 }

  if size <= 0 { 0 } else { (2 * cents * units + size).floor_div(2 * size) }
}

// What `units` of a lot are worth, if all `size` of them cost `cost`.
fn worth(cost: Cost, size: Units, units: Units) -> Cost {
  require 0 < size and units <= size
  claim result.units == fraction_of(cost.units, units, size)
  claim if units == size { result == cost }
  claim if units == 0 { result == 0 }
  claim 2 * (result.units * size - cost.units * units).abs() <= size

  Euros.units(cost.units.mul_div(units, size, :half_up) else never)
}

// A draw costs the fall in its lot's worth. Rounding each draw by itself would make or lose cents.
fn share(cost: Cost, size: Units, draw: Draw) -> Cost {
  require draw.available <= size
  claim worth(cost, size, draw.available - draw.units) + result == worth(cost, size, draw.available)
  claim (result.units * size - cost.units * draw.units).abs() <= size

  worth(cost, size, draw.available) - worth(cost, size, draw.available - draw.units)
}

// The size of an entry's receipt and what it cost, given the value of the entry's payment. Euros
// are worth their face, whatever was sold for them.
fn lot(entry: Entry, paid: Value) -> (Units, Cost) {
  receipt = entry.receipt() else panic("a lot is an entry with a receipt")
  (receipt.units, if receipt.currency == euro { Euros.units(receipt.units) } else { paid.cost })
}

// What this many units of an entry's receipt are worth, if its payment cost this many cents.
pub spec fn worth_cents(source: Entry, paid: Int, units: Int) -> Int {
  receipt = source.receipt() else return 0
  fraction_of(if receipt.currency == euro { receipt.units } else { paid }, units, receipt.units)
}

pub spec fn draw_cents(source: Entry, paid: Int, draw: Draw) -> Int {
  worth_cents(source, paid, draw.available) - worth_cents(source, paid, draw.available - draw.units)
}

// What a draw on this entry's receipt cost, given the value of the entry's own payment.
pub fn draw_cost(source: Entry, paid: Value, draw: Draw) -> Cost {
  claim result.units == draw_cents(source, paid.cost.units, draw)

  (size, cost) = lot(source, paid)
  share(cost, size, draw)
}

// What the units that are left of this entry's receipt cost.
pub fn held_cost(source: Entry, paid: Value, left: Units) -> Cost {
  claim result.units == worth_cents(source, paid.cost.units, left)

  (size, cost) = lot(source, paid)
  worth(cost, size, left)
}

// The budgeted value of the part of an entry's payment that has no conversion behind it. Euros need
// none, so they're never estimated.
pub fn estimate(entry: Entry, unfunded: Units, versions: [Budget]) -> Cost {
  claim if succeeds { result.units == estimated_cents(entry, unfunded, versions) }

  paid = entry.payment() else return 0
  if unfunded == 0 or paid.currency == euro { return 0 }
  budgets.value_on(versions, Money { ..paid, units: unfunded }, entry.date(), entry.id())
}

// The budgeted value of the unfunded part of a payment in another currency than euros.
pub spec fn estimated_cents(entry: Entry, unfunded: Units, versions: [Budget]) -> Int {
  paid = entry.payment() else return 0
  if unfunded == 0 or paid.currency == euro { return 0 }
  part = Money { ..paid, units: unfunded }
  if budgets.value_on(versions, part, entry.date(), entry.id()) returns value {
    value.units
  } else {
    0
  }
}

// What these draws cost, given the cents that each entry's payment cost.
pub spec fn drawn_cents(entries: [Entry], costs: [Int], draws: [Draw]) -> Int {
  draws.sum(draw => if draw.lot < entries.size and draw.lot < costs.size {
    draw_cents(entries[draw.lot], costs[draw.lot], draw)
  } else {
    0
  })
}

// Whether a payment in euros costs its face, and any other costs its share of each conversion that
// funded it and an estimate for the rest.
pub spec fn is_costed_rightly(books: Ledger, versions: [Budget], costs: [Int], at: Int) -> Bool {
  0 <= at < books.entries.size
    and at < costs.size
    and costs[at]
      == if books.entries[at].pays_foreign() {
        estimated_cents(books.entries[at], books.fundings[at].unfunded, versions)
          + drawn_cents(books.entries, costs, books.fundings[at].draws)
      } else {
        books.entries[at].payment()?.units else 0
      }
}

pub spec fn cents_of(valued: [Value]) -> [Int] { valued.map(value => value.cost.units) }
spec fn cents_so_far(known: [Value?]) -> [Int] { known.map(value => value?.cost.units else 0) }

// Whether an entry's value is known, and is provisional just when it should be.
spec fn is_marked_rightly(books: Ledger, known: [Value?], at: Int) -> Bool {
  draws = books.fundings[at].draws
  known[at] is some(value)
    and if books.entries[at].pays_foreign() {
      (every draw in draws { draw.lot < known.size and known[draw.lot] is not none })
        and value.is_provisional
          == (books.fundings[at].unfunded > 0
            or any draw in draws { known[draw.lot] is some(source) and source.is_provisional })
    } else {
      not value.is_provisional
    }
}

// Whether each payment has its right cost, and is provisional exactly when it's in another currency
// than euros and part of it is unfunded, or is funded by a conversion that's provisional itself.
pub spec fn are_values_of(valued: [Value], books: Ledger, versions: [Budget]) -> Bool {
  opaque
  valued.size == books.entries.size and every at, value in valued {
    funding = books.fundings[at]
    has_estimate = funding.unfunded > 0
      or any draw in funding.draws { draw.lot < valued.size and valued[draw.lot].is_provisional }
    value.is_provisional == (books.entries[at].pays_foreign() and has_estimate)
      and is_costed_rightly(books, versions, cents_of(valued), at)
  }
}

// The value of each entry's payment. An installment's is zero.
pub fn values(books: Ledger, versions: [Budget]) -> List<Value> {
  claim if succeeds { are_values_of(result, books, versions) }

  var known = List<Value?>.filled(books.entries.size, none)
  for next in sources_first(books) {
    invariant every at in 0..known.size { known[at] is none or is_marked_rightly(books, known, at) }

    // A cost stays right, since those of its sources were known before it and never change.
    invariant every at in 0..known.size {
      known[at] is none or is_costed_rightly(books, versions, cents_so_far(known), at)
    }

    if known[next] is not none { panic("each entry is valued once") }
    spec before = known
    known[next] = value_of(books, versions, known, next)
    prove every at in 0..known.size {
      if known[at] is not none { is_costed_rightly(books, versions, cents_so_far(known), at) }
    } by {
      if books.entries[at].pays_foreign() {
        only_sources_count(
          books.entries,
          cents_so_far(before),
          cents_so_far(known),
          books.fundings[at].draws,
        )
      }
    }
  }

  known.map(value => value else panic("every entry is valued"))
}

proof fn only_sources_count(entries: [Entry], a: [Int], b: [Int], draws: [Draw]) {
  require a.size == b.size, every draw in draws { draw.lot < a.size and a[draw.lot] == b[draw.lot] }
  claim drawn_cents(entries, a, draws) == drawn_cents(entries, b, draws)
}

fn value_of(books: Ledger, versions: [Budget], known: [Value?], at: Size) -> Value {
  entry = books.entries[at]
  paid = entry.payment() else return Value { cost: 0, is_provisional: false }
  if paid.currency == euro {
    return Value { cost: Euros.units(paid.units), is_provisional: false }
  }

  funding = books.fundings[at]
  var cost = estimate(entry, funding.unfunded, versions), is_provisional = funding.unfunded > 0
  for done, draw in funding.draws {
    invariant every earlier in funding.draws[..done] {
      earlier.lot < known.size and known[earlier.lot] is not none
    }

    invariant is_provisional
      == (funding.unfunded > 0 or any earlier in funding.draws[..done] {
        known[earlier.lot] is some(value) and value.is_provisional
      })

    invariant cost.units
      == estimated_cents(entry, funding.unfunded, versions)
        + drawn_cents(books.entries, cents_so_far(known), funding.draws[..done])

    source = known[draw.lot] else panic("a source is valued before what it funded")
    cost += draw_cost(books.entries[draw.lot], source, draw)
    is_provisional = is_provisional or source.is_provisional
  }

  Value { cost, is_provisional }
}

// The entries' positions, each after those that its cost depends on. The order of dates won't do,
// since a conversion can repay an earlier advance.
fn sources_first(books: Ledger) -> List<Size> {
  order = books.dependencies().reverse_toposort() catch _ { panic("a ledger has no circles") }
  order.map(node => Size(node))
}
