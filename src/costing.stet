// Works out what each payment really cost in euros, by following its funding back to them.
import ./budgets { Budget }
import ./fifo { Draw, Units }
import ./journal { Entry }
import ./ledger { Ledger, is_circle, may_close_circle }
import ./money { Cost, Euros, Money, euro }
import ./problems { Problem }

// A provisional cost may yet change. Most often it includes an estimate at a budgeted rate, in
// place of a missing conversion.
pub data Value { cost: Cost, is_provisional: Bool }

// This fraction of a number of cents, to the nearest cent, with a half going up.
pub spec fn fraction_of(cents: Int, units: Int, size: Int) -> Int {
  opaque

  claim if size > 0 and units == size { result == cents }
  claim if units == 0 { result == 0 }

  if size <= 0 { 0 } else { (2 * cents * units + size).floor_div(2 * size) }
}

// What `units` of a lot are worth, if all `size` of them cost `cost`.
fn worth(cost: Cost, size: Units, units: Units) -> Cost {
  require 0 < size and units <= size
  claim result.units == fraction_of(cost.units, units, size)
  claim if units == size { result == cost }
  claim if units == 0 { result == 0 }
  claim 2 * (result.units * size - cost.units * units).abs() <= size

  Euros.units(cost.units.mul_div(units, size, :half_up) else never)
}

// A draw costs the fall in its lot's worth. Rounding each draw by itself would make or lose cents.
fn share(cost: Cost, size: Units, draw: Draw) -> Cost {
  require draw.available <= size
  claim worth(cost, size, draw.available - draw.units) + result == worth(cost, size, draw.available)
  claim (result.units * size - cost.units * draw.units).abs() <= size

  worth(cost, size, draw.available) - worth(cost, size, draw.available - draw.units)
}

// The size of an entry's receipt and what it cost, given the value of the entry's payment. Euros
// are worth their face, whatever was sold for them.
fn lot(entry: Entry, paid: Value) -> (Units, Cost) {
  receipt = entry.receipt() else panic("a lot is an entry with a receipt")
  (receipt.units, if receipt.currency == euro { Euros.units(receipt.units) } else { paid.cost })
}

// What this many units of an entry's receipt are worth, if its payment cost this many cents.
pub spec fn worth_cents(source: Entry, paid: Int, units: Int) -> Int {
  receipt = source.receipt() else return 0
  fraction_of(if receipt.currency == euro { receipt.units } else { paid }, units, receipt.units)
}

pub spec fn draw_cents(source: Entry, paid: Int, draw: Draw) -> Int {
  worth_cents(source, paid, draw.available) - worth_cents(source, paid, draw.available - draw.units)
}

// What a draw on this entry's receipt cost, given the value of the entry's own payment.
pub fn draw_cost(source: Entry, paid: Value, draw: Draw) -> Cost {
  claim result.units == draw_cents(source, paid.cost.units, draw)

  (size, cost) = lot(source, paid)
  share(cost, size, draw)
}

// What the units that are left of this entry's receipt cost.
pub fn held_cost(source: Entry, paid: Value, left: Units) -> Cost {
  claim result.units == worth_cents(source, paid.cost.units, left)

  (size, cost) = lot(source, paid)
  worth(cost, size, left)
}

// The budgeted value of the part of an entry's payment that has no conversion behind it. Euros need
// none, so they're never estimated.
pub fn estimate(entry: Entry, unfunded: Units, versions: [Budget]) -> Cost {
  claim if succeeds { result.units == estimated_cents(entry, unfunded, versions) }

  paid = entry.payment() else return 0
  if unfunded == 0 or paid.currency == euro { return 0 }
  budgets.value_on(versions, Money { ..paid, units: unfunded }, entry.date(), entry.id())
}

// The budgeted value of the unfunded part of a payment in another currency than euros.
pub spec fn estimated_cents(entry: Entry, unfunded: Units, versions: [Budget]) -> Int {
  paid = entry.payment() else return 0
  if unfunded == 0 or paid.currency == euro { return 0 }
  part = Money { ..paid, units: unfunded }
  if budgets.value_on(versions, part, entry.date(), entry.id()) returns value {
    value.units
  } else {
    0
  }
}

// What a draw of money that came back counts for in the payment at `at`. It borrows the real rate
// of one purchase of its currency, and is an estimate if there's none.
pub fn borrowed_value(books: Ledger, versions: [Budget], at: Size, draw: Draw) -> Value {
  require at < books.entries.size
  claim if succeeds {
    result.cost.units == borrowed_cents(books, versions, at, draw)
      and result.is_provisional == (books.circles.rates[draw.lot] is none)
  }

  purchase = books.circles.rates[draw.lot] else return Value {
    cost: estimate(books.entries[at], draw.units, versions),
    is_provisional: true,
  }

  cents = purchase.cents.mul_div(draw.units, purchase.units, :half_up) else fail Problem.too_large
  Value { cost: Euros.units(cents), is_provisional: false }
}

pub spec fn borrowed_cents(books: Ledger, versions: [Budget], at: Int, draw: Draw) -> Int {
  if not (0 <= at < books.entries.size and draw.lot < books.entries.size) { return 0 }
  if books.circles.rates[draw.lot] is some(purchase) {
    fraction_of(purchase.cents, draw.units, purchase.units)
  } else {
    estimated_cents(books.entries[at], draw.units, versions)
  }
}

// The cents that all the money which came back is valued at.
pub fn borrowed_total(books: Ledger, versions: [Budget]) -> i128 {
  var total: i128 = 0
  for at, funding in books.fundings {
    for draw in funding.draws {
      if books.came_back(at, draw) {
        total += borrowed_value(books, versions, at, draw).cost.units
      }
    }
  }

  total
}

// A draw's share of its lot, given the cents that each entry's payment cost.
pub spec fn share_cents(entries: [Entry], costs: [Int], draw: Draw) -> Int {
  if draw.lot < entries.size and draw.lot < costs.size {
    draw_cents(entries[draw.lot], costs[draw.lot], draw)
  } else {
    0
  }
}

// What these draws count for in the payment at `at`.
pub spec fn drawn_cents(
  books: Ledger,
  versions: [Budget],
  costs: [Int],
  at: Int,
  draws: [Draw],
) -> Int {
  draws.sum(draw => if is_circle(books, at, draw) {
    borrowed_cents(books, versions, at, draw)
  } else {
    share_cents(books.entries, costs, draw)
  })
}

// Whether a payment in euros costs its face, and any other costs its share of each conversion that
// funded it, the borrowed value of any money that came back, and an estimate for the rest.
pub spec fn is_costed_rightly(books: Ledger, versions: [Budget], costs: [Int], at: Int) -> Bool {
  0 <= at < books.entries.size
    and at < costs.size
    and costs[at]
      == if books.entries[at].pays_foreign() {
        estimated_cents(books.entries[at], books.fundings[at].unfunded, versions)
          + drawn_cents(books, versions, costs, at, books.fundings[at].draws)
      } else {
        books.entries[at].payment()?.units else 0
      }
}

pub spec fn cents_of(valued: [Value]) -> [Int] { valued.map(value => value.cost.units) }
spec fn cents_so_far(known: [Value?]) -> [Int] { known.map(value => value?.cost.units else 0) }

pub spec fn marks_of(valued: [Value]) -> [Bool] { valued.map(value => value.is_provisional) }

spec fn marks_so_far(known: [Value?]) -> [Bool] {
  known.map(value => value?.is_provisional else false)
}

// Whether a draw makes the payment at `at` provisional, given which entries' payments are.
spec fn is_estimate(books: Ledger, marks: [Bool], at: Int, draw: Draw) -> Bool {
  if is_circle(books, at, draw) { return books.circles.rates[draw.lot] is none }
  (draw.lot < marks.size and marks[draw.lot]) or may_close_circle(books, at, draw)
}

// Whether a payment is provisional exactly when it's in another currency than euros, and part of it
// is unfunded, is funded by a provisional conversion, came back and has no real rate to borrow, or
// may yet turn out to have come back.
pub spec fn is_marked_rightly(books: Ledger, marks: [Bool], at: Int) -> Bool {
  if not (0 <= at < books.entries.size and at < marks.size) { return false }
  funding = books.fundings[at]
  has_estimate = funding.unfunded > 0
    or any draw in funding.draws { is_estimate(books, marks, at, draw) }
  marks[at] == (books.entries[at].pays_foreign() and has_estimate)
}

// Whether each of these draws has a known source, or came back and needs none.
spec fn are_known(books: Ledger, known: [Value?], at: Int, draws: [Draw]) -> Bool {
  every draw in draws {
    is_circle(books, at, draw) or (draw.lot < known.size and known[draw.lot] is not none)
  }
}

// Whether each payment has its right cost and mark.
pub spec fn are_values_of(valued: [Value], books: Ledger, versions: [Budget]) -> Bool {
  opaque
  valued.size == books.entries.size and every at in 0..valued.size {
    is_marked_rightly(books, marks_of(valued), at)
      and is_costed_rightly(books, versions, cents_of(valued), at)
  }
}

// The value of each entry's payment. An installment's is zero.
pub fn values(books: Ledger, versions: [Budget]) -> List<Value> {
  claim if succeeds { are_values_of(result, books, versions) }

  var known = List<Value?>.filled(books.entries.size, none)
  for next in sources_first(books) {
    invariant every at in 0..known.size {
      if known[at] is not none and books.entries[at].pays_foreign() {
        are_known(books, known, at, books.fundings[at].draws)
      }
    }

    invariant every at in 0..known.size {
      known[at] is none or is_marked_rightly(books, marks_so_far(known), at)
    }

    // A cost stays right, since those of its sources were known before it and never change.
    invariant every at in 0..known.size {
      known[at] is none or is_costed_rightly(books, versions, cents_so_far(known), at)
    }

    if known[next] is not none { panic("each entry is valued once") }
    spec before = known
    known[next] = value_of(books, versions, known, next)
    prove every at in 0..known.size {
      if known[at] is not none { is_costed_rightly(books, versions, cents_so_far(known), at) }
    } by {
      if books.entries[at].pays_foreign() {
        only_sources_count(books, versions, cents_so_far(before), cents_so_far(known), at)
      }
    }
  }

  known.map(value => value else panic("every entry is valued"))
}

proof fn only_sources_count(books: Ledger, versions: [Budget], a: [Int], b: [Int], at: Int) {
  require 0 <= at < books.entries.size, a.size == b.size

  spec draws = books.fundings[at].draws

  require every draw in draws {
    is_circle(books, at, draw) or (draw.lot < a.size and a[draw.lot] == b[draw.lot])
  }

  claim drawn_cents(books, versions, a, at, draws) == drawn_cents(books, versions, b, at, draws)
}

fn value_of(books: Ledger, versions: [Budget], known: [Value?], at: Size) -> Value {
  entry = books.entries[at]
  paid = entry.payment() else return Value { cost: 0, is_provisional: false }
  if paid.currency == euro {
    return Value { cost: Euros.units(paid.units), is_provisional: false }
  }

  funding = books.fundings[at]
  var cost = estimate(entry, funding.unfunded, versions), is_provisional = funding.unfunded > 0
  for done, draw in funding.draws {
    invariant are_known(books, known, at, funding.draws[..done])
    invariant is_provisional
      == (funding.unfunded > 0 or any earlier in funding.draws[..done] {
        is_estimate(books, marks_so_far(known), at, earlier)
      })

    invariant cost.units
      == estimated_cents(entry, funding.unfunded, versions)
        + drawn_cents(books, versions, cents_so_far(known), at, funding.draws[..done])

    part = if books.came_back(at, draw) {
      borrowed_value(books, versions, at, draw)
    } else {
      source = known[draw.lot] else panic("a source is valued before what it funded")
      Value {
        cost: draw_cost(books.entries[draw.lot], source, draw),
        is_provisional: source.is_provisional or books.may_come_back(at, draw),
      }
    }

    cost += part.cost
    is_provisional = is_provisional or part.is_provisional
  }

  Value { cost, is_provisional }
}

// The entries' positions, each after those that its cost depends on. The order of dates won't do,
// since a conversion can repay an earlier advance.
fn sources_first(books: Ledger) -> List<Size> {
  order = books.dependencies().reverse_toposort() catch _ { panic("no cost depends on itself") }
  order.map(node => Size(node))
}
