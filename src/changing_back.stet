// Gains and losses on changing money back, either into euros or to repay its own advance. They
// belong to no line.
import ./budgets { Budget }
import ./costing { Value, borrowed_cents, cents_of, share_cents }
import ./exchange { Difference, Outcome }
import ./fifo { Draw }
import ./ledger { Ledger, is_circle }
import ./money { Euros, euro }

// The euros that an entry bought, less what it cost.
pub spec fn gain_in_euros(books: Ledger, costs: [Int], at: Int) -> Int {
  if buys_euros(books, at) and at < costs.size {
    books.entries[at].received_in(euro) - costs[at]
  } else {
    0
  }
}

spec fn buys_euros(books: Ledger, at: Int) -> Bool {
  0 <= at < books.entries.size
    and books.entries[at] is :conversion(conversion)
    and conversion.bought.currency == euro
}

// The value of money that came back, less its share of the conversion that brought it.
pub spec fn gain_on(books: Ledger, versions: [Budget], costs: [Int], at: Int, draw: Draw) -> Int {
  if not is_circle(books, at, draw) { return 0 }
  borrowed_cents(books, versions, at, draw) - share_cents(books.entries, costs, draw)
}

spec fn draws_at(books: Ledger, at: Int) -> [Draw] {
  if 0 <= at < books.entries.size { books.fundings[at].draws } else { [] }
}

// All that an entry gained in those two ways, given what each entry's payment cost.
pub spec fn gained_at(books: Ledger, versions: [Budget], costs: [Int], at: Int) -> Int {
  opaque
  gain_in_euros(books, costs, at)
    + draws_at(books, at).sum(draw => gain_on(books, versions, costs, at, draw))
}

spec fn is_marked(values: [Value], at: Int) -> Bool {
  0 <= at < values.size and values[at].is_provisional
}

// Whether this is money that came back, and either its value or its share is provisional.
spec fn is_unsettled(books: Ledger, values: [Value], at: Int, draw: Draw) -> Bool {
  is_circle(books, at, draw)
    and (books.circles.rates[draw.lot] is none or is_marked(values, draw.lot))
}

spec fn unsettled_on(
  books: Ledger,
  versions: [Budget],
  values: [Value],
  at: Int,
  draw: Draw,
) -> Int {
  if not is_unsettled(books, values, at, draw) { return 0 }
  gain_on(books, versions, cents_of(values), at, draw)
}

// The part of an entry's gain that's provisional.
spec fn unsettled_at(books: Ledger, versions: [Budget], values: [Value], at: Int) -> Int {
  (if is_marked(values, at) { gain_in_euros(books, cents_of(values), at) } else { 0 })
    + draws_at(books, at).sum(draw => unsettled_on(books, versions, values, at, draw))
}

// Whether there's any such part, even of zero.
spec fn has_estimate_at(books: Ledger, values: [Value], at: Int) -> Bool {
  (buys_euros(books, at) and is_marked(values, at))
    or any draw in draws_at(books, at) { is_unsettled(books, values, at, draw) }
}

// Whether all the gains and losses are netted, and only the final ones are settled.
pub spec fn is_outcome(
  netted: Outcome,
  books: Ledger,
  versions: [Budget],
  values: [Value],
) -> Bool {
  opaque
  all = range_list(0, books.entries.size)
  unsettled = all.sum(at => unsettled_at(books, versions, values, at))
  gain = all.sum(at => gained_at(books, versions, cents_of(values), at)) - unsettled
  netted.to_return.units == max(gain, 0)
    and netted.to_absorb.units == max(-gain, 0)
    and netted.unsettled.units == unsettled
    and netted.is_provisional
      == any at in 0..books.entries.size { has_estimate_at(books, values, at) }
}

pub fn outcome(books: Ledger, versions: [Budget], values: [Value]) -> Outcome {
  claim if succeeds { is_outcome(result, books, versions, values) }

  found = differences(books, versions, values)
  prove found.filter(item => not item.is_provisional).sum(item => item.gain.units)
    == gain_of(found) - unsettled_of(found)
  exchange.net(found)
}

// A gain on changing back is only provisional if some payment is.
pub proof fn shows_in_values(netted: Outcome, books: Ledger, versions: [Budget], values: [Value]) {
  require is_outcome(netted, books, versions, values),
    costing.are_values_of(values, books, versions)
  claim if netted.is_provisional { values.any(value => value.is_provisional) }
}

spec fn gain_of(listed: [Difference]) -> Int { listed.sum(item => item.gain.units) }

spec fn unsettled_of(listed: [Difference]) -> Int {
  listed.filter(item => item.is_provisional).sum(item => item.gain.units)
}

pub fn differences(books: Ledger, versions: [Budget], values: [Value]) -> List<Difference> {
  spec all = range_list(0, books.entries.size)

  claim if succeeds {
    gain_of(result) == all.sum(at => gained_at(books, versions, cents_of(values), at))
      and unsettled_of(result) == all.sum(at => unsettled_at(books, versions, values, at))
      and result.any(item => item.is_provisional)
        == any at in 0..books.entries.size { has_estimate_at(books, values, at) }
  }

  var found = List<Difference>()
  for at in 0..books.entries.size {
    invariant gain_of(found)
      == range_list(0, at).sum(done => gained_at(books, versions, cents_of(values), done))
    invariant unsettled_of(found)
      == range_list(0, at).sum(done => unsettled_at(books, versions, values, done))
    invariant found.any(item => item.is_provisional)
      == any done in 0..at { has_estimate_at(books, values, done) }

    found.append(differences_at(books, versions, values, at))
  }

  found
}

fn differences_at(
  books: Ledger,
  versions: [Budget],
  values: [Value],
  at: Size,
) -> List<Difference> {
  claim if succeeds {
    gain_of(result) == gained_at(books, versions, cents_of(values), at)
      and unsettled_of(result) == unsettled_at(books, versions, values, at)
      and result.any(item => item.is_provisional) == has_estimate_at(books, values, at)
  }

  var found = List<Difference>()
  draws = books.fundings[at].draws
  for done, draw in draws {
    invariant gain_of(found)
      == draws[..done].sum(earlier => gain_on(books, versions, cents_of(values), at, earlier))
    invariant unsettled_of(found)
      == draws[..done].sum(earlier => unsettled_on(books, versions, values, at, earlier))
    invariant found.any(item => item.is_provisional)
      == any earlier in draws[..done] { is_unsettled(books, values, at, earlier) }

    if not books.came_back(at, draw) { continue }
    value = costing.borrowed_value(books, versions, at, draw)
    source = values[draw.lot]
    found.push(Difference {
      gain: value.cost - costing.draw_cost(books.entries[draw.lot], source, draw),
      is_provisional: value.is_provisional or source.is_provisional,
    })
  }

  if books.entries[at] is :conversion(conversion) and conversion.bought.currency == euro {
    gain = Euros.units(conversion.bought.units) - values[at].cost
    found.push(Difference { gain, is_provisional: values[at].is_provisional })
  }

  found
}
