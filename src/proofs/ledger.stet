// The lemmas behind the ledger's claims.
part of ledger

// Whether these are a currency's lots, after the first `count` entries have paid from the oldest.
spec fn has_paid(lots: [Units], entries: [Entry], currency: Currency, count: Int) -> Bool {
  lots.size == entries.size and 0 <= count <= entries.size and every end in 0..=lots.size {
    received = entries[..end].sum(entry => entry.received_in(currency))
    lots[..end].sum() == max(received - entries[..count].sum(entry => paid_in(entry, currency)), 0)
  }
}

proof fn queue_has_what_is_left(lots: [Units], entries: [Entry], currency: Currency, count: Int) {
  require has_paid(lots, entries, currency, count)
  claim every lot in 0..entries.size {
    lots[lot]
      == if entries[lot].received_in(currency) > 0 { left_of(entries, lot, count) } else { 0 }
  }
}

proof fn payment_is_matched(
  entries: [Entry],
  currency: Currency,
  at: Int,
  before: [Units],
  after: [Units],
  funding: Funding,
) {
  require 0 <= at < entries.size, paid_in(entries[at], currency) > 0
  require has_paid(before, entries, currency, at), after.size == before.size
  require every end in 0..=after.size {
    after[..end].sum() == max(before[..end].sum() - paid_in(entries[at], currency), 0)
  }

  require funding.draws.sum(draw => draw.units) + funding.unfunded == paid_in(entries[at], currency)
  require every lot in 0..after.size { after[lot] + drawn_from(funding.draws, lot) == before[lot] }
  require every draw in funding.draws {
    draw.lot < before.size
      and draw.available == before[draw.lot]
      and after[draw.lot] == draw.available - draw.units
  }

  claim has_paid(after, entries, currency, at + 1)
  claim is_matched(entries, at, funding)

  prove entries[..at + 1].sum(entry => paid_in(entry, currency))
    == entries[..at].sum(entry => paid_in(entry, currency)) + paid_in(entries[at], currency)

  queue_has_what_is_left(after, entries, currency, at + 1)
  prove every lot in 0..entries.size {
    before[lot] - after[lot] == due_from(entries, lot, at)
      and before[lot] <= entries[lot].received_in(currency)
  }
}

proof fn no_payment_needs_nothing(entries: [Entry], at: Int) {
  require 0 <= at < entries.size
  claim if entries[at].payment() is none { is_matched(entries, at, Funding {}) }

  prove every lot in 0..entries.size {
    entries[at].payment() is not none or due_from(entries, lot, at) == 0
  }
}

proof fn matching_uses_each_unit_once(books: Ledger) {
  require every at, funding in books.fundings { is_matched(books.entries, at, funding) }
  require every lot, units in books.left {
    units == left_of(books.entries, lot, books.entries.size)
  }

  claim uses_each_unit_once(books)

  prove every lot, entry in books.entries {
    every unit in 1..=(entry.receipt()?.units else 0) {
      times_spent(books.fundings, lot, unit) == Int(unit > books.left[lot])
    }
  } by {
    spent_once_so_far(books.entries, books.fundings, books.entries.size, lot, unit)
  }
}

// A unit was taken by one of the first `count` payments if it's gone by then, and otherwise by
// none.
proof fn spent_once_so_far(entries: [Entry], fundings: [Funding], count: Int, lot: Int, unit: Int) {
  require fundings.size == entries.size, 0 <= count <= entries.size, 0 <= lot < entries.size
  require every at, funding in fundings { is_matched(entries, at, funding) }
  require 1 <= unit <= (entries[lot].receipt()?.units else 0)
  claim times_spent(fundings[..count], lot, unit) == Int(unit > left_of(entries, lot, count))
  decreases count

  if count > 0 {
    at = count - 1
    spent_once_so_far(entries, fundings, at, lot, unit)
    taken_once(fundings[at].draws, lot, unit, left_of(entries, lot, at), due_from(entries, lot, at))
  }
}

// If each draw on a lot takes all that's due from it, and no more than that is drawn, there's at
// most one.
proof fn taken_once(draws: [Draw], lot: Int, unit: Int, available: Int, due: Int) {
  require every draw in draws {
    draw.lot != lot or (draw.available == available and draw.units == due)
  }

  require drawn_from(draws, lot) <= due
  claim drawn_from(draws, lot) >= 0
  claim times_taken(draws, lot, unit) == Int(available - drawn_from(draws, lot) < unit <= available)
  decreases draws.size

  if draws.size > 0 {
    taken_once(draws[..draws.size - 1], lot, unit, available, due)
  }
}
