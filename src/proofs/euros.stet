// Why the euros add up across a grant. What a conversion cost is shared out exactly among the draws
// on it and what's left, so every euro that was changed is spent, changed back or still held.
import ../budgets { Budget }
import ../changing_back { gained_at }
import ../costing { Value, cents_of, estimated_cents, worth_cents }
import ../fifo { Draw, Funding, times_taken }
import ../grants { Grant }
import ../journal { Entry }
import ../ledger { Ledger }
import ../money { euro }

// What each entry adds to the figures in Funds.
pub spec fn installment_cents(entry: Entry) -> Int {
  if entry is :installment(installment) { installment.amount.units } else { 0 }
}

pub spec fn advanced_at(books: Ledger, versions: [Budget], at: Int) -> Int {
  if not (0 <= at < books.entries.size) { return 0 }
  estimated_cents(books.entries[at], books.fundings[at].unfunded, versions)
}

pub spec fn spent_at(entries: [Entry], costs: [Int], at: Int) -> Int {
  if 0 <= at < entries.size and at < costs.size and entries[at] is :expense(_) {
    costs[at]
  } else {
    0
  }
}

pub spec fn held_at(books: Ledger, costs: [Int], at: Int) -> Int {
  if 0 <= at < books.left.size { abroad(books.entries, costs, at, books.left[at]) } else { 0 }
}

spec fn euros_kept(entry: Entry) -> Int {
  entry.received_in(euro) - entry.spent_in(euro) - entry.converted_from(euro)
}

// What this many units of a receipt are worth, if it's in another currency than euros.
pub spec fn abroad(entries: [Entry], costs: [Int], lot: Int, units: Int) -> Int {
  opaque
  if not (0 <= lot < entries.size and lot < costs.size) { return 0 }
  receipt = entries[lot].receipt() else return 0
  if receipt.currency == euro { 0 } else { worth_cents(entries[lot], costs[lot], units) }
}

spec fn size_of(entries: [Entry], lot: Int) -> Int {
  if 0 <= lot < entries.size { entries[lot].receipt()?.units else 0 } else { 0 }
}

// The fall in a lot's worth from one draw, counting only its units up to number `top`.
spec fn fall(entries: [Entry], costs: [Int], draw: Draw, lot: Int, top: Int) -> Int {
  if draw.lot != lot { return 0 }
  abroad(entries, costs, lot, min(draw.available, top))
    - abroad(entries, costs, lot, min(draw.available - draw.units, top))
}

spec fn draw_abroad(entries: [Entry], costs: [Int], draw: Draw) -> Int {
  abroad(entries, costs, draw.lot, draw.available)
    - abroad(entries, costs, draw.lot, draw.available - draw.units)
}

spec fn drawn_abroad(entries: [Entry], costs: [Int], draws: [Draw]) -> Int {
  draws.sum(draw => draw_abroad(entries, costs, draw))
}

spec fn draws_of(fundings: [Funding]) -> [Draw] { fundings.flat_map(funding => funding.draws) }

// One more unit adds its worth once for each draw that took it.
proof fn one_more_unit(entries: [Entry], costs: [Int], draws: [Draw], lot: Int, top: Int) {
  claim draws.sum(draw => fall(entries, costs, draw, lot, top))
    == draws.sum(draw => fall(entries, costs, draw, lot, top - 1))
      + times_taken(draws, lot, top) * (
        abroad(entries, costs, lot, top) - abroad(entries, costs, lot, top - 1)
      )
  decreases draws.size

  if draws.size > 0 {
    one_more_unit(entries, costs, draws[..draws.size - 1], lot, top)
  }
}

// Draws that take each unit above `left` once cost just the fall in the lot's worth.
proof fn lot_is_shared_out(
  entries: [Entry],
  costs: [Int],
  draws: [Draw],
  lot: Int,
  left: Int,
  top: Int,
) {
  require 0 <= left, 0 <= top
  require every unit in 1..=top { times_taken(draws, lot, unit) == Int(unit > left) }
  claim draws.sum(draw => fall(entries, costs, draw, lot, top))
    == abroad(entries, costs, lot, top) - abroad(entries, costs, lot, min(left, top))
  decreases top

  if top > 0 {
    lot_is_shared_out(entries, costs, draws, lot, left, top - 1)
    one_more_unit(entries, costs, draws, lot, top)
  }
}

// A draw is on just one lot.
proof fn falls_in_one_lot(entries: [Entry], costs: [Int], draw: Draw, count: Int) {
  require 0 <= count, draw.available <= size_of(entries, draw.lot)
  claim range_list(0, count).sum(lot => fall(entries, costs, draw, lot, size_of(entries, lot)))
    == if draw.lot < count { draw_abroad(entries, costs, draw) } else { 0 }
  decreases count

  if count > 0 { falls_in_one_lot(entries, costs, draw, count - 1) }
}

spec fn used_at(books: Ledger, costs: [Int], lot: Int) -> Int {
  abroad(books.entries, costs, lot, size_of(books.entries, lot)) - held_at(books, costs, lot)
}

// All the draws together cost what the receipts did, less what's left of them.
proof fn all_is_shared_out(books: Ledger, costs: [Int]) {
  require ledger.is_sound(books)
  claim books.fundings.sum(funding => drawn_abroad(books.entries, costs, funding.draws))
    == range_list(0, books.entries.size).sum(lot => used_at(books, costs, lot))

  entries = books.entries
  draws = draws_of(books.fundings)
  lots = range_list(0, entries.size)
  draws_are_within_lots(books)
  prove every draw in draws {
    draw_abroad(entries, costs, draw)
      == lots.sum(lot => fall(entries, costs, draw, lot, size_of(entries, lot)))
  } by {
    falls_in_one_lot(entries, costs, draw, entries.size)
  }

  prove every lot in lots {
    used_at(books, costs, lot)
      == draws.sum(draw => fall(entries, costs, draw, lot, size_of(entries, lot)))
  } by {
    units_are_taken_once(books, lot)
    lot_is_shared_out(entries, costs, draws, lot, books.left[lot], size_of(entries, lot))
  }

  sum_by_rows_or_columns(
    draws,
    lots,
    (draw, lot) => fall(entries, costs, draw, lot, size_of(entries, lot)),
    draw => draw_abroad(entries, costs, draw),
    lot => used_at(books, costs, lot),
  )
  cost_by_payment(entries, costs, books.fundings)
}

proof fn draws_are_within_lots(books: Ledger) {
  require ledger.is_sound(books)
  claim every draw in draws_of(books.fundings) {
    draw.available <= size_of(books.entries, draw.lot)
  }

  prove every at, funding in books.fundings {
    every draw in funding.draws { draw.available <= size_of(books.entries, draw.lot) }
  } by {
    prove ledger.is_matched(books.entries, at, funding)
  }
}

proof fn units_are_taken_once(books: Ledger, lot: Int) {
  require ledger.is_sound(books), 0 <= lot < books.entries.size
  claim books.left[lot] <= size_of(books.entries, lot)
  claim every unit in 1..=size_of(books.entries, lot) {
    times_taken(draws_of(books.fundings), lot, unit) == Int(unit > books.left[lot])
  } by {
    count_by_payment(books.fundings, lot, unit)
  }
}

proof fn count_by_payment(fundings: [Funding], lot: Int, unit: Int) {
  claim times_taken(draws_of(fundings), lot, unit) == ledger.times_spent(fundings, lot, unit)
}

proof fn cost_by_payment(entries: [Entry], costs: [Int], fundings: [Funding]) {
  claim drawn_abroad(entries, costs, draws_of(fundings))
    == fundings.sum(funding => drawn_abroad(entries, costs, funding.draws))
}

// What one entry brings in, less what it spends and keeps in euros, is what it adds abroad.
proof fn entry_adds_up(books: Ledger, versions: [Budget], costs: [Int], at: Int) {
  require 0 <= at < books.entries.size, costs.size == books.entries.size
  require ledger.is_matched(books.entries, at, books.fundings[at])
  require costing.is_costed_rightly(books, versions, costs, at)
  claim installment_cents(books.entries[at])
      + advanced_at(books, versions, at)
      + gained_at(books, versions, costs, at)
      - spent_at(books.entries, costs, at)
      - euros_kept(books.entries[at])
    == abroad(books.entries, costs, at, size_of(books.entries, at))
      - drawn_abroad(books.entries, costs, books.fundings[at].draws)
}

spec fn surplus(books: Ledger, versions: [Budget], costs: [Int], count: Int) -> Int {
  if not (0 <= count <= books.entries.size) { return 0 }
  books.entries[..count].sum(installment_cents)
    + range_list(0, count).sum(at => advanced_at(books, versions, at))
    + range_list(0, count).sum(at => gained_at(books, versions, costs, at))
    - range_list(0, count).sum(at => spent_at(books.entries, costs, at))
    - range_list(0, count).sum(at => held_at(books, costs, at))
    - books.entries[..count].sum(euros_kept)
}

proof fn entries_add_up(books: Ledger, versions: [Budget], values: [Value], count: Int) {
  require ledger.is_sound(books), costing.are_values_of(values, books, versions)
  require 0 <= count <= books.entries.size
  claim surplus(books, versions, cents_of(values), count)
    == range_list(0, count).sum(lot => used_at(books, cents_of(values), lot))
      - books.fundings[..count].sum(
        funding => drawn_abroad(books.entries, cents_of(values), funding.draws)
      )
  decreases count

  if count > 0 {
    entries_add_up(books, versions, values, count - 1)
    entry_adds_up(books, versions, cents_of(values), count - 1)
  }
}

pub proof fn euros_add_up(books: Ledger, versions: [Budget], values: [Value]) {
  require ledger.is_sound(books), costing.are_values_of(values, books, versions)

  spec costs = cents_of(values)
  spec all = range_list(0, books.entries.size)

  claim books.entries.sum(installment_cents)
      + all.sum(at => advanced_at(books, versions, at))
      + all.sum(at => gained_at(books, versions, costs, at))
    == all.sum(at => spent_at(books.entries, costs, at))
      + all.sum(at => held_at(books, costs, at))
      + books.entries.sum(entry => entry.received_in(euro))
      - books.entries.sum(entry => entry.spent_in(euro))
      - books.entries.sum(entry => entry.converted_from(euro))

  entries_add_up(books, versions, values, books.entries.size)
  all_is_shared_out(books, costs)
  prove books.entries.sum(euros_kept)
    == books.entries.sum(entry => entry.received_in(euro))
      - books.entries.sum(entry => entry.spent_in(euro))
      - books.entries.sum(entry => entry.converted_from(euro))
}

pub proof fn installments_add_up(entries: [Entry], grant: Grant) {
  require is_permutation(entries, journal.recorded(grant))
  claim entries.sum(installment_cents)
    == grant.installments.sum(installment => installment.amount.units)

  // The other two kinds of entry add nothing.
  changed = grant.conversions.map(conversion => Entry.conversion(conversion))
  spent = grant.expenses.map(expense => Entry.expense(expense))
  sum_bounds(changed, installment_cents, 0, 0)
  sum_bounds(spent, installment_cents, 0, 0)
}
