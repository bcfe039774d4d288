// The lemmas behind the ledger's claims.
part of ledger

// Whether these are a currency's lots, after the first `count` entries have paid from the oldest.
spec fn has_paid(lots: [Units], entries: [Entry], currency: Currency, count: Int) -> Bool {
  lots.size == entries.size and 0 <= count <= entries.size and every end in 0..=lots.size {
    received = entries[..end].sum(entry => entry.received_in(currency))
    lots[..end].sum() == max(received - entries[..count].sum(entry => paid_in(entry, currency)), 0)
  }
}

proof fn queue_has_what_is_left(lots: [Units], entries: [Entry], currency: Currency, count: Int) {
  require has_paid(lots, entries, currency, count)
  claim every lot in 0..entries.size {
    lots[lot]
      == if entries[lot].received_in(currency) > 0 { left_of(entries, lot, count) } else { 0 }
  } by {
    prove lots[..lot + 1].sum() == lots[..lot].sum() + lots[lot]
    prove entries[..lot + 1].sum(entry => entry.received_in(currency))
      == entries[..lot].sum(entry => entry.received_in(currency))
        + entries[lot].received_in(currency)
    unfold left_of(entries, lot, count)
  }
}

proof fn left_falls(entries: [Entry], lot: Int, at: Int) {
  require 0 <= lot < entries.size, 0 <= at < entries.size
  claim 0 <= left_of(entries, lot, at + 1) <= left_of(entries, lot, at)
  claim left_of(entries, lot, at) <= (entries[lot].receipt()?.units else 0)
  claim due_from(entries, lot, at) == 0
    or (entries[at].payment() is some(paid) and entries[lot].received_in(paid.currency) > 0)

  if entries[lot].receipt() is some(receipt) {
    prove entries[..at + 1].sum(entry => paid_in(entry, receipt.currency))
      == entries[..at].sum(entry => paid_in(entry, receipt.currency))
        + paid_in(entries[at], receipt.currency)
  }
}

proof fn payment_is_matched(
  entries: [Entry],
  currency: Currency,
  at: Int,
  before: [Units],
  after: [Units],
  funding: Funding,
) {
  require 0 <= at < entries.size, paid_in(entries[at], currency) > 0
  require has_paid(before, entries, currency, at), after.size == before.size
  require every end in 0..=after.size {
    after[..end].sum() == max(before[..end].sum() - paid_in(entries[at], currency), 0)
  }

  require funding.draws.sum(draw => draw.units) + funding.unfunded == paid_in(entries[at], currency)
  require every lot in 0..after.size { after[lot] + drawn_from(funding.draws, lot) == before[lot] }
  require every draw in funding.draws {
    draw.lot < before.size
      and draw.available == before[draw.lot]
      and after[draw.lot] == draw.available - draw.units
  }

  claim has_paid(after, entries, currency, at + 1)
  claim is_matched(entries, at, funding)

  prove entries[..at + 1].sum(entry => paid_in(entry, currency))
    == entries[..at].sum(entry => paid_in(entry, currency)) + paid_in(entries[at], currency)
  prove has_paid(after, entries, currency, at + 1)

  queue_has_what_is_left(before, entries, currency, at)
  queue_has_what_is_left(after, entries, currency, at + 1)
  prove every lot in 0..entries.size {
    before[lot] - after[lot] == due_from(entries, lot, at)
      and before[lot] <= entries[lot].received_in(currency)
  } by {
    left_falls(entries, lot, at)
  }

  prove every draw in funding.draws { is_due(entries, at, draw) }
}

proof fn no_payment_needs_nothing(entries: [Entry], at: Int) {
  require 0 <= at < entries.size
  claim if entries[at].payment() is none { is_matched(entries, at, Funding {}) }

  prove every lot in 0..entries.size {
    entries[at].payment() is not none or due_from(entries, lot, at) == 0
  } by {
    left_falls(entries, lot, at)
  }
}
