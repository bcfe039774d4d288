// Matches each payment with the receipts that funded it, and balances each currency.
//
// A currency's first unit paid is its first unit received, whichever is dated earlier. So a receipt
// first repays anything that the nonprofit advanced before it came.
part circles, proofs/ledger

import graph { Graph }
import ./fifo { Draw, Funding, Queue, Units, drawn_from, times_taken }
import ./journal { Entry }
import ./money { Currency, Money, euro }
import ./purchases { Purchase }

// A negative balance is money that the nonprofit has advanced.
pub data Account { received: Money, spent: Money, converted: Money, balance: Money }

// `fundings` and `left` have an item for each entry, and a draw's lot is an entry's position.
pub data Ledger {
  entries: List<Entry>,
  fundings: List<Funding>,  // where the entry's payment came from
  left: List<Units>,        // what remains of the entry's receipt
  accounts: List<Account>,
  circles: Circles,  // the matches that repay an advance with its own proceeds
}
  where fundings.size == entries.size,
    left.size == entries.size,
    circles.labels.size == entries.size

spec fn is_balanced(account: Account) -> Bool {
  account.received.units == account.spent.units + account.converted.units + account.balance.units
}

// Whether an account's amounts are in one currency, and its totals are those of the entries in it.
spec fn is_complete(account: Account, entries: [Entry]) -> Bool {
  currency = account.balance.currency
  account.received.currency == currency
    and account.spent.currency == currency
    and account.converted.currency == currency
    and account.received.units == entries.sum(entry => entry.received_in(currency))
    and account.spent.units == entries.sum(entry => entry.spent_in(currency))
    and account.converted.units == entries.sum(entry => entry.converted_from(currency))
}

spec fn covers(listed: [Currency], entry: Entry) -> Bool {
  (if entry.payment() is some(paid) { listed.has(paid.currency) } else { true })
    and if entry.receipt() is some(received) { listed.has(received.currency) } else { true }
}

// Whether euros and every currency that's paid or received have exactly one account, which
// balances and has all their entries.
pub spec fn account_for(accounts: [Account], entries: [Entry]) -> Bool {
  listed = accounts.map(account => account.balance.currency)
  listed.all_distinct(currency => currency)
    and listed.has(euro)
    and (every entry in entries { covers(listed, entry) })
    and every account in accounts { is_balanced(account) and is_complete(account, entries) }
}

pub spec fn paid_in(entry: Entry, currency: Currency) -> Int {
  entry.spent_in(currency) + entry.converted_from(currency)
}

// What's left of a receipt once the first `count` entries have paid. They take their currency's
// first units, so they reach it only when they've used up every receipt before it.
pub spec fn left_of(entries: [Entry], lot: Int, count: Int) -> Int {
  opaque
  if not (0 <= lot < entries.size and 0 <= count <= entries.size) { return 0 }
  receipt = entries[lot].receipt() else return 0
  received = entries[..lot + 1].sum(entry => entry.received_in(receipt.currency))
  paid = entries[..count].sum(entry => paid_in(entry, receipt.currency))
  min(max(received - paid, 0), receipt.units)
}

// What the payment at `at` is due from a receipt, when the oldest money is spent first.
pub spec fn due_from(entries: [Entry], lot: Int, at: Int) -> Int {
  left_of(entries, lot, at) - left_of(entries, lot, at + 1)
}

// Whether a draw is just what the payment at `at` is due from a receipt in its own currency.
pub spec fn is_due(entries: [Entry], at: Int, draw: Draw) -> Bool {
  0 <= at < entries.size
    and draw.lot < entries.size
    and entries[at].payment() is some(paid)
    and entries[draw.lot].received_in(paid.currency) >= draw.available
    and draw.available == left_of(entries, draw.lot, at)
    and draw.units == due_from(entries, draw.lot, at)
}

// Whether a payment has every draw that it's due and no other, and the rest of it is unfunded.
pub spec fn is_matched(entries: [Entry], at: Int, funding: Funding) -> Bool {
  opaque
  0 <= at < entries.size
    and funding.draws.sum(draw => draw.units) + funding.unfunded
      == (entries[at].payment()?.units else 0)
    and (every draw in funding.draws { is_due(entries, at, draw) })
    and every lot in 0..entries.size {
      drawn_from(funding.draws, lot) == due_from(entries, lot, at)
    }
}

pub spec fn times_spent(fundings: [Funding], lot: Int, unit: Int) -> Int {
  fundings.sum(funding => times_taken(funding.draws, lot, unit))
}

// Whether every unit that was received funds exactly one payment, or else is held.
pub spec fn uses_each_unit_once(books: Ledger) -> Bool {
  every lot, entry in books.entries {
    every unit in 1..=(entry.receipt()?.units else 0) {
      times_spent(books.fundings, lot, unit) == Int(unit > books.left[lot])
    }
  }
}

// Whether the oldest money is spent first in every currency, and no part of a receipt is spent
// twice or lost.
pub spec fn is_sound(books: Ledger) -> Bool {
  opaque
  (every at, funding in books.fundings { is_matched(books.entries, at, funding) })
    and (every lot, units in books.left {
      units == left_of(books.entries, lot, books.entries.size)
    })
    and uses_each_unit_once(books)
}

pub fn Ledger.of(entries: [Entry]) -> Ledger {
  claim result.entries == entries
  claim account_for(result.accounts, entries)
  claim is_sound(result)
  claim purchases.are_nearest(result.circles.rates, entries)

  var fundings = List.filled(entries.size, Funding {}), left = List<Units>.filled(entries.size, 0)
  var accounts = List<Account>()
  listed = currencies(entries)
  for done, currency in listed {
    invariant accounts.map(account => account.balance.currency) == listed[..done]
    invariant every account in accounts { is_balanced(account) and is_complete(account, entries) }
    invariant fundings.size == entries.size and every at, entry in entries {
      if entry.payment() is some(paid) and listed[..done].has(paid.currency) {
        is_matched(entries, at, fundings[at])
      } else {
        fundings[at] == Funding {}
      }
    }

    invariant left.size == entries.size and every lot, entry in entries {
      left[lot]
        == if entry.receipt() is some(receipt) and listed[..done].has(receipt.currency) {
          left_of(entries, lot, entries.size)
        } else {
          0
        }
    }

    accounts.push(match_currency(entries, currency, edit fundings, edit left))
  }

  prove every at, funding in fundings { is_matched(entries, at, funding) } by {
    no_payment_needs_nothing(entries, at)
  }

  prove every lot, units in left { units == left_of(entries, lot, entries.size) }
  circles = Circles.of(entries, fundings, left)
  books = Ledger { entries: copy entries, fundings, left, accounts, circles }
  proof matching_uses_each_unit_once(books)
  books
}

// The order of the entries doesn't matter to their accounts.
pub proof fn accounts_ignore_order(accounts: [Account], a: [Entry], b: [Entry]) {
  require account_for(accounts, a), is_permutation(a, b)
  claim account_for(accounts, b)
}

// Euros, and then the other currencies as they first appear.
fn currencies(entries: [Entry]) -> List<Currency> {
  claim result.all_distinct(currency => currency) and result.has(euro)
  claim every entry in entries { covers(result, entry) }

  var found = Set.of([euro])
  for at, entry in entries {
    // Without this, the proof takes a long search.
    invariant found.has(euro) and every done in entries[..at] {
      (done.payment() is none or (done.payment() is some(paid) and found.has(paid.currency)))
        and (done.receipt() is none or (done.receipt() is some(got) and found.has(got.currency)))
    }

    if entry.payment() is some(paid) { found.add(paid.currency) }
    if entry.receipt() is some(received) { found.add(received.currency) }
  }

  found.keys()
}

// Fills in the fundings of one currency's payments, and what's left of its receipts.
fn match_currency(
  entries: [Entry],
  currency: Currency,
  edit fundings: [Funding],
  edit left: [Units],
) -> Account {
  require fundings.size == entries.size and left.size == entries.size
  claim result.balance.currency == currency and is_balanced(result) and is_complete(result, entries)
  claim fundings.size == entries.size and every at, entry in entries {
    if paid_in(entry, currency) > 0 {
      is_matched(entries, at, fundings[at])
    } else {
      fundings[at] == (old fundings)[at]
    }
  }

  claim left.size == entries.size and every lot, entry in entries {
    left[lot]
      == (old left)[lot]
        + if entry.received_in(currency) > 0 { left_of(entries, lot, entries.size) } else { 0 }
  }

  var queue = Queue.new(entries.map(entry => entry.received_in(currency)))
  received = queue.left.sum()
  var spent = 0, converted = 0, advanced = 0
  for at, entry in entries {
    invariant spent == entries[..at].sum(earlier => earlier.spent_in(currency))
    invariant converted == entries[..at].sum(earlier => earlier.converted_from(currency))
    invariant received == spent + converted + queue.left.sum() - advanced
    invariant has_paid(queue.left, entries, currency, at)
    invariant every i in 0..entries.size {
      if i < at and paid_in(entries[i], currency) > 0 {
        is_matched(entries, i, fundings[i])
      } else {
        fundings[i] == (old fundings)[i]
      }
    }

    due = entry.spent_in(currency) + entry.converted_from(currency)
    if due == 0 { continue }
    spec before = queue.left
    funding = queue.pay(due)
    proof payment_is_matched(entries, currency, at, before, queue.left, funding)
    spent += entry.spent_in(currency)
    converted += entry.converted_from(currency)
    advanced += funding.unfunded
    fundings[at] = funding
  }

  proof queue_has_what_is_left(queue.left, entries, currency, entries.size)
  for at, units in queue.left { left[at] += units }

  // The balance is counted from the lots, so it also shows that matching lost nothing.
  Account {
    received: Money { currency, units: received },
    spent: Money { currency, units: spent },
    converted: Money { currency, units: converted },
    balance: Money { currency, units: queue.left.sum() - advanced },
  }
}
