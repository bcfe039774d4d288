// Matches each payment with the receipts that funded it, and balances each currency.
//
// A currency's first unit paid is its first unit received, whichever is dated earlier. So a receipt
// first repays anything that the nonprofit advanced before it came.
import graph { Graph }
import ./fifo { Draw, Funding, Queue, Units }
import ./journal { Entry }
import ./money { Currency, Money, euro }

// A negative balance is money that the nonprofit has advanced.
pub data Account { received: Money, spent: Money, converted: Money, balance: Money }

// `fundings` and `left` have an item for each entry, and a draw's lot is an entry's position.
pub data Ledger {
  entries: List<Entry>,
  fundings: List<Funding>,  // where the entry's payment came from
  left: List<Units>,        // what remains of the entry's receipt
  // parts of receipts that are held too, since their match was a circle
  unmatched: List<Draw> = [],
  accounts: List<Account>,
} where fundings.size == entries.size and left.size == entries.size

spec fn is_balanced(account: Account) -> Bool {
  account.received.units == account.spent.units + account.converted.units + account.balance.units
}

// Whether an account's amounts are in one currency, and its totals are those of the entries in it.
spec fn is_complete(account: Account, entries: [Entry]) -> Bool {
  currency = account.balance.currency
  account.received.currency == currency
    and account.spent.currency == currency
    and account.converted.currency == currency
    and account.received.units == entries.sum(entry => entry.received_in(currency))
    and account.spent.units == entries.sum(entry => entry.spent_in(currency))
    and account.converted.units == entries.sum(entry => entry.converted_from(currency))
}

spec fn covers(listed: [Currency], entry: Entry) -> Bool {
  (if entry.payment() is some(paid) { listed.has(paid.currency) } else { true })
    and if entry.receipt() is some(received) { listed.has(received.currency) } else { true }
}

// Whether euros and every currency that's paid or received have exactly one account, which
// balances and has all their entries.
pub spec fn account_for(accounts: [Account], entries: [Entry]) -> Bool {
  listed = accounts.map(account => account.balance.currency)
  listed.all_distinct(currency => currency)
    and listed.has(euro)
    and (every entry in entries { covers(listed, entry) })
    and every account in accounts { is_balanced(account) and is_complete(account, entries) }
}

pub fn Ledger.of(entries: [Entry]) -> Ledger {
  claim result.entries == entries
  claim account_for(result.accounts, entries)

  var fundings = List.filled(entries.size, Funding {}), left = List<Units>.filled(entries.size, 0)
  var accounts = List<Account>()
  listed = currencies(entries)
  for done, currency in listed {
    invariant accounts.map(account => account.balance.currency) == listed[..done]
    invariant every account in accounts { is_balanced(account) and is_complete(account, entries) }

    accounts.push(match_currency(entries, currency, edit fundings, edit left))
  }

  var books = Ledger { entries: copy entries, fundings, left, accounts }
  books.undo_circles()
  books
}

// The order of the entries doesn't matter to their accounts.
pub proof fn accounts_ignore_order(accounts: [Account], a: [Entry], b: [Entry]) {
  require account_for(accounts, a), is_permutation(a, b)
  claim account_for(accounts, b)
}

// Leads from each entry to those that its cost depends on. A payment in euros depends on none.
pub fn Ledger.dependencies(self) -> Graph {
  Graph.filled_by(@entries.size, (edges, at) => {
    if @entries[at].pays_foreign() {
      for draw in @fundings[at].draws { edges.add(draw.lot) }
    }
  })
}

// An advance can't be repaid out of its own proceeds, as when the nonprofit's own dollars buy
// shillings and the leftovers are changed back. No euros are behind such a match, so it's undone.
fn Ledger.undo_circles(edit self) {
  circles = @dependencies().strongly_connected_components().labels
  for at in 0..@fundings.size {
    var kept = List<Draw>()
    for draw in copy @fundings[at].draws {
      if draw.lot > at and circles[draw.lot] == circles[at] {
        @fundings[at].unfunded += draw.units
        @unmatched.push(draw)
      } else {
        kept.push(draw)
      }
    }

    @fundings[at].draws = kept
  }
}

// Euros, and then the other currencies as they first appear.
fn currencies(entries: [Entry]) -> List<Currency> {
  claim result.all_distinct(currency => currency) and result.has(euro)
  claim every entry in entries { covers(result, entry) }

  var found = Set.of([euro])
  for entry in entries {
    if entry.payment() is some(paid) { found.add(paid.currency) }
    if entry.receipt() is some(received) { found.add(received.currency) }
  }

  found.keys()
}

// Fills in the fundings of one currency's payments, and what's left of its receipts.
fn match_currency(
  entries: [Entry],
  currency: Currency,
  edit fundings: [Funding],
  edit left: [Units],
) -> Account {
  claim result.balance.currency == currency and is_balanced(result) and is_complete(result, entries)

  var queue = Queue.new(entries.map(entry => entry.received_in(currency)))
  received = queue.left.sum()
  var spent = 0, converted = 0, advanced = 0
  for at, entry in entries {
    invariant spent == entries[..at].sum(earlier => earlier.spent_in(currency))
    invariant converted == entries[..at].sum(earlier => earlier.converted_from(currency))
    invariant received == spent + converted + queue.left.sum() - advanced

    due = entry.spent_in(currency) + entry.converted_from(currency)
    if due == 0 { continue }
    funding = queue.pay(due)
    spent += entry.spent_in(currency)
    converted += entry.converted_from(currency)
    advanced += funding.unfunded
    fundings[at] = funding
  }

  for at, units in queue.left { left[at] += units }

  // The balance is counted from the lots, so it also shows that matching lost nothing.
  Account {
    received: Money { currency, units: received },
    spent: Money { currency, units: spent },
    converted: Money { currency, units: converted },
    balance: Money { currency, units: queue.left.sum() - advanced },
  }
}
