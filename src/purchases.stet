// Finds the real rate that's borrowed by money which came back, as circles.stet explains.
import ./fifo { Units }
import ./journal { Entry }
import ./money { Currency, euro }

// The conversion at `at` among the entries, which paid `cents` for `units` of another currency.
pub data Purchase { at: Size, cents: Units, units: Units } where units > 0

spec fn buys(entry: Entry, currency: Currency) -> Bool {
  entry is :conversion(conversion)
    and conversion.sold.currency == euro
    and conversion.bought.currency == currency
}

spec fn is_purchase_of(entries: [Entry], currency: Currency, purchase: Purchase) -> Bool {
  purchase.at < entries.size
    and buys(entries[purchase.at], currency)
    and entries[purchase.at].converted_from(euro) == purchase.cents
    and entries[purchase.at].received_in(currency) == purchase.units
}

// Whether this is the last conversion of euros into a currency before the entry at `at`, or else
// the first from there on. It's none only if euros never bought that currency.
pub spec fn is_nearest(entries: [Entry], currency: Currency, at: Int, found: Purchase?) -> Bool {
  purchase = found else return every entry in entries { not buys(entry, currency) }
  is_purchase_of(entries, currency, purchase) and every other, entry in entries {
    if buys(entry, currency) {
      if purchase.at < at { other <= purchase.at or other >= at } else { other >= purchase.at }
    }
  }
}

pub spec fn are_nearest(found: [Purchase?], entries: [Entry]) -> Bool {
  opaque
  found.size == entries.size and every at, entry in entries {
    if entry is :conversion(conversion) {
      is_nearest(entries, conversion.bought.currency, at, found[at])
    }
  }
}

// For each conversion, the nearest one of euros into the currency that it bought.
pub fn nearest(entries: [Entry]) -> List<Purchase?> {
  claim result.size == entries.size and are_nearest(result, entries)

  var current = Map<Currency, Purchase>()
  for at, entry in entries {
    invariant every currency: Currency {
      is_nearest(entries[..at], currency, 0, current.get(currency))
    }

    (currency, purchase) = purchase_at(entry, at) else continue
    if not current.has(currency) { current[currency] = purchase }
  }

  // Each currency starts at its first purchase, and moves on as later ones are passed.
  var found = List<Purchase?>.filled(entries.size, none)
  for at, entry in entries {
    invariant every currency: Currency { is_nearest(entries, currency, at, current.get(currency)) }
    invariant found.size == entries.size and every done in 0..at {
      if entries[done] is :conversion(conversion) {
        is_nearest(entries, conversion.bought.currency, done, found[done])
      }
    }

    if entry is :conversion(conversion) { found[at] = current.get(conversion.bought.currency) }
    if purchase_at(entry, at) is some((currency, purchase)) { current[currency] = purchase }
  }

  found
}

fn purchase_at(entry: Entry, at: Size) -> (Currency, Purchase)? {
  :conversion(conversion) = entry else return none
  if conversion.sold.currency != euro { return none }
  purchase = Purchase { at, cents: conversion.sold.units, units: conversion.bought.units }
  (conversion.bought.currency, purchase)
}
