// Tests advances that are repaid by changing their own proceeds back.
import json
import random
import time { Date }
import ./answers { costs }
import ./exchange { Outcome }
import ./generated {
  Coins, Event, Swap, Terms, buy_what_is_owed, foreign, grant_of, tangle, with_swaps,
}
import ./grants { Grant }
import ./journal
import ./money { Cost, Currency, Euros, Money, euro }
import ./samples { advanced_grant, convert, day, receive, spend, two_line_grant }
import ./settlement { Settlement, settle }

const end_of_march: Date = day(90)

// What's advanced, what's held abroad and what's held in euros.
fn balances(settled: Settlement) -> (Cost, Cost, Euros) {
  (settled.funds.advanced, settled.funds.held_abroad, settled.funds.held_in_euros)
}

fn final(to_return: Cost, to_absorb: Cost) -> Outcome {
  Outcome { to_return, to_absorb, unsettled: 0, is_provisional: false }
}

fn unsettled(gain: Euros) -> Outcome {
  Outcome { to_return: 0, to_absorb: 0, unsettled: gain, is_provisional: true }
}

test "an advance that's repaid by its own leftovers and by euros closes" {
  settled = settle(advanced_grant())
  expect costs(settled) == "693.00"
  expect settled.exchange == final(297, 0) and settled.converted_back == final(0, 0)
  expect balances(settled) == (0, 0, 1307)
  expect not json.encode(settled).contains(`"is_provisional":true`)
}

test "the trail names the conversion that brought the money back, and the one whose rate it has" {
  trail = settle(advanced_grant()).trace("e1") else panic("there's an e1")
  expect trail.map(payment => payment.id) == ["e1", "c1", "c2", "c3"]
  expect json.encode(trail).contains(
    `"sources":[{"id":"c2","date":"2026-03-01","amount":"USD 10.00","cost":7.00,`
      + `"rate":{"conversion":"c3"}},`
      + `{"id":"c3","date":"2026-04-01","amount":"USD 990.00","cost":693.00}]`
  )
}

test "the trail says when money that came back has the budgeted rate" {
  trail = settle(advanced_grant().as_of(end_of_march)).trace("c1") else panic("there's a c1")
  expect json.encode(trail).contains(`"amount":"USD 10.00","cost":8.00,"rate":"budgeted"}`)
}

test "dollars that are bought later pay for what comes later" {
  var grant = advanced_grant(sold: "EUR 1400", bought: "USD 2000")
  spend(edit grant, "e2", 92, "travel", "USD 1010")
  settled = settle(grant)
  expect costs(settled) == "693.00 707.00"
  expect settled.exchange == final(398, 0)
  expect balances(settled) == (0, 0, 600)
}

test "a loss on changing an advance back is on no line" {
  settled = settle(advanced_grant("USD 9", "EUR 693.70", "USD 991"))
  expect costs(settled) == "693.00"
  expect settled.lines[0].exchange == final(297, 0) and settled.converted_back == final(0, 0.70)
  expect balances(settled) == (0, 0, 1306.30)
}

test "a gain on changing an advance back is returned" {
  settled = settle(advanced_grant("USD 11", "EUR 692.30", "USD 989"))
  expect costs(settled) == "693.00"
  expect settled.converted_back == final(0.70, 0) and settled.exchange == final(297.70, 0)
}

test "money that came back has the last rate before it, whatever is bought later" {
  var grant = advanced_grant()
  convert(edit grant, "c0", 15, "EUR 597", "USD 995")
  (earlier, later) = (settle(grant.as_of(end_of_march)), settle(grant))
  for settled in [earlier, later] {
    expect costs(settled) == "594.00" and settled.exchange == final(396, 0)
    expect settled.payments["c1"].sources.map(part => "{part.id} {part.amount} = {part.cost}")
      == ["c0 USD 995.00 = 597.00", "c2 USD 5.00 = 3.00"]
    expect settled.payments["c1"].sources[1].rate == :conversion("c0")
  }

  expect balances(earlier) == (0, 3, 1403) and balances(later) == (0, 696, 710)
}

test "money that came back is an estimate until euros have bought its currency" {
  settled = settle(advanced_grant().as_of(end_of_march))
  expect costs(settled) == "792.00?"
  expect settled.exchange == unsettled(198) and settled.converted_back == unsettled(0)
  expect balances(settled) == (792, 0, 2000)
}

test "one advance's leftovers that repay another are traced" {
  var grant = advanced_grant("USD 9", "EUR 693.70", "USD 991")
  _ = grant.conversions.remove(0)
  convert(edit grant, "c1", 32, "USD 500", "KES 50000")
  convert(edit grant, "c1b", 33, "USD 500", "KES 50000")
  settled = settle(grant)
  expect costs(settled) == "693.70"
  expect settled.exchange == final(296.30, 0) and settled.converted_back == final(0, 0)
  expect settled.payments["c1"].sources.all(part => part.rate is none)
}

// Whether a currency's balance was ever below zero, in the order that records are taken.
fn was_overdrawn(grant: Grant, currency: Currency) -> Bool {
  var balance = 0
  for entry in journal.entries(grant) {
    balance += entry.received_in(currency)
      - entry.spent_in(currency)
      - entry.converted_from(currency)
    if balance < 0 { return true }
  }

  false
}

fn is_bought_with_euros(grant: Grant, currency: Currency) -> Bool {
  grant.conversions.any(
    change => change.sold.currency == euro and change.bought.currency == currency
  )
}

test "a grant that owes nothing abroad can close" (
  terms: Terms,
  drawn: List<Event>,
  swaps: List<Swap>,
  cents: Coins,
) {
  var grant = grant_of(terms, with_swaps(drawn, swaps))
  buy_what_is_owed(edit grant, settle(grant).accounts, cents)
  settled = settle(grant)
  abroad = settled.accounts.map(account => account.balance).filter(left => left.currency != euro)
  expect settled.funds.advanced == 0
  expect settled.funds.held_abroad == 0 or abroad.any(left => left.units > 0)
  if abroad.all(
    left => is_bought_with_euros(grant, left.currency) or not was_overdrawn(grant, left.currency)
  ) {
    expect not json.encode(settled).contains(`"is_provisional":true`)
  }
}

test "a payment is advanced only as far as its currency is overdrawn" (
  terms: Terms,
  drawn: List<Event>,
  swaps: List<Swap>,
) {
  settled = settle(grant_of(terms, with_swaps(drawn, swaps)))
  advances = settled.payments.filter_map((_, payment) => payment.advance?.amount)
  for account in settled.accounts {
    own = advances.filter(advance => advance.currency == account.balance.currency)
    expect own.sum(advance => advance.units) == max(-account.balance.units, 0)
  }
}

test "money that's too large to add up at its borrowed rate is refused" {
  var grant = two_line_grant()
  receive(edit grant, "i1", 1, 2000)
  convert(edit grant, "c0", 15, "EUR 10000000000000", "USD 0.01")

  // USD 100 is too large by itself, and USD 90 only when there are two.
  dollars = each(100, 90)
  for number in 1..=2 {
    convert(edit grant, "out{number}", 32, "USD {dollars}", "KES 100")
    convert(edit grant, "back{number}", 32, "KES 100", "USD {dollars}")
  }

  expect settle(grant) fails :too_large
}

// c1 is repaid by c2, whose own advance came back through c3. But c3 still owes USD 10.
fn tangled_grant(spent: Str) -> Grant {
  var grant = two_line_grant()
  receive(edit grant, "i1", 1, 2000)
  convert(edit grant, "c1", 10, "USD 100", "KES 10000")
  spend(edit grant, "e1", 11, "staff", spent)
  convert(edit grant, "c2", 12, "UGX 400000", "USD 110")
  convert(edit grant, "c3", 13, "USD 20", "UGX 400000")
  convert(edit grant, "c4", 14, "EUR 110", "UGX 400000")
  grant
}

test "a cost isn't final while its own leftovers could still turn its repayment into a circle" {
  var grant = tangled_grant("KES 9000")
  before = settle(grant)
  convert(edit grant, "c5", 15, "KES 1000", "USD 10")
  convert(edit grant, "c6", 16, "EUR 7", "USD 10")
  expect (costs(before), costs(settle(grant))) == ("90.00?", "63.00")
}

test "it's final once there are no such leftovers, or nothing for them to repay" {
  expect costs(settle(tangled_grant("KES 10000"))) == "100.00"
  var grant = tangled_grant("KES 9000")
  convert(edit grant, "c5", 15, "EUR 7", "USD 10")
  expect costs(settle(grant)) == "90.00"
}

// Changing leftovers into what's owed is what closes circles, and drawn records seldom do it.
test "no final cost changes when leftovers are changed into what's owed" (terms: Terms, seed: u32) {
  var rng = random.new(seed)
  for _ in 0..40 {
    var grant = grant_of(terms, with_swaps([], tangle(edit rng)))
    for kind in foreign {
      convert(edit grant, "buy {kind}", 7, "EUR 0.09", "{Money { currency: kind.code, units: 1 }}")
    }

    before = settle(grant)
    balances_abroad = before.accounts[1..].map(account => account.balance)
    for left in balances_abroad.filter(balance => balance.units > 0) {
      owed = balances_abroad.first_where(balance => balance.units < 0) else break
      convert(edit grant, "sell {left}", 8, "{left}", "{Money { ..owed, units: 1 }}")
    }

    after = settle(grant).payments
    for id, payment in before.payments {
      expect payment.is_provisional or payment.paid.currency == euro or after[id] == payment
    }
  }
}
