// Compares whole settlements with a slow model, which follows every coin by itself.
import ./generated { Day, Event, Head, Kind, Terms, Version, foreign, grant_of, is_possible }
import ./money { Euros }
import ./samples { day }
import ./settlement { settle }

type Shift = Int where 50 <= it <= 58  // Coins times 2 to this power still fit in an Int.

fn nearest(numerator: Int, denominator: Int) -> Int {
  (2 * numerator + denominator) / (2 * denominator)
}

// The approved budgets, each after those that it replaced.
fn history(terms: Terms) -> List<Version> {
  var approved = List<Version>()
  for on in 1..=6 {
    approved += terms.versions().filter(version => version.approved == on)
  }

  approved
}

fn last_approved(terms: Terms) -> Version { history(terms).last() else panic("one is approved") }

// What these coins were budgeted to cost on a day, in cents.
fn budgeted(terms: Terms, on: Day, kind: Kind, coins: Int) -> Int {
  column = foreign.find(kind) else return coins
  var price = 0, first_day = 0
  for version in history(terms) {
    revised = version.prices[column] else continue
    approved = version.approved else panic("a draft isn't in the history")
    if first_day == 0 { first_day = approved }
    if approved <= max(on, first_day) { price = revised }
  }

  nearest(coins * 100, 30 * price)
}

// A coin is the event that bought it, and how many of that event's coins are left with it.
data Coin { event: Int, left: Int, of: Int }

// The coins that each event paid with, of a currency other than euros.
fn coins_paid(events: [Event]) -> List<List<Coin>> {
  order = List
    .filled_by(events.size, at => at)
    .sorted_by(at => (events[at].on, events[at].act is :spend(_, _, _)))
  var paid = List.filled(events.size, List<Coin>())
  for kind in foreign {
    var purse = Deque<Coin>()
    for at in order {
      if events[at].act is :convert(_, _, to, count) and to == kind {
        for left in reverse 1..=count { purse.push_back(Coin { event: at, left, of: count }) }
      }
    }

    for at in order {
      (from, count) = outlay(events[at]) else continue
      if from != kind { continue }
      for _ in 0..count { paid[at].push(purse.pop_front() else break) }
    }
  }

  // A coin from a later event doesn't count if the payer's own money is behind it.
  List.filled_by(events.size, at => paid[at].filter(coin => {
    (events[coin.event].on, coin.event) < (events[at].on, at) or not is_behind(paid, at, coin.event)
  }))
}

fn is_behind(paid: [List<Coin>], source: Int, event: Int) -> Bool {
  var found: List<Int> = [event], next = 0
  while next < found.size {
    for coin in paid[found[next]] { found.push_unique(coin.event) }
    next += 1
  }

  found.has(source)
}

fn outlay(event: Event) -> (Kind, Int)? {
  match event.act {
    :receive(_) => none
    :convert(kind, count, _, _) | :spend(_, kind, count) => (kind, count)
  }
}

// Each event's cost in cents and whether it's provisional. It goes round until nothing is new.
fn model_costs(terms: Terms, events: [Event]) -> List<(Int, Bool)> {
  paid = coins_paid(events)
  var known = List<(Int, Bool)?>.filled(events.size, none)
  for _ in events {
    for at, event in events {
      if paid[at].any(coin => known[coin.event] is none) { continue }
      (kind, count) = outlay(event) else (Kind.eur, 0)
      var cents = budgeted(terms, event.on, kind, count - paid[at].size)
      var is_provisional = kind != :eur and paid[at].size < count
      for coin in paid[at] {
        (whole, is_estimate) = known[coin.event] else panic("that was just tested")
        cents += nearest(whole * coin.left, coin.of) - nearest(whole * (coin.left - 1), coin.of)
        if is_estimate { is_provisional = true }
      }

      known[at] = (cents, is_provisional)
    }
  }

  known.map(cost => cost else panic("the model has a circle"))
}

test "a settlement agrees with the model" (terms: Terms, drawn: List<Event>) {
  events = drawn.filter(is_possible)
  grant = grant_of(terms, events)
  costs = model_costs(terms, events)
  settled = settle(grant)
  var spent = [0; 3], gains = [0; 3], at_budget_rates = [0; 3], reported = 0
  for at, event in events {
    :spend(head, kind, count) = event.act else continue
    (cents, is_provisional) = costs[at]
    expense = settled.expenses.first_where(found => found.id == "{at}") else panic("{at} is lost")
    expect (expense.cost.units, expense.is_provisional) == (cents, is_provisional)
    expect expense.at_budget_rates.units == budgeted(terms, event.on, kind, count)
    spent[Int(head)] += cents
    at_budget_rates[Int(head)] += budgeted(terms, event.on, kind, count)
    if not is_provisional {
      gains[Int(head)] += budgeted(terms, event.on, kind, count) - cents
    }

    if event.on <= terms.report { reported += cents }
  }

  budget = last_approved(terms)
  expect budget.approved.map(on => day(on)) == settled.budget_approved
  approved = List.filled_by(3, at => Int(budget.amounts[at] else 0))
  held_back = List.filled_by(3, at => max(max(gains[at], 0), at_budget_rates[at] - spent[at]))
  overruns = List.filled_by(3, at => max(spent[at] + held_back[at] - approved[at], 0))
  is_total_broken = overruns.sum() * 100 > approved.sum() * terms.total_percent
  for at, line in settled.lines {
    expect line.spending.cost.units == spent[at]
    expect line.exchange.to_return.units == max(gains[at], 0)
    expect line.exchange.to_absorb.units == max(-gains[at], 0)
    expect settled.consent.verdicts[at].gain_held_back.units == held_back[at]
    expect settled.consent.verdicts[at].overrun.units == overruns[at]
    expect settled.consent.verdicts[at].approved?.units
      == budget.amounts[at].map(cents => Int(cents))
    must_ask = overruns[at] * 100 > approved[at] * terms.into_percent
      or (overruns[at] > 0 and is_total_broken)
    expect settled.consent.verdicts[at].needs_consent() == must_ask
  }

  spare = List.filled_by(3, at => max(approved[at] - spent[at] - held_back[at], 0))
  expect settled.consent.uncovered.units == max(overruns.sum() - spare.sum(), 0)
  expect settled.restatement.reports[0].total.spending.cost.units == reported
}

test "every cent and every coin is accounted for" (terms: Terms, drawn: List<Event>) {
  grant = grant_of(terms, drawn.filter(is_possible))
  settled = settle(grant)
  funds = settled.funds
  expect funds.installments + funds.advanced + funds.gain_converting_back
    == funds.spent + funds.held_abroad + funds.held_in_euros

  for _, payment in settled.payments {
    expect payment.sources.sum(source => source.cost) + (payment.advance?.cost else 0)
      == payment.cost
    expect payment.sources.sum(source => source.amount.units)
        + (payment.advance?.amount.units else 0)
      == payment.paid.units
    for amount in [payment.paid, payment.bought else payment.paid] {
      expect settled.accounts.count(account => account.balance.currency == amount.currency) == 1
    }
  }

  moves = settled.consent.transfers
  expect moves.sum(move => move.amount) + settled.consent.uncovered == settled.consent.overrun
  for verdict in settled.consent.verdicts {
    expect moves.filter(move => move.from == verdict.line).sum(move => move.amount) == verdict.gives
    expect moves.filter(move => move.to == verdict.line).sum(move => move.amount) <= verdict.overrun
  }
}

// This goes by the expenses, the budget and the transfers, and not by any line's totals or verdict.
test "no euro is promised twice" (terms: Terms, drawn: List<Event>) {
  grant = grant_of(terms, drawn.filter(is_possible))
  settled = settle(grant)
  var beyond_budget: Euros = 0
  for head in Head.all {
    own = settled.expenses.filter(expense => expense.line == head.name)
    gain = own.sum(expense => expense.at_budget_rates - expense.cost)
    final_gain = own
      .filter(expense => not expense.is_provisional)
      .sum(expense => expense.at_budget_rates - expense.cost)
    committed = own.sum(expense => expense.cost) + max(max(gain, final_gain), 0)
    approved = Euros.units(last_approved(terms).amounts[Int(head)] else 0)
    given =
      settled.consent.transfers.filter(move => move.from == head.name).sum(move => move.amount)
    expect given == 0 or committed + given <= approved
    beyond_budget += committed - approved
  }

  expect settled.consent.uncovered == max(beyond_budget, 0)
}

test "what happens later never changes a final cost" (terms: Terms, drawn: List<Event>, on: Day) {
  grant = grant_of(terms, drawn.filter(is_possible))
  later = settle(grant)
  earlier = settle(grant.as_of(day(on))) catch :no_approved_budget | :no_rate(_, _) {
    expect on < terms.approved
    return
  }

  for expense in earlier.expenses { expect expense.is_provisional or later.expenses.has(expense) }
}

test "huge amounts are settled or refused, and never overflow" (
  terms: Terms,
  drawn: List<Event>,
  shift: Shift,
) {
  factor = 1 << shift
  var grant = grant_of(terms, drawn.filter(is_possible))
  for edit installment in grant.installments { installment.amount *= factor }
  for edit conversion in grant.conversions { conversion.sold.units *= factor }
  for edit expense in grant.expenses { expense.amount.units *= factor }
  funds = (settle(grant) catch :too_large { return }).funds
  expect funds.installments + funds.advanced + funds.gain_converting_back
    == funds.spent + funds.held_abroad + funds.held_in_euros
}
