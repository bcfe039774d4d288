// Compares whole settlements with a slow model, which follows every coin by itself.
import random
import ./budgets { Id }
import ./generated {
  Cap, Day, Event, Head, Kind, Swap, Terms, Version, accords, foreign, grant_of, is_possible,
  tangle, with_swaps,
}
import ./grants { Grant }
import ./money { Euros }
import ./restatement { Figures, RestatedReport, Restatement }
import ./samples { day }
import ./settlement { Settlement, settle }
import ./spending { Spending }
import ./tracing { BorrowedRate }
import ./transfers { Transfer }
import ./verdicts { Reason }

pub type Shift = Int where 50 <= it <= 58  // Coins times 2 to this power still fit in an Int.

pub fn nearest(numerator: Int, denominator: Int) -> Int {
  (2 * numerator + denominator) / (2 * denominator)
}

// The approved budgets, each after those that it replaced.
fn history(terms: Terms) -> List<Version> {
  var approved = List<Version>()
  for on in 1..=6 {
    approved += terms.versions().filter(version => version.approved == on)
  }

  approved
}

fn last_approved(terms: Terms) -> Version { history(terms).last() else panic("one is approved") }

// What these coins were budgeted to cost on a day, in cents.
pub fn budgeted(terms: Terms, on: Day, kind: Kind, coins: Int) -> Int {
  column = foreign.find(kind) else return coins
  var price = 0, first_day = 0
  for version in history(terms) {
    revised = version.prices[column] else continue
    approved = version.approved else panic("a draft isn't in the history")
    if first_day == 0 { first_day = approved }
    if approved <= max(on, first_day) { price = revised }
  }

  nearest(coins * 100, 30 * price)
}

// A coin is the event that bought it, and how many of that event's coins are left with it.
data Coin { event: Int, left: Int, of: Int, came_back: Bool = false }

pub fn in_order(events: [Event]) -> List<Int> {
  List
    .filled_by(events.size, at => at)
    .sorted_by(at => (events[at].on, events[at].act is :spend(_, _, _)))
}

fn is_later(events: [Event], event: Int, than: Int) -> Bool {
  (events[event].on, event) > (events[than].on, than)
}

// The coins that each event paid with, of a currency other than euros.
fn coins_paid(events: [Event]) -> List<List<Coin>> {
  order = in_order(events)
  var paid = List.filled(events.size, List<Coin>())
  for kind in foreign {
    var purse = Deque<Coin>()
    for at in order {
      if events[at].act is :convert(_, _, to, count) and to == kind {
        for left in reverse 1..=count { purse.push_back(Coin { event: at, left, of: count }) }
      }
    }

    for at in order {
      (from, count) = outlay(events[at]) else continue
      if from != kind { continue }
      for _ in 0..count { paid[at].push(purse.pop_front() else break) }
    }
  }

  // A coin from a later event came back if the payer's own money is behind it.
  List.filled_by(events.size, at => paid[at].map(coin => Coin {
    ..coin,
    came_back: is_later(events, coin.event, at) and is_behind(paid, at, coin.event),
  }))
}

fn is_behind(paid: [List<Coin>], source: Int, event: Int) -> Bool {
  var found: List<Int> = [event], next = 0
  while next < found.size {
    for coin in paid[found[next]] { found.push_unique(coin.event) }
    next += 1
  }

  found.has(source)
}

fn outlay(event: Event) -> (Kind, Int)? {
  match event.act {
    :receive(_) => none
    :convert(kind, count, _, _) | :spend(_, kind, count) => (kind, count)
  }
}

// Whether the payer's unspent money could yet repay an advance that's behind a later event.
fn could_come_back(events: [Event], paid: [List<Coin>], payer: Int, event: Int) -> Bool {
  all = in_order(events)
  is_later(events, event, payer)
    and all.any(at => {
      outlay(events[at]) is some((kind, count))
        and kind != :eur
        and paid[at].size < count
        and is_behind(paid, at, event)
    })
    and all.any(at => {
      events[at].act is :convert(_, _, kind, count)
        and kind != :eur
        and paid.sum(coins => coins.count(coin => coin.event == at)) < count
        and is_behind(paid, payer, at)
    })
}

// The conversion of euros whose rate values the coins that an event brought back.
fn rate_for(events: [Event], kind: Kind, brought_by: Int) -> Int? {
  buyers = in_order(events).filter(at => events[at].act is :convert(:eur, _, to, _) and to == kind)
  before = buyers.filter(at => is_later(events, brought_by, at))
  if before.is_empty() { buyers.first() } else { before.last() }
}

// The coins of one payment that one event brought back, and their value in cents.
data Part { event: Int, coins: List<Coin>, cents: Int, rate: Int? }

fn parts_back(terms: Terms, events: [Event], at: Int, paid: [Coin]) -> List<Part> {
  (kind, _) = outlay(events[at]) else return []
  var parts = List<Part>()
  for event, coins in paid.filter(coin => coin.came_back).group_by(coin => coin.event) {
    rate = rate_for(events, kind, event)
    cents = if rate is some(buyer) and events[buyer].act is :convert(_, sold, _, bought) {
      nearest(coins.size * sold, bought)
    } else {
      budgeted(terms, events[at].on, kind, coins.size)
    }

    parts.push(Part { event, coins, cents, rate })
  }

  parts
}

// A coin's share of the cents that its conversion cost.
fn share_of(coin: Coin, whole: Int) -> Int {
  nearest(whole * coin.left, coin.of) - nearest(whole * (coin.left - 1), coin.of)
}

// Each event's cost in cents and whether it's provisional. It goes round until nothing is new.
fn model_costs(terms: Terms, events: [Event]) -> List<(Int, Bool)> {
  paid = coins_paid(events)
  var known = List<(Int, Bool)?>.filled(events.size, none)
  for _ in events {
    for at, event in events {
      if known[at] is not none { continue }
      traced = paid[at].filter(coin => not coin.came_back)
      if traced.any(coin => known[coin.event] is none) { continue }
      (kind, count) = outlay(event) else (Kind.eur, 0)
      var cents = budgeted(terms, event.on, kind, count - paid[at].size)
      var is_provisional = kind != :eur and paid[at].size < count
      for coin in traced {
        (whole, is_estimate) = known[coin.event] else panic("that was just tested")
        cents += share_of(coin, whole)
        is_provisional =
          is_provisional or is_estimate or could_come_back(events, paid, at, coin.event)
      }

      for part in parts_back(terms, events, at, paid[at]) {
        cents += part.cents
        if part.rate is none { is_provisional = true }
      }

      known[at] = (cents, is_provisional)
    }
  }

  known.map(cost => cost else panic("the model has a circle"))
}

// The most cents that may move without asking, or none if any number may.
fn allowed(cap: Cap, approved: Int) -> Int? {
  var bounds = List<Int>()
  if cap.percent is some(percent) { bounds.push(approved * percent / 100) }
  if cap.cents is some(cents) { bounds.push(cents) }
  bounds.min()
}

fn exceeds(cents: Int, limit: Int?) -> Bool { limit is some(most) and cents > most }

// A line's verdict, in cents. Agreed transfers are taken out of its overrun and what's spare.
data Standing {
  approved: Int?,
  overrun: Int,
  spare: Int,
  may_receive: Int?,
  may_give: Int?,
  agreed_in: Int = 0,
  agreed_out: Int = 0,
  gives: Int = 0,
  reasons: List<Reason> = [],
}

// Tests the limits, for lines that use these many cents.
fn model_review(terms: Terms, used: [Int]) -> (List<Standing>, List<Transfer>) {
  budget = last_approved(terms)
  var lines = List.filled_by(3, at => {
    approved = Int(budget.amounts[at] else 0)
    Standing {
      approved: budget.amounts[at].map(cents => Int(cents)),
      overrun: max(used[at] - approved, 0),
      spare: max(approved - used[at], 0),
      may_receive: allowed(terms.own_caps[at]?.into else terms.into, approved),
      may_give: allowed(terms.own_caps[at]?.out_of else terms.out_of, approved),
    }
  })

  agreed = model_agreed(terms, edit lines)
  overrun = lines.sum(line => line.overrun)
  may_move = allowed(terms.total, lines.sum(line => line.approved else 0))
  give(edit lines, overrun, line => min(line.spare, line.may_give else line.spare))
  give(edit lines, overrun, line => line.spare)
  for edit line in lines {
    if line.approved is none and line.overrun > 0 {
      line.reasons.push(:not_in_budget)
    } else if exceeds(line.overrun, line.may_receive) {
      line.reasons.push(:receives_too_much)
    }

    if exceeds(line.gives, line.may_give) { line.reasons.push(:gives_too_much) }
    if line.overrun > 0 and exceeds(overrun, may_move) { line.reasons.push(:total_too_high) }
  }

  (lines, agreed)
}

// Goes through the days after the last approval, and moves each consent's cents one by one.
fn model_agreed(terms: Terms, edit lines: [Standing]) -> List<Transfer> {
  approved = last_approved(terms).approved else panic("it's no draft")
  var agreed = List<Transfer>()
  for on in approved + 1..=6 {
    for at, accord in terms.accords {
      if accord.on != on { continue }
      (from, to) = (Int(accord.from), Int(accord.to()))
      var cents = 0
      while cents < accord.cents and lines[to].overrun > 0 and lines[from].spare > 0 {
        lines[to].overrun -= 1
        lines[to].agreed_in += 1
        lines[from].spare -= 1
        lines[from].agreed_out += 1
        cents += 1
      }

      if cents == 0 { continue }
      agreed.push(Transfer {
        from: accord.from.name,
        to: accord.to().name,
        amount: Euros.units(cents),
        needs_consent: false,
        consent: "k{at}",
      })
    }
  }

  agreed
}

// Each time, the first line with the most room gives all that it can toward the need.
fn give(edit lines: [Standing], need: Int, most: fn(Standing) -> Int) {
  for _ in 0..lines.size {
    rooms = lines.map(line => most(line) - line.gives)
    at = rooms.find(rooms.max() else 0) else panic("there are three lines")
    lines[at].gives += min(rooms[at], need - lines.sum(line => line.gives))
  }
}

// Every cent that's proposed, with its two lines and whether the donor has to approve it.
fn model_moves(lines: [Standing]) -> List<(Text, Text, Bool)> {
  givers = Head.all.flat_map(head => List.filled(lines[Int(head)].gives, head))
  takers = Head.all.flat_map(head => List.filled(lines[Int(head)].overrun, head))
  List.filled_by(givers.size, at => {
    (from, to) = (givers[at], takers[at])
    reasons = lines[Int(from)].reasons + lines[Int(to)].reasons
    (Text(from.name), Text(to.name), reasons.size > 0)
  })
}

fn expect_consent(settled: Settlement, terms: Terms, used: [Int], at_budget_rates: [Int]) {
  (lines, agreed) = model_review(terms, used)
  (as_budgeted, _) = model_review(terms, at_budget_rates)
  review = settled.consent
  expect last_approved(terms).approved.map(on => day(on)) == settled.budget_approved
  for at, line in lines {
    verdict = review.verdicts[at]
    expect verdict.line == Head.all[at].name
    expect verdict.approved?.units == line.approved
    expect verdict.overrun.units == line.agreed_in + line.overrun
    expect verdict.gives.units == line.agreed_out + line.gives
    expect verdict.may_receive?.units == line.may_receive
    expect verdict.may_give?.units == line.may_give
    expect verdict.reasons == line.reasons
    expect verdict.needs_consent() == (line.reasons.size > 0)
    expect settled.due_to_rates.count(id => id == verdict.line)
      == Int(line.reasons.size > 0 and as_budgeted[at].reasons.size == 0)
  }

  expect review.may_move?.units == allowed(terms.total, lines.sum(line => line.approved else 0))
  expect review.uncovered.units == max(lines.sum(line => line.overrun - line.spare), 0)
  expect review.transfers.first_items(agreed.size) == agreed
  proposed = review.transfers[agreed.size..]
  expect proposed.all(move => move.consent is none)
  expect model_moves(lines) == proposed.flat_map(move => {
    List.filled(move.amount.units, (Text(move.from), Text(move.to), move.needs_consent))
  })
}

fn expect_settlement(terms: Terms, events: [Event]) {
  grant = grant_of(terms, events)
  costs = model_costs(terms, events)
  settled = settle(grant)
  var spent = [0; 3], gains = [0; 3], at_budget_rates = [0; 3], has_estimate = [false; 3]
  for at, event in events {
    :spend(head, kind, count) = event.act else continue
    (cents, is_provisional) = costs[at]
    planned = budgeted(terms, event.on, kind, count)
    expense = settled.expenses.first_where(found => found.id == "{at}") else panic("{at} is lost")
    expect (expense.cost.units, expense.is_provisional) == (cents, is_provisional)
    expect expense.at_budget_rates.units == planned
    spent[Int(head)] += cents
    at_budget_rates[Int(head)] += planned
    if is_provisional {
      has_estimate[Int(head)] = true
    } else {
      gains[Int(head)] += planned - cents
    }
  }

  held_back = List.filled_by(3, at => max(max(gains[at], 0), at_budget_rates[at] - spent[at]))
  for at, line in settled.lines {
    expect line.spending.cost.units == spent[at]
    expect line.exchange.to_return.units == max(gains[at], 0)
    expect line.exchange.to_absorb.units == max(-gains[at], 0)
    expect line.exchange.is_provisional == has_estimate[at]
    expect settled.consent.verdicts[at].gain_held_back.units == held_back[at]
  }

  expect settled.consent.is_provisional == has_estimate.has(true)
  expect settled.exchange.is_provisional
    == (has_estimate.has(true) or settled.converted_back.is_provisional)
  expect settled.funds.is_provisional == costs.any(((_, is_provisional)) => is_provisional)
  expect_consent(
    settled,
    terms,
    List.filled_by(3, at => spent[at] + held_back[at]),
    at_budget_rates,
  )
}

test "a settlement agrees with the model" (terms: Terms, drawn: List<Event>, swaps: List<Swap>) {
  expect_settlement(terms, with_swaps(drawn, swaps))
}

// Drawn consents seldom meet an overrun, so these are many, and the lines are near their amounts.
fn crowded(terms: Terms, edit rng: random.Rng) -> (Terms, List<Event>) {
  tight = Terms {
    ..terms,
    approved: 1 + rng.below(2),
    staff: rng.below(40),
    travel: rng.below(40),
    accords: accords(edit rng),
  }

  var events = List.filled_by(5, _ => Event {
    on: 1 + rng.below(6),
    act: :spend(Head.all[rng.below(3)], Kind.all[rng.below(2)], 1 + rng.below(15)),
  })

  events.push(Event { on: 1, act: :convert(:eur, 1 + rng.below(20), :usd, 1 + rng.below(20)) })
  (tight, events)
}

test "consents that compete for lines agree with the model" (terms: Terms, seed: u32) {
  var rng = random.new(seed)
  for _ in 0..10 {
    (tight, events) = crowded(terms, edit rng)
    expect_settlement(tight, events)
  }
}

// This goes by the same grant without its consents, and not by the agreed transfers.
test "consents change no figure, and excuse no more than was agreed for a line" (
  terms: Terms,
  seed: u32,
) {
  var rng = random.new(seed)
  for _ in 0..10 {
    (tight, events) = crowded(terms, edit rng)
    grant = grant_of(tight, events)
    (settled, unasked) = (settle(grant), settle(Grant { ..grant, consents: [] }))
    expect Settlement { ..settled, consent: unasked.consent, due_to_rates: unasked.due_to_rates }
      == unasked
    expect settled.consent.overrun == unasked.consent.overrun
    expect settled.consent.uncovered == unasked.consent.uncovered
    for at, before in unasked.consent.verdicts {
      verdict = settled.consent.verdicts[at]
      expect (verdict.approved, verdict.overrun) == (before.approved, before.overrun)
      most = grant.consents.filter(given => given.to == before.line).sum(given => given.amount)
      if before.may_receive is some(allowed) and before.overrun > allowed + most {
        expect verdict.needs_consent()
      }
    }
  }
}

// What the model says of one expense, in cents.
data Spend { on: Day, head: Head, cost: Int, planned: Int, is_provisional: Bool }

fn model_spends(terms: Terms, events: [Event]) -> List<Spend> {
  var spends = List<Spend>()
  for at, (cost, is_provisional) in model_costs(terms, events) {
    :spend(head, kind, count) = events[at].act else continue
    on = events[at].on
    spends.push(Spend { on, head, cost, planned: budgeted(terms, on, kind, count), is_provisional })
  }

  spends
}

fn model_spending(spends: [Spend]) -> Spending {
  estimates = spends.filter(spend => spend.is_provisional)
  Spending {
    at_budget_rates: Euros.units(spends.sum(spend => spend.planned)),
    cost: Euros.units(spends.sum(spend => spend.cost)),
    provisional: Euros.units(estimates.sum(spend => spend.cost)),
    is_provisional: estimates.size > 0,
  }
}

fn model_figures(reported: Int, spends: [Spend]) -> Figures {
  Figures {
    reported: Euros.units(reported),
    spending: model_spending(spends),
    adjustment: Euros.units(spends.sum(spend => spend.cost) - reported),
  }
}

test "the restated reports agree with the model" (terms: Terms, drawn: List<Event>) {
  events = drawn.filter(is_possible)
  spends = model_spends(terms, events)
  var reports = List<RestatedReport>(), last_reported = 0
  for through in 1..=6 {
    sent = terms.reports.first_where(report => report.through == through) else continue
    period = spends.filter(spend => last_reported < spend.on <= through)
    var lines = Map<Id, Figures>(), total = 0
    for head in Head.all {
      own = period.filter(spend => spend.head == head)
      var reported = own.sum(spend => spend.planned)
      if sent.figures is some(figures) { reported = figures[Int(head)] else 0 }
      if reported > 0 or own.size > 0 { lines[head.name] = model_figures(reported, own) }
      total += reported
    }

    reports.push(RestatedReport {
      id: "r{through}",
      through: day(through),
      lines,
      total: model_figures(total, period),
      is_assumed: sent.figures is none,
    })

    last_reported = through
  }

  unreported = model_spending(spends.filter(spend => spend.on > last_reported))
  expect settle(grant_of(terms, events)).restatement == Restatement { reports, unreported }
}

test "each payment's trail names the conversions whose coins it used" (
  terms: Terms,
  drawn: List<Event>,
  swaps: List<Swap>,
) {
  events = with_swaps(drawn, swaps)
  payments = settle(grant_of(terms, events)).payments
  costs = model_costs(terms, events)
  expect payments.size == events.count(event => outlay(event) is not none)
  for at, coins in coins_paid(events) {
    (kind, _) = outlay(events[at]) else continue
    payment = payments["{at}"]
    expect (payment.cost.units, payment.is_provisional) == costs[at]
    expect kind == :eur
      or coins.map(coin => "{coin.event}")
        == payment.sources.flat_map(source => List.filled(source.amount.units, Text(source.id)))

    borrowed = payment.sources.filter(source => source.rate is not none)
    parts = parts_back(terms, events, at, coins)
    expect borrowed.size == parts.size
    for i, part in parts {
      rate = part.rate.map(buyer => BorrowedRate.conversion("{buyer}")) else BorrowedRate.budgeted
      expect borrowed[i].id == "{part.event}" and borrowed[i].cost.units == part.cents
      expect borrowed[i].rate == rate
    }
  }
}

test "tangled circles agree with the model" (terms: Terms, seed: u32) {
  var rng = random.new(seed)
  purchases = foreign.map(kind => Event { on: 6, act: :convert(:eur, 9, kind, 1) })
  for _ in 0..10 {
    events = with_swaps(purchases, tangle(edit rng))
    payments = settle(grant_of(terms, events)).payments
    for at, cost in model_costs(terms, events) {
      expect (payments["{at}"].cost.units, payments["{at}"].is_provisional) == cost
    }
  }
}

test "the funds and the gain on changing back agree with the model" (
  terms: Terms,
  drawn: List<Event>,
  swaps: List<Swap>,
) {
  events = with_swaps(drawn, swaps)
  settled = settle(grant_of(terms, events))
  paid = coins_paid(events)
  costs = model_costs(terms, events)
  var advanced = 0, in_euros = 0, gains = List<(Int, Bool)>()
  for at, (cost, is_provisional) in costs {
    event = events[at]
    if event.act is :receive(cents) { in_euros += cents }
    (kind, count) = outlay(event) else continue
    if kind == :eur {
      in_euros -= count
    } else {
      advanced += budgeted(terms, event.on, kind, count - paid[at].size)
    }

    for part in parts_back(terms, events, at, paid[at]) {
      (whole, is_estimate) = costs[part.event]
      share = part.coins.sum(coin => share_of(coin, whole))
      gains.push((part.cents - share, is_estimate or part.rate is none))
    }

    :convert(_, _, :eur, cents) = event.act else continue
    in_euros += cents
    gains.push((cents - cost, is_provisional))
  }

  gain = gains.sum(((cents, is_provisional)) => if is_provisional { 0 } else { cents })
  unsettled = gains.sum(((cents, is_provisional)) => if is_provisional { cents } else { 0 })
  has_estimate = gains.any(((_, is_provisional)) => is_provisional)
  back = settled.converted_back
  expect (back.to_return.units, back.to_absorb.units) == (max(gain, 0), max(-gain, 0))
  expect (back.unsettled.units, back.is_provisional) == (unsettled, has_estimate)
  expect settled.funds.gain_converting_back.units == gain + unsettled
  expect (settled.funds.advanced.units, settled.funds.held_in_euros.units) == (advanced, in_euros)
}

test "every cent and every coin is accounted for" (
  terms: Terms,
  drawn: List<Event>,
  swaps: List<Swap>,
) {
  grant = grant_of(terms, with_swaps(drawn, swaps))
  settled = settle(grant)
  funds = settled.funds
  expect funds.installments + funds.advanced + funds.gain_converting_back
    == funds.spent + funds.held_abroad + funds.held_in_euros

  for _, payment in settled.payments {
    expect payment.sources.sum(source => source.cost) + (payment.advance?.cost else 0)
      == payment.cost
    expect payment.sources.sum(source => source.amount.units)
        + (payment.advance?.amount.units else 0)
      == payment.paid.units
    for amount in [payment.paid, payment.bought else payment.paid] {
      expect settled.accounts.count(account => account.balance.currency == amount.currency) == 1
    }
  }

  moves = settled.consent.transfers
  expect moves.sum(move => move.amount) + settled.consent.uncovered == settled.consent.overrun
  for verdict in settled.consent.verdicts {
    expect moves.filter(move => move.from == verdict.line).sum(move => move.amount) == verdict.gives
    expect moves.filter(move => move.to == verdict.line).sum(move => move.amount) <= verdict.overrun
  }
}

// This goes by the expenses, the budget and the transfers, and not by any line's totals or verdict.
test "no euro is promised twice" (terms: Terms, drawn: List<Event>) {
  grant = grant_of(terms, drawn.filter(is_possible))
  settled = settle(grant)
  var beyond_budget: Euros = 0
  for head in Head.all {
    own = settled.expenses.filter(expense => expense.line == head.name)
    gain = own.sum(expense => expense.at_budget_rates - expense.cost)
    final_gain = own
      .filter(expense => not expense.is_provisional)
      .sum(expense => expense.at_budget_rates - expense.cost)
    committed = own.sum(expense => expense.cost) + max(max(gain, final_gain), 0)
    approved = Euros.units(last_approved(terms).amounts[Int(head)] else 0)
    given =
      settled.consent.transfers.filter(move => move.from == head.name).sum(move => move.amount)
    expect given == 0 or committed + given <= approved
    beyond_budget += committed - approved
  }

  expect settled.consent.uncovered == max(beyond_budget, 0)
}

test "what happens later never changes a final cost" (
  terms: Terms,
  drawn: List<Event>,
  swaps: List<Swap>,
  on: Day,
) {
  grant = grant_of(terms, with_swaps(drawn, swaps))
  later = settle(grant)
  earlier = settle(grant.as_of(day(on))) catch :no_approved_budget | :no_rate(_, _) {
    expect on < terms.approved
    return
  }

  for expense in earlier.expenses { expect expense.is_provisional or later.expenses.has(expense) }
}

test "huge amounts are settled or refused, and never overflow" (
  terms: Terms,
  drawn: List<Event>,
  swaps: List<Swap>,
  shift: Shift,
) {
  factor = 1 << shift
  var grant = grant_of(terms, with_swaps(drawn, swaps))
  for edit installment in grant.installments { installment.amount *= factor }
  for edit conversion in grant.conversions { conversion.sold.units *= factor }
  for edit expense in grant.expenses { expense.amount.units *= factor }
  funds = (settle(grant) catch :too_large { return }).funds
  expect funds.installments + funds.advanced + funds.gain_converting_back
    == funds.spent + funds.held_abroad + funds.held_in_euros
}
