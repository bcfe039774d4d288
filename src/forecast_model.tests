// Compares forecasts with a slow model, which makes each record by hand and settles after each
// plan.
import random
import ./asking { Ask, Deadline }
import ./forecasting { OpenPlan, forecast }
import ./generated {
  Event, Head, Intent, Kind, Outlook, Swap, Terms, accords, planned_grant_of, tangle, with_swaps,
}
import ./grants { Conversion, Expense, Grant }
import ./model { Shift, budgeted, in_order, nearest }
import ./money { Money, euro }
import ./reviews { Review }
import ./samples { day }
import ./settlement { Settlement, settle }
import ./shortfalls { PlannedConversion, RateSource }

const later = 30  // Any day after the last will do.

// The expense that would pay off each open plan, with the day that plan is due.
fn payoffs(outlook: Outlook) -> List<(Int, Expense)> {
  var found = List<(Int, Expense)>()
  for due in 1..=6 {
    for at, intent in outlook.intents {
      units = intent.coins - intent.pays.sum(((_, coins)) => Int(coins))
      if intent.due != due or intent.closed is not none or units <= 0 { continue }
      found.push(
        (
          due,
          Expense {
            id: "pay p{at}",
            date: day(later),
            line: intent.head.name,
            amount: Money { currency: intent.kind.code, units },
            plan: "p{at}",
          },
        )
      )
    }
  }

  found
}

fn balance(events: [Event], kind: Kind) -> Int {
  events.sum(event => match event.act {
    :convert(from, sold, _, _) if from == kind => -sold
    :convert(_, _, to, bought) if to == kind => Int(bought)
    :spend(_, paid_in, coins) if paid_in == kind => -coins
    else => 0
  })
}

// The currency and the cents that these coins would be bought with, and why.
fn price(
  terms: Terms,
  events: [Event],
  outlook: Outlook,
  kind: Kind,
  coins: Int,
) -> (Kind, Int, RateSource) {
  if outlook.quote_for(kind) is some(:convert(from, sold, _, bought)) {
    return (from, nearest(coins * sold, bought), :quote)
  }

  for at in in_order(events).reversed() {
    if events[at].act is :convert(from, sold, to, bought) and to == kind and from is :eur | :usd {
      return (from, nearest(coins * sold, bought), :conversion("{at}"))
    }
  }

  (:eur, budgeted(terms, 6, kind, coins), :budgeted)
}

fn model_conversions(terms: Terms, events: [Event], outlook: Outlook) -> List<PlannedConversion> {
  var made = List<PlannedConversion>()
  for kind in [Kind.jod, Kind.ugx, Kind.usd] {
    needed = payoffs(outlook).map(((_, expense)) => expense.amount) + made.map(other => other.sold)
    units = needed.filter(money => money.currency == kind.code).sum(money => money.units)
      - balance(events, kind)
    if units <= 0 { continue }
    (from, cents, rate) = price(terms, events, outlook, kind, units)
    sold = Money { currency: from.code, units: max(cents, 1) }
    made.push(PlannedConversion { sold, bought: Money { currency: kind.code, units }, rate })
  }

  made
}

fn record_conversions(edit grant: Grant, made: [PlannedConversion]) {
  for at, conversion in made {
    PlannedConversion { sold, bought, .. } = conversion
    grant.conversions.push(Conversion { id: "new {at}", date: day(later), sold, bought })
  }
}

fn flags(settled: Settlement, head: Head) -> Bool {
  settled.consent.verdicts[Int(head)].needs_consent()
}

test "a forecast is the settlement that the model's records give" (
  terms: Terms,
  drawn: List<Event>,
  swaps: List<Swap>,
  outlook: Outlook,
) {
  events = with_swaps(drawn, swaps)
  var grant = planned_grant_of(terms, events, outlook)
  ahead = forecast(grant)
  expect ahead.conversions == model_conversions(terms, outlook.after(events), outlook)

  record_conversions(edit grant, ahead.conversions)
  before = settle(grant)
  grant.expenses += payoffs(outlook).map(((_, expense)) => expense)
  after = settle(grant)
  expect ahead.consent == Review { ..after.consent, is_provisional: true }
  expect ahead.euros_left == after.funds.held_in_euros
  expect ahead.budget_approved == after.budget_approved
  expect ahead.plans == payoffs(outlook).map(((due, expense)) => OpenPlan {
    id: expense.plan else panic("it pays toward one"),
    date: day(due),
    line: expense.line,
    open: expense.amount,
    cost: after.payments[expense.id].cost,
  })

  expect ahead.lines.map(line => line.line) == after.lines.map(line => line.line)
  for at, line in ahead.lines {
    outcome = after.lines[at].exchange
    expect line.cost_so_far == before.lines[at].spending.cost
    expect line.planned_cost
      == ahead.plans.filter(open => open.line == line.line).sum(open => open.cost)
    expect line.cost_so_far + line.planned_cost == after.lines[at].spending.cost
    expect line.expected_gain == outcome.to_return - outcome.to_absorb + outcome.unsettled
  }

  // Nothing is left owing, or counted as both spent and planned.
  expect after.accounts.all(
    account => account.balance.currency == euro or account.balance.units >= 0
  )
  again = forecast(grant)
  expect again.plans == [] and again.conversions == [] and again.consent == ahead.consent
}

// Expects each line's time to ask to be at the first settlement that flags it, as plans are paid.
fn expect_asks(terms: Terms, events: [Event], outlook: Outlook) {
  var grant = planned_grant_of(terms, events, outlook)
  ahead = forecast(grant)
  today = settle(grant)
  record_conversions(edit grant, ahead.conversions)
  var stages: List<(Ask, Settlement)> = [(:now, today), (:now, settle(grant))]
  for (due, expense) in payoffs(outlook) {
    grant.expenses.push(expense)
    plan = expense.plan else panic("it pays toward one")
    stages.push((:before(Deadline { plan, date: day(due) }), settle(grant)))
  }

  for head in Head.all {
    first = stages.first_where(((_, settled)) => flags(settled, head)).map(((ask, _)) => ask)
    expect ahead.lines[Int(head)].ask == first
  }
}

test "we're told to ask before the first plan whose payment would flag a line" (
  terms: Terms,
  drawn: List<Event>,
  swaps: List<Swap>,
  outlook: Outlook,
) {
  expect_asks(terms, with_swaps(drawn, swaps), outlook)
}

// Drawn plans seldom bring a line to its limit, so these are many, open and spread evenly.
test "the right plan is named when many small ones pass a limit" (terms: Terms, seed: u32) {
  var rng = random.new(seed)
  for _ in 0..3 {
    tight = Terms { ..terms, staff: rng.below(30), travel: rng.below(30), revisions: [] }
    intents = List.filled_by(8, _ => Intent {
      due: 1 + rng.below(6),
      head: Head.all[rng.below(2)],
      kind: Kind.all[rng.below(4)],
      coins: 1 + rng.below(12),
      pays: [],
      closed: none,
    })

    events = with_swaps([], tangle(edit rng).first_items(rng.below(8)))
    outlook = Outlook { intents, bids: [none, none, none] }
    expect_asks(tight, events, outlook)
    expect_asks(Terms { ..tight, approved: 1, accords: accords(edit rng) }, events, outlook)
  }
}

test "a forecast never changes a cost that's final today" (
  terms: Terms,
  drawn: List<Event>,
  swaps: List<Swap>,
  outlook: Outlook,
) {
  grant = planned_grant_of(terms, with_swaps(drawn, swaps), outlook)
  ahead = forecast(grant)
  for at, line in settle(grant).lines {
    expect line.spending.is_provisional or ahead.lines[at].cost_so_far == line.spending.cost
  }
}

test "huge plans and quotes are forecast or refused, and never overflow" (
  terms: Terms,
  drawn: List<Event>,
  outlook: Outlook,
  shift: Shift,
) {
  var grant = planned_grant_of(terms, with_swaps(drawn, []), outlook)
  today = settle(grant)
  if each(false, true) {
    for edit plan in grant.plans { plan.amount.units *= 1 << shift }
  } else {
    for edit quote in grant.quotes { quote.sold.units *= 1 << shift }
  }

  expect settle(grant) == today
  ahead = forecast(grant) catch :too_large { return }
  expect ahead.lines.sum(line => line.planned_cost) == ahead.plans.sum(open => open.cost)
}
