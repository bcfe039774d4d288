import random
import ./answers { asks, before_plan }
import ./budgets { Budget, Line }
import ./forecasting { forecast }
import ./grants { Grant }
import ./limits { Limit, LineLimits }
import ./money
import ./samples { agree, convert, pay, plan, quote, spend, three_line_grant }
import ./settlement

test "the plan that's named is the first to pass the limit, and not one that reaches it" {
  var grant = three_line_grant()
  plan(edit grant, "last", 30, "field", "EUR 500")
  plan(edit grant, "reaches", 20, "field", "EUR 1100")
  plan(edit grant, "passes", 20, "field", "EUR 0.01")
  plan(edit grant, "early", 10, "kit", "EUR 551")
  expect asks(forecast(grant)) == [before_plan("passes", 20), none, before_plan("early", 10)]
}

test "a line that's flagged today is asked about now, even if the forecast clears it" {
  var grant = three_line_grant()
  convert(edit grant, "c1", 2, "EUR 600", "KES 30000")
  spend(edit grant, "e1", 3, "field", "KES 90000")
  quote(edit grant, "EUR 1", "KES 200")
  expect not forecast(grant).consent.verdicts[0].needs_consent()
  expect asks(forecast(grant)) == [Ask.now, none, none]
}

test "another line's plan can be the one that breaks the total limit" {
  var grant = three_line_grant(Limits { total: Limit { amount: 100 } })
  spend(edit grant, "e1", 3, "field", "EUR 1060")
  plan(edit grant, "p1", 10, "kit", "EUR 540")
  plan(edit grant, "p2", 20, "kit", "EUR 1")
  expect asks(forecast(grant)) == [before_plan("p2", 20), none, before_plan("p2", 20)]
}

test "a line that gives too much, stops and starts again is asked about before the first time" {
  var grant = three_line_grant(Limits { out_of_line: Limit { amount: 0 } })
  plan(edit grant, "p1", 10, "kit", "EUR 600")    // Staff has the most room, and gives.
  plan(edit grant, "p2", 20, "staff", "EUR 600")  // Now field has.
  expect asks(forecast(grant)) == [before_plan("p2", 20), before_plan("p1", 10), none]
  plan(edit grant, "p3", 30, "field", "EUR 600")
  expect asks(forecast(grant)) == [before_plan("p2", 20), before_plan("p1", 10), none]
}

test "a gain on a plan makes no room for the next" {
  var grant = three_line_grant()
  quote(edit grant, "EUR 1", "KES 200")
  plan(edit grant, "p1", 10, "field", "KES 100000")
  plan(edit grant, "p2", 20, "field", "EUR 101")
  plan(edit grant, "p3", 30, "field", "EUR 900")
  expect asks(forecast(grant)) == [before_plan("p2", 20), none, none]
}

test "a plan on a line that's only in a draft needs consent" {
  var grant = three_line_grant(Limits {})
  grant.budgets.push(Budget { lines: [Line { id: "drones", amount: 100 }] })
  plan(edit grant, "p1", 10, "drones", "EUR 0.01")
  expect asks(forecast(grant)) == [none, none, none, before_plan("p1", 10)]
}

fn any_limit(edit rng: random.Rng) -> Limit {
  if rng.below(2) == 0 { Limit {} } else { Limit { amount: money.Euros(rng.below(8)) } }
}

// Five small lines with any limits and consents, and a plan for each day that may use them all up.
fn crowded(edit rng: random.Rng) -> Grant {
  ids: List<Id> = ["a", "b", "c", "d", "e"]
  var grant = three_line_grant(Limits { total: any_limit(edit rng) })
  grant.budgets[0].lines = ids.map(id => Line { id, amount: money.Euros(rng.below(20)) })
  for id in ids {
    grant.limits.lines[id] = LineLimits {
      into_line: any_limit(edit rng),
      out_of_line: any_limit(edit rng),
    }
  }

  for number in 0..rng.below(6) {
    from = rng.below(5)
    to = (from + 1 + rng.below(4)) % 5
    agree(edit grant, "k{number}", 2, ids[from], ids[to], money.Euros(1 + rng.below(8)))
  }

  for due in 2..3 + rng.below(12) {
    plan(edit grant, "p{due}", due, ids[rng.below(5)], "EUR {1 + rng.below(12)}")
  }

  grant
}

// This goes by each day's settlement, and not by the forecast's verdicts.
test "spending as planned never needs a consent that we weren't told to ask for" (seed: u32) {
  var rng = random.new(seed)
  for _ in 0..10 {
    planned = crowded(edit rng)
    var grant = copy planned, needed = List<Ask?>.filled(5, none)
    for at, due in planned.plans {
      pay(edit grant, "e{at}", 2 + at, due.id, "{due.amount}")
      for line, verdict in settlement.settle(grant).consent.verdicts {
        if verdict.needs_consent() and needed[line] is none {
          needed[line] = before_plan(due.id, 2 + at)
        }
      }
    }

    expect asks(forecast(planned)) == needed
  }
}
