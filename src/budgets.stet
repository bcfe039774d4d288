// The versions of a grant's budget, and which of them applies.
import time { Date }
import ./money { Cost, Currency, Euros, Money, Rate, euro }
import ./problems { Problem }

pub type Id = Text where not it.is_empty(), "can't be empty"

// A budget with no date of approval is a draft. `rates` says what one euro was expected to buy.
pub data Budget { approved: Date? = none, rates: Map<Currency, Rate> = Map(), lines: List<Line> }

pub data Line { id: Id, amount: Cost }

// Whether this budget is approved, and no other replaced it. One does if it was approved on a later
// day, or on the same day and is later in the list.
pub spec fn is_last_approved(budgets: [Budget], at: Int) -> Bool {
  0 <= at < budgets.size
    and budgets[at].approved is some(newest)
    and every other, budget in budgets {
      if budget.approved is some(date) { date < newest or (date == newest and other <= at) }
    }
}

// The position of the budget that the donor approved last. Of two on one day, it's the later one.
pub fn last_approved(budgets: [Budget]) -> Int? {
  claim (result is none) == every budget in budgets { budget.approved is none }
  claim if result is some(at) { is_last_approved(budgets, at) }

  var last: (Date, Size)? = none
  for at, budget in budgets {
    invariant if last is some((latest, found)) { found < at and budgets[found].approved == latest }

    approved = budget.approved else continue
    if not (last is some((latest, _)) and latest > approved) { last = (approved, at) }
  }

  (try last).1
}

// Whether a rate approved on `since` is used on a date, sooner than one approved on another day.
spec fn prevails(since: Date, other: Date, date: Date) -> Bool {
  if since <= date { other < since or other > date } else { other > since }
}

// Whether this budget is approved and has the currency's rate for this date.
spec fn sets_rate(budgets: [Budget], at: Int, currency: Currency, date: Date) -> Bool {
  0 <= at < budgets.size
    and budgets[at].approved is some(since)
    and every other, budget in budgets {
      if budget.approved is some(day) and budget.rates.has(currency) {
        if day == since { other <= at } else { prevails(since, day, date) }
      }
    }
}

// The rate that was in force on a date. A revision that leaves a currency out keeps its old rate,
// and before any rate was approved, the first one applies.
fn rate_on(budgets: [Budget], currency: Currency, date: Date) -> Rate? {
  claim (result is none)
    == every budget in budgets { budget.approved is none or not budget.rates.has(currency) }
  claim if result is some(rate) {
    any at, budget in budgets {
      budget.rates.get(currency) == rate and sets_rate(budgets, at, currency, date)
    }
  }

  var in_force: (Date, Rate)? = none, first: (Date, Rate)? = none
  spec var chosen = 0
  for at, budget in budgets {
    invariant (first is none) == every earlier in budgets[..at] {
      earlier.approved is none or not earlier.rates.has(currency)
    }

    invariant (in_force is none)
      == (first is none or (first is some((earliest, _)) and earliest > date))
    invariant if (in_force else first) is some((since, found)) {
      sets_rate(budgets[..at], chosen, currency, date)
        and budgets[chosen].approved == since
        and budgets[chosen].rates.get(currency) == found
        and (in_force is none or since <= date)
    }

    approved = budget.approved else continue
    rate = budget.rates.get(currency) else continue
    if not (first is some((earliest, _)) and earliest < approved) { first = (approved, rate) }
    if approved <= date and not (in_force is some((latest, _)) and latest > approved) {
      in_force = (approved, rate)
    }

    spec chosen = if (in_force else first) is some((since, _)) and since == approved {
      at
    } else {
      chosen
    }
  }

  (try (in_force else first)).1
}

// What an amount was budgeted to cost on a date. `id` names the entry, in case there's no rate.
pub fn value_on(budgets: [Budget], amount: Money, date: Date, id: Str) -> Euros {
  if amount.currency == euro { return Euros.units(amount.units) }
  rate = rate_on(budgets, amount.currency, date) else fail Problem.no_rate(id, amount.currency)
  amount.at_rate(rate) else fail Problem.too_large
}
