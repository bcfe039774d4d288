// The versions of a grant's budget, and which of them applies.
import time { Date }
import ./money { Cost, Currency, Euros, Money, Rate, euro }
import ./problems { Problem }

pub type Id = Text where not it.is_empty(), "can't be empty"

// A budget with no date of approval is a draft. `rates` says what one euro was expected to buy.
pub data Budget { approved: Date? = none, rates: Map<Currency, Rate> = Map(), lines: List<Line> }

pub data Line { id: Id, amount: Cost }

// Whether this budget is approved, and no other replaced it. One does if it was approved on a later
// day, or on the same day and is later in the list.
pub spec fn is_last_approved(budgets: [Budget], at: Int) -> Bool {
  0 <= at < budgets.size
    and budgets[at].approved is some(newest)
    and every other, budget in budgets {
      if budget.approved is some(date) { date < newest or (date == newest and other <= at) }
    }
}

// The position of the budget that the donor approved last. Of two on one day, it's the later one.
pub fn last_approved(budgets: [Budget]) -> Int? {
  claim (result is none) == every budget in budgets { budget.approved is none }
  claim if result is some(at) { is_last_approved(budgets, at) }

  var last: (Date, Size)? = none
  for at, budget in budgets {
    invariant if last is some((latest, found)) { found < at and budgets[found].approved == latest }
    invariant every other, earlier in budgets[..at] {
      if earlier.approved is some(date) {
        last is some((latest, found)) and (date < latest or (date == latest and other <= found))
      }
    }

    approved = budget.approved else continue
    if not (last is some((latest, _)) and latest > approved) { last = (approved, at) }
  }

  (try last).1
}

// The rate that was in force on a date. A revision that leaves a currency out keeps its old rate,
// and before any rate was approved, the first one applies.
fn rate_on(budgets: [Budget], currency: Currency, date: Date) -> Rate? {
  var in_force: (Date, Rate)? = none, first: (Date, Rate)? = none
  for budget in budgets {
    approved = budget.approved else continue
    rate = budget.rates.get(currency) else continue
    if not (first is some((earliest, _)) and earliest < approved) { first = (approved, rate) }
    if approved <= date and not (in_force is some((latest, _)) and latest > approved) {
      in_force = (approved, rate)
    }
  }

  (try (in_force else first)).1
}

// What an amount was budgeted to cost on a date. `id` names the entry, in case there's no rate.
pub fn value_on(budgets: [Budget], amount: Money, date: Date, id: Str) -> Euros {
  if amount.currency == euro { return Euros.units(amount.units) }
  rate = rate_on(budgets, amount.currency, date) else fail Problem.no_rate(id, amount.currency)
  amount.at_rate(rate) else fail Problem.too_large
}
