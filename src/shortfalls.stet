// Works out the conversions that would pay for the open plans, and repay every advance.
import time { Date }
import ./budgets { Id }
import ./costing { fraction_of }
import ./grants { Amount, Conversion, Grant, Plan }
import ./ledger { Account }
import ./money { Currency, Money, dollar, euro }
import ./problems { Problem }
import ./rules { units_in }

pub data PlannedConversion { sold: Amount, bought: Amount, rate: RateSource }

// The currency's quote, the last conversion of euros or dollars into it, or its last approved rate.
pub type RateSource = quote | conversion(Id) | budgeted

// What a currency's open plans and these conversions need of it, less its balance.
spec fn shortfall(
  currency: Currency,
  accounts: [Account],
  open: [Plan],
  planned: [PlannedConversion],
) -> Int {
  open.sum(plan => units_in(plan.amount, currency))
    + planned.sum(conversion => units_in(conversion.sold, currency))
    - accounts.sum(account => units_in(account.balance, currency))
}

// Whether these conversions buy no euros, and just the shortfall of each other currency.
pub spec fn cover(planned: [PlannedConversion], accounts: [Account], open: [Plan]) -> Bool {
  every currency: Currency {
    planned.sum(conversion => units_in(conversion.bought, currency))
      == if currency == euro { 0 } else { max(shortfall(currency, accounts, open, planned), 0) }
  }
}

spec fn sets_price(conversion: Conversion, currency: Currency) -> Bool {
  conversion.bought.currency == currency
    and (conversion.sold.currency == euro or conversion.sold.currency == dollar)
}

spec fn is_last_into(conversions: [Conversion], at: Int, currency: Currency) -> Bool {
  0 <= at < conversions.size
    and sets_price(conversions[at], currency)
    and every other, conversion in conversions {
      if sets_price(conversion, currency) {
        conversion.date < conversions[at].date
          or (conversion.date == conversions[at].date and other <= at)
      }
    }
}

// Whether it's at the rate of `sold` for `bought`, to the nearest cent and at least one.
spec fn has_rate_of(planned: PlannedConversion, sold: Amount, bought: Amount) -> Bool {
  planned.sold.currency == sold.currency
    and planned.bought.currency == bought.currency
    and planned.sold.units == max(fraction_of(sold.units, planned.bought.units, bought.units), 1)
}

// Whether a conversion has the rate that it names, and no better source has one.
pub spec fn is_priced_rightly(planned: PlannedConversion, grant: Grant, day: Date) -> Bool {
  currency = planned.bought.currency
  is_quoted = grant.quotes.any(quote => quote.bought.currency == currency)
  match planned.rate {
    :quote => any quote in grant.quotes { has_rate_of(planned, quote.sold, quote.bought) }
    :conversion(id) => not is_quoted and any at, last in grant.conversions {
      is_last_into(grant.conversions, at, currency)
        and last.id == id
        and has_rate_of(planned, last.sold, last.bought)
    }
    :budgeted => not is_quoted
      and not grant.conversions.any(conversion => sets_price(conversion, currency))
      and planned.sold.currency == euro
      and budgets.value_on(grant.budgets, planned.bought, day, "the forecast") returns value
      and planned.sold.units == max(value.units, 1)
  }
}

// One conversion for each currency that's short, to be made on a day after every approval.
pub fn buy(grant: Grant, accounts: [Account], open: [Plan], day: Date) -> List<PlannedConversion> {
  proved require grants.has_usable_rates(grant)
  claim if succeeds { cover(result, accounts, open) }
  claim if succeeds {
    every conversion in result { is_priced_rightly(conversion, grant, day) }
  }

  var short = needs(accounts, open)

  // Dollars go last, since buying the others may sell some.
  local = short.keys().filter(currency => currency != euro and currency != dollar).sorted()
  order = local + [dollar]
  prove order.all_distinct(currency => currency) and not order.has(euro)
  var planned = List<PlannedConversion>()
  for done, currency in order {
    invariant every other: Currency {
      (short.get(other) else 0) == shortfall(other, accounts, open, planned)
    }

    invariant every other: Currency {
      planned.sum(made => units_in(made.bought, other))
        == if order[..done].has(other) { max(short.get(other) else 0, 0) } else { 0 }
    }

    invariant every other: Currency { other == euro or order.has(other) or not short.has(other) }
    invariant every made in planned { is_priced_rightly(made, grant, day) }

    prove not order[..done].has(currency) and not order[..done].has(dollar)
    lacking = short.get(currency) else 0
    if lacking <= 0 { continue }
    units = Int.of(lacking) else fail Problem.too_large
    conversion = price(grant, Money { currency, units }, day)
    prove conversion.sold.currency == euro
      or (conversion.sold.currency == dollar and currency != dollar)
    short.get_or_insert(conversion.sold.currency, 0) += conversion.sold.units
    planned.push(conversion)
  }

  planned
}

// Each currency's open plans, less its balance.
fn needs(accounts: [Account], open: [Plan]) -> Map<Currency, i128> {
  claim every currency: Currency {
    (result.get(currency) else 0) == shortfall(currency, accounts, open, [])
  }

  var short = Map<Currency, i128>()
  for at, account in accounts {
    invariant every currency: Currency {
      (short.get(currency) else 0) == shortfall(currency, accounts[..at], [], [])
    }

    short.get_or_insert(account.balance.currency, 0) -= account.balance.units
  }

  for at, plan in open {
    invariant every currency: Currency {
      (short.get(currency) else 0) == shortfall(currency, accounts, open[..at], [])
    }

    short.get_or_insert(plan.amount.currency, 0) += plan.amount.units
  }

  short
}

fn price(grant: Grant, bought: Amount, day: Date) -> PlannedConversion {
  claim if succeeds {
    result.bought == bought and is_priced_rightly(result, grant, day)
  }

  if grant.quotes.first_where(quote => quote.bought.currency == bought.currency) is some(quote) {
    return PlannedConversion { sold: scale(quote.sold, quote.bought, bought), bought, rate: :quote }
  }

  if last_into(grant.conversions, bought.currency) is some(at) {
    last = grant.conversions[at]
    sold = scale(last.sold, last.bought, bought)
    return PlannedConversion { sold, bought, rate: :conversion(last.id) }
  }

  euros = budgets.value_on(grant.budgets, bought, day, "the forecast")
  PlannedConversion { sold: Money.of_euros(max(euros, 0.01)), bought, rate: :budgeted }
}

// What has to be sold for `wanted`, at the rate of `sold` for `bought`. It's at least a cent.
fn scale(sold: Amount, bought: Amount, wanted: Amount) -> Amount {
  cents = sold.units.mul_div(wanted.units, bought.units, :half_up) else fail Problem.too_large
  Money { currency: sold.currency, units: max(cents, 1) }
}

// The position of the last conversion of euros or dollars into a currency. Of two on one day, it's
// the later one.
fn last_into(conversions: [Conversion], currency: Currency) -> Size? {
  claim (result is none) == not conversions.any(conversion => sets_price(conversion, currency))
  claim if result is some(at) { is_last_into(conversions, at, currency) }

  var last: Size? = none
  for at, conversion in conversions {
    invariant (last is none) == not conversions[..at].any(done => sets_price(done, currency))
    invariant if last is some(found) { is_last_into(conversions[..at], found, currency) }

    sells = conversion.sold.currency
    if conversion.bought.currency != currency or (sells != euro and sells != dollar) { continue }
    if not (last is some(found) and conversions[found].date > conversion.date) { last = at }
  }

  last
}
