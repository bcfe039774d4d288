// Works out the conversions that would pay for the open plans, and repay every advance.
import time { Date }
import ./budgets { Id }
import ./grants { Amount, Conversion, Grant, Plan }
import ./ledger { Account }
import ./money { Currency, Money, dollar, euro }
import ./problems { Problem }

pub data PlannedConversion { sold: Amount, bought: Amount, rate: RateSource }

// The currency's quote, the last conversion of euros or dollars into it, or its last approved rate.
pub type RateSource = quote | conversion(Id) | budgeted

// One conversion for each currency that's short, to be made on a day after every approval.
pub fn buy(grant: Grant, accounts: [Account], open: [Plan], day: Date) -> List<PlannedConversion> {
  var short = Map<Currency, i128>()
  for account in accounts {
    short.get_or_insert(account.balance.currency, 0) -= account.balance.units
  }

  for plan in open {
    short.get_or_insert(plan.amount.currency, 0) += plan.amount.units
  }

  // Dollars go last, since buying the others may sell some.
  local = short.keys().filter(currency => currency != euro and currency != dollar).sorted()
  var planned = List<PlannedConversion>()
  for currency in local + [dollar] {
    lacking = short.get(currency) else 0
    if lacking <= 0 { continue }
    units = Int.of(lacking) else fail Problem.too_large
    conversion = price(grant, Money { currency, units }, day)
    short.get_or_insert(conversion.sold.currency, 0) += conversion.sold.units
    planned.push(conversion)
  }

  planned
}

fn price(grant: Grant, bought: Amount, day: Date) -> PlannedConversion {
  if grant.quotes.first_where(quote => quote.bought.currency == bought.currency) is some(quote) {
    return PlannedConversion { sold: scale(quote.sold, quote.bought, bought), bought, rate: :quote }
  }

  if last_into(grant.conversions, bought.currency) is some(last) {
    sold = scale(last.sold, last.bought, bought)
    return PlannedConversion { sold, bought, rate: :conversion(last.id) }
  }

  euros = budgets.value_on(grant.budgets, bought, day, "the forecast")
  PlannedConversion { sold: Money.of_euros(max(euros, 0.01)), bought, rate: :budgeted }
}

// What has to be sold for `wanted`, at the rate of `sold` for `bought`. It's at least a cent.
fn scale(sold: Amount, bought: Amount, wanted: Amount) -> Amount {
  cents = sold.units.mul_div(wanted.units, bought.units, :half_up) else fail Problem.too_large
  Money { currency: sold.currency, units: max(cents, 1) }
}

// The last conversion of euros or dollars into a currency. Of two on one day, it's the later one.
fn last_into(conversions: [Conversion], currency: Currency) -> Conversion? {
  var last: Size? = none
  for at, conversion in conversions {
    sells = conversion.sold.currency
    if conversion.bought.currency != currency or (sells != euro and sells != dollar) { continue }
    if not (last is some(found) and conversions[found].date > conversion.date) { last = at }
  }

  conversions[try last]
}
