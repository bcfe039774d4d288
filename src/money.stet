// Exact amounts of money, and the budgeted rates between them.
import decimal
import messages

// Budgets, costs, gains and losses are all in euros.
pub type Euros = Decimal(2)
pub type Cost = Euros where it >= 0, "can't be negative"

pub type Currency = Text where is_code(it), "must be three capital letters, such as KES"

pub const euro: Currency = "EUR"
pub const dollar: Currency = "USD"

fn is_code(text: Str) -> Bool {
  text.size == 3 and text.bytes.all(letter => letter is 'A'..='Z')
}

fn decimal_places(currency: Currency) -> decimal.Places {
  decimal.Places.of(messages.decimal_places(currency)) else panic("ISO 4217 has at most 4 places")
}

// `units` counts the currency's smallest unit, by ISO 4217. It's written as "KES 1300.50".
pub data Money { currency: Currency, units: Int }

pub Money is Shown, FromText {
  misfit = `must be like "KES 1300.50", with no more decimals than the currency has`

  fn text(self) -> Text { "{@currency} {@number()}" }

  fn read(text: Str) -> Money? {
    (code, number) = text.cut(' ')
    currency = try Currency.of(code)

    // This refuses "UGX 1.000", whose writer probably meant a thousand and not one.
    Money { currency, units: try decimal.read_entered(try number, decimal_places(currency)) }
  }
}

pub fn Money.of_euros(euros: Euros) -> Money { Money { currency: euro, units: euros.units } }

// The amount without its currency, such as "1300.50".
pub fn Money.number(self) -> Text { decimal.text(@units, decimal_places(@currency)) }

// How much of a currency one euro buys.
pub type Rate = Fraction where it > 0, "must be above zero"
pub type Fraction = Decimal(8)

// What the amount is worth at this rate, to the nearest cent, or none if that's too large.
pub fn Money.at_rate(self, rate: Rate) -> Euros? {
  unit = i128(10.pow(decimal_places(@currency)))
  scale = 10.pow(Euros.places + Fraction.places)
  cents = try i128(@units).mul_div(scale, unit * rate.units, :half_up)
  Euros.units(try Int.of(cents))
}
