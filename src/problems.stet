// The reasons that a grant can't be settled.
import time { Date }
import ./money { Currency, Money }

pub type Problem =
  | unreadable(reason: Text)
  | no_approved_budget
  | repeated_id(id: Text)
  | repeated_line(line: Text)
  | unknown_line(id: Text, line: Text)
  | unknown_plan(id: Text, plan: Text)
  | plan_on_other_line(id: Text, plan: Text)
  | plan_in_other_currency(id: Text, plan: Text)
  | unbudgeted_sale(id: Text, currency: Currency)
  | unbudgeted_purchase(id: Text, currency: Currency)
  | misdirected_quote(sold: Money, bought: Money)
  | unbudgeted_quote(sold: Money, bought: Money)
  | repeated_quote(sold: Money, bought: Money)
  | rate_for_euros
  | no_rate(id: Text, currency: Currency)
  | same_currency(id: Text)
  | same_line(id: Text)
  | not_above_zero(id: Text)
  | same_period(through: Date)
  | too_large

pub Problem is Shown {
  fn text(self) -> Text {
    match self {
      :unreadable(reason) => reason
      :no_approved_budget => "no budget has been approved"
      :repeated_id(id) => "the id {id} is used twice"
      :repeated_line(line) => "a budget has the line {line} twice"
      :unknown_line(id, line) => "{id} names the line {line}, which isn't in any budget or draft"
      :unknown_plan(id, plan) => "{id} names the plan {plan}, which isn't in the grant"
      :plan_on_other_line(id, plan) => "{id} names the plan {plan}, which is on another line"
      :plan_in_other_currency(id, plan) =>
        "{id} names the plan {plan}, which is in another currency"
      :unbudgeted_sale(id, currency) => "{id} sells {unbudgeted(currency)}"
      :unbudgeted_purchase(id, currency) => "{id} buys {unbudgeted(currency)}"
      :misdirected_quote(sold, bought) =>
        "{quote(sold, bought)} must sell EUR or USD, and buy neither EUR nor what it sells"
      :unbudgeted_quote(sold, bought) => "{quote(sold, bought)} buys {unbudgeted(bought.currency)}"
      :repeated_quote(sold, bought) => "{quote(sold, bought)} is the second for {bought.currency}"
      :rate_for_euros => "a budget has a rate for EUR, but rates say what one euro buys"
      :no_rate(id, currency) => "{id} needs a rate for {currency}, and no approved budget has one"
      :same_currency(id) => "{id} sells and buys the same currency"
      :same_line(id) => "{id} has the same line at both ends"
      :not_above_zero(id) => "{id} has an amount that isn't above zero"
      :same_period(through) => "two reports end on {through}"
      :too_large => "the amounts are too large to add up"
    }
  }
}

// A quote has no id, so it's named by its amounts.
fn quote(sold: Money, bought: Money) -> Text { "the quote of {sold} for {bought}" }

fn unbudgeted(currency: Currency) -> Text { "{currency}, which no budget or draft has a rate for" }
