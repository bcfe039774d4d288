// The reasons that a grant can't be settled.
import time { Date }
import ./money { Currency }

pub type Problem =
  | unreadable(reason: Text)
  | no_approved_budget
  | repeated_id(id: Text)
  | repeated_line(line: Text)
  | unknown_line(id: Text, line: Text)
  | rate_for_euros
  | no_rate(id: Text, currency: Currency)
  | same_currency(id: Text)
  | same_period(through: Date)
  | too_large

pub Problem is Shown {
  fn text(self) -> Text {
    match self {
      :unreadable(reason) => reason
      :no_approved_budget => "no budget has been approved"
      :repeated_id(id) => "the id {id} is used twice"
      :repeated_line(line) => "a budget has the line {line} twice"
      :unknown_line(id, line) => "{id} names the line {line}, which isn't in any budget or draft"
      :rate_for_euros => "a budget has a rate for EUR, but rates say what one euro buys"
      :no_rate(id, currency) => "{id} needs a rate for {currency}, and no approved budget has one"
      :same_currency(id) => "{id} sells and buys the same currency"
      :same_period(through) => "two reports end on {through}"
      :too_large => "the amounts are too large to add up"
    }
  }
}
