// Short ways to read an answer in tests. A helper belongs here once two files need it.
import ./asking { Ask, Deadline }
import ./budgets { Id }
import ./forecasting { Forecast }
import ./reviews { Review }
import ./samples { day }
import ./settlement { Settlement }
import ./shortfalls { PlannedConversion }
import ./verdicts { Reason }

// Each expense's cost, with a ? after it if it's provisional.
pub fn costs(settled: Settlement) -> Text {
  settled.expenses
    .map(expense => "{expense.cost}{if expense.is_provisional { "?" } else { "" }}")
    .join(" ")
}

// The lines that need consent.
pub fn flagged(review: Review) -> List<Id> {
  review.verdicts.filter(verdict => verdict.needs_consent()).map(verdict => verdict.line)
}

pub fn reasons(review: Review) -> List<List<Reason>> {
  review.verdicts.map(verdict => verdict.reasons)
}

// Each transfer, with the consent that it's by, or "ask" if it needs one.
pub fn moves(review: Review) -> List<Text> {
  review.transfers.map(move => {
    by: Text = if move.consent is some(id) { " by {id}" } else { "" }
    "{move.from} to {move.to} {move.amount}{by}{if move.needs_consent { " ask" } else { "" }}"
  })
}

// Each line's time to ask.
pub fn asks(ahead: Forecast) -> List<Ask?> { ahead.lines.map(line => line.ask) }
pub fn before_plan(id: Id, due: Int) -> Ask { :before(Deadline { plan: id, date: day(due) }) }

// Each conversion, with where its rate is from.
pub fn to_buy(conversions: [PlannedConversion]) -> List<Text> {
  conversions.map(made => {
    source: Text = match made.rate {
      :quote => "quote"
      :conversion(id) => id
      :budgeted => "budget"
    }

    "{made.sold} for {made.bought} by {source}"
  })
}

// Each printed row, with one space between its words.
pub fn squeezed_rows(printed: Str) -> List<Text> {
  printed.lines().map(row => row.words().list().join(" "))
}

// The rows below the headings of the first table whose title begins this way.
pub fn table_rows(printed: Str, title: Str) -> List<Text> {
  rest = printed.cut_text("## {title}").1 else return []
  squeezed_rows(rest.cut_text("\n\n").0)[2..]
}
