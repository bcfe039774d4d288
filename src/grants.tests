import ./generated { Event, Terms, grant_of, is_possible }
import ./samples { convert, day, receive, spend }

const digits = ascii_set("0123456789")

const file = `
  {
    "name": "Maps",
    "budgets": [
      {"approved": "2026-01-01", "rates": {"KES": 140.5}, "lines": [{"id": "staff", "amount": 900}]}
    ],
    "installments": [{"id": "i1", "date": "2026-01-02", "amount": 500.00}],
    "conversions": [{"id": "c1", "date": "2026-01-03", "sold": "EUR 100", "bought": "KES 14000"}],
    "expenses": [{"id": "e1", "date": "2026-01-04", "line": "staff", "amount": "KES 70.25"}],
    "limits": {"into_line": {"percent": 10}, "lines": {"staff": {"into_line": {"amount": 0}}}}
  }
  `

fn refusal(original: Str, changed: Str) -> Text {
  Grant.from_json(file.replace(original, changed)).check() catch problem { return "{problem}" }
  "accepted"
}

test "a grant is read from JSON" {
  grant = Grant.from_json(file)
  grant.check()
  expect grant.budgets[0].rates["KES"] == 140.5
  expect grant.installments[0].amount == 500
  expect grant.expenses[0].amount == Money { currency: "KES", units: 7025 }
}

test "a bad value is refused, with where it is" {
  expect refusal("KES 70.25", "KES -1") == "expenses[0].amount, line 8: must be above zero"
  expect refusal("KES 70.25", "KES 0.001").starts_with("expenses[0].amount, line 8: must be like")
  expect refusal("500.00", "0") == "installments[0].amount, line 6: must be above zero"
  expect refusal("140.5", "0") == "budgets[0].rates.KES, line 4: must be above zero"
  expect refusal("900", "-1") == "budgets[0].lines[0].amount, line 4: can't be negative"
  expect refusal("01-04", "02-30").starts_with("expenses[0].date, line 8: must be a date")
  expect refusal("percent", "percnt").starts_with("limits.into_line.percnt, line 9")
  expect refusal("approved", "aproved").starts_with("budgets[0].aproved, line 4")
  expect refusal(`"KES": 140.5`, `"KES": 140.5, "KES": 1`)
    == "budgets[0].rates.KES, line 4: appears twice"
}

test "euros with a point between their thousands aren't read as a thousandth of themselves" {
  reason = "must have at most 2 digits after the point"
  expect refusal("500.00", each("25.000", `"25.000"`)) == "installments[0].amount: {reason}"
  expect refusal("900", "20.500") == "budgets[0].lines[0].amount: {reason}"
  expect refusal(`"amount": 0`, `"amount": 5.000`)
    == "limits.lines.staff.into_line.amount: {reason}"
}

test "records that contradict each other are refused" {
  expect refusal(`"approved": "2026-01-01",`, "") == "no budget has been approved"
  expect refusal(`"e1"`, `"c1"`) == "the id c1 is used twice"
  expect refusal("900}", `900}, {"id": "staff", "amount": 1}`)
    == "a budget has the line staff twice"
  expect refusal(`"line": "staff"`, `"line": "stuff"`)
    == "e1 names the line stuff, which isn't in any budget or draft"
  expect refusal(`{"staff":`, `{"stuff":`).starts_with("a limit names the line stuff")
  expect refusal("EUR 100", "KES 100") == "c1 sells and buys the same currency"
  expect refusal("KES 70.25", "KSE 70") == "e1 needs a rate for KSE, and no approved budget has one"
  expect refusal(`"KES": 140.5`, `"EUR": 1`).starts_with("a budget has a rate for EUR")
}

test "amounts that each fit, but not together, are refused" {
  var grant = samples.grant()
  spend(edit grant, "e1", 2, "staff", "UGX 5000000000000000000")
  grant.check()
  spend(edit grant, "e2", 2, "staff", "UGX 5000000000000000000")
  expect grant.check() fails :too_large
}

test "as of a day, a grant has nothing that came later" {
  var grant = samples.grant()
  receive(edit grant, "i1", 5, 100)
  convert(edit grant, "c1", 5, "EUR 1", "USD 1")
  spend(edit grant, "e1", 5, "staff", "USD 1")
  expect grant.as_of(day(5)) == grant
  expect grant.as_of(day(4)) == samples.grant()
  expect grant.as_of(day(0)).check() fails :no_approved_budget
}

// A grant is written with all of each number's decimals, so one more zero is one too many.
test "no amount in a file may have more decimals than its currency" (
  terms: Terms,
  drawn: List<Event>,
) {
  grant = grant_of(terms, drawn.filter(is_possible).first_items(5))
  written = json.encode(grant)
  expect Grant.from_json(written) == grant
  for at, byte in written.bytes {
    if byte != '.' { continue }
    (before, after) = (written[..at], written[at..])
    is_percent = before.trim_chars(digits).ends_with(`"percent":`)
    is_rate = before.cut_last('{').0.ends_with(`"rates":`)
    if is_percent or is_rate { continue }
    end = after.bytes.skip(1, digits)
    expect Grant.from_json("{before}{after[..end]}0{after[end..]}") fails :unreadable(_)
  }
}
