import ./forecasting { forecast }
import ./generated { Event, Kind, Outlook, Terms, grant_of, is_possible, planned_grant_of }
import ./samples {
  agree, convert, day, plan, planned_grant, quote, receive, spend, three_line_grant, two_line_grant,
}
import ./settlement

const digits = ascii_set("0123456789")

const file = `
  {
    "name": "Maps",
    "budgets": [
      {"approved": "2026-01-01", "rates": {"KES": 140.5}, "lines": [{"id": "staff", "amount": 900}]}
    ],
    "installments": [{"id": "i1", "date": "2026-01-02", "amount": 500.00}],
    "conversions": [{"id": "c1", "date": "2026-01-03", "sold": "EUR 100", "bought": "KES 14000"}],
    "expenses": [{"id": "e1", "date": "2026-01-04", "line": "staff", "amount": "KES 70.25"}],
    "limits": {"into_line": {"percent": 10}, "lines": {"staff": {"into_line": {"amount": 0}}}},
    "plans": [
      {"id": "p1", "date": "2026-03-01", "line": "staff", "amount": "KES 90", "closed": "2026-04-01"}
    ],
    "quotes": [{"sold": "USD 1", "bought": "KES 130"}]
  }
  `

fn refusal(original: Str, changed: Str) -> Text {
  Grant.from_json(file.replace(original, changed)).check() catch problem { return "{problem}" }
  "accepted"
}

test "a grant is read from JSON" {
  grant = Grant.from_json(file)
  grant.check()
  expect grant.budgets[0].rates["KES"] == 140.5
  expect grant.installments[0].amount == 500
  expect grant.expenses[0].amount == Money { currency: "KES", units: 7025 }
}

test "a bad value is refused, with where it is" {
  expect refusal("KES 70.25", "KES -1") == "expenses[0].amount, line 8: must be above zero"
  expect refusal("KES 70.25", "KES 0.001").starts_with("expenses[0].amount, line 8: must be like")
  expect refusal("500.00", "0") == "installments[0].amount, line 6: must be above zero"
  expect refusal("140.5", "0") == "budgets[0].rates.KES, line 4: must be above zero"
  expect refusal("900", "-1") == "budgets[0].lines[0].amount, line 4: can't be negative"
  expect refusal("01-04", "02-30").starts_with("expenses[0].date, line 8: must be a date")
  expect refusal("percent", "percnt").starts_with("limits.into_line.percnt, line 9")
  expect refusal("approved", "aproved").starts_with("budgets[0].aproved, line 4")
  expect refusal(`"KES": 140.5`, `"KES": 140.5, "KES": 1`)
    == "budgets[0].rates.KES, line 4: appears twice"
}

test "euros with a point between their thousands aren't read as a thousandth of themselves" {
  reason = "must have at most 2 digits after the point"
  expect refusal("500.00", each("25.000", `"25.000"`)) == "installments[0].amount: {reason}"
  expect refusal("900", "20.500") == "budgets[0].lines[0].amount: {reason}"
  expect refusal(`"amount": 0`, `"amount": 5.000`)
    == "limits.lines.staff.into_line.amount: {reason}"
}

test "records that contradict each other are refused" {
  expect refusal(`"approved": "2026-01-01",`, "") == "no budget has been approved"
  expect refusal(`"e1"`, `"c1"`) == "the id c1 is used twice"
  expect refusal("900}", `900}, {"id": "staff", "amount": 1}`)
    == "a budget has the line staff twice"
  expect refusal(`"line": "staff"`, `"line": "stuff"`)
    == "e1 names the line stuff, which isn't in any budget or draft"
  expect refusal(`{"staff":`, `{"stuff":`).starts_with("a limit names the line stuff")
  expect refusal("EUR 100", "KES 100") == "c1 sells and buys the same currency"
  expect refusal("EUR 100", "ERU 100") == "c1 sells ERU, which no budget or draft has a rate for"
  expect refusal("KES 70.25", "KSE 70") == "e1 needs a rate for KSE, and no approved budget has one"
  expect refusal(`"KES": 140.5`, `"EUR": 1`).starts_with("a budget has a rate for EUR")
}

fn mistake_in(grant: Grant) -> Text {
  grant.check() catch problem { return "{problem}" }
  "none"
}

test "plans are read from JSON, and an expense may name one" {
  grant = Grant.from_json(file.replace(`"KES 70.25"`, `"KES 70.25", "plan": "p1"`))
  grant.check()
  expect grant.expenses[0].plan == "p1"
  amount = Money { currency: "KES", units: 9000 }
  expect grant.plans == [Plan { id: "p1", date: day(60), line: "staff", amount, closed: day(91) }]
  expect refusal("KES 90", "KES 0") == "plans[0].amount, line 11: must be above zero"
  expect refusal("KES 90", "EUR 25.000").starts_with("plans[0].amount, line 11: must be like")
  expect refusal("closed", "close").starts_with("plans[0].close, line 11")
}

test "a plan needs an id of its own and a known line, even if it's closed" {
  var grant = planned_grant()
  grant.plans[1].closed = if each(false, true) { day(2) } else { none }
  id: Id = each("i1", "c1", "e1", "p3")
  grant.plans[1].id = id
  expect mistake_in(grant) == "the id {id} is used twice"
  grant.plans[1].id = "p2"
  grant.plans[1].line = "feild"
  expect mistake_in(grant) == "p2 names the line feild, which isn't in any budget or draft"
}

test "an expense's plan is a known one, with its line and currency" {
  var grant = planned_grant()
  expect mistake_in(grant) == "none"
  grant.expenses[0].plan = "p9"
  expect mistake_in(grant) == "e1 names the plan p9, which isn't in the grant"
  grant.expenses[0].plan = "p3"
  expect mistake_in(grant) == "e1 names the plan p3, which is on another line"
  grant.expenses[0].line = "staff"
  expect mistake_in(grant) == "e1 names the plan p3, which is in another currency"
}

test "a plan that has no rate, or is huge, is no mistake in the grant" {
  var grant = planned_grant()
  plan(edit grant, "p4", 200, "kit", each("UGX 400000", "EUR 92233720368547758.07"))
  expect mistake_in(grant) == "none"
}

test "quotes are read from JSON, and kept as of any day" {
  quotes = [Quote { sold: samples.amount("USD 1"), bought: samples.amount("KES 130") }]
  expect Grant.from_json(file).quotes == quotes
  expect Grant.from_json(file).as_of(day(1)).quotes == quotes
  expect refusal("KES 130", "KES 0") == "quotes[0].bought, line 13: must be above zero"
}

test "a quote sells euros or dollars, for another currency than euros" {
  currencies: List<Text> = ["EUR", "USD", "KES"]
  (sold, bought) = (each(currencies), each(currencies))
  var grant = planned_grant()
  quote(edit grant, "{sold} 1", "{bought} 2")
  if "{sold} {bought}" is "EUR USD" | "EUR KES" | "USD KES" {
    expect mistake_in(grant) == "none"
  } else {
    rule = "must sell EUR or USD, and buy neither EUR nor what it sells"
    expect mistake_in(grant) == "the quote of {sold} 1.00 for {bought} 2.00 {rule}"
  }
}

test "a quote is for dollars, or a currency that a budget or a draft has a rate for" {
  var grant = planned_grant()
  _ = grant.budgets[0].rates.swap_remove("USD")
  quote(edit grant, "EUR 1", "USD 1")
  quote(edit grant, "USD 1", "TZS 2600")
  expect mistake_in(grant)
    == "the quote of USD 1.00 for TZS 2600.00 buys TZS, which no budget or draft has a rate for"
  grant.budgets.push(Budget { rates: Map.of_pairs([("TZS", 3000)]), lines: [] })
  expect mistake_in(grant) == "none"
}

test "a currency has one quote at most, whatever each sells" {
  var grant = planned_grant()
  quote(edit grant, "USD 1", "KES 130")
  quote(edit grant, "EUR 1", "KES 140")
  expect mistake_in(grant) == "the quote of EUR 1.00 for KES 140.00 is the second for KES"
}

test "as of a day, a grant has every plan, and no closing that came later" {
  var grant = planned_grant()
  grant.plans[0].closed = day(61)
  expect grant.as_of(day(61)) == grant
  expect grant.as_of(day(60)) == planned_grant()
  expect grant.as_of(day(1)).plans == planned_grant().plans
}

test "consents are read from JSON, with their euros as they were written" {
  entry = `{"id": "k1", "date": "2026-02-10", "from": "kit", "to": "field", "amount": 250}`
  written = file.replace(`"quotes"`, `"consents": [` + entry + `], "quotes"`)
  expect Grant.from_json(written).consents
    == [Consent { id: "k1", date: day(41), from: "kit", to: "field", amount: 250 }]
  expect Grant.from_json(written.replace("250", "2.500")) fails :unreadable(
    "consents[0].amount: must have at most 2 digits after the point"
  )
}

test "a consent needs an id of its own" {
  var grant = planned_grant()
  agree(edit grant, "k1", 41, "kit", "field", 250)
  expect mistake_in(grant) == "none"
  id: Id = each("i1", "c1", "e1", "p1", "k1")
  agree(edit grant, id, each(0, 41), "staff", "field", 1)
  expect mistake_in(grant) == "the id {id} is used twice"
}

fn mistake_in_consent(on: Int, from: Id, to: Id, euros: Euros) -> Text {
  var grant = three_line_grant()
  agree(edit grant, "k1", 41, "kit", "field", 250)
  grant.budgets.push(Budget { lines: [budgets.Line { id: "drones", amount: 100 }] })
  agree(edit grant, "k2", on, from, to, euros)
  mistake_in(grant)
}

test "a consent moves something between two known lines, even if it's older than the budget" {
  on = each(0, 41)
  unknown = "which isn't in any budget or draft"
  expect mistake_in_consent(on, "kit", "fieldd", 1) == "k2 names the line fieldd, {unknown}"
  expect mistake_in_consent(on, "kitt", "field", 1) == "k2 names the line kitt, {unknown}"
  expect mistake_in_consent(on, "field", "field", 1) == "k2 has the same line at both ends"
  expect mistake_in_consent(on, "kit", "field", 0) == "k2 has an amount that isn't above zero"
  expect mistake_in_consent(on, "kit", "field", -1) == "k2 has an amount that isn't above zero"
  expect mistake_in_consent(on, "kit", "drones", 0.01) == "none"
}

test "as of a day, a grant has no consent that came later" {
  var grant = three_line_grant()
  agree(edit grant, "k1", 41, "kit", "field", 250)
  expect grant.as_of(day(41)) == grant
  expect grant.as_of(day(40)) == three_line_grant()
}

test "amounts that each fit, but not together, are refused" {
  var grant = two_line_grant()
  spend(edit grant, "e1", 2, "staff", "UGX 5000000000000000000")
  grant.check()
  spend(edit grant, "e2", 2, "staff", "UGX 5000000000000000000")
  expect grant.check() fails :too_large
}

test "as of a day, a grant has nothing that came later" {
  var grant = two_line_grant()
  receive(edit grant, "i1", 5, 100)
  convert(edit grant, "c1", 5, "EUR 1", "USD 1")
  spend(edit grant, "e1", 5, "staff", "USD 1")
  expect grant.as_of(day(5)) == grant
  expect grant.as_of(day(4)) == two_line_grant()
  expect grant.as_of(day(0)).check() fails :no_approved_budget
}

// A grant is written with all of each number's decimals, so one more zero is one too many.
test "no amount in a file may have more decimals than its currency" (
  terms: Terms,
  drawn: List<Event>,
) {
  grant = grant_of(terms, drawn.filter(is_possible).first_items(5))
  written = json.encode(grant)
  expect Grant.from_json(written) == grant
  for at, byte in written.bytes {
    if byte != '.' { continue }
    (before, after) = (written[..at], written[at..])
    is_percent = before.trim_chars(digits).ends_with(`"percent":`)
    is_rate = before.cut_last('{').0.ends_with(`"rates":`)
    if is_percent or is_rate { continue }
    end = after.bytes.skip(1, digits)
    expect Grant.from_json("{before}{after[..end]}0{after[end..]}") fails :unreadable(_)
  }
}

// This goes by the file's text, so it also covers an amount that's added to the format later. Only
// a closed plan's currency is of no account.
test "no misspelled currency in any amount changes an answer" (
  terms: Terms,
  drawn: List<Event>,
  outlook: Outlook,
) {
  few = Outlook { ..outlook, intents: outlook.intents.first_items(2) }
  grant = planned_grant_of(terms, drawn.filter(is_possible).first_items(5), few)
  answers = (settlement.settle(grant), forecast(grant))
  written = json.encode(grant)
  for at in 0..written.size {
    if not Kind.all.any(kind => written[at..].starts_with("{kind.code} ")) { continue }
    misspelled = Grant.from_json("{written[..at]}KSH{written[at + 3..]}") catch _ { continue }
    ahead = forecast(misspelled) catch _ { continue }
    expect (settlement.settle(misspelled), ahead) == answers
  }
}
