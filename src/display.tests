import ./answers { squeezed_rows }
import ./generated {
  Coins, Event, Outlook, Swap, Terms, buy_what_is_owed, grant_of, planned_grant_of, with_swaps,
}
import ./grants { Grant }
import ./limits { Limit }
import ./samples {
  agree, convert, day, plan, planned_grant, quote, receive, spend, three_line_grant, two_line_grant,
}

fn printed_summary(grant: Grant) -> Text { summary(settlement.settle(grant), grant.consents) }

// Whether each of the summary's rows that begin this way is marked as provisional.
fn marks(grant: Grant, start: Str) -> List<Bool> {
  printed_summary(grant)
    .lines()
    .filter(row => row.starts_with(start))
    .map(row => row.contains("provisional"))
}

test "totals, transfers and the amount over budget are marked until their estimate is replaced" {
  var grant = two_line_grant()
  receive(edit grant, "i1", 1, 2000)
  spend(edit grant, "e1", 2, "staff", "KES 150000")
  spend(edit grant, "e2", 2, "travel", "EUR 900")
  start = each("Total", "## Proposed transfers", "OVER BUDGET", "## Where the euros are")
  rows = if start == "Total" { 2 } else { 1 }
  expect marks(grant, start) == List.filled(rows, true)
  convert(edit grant, "c1", 3, "EUR 1200", "KES 150000")
  expect marks(grant, start) == List.filled(rows, false)
}

test "what the consents moved is marked until its estimate is replaced" {
  var grant = three_line_grant()
  agree(edit grant, "k1", 41, "kit", "field", 250)
  spend(edit grant, "e1", 60, "field", "KES 100000")
  expect marks(grant, "## Consents") == [true]
  convert(edit grant, "c1", 61, "EUR 1250", "KES 100000")
  expect marks(grant, "## Consents") == [false]
}

test "changing back money that was never bought is marked, even if it seems to gain nothing" {
  var grant = two_line_grant()
  convert(edit grant, "c1", 2, "USD 125", each("EUR 150", "EUR 100"))
  expect marks(grant, "Changed back") == [true]
  expect marks(grant, "Total") == [false, true]
  expect marks(grant, "## Where the euros are") == [true]
  convert(edit grant, "c2", 3, "EUR 90", "USD 125")
  expect not printed_summary(grant).contains("provisional")
}

// The words of each row of the summary that isn't marked, and isn't in a table whose title is. It
// leaves out the accounts, which hold no estimate, and verdicts, which aren't amounts.
fn shown_as_final(grant: Grant) -> List<Text> {
  var rows = List<Text>(), is_skipped = false
  for row in squeezed_rows(printed_summary(grant)) {
    if row.starts_with("##") {
      is_skipped = row.contains("provisional") or row.contains("Each currency")
    }

    if is_skipped or row.is_empty() or row.contains("provisional") { continue }
    amounts = row.cut_text("NEEDED").0.cut_text("not needed").0.cut_text("given").0
    rows.push(amounts.trim())
  }

  rows
}

test "no amount that's shown as final changes when the missing conversions are made" (
  terms: Terms,
  drawn: List<Event>,
  swaps: List<Swap>,
  cents: Coins,
) {
  var grant = grant_of(terms, with_swaps(drawn, swaps))
  before = shown_as_final(grant)
  buy_what_is_owed(edit grant, settlement.settle(grant).accounts, cents)
  after = shown_as_final(grant)
  expect before.filter(row => not after.has(row)) == []
}

// This goes by the figures in the grant's file, and not by the restatement.
test "a figure is shown as reported only if we gave it" (terms: Terms, drawn: List<Event>) {
  grant = grant_of(terms, with_swaps(drawn, []))
  for row in printed_summary(grant).lines() {
    [id, _, line, reported, ..] = row.words().list() else continue
    report = grant.reports.first_where(sent => sent.id == id) else continue
    expect row.ends_with("assumed") == (report.lines is none)
    sent = report.lines else continue
    expect reported
      == euros(if line == "Total" { sent.values().sum() } else { sent.get(line) else 0 })
  }
}

fn printed_forecast(grant: Grant) -> Text {
  forecast(forecasting.forecast(grant), settlement.settle(grant).consent, grant.consents)
}

test "a forecast shows the amount over budget, and calls nothing to return or to absorb" {
  var grant = planned_grant()
  plan(edit grant, "p4", 182, "kit", "EUR 450")
  shown = printed_forecast(grant)
  expect shown.contains("OVER BUDGET: no line can cover 50.00 (provisional)")
  expect not shown.lower_ascii().contains("return") and not shown.lower_ascii().contains("absorb")
}

test "a forecast with nothing to do says so, and is still an estimate" {
  shown = printed_forecast(two_line_grant())
  expect shown.contains("all figures are estimates") and not shown.contains("When to ask")
  expect shown.contains("No plan is open.") and shown.contains("There's no conversion to make.")
}

test "a forecast says why to ask now about a line that it doesn't flag itself" {
  var grant = three_line_grant(received: 2000)
  convert(edit grant, "c1", 2, "EUR 600", "KES 30000")
  spend(edit grant, "e1", 3, "field", "KES 90000")
  expect printed_forecast(grant).contains("field  now\n")
  quote(edit grant, "EUR 1", "KES 200")
  expect printed_forecast(grant).contains("field  now, since today's settlement flags it\n")
}

// What's said of field, staff and kit, and then of each transfer.
fn answers(shown: Str) -> List<Text> {
  shown
    .cut_text("## Exchange").0
    .cut_text("## Open plans").0
    .lines()
    .filter(row => row.words().first() is some("field" | "staff" | "kit"))
    .map(row => Text(row.split_text("  ").last() else ""))
}

test "an agreed transfer names its consent, and its lines say given unless they're flagged" {
  var grant = three_line_grant()
  convert(edit grant, "c1", 10, "EUR 2500", "KES 200000")
  agree(edit grant, "k1", 41, "kit", "field", 250)
  spend(edit grant, "e1", 60, "field", "KES 72000")
  expect answers(printed_summary(grant)) == ["not needed", "not needed", "not needed"]
  spend(edit grant, "e2", 60, "field", "KES 28000")
  expect answers(printed_summary(grant)) == ["given", "not needed", "given", "given by k1"]
  spend(edit grant, "e3", 61, "field", "EUR 100")
  expect answers(printed_summary(grant))
    == ["given", "not needed", "given", "given by k1", "not needed"]
  spend(edit grant, "e4", 61, "field", "EUR 0.01")
  expect answers(printed_summary(grant))
    == ["NEEDED at the real rates: over its limit", "not needed", "given", "given by k1", "NEEDED"]
}

test "a line that gives too much is told what counts toward its limit" {
  var grant = three_line_grant()
  agree(edit grant, "k1", 41, "kit", "field", 250)
  grant.limits.out_of_line = Limit { percent: 10 }
  spend(edit grant, "e1", 60, "field", "EUR 1310")
  spend(edit grant, "e2", 60, "staff", "EUR 1500")
  expect answers(printed_summary(grant))[2]
    == "NEEDED: gives 60.00, and may give 50.00, besides the 250.00 agreed"
}

test "a forecast says given too" {
  var grant = three_line_grant()
  convert(edit grant, "c1", 10, "EUR 2500", "KES 200000")
  agree(edit grant, "k1", 41, "kit", "field", 250)
  plan(edit grant, "p1", 60, "field", "KES 100000")
  expect answers(printed_forecast(grant)) == ["given", "not needed", "given", "given by k1"]
}

// Expects a row for each consent, day by day, with what this review's transfers take by it.
fn expect_consents(printed: Str, terms: Terms, review: Review) {
  var expected = List<Text>()
  for on in 1..=6 {
    is_replaced = terms.versions().any(version => version.approved is some(then) and then >= on)
    for at, accord in terms.accords {
      if accord.on != on { continue }
      moved = review.transfers.filter(move => move.consent == "k{at}").sum(move => move.amount)
      given = "k{at} {day(on)} {accord.from.name} {accord.to().name} {Euros.units(accord.cents)}"
      expected.push("{given} {moved}{if is_replaced { " replaced" } else { "" }}")
    }
  }

  expect squeezed_rows(printed).filter(row => row.starts_with("k")) == expected
  expect printed.contains("## Consents") == not terms.accords.is_empty()
}

test "no consent is hidden, whether it counts, moves nothing or was replaced" (
  terms: Terms,
  drawn: List<Event>,
  outlook: Outlook,
) {
  grant = planned_grant_of(terms, with_swaps(drawn, []), outlook)
  expect_consents(printed_summary(grant), terms, settlement.settle(grant).consent)
  expect_consents(printed_forecast(grant), terms, forecasting.forecast(grant).consent)
}
