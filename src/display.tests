// Tests what the printed tables say. That the command prints them is tested in main.tests.
import ./answers { squeezed_rows, table_rows }
import ./budgets { Budget, Line }
import ./generated {
  Coins, Event, Outlook, Swap, Terms, buy_what_is_owed, grant_of, planned_grant_of, with_swaps,
}
import ./grants { Grant, Report }
import ./limits { Limit }
import ./samples {
  advanced_grant, agree, amount, convert, crowding_grant, day, overrun_grant, pay, plan,
  planned_grant, quote, receive, spend, three_line_grant, two_line_grant,
}

const example: Str = embed "../examples/flood-maps.json"

fn printed_summary(grant: Grant) -> Text { summary(settlement.settle(grant), grant.consents) }

fn printed_forecast(grant: Grant) -> Text {
  forecast(forecasting.forecast(grant), settlement.settle(grant).consent, grant.consents)
}

fn printed_trail(grant: Grant, id: Str) -> Text {
  trail(settlement.settle(grant).trace(id) else panic("there's no {id}"))
}

// What's said of field, staff and kit, and then of each transfer.
fn approvals(shown: Str) -> List<Text> {
  shown
    .cut_text("## Exchange").0
    .cut_text("## Open plans").0
    .lines()
    .filter(row => row.words().first() is some("field" | "staff" | "kit"))
    .map(row => Text(row.split_text("  ").last() else ""))
}

// Whether each of the summary's rows that begin this way is marked as provisional.
fn marks(grant: Grant, start: Str) -> List<Bool> {
  printed_summary(grant)
    .lines()
    .filter(row => row.starts_with(start))
    .map(row => row.contains("provisional"))
}

test "totals, transfers and the amount over budget are marked until their estimate is replaced" {
  var grant = two_line_grant()
  receive(edit grant, "i1", 1, 2000)
  spend(edit grant, "e1", 2, "staff", "KES 150000")
  spend(edit grant, "e2", 2, "travel", "EUR 900")
  start = each("Total", "## Proposed transfers", "OVER BUDGET", "## Where the euros are")
  rows = if start == "Total" { 2 } else { 1 }
  expect marks(grant, start) == List.filled(rows, true)
  convert(edit grant, "c1", 3, "EUR 1200", "KES 150000")
  expect marks(grant, start) == List.filled(rows, false)
}

test "what the consents moved is marked until its estimate is replaced" {
  var grant = three_line_grant()
  agree(edit grant, "k1", 41, "kit", "field", 250)
  spend(edit grant, "e1", 60, "field", "KES 100000")
  expect marks(grant, "## Consents") == [true]
  convert(edit grant, "c1", 61, "EUR 1250", "KES 100000")
  expect marks(grant, "## Consents") == [false]
}

test "changing back money that was never bought is marked, even if it seems to gain nothing" {
  var grant = two_line_grant()
  convert(edit grant, "c1", 2, "USD 125", each("EUR 150", "EUR 100"))
  expect marks(grant, "Changed back") == [true]
  expect marks(grant, "Total") == [false, true]
  expect marks(grant, "## Where the euros are") == [true]
  convert(edit grant, "c2", 3, "EUR 90", "USD 125")
  expect not printed_summary(grant).contains("provisional")
}

// The words of each row of the summary that isn't marked, and isn't in a table whose title is. It
// leaves out the accounts, which hold no estimate, and verdicts, which aren't amounts.
fn shown_as_final(grant: Grant) -> List<Text> {
  var rows = List<Text>(), is_skipped = false
  for row in squeezed_rows(printed_summary(grant)) {
    if row.starts_with("##") {
      is_skipped = row.contains("provisional") or row.contains("Each currency")
    }

    if is_skipped or row.is_empty() or row.contains("provisional") { continue }
    amounts = row.cut_text("NEEDED").0.cut_text("not needed").0.cut_text("given").0
    rows.push(amounts.trim())
  }

  rows
}

test "no amount that's shown as final changes when the missing conversions are made" (
  terms: Terms,
  drawn: List<Event>,
  swaps: List<Swap>,
  cents: Coins,
) {
  var grant = grant_of(terms, with_swaps(drawn, swaps))
  before = shown_as_final(grant)
  buy_what_is_owed(edit grant, settlement.settle(grant).accounts, cents)
  after = shown_as_final(grant)
  expect before.filter(row => not after.has(row)) == []
}

test "an overrun that no line can cover is called out" {
  printed = printed_summary(Grant.from_json(example.replace("EUR 4800", "EUR 24800")))
  expect printed.contains("NEEDED: over its limit; the total is over its limit")
  expect printed.contains("NEEDED: gives 5,000.00, and may give 0.00")
  expect printed.contains("OVER BUDGET: no line can cover 6,000.00")
}

test "a line that's only in a draft has no approved amount, and needs consent" {
  var grant = three_line_grant()
  grant.budgets.push(Budget { lines: [Line { id: "drones", amount: 100 }] })
  spend(edit grant, "e1", 32, "drones", "EUR 80")
  printed = printed_summary(grant)
  expect table_rows(printed, "Against")[3..] == [
    "drones none 80.00 0.00 80.00 0.00 NEEDED: not in this budget",
    "Total 3,000.00 80.00 0.00 80.00 none",
  ]
  expect table_rows(printed, "Proposed transfers") == ["staff drones 80.00 NEEDED"]
}

test "a grant can be over budget with no line flagged" {
  var grant = three_line_grant()
  spend(edit grant, "e1", 32, "field", "EUR 1100")
  spend(edit grant, "e2", 32, "staff", "EUR 1650")
  spend(edit grant, "e3", 32, "kit", "EUR 550")
  printed = printed_summary(grant)
  expect approvals(printed) == ["not needed", "not needed", "not needed"]
  expect not printed.contains("Proposed transfers") and not printed.contains("provisional")
  expect printed.contains("OVER BUDGET: no line can cover 300.00, ")
  expect table_rows(printed, "Each currency")
    == ["EUR 3,000.00 3,300.00 0.00 -300.00 advanced by the nonprofit"]
  expect table_rows(printed_trail(grant, "e3"), "e3") == [
    "i1 2026-01-01 EUR 250.00 250.00",
    "An advance EUR 300.00 300.00",
    "Total EUR 550.00 550.00",
  ]
}

test "the order of one day's expenses can decide a flag" {
  var grant = three_line_grant()
  convert(edit grant, "c1", 10, "EUR 800", "KES 100000")
  convert(edit grant, "c2", 11, "EUR 1200", "KES 100000")
  spend(edit grant, "e1", 32, "field", "KES 100000")
  spend(edit grant, "e2", 32, "staff", "KES 100000")
  field_first = printed_summary(grant)
  expect not field_first.contains("NEEDED")
  expect table_rows(field_first, "Against")[..2] == [
    "field 1,000.00 800.00 200.00 0.00 100.00 not needed",
    "staff 1,500.00 1,200.00 0.00 0.00 150.00 not needed",
  ]

  grant.expenses.reverse()
  staff_first = printed_summary(grant)
  expect table_rows(staff_first, "Against")[0]
    == "field 1,000.00 1,200.00 0.00 200.00 100.00 NEEDED at the real rates: over its limit"
  for printed in [field_first, staff_first] {
    expect table_rows(printed, "Exchange")[3] == "Total 2,000.00 2,000.00 200.00 200.00 0.00"
  }
}

test "a revised budget doesn't waive a gain" {
  var grant = three_line_grant()
  convert(edit grant, "c1", 10, "EUR 800", "KES 100000")
  spend(edit grant, "e1", 32, "field", "KES 100000")
  var revised = Budget { ..grant.budgets[0], approved: day(91) }
  revised.rates["KES"] = 125
  revised.lines[0].amount = 800
  revised.lines[1].amount = 1700
  grant.budgets.push(revised)
  printed = printed_summary(grant)
  expect table_rows(printed, "Against")[0]
    == "field 800.00 800.00 200.00 200.00 80.00 NEEDED: over its limit"
  expect table_rows(printed, "Exchange")[0] == "field 1,000.00 800.00 200.00 0.00 0.00"
}

test "one cent of an advance's own proceeds gives its whole repayment the borrowed rate" {
  var grant = three_line_grant()
  convert(edit grant, "c1", 10, "USD 1100", "KES 100000")
  spend(edit grant, "e1", 11, "field", "KES 100000")
  convert(edit grant, "c2", 12, "EUR 1250", "KES 100000")
  convert(edit grant, "c3", 13, "KES 100000", "USD 1100")
  convert(edit grant, "c4", 14, "EUR 100", "USD 110")
  traced = printed_summary(grant)
  expect table_rows(traced, "Against")[0]
    == "field 1,000.00 1,250.00 0.00 250.00 100.00 NEEDED at the real rates: over its limit"
  expect not traced.contains("Changed back") and not traced.contains("provisional")

  grant.expenses[0].amount = amount("KES 99999.99")
  borrowed = printed_summary(grant)
  expect table_rows(borrowed, "Against")[0] == "field 1,000.00 1,000.00 0.00 0.00 100.00 not needed"
  expect table_rows(borrowed, "Exchange")[3] == "Changed back 0.00 250.00 0.00"
  expect not borrowed.contains("provisional")
}

test "an advance that has closed has no mark, and a loss on changing it back has its own row" {
  expect not printed_summary(advanced_grant()).contains("provisional")
  printed = printed_summary(advanced_grant("USD 9", "EUR 693.70", "USD 991"))
  expect table_rows(printed, "Exchange").has("Changed back 0.00 0.70 0.00")
}

test "a trail says whose rate the money that came back has" {
  expect printed_trail(advanced_grant(), "c1").starts_with("""
    ## c1 changed USD 1,000.00 into KES 100,000.00 on 2026-02-01
    Funded by  Date              Amount   Euros
    c2         2026-03-01     USD 10.00    7.00  repaid an advance, by c3's rate
    c3         2026-04-01    USD 990.00  693.00  repaid an advance
    Total                  USD 1,000.00  700.00


    """)
  expect printed_trail(advanced_grant().as_of(day(90)), "c1")
    .contains("8.00  repaid an advance, at the budgeted rate\n")
}

// The overrun, with a receipt for March and a report through March that has these lines.
fn late_receipt(lines: Map<Id, Euros>?) -> Grant {
  var grant = overrun_grant()
  spend(edit grant, "e2", 79, "kit", "EUR 400")
  grant.reports = [Report { id: "Q1", through: day(90), lines }]
  grant
}

fn restated_rows(grant: Grant) -> List<Text> {
  table_rows(printed_summary(grant), "Restated").map(row => Text(row.trim_prefix("Q1 2026-03-31 ")))
}

test "each row of a report without lines is marked as assumed, after any provisional" {
  expect restated_rows(late_receipt(none)) == [
    "field 1,000.00 1,250.00 250.00 assumed",
    "kit 400.00 400.00 0.00 assumed",
    "Total 1,400.00 1,650.00 250.00 assumed",
    "Not yet reported 0.00",
  ]
  expect restated_rows(Grant { ..late_receipt(none), conversions: [] })[0]
    == "field 1,000.00 1,000.00 0.00 provisional assumed"
}

test "a report with lines shows a late receipt, and isn't assumed even if they're empty" {
  expect restated_rows(late_receipt(Map.of_pairs([("field", 1000)]))) == [
    "field 1,000.00 1,250.00 250.00",
    "kit 0.00 400.00 400.00",
    "Total 1,000.00 1,650.00 650.00",
    "Not yet reported 0.00",
  ]
  expect restated_rows(late_receipt(Map()))[2] == "Total 0.00 1,650.00 1,650.00"
}

// This goes by the figures in the grant's file, and not by the restatement.
test "a figure is shown as reported only if we gave it" (terms: Terms, drawn: List<Event>) {
  grant = grant_of(terms, with_swaps(drawn, []))
  for row in printed_summary(grant).lines() {
    [id, _, line, reported, ..] = row.words().list() else continue
    report = grant.reports.first_where(sent => sent.id == id) else continue
    expect row.ends_with("assumed") == (report.lines is none)
    sent = report.lines else continue
    expect reported
      == euros(if line == "Total" { sent.values().sum() } else { sent.get(line) else 0 })
  }
}

test "a forecast shows the amount over budget, and calls nothing to return or to absorb" {
  var grant = planned_grant()
  plan(edit grant, "p4", 182, "kit", "EUR 450")
  shown = printed_forecast(grant)
  expect shown.contains("OVER BUDGET: no line can cover 50.00 (provisional)")
  expect not shown.lower_ascii().contains("return") and not shown.lower_ascii().contains("absorb")
}

test "a forecast with nothing to do says so, and is still an estimate" {
  shown = printed_forecast(two_line_grant())
  expect shown.contains("all figures are estimates") and not shown.contains("When to ask")
  expect shown.contains("No plan is open.") and shown.contains("There's no conversion to make.")
}

test "a forecast says why to ask now about a line that it doesn't flag itself" {
  var grant = three_line_grant(received: 2000)
  convert(edit grant, "c1", 2, "EUR 600", "KES 30000")
  spend(edit grant, "e1", 3, "field", "KES 90000")
  expect printed_forecast(grant).contains("field  now\n")
  quote(edit grant, "EUR 1", "KES 200")
  expect printed_forecast(grant).contains("field  now, since today's settlement flags it\n")
}

test "a finer quote is written with larger amounts" {
  var grant = three_line_grant()
  plan(edit grant, "p1", 60, "field", "USD 1085")
  plan(edit grant, "p2", 91, "kit", "KES 20000")
  quote(edit grant, "EUR 10000", "USD 10850")
  printed = printed_forecast(grant)
  expect table_rows(printed, "Conversions to make")
    == ["EUR 200.00 KES 20,000.00 the budget", "EUR 1,000.00 USD 1,085.00 the quote"]
  expect table_rows(printed, "Expected")[0]
    == "field 1,000.00 0.00 1,000.00 -13.64 0.00 0.00 100.00 not needed"
  expect printed.ends_with("Euros left afterward: 1,800.00\n")
}

fn times_to_ask(grant: Grant) -> List<Text> { table_rows(printed_forecast(grant), "When to ask") }

test "we're told to ask about a line that's flagged only partway through the plans" {
  var grant = crowding_grant()
  review = forecasting.forecast(grant).consent
  expect review.verdicts.map(verdict => (verdict.needs_consent(), verdict.gives))
    == [(false, 0), (false, 100), (true, 150)]
  about_kit = "kit before p2, due 2026-05-01"
  expect times_to_ask(grant)
    == ["staff before p1, due 2026-03-01, though not flagged in the end", about_kit]
  pay(edit grant, "e1", 60, "p1", "EUR 1250")
  expect times_to_ask(grant) == ["staff now, since today's settlement flags it", about_kit]
}

test "we're told when to ask even if nothing is flagged in the end" {
  var grant = crowding_grant()
  grant.plans[1].amount = amount("EUR 1500")
  plan(edit grant, "p3", 152, "kit", "EUR 500")
  expect times_to_ask(grant) == [
    "staff before p1, due 2026-03-01, though not flagged in the end",
    "kit before p2, due 2026-05-01, though not flagged in the end",
  ]
}

test "we're told to ask now about a line that only repaying an advance flags" {
  var grant = crowding_grant()
  _ = grant.plans.remove(0)
  spend(edit grant, "e1", 32, "field", "KES 100000")
  quote(edit grant, "EUR 1", "KES 80")
  expect times_to_ask(grant)
    == ["staff now, though not flagged in the end", "kit before p2, due 2026-05-01"]
}

test "an agreed transfer names its consent, and its lines say given unless they're flagged" {
  var grant = three_line_grant()
  convert(edit grant, "c1", 10, "EUR 2500", "KES 200000")
  agree(edit grant, "k1", 41, "kit", "field", 250)
  spend(edit grant, "e1", 60, "field", "KES 72000")
  expect approvals(printed_summary(grant)) == ["not needed", "not needed", "not needed"]
  spend(edit grant, "e2", 60, "field", "KES 28000")
  expect approvals(printed_summary(grant)) == ["given", "not needed", "given", "given by k1"]
  spend(edit grant, "e3", 61, "field", "EUR 100")
  expect approvals(printed_summary(grant))
    == ["given", "not needed", "given", "given by k1", "not needed"]
  spend(edit grant, "e4", 61, "field", "EUR 0.01")
  expect approvals(printed_summary(grant))
    == ["NEEDED at the real rates: over its limit", "not needed", "given", "given by k1", "NEEDED"]
}

test "a line that gives too much is told what counts toward its limit" {
  var grant = three_line_grant()
  agree(edit grant, "k1", 41, "kit", "field", 250)
  grant.limits.out_of_line = Limit { percent: 10 }
  spend(edit grant, "e1", 60, "field", "EUR 1310")
  spend(edit grant, "e2", 60, "staff", "EUR 1500")
  expect approvals(printed_summary(grant))[2]
    == "NEEDED: gives 60.00, and may give 50.00, besides the 250.00 agreed"
}

test "a forecast says given too" {
  var grant = three_line_grant()
  convert(edit grant, "c1", 10, "EUR 2500", "KES 200000")
  agree(edit grant, "k1", 41, "kit", "field", 250)
  plan(edit grant, "p1", 60, "field", "KES 100000")
  expect approvals(printed_forecast(grant)) == ["given", "not needed", "given", "given by k1"]
}

fn summary_and_forecast(grant: Grant) -> [Text; 2] {
  [printed_summary(grant), printed_forecast(grant)]
}

test "every consent is listed with its date, and what it moved" {
  var grant = overrun_grant()
  grant.budgets.push(Budget { ..grant.budgets[0], approved: day(91) })
  agree(edit grant, "k1", 41, "kit", "field", 250)
  agree(edit grant, "k2", 91, "kit", "field", 50)
  agree(edit grant, "k3", 92, "staff", "field", 100)
  grant.consents[0].date = Date.of(2062, 2, 10) else panic("that's a date")
  listed: List<Text> = [
    "k2 2026-04-01 kit field 50.00 0.00 replaced",
    "k3 2026-04-02 staff field 100.00 100.00",
    "k1 2062-02-10 kit field 250.00 150.00",
  ]
  for printed in summary_and_forecast(grant) {
    expect table_rows(printed, "Consents") == listed
    expect table_rows(printed, "")[0].ends_with("given")
    expect printed.contains("given by k1\n\n## Consents\n")
  }

  for printed in summary_and_forecast(grant.as_of(day(365))) {
    expect table_rows(printed, "Consents") == listed[..2]
    expect table_rows(printed, "")[0].contains("NEEDED")
  }
}

test "a consent with nothing to move is listed, and without one there's no table" {
  var grant = three_line_grant()
  for printed in summary_and_forecast(grant) { expect not printed.contains("Consents") }
  agree(edit grant, "k1", 41, "kit", "field", 250)
  for printed in summary_and_forecast(grant) {
    expect table_rows(printed, "Proposed transfers") == []
    expect printed.contains("""
      ## Consents
      Consent  Date        From  To     Amount  Moved
      k1       2026-02-10  kit   field  250.00   0.00

      """)
  }
}

// Expects a row for each consent, day by day, with what this review's transfers take by it.
fn expect_consents(printed: Str, terms: Terms, review: Review) {
  var expected = List<Text>()
  for on in 1..=6 {
    is_replaced = terms.versions().any(version => version.approved is some(then) and then >= on)
    for at, accord in terms.accords {
      if accord.on != on { continue }
      moved = review.transfers.filter(move => move.consent == "k{at}").sum(move => move.amount)
      given = "k{at} {day(on)} {accord.from.name} {accord.to().name} {Euros.units(accord.cents)}"
      expected.push("{given} {moved}{if is_replaced { " replaced" } else { "" }}")
    }
  }

  expect squeezed_rows(printed).filter(row => row.starts_with("k")) == expected
  expect printed.contains("## Consents") == not terms.accords.is_empty()
}

test "no consent is hidden, whether it counts, moves nothing or was replaced" (
  terms: Terms,
  drawn: List<Event>,
  outlook: Outlook,
) {
  grant = planned_grant_of(terms, with_swaps(drawn, []), outlook)
  expect_consents(printed_summary(grant), terms, settlement.settle(grant).consent)
  expect_consents(printed_forecast(grant), terms, forecasting.forecast(grant).consent)
}
