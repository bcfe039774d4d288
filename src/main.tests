// These tests run the real main on a simulated machine.
import tasks
import server/scenarios { CommandResult, run_command, start_command, write_file }
import ./answers { squeezed_rows }
import ./budgets
import ./money
import ./samples {
  agree, convert, crowding_grant, day, overrun_grant, pay, plan, planned_grant, quote, spend,
  three_line_grant,
}

const example: Str = embed "../examples/flood-maps.json"
const example_summary: Str = embed "../examples/flood-maps.txt"
const example_forecast: Str = embed "../examples/flood-maps-forecast.txt"

fn with_example(scene: fn()) {
  scenarios.run(main, autostart: false, files: [("grant", example)], scene)
}

test "the example is settled" with scenarios {
  with_example(() => {
    expect run_command("settle grant") == CommandResult { stdout: example_summary }
    expect not run_command("settle grant --as-of 2026-03-31").stdout.contains("NEEDED")
  })
}

test "the JSON reads back as the library's settlement" with scenarios {
  with_example(() => {
    printed = json.decode<settlement.Settlement>(run_command("settle grant --json").stdout)
    expect printed == settlement.settle(Grant.from_json(example))
    expect run_command("settle grant --json").stdout.contains(`"gain_held_back":415.93,`)
  })
}

test "an overrun that no line can cover is called out" with scenarios {
  with_example(() => {
    write_file("grant", example.replace("EUR 4800", "EUR 24800"))
    summary = run_command("settle grant").stdout
    expect summary.contains("NEEDED: over its limit; the total is over its limit")
    expect summary.contains("NEEDED: gives 5,000.00, and may give 0.00")
    expect summary.contains("OVER BUDGET: no line can cover 6,000.00")
  })
}

test "the expenses are listed with their real costs" with scenarios {
  with_example(() => {
    expect run_command("expenses grant --as-of 2026-02-27").stdout == """
      ## Expenses, with their costs in euros
      Expense  Date        Line                 Amount  At budget rates  Real cost    Gain
      e1       2026-02-02  equipment      EUR 4,800.00         4,800.00   4,800.00    0.00
      e2       2026-02-27  mappers    KES 1,260,000.00         9,000.00   8,689.66  310.34

      """
    expect run_command("expenses grant").stdout.ends_with("12.64  provisional\n")
    expect run_command("expenses grant --json").stdout.ends_with(`"is_provisional":true}]` + "\n")
  })
}

test "an expense is traced back to the installments" with scenarios {
  with_example(() => {
    expect run_command("trace grant e6").stdout == """
      ## e6 spent KES 420,000.00 on 2026-07-03
      Funded by   Date                Amount     Euros
      c6          2026-04-20  KES 200,000.00  1,415.93
      An advance              KES 220,000.00  1,571.43  at the budgeted rate
      Total                   KES 420,000.00  2,987.36  provisional

      ## c6 changed USD 8,400.00 into KES 1,130,000.00 on 2026-04-20
      Funded by  Date              Amount     Euros
      c4         2026-04-16  USD 8,400.00  8,000.00
      Total                  USD 8,400.00  8,000.00

      ## c4 changed EUR 15,000.00 into USD 15,750.00 on 2026-04-16
      Funded by  Date               Amount      Euros
      i1         2026-01-15     EUR 200.00     200.00
      i2         2026-04-15  EUR 14,800.00  14,800.00
      Total                  EUR 15,000.00  15,000.00

      """
    expect run_command("trace grant e1 --json").stdout.contains(`"sources":[{"id":"i1"`)
    expect run_command("trace grant e9")
      == CommandResult { exit_code: 1, stderr: "grantfx: there's no expense or conversion e9\n" }
  })
}

test "the example's forecast flags travel while its settlement doesn't yet" with scenarios {
  with_example(() => {
    expect not run_command("settle grant --as-of 2026-04-30").stdout.contains("NEEDED")
    expect run_command("forecast grant --as-of 2026-04-30")
      == CommandResult { stdout: example_forecast }
  })
}

test "the forecast's JSON reads back as the library's, with every mark true" with scenarios {
  with_example(() => {
    write_file("grant", json.encode(planned_grant()))
    printed = run_command("forecast grant --json").stdout
    expect json.decode<forecasting.Forecast>(printed) == forecasting.forecast(planned_grant())
    expect printed.contains(`"ask":{"before":{"plan":"p2","date":"2026-05-01"}}`)
    expect printed.contains(`"bought":"KES 50000.00","rate":{"conversion":"c2"}`)
    expect printed.ends_with(`"euros_left":-600.00,"is_provisional":true}` + "\n")
    expect printed.count(`"is_provisional":true`) == printed.count("is_provisional")
    expect not printed.contains("return") and not printed.contains("absorb")
  })
}

// The rows of the table whose title begins this way, with one space between their words.
fn printed_rows(command: Str, grant: Grant, title: Str) -> List<Text> {
  write_file("grant", json.encode(grant))
  printed = run_command(command).stdout
  rest = printed.cut_text("## {title}").1 else return []
  squeezed_rows(rest.cut_text("\n\n").0)[2..]
}

fn times_to_ask(grant: Grant) -> List<Text> { printed_rows("forecast grant", grant, "When to ask") }

test "we're told to ask about a line that's flagged only partway through the plans" with scenarios {
  with_example(() => {
    var grant = crowding_grant()
    review = forecasting.forecast(grant).consent
    expect review.verdicts.map(verdict => (verdict.needs_consent(), verdict.gives))
      == [(false, 0), (false, 100), (true, 150)]
    about_kit = "kit before p2, due 2026-05-01"
    expect times_to_ask(grant)
      == ["staff before p1, due 2026-03-01, though not flagged in the end", about_kit]
    pay(edit grant, "e1", 60, "p1", "EUR 1250")
    expect times_to_ask(grant) == ["staff now, since today's settlement flags it", about_kit]
  })
}

test "we're told when to ask even if nothing is flagged in the end" with scenarios {
  with_example(() => {
    var grant = crowding_grant()
    grant.plans[1].amount = samples.amount("EUR 1500")
    plan(edit grant, "p3", 152, "kit", "EUR 500")
    expect times_to_ask(grant) == [
      "staff before p1, due 2026-03-01, though not flagged in the end",
      "kit before p2, due 2026-05-01, though not flagged in the end",
    ]
    ahead = json.decode<forecasting.Forecast>(run_command("forecast grant --json").stdout)
    expect ahead.lines.map(line => line.ask is not none) == [false, true, true]
    expect not ahead.consent.verdicts.any(verdict => verdict.needs_consent())
    expect ahead.consent.uncovered == 250
  })
}

test "we're told to ask now about a line that only repaying an advance flags" with scenarios {
  with_example(() => {
    var grant = crowding_grant()
    _ = grant.plans.remove(0)
    spend(edit grant, "e1", 32, "field", "KES 100000")
    quote(edit grant, "EUR 1", "KES 80")
    expect times_to_ask(grant)
      == ["staff now, though not flagged in the end", "kit before p2, due 2026-05-01"]
  })
}

// The overrun, with a receipt for March and a report through March that has these lines.
fn late_receipt(lines: Map<budgets.Id, money.Euros>?) -> Grant {
  var grant = overrun_grant()
  spend(edit grant, "e2", 79, "kit", "EUR 400")
  grant.reports = [grants.Report { id: "Q1", through: day(90), lines }]
  grant
}

fn restated_rows(grant: Grant) -> List<Text> {
  printed_rows("settle grant", grant, "Restated")
    .map(row => Text(row.trim_prefix("Q1 2026-03-31 ")))
}

test "each row of a report without lines is marked as assumed, after any provisional"
    with scenarios {
  with_example(() => {
    expect restated_rows(late_receipt(none)) == [
      "field 1,000.00 1,250.00 250.00 assumed",
      "kit 400.00 400.00 0.00 assumed",
      "Total 1,400.00 1,650.00 250.00 assumed",
      "Not yet reported 0.00",
    ]
    expect run_command("settle grant --json").stdout.contains(`"is_assumed":true`)
    expect restated_rows(Grant { ..late_receipt(none), conversions: [] })[0]
      == "field 1,000.00 1,000.00 0.00 provisional assumed"
  })
}

test "a report with lines shows a late receipt, and isn't assumed even if they're empty"
    with scenarios {
  with_example(() => {
    expect restated_rows(late_receipt(Map.of_pairs([("field", 1000)]))) == [
      "field 1,000.00 1,250.00 250.00",
      "kit 0.00 400.00 400.00",
      "Total 1,000.00 1,650.00 650.00",
      "Not yet reported 0.00",
    ]
    expect run_command("settle grant --json").stdout.contains(`"is_assumed":false`)
    expect restated_rows(late_receipt(Map()))[2] == "Total 0.00 1,650.00 1,650.00"
    expect run_command("settle grant --json").stdout.contains(`"is_assumed":false`)
  })
}

test "only an agreed transfer has a consent in JSON, and it reads back" with scenarios {
  with_example(() => {
    var grant = three_line_grant()
    convert(edit grant, "c1", 10, "EUR 2500", "KES 200000")
    agree(edit grant, "k1", 41, "kit", "field", 250)
    spend(edit grant, "e1", 60, "field", "EUR 1350")
    write_file("grant", json.encode(grant))
    by_k1 = `{"from":"kit","to":"field","amount":250.00,"needs_consent":false,"consent":"k1"}`
    proposed = `{"from":"staff","to":"field","amount":100.00,"needs_consent":false}`
    printed = run_command("settle grant --json").stdout
    expect printed.contains("[{by_k1},{proposed}]")
    expect json.decode<settlement.Settlement>(printed) == settlement.settle(grant)
    expect run_command("forecast grant --json").stdout.contains("[{by_k1},{proposed}]")

    grant.consents[0].id = "\u{1b}[2J"
    write_file("grant", json.encode(grant))
    summary = run_command("settle grant").stdout
    expect summary.contains("given by ") and not summary.bytes.has(27)
  })
}

test "every consent is listed with its date, and what it moved" with scenarios {
  with_example(() => {
    var grant = overrun_grant()
    grant.budgets.push(budgets.Budget { ..grant.budgets[0], approved: day(91) })
    agree(edit grant, "k1", 41, "kit", "field", 250)
    agree(edit grant, "k2", 91, "kit", "field", 50)
    agree(edit grant, "k3", 92, "staff", "field", 100)
    grant.consents[0].date = Date.of(2062, 2, 10) else panic("that's a date")
    listed: List<Text> = [
      "k2 2026-04-01 kit field 50.00 0.00 replaced",
      "k3 2026-04-02 staff field 100.00 100.00",
      "k1 2062-02-10 kit field 250.00 150.00",
    ]
    command = each("settle grant", "forecast grant")
    expect printed_rows(command, grant, "Consents") == listed
    expect printed_rows(command, grant, "")[0].ends_with("given")
    expect run_command(command).stdout.contains("given by k1\n\n## Consents\n")
    expect not run_command("{command} --json").stdout.contains("k2")

    earlier = "{command} --as-of 2026-12-31"
    expect printed_rows(earlier, grant, "Consents") == listed[..2]
    expect printed_rows(earlier, grant, "")[0].contains("NEEDED")
  })
}

test "a consent with nothing to move is listed, and without one there's no table" with scenarios {
  with_example(() => {
    var grant = three_line_grant()
    command = each("settle grant", "forecast grant")
    write_file("grant", json.encode(grant))
    expect not run_command(command).stdout.contains("Consents")
    agree(edit grant, "k1", 41, "kit", "field", 250)
    expect printed_rows(command, grant, "Proposed transfers") == []
    expect run_command(command).stdout.contains("""
      ## Consents
      Consent  Date        From  To     Amount  Moved
      k1       2026-02-10  kit   field  250.00   0.00

      """)
  })
}

// Expects each command to refuse this grant, in words that name the record.
fn expect_refused(grant: Grant, record: Str) {
  write_file("grant", json.encode(grant))
  for command in ["settle grant", "expenses grant", "trace grant c2", "forecast grant"] {
    result = run_command(command)
    expect result.exit_code == 1 and result.stdout.is_empty() and result.stderr.contains(record)
  }
}

test "every command refuses a mistake in the plans or quotes" with scenarios {
  with_example(() => {
    for id in ["p3", "p9"] {
      var misplaced = planned_grant()
      misplaced.expenses[0].plan = id
      expect_refused(misplaced, "e1 names the plan {id}")
    }

    var reused = planned_grant(), misspelled = planned_grant(), doubled = planned_grant()
    plan(edit reused, "c1", 182, "kit", "EUR 1")
    expect_refused(reused, "the id c1")
    quote(edit misspelled, "USD 1", "KSH 130")
    expect_refused(misspelled, "the quote of USD 1.00 for KSH 130.00")
    quote(edit doubled, "USD 1", "KES 130")
    quote(edit doubled, "USD 1", "KES 131")
    expect_refused(doubled, "the quote of USD 1.00 for KES 131.00")
  })
}

test "every command refuses a mistake in a consent, even one from before the budget"
    with scenarios {
  with_example(() => {
    var grant = three_line_grant()
    convert(edit grant, "c1", 10, "EUR 2500", "KES 200000")
    agree(edit grant, "k1", 41, "kit", "field", 250)
    grant.consents[0].date = day(each(0, 41))
    var reused = copy grant, misspelled = copy grant, circular = copy grant, empty = copy grant
    reused.consents[0].id = "c1"
    expect_refused(reused, "the id c1")
    misspelled.consents[0].to = "fieldd"
    expect_refused(misspelled, "k1 names the line fieldd")
    circular.consents[0].from = "field"
    expect_refused(circular, "k1 has the same line")
    empty.consents[0].amount = 0
    expect_refused(empty, "k1 has an amount")
  })
}

test "every command refuses a misspelled currency in a conversion, from its day on" with scenarios {
  with_example(() => {
    var grant = overrun_grant()
    grant.conversions[0].bought.currency = "KSH"
    expect_refused(grant, "c1 buys KSH")
    earlier = run_command("settle grant --as-of 2026-01-09 --json").stdout
    expect json.decode<settlement.Settlement>(earlier).funds.spent == 0
  })
}

test "only the forecast refuses a plan that has no rate" with scenarios {
  with_example(() => {
    var grant = planned_grant()
    write_file("grant", json.encode(grant))
    summary = run_command("settle grant").stdout
    plan(edit grant, "p4", 182, "kit", "UGX 400000")
    write_file("grant", json.encode(grant))
    expect run_command("settle grant") == CommandResult { stdout: summary }
    expect run_command("forecast grant") == CommandResult {
      exit_code: 1,
      stderr: "grantfx: p4 needs a rate for UGX, and no approved budget has one\n",
    }
  })
}

test "a bad grant exits with 1, and a bad file or option with 2" with scenarios {
  with_example(() => {
    expect run_command("settle grant --as-of 2025-01-01")
      == CommandResult { exit_code: 1, stderr: "grantfx: no budget has been approved\n" }
    expect run_command("settle x")
      == CommandResult { exit_code: 2, stderr: "grantfx: \"x\": no such file or folder\n" }
    expect run_command("settle grant --as-of tomorrow").exit_code == 2
    expect run_command("").exit_code == 2
  })
}

test "control characters in a name don't reach the terminal" with scenarios {
  with_example(() => {
    write_file("grant", example.replace("travel", `\u001b[2J`).replace("Flood", `\u001b[2J`))
    result = run_command(each("settle grant", "forecast grant"))
    expect result.exit_code == 0 and not result.stdout.bytes.has(27)
  })
}

fn printed_size(source: Str) -> Int {
  grant = Grant.from_json(source)
  summary = display.summary(settlement.settle(grant), grant.consents)
  (ahead, today) = forecasting.with_today(grant)
  summary.size + display.forecast(ahead, today, grant.consents).size
}

// Changes one byte of the example, or cuts it off there.
test "a damaged file is settled or refused, with no panic" (position: u16, new_byte: u8?) {
  var input = copy example.bytes
  index = Int(position) % input.size
  if new_byte is some(byte) { input[index] = byte } else { input.truncate(index) }
  text = input.utf8() else return
  _ = tasks.isolated(limits: tasks.Limits { cpu: :total(1s), memory: 1 << 28 }, () => {
    printed_size(text) catch Problem(_) { 0 }
  })
}

test "a reader that goes away ends the tool with 141" with scenarios {
  with_example(() => {
    process = start_command("settle grant")
    process.close_output()
    expect process.wait_for_exit(1m) == 141
  })
}
