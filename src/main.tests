// Runs the real main on a simulated machine, to test its options, JSON, exit codes, times to ask
// and whole output for the examples. What else a printed table says is tested in display.tests.
import tasks
import server/scenarios { CommandResult, run_command, start_command, write_file }
import ./answers { asks, before_plan, flagged, moves, table_rows }
import ./budgets
import ./money
import ./samples {
  agree, convert, crowding_grant, day, overrun_grant, pay, plan, planned_grant, quote, spend,
  three_line_grant,
}

const example: Str = embed "../examples/flood-maps.json"
const example_summary: Str = embed "../examples/flood-maps.txt"
const example_forecast: Str = embed "../examples/flood-maps-forecast.txt"

fn with_example(scene: fn()) {
  scenarios.run(main, autostart: false, files: [("grant", example)], scene)
}

test "the example is settled" with scenarios {
  with_example(() => {
    expect run_command("settle grant") == CommandResult { stdout: example_summary }
    expect not run_command("settle grant --as-of 2026-03-31").stdout.contains("NEEDED")
  })
}

const readme: Str = embed "../README.md"
const small_example: Str = embed "../examples/small.json"

test "README.md shows the small example, and all that's printed for it" with scenarios {
  with_example(() => {
    write_file("grant", small_example)
    expect readme.contains("```json\n{small_example}```")
    expect readme.contains("```text\n{run_command("settle grant").stdout}```")
  })
}

test "the JSON reads back as the library's settlement" with scenarios {
  with_example(() => {
    printed = json.decode<settlement.Settlement>(run_command("settle grant --json").stdout)
    expect printed == settlement.settle(Grant.from_json(example))
    expect run_command("settle grant --json").stdout.contains(`"gain_held_back":415.93,`)
  })
}

test "the expenses are listed with their real costs" with scenarios {
  with_example(() => {
    expect run_command("expenses grant --as-of 2026-02-27").stdout == """
      ## Expenses, with their costs in euros
      Expense  Date        Line                 Amount  At budget rates  Real cost    Gain
      e1       2026-02-02  equipment      EUR 4,800.00         4,800.00   4,800.00    0.00
      e2       2026-02-27  mappers    KES 1,260,000.00         9,000.00   8,689.66  310.34

      """
    expect run_command("expenses grant").stdout.ends_with("12.64  provisional\n")
    expect run_command("expenses grant --json").stdout.ends_with(`"is_provisional":true}]` + "\n")
  })
}

test "an expense is traced back to the installments" with scenarios {
  with_example(() => {
    expect run_command("trace grant e6").stdout == """
      ## e6 spent KES 420,000.00 on 2026-07-03
      Funded by   Date                Amount     Euros
      c6          2026-04-20  KES 200,000.00  1,415.93
      An advance              KES 220,000.00  1,571.43  at the budgeted rate
      Total                   KES 420,000.00  2,987.36  provisional

      ## c6 changed USD 8,400.00 into KES 1,130,000.00 on 2026-04-20
      Funded by  Date              Amount     Euros
      c4         2026-04-16  USD 8,400.00  8,000.00
      Total                  USD 8,400.00  8,000.00

      ## c4 changed EUR 15,000.00 into USD 15,750.00 on 2026-04-16
      Funded by  Date               Amount      Euros
      i1         2026-01-15     EUR 200.00     200.00
      i2         2026-04-15  EUR 14,800.00  14,800.00
      Total                  EUR 15,000.00  15,000.00

      """
    expect run_command("trace grant e1 --json").stdout.contains(`"sources":[{"id":"i1"`)
    expect run_command("trace grant e9")
      == CommandResult { exit_code: 1, stderr: "grantfx: there's no expense or conversion e9\n" }
  })
}

test "the example's forecast flags travel while its settlement doesn't yet" with scenarios {
  with_example(() => {
    expect not run_command("settle grant --as-of 2026-04-30").stdout.contains("NEEDED")
    expect run_command("forecast grant --as-of 2026-04-30")
      == CommandResult { stdout: example_forecast }
  })
}

test "the forecast's JSON reads back as the library's, with every mark true" with scenarios {
  with_example(() => {
    write_file("grant", json.encode(planned_grant()))
    printed = run_command("forecast grant --json").stdout
    expect json.decode<forecasting.Forecast>(printed) == forecasting.forecast(planned_grant())
    expect printed.contains(`"ask":{"before":{"plan":"p2","date":"2026-05-01"}}`)
    expect printed.contains(`"bought":"KES 50000.00","rate":{"conversion":"c2"}`)
    expect printed.ends_with(`"euros_left":-600.00,"is_provisional":true}` + "\n")
    expect printed.count(`"is_provisional":true`) == printed.count("is_provisional")
    expect not printed.contains("return") and not printed.contains("absorb")
  })
}

test "the forecast's JSON has a time to ask about a line that's flagged only partway"
    with scenarios {
  with_example(() => {
    var grant = crowding_grant()
    grant.plans[1].amount = samples.amount("EUR 1500")
    plan(edit grant, "p3", 152, "kit", "EUR 500")
    write_file("grant", json.encode(grant))
    ahead = json.decode<forecasting.Forecast>(run_command("forecast grant --json").stdout)
    expect asks(ahead) == [none, before_plan("p1", 60), before_plan("p2", 121)]
    expect flagged(ahead.consent) == [] and ahead.consent.uncovered == 250
  })
}

test "the printed forecast is given today's settlement" with scenarios {
  with_example(() => {
    var grant = crowding_grant()
    pay(edit grant, "e1", 60, "p1", "EUR 1250")
    write_file("grant", json.encode(grant))
    expect run_command("forecast grant").stdout.contains("now, since today's settlement flags it")
  })
}

// Field is 250 over, which k1 covers, and p1 would take it past what k1 agrees to.
fn consented_grant() -> Grant {
  var grant = three_line_grant()
  spend(edit grant, "e1", 32, "field", "EUR 1250")    // 1 February
  agree(edit grant, "k1", 41, "staff", "field", 300)  // 10 February
  plan(edit grant, "p1", 60, "field", "EUR 200")      // 1 March
  grant
}

// What the command prints for this grant, and its JSON as that reads back.
fn run_forecast(grant: Grant, options: Str = "") -> (Text, forecasting.Forecast) {
  write_file("grant", json.encode(grant))
  printed = run_command("forecast grant {options}").stdout
  in_json = run_command("forecast grant --json {options}").stdout
  (printed, json.decode<forecasting.Forecast>(in_json))
}

// The last three columns of field's verdict: how far it's over, its limit and its consent.
fn field_verdict(printed: Str) -> Text {
  table_rows(printed, "Expected")[0].words().list()[6..].join(" ")
}

test "a consent that covers today, but not a plan, puts off asking until that plan" with scenarios {
  with_example(() => {
    (printed, ahead) = run_forecast(consented_grant())
    expect field_verdict(printed) == "450.00 100.00 NEEDED: over its limit"
    expect table_rows(printed, "Proposed")
      == ["staff field 300.00 given by k1", "staff field 150.00 NEEDED"]
    expect table_rows(printed, "When to ask") == ["field before p1, due 2026-03-01"]
    expect moves(ahead.consent) == ["staff to field 300.00 by k1", "staff to field 150.00 ask"]
    expect asks(ahead) == [before_plan("p1", 60), none, none]
  })
}

test "a line that a consent covers has no time to ask, if nothing is planned" with scenarios {
  with_example(() => {
    (printed, ahead) = run_forecast(Grant { ..consented_grant(), plans: [] })
    expect field_verdict(printed) == "250.00 100.00 given"
    expect table_rows(printed, "Proposed") == ["staff field 250.00 given by k1"]
    expect not printed.contains("When to ask the donor")
    expect moves(ahead.consent) == ["staff to field 250.00 by k1"]
    expect not run_command("forecast grant --json").stdout.contains(`"ask"`)
  })
}

test "as of a day before the consent, the time to ask is now" with scenarios {
  with_example(() => {
    (printed, ahead) = run_forecast(consented_grant(), "--as-of 2026-02-05")
    expect field_verdict(printed) == "450.00 100.00 NEEDED: over its limit"
    expect table_rows(printed, "Proposed") == ["staff field 450.00 NEEDED"]
    expect table_rows(printed, "When to ask") == ["field now"]
    expect moves(ahead.consent) == ["staff to field 450.00 ask"]
    expect asks(ahead) == [some(:now), none, none]
  })
}

test "once a budget replaces the consent, the time to ask is now" with scenarios {
  with_example(() => {
    var grant = consented_grant()
    grant.budgets.push(budgets.Budget { ..grant.budgets[0], approved: day(51) })  // 20 February
    (printed, ahead) = run_forecast(grant)
    expect table_rows(printed, "Consents") == ["k1 2026-02-10 staff field 300.00 0.00 replaced"]
    expect table_rows(printed, "When to ask") == ["field now"]
    expect moves(ahead.consent) == ["staff to field 450.00 ask"]
    expect asks(ahead) == [some(:now), none, none]
  })
}

test "the time to ask is before a plan that spends what a consent would move" with scenarios {
  with_example(() => {
    var grant = Grant { ..consented_grant(), plans: [] }
    plan(edit grant, "p1", 60, "staff", "EUR 1400")
    (printed, ahead) = run_forecast(grant)
    expect field_verdict(printed) == "250.00 100.00 NEEDED: over its limit"
    expect table_rows(printed, "Consents") == ["k1 2026-02-10 staff field 300.00 100.00"]
    expect table_rows(printed, "When to ask") == ["field before p1, due 2026-03-01"]
    expect moves(ahead.consent) == ["staff to field 100.00 by k1", "kit to field 150.00 ask"]
    expect asks(ahead) == [before_plan("p1", 60), none, none]
  })
}

test "a report is assumed in JSON just if it has no lines" with scenarios {
  with_example(() => {
    var grant = overrun_grant()
    lines: Map<budgets.Id, money.Euros>? = each(none, Map(), Map.of_pairs([("field", 1000)]))
    grant.reports = [grants.Report { id: "Q1", through: day(90), lines }]
    write_file("grant", json.encode(grant))
    expect run_command("settle grant --json").stdout.contains(`"is_assumed":` + "{lines is none}")
  })
}

test "the consents up to --as-of are printed, and JSON has only those that moved something"
    with scenarios {
  with_example(() => {
    var grant = overrun_grant()
    agree(edit grant, "k1", 91, "kit", "field", 250)
    agree(edit grant, "k2", 1, "kit", "field", 50)
    write_file("grant", json.encode(grant))
    command = each("settle grant", "forecast grant")
    printed = run_command(command).stdout
    expect printed.contains("\nk1 ")
      and printed.contains("\nk2 ")
      and not printed.contains("NEEDED")
    earlier = run_command("{command} --as-of 2026-03-31").stdout
    expect not earlier.contains("k1") and earlier.contains("\nk2 ") and earlier.contains("NEEDED")
    expect not run_command("{command} --json").stdout.contains("k2")
  })
}

test "only an agreed transfer has a consent in JSON, and it reads back" with scenarios {
  with_example(() => {
    var grant = three_line_grant()
    convert(edit grant, "c1", 10, "EUR 2500", "KES 200000")
    agree(edit grant, "k1", 41, "kit", "field", 250)
    spend(edit grant, "e1", 60, "field", "EUR 1350")
    write_file("grant", json.encode(grant))
    by_k1 = `{"from":"kit","to":"field","amount":250.00,"needs_consent":false,"consent":"k1"}`
    proposed = `{"from":"staff","to":"field","amount":100.00,"needs_consent":false}`
    printed = run_command("settle grant --json").stdout
    expect printed.contains("[{by_k1},{proposed}]")
    expect json.decode<settlement.Settlement>(printed) == settlement.settle(grant)
    expect run_command("forecast grant --json").stdout.contains("[{by_k1},{proposed}]")

    grant.consents[0].id = "\u{1b}[2J"
    write_file("grant", json.encode(grant))
    summary = run_command("settle grant").stdout
    expect summary.contains("given by ") and not summary.bytes.has(27)
  })
}

// Expects each command to refuse this grant, in words that name the record.
fn expect_refused(grant: Grant, record: Str) {
  write_file("grant", json.encode(grant))
  for command in ["settle grant", "expenses grant", "trace grant c2", "forecast grant"] {
    result = run_command(command)
    expect result.exit_code == 1 and result.stdout.is_empty() and result.stderr.contains(record)
  }
}

test "every command refuses a mistake in the plans or quotes" with scenarios {
  with_example(() => {
    for id in ["p3", "p9"] {
      var misplaced = planned_grant()
      misplaced.expenses[0].plan = id
      expect_refused(misplaced, "e1 names the plan {id}")
    }

    var reused = planned_grant(), misspelled = planned_grant(), doubled = planned_grant()
    plan(edit reused, "c1", 182, "kit", "EUR 1")
    expect_refused(reused, "the id c1")
    quote(edit misspelled, "USD 1", "KSH 130")
    expect_refused(misspelled, "the quote of USD 1.00 for KSH 130.00")
    quote(edit doubled, "USD 1", "KES 130")
    quote(edit doubled, "USD 1", "KES 131")
    expect_refused(doubled, "the quote of USD 1.00 for KES 131.00")
  })
}

test "every command refuses a mistake in a consent, even one from before the budget"
    with scenarios {
  with_example(() => {
    var grant = three_line_grant()
    convert(edit grant, "c1", 10, "EUR 2500", "KES 200000")
    agree(edit grant, "k1", 41, "kit", "field", 250)
    grant.consents[0].date = day(each(0, 41))
    var reused = copy grant, misspelled = copy grant, circular = copy grant, empty = copy grant
    reused.consents[0].id = "c1"
    expect_refused(reused, "the id c1")
    misspelled.consents[0].to = "fieldd"
    expect_refused(misspelled, "k1 names the line fieldd")
    circular.consents[0].from = "field"
    expect_refused(circular, "k1 has the same line")
    empty.consents[0].amount = 0
    expect_refused(empty, "k1 has an amount")
  })
}

test "every command refuses a misspelled currency in a conversion, from its day on" with scenarios {
  with_example(() => {
    var grant = overrun_grant()
    grant.conversions[0].bought.currency = "KSH"
    expect_refused(grant, "c1 buys KSH")
    earlier = run_command("settle grant --as-of 2026-01-09 --json").stdout
    expect json.decode<settlement.Settlement>(earlier).funds.spent == 0
  })
}

test "only the forecast refuses a plan that has no rate" with scenarios {
  with_example(() => {
    var grant = planned_grant()
    write_file("grant", json.encode(grant))
    summary = run_command("settle grant").stdout
    plan(edit grant, "p4", 182, "kit", "UGX 400000")
    write_file("grant", json.encode(grant))
    expect run_command("settle grant") == CommandResult { stdout: summary }
    expect run_command("forecast grant") == CommandResult {
      exit_code: 1,
      stderr: "grantfx: p4 needs a rate for UGX, and no approved budget has one\n",
    }
  })
}

test "a quote with more decimals than its currency has is refused" with scenarios {
  with_example(() => {
    var grant = three_line_grant()
    plan(edit grant, "p1", 60, "field", "USD 1085")
    plan(edit grant, "p2", 91, "kit", "KES 20000")
    quote(edit grant, "EUR 1", "USD 1.08")
    write_file("grant", json.encode(grant).replace("USD 1.08", "USD 1.0850"))
    result = run_command("forecast grant")
    expect result.exit_code == 1 and result.stderr.contains("quotes[0].bought")
  })
}

test "--as-of is refused if an expense's only rate was approved later" with scenarios {
  with_example(() => {
    var grant = three_line_grant()
    grant.budgets.push(budgets.Budget { ..grant.budgets[0], approved: day(91) })
    grant.budgets[1].rates["UGX"] = 4000
    convert(edit grant, "c1", 10, "EUR 125", "UGX 400000")
    spend(edit grant, "e1", 32, "kit", "UGX 400000")
    write_file("grant", json.encode(grant))
    today = json.decode<settlement.Settlement>(run_command("settle grant --json").stdout)
    expect today.expenses[0].cost == 125 and today.expenses[0].at_budget_rates == 100
    expect run_command("settle grant --as-of 2026-03-31") == CommandResult {
      exit_code: 1,
      stderr: "grantfx: e1 needs a rate for UGX, and no approved budget has one\n",
    }

    printed = run_command("settle grant --as-of 2026-01-31 --json").stdout
    earlier = json.decode<settlement.Settlement>(printed)
    expect "{earlier.accounts[1].balance}" == "UGX 400000" and earlier.funds.held_abroad == 125
  })
}

test "a bad grant exits with 1, and a bad file or option with 2" with scenarios {
  with_example(() => {
    expect run_command("settle grant --as-of 2025-01-01")
      == CommandResult { exit_code: 1, stderr: "grantfx: no budget has been approved\n" }
    expect run_command("settle x")
      == CommandResult { exit_code: 2, stderr: "grantfx: \"x\": no such file or folder\n" }
    expect run_command("settle grant --as-of tomorrow").exit_code == 2
    expect run_command("").exit_code == 2
  })
}

test "control characters in a name don't reach the terminal" with scenarios {
  with_example(() => {
    write_file("grant", example.replace("travel", `\u001b[2J`).replace("Flood", `\u001b[2J`))
    result = run_command(each("settle grant", "forecast grant"))
    expect result.exit_code == 0 and not result.stdout.bytes.has(27)
  })
}

fn printed_size(source: Str) -> Int {
  grant = Grant.from_json(source)
  today = settlement.settle(grant)
  summary = display.summary(today, grant.consents)
  ahead = forecasting.forecast_from(grant, today)
  summary.size + display.forecast(ahead, today.consent, grant.consents).size
}

// Changes one byte of the example, or cuts it off there.
test "a damaged file is settled or refused, with no panic" (position: u16, new_byte: u8?) {
  var input = copy example.bytes
  index = Int(position) % input.size
  if new_byte is some(byte) { input[index] = byte } else { input.truncate(index) }
  text = input.utf8() else return
  _ = tasks.isolated(limits: tasks.Limits { cpu: :total(1s), memory: 1 << 28 }, () => {
    printed_size(text) catch Problem(_) { 0 }
  })
}

test "a reader that goes away ends the tool with 141" with scenarios {
  with_example(() => {
    process = start_command("settle grant")
    process.close_output()
    expect process.wait_for_exit(1m) == 141
  })
}
