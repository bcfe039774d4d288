import ./grants { Grant }
import ./samples { convert, day, spend, two_line_grant }
import ./settlement

// Shillings cost a quarter more than was budgeted.
fn dear_grant() -> Grant {
  var grant = two_line_grant()
  convert(edit grant, "c1", 1, "EUR 100", "KES 8000")
  spend(edit grant, "e1", 31, "staff", "KES 800")
  spend(edit grant, "e2", 32, "staff", "KES 1600")
  spend(edit grant, "e3", 59, "travel", "KES 2400")
  spend(edit grant, "e4", 60, "travel", "KES 3300")
  grant
}

fn rows(grant: Grant) -> List<Text> {
  settlement.settle(grant).restatement.reports.flat_map(report => {
    (report.lines.map((line, row) => (line, row)) + [("total", report.total)]).map(
      ((line, row)) => {
        "{report.id} {line} {row.reported} {row.spending.cost} {row.adjustment}"
      }
    )
  })
}

test "a report covers the days after the one before it, through its own last day" {
  var grant = dear_grant()
  grant.reports = [Report { id: "feb", through: day(59) }, Report { id: "jan", through: day(31) }]
  expect rows(grant) == [
    "jan staff 8.00 10.00 2.00",
    "jan total 8.00 10.00 2.00",
    "feb staff 16.00 20.00 4.00",
    "feb travel 24.00 30.00 6.00",
    "feb total 40.00 50.00 10.00",
  ]
  expect settlement.settle(grant).restatement.unreported
    == Spending { at_budget_rates: 33, cost: 41, provisional: 41, is_provisional: true }
  expect rows(grant.as_of(day(58))).size == 2
  expect rows(grant.as_of(day(59))) == rows(grant)
}

test "the figures that were sent are corrected, even on the wrong line" {
  var grant = dear_grant()
  grant.reports = [Report { id: "jan", through: day(31), lines: Map.of_pairs([("travel", 9.50)]) }]
  expect rows(grant)
    == ["jan staff 0.00 10.00 10.00", "jan travel 9.50 0.00 -9.50", "jan total 9.50 10.00 0.50"]
}

test "reports that can't be told apart, or name no real line, are refused" {
  var grant = dear_grant()
  grant.reports = [Report { id: "a", through: day(31) }, Report { id: "b", through: day(31) }]
  expect rows(grant) fails :same_period(_)
  grant.reports[1] = Report { id: "a", through: day(32) }
  expect rows(grant) fails :repeated_id("a")
  grant.reports[1] = Report { id: "b", through: day(32), lines: Map.of_pairs([("stuff", 1)]) }
  expect rows(grant) fails :unknown_line("b", "stuff")
}
