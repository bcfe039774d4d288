import ./grants { Grant }
import ./samples { convert, receive, spend }

// Whether each of the summary's rows that begin this way is marked as provisional.
fn marks(grant: Grant, start: Str) -> List<Bool> {
  summary(settlement.settle(grant))
    .lines()
    .filter(row => row.starts_with(start))
    .map(row => row.contains("provisional"))
}

test "totals, transfers and the amount over budget are marked until their estimate is replaced" {
  var grant = samples.grant()
  receive(edit grant, "i1", 1, 2000)
  spend(edit grant, "e1", 2, "staff", "KES 150000")
  spend(edit grant, "e2", 2, "travel", "EUR 900")
  start = each("Total", "## Proposed transfers", "OVER BUDGET", "## Where the euros are")
  rows = if start == "Total" { 2 } else { 1 }
  expect marks(grant, start) == List.filled(rows, true)
  convert(edit grant, "c1", 3, "EUR 1200", "KES 150000")
  expect marks(grant, start) == List.filled(rows, false)
}

test "changing back money that was never bought is marked, even if it seems to gain nothing" {
  var grant = samples.grant()
  convert(edit grant, "c1", 2, "USD 125", each("EUR 150", "EUR 100"))
  expect marks(grant, "Changed back") == [true]
  expect marks(grant, "Total") == [false, true]
  expect marks(grant, "## Where the euros are") == [true]
  convert(edit grant, "c2", 3, "EUR 90", "USD 125")
  expect not summary(settlement.settle(grant)).contains("provisional")
}
