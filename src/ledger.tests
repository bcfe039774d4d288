import ./grants { Grant }
import ./samples { convert, receive, spend, two_line_grant }

fn rows(grant: Grant) -> List<Text> {
  Ledger.of(journal.entries(grant)).accounts.map(account => {
    "{account.received} = {account.spent} + {account.converted} + {account.balance}"
  })
}

// The receipts that funded an entry, with the units that each gave.
fn sources(grant: Grant, id: Str) -> List<Text> {
  ledger = Ledger.of(journal.entries(grant))
  at = ledger.entries.find_where(entry => entry.id() == id) else panic("there's no {id}")
  ledger.fundings[at].draws.map(draw => "{ledger.entries[draw.lot].id()} {draw.units}")
}

test "each currency's receipts equal its spending, onward conversions and balance" {
  var grant = two_line_grant()
  receive(edit grant, "i1", 1, 1000)
  convert(edit grant, "c1", 2, "EUR 800", "USD 1000.01")
  convert(edit grant, "c2", 3, "USD 600", "UGX 2000001")
  spend(edit grant, "e1", 4, "staff", "UGX 1500000")
  spend(edit grant, "e2", 4, "staff", "USD 0.02")
  spend(edit grant, "e3", 4, "travel", "KES 7")
  expect rows(grant) == [
    "EUR 1000.00 = EUR 0.00 + EUR 800.00 + EUR 200.00",
    "USD 1000.01 = USD 0.02 + USD 600.00 + USD 399.99",
    "UGX 2000001 = UGX 1500000 + UGX 0 + UGX 500001",
    "KES 0.00 = KES 7.00 + KES 0.00 + KES -7.00",
  ]
}

test "a grant with no entries has an empty account in euros" {
  expect rows(two_line_grant()) == ["EUR 0.00 = EUR 0.00 + EUR 0.00 + EUR 0.00"]
}

test "oldest goes by date, and then by the trustees' order" {
  var grant = two_line_grant()
  convert(edit grant, "late", 9, "EUR 1", "UGX 10")
  convert(edit grant, "b", 2, "EUR 1", "UGX 10")
  convert(edit grant, "a", 2, "EUR 1", "UGX 10")
  spend(edit grant, "second", 11, "staff", "UGX 10")
  spend(edit grant, "first", 10, "staff", "UGX 15")
  expect sources(grant, "first") == ["b 10", "a 5"]
  expect sources(grant, "second") == ["a 5", "late 5"]
}

test "a conversion repays what was advanced before it pays for anything new" {
  var grant = two_line_grant()
  spend(edit grant, "early", 1, "staff", "UGX 6")
  convert(edit grant, "c1", 2, "EUR 1", "UGX 10")
  spend(edit grant, "later", 3, "staff", "UGX 6")
  expect sources(grant, "early") == ["c1 6"]
  expect sources(grant, "later") == ["c1 4"]
}
