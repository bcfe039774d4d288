import ./grants { Grant }
import ./samples { convert, receive, spend, two_line_grant }
import ./settlement

fn steps(grant: Grant, id: Str) -> List<Text>? {
  (try settlement.settle(grant).trace(id)).map(payment => {
    var parts = payment.sources.map(source => "{source.id} {source.amount} = {source.cost}")
    if payment.advance is some(advance) { parts.push("advance {advance.amount} = {advance.cost}") }
    "{payment.id}: {parts.join(", ")}"
  })
}

test "a trace leads through each conversion once, back to the installments" {
  var grant = two_line_grant()
  receive(edit grant, "i1", 1, 60)
  receive(edit grant, "i2", 2, 60)
  convert(edit grant, "c1", 3, "EUR 100", "USD 125")
  convert(edit grant, "c2", 4, "USD 25", "KES 2000")
  convert(edit grant, "c3", 5, "USD 50", "KES 5000")
  convert(edit grant, "other", 5, "USD 50", "UGX 5000")
  spend(edit grant, "e1", 6, "staff", "KES 7100")
  expect steps(grant, "e1") == [
    "e1: c2 KES 2000.00 = 20.00, c3 KES 5000.00 = 40.00, advance KES 100.00 = 1.00",
    "c2: c1 USD 25.00 = 20.00",
    "c3: c1 USD 50.00 = 40.00",
    "c1: i1 EUR 60.00 = 60.00, i2 EUR 40.00 = 40.00",
  ]
  expect steps(grant, "i1") is none
  expect steps(grant, "e2") is none
}

test "euros that were changed back count at their face" {
  var grant = two_line_grant()
  receive(edit grant, "i1", 1, 100)
  convert(edit grant, "c1", 2, "EUR 100", "USD 125")
  convert(edit grant, "c2", 3, "USD 125", "EUR 90")
  spend(edit grant, "e1", 4, "staff", "EUR 95")
  expect steps(grant, "e1") == ["e1: c2 EUR 90.00 = 90.00, advance EUR 5.00 = 5.00"]
}
