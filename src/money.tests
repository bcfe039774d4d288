fn money(text: Str) -> Money { Money.read(text) else panic("{text} isn't an amount") }

test "an amount counts its currency's smallest unit" {
  expect money("KES 1300.5").units == 130_050
  expect money("UGX 1300").units == 1300
  expect money("JOD 1.250").units == 1250
  expect money("IQD 1.250").units == 1250
  expect money("XOF 5").units == 5
}

test "an amount that's malformed, too precise or too large is refused" {
  text = each("", "KES", "12.00", "kes 1", "KES 1,300", "KES 1.005", "UGX 1.000", "KES 1 2")
  expect Money.read(text) is none
  expect Money.read("UGX 9223372036854775808") is none
}

test "an amount reads back as it's written" (units: Int) {
  amount = Money { currency: each("EUR", "UGX", "JOD"), units }
  expect Money.read("{amount}") == amount
}

test "a value in euros is rounded to the nearest cent, and a half goes up" {
  expect money("KES 14000").at_rate(140) == 100.00
  expect money("UGX 10000").at_rate(4100) == 2.44
  expect money("JOD 1.000").at_rate(0.77) == 1.30
  expect money("USD 0.01").at_rate(2) == 0.01
  expect money("UGX 1").at_rate(4100) == 0.00
  expect money("UGX 9000000000000000000").at_rate(0.00000001) is none
}
