test "an allowance is the lower of its parts, and is never rounded up" {
  expect Limit {}.allowance(1000) is none
  expect Limit { percent: 12.5 }.allowance(1000) == 125
  expect Limit { percent: 10 }.allowance(0.99) == 0.09
  expect Limit { amount: 50 }.allowance(1000) == 50
  expect Limit { percent: 10, amount: 50 }.allowance(1000) == 50
  expect Limit { percent: 10, amount: 50 }.allowance(100) == 10
  expect Limit { percent: 1_000_000_000_000, amount: 5 }.allowance(1_000_000_000_000) == 5
}

test "a line's own limit replaces only the one that it names" {
  ten = Limit { percent: 10 }
  locked = Limit { amount: 0 }
  limits = Limits {
    into_line: ten,
    out_of_line: ten,
    lines: Map.of_pairs([
      ("staff", LineLimits { into_line: locked }),
      ("training", LineLimits { out_of_line: locked }),
    ]),
  }

  expect (limits.into("staff"), limits.out_of("staff")) == (locked, ten)
  expect (limits.into("training"), limits.out_of("training")) == (ten, locked)
  expect (limits.into("travel"), limits.out_of("travel")) == (ten, ten)
}
