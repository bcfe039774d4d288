const offers = [
  Offer { spare: 50, free: 10 },
  Offer { spare: 30, free: 30 },
  Offer { spare: 25, free: 20 },
]

test "the line with the most room gives first" {
  expect contributions(offers, 0) == [0, 0, 0]
  expect contributions(offers, 35) == [0, 30, 5]
  expect contributions(offers, 60) == [10, 30, 20]
}

test "as few lines as possible go past what they may give" {
  expect contributions(offers, 70) == [20, 30, 20]
  expect contributions(offers, 101) == [50, 30, 21]
}

test "a need that's too large takes all that's spare" {
  expect contributions(offers, 500) == [50, 30, 25]
  expect contributions([], 500) == []
}
