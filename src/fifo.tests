test "payments use up the oldest lot first, and then go unfunded" {
  var queue = Queue.new([5, 0, 3])
  expect queue.pay(2) == Funding { draws: [Draw { lot: 0, available: 5, units: 2 }] }
  expect queue.pay(4).draws
    == [Draw { lot: 0, available: 3, units: 3 }, Draw { lot: 2, available: 3, units: 1 }]
  expect queue.pay(0) == Funding {}
  expect queue.pay(7) == Funding { draws: [Draw { lot: 2, available: 2, units: 2 }], unfunded: 5 }
  expect queue.left == [0, 0, 0]
}

type Few = Int where 0 <= it <= 6

test "it agrees with a row of coins that each name their lot" (
  lots: List<Few>,
  payments: List<Few>,
) {
  var queue = Queue.new(lots.map(units => units)), coins = Deque<Int>()
  for lot, units in lots {
    for _ in 0..units { coins.push_back(lot) }
  }

  for amount in payments {
    var expected = List<Int>()
    for _ in 0..amount { expected.push(coins.pop_front() else break) }
    funding = queue.pay(amount)
    expect funding.draws.flat_map(draw => List.filled(draw.units, Int(draw.lot))) == expected
    expect funding.unfunded == amount - expected.size
  }
}
