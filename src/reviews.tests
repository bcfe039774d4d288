import ./answers { moves, reasons }
import ./limits { Limit }

const ten_percent = Limit { percent: 10 }

// Lines a, b, c and so on, of 1,000 euros each, which have spent these amounts.
fn lines(spent: [Cost]) -> List<Position> {
  List.filled_by(spent.size, at => Position {
    line: "{Char('a' + u8(at))}",
    approved: 1000,
    spent: spent[at],
    gain_held_back: 0,
    is_provisional: false,
  })
}

test "a line may reach its limit, but not pass it by a cent" {
  limits = Limits { into_line: ten_percent }
  expect reasons(Review.of(lines([1100, 0]), limits, [])) == [[], []]
  expect reasons(Review.of(lines([1100.01, 0]), limits, [])) == [[:receives_too_much], []]
  expect moves(Review.of(lines([1100, 1100.01, 0]), limits, []))
    == ["c to a 100.00", "c to b 100.01 ask"]
}

test "small overruns that together pass the total limit all need consent" {
  limits = Limits { into_line: ten_percent, total: Limit { percent: 5 } }
  expect reasons(Review.of(lines([1075, 1075, 0]), limits, [])) == [[], [], []]
  expect reasons(Review.of(lines([1075, 1075.01, 0]), limits, []))
    == [[:total_too_high], [:total_too_high], []]
}

test "a line gives more than it may only if no other line can help" {
  limits = Limits { out_of_line: ten_percent }
  expect moves(Review.of(lines([1150, 0, 950]), limits, [])) == ["b to a 100.00", "c to a 50.00"]
  expect moves(Review.of(lines([1151, 0, 950]), limits, []))
    == ["b to a 101.00 ask", "c to a 50.00"]
  expect reasons(Review.of(lines([1151, 0, 950]), limits, [])) == [[], [:gives_too_much], []]
}

test "any spending on a line that wasn't approved needs consent" {
  var positions = lines([0, 0.01])
  positions[1].approved = none
  expect reasons(Review.of(positions, Limits {}, [])) == [[], [:not_in_budget]]
  positions[1].spent = 0
  expect reasons(Review.of(positions, Limits {}, [])) == [[], []]
}

test "a gain that goes back to the donor doesn't cover an overrun" {
  var positions = lines([1050, 940])
  expect Review.of(positions, Limits {}, []).uncovered == 0
  positions[1].gain_held_back = 40
  expect moves(Review.of(positions, Limits {}, [])) == ["b to a 20.00"]
  expect Review.of(positions, Limits {}, []).uncovered == 30
}
