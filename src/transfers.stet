// Money that's moved between budget lines. agreed.stet makes the transfers that the donor has
// consented to, and proposed.stet makes the rest.
import ./budgets { Id }
import ./money { Cost }

// An agreed transfer names its `consent`, and needs no other. Any other is proposed, and needs
// consent if the line at either end does.
pub data Transfer { from: Id, to: Id, amount: Cost, needs_consent: Bool, consent: Id? = none }

// The cents that these transfers take from a line, and those that they bring to it.
pub spec fn taken_from(moves: [Transfer], line: Id) -> Int {
  moves.sum(move => if move.from == line { move.amount.units } else { 0 })
}

pub spec fn brought_to(moves: [Transfer], line: Id) -> Int {
  moves.sum(move => if move.to == line { move.amount.units } else { 0 })
}

// The cents that the agreed ones among these transfers take from a line, and bring to it.
pub spec fn agreed_from(moves: [Transfer], line: Id) -> Int {
  moves.sum(move => if move.consent is not none and move.from == line {
    move.amount.units
  } else {
    0
  })
}

pub spec fn agreed_to(moves: [Transfer], line: Id) -> Int {
  moves.sum(move => if move.consent is not none and move.to == line {
    move.amount.units
  } else {
    0
  })
}

// What a list of agreed transfers and then proposed ones moves for a line.
pub proof fn splits(granted: [Transfer], proposed: [Transfer], line: Id) {
  require every move in granted { move.consent is not none }
  require every move in proposed { move.consent is none }

  spec moves = granted + proposed

  claim agreed_from(moves, line) == taken_from(granted, line)
  claim agreed_to(moves, line) == brought_to(granted, line)
  claim taken_from(moves, line) == taken_from(granted, line) + taken_from(proposed, line)
  claim brought_to(moves, line) == brought_to(granted, line) + brought_to(proposed, line)
}
