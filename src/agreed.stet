// Turns the donor's consents into agreed transfers.
import time { Date }
import ./consent { Gap, Position, Transfer }
import ./grants { Consent }

// The consents that the budget approved on this day didn't replace, by date and then the file's
// order.
pub fn in_force(consents: [Consent], approved: Date) -> List<Consent> {
  consents.filter(given => given.date > approved).sorted_by(given => given.date)
}

// Makes each consent's transfer in turn, and takes it out of the gaps of its two lines. There's a
// gap for each position, and a position for each line that a consent names.
pub fn transfer(consents: [Consent], positions: [Position], edit gaps: [Gap]) -> List<Transfer> {
  // A forecast comes here after each plan, so a grant with no consents doesn't pay for the map.
  if consents.is_empty() { return [] }

  places = Map.of_pairs(List.filled_by(positions.size, at => (positions[at].line, at)))
  var moves = List<Transfer>()
  for given in consents {
    (from, to) = (places[given.from], places[given.to])

    // Even with the donor's consent, a line can't give what it has spent or holds back.
    amount = min(given.amount, min(gaps[to].over, gaps[from].spare))
    if amount <= 0 { continue }
    gaps[from].spare -= amount
    gaps[to].over -= amount
    moves.push(Transfer {
      from: given.from,
      to: given.to,
      amount,
      needs_consent: false,
      consent: given.id,
    })
  }

  moves
}
