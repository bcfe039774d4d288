// Uses the library to say which lines of the example grant need the donor's consent, and whether
// it's over budget.
import grantfx { Grant }

const file: Str = embed "flood-maps.json"

fn main() {
  settled = grantfx.settle(Grant.from_json(file))
  for verdict in settled.consent.verdicts {
    if verdict.needs_consent() {
      Console.print("ask about {verdict.line}: {verdict.overrun} over")
    }
  }

  // A grant can be over budget even if no line needs consent.
  if settled.consent.uncovered > 0 { Console.print("over budget by {settled.consent.uncovered}") }

  Console.print("return {settled.exchange.to_return}, absorb {settled.exchange.to_absorb}")
  if settled.consent.is_provisional or settled.exchange.is_provisional {
    Console.print("some of that is provisional")
  }
}
