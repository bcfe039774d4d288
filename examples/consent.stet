// Uses the library to say which lines of the example grant need the donor's consent.
import /src/grants { Grant }
import /src/settlement

const file: Str = embed "flood-maps.json"

fn main() {
  settled = settlement.settle(Grant.from_json(file))
  for verdict in settled.consent.verdicts {
    if verdict.needs_consent() {
      Console.print("ask about {verdict.line}: {verdict.overrun} over")
    }
  }

  Console.print("return {settled.exchange.to_return}, absorb {settled.exchange.to_absorb}")
}
