// Tests that a program which reads a settlement's JSON can tell its estimates from its facts.
import json
import ./consent { Transfer }
import ./samples { convert, spend }
import ./settlement { Settlement, settle }

// The marks of the consent review, each line's outcome, changing back, the total and the funds.
fn marks(settled: Settlement) -> List<Bool?> {
  saved = json.parse(json.encode(settled)) catch _ { panic("that was just written") }
  lines = List.filled_by(settled.lines.size, at => saved.at("lines").item(at).at("exchange"))
  var parts: List<json.Node> = [saved.at("consent")]
  parts += lines + [saved.at("converted_back"), saved.at("exchange"), saved.at("funds")]
  parts.map(part => part.at("is_provisional").as_bool())
}

test "the totals are marked until their estimate is replaced" {
  var grant = samples.field_grant()
  spend(edit grant, "e1", 41, "field", "KES 240000")
  before = settle(grant)
  convert(edit grant, "c1", 60, "EUR 2400", "KES 240000")
  after = settle(grant)
  for review in [before.consent, after.consent] {
    expect review.transfers
      == [Transfer { from: "staff", to: "field", amount: 1000, needs_consent: false }]
    expect review.uncovered == 400
  }

  expect marks(before) == [true, true, false, false, true, true]
  expect marks(after) == [false, false, false, false, false, false]
}
