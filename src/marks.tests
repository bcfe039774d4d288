// Tests that a program which reads a settlement's JSON can tell its estimates from its facts.
import json
import ./generated { Coins, Event, Swap, Terms, buy_what_is_owed, grant_of, with_swaps }
import ./grants { Grant }
import ./samples { convert, receive, spend, two_line_grant }
import ./settlement { Settlement, settle }
import ./transfers { Transfer }

const example: Str = embed "../examples/flood-maps.json"

// The marks of the consent review, each line's outcome, changing back, the total and the funds.
fn marks(settled: Settlement) -> List<Bool?> {
  saved = json.parse(json.encode(settled)) catch _ { panic("that was just written") }
  lines = List.filled_by(settled.lines.size, at => saved.at("lines").item(at).at("exchange"))
  var parts: List<json.Node> = [saved.at("consent")]
  parts += lines + [saved.at("converted_back"), saved.at("exchange"), saved.at("funds")]
  parts.map(part => part.at("is_provisional").as_bool())
}

test "the totals are marked until their estimate is replaced" {
  var grant = two_line_grant()
  receive(edit grant, "i1", 1, 2000)
  spend(edit grant, "e1", 41, "staff", "KES 240000")
  before = settle(grant)
  convert(edit grant, "c1", 60, "EUR 2400", "KES 240000")
  after = settle(grant)
  for review in [before.consent, after.consent] {
    expect review.transfers
      == [Transfer { from: "travel", to: "staff", amount: 1000, needs_consent: false }]
    expect review.uncovered == 400
  }

  expect marks(before) == [true, true, false, false, true, true]
  expect marks(after) == [false, false, false, false, false, false]
}

// The path of each value that differs, and isn't inside a part that was marked as provisional.
fn unmarked_changes(before: json.Node, after: json.Node, path: Str) -> List<Text> {
  // A report's figures have the mark of their spending.
  marked = if before.at("adjustment").has_value() { before.at("spending") } else { before }
  if marked.at("is_provisional").as_bool() == true { return [] }

  var changes = List<Text>()
  match before.value() {
    :object(members) => for member in members {
      changes += unmarked_changes(member.value, after.at(member.name), "{path}.{member.name}")
    }
    :list(items) => for at in 0..items.count() {
      changes += unmarked_changes(before.item(at), after.item(at), "{path}.{at}")
    }
    else => if not before.equals(after) { changes.push(path) }
  }

  changes
}

test "no figure that the JSON gives as final changes when the missing conversions are made" (
  terms: Terms,
  drawn: List<Event>,
  swaps: List<Swap>,
  cents: Coins,
) {
  var grant = grant_of(terms, with_swaps(drawn, swaps))
  before = settle(grant)
  buy_what_is_owed(edit grant, before.accounts, cents)

  // The accounts hold no estimate, and `due_to_rates` is a list of verdicts and not a figure.
  after = Settlement {
    ..settle(grant),
    accounts: before.accounts,
    due_to_rates: before.due_to_rates,
  }

  (old_json, new_json) = (json.parse(json.encode(before)), json.parse(json.encode(after)))
  expect unmarked_changes(old_json.root(), new_json.root(), "") == []
}

test "a settlement that lacks any one of its marks doesn't open" {
  saved = json.encode(settle(Grant.from_json(example)))
  (mark, fewest) = each((`"is_provisional"`, 20), (`"is_assumed"`, 2))
  parts = saved.split_text(mark).list()
  expect parts.size > fewest
  for at in 1..parts.size {
    (before, after) = (parts[..at].join(mark), parts[at..].join(mark))
    expect json.decode<Settlement>(before + `"unknown"` + after) fails json.Error { .. }
  }
}
