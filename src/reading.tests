// Tests that a program can't read a grant that the command would refuse to.
import json { Json }
import ./generated { Event, Outlook, Terms, is_possible, planned_grant_of }
import ./grants { Grant }
import ./samples { spend, three_line_grant }
import ./settlement { settle }

// A caller's own type, which gets a reader without asking the library.
data Saved is Json { grant: Grant }

// What each of the standard readers makes of this file, or none where it's refused.
fn readings(file: Str) -> List<Grant?> {
  [
    json.decode<Grant>(file) catch _ { none },
    json.decode_strict<Grant>(file) catch _ { none },
    json.try_decode<Grant>(file),
    (json.parse(file).root().decode<Grant>()) catch _ { none },
    (json.decode<List<Grant>>("[{file}]").pop()) catch _ { none },
    (json.decode<Saved>(`{"grant":` + file + "}").grant) catch _ { none },
  ]
}

fn expect_read_as(file: Str, grant: Grant?) {
  for reading in readings(file) { expect reading == grant }
}

test "no reader skips a misspelled limit, or takes 25.000 euros for 25" {
  var grant = three_line_grant()
  spend(edit grant, "e1", 32, "field", "EUR 1250")
  expect settle(grant).consent.verdicts[0].needs_consent()
  written = json.encode(grant)
  expect Grant.from_json(written) == grant
  expect_read_as(written, grant)

  (right, wrong) = each(("into_line", "in_line"), ("1500.00", "25.000"))
  expect Grant.from_json(written.replace(right, wrong)) fails :unreadable(_)
  expect_read_as(written.replace(right, wrong), none)
}

// A stray character anywhere, which may misspell a name or add a decimal, or a null for a list.
fn with_slip(file: Str, at: Int) -> Text {
  (before, after) = (file[..at], file[at..])
  if after.strip_prefix("[]") is some(rest) { "{before}null{rest}" } else { "{before}0{after}" }
}

test "every reader takes a file as the command does, wherever it has a slip" (
  terms: Terms,
  drawn: List<Event>,
  outlook: Outlook,
  start: u8,
) {
  grant = planned_grant_of(terms, drawn.filter(is_possible).first_items(5), outlook)
  written = json.encode(grant)
  expect_read_as(written, grant)
  for at in Int(start) % 16..written.size by 16 {
    file = with_slip(written, at)
    expect_read_as(file, Grant.from_json(file) catch _ { none })
  }
}
