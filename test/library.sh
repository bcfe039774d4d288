#!/bin/sh
# Adds the library to another project, which builds a grant by hand, settles it and forecasts it.
# It also writes that grant as JSON, and reads it back inside a type of its own.
set -eu

library=$(cd "$(dirname "$0")/.." && pwd)
scratch=$(mktemp -d)
trap 'rm -rf "$scratch"' EXIT

stet new "$scratch/caller" tool empty
cd "$scratch/caller"
stet add "$library" local/grantfx

cat > src/main.stet <<'END'
import json { Json }
import local/grantfx { Budget, Consent, Expense, Grant, Limit, Limits, Line, Money, Plan }
import time { Date }

data Saved is Json { grant: Grant }

fn main() {
  date = Date.of(2026, 1, 1) else panic("that's a date")
  grant = Grant {
    name: "Small",
    budgets: [Budget { approved: date, lines: [Line { id: "travel", amount: 100 }] }],
    limits: Limits { into_line: Limit { percent: 10 } },
    expenses: [Expense { id: "e1", date, line: "travel", amount: Money.of_euros(111) }],
    plans: [Plan { id: "p1", date, line: "travel", amount: Money.of_euros(9) }],
  }

  verdict = grantfx.settle(grant).consent.verdicts[0]
  Console.print("{verdict.line} {verdict.overrun} {verdict.needs_consent()}")
  ahead = grantfx.forecast(grant)
  Console.print("{ahead.euros_left} {ahead.lines[0].ask == grantfx.Ask.now} {ahead.is_provisional}")

  var agreed = copy grant
  agreed.budgets[0].lines.push(Line { id: "kit", amount: 50 })
  later = Date.of(2026, 2, 1) else panic("that's a date")
  agreed.consents.push(Consent { id: "k1", date: later, from: "kit", to: "travel", amount: 20 })
  transfer = grantfx.settle(agreed).consent.transfers[0]
  Console.print("{transfer.amount} {transfer.consent == "k1"} {transfer.needs_consent}")

  written = json.encode(Saved { grant })
  is_same = json.decode<Saved>(written).grant == Grant.from_json(json.encode(grant))
  is_refused = json.try_decode<Saved>(written.replace("into_line", "in_line")) is none
  Console.print("{is_same} {is_refused}")
}
END

[ "$(stet run)" = "travel 11.00 true
-120.00 true true
11.00 true false
true true" ]
