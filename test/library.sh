#!/bin/sh
# Adds the library to another project, which builds a grant by hand, settles it and forecasts it.
set -eu

library=$(cd "$(dirname "$0")/.." && pwd)
scratch=$(mktemp -d)
trap 'rm -rf "$scratch"' EXIT

stet new "$scratch/caller" tool empty
cd "$scratch/caller"
stet add "$library" local/grantfx

cat > src/main.stet <<'END'
import local/grantfx { Budget, Expense, Grant, Limit, Limits, Line, Money, Plan }
import time { Date }

fn main() {
  date = Date.of(2026, 1, 1) else panic("that's a date")
  grant = Grant {
    name: "Small",
    budgets: [Budget { approved: date, lines: [Line { id: "travel", amount: 100 }] }],
    limits: Limits { into_line: Limit { percent: 10 } },
    expenses: [Expense { id: "e1", date, line: "travel", amount: Money.of_euros(111) }],
    plans: [Plan { id: "p1", date, line: "travel", amount: Money.of_euros(9) }],
  }

  verdict = grantfx.settle(grant).consent.verdicts[0]
  Console.print("{verdict.line} {verdict.overrun} {verdict.needs_consent()}")
  ahead = grantfx.forecast(grant)
  Console.print("{ahead.euros_left} {ahead.lines[0].ask == grantfx.Ask.now} {ahead.is_provisional}")
}
END

[ "$(stet run)" = "travel 11.00 true
-120.00 true true" ]
