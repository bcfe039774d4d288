#!/usr/bin/env python3
"""Forecasts a large grant with $PROGRAM, records that forecast, and checks that it settles the same.

Arguments set the number of plans, each of which has an expense, and the number of lines.
"""
import json
import os
import random
import subprocess
import sys
from datetime import date, timedelta
from decimal import Decimal

count = int(sys.argv[1]) if len(sys.argv) > 1 else 100_000
lines = [f"line{n}" for n in range(int(sys.argv[2]) if len(sys.argv) > 2 else 200)]
rng = random.Random(1)
plans, expenses = [], []


def day(number):
    return str(date(2026, 1, 1) + timedelta(days=number))


def run(command, *options):
    arguments = [os.environ["PROGRAM"], command, "grant.json", *options]
    return subprocess.run(arguments, check=True, capture_output=True).stdout


def answer(command):
    with open("grant.json", "w") as file:
        json.dump(grant, file)
    return json.loads(run(command, "--json"), parse_float=Decimal)


# A little of each plan has been paid, mostly with advances.
for n in range(count):
    line, currency = rng.choice(lines), rng.choice(["EUR", "USD", "KES", "UGX"])
    amount = f"{currency} {rng.randrange(1, 400)}"
    plans.append({"id": f"p{n}", "date": day(rng.randrange(700)), "line": line, "amount": amount})
    expenses.append({"id": f"e{n}", "date": day(9), "line": line, "amount": f"{currency} 9", "plan": f"p{n}"})

# Only the last plan flags this line, so the limits are tested after every one.
plans.append({"id": "last", "date": day(700), "line": "late", "amount": "EUR 1"})
approved = [{"id": line, "amount": 90 * count // len(lines)} for line in lines]
grant = {
    "name": "Large",
    "budgets": [{
        "approved": day(0),
        "rates": {"USD": 1.1, "KES": 140, "UGX": 4000},
        "lines": approved + [{"id": "late", "amount": 0}],
    }],
    "limits": {"into_line": {"percent": 5}},
    "conversions": [{"id": "c1", "date": day(1), "sold": "EUR 1000", "bought": "USD 1070"}],
    "expenses": expenses,
    "plans": plans,
    "quotes": [{"sold": "USD 1", "bought": "KES 130"}],
}

ahead = answer("forecast")
assert [made["rate"] for made in ahead["conversions"]] == ["quote", "budgeted", {"conversion": "c1"}]
assert ahead["lines"][-1]["ask"] == {"before": {"plan": "last", "date": day(700)}}
assert len(ahead["plans"]) == 1 + sum(int(plan["amount"][4:]) > 9 for plan in plans)
assert b"before last, due" in run("forecast")

for n, made in enumerate(ahead["conversions"]):
    grant["conversions"].append({"id": f"new{n}", "date": day(10), "sold": made["sold"], "bought": made["bought"]})
for plan in ahead["plans"]:
    paid = {"id": f"pay {plan['id']}", "date": day(10), "line": plan["line"], "amount": plan["open"]}
    expenses.append({**paid, "plan": plan["id"]})

settled = answer("settle")
assert settled["consent"] == {**ahead["consent"], "is_provisional": False}
assert settled["funds"]["held_in_euros"] == ahead["euros_left"]
assert all(account["balance"].split()[1] in ("0", "0.00") for account in settled["accounts"][1:])
for plan in ahead["plans"]:
    assert settled["payments"][f"pay {plan['id']}"]["cost"] == plan["cost"], plan
for line, expected in zip(settled["lines"], ahead["lines"], strict=True):
    assert line["spending"]["cost"] == expected["cost_so_far"] + expected["planned_cost"], line
