#!/usr/bin/env python3
"""Settles and forecasts a grant that has many consents with $PROGRAM, and works them out again.

Arguments set the number of consents and the number of plans.
"""
import json
import os
import random
import subprocess
import sys
from datetime import date, timedelta

count = int(sys.argv[1]) if len(sys.argv) > 1 else 100_000
plans = int(sys.argv[2]) if len(sys.argv) > 2 else 100
lines = [f"line{n}" for n in range(200)]
rng = random.Random(1)


def day(number):
    return str(date(2026, 1, 1) + timedelta(days=number))


def run(command, *options):
    arguments = [os.environ["PROGRAM"], command, "grant.json", *options]
    return subprocess.run(arguments, check=True, capture_output=True).stdout


# Some lines run out of room, some are wholly covered, and some consents are older than the budget.
approved = count // 20
spent = {line: rng.randrange(approved // 2, approved * 3 // 2) for line in lines}
consents = []
for n in range(count):
    giver, receiver = rng.sample(lines, 2)
    dated = {"id": f"k{n}", "date": day(rng.randrange(300))}
    consents.append({**dated, "from": giver, "to": receiver, "amount": rng.randrange(1, 20)})

with open("grant.json", "w") as file:
    json.dump({
        "name": "Large",
        "budgets": [{
            "approved": day(9),
            "lines": [{"id": line, "amount": approved} for line in lines] + [{"id": "late", "amount": plans - 1}],
        }],
        "limits": {"into_line": {"amount": 0}},
        "expenses": [{"id": line, "date": day(20), "line": line, "amount": f"EUR {spent[line]}"} for line in lines],
        # Only the last plan flags this line, so the consents are taken again after every one.
        "plans": [{"id": f"p{n}", "date": day(30), "line": "late", "amount": "EUR 1"} for n in range(plans)],
        "consents": consents,
    }, file)

room, agreed = {line: approved - spent[line] for line in lines}, []
for consent in sorted(consents, key=lambda consent: consent["date"]):
    giver, receiver = consent["from"], consent["to"]
    amount = min(consent["amount"], room[giver], -room[receiver])
    if consent["date"] > day(9) and amount > 0:
        room[giver] -= amount
        room[receiver] += amount
        agreed.append({"from": giver, "to": receiver, "amount": amount, "needs_consent": False, "consent": consent["id"]})

for command in ["settle", "forecast"]:
    answer = json.loads(run(command, "--json"))
    transfers, verdicts = answer["consent"]["transfers"], answer["consent"]["verdicts"]
    assert transfers[:len(agreed)] == agreed
    assert not any("consent" in transfer for transfer in transfers[len(agreed):])
    assert [bool(verdict["reasons"]) for verdict in verdicts[:-1]] == [room[line] < 0 for line in lines]
    printed = run(command)
    assert printed.count(b"given by k") == len(agreed) > 0
    assert printed.count(b"\nk") == count
    assert printed.count(b" replaced\n") == sum(consent["date"] <= day(9) for consent in consents)

assert answer["lines"][-1]["ask"] == {"before": {"plan": f"p{plans - 1}", "date": day(30)}}
