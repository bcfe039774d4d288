#!/usr/bin/env python3
"""Runs each command of $PROGRAM on a large grant, and checks the totals by exact fractions.

An argument sets the number of expenses.
"""
import json
import os
import random
import subprocess
import sys
from collections import deque
from datetime import date, timedelta
from fractions import Fraction

count = int(sys.argv[1]) if len(sys.argv) > 1 else 100_000
rounds = count // 100
lines = [f"line{n}" for n in range(200)]
rng = random.Random(1)
installments, conversions, expenses, exact_costs = [], [], [], {}
purse = deque()  # Each lot of shillings, as [how many are left, what one cost in euros].


def day(number):
    return str(date(2026, 1, 1) + timedelta(days=number))


# Each day's installment is changed through dollars, and most of the shillings are spent.
for n in range(rounds):
    dollars, shillings = rng.randrange(10_000, 12_000), rng.randrange(35_000_000, 45_000_000)
    installments.append({"id": f"i{n}", "date": day(n), "amount": 10_000})
    conversions += [
        {"id": f"d{n}", "date": day(n), "sold": "EUR 10000", "bought": f"USD {dollars}"},
        {"id": f"s{n}", "date": day(n), "sold": f"USD {dollars}", "bought": f"UGX {shillings}"},
    ]
    purse.append([shillings, Fraction(10_000, shillings)])
    for _ in range(100):
        name, due = f"e{len(expenses)}", rng.randrange(1, 350_000)
        expenses.append({"id": name, "date": day(n), "line": rng.choice(lines), "amount": f"UGX {due}"})
        exact_costs[name] = 0
        while due:
            taken = min(due, purse[0][0])
            exact_costs[name] += taken * purse[0][1]
            due -= taken
            purse[0][0] -= taken
            if not purse[0][0]:
                purse.popleft()

# A long chain, which mustn't overflow the stack.
conversions.append({"id": "chain0", "date": day(rounds), "sold": "EUR 7", "bought": "KES 1000"})
links = count // 10
for n in range(1, links + 1):
    sold, bought = ("KES 1000", "TZS 9") if n % 2 else ("TZS 9", "KES 1000")
    conversions.append({"id": f"chain{n}", "date": day(rounds), "sold": sold, "bought": bought})

# Many advances that their own proceeds repay. Each borrows the rate of the purchase before it.
for n in range(links):
    date_of = {"date": day(rounds)}
    conversions += [
        {"id": f"buy{n}", **date_of, "sold": f"EUR {1 + n % 9}", "bought": "GBP 1"},
        {"id": f"out{n}", **date_of, "sold": "GBP 3", "bought": "RWF 5000"},
        {"id": f"back{n}", **date_of, "sold": "RWF 5000", "bought": "GBP 2"},
    ]

with open("grant.json", "w") as file:
    json.dump({
        "name": "Large",
        "budgets": [{
            "approved": day(0),
            "rates": {"UGX": 4000},
            "lines": [{"id": line, "amount": rounds * 22} for line in lines],
        }, {
            # A draft admits the currencies that money only passes through.
            "rates": {"KES": 140, "TZS": 2800, "GBP": 0.85, "RWF": 1500},
            "lines": [],
        }],
        "limits": {"into_line": {"percent": 5}},
        "installments": installments,
        "conversions": conversions,
        "expenses": expenses,
        "reports": [{"id": f"r{n}", "through": day(n)} for n in range(0, rounds, 30)],
    }, file)


def run(*arguments):
    return subprocess.run([os.environ["PROGRAM"], *arguments], check=True, capture_output=True).stdout


settled = json.loads(run("settle", "grant.json", "--json"), parse_float=Fraction)
assert len(settled["expenses"]) == len(expenses)
for expense in settled["expenses"]:
    # Each of an expense's one or two draws is within a cent of exact.
    draws = len(settled["payments"][expense["id"]]["sources"])
    assert abs(expense["cost"] - exact_costs[expense["id"]]) <= Fraction(draws, 100), expense
    assert not expense["is_provisional"], expense

for n in range(links):
    payment = settled["payments"][f"out{n}"]
    assert payment["cost"] == 3 * (1 + n % 9) and not payment["is_provisional"], payment
    assert payment["sources"][1]["rate"] == {"conversion": f"buy{n}"}, payment

funds = settled["funds"]
lost = sum(1 + n % 9 for n in range(links))
assert settled["converted_back"]["to_absorb"] == lost and not funds["is_provisional"]
assert funds["installments"] - lost == funds["spent"] + funds["held_abroad"] + funds["held_in_euros"]
assert b"Where the euros are" in run("settle", "grant.json")
assert run("expenses", "grant.json").count(b"\n") == len(expenses) + 2
assert run("trace", "grant.json", f"chain{links}").count(b"## ") == links + 1
