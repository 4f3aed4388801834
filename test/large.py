#!/usr/bin/env python3
"""Runs the built program on the largest instruction file that the layout allows, and checks each
slip against amounts that are worked out here, in exact fractions."""
import csv
import io
import math
import os
import random
import subprocess
import sys
from datetime import date, timedelta
from fractions import Fraction
from pathlib import Path

sys.dont_write_bytecode = True
from cnab240 import clause, p, pair, q, r, write

# At three segments each, these and their batches make 999,997 records, of the 999,999 allowed.
SLIPS = 333_325
TABLES = Path(__file__).resolve().parent.parent / "example" / "tables"
HOLIDAYS = {date(2026, 4, 3), date(2026, 4, 21), date(2026, 5, 1)}
START = date(2026, 3, 20)


def day(offset):
    return START + timedelta(offset)


def last_day_for(deadline):
    while deadline.weekday() >= 5 or deadline in HOLIDAYS:
        deadline += timedelta(1)
    return deadline


def rounded(cents):
    return math.floor(cents + Fraction(1, 2))


def owed(amount, due, discount, discount_until, fine, interest, paid_on):
    """The rates are in hundredths of a percent."""
    total = amount
    if paid_on <= last_day_for(discount_until):
        total -= rounded(Fraction(amount * discount, 10_000))
    if paid_on > last_day_for(due):
        total += rounded(Fraction(amount * fine, 10_000))
        total += rounded(Fraction(amount * interest, 10_000) / 30 * (paid_on - due).days)
    return total


def reais(cents):
    return f"{cents // 100}.{cents % 100:02}"


rng = random.Random(1)
registrations, extensions, answers, payments, expected = [], [], [], [], {}
for number in map(str, range(1, SLIPS + 1)):
    amount = rng.randrange(100, 10 ** rng.randrange(3, 14))
    due, until, paid_on = day(rng.randrange(10, 35)), day(rng.randrange(10)), day(rng.randrange(2, 55))
    discount, fine, interest = rng.randrange(1000), rng.randrange(1000), rng.randrange(1000)
    first = p("01", number, due, amount, clause(2, None, interest), clause(2, until, discount))
    registrations.append([first, q("JOÃO"), r(clause(2, None, fine))])
    answers.append(pair("02", number, due, amount, day(1)))

    fate = rng.choice(["not asked"] * 7 + ["14", "26", "lost"])
    if fate != "not asked":
        new_due, answered_on = due + timedelta(7), day(rng.randrange(2, 40))
        extensions.append([p("06", number, new_due, amount)])
        if fate != "lost":
            answers.append(pair(fate, number, new_due, amount, answered_on))
        if fate == "14" and answered_on <= paid_on:
            due = new_due

    debt = owed(amount, due, discount, until, fine, interest, paid_on)
    status, error = rng.choice([("paid", 0), ("underpaid", -1), ("overpaid", 1)])
    payments.append(pair("06", number, due, amount, paid_on, debt + error))
    expected[number] = (status, reais(debt), "0.01" if error < 0 else "", fate == "lost", "")

write("1.rem", 1, day(0), 1, registrations)
write("2.rem", 1, day(2), 2, extensions)
write("1.ret", 2, day(40), 1, answers)
write("2.ret", 2, day(55), 2, payments)

command = [os.environ["PROGRAM"], "--tables", TABLES, "--csv", "1.rem", "2.rem", "1.ret", "2.ret"]
output = subprocess.run(command, check=True, stdout=subprocess.PIPE).stdout.decode("utf-8-sig")
for row in csv.DictReader(io.StringIO(output)):
    found = (row["status"], row["owed"], row["underpaid"], row["unanswered"] != "", row["review"])
    wanted = expected.pop(row["slip"])
    assert found == wanted, f"slip {row['slip']}: expected {wanted}, but got {found}"
assert not expected, f"{len(expected)} slips are missing"
