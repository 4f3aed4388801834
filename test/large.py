#!/usr/bin/env python3
"""Runs the built program on the largest instruction file that the layout allows, and checks each
slip against amounts that are worked out here, in exact fractions. Then it does so again as of a
later day, by which every other slip's payment has bounced and left an instalment."""
import csv
import io
import os
import random
import subprocess
import sys
from datetime import date, timedelta
from fractions import Fraction
from functools import cache
from pathlib import Path

sys.dont_write_bytecode = True
from cnab240 import clause, p, pair, q, r, write

# At three segments each, these and their batches make 999,997 records, of the 999,999 allowed.
SLIPS = 333_325
TABLES = Path(__file__).resolve().parent.parent / "example" / "tables"
HOLIDAYS = {date(2026, 4, 3), date(2026, 4, 21), date(2026, 5, 1)}
START = date(2026, 3, 20)
AS_OF = date(2026, 5, 29)


def day(offset):
    return START + timedelta(offset)


@cache
def last_day_for(deadline):
    while deadline.weekday() >= 5 or deadline in HOLIDAYS:
        deadline += timedelta(1)
    return deadline


def rounded(cents):
    return (2 * cents.numerator + cents.denominator) // (2 * cents.denominator)


def charges(part, due, fine, interest, paid_on):
    if paid_on <= last_day_for(due):
        return 0
    accrued = Fraction(part * interest * (paid_on - due).days, 10_000 * 30)
    return rounded(Fraction(part * fine, 10_000)) + rounded(accrued)


def owed(amount, due, discount, discount_until, fine, interest, paid_on):
    """The rates are in hundredths of a percent."""
    total = amount
    if paid_on <= last_day_for(discount_until):
        total -= rounded(Fraction(amount * discount, 10_000))
    return total + charges(amount, due, fine, interest, paid_on)


def reais(cents):
    return f"{cents // 100}.{cents % 100:02}"


rng = random.Random(1)
registrations, extensions, answers, payments, expected = [], [], [], [], {}
bounces, balances = [], {}
for number in map(str, range(1, SLIPS + 1)):
    amount = rng.randrange(100, 10 ** rng.randrange(3, 14))
    due, until, paid_on = day(rng.randrange(10, 35)), day(rng.randrange(10)), day(rng.randrange(2, 55))
    discount, fine, interest = rng.randrange(1000), rng.randrange(1000), rng.randrange(1000)
    first = p("01", number, due, amount, clause(2, None, interest), clause(2, until, discount))
    registrations.append([first, q("JOÃO"), r(clause(2, None, fine))])
    answers.append(pair("02", number, due, amount, day(1)))

    fate = rng.choice(["not asked"] * 7 + ["14", "26", "lost"])
    last_due = due + timedelta(7 if fate == "14" else 0)
    if fate != "not asked":
        new_due, answered_on = due + timedelta(7), day(rng.randrange(2, 40))
        extensions.append([p("06", number, new_due, amount)])
        if fate != "lost":
            answers.append(pair(fate, number, new_due, amount, answered_on))
        if fate == "14" and answered_on <= paid_on:
            due = new_due

    debt = owed(amount, due, discount, until, fine, interest, paid_on)
    status, error = rng.choice([("paid", 0), ("underpaid", -1), ("overpaid", 1)])
    payments.append(pair("06", number, due, amount, paid_on, debt + error))
    expected[number] = (status, reais(debt), "0.01" if error < 0 else "", fate == "lost", "")

    # Every slip is late by the as-of day, and its discount is over.
    paid = debt + error
    if int(number) % 2 == 0:
        bounces.append(pair("44", number, due, amount, day(56), paid))
        paid = amount // 3
        bounces.append(pair("06", number, due, amount, paid_on, paid))
    borne = charges(amount, due, fine, interest, paid_on)
    if paid < debt - borne:
        debt = amount + charges(paid, due, fine, interest, paid_on)
        debt += charges(amount - paid, last_due, fine, interest, AS_OF)
    left = max(debt - paid, 0)
    balances[number] = (reais(paid), reais(left), str((AS_OF - last_due).days) if left else "", "")

write("1.rem", 1, day(0), 1, registrations)
write("2.rem", 1, day(2), 2, extensions)
write("1.ret", 2, day(40), 1, answers)
write("2.ret", 2, day(55), 2, payments)
write("3.ret", 2, day(56), 3, bounces)


def check(args, wanted_by_slip, cells_of):
    command = [os.environ["PROGRAM"], "--tables", TABLES, "--csv", *args]
    output = subprocess.run(command, check=True, stdout=subprocess.PIPE).stdout.decode("utf-8-sig")
    for row in csv.DictReader(io.StringIO(output)):
        found, wanted = cells_of(row), wanted_by_slip.pop(row["slip"])
        assert found == wanted, f"slip {row['slip']}: expected {wanted}, but got {found}"
    assert not wanted_by_slip, f"{len(wanted_by_slip)} slips are missing"


files = ["1.rem", "2.rem", "1.ret", "2.ret"]
check(
    files,
    expected,
    lambda row: (
        row["status"], row["owed"], row["underpaid"], row["unanswered"] != "", row["review"]
    ),
)
check(
    ["--as-of", str(AS_OF), *files, "3.ret"],
    balances,
    lambda row: (row["paid"], row["balance"], row["days_late"], row["review"]),
)
