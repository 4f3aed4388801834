#!/usr/bin/env python3
"""Runs the built program on one slip with thousands of requests or payments. That takes a second or
so if time grows with their square, and minutes if it grows with their cube."""
import os
import subprocess
import sys
from datetime import date, timedelta
from itertools import cycle, product
from pathlib import Path

sys.dont_write_bytecode = True
from cnab240 import p, pair, q, write

REQUESTS = 6_000
TABLES = Path(__file__).resolve().parent.parent / "example" / "tables"
START = date(2026, 3, 20)


def check(name, requests, answers):
    """Each answer has to settle one of the requests."""
    print(name, flush=True)
    write("a.rem", 1, START, 1, requests)
    write("a.ret", 2, START, 1, answers)
    command = [os.environ["PROGRAM"], "--tables", TABLES, "a.rem", "a.ret"]
    output = subprocess.run(command, check=True, stdout=subprocess.PIPE, timeout=30).stdout
    assert f"Unanswered instructions: {len(requests) - len(answers)}\n" in output.decode()


REBATES = {"equal requests": lambda n: 5, "different requests": lambda n: n + 1}
CODES = {"confirmed": ["12"], "rejected": ["26"], "confirmed and rejected by turns": ["12", "26"]}
DAYS = {"on one day": lambda n: START, "one on each day": lambda n: START + timedelta(n)}
ANSWERED = {"half": REQUESTS // 2, "all": REQUESTS}

for rebates, answered, codes, days in product(REBATES, ANSWERED, CODES, DAYS):
    outcomes = cycle(CODES[codes])
    check(
        f"{rebates}, {answered} {codes}, {days}",
        [[p("04", "7", START, 100, rebate=REBATES[rebates](n))] for n in range(REQUESTS)],
        [pair(next(outcomes), "7", START, 100, DAYS[days](n)) for n in range(ANSWERED[answered])],
    )

check(
    "requests to cancel, with a rejection and a write-off on each day",
    [[p("02", "7", START, 100)]] * REQUESTS,
    [pair(["26", "09"][n % 2], "7", START, 100, START + timedelta(n // 2)) for n in range(REQUESTS)],
)

# Each day has two payments of 1.00, and one of them bounces, so its write-off cancels nothing. The
# slip never falls due.
print("instalments, write-offs and reversals", flush=True)
due, amount = date(2099, 1, 1), 1_000_000
write("a.rem", 1, START, 1, [[p("01", "7", due, amount), q("ANA")]])
paying = [
    pair(code, "7", due, amount, START + timedelta(n), 100)
    for n in range(REQUESTS)
    for code in ["06", "06", "09", "44"]
]
write("a.ret", 2, START, 1, [pair("02", "7", due, amount, START)] + paying)
command = [os.environ["PROGRAM"], "--tables", TABLES, "--as-of", "2098-01-01", "a.rem", "a.ret"]
output = subprocess.run(command, check=True, stdout=subprocess.PIPE, timeout=30).stdout.decode()
assert "Balance on 2098-01-01: 10000.00 - paid 6000.00 = 4000.00.\n" in output
