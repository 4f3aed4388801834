#!/usr/bin/env python3
"""Runs the built program on the largest instruction file that the layout allows, and then on the
same file without its trailing blanks, in UTF-8. The reports have to be the same."""
import os
import subprocess
import sys
from datetime import date
from pathlib import Path

sys.dont_write_bytecode = True
from cnab240 import clause, p, q, r, write

SLIPS = 333_325
TABLES = Path(__file__).resolve().parent.parent / "example" / "tables"
DAY = date(2026, 3, 20)


def report():
    command = [os.environ["PROGRAM"], "--tables", TABLES, "1.rem"]
    return subprocess.run(command, check=True, stdout=subprocess.PIPE).stdout


rest = [q("JOÃO"), r(clause(2, None, 200))]
write("1.rem", 1, DAY, 1, ([p("01", n, DAY, n), *rest] for n in range(1, SLIPS + 1)))
expected = report()
assert expected.count(" JOÃO: awaiting registration".encode()) == SLIPS

with open("1.rem", encoding="latin-1") as whole, open("trimmed", "w", encoding="utf-8") as trimmed:
    trimmed.writelines(line.rstrip(" \n") + "\n" for line in whole)
os.replace("trimmed", "1.rem")
assert report() == expected
