"""Writes CNAB 240 files for the scripts in this folder. Amounts are in cents."""
from functools import cache

ACCOUNT = "012340000000056789  "


def record(*fields):
    """Each field is its first column, counted from 1, and its text."""
    line = " " * 240
    for column, text in fields:
        line = line[: column - 1] + text + line[column - 1 + len(text) :]
    return line


@cache
def date(day):
    return day.strftime("%d%m%Y") if day else "0" * 8


def clause(code=0, day=None, value=0):
    return f"{code}{date(day)}{value:015}"


def p(code, number, due, amount, interest=clause(3), discount=clause(), rebate=0):
    return record(
        (14, f"P {code}{ACCOUNT}{number}"),
        (78, f"{date(due)}{amount:015}"),
        (118, f"{interest}{discount}{0:015}{rebate:015}"),
        (228, "09"),
    )


def q(payer):
    return record((14, "Q 01"), (34, payer))


def r(fine):
    return record((14, f"R 01{clause()}{clause()}{fine}"))


def pair(code, number, due, amount, day, paid=0, reasons=""):
    t = record((14, f"T {code}{ACCOUNT}{number}"), (74, f"{date(due)}{amount:015}"), (214, reasons))
    u = record((14, f"U {code}{0:060}{paid:015}{paid:015}{0:030}{date(day)}"))
    return [t, u]


def write(path, kind, day, sequence, groups):
    """`kind` is 1 for instructions and 2 for returns. A group is segments that share a batch."""
    batches = [[]]
    for group in groups:
        if len(batches[-1]) + len(group) > 99_999:
            batches.append([])
        batches[-1] += group
    lines = [record((1, "00100000"), (143, f"{kind}{date(day)}120000{sequence:06}"))]
    for batch, segments in enumerate(batches, 1):
        lines.append(record((1, f"001{batch:04}1{'RT'[kind - 1]}01")))
        lines += [f"001{batch:04}3{n:05}{line[13:]}" for n, line in enumerate(segments, 1)]
        lines.append(record((1, f"001{batch:04}5"), (18, f"{len(segments) + 2:06}")))
    lines.append(record((1, "00199999"), (18, f"{len(batches):06}{len(lines) + 1:06}")))
    with open(path, "w", encoding="latin-1", newline="\r\n") as file:
        file.writelines(line + "\n" for line in lines)
