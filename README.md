# Payment slip return reconciler

Reads the CNAB 240 instruction files (*remessas*) that businesses sent to a bank, and the return
files (*retornos*) that answered them. It matches answers to requests, rebuilds each slip's history,
and reports its status, any underpayment and any instruction that was never answered.

## Running it

    stet build
    tmp/main --tables example/tables example/*.rem example/*.ret
    tmp/main --tables example/tables --csv example/*.rem example/*.ret

Name the files in any order, since each one's header says what it is. Nothing is saved between runs,
so include the files that registered the slips. [example/report.txt](example/report.txt) has the
example's whole report. Each slip gets its history, with the file and line of each event, and ends
like this:

    Owed on 2026-03-18: 1000.00 + fine 20.00 + interest 2.67 = 1022.67. Paid: 1000.00.

With `--csv` there's one row for each slip, and problems in the files go to standard error. Its
`amount` and `due` are the latest confirmed, while `owed` is as of the day of payment.

| Exit code | Meaning |
|-|-|
| 0 | The report is written, and the files had no problems. Slips may still be underpaid or need review. |
| 1 | The report is written, and lists problems in the files. The example has a T with no U. |
| 2 | There's no report: the command line or a table is wrong, or a file can't be opened. |
| 3 | The report couldn't be written in full. |

| Status | Meaning |
|-|-|
| open | Registered, and neither paid nor cancelled |
| paid, underpaid, overpaid | Its payments, compared with what was owed |
| cancelled, paid after cancellation | Written off, on request or by the bank |
| awaiting registration, registration rejected | No return has confirmed its registration |
| unknown terms | The files mention it, but have no request to register it |
| paid on unknown terms | Paid with no confirmed registration, so what was owed isn't known |

A slip whose status may be wrong is marked for review, with the reason.

## The tables

The folder has four CSV files, in UTF-8 or Latin-1, separated by commas or semicolons. Those in
example/tables are a sample, so replace them with the bank's own.

| File | Columns |
|-|-|
| instructions.csv | `code`, `description`, and an `action`: register, change_due_date, grant_discount, cancel_discount, grant_rebate, cancel_rebate, cancel, or other for one that changes no terms |
| outcomes.csv | `code`, `description`, an `effect` (confirmation, rejection, write_off, payment or notice), the instruction codes that it `answers`, with spaces between them, and its `reason_group` |
| reasons.csv | `group`, `code`, `description` |
| holidays.csv | `date`, as 2026-04-21 |

[NOTES.md](NOTES.md) has the finer rules, and the questions that are open.

## What's proved

- A change counts only if an answer confirmed its request, and only from that answer's day. Every
  such change counts. The one exception is a write-off, which needs no request. What each kind of
  change does to the terms, and their order, are only tested.
- An answer is matched only to a request that had been sent by then, with a code that it can answer,
  and to at most one. A request is left unanswered only if no unused answer fits it. That the
  right answers do fit, and the choice among several requests, are only tested.
- An answer is read only from a T and a U with the same batch and code, and consecutive sequence
  numbers. A registration is read only from a P and a Q that are joined in the same way. That good
  pairs are accepted is only tested.
- The discount, the fine and the interest are each exact to the nearest cent, and can't overflow.
  What's owed is never negative, and never above the slip's amount for someone who pays on time.
  Which days are business days is only tested.
- What was owed is worked out under the terms of the first payment's day. The status is underpaid
  exactly when the payments add up to less than that, and paid exactly when they equal it.

## What's only tested

- Reading fields and tables, counting a repeated file or answer once, that the order of the files
  doesn't matter, the marks for review, passing each stage's results to the next, and all that the
  two reports print.
- Generated histories are compared with a model of a bank that confirms, rejects and loses requests.
- test/large.py checks 333,325 slips, the most that fit in one instruction file with their fines,
  against amounts worked out in Python. The program takes about 5 s and 800 MB for those 2.5 million
  lines. Time grows with the square of one slip's requests, so 20,000 for a single slip take 8 s.
- No file from a real bank was at hand. Every sample was written for this project.
