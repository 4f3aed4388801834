# Payment slip return reconciler

This command tells a Brazilian bank's collections team what became of each payment slip (*boleto*),
and what its payer really owed.

Businesses send the bank instruction files (*remessas*) that register slips, extend due dates, grant
discounts or cancel slips. Days later, the bank answers with return files (*retornos*), which
confirm or reject those requests and report payments. Both are in the fixed-width format CNAB 240.
The command matches the answers to the requests, and rebuilds each slip's history. It reports the
slip's status, any underpayment and any instruction that was never answered.

## Running it

Build the program, and give it a folder of [code tables](#the-tables) and the files:

    stet build
    cd example
    ../tmp/main --tables tables *.rem *.ret

That prints [example/report.txt](example/report.txt). Each slip has a paragraph like this one, which
gives the file and the line of each event:

    001/1234/56789/102 JOÃO SOUZA: underpaid by 22.67, 1 instruction unanswered
      2026-03-02 sent 0302.rem:6 01 Entrada de título (1000.00 due 2026-03-10; fine 2.00%; interest 1.00% a month), confirmed by 0303.ret:5
      2026-03-03 bank 0303.ret:5 02 Entrada confirmada
      2026-03-05 sent 0305.rem:4 06 Alteração de vencimento (due 2026-03-20), unanswered
      2026-03-18 bank 0319.ret:8 06 Liquidação (paid 1000.00; 03 No guichê de caixa)
      Owed on 2026-03-18: 1000.00 + fine 20.00 + interest 2.67 = 1022.67. Paid: 1000.00.

This payer paid by the new due date, but the bank never confirmed it, so the charges are owed. The
command exits with 1, because the example has one damaged answer, which is listed after the slips.

Name the files in any order, since each one's header says what it is. Nothing is saved between runs,
so include the files that registered the slips.

For a spreadsheet, add `--csv`:

    ../tmp/main --tables tables --csv *.rem *.ret

There's then one row for each slip, and problems in the files go to standard error. A row's `amount`
and `due` are the latest confirmed, while `paid_on` is the day judged, and `owed` is as of that day.

To see what's still to be paid at the end of a day, past or future, add `--as-of`:

    ../tmp/main --tables tables --as-of 2026-06-10 *.rem *.ret

Instructions and answers dated later are left out, and so is a slip that has nothing else, but every
problem in the files is still listed. The CSV gains `balance` and `days_late`. The text report gains
totals by lateness, and a line for each balance above zero, such as this one for the slip above:

    Balance on 2026-06-10: 1000.00 + fine 20.00 + interest 2.67 - paid 1000.00 = 22.67, 92 days late.

| Exit code | Meaning |
|-|-|
| 0 | The report is written, and the files had no problems. Slips may still be underpaid or need review. |
| 1 | The report is written, and lists problems in the files. The example has a T with no U. |
| 2 | There's no report: the command line or a table is wrong, or a file can't be opened. |
| 3 | The report couldn't be written in full. |

## Reading the report

Each slip has one status.

| Status | Meaning |
|-|-|
| open | Registered, and not paid, lapsed or cancelled |
| lapsed | Written off for its age, with no registration confirmed on a later day, and neither paid nor cancelled. The debt stands, so a payment is judged by the terms as usual |
| paid, underpaid, overpaid | Its payments, compared with what was owed on the day judged |
| cancelled, paid after cancellation | Written off, on request or by the bank, and not for a lapse or a payment that bounced |
| awaiting registration, registration rejected | No return has confirmed its registration |
| unknown terms | The files mention it, but have no request to register it |
| paid on unknown terms | Paid with no confirmed registration, so what was owed isn't known |

A slip is also marked for review if its own records leave its status in doubt. The text report words
each mark on a line that begins with `Review:`, and the CSV names them under `review`, in this order.

| Mark | Meaning |
|-|-|
| `records_set_aside` | An instruction or an answer that names the slip couldn't be used, or wasn't read. A skipped copy of a file doesn't count. |
| `unmatched_answer` | A confirmation or a rejection fits no instruction, so it changed nothing. |
| `guessed_match` | An answer fits several instructions, and a bank that works in order could have meant another, with a different result. |
| `repeated_answer` | The same answer came in more than one file, and the repeat wasn't counted. |
| `similar_payments` | Payments of the same day and amount were counted from different files, so one may be a repeat with other details. |
| `registered_again` | More than one registration was confirmed. |
| `holidays_unknown` | A shortfall, an excess or a balance rests on a year for which the tables list no holidays. |
| `terms_differ` | The bank's record of a payment gives another due date or amount than was in force on its day. |
| `reversal_in_doubt` | A reversal fits no payment, or fits payments of different days. |
| `write_off_in_doubt` | A write-off that isn't a lapse gives a reason that the tables lack, or came unasked during a bounce. |

Lines that are lost, or too damaged to name their slip, can affect it without marking it. So look at
the problems first if the exit code is 1.

## How it works out what's owed

- **Records.** Each line of a file is a record, and those about a slip are segments, named by a
  letter. An instruction is a P, which a registration has to follow with a Q, and an R may add a fine
  or discounts. An answer is a T and its U.
- **Instalments.** Each payment bears its share of its own day's fine and interest, until the
  payments cover the amount less the rebate and that day's discount. That fixes the debt for good,
  and later payments count towards it. The slip is judged on that day, or else on its last day of
  payment.
- **Balances.** A balance is the fixed debt, or else what's owed on the as-of day, less the payments.
  If it's above zero, it's late once the due date has passed.
- **Reversals.** A reversal, such as a bounced cheque, undoes the latest payment of its amount from
  an earlier day, or else from its own. That payment then doesn't count. The days from the payment to
  the reversal, both included, are a *bounce*.
- **Write-offs.** A write-off cancels a slip until it's registered again, even if nobody asked for it.
  But a lapse, which is a write-off for the slip's age, cancels nothing, and nor does an unasked
  write-off during a bounce.
- **Trimmed files.** A file is trimmed if none of its records ends in a blank, as when a transfer
  program has stripped them. It's read as if it had its blanks, with no problem or mark, and it's a
  copy of its original. A short record in any other file is damaged, and so is a long one in any file.

[NOTES.md](NOTES.md) has the finer rules.

## The tables

The folder has four CSV files, in UTF-8 or Latin-1, separated by commas or semicolons. Those in
example/tables are a sample, so replace them with the bank's own.

| File | Columns |
|-|-|
| instructions.csv | `code`, `description`, and an `action`: register, change_due_date, grant_discount, cancel_discount, grant_rebate, cancel_rebate, cancel, or other for one that changes no terms |
| outcomes.csv | `code`, `description`, an `effect` (confirmation, rejection, write_off, payment, reversal or notice), the instruction codes that it `answers`, with spaces between them, and its `reason_group` |
| reasons.csv | `group`, `code`, `description`, and optionally a `meaning`, which is empty or `lapse`. A write-off with a lapse among its reasons answers no request and cancels nothing. Without the column, nothing lapses, and the table is refused if it has any heading but the first three, even an empty one |
| holidays.csv | `date`, as 2026-04-21 |

## What's proved

The compiler proves these statements for every input. The proofs begin with a line's columns, and end
before anything is printed. The next section says what they leave to tests.

- **No line goes missing.** Every line that isn't blank is a header or a trailer, is covered by a
  problem, or is part of an instruction or an answer. Each of those reaches its slip's history,
  unless it's dated after the as-of day. A P or a T that isn't used marks its slip, if that's in the
  report, unless it's in a copy.
- **A segment that's missing its partner is never applied,** and nor is a line that wasn't read. Once
  its segments are joined, a well-formed instruction or answer is always read, if its code is in the
  tables and its terms are supported. Its slip, code, dates and amounts come from their columns. No
  damage makes the readers panic.
- **What's sent again unchanged isn't counted again.** An answer counts as many times as the one file
  that has it most often. So does an instruction, among files with the same header.
- **An answer settles at most one request, and only one that it fits.** A lapse settles none. A
  request with no answer is listed as unanswered, and that happens only if no unused answer fits it.
- **Only confirmed changes count.** There are no terms until a registration is confirmed. After that,
  each term comes from the last confirmed request that set it.
- **A slip is cancelled only by a confirmed request or an unasked write-off,** and that write-off is
  neither a lapse nor from a bounce. The cancellation stands until the slip is registered again.
- **A payment that's been undone never counts,** and one reversal undoes at most one payment, chosen
  as described above.
- **Amounts are exact.** The discount, and each share of the fine and the interest, are exact to the
  nearest cent, under the terms of their own day. What's owed is never negative, and never above the
  slip's amount for someone whose every payment is on time. Adding up the shares is checked for
  overflow on every call.
- **The status follows from the history.** A slip is underpaid, paid or overpaid exactly when its
  payments add up to less than, the same as or more than was owed on the day judged. The rules for
  open, lapsed, cancelled, paid after cancellation and paid on unknown terms are proved too.
- **Six marks are given exactly when their rules say.** They are `unmatched_answer`,
  `repeated_answer`, `holidays_unknown`, `terms_differ`, `reversal_in_doubt` and `write_off_in_doubt`.
  A slip with similar payments always has some mark.
- **A slip's history has nothing dated after the as-of day,** and loses nothing else to it. Its
  balance and its days late follow from that history, and a balance is never negative.
- **Paying a balance leaves the slip paid,** if the balance is above zero and that day's payments grow
  by exactly as much.

## What's only tested

- Turning a line into columns is tested, which includes choosing its encoding, telling that its file
  is trimmed and leaving a cut last record damaged. It's proved only that padding adds nothing but
  blanks, and that a line with no accents keeps its bytes. So it isn't proved that a good file gives
  the same report trimmed or not.
- Reading the tables and the options is tested, and so is all that the two reports print. It's proved
  only that the tables can't let a payment, a reversal or a notice answer an instruction.
- Accepting a good header, stopping at the trailer, checking the trailers' counts and naming the right
  fault are tested. So are joining neighboring segments, noticing that an R may have been lost, and
  keeping an answer after damage to a later letter.
- Reading the payer's name, the reasons and the header's time and sequence number is tested.
- Recognizing a copy of a file is tested, as is which file's instruction is counted. So is that
  neither the order of the files nor a cut-short copy changes a slip.
- The choice among several requests that fit an answer is tested, as are the exact rules for the other
  four marks, and the order of the payments within a day.
- Telling apart "awaiting registration", "registration rejected" and "unknown terms" is tested, and so
  is that one more payment in a return adds to its day's payments.

The tests compare generated histories with plain models of the bank, the matching, the balances and
the reports. They lose lines from small files in every way, cut a trimmed one at every byte, and
mistype the tables a character at a time. test/large.py checks 333,325 slips, the most that fit in
one instruction file with their fines, against amounts worked out in Python. The program takes about
5 s and 850 MB for those 3 million lines. No file from a real bank was at hand, so every sample was
written for this project.

To run the proofs and the tests, use `stet prove --thorough` and `stet test --thorough --scripts`.

## Limits

- **The layout is FEBRABAN's CNAB 240 for collections.** A bank's own variant may move fields.
  Neither the manual nor a real file was at hand, so check the columns against the bank's.
- **A trimmed file's lengths show no damage.** If a record in the middle of one has lost more than
  blanks, its last fields are read as empty, with no mark unless one is needed. The file's last
  record may have been cut short, so it's still damaged if it ends before the end of a slip's number,
  an R's fine or the trailer's count. A trimmed file that's cut just after a blank no longer looks
  trimmed, so it's set aside whole, with a message about line 1.
- **UTF-8 records can be misread.** One that was filled to 240 bytes is read by bytes, but once it's
  trimmed, the fields after an accented letter are misread. An untrimmed one that has lost as many
  blanks as it has extra bytes is misread too. A damaged one's length is given in bytes. A copy that
  was converted from Windows-1252 may not be recognized.
- **Some bytes fit both encodings.** Such a record or table is read as Latin-1 if its only accented
  letters would then be Ç, É, Ê, Í, Ó, Ô, Õ, Ú or Ü, as in `ZÉ´S`, and otherwise as UTF-8. That
  reads every Portuguese accent in UTF-8, but it's wrong in two cases. One is Latin-1 with another
  accented letter, where every accent in the record is followed by a sign such as `´` or a no-break
  space: `IRMÃ` and a no-break space are read as `IRMà`. The other is UTF-8 with nothing beyond ASCII
  but rare characters such as `ɴ` or `ʼ`. If such a record is trimmed, its later fields are misread,
  so a lapse can pass for a cancellation, or a copy for a new file. In any record, a character that
  Latin-1 lacks, such as `’`, may be printed as `?`.
- **A wrong letter can hide an instruction.** A P alone whose letter has become Q, R, S or Y vanishes
  if the P before it has the same code. An S or a Y is ignored only in its place, and with its
  instruction's or answer's code. Either may end an instruction, and a Y may follow a U.
- **Dates and numbers are taken as they're written.** An answer may be dated after its own file.
  `0001` and `1` are different slips. A number that's used again keeps the old payment.
- **The bank is taken to work in order,** since a return doesn't name the request that it answers.
  If it confirms two rebates or discounts in the opposite order, on different days and without
  repeating their amounts, the wrong one is applied, with no mark.
- **A write-off confirms a request to cancel that's left open,** however much later it comes, unless
  it's a lapse. The bank may not have meant it so: it may have lost or rejected the request, and then
  written the slip off unasked. The request is no longer listed as unanswered, and a `guessed_match`
  mark that was there because the request was open goes too.
- **A payment has no id.** If the bank sends one again with another day or amount, it counts twice,
  with no mark. A real second payment that's in another file, and the same in every detail, counts
  once, and the slip is marked.
- **A reversal doesn't name its payment.** If it fits payments of different days, it may undo the
  wrong one, and if it fits none, as when it's for a part of one, it undoes nothing. Either way the
  slip is marked. Like a payment, a reversal that's sent again with other details counts twice.
- **Only confirmed instructions set the terms.** A rebate that shows only in a payment's U is ignored.
  A payment before the registration is confirmed loses its discount. No action changes a slip's
  amount, short of registering it again.
- **Some amounts may surprise you.** A slip that's rebated in full still runs up fixed charges. An
  underpaid slip can have a balance of 0.00, if a rebate or a cancellation came after its payment.
- **A year with one holiday listed is taken to have them all.**
- **One slip with thousands of events is slow.** Time grows with the square of its requests, so
  20,000 take about 10 s. It also grows with its payments times its changes, and times its reversals,
  so 20,000 of each add about 10 s and 8 s.
