# Payment slip return reconciler

Reads the CNAB 240 instruction files (*remessas*) that businesses sent to a bank, and the return
files (*retornos*) that answered them. It matches answers to requests, rebuilds each slip's history,
and reports its status, any underpayment and any instruction that was never answered.

## Running it

    stet build
    tmp/main --tables example/tables example/*.rem example/*.ret
    tmp/main --tables example/tables --csv example/*.rem example/*.ret
    tmp/main --tables example/tables --as-of 2026-06-10 example/*.rem example/*.ret

Name the files in any order, since each one's header says what it is. Nothing is saved between runs,
so include the files that registered the slips. [example/report.txt](example/report.txt) has the
example's whole report. Each slip gets its history, with the file and line of each event, and ends
like this:

    Owed on 2026-03-18: 1000.00 + fine 20.00 + interest 2.67 = 1022.67. Paid: 1000.00.

Trimmed files are read as they come. A file is trimmed if none of its records ends in a blank, as
when a transfer program has stripped them, and its records are read as if they had their blanks, up
to 240 characters. That isn't a problem in the files, and a trimmed file is a copy of its original.
A short record in any other file is damaged, and so is a long one in any file.

A slip may be paid in instalments. Each bears its share of its own day's fine and interest, until
the payments cover the principal less that day's discount, which fixes the debt. The slip is judged
on that day, or else on its last day of payment. A payment that a reversal undoes, such as a bounced
cheque, doesn't count. If the bank wrote the slip off unasked, from the day of that payment to the day
of its reversal, that cancels nothing, and the slip is marked `write_off_in_doubt`.

With `--csv` there's one row for each slip, and problems in the files go to standard error. Its
`amount` and `due` are the latest confirmed, while `paid_on` is the day judged, and `owed` is as of
that day.

`--as-of` reports the position at the end of a day, past or future. Instructions and answers dated
later are left out, but every problem in the files is still listed. Each slip with terms gets a
balance, which is its fixed debt, or else what's owed on that day, less its payments. The CSV gains
`balance` and `days_late`. The text report gains totals by lateness, and a line for each balance
above zero:

    Balance on 2026-06-10: 1000.00 + fine 10.00 + interest 15.33 - paid 500.00 = 525.33, 92 days late.

| Exit code | Meaning |
|-|-|
| 0 | The report is written, and the files had no problems. Slips may still be underpaid or need review. |
| 1 | The report is written, and lists problems in the files. The example has a T with no U. |
| 2 | There's no report: the command line or a table is wrong, or a file can't be opened. |
| 3 | The report couldn't be written in full. |

| Status | Meaning |
|-|-|
| open | Registered, and not paid, lapsed or cancelled |
| lapsed | Written off for its age, with no registration confirmed on a later day, and neither paid nor cancelled. The debt stands, so a payment is judged by the terms as usual |
| paid, underpaid, overpaid | Its payments, compared with what was owed on the day judged |
| cancelled, paid after cancellation | Written off, on request or by the bank, and not for a lapse or a payment that bounced |
| awaiting registration, registration rejected | No return has confirmed its registration |
| unknown terms | The files mention it, but have no request to register it |
| paid on unknown terms | Paid with no confirmed registration, so what was owed isn't known |

A slip is marked for review, with the reason, if its own records leave its status in doubt. Lines that
are lost, or too damaged to name their slip, can affect it without marking it, so look at the
problems first if the exit code is 1.

## The tables

The folder has four CSV files, in UTF-8 or Latin-1, separated by commas or semicolons. Those in
example/tables are a sample, so replace them with the bank's own.

| File | Columns |
|-|-|
| instructions.csv | `code`, `description`, and an `action`: register, change_due_date, grant_discount, cancel_discount, grant_rebate, cancel_rebate, cancel, or other for one that changes no terms |
| outcomes.csv | `code`, `description`, an `effect` (confirmation, rejection, write_off, payment, reversal or notice), the instruction codes that it `answers`, with spaces between them, and its `reason_group` |
| reasons.csv | `group`, `code`, `description`, and optionally a `meaning`, which is empty or `lapse`. A write-off with a lapse among its reasons answers no request and cancels nothing. Without the column, nothing lapses, and the table is refused if it has any heading but the first three, even an empty one. A write-off with a reason that isn't listed for its group marks its slip `write_off_in_doubt`, unless it's a lapse |
| holidays.csv | `date`, as 2026-04-21 |

[NOTES.md](NOTES.md) has the finer rules, and the questions that are open.

## Limits

- **The layout is FEBRABAN's CNAB 240 for collections.** A bank's own variant may move fields.
  Neither the manual nor a real file was at hand, so check the columns against the bank's.
- **A trimmed file's lengths show no damage.** If a record in the middle of one has lost more than
  blanks, its last fields are read as empty, with no mark unless one is needed. The file's last
  record may have been cut short, so it's still damaged if it ends before the end of a slip's number,
  an R's fine or the trailer's count. UTF-8 records are taken to have had 240 characters, not bytes.
- **Some bytes fit both encodings.** Such a record or table is read as Latin-1 if its only accented
  letters would then be Ç, É, Ê, Í, Ó, Ô, Õ, Ú or Ü, as in `ZÉ´S`, and otherwise as UTF-8. That
  reads every Portuguese accent in UTF-8, but it's wrong in two cases. One is Latin-1 with another
  accented letter, where every accent in the record is followed by a sign such as `´` or a no-break
  space: `IRMÃ` and a no-break space are read as `IRMà`. The other is UTF-8 with nothing beyond ASCII
  but rare characters such as `ɴ` or `ʼ`. If such a record is trimmed, its later fields are misread,
  so a lapse can pass for a cancellation, or a copy for a new file. In any record, a character that
  Latin-1 lacks, such as `’`, may be printed as `?`.
- **The bank is taken to work in order,** since a return doesn't name the request that it answers.
  If it confirms two rebates or discounts in the opposite order, on different days and without
  repeating their amounts, the wrong one is applied, with no mark.
- **A write-off confirms a request to cancel that's left open,** however much later it comes, unless
  it's a lapse. The bank may not have meant it so: it may have lost or rejected the request, and then
  written the slip off unasked. The request is no longer listed as unanswered, and a `guessed_match`
  mark that was there because the request was open goes too.
- **A payment has no id.** If the bank sends one again with another day or amount, it counts twice,
  with no mark. A real second payment that's in another file, and the same in every detail, counts
  once, and the slip is marked.
- **A reversal doesn't name its payment.** It undoes the latest payment of its amount from an
  earlier day, or else from its own. If it fits payments of different days, that may be the wrong
  one, and if it fits none, as when it's for a part of one, it undoes nothing. Either way the slip
  is marked `reversal_in_doubt`. Like a payment, a reversal that's sent again with other details
  counts twice.

## What's proved

Each item says where its proof stops. One gap is shared by them all: the proofs begin with a line's
columns, and end before anything is printed. Turning a line into columns, reading the tables and
writing the reports are only tested.

### Reading the files

- **No line goes missing.** Every line that isn't blank is a header or a trailer, is covered by a
  problem, or is part of an instruction or an answer. Each of those reaches its slip's history,
  unless it's dated after the as-of day. A problem with an instruction or an answer gives its first
  line. One problem covers a whole copy, a whole file with a bad header, or all that follows a
  trailer, and none of those lines is applied. Accepting a good header, stopping at the trailer,
  checking the trailers' counts and naming the right fault are only tested.
- **A P or a T that isn't used marks its slip for review,** if the slip is in the report. That goes
  for one on a problem's own line, after the trailer or in a file with a bad header. A copy marks no
  slip.
- **A segment that's missing its partner is never applied.** An answer needs a T and a U, and a
  registration needs a P and a Q, with the same batch and code and consecutive sequence numbers. Any
  other instruction may be a P alone. Once its segments are joined, a well-formed instruction or
  answer is always read, if its code is in the tables and its terms are supported (see NOTES.md). No
  damage makes the readers panic. Joining good neighbors, and noticing that an R may have been lost,
  are only tested.
- **Nothing but a Y is joined to a T and its U,** and only P, Q, R, S, T, U and Y are read as
  segments. That an answer still counts after damage to a later letter is only tested, with every
  byte in the letter's place.
- **Values come from their columns.** That covers a file's date and kind, the slip, the code, the
  day, the amount paid, the terms that are asked for and those that the bank repeats. Nobody has
  checked the columns against a bank's manual. The payer's name, the reasons and the header's time
  and sequence number are only tested.
- **A trimmed record with no accents gets back only blanks,** up to 240 characters, and a longer one
  is left as it is. The rest is only tested: telling that a file is trimmed, records with accents,
  and leaving a cut last record damaged. So it isn't proved that a good file gives the same report
  trimmed or not, and Limits has the files that don't.
- **A payment that's sent again unchanged counts once, and a second one in the same file is kept.**
  Any answer counts exactly as many times as the one file that has it most often, and a repeat marks
  the slip for review. Answers are the same if their day, code, amount paid, repeated terms and
  reasons are, and files are told apart by name. The slip is also marked if two payments of the same
  day and amount are kept from different files. No two segments that are used from a file have the
  same batch and sequence number. Recognizing a copy of a whole file is only tested.
- **An instruction that's repeated under the same header isn't doubled,** as in a cut-short or edited
  file. Among files whose headers have the same date, time and sequence number, it counts exactly as
  many times as the one that has it most often. Instructions are the same if their slip, code and
  requested terms are, and for registrations the payer too. Which file's is counted, and that a
  cut-short copy changes no slip's status or amounts, are only tested. NOTES.md has the exceptions.

### The terms in force

- **An answer settles at most one request,** and a lapse settles none. An answer settles only a
  request that it fits: one that was sent by the answer's day, with a code that it can answer. A
  confirmation doesn't fit if it repeats another amount, due date, rebate or fixed discount than was
  asked for. Other discounts, the fine and interest aren't compared. Tables are refused if a payment,
  a reversal or a notice could answer an instruction. The choice among several requests that fit is
  only tested.
- **A request with no answer is listed as unanswered,** and that happens only if no unused answer
  fits it. A confirmation or a rejection that's left over marks the slip for review.
- **Only confirmed changes count.** There are no terms until a registration is confirmed. After that,
  the amount, the charges, the due date, the discounts and the rebate each come from the last
  confirmed request that set them. Of those confirmed on one day, that's the last one sent.
- **A cancellation stands until the slip is registered again.** It's either a confirmed request to
  cancel, or an unasked write-off that isn't a lapse or a bounced payment's. If several stand, the
  first gives the day. A write-off is a lapse exactly when the tables say so of one of its reasons.
- **A bounced payment's write-off leaves the debt.** From a payment's day to the day of the reversal
  that undoes it, only a confirmed request cancels a slip. An unasked write-off on one of those days
  marks the slip, unless it's a lapse.
- **A write-off with an unknown reason marks its slip,** unless another of its reasons makes it a
  lapse. Nothing but these two kinds of write-off gives the mark `write_off_in_doubt`. Reading the
  reasons from the T, and refusing a table whose `meaning` is misspelled, are only tested.

### Payments and status

- **A payment that's been undone never counts as paid.** One reversal undoes at most one payment, of
  its own amount. In order of day, each undoes the latest that's left from an earlier day, or else
  from its own. A slip is marked exactly when a reversal fits no payment that's left, or fits
  payments of different days. The order of the payments within a day is only tested.
- **Amounts are exact.** The discount, and each share of the fine and the interest, are exact to the
  nearest cent, and can't overflow. Adding up the shares is checked for overflow on every call. Each
  earlier day's payments bear their share under their own day's terms, and the principal that's left
  bears its share of this day's charges. What's owed is never negative, and never above the slip's
  amount for someone whose every payment is on time. Business days are Monday to Friday, less the
  listed holidays.
- **A slip is underpaid, paid or overpaid** exactly when its payments add up to less than, the same
  as or more than was owed on the day judged, and the difference is exact. That's the first day of
  payment when the payments so far cover the principal less the discount, or else the last. A day is
  passed over if there were no terms, or if a cancellation from an earlier day stood. If every day
  of payment is passed over, the first decides between "paid after cancellation" and "paid on unknown
  terms".
- **A slip with no payment that counts** is cancelled exactly when a cancellation stands. Otherwise
  it's lapsed if it has a lapse with no registration confirmed on a later day, or else open if it has
  terms. Telling apart "awaiting registration", "registration rejected" and "unknown terms" is only
  tested.
- **A payment under other terms marks its slip,** exactly when its T gives another due date or amount
  than was in force on its day. That includes a payment that a reversal has undone.
- **Unknown holidays mark a slip.** A day's holidays are unknown if the tables list none in its year,
  or in the year of an earlier deadline then in force (the due date or a discount's last day). An
  underpaid or overpaid slip is marked if that's so of a day of payment up to the one judged, unless
  that day is passed over. A slip with a balance above zero and no fixed debt is marked if it's so of
  one of those days or of the as-of day. No other slip is marked. A year with one holiday listed is
  taken to have them all.

### The as-of day

- **A slip's history has nothing dated after the as-of day,** and loses nothing else to it. Its status
  and amounts are worked out from that history, and it's reported exactly when the history has
  something. Files are read in full first, so a later answer can still cause an earlier one with the
  same sequence number to be set aside. Passing the option's date on is only tested.
- **A balance is the fixed debt, or else what's owed on the as-of day, less the payments.** It's
  never negative. It's empty exactly when there are no terms, and otherwise 0.00 if a cancellation
  stands. It's late exactly when it's above zero and a business day has gone by, counting the due date
  but not the as-of day.
- **Paying a balance leaves the slip paid,** if the balance is above zero and that day's payments grow
  by exactly as much. That one more payment in a return makes them grow so is only tested, and
  NOTES.md has an exception under Reversals.

## What's only tested

- Reading the tables, passing each named file to the ledger, that the order of the files doesn't
  matter, and all that the two reports print, including the totals by lateness. Both reports are
  compared with a model, on generated payments that are short, doubled, damaged or sent again.
- A lapse under the example's outcomes and reasons, with any one line lost, or any one unaccented
  character lost, replaced or put after a blank. The tables are refused, the debt stands or the slip
  is marked.
- Choosing an encoding, on names with every run of three Portuguese letters or signs, trimmed or not.
- The marks for a guessed match and a second registration.
- That a write-off never changes which request an earlier day's answer is about, on every list of up
  to four answers to two or three requests.
- Every way of losing lines from a small instruction file, and from a small return. A trimmed
  copy of a small instruction file is cut at every byte.
- Generated histories are compared with a model of a bank that confirms, rejects and loses requests.
  Others are compared with themselves less their lapses, which mustn't change what's owed or
  unanswered.
- Generated instalments, reversals, write-offs and changes are compared with a model that goes a day
  at a time. Each is also given one more payment, of its balance.
- test/large.py checks 333,325 slips, the most that fit in one instruction file with their fines,
  against amounts worked out in Python, and then their balances after half have bounced. The program
  takes about 5 s and 850 MB for those 3 million lines. test/trimmed.py compares the reports on an
  instruction file of that size with its blanks and without.
- Time grows with the square of one slip's requests, so 20,000 for a single slip take about 10 s.
  It also grows with the slip's payments times its changes, so 20,000 payments add another 10 s.
  So it does with its payments times its reversals, and 20,000 of each take about 8 s.
  test/crowded.py tries 6,000 requests, answered in many ways, and 6,000 reversals.
- No file from a real bank was at hand. Every sample was written for this project.
