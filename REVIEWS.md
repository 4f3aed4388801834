# Reviews

## 2027-01-09, of commit e7a21fd

### What I tried
These found nothing:
- 20,000 random slips with discounts, rebates, fines, interest and instalments, against amounts
  worked out separately in exact fractions. Then the same files trimmed and untrimmed, in Latin-1 and
  UTF-8, with LF and CRLF, and with ordinary accented names.
- A copy of an instruction file cut at every byte, beside its original, and 4,000 randomly damaged
  pairs of files.
- A file named twice, through a link or a pipe, or joined to another. A folder, an empty file, the
  report itself and 2 million lines of digits as input. Odd as-of days, file names that aren't UTF-8,
  and names that look like formulas.
- test/large.py, and 1,500 daily returns for 200 slips.

The cases below use example/tables and `--csv --as-of 2026-06-10`, and were written with
test/cnab240.py. Unless they say otherwise, slip 1 is for 1000.00, due 2026-03-10, with a 2% fine and
1% a month. It's sent on 2026-03-02 and confirmed on 2026-03-03. *The lapse* is a T and a U with code
09 and reason 13, on 2026-05-11. With it the slip is `lapsed`, with a balance of 1050.67.

### Bugs, worst first
**1. Trimming a good Latin-1 file can wipe out a debt, or count a payment twice.** The payer is
`BAR DO ZÉ´S` (bytes C9 B4, with an acute accent for the apostrophe), in column 34 of the Q and
column 149 of each T. `JOSÉ LIMA` with a no-break space (C9 A0) does the same in the first two cases.

| Input | Right answer | What the program did |
|-|-|-|
| The return with the lapse, trimmed | `lapsed`, balance 1050.67, as it gives untrimmed (rule 14) | `cancelled`, balance 0.00, no mark, exit 0 |
| A return with a payment of 500.00 on 2026-03-10, reason 04, and its trimmed copy (no `--as-of`) | The copy is skipped and reported. `underpaid` by 500.00, exit 1 (rule 5 and the ticket) | `paid`, with 1000.00 paid, exit 0. It's marked `repeated_answer` and `similar_payments` |
| The instruction file and its trimmed copy (no `--as-of`) | The copy is skipped and reported. Nothing unanswered, exit 1 | An unanswered registration, marked `guessed_match`, exit 0 |

This isn't question 21: the files are in Latin-1, with 240 characters to a record.

**2. A short UTF-8 record in an untrimmed file can be misread, with no problem reported.** The return
is in UTF-8, with 240 characters to a record and `JOÃO` in column 149 of both Ts. The lapse's T has
lost its last blank, so it has 239 characters. README.md says that a short record in such a file is
damaged, so it should be reported and the slip marked, with exit 1, as happens when two blanks are
lost. The program gave `cancelled`, balance 0.00, no mark and exit 0. Question 21 allows for a whole
file that's filled to 240 bytes, but this file's other T has 241.

**3. Some payers' names are garbled, even in untrimmed files.** `BAR DO ZÉ´S` is reported as
`BAR DO ZɴS`, from Latin-1 or from UTF-8, and `JOSÉ LIMA` with a no-break space as `JOSɠLIMA`. In
UTF-8, `D’AVILA` with a curly apostrophe is reported as `D?AVILA`. Each should be as the file has it.

### For the owner to decide
I saw each of these. They follow the written rules or limits, but could hurt a user.

With no mark, and exit 0:
- **A mistake in the tables turns a lapse into a cancellation,** and its balance of 1050.67 into 0.00.
  That happens if reasons.csv heads its column `Meaning` or `meanings`, spells the group
  `Settlement`, or lacks the reason. Should such tables be refused, or a write-off with an unknown
  reason be marked?
- **Question 21 loses the debt too.** A UTF-8 return that's filled to 240 bytes, with `JOÃO` in the
  lapse's T, gives `lapsed` with its blanks, and `cancelled` with 0.00 once it's trimmed.
- **A record in the middle of a trimmed file loses more than blanks.** An R cut at column 65 loses its
  fine, so the balance is 1030.67. A P that cancels slip 12, cut at column 38, asks to cancel slip 1.
- **A payment or a reversal is sent again with other details.** One payment of 500.00, sent again a
  day later with that day's date, makes the slip `paid`. One reversal, sent again with a reason,
  undoes both of a day's two payments of 500.00.
- **Two rebates are confirmed without their amounts.** Of 100.00 and 200.00, the bank confirms the
  second first. The payer pays 800.00 in between, and is `underpaid` by 100.00.
- **A reversal that fits nothing earlier undoes a good payment of its own day** (the exception to
  rule 11). The slip stays `open`, with 1050.67 to pay.
- **A year with one holiday listed is taken to be complete.** With only 1 January, a slip that's due
  on Tiradentes and paid the next day is `underpaid` by its fine.
- **A slip that's rebated in full still runs up fixed charges.** With a rebate of 1000.00, a fine of
  20.00 and 0.33 a day, its balance is 50.36, 92 days late.
- **A slip can be `underpaid` with a balance of 0.00.** The payer pays 900.00 early, and then the bank
  confirms a rebate of 100.00, or writes the slip off. It still shows as underpaid by 100.00.

With a problem listed, and exit 1:
- **A trimmed return that's cut just after a blank is set aside whole** (question 22), with its good
  payments. The message is "a record has 163 characters" at line 1, which doesn't point to the cut.
  That was so for 57 of the 301 cuts that I tried.
- **A cut-short copy is read although its original is set aside** (question 22) for a blank at the end
  of its trailer. Adding the copy takes the slip from `unknown_terms` to `open`. It's marked either way.
- **A trimmed file that ends with a sound R with no fine loses that registration** (question 20). The
  slip is marked.
- **A payment whose T and U are both lost** leaves its slip `open` and unmarked. Only the trailers'
  counts show it.

## 2027-01-09, second review, of commit cee8d74
The code is the same as in the review above, so its bugs stand. Mine are numbered after them.

### What I tried
I looked at matching, damage to a record's first columns, the tables' formats, the command line, and
large damaged files. These found nothing:
- 60,000 random histories from a bank that confirms, rejects and loses requests in order. Each slip
  with no mark had its true due date, balance and unanswered instructions. Another 60,000, in which
  the bank also writes slips off unasked, found bug 4.
- Those histories as of three days, against the same with the later files left out and the rest
  shuffled.
- 3,000 cut-short copies, each among three edited or cut files with one header and two slips.
- Tables with semicolons, a byte-order mark, Latin-1, UTF-16, bare CRs, open quotes, and extra or
  missing cells. Each was read correctly or refused.
- Two file names that print alike, a tables folder whose name isn't UTF-8, slip numbers that look
  like formulas or dates, and a full or closed output.
- A return of 200,000 answers with unknown codes, pasted twice, with no line endings, with a bad
  header, or all for one slip. Also 20,000 files. None took over 2 s.

The cases below use the same tables, options and slip 1 as the review above. Unpaid, it's `open` with
a balance of 1050.67. Slip 2 is like it. *The bank's write-off* is a T and a U with code 09 and
reason 09 (*Comandada pelo banco*), on 2026-05-11.

### Bugs, worst first
**4. A write-off that the bank makes unasked can hide an underpayment and an unanswered instruction.**
It happens when the bank had earlier rejected a request to cancel. Each row is a file of its own.

| Day | File | Content |
|-|-|-|
| 2026-03-04 | instructions | Cancel (02), then a rebate of 100.00 (04) |
| 2026-03-05 | return | A rejection (26) |
| 2026-03-06 | instructions | A rebate of 200.00 (04) |
| 2026-03-10 | return | A rebate confirmed on 03-09 (12), without its amount, and 800.00 paid on 03-10 (06) |
| 2026-05-11 | return | The bank's write-off |

A bank that works in order rejected the cancellation, confirmed the first rebate and never answered
the second. So the slip is `underpaid` by 100.00, with one instruction unanswered, and that's what the
program says without the last file, marked `guessed_match`. With it, the slip should at least keep
that mark, since "a bank that works in order could have meant another, with a different result"
(NOTES.md, Matching, and rule 6).

The program gave `paid`, with 800.00 owed, nothing unanswered, no mark and exit 0. Its history has the
first rebate rejected, the second confirmed, and the cancellation confirmed two months after both.
That isn't README.md's limit on rebates that are confirmed out of order, since this bank is in order.

A shorter case: cancel on 03-04, ask for a new due date on 03-05, get one rejection on 03-06, and then
the bank's write-off. The new due date goes from unanswered and marked to "rejected", with no mark.

**5. Damage to one record's letter sets aside the sound answer or registration before it.** A return
pays slip 1 on lines 3 and 4 and slip 2 on lines 5 and 6, each with 1000.00 on 2026-03-10. Column 14
of line 5 has `?` for its `T`. Slip 1 should be `paid`, since damage "sets aside only that instruction
or answer" (NOTES.md, Files), and the problem should be at line 5. That's what happens when the `?` is
in column 13.

The program gave slip 1 as `open`, owing 1050.67, marked `records_set_aside`, with exit 1. The only
problem is `b.ret:3: segment ? doesn't belong here (slip 001/1234/56789/1)`, which names the sound
line and its slip. Nothing mentions line 5 or slip 2. A blank, a digit or `t` does the same. So does a
`?` for the `P` of slip 2's registration: slip 1 loses its sound P, Q and R.

**6. A damaged UTF-8 record is reported with the wrong length (minor).** In an untrimmed return, a T
with `CONCEIÇÃO` in column 149 has lost its last blank, so it has 239 characters. The message should
say so. It says "a record has 241 characters, and not 240", so someone who mends it by hand would
remove a character where one is missing. The record is rightly set aside.

### For the owner to decide
I saw each of these. They follow the written rules, or the rules don't cover them.

With no mark, and exit 0:
- **A bounced cheque wipes out the debt, if the bank wrote the slip off when it was paid.** A payment
  of 1000.00 and a write-off (reason 09) on 03-10, then a reversal on 03-12, give `cancelled` with a
  balance of 0.00. Without the write-off it's `open`, with 1050.67. A comment in the code says that
  some banks do write off what's been paid. Should such a slip be marked, or its debt stand?
- **The bank's write-off confirms a request to cancel that it never answered,** even two months later,
  and though its reason says that it wasn't asked for. The request is no longer listed as unanswered.
- **An answer may be dated after its own file.** In a return of 03-10, a payment in full that's dated
  04-10 is `underpaid` by 30.33. One dated 2062 is left out by `--as-of`, so the slip is `open`.
- **A payment goes to a slip of its own if its id is written another way,** as `0001` for `1`, or with
  bank 002 in a file from bank 001. That slip is `paid_on_unknown_terms`, and the real one stays `open`.
- **A payment on the day before the registration is confirmed loses its discount.** With 50.00 off
  until 03-05, 950.00 paid on 03-02 is `paid_on_unknown_terms`, with 52.53 to pay, 92 days late.
- **A rebate that shows only in the payment's U is ignored.** With 900.00 paid and a rebate of 100.00
  there, the slip is `underpaid` by 100.00. Another due date or amount in the T would have marked it.
- **A P alone whose letter has become Q, R, S or Y vanishes,** if the P before it has the same code.
  Of two requests to cancel, the second is neither listed as unanswered nor reported (see rule 6).

Marked:
- **A slip's number that's used again takes the old payment.** After slip 1 is paid, it's registered
  for 5000.00 to another payer. It shows as `paid` under the new name, with a balance of 0.00. The mark
  is `registered_again`.
- **Segments S and Y aren't always ignored,** though NOTES.md says that they are. An S between a Q and
  its R, a Y between a T and its U, or an S after a U sets the whole instruction or answer aside, with
  exit 1. So does a Y with code 00 or none after a registration with no R. Does any customer write these?
- **A copy that's converted from Windows-1252 to UTF-8 isn't recognized,** if a payer's name has a
  character that Latin-1 lacks, such as a long dash (byte 96 in hex). Its registration is listed as
  unanswered, and marked `guessed_match`, with exit 0.
