# Reviews

## 2027-01-09, of commit e7a21fd

### What I tried
These found nothing:
- 20,000 random slips with discounts, rebates, fines, interest and instalments, against amounts
  worked out separately in exact fractions. Then the same files trimmed and untrimmed, in Latin-1 and
  UTF-8, with LF and CRLF, and with ordinary accented names.
- A copy of an instruction file cut at every byte, beside its original, and 4,000 randomly damaged
  pairs of files.
- A file named twice, through a link or a pipe, or joined to another. A folder, an empty file, the
  report itself and 2 million lines of digits as input. Odd as-of days, file names that aren't UTF-8,
  and names that look like formulas.
- test/large.py, and 1,500 daily returns for 200 slips.

The cases below use example/tables and `--csv --as-of 2026-06-10`, and were written with
test/cnab240.py. Unless they say otherwise, slip 1 is for 1000.00, due 2026-03-10, with a 2% fine and
1% a month. It's sent on 2026-03-02 and confirmed on 2026-03-03. *The lapse* is a T and a U with code
09 and reason 13, on 2026-05-11. With it the slip is `lapsed`, with a balance of 1050.67.

### Bugs, worst first
**1. Trimming a good Latin-1 file can wipe out a debt, or count a payment twice.** The payer is
`BAR DO ZÉ´S` (bytes C9 B4, with an acute accent for the apostrophe), in column 34 of the Q and
column 149 of each T. `JOSÉ LIMA` with a no-break space (C9 A0) does the same in the first two cases.

| Input | Right answer | What the program did |
|-|-|-|
| The return with the lapse, trimmed | `lapsed`, balance 1050.67, as it gives untrimmed (rule 14) | `cancelled`, balance 0.00, no mark, exit 0 |
| A return with a payment of 500.00 on 2026-03-10, reason 04, and its trimmed copy (no `--as-of`) | The copy is skipped and reported. `underpaid` by 500.00, exit 1 (rule 5 and the ticket) | `paid`, with 1000.00 paid, exit 0. It's marked `repeated_answer` and `similar_payments` |
| The instruction file and its trimmed copy (no `--as-of`) | The copy is skipped and reported. Nothing unanswered, exit 1 | An unanswered registration, marked `guessed_match`, exit 0 |

This isn't question 21: the files are in Latin-1, with 240 characters to a record.

**2. A short UTF-8 record in an untrimmed file can be misread, with no problem reported.** The return
is in UTF-8, with 240 characters to a record and `JOÃO` in column 149 of both Ts. The lapse's T has
lost its last blank, so it has 239 characters. README.md says that a short record in such a file is
damaged, so it should be reported and the slip marked, with exit 1, as happens when two blanks are
lost. The program gave `cancelled`, balance 0.00, no mark and exit 0. Question 21 allows for a whole
file that's filled to 240 bytes, but this file's other T has 241.

**3. Some payers' names are garbled, even in untrimmed files.** `BAR DO ZÉ´S` is reported as
`BAR DO ZɴS`, from Latin-1 or from UTF-8, and `JOSÉ LIMA` with a no-break space as `JOSɠLIMA`. In
UTF-8, `D’AVILA` with a curly apostrophe is reported as `D?AVILA`. Each should be as the file has it.

### For the owner to decide
I saw each of these. They follow the written rules or limits, but could hurt a user.

With no mark, and exit 0:
- **A mistake in the tables turns a lapse into a cancellation,** and its balance of 1050.67 into 0.00.
  That happens if reasons.csv heads its column `Meaning` or `meanings`, spells the group
  `Settlement`, or lacks the reason. Should such tables be refused, or a write-off with an unknown
  reason be marked?
- **Question 21 loses the debt too.** A UTF-8 return that's filled to 240 bytes, with `JOÃO` in the
  lapse's T, gives `lapsed` with its blanks, and `cancelled` with 0.00 once it's trimmed.
- **A record in the middle of a trimmed file loses more than blanks.** An R cut at column 65 loses its
  fine, so the balance is 1030.67. A P that cancels slip 12, cut at column 38, asks to cancel slip 1.
- **A payment or a reversal is sent again with other details.** One payment of 500.00, sent again a
  day later with that day's date, makes the slip `paid`. One reversal, sent again with a reason,
  undoes both of a day's two payments of 500.00.
- **Two rebates are confirmed without their amounts.** Of 100.00 and 200.00, the bank confirms the
  second first. The payer pays 800.00 in between, and is `underpaid` by 100.00.
- **A reversal that fits nothing earlier undoes a good payment of its own day** (the exception to
  rule 11). The slip stays `open`, with 1050.67 to pay.
- **A year with one holiday listed is taken to be complete.** With only 1 January, a slip that's due
  on Tiradentes and paid the next day is `underpaid` by its fine.
- **A slip that's rebated in full still runs up fixed charges.** With a rebate of 1000.00, a fine of
  20.00 and 0.33 a day, its balance is 50.36, 92 days late.
- **A slip can be `underpaid` with a balance of 0.00.** The payer pays 900.00 early, and then the bank
  confirms a rebate of 100.00, or writes the slip off. It still shows as underpaid by 100.00.

With a problem listed, and exit 1:
- **A trimmed return that's cut just after a blank is set aside whole** (question 22), with its good
  payments. The message is "a record has 163 characters" at line 1, which doesn't point to the cut.
  That was so for 57 of the 301 cuts that I tried.
- **A cut-short copy is read although its original is set aside** (question 22) for a blank at the end
  of its trailer. Adding the copy takes the slip from `unknown_terms` to `open`. It's marked either way.
- **A trimmed file that ends with a sound R with no fine loses that registration** (question 20). The
  slip is marked.
- **A payment whose T and U are both lost** leaves its slip `open` and unmarked. Only the trailers'
  counts show it.
