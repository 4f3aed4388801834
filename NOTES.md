# Notes

No question about the spec is open.

## Rules that must always hold
1. A change that I asked for takes effect only when a return confirms it, and never before that day.
2. A segment that is missing its partner is never applied.
3. What a payer owed is exact to the cent, under the terms in force on the day of payment.
4. A payer who pays on time is never charged more than the slip's amount, and nobody owes less than nothing.
5. One answer settles at most one request, and no payment is counted twice.
6. Nothing goes missing in silence: every underpayment, unanswered instruction and record that couldn't be used is in the report.
7. The order in which I name the files makes no difference.
8. A lapse never lowers what a payer owes, and never hides an unanswered instruction.
9. Lines that weren't read are never applied.
10. Adding a cut-short copy of an instruction file changes no slip's status, amounts or number of unanswered instructions. There are three exceptions:
    - If an instruction is damaged in the original, and the copy is cut just before the damage, the copy's P counts if it can stand alone. The slip is marked with or without the copy.
    - A trimmed copy that's cut after its trailer's count is taken as whole, so it goes by its own name among files with the same header.
    - A copy that's cut before its original's only records that end in a blank is read as a trimmed file, though the original is set aside whole.
11. Paying exactly a balance above zero, on its day, leaves the slip paid. The exception is when that day has a reversal of the same amount that fits nothing else, and so undoes the payment.
12. A payment that's been undone never counts, and one reversal undoes at most one payment.
13. Nothing dated after the as-of day changes a slip's status or amounts. The exception is that an answer that repeats the sequence number of a later-dated one is still set aside, and its slip is marked.
14. A good file gives the same report and exit code with its trailing blanks or without them. The exceptions are in README.md's Limits: UTF-8 records that were filled to 240 bytes, and names that are taken for the wrong encoding.
15. A write-off with an unknown reason, or an unasked one between a payment and its reversal, never wipes out a debt in silence.
16. Damage to a record's letter never loses a complete answer before it, even if the letter has become another segment's.

## Other rules
These are the ones that neither SPEC.md nor README.md gives.

### Terms and amounts
- A confirmed change begins on the day that the return gives for it, for the whole of that day. So a payer who paid late, before the extension was confirmed, owes the charges.
- Changes that are confirmed on the same day apply in the order in which they were asked for.
- A new discount or rebate replaces the old, and a new registration replaces all the terms. A change that's confirmed on an earlier day than the registration has no effect.
- Nothing is owed from the day after a cancellation.
- A due date or a discount's last day that falls on a weekend or a holiday lasts through the next business day. After that, interest and days late count calendar days from the due date itself.
- Percentages are of the principal, which is the amount less the rebate. A monthly rate is simple interest, with 30 days to the month.
- A fine or interest with a date of its own begins on that date, but never before the slip is late. An extension doesn't move that date.
- A discount with no date lasts until the due date, wherever that moves. Of several, the payer gets the best that still stands.
- A discount is fixed, a percentage or an amount for each calendar day before the due date (codes 1 to 3). An instruction with any other kind, in another currency, or due "at sight" is set aside.
- The discount, and each share of the exact fine and of the exact interest, are each rounded once, half up.

### Payments
- What was paid is the U's amount paid, before the bank's fees, and that's also a reversal's amount. The bank's own figures for the charges aren't used.
- Each day's payments are added up, and their share of that day's charges, fixed or not, is their sum ÷ that day's principal. What's owed on a day is its principal, less its discount, plus the earlier days' shares and the unpaid principal's share of this day's charges. With no earlier payment, this day's charges are owed in full.
- A payment under no terms, or after a cancellation that still stands on the payment's own day, counts as paid, but bears no charges, and its day is passed over. If all are, the first one's day says whether the slip is paid after cancellation or on unknown terms.
- Reversals take their turns in order of day, and a payment that's already undone fits no other. Within a day, the latest payment is the last in the order of the files and their lines.
- A write-off during a bounce stands, with no mark, as of a day before the reversal.
- A balance is never below 0.00. It's empty with no terms, and otherwise 0.00 if a cancellation stands, even one of the as-of day.

### Matching
- A slip is its bank, branch, account and number. A request is dated by its file's header, and an answer by its U's date of the event.
- A confirmation has to repeat the requested due date, amount, rebate or fixed discount, unless it leaves that field empty. That goes for a registration's too, but a rebate or a discount that it didn't ask for is ignored.
- An answer that fits several requests goes to the oldest.
- A rejection passes over a request that a later confirmation needs, or a later write-off of its own day, if it fits another.

### Marks
- A damaged record marks its slip even if it's from after the as-of day, since its date can't be trusted.
- `similar_payments` and `terms_differ` see a payment even if it's been undone.
- `terms_differ` compares the slip's own amount, before any rebate. An empty field, or a day with no terms, gives no mark.
- `holidays_unknown` checks a day's own year, and that of each earlier deadline then in force, which is the due date or a discount's last day. For an underpaid or overpaid slip, it checks the days of payment up to the one judged, but for those passed over. For a balance above zero whose debt isn't fixed, it checks those and the as-of day, whatever the status.
- A write-off with an unknown reason acts as any other, but for its mark. One that gives no reason isn't marked for that.

### Files
- A record has exactly 240 characters, in Latin-1 or UTF-8. Blank lines are skipped. A trailing blank is a space, and neither line endings nor blank lines count as one.
- A trimmed file's last record may have been cut, so it's damaged where blanks could stand for something else: a P or a T that ends before column 57 (the slip's number), an R before column 89 (its discounts and fine), or a file's trailer before column 29 (its count). That includes a sound R with no fine, if its file ends there.
- A registration with an empty *nosso número* is set aside, so the bank may not choose a slip's number.
- A registration or a discount with no R is set aside if the next record is damaged or missing, since that may have been its R.
- A segment whose letter isn't P, Q, R, S, T, U or Y is damaged, and is reported at its own line. It names no slip, and affects its neighbors only as a record with an unreadable sequence number does.
- A segment that follows a T and its U, and neither is their Y nor begins an answer, is reported at its own line. But an instruction is set aside, and its slip marked, if a segment with its code follows it out of place.
- Damage, a code that isn't in the tables, or a segment that repeats a sequence number of its batch sets aside only that instruction or answer. A bad file header sets aside the whole file, and nothing after the trailer is read. Lines that are set aside or unread bring no slip into being.
- A wrong count of records, a batch or a file with no trailer, and a batch's header or any trailer of the wrong length are reported, and the file's good records still count.
- A file with the same records as another is a copy, whatever its encoding and line endings. The later by name is skipped and reported.
- Files go in the order of their headers' dates, sequence numbers and times, and then of their names. Among those with the same header, a cut-short copy takes its original's turn.
- An answer counts as many times as any one file has it. Answers are the same if their day, code, amount paid, repeated terms and reasons all are.
- Among files whose headers have the same date, time and sequence number, an instruction counts as many times as any one of them has it, and the first file is preferred. Instructions are the same if their slip, code and requested terms are, and for registrations the payer too. The history shows the others as repeats that aren't counted, with no mark.
