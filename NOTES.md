# Notes

## Open questions
Each of these was decided here, and the owner should confirm it. The missing numbers are settled.

- **23. Is a letter damaged if it has become another segment's, as when a T becomes a U?** For rule 16, yes. So a T and its U now count even if a Q, an R, an S or another U follows them, and that record is reported. Rule 16 speaks only of answers, so an instruction is still set aside, and its slip marked, if a segment with its code follows it out of place, as when the next P has become a Q.
- **24. Is an empty heading in reasons.csv "another heading"?** Yes, since the column under it may hold the lapses. So a table with no `meaning` is refused if its header ends in a separator, as a spreadsheet may write it.

## Rules that must always hold
1. A change that I asked for takes effect only when a return confirms it, and never before that day.
2. A segment that is missing its partner is never applied.
3. What a payer owed is exact to the cent, under the terms in force on the day of payment.
4. A payer who pays on time is never charged more than the slip's amount, and nobody owes less than nothing.
5. One answer settles at most one request, and no payment is counted twice.
6. Nothing goes missing in silence: every underpayment, unanswered instruction and record that couldn't be used is in the report.
7. The order in which I name the files makes no difference.
8. A lapse never lowers what a payer owes, and never hides an unanswered instruction.
9. Lines that weren't read are never applied.
10. Adding a cut-short copy of an instruction file changes no slip's status, amounts or number of unanswered instructions. The exceptions are under Files.
11. Paying exactly a balance above zero, on its day, leaves the slip paid. The one exception is under Reversals.
12. A payment that's been undone never counts, and one reversal undoes at most one payment.
13. Nothing dated after the as-of day changes a slip's status or amounts. The one exception is under The as-of day.
14. A good file gives the same report and exit code with its trailing blanks or without them. The exceptions are under Files.
15. A write-off with an unknown reason, or an unasked one between a payment and its reversal, never wipes out a debt in silence.
16. Damage to a record's letter never loses a complete answer before it.

## Other rules
### Amounts
- The discount, and each share of the exact fine and of the exact interest, are each rounded once, half up.
- A confirmed change begins on the day that the return gives for it, for the whole of that day. It isn't backdated to the request, so a payer who paid late, before the extension was confirmed, owes the charges.
- A due date or a discount's last day that falls on a weekend or a holiday lasts through the next business day. After that, interest counts from the due date itself.
- Percentages are of the principal, which is the amount less the rebate. A monthly rate is simple interest, with 30 days to the month.
- A fine or interest with a date of its own begins on that date, but never before the slip is late. An extension doesn't move that date.
- A discount with no date lasts until the due date, wherever that moves. Of several, the payer gets the best that still stands.
- A discount is fixed, a percentage or an amount for each calendar day before the due date (codes 1 to 3). An instruction with any other kind, in another currency, or due "at sight" is set aside.
- A new discount or rebate replaces the old. A new registration replaces all the terms and undoes a cancellation. A change that's confirmed on an earlier day than the registration has no effect.
- Nothing is owed from the day after a cancellation, even if the bank made it unasked, except as under Reversals.
- What was paid is the U's amount paid, before the bank's fees. The bank's own figures for the charges aren't used.

### Instalments
- Each day's payments are added up. What's owed on a day is that day's principal, less its discount, plus shares of the fine and the interest, whether those are fixed or percentages.
- Each earlier day's payment bears its share (payment ÷ that day's principal) of its own day's charges, under its own day's terms. Any principal that those payments leave unpaid bears its share of this day's. With no earlier payment, this day's charges are owed in full.
- The debt is fixed on the first day of payment when the payments so far cover the principal less that day's discount. Later payments count towards it, and it never changes.
- A slip is judged on that day, or else on its last day of payment, and the reports give the day judged.
- A payment under no terms, or after a cancellation that still stands on the payment's own day, counts as paid, but bears no charges, and its day is passed over. That includes one between a cancellation and a new registration. If all are, the first one's day says whether the slip is paid after cancellation or on unknown terms.

### Reversals
- An outcome whose effect is `reversal` answers no instruction.
- In order of day, each reversal undoes one counted payment that isn't yet undone and has its U's amount paid: the latest from an earlier day, or else from its own. Within a day, the latest is the last in the order of the files and their lines.
- If a balance is paid on the day of a reversal that has the same amount and fits nothing else, the reversal undoes that payment, so the slip isn't paid. That's the exception to rule 11.
- Status and amounts are then as if that payment had never been made, but for a write-off as below, though `similar_payments` and `terms_differ` still see it.
- A write-off that answers no request and isn't a lapse cancels nothing if it's dated from a payment's day to the day of the reversal that undoes that payment, both included. The slip is marked `write_off_in_doubt`, whatever its status, after all other marks. As of a day before the reversal, the write-off stands, with no mark.
- A slip is marked `reversal_in_doubt`, after its other marks but `write_off_in_doubt`, if a reversal fits no payment, or payments of different days. A payment from a later day doesn't fit, and nor does one that's already undone.

### The as-of day
- `--as-of` reports the position at the end of a day, past or future. Instructions and answers dated later are left out, as are slips that have nothing else. Every problem in the files is still listed.
- Files are read in the same way whatever the day. A damaged record from a later day marks its slip, if that's in the report, since its date can't be trusted.
- An answer that repeats the sequence number of a later-dated one is still set aside, and its slip is marked. That's the exception to rule 13.
- A slip's balance is its fixed debt, or else what's owed on that day, less all its payments, and never below 0.00. It's empty with no terms, and otherwise 0.00 if a cancellation stands, even one of that day.
- A balance above zero is late once the due date then in force has passed, allowing for weekends and holidays. Days late are calendar days from that due date.

### Matching
- A slip is its bank, branch, account and number. A request is dated by its file's header, and an answer by its U's date of the event.
- A confirmation has to repeat the requested due date, amount, rebate or fixed discount, unless it leaves that field empty. That goes for a registration's too, but a rebate or a discount that it didn't ask for is ignored. One that fits no request changes nothing, and the slip is marked for review.
- An answer that fits several requests goes to the oldest. The slip is marked for review if a bank that works in order could have meant another, with a different result.
- A rejection passes over a request that a later confirmation needs, if it fits another. It does so for a write-off only if that's from its own day. A write-off from any day still confirms a request to cancel that's left open.
- Changes that are confirmed on the same day apply in the order in which they were asked for.
- A slip is also marked for review if a P or a T that names it was set aside or left unread (but not in a skipped copy), or if it was registered twice.
- A write-off that isn't a lapse, and gives a reason that the tables lack for its group, marks its slip `write_off_in_doubt`, asked for or not, and otherwise acts as any other. One that gives no reason has no mark.
- An underpaid or overpaid slip is marked `holidays_unknown` if the tables have no holidays for the year of a day of payment up to the one judged, or of a due date or a discount's last day that was in force on such a day and earlier than it. For a balance above zero whose debt isn't fixed, those days and the as-of day are checked, whatever the status. A day that's passed over isn't checked.
- Whatever its status, a slip is marked `terms_differ` if a counted payment's T gives another due date or amount than was in force on that payment's day. The amount is the slip's own, before any rebate. An empty field, or a day with no terms, gives no mark.

### Files
- A registration with an empty *nosso número* is set aside, so the bank may not choose a slip's number.
- A record has exactly 240 characters, in Latin-1 or UTF-8. Blank lines are skipped.
- A file is trimmed if none of its records ends in a blank, which is a space. Line endings and blank lines don't count. Its short records are read as if filled with blanks to 240 characters, with no problem or mark. In any other file a short record is damaged, and a long one always is.
- A trimmed file's last record may have been cut, so it's damaged where blanks could stand for something else: a P or a T that ends before column 57 (the slip's number), an R before column 89 (its discounts and fine), or a file's trailer before column 29 (its count). That includes a sound R with no fine, if its file ends there.
- A trimmed record in UTF-8 is counted in characters. A file in UTF-8 whose records were filled to 240 *bytes* is read by bytes while it has its blanks, but once it's trimmed the fields after an accented letter are misread. That's an exception to rule 14.
- A record or a table whose bytes fit both encodings is read by the rule in README.md's Limits. The names that it takes for the wrong one are the other exception to rule 14.
- A T needs its U, and a registration's P needs its Q. Other instructions may be a P alone. Segments S and Y are ignored at the end of an instruction, and so is a Y after a U.
- A segment whose letter isn't P, Q, R, S, T, U or Y is damaged, and is reported at its own line. It names no slip, and affects its neighbors only as a record with an unreadable sequence number does.
- Any other segment than a Y after a T and its U is no part of that answer, which still counts. If it doesn't begin an answer, it's reported at its own line.
- A registration or a discount with no R is set aside if the next record is damaged or missing, since that may have been its R.
- Damage, or a code that isn't in the tables, sets aside only that instruction or answer. A wrong count of records, a batch or a file with no trailer, and a batch's header or any trailer of the wrong length are reported, and the file's good records still count. A bad file header sets aside the whole file, and nothing after the trailer is read. Lines that are set aside or unread bring no slip into being.
- A file with the same records as another is a copy, whatever its encoding and line endings, and once a trimmed file has its blanks back. It's skipped and reported, as is an instruction or an answer with any segment that repeats a sequence number of its batch.
- The same answer in several files counts as many times as any one of them has it, and the slip is marked for review.
- A payment in a second file is the same one if its day, code, amount, repeated terms and reasons all are. If only the code, the terms or the reasons differ, it counts as a second payment, and the slip is marked for review.
- Among files whose headers have the same date, time and sequence number, an instruction counts as many times as any one of them has it, and the first file by name is preferred. The history shows the others as repeats that aren't counted, with no mark.
- A cut-short copy takes its original's turn among those files, so a file that comes before the original by name is preferred to both.
- If an instruction is damaged in the original, and a copy is cut just before the damage, the copy's P counts if it can stand alone. That's an exception to rule 10. The slip is marked for review with or without the copy.
- Two kinds of cut-short copy can't be told from a sound trimmed file, and are the other exceptions to rule 10. One that's cut after its trailer's count is taken as whole, so it goes by its own name among files with the same header. One that's cut before the only records that end in a blank is read as a copy that's cut before the damage, though its original isn't trimmed and is set aside whole.
- Files go in the order of their headers' dates, sequence numbers and times, and then of their names.
