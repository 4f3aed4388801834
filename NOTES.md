# Notes

## Open questions
Each of these was decided here, and the owner should confirm it. The missing numbers are settled.

- **4. What does a second payment do?** The first payment's day fixes what was owed. Later ones count towards that, and the shortfall earns no interest. So one cent on time and the rest months late is *paid*, with no charges and no mark. The owner has left this as it is, for now.
- **14. What if the first file by name is a cut-short copy, and a third file has the same header?** Preferring the copy could reorder a slip's instructions, against rule 10, so the rule wins. The copy takes its original's turn, and a file that comes before the original by name is preferred to both.
- **15. What if an instruction is damaged in the original, and the copy is cut just before the damage?** If the copy has a P that can stand alone, such as an extension whose Q is the damaged line, it counts, since one of the files has it. That's an exception to rule 10. The slip is marked for review with or without the copy.

## Rules that must always hold
1. A change that I asked for takes effect only when a return confirms it, and never before that day.
2. A segment that is missing its partner is never applied.
3. What a payer owed is exact to the cent, under the terms in force on the day of payment.
4. A payer who pays on time is never charged more than the slip's amount, and nobody owes less than nothing.
5. One answer settles at most one request, and no payment is counted twice.
6. Nothing goes missing in silence: every underpayment, unanswered instruction and record that couldn't be used is in the report.
7. The order in which I name the files makes no difference.
8. A lapse never lowers what a payer owes, and never hides an unanswered instruction.
9. Lines that weren't read are never applied.
10. Adding a cut-short copy of an instruction file changes no slip's status, amounts or number of unanswered instructions.

## Other rules
### Amounts
- The discount, the fine and the interest are each rounded once, half up.
- A confirmed change begins on the day that the return gives for it, for the whole of that day. It isn't backdated to the request, so a payer who paid late, before the extension was confirmed, owes the charges.
- A due date or a discount's last day that falls on a weekend or a holiday lasts through the next business day. After that, interest counts from the due date itself.
- Percentages are of the amount less the rebate. A monthly rate is simple interest, with 30 days to the month.
- A fine or interest with a date of its own begins on that date, but never before the slip is late. An extension doesn't move that date.
- A discount with no date lasts until the due date, wherever that moves. Of several, the payer gets the best that still stands.
- A discount is fixed, a percentage or an amount for each calendar day before the due date (codes 1 to 3). An instruction with any other kind, in another currency, or due "at sight" is set aside.
- A new discount or rebate replaces the old. A new registration replaces all the terms and undoes a cancellation. A change that's confirmed on an earlier day than the registration has no effect.
- Nothing is owed from the day after a cancellation, even if the bank made it unasked.
- What was paid is the U's amount paid, before the bank's fees. The bank's own figures for the charges aren't used.

### Matching
- A slip is its bank, branch, account and number. A request is dated by its file's header, and an answer by its U's date of the event.
- A confirmation has to repeat the requested due date, amount, rebate or fixed discount, unless it leaves that field empty. That goes for a registration's too, but a rebate or a discount that it didn't ask for is ignored. One that fits no request changes nothing, and the slip is marked for review.
- An answer that fits several requests goes to the oldest. The slip is marked for review if a bank that works in order could have meant another, with a different result.
- A rejection passes over a request that a later confirmation needs, if it fits another.
- Changes that are confirmed on the same day apply in the order in which they were asked for.
- A slip is also marked for review if a P or a T that names it was set aside or left unread (but not in a skipped copy), or if it was registered twice.
- An underpaid or overpaid slip is marked `holidays_unknown` if the tables have no holidays for the year of its first payment, of its due date or of a discount's last day. Only dates that were in force on the day of that payment, and earlier than it, count.
- Whatever its status, a slip is marked `terms_differ` if a counted payment's T gives another due date or amount than was in force on that payment's day. The amount is the slip's own, before any rebate. An empty field, or a day with no terms, gives no mark.

### Files
- A registration with an empty *nosso número* is set aside, so the bank may not choose a slip's number.
- A record has exactly 240 characters, in Latin-1 or UTF-8. Blank lines are skipped.
- A T needs its U, and a registration's P needs its Q. Other instructions may be a P alone. Segments S and Y are ignored.
- A registration or a discount with no R is set aside if the next record is damaged or missing, since that may have been its R.
- Damage, or a code that isn't in the tables, sets aside only that instruction or answer. A wrong count of records, a batch or a file with no trailer, and a batch's header or any trailer of the wrong length are reported, and the file's good records still count. A bad file header sets aside the whole file, and nothing after the trailer is read. Lines that are set aside or unread bring no slip into being.
- A file with the same records as another is a copy, whatever its encoding and line endings. It's skipped and reported, as is an instruction or an answer with any segment that repeats a sequence number of its batch.
- The same answer in several files counts as many times as any one of them has it, and the slip is marked for review.
- A payment in a second file is the same one if its day, code, amount, repeated terms and reasons all are. If only the code, the terms or the reasons differ, it counts as a second payment, and the slip is marked for review.
- Among files whose headers have the same date, time and sequence number, an instruction counts as many times as any one of them has it, and the first file by name is preferred. The history shows the others as repeats that aren't counted, with no mark.
- Files go in the order of their headers' dates, sequence numbers and times, and then of their names.
