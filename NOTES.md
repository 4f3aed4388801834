# Notes

## Open questions
SPEC.md is a brief, so each of these was decided here. The owner should confirm them.

1. **Which layout?** FEBRABAN's CNAB 240 for collections. A bank's own variant may move fields.
2. **How is a fraction of a cent rounded?** The discount, the fine and the interest are each rounded once, half up. Some banks truncate.
3. **When does a confirmed change begin?** On the day that the return gives for it, for the whole of that day. It isn't backdated to the request, so a payer who paid late, before the extension was confirmed, owes the charges.
4. **What does a second payment do?** The first payment's day fixes what was owed. Later ones count towards that, and the shortfall earns no interest.
5. **What is owed on a cancelled slip?** Nothing, from the day after the cancellation, even if the bank wrote it off unasked.
6. **Which request does an answer belong to, if it fits several?** A return doesn't name the request. The oldest is taken, and the slip is marked for review if another choice would have changed the result.

## Rules that must always hold
1. A change that I asked for takes effect only when a return confirms it, and never before that day.
2. A segment that is missing its partner is never applied.
3. What a payer owed is exact to the cent, under the terms in force on the day of payment.
4. A payer who pays on time is never charged more than the slip's amount, and nobody owes less than nothing.
5. One answer settles at most one request, and no payment is counted twice.
6. Nothing goes missing in silence: every underpayment, unanswered instruction and record that couldn't be used is in the report.
7. The order in which I name the files makes no difference.
