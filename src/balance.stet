// What a payer still has to pay at the end of a given day.
import ./calendar { Calendar, Day }
import ./instalments { Instalment, bill_after, covers, find_fixing, paid_in_all }
import ./money { Total }
import ./settlement { settle }
import ./standing { Standing }
import ./terms { Bill }

// `bill` is the fixed debt, or else what's owed on `day`. `amount` is what's left of it to pay.
pub data Balance {
  day: Day,
  bill: Bill,
  is_fixed: Bool,
  paid: Total,
  amount: Total,
  days_late: Int?,
}

// `standing` is that of `day`, and no instalment is from a later one.
pub fn balance_on(
  day: Day,
  standing: Standing,
  instalments: [Instalment],
  calendar: Calendar,
) -> Balance? {
  claim (result is none) == (standing.terms is none)
  claim if result is some(balance) and standing.terms is some(terms) {
    if settle(instalments, calendar) is some(settled) and settled.is_fixed {
      balance.is_fixed and settled.debt == :billed(balance.bill)
    } else {
      not balance.is_fixed
        and balance.bill
          == bill_after(instalments.filter(each => each.day < day), terms, day, calendar)
    }
  }

  claim if result is some(balance) {
    balance.day == day
      and balance.paid == instalments.sum(each => each.paid)
      and balance.amount
        == if standing.cancelled is none { max(balance.bill.total - balance.paid, 0) } else { 0 }
  }

  // Nobody is called late who owes nothing, or has had no business day to pay on since it was due.
  claim if result is some(balance) and standing.terms is some(terms) {
    if balance.amount > 0 and any missed in terms.due..day { calendar.is_business_day(missed) } {
      balance.days_late == day - terms.due
    } else {
      balance.days_late is none
    }
  }

  terms = try standing.terms
  fixed = settle(instalments, calendar)?.fixed_debt()
  bill = fixed else bill_after(instalments.filter(each => each.day < day), terms, day, calendar)
  paid = paid_in_all(instalments)
  amount: Total = if standing.cancelled is none { max(bill.total - paid, 0) } else { 0 }
  is_late = amount > 0 and calendar.has_passed(terms.due, day)
  days_late: Int? = if is_late { day - terms.due } else { none }
  Balance { day, bill, is_fixed: fixed is not none, paid, amount, days_late }
}

// Paying exactly a balance above zero, on its day, leaves the slip paid. The payment is in the last
// of `after`, with whatever `before` has for that day.
pub proof fn paying_it_settles(before: [Instalment], after: [Instalment], calendar: Calendar) {
  require after.size > 0 and after.size - 1 <= before.size <= after.size

  spec end = after.size - 1
  spec last = after[end]

  require before[..end] == after[..end], every each in after[..end] { each.day < last.day }
  require if before.get(end) is some(each) {
    each.day == last.day and each.standing == last.standing
  }

  require balance_on(last.day, last.standing, before, calendar) is some(balance)
    and balance.amount > 0
    and last.paid == (before.get(end)?.paid else 0) + balance.amount

  claim settle(after, calendar) is some(settled)
    and settled.debt is :billed(bill)
    and settled.paid == bill.total

  prove every at in 0..end { covers(before, at, calendar) == covers(after, at, calendar) } by {
    prove before[..at + 1] == after[..at + 1]
  }

  prove before.filter(each => each.day < last.day) == after[..end]
  prove before.sum(each => each.paid)
    == after[..end].sum(each => each.paid) + (before.get(end)?.paid else 0)
  prove after.sum(each => each.paid) == after[..end].sum(each => each.paid) + last.paid
  if find_fixing(before, calendar) is some(at) {
    prove before[..at] == after[..at]
    prove covers(after, at, calendar)
    prove find_fixing(after, calendar) == at
  }
}
