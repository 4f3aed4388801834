// A slip's payments, day by day, and what they leave its payer owing.
import ./answers { Answer }
import ./calendar { Calendar, Day }
import ./history { History }
import ./money { Cents, Total }
import ./standing { Standing }
import ./terms { Bill, Charges, Terms }

// All that was paid on one day, and how the slip stood then.
pub data Instalment { day: Day, paid: Total, standing: Standing } where paid >= 0

pub spec fn are_by_day(instalments: [Instalment]) -> Bool {
  every j in 0..instalments.size {
    every i in 0..j { instalments[i].day < instalments[j].day }
  }
}

spec fn paid_on(payments: [Answer], day: Day) -> Int {
  payments.sum(payment => if payment.day == day { payment.paid } else { 0 })
}

pub fn instalments_of(history: History) -> List<Instalment> {
  spec counted = history.payments()
  claim are_by_day(result)
  claim every payment in counted { result.any(each => each.day == payment.day) }
  claim result.sum(each => each.paid) == counted.sum(payment => payment.paid)
  claim every each in result {
    counted.any(payment => payment.day == each.day)
      and each.paid == paid_on(counted, each.day)
      and each.standing == history.standing_on(each.day)
  }

  steps = history.steps()
  var instalments = List<Instalment>()
  for at, payment in history.payments() {
    spec done = counted[..at]

    invariant are_by_day(instalments) and instalments.last()?.day == done.last()?.day
    invariant instalments.sum(each => each.paid) == done.sum(earlier => earlier.paid)
    invariant every each in instalments { done.any(earlier => earlier.day == each.day) }
    invariant every each in instalments { each.paid == paid_on(done, each.day) }
    invariant every each in instalments { each.standing == history.standing_on(each.day) }

    if instalments.last()?.day == payment.day {
      instalments[instalments.size - 1].paid += payment.paid
    } else {
      standing = standing.standing_on(steps, payment.day)
      instalments.push(Instalment { day: payment.day, paid: payment.paid, standing })
    }
  }

  instalments
}

// A cancellation doesn't undo a payment of the same day, since some banks write off what's been
// paid.
pub fn Instalment.is_after_cancellation(self) -> Bool {
  @standing.cancelled is some(cancelled) and cancelled < @day
}

// The terms that it's judged by. With none, it still counts as paid, but its day is passed over.
pub fn Instalment.terms(self) -> read Terms? {
  claim result
    == if @standing.cancelled is some(since) and since < @day { none } else { @standing.terms }

  if @is_after_cancellation() { none } else { @standing.terms }
}

pub fn paid_in_all(instalments: [Instalment]) -> Total {
  claim result == instalments.sum(each => each.paid) and result >= 0

  var paid: Total = 0
  for each in instalments { paid += each.paid }
  paid
}

// Says that the payments up to instalment `at` cover the principal less that day's discount.
pub spec fn covers(instalments: [Instalment], at: Int, calendar: Calendar) -> Bool {
  instalments[at].terms() is some(terms)
    and instalments[..at + 1].sum(each => each.paid)
      >= terms.principal() - terms.bill(instalments[at].day, calendar).discount
}

// The position of the instalment that fixed the debt.
pub fn find_fixing(instalments: [Instalment], calendar: Calendar) -> Size? {
  claim if result is some(at) { at < instalments.size and covers(instalments, at, calendar) }
  claim every at in 0..(result else instalments.size) { not covers(instalments, at, calendar) }

  var paid: Total = 0
  for at, each in instalments {
    paid += each.paid
    terms = each.terms() else continue
    bill = terms.bill(each.day, calendar)
    if paid >= bill.principal - bill.discount { return at }
  }

  none
}

// An instalment that fixes no debt is less than its day's principal.
pub spec fn is_partial(each: Instalment) -> Bool {
  if each.terms() is some(terms) { each.paid < terms.principal() } else { true }
}

// Its share of its own day's charges.
fn Instalment.charges(self, calendar: Calendar) -> Charges {
  proved require is_partial(self)
  claim if @terms() is some(terms) {
    result == terms.charges(Cents(@paid), @day, calendar)
  } else {
    result == Charges {}
  }

  terms = @terms() else return Charges {}
  terms.charges(Cents(@paid), @day, calendar)
}

// What's owed on `day`, under its `terms`, after the instalments of the days before it.
pub fn bill_after(earlier: [Instalment], terms: Terms, day: Day, calendar: Calendar) -> Bill {
  proved require every each in earlier { is_partial(each) }
  spec whole = terms.bill(day, calendar)
  claim result.principal == whole.principal and result.discount == whole.discount
  claim result.total == result.principal - result.discount + result.fine + result.interest
  claim if earlier.is_empty() {
    result == whole
  } else {
    rest = terms.charges(max(whole.principal - earlier.sum(each => each.paid), 0), day, calendar)
    result.fine == earlier.sum(each => each.charges(calendar).fine) + rest.fine
      and result.interest == earlier.sum(each => each.charges(calendar).interest) + rest.interest
  }

  // Nobody owes less than nothing, and nobody who's on time each time owes more than the slip says.
  claim result.fine >= 0 and result.interest >= 0 and result.total >= 0
  claim if not calendar.has_passed(terms.due, day) and every each in earlier {
    if each.terms() is some(own) { not calendar.has_passed(own.due, each.day) }
  } {
    result.total <= terms.amount
  }

  bill = terms.bill(day, calendar)
  if earlier.is_empty() { return bill }
  unpaid = Cents(max(bill.principal - paid_in_all(earlier), 0))
  var owed = terms.charges(unpaid, day, calendar)
  spec on_unpaid = owed
  for at, each in earlier {
    invariant owed.fine == on_unpaid.fine + earlier[..at].sum(done => done.charges(calendar).fine)
    invariant owed.interest
      == on_unpaid.interest + earlier[..at].sum(done => done.charges(calendar).interest)

    share = each.charges(calendar)
    owed.fine += share.fine
    owed.interest += share.interest
  }

  total = bill.principal - bill.discount + owed.fine + owed.interest
  Bill { ..bill, fine: owed.fine, interest: owed.interest, total }
}
