// Compares what a payer paid with what they owed.
import ./answers { Answer }
import ./calendar { Calendar, Day }
import ./history { History }
import ./money { Total }
import ./standing { Standing }
import ./terms { Bill }

pub type Debt = billed(Bill) | cancelled | unknown

// `day` is that of the first payment, which fixes the debt. `paid` adds up all the payments.
pub data Settlement { day: Day, paid: Total, debt: Debt }

fn is_payment(answer: Answer) -> Bool { answer.outcome.effect is :payment }

// A cancellation doesn't undo a payment of the same day, since some banks write off what's been
// paid.
fn debt_on(standing: Standing, day: Day, calendar: Calendar) -> Debt {
  if standing.cancelled is some(cancelled) and cancelled < day { return :cancelled }
  terms = standing.terms else return :unknown
  :billed(terms.bill(day, calendar))
}

pub fn settle(history: History, calendar: Calendar) -> Settlement? {
  claim (result is none) == not history.answers.any(answer => answer.outcome.effect is :payment)
  claim if result is some(settled) {
    payments = history.answers.filter(answer => answer.outcome.effect is :payment)
    settled.paid == payments.sum(payment => payment.paid)
      and payments.any(payment => payment.day == settled.day)
      and payments.all(payment => payment.day >= settled.day)
  }

  claim if result is some(settled) {
    standing = history.standing_on(settled.day)
    if standing.cancelled is some(cancelled) and cancelled < settled.day {
      settled.debt is :cancelled
    } else if standing.terms is some(terms) {
      settled.debt == :billed(terms.bill(settled.day, calendar))
    } else {
      settled.debt is :unknown
    }
  }

  payments = history.answers.filter(is_payment)
  first = try payments.min_by(payment => payment.day)
  var paid: Total = 0
  for payment in payments { paid += payment.paid }
  debt = debt_on(history.standing_on(first.day), first.day, calendar)
  Settlement { day: first.day, paid, debt }
}

pub fn Settlement.owed(self) -> Total? {
  match @debt {
    :billed(bill) => bill.total
    :cancelled => 0
    :unknown => none
  }
}

pub fn Settlement.shortfall(self) -> Total {
  claim result == if @debt is :billed(bill) and @paid < bill.total { bill.total - @paid } else { 0 }

  if @debt is :billed(bill) { max(bill.total - @paid, 0) } else { 0 }
}

pub fn Settlement.excess(self) -> Total {
  claim result == match @debt {
    :billed(bill) => max(@paid - bill.total, 0)
    :cancelled => max(@paid, 0)
    :unknown => 0
  }

  max(@paid - (@owed() else return 0), 0)
}
