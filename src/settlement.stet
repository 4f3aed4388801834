// Compares what a payer paid with what they owed.
import ./calendar { Calendar, Day }
import ./instalments { Instalment, bill_after, covers, find_fixing, paid_in_all }
import ./money { Total }
import ./terms { Bill }

pub type Debt = billed(Bill) | cancelled | unknown

// `day` is the day judged, and `debt` is what was owed on it. `paid` adds up all the payments.
pub data Settlement { day: Day, paid: Total, debt: Debt, is_fixed: Bool = false }

// Says that instalment `at` is the first to cover the debt, or else the last that has terms.
pub spec fn is_judged(instalments: [Instalment], at: Int, calendar: Calendar) -> Bool {
  instalments[at].terms() is not none
    and (every earlier in 0..at { not covers(instalments, earlier, calendar) })
    and (covers(instalments, at, calendar)
      or every later in at + 1..instalments.size { instalments[later].terms() is none })
}

pub fn settle(instalments: [Instalment], calendar: Calendar) -> Settlement? {
  claim (result is none) == instalments.is_empty()
  claim if result is some(settled) { settled.paid == instalments.sum(each => each.paid) }
  claim if result is some(settled) {
    if instalments.all(each => each.terms() is none) {
      first = instalments[0]
      settled.day == first.day
        and not settled.is_fixed
        and if first.standing.cancelled is some(cancelled) and cancelled < first.day {
          settled.debt is :cancelled
        } else {
          settled.debt is :unknown
        }
    } else {
      any at in 0..instalments.size {
        is_judged(instalments, at, calendar)
          and settled.day == instalments[at].day
          and settled.is_fixed == covers(instalments, at, calendar)
          and instalments[at].terms() is some(terms)
          and settled.debt == :billed(bill_after(instalments[..at], terms, settled.day, calendar))
      }
    }
  }

  first = try instalments.first()
  paid = paid_in_all(instalments)
  fixing = find_fixing(instalments, calendar)
  judged = fixing else instalments.find_last_where(each => each.terms() is not none)
  if judged is some(at) and instalments[at].terms() is some(terms) {
    day = instalments[at].day
    debt: Debt = :billed(bill_after(instalments[..at], terms, day, calendar))
    return Settlement { day, paid, debt, is_fixed: fixing is not none }
  }

  debt: Debt = if first.is_after_cancellation() { :cancelled } else { :unknown }
  Settlement { day: first.day, paid, debt }
}

pub fn Settlement.fixed_debt(self) -> Bill? {
  if @is_fixed and @debt is :billed(bill) { bill } else { none }
}

pub fn Settlement.owed(self) -> Total? {
  match @debt {
    :billed(bill) => bill.total
    :cancelled => 0
    :unknown => none
  }
}

pub fn Settlement.shortfall(self) -> Total {
  claim result == if @debt is :billed(bill) and @paid < bill.total { bill.total - @paid } else { 0 }

  if @debt is :billed(bill) { max(bill.total - @paid, 0) } else { 0 }
}

pub fn Settlement.excess(self) -> Total {
  claim result == match @debt {
    :billed(bill) => max(@paid - bill.total, 0)
    :cancelled => max(@paid, 0)
    :unknown => 0
  }

  max(@paid - (@owed() else return 0), 0)
}
