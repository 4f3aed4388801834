// Whether a slip's amounts rest on a year whose holidays the tables don't have.
import ./balance { Balance }
import ./calendar { Calendar, Day }
import ./instalments { Instalment }
import ./settlement { Settlement }
import ./standing { Standing }
import ./terms { Terms }

// A shortfall or an excess rests on the days of payment up to the one judged. A balance that can
// still change rests on those and on its own day.
pub fn needs_unknown_holidays(
  standing: Standing,
  instalments: [Instalment],
  settlement: Settlement?,
  balance: Balance?,
  calendar: Calendar,
) -> Bool {
  unfixed_on = if balance is some(owing) and owing.amount > 0 and not owing.is_fixed {
    owing.day
  } else {
    none
  }

  if unfixed_on is some(day)
      and standing.terms is some(terms)
      and not knows_holidays(terms, day, calendar) {
    return true
  }

  settled = settlement else return false
  is_short_or_over = settled.debt is :billed(bill) and settled.paid != bill.total
  if unfixed_on is none and not is_short_or_over { return false }
  instalments.any(each => {
    each.day <= settled.day
      and each.terms() is some(terms)
      and not knows_holidays(terms, each.day, calendar)
  })
}

// Whether a deadline had passed by `day` depends on the holidays from the one until the other.
pub fn knows_holidays(terms: Terms, day: Day, calendar: Calendar) -> Bool {
  claim result
    == (calendar.covers(day)
      and (terms.due >= day or calendar.covers(terms.due))
      and every discount in terms.discounts {
        if discount.until is some(until) and until < day { calendar.covers(until) }
      })

  calendar.covers(day)
    and terms.deadlines().all(deadline => deadline >= day or calendar.covers(deadline))
}
