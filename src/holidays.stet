// Whether a slip's amounts rest on a year whose holidays the tables don't have.
import ./balance { Balance }
import ./calendar { Calendar, Day }
import ./instalments { Instalment }
import ./settlement { Settlement }
import ./standing { Standing }
import ./terms { Terms }

// A shortfall or an excess rests on the days of payment up to the one judged. A balance that can
// still change rests on those and on its own day.
pub fn needs_unknown_holidays(
  standing: Standing,
  instalments: [Instalment],
  settlement: Settlement?,
  balance: Balance?,
  calendar: Calendar,
) -> Bool {
  if balance is some(owing)
      and owing.amount > 0
      and not owing.is_fixed
      and standing.terms is some(terms) {
    if not knows_holidays(terms, owing.day, calendar) { return true }
  } else if not is_short_or_over(settlement) {
    return false
  }

  settled = settlement else return false
  instalments.any(each => {
    each.day <= settled.day
      and each.terms() is some(terms)
      and not knows_holidays(terms, each.day, calendar)
  })
}

fn is_short_or_over(settlement: Settlement?) -> Bool {
  settlement is some(settled) and settled.debt is :billed(bill) and settled.paid != bill.total
}

// Whether a deadline had passed by `day` depends on the holidays from the one until the other.
pub fn knows_holidays(terms: Terms, day: Day, calendar: Calendar) -> Bool {
  claim result
    == (calendar.covers(day)
      and (terms.due >= day or calendar.covers(terms.due))
      and every discount in terms.discounts {
        if discount.until is some(until) and until < day { calendar.covers(until) }
      })

  calendar.covers(day)
    and terms.deadlines().all(deadline => deadline >= day or calendar.covers(deadline))
}
