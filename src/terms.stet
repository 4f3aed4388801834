// A slip's terms, and what they make a payer owe on a given day.
import ./calendar { Calendar, Day }
import ./money { Cents, Rate, Total }

pub data Terms {
  amount: Cents,
  due: Day,
  rebate: Cents = 0,
  discounts: List<Discount> = [],
  fine: Charge? = none,
  interest: Charge? = none,
}

// With no `until`, a discount lasts until the due date, wherever that moves.
pub data Discount { price: Price, until: Day? = none }

// A charge for paying late. It never begins before the day after the due date.
pub data Charge { price: Price, from: Day? = none }

pub type Price = fixed(Cents) | percent(Rate) | per_day(Cents) | percent_per_month(Rate)

// What is owed on one day, and its parts.
pub data Bill { principal: Cents, discount: Total, fine: Total, interest: Total, total: Total }

// What a part of the principal bears for being paid late.
pub data Charges { fine: Total = 0, interest: Total = 0 }

// Any distance between two days.
type Days = Int where 0 <= it <= 4_000_000

// Says that `cents` is the whole number nearest to the fraction, with a half going up.
spec fn is_rounded(cents: Int, numerator: Int, denominator: Int) -> Bool {
  (2 * cents - 1) * denominator <= 2 * numerator < (2 * cents + 1) * denominator
}

// A monthly rate is simple interest, with 30 days to the month.
fn Price.cost(self, principal: Cents, days: Days) -> Total {
  claim 0 <= result <= 100_000_000_000_000_000_000_000_000_000_000
  claim match self {
    :fixed(cents) => result == cents
    :percent(rate) => is_rounded(result, principal * rate, 100 * 100)
    :per_day(cents) => result == cents * days
    :percent_per_month(rate) => is_rounded(result, principal * rate * days, 100 * 100 * 30)
  }

  match self {
    :fixed(cents) => i128(cents)
    :percent(rate) => (i128(principal) * i128(rate) + 5_000) / 10_000
    :per_day(cents) => i128(cents) * i128(days)
    :percent_per_month(rate) => (i128(principal) * i128(rate) * i128(days) + 150_000) / 300_000
  }
}

// The share of the exact cost that `part` of the principal bears.
fn Price.share(self, part: Cents, principal: Cents, days: Days) -> Total {
  require part <= principal
  claim 0 <= result <= 100_000_000_000_000_000_000_000_000_000_000
  claim if part == principal { result == @cost(principal, days) }
  claim if principal > 0 {
    match self {
      :fixed(cents) => is_rounded(result, cents * part, principal)
      :percent(rate) => is_rounded(result, part * rate, 100 * 100)
      :per_day(cents) => is_rounded(result, cents * days * part, principal)
      :percent_per_month(rate) => is_rounded(result, part * rate * days, 100 * 100 * 30)
    }
  }

  if part == principal or self is :percent(_) | :percent_per_month(_) { return @cost(part, days) }
  @cost(principal, days).mul_div(part, principal, :half_up) else never
}

// The amount that percentages are taken of.
pub fn Terms.principal(self) -> Cents { max(@amount - @rebate, 0) }

// The due date, and each discount's own last day.
pub fn Terms.deadlines(self) -> List<Day> {
  [@due] + @discounts.filter_map(discount => discount.until)
}

// A discount by the day counts the days that are left until the due date.
fn Terms.offer(self, discount: Discount, day: Day, calendar: Calendar) -> Total {
  // A discount is given in full until the payer has let a business day pass, from its last day on.
  spec last_day = discount.until else @due
  claim if any missed in last_day..day { calendar.is_business_day(missed) } {
    result == 0
  } else {
    result == discount.price.cost(@principal(), max(@due - day, 0))
  }

  if calendar.has_passed(discount.until else @due, day) { return 0 }
  discount.price.cost(@principal(), max(@due - day, 0))
}

// Discounts don't add up. The payer gets the best one that still stands.
fn Terms.best_offer(self, day: Day, calendar: Calendar) -> Total {
  claim result >= 0
  claim every discount in @discounts { @offer(discount, day, calendar) <= result }
  claim result == 0 or any discount in @discounts { @offer(discount, day, calendar) == result }

  var best: Total = 0
  for discount in @discounts { best = max(best, @offer(discount, day, calendar)) }
  best
}

// Once a payment is late, the days count from the due date itself, even if that was a Sunday.
fn Terms.late_cost(self, late_charge: Charge?, part: Cents, day: Day, calendar: Calendar) -> Total {
  require part <= @principal()
  claim if late_charge is some(charge) and calendar.has_passed(@due, day) {
    if charge.from is some(from) and from > @due {
      result == if day < from { 0 } else { charge.price.share(part, @principal(), day - from + 1) }
    } else {
      result == charge.price.share(part, @principal(), day - @due)
    }
  } else {
    result == 0
  }

  charge = late_charge else return 0
  last_free_day = max(@due, (charge.from else @due) - 1)
  if day <= last_free_day or not calendar.has_passed(@due, day) { return 0 }
  charge.price.share(part, @principal(), day - last_free_day)
}

// What `part` of the principal bears if it's paid on `day`.
pub fn Terms.charges(self, part: Cents, day: Day, calendar: Calendar) -> Charges {
  require part <= @principal()
  claim never panics
  claim result.fine == if part == 0 { 0 } else { @late_cost(@fine, part, day, calendar) }
  claim result.interest == if part == 0 { 0 } else { @late_cost(@interest, part, day, calendar) }
  claim result.fine >= 0 and result.interest >= 0
  claim if not calendar.has_passed(@due, day) { result == Charges {} }

  if part == 0 { return Charges {} }
  Charges {
    fine: @late_cost(@fine, part, day, calendar),
    interest: @late_cost(@interest, part, day, calendar),
  }
}

// What's owed on `day` if nothing was paid before it.
pub fn Terms.bill(self, day: Day, calendar: Calendar) -> Bill {
  claim never panics
  claim result.principal == max(@amount - @rebate, 0)
  claim result.discount == min(@best_offer(day, calendar), i128(result.principal))
  claim result.fine == @late_cost(@fine, result.principal, day, calendar)
  claim result.interest == @late_cost(@interest, result.principal, day, calendar)
  claim result.total == result.principal - result.discount + result.fine + result.interest

  // Nobody owes less than nothing, and nobody who pays on time owes more than the slip says.
  claim result.total >= 0
  claim if day <= @due { result.total <= @amount }

  // Nor does anyone who has had no business day to pay on since the slip fell due.
  claim if every closed in @due..day { not calendar.is_business_day(closed) } {
    result.total <= @amount
  }

  principal = @principal()
  discount = min(@best_offer(day, calendar), i128(principal))
  fine = @late_cost(@fine, principal, day, calendar)
  interest = @late_cost(@interest, principal, day, calendar)
  Bill { principal, discount, fine, interest, total: i128(principal) - discount + fine + interest }
}
