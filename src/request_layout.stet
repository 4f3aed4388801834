// Where an instruction has its terms, for the claims of `Request.parse`. It calls none of the code
// that it checks.
part of requests

// A discount, a fine or interest is left out by giving it neither a code nor a value.
spec fn is_stated(record: Record, first: Int) -> Bool {
  not (layout.is_empty(record, first, first) and layout.is_empty(record, first + 9, first + 23))
}

spec fn has_clause(record: Record, first: Int, code: u8, day: Day?, value: Int) -> Bool {
  layout.field(record, first, first).first() == code
    and layout.has_optional_day(record, first + 1, day)
    and layout.number(record, first + 9, first + 23) == value
}

spec fn has_discount(record: Record, first: Int, discount: Discount) -> Bool {
  match discount.price {
    :fixed(cents) => has_clause(record, first, '1', discount.until, cents)
    :percent(rate) => has_clause(record, first, '2', discount.until, rate)
    :per_day(cents) => has_clause(record, first, '3', discount.until, cents)
    :percent_per_month(_) => false
  }
}

// A P has room for one discount, and an R for two more. None that's stated may be left out.
spec fn has_discounts(p: Record, extra: Record?, discounts: [Discount]) -> Bool {
  in_p = if is_stated(p, 142) { 1 } else { 0 }
  if in_p == 1 and not (discounts.size >= 1 and has_discount(p, 142, discounts[0])) { return false }
  r = extra else return discounts.size == in_p
  second = if is_stated(r, 18) { 1 } else { 0 }
  third = if is_stated(r, 42) { 1 } else { 0 }
  discounts.size == in_p + second + third
    and (second == 0 or has_discount(r, 18, discounts[in_p]))
    and (third == 0 or has_discount(r, 42, discounts[in_p + second]))
}

spec fn has_fine(r: Record, fine: Charge?) -> Bool {
  charge = fine else return not is_stated(r, 66)
  match charge.price {
    :fixed(cents) => has_clause(r, 66, '1', charge.from, cents)
    :percent(rate) => has_clause(r, 66, '2', charge.from, rate)
    :per_day(_) | :percent_per_month(_) => false
  }
}

spec fn has_interest(p: Record, interest: Charge?) -> Bool {
  charge = interest else return not is_stated(p, 118) or layout.field(p, 118, 118).first() == '3'
  match charge.price {
    :per_day(cents) => has_clause(p, 118, '1', charge.from, cents)
    :percent_per_month(rate) => has_clause(p, 118, '2', charge.from, rate)
    :fixed(_) | :percent(_) => false
  }
}

spec fn are_full_length(p: Record, extra: Record?) -> Bool {
  layout.is_full_length(p) and if extra is some(r) { layout.is_full_length(r) } else { true }
}

spec fn has_terms(p: Record, extra: Record?, terms: Terms) -> Bool {
  layout.number(p, 86, 100) == terms.amount
    and layout.has_day(p, 78, terms.due)
    and (if layout.is_empty(p, 181, 195) {
      terms.rebate == 0
    } else {
      layout.number(p, 181, 195) == terms.rebate
    })
    and has_discounts(p, extra, terms.discounts)
    and (if extra is some(r) { has_fine(r, terms.fine) } else { terms.fine is none })
    and has_interest(p, terms.interest)
}

// Says that `change` is of the kind that `action` names, with the values that the run gives. Terms
// that could be in an R are only known if it's there, or can't have been lost.
spec fn asks_for(run: Run, action: Action, change: Change) -> Bool {
  p = run.segments[0].record
  extra = run.segments.first_where(segment => segment.letter == 'R')?.record
  is_complete = extra is not none or run.is_whole
  match change {
    :register(terms) => action is :register and is_complete and has_terms(p, extra, terms)
    :change_due_date(due) => action is :change_due_date and layout.has_day(p, 78, due)
    :grant_discount(discounts) =>
      action is :grant_discount and is_complete and has_discounts(p, extra, discounts)
    :cancel_discount => action is :cancel_discount
    :grant_rebate(cents) => action is :grant_rebate and layout.number(p, 181, 195) == cents
    :cancel_rebate => action is :cancel_rebate
    :cancel => action is :cancel
    :other => action is :other
  }
}

// Says that the run is a whole instruction for `change`, of a kind that can be worked out.
spec fn is_good_instruction(run: Run, action: Action, change: Change) -> Bool {
  segments = run.segments
  after_q = if segments.get(1)?.letter == 'Q' { 2 } else { 1 }
  after_r = if segments.get(after_q)?.letter == 'R' { after_q + 1 } else { after_q }
  segments[0].letter == 'P'
    and (action is not :register or after_q == 2)
    and (every i in after_r..segments.size { segments[i].letter is 'S' | 'Y' })
    and (every segment in segments { layout.is_full_length(segment.record) })
    and layout.is_slip(segments[0].record)
    and asks_for(run, action, change)
    and is_supported(segments[0].record, change)
}

spec fn is_supported(p: Record, change: Change) -> Bool {
  is_at_sight = layout.field(p, 78, 85) == "11111111"
  is_in_reais = layout.is_empty(p, 228, 229) or layout.field(p, 228, 229) == "09"
  match change {
    :register(_) => is_in_reais and not is_at_sight
    :change_due_date(_) => not is_at_sight
    :grant_discount(discounts) => discounts.size > 0
    else => true
  }
}
