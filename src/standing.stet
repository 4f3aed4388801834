// How a slip stands on a given day, after the changes that had taken effect by then.
import ./calendar { Day }
import ./requests { Change }
import ./terms { Terms }

// A change, and the day on which it took effect. Within a day, a lower `rank` goes first.
pub data Step { day: Day, rank: Size, change: Change }

// There are no terms until a registration has taken effect.
pub data Standing { terms: Terms? = none, cancelled: Day? = none }

// A new discount or rebate replaces the old, and a new registration replaces everything.
fn Standing.after(take self, step: Step) -> Standing {
  if step.change is :register(terms) { return Standing { terms } }
  if step.change is :cancel {
    return Standing { ..self, cancelled: @cancelled else step.day }
  }

  terms = @terms else return self
  changed = match step.change {
    :change_due_date(due) => Terms { ..terms, due }
    :grant_discount(discounts) => Terms { ..terms, discounts }
    :cancel_discount => Terms { ..terms, discounts: [] }
    :grant_rebate(rebate) => Terms { ..terms, rebate }
    :cancel_rebate => Terms { ..terms, rebate: 0 }
    :register(_) | :cancel | :other => terms
  }

  Standing { ..self, terms: changed }
}

spec fn replayed(steps: [Step], day: Day) -> Standing {
  step = steps.last() else return Standing {}
  before = replayed(steps[..steps.size - 1], day)
  if step.day <= day { before.after(step) } else { before }
}

// The parts of the terms that can be changed separately. What's said of them from here on is the
// rule that `after` is checked against, so it mustn't use `after`.
pub type Term = amount_and_charges | due_date | discounts | rebate

pub spec fn sets(change: Change, term: Term) -> Bool {
  change is :register(_) or match term {
    :amount_and_charges => false
    :due_date => change is :change_due_date(_)
    :discounts => change is :grant_discount(_) | :cancel_discount
    :rebate => change is :grant_rebate(_) | :cancel_rebate
  }
}

// Says that this part of `terms` is what `change` asked for.
pub spec fn is_as_asked(terms: Terms, term: Term, change: Change) -> Bool {
  match change {
    :register(asked) => match term {
      :amount_and_charges => terms.amount == asked.amount
        and terms.fine == asked.fine
        and terms.interest == asked.interest
      :due_date => terms.due == asked.due
      :discounts => terms.discounts == asked.discounts
      :rebate => terms.rebate == asked.rebate
    }
    :change_due_date(due) => term is :due_date and terms.due == due
    :grant_discount(discounts) => term is :discounts and terms.discounts == discounts
    :cancel_discount => term is :discounts and terms.discounts.is_empty()
    :grant_rebate(rebate) => term is :rebate and terms.rebate == rebate
    :cancel_rebate => term is :rebate and terms.rebate == 0
    :cancel | :other => false
  }
}

// Says that step `i` had taken effect by `day`, and no later one had set `term`.
pub spec fn has_last_word(steps: [Step], i: Int, term: Term, day: Day) -> Bool {
  steps[i].day <= day and every later in i + 1..steps.size {
    not (steps[later].day <= day and sets(steps[later].change, term))
  }
}

// Says that step `i` had cancelled the slip by `day`, and no later one had registered it again.
pub spec fn stays_cancelled(steps: [Step], i: Int, day: Day) -> Bool {
  steps[i].change is :cancel and has_last_word(steps, i, :amount_and_charges, day)
}

pub fn standing_on(steps: [Step], day: Day) -> Standing {
  claim result == replayed(steps, day)
  claim (result.terms is not none)
    == any step in steps { step.day <= day and step.change is :register(_) }

  // Each term is what the last step to set it asked for.
  claim if result.terms is some(terms) {
    every term: Term {
      any i in 0..steps.size {
        has_last_word(steps, i, term, day) and is_as_asked(terms, term, steps[i].change)
      }
    }
  }

  // The slip is cancelled from the first cancellation that no registration has undone.
  claim if result.cancelled is some(cancelled) {
    any i in 0..steps.size {
      stays_cancelled(steps, i, day)
        and steps[i].day == cancelled
        and every earlier in 0..i { not stays_cancelled(steps, earlier, day) }
    }
  } else {
    every i in 0..steps.size { not stays_cancelled(steps, i, day) }
  }

  var standing = Standing {}
  for step in steps {
    if step.day <= day { standing = standing.after(step) }
  }

  standing
}
