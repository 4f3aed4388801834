// How a slip stands on a given day, after the changes that had taken effect by then.
import ./calendar { Day }
import ./requests { Change }
import ./terms { Terms }

// A change, and the day on which it took effect.
pub data Step { day: Day, change: Change }

// There are no terms until a registration has taken effect.
pub data Standing { terms: Terms? = none, cancelled: Day? = none }

// A new discount or rebate replaces the old, and a new registration replaces everything.
fn Standing.after(take self, step: Step) -> Standing {
  if step.change is :register(terms) { return Standing { terms } }
  if step.change is :cancel {
    return Standing { ..self, cancelled: @cancelled else step.day }
  }

  terms = @terms else return self
  changed = match step.change {
    :change_due_date(due) => Terms { ..terms, due }
    :grant_discount(discounts) => Terms { ..terms, discounts }
    :cancel_discount => Terms { ..terms, discounts: [] }
    :grant_rebate(rebate) => Terms { ..terms, rebate }
    :cancel_rebate => Terms { ..terms, rebate: 0 }
    :register(_) | :cancel | :other => terms
  }

  Standing { ..self, terms: changed }
}

spec fn replayed(steps: [Step], day: Day) -> Standing {
  step = steps.last() else return Standing {}
  before = replayed(steps[..steps.size - 1], day)
  if step.day <= day { before.after(step) } else { before }
}

pub spec fn sets_due_date(change: Change, due: Day) -> Bool {
  match change {
    :register(terms) => terms.due == due
    :change_due_date(new_due) => new_due == due
    else => false
  }
}

pub fn standing_on(steps: [Step], day: Day) -> Standing {
  claim result == replayed(steps, day)
  claim if result.terms is some(terms) {
    any step in steps { step.day <= day and sets_due_date(step.change, terms.due) }
  }

  var standing = Standing {}
  for step in steps {
    if step.day <= day { standing = standing.after(step) }
  }

  standing
}
