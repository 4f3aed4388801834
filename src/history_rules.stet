// Which changes the bank made, for the claims of history_steps.stet and write_offs.stet. It calls
// none of the code that it checks.
part of history

// The day on which a return confirmed request `r`, if one did.
spec fn History.confirmed_on(self, r: Int) -> Day? {
  answer = @answers[try @matches[r]]
  if answer.outcome.effect is :confirmation | :write_off { answer.day } else { none }
}

// Says that `day` is from a payment's day to that of the reversal that undid it.
pub spec fn History.is_during_bounce(self, day: Day) -> Bool {
  any p in 0..@answers.size {
    @undone_by[p] is some(r) and @answers[p].day <= day <= @answers[r].day
  }
}

pub spec fn History.is_unasked_cancellation(self, a: Int) -> Bool {
  @answers[a].outcome.effect is :write_off
    and not @answers[a].is_lapse
    and not @is_during_bounce(@answers[a].day)
    and every found in @matches { found != a }
}

// Says that the bank made this change. One that was asked for has its request's position as its
// rank, and a cancellation that wasn't comes after them all.
spec fn History.backs(self, step: Step) -> Bool {
  if step.rank < @requests.size {
    @confirmed_on(step.rank) == step.day and @requests[step.rank].change == step.change
  } else {
    step.rank == @requests.size
      and step.change is :cancel
      and any a in 0..@answers.size { @is_unasked_cancellation(a) and @answers[a].day == step.day }
  }
}

// Says that no request to set `term` was confirmed after `since` and by `day`, nor on `since`
// itself unless it was asked for no later than `rank`.
spec fn History.is_unchanged(self, term: Term, since: Day, rank: Int, day: Day) -> Bool {
  every r in 0..@requests.size {
    if sets(@requests[r].change, term) and @confirmed_on(r) is some(on) and on <= day {
      on < since or (on == since and r <= rank)
    }
  }
}

// Says that the bank cancelled the slip on `since`, and hadn't registered it again by `day`.
spec fn History.is_cancelled(self, since: Day, day: Day) -> Bool {
  on_request = any r in 0..@requests.size {
    @requests[r].change is :cancel
      and @confirmed_on(r) == since
      and @is_unchanged(:amount_and_charges, since, r, day)
  }

  unasked = any a in 0..@answers.size {
    @is_unasked_cancellation(a)
      and @answers[a].day == since
      and @is_unchanged(:amount_and_charges, since, @requests.size, day)
  }

  since <= day and (on_request or unasked)
}
