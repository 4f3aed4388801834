// Everything that was asked and answered about one slip, and which changes took effect.
import ./answers { Answer }
import ./calendar { Day }
import ./matching { find_guesses, fits, match_answers }
import ./repeats { doubles_none, keeps_each, keeps_order, order_is_ignored, separate }
import ./request_order { are_in_order, sort_requests }
import ./requests { Request }
import ./reversals { are_one_to_one, match_reversals, undo_the_latest }
import ./standing { Standing, Step, Term, is_as_asked, sets, standing_on }
import ./write_offs { unasked_cancellations }

pub spec fn are_by_day(answers: [Answer]) -> Bool {
  every j in 0..answers.size {
    every i in 0..j { answers[i].day <= answers[j].day }
  }
}

// The lists are in order of time. `matches` has the position of each request's answer, and
// `undone_by` has, for each answer that's a payment, the position of the reversal that undid it.
// `repeats` has the answers that were left out because an earlier file had already given them, and
// `repeated_requests` has the same for requests.
pub type History {
  pub readonly requests: List<Request>,
  pub readonly answers: List<Answer>,
  pub readonly matches: List<Size?>,
  pub readonly undone_by: List<Size?>,
  pub readonly repeats: List<Answer>,
  pub readonly repeated_requests: List<Request>,
}
  claim are_by_day(@answers)
  claim @matches.size == @requests.size
  claim every r in 0..@requests.size {
    if @matches[r] is some(a) { a < @answers.size and fits(@requests[r], @answers[a]) }
  }
  // One answer never settles two requests.
  claim every r in 0..@requests.size {
    every other in 0..r { @matches[r] is none or @matches[r] != @matches[other] }
  }
  // A request is left unanswered only if every answer that fits it went to another.
  claim every r in 0..@requests.size {
    every a in 0..@answers.size {
      if @matches[r] is none and fits(@requests[r], @answers[a]) { @matches.has(a) }
    }
  }
  claim are_one_to_one(@answers, @undone_by)
  claim undo_the_latest(@answers, @undone_by, @answers.size)

proof fn stay_in_order(counted: [Request], sorted: [Request]) {
  require are_in_order(sorted), keeps_order(counted, sorted)
  claim are_in_order(counted)
}

pub fn History.new(take sent: List<Request>, take received: List<Answer>) -> History {
  claim is_permutation(result.requests + result.repeated_requests, old sent)
  claim keeps_each(result.requests, old sent)
  claim doubles_none(result.requests, old sent)
  claim is_permutation(result.answers + result.repeats, old received)
  claim keeps_each(result.answers, old received)
  claim doubles_none(result.answers, old received)
  claim are_in_order(result.requests)

  sort_requests(edit sent)
  received.sort_by(answer => (answer.day, answer.place.order()))
  spec sorted_requests = sent
  spec sorted_answers = received
  (requests, repeated_requests) = separate(sent)
  (answers, repeats) = separate(received)
  proof stay_in_order(requests, sorted_requests)
  proof order_is_ignored(requests, sorted_requests, old sent)
  proof order_is_ignored(answers, sorted_answers, old received)
  matches = match_answers(requests, answers)
  undone_by = match_reversals(answers)
  History { requests, answers, matches, undone_by, repeats, repeated_requests }
}

pub fn History.answer_to(self, r: Size) -> read Answer? { @answers[try @matches[r]] }

// The request that answer `a` is about.
pub fn History.request_for(self, a: Size) -> Size? { @matches.find(a) }

// A payment, a reversal, a notice or a write-off needs no request.
pub fn History.is_unmatched(self, a: Size) -> Bool {
  @answers[a].outcome.effect is :confirmation | :rejection and @request_for(a) is none
}

// The payments that haven't been undone.
pub fn History.payments(self) -> List<Answer> {
  claim result
    == range_list(0, @answers.size)
      .filter(a => @answers[a].outcome.effect is :payment and @undone_by[a] is none)
      .map(a => @answers[a])
  claim are_by_day(result)

  var payments = List<Answer>()
  for a, answer in @answers {
    if answer.outcome.effect is :payment and @undone_by[a] is none { payments.push(answer) }
  }

  payments
}

// For each request, whether the choice of its answer was a guess.
pub fn History.guesses(self) -> List<Bool> { find_guesses(@requests, @answers, @matches) }

// The day on which a return confirmed request `r`, if one did.
spec fn History.confirmed_on(self, r: Int) -> Day? {
  answer = @answers[try @matches[r]]
  if answer.outcome.effect is :confirmation | :write_off { answer.day } else { none }
}

// Says that `day` is from a payment's day to that of the reversal that undid it.
pub spec fn History.is_during_bounce(self, day: Day) -> Bool {
  any p in 0..@answers.size {
    @undone_by[p] is some(r) and @answers[p].day <= day <= @answers[r].day
  }
}

pub spec fn History.is_unasked_cancellation(self, a: Int) -> Bool {
  @answers[a].outcome.effect is :write_off
    and not @answers[a].is_lapse
    and not @is_during_bounce(@answers[a].day)
    and every found in @matches { found != a }
}

// Says that the bank made this change. One that was asked for has its request's position as its
// rank, and a cancellation that wasn't comes after them all.
spec fn History.backs(self, step: Step) -> Bool {
  if step.rank < @requests.size {
    @confirmed_on(step.rank) == step.day and @requests[step.rank].change == step.change
  } else {
    step.rank == @requests.size
      and step.change is :cancel
      and any a in 0..@answers.size { @is_unasked_cancellation(a) and @answers[a].day == step.day }
  }
}

// The changes that took effect. Those of one day are in the order in which they were asked for,
// since a bank may sort its return by code.
pub fn History.steps(self) -> List<Step> {
  claim every step in result { @backs(step) }
  claim every r in 0..@requests.size {
    if @confirmed_on(r) is some(day) {
      result.has(Step { day, rank: r, change: @requests[r].change })
    }
  }

  claim every a in 0..@answers.size {
    if @is_unasked_cancellation(a) {
      result.has(Step { day: @answers[a].day, rank: @requests.size, change: :cancel })
    }
  }

  claim every j in 0..result.size {
    every i in 0..j {
      (result[i].day, result[i].rank) <= (result[j].day, result[j].rank)
    }
  }

  var steps = List<Step>()
  for r, request in @requests {
    if @answer_to(r) is some(answer) and answer.outcome.effect.confirms {
      steps.push(Step { day: answer.day, rank: r, change: request.change })
    }
  }

  for day in unasked_cancellations(self) {
    steps.push(Step { day, rank: @requests.size, change: :cancel })
  }

  steps.sort_by(step => (step.day, step.rank))
  steps
}

// Whether the slip has a lapse, with no registration confirmed on a later day.
pub fn History.has_lapsed(self) -> Bool {
  claim result == any answer in @answers {
    answer.is_lapse and every r in 0..@requests.size {
      if @requests[r].change is :register(_) and @confirmed_on(r) is some(on) { on <= answer.day }
    }
  }

  latest = @answers.filter_map(answer => if answer.is_lapse { answer.day } else { none }).max()
    else return false
  not @steps().any(step => step.change is :register(_) and step.day > latest)
}

// Says that no request to set `term` was confirmed after `since` and by `day`, nor on `since`
// itself unless it was asked for no later than `rank`.
spec fn History.is_unchanged(self, term: Term, since: Day, rank: Int, day: Day) -> Bool {
  every r in 0..@requests.size {
    if sets(@requests[r].change, term) and @confirmed_on(r) is some(on) and on <= day {
      on < since or (on == since and r <= rank)
    }
  }
}

// Says that the bank cancelled the slip on `since`, and hadn't registered it again by `day`.
spec fn History.is_cancelled(self, since: Day, day: Day) -> Bool {
  on_request = any r in 0..@requests.size {
    @requests[r].change is :cancel
      and @confirmed_on(r) == since
      and @is_unchanged(:amount_and_charges, since, r, day)
  }

  unasked = any a in 0..@answers.size {
    @is_unasked_cancellation(a)
      and @answers[a].day == since
      and @is_unchanged(:amount_and_charges, since, @requests.size, day)
  }

  since <= day and (on_request or unasked)
}

pub fn History.standing_on(self, day: Day) -> Standing {
  claim (result.terms is not none) == any r in 0..@requests.size {
    @requests[r].change is :register(_) and @confirmed_on(r) is some(on) and on <= day
  }

  // Each term is as a request asked, which is the last of its kind to be confirmed by then.
  claim if result.terms is some(terms) {
    every term: Term {
      any r in 0..@requests.size {
        is_as_asked(terms, term, @requests[r].change)
          and @confirmed_on(r) is some(since)
          and @requests[r].place.source.created <= since <= day
          and @is_unchanged(term, since, r, day)
      }
    }
  }

  // The slip is cancelled exactly when a cancellation stands, and from the first that does.
  claim if result.cancelled is some(since) { @is_cancelled(since, day) }
  claim every since: Day {
    if @is_cancelled(since, day) { result.cancelled is some(first) and first <= since }
  }

  // While the bank was counting on a payment that bounced, only a request can have ended the debt.
  claim if result.cancelled is some(since) and @is_during_bounce(since) {
    any r in 0..@requests.size { @requests[r].change is :cancel and @confirmed_on(r) == since }
  }

  standing_on(@steps(), day)
}
