// Which of a history's changes took effect, and how they left the slip.
part of history

// The changes that took effect. Those of one day are in the order in which they were asked for,
// since a bank may sort its return by code.
pub fn History.steps(self) -> List<Step> {
  claim every step in result { @backs(step) }
  claim every r in 0..@requests.size {
    if @confirmed_on(r) is some(day) {
      result.has(Step { day, rank: r, change: @requests[r].change })
    }
  }

  claim every a in 0..@answers.size {
    if @is_unasked_cancellation(a) {
      result.has(Step { day: @answers[a].day, rank: @requests.size, change: :cancel })
    }
  }

  claim every j in 0..result.size {
    every i in 0..j {
      (result[i].day, result[i].rank) <= (result[j].day, result[j].rank)
    }
  }

  var steps = List<Step>()
  for r, request in @requests {
    if @answer_to(r) is some(answer) and answer.outcome.effect.confirms {
      steps.push(Step { day: answer.day, rank: r, change: request.change })
    }
  }

  for day in unasked_cancellations(self) {
    steps.push(Step { day, rank: @requests.size, change: :cancel })
  }

  steps.sort_by(step => (step.day, step.rank))
  steps
}

pub fn History.standing_on(self, day: Day) -> Standing {
  claim (result.terms is not none) == any r in 0..@requests.size {
    @requests[r].change is :register(_) and @confirmed_on(r) is some(on) and on <= day
  }

  // Each term is as a request asked, which is the last of its kind to be confirmed by then.
  claim if result.terms is some(terms) {
    every term: Term {
      any r in 0..@requests.size {
        is_as_asked(terms, term, @requests[r].change)
          and @confirmed_on(r) is some(since)
          and @requests[r].place.source.created <= since <= day
          and @is_unchanged(term, since, r, day)
      }
    }
  }

  // The slip is cancelled exactly when a cancellation stands, and from the first that does.
  claim if result.cancelled is some(since) { @is_cancelled(since, day) }
  claim every since: Day {
    if @is_cancelled(since, day) { result.cancelled is some(first) and first <= since }
  }

  // While the bank was counting on a payment that bounced, only a request can have ended the debt.
  claim if result.cancelled is some(since) and @is_during_bounce(since) {
    any r in 0..@requests.size { @requests[r].change is :cancel and @confirmed_on(r) == since }
  }

  standing_on(@steps(), day)
}

// Whether the slip has a lapse, with no registration confirmed on a later day.
pub fn History.has_lapsed(self) -> Bool {
  claim result == any answer in @answers {
    answer.is_lapse and every r in 0..@requests.size {
      if @requests[r].change is :register(_) and @confirmed_on(r) is some(on) { on <= answer.day }
    }
  }

  latest = @answers.filter_map(answer => if answer.is_lapse { answer.day } else { none }).max()
    else return false
  not @steps().any(step => step.change is :register(_) and step.day > latest)
}
