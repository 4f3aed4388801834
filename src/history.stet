// Everything that was asked and answered about one slip, and which changes took effect.
import ./answers { Answer, Event }
import ./calendar { Day }
import ./matching { find_guesses, fits, match_answers }
import ./requests { Request }
import ./standing { Standing, Step, sets_due_date, standing_on }

// The lists are in order of time. `matches` has the position of each request's answer, and
// `repeats` has the answers that were left out because an earlier file had already given them.
pub type History {
  pub readonly requests: List<Request>,
  pub readonly answers: List<Answer>,
  pub readonly matches: List<Size?>,
  pub readonly repeats: List<Answer>,
}
  claim @matches.size == @requests.size
  claim every r in 0..@requests.size {
    if @matches[r] is some(a) { a < @answers.size and fits(@requests[r], @answers[a]) }
  }

pub fn History.new(take requests: List<Request>, take received: List<Answer>) -> History {
  requests.sort_by(request => request.place.order())
  received.sort_by(answer => (answer.day, answer.place.order()))
  (answers, repeats) = separate_repeats(received)
  matches = match_answers(requests, answers)
  History { requests, answers, matches, repeats }
}

// A bank may send a return again under a new header. But a payer may also pay twice in a day, so an
// event counts as many times as any one file has it.
fn separate_repeats(take received: List<Answer>) -> (List<Answer>, List<Answer>) {
  var answers = List<Answer>(), repeats = List<Answer>()
  var times_counted = Map<Event, Int>(), times_in_file = Map<(Event, Text), Int>()
  for answer in take received {
    event = answer.event()
    edit in_file = times_in_file.get_or_insert((event, answer.place.source.name), 0)
    edit counted = times_counted.get_or_insert(event, 0)
    in_file += 1
    if in_file > counted {
      counted += 1
      answers.push(answer)
    } else {
      repeats.push(answer)
    }
  }

  (answers, repeats)
}

pub fn History.answer_to(self, r: Size) -> read Answer? { @answers[try @matches[r]] }

// The request that answer `a` is about.
pub fn History.request_for(self, a: Size) -> Size? { @matches.find(a) }

// A payment, a notice or a write-off needs no request.
pub fn History.is_unmatched(self, a: Size) -> Bool {
  @answers[a].outcome.effect is :confirmation | :rejection and @request_for(a) is none
}

pub fn History.has_unmatched_answer(self) -> Bool {
  any a in 0..@answers.size { @is_unmatched(a) }
}

// For each request, whether the choice of its answer was a guess.
pub fn History.guesses(self) -> List<Bool> { find_guesses(@requests, @answers, @matches) }

// Says that a return confirmed request `r` on that day.
spec fn History.confirmed_on(self, r: Int, day: Day) -> Bool {
  @matches[r] is some(a) and @answers[a].outcome.effect.confirms and @answers[a].day == day
}

spec fn History.written_off_on(self, day: Day) -> Bool {
  any answer in @answers { answer.outcome.effect is :write_off and answer.day == day }
}

spec fn History.backs(self, step: Step) -> Bool {
  (any r in 0..@requests.size {
    @requests[r].change == step.change and @confirmed_on(r, step.day)
  }) or (step.change is :cancel and @written_off_on(step.day))
}

// The changes that took effect. Those of one day are in the order in which they were asked for,
// since a bank may sort its return by code.
pub fn History.steps(self) -> List<Step> {
  claim every step in result { @backs(step) }
  claim every r in 0..@requests.size {
    if @matches[r] is some(a) and @answers[a].outcome.effect.confirms {
      result.has(Step { day: @answers[a].day, change: @requests[r].change })
    }
  }

  var steps = List<Step>()
  for r, request in @requests {
    if @answer_to(r) is some(answer) and answer.outcome.effect.confirms {
      steps.push(Step { day: answer.day, change: request.change })
    }
  }

  for a, answer in @answers {
    if answer.outcome.effect is :write_off and @request_for(a) is none {
      steps.push(Step { day: answer.day, change: :cancel })
    }
  }

  steps.sort_by(step => step.day)
  steps
}

pub fn History.standing_on(self, day: Day) -> Standing {
  // Nobody is held to a due date that the bank hadn't confirmed by then.
  claim if result.terms is some(terms) {
    any r in 0..@requests.size {
      sets_due_date(@requests[r].change, terms.due)
        and @matches[r] is some(a)
        and @answers[a].outcome.effect.confirms
        and @requests[r].sent() <= @answers[a].day <= day
    }
  }

  standing_on(@steps(), day)
}
