// Everything that was asked and answered about one slip, and which answer goes with what.
part history_rules, history_steps

import ./answers { Answer }
import ./calendar { Day }
import ./matching { find_guesses, fits, match_answers }
import ./repeats { doubles_none, keeps_each, keeps_order, order_is_ignored, separate }
import ./request_order { are_in_order, sort_requests }
import ./requests { Request }
import ./reversals { are_one_to_one, match_reversals, undo_the_latest }
import ./standing { Standing, Step, Term, is_as_asked, sets, standing_on }
import ./write_offs { unasked_cancellations }

pub spec fn are_by_day(answers: [Answer]) -> Bool {
  every j in 0..answers.size {
    every i in 0..j { answers[i].day <= answers[j].day }
  }
}

// The lists are in order of time. `matches` has the position of each request's answer, and
// `undone_by` has, for each answer that's a payment, the position of the reversal that undid it.
// `repeats` has the answers that were left out because an earlier file had already given them, and
// `repeated_requests` has the same for requests.
pub type History {
  pub readonly requests: List<Request>,
  pub readonly answers: List<Answer>,
  pub readonly matches: List<Size?>,
  pub readonly undone_by: List<Size?>,
  pub readonly repeats: List<Answer>,
  pub readonly repeated_requests: List<Request>,
}
  claim are_by_day(@answers)
  claim @matches.size == @requests.size
  claim every r in 0..@requests.size {
    if @matches[r] is some(a) { a < @answers.size and fits(@requests[r], @answers[a]) }
  }
  // One answer never settles two requests.
  claim every r in 0..@requests.size {
    every other in 0..r { @matches[r] is none or @matches[r] != @matches[other] }
  }
  // A request is left unanswered only if every answer that fits it went to another.
  claim every r in 0..@requests.size {
    every a in 0..@answers.size {
      if @matches[r] is none and fits(@requests[r], @answers[a]) { @matches.has(a) }
    }
  }
  claim are_one_to_one(@answers, @undone_by)
  claim undo_the_latest(@answers, @undone_by, @answers.size)

proof fn stay_in_order(counted: [Request], sorted: [Request]) {
  require are_in_order(sorted), keeps_order(counted, sorted)
  claim are_in_order(counted)
}

pub fn History.new(take sent: List<Request>, take received: List<Answer>) -> History {
  claim is_permutation(result.requests + result.repeated_requests, old sent)
  claim keeps_each(result.requests, old sent)
  claim doubles_none(result.requests, old sent)
  claim is_permutation(result.answers + result.repeats, old received)
  claim keeps_each(result.answers, old received)
  claim doubles_none(result.answers, old received)
  claim are_in_order(result.requests)

  sort_requests(edit sent)
  received.sort_by(answer => (answer.day, answer.place.order()))
  spec sorted_requests = sent
  spec sorted_answers = received
  (requests, repeated_requests) = separate(sent)
  (answers, repeats) = separate(received)
  proof stay_in_order(requests, sorted_requests)
  proof order_is_ignored(requests, sorted_requests, old sent)
  proof order_is_ignored(answers, sorted_answers, old received)
  matches = match_answers(requests, answers)
  undone_by = match_reversals(answers)
  History { requests, answers, matches, undone_by, repeats, repeated_requests }
}

pub fn History.answer_to(self, r: Size) -> read Answer? { @answers[try @matches[r]] }

// The request that answer `a` is about.
pub fn History.request_for(self, a: Size) -> Size? { @matches.find(a) }

// A payment, a reversal, a notice or a write-off needs no request.
pub fn History.is_unmatched(self, a: Size) -> Bool {
  @answers[a].outcome.effect is :confirmation | :rejection and @request_for(a) is none
}

// The payments that haven't been undone.
pub fn History.payments(self) -> List<Answer> {
  claim result
    == range_list(0, @answers.size)
      .filter(a => @answers[a].outcome.effect is :payment and @undone_by[a] is none)
      .map(a => @answers[a])
  claim are_by_day(result)

  var payments = List<Answer>()
  for a, answer in @answers {
    if answer.outcome.effect is :payment and @undone_by[a] is none { payments.push(answer) }
  }

  payments
}

// For each request, whether the choice of its answer was a guess.
pub fn History.guesses(self) -> List<Bool> { find_guesses(@requests, @answers, @matches) }
