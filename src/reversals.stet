// Decides which of a slip's payments each reversal undoes. A reversal gives only the amount.
import ./answers { Answer }

pub fn could_undo(reversal: Answer, payment: Answer) -> Bool {
  payment.paid == reversal.paid
    and payment.day <= reversal.day
    and payment.outcome.effect is :payment
    and reversal.outcome.effect is :reversal
}

// Says that reversal `r` fits payment `p`, which no reversal before it had undone.
pub spec fn fits_in_turn(answers: [Answer], undone_by: [Size?], r: Int, p: Int) -> Bool {
  could_undo(answers[r], answers[p]) and not (undone_by[p] is some(by) and by < r)
}

// Says that each reversal undoes at most one payment, of its own amount and from no later day.
pub spec fn are_one_to_one(answers: [Answer], undone_by: [Size?]) -> Bool {
  undone_by.size == answers.size and every p in 0..answers.size {
    if undone_by[p] is some(r) {
      r < answers.size
        and answers[r].outcome.effect is :reversal
        and answers[p].outcome.effect is :payment
        and answers[p].paid == answers[r].paid
        and answers[p].day <= answers[r].day
        and every other in 0..p { undone_by[other] != r }
    }
  }
}

// Says that payment `chosen` is the later of the two, but that an earlier day than the reversal's
// goes before its own.
spec fn is_preferred(answers: [Answer], r: Int, chosen: Int, other: Int) -> Bool {
  (answers[chosen].day < answers[r].day, chosen) >= (answers[other].day < answers[r].day, other)
}

// Says that each reversal before `end` undoes the payment that it should, if any fits.
pub spec fn undo_the_latest(answers: [Answer], undone_by: [Size?], end: Int) -> Bool {
  every r in 0..end {
    every p in 0..answers.size {
      if fits_in_turn(answers, undone_by, r, p) {
        any chosen in 0..answers.size {
          undone_by[chosen] == r and is_preferred(answers, r, chosen, p)
        }
      }
    }
  }
}

// Returns, for each answer, the position of the reversal that undid it. The answers are in order of
// time.
pub fn match_reversals(answers: [Answer]) -> List<Size?> {
  claim are_one_to_one(answers, result)
  claim undo_the_latest(answers, result, answers.size)

  var undone_by = List<Size?>.filled(answers.size, none)
  for r, answer in answers {
    invariant every found in undone_by {
      if found is some(earlier) { earlier < r }
    }

    if answer.outcome.effect is not :reversal { continue }
    if choose(answers, undone_by, r) is some(p) { undone_by[p] = r }
  }

  undone_by
}

fn choose(answers: [Answer], undone_by: [Size?], r: Size) -> Size? {
  require undone_by.size == answers.size and r < answers.size
  claim if result is some(p) {
    p < answers.size and undone_by[p] is none and could_undo(answers[r], answers[p])
  }

  claim every p in 0..answers.size {
    if undone_by[p] is none and could_undo(answers[r], answers[p]) {
      result is some(chosen) and is_preferred(answers, r, chosen, p)
    }
  }

  var same_day: Size? = none
  for p, payment in reverse answers {
    invariant if same_day is some(found) {
      p <= found < answers.size
        and undone_by[found] is none
        and could_undo(answers[r], answers[found])
    }

    invariant every later in p..answers.size {
      if undone_by[later] is none and could_undo(answers[r], answers[later]) {
        answers[later].day == answers[r].day and same_day is some(found) and later <= found
      }
    }

    if undone_by[p] is not none or not could_undo(answers[r], payment) { continue }
    if payment.day < answers[r].day { return p }
    if same_day is none { same_day = p }
  }

  same_day
}

// Whether reversal `r` fitted no payment when its turn came, or payments of different days.
pub fn is_in_doubt(answers: [Answer], undone_by: [Size?], r: Size) -> Bool {
  require undone_by.size == answers.size and r < answers.size
  claim result == not any p in 0..answers.size {
    fits_in_turn(answers, undone_by, r, p) and every other in 0..answers.size {
      if fits_in_turn(answers, undone_by, r, other) { answers[other].day == answers[p].day }
    }
  }

  var first: Size? = none
  for p, payment in answers {
    invariant if first is some(found) { found < p and fits_in_turn(answers, undone_by, r, found) }
    invariant every earlier in 0..p {
      if fits_in_turn(answers, undone_by, r, earlier) {
        first is some(found) and answers[earlier].day == answers[found].day
      }
    }

    was_undone = undone_by[p] is some(by) and by < r
    if was_undone or not could_undo(answers[r], payment) { continue }
    if first is some(found) and answers[found].day != payment.day { return true }
    if first is none { first = p }
  }

  first is none
}
