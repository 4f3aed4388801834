// What each of a slip's write-offs does.
import ./calendar { Day }
import ./history { History }

type Role =
  | lapse      // The bank has dropped the slip for its age, and the debt stands.
  | confirms   // It answers a request to cancel, which takes effect as any other request does.
  | in_bounce  // It may have been for a payment that then bounced, so it cancels nothing.
  | cancels    // The bank has cancelled the slip unasked.

// From a payment's day to that of the reversal that undid it. Some banks write off what's been
// paid, so a write-off on one of those days may have been for the payment.
data Bounce { paid: Day, undone: Day }

fn Bounce.spans(self, day: Day) -> Bool { @paid <= day <= @undone }

fn bounces_of(history: History) -> List<Bounce> {
  claim every day: Day {
    result.any(bounce => bounce.spans(day)) == history.is_during_bounce(day)
  }

  var bounces = List<Bounce>()
  for p, payment in history.answers {
    if history.undone_by[p] is some(r) {
      bounces.push(Bounce { paid: payment.day, undone: history.answers[r].day })
    }
  }

  bounces
}

// None if answer `a` isn't a write-off.
fn role_of(history: History, a: Size, bounces: [Bounce]) -> Role? {
  answer = history.answers[a]
  if answer.outcome.effect is not :write_off { return none }
  if answer.is_lapse { return :lapse }
  if history.request_for(a) is not none { return :confirms }
  if bounces.any(bounce => bounce.spans(answer.day)) { :in_bounce } else { :cancels }
}

// The days on which the bank cancelled the slip unasked.
pub fn unasked_cancellations(history: History) -> List<Day> {
  claim every day: Day {
    result.has(day) == any a, answer in history.answers {
      history.is_unasked_cancellation(a) and answer.day == day
    }
  }

  bounces = bounces_of(history)
  var days = List<Day>()
  for a, answer in history.answers {
    if role_of(history, a, bounces) is some(:cancels) { days.push(answer.day) }
  }

  days
}

pub fn has_write_off_in_doubt(history: History) -> Bool {
  bounces = bounces_of(history)
  any a, answer in history.answers {
    match role_of(history, a, bounces) {
      none | some(:lapse) => false
      some(:in_bounce) => true

      // A reason that the tables lack may have been a lapse.
      some(:confirms | :cancels) => answer.has_unknown_reason
    }
  }
}
