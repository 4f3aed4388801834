// The marks that call for a person to review a slip.
part of slips

// A reason why the status may be wrong.
pub table Doubt      | message: Str {
  records_set_aside  | "some of its records were set aside"
  unmatched_answer   | "an answer fits no instruction"
  guessed_match      | "an answer fits more than one instruction"
  repeated_answer    | "an answer came in more than one file"
  similar_payments   | "payments of the same day and amount were counted from different files"
  registered_again   | "it was registered more than once"
  holidays_unknown   | "the tables have no holidays for the year of its payment or of an earlier deadline"
  terms_differ       | "a payment repeats other terms than those in force"
  reversal_in_doubt  | "a reversal fits no payment, or payments of different days"
  write_off_in_doubt | "a write-off may or may not have ended the debt"
}

pub fn Slip.doubts(self) -> List<Doubt> {
  // A record that was left out, or a verdict that changed nothing, always calls for a review.
  claim result.has(:records_set_aside) == (@problems.size > 0)
  claim result.has(:repeated_answer) == (@history.repeats.size > 0)
  claim result.has(:unmatched_answer) == any a in 0..@history.answers.size {
    @history.answers[a].outcome.effect is :confirmation | :rejection
      and every found in @history.matches { found != a }
  }

  claim result.has(:holidays_unknown) == @lacks_holidays

  // Whatever else the bank changes when it sends a payment again, it isn't doubled in silence.
  claim every a in @history.answers {
    every b in @history.answers {
      if a.outcome.effect is :payment
          and b.outcome.effect is :payment
          and (a.day, a.paid) == (b.day, b.paid)
          and a.place.source.name != b.place.source.name {
        result.size > 0
      }
    }
  }

  // Nobody is judged in silence by other terms than the bank says that they paid under.
  claim result.has(:terms_differ) == any answer in @history.answers {
    answer.outcome.effect is :payment
      and @history.standing_on(answer.day).terms is some(terms)
      and ((answer.echo.due is some(due) and due != terms.due)
        or (answer.echo.amount is some(amount) and amount != terms.amount))
  }

  claim result.has(:reversal_in_doubt) == any a in 0..@history.answers.size {
    @history.answers[a].outcome.effect is :reversal
      and is_in_doubt(@history.answers, @history.undone_by, a)
  }

  claim result.has(:write_off_in_doubt) == any a, answer in @history.answers {
    answer.outcome.effect is :write_off
      and not answer.is_lapse
      and (answer.has_unknown_reason
        or (@history.is_during_bounce(answer.day) and not @history.matches.has(a)))
  }

  Doubt.all.filter(doubt => @has_doubt(doubt))
}

fn Slip.has_doubt(self, doubt: Doubt) -> Bool {
  history = @history
  match doubt {
    :records_set_aside => not @problems.is_empty()
    :unmatched_answer => has_unmatched_answer(history)
    :guessed_match => history.guesses().has(true)
    :repeated_answer => not history.repeats.is_empty()
    :similar_payments => has_similar_payments(history)
    :registered_again => is_registered_again(history)
    :holidays_unknown => @lacks_holidays
    :terms_differ => has_payment_under_other_terms(history)
    :reversal_in_doubt => has_reversal_in_doubt(history)
    :write_off_in_doubt => has_write_off_in_doubt(history)
  }
}

fn has_unmatched_answer(history: History) -> Bool {
  any a in 0..history.answers.size { history.is_unmatched(a) }
}

// Two payments, undone or not, of which one may be the other sent again with other details.
fn has_similar_payments(history: History) -> Bool {
  claim result == any a in history.answers {
    any b in history.answers {
      a.outcome.effect is :payment
        and b.outcome.effect is :payment
        and (a.day, a.paid) == (b.day, b.paid)
        and a.place.source.name != b.place.source.name
    }
  }

  var files = Map<(Day, Cents), Text>()
  for at, answer in history.answers {
    invariant every done in history.answers[..at] {
      if done.outcome.effect is :payment {
        files.get((done.day, done.paid)) == done.place.source.name
      }
    }

    invariant every key, name in files {
      any done in history.answers[..at] {
        done.outcome.effect is :payment
          and (done.day, done.paid) == key
          and done.place.source.name == name
      }
    }

    if answer.outcome.effect is not :payment { continue }
    file = answer.place.source.name
    if files.get_or_insert((answer.day, answer.paid), file) != file { return true }
  }

  false
}

fn is_registered_again(history: History) -> Bool {
  history.steps().count(step => step.change is :register(_)) > 1
}

// Whether a payment repeats another due date or amount than was in force on its own day.
fn has_payment_under_other_terms(history: History) -> Bool {
  steps = history.steps()
  history.answers.any(answer => {
    answer.outcome.effect is :payment
      and standing_on(steps, answer.day).terms is some(terms)
      and not (agrees(answer.echo.due, terms.due) and agrees(answer.echo.amount, terms.amount))
  })
}

fn has_reversal_in_doubt(history: History) -> Bool {
  any a in 0..history.answers.size {
    history.answers[a].outcome.effect is :reversal
      and is_in_doubt(history.answers, history.undone_by, a)
  }
}
