// What the files say about each slip, and the steps that turn that into the slips of a report.
import ./answers { Answer }
import ./balance { balance_on }
import ./calendar { Calendar, Day }
import ./history { History }
import ./instalments { instalments_of }
import ./problems { Problem }
import ./repeats { doubles_none, keeps_each }
import ./requests { Request }
import ./settlement { settle }
import ./slip_id { SlipId }
import ./slips { Slip }

pub data Entries {
  requests: List<Request> = [],
  answers: List<Answer> = [],
  problems: List<Problem> = [],
}

spec fn Entries.until(self, day: Day) -> Entries {
  Entries {
    requests: @requests.filter(request => request.place.source.created <= day),
    answers: @answers.filter(answer => answer.day <= day),
    problems: @problems,
  }
}

// Leaves out what's dated after the as-of day, and the slips that have nothing else. That has to
// come before the matching, in which a later confirmation can sway an earlier rejection.
pub fn entries_until(take entries: Map<SlipId, Entries>, as_of: Day?) -> Map<SlipId, Entries> {
  claim if as_of is some(day) {
    every id: SlipId {
      if (old entries).get(id) is some(found)
          and found.until(day).requests.size + found.until(day).answers.size > 0 {
        result.get(id) == found.until(day)
      } else {
        not result.has(id)
      }
    }
  } else {
    identical(result, old entries)
  }

  day = as_of else return entries
  for _, edit found in entries {
    invariant every id: SlipId {
      if (old entries).get(id) is some(whole) {
        entries.get(id) == if _rest.has(id) { whole } else { whole.until(day) }
      } else {
        not entries.has(id)
      }
    }

    found.requests.retain(request => request.sent() <= day)
    found.answers.retain(answer => answer.day <= day)
  }

  entries.retain((_, found) => found.requests.size + found.answers.size > 0)
  entries
}

// A damaged or unread record may have a garbled id, so it doesn't bring a slip into being.
pub fn hand_to_slips(edit entries: Map<SlipId, Entries>, problems: [Problem]) {
  claim entries.size == old entries.size
  claim every id, found in old entries {
    entries.get(id) is some(now) and now.requests == found.requests and now.answers == found.answers
  }

  claim every problem in problems {
    if problem.slip is some(id) and entries.get(id) is some(found) { found.problems.has(problem) }
  }

  for problem in problems {
    if problem.slip is some(id) and edit entries.get(id) is some(found) {
      found.problems.push(problem)
    }
  }
}

// Says that each request and each answer is counted or is a repeat, and that the right number
// count.
spec fn is_history_of(history: History, found: Entries) -> Bool {
  is_permutation(history.requests + history.repeated_requests, found.requests)
    and keeps_each(history.requests, found.requests)
    and doubles_none(history.requests, found.requests)
    and is_permutation(history.answers + history.repeats, found.answers)
    and keeps_each(history.answers, found.answers)
    and doubles_none(history.answers, found.answers)
}

pub spec fn has_a_slip_for_each(slips: [Slip], entries: Map<SlipId, Entries>) -> Bool {
  slips.size == entries.size and every id, found in entries {
    any slip in slips { slip.id == id and is_history_of(slip.history, found) }
  }
}

// Says that the slip's amounts come from its own history.
pub spec fn is_worked_out(slip: Slip, calendar: Calendar, as_of: Day?) -> Bool {
  slip.settlement == settle(instalments_of(slip.history), calendar)
    and if as_of is some(day) {
      slip.balance == balance_on(day, slip.standing, instalments_of(slip.history), calendar)
    } else {
      slip.balance is none
    }
}

// The slips are in order of their ids.
pub fn build_slips(
  take entries: Map<SlipId, Entries>,
  calendar: Calendar,
  as_of: Day?,
) -> List<Slip> {
  claim has_a_slip_for_each(result, old entries)
  claim every slip in result { is_worked_out(slip, calendar, as_of) }
  claim every slip in result { (old entries).get(slip.id)?.problems == slip.problems }

  var slips = List<Slip>()
  for id, found in take entries {
    history = History(take found.requests, take found.answers)
    slips.push(Slip(id, history, take found.problems, calendar, as_of))
  }

  slips.sort_with((a, b) => a.id < b.id)
  slips
}
