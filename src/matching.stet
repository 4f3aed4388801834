// Decides which of a slip's requests each answer is about. A return names only the slip and the
// kind of instruction, and a rejection may not even name that.
import ./answers { Answer, Echo }
import ./calendar { Day }
import ./money { Cents }
import ./requests { Change, Request }
import ./tables { Effect }
import ./terms { Discount }

// A confirmation that repeats other terms than were asked for confirms something else. A rejection
// may repeat either the old terms or the new, so it's not held to them.
pub fn fits(request: Request, answer: Answer) -> Bool {
  claim result
    == (request.place.source.created <= answer.day
      and not answer.is_lapse
      and answer.outcome.answers.has(request.instruction.code)
      and not (answer.outcome.effect is :confirmation | :write_off
        and contradicts(answer.echo, request.change)))

  request.sent() <= answer.day
    and not answer.is_lapse
    and answer.outcome.answers.has(request.instruction.code)
    and (not answer.outcome.effect.confirms or repeats_terms(request, answer))
}

// Says that the bank repeats something other than what was asked for. It goes term by term, so that
// no kind of request is let off one that it asks for.
spec fn contradicts(echo: Echo, change: Change) -> Bool {
  (change is :register(terms) and echo.amount is some(amount) and amount != terms.amount)
    or (asked_due(change) is some(asked) and echo.due is some(due) and due != asked)
    or (asked_rebate(change) is some(cents) and echo.rebate is some(rebate) and rebate != cents)
    or (asked_discounts(change) is some(discounts) and every discount in discounts {
      discount.price is :fixed(fixed) and echo.discount is some(given) and given != fixed
    })
}

spec fn asked_due(change: Change) -> Day? {
  match change {
    :register(terms) => terms.due
    :change_due_date(due) => due
    else => none
  }
}

spec fn asked_rebate(change: Change) -> Cents? {
  match change {
    :register(terms) if terms.rebate > 0 => terms.rebate
    :grant_rebate(cents) => cents
    else => none
  }
}

spec fn asked_discounts(change: Change) -> List<Discount>? {
  match change {
    :register(terms) if terms.discounts.size > 0 => terms.discounts
    :grant_discount(discounts) => discounts
    else => none
  }
}

fn repeats_terms(request: Request, answer: Answer) -> Bool {
  echo = answer.echo
  match request.change {
    :register(terms) => agrees(echo.amount, terms.amount)
      and agrees(echo.due, terms.due)
      and (terms.rebate == 0 or agrees(echo.rebate, terms.rebate))
      and (terms.discounts.is_empty() or could_be_one_of(terms.discounts, echo.discount))
    :change_due_date(due) => agrees(echo.due, due)
    :grant_discount(discounts) => could_be_one_of(discounts, echo.discount)
    :grant_rebate(cents) => agrees(echo.rebate, cents)
    :cancel_discount | :cancel_rebate | :cancel | :other => true
  }
}

pub fn agrees(echoed: Int?, asked: Int) -> Bool { echoed is none or echoed == asked }

// The bank repeats an amount, which says nothing certain about a rate.
fn could_be_one_of(discounts: [Discount], echoed: Cents?) -> Bool {
  discounts.any(discount => {
    if discount.price is :fixed(cents) { agrees(echoed, cents) } else { true }
  })
}

// Returns, for each request, the position of its answer. Both lists are in order of time.
pub fn match_answers(requests: [Request], answers: [Answer]) -> List<Size?> {
  claim result.size == requests.size
  claim every r in 0..requests.size {
    if result[r] is some(a) { a < answers.size and fits(requests[r], answers[a]) }
  }

  // One answer never settles two requests.
  claim every r in 0..requests.size {
    every other in 0..r { result[r] is none or result[r] != result[other] }
  }

  // A request is left unanswered only if every answer that fits it went to another.
  claim every r in 0..requests.size {
    every a in 0..answers.size {
      if result[r] is none and fits(requests[r], answers[a]) { result.has(a) }
    }
  }

  var matches = List<Size?>.filled(requests.size, none)

  // Confirmations reserve their requests from the start, and write-offs only on their own day.
  var reserved = List<Size?>.filled(requests.size, none)
  reserve(edit reserved, requests, answers, Span { first: 0, end: answers.size }, is_one_day: false)
  var first: Size = 0
  while first < answers.size {
    day = day_from(first, answers)
    reserve(edit reserved, requests, answers, day, is_one_day: true)
    for a in day.first..day.end {
      invariant every found in matches {
        if found is some(earlier) { earlier < a }
      }

      if choose(requests, matches, reserved, answers[a], a) is some(r) { matches[r] = a }
    }

    first = day.end
  }

  matches
}

// A rejection passes over a request that a later confirmation needs. A write-off may be the bank's
// own doing, so only a rejection of its own day does that for it.
table rejection_makes_way(later: Effect, is_same_day: Bool) -> Bool {
  :confirmation | _    => true
  :write_off    | true => true
  _             | _    => false
}

// The answers from position `first` until just before `end`.
data Span { first: Size, end: Size }

fn day_from(first: Size, answers: [Answer]) -> Span {
  require first < answers.size
  claim result.first == first and first < result.end <= answers.size

  size = answers[first..].find_where(answer => answer.day != answers[first].day)
  Span { first, end: first + (size else answers.size - first) }
}

// Works out which request each answer in `span` needs, if a rejection there makes way for it, and
// puts its position in `reserved`. From the last back, each takes the newest request that it fits
// and that no later one needs. That leaves the older ones, which a rejection is likelier to be
// about.
fn reserve(
  edit reserved: [Size?],
  requests: [Request],
  answers: [Answer],
  span: Span,
  is_one_day: Bool,
) {
  require reserved.size == requests.size

  // Only a rejection looks at the reservations, and only at those of later answers.
  rejection =
    answers[span.first..span.end].find_where(each => each.outcome.effect is :rejection) else return

  // What answers after the span have reserved stays theirs.
  for edit holder in reserved {
    if holder is some(a) and a < span.end { holder = none }
  }

  for a in reverse span.first + rejection..span.end {
    answer = answers[a]
    if not rejection_makes_way(answer.outcome.effect, is_one_day) { continue }
    for r, request in reverse requests {
      if reserved[r] is none and fits(request, answer) {
        reserved[r] = a
        break
      }
    }
  }
}

// The bank works in order, so an answer takes the oldest open request that it fits. But if it can,
// a rejection passes over one that's reserved for a later answer.
fn choose(
  requests: [Request],
  matches: [Size?],
  reserved: [Size?],
  answer: Answer,
  position: Size,
) -> Size? {
  require matches.size == requests.size and reserved.size == requests.size
  claim if result is some(r) {
    r < requests.size and matches[r] is none and fits(requests[r], answer)
  } else {
    every r in 0..requests.size { matches[r] is not none or not fits(requests[r], answer) }
  }

  var oldest: Size? = none
  for r, request in requests {
    if matches[r] is not none or not fits(request, answer) { continue }
    is_needed_later = reserved[r] is some(by) and by > position
    if answer.outcome.effect.confirms or not is_needed_later { return r }
    if oldest is none { oldest = r }
  }

  oldest
}

// For each request, whether its answer could as well have gone to another, with a different result.
pub fn find_guesses(requests: [Request], answers: [Answer], matches: [Size?]) -> List<Bool> {
  spare = find_spare(requests, answers, matches)
  List.filled_by(requests.size, r => {
    answer = answers[matches[r] else return false]
    (first, last) = interchangeable_range(r, answer.day, answers, matches)
    any other in 0..requests.size {
      other != r
        and (spare[other] or could_swap(requests[r], answer, answers, matches[other]))
        and fits(requests[other], answer)
        and (not ask_the_same(requests[r], requests[other]) or not first <= other <= last)
    }
  })
}

// Instructions with different codes differ even if they change no terms. Only a registration names
// the slip's payer.
fn ask_the_same(a: Request, b: Request) -> Bool {
  a.change == b.change
    and a.instruction.code == b.instruction.code
    and (a.change is not :register(_) or a.payer == b.payer)
}

// The requests that may be the ones without an answer: those that have none, and those whose answer
// fits another such request.
fn find_spare(requests: [Request], answers: [Answer], matches: [Size?]) -> List<Bool> {
  var spare = matches.map(found => found is none), to_visit = List<Size>()
  for r, is_spare in spare {
    if is_spare { to_visit.push(r) }
  }

  while to_visit.pop() is some(vacant) {
    for r, found in matches {
      if not spare[r] and found is some(a) and fits(requests[vacant], answers[a]) {
        spare[r] = true
        to_visit.push(r)
      }
    }
  }

  spare
}

// Two confirmations, or two rejections, aren't swapped, since the bank is taken to work in order.
fn could_swap(request: Request, answer: Answer, answers: [Answer], rival: Size?) -> Bool {
  other = answers[rival else return false]
  other.outcome.effect.confirms != answer.outcome.effect.confirms and fits(request, other)
}

// Which of two equal requests was answered still decides the order of that day's changes. So an
// answer can move freely only as far as the nearest requests that were answered on the same day.
fn interchangeable_range(r: Size, day: Day, answers: [Answer], matches: [Size?]) -> (Int, Int) {
  var first = r, last = r
  for other in reverse 0..r {
    first = other
    if matches[other] is some(a) and answers[a].day == day { break }
  }

  for other in r + 1..matches.size {
    last = other
    if matches[other] is some(a) and answers[a].day == day { break }
  }

  (first, last)
}
