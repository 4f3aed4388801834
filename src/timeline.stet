// Words a slip's history, with a line for each request and each answer.
import ./answers { Answer }
import ./calendar { Day }
import ./history { History }
import ./money
import ./requests { Change, Request }
import ./sources { Place }
import ./tables { Tables }
import ./terms { Charge, Discount, Price, Terms }

data Event { day: Day, verb: Text, details: Text }

// Within a day, the requests come first.
pub fn lines(history: History, tables: Tables) -> List<Text> {
  var events = List<Event>()
  guesses = history.guesses()
  for r, request in history.requests {
    fate = if history.answer_to(r) is some(answer) {
      verdict = if answer.outcome.effect.confirms { "confirmed" } else { "rejected" }
      "{if guesses[r] { "probably " } else { "" }}{verdict} by {show_place(answer.place)}"
    } else {
      "unanswered"
    }

    details = "{describe_request(request)}, {fate}"
    events.push(Event { day: request.sent(), verb: "sent", details })
  }

  for request in history.repeated_requests {
    details = describe_request(request) + ", a repeat that isn't counted"
    events.push(Event { day: request.sent(), verb: "sent", details })
  }

  for a, answer in history.answers {
    details = describe_answer(answer, tables) + remark_on(history, a)
    events.push(Event { day: answer.day, verb: "bank", details })
  }

  for answer in history.repeats {
    details = describe_answer(answer, tables) + ", a repeat that isn't counted"
    events.push(Event { day: answer.day, verb: "bank", details })
  }

  events.sort_by(event => event.day)
  events.map(event => "{calendar.show(event.day)} {event.verb} {event.details}")
}

fn remark_on(history: History, a: Size) -> Text {
  if history.is_unmatched(a) { return ", which fits no instruction" }
  if history.undone_by[a] is some(r) {
    return ", reversed by {show_place(history.answers[r].place)}"
  }

  is_idle = history.answers[a].outcome.effect is :reversal and not history.undone_by.has(a)
  if is_idle { ", which fits no payment" } else { "" }
}

pub fn show_place(place: Place) -> Text { "{place.source.name}:{place.line}" }

fn describe_request(request: Request) -> Text {
  instruction = request.instruction
  title = "{show_place(request.place)} {instruction.code} {instruction.description}"
  with_details(title, describe_change(request.change))
}

fn describe_answer(answer: Answer, tables: Tables) -> Text {
  outcome = answer.outcome
  var details = answer.reasons.map(code => tables.describe_reason(outcome, code))
  if outcome.effect is :payment { details.insert(0, "paid {money.show(answer.paid)}") }
  if outcome.effect is :reversal { details.insert(0, "reversed {money.show(answer.paid)}") }
  with_details("{show_place(answer.place)} {outcome.code} {outcome.description}", details)
}

fn with_details(title: Str, details: [Text]) -> Text {
  if details.is_empty() { title } else { "{title} ({details.join("; ")})" }
}

fn describe_change(change: Change) -> List<Text> {
  match change {
    :register(terms) => describe_terms(terms)
    :change_due_date(due) => ["due {calendar.show(due)}"]
    :grant_discount(discounts) => discounts.map(describe_discount)
    :grant_rebate(cents) => ["rebate {money.show(cents)}"]
    :cancel_discount | :cancel_rebate | :cancel | :other => []
  }
}

pub fn describe_terms(terms: Terms) -> List<Text> {
  var parts: List<Text> = ["{money.show(terms.amount)} due {calendar.show(terms.due)}"]
  if terms.rebate > 0 { parts.push("rebate {money.show(terms.rebate)}") }
  parts.append(terms.discounts.map(describe_discount))
  if terms.fine is some(fine) { parts.push("fine {describe_charge(fine)}") }
  if terms.interest is some(interest) { parts.push("interest {describe_charge(interest)}") }
  parts
}

fn describe_discount(discount: Discount) -> Text {
  until = if discount.until is some(day) { calendar.show(day) } else { "due" }
  "discount {describe_price(discount.price)} until {until}"
}

fn describe_charge(charge: Charge) -> Text {
  price = describe_price(charge.price)
  if charge.from is some(day) { "{price} from {calendar.show(day)}" } else { price }
}

fn describe_price(price: Price) -> Text {
  match price {
    :fixed(cents) => money.show(cents)
    :percent(rate) => "{money.show(rate)}%"
    :per_day(cents) => "{money.show(cents)} a day"
    :percent_per_month(rate) => "{money.show(rate)}% a month"
  }
}
