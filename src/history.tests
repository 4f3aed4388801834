import ./dates { march }
import ./events { answered, asked, place }
import ./sources { Place, Source }
import ./terms { Discount, Terms }

fn original() -> Terms { Terms { amount: 100_000, due: march(10) } }

// The history of a slip that was registered on the 2nd.
fn registered(requests: [Request], answers: [Answer]) -> History {
  History([asked(1, :register(original()))] + requests, [answered(2, "02")] + answers)
}

test "a slip has no terms until its registration is confirmed" {
  expect registered([], []).standing_on(march(1)).terms is none
  expect registered([], []).standing_on(march(2)).terms == original()
  expect History([asked(1, :register(original()))], [answered(2, "03")]).steps() == []
}

test "a change begins on the day that it's confirmed" {
  history = registered([asked(3, :change_due_date(march(20)))], [answered(6, "14")])
  expect history.standing_on(march(5)).terms?.due == march(10)
  expect history.standing_on(march(6)).terms?.due == march(20)
}

test "a change that's rejected or unanswered, or a confirmation of nothing, changes nothing" {
  extension = asked(3, :change_due_date(march(20)))
  history = match each(0..3) {
    0 => registered([extension], [answered(6, "26")])
    1 => registered([extension], [])
    else => registered([], [answered(6, "14")])
  }

  expect history.standing_on(march(31)) == Standing { terms: original() }
}

test "a discount and a rebate last until they're cancelled" {
  discounts: List<Discount> = [Discount { price: :fixed(500) }]
  history = registered(
    [
      asked(3, :grant_discount(discounts)),
      asked(3, :grant_rebate(70)),
      asked(5, :cancel_discount),
      asked(7, :cancel_rebate),
    ],
    [answered(4, "07"), answered(4, "12"), answered(6, "08"), answered(8, "13")],
  )

  expect history.standing_on(march(5)).terms == Terms { ..original(), discounts, rebate: 70 }
  expect history.standing_on(march(7)).terms == Terms { ..original(), rebate: 70 }
  expect history.standing_on(march(8)).terms == original()
}

test "changes that are confirmed on one day apply in the order in which they were asked for" {
  history = registered(
    [asked(4, :grant_rebate(70)), asked(3, :cancel_rebate)],
    [answered(5, "12"), answered(5, "13")],
  )

  expect history.standing_on(march(5)).terms?.rebate == 70
}

test "the bank can write a slip off unasked, and it can be registered again" {
  history = registered([asked(8, :register(original()))], [answered(5, "09"), answered(9, "02")])
  expect history.standing_on(march(4)).cancelled is none
  expect history.standing_on(march(8)).cancelled == march(5)
  expect history.standing_on(march(9)).cancelled is none
}

test "a slip is cancelled from its first cancellation" {
  history = registered([asked(6, :cancel)], [answered(5, "09"), answered(7, "09")])
  expect history.standing_on(march(31)).cancelled == march(5)
}

test "a change that's confirmed before the registration, or a protest, leaves the terms alone" {
  history = History(
    [asked(1, :register(original())), asked(1, :grant_rebate(70)), asked(4, :other)],
    [answered(2, "12"), answered(3, "02"), answered(5, "19")],
  )

  expect history.standing_on(march(2)) == Standing {}
  expect history.standing_on(march(31)) == Standing { terms: original() }
}

test "an event counts as many times as any one file has it" {
  payment = Answer { ..answered(5, "06"), paid: 100 }
  resent = Answer { ..payment, place: place(6) }
  expect History([], [payment, payment]).answers.size == 2
  expect History([], [resent, payment]).repeats == [resent]
  expect History([], [payment, resent, resent]).answers.size == 2
  expect History([], [payment, Answer { ..resent, paid: 101 }]).answers.size == 2
}

fn in_file(name: Str, request: Request) -> Request {
  source = Source { ..request.place.source, name }
  Request { ..request, place: Place { ..request.place, source: Frozen.of(source) } }
}

test "an instruction under one header counts as often as any one file has it, the first by name" {
  first = in_file("a", asked(3, :grant_rebate(70)))
  second = in_file("b", Request { ..first, payer: "ANA" })
  history = History([second, second, first], [])
  expect history.requests == [first, second] and history.repeated_requests == [second]

  ana = Request { ..asked(3, :register(original())), payer: "ANA" }
  expect History([ana, in_file("b", Request { ..ana, payer: "BIA" })], []).requests.size == 2
  expect History([first, Request { ..second, change: :grant_rebate(71) }], []).requests.size == 2
}
