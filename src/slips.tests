import ./answers { Answer, Echo }
import ./dates { day, march }
import ./events { answered, asked, place, slip_id }
import ./example_tables { example_tables }
import ./money { Cents, Total }
import ./sources { Place, Source }
import ./terms { Charge, Discount, Terms }

// 1000.00, due on the 10th, with interest of 1.00 a day.
fn registration() -> Request {
  interest = Charge { price: :per_day(100) }
  asked(1, :register(Terms { amount: 100_000, due: march(10), interest }))
}

fn slip(requests: [Request], answers: [Answer]) -> Slip {
  Slip(slip_id(), History(requests, answers), [], example_tables().calendar)
}

fn registered(requests: [Request], answers: [Answer]) -> Slip {
  slip([registration()] + requests, [answered(2, "02")] + answers)
}

fn payment(on: Int, paid: Cents) -> Answer { Answer { ..answered(on, "06"), paid } }

// The status, the shortfall and the excess.
fn verdict(paid_slip: Slip) -> (Status, Total, Total) {
  settled = paid_slip.settlement else panic("it has a payment")
  (paid_slip.status(), settled.shortfall(), settled.excess())
}

test "the status of a slip that hasn't been paid" {
  expect slip([registration()], []).status() == :awaiting_registration
  expect slip([registration()], [answered(2, "03")]).status() == :registration_rejected
  expect slip([registration(), registration()], [answered(2, "03")]).status()
    == :awaiting_registration
  expect slip([], [answered(2, "11")]).status() == :unknown_terms
  expect registered([], []).status() == :open
  expect registered([asked(3, :cancel)], []).status() == :open
  expect registered([asked(3, :cancel)], [answered(4, "09")]).status() == :cancelled
}

test "a payment is compared to the cent" {
  expect verdict(registered([], [payment(12, 100_200)])) == (:paid, 0, 0)
  expect verdict(registered([], [payment(12, 100_199)])) == (:underpaid, 1, 0)
  expect verdict(registered([], [payment(12, 100_201)])) == (:overpaid, 0, 1)
}

test "an extension counts only if it was confirmed by the day of payment" {
  extension = asked(3, :change_due_date(march(20)))
  paid = payment(12, 100_000)
  expect verdict(registered([extension], [paid, answered(12, "14")])) == (:paid, 0, 0)
  expect verdict(registered([extension], [paid, answered(13, "14")])) == (:underpaid, 200, 0)
  expect verdict(registered([extension], [paid])) == (:underpaid, 200, 0)
  expect registered([extension], [paid]).unanswered() == [extension]
}

test "the day of payment is the event's, however late its file comes" {
  expect verdict(registered([], [Answer { ..payment(10, 100_000), place: place(20) }])).0 == :paid
}

test "each instalment bears its own day's charges, until the debt is fixed" {
  expect verdict(registered([], [payment(20, 40_000), payment(11, 60_000)])) == (:underpaid, 460, 0)
  expect verdict(registered([], [payment(20, 40), payment(11, 100_000)])) == (:underpaid, 60, 0)
  expect verdict(registered([], [payment(9, 100_000), payment(9, 100_000)]))
    == (:overpaid, 0, 100_000)
}

test "nothing is owed from the day after a cancellation" {
  paid = payment(6, 90_000)
  expect verdict(registered([], [answered(5, "09"), paid])) == (:paid_after_cancellation, 0, 90_000)
  expect verdict(registered([], [answered(each(6, 7), "09"), paid])) == (:underpaid, 10_000, 0)
}

test "a payment between a cancellation and a new registration bears no charges" {
  again = Request { ..registration(), place: place(14) }
  answers = [answered(11, "09"), payment(12, 50_000), answered(15, "02")]
  expect verdict(registered([again], answers)) == (:paid_after_cancellation, 0, 50_000)
  expect verdict(registered([again], answers + [payment(20, 50_000)])) == (:underpaid, 500, 0)
}

test "no debt is made up for a slip whose registration wasn't confirmed" {
  expect verdict(slip([registration()], [payment(6, 5)])) == (:paid_on_unknown_terms, 0, 0)
}

test "each reason for a review" {
  expect registered([], [answered(3, "28"), answered(4, "09"), payment(5, 1)]).doubts() == []
  expect registered([], [answered(3, each("14", "26"))]).doubts() == [:unmatched_answer]
  expect registered([asked(3, :cancel), asked(3, :other)], [answered(4, "26")]).doubts()
    == [:guessed_match]
  expect registered([], [payment(5, 1), Answer { ..payment(5, 1), place: place(6) }]).doubts()
    == [:repeated_answer]
  expect registered([registration()], [answered(3, "02")]).doubts() == [:registered_again]
}

test "a payment that may have been sent again with other details is marked for review" {
  half = Answer { ..payment(5, 50_000), reasons: ["03"] }
  again = Answer { ..half, place: place(6), reasons: ["04"] }
  expect registered([], [half, again]).doubts() == [:similar_payments]

  // One file may have both, and another day's or amount's is another payment.
  other = each(
    Answer { ..again, place: half.place },
    Answer { ..again, day: march(6) },
    Answer { ..again, paid: 50_001 },
  )

  expect registered([], [half, other]).doubts() == []
}

test "each payment is held to the terms of its own day, whatever the status" {
  extension = asked(3, :change_due_date(march(20)))
  first = Answer { ..payment(4, 1), echo: Echo { due: march(10) } }
  later = Answer { ..first, day: march(7) }
  extended = Answer { ..later, echo: Echo { due: march(20) } }
  expect registered([extension], [first, answered(5, "14"), extended]).doubts() == []
  expect registered([extension], [first, answered(5, "14"), later]).doubts() == [:terms_differ]
  expect registered([], [answered(5, "09"), extended]).doubts() == [:terms_differ]

  // There are no terms before the registration, and a notice isn't a payment.
  expect registered([], [Answer { ..extended, day: march(1) }]).doubts() == []
  expect registered([], [answered(5, "11", extended.echo)]).doubts() == []
}

fn reversal(on: Int, paid: Cents) -> Answer { Answer { ..answered(on, "44"), paid } }

// The days of the payments that still count, and whether a reversal is in doubt.
fn left_by(answers: [Answer]) -> (List<Int>, Bool) {
  found = registered([], answers)
  days = found.history.payments().map(each => each.day - march(1) + 1)
  (days, found.doubts().has(:reversal_in_doubt))
}

test "a reversal undoes the latest payment of its amount from an earlier day, or else its own" {
  expect left_by([payment(4, 5), payment(5, 6), reversal(6, 5)]) == ([5], false)
  expect left_by([payment(4, 5), payment(5, 5), reversal(6, 5)]) == ([4], true)
  expect left_by([payment(4, 5), payment(6, 5), reversal(6, 5)]) == ([6], true)
  expect left_by([reversal(6, 5), payment(6, 5)]) == ([], false)
  expect left_by([reversal(6, 5), payment(7, 5)]) == ([7], true)
}

test "a payment is undone once, and then fits no other reversal" {
  expect left_by([payment(4, 5), payment(4, 5), reversal(5, 5)]) == ([4], false)
  expect left_by([payment(4, 5), reversal(5, 5), payment(6, 5), reversal(7, 5)]) == ([], false)
  expect left_by([payment(4, 5), reversal(5, 5), reversal(6, 5), payment(7, 5)]) == ([7], true)
}

test "a payment that's been undone still gives its marks, and a reversal's comes after them" {
  first = Answer { ..payment(5, 1), echo: Echo { amount: 7 } }
  second = Answer { ..payment(5, 1), place: place(6) }
  found = registered([], [first, second, reversal(7, 1), reversal(8, 1), reversal(9, 1)])
  expect found.status() == :open
  expect found.doubts() == [:similar_payments, :terms_differ, :reversal_in_doubt]
}

test "a write-off's mark comes after a reversal's, and a lapse during a bounce has none" {
  bounce = [payment(5, 1), reversal(7, 1), reversal(8, 1)]
  expect registered([], bounce + [answered(6, "09")]).doubts()
    == [:reversal_in_doubt, :write_off_in_doubt]

  lapsed = registered([], bounce + [Answer { ..answered(6, "09"), is_lapse: true }])
  expect lapsed.status() == :lapsed and lapsed.doubts() == [:reversal_in_doubt]
}

test "the payer is the one whose registration was confirmed" {
  ana = Request { ..registration(), payer: "ANA" }
  bia = Request { ..registration(), payer: "BIA", place: place(3) }
  expect slip([ana, bia], [answered(2, "02"), answered(4, "03")]).payer() == "ANA"
  expect slip([ana, bia], [answered(2, "03")]).payer() == "BIA"
  expect slip([], [payment(5, 1)]).payer() is none
}

test "an underpayment is in doubt if that year's holidays aren't known" {
  new_years_eve = Calendar { holidays: Set.of([Int(march(1)) - 60]) }
  short = registered([], [payment(11, 100_000)])
  exact = registered([], [payment(11, 100_100)])
  expect short.doubts() == []
  expect Slip(slip_id(), short.history, [], new_years_eve).doubts() == [:holidays_unknown]
  expect Slip(slip_id(), exact.history, [], new_years_eve).doubts() == []
}

test "holidays are needed for each day of payment up to the one judged, unless it's passed over" {
  next_year = Answer { ..payment(11, 5), day: day("2028-01-03") }
  expect registered([], [payment(11, 99_999), next_year]).doubts() == [:holidays_unknown]
  expect registered([], [payment(11, 100_000), next_year]).doubts() == []

  unregistered = Answer { ..payment(11, 5), day: day("2025-12-30") }
  expect registered([], [unregistered, payment(11, 5)]).doubts() == []
}

// A day from 27 December 2025 to 5 January 2026.
type NearNewYear = Int where -5 <= it <= 4

fn near_new_year(offset: NearNewYear) -> Day { day("2026-01-01") + offset }

test "no holiday that the tables couldn't know of changes an unmarked shortfall or excess" (
  due: NearNewYear,
  until: NearNewYear?,
  paid_on: NearNewYear,
  knows_2025: Bool,
) {
  terms = Terms {
    amount: 100_000,
    due: near_new_year(due),
    discounts: [Discount { price: :fixed(500), until: until.map(near_new_year) }],
    fine: Charge { price: :fixed(900) },
  }

  // Everything is sent and confirmed on 1 December.
  source = Source { ..place(1).source, created: day("2025-12-01") }
  request = Request {
    ..asked(1, :register(terms)),
    place: Place { source: Frozen.of(source), line: 3 },
  }

  history = History(
    [request],
    [
      Answer { ..answered(1, "02"), day: source.created },
      Answer { ..payment(1, each(1, 200_000)), day: near_new_year(paid_on) },
    ],
  )

  // In the other year, any number of days up to the turn of the year may have been holidays.
  listed = Calendar {
    holidays: Set.of([Int(day(if knows_2025 { "2025-12-25" } else { "2026-01-01" }))]),
  }

  found = Slip(slip_id(), history, [], listed)
  var real = listed
  for offset in 0..5 {
    real.holidays.add(near_new_year(if knows_2025 { offset } else { -1 - offset }))
    expect found.doubts() == [:holidays_unknown]
      or settle(instalments_of(history), real) == found.settlement
  }
}
