import ./dates { day }

fn owed(terms: Terms, date: Str) -> Total { terms.bill(day(date), Calendar {}).total }

// 1000.00, due on a Tuesday, with a fine of 2% and interest of 1% a month.
fn usual() -> Terms {
  Terms {
    amount: 100_000,
    due: day("2026-03-10"),
    fine: Charge { price: :percent(200) },
    interest: Charge { price: :percent_per_month(100) },
  }
}

test "charges begin on the day after the due date" {
  expect owed(usual(), "2026-03-10") == 100_000
  expect owed(usual(), "2026-03-11") == 102_033
  expect owed(usual(), "2026-03-12") == 102_067
  expect owed(usual(), "2026-04-09") == 103_000
}

test "a slip that's due on Saturday is on time on Monday, and three days late on Tuesday" {
  terms = Terms { ..usual(), due: day("2026-03-07") }
  expect owed(terms, "2026-03-09") == 100_000
  expect owed(terms, "2026-03-10") == 102_100
}

test "a charge with a date of its own begins on that date, but never before the slip is late" {
  fine = Charge { price: :fixed(500), from: day("2026-03-13") }
  interest = Charge { price: :per_day(10), from: day("2026-03-12") }
  terms = Terms { ..usual(), fine, interest }
  expect owed(terms, "2026-03-11") == 100_000
  expect owed(terms, "2026-03-12") == 100_010
  expect owed(terms, "2026-03-13") == 100_520

  extended = Terms { ..terms, due: day("2026-03-24") }
  expect owed(extended, "2026-03-24") == 100_000
  expect owed(extended, "2026-03-25") == 100_510
}

test "the best discount that still stands is given" {
  terms = Terms {
    ..usual(),
    discounts: [
      Discount { price: :fixed(1_000) },
      Discount { price: :percent(500), until: day("2026-03-01") },
    ],
  }

  expect owed(terms, "2026-03-02") == 95_000  // The first of March was a Sunday.
  expect owed(terms, "2026-03-03") == 99_000
  expect owed(terms, "2026-03-10") == 99_000
  expect owed(terms, "2026-03-11") == 102_033
}

test "a discount by the day shrinks towards the due date" {
  terms = Terms { ..usual(), discounts: [Discount { price: :per_day(25) }] }
  expect owed(terms, "2026-03-06") == 99_900
  expect owed(terms, "2026-03-10") == 100_000
}

test "percentages are of the amount less the rebate" {
  expect owed(Terms { ..usual(), rebate: 50_000 }, "2026-04-09") == 51_500
}

test "half a cent goes up" {
  terms = Terms { ..usual(), interest: none }
  expect owed(Terms { ..terms, amount: 25 }, "2026-03-11") == 26
  expect owed(Terms { ..terms, amount: 24 }, "2026-03-11") == 24
}

test "a rebate or a discount above the amount leaves nothing to pay" {
  expect owed(Terms { ..usual(), rebate: 100_001 }, "2026-03-10") == 0
  generous = Terms { ..usual(), discounts: [Discount { price: :fixed(100_001) }] }
  expect owed(generous, "2026-03-10") == 0
}

test "the largest field, charged daily for centuries, is still exact" {
  interest = Charge { price: :per_day(999_999_999_999_999) }
  terms = Terms { amount: 1, due: day("2000-01-03"), interest }
  expect owed(terms, "2400-01-03") == 146_096_999_999_999_853_904
}

fn borne(terms: Terms, part: Cents, date: Str) -> Charges {
  terms.charges(part, day(date), Calendar {})
}

test "a part of the principal bears its share of each charge, fixed or not" {
  expect borne(usual(), 50_000, "2026-03-10") == Charges {}
  expect borne(usual(), 50_000, "2026-06-10") == Charges { fine: 1_000, interest: 1_533 }

  fine = Charge { price: :fixed(1_000) }
  fixed = Terms { ..usual(), fine, interest: Charge { price: :per_day(33) } }
  expect borne(fixed, 50_000, "2026-03-13") == Charges { fine: 500, interest: 50 }
  expect borne(fixed, 49_999, "2026-03-13") == Charges { fine: 500, interest: 49 }
  expect borne(Terms { ..fixed, rebate: 50_000 }, 25_000, "2026-03-13").fine == 500
}

test "a share is of the exact charge, and not of the rounded one" {
  expect owed(usual(), "2026-03-12") - 102_000 == 67
  expect borne(usual(), 50_000, "2026-03-12").interest == 33
}

test "a fixed fine is owed on a principal of nothing, but no part of that bears it" {
  terms = Terms { ..usual(), rebate: 100_000, fine: Charge { price: :fixed(1_000) } }
  expect owed(terms, "2026-03-11") == 1_000
  expect borne(terms, 0, "2026-03-11") == Charges {}
}

test "a share of the largest field, charged daily for centuries, is exact" {
  largest = 999_999_999_999_999
  interest = Charge { price: :per_day(largest) }
  terms = Terms { amount: largest, due: day("2000-01-03"), interest }
  expect borne(terms, largest - 1, "2400-01-03").interest == 146_096_999_999_999_707_806
}
