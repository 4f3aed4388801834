import ./dates { day }

test "with no holidays, the business days are Monday to Friday" (today: Day) {
  expect Calendar {}.is_business_day(today) == (time.Date.from_day_number(today).weekday() <= 5)
}

test "a deadline on a business day ends with that day" {
  friday = day("2026-03-06")
  expect not Calendar {}.has_passed(friday, day("2026-03-05"))
  expect not Calendar {}.has_passed(friday, friday)
  expect Calendar {}.has_passed(friday, day("2026-03-07"))
}

test "a deadline on the Saturday before Carnival lasts through Wednesday" {
  carnival = Calendar { holidays: Set.of([Int(day("2026-02-16")), Int(day("2026-02-17"))]) }
  expect not carnival.has_passed(day("2026-02-14"), day("2026-02-18"))
  expect carnival.has_passed(day("2026-02-14"), day("2026-02-19"))
}

expect show(day("2026-02-14")) == "2026-02-14"
