// Days, and which of them the banks are open on.
import time

// A count of days since 1970-01-01.
pub type Day = time.DayNumber

pub data Calendar { holidays: Set<Int> = Set() }

pub fn show(day: Day) -> Text { "{time.Date.from_day_number(day)}" }

pub fn Calendar.is_business_day(self, day: Int) -> Bool {
  claim if Day.of(day) is some(known) {
    result == (time.Date.from_day_number(known).weekday() <= 5 and not @holidays.has(day))
  }

  // Day 2 was a Saturday, and day 3 a Sunday.
  day.floor_mod(7) != 2 and day.floor_mod(7) != 3 and not @holidays.has(day)
}

// A deadline that falls on a weekend or a holiday lasts through the next business day.
pub fn Calendar.has_passed(self, deadline: Day, today: Day) -> Bool {
  claim result == any day in deadline..today { @is_business_day(day) }

  for day in deadline..today {
    if @is_business_day(day) { return true }
  }

  false
}

// Every year has holidays, so a year with none is one that the table doesn't reach.
pub fn Calendar.covers(self, day: Day) -> Bool {
  claim result == any holiday: Day {
    @holidays.has(holiday)
      and time.Date.from_day_number(holiday).year == time.Date.from_day_number(day).year
  }

  year = time.Date.from_day_number(day).year
  first = time.Date { year, month: 1, day: 1 }.day_number()
  last = time.Date { year, month: 12, day: 31 }.day_number()
  any each_day in first..=last { @holidays.has(each_day) }
}
