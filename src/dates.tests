// Lets tests write a day as a date.
import time
import ./calendar { Day }

pub fn day(date: Str) -> Day {
  (time.Date.parse(date) else panic("not a date")).day_number()
}

// Most tests take place in March 2026.
pub fn march_date(day_of_month: Int) -> Text { "2026-03-{day_of_month.zero_pad(2)}" }

pub fn march(day_of_month: Int) -> Day { day(march_date(day_of_month)) }
