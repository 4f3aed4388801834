// Lets tests write a day as a date.
import time
import ./calendar { Day }

pub fn day(date: Str) -> Day {
  (time.Date.parse(date) else panic("not a date")).day_number()
}
