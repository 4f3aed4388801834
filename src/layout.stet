// What the columns of a record say, for the claims of the readers. It's written from the layout and
// calls none of them. Columns are counted from 1, and a field is given by its first and its last.
import time
import ./calendar { Day }
import ./records { Record }
import ./slip_id { SlipId }

pub spec fn is_full_length(record: Record) -> Bool { record.columns.size == 240 }

// Empty if the record is too short.
pub spec fn field(record: Record, first: Int, last: Int) -> [u8] {
  if 0 <= first - 1 <= last <= record.columns.size { record.columns[first - 1..last] } else { [] }
}

// A segment's letter.
pub spec fn letter(record: Record) -> u8? { field(record, 14, 14).first() }

pub spec fn has_text(record: Record, first: Int, last: Int, text: [u8]) -> Bool {
  field(record, first, last).trim() == text
}

pub spec fn number(record: Record, first: Int, last: Int) -> Int? {
  field(record, first, last).parse_digits(10)
}

pub spec fn is_empty(record: Record, first: Int, last: Int) -> Bool {
  every byte in field(record, first, last) { byte is '0' | ' ' }
}

// Says that the field is DDMMYYYY for that day.
pub spec fn has_day(record: Record, first: Int, day: Day) -> Bool {
  date = time.Date.from_day_number(day)
  number(record, first, first + 7) == date.day * 1_000_000 + date.month * 10_000 + date.year
}

pub spec fn is_day(record: Record, first: Int) -> Bool {
  any day: Day { has_day(record, first, day) }
}

// As `has_day`, where an empty field is no day.
pub spec fn has_optional_day(record: Record, first: Int, day: Day?) -> Bool {
  if day is some(given) {
    has_day(record, first, given)
  } else {
    is_empty(record, first, first + 7)
  }
}

pub spec fn is_optional_number(record: Record, first: Int, last: Int) -> Bool {
  is_empty(record, first, last) or number(record, first, last) is not none
}

pub spec fn has_optional_number(record: Record, first: Int, last: Int, value: Int?) -> Bool {
  if is_empty(record, first, last) {
    value is none
  } else {
    value is not none and value == number(record, first, last)
  }
}

// Says that the columns for a slip's id can be read.
pub spec fn is_slip(record: Record) -> Bool {
  number(record, 1, 3) is not none
    and number(record, 18, 22) is not none
    and number(record, 24, 35) is not none
    and not is_empty(record, 38, 57)
    and every byte in field(record, 38, 57) { ' ' <= byte <= '~' }
}

// Says that a P or a T is about that slip.
pub spec fn names(record: Record, slip: SlipId) -> Bool {
  number(record, 1, 3) == slip.bank
    and number(record, 18, 22) == slip.branch
    and number(record, 24, 35) == slip.account
    and has_text(record, 38, 57, slip.number)
}
