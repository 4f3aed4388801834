// One line of a file, and the fields in it. As in the banks' manuals, a field is given by its first
// and last columns, counted from 1.
import time
import ./calendar { Day }
import ./encoding { Encoding, to_columns }
import ./layout
import ./money { Cents }
import ./problems { Fault }
import ./slip_id { SlipId }

pub const record_size = 240
pub type Column = Int where 1 <= it <= record_size

// There's one byte for each column. A damaged record may be of any length. `size_in_file` is how
// many columns it had before any padding.
pub data Record { line: Int, columns: List<u8>, encoding: Encoding, size_in_file: Size }

pub fn Record.new(line: Int, bytes: [u8], is_trimmed: Bool = false) -> Record {
  claim result.line == line
  claim if bytes.is_ascii() { result.columns == bytes }

  (columns, encoding) = to_columns(bytes, record_size, is_trimmed)
  Record { line, size_in_file: columns.size, columns, encoding }
}

// Gives a record of a trimmed file its blanks back.
pub fn Record.pad(edit self) {
  claim @line == old @line

  // It gets back just the blanks that it lost, and a long one stays long.
  claim @columns.size == max(old @columns.size, 240)
    and @columns[..old @columns.size] == old @columns
    and every i in old @columns.size..240 { @columns[i] == ' ' }

  @columns.grow_to(record_size, ' ')
}

pub type Kind = file_header | batch_header | segment | batch_trailer | file_trailer

// None if the record is too short to have a kind, or has one that the layout lacks.
pub fn Record.kind(self) -> Kind? {
  match try @columns.get(7) {
    '0' => :file_header
    '1' => :batch_header
    '3' => :segment
    '5' => :batch_trailer
    '9' => :file_trailer
    else => none
  }
}

pub fn Record.check_length(self) {
  if @columns.size != record_size { fail Fault.wrong_length(@columns.size) }
}

pub fn Record.field(self, first: Column, last: Size) -> [u8] {
  @columns.slice(first - 1, last) else fail Fault.wrong_length(@columns.size)
}

pub fn Record.text(self, first: Column, last: Size) -> Text {
  @encoding.decode(@field(first, last).trim())
}

pub fn Record.number(self, first: Column, last: Size, name: Str) -> Int {
  claim succeeds == (layout.number(self, first, last) is not none)
  claim if succeeds { result == layout.number(self, first, last) }

  @field(first, last).parse_digits(10) else fail Fault.bad_field(name)
}

proof fn digits_are_below_power(digits: [u8]) {
  claim if every c in digits { digit_of(c) < 10 } {
    value_of_digits(digits, 10) < 10.power(digits.size)
  }
}

pub fn Record.cents(self, first: Column, name: Str) -> Cents {
  proof digits_are_below_power(layout.field(self, first, first + 14))
  Cents.of(@number(first, first + 14, name)) else panic("15 digits fit in Cents")
}

// A field that isn't in use is filled with zeros or with blanks.
pub fn Record.is_unused(self, first: Column, last: Size) -> Bool {
  @field(first, last).all(byte => byte is '0' | ' ')
}

pub fn Record.optional_cents(self, first: Column, name: Str) -> Cents? {
  if @is_unused(first, first + 14) { none } else { @cents(first, name) }
}

// Reads DDMMYYYY.
pub fn Record.day(self, first: Column, name: Str) -> Day {
  claim if succeeds { layout.has_day(self, first, result) }
  claim succeeds == layout.is_day(self, first)

  digits = @number(first, first + 7, name)
  date = time.Date.of(digits % 10_000, digits / 10_000 % 100, digits / 1_000_000)
    else fail Fault.bad_field(name)
  date.day_number()
}

pub fn Record.optional_day(self, first: Column, name: Str) -> Day? {
  if @is_unused(first, first + 7) { none } else { @day(first, name) }
}

// Segments P and T name their slip in the same columns.
pub fn Record.slip(self) -> SlipId {
  claim succeeds == layout.is_slip(self)
  claim if succeeds { layout.names(self, result) }

  if @is_unused(38, 57) or not @field(38, 57).all(byte => byte is ' '..='~') {
    fail Fault.bad_field("slip's number")
  }

  SlipId {
    bank: @number(1, 3, "bank"),
    branch: @number(18, 22, "branch"),
    account: @number(24, 35, "account"),
    number: @text(38, 57),
  }
}

// The slip that a record is about, as far as a damaged one tells.
pub fn Record.named_slip(self) -> SlipId? {
  claim if layout.letter(self) is some('P' | 'T') and layout.is_slip(self) {
    result is some(slip) and layout.names(self, slip)
  } else {
    result is none
  }

  if @columns.get(13) is not some('P' | 'T') { return none }
  @slip() catch _ { none }
}
