// Writes CNAB 240 files for tests. It shares no code with the readers.

// Returns `line` with `text` written over it from a column, counted from 1.
pub fn put(line: Str, column: Size, text: Str) -> Text {
  line[..column - 1] + text + line[column - 1 + text.char_count()..]
}

// From 2026-03-10 to 10032026.
pub fn date_field(date: Str) -> Text { date[8..10] + date[5..7] + date[..4] }

pub fn segment(letter: Str, code: Str) -> Text { "0010001300000{letter} {code}".pad_end(240) }

// A file of one batch, whose segments it numbers. `kind` is 1 for instructions and 2 for returns.
pub fn file_lines(kind: Int, date: Str, segments: [Text], sequence: Int = 1) -> List<Text> {
  stamp = "{date_field(date)}120000{sequence.zero_pad(6)}"
  header = put("00100000".pad_end(240), 143, "{kind}{stamp}")
  var lines: List<Text> = [header, "00100011".pad_end(240)]
  for index, line in segments { lines.push(put(line, 9, (index + 1).zero_pad(5))) }
  lines.push("00100015         {(segments.size + 2).zero_pad(6)}".pad_end(240))
  lines.push("00199999         000001{(segments.size + 4).zero_pad(6)}".pad_end(240))
  lines
}

pub fn joined(lines: [Text]) -> Text { lines.join("\r\n") + "\r\n" }

// The file as a transfer program leaves it, with no blanks at the ends of its lines.
pub fn trimmed(file: Str) -> Text { joined(file.lines().map(line => Text(line.trim_end()))) }

pub fn in_latin1(text: Str) -> List<u8> { text.char_list().map(c => u8(Int(c))) }

pub fn in_utf8(text: Text) -> List<u8> { copy text.bytes }

// A P or a T for a slip of account 56789 at branch 1234.
pub fn first_segment(letter: Str, code: Str, number: Str) -> Text {
  put(segment(letter, code), 18, "012340000000056789  {number}")
}

pub fn p(code: Str, number: Str, due: Str, cents: Int) -> Text {
  line = put(first_segment("P", code, number), 78, date_field(due) + cents.zero_pad(15))
  put(put(line, 118, "3".pad_end(78, '0')), 228, "09")
}

pub fn q(payer: Str) -> Text { put(segment("Q", "01"), 34, payer) }

// A discount, a fine or interest. The date may be empty.
pub fn clause(code: Int, date: Str, value: Int) -> Text {
  "{code}{if date == "" { "00000000" } else { date_field(date) }}{value.zero_pad(15)}"
}

pub fn t(code: Str, number: Str, due: Str, cents: Int) -> Text {
  put(first_segment("T", code, number), 74, date_field(due) + cents.zero_pad(15))
}

pub fn u(code: Str, date: Str, paid: Int) -> Text {
  line = put(segment("U", code), 18, "0".repeat(120) + date_field(date))
  put(line, 78, paid.zero_pad(15))
}
