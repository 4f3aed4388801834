// Writes CNAB 240 files for tests. It shares no code with the readers.

// Returns `line` with `text` written over it from a column, counted from 1.
pub fn put(line: Str, column: Size, text: Str) -> Text {
  line[..column - 1] + text + line[column - 1 + text.size..]
}

// From 2026-03-10 to 10032026.
pub fn date_field(date: Str) -> Text { date[8..10] + date[5..7] + date[..4] }

pub fn segment(letter: Str, code: Str) -> Text { "0010001300000{letter} {code}".pad_end(240) }

// A file of one batch, whose segments it numbers. `kind` is 1 for instructions and 2 for returns.
pub fn file_lines(kind: Int, date: Str, segments: [Text]) -> List<Text> {
  header = put("00100000".pad_end(240), 143, "{kind}{date_field(date)}120000000001")
  var lines: List<Text> = [header, "00100011".pad_end(240)]
  for index, line in segments { lines.push(put(line, 9, (index + 1).zero_pad(5))) }
  lines.push("00100015         {(segments.size + 2).zero_pad(6)}".pad_end(240))
  lines.push("00199999         000001{(segments.size + 4).zero_pad(6)}".pad_end(240))
  lines
}

pub fn joined(lines: [Text]) -> Text { lines.join("\r\n") + "\r\n" }
