import ./copies { digest }
import ./dates { day }
import ./samples { file_lines, joined, put, segment, trimmed }

// The segments are on lines 3 to 6.
fn two_pairs() -> List<Text> {
  file_lines(2, "2026-03-10", ["T", "U", "T", "U"].map(letter => segment(letter, "06")))
}

// Each run's letters, with a ? if it may have lost its end.
fn outline(file: File) -> Text {
  file.runs
    .map(run => {
      letters = run.segments.map(each => "{Char(each.letter)}").join("")
      if run.is_whole { letters } else { letters + "?" }
    })
    .join(" ")
}

fn faults(file: File) -> List<(Int, Fault)> { file.problems.map(each => (each.line, each.fault)) }

test "a file is read whatever its lines end with" {
  text = each("", "\u{feff}") + two_pairs().join(each("\n", "\r\n", "\n\n"))
  file = File.parse("a.ret", text + each("", "\r\n", "\u{1a}", "\r\n\u{1a}"))
  expect file.direction == :returns and file.source.created == day("2026-03-10")
  expect outline(file) == "TU TU"
  expect faults(file) == []
}

test "a trimmed file is read whatever its lines end with, and its blank lines may have blanks" {
  lines = trimmed(joined(two_pairs())).lines()
  text = each("", "\u{feff}") + lines.join(each("\n", "\r\n", "\r\n  \r\n"))
  file = File.parse("a.ret", text + each("", "\r\n", "\u{1a}", "\r\n\u{1a}", "\n "))
  expect outline(file) == "TU TU" and faults(file) == []
  expect file.source == File.parse("a.ret", joined(two_pairs())).source
  expect digest(text) == digest(joined(two_pairs()))
}

test "one record that ends in a blank leaves the short ones damaged" {
  var lines = two_pairs().map(line => Text(line.trim_end()))
  lines[each(1..8)].add(" ")
  text = lines.join(each("\n", "\r\n")) + each("", "\r\n", "\u{1a}")
  expect File.parse("a", text) fails Fault.wrong_length(163)
}

test "a file with one trimmed record isn't a copy of the good one" {
  var lines = two_pairs()
  at = each(0..8)
  lines[at] = Text(lines[at].trim_end())
  expect digest(joined(lines)) != digest(joined(two_pairs()))
}

test "a long record is damaged even in a trimmed file" {
  var lines = two_pairs()
  at = each(1, 6, 7)
  lines[at].add("x")
  expect faults(File.parse("a", trimmed(joined(lines)))) == [(at + 1, :wrong_length(241))]
}

test "a file without a good header isn't read" {
  lines = two_pairs()
  expect File.parse("a", each("", "hello\n", joined(lines[1..]))) fails Fault.no_header
  expect File.parse("a", lines[0].pad_end(400)) fails Fault.wrong_length(400)
  expect File.parse("a", put(lines[0], 143, "3")) fails Fault.bad_field("header's kind of file")
}

test "one slip's T isn't joined to the next slip's U" {
  var lines = two_pairs()
  lines.remove_range(3, 5)
  file = File.parse("a", joined(lines))
  expect outline(file) == "T? U"
  expect faults(file) == [(5, :wrong_count(6, 4)), (6, :wrong_count(8, 6))]
}

test "a segment of another batch, or with another code, doesn't continue a run" {
  var lines = two_pairs()
  lines[3] = each(put(lines[3], 4, "0002"), put(lines[3], 16, "09"))
  expect outline(File.parse("a", joined(lines))).starts_with("T? U")
}

test "only a Y continues a pair" {
  segments = ["T", "U", "Y", "T", "U", "U", "T", "U", "S"].map(letter => segment(letter, "06"))
  expect outline(File.parse("a", joined(file_lines(2, "2026-03-10", segments))))
    == "TUY TU? U TU? S"
}

test "a line that isn't a record ends the run before it" {
  var lines = two_pairs()
  lines[3] = "garbage"
  file = File.parse("a", joined(lines))
  expect outline(file) == "T? TU"
  expect faults(file) == [(4, :unknown_record)]
}

test "a pair that was pasted twice is read once" {
  lines = two_pairs()
  file = File.parse("a", joined(lines[..4] + lines[2..]))
  expect outline(file) == "TU? TU"
  expect file.repeats.map(run => run.first().record.line) == [5]
}

test "a file that's cut short, or that goes on, is reported" {
  lines = two_pairs()
  short = File.parse("a", joined(lines[..5]))
  expect outline(short) == "TU T?" and faults(short) == [(5, :no_trailer)]

  long = File.parse("a", joined(lines + lines))
  expect outline(long) == "TU TU" and faults(long) == [(9, :after_trailer)]
}

test "records on the same line as a header or a trailer don't vanish" {
  var lines = two_pairs()
  at = each(1, 6, 7)
  lines[at].add("\r" + segment("T", "06"))
  expect faults(File.parse("a", joined(lines))) == [(at + 1, :wrong_length(481))]
}

test "a batch without its trailer is reported, even if the file's count is right" {
  var lines = two_pairs()
  lines.remove(6)
  lines[6] = put(lines[6], 24, "000007")
  file = File.parse("a", joined(lines))
  expect outline(file) == "TU TU?" and faults(file) == [(7, :no_batch_trailer)]

  // Nor is a segment that looks like the next batch's header passed over.
  lines[4] = put(lines[4], 8, "1")
  expect faults(File.parse("a", joined(lines))) == [(5, :no_batch_trailer), (7, :no_batch_trailer)]
}
