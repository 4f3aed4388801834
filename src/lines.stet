// Splits a file into its records.
import ./records { Record }

// Old systems end a file with Ctrl-Z.
fn is_blank(line: [u8]) -> Bool { line.all(byte => byte.is_space() or byte == 0x1a) }

fn without_ending(line: [u8]) -> [u8] {
  unmarked = line.strip_suffix("\u{1a}") else line
  unmarked.strip_suffix("\r") else unmarked
}

// The lines that aren't blank. If none ends in a blank, the file is trimmed, and they're padded.
pub fn split_records(bytes: [u8]) -> List<Record> {
  claim every j in 0..result.size {
    every i in 0..j { result[i].line < result[j].line }
  }

  claim every index, line in (bytes.strip_prefix("\u{feff}") else bytes).parts('\n') {
    line.all(byte => byte.is_space() or byte == 0x1a)
      or any record in result { record.line == index + 1 }
  }

  body = bytes.strip_prefix("\u{feff}") else bytes
  is_trimmed = body.split('\n').all(line => is_blank(line) or without_ending(line).last() != ' ')
  var records = List<Record>(), number = 0
  for line in body.split('\n') {
    invariant every index in 0..number {
      is_blank(body.parts('\n')[index]) or any record in records { record.line == index + 1 }
    }

    number += 1
    if is_blank(line) { continue }

    // A record that another follows wasn't cut short.
    if is_trimmed and edit records.last() is some(previous) { previous.pad() }
    records.push(Record(number, without_ending(line), is_trimmed))
  }

  spec before = records
  if is_trimmed and edit records.last() is some(last) and last.size_in_file >= size_to_trust(last) {
    last.pad()
  }

  prove every i, record in before { records[i].line == record.line }
  records
}

// A file's last record may have been cut short, and then it has lost more than blanks. If it ends
// before this column, padding could make it another good record, so it's left damaged. A cut in
// any other field that matters leaves blanks that the field refuses.
fn size_to_trust(last: Record) -> Int {
  match (last.kind(), last.columns.get(13)) {
    (some(:segment), some('P' | 'T')) => 57  // It could name another slip.
    (some(:segment), some('R')) => 89        // It could lose a discount or its fine.
    (some(:file_trailer), _) => 29           // The file would pass for whole.
    else => 0
  }
}
