import ./dates { day }
import ./samples { in_latin1 }

fn padded(bytes: [u8]) -> Record {
  var record = Record(1, bytes, is_trimmed: true)
  record.pad()
  record
}

fn blanks_after(text: Str) -> List<u8> { List.filled(max(240 - text.char_count(), 0), ' ') }

test "a number is digits and nothing else" {
  expect Record(1, "x0042").number(2, 5, "n") == 42
  expect Record(1, each("x 042", "x-042", "x+042", "x    ", "x4_20"))
    .number(2, 5, "n") fails Fault.bad_field("n")
  expect Record(1, "x004").number(2, 5, "n") fails Fault.wrong_length(4)
}

test "a date has to be in the calendar" {
  expect Record(1, "29022028").day(1, "date") == day("2028-02-29")
  expect Record(1, each("29022026", "00000000", "01132026")).day(1, "date") fails Fault.bad_field(
    "date"
  )
  expect Record(1, each("00000000", "        ")).optional_day(1, "date") is none
}

test "an accented name takes the same columns in Latin-1 and in UTF-8" {
  rest = " ".repeat(234) + "42"
  latin1 = concat(["JO", [0xc3], "O", rest])
  record = if each(true, false) { Record(1, latin1) } else { Record(1, "JOÃO{rest}") }
  expect record.check_length() succeeds
  expect record.text(1, 40) == "JOÃO"
  expect record.number(239, 240, "n") == 42
}

test "a trimmed record is padded to what it was, in Latin-1 and in UTF-8" {
  // The name may end the record, and its extra bytes may take the record to 240 or beyond.
  name = each("ANA", "JOÃO", "IRMÃ", "CONCEIÇÃO")
  text = "x".repeat(each(0..=237)) + name + each("", " 42")
  latin1 = in_latin1(text)
  expect padded(latin1).columns == Record(1, latin1 + blanks_after(text)).columns
  expect padded(text).columns == Record(1, concat([text, blanks_after(text)])).columns
}

// The signs are the characters whose byte in Latin-1 can continue a character in UTF-8.
const letters = "AS ÁÀÂÃÇÉÊÍÓÔÕÚÜáàâãçéêíóôõúü"
const signs = "\u{a0}´ºª°§"

// Expects a record with `name` to be read as it was written, with its blanks and without.
fn expect_as_written(name: Str, bytes: [u8]) {
  start = concat([bytes, " ".repeat(40 - name.char_count()), "42"])
  for record in [padded(start), Record(1, concat([start, " ".repeat(198)]))] {
    expect (record.text(1, 40), record.text(41, 42), record.columns.size) == (name, "42", 240)
  }
}

test "any three Portuguese letters or signs in a name are read as written, trimmed or not" {
  alphabet = (letters + signs).char_list()
  is_sign = alphabet.map(c => signs.contains("{c}"))
  for first in alphabet {
    for j, second in alphabet {
      for k, third in alphabet {
        name = "D{first}{second}{third}S"
        expect_as_written(name, name)

        // README.md gives this limit, for Latin-1 alone.
        is_unclear = (first is 'Â' | 'Ã' and is_sign[j])
          or (second is 'Â' | 'Ã' and is_sign[k])
          or (first is 'à'..='í' and is_sign[j] and is_sign[k])
        if not is_unclear or in_latin1(name).utf8() is none {
          expect_as_written(name, in_latin1(name))
        }
      }
    }
  }
}

test "a character that Latin-1 lacks takes one column in UTF-8, trimmed or not" {
  name = each("D’AVILA", "JOÃO DʼÁVILA", "JOA\u{303}O", "ŁUKASZ", "NGUYỄN", "ИВАН", "李")
  expected = Record(1, concat([name, blanks_after(name)])).columns
  expect expected.size == 240 and padded(name).columns == expected
}

test "a name is still read from a record in UTF-8 that was filled to 240 bytes" {
  expect Record(1, "JOÃO" + " ".repeat(235)).text(1, 40) == "JOÃO"
}

test "a slip needs a number of its own" {
  start = "0010001300001P 010123450000000567890 "
  expect Record(1, start + "A7".pad_end(20)).slip().show() == "001/1234/56789/A7"
  expect Record(1, start + each("0", " ", "\t").repeat(20)).slip() fails Fault.bad_field(
    "slip's number"
  )
}
