// Tells UTF-8 from Latin-1, and turns a line into columns. The layout is in Latin-1, but an editor
// may have saved a file or a table as UTF-8, with wider accented letters.

pub type Encoding = latin1 | utf8

// In Latin-1, an accented capital before a sign, as in ZÉ´S, is valid UTF-8 too. After these
// capitals it would be a character that Portuguese doesn't use. That isn't so of Â and Ã, whose
// bytes begin all of its accented letters in UTF-8.
fn begins_nothing_portuguese(byte: u8) -> Bool {
  Char(byte) is 'Ç' | 'É' | 'Ê' | 'Í' | 'Ó' | 'Ô' | 'Õ' | 'Ú' | 'Ü'
}

// None if the bytes are to be read as Latin-1, which goes for plain ASCII too.
fn as_utf8(bytes: [u8]) -> Str? {
  has_wide_character = bytes.any(byte => byte >= 0xc0 and not begins_nothing_portuguese(byte))
  if has_wide_character { bytes.utf8() } else { none }
}

// For when nothing but the bytes can tell.
pub fn encoding_of(bytes: [u8]) -> Encoding {
  if as_utf8(bytes) is none { :latin1 } else { :utf8 }
}

// A field that begins or ends within a character of UTF-8 is read as Latin-1.
pub fn Encoding.decode(self, bytes: [u8]) -> Text {
  may_be_utf8 = self is :utf8 or bytes.is_ascii()
  if may_be_utf8 and bytes.utf8() is some(text) { text } else { Text.from_latin1(bytes) }
}

// Returns a byte for each column, and the encoding that those bytes are in. That's Latin-1, unless
// a line in UTF-8 doesn't fit `width` by its characters, as when it was filled to that many bytes.
pub fn to_columns(line: [u8], width: Size, is_trimmed: Bool) -> (List<u8>, Encoding) {
  if line.is_ascii() { return (copy line, :latin1) }
  text = as_utf8_columns(line, width, is_trimmed) else return (copy line, encoding_of(line))
  var columns = List<u8>()
  columns.reserve(width)
  for c in text.chars { columns.push(u8.of(Int(c)) else '?') }
  columns.extend(line[text.size..])
  (columns, :latin1)
}

// The line's text, if it's in UTF-8 with a character for each column. An untrimmed line's length
// tells. A trimmed one's can't, and its text leaves out a last letter that a cut has split.
fn as_utf8_columns(line: [u8], width: Size, is_trimmed: Bool) -> Str? {
  if is_trimmed {
    text = try as_utf8(line.trim_partial_char())
    if text.char_count() <= width { text } else { none }
  } else {
    text = try line.utf8()
    if text.char_count() == width { text } else { none }
  }
}
