// Tells UTF-8 from Latin-1, where nothing but the bytes can.

// In Latin-1, an accented capital before a sign, as in ZÉ´S, is valid UTF-8 too. After these
// capitals it would be a character that Portuguese doesn't use. That isn't so of Â and Ã, whose
// bytes begin all of its accented letters in UTF-8.
fn begins_nothing_portuguese(byte: u8) -> Bool {
  Char(byte) is 'Ç' | 'É' | 'Ê' | 'Í' | 'Ó' | 'Ô' | 'Õ' | 'Ú' | 'Ü'
}

// None if the bytes are to be read as Latin-1, which goes for plain ASCII too.
pub fn as_utf8(bytes: [u8]) -> Str? {
  has_wide_character = bytes.any(byte => byte >= 0xc0 and not begins_nothing_portuguese(byte))
  if has_wide_character { bytes.utf8() } else { none }
}
