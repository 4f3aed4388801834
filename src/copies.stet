// Recognizes a file that's a copy of another.
import sha256
import ./lines { split_records }

// The same for two files with the same records, whatever their encodings and line endings, and
// whether or not they're trimmed.
pub fn digest(bytes: [u8]) -> [u8; 32] {
  var hash = sha256.Sha256.new()
  for record in split_records(bytes) {
    hash.add(record.columns)
    hash.add("\n")
  }

  hash.digest()
}
