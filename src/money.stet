// Money is counted in whole cents.

// The most that one of the layout's 15-digit fields can hold.
const max_field = 999_999_999_999_999

// An amount that was read from a file.
pub type Cents = Int where 0 <= it <= max_field

// A percentage in hundredths, so 250 is 2.5%.
pub type Rate = Int where 0 <= it <= max_field

// An amount that was worked out. The largest field, charged daily for years, overflows an Int.
pub type Total = i128

// Writes an amount in reais, as in 1234.50. A Rate is written in the same way.
pub fn show(cents: Total) -> Text {
  require cents >= 0

  "{cents / 100}.{Int(cents % 100).zero_pad(2)}"
}

test show {
  0                       => "0.00"
  5                       => "0.05"
  123_450                 => "1234.50"
  100_000_000_000_000_001 => "1000000000000000.01"
}
