// The tables in example/, for every test that needs some.
import ./tables { Tables }

pub const instructions_csv: Str = embed "../example/tables/instructions.csv"
pub const outcomes_csv: Str = embed "../example/tables/outcomes.csv"
pub const reasons_csv: Str = embed "../example/tables/reasons.csv"
pub const holidays_csv: Str = embed "../example/tables/holidays.csv"

pub fn example_tables() -> Tables {
  Tables.parse(instructions_csv, outcomes_csv, reasons_csv, holidays_csv) catch e {
    panic("{e.file}: {e.message}")
  }
}
