// Makes requests and answers for one slip, with no files. Days are those of March 2026.
import ./answers { Answer, Echo }
import ./dates { march }
import ./example_tables { example_tables }
import ./requests { Change, Request }
import ./slip_id { SlipId }
import ./sources { Place, Source }

pub fn slip_id() -> SlipId {
  SlipId { bank: 1, branch: 1234, account: 56789, number: "7" }
}

// There's one file for each day.
pub fn place(on: Int) -> Place {
  source = Source { created: march(on), sequence: on, time: 0, name: "{on}" }
  Place { source: Frozen.of(source), line: 3 }
}

pub fn asked(on: Int, take change: Change) -> Request {
  code = match change {
    :register(_) => "01"
    :cancel => "02"
    :grant_rebate(_) => "04"
    :cancel_rebate => "05"
    :change_due_date(_) => "06"
    :grant_discount(_) => "07"
    :cancel_discount => "08"
    :other => "09"
  }

  tables = example_tables()
  instruction = tables.instructions.get(code) else panic("it's in the table")
  Request { slip: slip_id(), place: place(on), instruction, change }
}

pub fn answered(on: Int, code: Str, echo: Echo = Echo {}) -> Answer {
  tables = example_tables()
  outcome = tables.outcomes.get(code) else panic("it's in the table")
  Answer { slip: slip_id(), place: place(on), outcome, day: march(on), echo }
}
