import ./dates { day }
import ./example_tables {
  example_tables, holidays_csv, instructions_csv, outcomes_csv, reasons_csv,
}

test "the example's tables are read" {
  tables = example_tables()
  expect tables.instructions.get("06")?.action == :change_due_date
  expect tables.outcomes.get("26")?.answers.size == 7
  expect not tables.calendar.is_business_day(day("2026-04-21"))
  expect tables.calendar.is_business_day(day("2026-04-22"))
}

test "a reason's meaning depends on the outcome" {
  tables = example_tables()
  rejected = tables.outcomes.get("03") else panic("it's in the table")
  written_off = tables.outcomes.get("09") else panic("it's in the table")
  expect tables.describe_reason(rejected, "09") == "09 Nosso número duplicado"
  expect tables.describe_reason(written_off, "09") == "09 Comandada pelo banco"
  expect tables.describe_reason(written_off, "Z9") == "Z9 unknown reason"
}

test "only a write-off lapses, by a reason of its own group, and only if the tables say so" {
  tables = example_tables()
  written_off = tables.outcomes.get("09") else panic("it's in the table")
  expect tables.is_lapse(written_off, ["ZZ", "13", "09"])
  expect not tables.is_lapse(written_off, ["ZZ", "09"])
  expect not tables.is_lapse(Outcome { ..written_off, effect: :payment }, ["13"])
  expect not tables.is_lapse(Outcome { ..written_off, reason_group: "fee" }, ["13"])

  reasons = parse_reasons("group,code,description\nsettlement,13,Decurso de prazo\n")
  expect not Tables { ..tables, reasons }.is_lapse(written_off, ["13"])
}

test "a reasons table may have other columns only beside its meanings" {
  expect parse_reasons("\u{feff}code; group ;description\t\n13;a;x\n").size == 1
  expect parse_reasons("notes,group,code,description, meaning\n,a,13,x,lapse\n").size == 1
  expect parse_reasons(
    each("notes,group,code,description\n", "group;code;description;\na;13;x;\n")
  ) fails InvalidTable { file: "reasons.csv", .. }
}

test "a table may be separated by semicolons" {
  instructions = parse_instructions("code;action;description\r\n01;register;Entrada, nova\r\n")
  expect instructions.get("01")?.description == "Entrada, nova"
}

// What's wrong with the example's outcomes once `row` is added.
fn complaint(row: Str) -> Text {
  _ = Tables.parse(instructions_csv, "{outcomes_csv}{row}\n", reasons_csv, holidays_csv) catch e {
    return e.message
  }

  "nothing"
}

test complaint {
  "50,notice,,,x"         => "nothing"
  "5,notice,,,x"          => "code 5 isn't two characters"
  "06,notice,,,x"         => "code 06 is listed twice"
  "50,payment,01,,x"      => "code 50 is a payment, so it can't answer an instruction"
  "50,reversal,02,,x"     => "code 50 is a reversal, so it can't answer an instruction"
  "50,rejection,,,x"      => "code 50 has to list the instructions that it answers"
  "50,confirmation,77,,x" => "code 50 answers 77, which isn't an instruction"
  "50,write_off,06,,x"    => "code 50 is a write_off, so it can only answer a cancellation"
}

test "a failure names the table" {
  expect parse_instructions("code,action,description\n01,enrol,x\n") fails InvalidTable {
    file: "instructions.csv",
    ..,
  }

  expect parse_reasons("group,code,description\na,01,x\na,01,y\n") fails InvalidTable {
    file: "reasons.csv",
    ..,
  }

  expect Tables.parse(
    instructions_csv,
    outcomes_csv,
    reasons_csv,
    "date\n2026-02-30\n",
  ) fails InvalidTable { file: "holidays.csv", .. }
}
