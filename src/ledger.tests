// The helpers here also serve the files named ledger_*.tests, which each have one subject.
import ./dates { day, march, march_date }
import ./example_tables {
  example_tables, holidays_csv, instructions_csv, outcomes_csv, reasons_csv,
}
import ./samples { clause, file_lines, in_utf8, joined, p, put, q, t, u }
import ./settlement { Settlement }
import ./slips { Status }
import ./standing { Standing }

// Each file's name is `prefix` and its position.
pub fn add_files(edit ledger: Ledger, files: [List<u8>], prefix: Str = "file") {
  for index, bytes in files { ledger.add_file("{prefix}{index}", bytes) }
}

pub fn ledger_of(files: [Text], take tables: Tables = example_tables()) -> Ledger {
  var ledger = Ledger(tables)
  add_files(edit ledger, files.map(in_utf8))
  ledger
}

pub fn reconciled(files: [Text], as_of: Day? = none) -> Reconciliation {
  ledger_of(files).reconcile(as_of)
}

pub fn instructions(day: Int, segments: [Text]) -> Text {
  joined(file_lines(1, march_date(day), segments))
}

pub fn returns(day: Int, segments: [Text]) -> Text {
  joined(file_lines(2, march_date(day), segments))
}

// Slips 1 and 2, of 1000.00 each, with interest of 1.00 a day after the 10th.
pub fn opening_files() -> List<Text> {
  var asked = List<Text>(), confirmed = List<Text>()
  for number in ["1", "2"] {
    asked += [put(p("01", number, march_date(10), 100_000), 118, clause(1, "", 100)), q("ANA")]
    confirmed += [t("02", number, march_date(10), 100_000), u("02", march_date(2), 0)]
  }

  [instructions(1, asked), returns(2, confirmed)]
}

pub fn payments() -> List<Text> {
  file_lines(2, march_date(11), [
    t("06", "1", march_date(10), 100_000),
    u("06", march_date(10), 100_000),
    t("06", "2", march_date(10), 100_000),
    u("06", march_date(10), 70_000),
  ])
}

// What the reports say of a slip, but for the places of its records and its marks.
pub fn verdicts(found: Reconciliation) -> List<(SlipId, Status, Standing, Settlement?, Int)> {
  found.slips.map(slip => {
    (slip.id, slip.status(), slip.standing, slip.settlement, slip.unanswered().size)
  })
}

test "another account's slip with the same number is another slip" {
  var lines = payments()
  lines[2] = put(lines[2], each(3, 22, 35), "7")
  found = reconciled(opening_files() + [joined(lines)])
  expect found.slips.count(slip => slip.status() is :open) == 1
  expect found.slips.count(slip => slip.status() is :paid_on_unknown_terms) == 1
}

test "an answer is dated by its event, and a slip with nothing by then is left out" {
  files = opening_files() + [joined(payments())]
  expect reconciled(files, march(10)).slips[0].status() == :paid
  expect reconciled(files, march(9)).slips[0].status() == :open
  expect reconciled(files, march(1)).slips[0].status() == :awaiting_registration
  expect reconciled(files, day("2026-02-28")).slips == []
}

test "a later problem is still listed, and marks its slip if that's in the report" {
  files = opening_files() + [returns(20, [t("06", "1", march_date(10), 100_000)])]
  as_of = each(march_date(5), "2026-02-28")
  found = reconciled(files, day(as_of))
  expect found.problems.size == 1 and found.problems == reconciled(files).problems
  expect found.slips.first()?.doubts().has(:records_set_aside)
    == if as_of == march_date(5) { true } else { none }
}

// Every way of losing one of a table's lines, or of losing, changing or adding one character.
fn mistyped(table: Str) -> List<Text> {
  var versions = table.lines().map(line => table.replace("{line}\n", ""))
  for at, byte in table.bytes {
    if byte >= 0x80 { continue }
    for typed in ["", "X", " {Char(byte)}"] { versions.push(table[..at] + typed + table[at + 1..]) }
  }

  versions
}

test "no mistake in typing the tables makes a lapse wipe out a debt in silence" {
  lapse =
    returns(20, [put(t("09", "1", march_date(10), 100_000), 214, "13"), u("09", march_date(20), 0)])
  versions = mistyped(outcomes_csv).map(outcomes => (outcomes, Text(reasons_csv)))
    + mistyped(reasons_csv).map(reasons => (Text(outcomes_csv), reasons))
  for (outcomes, reasons) in versions {
    mistaken = Tables.parse(instructions_csv, outcomes, reasons, holidays_csv) catch _ { continue }
    slip = ledger_of(opening_files() + [lapse], mistaken).reconcile(march(20)).slips[0]
    expect slip.balance?.amount == 101_000 or slip.doubts() != []
  }
}
