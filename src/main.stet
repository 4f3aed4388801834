// reconcile --tables FOLDER [--csv] [--as-of DATE] FILE...
//
// Only this module reads or prints anything.
import cli
import io
import system
import time
import ./calendar { Day }
import ./encoding { encoding_of }
import ./ledger { Ledger, Reconciliation }
import ./report
import ./sheet
import ./tables { InvalidTable, Tables }

// Matches a bank's CNAB 240 returns to the instructions that it was sent, and reports on each slip.
data Options {
  tables: cli.File,   // the folder with the code tables and the holidays
  csv: Bool,          // write one CSV row for each slip, and any problems to standard error
  as_of: time.Date?,  // report the position at the end of this day, such as 2026-06-10
  files: Files,       // instruction and return files, in any order
}

type Files = List<cli.File> where it.size > 0

Options is cli.Cli {
  tables as "-t --tables FOLDER", as_of as "--as-of DATE", files as "FILE"
}

const exit_problems_in_files: u8 = 1
const exit_unreadable_input: u8 = 2
const exit_output_lost: u8 = 3

// A spreadsheet may save a table in Latin-1.
fn read_table(path: Path) -> Text {
  bytes = io.read(path)
  encoding_of(bytes).decode(bytes)
}

fn read_tables(folder: Path) -> Tables {
  Tables.parse(
    read_table("{folder}/instructions.csv"),
    read_table("{folder}/outcomes.csv"),
    read_table("{folder}/reasons.csv"),
    read_table("{folder}/holidays.csv"),
  )
}

fn name_of(file: cli.File) -> Text { file.text() }

// The files are taken by name, so that the same one of two copies is used whatever their order.
fn reconcile(files: [cli.File], tables: Tables, as_of: Day?) -> Reconciliation {
  var ledger = Ledger(tables)
  for file in files.sorted_by(name_of) { ledger.add_file(name_of(file), io.read(file.path())) }
  ledger.reconcile(as_of)
}

fn print(found: Reconciliation, tables: Tables, as_csv: Bool) {
  if not as_csv {
    return io.with_stdout(add => report.write(found, tables, add))
  }

  for problem in found.problems {
    _ = complain(exit_problems_in_files, report.describe_problem(problem))
  }

  io.with_stdout(add => sheet.write(found, add))
}

fn complain(exit_code: u8, message: Str) -> u8 {
  io.report(exit_code, "reconcile: {system.unquoted_line(message)}")
}

fn main() -> u8 {
  options = cli.read<Options>("reconcile") catch e { return cli.report(e) }
  tables = read_tables(options.tables.path()) catch failure {
    return match failure {
      io.Error(e) => complain(exit_unreadable_input, "{e}")
      InvalidTable(e) => complain(exit_unreadable_input, "{e.file}: {e.message}")
    }
  }

  found = reconcile(options.files, tables, options.as_of?.day_number()) catch e {
    return complain(exit_unreadable_input, "{e}")
  }

  print(found, tables, options.csv) catch e {
    return complain(exit_output_lost, "the report is incomplete: {e}")
  }

  if found.problems.is_empty() { 0 } else { exit_problems_in_files }
}
