// The report for a spreadsheet: a CSV file with one row for each slip.
import csv
import printf
import ./calendar
import ./ledger { Reconciliation }
import ./money { Total }
import ./slips { Slip }
import ./timeline

table Column | format: csv.ColumnFormat {
  bank       | :general
  branch     | :general
  account    | :codes
  slip       | :codes
  payer      | :words
  status     | :words
  amount     | :general
  due        | :general
  paid_on    | :general
  owed       | :general
  paid       | :general
  underpaid  | :general
  overpaid   | :general
  unanswered | :words
  review     | :words
  balance    | :general
  days_late  | :general
}

pub fn write<E>(found: Reconciliation, add: fn([u8]) fails E) {
  columns =
    Column.all.filter(column => found.as_of is not none or column is not :balance | :days_late)
  var writer = csv.Writer.for_people(',', columns.map(column => column.format))
  writer.write_row(columns.map(column => Text(column.name)))

  // Without a byte-order mark, Excel garbles accented names.
  add("\u{feff}" + writer.take_text())
  for slip in found.slips {
    writer.write_row(
      columns.map(column => printf.replace_control_chars(cell(slip, column) else ""))
    )
    add(writer.take_text())
  }
}

// A cell is empty where there's nothing to say, and never 0.00 for an amount that isn't known.
fn cell(slip: Slip, column: Column) -> Text? {
  match column {
    :bank => "{slip.id.bank}"
    :branch => "{slip.id.branch}"
    :account => "{slip.id.account}"
    :slip => slip.id.number
    :payer => slip.payer()
    :status => Text(slip.status().name)
    :amount => money.show((try slip.standing.terms).amount)
    :due => calendar.show((try slip.standing.terms).due)
    :paid_on => calendar.show((try slip.settlement).day)
    :owed => money.show(try (try slip.settlement).owed())
    :paid => money.show((try slip.settlement).paid)
    :underpaid => unless_zero((try slip.settlement).shortfall())
    :overpaid => unless_zero((try slip.settlement).excess())
    :unanswered => slip.unanswered()
      .map(request => {
        "{request.instruction.action.name} at {timeline.show_place(request.place)}"
      })
      .join("; ")
    :review => slip.doubts().map(doubt => doubt.name).join("; ")
    :balance => money.show((try slip.balance).amount)
    :days_late => "{try (try slip.balance).days_late}"
  }
}

fn unless_zero(cents: Total) -> Text? {
  if cents == 0 { none } else { money.show(cents) }
}
