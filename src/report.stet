// The report for people: each slip with its history, then what was set aside, then the totals.
import printf
import ./balance { Balance }
import ./calendar { Day }
import ./ledger { Reconciliation }
import ./money { Total }
import ./problems { Problem }
import ./settlement { Settlement }
import ./slips { Slip, Status }
import ./tables { Tables }
import ./terms { Bill }
import ./timeline

pub fn write<E>(found: Reconciliation, tables: Tables, add: fn([u8]) fails E) {
  for slip in found.slips { add(paragraph(slip_lines(slip, tables)) + "\n") }
  if not found.problems.is_empty() {
    add("Problems in the files\n")
    for problem in found.problems { add(paragraph(["  {describe_problem(problem)}"])) }
    add("\n")
  }

  add(paragraph(summary_lines(found)))
}

// Names come from other people's files, so they mustn't be able to start a line or drive a
// terminal.
fn paragraph(lines: [Text]) -> Text {
  lines.map(line => printf.replace_control_chars(line) + "\n").join("")
}

fn status_in_words(status: Status) -> Text { status.name.replace("_", " ") }

fn slip_lines(slip: Slip, tables: Tables) -> List<Text> {
  var details = timeline.lines(slip.history, tables)
  if slip.settlement is some(settled) {
    details.push(describe_settlement(settled))
  } else if slip.status() is :open | :lapsed and slip.standing.terms is some(terms) {
    details.push("Terms in force: {timeline.describe_terms(terms).join("; ")}.")
  }

  if slip.balance is some(balance) and balance.amount > 0 {
    details.push(describe_balance(balance))
  }

  for doubt in slip.doubts() { details.push("Review: {doubt.message}.") }
  [headline(slip)] + details.map(line => "  {line}")
}

fn headline(slip: Slip) -> Text {
  var line = slip.id.show()
  if slip.payer() is some(payer) { line.add(" {payer}") }
  line.add(": {status_in_words(slip.status())}")
  if slip.settlement is some(settled) {
    if slip.status() is :underpaid { line.add(" by {money.show(settled.shortfall())}") }
    if slip.status() is :overpaid { line.add(" by {money.show(settled.excess())}") }
  }

  unanswered = slip.unanswered().size
  if unanswered > 0 {
    line.add(", {unanswered.with_noun("instruction", "instructions")} unanswered")
  }

  line
}

fn describe_settlement(settled: Settlement) -> Text {
  owed = match settled.debt {
    :billed(bill) => describe_bill(bill)
    :cancelled => "nothing, since the slip had been cancelled"
    :unknown => "unknown, since no registration had been confirmed"
  }

  "Owed on {calendar.show(settled.day)}: {owed}. Paid: {money.show(settled.paid)}."
}

fn describe_balance(balance: Balance) -> Text {
  lateness = match balance.days_late {
    none => ""
    some(1) => ", 1 day late"
    some(days) => ", {days} days late"
  }

  "Balance on {calendar.show(balance.day)}: {describe_bill(balance.bill, balance.paid)}{lateness}."
}

fn describe_bill(bill: Bill, paid: Total = 0) -> Text {
  var parts = ""
  if bill.discount > 0 { parts.add(" - discount {money.show(bill.discount)}") }
  if bill.fine > 0 { parts.add(" + fine {money.show(bill.fine)}") }
  if bill.interest > 0 { parts.add(" + interest {money.show(bill.interest)}") }
  if paid > 0 { parts.add(" - paid {money.show(paid)}") }
  total = money.show(bill.total - paid)
  if parts.is_empty() { total } else { "{money.show(bill.principal)}{parts} = {total}" }
}

pub fn describe_problem(problem: Problem) -> Text {
  slip = if problem.slip is some(id) { " (slip {id.show()})" } else { "" }
  "{problem.file}:{problem.line}: {problem.fault.describe()}{slip}"
}

fn summary_lines(found: Reconciliation) -> List<Text> {
  var counts = List.filled(Status.all.size, 0), shortfall: Total = 0, unanswered = 0, doubtful = 0
  for slip in found.slips {
    counts[Int(slip.status())] += 1
    if slip.settlement is some(settled) { shortfall += settled.shortfall() }
    unanswered += slip.unanswered().size
    if not slip.doubts().is_empty() { doubtful += 1 }
  }

  var lines: List<Text> = ["Slips: {found.slips.size}"]
  for status in Status.all {
    count = counts[Int(status)]
    if count > 0 { lines.push("  {status_in_words(status)}: {count}") }
  }

  lines.push("Underpaid in all: {money.show(shortfall)}")
  if found.as_of is some(day) { lines.append(balance_lines(found.slips, day)) }
  lines + [
    "Unanswered instructions: {unanswered}",
    "Slips to review: {doubtful}",
    "Problems in the files: {found.problems.size}",
  ]
}

table Lateness | label: Str {
  not_late     | "not late"
  up_to_30     | "1 to 30 days late"
  up_to_60     | "31 to 60 days late"
  up_to_90     | "61 to 90 days late"
  over_90      | "over 90 days late"
}

table lateness_of(days_late: Int?) -> Lateness {
  none          => :not_late
  some(1..=30)  => :up_to_30
  some(31..=60) => :up_to_60
  some(61..=90) => :up_to_90
  else          => :over_90
}

fn balance_lines(slips: [Slip], day: Day) -> List<Text> {
  var totals = List<Total>.filled(Lateness.all.size, 0)
  for slip in slips {
    if slip.balance is some(balance) {
      totals[Int(lateness_of(balance.days_late))] += balance.amount
    }
  }

  ["Balance on {calendar.show(day)}: {money.show(totals.sum())}"]
    + Lateness.all.map(each => "  {each.label}: {money.show(totals[Int(each)])}")
}
