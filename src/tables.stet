// The bank's code tables, which say what each code in a file means, and its holidays.
import csv
import time
import ./calendar { Calendar }

// What an instruction asks for. With `other`, it expects an answer but changes no terms.
pub type Action =
  | register
  | change_due_date
  | grant_discount
  | cancel_discount
  | grant_rebate
  | cancel_rebate
  | cancel
  | other

// What an outcome says. A write-off confirms a cancellation, but the bank may also do it unasked.
// A reversal undoes a payment, such as a cheque that bounced.
pub table Effect | confirms: Bool | is_verdict: Bool {
  confirmation   | true           | true
  write_off      | true           | true
  rejection      | false          | true
  payment        | false          | false
  reversal       | false          | false
  notice         | false          | false
}

// `answers` has the codes of the instructions that this outcome can confirm or reject.
pub data Outcome {
  code: Text,
  effect: Effect,
  answers: List<Text>,
  reason_group: Text,
  description: Text,
}

pub data Instruction { code: Text, action: Action, description: Text }

// A write-off for a `lapse` is the bank dropping a slip for its age. The debt still stands.
pub type Meaning = | lapse

pub data Reason { description: Text, meaning: Meaning? }

pub data Tables {
  instructions: Map<Text, Frozen<Instruction>>,
  outcomes: Map<Text, Frozen<Outcome>>,
  reasons: Map<(Text, Text), Reason>,
  calendar: Calendar,
}

pub data InvalidTable { file: Text, message: Text }

data OutcomeRow { code: Text, effect: Effect, answers: Text, reason_group: Text, description: Text }
data ReasonRow { group: Text, code: Text, description: Text, meaning: Meaning? }
data HolidayRow { date: time.Date }

Instruction is csv.Csv
OutcomeRow is csv.Csv
ReasonRow is csv.Csv
HolidayRow is csv.Csv

// A payment, a reversal or a notice never passes for an instruction's answer, and a write-off
// confirms nothing but a cancellation.
spec fn is_sound(outcome: Outcome, instructions: Map<Text, Frozen<Instruction>>) -> Bool {
  every code in outcome.answers {
    outcome.effect is not :payment | :reversal | :notice
      and instructions.get(code) is some(instruction)
      and (outcome.effect is not :write_off or instruction.action is :cancel)
  }
}

// Each argument is the text of a CSV file.
pub fn Tables.parse(instructions: Str, outcomes: Str, reasons: Str, holidays: Str) -> Tables {
  claim if succeeds {
    every code, outcome in result.outcomes {
      outcome.code == code and is_sound(outcome, result.instructions)
    }
  }

  known_instructions = parse_instructions(instructions)
  known_outcomes = parse_outcomes(outcomes, known_instructions)
  days = rows<HolidayRow>("holidays.csv", holidays).map(row => Int(row.date.day_number()))
  Tables {
    instructions: known_instructions,
    outcomes: known_outcomes,
    reasons: parse_reasons(reasons),
    calendar: Calendar { holidays: Set.of(days) },
  }
}

// The same reason code means different things after a rejection and after a payment.
pub fn Tables.describe_reason(self, outcome: Outcome, code: Str) -> Text {
  reason = @reasons.get((outcome.reason_group, Text(code))) else return "{code} unknown reason"
  "{code} {reason.description}"
}

pub fn Tables.is_lapse(self, outcome: Outcome, reasons: [Text]) -> Bool {
  outcome.effect is :write_off
    and reasons.any(code => @reasons.get((outcome.reason_group, code))?.meaning is some(:lapse))
}

pub fn Tables.lacks_a_reason(self, outcome: Outcome, reasons: [Text]) -> Bool {
  reasons.any(code => not @reasons.has((outcome.reason_group, code)))
}

// A spreadsheet that's set up for Brazil separates its cells with semicolons.
fn separator_of(text: Str) -> csv.Separator {
  if text.cut('\n').0.has(';') { ';' } else { ',' }
}

fn rows<T: csv.Csv + Owned>(file: Str, text: Str, allow_missing: [Str] = []) -> List<T> {
  csv.decode<T>(text, separator_of(text), csv.RecordOptions {
    allow_missing,
    trim_cells: true,
  }) catch e {
    fail InvalidTable { file, message: "{e}" }
  }
}

fn check_code(file: Str, code: Str, is_listed_already: Bool) {
  if code.size != 2 {
    fail InvalidTable { file, message: "code {code} isn't two characters" }
  }

  if is_listed_already {
    fail InvalidTable { file, message: "code {code} is listed twice" }
  }
}

fn parse_instructions(text: Str) -> Map<Text, Frozen<Instruction>> {
  file = "instructions.csv"
  var instructions = Map<Text, Frozen<Instruction>>()
  for row in rows<Instruction>(file, text) {
    check_code(file, row.code, instructions.has(row.code))
    instructions[row.code] = Frozen.of(row)
  }

  instructions
}

fn parse_outcomes(
  text: Str,
  instructions: Map<Text, Frozen<Instruction>>,
) -> Map<Text, Frozen<Outcome>> {
  claim if succeeds {
    every code, outcome in result { outcome.code == code and is_sound(outcome, instructions) }
  }

  file = "outcomes.csv"
  var outcomes = Map<Text, Frozen<Outcome>>()
  for row in rows<OutcomeRow>(file, text) {
    check_code(file, row.code, outcomes.has(row.code))
    outcome = Outcome {
      code: row.code,
      effect: row.effect,
      answers: row.answers.words().map(code => Text(code)),
      reason_group: row.reason_group,
      description: row.description,
    }

    if mistake_in(outcome, instructions) is some(mistake) {
      fail InvalidTable { file, message: "code {row.code} {mistake}" }
    }

    outcomes[row.code] = Frozen.of(outcome)
  }

  outcomes
}

fn mistake_in(outcome: Outcome, instructions: Map<Text, Frozen<Instruction>>) -> Text? {
  claim if result is none { is_sound(outcome, instructions) }

  if not outcome.effect.is_verdict and not outcome.answers.is_empty() {
    return "is a {outcome.effect.name}, so it can't answer an instruction"
  }

  if outcome.effect is :confirmation | :rejection and outcome.answers.is_empty() {
    return "has to list the instructions that it answers"
  }

  for code in outcome.answers {
    instruction = instructions.get(code) else return "answers {code}, which isn't an instruction"
    if outcome.effect is :write_off and instruction.action is not :cancel {
      return "is a write_off, so it can only answer a cancellation"
    }
  }

  none
}

fn parse_reasons(text: Str) -> Map<(Text, Text), Reason> {
  file = "reasons.csv"
  var reasons = Map<(Text, Text), Reason>()
  for row in rows<ReasonRow>(file, text, allow_missing: ["meaning"]) {
    key = (row.group, row.code)
    check_code(file, row.code, reasons.has(key))
    reasons[key] = Reason { description: row.description, meaning: row.meaning }
  }

  check_for_misspelled_meaning(file, text)
  reasons
}

// The column may be left out, but then nothing lapses, so no other heading may stand in its place.
fn check_for_misspelled_meaning(file: Str, text: Str) {
  reader = csv.named_reader(text, separator_of(text)) catch e {
    fail InvalidTable { file, message: "{e}" }
  }

  headings = reader.names.map(name => Text(name.trim_chars(ascii_set(" \t"))))
  if headings.has("meaning") { return }
  if headings.first_where(name => name is not "group" | "code" | "description") is some(other) {
    fail InvalidTable { file, message: "it has the heading \"{other}\", but no \"meaning\"" }
  }
}
