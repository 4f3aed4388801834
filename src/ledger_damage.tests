// Files whose lines are lost or damaged.
import ./dates { march_date }
import ./ledger { Reconciliation, ledger_of, opening_files, payments, reconciled, verdicts }
import ./problems { Problem }
import ./samples { clause, file_lines, in_latin1, joined, p, put, q, segment, t, u }

test "a file that isn't CNAB doesn't stop the others" {
  found = reconciled(["hello"] + opening_files())
  expect found.slips.size == 2
  expect found.problems == [Problem { file: "file0", line: 1, fault: :no_header }]
}

test "whichever lines of a return are lost, a slip gets its own payment or none" {
  var lines = List<Text>(), kept = List<Bool>()
  for index, line in payments() {
    kept.push(index == 0 or each(true, false))
    if kept[index] { lines.push(line) }
  }

  found = reconciled(opening_files() + [joined(lines)])
  expect found.slips[0].status() == if kept[2] and kept[3] { :paid } else { :open }
  expect found.slips[1].status() == if kept[4] and kept[5] { :underpaid } else { :open }
  expect found.slips[0].doubts().has(:records_set_aside) == (kept[2] and not kept[3])
  expect found.problems.is_empty() == kept.all(is_kept => is_kept)
}

test "whichever lines of an instruction file are lost, a slip gets all its own terms or none" {
  var segments = List<Text>()
  for number in 1..=2 {
    fine = put(segment("R", "01"), 66, clause(1, "", number))
    segments += [p("01", "{number}", march_date(10), 100_000), q("PAYER {number}"), fine]
  }

  var lines = List<Text>(), kept = List<Bool>()
  for index, line in file_lines(1, march_date(1), segments) {
    kept.push(index == 0 or each(true, false))
    if kept[index] { lines.push(line) }
  }

  found = reconciled([joined(lines), opening_files()[1]])
  expect found.problems.is_empty() == kept.all(is_kept => is_kept)
  for index, slip in found.slips {
    own = kept[2 + 3 * index..5 + 3 * index]
    if own.all(is_kept => is_kept) {
      expect slip.standing.terms?.fine?.price == :fixed(index + 1)
      expect slip.payer() == "PAYER {index + 1}"
    } else {
      expect slip.status() == :unknown_terms
      expect slip.doubts().has(:records_set_aside) == own[0]
    }
  }
}

test "a slip is marked for review if its T is too damaged to be a segment" {
  var lines = payments()
  lines[2] = put(lines[2], each(4, 8, 13), "x")  // The batch, the type and the sequence number.
  found = reconciled(opening_files() + [joined(lines)])
  expect found.slips[0].status() == :open and found.slips[0].doubts() == [:records_set_aside]
  expect found.slips[1].status() == :underpaid and found.slips[1].doubts() == []
}

test "a pair is set aside if either half repeats a sequence number" {
  var lines = payments()
  first = each(0, 1, 2)
  lines[4] = put(lines[2], 9, first.zero_pad(5))
  lines[5] = put(lines[3], 9, (first + 1).zero_pad(5))
  found = reconciled(opening_files() + [joined(lines)])
  slip = found.slips[0]
  expect slip.settlement?.paid == 100_000 and slip.doubts() == [:records_set_aside]
  expect found.problems
    == [Problem { file: "file2", line: 5, fault: :repeated_sequence_number, slip: slip.id }]
}

// The slips that `opening_files` opens, after a file with `byte` in a column of the line at `at`.
fn after_damage(lines: [Text], at: Size, column: Size, byte: u8) -> Reconciliation {
  var bytes = in_latin1(joined(lines)), ledger = ledger_of(opening_files())
  bytes[242 * at + column - 1] = byte
  ledger.add_file("damaged", bytes)
  ledger.reconcile()
}

test "whatever a record's letter becomes, each complete answer before it counts" {
  paying: List<Text> = [t("06", "1", march_date(10), 100_000), u("06", march_date(10), 5)]
  lines = file_lines(2, march_date(11), paying + paying + [segment("Y", "06")] + paying)
  for (at, complete) in [(4, 1), (5, 1), (6, 2), (7, 2), (8, 2)] {
    for byte in 0..=255 {
      slip = after_damage(lines, at, 14, u8(byte)).slips[0]
      expect slip.history.payments().count(payment => payment.place.line < at) == complete
    }
  }
}

test "a letter that no segment has is like an unreadable sequence number, but names no slip" {
  registering: List<Text> = [p("01", "3", march_date(10), 5), q("ANA")]
  asked = registering
    + [segment("R", "01")]
    + registering
    + registering
    + [p("02", "1", march_date(10), 5), p("02", "2", march_date(10), 5)]
  lines = each(file_lines(1, march_date(3), asked), payments())
  at = each(2..lines.size - 2)
  expected = after_damage(lines, at, 13, '?')
  for byte in 0..=255 {
    if u8(byte) is 'P'..='U' | 'Y' | '\n' { continue }
    found = after_damage(lines, at, 14, u8(byte))
    expect verdicts(found) == verdicts(expected)
    expect found.problems == expected.problems.map(problem => {
      if problem.line == at + 1 {
        Problem { ..problem, fault: :bad_field("segment's letter"), slip: none }
      } else {
        problem
      }
    })
  }
}

// Last, a file that names slips 1, 2 and 9 is damaged anywhere. No other file names slip 9.

type Harm = lost | cut_short | after_a_trailer | after_garbage
type LineIndex = Int where 0 <= it <= 9
type Harms = List<(LineIndex, Harm)> where it.size <= 3

test "a known slip is marked exactly when a P or a T that names it isn't used" (
  harms: Harms,
  is_return: Bool,
) {
  numbers = ["1", "9", "2"]
  var segments = List<Text>()
  for number in numbers {
    segments += if is_return {
      [t("06", number, march_date(10), 100_000), u("06", march_date(10), 5)]
    } else {
      [p("02", number, march_date(10), 100_000), segment("Q", "02")]
    }
  }

  whole = file_lines(if is_return { 2 } else { 1 }, march_date(11), segments)
  var lines = List<Text>()
  for at, line in whole {
    if harms.has((at, :after_garbage)) { lines.push("garbage") }
    if harms.has((at, :after_a_trailer)) { lines.push(whole[9]) }
    if harms.has((at, :lost)) { continue }
    lines.push(if harms.has((at, :cut_short)) { line[..100] } else { line })
  }

  found = reconciled(opening_files() + [joined(lines)])
  for index, number in numbers {
    at = 2 + 2 * index
    is_unread = lines[0] != whole[0] or any i in 0..=at { harms.has((i, :after_a_trailer)) }
    slip = found.slips.first_where(each => each.id.number == number)
    is_used = slip is some(known) and (known.settlement is not none or known.unanswered().size > 0)
    expect not (is_unread and is_used)
    if number == "9" {
      expect (slip is not none) == is_used
    } else {
      is_named = not harms.has((at, :lost))
      expect slip?.doubts().has(:records_set_aside) == (is_named and not is_used)
    }
  }
}
