// Anything may be asked or answered about slip 1, on any day, whether it makes sense or not.
import ./calendar { Day }
import ./dates { march, march_date }
import ./ledger { opening_files, reconciled, returns }
import ./samples { clause, file_lines, joined, p, put, q, t, u }
import ./slips { Slip }

table Deed        | code: Str | is_answer: Bool | reasons: Str {
  register        | "01"      | false           | ""
  cancel          | "02"      | false           | ""
  extend          | "06"      | false           | ""
  registered      | "02"      | true            | ""
  extended        | "14"      | true            | ""
  refused         | "26"      | true            | "13"
  written_off     | "09"      | true            | "09"
  lapse           | "09"      | true            | "13"
  lapse_and_other | "09"      | true            | "1013"
  payment         | "17"      | true            | "13"
  reversal        | "44"      | true            | ""
}

type DiaryDay = Int where 9 <= it <= 13
data Entry { deed: Deed, day: DiaryDay }
type Diary = List<Entry> where it.size <= 10

fn is_lapse(entry: Entry) -> Bool { entry.deed is :lapse | :lapse_and_other }

// Each entry is a file of its own. A slip is registered as due on the 10th, and extended to the
// 12th.
fn slip_after(diary: [Entry], is_opened: Bool, as_of: Day? = none) -> Slip {
  var files: List<Text> = [returns(1, [t("11", "1", march_date(10), 0), u("11", march_date(1), 0)])]
  if is_opened { files += opening_files() }
  for index, entry in diary {
    code = entry.deed.code
    due = march_date(if entry.deed is :extend | :extended { 12 } else { 10 })
    segments: List<Text> = if entry.deed.is_answer {
      [
        put(t(code, "1", due, 100_000), 214, entry.deed.reasons),
        u(code, march_date(entry.day), 100_100),
      ]
    } else {
      [put(p(code, "1", due, 100_000), 118, clause(1, "", 100)), put(q("ANA"), 16, code)]
    }

    kind = if entry.deed.is_answer { 2 } else { 1 }
    files.push(joined(file_lines(kind, march_date(entry.day), segments, index + 2)))
  }

  reconciled(files, as_of).slips[0]
}

test "a lapse changes nothing but the status of a slip that's neither paid nor cancelled" (
  diary: Diary,
  is_opened: Bool,
) {
  slip = slip_after(diary, is_opened)
  without = slip_after(diary.filter(entry => not is_lapse(entry)), is_opened)
  expect slip.settlement == without.settlement and slip.standing == without.standing
  expect slip.unanswered().map(request => (request.sent(), request.change))
    == without.unanswered().map(request => (request.sent(), request.change))

  registrations = without.history.steps().filter(step => step.change is :register(_))
  has_lapsed = diary.any(entry => {
    is_lapse(entry) and registrations.all(step => step.day <= march(entry.day))
  })

  if has_lapsed and without.settlement is none and without.status() is not :cancelled {
    expect slip.status() == :lapsed
  } else {
    expect slip.status() == without.status()
  }
}

test "nothing dated after the as-of day changes a slip" (
  diary: Diary,
  is_opened: Bool,
  last: DiaryDay,
) {
  // The later entries come last, so that the others' files have the same names in both.
  until_then = diary.filter(entry => entry.day <= last)
  later = diary.filter(entry => entry.day > last)
  as_of = march(last)
  slip = slip_after(until_then + later, is_opened, as_of)
  expect slip == slip_after(until_then, is_opened, as_of)
  expect slip.history == slip_after(until_then, is_opened).history
}
