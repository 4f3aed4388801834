// Files that are given twice, saved in another way or cut short.
import ./dates { march_date }
import ./example_tables { example_tables }
import ./ledger {
  Ledger, add_files, instructions, ledger_of, opening_files, payments, reconciled, returns,
  verdicts,
}
import ./ledger_bank { Ask, Moves, PayDay, play, segment_for }
import ./problems { Problem }
import ./requests { Change }
import ./samples {
  clause, file_lines, in_latin1, in_utf8, joined, p, put, q, segment, t, trimmed, u,
}

test "a payment counts once, though its file is given twice or sent again" {
  first = joined(payments())
  copied = reconciled(opening_files() + [first, first])
  expect copied.slips[1].settlement?.paid == 70_000
  expect copied.problems == [Problem { file: "file3", line: 1, fault: :copy_of("file2") }]

  resent = reconciled(opening_files() + [first, put(first, 144, "12")])
  expect resent.slips[1].settlement?.paid == 70_000
  expect resent.slips[1].doubts() == [:repeated_answer]
}

test "an instruction file is still a copy once its lines end differently" {
  found = reconciled(opening_files() + [opening_files()[0].replace("\r\n", "\n")])
  expect found.slips[0].unanswered() == []
  expect found.problems == [Problem { file: "file2", line: 1, fault: :copy_of("file0") }]
}

test "a file that differs in any column isn't a copy" {
  var lines =
    file_lines(2, march_date(11), [t("11", "1", march_date(10), 5), u("11", march_date(10), 0)])
  original = joined(lines)
  at = each(0..6)
  lines[at] = put(lines[at], each(1..=240), "x")
  expect not reconciled([original, joined(lines)]).problems.any(each => each.fault is :copy_of(_))
}

// The ways in which a transfer or an editor may save the same records.
type Encoding = latin1 | utf8 | utf8_with_mark

table LineEnd | text: Str {
  lf          | "\n"
  cr_lf       | "\r\n"
  blank_line  | "\r\n \r\n"
}

data Saving {
  encoding: Encoding,
  line_end: LineEnd,
  ends_last_line: Bool,
  has_ctrl_z: Bool,
  is_trimmed: Bool,
}

type Savings = List<Saving> where it.size >= 1

fn saved(file: Str, how: Saving) -> List<u8> {
  var text = file.replace("ANA", "ÂNA")
  if how.is_trimmed { text = trimmed(text) }
  text = text.lines().join(how.line_end.text)
  if how.ends_last_line { text.add(how.line_end.text) }
  if how.has_ctrl_z { text.add("\u{1a}") }
  match how.encoding {
    :latin1 => in_latin1(text)
    :utf8 => in_utf8(text)
    :utf8_with_mark => concat(["\u{feff}", text])
  }
}

// The files take the ways of saving in turn.
fn ledger_of_saved(files: [Text], savings: [Saving]) -> Ledger {
  var ledger = Ledger(example_tables())
  add_files(
    edit ledger,
    List.filled_by(files.size, i => saved(files[i], savings[i % savings.size])),
  )
  ledger
}

test "a second copy of every file changes no slip, however each was saved" (
  moves: Moves,
  pay_day: PayDay,
  first: Saving,
  second: Saving,
) {
  files = play(moves, pay_day).0
  once = ledger_of_saved(files, [first])
  var twice = once
  add_files(edit twice, files.map(text => saved(text, second)), "copy")
  found = twice.reconcile()
  expect found.slips == once.reconcile().slips
  expect found.problems.size == files.size
  expect found.problems.all(problem => problem.fault is :copy_of(_))
}

test "good files give the same result, whichever of them are trimmed" (
  moves: Moves,
  pay_day: PayDay,
  savings: Savings,
) {
  files = play(moves, pay_day).0
  untrimmed = savings.map(how => Saving { ..how, is_trimmed: false })
  expect ledger_of_saved(files, savings).reconcile()
    == ledger_of_saved(files, untrimmed).reconcile()
}

// A file loses its last lines, but for some bytes of the first of them.
type LostLines = Int where 1 <= it <= 12
type KeptBytes = Int where 0 <= it <= 239
data Cut { lost: LostLines, kept: KeptBytes }

fn cut_short(file: Str, cut: Cut) -> Str { file[..max(file.size - 242 * cut.lost + cut.kept, 0)] }

fn changes_in_order(take ledger: Ledger) -> List<Change> {
  ledger.reconcile().slips.flat_map(slip => slip.history.requests.map(request => request.change))
}

test "a cut-short copy of an instruction file changes no slip, whatever its name" (
  moves: Moves,
  pay_day: PayDay,
  cut: Cut,
  comes_first: Bool,
) {
  files = play(moves, pay_day).0
  copies = files.filter(file => file[142] == '1').map(file => Text(cut_short(file, cut)))
  var ledger = ledger_of(files)
  add_files(edit ledger, copies.map(in_utf8), if comes_first { "a" } else { "z" })
  expect verdicts(ledger.reconcile()) == verdicts(reconciled(files))
}

// Every field here that a cut could blank or shift would change a slip. The accents are in fields
// that aren't read.
test "a trimmed copy of an instruction file changes no slip, wherever it's cut" {
  terms = clause(1, march_date(4), 900) + clause(1, march_date(5), 800) + clause(1, "", 2_000)
  rebate = put(put(p("04", "12", march_date(10), 100_000), 181, "000000000005000"), 196, "~~")
  original = instructions(1, [
    p("01", "12", march_date(10), 100_000),
    q("ANA"),
    put(segment("R", "01"), 18, terms),
    put(rebate, 63, "~"),
    p("02", "12", march_date(10), 100_000),
  ]).replace("~", "Ç")

  answers = returns(2, [t("02", "12", march_date(10), 100_000), u("02", march_date(2), 0)])
  var ledger = Ledger(example_tables())
  ledger.add_file("original", if each(true, false) { trimmed(original) } else { original })
  ledger.add_file("answers", answers)
  expected = verdicts(ledger.reconcile())

  // The transfer may have ended the last line after the cut.
  whole = trimmed(original)
  ending = each("", "\r\n")
  name = each("a", "z")
  for size in 0..whole.size {
    var with_copy = ledger
    with_copy.add_file(name, concat([whole.bytes[..size], ending]))
    expect verdicts(with_copy.reconcile()) == expected
  }
}

// A file of instructions under a shared header, which may itself be cut short.
type Asks = List<Ask> where it.size <= 3
data Version { asks: Asks, cut: Cut? }
type Versions = List<Version> where 2 <= it.size <= 4

test "a cut-short copy reorders no requests among edited files with the same header" (
  versions: Versions,
  kept: KeptBytes,
) {
  texts = versions.map(version => {
    whole = instructions(3, version.asks.map(segment_for))
    if version.cut is some(cut) { Text(cut_short(whole, cut)) } else { whole }
  })

  ledger = ledger_of(texts)
  expected = changes_in_order(ledger)
  for original in texts {
    for lost in 1..=4 {
      for name in ["a", "file0a", "z"] {
        var with_copy = ledger
        with_copy.add_file(name, cut_short(original, Cut { lost, kept }))
        expect changes_in_order(with_copy) == expected
      }
    }
  }
}

test "a trimmed copy takes the turn of its original, though that's cut short too" {
  whole = trimmed(instructions(3, [segment_for(:rebate), segment_for(:to_12th)]))

  // The original ends within its second P, within its batch's trailer, or with its own trailer.
  original = whole[..whole.size - each(137, 35, 2)]
  var ledger = Ledger(example_tables())
  ledger.add_file("b", instructions(3, [segment_for(:no_rebate)]))
  ledger.add_file("c", original)
  expected = changes_in_order(ledger)
  for size in 0..original.size {
    var with_copy = ledger
    with_copy.add_file("a", original[..size])
    expect changes_in_order(with_copy) == expected
  }
}

test "a copy that's cut before its original's only trailing blank is read, and the slip marked" {
  whole = trimmed(instructions(3, [segment_for(:rebate), segment_for(:to_12th)]))
  original: Text = whole[..whole.size - 70]  // It's cut among a P's blanks, so it isn't trimmed.
  shorter: Text = original.cut_last('\n').0
  alone = reconciled(opening_files() + [original]).slips[0]
  with_copy = reconciled(opening_files() + [original, shorter]).slips[0]
  expect alone.unanswered().size == 0 and alone.doubts() == [:records_set_aside]
  expect with_copy.unanswered().size == 1 and with_copy.doubts() == [:records_set_aside]
}
