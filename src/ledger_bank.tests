// A model of a bank that answers each request on the next day, or loses it.
import ./dates { march, march_date }
import ./example_tables { example_tables }
import ./ledger { Ledger, instructions, opening_files, reconciled, returns }
import ./samples { clause, p, put, t, u }

pub table Ask | code: Str | confirmation: Str | value: Int {
  to_12th     | "06"      | "14"              | 12
  to_17th     | "06"      | "14"              | 17
  discount    | "07"      | "07"              | 300
  bigger      | "07"      | "07"              | 900
  undo        | "08"      | "08"              | 0
  rebate      | "04"      | "12"              | 5_000
  no_rebate   | "05"      | "13"              | 0
}

pub type Fate = confirmed | rejected | lost
pub data Move { ask: Ask, fate: Fate, waits_a_day: Bool }
pub type Moves = List<Move> where it.size <= 8
pub type PayDay = Int where 3 <= it <= 20

pub fn segment_for(ask: Ask) -> Text {
  line = p(ask.code, "1", march_date(if ask.code == "06" { ask.value } else { 10 }), 100_000)
  match ask {
    :discount | :bigger => put(line, 142, clause(1, "", ask.value))
    :rebate => put(line, 181, ask.value.zero_pad(15))
    else => line
  }
}

// Returns the files, and what the bank knows to be owed and when it was due. Every due date here is
// a business day.
pub fn play(moves: Moves, pay_day: PayDay) -> (List<Text>, Int, Int) {
  var sent = Map<Int, List<Text>>(), replies = Map<Int, List<Text>>()
  var today = 3, due = 10, discount = 0, rebate = 0
  for move in moves {
    if move.waits_a_day { today += 1 }
    sent.get_or_insert(today, []).push(segment_for(move.ask))
    if move.fate is :lost { continue }
    code = if move.fate is :confirmed { move.ask.confirmation } else { "26" }
    echoed_due = if code == "14" { move.ask.value } else { 10 }
    replies.get_or_insert(today + 1, [])
      .append([t(code, "1", march_date(echoed_due), 100_000), u(code, march_date(today + 1), 0)])

    if move.fate is :rejected or today + 1 > pay_day { continue }
    match move.ask {
      :to_12th | :to_17th => due = move.ask.value
      :discount | :bigger | :undo => discount = move.ask.value
      :rebate | :no_rebate => rebate = move.ask.value
    }
  }

  var files = opening_files()
  for day, segments in sent { files.push(instructions(day, segments)) }
  for day, segments in replies { files.push(returns(day, segments)) }
  files.push(returns(25, [
    t("06", "1", march_date(due), 100_000),
    u("06", march_date(pay_day), 99_000),
  ]))
  (files, 100_000 - rebate + if pay_day <= due { -discount } else { 100 * (pay_day - due) }, due)
}

test "what's owed is what the bank knows, unless the slip is marked for review" (
  moves: Moves,
  pay_day: PayDay,
) {
  (files, owed, due) = play(moves, pay_day)
  found = reconciled(files)
  slip = found.slips[0]
  expect found.problems == []
  expect slip.unanswered().size == moves.count(move => move.fate is :lost)
  has_wrong_due = slip.history.standing_on(march(pay_day)).terms?.due != march(due)
  expect (slip.doubts() == [:guessed_match, :terms_differ]) == has_wrong_due
  expect has_wrong_due or slip.doubts() == [:guessed_match] or slip.doubts() == []
  if moves.all(move => move.fate is :confirmed) { expect slip.doubts() == [] }
  if slip.doubts() == [] { expect slip.settlement?.owed() == i128(owed) }
}

test "a wrong guess at the due date shows in the payment's T" {
  moves: Moves = [
    Move { ask: :to_17th, fate: :lost, waits_a_day: false },
    Move { ask: :to_12th, fate: :confirmed, waits_a_day: false },
    Move { ask: :to_17th, fate: :confirmed, waits_a_day: false },
  ]

  expect reconciled(play(moves, 4).0).slips[0].doubts() == [:guessed_match, :terms_differ]
}

test "the order of the files makes no difference" (moves: Moves, pay_day: PayDay) {
  files = play(moves, pay_day).0
  var backwards = Ledger(example_tables())
  for index, text in reverse files { backwards.add_file("file{index}", text) }
  expect backwards.reconcile() == reconciled(files)
}
