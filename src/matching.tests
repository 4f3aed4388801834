import ./answers { Echo }
import ./dates { march }
import ./events { answered, asked }
import ./tables { Instruction, Outcome }
import ./terms { Terms }

fn extension(on: Int, to: Int) -> Request { asked(on, :change_due_date(march(to))) }

fn discount(on: Int, cents: Cents) -> Request {
  asked(on, :grant_discount([Discount { price: :fixed(cents) }]))
}

fn registration_for(on: Int, payer: Str) -> Request {
  Request { ..asked(on, :register(Terms { amount: 500, due: march(10) })), payer }
}

// A bank's own tables have several instructions that change no terms.
fn stop_protest(on: Int) -> Request {
  instruction = Instruction { code: "10", action: :other, description: "Sustar protesto" }
  Request { ..asked(on, :other), instruction: Frozen.of(instruction) }
}

// Lets an outcome that can answer a protest answer `stop_protest` too.
fn with_code_10(answer: Answer) -> Answer {
  outcome = answer.outcome
  if not outcome.answers.has("09") { return answer }
  Answer { ..answer, outcome: Frozen.of(Outcome { ..outcome, answers: outcome.answers + ["10"] }) }
}

// Each request's answer, with a ? if that's a guess, or a dash if it has none.
fn outline(requests: [Request], answers: [Answer]) -> Text {
  matches = match_answers(requests, answers)
  guesses = find_guesses(requests, answers, matches)
  var words = List<Text>()
  for r, found in matches {
    mark = if guesses[r] { "?" } else { "" }
    words.push(if found is some(a) { "{a}{mark}" } else { "-" })
  }

  words.join(" ")
}

test "an answer is about a request of its own kind that had been sent by then" {
  expect outline([extension(2, 20)], [answered(2, "14")]) == "0"
  expect outline([extension(3, 20)], [answered(2, "14")]) == "-"
  expect outline([extension(2, 20)], [answered(3, each("07", "03", "06", "28"))]) == "-"
}

test "a confirmation has to repeat the terms that were asked for" {
  to_25th = answered(4, "14", Echo { due: march(25) })
  expect outline([extension(2, 20), extension(3, 25)], [to_25th]) == "- 0"
  expect outline([discount(2, 5), discount(3, 9)], [answered(4, "07", Echo { discount: 9 })])
    == "- 0"
  expect outline([asked(2, :grant_rebate(5))], [answered(4, "12", Echo { rebate: 9 })]) == "-"

  registration = asked(2, :register(Terms { amount: 500, due: march(10) }))
  expect outline([registration], [answered(3, "02", Echo { amount: 500, due: march(10) })]) == "0"
  expect outline([registration], [answered(3, "02", Echo { amount: 501 })]) == "-"
  expect outline([registration], [answered(3, "02", Echo { due: march(11) })]) == "-"
}

test "a registration's confirmation has to repeat its rebate and its discount" {
  discounts: List<Discount> = [Discount { price: :fixed(10) }, Discount { price: :fixed(5) }]
  registration = asked(2, :register(Terms { amount: 500, due: march(10), rebate: 50, discounts }))
  expect outline([registration], [answered(3, "02", Echo { rebate: 50, discount: each(10, 5) })])
    == "0"
  expect outline(
    [registration],
    [answered(3, "02", each(Echo { rebate: 30 }, Echo { discount: 7 }))],
  ) == "-"

  // What it didn't ask for may come from another instruction of the same day.
  plain = asked(2, :register(Terms { amount: 500, due: march(10) }))
  expect outline([plain], [answered(3, "02", Echo { rebate: 30, discount: 7 })]) == "0"
}

test "a rejection needn't repeat the terms that were asked for" {
  expect outline([extension(2, 20)], [answered(3, "26", Echo { due: march(10) })]) == "0"
}

test "a rejection passes over a request that's confirmed later" {
  expect outline([extension(2, 20), discount(2, 5)], [answered(3, "26"), answered(4, "14")])
    == "1 0"
}

test "a request that was rejected and sent again is confirmed the second time" {
  expect outline([discount(2, 5), discount(4, 9)], [answered(3, "26"), answered(5, "07")]) == "0 1"
}

test "a rejected request isn't revived by a confirmation" {
  expect outline([discount(2, 5)], [answered(3, "26"), answered(5, "07")]) == "0"
}

test "answers that fit several requests go in order, and are guesses if the choice matters" {
  both = [discount(2, 5), discount(2, 9)]
  expect outline(both, [answered(3, "07"), answered(3, "07")]) == "0 1"
  expect outline(both, [answered(3, "07")]) == "0? -"
  expect outline(both, [answered(3, "26"), answered(3, "07")]) == "0? 1?"
  expect outline(both, [answered(3, "07"), answered(3, "26")]) == "0? 1?"
  expect outline([discount(2, 5), discount(2, 5)], [answered(3, "07")]) == "0 -"
}

test "a choice between equal requests is a guess if it could undo a change of the same day" {
  requests = [asked(2, :cancel_rebate), asked(2, :grant_rebate(5)), asked(2, :cancel_rebate)]
  expect outline(requests, [answered(3, "12"), answered(3, "13")]) == "1? 0 -"
  expect outline(requests, [answered(3, "12"), answered(4, "13")]) == "1 0 -"
}

test "an answer is a guess if every later one could move along by a request" {
  requests = [discount(2, 5), discount(2, 9), discount(4, 9)]
  expect outline(requests, [answered(3, "07"), answered(5, "07")]) == "0? 1? -"
}

test "a discount by percentage isn't held to the amount that the bank repeats" {
  request = asked(2, :grant_discount([Discount { price: :percent(500) }]))
  expect outline([request], [answered(3, "07", Echo { discount: 2_403 })]) == "0"
}

test "a choice between two payers, or two instructions that change no terms, is a guess" {
  both = [registration_for(2, "ANA"), registration_for(2, "BIA")]
  expect outline(both, [answered(3, "02"), answered(3, "03")]) == "0? 1?"
  expect outline([asked(2, :other), stop_protest(2)], [with_code_10(answered(3, "26"))]) == "0? -"
}

// A bank's own tables may have a confirmation of a request to cancel, beside the write-off.
fn cancel_confirmed(on: Int) -> Answer {
  answer = answered(on, "19")
  Answer { ..answer, outcome: Frozen.of(Outcome { ..answer.outcome, answers: ["02"] }) }
}

// Every list of up to four answers, each from the day of the one before it or from the next.
fn all_replies() -> List<List<Answer>> {
  kinds = [answered(3, "26"), answered(3, "09"), answered(3, "12"), cancel_confirmed(3)]
  var all = kinds.map(first => List.filled(1, first)), longest = all
  for _ in 0..3 {
    var longer = List<List<Answer>>()
    for earlier in longest {
      last = earlier[earlier.size - 1].day
      for kind in kinds {
        for day in last..=last + 1 { longer.push(earlier + [Answer { ..kind, day }]) }
      }
    }

    all.extend(longer)
    longest = longer
  }

  all
}

// The rule as NOTES.md gives it, worked out anew for each answer. From the last back, each later
// answer that counts needs the newest request that it fits and that no other needs.
fn plain_matches(requests: [Request], answers: [Answer]) -> List<Size?> {
  all = List<Size>.filled_by(requests.size, r => r)
  var matches = List<Size?>.filled(requests.size, none)
  for a, answer in answers {
    var needed = List<Size>()
    for later in reverse answers[a + 1..] {
      counts = later.outcome.effect is :confirmation
        or (later.outcome.effect is :write_off and later.day == answer.day)
      if answer.outcome.effect is not :rejection or not counts { continue }
      needed.push(all.last_where(r => not needed.has(r) and fits(requests[r], later)) else continue)
    }

    open = all.filter(r => matches[r] is none and fits(requests[r], answer))
    chosen = open.first_where(r => not needed.has(r)) else open.first() else continue
    matches[chosen] = a
  }

  matches
}

test "each answer goes to the request that the plain rule gives it" {
  requests = List.filled_by(each(2, 3), _ => asked(2, each(:cancel, :grant_rebate(5))))
  for answers in all_replies() {
    expect match_answers(requests, answers) == plain_matches(requests, answers)
  }
}

test "a write-off never changes which request an earlier day's answer is about" {
  requests = List.filled_by(each(2, 3), _ => asked(2, each(:cancel, :grant_rebate(5))))
  for answers in all_replies() {
    matches = match_answers(requests, answers)
    for w, write_off in answers {
      if write_off.outcome.effect is not :write_off { continue }
      without = match_answers(requests, answers[..w] + answers[w + 1..])
      for a, answer in answers {
        if answer.day < write_off.day { expect matches.find(a) == without.find(a) }
      }
    }
  }
}

test "a later write-off doesn't take the place of one from a rejection's own day" {
  answers = [answered(3, "26"), answered(3, "09"), answered(4, "09")]
  expect outline([asked(2, :cancel), extension(2, 20)], answers) == "1 0"
}

// The rest is a model of a bank that works in order, but may list a day's answers by code.

table Wish       | confirmation: Str {
  slip_for_ana   | "02"
  slip_for_bia   | "02"
  protest        | "19"
  no_protest     | "19"
  small_discount | "07"
  large_discount | "07"
  no_discount    | "08"
}

type Fate = confirmed | rejected | lost
data Move { wish: Wish, fate: Fate, waits_a_day: Bool, bank_waits_a_day: Bool }
type Moves = List<Move> where it.size <= 5

fn request_for(wish: Wish, on: Int) -> Request {
  match wish {
    :slip_for_ana => registration_for(on, "ANA")
    :slip_for_bia => registration_for(on, "BIA")
    :protest => asked(on, :other)
    :no_protest => stop_protest(on)
    :small_discount => discount(on, 5)
    :large_discount => discount(on, 9)
    :no_discount => asked(on, :cancel_discount)
  }
}

test "each thing that was asked for has its true fate, unless a match is marked as a guess" (
  moves: Moves,
  lists_by_code: Bool,
) {
  var requests = List<Request>(), answers = List<Answer>(), today = 2, banks_day = 2
  for move in moves {
    if move.waits_a_day { today += 1 }
    banks_day = max(banks_day, today) + if move.bank_waits_a_day { 1 } else { 0 }
    request = request_for(move.wish, today)
    requests.push(request)
    match move.fate {
      :confirmed => answers.push(with_code_10(answered(banks_day, move.wish.confirmation)))
      :rejected => {
        code = if request.change is :register(_) { "03" } else { "26" }
        answers.push(with_code_10(answered(banks_day, code)))
      }
      :lost => {}
    }
  }

  if lists_by_code {
    answers.sort_by(answer => (answer.day, answer.outcome.code[..]))
  }

  matches = match_answers(requests, answers)
  var found = List<(Text, Text)>()
  for r, move in moves {
    fate: Fate = match matches[r] {
      some(a) => if answers[a].outcome.effect.confirms { :confirmed } else { :rejected }
      none => :lost
    }

    found.push((move.wish.name, fate.name))
  }

  truth = moves.map(move => (Text(move.wish.name), Text(move.fate.name)))
  expect find_guesses(requests, answers, matches).has(true) or found.sorted() == truth.sorted()
}
