import ./cnab
import ./dates { day }
import ./example_tables { example_tables }
import ./samples { file_lines, joined, put, segment, t, u }

fn answer(segments: [Text]) -> Answer {
  file = cnab.File.parse("a.ret", joined(file_lines(2, "2026-03-12", segments)))
  Answer.parse(file.runs[0], file.source, example_tables())
}

fn payment_t() -> Text { t("06", "7", "2026-03-10", 100_000) }

fn payment_u() -> Text { u("06", "2026-03-11", 99_000) }

test "a pair is read" {
  amounts = "000000000000700000000000000300"
  found = answer([put(payment_t(), 214, "0400  A103"), put(payment_u(), 33, amounts)])
  expect found.slip.show() == "001/1234/56789/7" and found.outcome.effect == :payment
  expect found.day == day("2026-03-11") and found.paid == 99_000
  expect found.echo == Echo { due: day("2026-03-10"), amount: 100_000, discount: 700, rebate: 300 }
  expect found.reasons == ["04", "A1", "03"]
}

test "an answer's segment without its partner is refused" {
  expect answer([payment_t()]) fails Fault.missing_partner('T')
  expect answer([payment_t(), payment_t(), payment_u()]) fails Fault.missing_partner('T')
  expect answer([payment_t(), u("09", "2026-03-11", 0)]) fails Fault.missing_partner('T')
  expect answer([payment_u(), payment_t()]) fails Fault.missing_partner('U')
}

test "a pair is read whatever follows it" {
  expect answer([payment_t(), payment_u(), segment(each("Y", "S", "?"), "06")]).paid == 99_000
  expect answer([payment_t(), payment_u(), payment_u()]).paid == 99_000
}

test "a pair is refused if either half is damaged" {
  expect answer([payment_t(), payment_u()[..239]]) fails Fault.wrong_length(239)
  expect answer([payment_t(), put(payment_u(), 80, " ")]) fails Fault.bad_field("amount paid")
  expect answer([payment_t(), put(payment_u(), 138, "00000000")]) fails Fault.bad_field(
    "date of the event"
  )
  expect answer([put(payment_t(), 16, "99"), put(payment_u(), 16, "99")]) fails Fault.unknown_code(
    "99"
  )
}

test "a reversal has its U's amount paid, and is refused without one" {
  reversal_t = t("44", "7", "2026-03-10", 100_000)
  reversal_u = u("44", "2026-03-11", 99_000)
  expect answer([reversal_t, reversal_u]).paid == 99_000
  expect answer([reversal_t, put(reversal_u, 80, " ")]) fails Fault.bad_field("amount paid")
}
