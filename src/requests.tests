import ./cnab
import ./dates { day }
import ./example_tables { example_tables }
import ./samples { clause, file_lines, joined, p, put, q, segment }

fn first_request(lines: [Text]) -> Request {
  file = cnab.File.parse("a.rem", joined(lines))
  Request.parse(file.runs[0], file.source, example_tables())
}

fn request(segments: [Text]) -> Request { first_request(file_lines(1, "2026-03-02", segments)) }

fn plain(code: Str) -> Text { p(code, "7", "2026-03-10", 100_000) }

test "a registration has every term from its P and its R" {
  charges = clause(2, "2026-03-12", 100) + clause(1, "2026-03-05", 900)
  first = put(put(plain("01"), 118, charges), 181, "000000000000250")
  extra = clause(2, "2026-03-06", 50) + clause(3, "", 7) + clause(2, "", 200)
  found = request([first, q("ANA LIMA"), put(segment("R", "01"), 18, extra), segment("S", "01")])
  expect found.slip.show() == "001/1234/56789/7" and found.payer == "ANA LIMA"
  expect found.sent() == day("2026-03-02") and found.place.line == 3
  expect found.change == :register(Terms {
    amount: 100_000,
    due: day("2026-03-10"),
    rebate: 250,
    discounts: [
      Discount { price: :fixed(900), until: day("2026-03-05") },
      Discount { price: :percent(50), until: day("2026-03-06") },
      Discount { price: :per_day(7) },
    ],
    fine: Charge { price: :percent(200) },
    interest: Charge { price: :percent_per_month(100), from: day("2026-03-12") },
  })
}

test "any instruction but a registration is a P alone, and takes only its own field" {
  expect request([plain("06")]).change == :change_due_date(day("2026-03-10"))
  expect request([put(plain("04"), 181, "000000000000250")]).change == :grant_rebate(250)
  expect request([put(plain("07"), 142, clause(1, "", 900))]).change
    == :grant_discount([Discount { price: :fixed(900) }])
  expect request([plain("08")]).change == :cancel_discount
  expect request([plain("05")]).change == :cancel_rebate
  expect request([put(plain("02"), 78, "00000000")]).change == :cancel
  expect request([plain("09")]).change == :other
}

test "an instruction's segment without its partner is refused" {
  expect request([plain("01")]) fails Fault.missing_partner('P')
  expect request([plain("01"), segment("R", "01")]) fails Fault.missing_partner('P')
  expect request([q("ANA")]) fails Fault.missing_partner('Q')
  expect request([plain("01"), q("ANA"), q("BIA")]) fails Fault.unexpected_segment('Q')
  expect request([segment("T", "02")]) fails Fault.unexpected_segment('T')
}

test "a registration isn't read without a fine that it may have had" {
  var lines = file_lines(1, "2026-03-02", [plain("01"), q("ANA"), segment("R", "01")])
  if each(true, false) { lines.remove(4) } else { lines[4] = put(lines[4], 16, "02") }
  expect first_request(lines) fails Fault.may_have_lost_segment
}

test "terms that can't be worked out exactly are refused" {
  registration = plain("01")
  expect request([
    put(registration, 78, each("11111111", "99999999")),
    q("ANA"),
  ]) fails Fault.bad_field("due date")
  expect request([put(registration, 228, "02"), q("ANA")]) fails Fault.bad_field("currency")
  expect request([
    put(registration, 118, clause(each(0, 4), "", 5)),
    q("ANA"),
  ]) fails Fault.bad_field("interest's code")
  expect request([put(plain("07"), 142, clause(4, "", 5))]) fails Fault.bad_field("discount's code")
  expect request([plain("07")]) fails Fault.bad_field("discount")
  expect request([plain("31")]) fails Fault.unknown_code("31")
  expect request([plain("06") + " "]) fails Fault.wrong_length(241)
}

test "a fine is fixed or a percentage" {
  start = [plain("01"), q("ANA")]
  found = request(start + [put(segment("R", "01"), 66, clause(1, "2026-03-12", 900))])
  fine = Charge { price: :fixed(900), from: day("2026-03-12") }
  expect found.change == :register(Terms { amount: 100_000, due: day("2026-03-10"), fine })
  expect request(start + [put(segment("R", "01"), 66, clause(3, "", 900))]) fails Fault.bad_field(
    "fine's code"
  )
  expect request(start + [segment("X", "01")]) fails Fault.may_have_lost_segment
  expect request(start + [segment("U", "01")]) fails Fault.unexpected_segment('U')
}
