// The bank's word on one slip: a segment T, and the U that has its date and its amounts.
import ./calendar { Day }
import ./layout
import ./money { Cents }
import ./problems { Fault }
import ./records { Record }
import ./repeats { Repeatable }
import ./runs { Run }
import ./slip_id { SlipId }
import ./sources { Place, Source }
import ./tables { Outcome, Tables }

// The terms as the bank repeats them. Each is none if the bank left it empty.
pub data Echo {
  due: Day? = none,
  amount: Cents? = none,
  discount: Cents? = none,
  rebate: Cents? = none,
}

// `paid` is what the payer paid, before the bank's fees, or what a reversal takes back. A lapse is
// a write-off for the slip's age, which answers no request and cancels nothing.
pub data Answer {
  slip: SlipId,
  place: Place,
  outcome: Frozen<Outcome>,
  day: Day,
  paid: Cents = 0,
  echo: Echo = Echo {},
  reasons: List<Text> = [],
  is_lapse: Bool = false,
  has_unknown_reason: Bool = false,
}

// What an answer says about its slip, wherever it's said.
pub data Event { day: Day, code: Text, paid: Cents, echo: Echo, reasons: List<Text> }

// A bank may send a return again under a new header.
pub Answer is Repeatable {
  fn gist(self) -> Event {
    Event { day: @day, code: @outcome.code, paid: @paid, echo: @echo, reasons: @reasons }
  }

  fn file(self) -> Text { @place.source.name }
}

pub proof fn when_answers_are_the_same(a: Answer, b: Answer) {
  claim (a.gist() == b.gist())
    == (a.day == b.day
      and a.outcome.code == b.outcome.code
      and a.paid == b.paid
      and a.echo == b.echo
      and a.reasons == b.reasons)
  claim (a.file() == b.file()) == (a.place.source.name == b.place.source.name)
}

spec fn is_read_from(answer: Answer, t: Record, u: Record) -> Bool {
  paid = if answer.outcome.effect is :payment | :reversal { layout.number(u, 78, 92) } else { 0 }
  layout.names(t, answer.slip)
    and layout.has_day(u, 138, answer.day)
    and answer.paid == paid
    and layout.has_optional_day(t, 74, answer.echo.due)
    and layout.has_optional_number(t, 82, 96, answer.echo.amount)
    and layout.has_optional_number(u, 33, 47, answer.echo.discount)
    and layout.has_optional_number(u, 48, 62, answer.echo.rebate)
}

spec fn is_good_pair(run: Run, tables: Tables) -> Bool {
  [t, u, ..] = run.segments else return false
  outcome = tables.outcomes.get(t.code) else return false
  t.letter == 'T'
    and u.letter == 'U'
    and (every segment in run.segments { layout.is_full_length(segment.record) })
    and layout.is_slip(t.record)
    and layout.is_day(u.record, 138)
    and (outcome.effect is not :payment | :reversal or layout.number(u.record, 78, 92) is not none)
    and (layout.is_empty(t.record, 74, 81) or layout.is_day(t.record, 74))
    and layout.is_optional_number(t.record, 82, 96)
    and layout.is_optional_number(u.record, 33, 47)
    and layout.is_optional_number(u.record, 48, 62)
}

pub fn Answer.parse(run: Run, source: Frozen<Source>, tables: Tables) -> Answer {
  claim never panics
  claim if succeeds {
    run.segments.size >= 2
      and run.segments[0].letter == 'T'
      and run.segments[1].letter == 'U'
      and run.segments[1].batch == run.segments[0].batch
      and run.segments[1].sequence == run.segments[0].sequence + 1
      and run.segments[1].code == run.segments[0].code
  }

  claim if succeeds {
    is_read_from(result, run.segments[0].record, run.segments[1].record)
      and result.place == Place { source, line: run.segments[0].record.line }
      and result.outcome == tables.outcomes.get(run.segments[0].code)
  }

  claim if succeeds {
    result.is_lapse
      == (result.outcome.effect is :write_off and any code in result.reasons {
        tables.reasons.get((result.outcome.reason_group, code))?.meaning is some(:lapse)
      })
  }

  claim if succeeds {
    result.has_unknown_reason == any code in result.reasons {
      tables.reasons.get((result.outcome.reason_group, code)) is none
    }
  }

  // A good pair is never set aside, and no other is used.
  claim succeeds == is_good_pair(run, tables)

  check_segments(run)
  t = run.segments[0].record
  u = run.segments[1].record
  code = run.first().code
  outcome = tables.outcomes.get(code) else fail Fault.unknown_code(code)
  echo = Echo {
    due: t.optional_day(74, "due date"),
    amount: t.optional_cents(82, "amount"),
    discount: u.optional_cents(33, "discount"),
    rebate: u.optional_cents(48, "rebate"),
  }

  // There's room for five reasons.
  var reasons = List<Text>()
  for column in 214..224 by 2 {
    if not t.is_unused(column, column + 1) { reasons.push(t.text(column, column + 1)) }
  }

  Answer {
    slip: t.slip(),
    place: Place { source, line: t.line },
    outcome,
    day: u.day(138, "date of the event"),
    paid: if outcome.effect is :payment | :reversal { u.cents(78, "amount paid") } else { 0 },
    echo,
    is_lapse: tables.is_lapse(outcome, reasons),
    has_unknown_reason: tables.lacks_a_reason(outcome, reasons),
    reasons,
  }
}

// A pair may be followed by segments Y, whose details make no difference to what's owed.
fn check_segments(run: Run) {
  first = run.first().letter
  if first is 'U' | 'Y' { fail Fault.missing_partner(first) }
  if first != 'T' { fail Fault.unexpected_segment(first) }
  if run.segments.get(1)?.letter != 'U' { fail Fault.missing_partner('T') }
  for segment in run.segments { segment.record.check_length() }
}
