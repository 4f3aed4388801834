// The bank's word on one slip: a segment T, and the U that has its date and its amounts.
import ./calendar { Day }
import ./cnab { Place, Source }
import ./money { Cents }
import ./problems { Fault }
import ./runs { Run }
import ./slip_id { SlipId }
import ./tables { Outcome, Tables }

// The terms as the bank repeats them. Each is none if the bank left it empty.
pub data Echo {
  due: Day? = none,
  amount: Cents? = none,
  discount: Cents? = none,
  rebate: Cents? = none,
}

// `paid` is what the payer paid, before the bank's fees.
pub data Answer {
  slip: SlipId,
  place: Place,
  outcome: Frozen<Outcome>,
  day: Day,
  paid: Cents = 0,
  echo: Echo = Echo {},
  reasons: List<Text> = [],
}

// What an answer says about its slip, wherever it's said.
pub data Event { day: Day, code: Text, paid: Cents, echo: Echo, reasons: List<Text> }

pub fn Answer.event(self) -> Event {
  Event { day: @day, code: @outcome.code, paid: @paid, echo: @echo, reasons: @reasons }
}

pub fn Answer.parse(run: Run, source: Frozen<Source>, tables: Tables) -> Answer {
  claim if succeeds {
    run.segments.size >= 2
      and run.segments[0].letter == 'T'
      and run.segments[1].letter == 'U'
      and run.segments[1].batch == run.segments[0].batch
      and run.segments[1].sequence == run.segments[0].sequence + 1
      and run.segments[1].code == run.segments[0].code
  }

  check_segments(run)
  t = run.segments[0].record
  u = run.segments[1].record
  code = run.first().code
  outcome = tables.outcomes.get(code) else fail Fault.unknown_code(code)
  echo = Echo {
    due: t.optional_day(74, "due date"),
    amount: t.optional_cents(82, "amount"),
    discount: u.optional_cents(33, "discount"),
    rebate: u.optional_cents(48, "rebate"),
  }

  // There's room for five reasons.
  var reasons = List<Text>()
  for column in 214..224 by 2 {
    if not t.is_unused(column, column + 1) { reasons.push(t.text(column, column + 1)) }
  }

  Answer {
    slip: t.slip(),
    place: Place { source, line: t.line },
    outcome,
    day: u.day(138, "date of the event"),
    paid: if outcome.effect is :payment { u.cents(78, "amount paid") } else { 0 },
    echo,
    reasons,
  }
}

// A pair may be followed by segments Y, whose details make no difference to what's owed.
fn check_segments(run: Run) {
  first = run.first().letter
  if first is 'U' | 'Y' { fail Fault.missing_partner(first) }
  if first != 'T' { fail Fault.unexpected_segment(first) }
  if run.segments.get(1)?.letter != 'U' { fail Fault.missing_partner('T') }
  for index, segment in run.segments {
    segment.record.check_length()
    if index >= 2 and segment.letter != 'Y' { fail Fault.unexpected_segment(segment.letter) }
  }
}
