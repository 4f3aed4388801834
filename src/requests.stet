// An instruction to the bank: a segment P, with the payer in a Q and any further terms in an R.
part request_layout

import ./calendar { Day }
import ./layout
import ./money { Cents }
import ./problems { Fault }
import ./records { Record }
import ./repeats { Repeatable }
import ./runs { Run }
import ./slip_id { SlipId }
import ./sources { Place, Source }
import ./tables { Action, Instruction, Tables }
import ./terms { Charge, Discount, Price, Terms }

pub type Change =
  | register(Terms)
  | change_due_date(Day)
  | grant_discount(List<Discount>)
  | cancel_discount
  | grant_rebate(Cents)
  | cancel_rebate
  | cancel
  | other

pub data Request {
  slip: SlipId,
  place: Place,
  instruction: Frozen<Instruction>,
  change: Change,
  payer: Text? = none,
}

pub fn Request.sent(self) -> Day { @place.source.created }

// What a request asks of its slip, and under which header. Only a registration names the payer.
pub data Ask { header: (Day, Int, Int), code: Text, change: Change, payer: Text? }

// A cut-short or edited file keeps its original's header. Under another, it's asked for anew.
pub Request is Repeatable {
  fn gist(self) -> Ask {
    payer = if @change is :register(_) { @payer } else { none }
    Ask { header: @place.source.header(), code: @instruction.code, change: @change, payer }
  }

  fn file(self) -> Text { @place.source.name }
}

pub proof fn when_requests_are_the_same(a: Request, b: Request) {
  claim (a.gist() == b.gist())
    == (a.place.source.created == b.place.source.created
      and a.place.source.time == b.place.source.time
      and a.place.source.sequence == b.place.source.sequence
      and a.instruction.code == b.instruction.code
      and a.change == b.change
      and (a.change is not :register(_) or a.payer == b.payer))
  claim (a.file() == b.file()) == (a.place.source.name == b.place.source.name)
}

pub fn Request.parse(run: Run, source: Frozen<Source>, tables: Tables) -> Request {
  claim never panics
  claim if succeeds { run.segments[0].letter == 'P' }
  claim if succeeds and result.change is :register(_) {
    run.segments.size >= 2 and run.segments[1].letter == 'Q'
  }

  claim if succeeds {
    layout.names(run.segments[0].record, result.slip)
      and result.place == Place { source, line: run.segments[0].record.line }
      and result.instruction == tables.instructions.get(run.segments[0].code)
  }

  // A good instruction is never set aside, and no other is used.
  claim if succeeds {
    is_good_instruction(run, result.instruction.action, result.change)
  }

  claim if tables.instructions.get(run.segments[0].code) is some(known) {
    every change: Change {
      if is_good_instruction(run, known.action, change) { succeeds }
    }
  }

  check_segments(run)
  p = run.first().record
  code = run.first().code
  instruction = tables.instructions.get(code) else fail Fault.unknown_code(code)
  q = run.segments.get(1)
  payer: Text? = if q is some(segment) and segment.letter == 'Q' {
    segment.record.text(34, 73)
  } else {
    none
  }

  if instruction.action is :register and payer is none { fail Fault.missing_partner('P') }
  change = parse_change(instruction.action, run)
  Request { slip: p.slip(), place: Place { source, line: p.line }, instruction, change, payer }
}

// Segments S and Y hold messages and delivery details, which make no difference to what's owed.
fn check_segments(run: Run) {
  first = run.first().letter
  if first is 'Q' | 'R' | 'S' | 'Y' { fail Fault.missing_partner(first) }
  if first != 'P' { fail Fault.unexpected_segment(first) }
  for index, segment in run.segments {
    segment.record.check_length()
    is_in_place = match segment.letter {
      'P' => index == 0
      'Q' => index == 1
      'R' => index > 0 and run.segments[index - 1].letter is 'P' | 'Q'
      'S' | 'Y' => true
      else => false
    }

    if not is_in_place { fail Fault.unexpected_segment(segment.letter) }
  }
}

// Most instructions have no R, so only the next record can show that this one never had one.
fn segment_r(run: Run) -> Record? {
  if run.segments.first_where(segment => segment.letter == 'R') is some(r) { return r.record }
  if not run.is_whole { fail Fault.may_have_lost_segment }
  none
}

// An instruction repeats the whole slip, but it asks to change only the part that its code names.
fn parse_change(action: Action, run: Run) -> Change {
  claim if succeeds and result is :register(_) { action is :register }
  claim if succeeds {
    asks_for(run, action, result) and is_supported(run.segments[0].record, result)
  }

  claim every change: Change {
    if run.segments.all(segment => layout.is_full_length(segment.record))
        and asks_for(run, action, change)
        and is_supported(run.segments[0].record, change) {
      succeeds
    }
  }

  p = run.first().record
  match action {
    :register => :register(parse_terms(p, segment_r(run)))
    :change_due_date => :change_due_date(parse_due_date(p))
    :grant_discount => {
      discounts = parse_discounts(p, segment_r(run))
      if discounts.is_empty() { fail Fault.bad_field("discount") }
      :grant_discount(discounts)
    }
    :cancel_discount => :cancel_discount
    :grant_rebate => :grant_rebate(p.cents(181, "rebate"))
    :cancel_rebate => :cancel_rebate
    :cancel => :cancel
    :other => :other
  }
}

fn parse_terms(p: Record, extra: Record?) -> Terms {
  claim if succeeds {
    has_terms(p, extra, result) and is_supported(p, :register(result))
  }

  claim if are_full_length(p, extra) {
    every terms: Terms {
      if has_terms(p, extra, terms) and is_supported(p, :register(terms)) { succeeds }
    }
  }

  if not p.is_unused(228, 229) and p.field(228, 229) != "09" { fail Fault.bad_field("currency") }
  Terms {
    amount: p.cents(86, "amount"),
    due: parse_due_date(p),
    rebate: p.optional_cents(181, "rebate") else 0,
    discounts: parse_discounts(p, extra),
    fine: if extra is some(r) { parse_fine(r) } else { none },
    interest: parse_interest(p),
  }
}

// All ones means "at sight", which would otherwise be read as a day in the year 1111.
fn parse_due_date(p: Record) -> Day {
  if p.field(78, 85) == "11111111" { fail Fault.bad_field("due date") }
  p.day(78, "due date")
}

// A discount, a fine and interest are each a code of one digit, a date and a value.
data Clause { code: u8, day: Day?, value: Cents }

// A clause is 24 columns wide.
type ClauseStart = Int where 1 <= it <= 217

fn parse_clause(record: Record, first: ClauseStart, name: Str) -> Clause? {
  code = record.field(first, first)[0]
  if code is '0' | ' ' and record.is_unused(first + 9, first + 23) { return none }
  Clause {
    code,
    day: record.optional_day(first + 1, "{name}'s date"),
    value: record.cents(first + 9, name),
  }
}

fn parse_discounts(p: Record, extra: Record?) -> List<Discount> {
  claim if succeeds { has_discounts(p, extra, result) }
  claim if are_full_length(p, extra) {
    every discounts: List<Discount> {
      if has_discounts(p, extra, discounts) { succeeds and result.size == discounts.size }
    }
  }

  var discounts = List<Discount>()
  if parse_discount(p, 142) is some(discount) { discounts.push(discount) }
  r = extra else return discounts
  for column in [18, 42] {
    if parse_discount(r, column) is some(discount) { discounts.push(discount) }
  }

  discounts
}

fn parse_discount(record: Record, first: ClauseStart) -> Discount? {
  clause = try parse_clause(record, first, "discount")
  price: Price = match clause.code {
    '1' => :fixed(clause.value)
    '2' => :percent(clause.value)
    '3' => :per_day(clause.value)
    else => fail Fault.bad_field("discount's code")
  }

  Discount { price, until: clause.day }
}

fn parse_fine(r: Record) -> Charge? {
  clause = try parse_clause(r, 66, "fine")
  price: Price = match clause.code {
    '1' => :fixed(clause.value)
    '2' => :percent(clause.value)
    else => fail Fault.bad_field("fine's code")
  }

  Charge { price, from: clause.day }
}

fn parse_interest(p: Record) -> Charge? {
  if p.field(118, 118) == "3" { return none }  // The slip is exempt.
  clause = try parse_clause(p, 118, "interest")
  price: Price = match clause.code {
    '1' => :per_day(clause.value)
    '2' => :percent_per_month(clause.value)
    else => fail Fault.bad_field("interest's code")
  }

  Charge { price, from: clause.day }
}
