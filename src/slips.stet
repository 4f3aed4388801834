// The conclusion about one slip: its status, and why a person should look at it.
part doubts

import time
import ./balance { Balance, balance_on }
import ./calendar { Calendar, Day }
import ./history { History }
import ./holidays { knows_holidays, needs_unknown_holidays }
import ./instalments { instalments_of }
import ./matching { agrees }
import ./money { Cents }
import ./problems { Problem }
import ./requests { Request }
import ./reversals { is_in_doubt }
import ./settlement { Settlement, settle }
import ./slip_id { SlipId }
import ./standing { Standing, standing_on }
import ./write_offs { has_write_off_in_doubt }

pub type Status =
  | open
  | lapsed
  | paid
  | underpaid
  | overpaid
  | cancelled
  | paid_after_cancellation
  | paid_on_unknown_terms
  | awaiting_registration
  | registration_rejected
  | unknown_terms

// `standing` is the latest. `problems` has those of the slip's records that were set aside or
// unread. There's a `balance` only as of a day. `lacks_holidays` says that its amounts rest on a
// year whose holidays the tables don't have.
pub data Slip {
  id: SlipId,
  history: History,
  problems: List<Problem>,
  standing: Standing,
  settlement: Settlement?,
  balance: Balance?,
  lacks_holidays: Bool,
}

const end_of_time: Day = time.Date { year: 9999, month: 12, day: 31 }.day_number()

claim every day: Day { day <= end_of_time }

// `history` has nothing from after the as-of day.
pub fn Slip.new(
  take id: SlipId,
  take history: History,
  take problems: List<Problem>,
  calendar: Calendar,
  as_of: Day? = none,
) -> Slip {
  claim result.id == old id and result.history == old history and result.problems == old problems
  claim result.settlement == settle(instalments_of(result.history), calendar)
  claim result.standing == result.history.standing_on(end_of_time)
  claim if as_of is some(day) {
    result.balance == balance_on(day, result.standing, instalments_of(result.history), calendar)
  } else {
    result.balance is none
  }

  // Holidays matter to a shortfall or an excess, and to a balance that can still change.
  spec lacks_them_for_payments = result.settlement is some(settled)
    and any each in instalments_of(result.history) {
      each.day <= settled.day
        and each.terms() is some(terms)
        and not knows_holidays(terms, each.day, calendar)
    }

  claim result.lacks_holidays
    == ((lacks_them_for_payments and result.status() is :underpaid | :overpaid)
      or (result.balance is some(balance)
        and balance.amount > 0
        and not balance.is_fixed
        and result.standing.terms is some(terms)
        and (lacks_them_for_payments or not knows_holidays(terms, balance.day, calendar))))

  standing = history.standing_on(end_of_time)
  instalments = instalments_of(history)
  settlement = settle(instalments, calendar)
  balance = if as_of is some(day) { balance_on(day, standing, instalments, calendar) } else { none }
  lacks_holidays = needs_unknown_holidays(standing, instalments, settlement, balance, calendar)
  Slip { id, history, problems, standing, settlement, balance, lacks_holidays }
}

pub fn Slip.status(self) -> Status {
  // An underpayment is never hidden, even one of a cent, and nobody is accused of one wrongly.
  claim (result is :underpaid)
    == (@settlement is some(settled)
      and settled.debt is :billed(bill)
      and settled.paid < bill.total)
  claim (result is :paid)
    == (@settlement is some(settled)
      and settled.debt is :billed(bill)
      and settled.paid == bill.total)
  claim (result is :overpaid)
    == (@settlement is some(settled)
      and settled.debt is :billed(bill)
      and settled.paid > bill.total)
  claim (result is :paid_after_cancellation) == (@settlement?.debt is some(:cancelled))
  claim (result is :paid_on_unknown_terms) == (@settlement?.debt is some(:unknown))
  claim (result is :cancelled) == (@settlement is none and @standing.cancelled is not none)
  spec is_outstanding = @settlement is none and @standing.cancelled is none
  claim (result is :lapsed) == (is_outstanding and @history.has_lapsed())
  claim (result is :open)
    == (is_outstanding and not @history.has_lapsed() and @standing.terms is not none)

  settled = @settlement else return @unpaid_status()
  match settled.debt {
    :billed(bill) if settled.paid < bill.total => :underpaid
    :billed(bill) if settled.paid > bill.total => :overpaid
    :billed(_) => :paid
    :cancelled => :paid_after_cancellation
    :unknown => :paid_on_unknown_terms
  }
}

fn Slip.unpaid_status(self) -> Status {
  if @standing.cancelled is not none { return :cancelled }
  if @history.has_lapsed() { return :lapsed }
  if @standing.terms is not none { return :open }
  if @unanswered().any(is_registration) { return :awaiting_registration }
  if @history.requests.any(is_registration) { :registration_rejected } else { :unknown_terms }
}

fn is_registration(request: Request) -> Bool { request.change is :register(_) }

pub fn Slip.unanswered(self) -> List<Request> {
  // Each request that has no answer is listed once, and no other is.
  claim result
    == range_list(0, @history.requests.size)
      .filter(r => @history.matches[r] is none)
      .map(r => @history.requests[r])

  var unanswered = List<Request>()
  for r, request in @history.requests {
    if @history.matches[r] is none { unanswered.push(request) }
  }

  unanswered
}

// A registration that was rejected as a duplicate may name someone else, so a confirmed one comes
// first.
pub fn Slip.payer(self) -> Text? {
  for r, request in reverse @history.requests {
    is_confirmed = @history.answer_to(r) is some(answer) and answer.outcome.effect.confirms
    if is_registration(request) and is_confirmed { return request.payer }
  }

  try @history.requests.last_where(is_registration)?.payer
}
