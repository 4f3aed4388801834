// Compares a slip with a plain model that lives through March 2026 a day at a time. That month has
// no holidays, and began on a Sunday.
import ./answers { Answer }
import ./dates { march }
import ./events { answered, asked, place, slip_id }
import ./example_tables { example_tables }
import ./history { History }
import ./requests { Change, Request }
import ./slips { Slip }
import ./terms { Charge, Discount, Terms }

table Sum | cents: Int {
  nothing | 0
  third   | 333
  half    | 500
  most    | 900
  all_due | 1_000
}

// The bank confirms each change on the day that it's asked for. Nobody asks for a `write_off`.
type Deed =
  | pay(Sum)
  | pay_too(Sum)
  | bounce(Sum)
  | register
  | rebate(Sum)
  | extend
  | cancel
  | write_off

type MarchDay = Int where 3 <= it <= 19
data Entry { day: MarchDay, deed: Deed }
type Entries = List<Entry> where it.size <= 12

// It's due on a Saturday. There's a discount until the 5th, a fixed fine and monthly interest.
fn registered_terms() -> Terms {
  Terms {
    amount: 1_000,
    due: march(7),
    discounts: [Discount { price: :fixed(100), until: march(5) }],
    fine: Charge { price: :fixed(75) },
    interest: Charge { price: :percent_per_month(2_500) },
  }
}

fn history_of(entries: [Entry]) -> History {
  var requests = List<Request>(), answers = List<Answer>()
  for Entry { day, deed } in entries {
    (change, code, paid): (Change?, Str, Int) = match deed {
      :pay(sum) | :pay_too(sum) => (none, "06", sum.cents)
      :bounce(sum) => (none, "44", sum.cents)
      :register => (:register(registered_terms()), "02", 0)
      :rebate(sum) => (:grant_rebate(sum.cents), "12", 0)
      :extend => (:change_due_date(march(16)), "14", 0)
      :cancel => (:cancel, "09", 0)
      :write_off => (none, "09", 0)
    }

    if change is some(wanted) { requests.push(asked(day, wanted)) }
    answers.push(Answer { ..answered(day, code), paid })
  }

  History(requests, answers)
}

fn slip_as_of(history: History, last: MarchDay) -> Slip {
  Slip(slip_id(), history, [], example_tables().calendar, march(last))
}

// What has happened by the end of `last`, to a slip that's registered on the 3rd or not at all.
fn so_far(entries: Entries, is_opened: Bool, last: MarchDay) -> List<Entry> {
  opening: List<Entry> = if is_opened { [Entry { day: 3, deed: :register }] } else { [] }
  opening + entries.filter(entry => entry.day <= last)
}

// The day and the amount of each payment that isn't undone, the days from each that is to its
// reversal, and whether a reversal is in doubt.
fn surviving(entries: [Entry]) -> (List<(Int, Int)>, Set<Int>, Bool) {
  var payments = List<(Int, Int)>(), bouncing = Set<Int>(), has_doubt = false
  in_order = entries.sorted_by(entry => entry.day)
  for entry in in_order {
    if entry.deed is :pay(sum) | :pay_too(sum) { payments.push((entry.day, sum.cents)) }
  }

  for entry in in_order {
    :bounce(sum) = entry.deed else continue
    days = payments.filter(each => each.1 == sum.cents and each.0 <= entry.day).map(each => each.0)
    if Set.of(days).size != 1 { has_doubt = true }
    day = days.filter(each => each < entry.day).max() else days.first() else continue
    _ = payments.remove(payments.find((day, sum.cents)) else panic("it was just found"))
    for between in day..=entry.day { bouncing.add(between) }
  }

  (payments, bouncing, has_doubt)
}

// `borne` is the charges that the payments so far have borne, and `judged` is a day and its debt.
data Model {
  is_registered: Bool = false,
  cancelled: Int? = none,
  principal: Int = 1_000,
  due: Int = 7,
  has_paid: Bool = false,
  paid: Int = 0,
  borne: Int = 0,
  judged: (Int, Int)? = none,
  is_fixed: Bool = false,
}

fn nearest(numerator: Int, denominator: Int) -> Int {
  (2 * numerator + denominator) / (2 * denominator)
}

fn Model.is_late(self, day: Int) -> Bool {
  day > if @due == 7 { 9 } else { @due }
}

fn Model.charges(self, part: Int, day: Int) -> Int {
  if part == 0 or not @is_late(day) { return 0 }
  nearest(75 * part, @principal) + nearest(part * (day - @due), 4 * 30)
}

fn Model.discounted(self, day: Int) -> Int {
  max(@principal - if day <= 5 { 100 } else { 0 }, 0)
}

fn Model.owed(self, day: Int) -> Int {
  if not @has_paid and @principal == 0 {
    return if @is_late(day) { 75 } else { 0 }
  }

  @discounted(day) + @borne + @charges(max(@principal - @paid, 0), day)
}

fn Model.change(edit self, deed: Deed, day: Int) {
  match deed {
    :register => self = Model {
      ..self,
      is_registered: true,
      cancelled: none,
      principal: 1_000,
      due: 7,
    }
    :rebate(sum) => @principal = 1_000 - sum.cents
    :extend => @due = 16
    :cancel => @cancelled = @cancelled else day
    :pay(_) | :pay_too(_) | :bounce(_) | :write_off => {}
  }
}

fn Model.pay(edit self, cents: Int, day: Int) {
  if @is_registered and (@cancelled else day) == day and not @is_fixed {
    @judged = (day, @owed(day))
    @is_fixed = @paid + cents >= @discounted(day)
    if not @is_fixed { @borne += @charges(cents, day) }
  }

  @paid += cents
  @has_paid = true
}

fn expect_the_model(happened: [Entry], last: MarchDay) {
  (payments, bouncing, has_doubt) = surviving(happened)
  write_offs = happened.filter(entry => entry.deed is :write_off).map(entry => Int(entry.day))
  var model = Model {}, owed_today = 0
  for day in 3..=last {
    for entry in happened.filter(entry => entry.day == day) { model.change(entry.deed, day) }
    if write_offs.has(day) and not bouncing.has(day) { model.change(:cancel, day) }
    owed_today = model.owed(day)
    today = payments.filter(each => each.0 == day)
    if not today.is_empty() { model.pay(today.sum(each => each.1), day) }
  }

  slip = slip_as_of(history_of(happened), last)
  expect slip.doubts().has(:reversal_in_doubt) == has_doubt
  expect slip.doubts().has(:write_off_in_doubt) == write_offs.any(day => bouncing.has(day))
  expect slip.settlement?.paid == if model.has_paid { i128(model.paid) } else { none }
  if model.judged is some((day, debt)) {
    expect slip.settlement?.day == march(day) and slip.settlement?.owed() == i128(debt)
  } else {
    expect slip.settlement?.day == payments.first().map(each => march(each.0))
    expect slip.settlement?.debt is not some(:billed(_))
  }

  owed = if model.is_fixed and model.judged is some((_, debt)) { debt } else { owed_today }
  left = if model.cancelled is none { max(owed - model.paid, 0) } else { 0 }
  expect slip.balance?.amount == if model.is_registered { i128(left) } else { none }
  is_late = model.is_registered and left > 0 and model.is_late(last)
  expect slip.balance?.days_late == if is_late { last - model.due } else { none }
}

test "the day judged, the debt and the balance are the model's" (
  entries: Entries,
  is_opened: Bool,
  last: MarchDay,
) {
  expect_the_model(so_far(entries, is_opened, last), last)
}

// Drawn entries seldom have a payment, its reversal and a write-off, so this adds them.
test "a slip agrees with the model after a write-off before, during or after a bounce" (
  entries: Entries,
  paid: MarchDay,
  bounced: MarchDay,
  written_off: MarchDay,
) {
  added: List<Entry> = [
    Entry { day: paid, deed: :pay(:all_due) },
    Entry { day: bounced, deed: :bounce(:all_due) },
    Entry { day: written_off, deed: :write_off },
  ]

  expect_the_model(so_far(entries, true, 19) + added, 19)
}

// Adds a payment of the slip's balance, in the file of the as-of day.
fn after_paying(slip: Slip, last: MarchDay) -> Slip {
  paid = Int(slip.balance?.amount else panic("it has terms"))
  answers = slip.history.answers + [Answer { ..answered(last, "06"), paid }]
  slip_as_of(History(slip.history.requests, answers), last)
}

test "paying exactly a balance above zero, on its day, leaves the slip paid" (
  entries: Entries,
  last: MarchDay,
) {
  slip = slip_as_of(history_of(so_far(entries, true, last)), last)
  left = slip.balance?.amount else panic("it has terms")
  after = after_paying(slip, last)

  // Only a reversal of that very day, which had found nothing to undo, can take the payment back.
  will_bounce = any r in 0..slip.history.answers.size {
    each = slip.history.answers[r]
    each.outcome.effect is :reversal
      and each.day == march(last)
      and each.paid == left
      and not slip.history.undone_by.has(r)
  }

  expect left == 0 or (after.status() == :paid and after.balance?.amount == 0) == not will_bounce
}

test "a reversal of the same day undoes even the payment of a balance" {
  slip = slip_as_of(history_of(so_far([Entry { day: 6, deed: :bounce(:all_due) }], true, 6)), 6)
  expect slip.balance?.amount == 1_000 and after_paying(slip, 6).balance?.amount == 1_000
}
