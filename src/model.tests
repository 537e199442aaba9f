// Lives through generated years, and compares each settlement with a plain model's. The model walks
// through the days as a teacher would, and calls none of the library's code.
import time { Date }
import ./calendar { Calendar, Span, Weekday }
import ./installments { Installment, Plan }
import ./lessons { Lesson, NoPrice }
import ./money { Money }
import ./policy { Ending, OlderRate }
import ./refusals { MakeUpFault, Refusal }
import ./samples { date, days_after }
import ./student { Change, MakeUp, Payment, Student }
import ./studio { Billing, ChangeKind, Rate, Studio }
import ./terms { Terms }
import ./tuition { Settlement, Tally, book_make_up, resettle, settle }

// Days are numbered from Monday, 2027-01-04. The year is short, so that events often collide.
const final_day = 83

// The first day and the length of January to April, which are billed. April is after the year.
const months = [(-3, 31), (28, 28), (56, 31), (87, 30)]

type Day = Int where 0 <= it <= final_day
type NearDay = Int where -7 <= it <= final_day + 7  // This can fall outside the year.
type Week = Int where 0 <= it <= final_day / 7
type Wait = Int where 0 <= it <= 20
type Notice = Int where -2 <= it <= 20
type Pick = Int where 0 <= it <= 5  // Counts back through a list, and wraps around.
type Stay = Int where -10 <= it <= final_day
type Quarters = Int where 1 <= it <= 6            // A lesson's length, in quarters of an hour.
type UsualQuarters = Quarters where 2 <= it <= 4  // These are on both price lists.
type Cents = Int where -5000 <= it <= 30_000

data Year {
  weekday: Weekday,
  quarters: UsualQuarters,
  first_day: NearDay?,
  last_day: NearDay?,
  has_older_rate: Bool,
  policy: List<ChangeKind>,
  closed_week: NearDay,
  canceled: List<Day>,
  due_day: time.Day,
}

data Request { notice: Notice, weekday: Weekday?, quarters: Quarters?, stays_for: Stay? }

type Step =
  | wait(Wait)
  | pay(Cents)
  | pay_on(NearDay, Cents)
  | request(Request)
  | dated(Wait, Request)      // A request that says it was agreed this many days ago.
  | record(NearDay, Request)  // Writes down a change that was requested on some other day.
  | cancel(NearDay)
  | cancel_all(NearDay)       // Cancels every student's lesson.
  | cancel_week(Week)         // Cancels the student's own lesson, on the weekday last agreed.
  | make_up(Pick, Notice)     // Writes down a make-up for some days after a cancellation.
  | book(Pick, Notice)        // Books one for some days after today, or after that cancellation.
  | book_ahead(Pick, Notice)  // Books one for some days before a cancellation.
  | make_up_any(NearDay, NearDay)
  | cancel_make_up(Pick, for_all: Bool)

// A request, once its days are counted from the start of the year.
data Agreed { from: Int, weekday: Weekday?, quarters: Quarters?, last_day: Int?, made: Int? = none }

data Extra { day: Int, replaces: Int }  // A make-up.

// All that the teacher has written down about the student.
data Diary {
  year: Year,
  history: List<Agreed> = [],
  canceled: List<Int> = [],
  canceled_for_all: List<Int>,
  payments: List<(Int, Cents)> = [],
  extras: List<Extra> = [],
}

fn Diary.cancellations(self) -> List<Int> { @canceled_for_all + @canceled }

data Slot { day: Int, quarters: Int, is_older: Bool, is_canceled: Bool, replaces: Int? = none }

// The year's regular lessons, and how things stand at its end.
data Timetable {
  regular: List<Slot>,
  enrolled: List<Int>,  // The days of the student's stay.
  weekday: Weekday,
  quarters: Int,
  last_day: Int,
  older_rate: OlderRate,
}

data Schedule { slots: List<Slot>, lapsed: List<Extra> }

type Problem = refusal(Refusal) | no_price(NoPrice)
type Outcome = settled(Settlement) | refused(Problem)

const current_lengths = [1, 2, 3, 4]
const older_lengths = [2, 3, 4, 5]

fn current_cents(quarters: Int) -> Int { 1500 * quarters + 107 }
fn older_cents(quarters: Int) -> Int { 1300 * quarters + 1 }

fn cents_of(slot: Slot) -> Int {
  if not slot.is_older { return current_cents(slot.quarters) }

  // Only the shortest of the studio's lengths isn't on the older list. It's half of the nearest.
  if slot.quarters == 1 { (older_cents(2) + 1) / 2 } else { older_cents(slot.quarters) }
}

// A student who comes on this weekday has a lesson on this day, unless they've left.
fn is_teaching_day(year: Year, weekday: Weekday, day: Int) -> Bool {
  day % 7 == Int(weekday)
    and day >= (year.first_day else 0)
    and not (year.closed_week <= day < year.closed_week + 7)
}

// The value that each term takes, on each day that it's set from.
data Settings { weekday: Map<Int, Weekday>, quarters: Map<Int, Int>, last_day: Map<Int, Int> }

// A value that the term already has on the eve rubs out what was written for that day.
fn write_down<T: Plain + Equal>(edit settings: Map<Int, T>, enrolled: T, from: Int, value: T) {
  var on_eve = enrolled
  for day in 0..from { on_eve = settings.get(day) else on_eve }
  if value == on_eve { _ = settings.swap_remove(from) } else { settings[from] = value }
}

fn model_settings(diary: Diary) -> Settings {
  year = diary.year
  enrolled_until: Int = min(year.last_day else final_day, final_day)
  var settings = Settings { weekday: Map(), quarters: Map(), last_day: Map() }
  for Agreed { from, weekday, quarters, last_day, .. } in diary.history {
    if weekday is some(given) { write_down(edit settings.weekday, year.weekday, from, given) }
    if quarters is some(given) {
      write_down(edit settings.quarters, Int(year.quarters), from, Int(given))
    }

    if last_day is some(given) {
      write_down(edit settings.last_day, enrolled_until, from, min(given, final_day))
    }
  }

  settings
}

fn model_timetable(diary: Diary) -> Timetable {
  year = diary.year
  settings = model_settings(diary)
  var weekday = year.weekday, quarters: Int = year.quarters
  var last_day: Int = min(year.last_day else final_day, final_day)
  var older_rate: OlderRate = if year.has_older_rate { :kept } else { :never_had }
  var regular = List<Slot>(), enrolled = List<Int>()
  for day in 0..=final_day {
    old_last_day = last_day
    weekday = settings.weekday.get(day) else weekday
    quarters = settings.quarters.get(day) else quarters
    last_day = settings.last_day.get(day) else last_day

    has_lesson = day <= last_day and is_teaching_day(year, weekday, day)

    // The policy compares each lesson with the one before it, and the first with the enrollment.
    var kinds = List<ChangeKind>()
    if has_lesson {
      old_quarters = regular.last()?.quarters else year.quarters
      if day % 7 != (regular.last()?.day else Int(year.weekday)) % 7 { kinds.push(:weekday) }
      if quarters > old_quarters { kinds.push(:longer_lesson) }
      if quarters < old_quarters { kinds.push(:shorter_lesson) }
    }

    // A new last day is judged by the lessons that it leaves, if the weekday stays as it is today.
    for later in day..=final_day {
      if not is_teaching_day(year, weekday, later) { continue }
      if old_last_day < later <= last_day { kinds.push(:later_leaving) }
      if last_day < later <= old_last_day { kinds.push(:earlier_leaving) }
    }

    if older_rate is :kept and year.policy.first_where(named => kinds.has(named)) is some(kind) {
      older_rate = :ended(Ending { from: date_of(day), kind })
    }

    is_canceled = diary.cancellations().has(day)
    if has_lesson {
      regular.push(Slot { day, quarters, is_older: older_rate is :kept, is_canceled })
    }

    if (year.first_day else 0) <= day <= last_day { enrolled.push(day) }
  }

  Timetable { regular, enrolled, weekday, quarters, last_day, older_rate }
}

// Each make-up is looked up in the timetable that the diary gave on its own day.
fn model_schedule(diary: Diary) -> Schedule {
  timetable = model_timetable(diary)
  var then = diary, regular_then = timetable.regular
  var slots = List<Slot>(), lapsed = List<Extra>()
  for day in 0..=final_day {
    is_canceled = diary.cancellations().has(day)
    slots += timetable.regular.filter(slot => slot.day == day)
    for extra in diary.extras.filter(one => one.day == day).sorted_by(one => one.replaces) {
      history = diary.history.filter(one => one.from <= day or (one.made else day) < day)
      if history != then.history {
        then.history = history
        regular_then = model_timetable(then).regular
      }

      if timetable.enrolled.has(day)
          and regular_then.first_where(slot => slot.day == extra.replaces) is some(lost) {
        slots.push(Slot { ..lost, day, is_canceled, replaces: extra.replaces })
      } else {
        lapsed.push(extra)
      }
    }
  }

  Schedule { slots, lapsed }
}

// Deals the balance out a cent at a time.
fn model_plan(balance: Int, due_day: Int, today: Int, last_day: Int) -> Plan {
  days = months
    .map(((first, length)) => first + min(due_day, length) - 1)
    .filter(day => day > today and (day <= last_day or last_day == final_day))
  if balance <= 0 or days.is_empty() { return :closing_balance(Money.units(balance)) }

  var plan = days.map(day => Installment { due: date_of(day), amount: 0 })
  for cent in 0..balance { plan[cent % days.size].amount += 0.01 }
  :installments(plan.filter(one => one.amount > 0))
}

fn tally_of(slots: [Slot]) -> Tally {
  Tally { lessons: slots.size, amount: Money.units(slots.sum(cents_of)) }
}

fn model_settlement(diary: Diary, today: Int) -> Settlement {
  Timetable { weekday, quarters, last_day, older_rate, .. } = model_timetable(diary)
  Schedule { slots, lapsed } = model_schedule(diary)
  charged = slots.filter(slot => not slot.is_canceled)
  fees = charged.sum(cents_of)
  paid = diary.payments.sum(((_, cents)) => Int(cents))
  Settlement {
    as_of: date_of(today),
    lessons: slots.map(lesson_of),
    lapsed: lapsed.map(make_up_of),
    taught: tally_of(charged.filter(slot => slot.day <= today)),
    to_come: tally_of(charged.filter(slot => slot.day > today)),
    credited: tally_of(slots.filter(slot => slot.is_canceled)),
    make_ups: tally_of(slots.filter(slot => slot.replaces is not none)),
    fees: Money.units(fees),
    paid: Money.units(paid),
    terms: Terms { weekday, minutes: quarters * 15, last_day: date_of(last_day), older_rate },
    plan: model_plan(fees - paid, diary.year.due_day, today, last_day),
  }
}

// Lists every reason to refuse these records.
fn model_problems(diary: Diary, today: Int) -> List<Problem> {
  var problems = List<Problem>()
  closed = diary.year.closed_week
  if closed + 6 < 0 or closed > final_day {
    problems.push(:refusal(:closure_outside_year(date_of(closed))))
  }

  for day in diary.canceled_for_all.filter(day => day < 0 or day > final_day) {
    problems.push(:refusal(:cancellation_outside_year(date_of(day))))
  }

  first = diary.year.first_day else 0
  last = diary.year.last_day else final_day
  if first > last or first > final_day or last < 0 {
    problems.push(:refusal(:empty_enrollment(date_of(first), date_of(last))))
  }

  for (day, _) in diary.payments {
    if day > today { problems.push(:refusal(:future_payment(date_of(day)))) }
  }

  weekdays = diary.history.filter_map(agreed => agreed.weekday) + [diary.year.weekday]
  for day in diary.canceled {
    has_extra = diary.extras.any(extra => extra.day == day)
    if day < 0 or day > final_day or not (has_extra or weekdays.has(Weekday.all[day % 7])) {
      problems.push(:refusal(:stray_cancellation(date_of(day))))
    }
  }

  slots = model_schedule(diary).slots
  for Agreed { from, .. } in diary.history {
    if from < 0 or from > final_day { problems.push(:refusal(:change_outside_year(date_of(from)))) }
  }

  for from, left in model_settings(diary).last_day {
    for slot in slots.filter(slot => left < slot.day < from and not slot.is_canceled) {
      problems.push(:refusal(:lesson_after_leaving(date_of(slot.day), date_of(left))))
    }
  }

  for Slot { day, quarters, is_older, replaces, .. } in slots {
    if current_lengths.has(quarters) or (is_older and older_lengths.has(quarters)) { continue }
    missing = NoPrice {
      date: date_of(replaces else day),
      minutes: quarters * 15,
      is_at_older_rate: is_older,
    }

    problems.push(:no_price(missing))
  }

  problems + model_make_up_problems(diary, slots)
}

fn problem_with(extra: Extra, fault: MakeUpFault) -> Problem {
  :refusal(:bad_make_up(make_up_of(extra), fault))
}

fn model_make_up_problems(diary: Diary, slots: [Slot]) -> List<Problem> {
  var problems = List<Problem>()
  closed = diary.year.closed_week
  for extra in diary.extras {
    Extra { day, replaces } = extra
    charged = slots.filter(slot => slot.replaces == replaces and not slot.is_canceled)
    var faults = List<MakeUpFault>()
    if not diary.cancellations().has(replaces) { faults.push(:nothing_canceled) }
    if day == replaces { faults.push(:on_replaced_day) }
    if day < 0 or day > final_day { faults.push(:outside_year) }
    if closed <= day < closed + 7 { faults.push(:on_closed_day) }
    if charged.size > 1 and charged.any(slot => slot.day == day) { faults.push(:charged_twice) }
    problems += faults.map(fault => problem_with(extra, fault))
  }

  problems
}

// Lists the further reasons to refuse a make-up that's booked today. The diary already has it.
fn model_booking_objections(diary: Diary, extra: Extra, today: Int) -> List<Problem> {
  var faults = List<MakeUpFault>()
  if extra.day <= today { faults.push(:backdated) }
  if diary.cancellations().has(extra.day) { faults.push(:on_canceled_day) }
  if model_schedule(diary).lapsed.has(extra) { faults.push(:would_lapse) }
  faults.map(fault => problem_with(extra, fault))
}

// Lists the further reasons to refuse a change that's requested today.
fn model_objections(diary: Diary, agreed: Agreed, today: Int) -> List<Problem> {
  var problems = List<Problem>()
  if agreed.from <= today {
    problems.push(:refusal(:backdated_change(date_of(agreed.from))))
  }

  if agreed.made is some(made) and made < today {
    problems.push(:refusal(:backdated_agreement(date_of(made))))
  }

  for from, _ in model_settings(diary).last_day {
    if agreed.last_day is not none and from > agreed.from {
      problems.push(:refusal(:leaving_date_replaced(date_of(from))))
    }
  }

  problems
}

fn date_of(day: Int) -> Date { days_after(date("2027-01-04"), day) }

fn lesson_of(slot: Slot) -> Lesson {
  Lesson {
    date: date_of(slot.day),
    minutes: slot.quarters * 15,
    price: Money.units(cents_of(slot)),
    is_at_older_rate: slot.is_older,
    is_canceled: slot.is_canceled,
    replaces: slot.replaces.map(date_of),
  }
}

fn make_up_of(extra: Extra) -> MakeUp {
  MakeUp { date: date_of(extra.day), replaces: date_of(extra.replaces) }
}

fn rates_of(lengths: [Int], cents: fn(Int) -> Int) -> List<Rate> {
  lengths.map(quarters => Rate { minutes: quarters * 15, price: Money.units(cents(quarters)) })
}

fn studio_of(diary: Diary) -> Studio {
  year = diary.year
  Studio {
    calendar: Calendar {
      year: Span { first: date_of(0), last: date_of(final_day) },
      closed: [Span { first: date_of(year.closed_week), last: date_of(year.closed_week + 6) }],
      canceled: diary.canceled_for_all.map(date_of),
    },
    billing: Billing {
      first_month: date("2027-01-01").year_month(),
      last_month: date("2027-04-01").year_month(),
      due_day: year.due_day,
    },
    rates: rates_of(current_lengths, current_cents),
    older_rate_ends_on: year.policy,
  }
}

fn student_of(diary: Diary) -> Student {
  year = diary.year
  Student {
    weekday: year.weekday,
    minutes: year.quarters * 15,
    first_day: year.first_day.map(day => date_of(day)),
    last_day: year.last_day.map(day => date_of(day)),
    older_rates: if year.has_older_rate { rates_of(older_lengths, older_cents) } else { none },
    canceled: diary.canceled.map(date_of),
    payments: diary.payments.map(((day, cents)) => Payment {
      date: date_of(day),
      amount: Money.units(cents),
    }),
    changes: diary.history.map(change_of),
    make_ups: diary.extras.map(make_up_of),
  }
}

fn change_of(agreed: Agreed) -> Change {
  Change {
    from: date_of(agreed.from),
    weekday: agreed.weekday,
    minutes: agreed.quarters.map(quarters => quarters * 15),
    last_day: agreed.last_day.map(day => date_of(day)),
    agreed_on: agreed.made.map(day => date_of(day)),
  }
}

fn agreed_on(day: Int, request: Request) -> Agreed? {
  Request { notice, weekday, quarters, stays_for } = request
  if weekday is none and quarters is none and stays_for is none { return none }

  from = day + 1 + notice
  Agreed { from, weekday, quarters, last_day: stays_for.map(days => from - 1 + days) }
}

type Call = settle | resettle(Agreed) | book(Extra)

fn outcome_of(diary: Diary, call: Call, today: Int) -> Outcome {
  studio = studio_of(diary)
  student = student_of(diary)
  settlement = match call {
    :settle => settle(studio, student, date_of(today))
    :resettle(agreed) => resettle(studio, student, change_of(agreed), date_of(today))
    :book(extra) => book_make_up(studio, student, make_up_of(extra), date_of(today))
  } catch e {
    return match e {
      Refusal(refusal) => :refused(:refusal(refusal))
      NoPrice(missing) => :refused(:no_price(missing))
    }
  }

  :settled(settlement)
}

// If there are several reasons to refuse, nothing says which of them the library has to give.
fn expect_as_modeled(outcome: Outcome, diary: Diary, today: Int, problems: [Problem]) {
  match outcome {
    :refused(problem) => expect problems.has(problem)
    :settled(settlement) => {
      expect problems.is_empty()
      expect settlement == model_settlement(diary, today)
    }
  }
}

fn picked<T: Copy>(items: [T], pick: Pick) -> T? {
  if items.is_empty() { none } else { items[items.size - 1 - pick % items.size] }
}

fn expect_year_as_modeled(year: Year, steps: [Step]) {
  var diary = Diary { year, canceled_for_all: year.canceled.map(day => Int(day)) }, today = -1
  for step in steps {
    var next = diary
    match step {
      :wait(days) => today += days
      :pay(cents) => next.payments.push((today, cents))
      :pay_on(day, cents) => next.payments.push((day, cents))
      :cancel(day) => next.canceled.push(day)
      :cancel_all(day) => next.canceled_for_all.push(day)
      :cancel_week(week) => {
        weekday = diary.history.filter_map(agreed => agreed.weekday).last() else year.weekday
        next.canceled.push(week * 7 + Int(weekday))
      }
      :make_up(pick, wait) => {
        replaces = picked(diary.cancellations(), pick) else continue
        next.extras.push(Extra { day: replaces + 1 + wait, replaces })
      }
      :make_up_any(day, replaces) => next.extras.push(Extra { day, replaces })
      :cancel_make_up(pick, for_all) => {
        day = picked(diary.extras, pick)?.day else continue
        if for_all { next.canceled_for_all.push(day) } else { next.canceled.push(day) }
      }
      :book(pick, notice) | :book_ahead(pick, notice) => {
        replaces = picked(diary.cancellations(), pick) else continue
        day = if step is :book(_, _) {
          max(today, replaces) + 1 + notice
        } else {
          replaces - 1 - notice
        }

        extra = Extra { day, replaces }
        next.extras.push(extra)

        outcome = outcome_of(diary, :book(extra), today)
        objections = model_booking_objections(next, extra, today)
        expect_as_modeled(outcome, next, today, objections + model_problems(next, today))
      }
      :record(day, request) => next.history.push(agreed_on(day, request) else continue)
      :request(request) | :dated(_, request) => {
        var agreed = agreed_on(today, request) else continue
        if step is :dated(ago, _) { agreed.made = today - ago }

        // A teacher can record it even over an objection, as for a leave of absence.
        next.history.push(agreed)

        outcome = outcome_of(diary, :resettle(agreed), today)
        objections = model_objections(diary, agreed, today)
        expect_as_modeled(outcome, next, today, objections + model_problems(next, today))
        if outcome is :settled(after) {
          expect after.taught == model_settlement(diary, today).taught
        }
      }
    }

    problems = model_problems(next, today)
    expect_as_modeled(outcome_of(next, :settle, today), next, today, problems)
    if problems.is_empty() { diary = next }  // The teacher strikes out what was refused.
  }
}

test "every settlement or refusal in a year matches the model" (year: Year, steps: List<Step>) {
  expect_year_as_modeled(year, steps)
}

// A canceled lesson, two tries at making it up, and something else that happens meanwhile.
data Mishap { week: Week, first: Notice, meanwhile: Step, second: Notice }

// Few of the years above have a make-up that's charged, since few cancellations hit a lesson.
test "years full of make-ups match the model" (year: Year, mishaps: List<Mishap>) {
  var steps = List<Step>()
  for Mishap { week, first, meanwhile, second } in mishaps {
    steps += [:cancel_week(week), :book(0, first), meanwhile, :make_up(0, second)]
  }

  expect_year_as_modeled(year, steps)
}

// A lesson that's made up ahead of time, and a change that's requested some days after the booking.
data Absence {
  week: Week,
  ahead: Notice,
  wait: Wait,
  request: Request,
  ago: Wait?,
  meanwhile: Step,
}

// Few of the years above have a change that starts between an early make-up and its lesson.
test "years full of early make-ups match the model" (year: Year, absences: List<Absence>) {
  var steps = List<Step>()
  for Absence { week, ahead, wait, request, ago, meanwhile } in absences {
    asks: Step = if ago is some(days) { :dated(days, request) } else { :request(request) }
    steps += [:cancel_week(week), :book_ahead(0, ahead), :wait(wait), asks, meanwhile]
  }

  expect_year_as_modeled(year, steps)
}

type Choice = Int where 1 <= it <= 3

// A request that starts on one of just three days, and gives one of a few values.
data Whim { start: Choice, weekday: Weekday?, quarters: UsualQuarters?, leaves: Choice? }

fn request_for(whim: Whim) -> Request {
  notice = 7 * whim.start - 1
  Request {
    notice,
    weekday: whim.weekday,
    quarters: whim.quarters,
    stays_for: whim.leaves.map(leaves => if leaves == 3 {
      final_day
    } else {
      10 * leaves - notice
    }),
  }
}

// Few of the years above call a change off, since few changes share a start.
test "years full of second thoughts match the model" (year: Year, whims: List<Whim>) {
  steps: List<Step> = whims.map(whim => :request(request_for(whim)))
  expect_year_as_modeled(year, steps)
}

type Nudge = Int where -8 <= it <= 8

// A change that comes soon after the one before it, and moves the last day only a little.
data Amendment { wait: Wait, weekday: Weekday?, quarters: UsualQuarters?, moves_last_day: Nudge }

// Few of the years above put a policy to a close call, since their changes are far apart.
test "close calls under a policy match the model" (year: Year, amendments: List<Amendment>) {
  var history = List<Agreed>(), from = 0, last_day: Int = year.last_day else final_day
  for Amendment { wait, weekday, quarters, moves_last_day } in amendments {
    from = min(from + wait, final_day)
    last_day = max(last_day + moves_last_day, from - 1)
    history.push(Agreed { from, weekday, quarters, last_day })
  }

  for policy in ChangeKind.all.map(kind => List.filled(1, kind)) + [year.policy] {
    diary = Diary {
      year: Year { ..year, has_older_rate: true, policy },
      history,
      canceled_for_all: year.canceled.map(day => Int(day)),
    }

    expect_as_modeled(outcome_of(diary, :settle, 0), diary, 0, model_problems(diary, 0))
  }
}
