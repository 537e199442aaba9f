// Lives through generated years, and compares each settlement with a plain model's. The model walks
// through the days as a teacher would, and calls none of the library's code.
import time { Date }
import ./calendar { Calendar, Span, Weekday }
import ./installments { Plan }
import ./money { Money }
import ./samples { date }
import ./student { Change, Payment, Student }
import ./studio { Billing, ChangeKind, Rate, Studio }
import ./tuition { resettle, settle }

// Days are numbered from Monday, 2027-01-04. The year is short, so that events often collide.
const final_day = 83
const due_days = [6, 37, 65, 96]  // The 10th of January to April. The last is after the year.

type Day = Int where 0 <= it <= final_day
type Wait = Int where 0 <= it <= 20
type Quarters = Int where 2 <= it <= 4  // A lesson's length, in quarters of an hour.
type Cents = Int where -5000 <= it <= 30_000

data Year {
  weekday: Weekday,
  quarters: Quarters,
  first_day: Day?,
  has_older_rate: Bool,
  policy: List<ChangeKind>,
  closed_week: Day,
  canceled: List<Day>,
}

data Request { notice: Wait, weekday: Weekday?, quarters: Quarters?, stays_for: Day? }
type Step = wait(Wait) | pay(Cents) | request(Request)

// A request, once its days are counted from the start of the year.
data Agreed { from: Int, weekday: Weekday?, quarters: Quarters?, last_day: Int? }

fn current_cents(quarters: Int) -> Int { 1500 * quarters + 107 }
fn older_cents(quarters: Int) -> Int { 1300 * quarters + 1 }

// Returns the cents charged on each day that has a charge, and the student's last day.
fn model_charges(year: Year, history: [Agreed]) -> (List<(Int, Int)>, Int) {
  var weekday = year.weekday, quarters: Int = year.quarters, last_day: Int = final_day
  var is_older = year.has_older_rate, charges = List<(Int, Int)>()
  for day in 0..=final_day {
    for agreed in history.filter(agreed => agreed.from == day) {
      var kinds = List<ChangeKind>()
      if agreed.weekday is some(new) and new != weekday {
        kinds.push(:weekday)
        weekday = new
      }

      if agreed.quarters is some(new) and new != quarters {
        kinds.push(if new > quarters { :longer_lesson } else { :shorter_lesson })
        quarters = new
      }

      if agreed.last_day is some(new) and min(new, final_day) != last_day {
        kinds.push(if new > last_day { :later_leaving } else { :earlier_leaving })
        last_day = min(new, final_day)
      }

      if kinds.any(kind => year.policy.has(kind)) { is_older = false }
    }

    if day % 7 != Int(weekday) or day < (year.first_day else 0) or day > last_day { continue }
    if year.closed_week <= day < year.closed_week + 7 { continue }
    if year.canceled.any(canceled => canceled == day) { continue }
    charges.push((day, if is_older { older_cents(quarters) } else { current_cents(quarters) }))
  }

  (charges, last_day)
}

// Deals the balance out a cent at a time. A closing balance has no day.
fn model_plan(balance: Int, today: Int, last_day: Int) -> List<(Int?, Int)> {
  days = due_days.filter(day => day > today and (day <= last_day or last_day == final_day))
  if balance <= 0 or days.is_empty() { return [(none, balance)] }

  var plan: List<(Int?, Int)> = days.map(day => (some(day), 0))
  for cent in 0..balance { plan[cent % days.size].1 += 1 }
  plan.filter(((_, cents)) => cents > 0)
}

fn date_of(day: Int) -> Date {
  date("2027-01-04").plus_days(day) else panic("it's in range")
}

fn day_of(when: Date) -> Int { time.days_between(date("2027-01-04"), when) }

fn rates_of(cents: fn(Int) -> Int) -> List<Rate> {
  [2, 3, 4].map(quarters => Rate { minutes: quarters * 15, price: Money.units(cents(quarters)) })
}

fn studio_of(year: Year) -> Studio {
  Studio {
    calendar: Calendar {
      year: Span { first: date_of(0), last: date_of(final_day) },
      closed: [Span { first: date_of(year.closed_week), last: date_of(year.closed_week + 6) }],
      canceled: year.canceled.map(day => date_of(day)),
    },
    billing: Billing {
      first_month: date("2027-01-01").year_month(),
      last_month: date("2027-04-01").year_month(),
      due_day: 10,
    },
    rates: rates_of(current_cents),
    older_rate_ends_on: year.policy,
  }
}

fn student_of(year: Year) -> Student {
  Student {
    weekday: year.weekday,
    minutes: year.quarters * 15,
    first_day: year.first_day.map(day => date_of(day)),
    older_rates: if year.has_older_rate { rates_of(older_cents) } else { none },
  }
}

fn change_of(agreed: Agreed) -> Change {
  Change {
    from: date_of(agreed.from),
    weekday: agreed.weekday,
    minutes: agreed.quarters.map(quarters => quarters * 15),
    last_day: agreed.last_day.map(day => date_of(day)),
  }
}

fn plan_in_days(plan: Plan) -> List<(Int?, Int)> {
  match plan {
    :installments(all) => all.map(one => (some(day_of(one.due)), one.amount.units))
    :closing_balance(amount) => [(none, amount.units)]
  }
}

test "every settlement of a year matches the model" (year: Year, steps: List<Step>) {
  studio = studio_of(year)
  var student = student_of(year), history = List<Agreed>(), today = -1, paid = 0
  for step in steps {
    match step {
      :wait(days) => today += days
      :pay(cents) => {
        student.payments.push(Payment { date: date_of(today), amount: Money.units(cents) })
        paid += cents
      }
      :request(Request { notice, weekday, quarters, stays_for }) => {
        if weekday is none and quarters is none and stays_for is none { continue }
        from = today + 1 + notice
        agreed = Agreed { from, weekday, quarters, last_day: stays_for.map(n => from - 1 + n) }
        change = change_of(agreed)
        if from > final_day {
          expect resettle(studio, student, change, date_of(today)) fails :change_outside_year(_)
          continue
        }

        if stays_for is not none
            and history.any(one => one.last_day is not none and one.from > from) {
          expect resettle(studio, student, change, date_of(today)) fails :leaving_date_replaced(_)
        } else {
          after = resettle(studio, student, change, date_of(today))
          expect after.taught == settle(studio, student, date_of(today)).taught
          expect after == settle(studio, student.with_change(change), date_of(today))
        }

        // A teacher can record it either way, since a replaced last day is a leave of absence.
        student.changes.push(change)
        history.push(agreed)
      }
    }

    settlement = settle(studio, student, date_of(today))
    (charges, last_day) = model_charges(year, history)
    charged = settlement.lessons.filter(lesson => not lesson.is_canceled)
    expect charged.map(lesson => (day_of(lesson.date), Int(lesson.price.units))) == charges
    expect settlement.taught.amount.units
      == charges.filter(((day, _)) => day <= today).sum(((_, cents)) => cents)
    expect plan_in_days(settlement.plan)
      == model_plan(charges.sum(((_, cents)) => cents) - paid, today, last_day)
  }
}
