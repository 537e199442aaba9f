// Sample values that the tests share.
import time { Date }
import ./calendar { Calendar, Span }
import ./lessons { Lesson }
import ./student { Change, MakeUp, Payment, Student }
import ./studio { Billing, ChangeKind, Rate, Studio }
import ./tuition { Settlement }

pub fn date(text: Str) -> Date { Date.parse(text) else panic("a test's date is valid") }

// The day on which most tests settle, which is a Friday.
pub fn today() -> Date { date("2027-01-08") }

pub fn days_after(day: Date, days: Int) -> Date { day.plus_days(days) else panic("it's in range") }

pub fn span(first: Str, last: Str) -> Span { Span { first: date(first), last: date(last) } }

pub fn make_up(day: Str, replaces: Str) -> MakeUp {
  MakeUp { date: date(day), replaces: date(replaces) }
}

// Runs from a Monday to a Friday. It has 36 Tuesdays and 35 Thursdays.
pub fn school_year() -> Calendar {
  Calendar {
    year: span("2026-09-07", "2027-06-04"),
    closed: [
      span("2026-11-26", "2026-11-27"),
      span("2026-12-21", "2027-01-03"),
      span("2027-03-29", "2027-04-02"),
    ],
  }
}

pub fn sample_studio(policy: [ChangeKind] = []) -> Studio {
  Studio {
    calendar: school_year(),
    billing: Billing {
      first_month: date("2026-09-01").year_month(),
      last_month: date("2027-06-01").year_month(),
      due_day: 1,
    },
    rates: [
      Rate { minutes: 30, price: 32 },
      Rate { minutes: 45, price: 46.50 },
      Rate { minutes: 60, price: 60 },
    ],
    older_rate_ends_on: copy policy,
  }
}

// Has 45 minutes on Tuesdays, and older rates that don't go up to an hour. The year comes to
// 1,449.00, of which the five installments from September to January are paid.
pub fn sample_student(changes: [Change] = []) -> Student {
  Student {
    weekday: :tuesday,
    minutes: 45,
    older_rates: [Rate { minutes: 30, price: 28 }, Rate { minutes: 45, price: 40.25 }],
    payments: sample_studio().billing
      .due_dates()[..5]
      .map(due => Payment { date: due, amount: 144.90 }),
    changes: copy changes,
  }
}

// The sample student, with these make-ups, and with the lessons that they replace canceled.
pub fn making_up(make_ups: [MakeUp], changes: [Change] = []) -> Student {
  Student {
    ..sample_student(changes),
    canceled: make_ups.map(one => one.replaces),
    make_ups: copy make_ups,
  }
}

pub fn made_up(settlement: Settlement) -> List<Lesson> {
  settlement.lessons.filter(lesson => lesson.is_make_up())
}
