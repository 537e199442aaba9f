// The days on which a studio teaches.
import time { Date }

pub type Weekday = monday | tuesday | wednesday | thursday | friday | saturday | sunday

pub fn weekday_of(day: Date) -> Weekday { Weekday.all[day.weekday() - 1] }

// A run of days that includes both of its ends.
pub data Span { first: Date, last: Date } where first <= last, "the last day is before the first"

pub fn Span.has(self, day: Date) -> Bool { @first <= day <= @last }

pub data Calendar {
  year: Span,
  closed: List<Span> = [],    // Holidays and breaks, which never had lessons.
  canceled: List<Date> = [],  // Days on which the teacher canceled every student's lesson.
}

// A canceled day is still open, since its lessons were scheduled and then credited.
pub fn Calendar.is_open(self, day: Date) -> Bool {
  @year.has(day) and not @closed.any(closure => closure.has(day))
}
