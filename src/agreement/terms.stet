// The weekday, length and last day that are agreed for a day, and the days that have lessons.
part of agreement

// The changes that have started by this day, oldest first.
pub spec fn history_by(timeline: Timeline, day: Date) -> [Change] {
  opaque  // Few proofs need to look into the filter, and it slows the others down.

  started_by(timeline.changes, day)
}

// Each term is what the latest change to it says, or else what the student enrolled with.
pub spec fn weekday_after(enrollment: Enrollment, history: [Change]) -> Weekday {
  latest = history.last() else return enrollment.weekday
  latest.weekday else weekday_after(enrollment, history[..history.size - 1])
}

spec fn minutes_after(enrollment: Enrollment, history: [Change]) -> Minutes {
  latest = history.last() else return enrollment.minutes
  latest.minutes else minutes_after(enrollment, history[..history.size - 1])
}

spec fn last_day_after(studio: Studio, enrollment: Enrollment, history: [Change]) -> Date {
  claim result <= studio.calendar.year.last

  year_end = studio.calendar.year.last
  latest = history.last() else return min(enrollment.last_day else year_end, year_end)
  asked =
    latest.last_day else return last_day_after(studio, enrollment, history[..history.size - 1])
  min(asked, year_end)
}

// The weekday, length and last day are those that the enrollment and these changes leave in force.
pub spec fn are_set_by(
  studio: Studio,
  enrollment: Enrollment,
  history: [Change],
  terms: Terms,
) -> Bool {
  terms.weekday == weekday_after(enrollment, history)
    and terms.minutes == minutes_after(enrollment, history)
    and terms.last_day == last_day_after(studio, enrollment, history)
}

// The number that `Date.weekday` gives.
spec fn number_of(weekday: Weekday) -> Int {
  match weekday {
    :monday => 1
    :tuesday => 2
    :wednesday => 3
    :thursday => 4
    :friday => 5
    :saturday => 6
    :sunday => 7
  }
}

// The day is within the year, and in none of its closures.
spec fn is_open_day(calendar: Calendar, day: Date) -> Bool {
  calendar.year.first <= day <= calendar.year.last
    and every closure in calendar.closed { day < closure.first or closure.last < day }
}

// The day is on this weekday, the studio is open, and the student has joined.
pub spec fn is_teaching_day(
  studio: Studio,
  enrollment: Enrollment,
  weekday: Weekday,
  day: Date,
) -> Bool {
  is_open_day(studio.calendar, day)
    and (enrollment.first_day is not some(first_day) or first_day <= day)
    and day.weekday() == number_of(weekday)
}

// It's a teaching day for the student's weekday at the time, up to the last day agreed at the time.
// A lesson that the teacher canceled still has its day.
pub spec fn is_lesson_day(studio: Studio, timeline: Timeline, day: Date) -> Bool {
  history = history_by(timeline, day)
  day <= last_day_after(studio, timeline.enrollment, history)
    and is_teaching_day(
      studio,
      timeline.enrollment,
      weekday_after(timeline.enrollment, history),
      day,
    )
}

pub spec fn is_canceled_day(studio: Studio, student: Student, day: Date) -> Bool {
  studio.calendar.canceled.has(day) or student.canceled.has(day)
}

// The student has joined by this day, and it isn't after the last day agreed at the time.
pub spec fn is_within_stay(studio: Studio, timeline: Timeline, day: Date) -> Bool {
  (timeline.enrollment.first_day is not some(first_day) or first_day <= day)
    and day <= last_day_after(studio, timeline.enrollment, history_by(timeline, day))
}
