// What a student's records and the studio's policy add up to, for the claims to judge the code by.
// It calls none of the code that it judges. Keep it that way, or one slip would change both.
import time { Date }
import ./calendar { Calendar, Weekday }
import ./money { Price }
import ./student { Change, MakeUp, Student }
import ./studio { Billing, ChangeKind, Minutes, Rate, Studio }

// What's left of an entry once a later one with the same start has wiped the terms that it names.
pub spec fn left_by(later: Change, entry: Change) -> Change? {
  weekday = if later.weekday is none { entry.weekday } else { none }
  minutes = if later.minutes is none { entry.minutes } else { none }
  last_day = if later.last_day is none { entry.last_day } else { none }
  if weekday is none and minutes is none and last_day is none { return none }

  Change { ..entry, weekday, minutes, last_day }
}

// What an entry sets: the terms that it gives a value other than the one that this history leaves.
pub spec fn set_by(studio: Studio, student: Student, history: [Change], entry: Change) -> Change? {
  is_same_last_day = entry.last_day is some(day)
    and min(day, studio.calendar.year.last) == last_day_after(studio, student, history)
  weekday = if entry.weekday == weekday_after(student, history) { none } else { entry.weekday }
  minutes = if entry.minutes == minutes_after(student, history) { none } else { entry.minutes }
  last_day = if is_same_last_day { none } else { entry.last_day }
  if weekday is none and minutes is none and last_day is none { return none }

  Change { ..entry, weekday, minutes, last_day }
}

// The changes that are in effect once one more entry is listed. Both lists go by their starts.
pub spec fn with_entry(
  studio: Studio,
  student: Student,
  changes: [Change],
  entry: Change,
) -> [Change] {
  claim result.size <= changes.size + 1 by {
    prove changes.count(change => change.from < entry.from)
        + changes.count(change => change.from == entry.from)
        + changes.count(change => entry.from < change.from)
      == changes.size
  }

  before = changes.filter(change => change.from < entry.from)
  left =
    changes.filter(change => change.from == entry.from).filter_map(change => left_by(entry, change))
  after = changes.filter(change => entry.from < change.from)
  added = set_by(studio, student, before, entry) else return before + left + after
  before + left + [added] + after
}

// What these entries set, once each has been read against those listed before it.
pub spec fn effective_changes(studio: Studio, student: Student, listed: [Change]) -> [Change] {
  opaque

  claim result.size <= listed.size

  latest = listed.last() else return []
  with_entry(studio, student, effective_changes(studio, student, listed[..listed.size - 1]), latest)
}

// The records with just those changes. The definitions of terms, lesson days and rates below take
// each change at its word, so the claims give them these records.
pub spec fn in_effect(studio: Studio, student: Student) -> Student {
  Student { ..student, changes: effective_changes(studio, student, student.changes) }
}

// The changes that have started by this day, oldest first. Those with one date stay as listed.
pub spec fn history_by(student: Student, day: Date) -> [Change] {
  opaque  // Few proofs need to look into the sort, and it slows the others down.

  claim every change in result { student.changes.has(change) and change.from <= day }

  student.changes.filter(change => change.from <= day).sorted_by(change => change.from)
}

// Each term is what the latest change to it says, or else what the student enrolled with.
pub spec fn weekday_after(student: Student, history: [Change]) -> Weekday {
  latest = history.last() else return student.weekday
  latest.weekday else weekday_after(student, history[..history.size - 1])
}

pub spec fn minutes_after(student: Student, history: [Change]) -> Minutes {
  latest = history.last() else return student.minutes
  latest.minutes else minutes_after(student, history[..history.size - 1])
}

pub spec fn last_day_after(studio: Studio, student: Student, history: [Change]) -> Date {
  claim result <= studio.calendar.year.last

  year_end = studio.calendar.year.last
  latest = history.last() else return min(student.last_day else year_end, year_end)
  asked = latest.last_day else return last_day_after(studio, student, history[..history.size - 1])
  min(asked, year_end)
}

// The day before this one, unless the year starts on this one.
pub spec fn eve_of(studio: Studio, day: Date) -> Date? {
  if studio.calendar.year.first < day { day.plus_days(-1) } else { none }
}

// The day of the student's last lesson before this day, if there was one.
pub spec fn last_lesson_before(studio: Studio, student: Student, day: Date) -> Date? {
  decreases time.days_between(studio.calendar.year.first, day)
  claim if result is some(earlier) { earlier < day and is_lesson_day(studio, student, earlier) }

  eve = try eve_of(studio, day)
  if is_lesson_day(studio, student, eve) { eve } else { last_lesson_before(studio, student, eve) }
}

// The changes that had started by that day. With no such day there are none, as at enrollment.
pub spec fn history_then(student: Student, day: Date?) -> [Change] {
  if day is some(then) { history_by(student, then) } else { [] }
}

// Going by the weekday in force on `day`, staying until `late` gives a lesson on or after that day
// which leaving on `early` doesn't.
pub spec fn has_lesson_between(
  studio: Studio,
  student: Student,
  day: Date,
  early: Date,
  late: Date,
) -> Bool {
  weekday = weekday_after(student, history_by(student, day))
  any other: Date {
    day <= other and early < other <= late and is_teaching_day(studio, student, weekday, other)
  }
}

// A lesson's weekday and length are compared with those of the lesson before it, and the last day
// with that of the day before. A last day only counts if it drops or adds a lesson.
pub spec fn is_of_kind(studio: Studio, student: Student, day: Date, kind: ChangeKind) -> Bool {
  now = history_by(student, day)
  last_lesson = history_then(student, last_lesson_before(studio, student, day))
  has_lesson = is_lesson_day(studio, student, day)
  old_last_day = last_day_after(studio, student, history_then(student, eve_of(studio, day)))
  new_last_day = last_day_after(studio, student, now)
  match kind {
    :weekday => has_lesson and weekday_after(student, now) != weekday_after(student, last_lesson)
    :longer_lesson =>
      has_lesson and minutes_after(student, now) > minutes_after(student, last_lesson)
    :shorter_lesson =>
      has_lesson and minutes_after(student, now) < minutes_after(student, last_lesson)
    :earlier_leaving => has_lesson_between(studio, student, day, new_last_day, old_last_day)
    :later_leaving => has_lesson_between(studio, student, day, old_last_day, new_last_day)
  }
}

// This day of the year brings a change of a kind that the policy names.
pub spec fn is_named(studio: Studio, student: Student, day: Date) -> Bool {
  studio.calendar.year.first <= day
    and any kind in studio.older_rate_ends_on { is_of_kind(studio, student, day, kind) }
}

// The family had an older rate, and no day up to this one has brought such a change.
pub spec fn keeps_older_rate(studio: Studio, student: Student, day: Date) -> Bool {
  student.older_rates is not none
    and every earlier: Date { day < earlier or not is_named(studio, student, earlier) }
}

// The number that `Date.weekday` gives.
pub spec fn number_of(weekday: Weekday) -> Int {
  match weekday {
    :monday => 1
    :tuesday => 2
    :wednesday => 3
    :thursday => 4
    :friday => 5
    :saturday => 6
    :sunday => 7
  }
}

// The day is on this weekday, the studio is open, and the student has joined.
pub spec fn is_teaching_day(studio: Studio, student: Student, weekday: Weekday, day: Date) -> Bool {
  studio.calendar.year.first <= day <= studio.calendar.year.last
    and (student.first_day is not some(first_day) or first_day <= day)
    and day.weekday() == number_of(weekday)
    and every closure in studio.calendar.closed { day < closure.first or closure.last < day }
}

// It's such a day for the student's weekday at the time, up to the last day agreed at the time.
// A lesson that the teacher canceled still has its day.
pub spec fn is_lesson_day(studio: Studio, student: Student, day: Date) -> Bool {
  history = history_by(student, day)
  day <= last_day_after(studio, student, history)
    and is_teaching_day(studio, student, weekday_after(student, history), day)
}

pub spec fn is_canceled_day(studio: Studio, student: Student, day: Date) -> Bool {
  studio.calendar.canceled.has(day) or student.canceled.has(day)
}

// The student has joined by this day, and it isn't after the last day agreed at the time.
pub spec fn is_within_stay(studio: Studio, student: Student, day: Date) -> Bool {
  (student.first_day is not some(first_day) or first_day <= day)
    and day <= last_day_after(studio, student, history_by(student, day))
}

// The change starts after this day, and doesn't say that it was agreed before it.
pub spec fn is_made_after(change: Change, day: Date) -> Bool {
  day < change.from and (change.agreed_on is not some(agreed) or day <= agreed)
}

// The student's records, without the changes that were made after this day's lessons.
pub spec fn records_on(student: Student, day: Date) -> Student {
  Student { ..student, changes: student.changes.filter(change => not is_made_after(change, day)) }
}

// What a make-up on this day goes by. A change that's made later can't wipe any of it.
pub spec fn in_effect_on(studio: Studio, student: Student, day: Date) -> Student {
  in_effect(studio, records_on(student, day))
}

// A change that was made after the make-up starts by the date of the lesson that it replaces.
pub spec fn is_overtaken(student: Student, make_up: MakeUp) -> Bool {
  any change in student.changes {
    is_made_after(change, make_up.date) and change.from <= make_up.replaces
  }
}

// The make-up is outside the student's stay, or the changes made before it give no lesson for it to
// replace.
pub spec fn has_lapsed(studio: Studio, student: Student, make_up: MakeUp) -> Bool {
  not is_within_stay(studio, in_effect(studio, student), make_up.date)
    or not is_lesson_day(studio, in_effect_on(studio, student, make_up.date), make_up.replaces)
}

pub spec fn is_charged(studio: Studio, student: Student, make_up: MakeUp) -> Bool {
  not has_lapsed(studio, student, make_up) and not is_canceled_day(studio, student, make_up.date)
}

// How many of the make-ups for this day's lesson are charged.
pub spec fn charged_make_ups(studio: Studio, student: Student, day: Date) -> Int {
  student.make_ups.count(
    make_up => make_up.replaces == day and is_charged(studio, student, make_up)
  )
}

// It's the due day of a month that's billed, or the last day of one that's too short to have it.
pub spec fn is_due_date(billing: Billing, day: Date) -> Bool {
  billing.first_month <= day.year_month() <= billing.last_month
    and day.day == min(billing.due_day, time.days_in_month(day.year, day.month))
}

// The due date is still to come, and isn't after the last day of a family that leaves early.
pub spec fn is_still_due(studio: Studio, last_day: Date, today: Date, day: Date) -> Bool {
  is_due_date(studio.billing, day)
    and today < day
    and (day <= last_day or last_day == studio.calendar.year.last)
}

// No length on the list is closer to `minutes` than this rate's, or as close and longer.
spec fn is_nearest(rates: [Rate], minutes: Int, nearest: Rate) -> Bool {
  gap = (nearest.minutes - minutes).abs()
  every other in rates {
    other_gap = (other.minutes - minutes).abs()
    gap < other_gap or (gap == other_gap and other.minutes <= nearest.minutes)
  }
}

// The rate's price in proportion to the minutes, to the nearest cent, with a half going up.
spec fn prorated_cents(rate: Rate, minutes: Int) -> Int {
  (2 * rate.price.units * minutes + rate.minutes) / (2 * rate.minutes)
}

// It's the older list's price for this length. If that has none, it's the nearest length's in
// proportion, or the studio's if that's less.
pub spec fn is_older_price(studio: Studio, older: [Rate], minutes: Minutes, price: Price) -> Bool {
  if any rate in older { rate.minutes == minutes } { return older.has(Rate { minutes, price }) }

  any current in studio.rates {
    current.minutes == minutes and any nearest in older {
      is_nearest(older, minutes, nearest)
        and price.units == min(prorated_cents(nearest, minutes), current.price.units)
    }
  }
}

// The older list has this length, or else it has some other, and the studio's list has this one.
pub spec fn has_older_price(studio: Studio, older: [Rate], minutes: Minutes) -> Bool {
  (any rate in older { rate.minutes == minutes })
    or (older.size > 0 and any rate in studio.rates { rate.minutes == minutes })
}

// The price list that applies on this day gives a price for the length that's agreed for it.
pub spec fn has_price(studio: Studio, student: Student, day: Date) -> Bool {
  minutes = minutes_after(student, history_by(student, day))
  if keeps_older_rate(studio, student, day) {
    student.older_rates is some(older) and has_older_price(studio, older, minutes)
  } else {
    any rate in studio.rates { rate.minutes == minutes }
  }
}

// The make-up has lapsed, or the changes made before it give its lesson a length that has a price.
pub spec fn is_priced(studio: Studio, student: Student, make_up: MakeUp) -> Bool {
  has_lapsed(studio, student, make_up)
    or has_price(studio, in_effect_on(studio, student, make_up.date), make_up.replaces)
}

// Each closure has a day in the year, and each of the studio's cancellations is on one.
pub spec fn is_sound_calendar(calendar: Calendar) -> Bool {
  year = calendar.year
  (every day in calendar.canceled { year.first <= day <= year.last })
    and every closure in calendar.closed {
      any day: Date {
        closure.first <= day <= closure.last and year.first <= day <= year.last
      }
    }
}

// The student enrolled for at least one day of the year.
pub spec fn is_enrolled(calendar: Calendar, student: Student) -> Bool {
  any day: Date {
    calendar.year.first <= day <= calendar.year.last
      and (student.first_day is not some(first_day) or first_day <= day)
      and (student.last_day is not some(last_day) or day <= last_day)
  }
}

// No payment is in the future. Changes and the student's own cancellations are within the year,
// and each of those cancellations is on a weekday that the student enrolled with or changed to, or
// on the date of a make-up.
pub spec fn has_sound_dates(calendar: Calendar, student: Student, today: Date) -> Bool {
  year = calendar.year
  (every payment in student.payments { payment.date <= today })
    and (every change in student.changes { year.first <= change.from <= year.last })
    and every day in student.canceled {
      year.first <= day <= year.last
        and (day.weekday() == number_of(student.weekday)
          or any change in student.changes {
            change.weekday is some(weekday) and day.weekday() == number_of(weekday)
          }
          or any make_up in student.make_ups { make_up.date == day })
    }
}

// Each make-up replaces another date that's canceled, and is on a day when the studio is open.
pub spec fn has_sound_make_ups(studio: Studio, student: Student) -> Bool {
  every make_up in student.make_ups {
    day = make_up.date
    is_canceled_day(studio, student, make_up.replaces)
      and make_up.replaces != day
      and studio.calendar.year.first <= day <= studio.calendar.year.last
      and every closure in studio.calendar.closed { day < closure.first or closure.last < day }
  }
}

// The day is after a last day that a change gives, but before that change starts.
pub spec fn is_after_leaving(changes: [Change], day: Date) -> Bool {
  any change in changes {
    change.last_day is some(last_day) and last_day < day < change.from
  }
}

// None of the reasons for which NOTES.md refuses records applies.
pub spec fn can_settle(studio: Studio, student: Student, today: Date) -> Bool {
  calendar = studio.calendar
  effective = in_effect(studio, student)
  is_sound_calendar(calendar)
    and is_enrolled(calendar, student)
    and has_sound_dates(calendar, student, today)
    and has_sound_make_ups(studio, student)
    and (every make_up in student.make_ups { is_priced(studio, student, make_up) })
    and (every day: Date { charged_make_ups(studio, student, day) <= 1 })
    and (every make_up in student.make_ups {
      not (is_charged(studio, student, make_up)
        and is_after_leaving(effective.changes, make_up.date))
    })
    and every day: Date {
      if is_lesson_day(studio, effective, day) {
        is_canceled = calendar.canceled.has(day) or student.canceled.has(day)
        has_price(studio, effective, day)
          and (is_canceled or not is_after_leaving(effective.changes, day))
      }
    }
}

// The change is made after today's lessons, and no later one in effect would replace its last day.
pub spec fn can_add(studio: Studio, student: Student, change: Change, today: Date) -> Bool {
  is_made_after(change, today)
    and (change.last_day is none or every recorded in in_effect(studio, student).changes {
      recorded.last_day is none or recorded.from <= change.from
    })
}

// The records have moved on since `today`, by any payments, cancellations and make-ups, and any
// changes that start after it. The rates, the policy, the closures and the enrollment are as they
// were.
pub spec fn has_moved_on(
  studio: Studio,
  student: Student,
  later_studio: Studio,
  later_student: Student,
  today: Date,
) -> Bool {
  calendar = Calendar { ..studio.calendar, canceled: later_studio.calendar.canceled }
  Student { canceled, payments, changes, make_ups, .. } = later_student
  identical(later_studio, Studio { ..studio, calendar })
    and identical(later_student, Student { ..student, canceled, payments, changes, make_ups })
    and changes.filter(change => change.from <= today)
      == student.changes.filter(change => change.from <= today)
}

// None of the changes that were added says that it was agreed before `today`.
pub spec fn has_no_backdating(student: Student, later: Student, today: Date) -> Bool {
  later.changes.filter(change => not is_made_after(change, today))
    == student.changes.filter(change => not is_made_after(change, today))
}
