// Which records and new changes are accepted. NOTES.md lists the reasons to refuse them.
part of agreement

// Each closure has a day in the year, and each of the studio's cancellations is on one.
pub spec fn is_sound_calendar(calendar: Calendar) -> Bool {
  year = calendar.year
  (every day in calendar.canceled { year.first <= day <= year.last })
    and every closure in calendar.closed {
      any day: Date {
        closure.first <= day <= closure.last and year.first <= day <= year.last
      }
    }
}

// The student enrolled for at least one day of the year.
pub spec fn is_enrolled(calendar: Calendar, student: Student) -> Bool {
  any day: Date {
    calendar.year.first <= day <= calendar.year.last
      and (student.first_day is not some(first_day) or first_day <= day)
      and (student.last_day is not some(last_day) or day <= last_day)
  }
}

// No payment is in the future. Changes and the student's own cancellations are within the year,
// and each of those cancellations is on a weekday that the student enrolled with or changed to, or
// on the date of a make-up.
pub spec fn has_sound_dates(calendar: Calendar, student: Student, today: Date) -> Bool {
  year = calendar.year
  (every payment in student.payments { payment.date <= today })
    and (every change in student.changes { year.first <= change.from <= year.last })
    and every day in student.canceled {
      year.first <= day <= year.last
        and (day.weekday() == number_of(student.weekday)
          or any change in student.changes {
            change.weekday is some(weekday) and day.weekday() == number_of(weekday)
          }
          or any make_up in student.make_ups { make_up.date == day })
    }
}

// Each make-up replaces another date that's canceled, and is on a day when the studio is open.
pub spec fn has_sound_make_ups(studio: Studio, student: Student) -> Bool {
  every make_up in student.make_ups {
    is_canceled_day(studio, student, make_up.replaces)
      and make_up.replaces != make_up.date
      and is_open_day(studio.calendar, make_up.date)
  }
}

// The day is after a last day that a change gives, but before that change starts.
pub spec fn is_after_leaving(changes: [Change], day: Date) -> Bool {
  any change in changes {
    change.last_day is some(last_day) and last_day < day < change.from
  }
}

// None of the reasons for which NOTES.md refuses records applies.
pub spec fn can_settle(studio: Studio, student: Student, today: Date) -> Bool {
  calendar = studio.calendar
  timeline = full_timeline(studio, student)
  is_sound_calendar(calendar)
    and is_enrolled(calendar, student)
    and has_sound_dates(calendar, student, today)
    and has_sound_make_ups(studio, student)
    and (every make_up in student.make_ups { is_priced(studio, student, make_up) })
    and (every day: Date { charged_make_ups(studio, student, day) <= 1 })
    and (every make_up in student.make_ups {
      not (is_charged(studio, student, make_up)
        and is_after_leaving(timeline.changes, make_up.date))
    })
    and every day: Date {
      if is_lesson_day(studio, timeline, day) {
        has_price(studio, timeline, day)
          and (is_canceled_day(studio, student, day) or not is_after_leaving(timeline.changes, day))
      }
    }
}

// The change is made after today's lessons, and no later one in effect would replace its last day.
pub spec fn can_add(studio: Studio, student: Student, change: Change, today: Date) -> Bool {
  is_made_after(change, today)
    and (change.last_day is none or every recorded in full_timeline(studio, student).changes {
      recorded.last_day is none or recorded.from <= change.from
    })
}
