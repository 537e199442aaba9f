// Which lessons a settlement lists, in what order, and on what terms.
part of agreement

// Lessons go by date. Only a make-up can follow another of its day, in order of the date replaced.
spec fn may_follow(earlier: Lesson, lesson: Lesson) -> Bool {
  earlier.date < lesson.date
    or (earlier.date == lesson.date
      and lesson.replaces is some(replaced)
      and (earlier.replaces is not some(other) or other <= replaced))
}

// No day has two regular lessons, no lesson is on a closed day, and just the canceled ones are
// marked for credit.
pub spec fn follow_calendar(studio: Studio, student: Student, lessons: [Lesson]) -> Bool {
  every at, lesson in lessons {
    is_open_day(studio.calendar, lesson.date)
      and lesson.is_canceled == is_canceled_day(studio, student, lesson.date)
      and (every earlier in lessons[..at] { may_follow(earlier, lesson) })
  }
}

// Each of the student's lesson days has a regular lesson, and no other day does.
pub spec fn cover_lesson_days(studio: Studio, timeline: Timeline, lessons: [Lesson]) -> Bool {
  every day: Date {
    is_lesson_day(studio, timeline, day)
      == any lesson in lessons { lesson.date == day and lesson.replaces is none }
  }
}

// The lesson has the length that's agreed for its day. It's at the older rate exactly when the
// family had one, and there has been no change of a kind that the policy names. A make-up goes by
// the day that it replaces.
pub spec fn is_on_agreed_terms(studio: Studio, timeline: Timeline, lesson: Lesson) -> Bool {
  day = lesson.replaces else lesson.date
  lesson.minutes == minutes_after(timeline.enrollment, history_by(timeline, day))
    and lesson.is_at_older_rate == keeps_older_rate(studio, timeline, day)
}

// These are the student's regular lessons, and no others.
pub spec fn are_regular(studio: Studio, student: Student, lessons: [Lesson]) -> Bool {
  follow_calendar(studio, student, lessons)
    and cover_lesson_days(studio, full_timeline(studio, student), lessons)
    and every lesson in lessons {
      lesson.replaces is none and is_as_agreed(studio, student, lesson)
    }
}

// A regular lesson goes by all the changes, and a make-up by those that were made before it.
pub spec fn timeline_that_prices(studio: Studio, student: Student, lesson: Lesson) -> Timeline {
  if lesson.replaces is none {
    full_timeline(studio, student)
  } else {
    make_up_timeline(studio, student, lesson.date)
  }
}

// The lesson has the length, price and rate that its timeline gives it, or the one it replaces.
pub spec fn is_as_agreed(studio: Studio, student: Student, lesson: Lesson) -> Bool {
  timeline = timeline_that_prices(studio, student, lesson)
  is_fairly_priced(studio, timeline.enrollment, lesson)
    and is_on_agreed_terms(studio, timeline, lesson)
}

// The days with lessons, each one's terms and price, and the terms for the statement follow from
// the records and the policy.
pub spec fn follows_agreement(studio: Studio, student: Student, settlement: Settlement) -> Bool {
  timeline = full_timeline(studio, student)
  are_agreed(studio, timeline, studio.calendar.year.last, settlement.terms)
    and cover_lesson_days(studio, timeline, settlement.lessons)
    and every lesson in settlement.lessons { is_as_agreed(studio, student, lesson) }
}
