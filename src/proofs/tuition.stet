// The lemmas behind the claims that a lesson ends the older rate, and that taught ones are kept.
part of tuition

proof fn ending_has_its_lesson(studio: Studio, student: Student, settlement: Settlement) {
  require follows_agreement(studio, student, settlement)
  claim has_lesson_to_blame(student, settlement)

  if settlement.terms.older_rate is :ended(ending) {
    prove is_of_kind(studio, full_timeline(studio, student), ending.from, ending.kind)
    if ending.kind is :weekday | :longer_lesson | :shorter_lesson {
      prove is_lesson_day(studio, full_timeline(studio, student), ending.from)
    }
  }
}

// What `settle` says of the lessons that it lists.
spec fn lists_lessons(studio: Studio, student: Student, settlement: Settlement) -> Bool {
  has_sound_make_ups(studio, student)
    and follow_calendar(studio, student, settlement.lessons)
    and follows_agreement(studio, student, settlement)
    and follows_make_ups(studio, student, settlement)
}

proof fn lessons_are_paid_for_once(studio: Studio, student: Student, settlement: Settlement) {
  require lists_lessons(studio, student, settlement)
  require every day: Date { charges_for(settlement.lessons, day) <= 1 }
  claim is_paid_for_once(settlement.lessons)

  spec lessons = settlement.lessons
  prove every one in lessons {
    if one.replaces is some(replaced) { is_canceled_day(studio, student, replaced) }
  } by {
    make_up_is_recorded(studio, student, lessons, settlement.lapsed, one)
  }
}

proof fn make_up_is_recorded(
  studio: Studio,
  student: Student,
  lessons: [Lesson],
  lapsed: [MakeUp],
  lesson: Lesson,
) {
  require account_for_make_ups(studio, student, lessons, lapsed)
  require lessons.has(lesson)
  claim if lesson.replaces is some(replaces) {
    make_up = MakeUp { date: lesson.date, replaces }
    student.make_ups.has(make_up) and not has_lapsed(studio, student, make_up)
  }
}

proof fn make_up_is_listed(
  studio: Studio,
  student: Student,
  lessons: [Lesson],
  lapsed: [MakeUp],
  make_up: MakeUp,
) {
  require account_for_make_ups(studio, student, lessons, lapsed)
  require student.make_ups.has(make_up), not has_lapsed(studio, student, make_up)
  claim any lesson in lessons { is_lesson_for(lesson, make_up) }
}

// The charged lessons are on the days that the records give.
proof fn charged_days_are_listed(
  studio: Studio,
  student: Student,
  lessons: [Lesson],
  lapsed: [MakeUp],
) {
  require account_for_make_ups(studio, student, lessons, lapsed)
  require follow_calendar(studio, student, lessons)
  require cover_lesson_days(studio, full_timeline(studio, student), lessons)
  claim every lesson in lessons {
    if not lesson.is_canceled {
      is_lesson_day(studio, full_timeline(studio, student), lesson.date)
        or any make_up in student.make_ups {
          make_up.date == lesson.date and is_charged(studio, student, make_up)
        }
    }
  } by {
    make_up_is_recorded(studio, student, lessons, lapsed, lesson)
  }

  claim every make_up in student.make_ups {
    if is_charged(studio, student, make_up) {
      any lesson in lessons { lesson.date == make_up.date and not lesson.is_canceled }
    }
  }
}

proof fn lesson_is_kept(
  studio: Studio,
  student: Student,
  today: Date,
  later_studio: Studio,
  later: Student,
  taught: Lesson,
  before: Settlement,
  after: Settlement,
) {
  require has_moved_on(studio, student, later_studio, later, today), taught.date <= today
  require lists_lessons(studio, student, before), lists_lessons(later_studio, later, after)
  require before.lessons.has(taught)
  require (taught.replaces else taught.date) <= today or has_no_backdating(student, later, today)
  require if taught.replaces is some(replaces) {
    make_up = MakeUp { date: taught.date, replaces }
    not student.make_ups.has(make_up) or later.make_ups.has(make_up)
  }

  claim any one in after.lessons { one == Lesson { ..taught, is_canceled: one.is_canceled } }

  spec day = taught.replaces else taught.date
  make_up_is_recorded(studio, student, before.lessons, before.lapsed, taught)
  effect_is_kept(studio, student, today, later_studio, later)
  day_is_kept(
    studio,
    full_timeline(studio, student),
    today,
    later_studio,
    full_timeline(later_studio, later),
    taught.date,
  )
  spec timeline = timeline_that_prices(studio, student, taught)
  spec later_timeline = timeline_that_prices(later_studio, later, taught)
  if taught.replaces is none {
    regular_lesson_is_kept(studio, timeline, today, later_studio, later_timeline, day)
  }

  if taught.replaces is some(replaces) {
    earlier_effect_is_kept(studio, student, today, later_studio, later, taught.date, replaces)
    regular_lesson_is_kept(studio, timeline, day, later_studio, later_timeline, day)
    make_up_is_listed(later_studio, later, after.lessons, after.lapsed, MakeUp {
      date: taught.date,
      replaces,
    })
  }

  prove any one in after.lessons { one.date == taught.date and one.replaces == taught.replaces }
  if after.lessons.first_where(one => one.date == taught.date and one.replaces == taught.replaces)
      is some(one) {
    prove is_as_agreed(studio, student, taught) and is_as_agreed(later_studio, later, one)
    price_is_settled(
      studio, timeline.enrollment, taught, later_studio, later_timeline.enrollment, one,
    )
  }
}

// There's only one fair price for a length at a rate.
proof fn price_is_settled(
  studio: Studio,
  enrollment: Enrollment,
  one: Lesson,
  later_studio: Studio,
  later: Enrollment,
  other: Lesson,
) {
  require identical(later_studio.rates, studio.rates),
    identical(later.older_rates, enrollment.older_rates)
  require is_fairly_priced(studio, enrollment, one), is_fairly_priced(later_studio, later, other)
  require one.minutes == other.minutes, one.is_at_older_rate == other.is_at_older_rate
  claim one.price == other.price
}
