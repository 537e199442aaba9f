// The lemmas about the lessons that a settlement lists, for tuition.stet and promises.stet.
part of tuition

// The day on which a weekday or a length ends the older rate is one of the listed lessons.
proof fn ending_has_its_lesson(studio: Studio, student: Student, settlement: Settlement) {
  require follows_agreement(studio, student, settlement)
  claim has_lesson_to_blame(student, settlement)

  if settlement.terms.older_rate is :ended(ending) {
    prove is_of_kind(studio, full_timeline(studio, student), ending.from, ending.kind)
    if ending.kind is :weekday | :longer_lesson | :shorter_lesson {
      prove is_lesson_day(studio, full_timeline(studio, student), ending.from)
    }
  }
}

// What `settle` says of the lessons that it lists.
spec fn lists_lessons(studio: Studio, student: Student, settlement: Settlement) -> Bool {
  has_sound_make_ups(studio, student)
    and follow_calendar(studio, student, settlement.lessons)
    and follows_agreement(studio, student, settlement)
    and follows_make_ups(studio, student, settlement)
}

// Only a canceled lesson has make-ups, so with one of those charged at most, none is paid twice.
proof fn lessons_are_paid_for_once(studio: Studio, student: Student, settlement: Settlement) {
  require lists_lessons(studio, student, settlement)
  require every day: Date { charges_for(settlement.lessons, day) <= 1 }
  claim is_paid_for_once(settlement.lessons)

  spec lessons = settlement.lessons
  prove every one in lessons {
    if one.replaces is some(replaced) { is_canceled_day(studio, student, replaced) }
  } by {
    make_up_is_recorded(studio, student, lessons, settlement.lapsed, one)
  }
}

// A make-up that's listed is on record, and hasn't lapsed.
proof fn make_up_is_recorded(
  studio: Studio,
  student: Student,
  lessons: [Lesson],
  lapsed: [MakeUp],
  lesson: Lesson,
) {
  require account_for_make_ups(studio, student, lessons, lapsed)
  require lessons.has(lesson)
  claim if lesson.replaces is some(replaces) {
    make_up = MakeUp { date: lesson.date, replaces }
    student.make_ups.has(make_up) and not has_lapsed(studio, student, make_up)
  }
}

// A make-up that's on record, and hasn't lapsed, is listed.
proof fn make_up_is_listed(
  studio: Studio,
  student: Student,
  lessons: [Lesson],
  lapsed: [MakeUp],
  make_up: MakeUp,
) {
  require account_for_make_ups(studio, student, lessons, lapsed)
  require student.make_ups.has(make_up), not has_lapsed(studio, student, make_up)
  claim any lesson in lessons { is_lesson_for(lesson, make_up) }
}

// The charged lessons are on the days that the records give.
proof fn charged_days_are_listed(
  studio: Studio,
  student: Student,
  lessons: [Lesson],
  lapsed: [MakeUp],
) {
  require account_for_make_ups(studio, student, lessons, lapsed)
  require follow_calendar(studio, student, lessons)
  require cover_lesson_days(studio, full_timeline(studio, student), lessons)
  claim every lesson in lessons {
    if not lesson.is_canceled {
      is_lesson_day(studio, full_timeline(studio, student), lesson.date)
        or any make_up in student.make_ups {
          make_up.date == lesson.date and is_charged(studio, student, make_up)
        }
    }
  } by {
    make_up_is_recorded(studio, student, lessons, lapsed, lesson)
  }

  claim every make_up in student.make_ups {
    if is_charged(studio, student, make_up) {
      any lesson in lessons { lesson.date == make_up.date and not lesson.is_canceled }
    }
  }
}

// A lesson up to the cutoff that one settlement lists is in the other too, where it may be
// canceled.
proof fn lesson_is_in_both(
  studio: Studio,
  student: Student,
  other_studio: Studio,
  other: Student,
  cutoff: Date,
  lesson: Lesson,
  listing: Settlement,
  other_listing: Settlement,
) {
  require records_agree_until(studio, student, other_studio, other, cutoff), lesson.date <= cutoff
  require lists_lessons(studio, student, listing), lists_lessons(other_studio, other, other_listing)
  require listing.lessons.has(lesson)
  require (lesson.replaces else lesson.date) <= cutoff or has_no_backdating(student, other, cutoff)
  require if lesson.replaces is some(replaces) {
    make_up = MakeUp { date: lesson.date, replaces }
    not student.make_ups.has(make_up) or other.make_ups.has(make_up)
  }

  claim any one in other_listing.lessons {
    one == Lesson { ..lesson, is_canceled: one.is_canceled }
  }

  make_up_is_recorded(studio, student, listing.lessons, listing.lapsed, lesson)
  full_timelines_agree(studio, student, other_studio, other, cutoff)
  days_agree(
    studio,
    full_timeline(studio, student),
    other_studio,
    full_timeline(other_studio, other),
    cutoff,
    lesson.date,
  )
  spec timeline = timeline_that_prices(studio, student, lesson)
  spec other_timeline = timeline_that_prices(other_studio, other, lesson)
  if lesson.replaces is none {
    regular_lessons_agree(studio, timeline, other_studio, other_timeline, cutoff, lesson.date)
  }

  if lesson.replaces is some(replaces) {
    spec make_up = MakeUp { date: lesson.date, replaces }
    make_up_timelines_agree(studio, student, other_studio, other, cutoff, make_up)
    regular_lessons_agree(studio, timeline, other_studio, other_timeline, replaces, replaces)
    make_up_is_listed(other_studio, other, other_listing.lessons, other_listing.lapsed, make_up)
  }

  spec lessons = other_listing.lessons
  prove any one in lessons { one.date == lesson.date and one.replaces == lesson.replaces }
  if lessons.first_where(one => one.date == lesson.date and one.replaces == lesson.replaces)
      is some(one) {
    prove is_as_agreed(studio, student, lesson) and is_as_agreed(other_studio, other, one)
    price_is_settled(
      studio, timeline.enrollment, lesson, other_studio, other_timeline.enrollment, one,
    )
  }
}

// There's only one fair price for a length at a rate.
proof fn price_is_settled(
  studio: Studio,
  enrollment: Enrollment,
  one: Lesson,
  other_studio: Studio,
  other_enrollment: Enrollment,
  other: Lesson,
) {
  require identical(other_studio.rates, studio.rates),
    identical(other_enrollment.older_rates, enrollment.older_rates)
  require is_fairly_priced(studio, enrollment, one),
    is_fairly_priced(other_studio, other_enrollment, other)
  require one.minutes == other.minutes, one.is_at_older_rate == other.is_at_older_rate
  claim one.price == other.price
}
