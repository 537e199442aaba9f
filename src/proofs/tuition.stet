// The lemmas behind the claims that a lesson ends the older rate, and that taught ones are kept.
part of tuition

proof fn ending_has_its_lesson(studio: Studio, student: Student, settlement: Settlement) {
  require follows_agreement(studio, student, settlement)
  claim has_lesson_to_blame(student, settlement)

  if settlement.terms.older_rate is :ended(ending) {
    prove is_of_kind(studio, student, ending.from, ending.kind)
    if ending.kind is :weekday | :longer_lesson | :shorter_lesson {
      prove is_lesson_day(studio, student, ending.from)
    }
  }
}

// What `settle` says of the lessons that it lists.
spec fn lists_lessons(studio: Studio, student: Student, settlement: Settlement) -> Bool {
  has_sound_make_ups(studio, student)
    and follow_calendar(studio, student, settlement.lessons)
    and follows_agreement(studio, student, settlement)
    and follows_make_ups(studio, student, settlement)
}

proof fn lessons_are_paid_for_once(studio: Studio, student: Student, settlement: Settlement) {
  require lists_lessons(studio, student, settlement)
  require every day: Date { charges_for(settlement.lessons, day) <= 1 }
  claim is_paid_for_once(settlement.lessons)

  spec lessons = settlement.lessons
  prove every lesson in lessons {
    if lesson.replaces is none {
      cost = cost_of(lessons, lesson.date)
      cost == lesson.price.units or (lesson.is_canceled and cost == 0)
    }
  } by {
    prove every one in lessons {
      if one.replaces is none and one.date == lesson.date { one == lesson }
    }

    prove every one in lessons {
      if one.replaces == lesson.date { lesson.is_canceled and one.price == lesson.price }
    } by {
      make_up_is_recorded(studio, student, lessons, settlement.lapsed, one)
    }

    cost_is_counted(lessons, lesson)
  }
}

// A lesson's cost is its price once if it's charged itself, and once for each charged make-up.
proof fn cost_is_counted(lessons: [Lesson], lesson: Lesson) {
  require lesson.replaces is none
  require every at, one in lessons {
    every earlier in lessons[..at] { may_follow(earlier, one) }
  }

  require every one in lessons {
    (if one.replaces is none and one.date == lesson.date { one == lesson })
      and if one.replaces == lesson.date { lesson.is_canceled and one.price == lesson.price }
  }

  claim cost_of(lessons, lesson.date)
    == if lesson.is_canceled {
      lesson.price.units * charges_for(lessons, lesson.date)
    } else if lessons.has(lesson) {
      lesson.price.units
    } else {
      0
    }

  if lessons.size > 0 { cost_is_counted(lessons[..lessons.size - 1], lesson) }
}

proof fn make_up_is_recorded(
  studio: Studio,
  student: Student,
  lessons: [Lesson],
  lapsed: [MakeUp],
  lesson: Lesson,
) {
  require account_for_make_ups(studio, student, lessons, lapsed)
  require lessons.has(lesson)
  claim if lesson.replaces is some(replaces) {
    make_up = MakeUp { date: lesson.date, replaces }
    student.make_ups.has(make_up) and not has_lapsed(studio, student, make_up)
  }
}

proof fn make_up_is_listed(
  studio: Studio,
  student: Student,
  lessons: [Lesson],
  lapsed: [MakeUp],
  make_up: MakeUp,
) {
  require account_for_make_ups(studio, student, lessons, lapsed)
  require student.make_ups.has(make_up), not has_lapsed(studio, student, make_up)
  claim any lesson in lessons { is_lesson_for(lesson, make_up) }
}

// The charged lessons are on the days that the records give.
proof fn charged_days_are_listed(
  studio: Studio,
  student: Student,
  lessons: [Lesson],
  lapsed: [MakeUp],
) {
  require account_for_make_ups(studio, student, lessons, lapsed)
  require follow_calendar(studio, student, lessons), cover_lesson_days(studio, student, lessons)
  claim every lesson in lessons {
    if not lesson.is_canceled {
      is_lesson_day(studio, student, lesson.date) or any make_up in student.make_ups {
        make_up.date == lesson.date and is_charged(studio, student, make_up)
      }
    }
  } by {
    make_up_is_recorded(studio, student, lessons, lapsed, lesson)
  }

  claim every make_up in student.make_ups {
    if is_charged(studio, student, make_up) {
      any lesson in lessons { lesson.date == make_up.date and not lesson.is_canceled }
    }
  }
}

proof fn lesson_is_kept(
  studio: Studio,
  student: Student,
  today: Date,
  later_studio: Studio,
  later: Student,
  taught: Lesson,
  before: Settlement,
  after: Settlement,
) {
  require has_moved_on(studio, student, later_studio, later, today), taught.date <= today
  require lists_lessons(studio, student, before), lists_lessons(later_studio, later, after)
  require before.lessons.has(taught)
  require (taught.replaces else taught.date) <= today
    or keeps_lesson(studio, student, later_studio, later, taught.replaces else taught.date)
  require if taught.replaces is some(replaces) {
    make_up = MakeUp { date: taught.date, replaces }
    not student.make_ups.has(make_up) or later.make_ups.has(make_up)
  }

  claim any one in after.lessons { one == Lesson { ..taught, is_canceled: one.is_canceled } }

  spec day = taught.replaces else taught.date
  make_up_is_recorded(studio, student, before.lessons, before.lapsed, taught)
  day_is_kept(studio, student, today, later_studio, later, taught.date)
  if day <= today {
    regular_lesson_is_kept(studio, student, today, later_studio, later, day)
  }

  if taught.replaces is some(replaces) {
    make_up_is_listed(later_studio, later, after.lessons, after.lapsed, MakeUp {
      date: taught.date,
      replaces,
    })
  }

  prove any one in after.lessons { one.date == taught.date and one.replaces == taught.replaces }
  if after.lessons.first_where(one => one.date == taught.date and one.replaces == taught.replaces)
      is some(one) {
    price_is_settled(studio, student, taught, one)
  }
}

// The later records have a regular lesson on this day just if the others do, on the same terms.
spec fn keeps_lesson(
  studio: Studio,
  student: Student,
  later_studio: Studio,
  later: Student,
  day: Date,
) -> Bool {
  is_lesson_day(later_studio, later, day) == is_lesson_day(studio, student, day)
    and if is_lesson_day(studio, student, day) {
      minutes_after(later, history_by(later, day))
          == minutes_after(student, history_by(student, day))
        and keeps_older_rate(later_studio, later, day) == keeps_older_rate(studio, student, day)
    }
}

proof fn regular_lesson_is_kept(
  studio: Studio,
  student: Student,
  today: Date,
  later_studio: Studio,
  later: Student,
  day: Date,
) {
  require has_moved_on(studio, student, later_studio, later, today), day <= today
  claim keeps_lesson(studio, student, later_studio, later, day)

  day_is_kept(studio, student, today, later_studio, later, day)
  older_rate_is_kept(studio, student, today, later_studio, later, day)
}

proof fn started_changes_are_on_record(changes: [Change], date: Date, day: Date) {
  require every change in changes { not is_made_after(change, date) or day < change.from }
  claim changes
      .filter(change => not is_made_after(change, date))
      .filter(change => change.from <= day)
    == changes.filter(change => change.from <= day)
}

proof fn earlier_records_win(changes: [Change], today: Date, day: Date) {
  require day <= today
  claim changes
      .filter(change => not is_made_after(change, today))
      .filter(change => not is_made_after(change, day))
    == changes.filter(change => not is_made_after(change, day))
}

proof fn terms_are_kept(
  studio: Studio,
  student: Student,
  later_studio: Studio,
  later: Student,
  before: Terms,
  after: Terms,
) {
  require has_moved_on(studio, student, later_studio, later, studio.calendar.year.last)
  require are_agreed(studio, student, studio.calendar.year.last, before)
  require are_agreed(later_studio, later, studio.calendar.year.last, after)
  claim after == before

  spec year_end = studio.calendar.year.last
  day_is_kept(studio, student, year_end, later_studio, later, year_end)
  prove every day: Date {
    if day <= year_end {
      is_named(later_studio, later, day) == is_named(studio, student, day)
    }
  } by {
    kinds_are_kept(studio, student, year_end, later_studio, later, day)
  }

  if before.older_rate is :ended(ending) {
    kinds_are_kept(studio, student, year_end, later_studio, later, ending.from)
  }
}

// There's only one fair price for a length at a rate.
proof fn price_is_settled(studio: Studio, student: Student, one: Lesson, other: Lesson) {
  require is_fairly_priced(studio, student, one),
    one.minutes == other.minutes,
    one.is_at_older_rate == other.is_at_older_rate
  require is_fairly_priced(studio, student, other)
  claim one.price == other.price
}

proof fn older_rate_is_kept(
  studio: Studio,
  student: Student,
  today: Date,
  later_studio: Studio,
  later: Student,
  day: Date,
) {
  require has_moved_on(studio, student, later_studio, later, today), day <= today
  claim keeps_older_rate(later_studio, later, day) == keeps_older_rate(studio, student, day)

  prove every earlier: Date {
    if earlier <= day {
      is_named(later_studio, later, earlier) == is_named(studio, student, earlier)
    }
  } by {
    kinds_are_kept(studio, student, today, later_studio, later, earlier)
  }
}

proof fn kinds_are_kept(
  studio: Studio,
  student: Student,
  today: Date,
  later_studio: Studio,
  later: Student,
  day: Date,
) {
  require has_moved_on(studio, student, later_studio, later, today), day <= today
  claim every kind: ChangeKind {
    is_of_kind(later_studio, later, day, kind) == is_of_kind(studio, student, day, kind)
  }

  day_is_kept(studio, student, today, later_studio, later, day)
  last_lesson_is_kept(studio, student, today, later_studio, later, day)
  if eve_of(studio, day) is some(eve) {
    day_is_kept(studio, student, today, later_studio, later, eve)
  }

  if last_lesson_before(studio, student, day) is some(earlier) {
    day_is_kept(studio, student, today, later_studio, later, earlier)
  }

  prove every early: Date {
    every late: Date {
      has_lesson_between(later_studio, later, day, early, late)
        == has_lesson_between(studio, student, day, early, late)
    }
  }
}

proof fn last_lesson_is_kept(
  studio: Studio,
  student: Student,
  today: Date,
  later_studio: Studio,
  later: Student,
  day: Date,
) {
  require has_moved_on(studio, student, later_studio, later, today), day <= today
  decreases time.days_between(studio.calendar.year.first, day)
  claim last_lesson_before(later_studio, later, day) == last_lesson_before(studio, student, day)

  if eve_of(studio, day) is some(eve) {
    day_is_kept(studio, student, today, later_studio, later, eve)
    last_lesson_is_kept(studio, student, today, later_studio, later, eve)
  }
}

proof fn day_is_kept(
  studio: Studio,
  student: Student,
  today: Date,
  later_studio: Studio,
  later: Student,
  day: Date,
) {
  require has_moved_on(studio, student, later_studio, later, today), day <= today

  spec before = history_by(student, day)
  spec after = history_by(later, day)
  claim weekday_after(later, after) == weekday_after(student, before)
  claim minutes_after(later, after) == minutes_after(student, before)
  claim last_day_after(later_studio, later, after) == last_day_after(studio, student, before)
  claim is_lesson_day(later_studio, later, day) == is_lesson_day(studio, student, day)

  history_is_kept(student, later, today, day)
}

proof fn history_is_kept(student: Student, later: Student, today: Date, day: Date) {
  require day <= today
  require later.changes.filter(change => change.from <= today)
    == student.changes.filter(change => change.from <= today)
  claim history_by(later, day) == history_by(student, day)

  earlier_filter_wins(student.changes, today, day)
  earlier_filter_wins(later.changes, today, day)
}

proof fn earlier_filter_wins(changes: [Change], today: Date, day: Date) {
  require day <= today
  claim changes.filter(change => change.from <= today).filter(change => change.from <= day)
    == changes.filter(change => change.from <= day)
}
