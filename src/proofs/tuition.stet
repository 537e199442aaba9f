// The lemmas behind the claims that a lesson ends the older rate, and that taught ones are kept.
part of tuition

proof fn ending_has_its_lesson(studio: Studio, student: Student, settlement: Settlement) {
  require follows_agreement(studio, student, settlement)
  claim has_lesson_to_blame(student, settlement)

  if settlement.terms.older_rate is :ended(ending) {
    prove is_of_kind(studio, student, ending.from, ending.kind)
    if ending.kind is :weekday | :longer_lesson | :shorter_lesson {
      prove is_lesson_day(studio, student, ending.from)
    }
  }
}

proof fn lesson_is_kept(
  studio: Studio,
  student: Student,
  today: Date,
  later_studio: Studio,
  later: Student,
  taught: Lesson,
  later_lessons: [Lesson],
) {
  require has_moved_on(studio, student, later_studio, later, today), taught.date <= today
  require is_lesson_day(studio, student, taught.date)
  require is_on_agreed_terms(studio, student, taught), is_fairly_priced(studio, student, taught)
  require cover_lesson_days(later_studio, later, later_lessons)
  require every one in later_lessons {
    is_on_agreed_terms(later_studio, later, one) and is_fairly_priced(later_studio, later, one)
  }

  claim any one in later_lessons { one == Lesson { ..taught, is_canceled: one.is_canceled } }

  day_is_kept(studio, student, today, later_studio, later, taught.date)
  older_rate_is_kept(studio, student, today, later_studio, later, taught.date)
  if later_lessons.first_where(one => one.date == taught.date) is some(one) {
    price_is_settled(studio, student, taught, one)
  }
}

// There's only one fair price for a length at a rate.
proof fn price_is_settled(studio: Studio, student: Student, one: Lesson, other: Lesson) {
  require is_fairly_priced(studio, student, one),
    one.minutes == other.minutes,
    one.is_at_older_rate == other.is_at_older_rate
  require is_fairly_priced(studio, student, other)
  claim one.price == other.price
}

proof fn older_rate_is_kept(
  studio: Studio,
  student: Student,
  today: Date,
  later_studio: Studio,
  later: Student,
  day: Date,
) {
  require has_moved_on(studio, student, later_studio, later, today), day <= today
  claim keeps_older_rate(later_studio, later, day) == keeps_older_rate(studio, student, day)

  prove every earlier: Date {
    if earlier <= day {
      is_named(later_studio, later, earlier) == is_named(studio, student, earlier)
    }
  } by {
    kinds_are_kept(studio, student, today, later_studio, later, earlier)
  }
}

proof fn kinds_are_kept(
  studio: Studio,
  student: Student,
  today: Date,
  later_studio: Studio,
  later: Student,
  day: Date,
) {
  require has_moved_on(studio, student, later_studio, later, today), day <= today
  claim every kind: ChangeKind {
    is_of_kind(later_studio, later, day, kind) == is_of_kind(studio, student, day, kind)
  }

  day_is_kept(studio, student, today, later_studio, later, day)
  last_lesson_is_kept(studio, student, today, later_studio, later, day)
  if eve_of(studio, day) is some(eve) {
    day_is_kept(studio, student, today, later_studio, later, eve)
  }

  if last_lesson_before(studio, student, day) is some(earlier) {
    day_is_kept(studio, student, today, later_studio, later, earlier)
  }

  prove every early: Date {
    every late: Date {
      has_lesson_between(later_studio, later, day, early, late)
        == has_lesson_between(studio, student, day, early, late)
    }
  }
}

proof fn last_lesson_is_kept(
  studio: Studio,
  student: Student,
  today: Date,
  later_studio: Studio,
  later: Student,
  day: Date,
) {
  require has_moved_on(studio, student, later_studio, later, today), day <= today
  decreases time.days_between(studio.calendar.year.first, day)
  claim last_lesson_before(later_studio, later, day) == last_lesson_before(studio, student, day)

  if eve_of(studio, day) is some(eve) {
    day_is_kept(studio, student, today, later_studio, later, eve)
    last_lesson_is_kept(studio, student, today, later_studio, later, eve)
  }
}

proof fn day_is_kept(
  studio: Studio,
  student: Student,
  today: Date,
  later_studio: Studio,
  later: Student,
  day: Date,
) {
  require has_moved_on(studio, student, later_studio, later, today), day <= today

  spec before = history_by(student, day)
  spec after = history_by(later, day)
  claim weekday_after(later, after) == weekday_after(student, before)
  claim minutes_after(later, after) == minutes_after(student, before)
  claim last_day_after(later_studio, later, after) == last_day_after(studio, student, before)
  claim is_lesson_day(later_studio, later, day) == is_lesson_day(studio, student, day)

  history_is_kept(student, later, today, day)
}

proof fn history_is_kept(student: Student, later: Student, today: Date, day: Date) {
  require day <= today
  require later.changes.filter(change => change.from <= today)
    == student.changes.filter(change => change.from <= today)
  claim history_by(later, day) == history_by(student, day)

  earlier_filter_wins(student.changes, today, day)
  earlier_filter_wins(later.changes, today, day)
}

proof fn earlier_filter_wins(changes: [Change], today: Date, day: Date) {
  require day <= today
  claim changes.filter(change => change.from <= today).filter(change => change.from <= day)
    == changes.filter(change => change.from <= day)
}
