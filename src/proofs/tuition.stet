// The lemmas behind `taught_lessons_keep_their_price`.
part of tuition

proof fn lesson_is_kept(
  studio: Studio,
  student: Student,
  today: Date,
  later_studio: Studio,
  later: Student,
  taught: Lesson,
  later_lessons: [Lesson],
) {
  require has_moved_on(studio, student, later_studio, later, today), taught.date <= today
  require is_lesson_day(studio, student, taught.date)
  require is_on_agreed_terms(studio, student, taught), is_fairly_priced(studio, student, taught)
  require cover_lesson_days(later_studio, later, later_lessons)
  require every one in later_lessons {
    is_on_agreed_terms(later_studio, later, one) and is_fairly_priced(later_studio, later, one)
  }

  claim is_listed_alike(taught, later_lessons)

  history_is_kept(student, later, today, taught.date)
  same_enrollment_agrees(studio, student, later_studio, later, history_by(student, taught.date))
}

proof fn history_is_kept(student: Student, later: Student, today: Date, day: Date) {
  require day <= today
  require later.changes.filter(change => change.from <= today)
    == student.changes.filter(change => change.from <= today)
  claim history_by(later, day) == history_by(student, day)

  earlier_filter_wins(student.changes, today, day)
  earlier_filter_wins(later.changes, today, day)
}

proof fn earlier_filter_wins(changes: [Change], today: Date, day: Date) {
  require day <= today
  claim changes.filter(change => change.from <= today).filter(change => change.from <= day)
    == changes.filter(change => change.from <= day)
}

proof fn same_enrollment_agrees(
  studio: Studio,
  student: Student,
  later_studio: Studio,
  later: Student,
  history: [Change],
) {
  require later.weekday == student.weekday,
    later.minutes == student.minutes,
    later.last_day == student.last_day
  require later.older_rates == student.older_rates
  require later_studio.calendar.year == studio.calendar.year,
    later_studio.older_rate_ends_on == studio.older_rate_ends_on
  claim weekday_after(later, history) == weekday_after(student, history)
  claim minutes_after(later, history) == minutes_after(student, history)
  claim last_day_after(later_studio, later, history) == last_day_after(studio, student, history)

  if history.size > 0 {
    same_enrollment_agrees(studio, student, later_studio, later, history[..history.size - 1])
  }
}
