// How one set of records or lessons compares with another, for the claims in promises.stet.
part of agreement

// The rates, the policy, the year, its closures and the billing are the same.
spec fn differ_only_in_cancellations(studio: Studio, other: Studio) -> Bool {
  calendar = Calendar { ..studio.calendar, canceled: other.calendar.canceled }
  identical(other, Studio { ..studio, calendar })
}

// The records differ only in their payments, cancellations and make-ups, and in the entries that
// start after the cutoff.
pub spec fn records_agree_until(
  studio: Studio,
  student: Student,
  other_studio: Studio,
  other: Student,
  cutoff: Date,
) -> Bool {
  Student { canceled, payments, changes, make_ups, .. } = other
  differ_only_in_cancellations(studio, other_studio)
    and identical(other, Student { ..student, canceled, payments, changes, make_ups })
    and started_by(changes, cutoff) == started_by(student.changes, cutoff)
}

// Both records have the same entries that were made before the cutoff day's lessons.
pub spec fn has_no_backdating(student: Student, other: Student, cutoff: Date) -> Bool {
  without_changes_made_after(other, cutoff).changes
    == without_changes_made_after(student, cutoff).changes
}

// The lesson's day has come, or else it's before `from`, and so is any lesson that it makes up.
pub spec fn is_out_of_reach(lesson: Lesson, today: Date, from: Date) -> Bool {
  lesson.date <= today or (lesson.date < from and (lesson.replaces else lesson.date) < from)
}

pub spec fn is_listed_alike(lesson: Lesson, lessons: [Lesson]) -> Bool {
  any one in lessons {
    one.date == lesson.date
      and one.replaces == lesson.replaces
      and one.minutes == lesson.minutes
      and one.price == lesson.price
  }
}

pub spec fn is_recorded(student: Student, lesson: Lesson) -> Bool {
  any make_up in student.make_ups { is_lesson_for(lesson, make_up) }
}
