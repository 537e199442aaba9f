// How one set of records or lessons compares with another, for the claims in promises.stet.
part of agreement

// The records have moved on since `today`, by any payments, cancellations and make-ups, and any
// changes that start after it. The rates, the policy, the closures and the enrollment are as they
// were.
pub spec fn has_moved_on(
  studio: Studio,
  student: Student,
  later_studio: Studio,
  later_student: Student,
  today: Date,
) -> Bool {
  calendar = Calendar { ..studio.calendar, canceled: later_studio.calendar.canceled }
  Student { canceled, payments, changes, make_ups, .. } = later_student
  identical(later_studio, Studio { ..studio, calendar })
    and identical(later_student, Student { ..student, canceled, payments, changes, make_ups })
    and started_by(changes, today) == started_by(student.changes, today)
}

// None of the changes that were added says that it was agreed before `today`.
pub spec fn has_no_backdating(student: Student, later: Student, today: Date) -> Bool {
  later.changes.filter(change => not is_made_after(change, today))
    == student.changes.filter(change => not is_made_after(change, today))
}

// The lesson's day has come, or else it's before `from`, and so is any lesson that it makes up.
pub spec fn is_out_of_reach(lesson: Lesson, today: Date, from: Date) -> Bool {
  lesson.date <= today or (lesson.date < from and (lesson.replaces else lesson.date) < from)
}

pub spec fn is_listed_alike(lesson: Lesson, lessons: [Lesson]) -> Bool {
  any one in lessons {
    one.date == lesson.date
      and one.replaces == lesson.replaces
      and one.minutes == lesson.minutes
      and one.price == lesson.price
  }
}

pub spec fn is_recorded(student: Student, lesson: Lesson) -> Bool {
  any make_up in student.make_ups { is_lesson_for(lesson, make_up) }
}
