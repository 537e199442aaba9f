// The lemmas behind the claims on a student's terms.
part of terms

// An older rate doesn't end unless a change to a term that the policy mentions has started.
pub proof fn ending_touches_policy(studio: Studio, student: Student, ending: Ending) {
  require is_first_named(studio, student, ending)
  claim any change in student.changes {
    change.from <= ending.from and touches_policy(studio, change)
  }

  spec day = ending.from
  spec last_lesson = last_lesson_before(studio, student, day)
  unset_terms_are_kept(studio, student, history_by(student, day), day)
  unset_terms_are_kept(studio, student, history_then(student, eve_of(studio, day)), day)
  unset_terms_are_kept(studio, student, history_then(student, last_lesson), day)
}

// A term that no change has set by `day` is still the one that the student enrolled with.
proof fn unset_terms_are_kept(studio: Studio, student: Student, history: [Change], day: Date) {
  require every change in history { student.changes.has(change) and change.from <= day }
  claim weekday_after(student, history) == student.weekday
    or any change in student.changes { change.from <= day and change.weekday is not none }
  claim minutes_after(student, history) == student.minutes
    or any change in student.changes { change.from <= day and change.minutes is not none }
  claim last_day_after(studio, student, history) == opening_terms(studio, student).last_day
    or any change in student.changes { change.from <= day and change.last_day is not none }

  if history.size > 0 {
    unset_terms_are_kept(studio, student, history[..history.size - 1], day)
  }
}
