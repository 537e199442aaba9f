// The claims that compare one call with another. Those about a single call are in tuition.stet.
// Each gives its conditions and its claim first, and the steps after those are just its proof.
part of tuition

// A lesson that one statement shows as taught has the same length and price on every later one.
// That goes for a make-up too, even an early one, so long as its entry isn't taken out.
pub proof fn taught_lessons_keep_their_price(
  studio: Studio,
  student: Student,
  today: Date,
  later_studio: Studio,
  later_student: Student,
  later_day: Date,
) {
  require records_agree_until(studio, student, later_studio, later_student, today)
  require has_no_backdating(student, later_student, today)
  require every make_up in student.make_ups {
    today < make_up.date or later_student.make_ups.has(make_up)
  }

  claim if settle(studio, student, today) returns before {
    if settle(later_studio, later_student, later_day) returns after {
      every taught in before.lessons {
        if taught.date <= today { is_listed_alike(taught, after.lessons) }
      }
    }
  }

  if settle(studio, student, today) returns before {
    if settle(later_studio, later_student, later_day) returns after {
      prove every taught in before.lessons {
        if taught.date <= today { is_listed_alike(taught, after.lessons) }
      } by {
        lesson_is_in_both(
          studio, student, later_studio, later_student, today, taught, before, after,
        )
      }
    }
  }
}

// A change neither reprices, adds nor removes a lesson up to today, or up to the day it starts. The
// exception is an early make-up that's still to come, which goes by a change made before it.
pub proof fn taught_lessons_are_kept(
  studio: Studio,
  student: Student,
  change: Change,
  today: Date,
) {
  claim if settle(studio, student, today) returns before {
    if resettle(studio, student, change, today) returns after {
      every lesson: Lesson {
        if is_out_of_reach(lesson, today, change.from) {
          after.lessons.has(lesson) == before.lessons.has(lesson)
        }
      }
    }
  }

  if settle(studio, student, today) returns before {
    if resettle(studio, student, change, today) returns after {
      if student.with_change(change) returns changed {
        prove every lesson: Lesson {
          if is_out_of_reach(lesson, today, change.from) {
            after.lessons.has(lesson) == before.lessons.has(lesson)
          }
        } by {
          spec cutoff = if lesson.date <= today {
            today
          } else {
            max(lesson.date, lesson.replaces else lesson.date)
          }

          if before.lessons.has(lesson) {
            lesson_is_in_both(studio, student, studio, changed, cutoff, lesson, before, after)
          }

          if after.lessons.has(lesson) {
            lesson_is_in_both(studio, changed, studio, student, cutoff, lesson, after, before)
          }
        }
      }
    }
  }
}

// A make-up that had lapsed when its day came never comes back, to be charged as if taught.
pub proof fn past_make_ups_stay_lapsed(
  studio: Studio,
  student: Student,
  today: Date,
  later_studio: Studio,
  later_student: Student,
  make_up: MakeUp,
) {
  require records_agree_until(studio, student, later_studio, later_student, today)
  require has_no_backdating(student, later_student, today), make_up.date <= today
  claim has_lapsed(later_studio, later_student, make_up) == has_lapsed(studio, student, make_up)

  full_timelines_agree(studio, student, later_studio, later_student, today)
  days_agree(
    studio,
    full_timeline(studio, student),
    later_studio,
    full_timeline(later_studio, later_student),
    today,
    make_up.date,
  )
  make_up_timelines_agree(studio, student, later_studio, later_student, today, make_up)
  days_agree(
    studio,
    make_up_timeline(studio, student, make_up.date),
    later_studio,
    make_up_timeline(later_studio, later_student, make_up.date),
    make_up.replaces,
    make_up.replaces,
  )
}

// Records that settle on one day settle on every later one, with the same lessons and fees. A
// change or a booking gives what `settle` gives once it's kept, so that goes for their quotes too.
pub proof fn quoted_fees_stand(studio: Studio, student: Student, today: Date, later_day: Date) {
  require today <= later_day
  claim if settle(studio, student, today) returns quoted {
    can_settle(studio, student, later_day)
      and if settle(studio, student, later_day) returns later {
        later.lessons == quoted.lessons and later.fees == quoted.fees
      }
  }
}

// Once a change is called off, whatever is agreed next has the effect that it would have had if the
// change had never been asked for. So it can't be cut short by it, or lose the older rate to it.
pub proof fn called_off_change_leaves_no_trace(
  studio: Studio,
  student: Student,
  change: Change,
  call_off: Change,
  later: [Change],
) {
  spec enrollment = enrollment_of(student)
  spec recorded = effective_changes(studio, enrollment, student.changes)

  require every one in recorded { one.from != change.from }
  require calls_off(studio, enrollment, starting_before(recorded, change.from), change, call_off)

  claim effective_changes(studio, enrollment, student.changes + [change, call_off] + later)
    == effective_changes(studio, enrollment, student.changes + later)

  call_off_restores(studio, enrollment, recorded, change, call_off)
  later_entries_build_alike(
    studio,
    enrollment,
    student.changes + [change, call_off],
    student.changes,
    later,
  )
}

// Records that differ only in their make-ups and cancellations give the same regular lessons, at
// the same prices, and the same older rate and last day.
pub proof fn make_ups_change_no_terms(
  studio: Studio,
  student: Student,
  today: Date,
  other_studio: Studio,
  other: Student,
) {
  require records_agree_until(studio, student, other_studio, other, today),
    other.changes == student.changes
  claim if settle(studio, student, today) returns before {
    if settle(other_studio, other, today) returns after {
      after.terms == before.terms and every lesson in before.lessons {
        if lesson.replaces is none or is_recorded(other, lesson) {
          is_listed_alike(lesson, after.lessons)
        }
      }
    }
  }

  spec year_end = studio.calendar.year.last
  if settle(studio, student, today) returns before {
    if settle(other_studio, other, today) returns after {
      final_terms_agree(
        studio,
        full_timeline(studio, student),
        other_studio,
        full_timeline(other_studio, other),
        before.terms,
        after.terms,
      )
      prove every lesson in before.lessons {
        if lesson.replaces is none or is_recorded(other, lesson) {
          is_listed_alike(lesson, after.lessons)
        }
      } by {
        lesson_is_in_both(studio, student, other_studio, other, year_end, lesson, before, after)
      }
    }
  }
}
