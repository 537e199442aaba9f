// Adds a student's make-ups to the regular lessons, once those have been priced.
import time { Date }
import ./agreement {
  account_for_make_ups, are_regular, charged_make_ups, charges_for, cover_lesson_days,
  follow_calendar, full_timeline, has_lapsed, has_price, has_sound_make_ups, is_as_agreed,
  is_canceled_day, is_charged, is_fairly_priced, is_lesson_day, is_lesson_for, is_on_agreed_terms,
  is_priced, make_up_sees_regular_lesson, make_up_timeline, matches_original,
  may_differ_from_its_lesson,
}
import ./lessons { Lesson, is_canceled_on, regular_lesson_on }
import ./student { MakeUp, Student }
import ./studio { Studio }
import ./terms { is_enrolled_on }
import ./timeline { Timeline }

pub data Schedule {
  lessons: List<Lesson>,  // By date. A day's regular lesson is first, then its make-ups in order.
  lapsed: List<MakeUp>,   // By date, and then by the date replaced.
}

// A change that was made after the make-up starts by the date of the lesson that it replaces.
fn has_change_in_between(student: Student, make_up: MakeUp) -> Bool {
  claim result == may_differ_from_its_lesson(student, make_up)

  MakeUp { date, replaces } = make_up
  student.changes.any(change => not change.is_made_by(date) and change.from <= replaces)
}

// The lesson that a make-up replaces, if the changes made before the make-up give one.
fn replaced_lesson(
  studio: Studio,
  student: Student,
  regular: [Lesson],
  make_up: MakeUp,
) -> Lesson? {
  spec agreed = make_up_timeline(studio, student, make_up.date)
  spec is_given = is_lesson_day(studio, agreed, make_up.replaces)

  proved require are_regular(studio, student, regular)
  claim succeeds == (not is_given or has_price(studio, agreed, make_up.replaces))
  claim if succeeds { (result is not none) == is_given }
  claim if succeeds and result is some(lesson) {
    lesson.date == make_up.replaces
      and lesson.replaces is none
      and is_fairly_priced(studio, agreed.enrollment, lesson)
      and is_on_agreed_terms(studio, agreed, lesson)
      and (may_differ_from_its_lesson(student, make_up) or regular.has(lesson))
  }

  // Working a lesson out afresh takes a walk through the year, so it's only done if it may differ.
  MakeUp { date, replaces } = make_up
  if has_change_in_between(student, make_up) {
    return regular_lesson_on(studio, student.as_of(date), replaces)
  }

  proof make_up_sees_regular_lesson(studio, student, make_up)
  found = try regular.get(regular.partition_point(lesson => lesson.date < replaces))
  if found.date == replaces { found } else { none }
}

// A make-up has the length, price and rate of the lesson that it replaces. It's none if it lapsed.
fn lesson_for(
  studio: Studio,
  student: Student,
  timeline: Timeline,
  regular: [Lesson],
  make_up: MakeUp,
) -> Lesson? {
  proved require identical(timeline, full_timeline(studio, student))
  proved require are_regular(studio, student, regular)
  claim succeeds == is_priced(studio, student, make_up)
  claim if succeeds { (result is none) == has_lapsed(studio, student, make_up) }
  claim if succeeds and result is some(lesson) {
    is_lesson_for(lesson, make_up)
      and lesson.is_canceled == is_canceled_day(studio, student, make_up.date)
      and is_as_agreed(studio, student, lesson)
      and matches_original(student, regular, lesson)
  }

  MakeUp { date, replaces } = make_up
  if not is_enrolled_on(studio, timeline, date) { return none }

  replaced = try replaced_lesson(studio, student, regular, make_up)
  Lesson { ..replaced, date, is_canceled: is_canceled_on(studio, student, date), replaces }
}

// The timeline and the regular lessons are those that `recount` gives for this student.
pub fn with_make_ups(
  studio: Studio,
  student: Student,
  timeline: Timeline,
  take regular: List<Lesson>,
) -> Schedule {
  proved require identical(timeline, full_timeline(studio, student))
  proved require are_regular(studio, student, regular) and has_sound_make_ups(studio, student)
  claim succeeds == every make_up in student.make_ups { is_priced(studio, student, make_up) }
  claim if succeeds { follow_calendar(studio, student, result.lessons) }
  claim if succeeds { cover_lesson_days(studio, timeline, result.lessons) }

  claim if succeeds {
    every lesson in result.lessons {
      is_as_agreed(studio, student, lesson) and matches_original(student, result.lessons, lesson)
    }
  }

  claim if succeeds {
    account_for_make_ups(studio, student, result.lessons, result.lapsed)
  }

  claim if succeeds {
    every day: Date {
      charges_for(result.lessons, day) == charged_make_ups(studio, student, day)
    }
  }

  var made_up = List<Lesson>(), lapsed = List<MakeUp>()
  for at, make_up in student.make_ups {
    invariant every one in student.make_ups[..at] { is_priced(studio, student, one) }
    invariant every lesson in made_up {
      is_as_agreed(studio, student, lesson)
        and matches_original(student, regular, lesson)
        and lesson.is_canceled == is_canceled_day(studio, student, lesson.date)
        and any one in student.make_ups { is_lesson_for(lesson, one) }
    }

    invariant every one: MakeUp {
      recorded = student.make_ups[..at].count(other => other == one)
      as_lesson = made_up.count(lesson => is_lesson_for(lesson, one))
      as_lapsed = lapsed.count(other => other == one)
      if has_lapsed(studio, student, one) {
        as_lesson == 0 and as_lapsed == recorded
      } else {
        as_lesson == recorded and as_lapsed == 0
      }
    }

    invariant every day: Date {
      charges_for(made_up, day) == student.make_ups[..at].count(
        one => one.replaces == day and is_charged(studio, student, one)
      )
    }

    match lesson_for(studio, student, timeline, regular, make_up) {
      some(lesson) => made_up.push(lesson)
      none => lapsed.push(make_up)
    }
  }

  var lessons = regular
  lessons.append(made_up)
  lessons.sort_by(lesson => (lesson.date, lesson.is_make_up(), lesson.regular_date()))
  lapsed.sort_by(make_up => (make_up.date, make_up.replaces))
  Schedule { lessons, lapsed }
}
