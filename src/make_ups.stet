// Adds a student's make-ups to the regular lessons, once those have been priced.
import time { Date }
import ./agreement { charged_make_ups, has_lapsed, has_sound_make_ups, is_canceled_day, is_charged }
import ./lessons {
  Lesson, cover_lesson_days, follow_calendar, is_canceled_on, is_fairly_priced, is_on_agreed_terms,
}
import ./student { MakeUp, Student }
import ./studio { Studio }
import ./terms { is_enrolled_on }

pub data Schedule {
  lessons: List<Lesson>,  // By date. A day's regular lesson is first, then its make-ups in order.
  lapsed: List<MakeUp>,   // By date, and then by the date replaced.
}

// These are the student's regular lessons, and no others.
spec fn are_regular(studio: Studio, student: Student, lessons: [Lesson]) -> Bool {
  follow_calendar(studio, student, lessons)
    and cover_lesson_days(studio, student, lessons)
    and every lesson in lessons {
      lesson.replaces is none
        and is_fairly_priced(studio, student, lesson)
        and is_on_agreed_terms(studio, student, lesson)
    }
}

pub spec fn is_lesson_for(lesson: Lesson, make_up: MakeUp) -> Bool {
  lesson.date == make_up.date and lesson.replaces == make_up.replaces
}

// The lesson makes up one of these regular lessons, and has its length, price and rate.
pub spec fn has_original_in(lessons: [Lesson], lesson: Lesson) -> Bool {
  any original in lessons {
    original.replaces is none
      and lesson.replaces == original.date
      and lesson.minutes == original.minutes
      and lesson.price == original.price
      and lesson.is_at_older_rate == original.is_at_older_rate
  }
}

// Each make-up on record is among the lapsed ones if it has lapsed, and otherwise among the
// lessons, as often as it's recorded. Neither list has any other.
pub spec fn account_for_make_ups(
  studio: Studio,
  student: Student,
  lessons: [Lesson],
  lapsed: [MakeUp],
) -> Bool {
  every make_up: MakeUp {
    recorded = student.make_ups.count(one => one == make_up)
    as_lesson = lessons.count(lesson => is_lesson_for(lesson, make_up))
    as_lapsed = lapsed.count(one => one == make_up)
    if has_lapsed(studio, student, make_up) {
      as_lesson == 0 and as_lapsed == recorded
    } else {
      as_lesson == recorded and as_lapsed == 0
    }
  }
}

// How many of these lessons make up this day's, and are charged.
pub spec fn charges_for(lessons: [Lesson], day: Date) -> Int {
  lessons.count(lesson => lesson.replaces == day and not lesson.is_canceled)
}

// A make-up has the length, price and rate of the lesson that it replaces. It's none if it lapsed.
fn lesson_for(studio: Studio, student: Student, regular: [Lesson], make_up: MakeUp) -> Lesson? {
  proved require are_regular(studio, student, regular)
  claim (result is none) == has_lapsed(studio, student, make_up)
  claim if result is some(lesson) {
    is_lesson_for(lesson, make_up)
      and lesson.is_canceled == is_canceled_day(studio, student, make_up.date)
      and has_original_in(regular, lesson)
  }

  MakeUp { date, replaces } = make_up
  if not is_enrolled_on(studio, student, date) { return none }

  replaced = try regular.get(regular.partition_point(lesson => lesson.date < replaces))
  if replaced.date != replaces { return none }

  Lesson { ..replaced, date, is_canceled: is_canceled_on(studio, student, date), replaces }
}

pub fn with_make_ups(studio: Studio, student: Student, take regular: List<Lesson>) -> Schedule {
  proved require are_regular(studio, student, regular) and has_sound_make_ups(studio, student)
  claim follow_calendar(studio, student, result.lessons)
  claim cover_lesson_days(studio, student, result.lessons)
  claim every lesson in result.lessons {
    is_fairly_priced(studio, student, lesson)
      and is_on_agreed_terms(studio, student, lesson)
      and (lesson.replaces is none or has_original_in(result.lessons, lesson))
  }

  claim account_for_make_ups(studio, student, result.lessons, result.lapsed)
  claim every day: Date {
    charges_for(result.lessons, day) == charged_make_ups(studio, student, day)
  }

  var made_up = List<Lesson>(), lapsed = List<MakeUp>()
  for at, make_up in student.make_ups {
    invariant every lesson in made_up {
      has_original_in(regular, lesson)
        and lesson.is_canceled == is_canceled_day(studio, student, lesson.date)
        and any one in student.make_ups { is_lesson_for(lesson, one) }
    }

    invariant every one: MakeUp {
      recorded = student.make_ups[..at].count(other => other == one)
      as_lesson = made_up.count(lesson => is_lesson_for(lesson, one))
      as_lapsed = lapsed.count(other => other == one)
      if has_lapsed(studio, student, one) {
        as_lesson == 0 and as_lapsed == recorded
      } else {
        as_lesson == recorded and as_lapsed == 0
      }
    }

    invariant every day: Date {
      charges_for(made_up, day) == student.make_ups[..at].count(
        one => one.replaces == day and is_charged(studio, student, one)
      )
    }

    match lesson_for(studio, student, regular, make_up) {
      some(lesson) => made_up.push(lesson)
      none => lapsed.push(make_up)
    }
  }

  var lessons = regular
  lessons.append(made_up)
  lessons.sort_by(lesson => (lesson.date, lesson.is_make_up(), lesson.regular_date()))
  lapsed.sort_by(make_up => (make_up.date, make_up.replaces))
  Schedule { lessons, lapsed }
}
