// Adds a student's make-ups to the regular lessons, once those have been priced.
import ./lessons { Lesson, is_canceled_on }
import ./student { MakeUp, Student }
import ./studio { Studio }
import ./terms { last_day_on }

pub data Schedule {
  lessons: List<Lesson>,  // By date. A day's regular lesson is first, then its make-ups in order.
  lapsed: List<MakeUp>,   // By date, and then by the date replaced.
}

// A make-up has the length, price and rate of the lesson that it replaces. It's none if it lapsed.
fn lesson_for(studio: Studio, student: Student, regular: [Lesson], make_up: MakeUp) -> Lesson? {
  MakeUp { date, replaces } = make_up
  if date > last_day_on(studio, student, date) { return none }

  replaced = try regular.get(regular.partition_point(lesson => lesson.date < replaces))
  if replaced.date != replaces { return none }

  Lesson { ..replaced, date, is_canceled: is_canceled_on(studio, student, date), replaces }
}

// The regular lessons have to be in date order.
pub fn with_make_ups(studio: Studio, student: Student, take regular: List<Lesson>) -> Schedule {
  var made_up = List<Lesson>(), lapsed = List<MakeUp>()
  for make_up in student.make_ups {
    match lesson_for(studio, student, regular, make_up) {
      some(lesson) => made_up.push(lesson)
      none => lapsed.push(make_up)
    }
  }

  var lessons = regular
  lessons.append(made_up)
  lessons.sort_by(lesson => (lesson.date, lesson.is_make_up(), lesson.regular_date()))
  lapsed.sort_by(make_up => (make_up.date, make_up.replaces))
  Schedule { lessons, lapsed }
}
