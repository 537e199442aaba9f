import ./lessons { recount }
import ./samples { date, sample_student, sample_studio }
import ./student { Student }

// Returns the terms on this day, by cutting the year short there.
fn terms_by(day: Str, student: Student) -> Terms {
  var studio = sample_studio()
  studio.calendar.year.last = date(day)
  recount(studio, student).terms
}

test "a change applies from its own date" {
  student = sample_student([Change { from: date("2027-01-12"), minutes: 30 }])
  expect terms_by("2027-01-11", student).minutes == 45
  expect terms_by("2027-01-12", student).minutes == 30
}

test "changes apply by date, and as listed within a date" {
  student = sample_student([
    Change { from: date("2027-03-01"), weekday: :monday },
    Change { from: date("2027-03-01"), weekday: :friday },
    Change { from: date("2027-02-01"), weekday: :sunday, minutes: 30 },
  ])
  terms = terms_by("2027-03-01", student)
  expect (terms.weekday, terms.minutes) == (:friday, 30)
}
