import ./samples { date, sample_student, sample_studio }
import ./student { Change }

fn in_january(studio: Studio, student: Student) -> List<Lesson> {
  recount(studio, student).lessons.filter(lesson => lesson.date.month == 1)
}

fn january_days(changes: [Change]) -> List<Int> {
  in_january(sample_studio(), sample_student(changes)).map(lesson => Int(lesson.date.day))
}

fn january_prices(studio: Studio, changes: [Change]) -> Text {
  in_january(studio, sample_student(changes)).map(lesson => "{lesson.price}").join(" ")
}

expect recount(sample_studio(), sample_student()).lessons.size == 36
expect january_days([]) == [5, 12, 19, 26]

test "a new weekday starts on the change's date, even in the middle of a week" {
  expect january_days([Change { from: date("2027-01-11"), weekday: :thursday }]) == [5, 14, 21, 28]
  expect january_days([Change { from: date("2027-01-20"), weekday: :thursday }])
    == [5, 12, 19, 21, 28]
  expect january_days([Change { from: date("2027-01-12"), weekday: :monday }]) == [5, 18, 25]
}

test "the first and last days can both have lessons" {
  student = Student {
    ..sample_student(),
    first_day: date("2027-01-12"),
    last_day: date("2027-01-19"),
  }

  expect recount(sample_studio(), student).lessons.map(lesson => lesson.date)
    == [date("2027-01-12"), date("2027-01-19")]
}

test "a student who comes back has no lessons for the time away" {
  leaves = Change { from: date("2027-01-01"), last_day: date("2027-01-05") }
  returns = Change { from: date("2027-01-25"), last_day: date("2027-06-04") }
  expect january_days([leaves, returns]) == [5, 26]
}

test "a new length is priced by the rates that the policy leaves the family" {
  shorter = Change { from: date("2027-01-19"), minutes: 30 }
  expect january_prices(sample_studio(), [shorter]) == "40.25 40.25 28.00 28.00"
  expect january_prices(sample_studio([:shorter_lesson]), [shorter]) == "40.25 40.25 32.00 32.00"
}

test "a length with no price is refused" {
  from = date("2027-01-19")
  expect recount(sample_studio(), sample_student([Change { from, minutes: 60 }])) fails NoPrice {
    minutes: 60,
    is_at_older_rate: true,
    ..,
  }

  expect recount(
    sample_studio([:longer_lesson]),
    sample_student([Change { from, minutes: 90 }]),
  ) fails NoPrice { minutes: 90, is_at_older_rate: false, .. }
}

test "a cancellation marks a lesson once, and only if the student had one that day" {
  var studio = sample_studio()
  studio.calendar.canceled = [date("2027-01-05"), date("2027-01-13"), date("2027-01-26")]
  student = Student { ..sample_student(), canceled: [date("2027-01-05"), date("2027-01-19")] }
  expect in_january(studio, student).map(lesson => lesson.is_canceled) == [true, false, true, true]
}
