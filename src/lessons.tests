import ./samples { date, sample_student, sample_studio }
import ./student { Change }

fn in_january(studio: Studio, student: Student) -> List<Lesson> {
  recount(studio, student).lessons.filter(lesson => lesson.date.month == 1)
}

fn january_days(changes: [Change]) -> List<Int> {
  in_january(sample_studio(), sample_student(changes)).map(lesson => Int(lesson.date.day))
}

fn january_prices(studio: Studio, changes: [Change]) -> Text {
  in_january(studio, sample_student(changes)).map(lesson => "{lesson.price}").join(" ")
}

expect recount(sample_studio(), sample_student()).lessons.size == 36
expect january_days([]) == [5, 12, 19, 26]

test "a new weekday starts on the change's date, even in the middle of a week" {
  expect january_days([Change { from: date("2027-01-11"), weekday: :thursday }]) == [5, 14, 21, 28]
  expect january_days([Change { from: date("2027-01-20"), weekday: :thursday }])
    == [5, 12, 19, 21, 28]
  expect january_days([Change { from: date("2027-01-12"), weekday: :monday }]) == [5, 18, 25]
}

test "the first and last days can both have lessons" {
  student = Student {
    ..sample_student(),
    first_day: date("2027-01-12"),
    last_day: date("2027-01-19"),
  }

  expect recount(sample_studio(), student).lessons.map(lesson => lesson.date)
    == [date("2027-01-12"), date("2027-01-19")]
}

test "a student who comes back has no lessons for the time away" {
  leaves = Change { from: date("2027-01-01"), last_day: date("2027-01-05") }
  returns = Change { from: date("2027-01-25"), last_day: date("2027-06-04") }
  expect january_days([leaves, returns]) == [5, 26]
}

test "a new length is priced by the rates that the policy leaves the family" {
  shorter = Change { from: date("2027-01-19"), minutes: 30 }
  expect january_prices(sample_studio(), [shorter]) == "40.25 40.25 28.00 28.00"
  expect january_prices(sample_studio([:shorter_lesson]), [shorter]) == "40.25 40.25 32.00 32.00"
}

test "a length with no price is refused" {
  from = date("2027-01-19")
  expect recount(sample_studio(), sample_student([Change { from, minutes: 90 }])) fails NoPrice {
    minutes: 90,
    is_at_older_rate: true,
    ..,
  }

  expect recount(
    sample_studio([:longer_lesson]),
    sample_student([Change { from, minutes: 90 }]),
  ) fails NoPrice { minutes: 90, is_at_older_rate: false, .. }
}

test "an empty older list prices nothing" {
  student = Student { ..sample_student(), older_rates: some([]) }
  expect recount(sample_studio(), student) fails NoPrice { minutes: 45, is_at_older_rate: true, .. }
}

test "a length that the older list lacks costs its nearest in proportion, up to the studio's price" {
  var studio = sample_studio()
  studio.rates.push(Rate { minutes: 90, price: 75 })
  changes = [
    Change { from: date("2027-01-11"), minutes: 45 },
    Change { from: date("2027-01-18"), minutes: 90 },
  ]
  student = Student {
    ..sample_student(changes),
    minutes: 30,
    older_rates: [Rate { minutes: 30, price: 28 }, Rate { minutes: 60, price: 52.30 }],
  }

  lessons = in_january(studio, student)
  expect lessons.map(lesson => "{lesson.price}").join(" ") == "28.00 39.23 75.00 75.00"
  expect lessons.all(lesson => lesson.is_at_older_rate)
}

test "a proportion that's too large for an amount costs the studio's price" {
  minutes = Int.max_value()
  studio = Studio { ..sample_studio(), rates: [Rate { minutes, price: 75 }] }
  expect older_price(studio, [Rate { minutes: 1, price: 1_000_000_000 }], minutes) == 75
}

type Length = Int where 1 <= it <= 12
type Cents = Int where 0 <= it <= 500

// Looks outward from the length for the nearest, and counts the cents up to its share.
fn model_older_cents(older: Map<Int, Int>, minutes: Int, current: Int) -> Int? {
  if older.get(minutes) is some(listed) { return listed }

  nearest = try List
    .filled_by(12, gap => gap)
    .flat_map(gap => List.filled(1, minutes + gap) + [minutes - gap])
    .first_where(length => older.has(length))
  var cents = 0
  while cents < current and (2 * cents + 1) * nearest <= 2 * older[nearest] * minutes { cents += 1 }
  cents
}

test "the older price of any length matches a plain model" (
  listed: List<(Length, Cents)>,
  minutes: Length,
  current: Cents,
) {
  older = Map.of(listed, ((length, cents)) => (Int(length), Int(cents)))
  rates = older.map((length, cents) => Rate { minutes: length, price: Money.units(cents) })
  studio = Studio { ..sample_studio(), rates: [Rate { minutes, price: Money.units(current) }] }
  expect older_price(studio, rates, minutes)?.units == model_older_cents(older, minutes, current)
}

test "a cancellation marks a lesson once, and only if the student had one that day" {
  var studio = sample_studio()
  studio.calendar.canceled = [date("2027-01-05"), date("2027-01-13"), date("2027-01-26")]
  student = Student { ..sample_student(), canceled: [date("2027-01-05"), date("2027-01-19")] }
  expect in_january(studio, student).map(lesson => lesson.is_canceled) == [true, false, true, true]
}
