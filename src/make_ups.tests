import ./lessons { NoPrice }
import ./refusals { MakeUpFault }
import ./samples { date, made_up, make_up, making_up, sample_student, sample_studio, today }
import ./student { Change }
import ./studio { ChangeKind }
import ./tuition { Settlement, Tally, book_make_up, resettle, settle }

fn settled(student: Student, policy: [ChangeKind] = []) -> Settlement {
  settle(sample_studio(policy), student, today())
}

test "a make-up is taught or to come by its own date, and its lesson is still credited" {
  (day, taught) = each(
    ("2026-09-07", 16),
    ("2026-10-12", 16),
    ("2026-10-14", 16),
    ("2027-01-08", 16),
    ("2027-01-09", 15),
  )
  settlement = settled(making_up([make_up(day, "2026-10-13")]))
  expect (settlement.taught.lessons, settlement.to_come.lessons) == (taught, 36 - taught)
  expect settlement.credited == Tally { lessons: 1, amount: 40.25 } and settlement.fees == 1449
}

test "a make-up has its lesson's length, price and rate, whatever has changed since" {
  shorter = Change { from: date("2027-01-09"), minutes: 30 }
  student = making_up([make_up("2027-01-16", "2026-10-13")], [shorter])
  expect made_up(settled(student, [:shorter_lesson])) == [
    Lesson {
      date: date("2027-01-16"),
      minutes: 45,
      price: 40.25,
      is_at_older_rate: true,
      is_canceled: false,
      replaces: date("2026-10-13"),
    },
  ]
}

test "a day's regular lesson comes first, and then its make-ups by the date replaced" {
  student = making_up([make_up("2027-01-26", "2027-01-19"), make_up("2027-01-26", "2026-10-13")])
  on_the_day = settled(student).lessons.filter(lesson => lesson.date == date("2027-01-26"))
  expect on_the_day.map(lesson => lesson.replaces) == [none, date("2026-10-13"), date("2027-01-19")]
}

test "a make-up is canceled by its date in either list, and the lesson can be made up again" {
  var studio = sample_studio()
  var student =
    making_up([make_up("2027-06-03", "2026-10-13"), make_up("2026-10-17", "2026-10-13")])
  edit canceled = if each(true, false) { studio.calendar.canceled } else { student.canceled }
  canceled.push(date("2026-10-17"))

  settlement = settle(studio, student, today())
  expect made_up(settlement).map(lesson => lesson.is_canceled) == [true, false]
  expect settlement.credited == Tally { lessons: 2, amount: 80.50 } and settlement.fees == 1449
}

test "a make-up lapses if it's after the last day in force on its date" {
  leaves = Change { from: date("2027-01-09"), last_day: date("2027-01-30") }
  returns = Change { from: date("2027-03-06"), last_day: date("2027-06-04") }
  (day, has_lapsed) =
    each(("2027-01-30", false), ("2027-01-31", true), ("2027-03-05", true), ("2027-03-06", false))
  settlement = settled(making_up([make_up(day, "2026-10-13")], [leaves, returns]))
  expect (made_up(settlement).size, settlement.lapsed.size)
    == if has_lapsed { (0, 1) } else { (1, 0) }
}

test "a make-up lapses if no regular lesson is on the date that it replaces, even if canceled" {
  moves = Change { from: date("2027-02-01"), weekday: :thursday }
  var student = making_up([make_up("2027-02-13", "2027-02-09")], [moves])
  if each(true, false) { student.canceled.push(date("2027-02-13")) }

  settlement = settled(student)
  expect settlement.lapsed == student.make_ups
  expect made_up(settlement).is_empty() and settlement.credited.lessons == 0
}

test "a make-up for a canceled make-up lapses" {
  again = make_up("2026-10-24", "2026-10-17")
  expect settled(making_up([make_up("2026-10-17", "2026-10-13"), again])).lapsed == [again]
}

test "neither a make-up nor a last day that drops one ends the older rate" {
  leaves = Change { from: date("2027-01-09"), last_day: date("2027-06-01") }
  make_ups = [make_up("2027-01-16", "2026-10-13"), make_up("2027-06-03", "2026-10-20")]
  settlement = settled(making_up(make_ups, [leaves]), ChangeKind.all)
  expect settlement.terms.older_rate == :kept and settlement.lapsed == [make_ups[1]]
}

test "a family can't leave before a make-up that it's charged for" {
  leaves = Change { from: date("2027-01-09"), last_day: date("2027-01-05") }
  var student = making_up([make_up("2027-01-07", "2026-10-13")], [leaves])
  expect settled(student) fails :lesson_after_leaving(_, _)

  student.canceled.push(date("2027-01-07"))
  expect settled(student).fees == 603.75
}

test "a make-up with a wrong date is refused, even if it's canceled or has lapsed" {
  (day, fault) = each(
    ("2026-10-13", MakeUpFault.on_replaced_day),
    ("2027-06-05", MakeUpFault.outside_year),
    ("2026-12-21", MakeUpFault.on_closed_day),
    ("2027-01-03", MakeUpFault.on_closed_day),
  )

  var student = making_up([make_up(day, "2026-10-13")])
  if each(true, false) { student.canceled.push(date(day)) }
  if each(true, false) { student.last_day = date("2026-09-30") }
  expect settled(student) fails :bad_make_up(_, found) and found == fault
}

test "a make-up has to replace a date that's canceled, even if the student had no lesson then" {
  student = making_up([make_up("2026-10-24", each("2026-10-20", "2026-10-21"))])
  expect settled(Student { ..student, canceled: [] }) fails :bad_make_up(_, :nothing_canceled)
}

test "a lesson can't have two make-ups that are both charged" {
  second = make_up(each("2026-10-03", "2026-10-17", "2027-03-20"), "2026-10-13")
  student = making_up([make_up(each("2026-10-10", "2026-10-17"), "2026-10-13"), second])
  expect settled(student) fails :bad_make_up(_, :charged_twice)
}

test "a lesson can be made up again while its first make-up has lapsed" {
  make_ups = [make_up("2027-03-20", "2026-10-13"), make_up("2027-02-13", "2026-10-13")]
  leaves = Change { from: date("2027-01-09"), last_day: date("2027-03-18") }
  expect settled(making_up(make_ups, [leaves])).lapsed == [make_ups[0]]

  stays = Change { from: date("2027-02-01"), last_day: date("2027-06-04") }
  expect settled(making_up(make_ups, [leaves, stays])) fails :bad_make_up(_, :charged_twice)
}

test "a make-up can't be before the year" {
  student = making_up([make_up("2026-09-06", "2026-10-13")])
  expect settled(student) fails :bad_make_up(_, :outside_year)
}

test "a make-up lapses if it's before the first day, and can't be booked for then" {
  student = Student {
    ..making_up([make_up("2027-01-09", "2027-01-19")]),
    first_day: date("2027-01-10"),
  }

  expect settled(student).lapsed == student.make_ups

  too_soon = make_up("2027-01-09", "2027-01-19")
  expect book_make_up(sample_studio(), student, too_soon, today()) fails :bad_make_up(
    _, :would_lapse,
  )

  on_first_day = make_up("2027-01-10", "2027-01-19")
  expect book_make_up(sample_studio(), student, on_first_day, today()).make_ups.lessons == 1
}

test "an early make-up follows a change made before it, and ends no older rate sooner" {
  shorter = Change { from: date("2027-02-01"), minutes: 30, agreed_on: today() }
  student = making_up([make_up("2027-01-09", "2027-02-09")], [shorter])
  settlement = settled(student, ChangeKind.all)
  expect made_up(settlement).map(one => (one.minutes, one.price, one.is_at_older_rate))
    == [(30, 32, false)]
  expect settlement.terms == settled(sample_student([shorter]), ChangeKind.all).terms
  expect settlement.fees == settled(sample_student([shorter]), ChangeKind.all).fees
}

// Each of these alters the lesson on February 9, under a policy that names an earlier leaving date.
fn altering_changes() -> List<Change> {
  [
    Change { from: date("2027-01-09"), minutes: 30 },
    Change { from: date("2027-02-09"), minutes: 60 },
    Change { from: date("2027-01-09"), weekday: :thursday },
    Change { from: date("2027-01-09"), last_day: date("2027-02-08") },
    Change { from: date("2027-01-09"), last_day: date("2027-04-30") },
  ]
}

test "a change that alters a lesson leaves its early make-up as taught, even today's" {
  studio = sample_studio([:earlier_leaving])
  student = making_up([make_up(each("2027-01-07", "2027-01-08"), "2027-02-09")])
  change = each(altering_changes())
  taught = made_up(settled(student))
  expect taught.size == 1 and made_up(resettle(studio, student, change, today())) == taught

  // It makes no difference if the change is just written down, and has started since.
  day = date(each("2027-01-08", "2027-03-01"))
  expect made_up(settle(studio, student.with_change(change), day)) == taught
}

test "a canceled or lapsed early make-up isn't counted as taught, whatever alters its lesson" {
  student = making_up([make_up("2027-01-07", "2027-02-09")], [each(altering_changes())])
  untaught = each(
    Student { ..student, canceled: student.canceled + [date("2027-01-07")] },
    Student { ..student, first_day: today() },
  )

  expect settled(untaught, [:earlier_leaving]).taught
    == settled(Student { ..untaught, make_ups: [], canceled: [] }, [:earlier_leaving]).taught
}

test "a change that leaves a lesson alone leaves its taught make-up alone too" {
  taught = [make_up("2027-01-07", "2027-02-09")]
  away = Change { from: date("2027-01-09"), weekday: :thursday }
  changes = each(
    List.filled(1, Change { from: date("2027-02-10"), weekday: :thursday, minutes: 30 }),
    List.filled(1, Change { from: date("2027-01-09"), last_day: date("2027-02-09") }),
    [away, Change { from: date("2027-02-08"), weekday: :tuesday }],
  )

  expect made_up(settled(making_up(taught, changes), [:shorter_lesson]))
    == made_up(settled(making_up(taught)))
}

test "a lapsed early make-up comes back if the family stays, unless its day has passed" {
  leaves = Change { from: date("2027-01-04"), last_day: date("2027-01-31") }
  stays = Change { from: date("2027-01-11"), last_day: date("2027-06-04"), agreed_on: today() }

  to_come = making_up([make_up("2027-01-09", "2027-02-09")], [leaves])
  expect settled(to_come).lapsed.size == 1 and settled(to_come.with_change(stays)).fees == 1449

  past = making_up([make_up("2027-01-08", "2027-02-09")], [leaves])
  expect settled(past).lapsed.size == 1
  expect settled(past.with_change(stays)).lapsed == past.make_ups
}

test "a change that was agreed before a make-up's day applies to it, even once it's taught" {
  studio = sample_studio([:earlier_leaving])
  change = Change { ..each(altering_changes()), agreed_on: date("2027-01-06") }
  student = making_up([make_up("2027-01-07", "2027-02-09")])
  quoted = resettle(studio, student, change, date("2027-01-06"))
  later = settle(studio, student.with_change(change), date("2027-03-01"))
  expect later.lessons == quoted.lessons and later.lapsed == quoted.lapsed

  // One that's agreed on the make-up's own day comes after it.
  too_late = student.with_change(Change { ..change, agreed_on: date("2027-01-07") })
  expect made_up(settle(studio, too_late, date("2027-03-01"))) == made_up(settled(student))
}

test "a new change can't reprice a taught make-up by saying that it was agreed earlier" {
  student = making_up([make_up("2027-01-08", "2027-02-09")])
  change = Change { from: date("2027-01-09"), minutes: 30, agreed_on: date("2027-01-07") }
  expect resettle(sample_studio(), student, change, today()) fails :backdated_agreement(_)
}

test "undoing the change that a taught make-up was under leaves the make-up as it was" {
  from = date("2027-02-01")
  agreed_on: Date? = each(none, date("2027-01-06"))
  (recorded, undoes, replaces) = each(
    (Change { from, minutes: 30, agreed_on }, Change { from, minutes: 45 }, "2027-02-09"),
    (Change { from, weekday: :friday, agreed_on }, Change { from, last_day: from }, "2027-02-12"),
  )

  student = making_up([make_up("2027-01-07", replaces)], [recorded])
  before = settled(student)
  after = resettle(sample_studio(), student, undoes, today())
  expect made_up(after) == made_up(before) and after.lapsed == before.lapsed
}

test "a make-up goes by a change made before it, even one that restates a later-made change" {
  undated = Change { from: date("2027-02-01"), minutes: 30 }
  dated = Change { from: date("2027-02-08"), minutes: 30, agreed_on: today() }
  student = making_up([make_up("2027-01-16", "2027-02-09")], [undated, dated])
  expect made_up(settled(student)).map(one => one.minutes) == [30]
}

test "a make-up that outlived its lesson still stops a second from being charged" {
  moves = Change { from: date("2027-01-11"), weekday: :thursday }
  first = make_up("2027-01-07", "2027-02-09")
  expect settled(
    making_up([first, make_up("2027-01-09", "2027-02-09")], [moves])
  ) fails :bad_make_up(_, :charged_twice)

  late = make_up("2027-02-13", "2027-02-09")
  expect settled(making_up([first, late], [moves])).lapsed == [late]
}

test "a make-up needs a price for its own length, and for no other that was called off" {
  from = date("2027-02-01")
  asks = Change { from, minutes: 90, agreed_on: date("2027-01-06") }
  undoes = Change { from, minutes: 45, agreed_on: today() }
  early = [make_up("2027-01-07", "2027-02-09")]
  expect settled(making_up(early, [asks, undoes])) fails NoPrice { minutes: 90, .. }

  back = Change { ..undoes, from: date("2027-02-08"), agreed_on: asks.agreed_on }
  expect made_up(settled(making_up(early, [asks, back, undoes]))).map(one => one.minutes) == [45]
}
