import ./calendar { Weekday }
import ./policy { Ending }
import ./samples { date, days_after, sample_student, sample_studio, span, today }
import ./student { Payment }
import ./studio { ChangeKind }

fn summary(plan: Plan) -> Text {
  match plan {
    :installments(installments) => installments.map(it => "{it.due.month}: {it.amount}").join(", ")
    :closing_balance(amount) => "closing: {amount}"
  }
}

test "before the year begins, the fees are spread over every month" {
  student = Student { ..sample_student(), payments: [] }
  :installments(installments) =
    settle(sample_studio(), student, date("2026-08-31")).plan else panic("there are installments")
  expect installments.size == 10 and installments.all(installment => installment.amount == 144.90)
}

test "with no change, a family that has kept up pays the same as before" {
  settlement = settle(sample_studio(), sample_student(), today())
  expect settlement.taught == Tally { lessons: 16, amount: 644 }
  expect settlement.to_come == Tally { lessons: 20, amount: 805 }
  expect (settlement.fees, settlement.paid, settlement.ahead_by()) == (1449, 724.50, 80.50)
  expect summary(settlement.plan) == "2: 144.90, 3: 144.90, 4: 144.90, 5: 144.90, 6: 144.90"
}

test "today's lesson is taught, and today's due date is past" {
  settlement = settle(sample_studio(), sample_student(), date("2027-06-01"))
  expect (settlement.taught.lessons, settlement.to_come.lessons) == (36, 0)
  expect summary(settlement.plan) == "closing: 724.50"
}

test "canceled lessons are credited, whether past or to come" {
  student = Student { ..sample_student(), canceled: [date("2026-10-13"), date("2027-02-09")] }
  settlement = settle(sample_studio(), student, today())
  expect settlement.credited == Tally { lessons: 2, amount: 80.50 }
  expect summary(settlement.plan) == "2: 128.80, 3: 128.80, 4: 128.80, 5: 128.80, 6: 128.80"
}

test "a missed payment is spread over the months that remain" {
  expect summary(settle(sample_studio(), sample_student(), date("2027-02-02")).plan)
    == "3: 181.13, 4: 181.13, 5: 181.12, 6: 181.12"
}

test "a family that stays all year can pay after the last lesson" {
  var studio = sample_studio()
  studio.billing.last_month = date("2027-07-01").year_month()
  expect summary(settle(studio, sample_student(), date("2027-06-15")).plan) == "7: 724.50"
}

test "once a refund is paid out, the account is square" {
  var student = Student { ..sample_student(), last_day: date("2027-01-05") }
  expect summary(settle(sample_studio(), student, today()).plan) == "closing: -80.50"

  student.payments.push(Payment { date: today(), amount: -80.50 })
  expect summary(settle(sample_studio(), student, today()).plan) == "closing: 0.00"
}

fn monday() -> Date { date("2027-01-11") }

fn resettled(change: Change, policy: [ChangeKind] = []) -> Settlement {
  resettle(sample_studio(policy), sample_student(), change, today())
}

test "a new weekday keeps or ends the older rate, as the policy says" {
  change = Change { from: monday(), weekday: :thursday }
  expect resettled(change, [:shorter_lesson]).fees == 1449

  settlement = resettled(change, [:weekday])
  expect settlement.taught == Tally { lessons: 16, amount: 644 }
  expect settlement.to_come == Tally { lessons: 20, amount: 930 }
  expect summary(settlement.plan) == "2: 169.90, 3: 169.90, 4: 169.90, 5: 169.90, 6: 169.90"
}

test "a shorter lesson lowers the installments" {
  expect summary(resettled(Change { from: monday(), minutes: 30 }).plan)
    == "2: 95.90, 3: 95.90, 4: 95.90, 5: 95.90, 6: 95.90"
}

fn leaving_on(last_day: Str) -> Text {
  summary(resettled(Change { from: monday(), last_day: date(last_day) }).plan)
}

test "a family that leaves pays until its last day, or gets a closing balance" {
  expect leaving_on("2027-03-01") == "2: 100.63, 3: 100.62"
  expect leaving_on("2027-02-28") == "2: 201.25"
  expect leaving_on("2027-01-31") == "closing: 40.25"
  expect leaving_on("2027-01-19") == "closing: 0.00"
  expect leaving_on("2027-01-05") == "closing: -80.50"
}

test "a family can't leave before a lesson that it had" {
  expect leaving_on("2027-01-04") fails :lesson_after_leaving(_, _)
}

test "a new leaving date is refused if a recorded change would replace it" {
  student = sample_student([Change { from: date("2027-04-01"), last_day: date("2027-05-15") }])
  leaves = Change { from: monday(), last_day: date("2027-01-31") }
  expect resettle(sample_studio(), student, leaves, today()) fails :leaving_date_replaced(_)

  shorter = Change { from: monday(), minutes: 30 }
  expect resettle(sample_studio(), student, shorter, today()).terms.last_day == date("2027-05-15")
}

test "a new change can't start today or earlier" {
  from = date(each("2027-01-08", "2026-10-01"))
  expect resettled(Change { from, minutes: 30 }) fails :backdated_change(_)
}

test "a change has to start within the year" {
  change = Change { from: date(each("2026-09-06", "2027-06-05")), minutes: 30 }
  expect settle(sample_studio(), sample_student([change]), today()) fails :change_outside_year(_)
}

test "a closure needs only one day in the year" {
  var studio = sample_studio()
  studio.calendar.closed += [span("2026-08-01", "2026-09-07"), span("2027-06-04", "2027-08-31")]
  expect settle(studio, sample_student(), today()).fees == 1449

  studio.calendar.closed.push(span("2026-01-01", "2027-12-31"))
  expect settle(studio, sample_student(), today()).fees == 0

  studio.calendar.closed.push(
    each(span("2026-08-01", "2026-09-06"), span("2027-06-05", "2027-08-31"))
  )
  expect settle(studio, sample_student(), today()) fails :closure_outside_year(_)
}

test "a payment can't be dated after today" {
  expect settle(sample_studio(), sample_student(), date("2026-12-31")) fails :future_payment(_)
}

test "a student's own cancellation has to be on a weekday that the student has had" {
  student = Student { ..sample_student(), canceled: [date(each("2027-02-10", "2026-02-10"))] }
  expect settle(sample_studio(), student, today()) fails :stray_cancellation(_)
}

test "a new weekday trades one day's cancellations for another's" {
  var studio = sample_studio()
  studio.calendar.canceled = [date("2027-02-11"), date("2027-02-18")]
  student = Student { ..sample_student(), canceled: [date("2027-02-09")] }
  expect settle(studio, student, today()).credited.lessons == 1

  change = Change { from: monday(), weekday: :thursday }
  expect resettle(studio, student, change, today()).credited.lessons == 2
}

test "a lesson that's canceled on the student's new weekday is credited" {
  moved = sample_student([Change { from: monday(), weekday: :thursday }])
  student = Student { ..moved, canceled: [date("2027-02-11")] }
  settlement = settle(sample_studio(), student, today())
  expect settlement.credited == Tally { lessons: 1, amount: 40.25 }
  expect settlement.fees == 1408.75
}

test "a credit is at the lesson's own price, whether that's the older rate or the current one" {
  student = Student { ..sample_student(), canceled: [date("2026-10-13"), date("2027-02-09")] }
  expect settle(sample_studio(), Student { ..student, older_rates: none }, today()).credited
    == Tally { lessons: 2, amount: 93 }

  shorter = Change { from: monday(), minutes: 30 }
  expect resettle(sample_studio([:shorter_lesson]), student, shorter, today()).credited
    == Tally { lessons: 2, amount: 72.25 }
}

test "a student who enrolled until the end of the year, or later, stays all year" {
  last_day = date(each("2027-06-04", "2027-06-05", "9999-12-31"))
  expect settle(sample_studio(), Student { ..sample_student(), last_day }, today())
    == settle(sample_studio(), sample_student(), today())
}

test "a family can give a last day that only a canceled lesson follows" {
  student = Student { ..sample_student(), canceled: [date("2027-01-05")] }
  leaves = Change { from: monday(), last_day: date("2026-12-31") }
  settlement = resettle(sample_studio(), student, leaves, today())
  expect settlement.credited == Tally { lessons: 1, amount: 40.25 }
  expect summary(settlement.plan) == "closing: -120.75"
}

test "a change that's called off before it starts doesn't end the older rate" {
  from = date("2027-02-01")
  student = sample_student([Change { from, minutes: 30 }])
  studio = sample_studio([each(:shorter_lesson, :longer_lesson)])
  settlement = resettle(studio, student, Change { from, minutes: 45 }, today())
  expect settlement.terms.older_rate == :kept
  expect settlement == settle(studio, sample_student(), today())
}

test "a leaving date that's corrected before it applies is judged as if it had been given first" {
  student = sample_student([Change { from: monday(), last_day: date("2027-03-31") }])
  corrected = Change { from: monday(), last_day: date("2027-04-30") }
  policy = [each(ChangeKind.all)]
  expect resettle(sample_studio(policy), student, corrected, today())
    == resettled(corrected, policy)
}

type DaysOn = Int where 0 <= it <= 160

test "a new last day costs the older rate only if the family gets fewer or more lessons" (
  weekday: Weekday,
  old_last_day: DaysOn,
  new_last_day: DaysOn,
) {
  studio = sample_studio([:earlier_leaving, :later_leaving])
  student = Student { ..sample_student(), weekday, last_day: days_after(today(), old_last_day) }
  before = settle(studio, student, today())
  change = Change { from: days_after(today(), 1), last_day: days_after(today(), new_last_day) }
  after = resettle(studio, student, change, today())
  if after.lessons.size == before.lessons.size {
    expect after.terms.older_rate == :kept and after.lessons == before.lessons
  } else {
    kind: ChangeKind = if after.lessons.size < before.lessons.size {
      :earlier_leaving
    } else {
      :later_leaving
    }

    expect after.terms.older_rate == :ended(Ending { from: change.from, kind })
  }
}

test "an enrollment that has no day in the year is refused, and not refunded" {
  student = each(
    Student { ..sample_student(), first_day: date("2027-10-01") },
    Student { ..sample_student(), last_day: date("2026-03-31") },
    Student { ..sample_student(), first_day: date("2026-11-01"), last_day: date("2026-10-31") },
  )

  expect settle(sample_studio(), student, today()) fails :empty_enrollment(_, _)
}

test "a family can still withdraw before its first lesson, and get its money back" {
  student = Student { ..sample_student(), first_day: date("2027-02-01") }
  withdraws = Change { from: monday(), last_day: today() }
  expect summary(resettle(sample_studio(), student, withdraws, today()).plan) == "closing: -724.50"
}
