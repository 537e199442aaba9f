import ./samples { date, sample_student, sample_studio }
import ./student { Payment }

fn today() -> Date { date("2027-01-08") }

fn summary(plan: Plan) -> Text {
  match plan {
    :installments(installments) => installments.map(it => "{it.due.month}: {it.amount}").join(", ")
    :closing_balance(amount) => "closing: {amount}"
  }
}

test "before the year begins, the fees are spread over every month" {
  student = Student { ..sample_student(), payments: [] }
  :installments(installments) =
    settle(sample_studio(), student, date("2026-08-31")).plan else panic("there are installments")
  expect installments.size == 10 and installments.all(installment => installment.amount == 144.90)
}

test "with no change, a family that has kept up pays the same as before" {
  settlement = settle(sample_studio(), sample_student(), today())
  expect settlement.taught == Tally { lessons: 16, amount: 644 }
  expect settlement.to_come == Tally { lessons: 20, amount: 805 }
  expect (settlement.fees, settlement.paid, settlement.ahead_by()) == (1449, 724.50, 80.50)
  expect summary(settlement.plan) == "2: 144.90, 3: 144.90, 4: 144.90, 5: 144.90, 6: 144.90"
}

test "today's lesson is taught, and today's due date is past" {
  settlement = settle(sample_studio(), sample_student(), date("2027-06-01"))
  expect (settlement.taught.lessons, settlement.to_come.lessons) == (36, 0)
  expect summary(settlement.plan) == "closing: 724.50"
}

test "canceled lessons are credited, whether past or to come" {
  student = Student { ..sample_student(), canceled: [date("2026-10-13"), date("2027-02-09")] }
  settlement = settle(sample_studio(), student, today())
  expect settlement.credited == Tally { lessons: 2, amount: 80.50 }
  expect summary(settlement.plan) == "2: 128.80, 3: 128.80, 4: 128.80, 5: 128.80, 6: 128.80"
}

test "a missed payment is spread over the months that remain" {
  expect summary(settle(sample_studio(), sample_student(), date("2027-02-02")).plan)
    == "3: 181.13, 4: 181.13, 5: 181.12, 6: 181.12"
}

test "a family that stays all year can pay after the last lesson" {
  var studio = sample_studio()
  studio.billing.last_month = date("2027-07-01").year_month()
  expect summary(settle(studio, sample_student(), date("2027-06-15")).plan) == "7: 724.50"
}

test "once a refund is paid out, the account is square" {
  var student = Student { ..sample_student(), last_day: date("2027-01-05") }
  expect summary(settle(sample_studio(), student, today()).plan) == "closing: -80.50"

  student.payments.push(Payment { date: today(), amount: -80.50 })
  expect summary(settle(sample_studio(), student, today()).plan) == "closing: 0.00"
}
