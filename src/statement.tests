import ./samples { date, sample_student, sample_studio }
import ./student { Change, Student }
import ./terms { Ending }

fn settled(student: Student) -> Settlement {
  tuition.settle(sample_studio([:weekday]), student, date("2027-01-08"))
}

test "a summary shows how the installments come about" {
  change = Change { from: date("2027-01-11"), weekday: :thursday, last_day: date("2027-03-31") }
  student = Student { ..sample_student([change]), canceled: [date("2026-10-13")] }
  expect summary(settled(student)) == """
    Settled as of 2027-01-08.
    45 minutes on Thursdays, until 2027-03-31.
    From 2027-01-11, a new weekday ends the family's older rate.
    Payments are 120.75 ahead of the lessons taught.

                             Lessons    Amount
    Scheduled                     27  1,155.50
    Canceled by the teacher        1    -40.25
    Fees for the year             26  1,115.25
      taught                      15    603.75
      still to come               11    511.50
    Paid                                724.50
    Balance                             390.75

    Installments
    2027-02-01  195.38
    2027-03-01  195.37

    """
}

test "the list of lessons shows each one's price and what became of it" {
  student = Student {
    ..sample_student([Change { from: date("2027-01-11"), weekday: :thursday }]),
    first_day: date("2026-12-14"),
    last_day: date("2027-01-14"),
    canceled: [date("2027-01-05")],
  }

  expect lesson_list(settled(student)) == """
    Lessons
    2026-12-15  Tuesday   45 min  40.25  older rate    taught
    2027-01-05  Tuesday   45 min  40.25  older rate    credited
    2027-01-14  Thursday  45 min  46.50  current rate  to come

    """
}

expect plan_text(:closing_balance(0.01)) == "Closing balance: the family owes 0.01.\n"
expect plan_text(:closing_balance(-1200)) == "Closing balance: the studio refunds 1,200.00.\n"
expect plan_text(:closing_balance(0)) == "Closing balance: nothing is owed.\n"

expect standing_line(-5) == "Payments are 5.00 behind the lessons taught.\n"
expect standing_line(0) == "Payments are level with the lessons taught.\n"

fn ending_line(kind: ChangeKind) -> Text {
  older_rate_line(:ended(Ending { from: date("2027-01-11"), kind }))
}

test ending_line {
  :longer_lesson   => "From 2027-01-11, a longer lesson ends the family's older rate.\n"
  :shorter_lesson  => "From 2027-01-11, a shorter lesson ends the family's older rate.\n"
  :earlier_leaving => "From 2027-01-11, an earlier leaving date ends the family's older rate.\n"
  :later_leaving   => "From 2027-01-11, a later leaving date ends the family's older rate.\n"
}

expect older_rate_line(:kept) == "The family keeps its older rate.\n"
expect older_rate_line(:never_had) == ""

test "today's lesson is listed as taught" {
  settlement = tuition.settle(sample_studio(), sample_student(), date("2027-01-12"))
  expect lesson_list(settlement)
    .contains("2027-01-12  Tuesday  45 min  40.25  older rate  taught\n")
}
