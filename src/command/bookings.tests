// Runs the command to book a make-up.
import server/scenarios
import ../main {
  cancel_for_all, edit_file, failure, make_up_entry, run_with, with_tool, write_mina,
}

test "a make-up can be booked before its lesson" with scenarios {
  with_tool(() => {
    write_mina(canceled: ["2027-02-09"])
    expect run_with("--make-up 2027-02-06 --replaces 2027-02-09").stdout == """
      Settled as of 2027-01-08.
      45 minutes on Tuesdays, until 2027-06-04.
      The family keeps its older rate.
      Payments are 120.75 ahead of the lessons taught.

                               Lessons    Amount
      Scheduled                     36  1,449.00
      Make-up lessons                1     40.25
      Canceled by the teacher        2    -80.50
      Fees for the year             35  1,408.75
        taught                      15    603.75
        still to come               20    805.00
      Paid                                724.50
      Balance                             684.25

      Installments
      2027-02-01  136.85
      2027-03-01  136.85
      2027-04-01  136.85
      2027-05-01  136.85
      2027-06-01  136.85

      To keep this make-up, add it to the student's "make_ups":
      \{"date":"2027-02-06","replaces":"2027-02-09"}

      """
  })
}

test "a lesson on the year's last day can be made up" with scenarios {
  with_tool(() => {
    cancel_for_all("2027-06-04")
    write_mina(changes: [`{"from": "2027-02-01", "minutes": 30}`])
    edit_file("student", "tuesday", "friday")
    expect run_with("--make-up 2027-05-29 --replaces 2027-06-04").stdout == """
      Settled as of 2027-01-08.
      30 minutes on Fridays, until 2027-06-04.
      From 2027-02-05, a shorter lesson ends the family's older rate.
      Payments are 120.75 ahead of the lessons taught.

                               Lessons    Amount
      Scheduled                     35  1,268.50
      Make-up lessons                1     32.00
      Canceled by the teacher        1    -32.00
      Fees for the year             35  1,268.50
        taught                      15    603.75
        still to come               20    664.75
      Paid                                724.50
      Balance                             544.00

      Installments
      2027-02-01  108.80
      2027-03-01  108.80
      2027-04-01  108.80
      2027-05-01  108.80
      2027-06-01  108.80

      To keep this make-up, add it to the student's "make_ups":
      \{"date":"2027-05-29","replaces":"2027-06-04"}

      """
  })
}

test "a lesson whose make-up was canceled can be booked again" with scenarios {
  with_tool(() => {
    edit_file("studio", "shorter_lesson", "weekday")
    write_mina(canceled: ["2026-10-17"], make_ups: [make_up_entry("2026-10-17", "2026-10-13")])
    expect run_with("--make-up 2027-06-03 --replaces 2026-10-13").stdout == """
      Settled as of 2027-01-08.
      45 minutes on Tuesdays, until 2027-06-04.
      The family keeps its older rate.
      Payments are 120.75 ahead of the lessons taught.

                               Lessons    Amount
      Scheduled                     36  1,449.00
      Make-up lessons                2     80.50
      Canceled by the teacher        2    -80.50
      Fees for the year             36  1,449.00
        taught                      15    603.75
        still to come               21    845.25
      Paid                                724.50
      Balance                             724.50

      Installments
      2027-02-01  144.90
      2027-03-01  144.90
      2027-04-01  144.90
      2027-05-01  144.90
      2027-06-01  144.90

      To keep this make-up, add it to the student's "make_ups":
      \{"date":"2027-06-03","replaces":"2026-10-13"}

      """
  })
}

test "an early make-up can be canceled and rebooked" with scenarios {
  with_tool(() => {
    write_mina(canceled: ["2027-02-09", "2027-01-07"], make_ups: [
      make_up_entry("2027-01-07", "2027-02-09"),
    ])
    expect run_with("--make-up 2027-01-23 --replaces 2027-02-09").stdout == """
      Settled as of 2027-01-08.
      45 minutes on Tuesdays, until 2027-06-04.
      The family keeps its older rate.
      Payments are 120.75 ahead of the lessons taught.

                               Lessons    Amount
      Scheduled                     36  1,449.00
      Make-up lessons                2     80.50
      Canceled by the teacher        3   -120.75
      Fees for the year             35  1,408.75
        taught                      15    603.75
        still to come               20    805.00
      Paid                                724.50
      Balance                             684.25

      Installments
      2027-02-01  136.85
      2027-03-01  136.85
      2027-04-01  136.85
      2027-05-01  136.85
      2027-06-01  136.85

      To keep this make-up, add it to the student's "make_ups":
      \{"date":"2027-01-23","replaces":"2027-02-09"}

      """
  })
}

test "a booking that's refused says why, and gives the date replaced" with scenarios {
  lapses = "would lapse, since it's outside the enrollment or replaces no lesson"
  (day, replaces, reason) = each(
    ("2027-01-16", "2026-10-13", "would be the second that's charged for that lesson"),
    ("2027-03-31", "2026-10-13", "is on a day when the studio is closed"),
    ("2027-06-05", "2027-01-19", "isn't within the studio's year"),
    ("2027-01-08", "2027-01-19", "has to be booked for a day after today"),
    ("2027-01-08", "2026-11-10", "has to be booked for a day after today"),
    ("2027-01-19", "2026-11-10", "can't be booked, since that day is canceled"),
    ("2027-05-01", "2026-11-10", lapses),
    ("2027-01-16", "2026-11-14", lapses),
  )

  with_tool(() => {
    write_mina(canceled: ["2026-11-10", "2026-11-14", "2027-01-19"], make_ups: [
      make_up_entry("2026-10-17", "2026-10-13"),
      make_up_entry("2026-11-14", "2026-11-10"),
    ])
    edit_file("student", `"changes"`, `"last_day": "2027-04-30", "changes"`)
    expect run_with("--make-up {day} --replaces {replaces}")
      == failure(1, "the make-up on {day} for {replaces} {reason}")
  })
}

test "a make-up can't be on its lesson's date, or be a second on the other side" with scenarios {
  with_tool(() => {
    write_mina(canceled: ["2027-02-09"], make_ups: [make_up_entry("2027-02-09", "2027-02-09")])
    expect run_with("")
      == failure(1, "the make-up on 2027-02-09 for 2027-02-09 is on the very date that it replaces")

    write_mina(canceled: ["2027-02-09"], make_ups: [make_up_entry("2027-02-13", "2027-02-09")])
    expect run_with("--make-up 2027-02-06 --replaces 2027-02-09") == failure(
      1,
      "the make-up on 2027-02-13 for 2027-02-09 would be the second that's charged for that lesson",
    )
  })
}
