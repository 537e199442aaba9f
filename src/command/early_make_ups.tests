// Runs the command on changes that come before or after an early make-up.
import server/scenarios { run_command, write_file }
import ../main { edit_file, lines_with, make_up_entry, run_with, with_tool, write_mina }

test "a taught make-up keeps its price under a change, unless the change came first"
    with scenarios {
  as_taught = "2027-01-07 Thursday 45 min 40.25 older rate taught make-up for 2027-02-09"
  with_tool(() => {
    taught = make_up_entry("2027-01-07", "2027-02-09")
    write_mina(canceled: ["2027-02-09"], make_ups: [taught])
    expect lines_with("--today 2027-01-08 --minutes 30 --lessons").has(as_taught)
    expect lines_with("--today 2027-01-08 --minutes 30 --from 2027-02-10 --lessons").has(as_taught)

    undated = `{"from": "2027-02-01", "minutes": 30}`
    write_mina(changes: [undated], canceled: ["2027-02-09"], make_ups: [taught])
    expect lines_with("--today 2027-01-08 --lessons").has(as_taught)

    edit_file("student", `"from"`, `"agreed_on": "2027-01-06", "from"`)
    expect lines_with("--today 2027-01-08 --lessons")
      .has("2027-01-07 Thursday 30 min 32.00 current rate taught make-up for 2027-02-09")
  })
}

test "a change with no agreed_on counts as made just before it starts" with scenarios {
  (today, status) = each(("2027-01-15", "to come"), ("2027-01-16", "taught"))
  with_tool(() => {
    write_mina(
      changes: [`{"from": "2027-02-01", "minutes": 30}`],
      canceled: ["2027-02-09"],
      make_ups: [make_up_entry("2027-01-16", "2027-02-09")],
    )
    lines = lines_with("--today {today} --lessons")
    expect lines.has("2027-01-16 Saturday 45 min 40.25 older rate {status} make-up for 2027-02-09")
    expect lines.has("2027-02-09 Tuesday 30 min 32.00 current rate credited")
    expect lines.has("Fees for the year 35 1,276.75") and lines.has("2027-06-01 110.45")
  })
}

test "a change after an early make-up and its lesson leaves both alone" with scenarios {
  with_tool(() => {
    write_mina(canceled: ["2026-12-15"], make_ups: [make_up_entry("2026-12-05", "2026-12-15")])
    expect run_with("--from 2027-01-11 --weekday thursday --minutes 30").stdout == """
      Settled as of 2027-01-08.
      30 minutes on Thursdays, until 2027-06-04.
      From 2027-01-14, a shorter lesson ends the family's older rate.
      Payments are 120.75 ahead of the lessons taught.

                               Lessons    Amount
      Scheduled                     36  1,284.00
      Make-up lessons                1     40.25
      Canceled by the teacher        2    -80.50
      Fees for the year             35  1,243.75
        taught                      15    603.75
        still to come               20    640.00
      Paid                                724.50
      Balance                             519.25

      Installments
      2027-02-01  103.85
      2027-03-01  103.85
      2027-04-01  103.85
      2027-05-01  103.85
      2027-06-01  103.85

      To keep this change, add it to the end of the student's "changes":
      \{"from":"2027-01-11","weekday":"thursday","minutes":30,"agreed_on":"2027-01-08"}

      """
  })
}

test "a family can leave after an early make-up, and owes for it" with scenarios {
  with_tool(() => {
    write_mina(canceled: ["2027-02-09"], make_ups: [make_up_entry("2027-01-16", "2027-02-09")])
    lines = lines_with("--today 2027-01-20 --from 2027-01-21 --last-day 2027-01-31")
    expect lines.has("Make-up lessons 1 40.25") and lines.has("Fees for the year 19 764.75")
    expect lines.has("Closing balance: the family owes 40.25.")
  })
}

test "a family can call off its notice after an early make-up, and keep its rate" with scenarios {
  with_tool(() => {
    edit_file("studio", "shorter_lesson", "earlier_leaving")
    write_mina(
      changes: [`{"from": "2027-02-01", "last_day": "2027-04-30", "agreed_on": "2027-01-08"}`],
      canceled: ["2027-02-09"],
      make_ups: [make_up_entry("2027-01-16", "2027-02-09")],
    )
    lines = lines_with("--today 2027-01-20 --from 2027-02-01 --last-day 2027-06-04")
    expect lines.has("The family keeps its older rate.")
    expect lines.has("Make-up lessons 1 46.50") and lines.has("Canceled by the teacher 2 -80.50")
    expect lines.has("Fees for the year 35 1,415.00") and lines.has("2027-06-01 138.10")
  })
}

test "a family can stay after all, and a past make-up that lapsed stays lapsed" with scenarios {
  with_tool(() => {
    write_mina(
      changes: [`{"from": "2027-01-09", "last_day": "2027-01-31", "agreed_on": "2027-01-08"}`],
      canceled: ["2027-02-09"],
      make_ups: [make_up_entry("2027-01-16", "2027-02-09")],
    )
    lines = lines_with("--today 2027-01-20 --from 2027-01-21 --last-day 2027-06-04")
    expect lines.has("The make-up on 2027-01-16 for 2027-02-09 has lapsed.")
    expect lines.has("Fees for the year 34 1,368.50") and lines.has("2027-06-01 128.80")
  })
}

test "a family that has only an early make-up owes for it" with scenarios {
  with_tool(() => {
    write_file(
      "student",
      """
        \{
          "weekday": "tuesday", "minutes": 45, "first_day": "2027-01-11",
          "canceled": ["2027-01-19"],
          "make_ups": [\{"date": "2027-01-11", "replaces": "2027-01-19"}]
        }
        """,
    )
    expect run_command(
      "studio student --today 2027-01-11 --from 2027-01-12 --last-day 2027-01-11 --lessons"
    ).stdout == """
      Settled as of 2027-01-11.
      No lessons this year.
      Payments are 46.50 behind the lessons taught.

                               Lessons  Amount
      Scheduled                      0    0.00
      Make-up lessons                1   46.50
      Canceled by the teacher        0    0.00
      Fees for the year              1   46.50
        taught                       1   46.50
        still to come                0    0.00
      Paid                                0.00
      Balance                            46.50

      Closing balance: the family owes 46.50.

      Lessons
      2027-01-11  Monday  45 min  46.50  current rate  taught  make-up for 2027-01-19

      To keep this change, add it to the end of the student's "changes":
      \{"from":"2027-01-12","last_day":"2027-01-11","agreed_on":"2027-01-11"}

      """
  })
}
