// Runs the command with a new weekday, length or last day, and with changes that were called off.
import server/scenarios { run_command, write_file }
import ../main { edit_file, failure, lines_with, run_with, with_tool, write_mina }

test "each option by itself changes the lessons from the date given" with scenarios {
  (option, next_line) = each(
    ("--weekday friday", "2027-02-05 Friday 45 min 40.25 older rate to come"),
    ("--minutes 30", "2027-02-02 Tuesday 30 min 32.00 current rate to come"),
    ("--last-day 2027-02-01", ""),
  )

  with_tool(() => {
    lines = lines_with("--today 2027-01-08 {option} --from 2027-02-01 --lessons")
    at = lines.find("2027-01-26 Tuesday 45 min 40.25 older rate to come") else panic("it's kept")
    expect lines[at + 1] == next_line
  })
}

test "before the year begins, a change starts on its first day" with scenarios {
  with_tool(() => {
    write_file("student", `{"weekday": "monday", "minutes": 30}`)
    expect run_command("studio student --today 2026-08-01 --minutes 60").stdout
      .ends_with(`{"from":"2026-09-07","minutes":60,"agreed_on":"2026-08-01"}` + "\n")
  })
}

test "a change that's refused says why" with scenarios {
  with_tool(() => {
    expect run_with("--minutes 30 --from 2027-01-08")
      == failure(1, "a new change has to start after today, and not on 2027-01-08")
    expect run_with("--minutes 30 --from 2028-01-08")
      == failure(1, "the change from 2028-01-08 doesn't start within the studio's year")
    expect run_with("--minutes 90")
      == failure(1, "the family's older rates have no price for the 90-minute lesson on 2027-01-12")
    expect run_with("--last-day 2026-12-31") == failure(
      1,
      "the last day can't be 2026-12-31, since the lesson on 2027-01-05 is before the change starts",
    )
    expect run_command("studio student --today 9999-12-31 --minutes 30")
      == failure(1, "no change can start after 9999-12-31")
    expect run_with(each("--from 2027-02-01", "--minutes 0", "--weekday someday")).exit_code == 2
  })
}

test "a length that's called off or restated doesn't cut a later one short" with scenarios {
  changes: List<Text> = each(
    [`{"from": "2027-03-01", "minutes": 30}`, `{"from": "2027-03-01", "minutes": 45}`],
    [`{"from": "2027-03-01", "minutes": 45}`],
  )

  with_tool(() => {
    write_mina(changes)
    lines = lines_with("--today 2027-01-08 --from 2027-01-09 --minutes 60")
    expect lines[1] == "60 minutes on Tuesdays, until 2027-06-04."
    expect lines[2] == "The family keeps its older rate."
    expect lines.has("Fees for the year 35 1,677.15") and lines.has("2027-06-01 190.53")
  })
}

test "a notice that was called off doesn't stop the family from leaving earlier" with scenarios {
  with_tool(() => {
    write_mina(changes: [
      `{"from": "2027-04-01", "last_day": "2027-04-30"}`,
      `{"from": "2027-04-01", "last_day": "2027-06-04"}`,
    ])
    lines = lines_with("--today 2027-01-08 --from 2027-01-09 --last-day 2027-01-31")
    expect lines.has("45 minutes on Tuesdays, until 2027-01-31.")
    expect lines.has("Fees for the year 18 724.50")
    expect lines.has("Closing balance: nothing is owed.")
  })
}

test "a last day that was called off or overridden doesn't block a make-up" with scenarios {
  (last_day, fees) = each(("2027-06-04", "36 1,449.00"), ("2027-05-31", "35 1,408.75"))
  with_tool(() => {
    write_mina(changes: [
      `{"from": "2027-02-01", "last_day": "2027-01-26"}`,
      `{"from": "2027-02-01", "last_day": ` + "\"{last_day}\"}",
    ])
    lines = lines_with("--today 2027-01-08 --make-up 2027-01-30 --replaces 2026-10-13")
    expect lines.has("Make-up lessons 1 40.25") and lines.has("Fees for the year {fees}")
  })
}

test "a family pays while it's away, and a weekday that it has left earns no credit"
    with scenarios {
  with_tool(() => {
    edit_file("studio", `"2027-06", "due_day": 1`, `"2027-05", "due_day": 31`)
    write_mina(
      changes: [
        `{"from": "2027-01-09", "last_day": "2027-01-31"}`,
        `{"from": "2027-03-01", "weekday": "thursday", "last_day": "2027-06-04"}`,
      ],
      canceled: ["2027-03-09"],
    )
    expect run_with("").stdout == """
      Settled as of 2027-01-08.
      45 minutes on Thursdays, until 2027-06-04.
      The family keeps its older rate.
      Payments are 120.75 ahead of the lessons taught.

                               Lessons    Amount
      Scheduled                     32  1,288.00
      Canceled by the teacher        1    -40.25
      Fees for the year             31  1,247.75
        taught                      15    603.75
        still to come               16    644.00
      Paid                                724.50
      Balance                             523.25

      Installments
      2027-01-31  104.65
      2027-02-28  104.65
      2027-03-31  104.65
      2027-04-30  104.65
      2027-05-31  104.65

      """
  })
}

test "a family that leaves is refunded what it's ahead, less any refund it has had" with scenarios {
  with_tool(() => {
    edit_file("student", `"payments": [`, `"payments": [{"date": "2027-01-07", "amount": -50}, `)
    expect run_with("--from 2027-01-09 --last-day 2027-01-12").stdout == """
      Settled as of 2027-01-08.
      45 minutes on Tuesdays, until 2027-01-12.
      The family keeps its older rate.
      Payments are 70.75 ahead of the lessons taught.

                               Lessons  Amount
      Scheduled                     17  684.25
      Canceled by the teacher        1  -40.25
      Fees for the year             16  644.00
        taught                      15  603.75
        still to come                1   40.25
      Paid                              674.50
      Balance                           -30.50

      Closing balance: the studio refunds 30.50.

      To keep this change, add it to the end of the student's "changes":
      \{"from":"2027-01-09","last_day":"2027-01-12","agreed_on":"2027-01-08"}

      """
  })
}

test "a new last day is refused if a notice on record would replace it" with scenarios {
  with_tool(() => {
    write_mina(changes: [`{"from": "2027-04-01", "last_day": "2027-04-30"}`])
    expect run_with("--from 2027-01-09 --last-day 2027-01-31")
      == failure(1, "the change from 2027-04-01 would replace this last day with its own")
  })
}

test "an entry that restates the length sets only its weekday" with scenarios {
  with_tool(() => {
    write_mina(changes: [`{"from": "2027-03-01", "weekday": "thursday", "minutes": 45}`])
    expect run_with("--from 2027-01-09 --minutes 60").stdout == """
      Settled as of 2027-01-08.
      60 minutes on Thursdays, until 2027-06-04.
      The family keeps its older rate.
      Payments are 120.75 ahead of the lessons taught.

                               Lessons    Amount
      Scheduled                     36  1,717.40
      Canceled by the teacher        1    -40.25
      Fees for the year             35  1,677.15
        taught                      15    603.75
        still to come               20  1,073.40
      Paid                                724.50
      Balance                             952.65

      Installments
      2027-02-01  190.53
      2027-03-01  190.53
      2027-04-01  190.53
      2027-05-01  190.53
      2027-06-01  190.53

      To keep this change, add it to the end of the student's "changes":
      \{"from":"2027-01-09","minutes":60,"agreed_on":"2027-01-08"}

      """
  })
}

test "calling a change off doesn't re-read the entries listed since" with scenarios {
  with_tool(() => {
    write_mina(changes: [
      `{"from": "2027-02-01", "minutes": 30}`,
      `{"from": "2027-03-01", "minutes": 45}`,
      `{"from": "2027-02-01", "minutes": 45}`,
    ])
    expect run_with("--from 2027-01-09 --minutes 60").stdout == """
      Settled as of 2027-01-08.
      45 minutes on Tuesdays, until 2027-06-04.
      From 2027-03-02, a shorter lesson ends the family's older rate.
      Payments are 120.75 ahead of the lessons taught.

                               Lessons    Amount
      Scheduled                     36  1,624.19
      Canceled by the teacher        1    -40.25
      Fees for the year             35  1,583.94
        taught                      15    603.75
        still to come               20    980.19
      Paid                                724.50
      Balance                             859.44

      Installments
      2027-02-01  171.89
      2027-03-01  171.89
      2027-04-01  171.89
      2027-05-01  171.89
      2027-06-01  171.88

      To keep this change, add it to the end of the student's "changes":
      \{"from":"2027-01-09","minutes":60,"agreed_on":"2027-01-08"}

      """
  })
}
