// Runs the command with a new weekday, length or last day, and with changes that were called off.
import server/scenarios { run_command, write_file }
import ../main { failure, lines_with, run_with, with_tool, write_mina }

test "each option by itself changes the lessons from the date given" with scenarios {
  (option, next_line) = each(
    ("--weekday friday", "2027-02-05 Friday 45 min 40.25 older rate to come"),
    ("--minutes 30", "2027-02-02 Tuesday 30 min 32.00 current rate to come"),
    ("--last-day 2027-02-01", ""),
  )

  with_tool(() => {
    lines = lines_with("--today 2027-01-08 {option} --from 2027-02-01 --lessons")
    at = lines.find("2027-01-26 Tuesday 45 min 40.25 older rate to come") else panic("it's kept")
    expect lines[at + 1] == next_line
  })
}

test "before the year begins, a change starts on its first day" with scenarios {
  with_tool(() => {
    write_file("student", `{"weekday": "monday", "minutes": 30}`)
    expect run_command("studio student --today 2026-08-01 --minutes 60").stdout
      .ends_with(`{"from":"2026-09-07","minutes":60,"agreed_on":"2026-08-01"}` + "\n")
  })
}

test "a change that's refused says why" with scenarios {
  with_tool(() => {
    expect run_with("--minutes 30 --from 2027-01-08")
      == failure(1, "a new change has to start after today, and not on 2027-01-08")
    expect run_with("--minutes 30 --from 2028-01-08")
      == failure(1, "the change from 2028-01-08 doesn't start within the studio's year")
    expect run_with("--minutes 90")
      == failure(1, "the family's older rates have no price for the 90-minute lesson on 2027-01-12")
    expect run_with("--last-day 2026-12-31") == failure(
      1,
      "the last day can't be 2026-12-31, since the lesson on 2027-01-05 is before the change starts",
    )
    expect run_command("studio student --today 9999-12-31 --minutes 30")
      == failure(1, "no change can start after 9999-12-31")
    expect run_with(each("--from 2027-02-01", "--minutes 0", "--weekday someday")).exit_code == 2
  })
}

test "a length that's called off or restated doesn't cut a later one short" with scenarios {
  changes: List<Text> = each(
    [`{"from": "2027-03-01", "minutes": 30}`, `{"from": "2027-03-01", "minutes": 45}`],
    [`{"from": "2027-03-01", "minutes": 45}`],
  )

  with_tool(() => {
    write_mina(changes)
    lines = lines_with("--today 2027-01-08 --from 2027-01-09 --minutes 60")
    expect lines[1] == "60 minutes on Tuesdays, until 2027-06-04."
    expect lines[2] == "The family keeps its older rate."
    expect lines.has("Fees for the year 35 1,677.15") and lines.has("2027-06-01 190.53")
  })
}

test "a notice that was called off doesn't stop the family from leaving earlier" with scenarios {
  with_tool(() => {
    write_mina(changes: [
      `{"from": "2027-04-01", "last_day": "2027-04-30"}`,
      `{"from": "2027-04-01", "last_day": "2027-06-04"}`,
    ])
    lines = lines_with("--today 2027-01-08 --from 2027-01-09 --last-day 2027-01-31")
    expect lines.has("45 minutes on Tuesdays, until 2027-01-31.")
    expect lines.has("Fees for the year 18 724.50")
    expect lines.has("Closing balance: nothing is owed.")
  })
}

test "a last day that was called off or overridden doesn't block a make-up" with scenarios {
  (last_day, fees) = each(("2027-06-04", "36 1,449.00"), ("2027-05-31", "35 1,408.75"))
  with_tool(() => {
    write_mina(changes: [
      `{"from": "2027-02-01", "last_day": "2027-01-26"}`,
      `{"from": "2027-02-01", "last_day": ` + "\"{last_day}\"}",
    ])
    lines = lines_with("--today 2027-01-08 --make-up 2027-01-30 --replaces 2026-10-13")
    expect lines.has("Make-up lessons 1 40.25") and lines.has("Fees for the year {fees}")
  })
}
