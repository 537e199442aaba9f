// These tests run the real main on a simulated machine, with the files in example/.
import server/scenarios { CommandResult, read_file, run_command, write_file }
import ./samples { date, days_after }

const studio_json: [u8] = embed "../example/studio.json"
const student_json: [u8] = embed "../example/mina.json"

fn with_tool(scene: fn()) {
  files: [(Str, [u8]); 2] = [("studio", studio_json), ("student", student_json)]
  scenarios.run(main, autostart: false, files: files, scene)
}

fn run_with(options: Str) -> CommandResult {
  run_command("studio student --today 2027-01-08 {options}")
}

// Returns the lines of a statement, with one space between their words.
fn lines_with(options: Str) -> List<Text> {
  run_command("studio student {options}").stdout.lines().map(line => line.words().list().join(" "))
}

fn failure(exit_code: u8, message: Str) -> CommandResult {
  CommandResult { exit_code, stderr: "tuition: {message}\n" }
}

// The file has to hold the original text, so that a new example can't quietly empty a test.
fn edit_file(name: Str, original: Str, replacement: Str) {
  contents = read_file(name) else panic("with_tool wrote it")
  expect contents.contains(original)
  write_file(name, contents.replace(original, replacement))
}

fn cancel_for_all(day: Str) {
  edit_file("studio", `"canceled": [`, "\"canceled\": [\"{day}\", ")
}

// Writes Mina's file afresh, with these lists in it. The changes and the make-ups are JSON entries.
fn write_mina(changes: [Text] = [], canceled: [Text] = [], make_ups: [Text] = []) {
  lists = """
    "changes": [{changes.join(", ")}],
    "canceled": [{canceled.map(day => "\"{day}\"").join(", ")}],
    "make_ups": [{make_ups.join(", ")}]
    """
  write_file("student", student_json)
  edit_file("student", `"changes": []`, lists)
}

fn make_up_entry(day: Str, replaces: Str) -> Text {
  "\{\"date\": \"{day}\", \"replaces\": \"{replaces}\"}"
}

test "with no change, it settles the year as it stands" with scenarios {
  with_tool(() => {
    expect run_with("").stdout.ends_with("2027-05-01  136.85\n2027-06-01  136.85\n")
    expect run_with("--lessons").stdout
      .contains("2026-10-13  Tuesday  45 min  40.25  older rate  credited\n")
  })
}

test "a file that's missing or wrong exits with 2, and says where" with scenarios {
  (file, original, edited, message) = each(
    (
      "student",
      "payments",
      "payment",
      "line 8: payment isn't allowed here. Did you mean payments?",
    ),
    (
      "student",
      "144.90",
      "144.905",
      `"payments[0].amount": must have at most 2 digits after the point`,
    ),
    ("studio", ": 30", ": 45", `"rates": a lesson length is listed twice`),
  )

  with_tool(() => {
    expect run_command("studio nobody") == failure(2, `"nobody": no such file or folder`)

    edit_file(file, original, edited)
    expect run_with("") == failure(2, "{file}: {message}")
  })
}

test "records that the library refuses exit with 1" with scenarios {
  with_tool(() => {
    expect run_command("studio student --today 2027-01-03")
      == failure(1, "the payment on 2027-01-04 is dated after today")

    write_file("student", `{"weekday": "monday", "minutes": 30, "canceled": ["2027-01-05"]}`)
    expect run_with("") == failure(1, "the student had no lesson to cancel on 2027-01-05")

    write_file("student", `{"weekday": "monday", "minutes": 30, "last_day": "2026-03-31"}`)
    expect run_with("")
      == failure(1, "the enrollment from 2026-09-07 to 2026-03-31 has no day in the studio's year")

    write_file("student", `{"weekday": "monday", "minutes": 20}`)
    expect run_with("")
      == failure(1, "the studio's rates have no price for the 20-minute lesson on 2026-09-07")

    write_mina(changes: [`{"from": "2027-04-01", "last_day": "2027-05-15"}`])
    expect run_with("--last-day 2027-01-31")
      == failure(1, "the change from 2027-04-01 would replace this last day with its own")
  })
}

test "a closure or a studio's cancellation in the wrong year is refused" with scenarios {
  with_tool(() => {
    edit_file("studio", "2027-03-29", "2026-03-29")
    edit_file("studio", "2027-04-02", "2026-04-02")
    expect run_with("") == failure(1, "the closure from 2026-03-29 has no day in the studio's year")

    write_file("studio", studio_json)
    edit_file("studio", "2026-10-13", "2027-10-13")
    expect run_with("--minutes 30")
      == failure(1, "the studio's cancellation on 2027-10-13 isn't within its year")
  })
}

test "a change that's kept in the student's file gives the same statement" with scenarios {
  with_tool(() => {
    output = run_with("--weekday thursday --minutes 30 --last-day 2027-03-31").stdout
    (printed, _) = output.cut_text("\nTo keep this change")
    expect printed.ends_with("Installments\n2027-02-01  115.63\n2027-03-01  115.62\n")

    change = output.lines().last() else panic("there's output")
    expect change
      == `{"from":"2027-01-09","weekday":"thursday","minutes":30,"last_day":"2027-03-31","agreed_on":"2027-01-08"}`

    write_mina(changes: [change])
    expect run_with("") == CommandResult { stdout: printed }
  })
}

const shorter_from_saturday = `{"from": "2027-01-09", "minutes": 30}`

test "a length that's put back before any lesson has it doesn't end the older rate" with scenarios {
  with_tool(() => {
    write_mina(changes: [shorter_from_saturday])
    lines = lines_with("--today 2027-01-10 --from 2027-01-11 --minutes 45")
    expect lines[2] == "The family keeps its older rate."
    expect lines.has("Fees for the year 35 1,408.75")
  })
}

test "the older rate ends on the date of a shorter lesson, even a canceled one" with scenarios {
  with_tool(() => {
    cancel_for_all("2027-01-12")
    write_mina(changes: [shorter_from_saturday])
    lines = lines_with("--today 2027-01-12 --from 2027-01-13 --minutes 45")
    expect lines[2] == "From 2027-01-12, a shorter lesson ends the family's older rate."
    expect lines.has("Canceled by the teacher 2 -72.25")
      and lines.has("Fees for the year 34 1,487.25")
  })
}

test "a last day ends the older rate only if it drops a lesson" with scenarios {
  with_tool(() => {
    edit_file("studio", "shorter_lesson", "earlier_leaving")
    kept = lines_with("--today 2027-01-08 --last-day 2027-06-01")
    expect kept[2] == "The family keeps its older rate."
    expect kept.has("Fees for the year 35 1,408.75") and kept.has("2027-06-01 136.85")

    ended = lines_with("--today 2027-01-08 --last-day 2027-05-31")
    expect ended[2] == "From 2027-01-09, an earlier leaving date ends the family's older rate."
    expect ended.has("Fees for the year 34 1,487.25") and ended.has("2027-05-01 190.68")
  })
}

test "a family can keep its older rate for a length that only the studio lists" with scenarios {
  with_tool(() => {
    lines = lines_with("--today 2027-01-08 --minutes 60 --lessons")
    expect lines[2] == "The family keeps its older rate."
    expect lines.has("2027-01-12 Tuesday 60 min 53.67 older rate to come")
    expect lines.has("Fees for the year 35 1,677.15") and lines.has("2027-06-01 190.53")
  })
}

test "before the year begins, a change starts on its first day" with scenarios {
  with_tool(() => {
    write_file("student", `{"weekday": "monday", "minutes": 30}`)
    expect run_command("studio student --today 2026-08-01 --minutes 60").stdout
      .ends_with(`{"from":"2026-09-07","minutes":60,"agreed_on":"2026-08-01"}` + "\n")
  })
}

test "a change that's refused says why" with scenarios {
  with_tool(() => {
    expect run_with("--minutes 30 --from 2027-01-08")
      == failure(1, "a new change has to start after today, and not on 2027-01-08")
    expect run_with("--minutes 30 --from 2028-01-08")
      == failure(1, "the change from 2028-01-08 doesn't start within the studio's year")
    expect run_with("--minutes 90")
      == failure(1, "the family's older rates have no price for the 90-minute lesson on 2027-01-12")
    expect run_with("--last-day 2026-12-31") == failure(
      1,
      "the last day can't be 2026-12-31, since the lesson on 2027-01-05 is before the change starts",
    )
    expect run_command("studio student --today 9999-12-31 --minutes 30")
      == failure(1, "no change can start after 9999-12-31")
    expect run_with(each("--from 2027-02-01", "--minutes 0", "--weekday someday")).exit_code == 2
  })
}

test "a record that has no sensible meaning isn't read" with scenarios {
  (file, original, edited) = each(
    ("student", `"changes": []`, `"changes": [{"from": "2027-02-01"}]`),
    ("student", "144.90", "1000000000.01"),
    ("student", "144.90", "-1000000000.01"),
    ("student", "28.00", "-0.01"),
    ("studio", "32.00", "1000000000.01"),
    ("studio", "2026-11-27", "2026-11-25"),
    ("studio", `"2027-06"`, `"2026-08"`),
  )

  with_tool(() => {
    edit_file(file, original, edited)
    outcome = run_with("")
    expect outcome.exit_code == 2 and outcome.stdout == ""
    expect outcome.stderr.starts_with("tuition: {file}: ")
  })
}

test "each option by itself changes the lessons from the date given" with scenarios {
  (option, next_line) = each(
    ("--weekday friday", "2027-02-05 Friday 45 min 40.25 older rate to come"),
    ("--minutes 30", "2027-02-02 Tuesday 30 min 32.00 current rate to come"),
    ("--last-day 2027-02-01", ""),
  )

  with_tool(() => {
    lines = lines_with("--today 2027-01-08 {option} --from 2027-02-01 --lessons")
    at = lines.find("2027-01-26 Tuesday 45 min 40.25 older rate to come") else panic("it's kept")
    expect lines[at + 1] == next_line
  })
}

test "a recorded make-up that's refused says why" with scenarios {
  with_tool(() => {
    write_mina(make_ups: [make_up_entry("2026-10-24", "2026-10-20")])
    expect run_with("")
      == failure(1, "the make-up on 2026-10-24 for 2026-10-20 replaces a date that isn't canceled")

    write_mina(make_ups: [make_up_entry("2027-01-07", "2026-10-13")])
    expect run_with("--from 2027-01-09 --last-day 2027-01-05") == failure(
      1,
      "the last day can't be 2027-01-05, since the lesson on 2027-01-07 is before the change starts",
    )
  })
}

test "make-ups have a row in the totals, and a last column in the list of lessons" with scenarios {
  with_tool(() => {
    write_mina(canceled: ["2026-11-10", "2027-01-19"], make_ups: [
      make_up_entry("2027-01-26", "2027-01-19"),
      make_up_entry("2027-01-26", "2026-10-13"),
      make_up_entry("2027-01-08", "2026-11-10"),
    ])
    expect run_with("--minutes 30 --last-day 2027-02-09 --from 2027-01-09 --lessons").stdout == """
      Settled as of 2027-01-08.
      30 minutes on Tuesdays, until 2027-02-09.
      From 2027-01-12, a shorter lesson ends the family's older rate.
      Payments are 120.75 ahead of the lessons taught.

                               Lessons   Amount
      Scheduled                     21   804.00
      Make-up lessons                3   112.50
      Canceled by the teacher        3  -112.50
      Fees for the year             21   804.00
        taught                      15   603.75
        still to come                6   200.25
      Paid                               724.50
      Balance                             79.50

      Installments
      2027-02-01  79.50

      Lessons
      2026-09-08  Tuesday  45 min  40.25  older rate    taught
      2026-09-15  Tuesday  45 min  40.25  older rate    taught
      2026-09-22  Tuesday  45 min  40.25  older rate    taught
      2026-09-29  Tuesday  45 min  40.25  older rate    taught
      2026-10-06  Tuesday  45 min  40.25  older rate    taught
      2026-10-13  Tuesday  45 min  40.25  older rate    credited
      2026-10-20  Tuesday  45 min  40.25  older rate    taught
      2026-10-27  Tuesday  45 min  40.25  older rate    taught
      2026-11-03  Tuesday  45 min  40.25  older rate    taught
      2026-11-10  Tuesday  45 min  40.25  older rate    credited
      2026-11-17  Tuesday  45 min  40.25  older rate    taught
      2026-11-24  Tuesday  45 min  40.25  older rate    taught
      2026-12-01  Tuesday  45 min  40.25  older rate    taught
      2026-12-08  Tuesday  45 min  40.25  older rate    taught
      2026-12-15  Tuesday  45 min  40.25  older rate    taught
      2027-01-05  Tuesday  45 min  40.25  older rate    taught
      2027-01-08  Friday   45 min  40.25  older rate    taught    make-up for 2026-11-10
      2027-01-12  Tuesday  30 min  32.00  current rate  to come
      2027-01-19  Tuesday  30 min  32.00  current rate  credited
      2027-01-26  Tuesday  30 min  32.00  current rate  to come
      2027-01-26  Tuesday  45 min  40.25  older rate    to come   make-up for 2026-10-13
      2027-01-26  Tuesday  30 min  32.00  current rate  to come   make-up for 2027-01-19
      2027-02-02  Tuesday  30 min  32.00  current rate  to come
      2027-02-09  Tuesday  30 min  32.00  current rate  to come

      To keep this change, add it to the end of the student's "changes":
      \{"from":"2027-01-09","minutes":30,"last_day":"2027-02-09","agreed_on":"2027-01-08"}

      """
  })
}

test "the heading names each make-up that has lapsed, and the totals leave it out" with scenarios {
  with_tool(() => {
    write_mina(canceled: ["2027-02-09"], make_ups: [
      make_up_entry("2027-03-20", "2026-10-13"),
      make_up_entry("2027-02-13", "2027-02-09"),
    ])
    expect run_with("--from 2027-02-01 --weekday thursday --last-day 2027-03-18").stdout == """
      Settled as of 2027-01-08.
      45 minutes on Thursdays, until 2027-03-18.
      The family keeps its older rate.
      Payments are 120.75 ahead of the lessons taught.
      The make-up on 2027-02-13 for 2027-02-09 has lapsed.
      The make-up on 2027-03-20 for 2026-10-13 has lapsed.

                               Lessons    Amount
      Scheduled                     26  1,046.50
      Canceled by the teacher        1    -40.25
      Fees for the year             25  1,006.25
        taught                      15    603.75
        still to come               10    402.50
      Paid                                724.50
      Balance                             281.75

      Installments
      2027-02-01  140.88
      2027-03-01  140.87

      To keep this change, add it to the end of the student's "changes":
      \{"from":"2027-02-01","weekday":"thursday","last_day":"2027-03-18","agreed_on":"2027-01-08"}

      """
  })
}

test "a booking that's kept in the student's file gives the same statement" with scenarios {
  with_tool(() => {
    output = run_with("--make-up 2027-01-16 --replaces 2026-10-13").stdout
    expect output == """
      Settled as of 2027-01-08.
      45 minutes on Tuesdays, until 2027-06-04.
      The family keeps its older rate.
      Payments are 120.75 ahead of the lessons taught.

                               Lessons    Amount
      Scheduled                     36  1,449.00
      Make-up lessons                1     40.25
      Canceled by the teacher        1    -40.25
      Fees for the year             36  1,449.00
        taught                      15    603.75
        still to come               21    845.25
      Paid                                724.50
      Balance                             724.50

      Installments
      2027-02-01  144.90
      2027-03-01  144.90
      2027-04-01  144.90
      2027-05-01  144.90
      2027-06-01  144.90

      To keep this make-up, add it to the student's "make_ups":
      \{"date":"2027-01-16","replaces":"2026-10-13"}

      """

    (printed, _) = output.cut_text("\nTo keep this make-up")
    entry = output.lines().last() else panic("there's output")
    write_mina(make_ups: [entry])
    expect run_with("") == CommandResult { stdout: printed }
  })
}

test "a lesson whose make-up was canceled can be booked again" with scenarios {
  with_tool(() => {
    edit_file("studio", "shorter_lesson", "weekday")
    write_mina(canceled: ["2026-10-17"], make_ups: [make_up_entry("2026-10-17", "2026-10-13")])
    expect run_with("--make-up 2027-06-03 --replaces 2026-10-13").stdout == """
      Settled as of 2027-01-08.
      45 minutes on Tuesdays, until 2027-06-04.
      The family keeps its older rate.
      Payments are 120.75 ahead of the lessons taught.

                               Lessons    Amount
      Scheduled                     36  1,449.00
      Make-up lessons                2     80.50
      Canceled by the teacher        2    -80.50
      Fees for the year             36  1,449.00
        taught                      15    603.75
        still to come               21    845.25
      Paid                                724.50
      Balance                             724.50

      Installments
      2027-02-01  144.90
      2027-03-01  144.90
      2027-04-01  144.90
      2027-05-01  144.90
      2027-06-01  144.90

      To keep this make-up, add it to the student's "make_ups":
      \{"date":"2027-06-03","replaces":"2026-10-13"}

      """
  })
}

test "a booking that's refused says why, and gives the date replaced" with scenarios {
  lapses = "would lapse, since it's outside the enrollment or replaces no lesson"
  (day, replaces, reason) = each(
    ("2027-01-16", "2026-10-13", "would be the second that's charged for that lesson"),
    ("2027-03-31", "2026-10-13", "is on a day when the studio is closed"),
    ("2027-06-05", "2027-01-19", "isn't within the studio's year"),
    ("2027-01-08", "2027-01-19", "has to be booked for a day after today"),
    ("2027-01-08", "2026-11-10", "has to be booked for a day after today"),
    ("2027-01-19", "2026-11-10", "can't be booked, since that day is canceled"),
    ("2027-05-01", "2026-11-10", lapses),
    ("2027-01-16", "2026-11-14", lapses),
  )

  with_tool(() => {
    write_mina(canceled: ["2026-11-10", "2026-11-14", "2027-01-19"], make_ups: [
      make_up_entry("2026-10-17", "2026-10-13"),
      make_up_entry("2026-11-14", "2026-11-10"),
    ])
    edit_file("student", `"changes"`, `"last_day": "2027-04-30", "changes"`)
    expect run_with("--make-up {day} --replaces {replaces}")
      == failure(1, "the make-up on {day} for {replaces} {reason}")
  })
}

test "a booking needs both of its options, and none of a change's" with scenarios {
  booking = "--make-up 2027-01-16 --replaces 2026-10-13"
  options = each(
    "--make-up 2027-01-16",
    "--replaces 2026-10-13",
    "--replaces 2026-10-13 --minutes 30",
    "{booking} --weekday thursday",
    "{booking} --minutes 30",
    "{booking} --last-day 2027-03-31",
    "{booking} --from 2027-02-01",
  )

  with_tool(() => {
    outcome = run_with(options)
    expect outcome.exit_code == 2 and outcome.stdout == ""
  })
}

test "a taught make-up keeps its price under a change, unless the change came first"
    with scenarios {
  as_taught = "2027-01-07 Thursday 45 min 40.25 older rate taught make-up for 2027-02-09"
  with_tool(() => {
    taught = make_up_entry("2027-01-07", "2027-02-09")
    write_mina(canceled: ["2027-02-09"], make_ups: [taught])
    expect lines_with("--today 2027-01-08 --minutes 30 --lessons").has(as_taught)
    expect lines_with("--today 2027-01-08 --minutes 30 --from 2027-02-10 --lessons").has(as_taught)

    undated = `{"from": "2027-02-01", "minutes": 30}`
    write_mina(changes: [undated], canceled: ["2027-02-09"], make_ups: [taught])
    expect lines_with("--today 2027-01-08 --lessons").has(as_taught)

    edit_file("student", `"from"`, `"agreed_on": "2027-01-06", "from"`)
    expect lines_with("--today 2027-01-08 --lessons")
      .has("2027-01-07 Thursday 30 min 32.00 current rate taught make-up for 2027-02-09")
  })
}

test "a make-up can be booked before its lesson" with scenarios {
  with_tool(() => {
    write_mina(canceled: ["2027-02-09"])
    expect run_with("--make-up 2027-02-06 --replaces 2027-02-09").stdout == """
      Settled as of 2027-01-08.
      45 minutes on Tuesdays, until 2027-06-04.
      The family keeps its older rate.
      Payments are 120.75 ahead of the lessons taught.

                               Lessons    Amount
      Scheduled                     36  1,449.00
      Make-up lessons                1     40.25
      Canceled by the teacher        2    -80.50
      Fees for the year             35  1,408.75
        taught                      15    603.75
        still to come               20    805.00
      Paid                                724.50
      Balance                             684.25

      Installments
      2027-02-01  136.85
      2027-03-01  136.85
      2027-04-01  136.85
      2027-05-01  136.85
      2027-06-01  136.85

      To keep this make-up, add it to the student's "make_ups":
      \{"date":"2027-02-06","replaces":"2027-02-09"}

      """
  })
}

test "an early make-up is listed and taught by its own date" with scenarios {
  with_tool(() => {
    cancel_for_all("2027-01-19")
    write_file(
      "student",
      """
        \{
          "weekday": "tuesday", "minutes": 30, "first_day": "2026-12-01", "last_day": "2027-02-02",
          "payments": [
            \{"date": "2026-12-01", "amount": 85.34}, \{"date": "2027-01-04", "amount": 85.33}
          ],
          "make_ups": [\{"date": "2027-01-05", "replaces": "2027-01-19"}]
        }
        """,
    )
    expect run_with("--lessons").stdout == """
      Settled as of 2027-01-08.
      30 minutes on Tuesdays, until 2027-02-02.
      Payments are 10.67 ahead of the lessons taught.

                               Lessons  Amount
      Scheduled                      8  256.00
      Make-up lessons                1   32.00
      Canceled by the teacher        1  -32.00
      Fees for the year              8  256.00
        taught                       5  160.00
        still to come                3   96.00
      Paid                              170.67
      Balance                            85.33

      Installments
      2027-02-01  85.33

      Lessons
      2026-12-01  Tuesday  30 min  32.00  current rate  taught
      2026-12-08  Tuesday  30 min  32.00  current rate  taught
      2026-12-15  Tuesday  30 min  32.00  current rate  taught
      2027-01-05  Tuesday  30 min  32.00  current rate  taught
      2027-01-05  Tuesday  30 min  32.00  current rate  taught    make-up for 2027-01-19
      2027-01-12  Tuesday  30 min  32.00  current rate  to come
      2027-01-19  Tuesday  30 min  32.00  current rate  credited
      2027-01-26  Tuesday  30 min  32.00  current rate  to come
      2027-02-02  Tuesday  30 min  32.00  current rate  to come

      """
  })
}

test "a lesson on the year's last day can be made up" with scenarios {
  with_tool(() => {
    cancel_for_all("2027-06-04")
    write_mina(changes: [`{"from": "2027-02-01", "minutes": 30}`])
    edit_file("student", "tuesday", "friday")
    expect run_with("--make-up 2027-05-29 --replaces 2027-06-04").stdout == """
      Settled as of 2027-01-08.
      30 minutes on Fridays, until 2027-06-04.
      From 2027-02-05, a shorter lesson ends the family's older rate.
      Payments are 120.75 ahead of the lessons taught.

                               Lessons    Amount
      Scheduled                     35  1,268.50
      Make-up lessons                1     32.00
      Canceled by the teacher        1    -32.00
      Fees for the year             35  1,268.50
        taught                      15    603.75
        still to come               20    664.75
      Paid                                724.50
      Balance                             544.00

      Installments
      2027-02-01  108.80
      2027-03-01  108.80
      2027-04-01  108.80
      2027-05-01  108.80
      2027-06-01  108.80

      To keep this make-up, add it to the student's "make_ups":
      \{"date":"2027-05-29","replaces":"2027-06-04"}

      """
  })
}

test "an early make-up can be canceled and rebooked" with scenarios {
  with_tool(() => {
    write_mina(canceled: ["2027-02-09", "2027-01-07"], make_ups: [
      make_up_entry("2027-01-07", "2027-02-09"),
    ])
    expect run_with("--make-up 2027-01-23 --replaces 2027-02-09").stdout == """
      Settled as of 2027-01-08.
      45 minutes on Tuesdays, until 2027-06-04.
      The family keeps its older rate.
      Payments are 120.75 ahead of the lessons taught.

                               Lessons    Amount
      Scheduled                     36  1,449.00
      Make-up lessons                2     80.50
      Canceled by the teacher        3   -120.75
      Fees for the year             35  1,408.75
        taught                      15    603.75
        still to come               20    805.00
      Paid                                724.50
      Balance                             684.25

      Installments
      2027-02-01  136.85
      2027-03-01  136.85
      2027-04-01  136.85
      2027-05-01  136.85
      2027-06-01  136.85

      To keep this make-up, add it to the student's "make_ups":
      \{"date":"2027-01-23","replaces":"2027-02-09"}

      """
  })
}

test "a make-up before the first day is named as lapsed" with scenarios {
  with_tool(() => {
    cancel_for_all("2027-01-19")
    write_file(
      "student",
      """
        \{
          "weekday": "tuesday", "minutes": 45, "first_day": "2027-01-12",
          "make_ups": [\{"date": "2027-01-09", "replaces": "2027-01-19"}]
        }
        """,
    )
    expect run_with("").stdout == """
      Settled as of 2027-01-08.
      45 minutes on Tuesdays, until 2027-06-04.
      Payments are level with the lessons taught.
      The make-up on 2027-01-09 for 2027-01-19 has lapsed.

                               Lessons  Amount
      Scheduled                     20  930.00
      Canceled by the teacher        1  -46.50
      Fees for the year             19  883.50
        taught                       0    0.00
        still to come               19  883.50
      Paid                                0.00
      Balance                           883.50

      Installments
      2027-02-01  176.70
      2027-03-01  176.70
      2027-04-01  176.70
      2027-05-01  176.70
      2027-06-01  176.70

      """
  })
}

test "a change after an early make-up and its lesson leaves both alone" with scenarios {
  with_tool(() => {
    write_mina(canceled: ["2026-12-15"], make_ups: [make_up_entry("2026-12-05", "2026-12-15")])
    expect run_with("--from 2027-01-11 --weekday thursday --minutes 30").stdout == """
      Settled as of 2027-01-08.
      30 minutes on Thursdays, until 2027-06-04.
      From 2027-01-14, a shorter lesson ends the family's older rate.
      Payments are 120.75 ahead of the lessons taught.

                               Lessons    Amount
      Scheduled                     36  1,284.00
      Make-up lessons                1     40.25
      Canceled by the teacher        2    -80.50
      Fees for the year             35  1,243.75
        taught                      15    603.75
        still to come               20    640.00
      Paid                                724.50
      Balance                             519.25

      Installments
      2027-02-01  103.85
      2027-03-01  103.85
      2027-04-01  103.85
      2027-05-01  103.85
      2027-06-01  103.85

      To keep this change, add it to the end of the student's "changes":
      \{"from":"2027-01-11","weekday":"thursday","minutes":30,"agreed_on":"2027-01-08"}

      """
  })
}

test "a make-up can't be on its lesson's date, or be a second on the other side" with scenarios {
  with_tool(() => {
    write_mina(canceled: ["2027-02-09"], make_ups: [make_up_entry("2027-02-09", "2027-02-09")])
    expect run_with("")
      == failure(1, "the make-up on 2027-02-09 for 2027-02-09 is on the very date that it replaces")

    write_mina(canceled: ["2027-02-09"], make_ups: [make_up_entry("2027-02-13", "2027-02-09")])
    expect run_with("--make-up 2027-02-06 --replaces 2027-02-09") == failure(
      1,
      "the make-up on 2027-02-13 for 2027-02-09 would be the second that's charged for that lesson",
    )
  })
}

test "a length that's called off or restated doesn't cut a later one short" with scenarios {
  changes: List<Text> = each(
    [`{"from": "2027-03-01", "minutes": 30}`, `{"from": "2027-03-01", "minutes": 45}`],
    [`{"from": "2027-03-01", "minutes": 45}`],
  )

  with_tool(() => {
    write_mina(changes)
    lines = lines_with("--today 2027-01-08 --from 2027-01-09 --minutes 60")
    expect lines[1] == "60 minutes on Tuesdays, until 2027-06-04."
    expect lines[2] == "The family keeps its older rate."
    expect lines.has("Fees for the year 35 1,677.15") and lines.has("2027-06-01 190.53")
  })
}

test "a notice that was called off doesn't stop the family from leaving earlier" with scenarios {
  with_tool(() => {
    write_mina(changes: [
      `{"from": "2027-04-01", "last_day": "2027-04-30"}`,
      `{"from": "2027-04-01", "last_day": "2027-06-04"}`,
    ])
    lines = lines_with("--today 2027-01-08 --from 2027-01-09 --last-day 2027-01-31")
    expect lines.has("45 minutes on Tuesdays, until 2027-01-31.")
    expect lines.has("Fees for the year 18 724.50")
    expect lines.has("Closing balance: nothing is owed.")
  })
}

test "a last day that was called off or overridden doesn't block a make-up" with scenarios {
  (last_day, fees) = each(("2027-06-04", "36 1,449.00"), ("2027-05-31", "35 1,408.75"))
  with_tool(() => {
    write_mina(changes: [
      `{"from": "2027-02-01", "last_day": "2027-01-26"}`,
      `{"from": "2027-02-01", "last_day": ` + "\"{last_day}\"}",
    ])
    lines = lines_with("--today 2027-01-08 --make-up 2027-01-30 --replaces 2026-10-13")
    expect lines.has("Make-up lessons 1 40.25") and lines.has("Fees for the year {fees}")
  })
}

test "a printed entry still gives its quote once an early make-up is taught" with scenarios {
  with_tool(() => {
    write_mina(canceled: ["2027-02-09"], make_ups: [make_up_entry("2027-01-16", "2027-02-09")])
    quote = lines_with("--today 2027-01-08 --from 2027-02-01 --minutes 30")
    expect quote.has("Make-up lessons 1 32.00") and quote.has("Fees for the year 35 1,268.50")

    entry = quote.last() else panic("there's output")
    write_mina(changes: [entry], canceled: ["2027-02-09"], make_ups: [
      make_up_entry("2027-01-16", "2027-02-09"),
    ])
    today = each("2027-01-15", "2027-01-16", "2027-07-01")
    expect lines_with("--today {today}").has("Fees for the year 35 1,268.50")
    expect entry == `{"from":"2027-02-01","minutes":30,"agreed_on":"2027-01-08"}`
  })
}

type Wait = Int where 0 <= it <= 20
type Quarters = Int where 2 <= it <= 4
type Ask = weekday(Weekday) | length(Quarters) | stay_for(Wait) | make_up

// Some days after the last visit, the family asks for something that's some days ahead.
data Visit { wait: Wait, notice: Wait, ask: Ask }

type Visits = List<Visit> where it.size <= 5

fn options_for(visit: Visit, today: Date) -> Text {
  day = days_after(today, 1 + visit.notice)
  match visit.ask {
    :weekday(weekday) => "--from {day} --weekday {weekday.name}"
    :length(quarters) => "--from {day} --minutes {quarters * 15}"
    :stay_for(weeks) => "--from {day} --last-day {days_after(day, 7 * weeks)}"
    :make_up => "--make-up {day} --replaces 2027-03-09"
  }
}

fn fees_in(lines: [Text]) -> Text? { lines.first_where(line => line.starts_with("Fees")) }

test "whatever entry is printed and kept, every later day gives the fees quoted" (visits: Visits)
    with scenarios {
  with_tool(() => {
    var today = date("2027-01-08"), changes = List<Text>()
    var make_ups: List<Text> = [make_up_entry("2027-01-16", "2027-02-09")]
    canceled: List<Text> = ["2027-02-09", "2027-03-09"]
    write_mina(changes, canceled, make_ups)
    for visit in visits {
      today = days_after(today, visit.wait)
      quote = lines_with("--today {today} {options_for(visit, today)}")
      entry = quote.last() else continue  // It was refused, so there's nothing to keep.
      if visit.ask is :make_up { make_ups.push(entry) } else { changes.push(entry) }

      write_mina(changes, canceled, make_ups)
      for later in [today, days_after(today, 10), date("2027-07-01")] {
        expect fees_in(lines_with("--today {later}")) == fees_in(quote)
      }
    }
  })
}

test "a family can leave after an early make-up, and owes for it" with scenarios {
  with_tool(() => {
    write_mina(canceled: ["2027-02-09"], make_ups: [make_up_entry("2027-01-16", "2027-02-09")])
    lines = lines_with("--today 2027-01-20 --from 2027-01-21 --last-day 2027-01-31")
    expect lines.has("Make-up lessons 1 40.25") and lines.has("Fees for the year 19 764.75")
    expect lines.has("Closing balance: the family owes 40.25.")
  })
}

test "a family can call off its notice after an early make-up, and keep its rate" with scenarios {
  with_tool(() => {
    edit_file("studio", "shorter_lesson", "earlier_leaving")
    write_mina(
      changes: [`{"from": "2027-02-01", "last_day": "2027-04-30", "agreed_on": "2027-01-08"}`],
      canceled: ["2027-02-09"],
      make_ups: [make_up_entry("2027-01-16", "2027-02-09")],
    )
    lines = lines_with("--today 2027-01-20 --from 2027-02-01 --last-day 2027-06-04")
    expect lines.has("The family keeps its older rate.")
    expect lines.has("Make-up lessons 1 46.50") and lines.has("Canceled by the teacher 2 -80.50")
    expect lines.has("Fees for the year 35 1,415.00") and lines.has("2027-06-01 138.10")
  })
}

test "a family can stay after all, and a past make-up that lapsed stays lapsed" with scenarios {
  with_tool(() => {
    write_mina(
      changes: [`{"from": "2027-01-09", "last_day": "2027-01-31", "agreed_on": "2027-01-08"}`],
      canceled: ["2027-02-09"],
      make_ups: [make_up_entry("2027-01-16", "2027-02-09")],
    )
    lines = lines_with("--today 2027-01-20 --from 2027-01-21 --last-day 2027-06-04")
    expect lines.has("The make-up on 2027-01-16 for 2027-02-09 has lapsed.")
    expect lines.has("Fees for the year 34 1,368.50") and lines.has("2027-06-01 128.80")
  })
}

test "a change with no agreed_on counts as made just before it starts" with scenarios {
  (today, status) = each(("2027-01-15", "to come"), ("2027-01-16", "taught"))
  with_tool(() => {
    write_mina(
      changes: [`{"from": "2027-02-01", "minutes": 30}`],
      canceled: ["2027-02-09"],
      make_ups: [make_up_entry("2027-01-16", "2027-02-09")],
    )
    lines = lines_with("--today {today} --lessons")
    expect lines.has("2027-01-16 Saturday 45 min 40.25 older rate {status} make-up for 2027-02-09")
    expect lines.has("2027-02-09 Tuesday 30 min 32.00 current rate credited")
    expect lines.has("Fees for the year 35 1,276.75") and lines.has("2027-06-01 110.45")
  })
}
