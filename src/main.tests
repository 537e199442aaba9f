// These tests run the real main on a simulated machine, with the files in example/. They cover
// its files, options and exit codes. The tests in command/ use these helpers for the other topics.
import server/scenarios { CommandResult, read_file, run_command, write_file }

const studio_json: [u8] = embed "../example/studio.json"
const student_json: [u8] = embed "../example/mina.json"

pub fn with_tool(scene: fn()) {
  files: [(Str, [u8]); 2] = [("studio", studio_json), ("student", student_json)]
  scenarios.run(main, autostart: false, files: files, scene)
}

pub fn run_with(options: Str) -> CommandResult {
  run_command("studio student --today 2027-01-08 {options}")
}

// Returns the lines of a statement, with one space between their words.
pub fn lines_with(options: Str) -> List<Text> {
  run_command("studio student {options}").stdout.lines().map(line => line.words().list().join(" "))
}

pub fn failure(exit_code: u8, message: Str) -> CommandResult {
  CommandResult { exit_code, stderr: "tuition: {message}\n" }
}

// The file has to hold the original text, so that a new example can't quietly empty a test.
pub fn edit_file(name: Str, original: Str, replacement: Str) {
  contents = read_file(name) else panic("with_tool wrote it")
  expect contents.contains(original)
  write_file(name, contents.replace(original, replacement))
}

pub fn cancel_for_all(day: Str) {
  edit_file("studio", `"canceled": [`, "\"canceled\": [\"{day}\", ")
}

// Writes Mina's file afresh, with these lists in it. The changes and the make-ups are JSON entries.
pub fn write_mina(changes: [Text] = [], canceled: [Text] = [], make_ups: [Text] = []) {
  lists = """
    "changes": [{changes.join(", ")}],
    "canceled": [{canceled.map(day => "\"{day}\"").join(", ")}],
    "make_ups": [{make_ups.join(", ")}]
    """
  write_file("student", student_json)
  edit_file("student", `"changes": []`, lists)
}

pub fn make_up_entry(day: Str, replaces: Str) -> Text {
  "\{\"date\": \"{day}\", \"replaces\": \"{replaces}\"}"
}

test "with no change, it settles the year as it stands" with scenarios {
  with_tool(() => {
    expect run_with("").stdout.ends_with("2027-05-01  136.85\n2027-06-01  136.85\n")
    expect run_with("--lessons").stdout
      .contains("2026-10-13  Tuesday  45 min  40.25  older rate  credited\n")
  })
}

test "a file that's missing or wrong exits with 2, and says where" with scenarios {
  (file, original, edited, message) = each(
    (
      "student",
      "payments",
      "payment",
      "line 8: payment isn't allowed here. Did you mean payments?",
    ),
    (
      "student",
      "144.90",
      "144.905",
      `"payments[0].amount": must have at most 2 digits after the point`,
    ),
    ("studio", ": 30", ": 45", `"rates": a lesson length is listed twice`),
  )

  with_tool(() => {
    expect run_command("studio nobody") == failure(2, `"nobody": no such file or folder`)

    edit_file(file, original, edited)
    expect run_with("") == failure(2, "{file}: {message}")
  })
}

test "a record that has no sensible meaning isn't read" with scenarios {
  (file, original, edited) = each(
    ("student", `"changes": []`, `"changes": [{"from": "2027-02-01"}]`),
    ("student", "144.90", "1000000000.01"),
    ("student", "144.90", "-1000000000.01"),
    ("student", "28.00", "-0.01"),
    ("studio", "32.00", "1000000000.01"),
    ("studio", "2026-11-27", "2026-11-25"),
    ("studio", `"2027-06"`, `"2026-08"`),
  )

  with_tool(() => {
    edit_file(file, original, edited)
    outcome = run_with("")
    expect outcome.exit_code == 2 and outcome.stdout == ""
    expect outcome.stderr.starts_with("tuition: {file}: ")
  })
}

test "a booking needs both of its options, and none of a change's" with scenarios {
  booking = "--make-up 2027-01-16 --replaces 2026-10-13"
  options = each(
    "--make-up 2027-01-16",
    "--replaces 2026-10-13",
    "--replaces 2026-10-13 --minutes 30",
    "{booking} --weekday thursday",
    "{booking} --minutes 30",
    "{booking} --last-day 2027-03-31",
    "{booking} --from 2027-02-01",
  )

  with_tool(() => {
    outcome = run_with(options)
    expect outcome.exit_code == 2 and outcome.stdout == ""
  })
}

test "records that the library refuses exit with 1" with scenarios {
  with_tool(() => {
    expect run_command("studio student --today 2027-01-03")
      == failure(1, "the payment on 2027-01-04 is dated after today")

    write_file("student", `{"weekday": "monday", "minutes": 30, "canceled": ["2027-01-05"]}`)
    expect run_with("") == failure(1, "the student had no lesson to cancel on 2027-01-05")

    write_file("student", `{"weekday": "monday", "minutes": 30, "last_day": "2026-03-31"}`)
    expect run_with("")
      == failure(1, "the enrollment from 2026-09-07 to 2026-03-31 has no day in the studio's year")

    write_file("student", `{"weekday": "monday", "minutes": 20}`)
    expect run_with("")
      == failure(1, "the studio's rates have no price for the 20-minute lesson on 2026-09-07")

    write_mina(changes: [`{"from": "2027-04-01", "last_day": "2027-05-15"}`])
    expect run_with("--last-day 2027-01-31")
      == failure(1, "the change from 2027-04-01 would replace this last day with its own")
  })
}

test "a closure or a studio's cancellation in the wrong year is refused" with scenarios {
  with_tool(() => {
    edit_file("studio", "2027-03-29", "2026-03-29")
    edit_file("studio", "2027-04-02", "2026-04-02")
    expect run_with("") == failure(1, "the closure from 2026-03-29 has no day in the studio's year")

    write_file("studio", studio_json)
    edit_file("studio", "2026-10-13", "2027-10-13")
    expect run_with("--minutes 30")
      == failure(1, "the studio's cancellation on 2027-10-13 isn't within its year")
  })
}
