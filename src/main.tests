// These tests run the real main on a simulated machine, with the files in example/.
import server/scenarios { CommandResult, run_command, write_file }

const studio_json: [u8] = embed "../example/studio.json"
const student_json: [u8] = embed "../example/mina.json"

fn with_tool(scene: fn()) {
  files: [(Str, [u8]); 2] = [("studio", studio_json), ("student", student_json)]
  scenarios.run(main, autostart: false, files: files, scene)
}

fn run_with(options: Str) -> CommandResult {
  run_command("studio student --today 2027-01-08 {options}")
}

fn failure(exit_code: u8, message: Str) -> CommandResult {
  CommandResult { exit_code, stderr: "tuition: {message}\n" }
}

test "with no change, it settles the year as it stands" with scenarios {
  with_tool(() => {
    expect run_with("").stdout.ends_with("2027-05-01  136.85\n2027-06-01  136.85\n")
    expect run_with("--lessons").stdout
      .contains("2026-10-13  Tuesday  45 min  40.25  older rate  credited\n")
  })
}

test "a file that's missing or wrong exits with 2, and says where" with scenarios {
  with_tool(() => {
    expect run_command("studio nobody") == failure(2, `"nobody": no such file or folder`)

    write_file("student", student_json.replace("payments", "payment"))
    expect run_with("")
      == failure(2, "student: line 8: payment isn't allowed here. Did you mean payments?")

    write_file("student", student_json.replace("144.90", "144.905"))
    expect run_with("")
      == failure(2, `student: "payments[0].amount": must have at most 2 digits after the point`)

    write_file("studio", studio_json.replace(": 30", ": 45"))
    expect run_with("") == failure(2, `studio: "rates": a lesson length is listed twice`)
  })
}

test "records that the library refuses exit with 1" with scenarios {
  with_tool(() => {
    expect run_command("studio student --today 2027-01-03")
      == failure(1, "the payment on 2027-01-04 is dated after today")
  })
}
