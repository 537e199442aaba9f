// The command, which reads a studio's file and a student's, and prints a statement.
import cli
import io
import json { Json }
import system
import time { Date }
import zone
import ./statement
import ./student { Student }
import ./studio { Studio }
import ./tuition

// Resets a music student's monthly payments. It changes no file.
data Options {
  studio: cli.File,   // the calendar, rates and policy, as JSON
  student: cli.File,  // the enrollment, payments and earlier changes, as JSON
  today: Date?,       // settle as of the end of this day, in place of today
  lessons: Bool,      // list every lesson too
}

Options is cli.Cli {
  studio as "STUDIO", student as "STUDENT", today as "--today DATE"
}

type Failure = bad_input(Text) | refused(Text)

// This is strict, since a misspelled field would otherwise drop payments or an older rate.
fn read_json<T: Json + Owned>(file: cli.File) -> T {
  contents = io.read(file.path()) catch e { fail Failure.bad_input("{e}") }
  json.decode_strict<T>(contents) catch e { fail Failure.bad_input("{file.path()}: {e}") }
}

fn local_date() -> Date {
  local = zone.local(system.time_zone()) catch e { fail Failure.bad_input("{e}") }
  local.to_local(Clock.now()).date
}

fn run(options: Options) -> Text {
  studio = read_json<Studio>(options.studio)
  student = read_json<Student>(options.student)
  today = options.today else local_date()
  settlement = tuition.settle(studio, student, today) catch e { fail Failure.refused("{e}") }

  var output = statement.summary(settlement)
  if options.lessons { output += "\n{statement.lesson_list(settlement)}" }
  output
}

fn report(exit_code: u8, message: Str) -> u8 {
  io.report(exit_code, "tuition: {system.unquoted_line(message)}")
}

fn main() -> u8 {
  options = cli.read<Options>("tuition") catch e { return cli.report(e) }
  output = run(options) catch failure {
    return match failure {
      :refused(message) => report(1, message)
      :bad_input(message) => report(2, message)
    }
  }

  io.write_stdout(output) catch e { return report(3, "the output was lost: {e}") }
  0
}
