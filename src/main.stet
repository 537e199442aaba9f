// The command, which reads a studio's file and a student's, and prints a statement.
import cli
import io
import json { Json }
import system
import time { Date }
import zone
import ./calendar { Weekday }
import ./statement
import ./student { Change, MakeUp, Student }
import ./studio { Minutes, Studio }
import ./tuition

// Resets a music student's monthly payments. It changes no file.
data Options {
  studio: cli.File,   // the calendar, rates and policy, as JSON
  student: cli.File,  // the enrollment, payments, earlier changes and make-ups, as JSON
  weekday: Weekday?,  // move the lesson to this weekday
  minutes: Minutes?,  // change the lesson's length
  last_day: Date?,    // change the last day on which the student can have a lesson
  from: Date?,        // start the change on this day, in place of tomorrow
  make_up: Date?,     // book a make-up lesson on this day
  replaces: Date?,    // the date of the canceled lesson that it makes up
  today: Date?,       // settle as of the end of this day, in place of today
  lessons: Bool,      // list every lesson too
}
  where from is none or weekday is not none or minutes is not none or last_day is not none,
    "--from needs --weekday, --minutes or --last-day",
    (make_up is none) == (replaces is none), "--make-up and --replaces need each other",
    make_up is none or (weekday is none and minutes is none and last_day is none),
    "--make-up can't be combined with a change"

Options is cli.Cli {
  studio as "STUDIO",
  student as "STUDENT",
  weekday as "--weekday",
  last_day as "--last-day DATE",
  from as "--from DATE",
  make_up as "--make-up DATE",
  replaces as "--replaces DATE",
  today as "--today DATE"
}

type Failure = bad_input(Text) | refused(Text)

// This is strict, since a misspelled field would otherwise drop payments or an older rate.
fn read_json<T: Json + Owned>(file: cli.File) -> T {
  contents = io.read(file.path()) catch e { fail Failure.bad_input("{e}") }
  json.decode_strict<T>(contents) catch e { fail Failure.bad_input("{file.path()}: {e}") }
}

fn local_date() -> Date {
  local = zone.local(system.time_zone()) catch e { fail Failure.bad_input("{e}") }
  local.to_local(Clock.now()).date
}

// Returns tomorrow, or the first day of the year if that's later.
fn earliest_start(studio: Studio, today: Date) -> Date {
  tomorrow = today.plus_days(1) else fail Failure.refused("no change can start after {today}")
  max(tomorrow, studio.calendar.year.first)
}

fn requested_change(options: Options, studio: Studio, today: Date) -> Change? {
  Options { weekday, minutes, last_day, .. } = options
  if weekday is none and minutes is none and last_day is none { return none }

  from = options.from else earliest_start(studio, today)
  Change { from, weekday, minutes, last_day, agreed_on: today }
}

fn requested_make_up(options: Options) -> MakeUp? {
  MakeUp { date: try options.make_up, replaces: try options.replaces }
}

fn run(options: Options) -> Text {
  studio = read_json<Studio>(options.studio)
  student = read_json<Student>(options.student)
  today = options.today else local_date()
  change = requested_change(options, studio, today)
  make_up = requested_make_up(options)
  settlement = match (change, make_up) {
    (some(requested), _) => tuition.resettle(studio, student, requested, today)
    (none, some(booked)) => tuition.book_make_up(studio, student, booked, today)
    (none, none) => tuition.settle(studio, student, today)
  } catch e {
    fail Failure.refused("{e}")
  }

  var output = statement.summary(settlement)
  if options.lessons { output += "\n{statement.lesson_list(settlement)}" }
  if change is some(requested) {
    output += "\nTo keep this change, add it to the end of the student's \"changes\":\n"
    output += "{json.encode(requested)}\n"
  }

  if make_up is some(booked) {
    output += "\nTo keep this make-up, add it to the student's \"make_ups\":\n"
    output += "{json.encode(booked)}\n"
  }

  output
}

fn report(exit_code: u8, message: Str) -> u8 {
  io.report(exit_code, "tuition: {system.unquoted_line(message)}")
}

fn main() -> u8 {
  options = cli.read<Options>("tuition") catch e { return cli.report(e) }
  output = run(options) catch failure {
    return match failure {
      :refused(message) => report(1, message)
      :bad_input(message) => report(2, message)
    }
  }

  io.write_stdout(output) catch e { return report(3, "the output was lost: {e}") }
  0
}
