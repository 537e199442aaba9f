// Keeps the entries that the command prints, and sees that they give what was quoted.
import time { Date }
import server/scenarios { CommandResult }
import ../calendar { Weekday }
import ../main { lines_with, make_up_entry, run_with, with_tool, write_mina }
import ../samples { date, days_after }

test "a change that's kept in the student's file gives the same statement" with scenarios {
  with_tool(() => {
    output = run_with("--weekday thursday --minutes 30 --last-day 2027-03-31").stdout
    (printed, _) = output.cut_text("\nTo keep this change")
    expect printed.ends_with("Installments\n2027-02-01  115.63\n2027-03-01  115.62\n")

    change = output.lines().last() else panic("there's output")
    expect change
      == `{"from":"2027-01-09","weekday":"thursday","minutes":30,"last_day":"2027-03-31","agreed_on":"2027-01-08"}`

    write_mina(changes: [change])
    expect run_with("") == CommandResult { stdout: printed }
  })
}

test "a booking that's kept in the student's file gives the same statement" with scenarios {
  with_tool(() => {
    output = run_with("--make-up 2027-01-16 --replaces 2026-10-13").stdout
    expect output == """
      Settled as of 2027-01-08.
      45 minutes on Tuesdays, until 2027-06-04.
      The family keeps its older rate.
      Payments are 120.75 ahead of the lessons taught.

                               Lessons    Amount
      Scheduled                     36  1,449.00
      Make-up lessons                1     40.25
      Canceled by the teacher        1    -40.25
      Fees for the year             36  1,449.00
        taught                      15    603.75
        still to come               21    845.25
      Paid                                724.50
      Balance                             724.50

      Installments
      2027-02-01  144.90
      2027-03-01  144.90
      2027-04-01  144.90
      2027-05-01  144.90
      2027-06-01  144.90

      To keep this make-up, add it to the student's "make_ups":
      \{"date":"2027-01-16","replaces":"2026-10-13"}

      """

    (printed, _) = output.cut_text("\nTo keep this make-up")
    entry = output.lines().last() else panic("there's output")
    write_mina(make_ups: [entry])
    expect run_with("") == CommandResult { stdout: printed }
  })
}

test "a printed entry still gives its quote once an early make-up is taught" with scenarios {
  with_tool(() => {
    write_mina(canceled: ["2027-02-09"], make_ups: [make_up_entry("2027-01-16", "2027-02-09")])
    quote = lines_with("--today 2027-01-08 --from 2027-02-01 --minutes 30")
    expect quote.has("Make-up lessons 1 32.00") and quote.has("Fees for the year 35 1,268.50")

    entry = quote.last() else panic("there's output")
    write_mina(changes: [entry], canceled: ["2027-02-09"], make_ups: [
      make_up_entry("2027-01-16", "2027-02-09"),
    ])
    today = each("2027-01-15", "2027-01-16", "2027-07-01")
    expect lines_with("--today {today}").has("Fees for the year 35 1,268.50")
    expect entry == `{"from":"2027-02-01","minutes":30,"agreed_on":"2027-01-08"}`
  })
}

type Wait = Int where 0 <= it <= 20
type Quarters = Int where 2 <= it <= 4
type Ask = weekday(Weekday) | length(Quarters) | stay_for(Wait) | make_up

// Some days after the last visit, the family asks for something that's some days ahead.
data Visit { wait: Wait, notice: Wait, ask: Ask }

type Visits = List<Visit> where it.size <= 5

fn options_for(visit: Visit, today: Date) -> Text {
  day = days_after(today, 1 + visit.notice)
  match visit.ask {
    :weekday(weekday) => "--from {day} --weekday {weekday.name}"
    :length(quarters) => "--from {day} --minutes {quarters * 15}"
    :stay_for(weeks) => "--from {day} --last-day {days_after(day, 7 * weeks)}"
    :make_up => "--make-up {day} --replaces 2027-03-09"
  }
}

fn fees_in(lines: [Text]) -> Text? { lines.first_where(line => line.starts_with("Fees")) }

test "whatever entry is printed and kept, every later day gives the fees quoted" (visits: Visits)
    with scenarios {
  with_tool(() => {
    var today = date("2027-01-08"), changes = List<Text>()
    var make_ups: List<Text> = [make_up_entry("2027-01-16", "2027-02-09")]
    canceled: List<Text> = ["2027-02-09", "2027-03-09"]
    write_mina(changes, canceled, make_ups)
    for visit in visits {
      today = days_after(today, visit.wait)
      quote = lines_with("--today {today} {options_for(visit, today)}")
      entry = quote.last() else continue  // It was refused, so there's nothing to keep.
      if visit.ask is :make_up { make_ups.push(entry) } else { changes.push(entry) }

      write_mina(changes, canceled, make_ups)
      for later in [today, days_after(today, 10), date("2027-07-01")] {
        expect fees_in(lines_with("--today {later}")) == fees_in(quote)
      }
    }
  })
}
