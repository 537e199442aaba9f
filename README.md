# Level Tuition Resettled

A library, with a small command, that resets a music student's equal monthly payments when the
weekday, lesson length or leaving date changes after the year has begun. It recounts the lessons
taught and still to come, credits those that the teacher canceled, keeps or ends the family's older
rate, and returns new installments or a closing balance.

## The command
Build it with `stet build`, which writes tmp/main. Mina moves to Thursdays and a shorter lesson:

    $ tmp/main example/studio.json example/mina.json --today 2027-01-08 --weekday thursday --minutes 30
    Settled as of 2027-01-08.
    30 minutes on Thursdays, until 2027-06-04.
    From 2027-01-09, a shorter lesson ends the family's older rate.
    Payments are 120.75 ahead of the lessons taught.

                             Lessons    Amount
    Scheduled                     36  1,284.00
    Canceled by the teacher        1    -40.25
    Fees for the year             35  1,243.75
      taught                      15    603.75
      still to come               20    640.00
    Paid                                724.50
    Balance                             519.25

    Installments
    2027-02-01  103.85
    2027-03-01  103.85
    2027-04-01  103.85
    2027-05-01  103.85
    2027-06-01  103.85

    To keep this change, add it to the end of the student's "changes":
    {"from":"2027-01-09","weekday":"thursday","minutes":30}

`--last-day DATE` sets a leaving date, `--from DATE` starts the change later than tomorrow, and
`--lessons` lists each lesson with its price. With no change, it settles the year as it stands. It
exits with 1 if the library refuses the records, 2 for a bad option or file, and 3 if output is lost.

The two files in example/ show the format. Also:
- `older_rate_ends_on` is the studio's policy. It can name `weekday`, `longer_lesson`,
  `shorter_lesson`, `earlier_leaving` and `later_leaving`.
- A student needs only `weekday` and `minutes`. It can have a `first_day`, a `last_day`, and its own
  list of `canceled` dates. A refund that has been paid out is a negative payment.

Nothing is saved: each year is worked out again from these records. So add to `changes`, and leave
the rates, the policy and the enrollment as they were, since editing those reprices the whole year.
A change that was agreed earlier but not written down can go in `changes` with its real date, and
then applies to the lessons from that date on.

## The library
src/tuition.stet has `settle` and `resettle`. They take plain values, and use no file or clock.

    import time { Date }
    import ./student { Change, Student }
    import ./studio { Studio }
    import ./tuition

    fn print_leaving_plan(studio: Studio, student: Student, today: Date, last_day: Date) {
      tomorrow = today.plus_days(1) else panic("it's not yet the year 10000")
      change = Change { from: tomorrow, last_day }
      match tuition.resettle(studio, student, change, today).plan {
        :installments(all) => for one in all { Console.print("{one.amount} on {one.due}") }
        :closing_balance(owed) => Console.print("{owed} now")  // A refund, if it's negative.
      }
    }

Both fail with a `refusals.Refusal` or a `lessons.NoPrice`. To keep a change, use
`student.with_change(change)` from then on. NOTES.md has the rules that the spec left open.

## What's proved
For every settlement that `settle` or `resettle` returns:
- The payments plus the installments or closing balance equal the prices of the lessons that weren't
  canceled, to the cent.
- `resettle` doesn't reprice, add or remove any lesson up to today, or before the change starts.
- Each lesson costs what's listed for its length. A family with older rates is charged by them
  unless a change has started that sets a weekday, length or leaving date that the policy mentions.
  Applying one change is also proved to end the rate exactly when the policy names its kind, such as
  shorter but not longer. Applying several in the right order is only tested.
- No day has two lessons, none is on a closed day, and just the canceled ones are credited.
- The installments are within a cent of each other. None is due today or earlier, or after the last
  day that the settlement gives for a family that leaves early.

## What's only tested
Generated years are compared with a separate, plain model for which days have lessons, their prices,
the total taught and the due dates. Examples test the refusals, the other subtotals,
reading the files and the printed statement. Overflow is checked at run time.
