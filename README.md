# Level Tuition Resettled

A library, with a small command, that resets a music student's equal monthly payments when the
weekday, lesson length or leaving date changes after the year has begun. It recounts the lessons
taught and still to come, credits those that the teacher canceled, charges for their make-ups, keeps
or ends the family's older rate, and returns new installments or a closing balance.

## The command
Build it with `stet build`, which writes tmp/main. Mina moves to Thursdays and a shorter lesson:

    $ tmp/main example/studio.json example/mina.json --today 2027-01-08 --weekday thursday --minutes 30
    Settled as of 2027-01-08.
    30 minutes on Thursdays, until 2027-06-04.
    From 2027-01-14, a shorter lesson ends the family's older rate.
    Payments are 120.75 ahead of the lessons taught.

                             Lessons    Amount
    Scheduled                     36  1,284.00
    Canceled by the teacher        1    -40.25
    Fees for the year             35  1,243.75
      taught                      15    603.75
      still to come               20    640.00
    Paid                                724.50
    Balance                             519.25

    Installments
    2027-02-01  103.85
    2027-03-01  103.85
    2027-04-01  103.85
    2027-05-01  103.85
    2027-06-01  103.85

    To keep this change, add it to the end of the student's "changes":
    {"from":"2027-01-09","weekday":"thursday","minutes":30,"agreed_on":"2027-01-08"}

`--last-day DATE` sets a leaving date, `--from DATE` starts the change later than tomorrow, and
`--lessons` lists each lesson with its price. With no change, it settles the year as it stands. It
exits with 1 if the library refuses the records, 2 for a bad option or file, and 3 if output is lost.

**To call off an entry,** ask again from the same start, for the value that each of its terms has
just before that start. Say that Mina's `changes` have `{"from":"2027-03-01","minutes":30}`, and her
lessons are 45 minutes until then:

    $ tmp/main studio.json mina.json --today 2027-01-08 --from 2027-03-01 --minutes 45
    ...
    {"from":"2027-03-01","minutes":45,"agreed_on":"2027-01-08"}

Add that to the end of `changes`, and leave the old entry in, since a taught make-up may go by it.
The `--from` matters: without it she would still drop to 30 minutes in March. To call off a notice,
give the last day that she had before, as in `--from 2027-04-01 --last-day 2027-06-04`. If
several last days are on record, call off the one with the latest start first.

`--make-up DATE --replaces DATE` books a make-up for a lesson that the teacher canceled, and ends by
printing the entry to keep. It can't be combined with a change. The make-up can be before or after
that lesson, but has to be after today. The canceled lesson is still credited, and the make-up is
charged at that lesson's price. To cancel a make-up, cancel its date, which cancels every lesson on
that date. To drop just the make-up, take its entry out of `make_ups`.

A make-up goes by the changes made before it: those that start by its day, or whose `agreed_on` is
before that day. A change made by the options is agreed today, so it can alter a make-up that's
still to come, but never one that's been taught. The regular lesson and its credit follow all the
changes, so an early make-up can differ in price from its lesson, or be charged after that has gone.

The two files in example/ show the format. Also:
- `older_rate_ends_on` is the studio's policy. It can name `weekday`, `longer_lesson`,
  `shorter_lesson`, `earlier_leaving` and `later_leaving`.
- `older_rates` needn't have every length. Mina's stop at 45 minutes, so 60 would cost her 53.67.
- A student needs only `weekday` and `minutes`. It can have a `first_day`, a `last_day`, and its own
  list of `canceled` dates. A refund that has been paid out is a negative payment.
- A student's `make_ups` look like `[{"date":"2027-01-16","replaces":"2026-10-13"}]`. They can be in
  any order, past or future.

## Limits
Nothing is saved: each year is worked out again from these records. So add to `changes`, and leave
the policy and the enrollment as they were, since editing those reprices the whole year.
- **The order of `changes` matters.** List them in the order agreed. An entry that gives a term the
  value it has just before the entry's start, going by those listed earlier, sets nothing for that
  term, and wipes whatever they set for it from that same start. Otherwise, where entries with the
  same start disagree, the last one listed wins.
- **Calling a change off doesn't re-read the entries listed since.** Each of those stands until it's
  called off too. Say that a family asks for 30 minutes from February, then for 45 again from March,
  and then calls off the first. The March entry still sets 45, so it would end a new 60 minutes.
- **A change with no `agreed_on` counts as made just before it starts.** So it doesn't apply to a
  make-up on an earlier day, even one that's still to come.
- **A past-dated change in the file corrects the record of what was taught.** It applies from its
  own date, so it can reprice taught lessons. So can a past `agreed_on`, for an early make-up. The
  options and `resettle` refuse a past date.
- **A price list holds for the whole year.** It has no start date, so editing the studio's list or a
  family's older one reprices taught lessons too.
- **Closures are the calendar as it was published before the year.** Enter a day that's lost later
  as a cancellation, which reprices nothing. Closing it can reprice taught lessons.
- **A mistyped year isn't always noticed.** It can get through in a closure that still touches the
  year, a first day, the studio's year, a billing month, a payment or an `agreed_on`.
- **A student's own cancellation on a weekday that they've left credits nothing.** It's accepted,
  and the statement doesn't mention it.
- **A repeated option takes its last value,** so one run books one make-up.

## The library
src/tuition.stet has `settle`, `resettle` and `book_make_up`. They take plain values, and use no file
or clock.

    import time { Date }
    import ./student { Change, Student }
    import ./studio { Studio }
    import ./tuition

    fn print_leaving_plan(studio: Studio, student: Student, today: Date, last_day: Date) {
      tomorrow = today.plus_days(1) else panic("it's not yet the year 10000")
      change = Change { from: tomorrow, last_day, agreed_on: today }
      match tuition.resettle(studio, student, change, today).plan {
        :installments(all) => for one in all { Console.print("{one.amount} on {one.due}") }
        :closing_balance(owed) => Console.print("{owed} now")  // A refund, if it's negative.
      }
    }

All three fail with a `refusals.Refusal` or a `lessons.NoPrice`. To keep a change or a booking, use
`student.with_change(change)` or `student.with_make_up(make_up)` from then on. A settlement's
`lessons` include the make-ups, which have a `replaces` date, and those that have lapsed are in its
`lapsed`. NOTES.md has the rules in detail.

## What's proved
The claims are on `settle` and `resettle`, and src/agreement.stet defines their terms. A change or a
booking is proved to give what `settle` gives with it on record, and a booking to charge for its
make-up. What's agreed is what the entries set, by NOTES.md's rule for reading them in order. For
every settlement:
- **The total.** The payments plus the installments or closing balance equal the prices of the
  lessons that weren't canceled, to the cent. Each lesson is counted in the right one of taught, to
  come and credited.
- **The regular lessons.** There's one on each day of the year when the studio is open, that's the
  student's weekday at the time, and that's between the first day and the last day agreed at the
  time. There are no others. Each has the length agreed for its day, and just the canceled ones are
  credited.
- **The make-ups.** Each one on record is among the lapsed ones if NOTES.md says that it lapses, and
  otherwise among the lessons, in order. There are no others. A listed one has the length, price and
  rate that the changes made before it give the lesson that it replaces, and is credited just if its
  own date is canceled. A canceled lesson and all its make-ups, before it or after, together cost
  either nothing or exactly that price, for the one make-up that's charged.
- **The older rate.** A regular lesson is at the older rate exactly when the family has one, and
  nothing that the policy names has happened by its date. A weekday or length counts only at a
  regular lesson that differs from the one before it, or from the enrollment if it's the first. A
  last day counts on the day that its change starts, and only if it drops or adds a regular lesson
  from then on, going by that day's weekday. If the rate ends, the settlement gives the first such
  day, and of that day's kinds the one that the policy lists first.
- **The prices.** A lesson costs what the list that applies to it gives for its length. A length
  that a kept older list lacks is prorated as NOTES.md says, and never costs more than the studio's
  own price.
- **The installments.** A family that owes money has one on each of the studio's due dates after
  today, up to its last day if it leaves early. They're within a cent of each other, with the odd
  cents first. The last dates are left out only if there isn't a cent for each. There's a closing
  balance only if nothing is owed or no due date remains.

Also:
- **A taught lesson keeps its price.** Once a settlement shows a lesson as taught, even a make-up,
  later ones give it the same length and price. That holds whatever payments, cancellations and
  make-ups are added, and any changes that aren't backdated by their start or their `agreed_on`.
  Nor do those changes bring back a lapsed make-up whose day has come. And `resettle` doesn't
  reprice, add or remove a lesson that's before the change starts, apart from an early make-up
  that's still to come.
- **A quote stands.** Records that settle on one day settle on every later one, with the same
  lessons and fees. That the printed entry is the change that was quoted is only tested.
- **A called-off change leaves no trace.** If it's called off by the next entry, and nothing else
  was set from its start, then whatever is agreed afterwards sets just what it would have without
  those two. Other call-offs are only proved to follow the rule for reading entries.
- **A make-up changes nothing else.** Adding or canceling make-ups, early or late, leaves the older
  rate, the last day and every other lesson's length and price as they were.
- **Refusals.** All three calls refuse when one of the reasons in NOTES.md applies, and never
  otherwise. The limits on amounts are checked earlier, as a value is read or made.

Where the proofs stop:
- They're about the records that a call is given. The library saves nothing, so it can't notice
  these edits, which can reprice taught lessons:
  - editing the rates, the policy, the year, its closures or the enrollment. Even a closure that's
    still to come can, if it takes away the only lesson that a new last day dropped or added.
  - adding, editing or removing a change that has started, or whose `agreed_on` is past
  - taking out a make-up, which takes its charge away too
- They end at the `Settlement`, and say nothing of the command or the printed statement.
- They're about calls that don't panic. Overflow is checked at run time.
- They rely on Stet's own dates, decimals and stable sort.

## What's only tested
- Which reason a refusal gives, the dates in it, and the order of the lapsed make-ups. Generated
  years are compared with a separate, plain model for those, and for every field of each settlement.
- The printed statement, by examples, and by reading generated ones back to see that they add up and
  that the heading matches the last lesson, even a canceled one, and says rightly how far the
  payments are ahead or behind. That the heading passes over a make-up is tested by an example.
- That a called-off or restated change causes no refusal, and that a taught early make-up blocks no
  change but a last day before it, by comparing generated records with and without them.
- That an entry which the command prints gives its quote on later days, by generated runs of it.
- Reading the files and the options, the limits on amounts, the exit codes and finding today's date,
  by examples. test/run.sh also runs the built command on the largest calendar.
