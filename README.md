# Level Tuition Resettled

A piano teacher spreads a year's lesson fees over equal monthly payments, so a family is always a
little ahead of the lessons taught, or behind them. When a student changes weekday, lesson length or
leaving date during the year, those payments no longer fit. This program works out new ones. It
recounts the lessons taught and still to come, credits those that the teacher canceled, and gives
new installments or a closing balance. It's a library with a small command.

Some families still pay by an earlier price list, which is their *older rate*. The studio's *policy*
names the kinds of change, such as a shorter lesson, that end an older rate and move the family to
the current prices. A *make-up* is an extra lesson that's taught in place of a canceled one.

## Resettling a year
Run `stet build` in this folder, which writes the command to tmp/main. The command reads a file for
the studio and one for the student, and changes neither. Here Mina moves from 45 minutes on Tuesdays
to 30 on Thursdays:

    $ tmp/main example/studio.json example/mina.json --today 2027-01-08 --weekday thursday --minutes 30
    Settled as of 2027-01-08.
    30 minutes on Thursdays, until 2027-06-04.
    From 2027-01-14, a shorter lesson ends the family's older rate.
    Payments are 120.75 ahead of the lessons taught.

                             Lessons    Amount
    Scheduled                     36  1,284.00
    Canceled by the teacher        1    -40.25
    Fees for the year             35  1,243.75
      taught                      15    603.75
      still to come               20    640.00
    Paid                                724.50
    Balance                             519.25

    Installments
    2027-02-01  103.85
    2027-03-01  103.85
    2027-04-01  103.85
    2027-05-01  103.85
    2027-06-01  103.85

    To keep this change, add it to the end of the student's "changes":
    {"from":"2027-01-09","weekday":"thursday","minutes":30,"agreed_on":"2027-01-08"}

The last line is the *entry* that records the change, which is agreed today and starts tomorrow.
`--from DATE` starts it later, `--last-day DATE` sets a leaving date, and `--lessons` lists each
lesson with its price. Without `--today`, the command uses the local date, and with no change, it
settles the year as it stands. It exits with 1 if it refuses the records, 2 for a bad option or
file, and 3 if its output is lost. NOTES.md has the finer rules, and lists what's refused.

### The two files
The files in example/ show the format.
- The studio's file has its calendar, its billing months, its prices and its policy, which is
  `older_rate_ends_on`. The policy can name `weekday`, `longer_lesson`, `shorter_lesson`,
  `earlier_leaving` and `later_leaving`.
- A student's file needs only the `weekday` and `minutes` that the student enrolled with. It can
  also have a `first_day`, a `last_day`, `older_rates`, `payments`, `changes`, `make_ups` and the
  student's own list of `canceled` dates. A refund that has been paid out is a negative payment.
- `older_rates` needn't have every length. Mina's stop at 45 minutes, so 60 would cost her 53.67.

### Calling off a change
Ask again from the same start, for the value that each of the change's terms has just before that
start. In this file, Mina has agreed to drop from 45 minutes to 30 in March, and she calls that off:

    $ tmp/main example/studio.json example/mina_with_change.json --today 2027-01-08 --from 2027-03-01 --minutes 45
    Settled as of 2027-01-08.
    45 minutes on Tuesdays, until 2027-06-04.
    The family keeps its older rate.
    ...
    {"from":"2027-03-01","minutes":45,"agreed_on":"2027-01-08"}

Add that entry to the end of `changes`, and leave the old one in, since a taught make-up may go by
it. Without the `--from`, she would still drop to 30 minutes in March. To call off a leaving date,
give the last day that she had before. If several are on record, call off the one with the latest
start first.

### Booking a make-up
The teacher canceled Mina's lesson on October 13, and will make it up on a Saturday:

    $ tmp/main example/studio.json example/mina.json --today 2027-01-08 --make-up 2027-01-16 --replaces 2026-10-13
    ...
    Make-up lessons                1     40.25
    Canceled by the teacher        1    -40.25
    ...
    To keep this make-up, add it to the student's "make_ups":
    {"date":"2027-01-16","replaces":"2026-10-13"}

A booking has to be for a day after today, but it can be before or after the canceled lesson. It
can't be combined with a change. The entries in `make_ups` can be past or future, and in any order.
To cancel a make-up, add its date to either `canceled` list, which cancels every lesson on that
date. To drop just the make-up, take its entry out.

The canceled lesson is still credited, and the make-up is charged. It has the length, price and rate
that the canceled lesson has under the changes *made before* the make-up, which are those that start
by its day or whose `agreed_on` is before that day. So a new change can alter a make-up that's still
to come, but never one that's been taught. The canceled lesson and its credit follow all the
changes, so an early make-up can differ in price from its lesson, or be charged after that has gone.

## Limits
Nothing is saved, so each run works the whole year out again from the two files.
- **Editing the records can reprice taught lessons, with no warning.** That goes for the policy, the
  year and the enrollment, and for the price lists, which have no start date. So add to `changes`,
  and leave those as they were.
- **A past-dated change in the file corrects the record of what was taught,** so it can reprice
  taught lessons too. So can a past `agreed_on`, for an early make-up, and so can editing or
  removing such an entry. The options refuse a change that starts today or earlier.
- **Closures are the calendar as it was published before the year.** Enter a day that's lost later
  as a cancellation, which reprices nothing. Closing it can reprice taught lessons, even if the day
  is still to come.
- **The order of `changes` matters,** so list them in the order agreed. An entry that gives a term
  the value it has just before the entry's start, going by those listed earlier, sets nothing for
  that term, and wipes whatever they set for it from that same start. Otherwise, where entries with
  the same start disagree, the last one listed wins.
- **Calling a change off doesn't re-read the entries listed since.** Each of those stands until it's
  called off too. Say that a family asks for 30 minutes from February, then for 45 again from March,
  and then calls off the first. The March entry still sets 45, so it would end a new 60 minutes.
- **A change with no `agreed_on` counts as made just before it starts.** So it doesn't apply to a
  make-up on an earlier day, even one that's still to come.
- **A mistyped year isn't always noticed.** It can get through in a closure that still touches the
  year, a first day, the studio's year, a billing month, a payment or an `agreed_on`.
- **A student's own cancellation on a weekday that they've left credits nothing.** It's accepted,
  and the statement doesn't mention it.
- **A repeated option takes its last value,** so one run books one make-up.

## The library
The library can be called only from inside this project, and another project can't import it. Its
three entry points are `settle`, `resettle` and `book_make_up`, in src/tuition.stet. They take plain
values, and use no file or clock. To try one, save this as src/leaving.stet, and run
`stet run src/leaving.stet`. It prints the two installments of 161.00 that Mina pays if she leaves
at the end of March.

    import json
    import time { Date }
    import ./student { Change, Student }
    import ./studio { Studio }
    import ./tuition

    const studio_json: [u8] = embed "../example/studio.json"
    const mina_json: [u8] = embed "../example/mina.json"

    fn main() {
      studio = json.decode_strict<Studio>(studio_json)
      mina = json.decode_strict<Student>(mina_json)
      today = Date { year: 2027, month: 1, day: 8 }
      leaves = Change {
        from: Date { year: 2027, month: 1, day: 9 },
        last_day: Date { year: 2027, month: 3, day: 31 },
        agreed_on: today,
      }

      match tuition.resettle(studio, mina, leaves, today).plan {
        :installments(all) => for one in all { Console.print("{one.amount} on {one.due}") }
        :closing_balance(owed) => Console.print("{owed} now")  // A refund, if it's negative.
      }
    }

Each call returns a `Settlement`, or fails with a `refusals.Refusal` or a `lessons.NoPrice`. To keep
a change or a booking, use `student.with_change(change)` or `student.with_make_up(make_up)` from
then on.

## What's proved
`stet prove` proves these of the library, for every input:
- **The total is right.** The payments plus the installments or closing balance equal the prices of
  the lessons that weren't canceled, to the cent, and each lesson is in the right subtotal.
- **The lessons are the ones agreed.** The regular lessons and the make-ups, their lengths, prices
  and credits, and the end of an older rate all follow the rules here and in NOTES.md. No lesson is
  paid for twice, and a length that an older list lacks never costs more than the studio's price.
- **The installments are level.** They're within a cent of each other, on the due dates that remain.
- **A taught lesson keeps its length and price,** whatever payments, cancellations, make-ups and
  changes are added, so long as no change is backdated. A make-up that had lapsed when its day came
  stays lapsed. A new change alters no lesson before its start, but for an early make-up to come.
- **A make-up changes nothing else.** The older rate, the last day and every other lesson's length
  and price stay as they were.
- **A quote stands.** A change or a booking gives what `settle` gives once it's on record, and
  records that settle on one day give the same lessons and fees on every later one.
- **A called-off change leaves no trace,** if the next entry calls it off and nothing else was set
  from its start. Other call-offs are proved only to follow the rule about the order of `changes`.
- **A call refuses just when NOTES.md says so.** The limits on amounts are checked earlier, as a
  value is read or made.

The proofs are about the records that a call is given, so they can't notice the edits under Limits,
or a make-up that's taken out. They end at the `Settlement`, and cover only calls that don't panic,
since overflow is checked at run time. They rely on Stet's own dates, decimals and sort.

## What's only tested
`stet test --scripts` tests the rest:
- Generated years are compared with a separate, plain model. That covers which reason a refusal
  gives, the dates in it, and the order of the lapsed make-ups.
- The printed statement is tested by examples, and by reading generated ones back to see that their
  figures add up and their headings are right.
- Generated runs of the command check that a printed entry gives its quote on later days.
- Generated records check that a called-off or restated change causes no refusal, and that a taught
  early make-up causes none but for a last day before it.
- Examples cover reading the files and the options, the limits on amounts, the exit codes and
  finding today's date. They include the commands on this page, and a calendar of 10,000 years.

## Where things are in src/
- `settle` is in tuition.stet, and is the place to start. It reads the entries into a timeline
  (timeline.stet), and walks through the year (lessons.stet), finding each day's terms (terms.stet)
  and older rate (policy.stet). It then adds the make-ups (make_ups.stet) and spreads the balance
  (installments.stet). refusals.stet has its checks.
- main.stet is the command, and statement.stet writes what it prints. Their tests are beside them
  and in command/.
- The claims about one call are on the three entry points, and those that compare calls are in
  promises.stet. agreement/ defines all of their terms, and proofs/ has their lemmas.
