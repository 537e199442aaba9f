# Notes

## Open questions for the owner
Each says what the program does for now.

- **Should calling a change off also undo what it did to the entries listed since?** It doesn't,
  since each entry is read against those listed before it. Say that a family asks for 30 minutes
  from February, then for 45 again from March, and then calls off the first. The March entry still
  sets 45, and would end a new 60 minutes, until it's called off too. Had it said 30, it would have
  set nothing, and still wouldn't.

## Rules that must always hold
1. What we've paid plus what we're still asked to pay equals the year's fees, to the cent.
2. A lesson that's already been taught, even a make-up, keeps its length and price, whatever is
   canceled, booked, changed or called off afterwards.
3. We lose our older rate only through a kind of change that the studio's policy names, never
   through a weekday or length that no lesson has.
4. We never pay for a lesson that the teacher canceled, except through its make-up, or for a day when
   the studio was closed. We pay for a lesson once at most, whether its make-up comes before it or
   after.
5. Our monthly payments are equal to within a cent, and none is due in the past or after we leave.
6. A length that our older list lacks never costs us more than the studio's own price.
7. A canceled lesson and all its make-ups together cost us either nothing or exactly that lesson's
   price, under the changes made before the make-up that's charged.
8. A make-up, even an early one, never costs us our older rate, or changes another lesson's price.
9. A change that's called off before it starts never cuts a later one short or ends our older rate.
10. If we keep the entry that's printed, every later day gives the fees that were quoted, until the
    records change again.

## Other rules
- Today's lesson is taught. An account is settled as of the end of the day, so a new change starts
  tomorrow at the earliest, and so do the new installments.
- A change made by the options is agreed today, and its printed entry ends with that `agreed_on`.
- A new weekday may put two lessons in one week, or none. Moving from Tuesday to Thursday on a
  Wednesday gives both lessons. Start the change on a Monday to keep one a week.
- `changes` are listed in the order agreed. If an entry gives a term the value that it has just
  before the entry's start, going by those listed earlier, it sets nothing for that term, and wipes
  whatever they set for it from that same start. That's how a change is called off.
- Otherwise, where entries with the same start disagree, the last one listed overrides the others.
- A last day that's overridden or wiped, or that sets nothing, causes no refusal once it's on
  record. A new one is still refused if a recorded change with a later start sets its own.
- Such an entry still has to start within the year, and its weekday still counts as one that the
  student has had, for the student's own cancellations.
- For weekday and length, the policy compares each lesson with the one before it, and the first with
  the enrollment. Canceled lessons count. The older rate ends at the first lesson that differs in a
  named way, and the statement gives that lesson's date.
- A new last day is judged on the day that its change starts, even if it's withdrawn later. It's
  earlier or later only if it drops or adds a lesson, canceled or not, from that day on, going by
  the weekday in force that day. If it ends the older rate, the lessons from that day on cost the
  current one. The due dates follow the last day, whether or not it drops a lesson.
- That weekday is used even if no lesson ever has it, since it's the leaving date that ends the
  rate.
- Closures are the calendar as it was published before the year. A day that's lost later is entered
  as a cancellation, which reprices nothing.
- The statement gives the earliest ending, and on a tie the kind that the policy lists first.
- A new weekday or length lasts only until a recorded change with a later start sets its own.
- An older rate that has ended doesn't come back, even if the family changes back.
- A price on a kept older list applies even where it's above the studio's current one.
- If a kept older list lacks a length that the studio's list has, the lesson is priced from the
  nearest length on the older list, or the longer on a tie. It costs that price in proportion to the
  minutes, to the nearest cent with a half going up, or the studio's price if that's less. Either
  way it's listed as the older rate.
- A leaving date after the end of the year means staying to its end, and is the same value as that.
- A student who has left comes back on the day that a change with a later leaving date starts.
- A canceled lesson is credited once, at the price it would have had. A cancellation on a day with
  no lesson credits nothing. A lesson that the student missed is still charged.
- A make-up goes by the changes made before it: those that start by its day, or whose `agreed_on` is
  before that day. That's all that `agreed_on` does. The make-up has the length, price and rate that
  those changes alone give the lesson replaced, and is taught or to come by its own date.
- Any other change leaves the make-up as it is, charged or lapsed. The regular lesson and its credit
  follow all the changes. So an early make-up may differ in price from its lesson, or be charged
  after that lesson has gone.
- A make-up may fall on any weekday, any number of days before or after the lesson that it replaces,
  and share its day with other lessons. A lesson that's made up is still credited.
- A cancellation covers every lesson on its date. To drop just a make-up, take its entry out.
- A make-up is canceled by canceling its date, in either list, whatever its weekday. It's then
  credited like any lesson, and the regular lesson can be made up again.
- A make-up lapses if it's before the student's first day or after the last day in force on its
  date, or if the changes made before it give no regular lesson on the date that it replaces. It's
  then neither listed, counted nor charged, even if canceled.
- A lapsed make-up comes back if the family stays after all, by a change made before the make-up.
  That change is refused if it would charge one lesson twice.
- Make-ups play no part in the older-rate policy or the due dates.
- Each entry in `make_ups` counts, so a canceled or lapsed one that's entered twice shows twice.
- A missed payment isn't due at once. It's spread over the installments that remain.
- A family pays while the student is away, once a return is on record.
- The odd cents go on the earliest installments, and no installment is for less than a cent.
- A family that stays all year pays on every remaining due date, even one after the last lesson. So
  does one that joins late, even before its first lesson.
- A due day that a month doesn't have falls on that month's last day.
- A statement's heading gives the weekday and length of the student's last regular lesson of the
  year. With none it says "No lessons this year", even if an early make-up is charged. Its last
  lines name the lapsed make-ups, by their date and then by the date replaced.
- "Scheduled" is the regular lessons alone. "Make-up lessons" follows it if there are any, and
  includes canceled ones.
- In the list of lessons, a day's regular lesson comes first, then its make-ups by the date
  replaced.
- These are refused:
  - a new change that starts today or earlier, or whose `agreed_on` is before today, and any change
    that starts outside the year
  - a leaving date that's followed by a charged lesson, even a make-up, before its change starts
  - a new leaving date that a recorded change with a later start would replace
  - an enrollment whose first and last days leave it no day in the year. A family that withdraws
    before its first lesson does so by a change.
  - a closure that has no day in the year, and a studio-wide cancellation outside the year. The
    message gives the closure's first day, or the canceled date.
  - a payment dated after today
  - a student's own cancellation outside the year, or on a weekday that the student never had,
    unless a make-up has that date, even a lapsed one
  - a lesson at the current rate whose length isn't on the studio's list
  - a lesson at the older rate whose length is on neither list, or whose older list is empty
  - a price or a payment over a billion, or with a fraction of a cent
- These are refused too, and the message gives the date replaced:
  - a make-up, even a canceled or lapsed one, that replaces a date in neither list of cancellations,
    is on that very date, or is outside the year or on a closed day
  - two make-ups for one lesson that would both be charged, whichever side of it each falls on
  - a make-up that hasn't lapsed, even a canceled one, whose length has no price
  - a new booking that's for today or earlier, or that would be canceled or lapsed
