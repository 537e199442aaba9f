# Notes

## Rules that must always hold
1. What we've paid plus what we're still asked to pay equals the year's fees, to the cent.
2. A lesson that's already been taught, even a make-up, keeps its length and price, whatever is
   canceled, booked, changed or called off afterwards.
3. We lose our older rate only through a kind of change that the studio's policy names, never
   through a weekday or length that no lesson has.
4. We never pay for a day when the studio was closed, or twice for one lesson. A canceled lesson and
   all its make-ups, before it or after, together cost us either nothing or exactly that lesson's
   price, under the changes made before the one make-up that's charged.
5. Our monthly payments are equal to within a cent, and none is due in the past or after we leave.
6. A length that our older list lacks never costs us more than the studio's own price.
7. A make-up, even an early one, never costs us our older rate, or changes another lesson's price.
8. A change that's called off before it starts never cuts a later one short or ends our older rate.
9. If we keep the entry that's printed, every later day gives the fees that were quoted, until the
   records change again.

## Other rules
These are the ones that neither SPEC.md nor README.md gives.

### Changes
- An account is settled as of the end of the day. So today's lesson is taught, and a new change and
  the new installments start tomorrow at the earliest.
- A new weekday or length lasts until a recorded change with a later start sets its own.
- A new weekday may put two lessons in one week, or none. Moving from Tuesday to Thursday on a
  Wednesday gives both lessons. Start the change on a Monday to keep one a week.
- A last day after the end of the year is the same value as the year's end. A student who has left
  comes back on the day that a change with a later last day starts.

### The older rate
- For weekday and length, the policy compares each regular lesson, canceled or not, with the one
  before it, and the first with the enrollment. The older rate ends at the first lesson that differs
  in a named way.
- A new last day is judged on the day that its change starts, even if it's withdrawn later. It's
  earlier or later only if it drops or adds a regular lesson, canceled or not, from that day on,
  going by that day's weekday even if no lesson ever has it. If it ends the older rate, it does so
  from that day.
- An older rate that has ended doesn't come back, even if the family changes back. The statement
  gives the day that it first ended, and on a tie the kind that the policy lists first.
- A price on a kept older list applies even where it's above the studio's current one.
- If a kept older list lacks a length that the studio's list has, the lesson is priced from the
  nearest length on the older list, or the longer on a tie. It costs that price in proportion to the
  minutes, to the nearest cent with a half going up, or the studio's price if that's less. Either
  way it's listed as the older rate.

### Cancellations and make-ups
- A canceled lesson or make-up is credited once, at the price it would have had. A cancellation on a
  day with no lesson credits nothing. A lesson that the student missed is still charged.
- A make-up may fall on any weekday, and share its day with other lessons. It's taught or to come by
  its own date. Each entry counts, so a canceled or lapsed one that's entered twice shows twice.
- A make-up lapses if it's before the student's first day or after the last day in force on its
  date, or if the changes made before it give no regular lesson on the date that it replaces. It's
  then neither listed, counted nor charged, even if canceled. It comes back if the family stays
  after all, but only by a change that's made before it.
- A lesson whose make-up is canceled or has lapsed can be made up again.

### Installments
- A missed payment isn't due at once. It's spread over the installments that remain.
- The odd cents go on the earliest installments, and no installment is for less than a cent.
- The due dates go by the final last day, and not by the lessons or make-ups. So a family that stays
  all year pays on every remaining one, even before its first lesson or after its last, and even
  while the student is away, once a return is on record.
- A due day that a month doesn't have falls on that month's last day.

### The statement
- The heading gives the weekday and length of the student's last regular lesson of the year. With
  none it says "No lessons this year", even if an early make-up is charged. Its last lines name the
  lapsed make-ups, by their date and then by the date replaced.
- "Scheduled" is the regular lessons alone. "Make-up lessons" follows it if there are any, even ones
  that cost nothing, and includes canceled ones.
- In the list of lessons, a day's regular lesson comes first, then its make-ups by the date
  replaced.

### What's refused
- A change that starts outside the year, even one that sets nothing or was called off.
- A new change that starts today or earlier, or whose `agreed_on` is before today.
- A last day that's followed by a charged lesson, even a make-up, before its change starts, and a
  new last day that a recorded change with a later start would replace. A recorded last day that's
  overridden or wiped, or that sets nothing, counts for neither.
- An enrollment whose first and last days leave it no day in the year. A family that withdraws
  before its first lesson does so by a change.
- A closure that has no day in the year, and a studio-wide cancellation outside the year. The
  message gives the closure's first day, or the canceled date.
- A student's own cancellation outside the year. So is one on a weekday that neither the enrollment
  nor any entry in `changes` names, unless a make-up has that date, even a lapsed one.
- A payment dated after today, and a price or a payment over a billion or with a fraction of a cent.
- A lesson at the current rate whose length isn't on the studio's list, and one at the older rate
  whose length is on neither list, or whose older list is empty.
- These make-ups, for which the message gives the date replaced:
  - one that replaces a date in neither list of cancellations, is on that very date, or is outside
    the year or on a closed day, even if it's canceled or has lapsed
  - two for one lesson that would both be charged, even where a change brings a lapsed one back
  - one that hasn't lapsed, even a canceled one, whose length has no price
  - a new booking that's for today or earlier, or that would be canceled or lapsed
