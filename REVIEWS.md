# Reviews
Bugs 1 to 4 below have since been fixed. That also settled items 1 and 2 for the owner, and took
away the refusal that items 3 and 4 mention.

## 2027-01-09, at ad4cbd5: two bugs
I played 6,500 random years through the built command, a step at a time, keeping each entry that it
printed. Every statement matched a separate model of NOTES.md, and no taught lesson was repriced.
With no early make-up, 42,000 runs matched the build from before the ticket. I also tried cut,
doubled, nested, linked and misspelled files, odd amounts, dates, options and time zones, 10,000
changes (1.5 s) and README.md's library sample, and found nothing there.

The cases below use the files in example/. Unless they're about something else, Mina also has an
early make-up:

    "canceled": ["2027-02-09"], "make_ups": [{"date":"2027-01-16","replaces":"2027-02-09"}]

### Bug 1: an early make-up can cost a family its older rate
**Input.** The policy is `["earlier_leaving"]`. Mina gave notice, and her `changes` are
`[{"from":"2027-02-01","last_day":"2027-04-30","agreed_on":"2027-01-08"}]`. She calls it off before
it starts: `--today 2027-01-20 --last-day 2027-06-04 --from 2027-02-01`.

**Right answer.** She keeps her older rate. The ticket says "An early make-up never costs us our
older rate", as does rule 8, and NOTES.md lets a change be called off "with the older rate intact".
With the make-up on 2027-02-13 instead, that's what happens, and the fees are 1,408.75.

**What it did.** It exits with 1: "the make-up on 2027-01-16 for 2027-02-09 is past, so a change
can't alter that lesson without an earlier agreed_on". It accepts `--from 2027-02-02`, but then the
older rate ends and the fees are 1,515.00, or 106.25 more for the same lessons.

It needs no `agreed_on`. With the example's own policy and `[{"from":"2027-01-14","minutes":30}]`,
`--today 2027-01-17 --minutes 45` is refused, though no regular lesson has been shorter yet. So is
every `--from` up to 2027-02-09, and each later one loses the rate. With a late make-up or none, the
rate is kept. NOTES.md gives the refusal, but not this cost, and presents it as upholding rule 8.

### Bug 2: keeping the entry that the command prints makes the file unusable later
**Input.** `--today 2027-01-08 --minutes 30 --from 2027-02-01` succeeds, and says to keep
`{"from":"2027-02-01","minutes":30}`. Add just that to `changes`, and run `--today 2027-01-16`.

**Right answer.** A statement with the fees that were quoted, 1,268.50, and the make-up taught at
32.00. The change was accepted eight days before the make-up, and nothing has happened since. The
ticket says that an early make-up "is like any other".

**What it did.** It settles up to 2027-01-15. From 2027-01-16 it exits with 1 and bug 1's message,
even after the year has ended, until the file is edited by hand. Nothing warned of that when the
entry was printed. Booking the make-up after the change does the same, and so does the library's
`with_change`. README.md and NOTES.md describe the refusal, but no owner would want "To keep this
change" to give an entry that breaks the file. About 3 in 10 of the random years that kept the
entries as printed ended this way, and none of those that added the true `agreed_on`.

### For the owner to decide
Each follows README.md or NOTES.md, but could hurt someone.
1. **A taught early make-up blocks leaving, and a new weekday or length, until its lesson's date.**
   That can be most of a year. On 2027-01-20, `--last-day 2027-01-31` gets no closing balance. Taking
   the make-up out gives "nothing is owed", so the teacher loses 40.25 for a lesson that was taught.
2. **Staying after all is refused if a lapsed early make-up's day has passed.** With
   `[{"from":"2027-01-09","last_day":"2027-01-31"}]`, try `--today 2027-01-20 --last-day 2027-06-04`.
   The ticket has the make-up come back, and refuses only a double charge. NOTES.md adds this
   exception to that rule without asking. Taking the entry out works, but the message doesn't say so.
3. **The refusal's message suggests an earlier `agreed_on`, which misbills in both of those cases.**
   With `"agreed_on":"2027-01-15"` in the file, the first lapses a make-up that was taught, and the
   second charges 40.25 for one that wasn't. A mistyped year gets through too:
   `{"from":"2027-01-21","minutes":60,"agreed_on":"2026-01-20"}` bills the taught 45 minutes at 53.67.
4. **Editing a change that hasn't started can silently reprice a taught make-up.** With bug 2's
   change and `"agreed_on":"2027-01-08"`, the make-up is taught at 32.00. Delete the change on
   2027-01-20, and it's 40.25. Without `agreed_on`, so does adding `{"from":"2027-02-01","minutes":45}`
   to the file, though the options refuse it.
5. **A closure with a mistyped year is accepted if it still touches the year.** With no make-up,
   start the spring break on 2026-03-29. All 15 taught lessons vanish, and on 2027-01-08 the studio
   refunds 362.25.
6. **The older limits are as README.md gives them.** With no make-up, on 2027-01-08, the 603.75 that
   was taught becomes 480.00 after a change to 30 minutes from 2026-09-08, and 630.00 after the older
   price is edited to 42.00. A closure that's still to come can reprice taught lessons too.

## 2027-01-09, at 6a4b0e8: two more bugs, with changes that were called off
The review above compared the program with a model of NOTES.md. This one compared records that
ought to give the same answer, over 1,500 random years. Reordering the lists, repeating a
cancellation or moving it to the studio's list, and shifting the year changed nothing. Canceling a
lesson repriced none, and paying each installment when due left the rest as quoted and ended at
zero. But after a change was made and called off, the next request got a different answer in 93 of
1,406 tries. I also tried repeated keys, nulls, a byte order mark, UTF-16, large refunds, the
longest lesson, and a year whose lessons after the first are all made up early, with 1,000 changes
(0.05 s), and found nothing there.

The cases use the files in example/ and `--today 2027-01-08`. Each entry in `changes` is as the
command printed it, unless it's said to be added by hand. The numbers go on from the review above,
whose bugs are still open.

### Bug 3: a change that was called off cuts a later one short, and can end the older rate
**Input.** Mina asks for 30 minutes from March, and then calls it off as NOTES.md says. Her `changes`
are `[{"from":"2027-03-01","minutes":30},{"from":"2027-03-01","minutes":45}]`, and her statement is
as it was before. Now she asks for a longer lesson: `--minutes 60`.

**Right answer.** 60 minutes for the rest of the year, at the older rate, with fees of 1,677.15.
That's what she gets with no `changes`. The policy names only a shorter lesson, and the one that
she asked for was called off. NOTES.md says that this leaves "the older rate intact", and that "a
change that only restates a term isn't a change, and never ends an older rate".

**What it did.** It exits with 0, puts her back to 45 minutes in March, and says "From 2027-03-02, a
shorter lesson ends the family's older rate". Her last 13 lessons are 45 minutes at 46.50, where her
older price is 40.25, and the fees are 1,583.94.

A term that's merely restated does the same. With
`[{"from":"2027-03-01","weekday":"thursday","minutes":45}]`, `--minutes 60` loses the rate from
2027-03-04. A restated weekday likewise undoes a move. NOTES.md does say that a new length lasts
"until a recorded change with a later start sets its own", but by its own rule these aren't changes.

### Bug 4: a notice that was called off still blocks leaving, make-ups and a new weekday
**Input A.** Mina gave notice and called it off. Her `changes` are
`[{"from":"2027-04-01","last_day":"2027-04-30"},{"from":"2027-04-01","last_day":"2027-06-04"}]`. Now
she has to leave in January: `--last-day 2027-01-31`.

**Right answer.** Fees of 724.50 and "nothing is owed", as with no `changes`. The two entries count
as one, which only restates her last day, and so isn't a change.

**What it did.** It exits with 1: "the change from 2027-04-01 would replace this last day with its
own". Every `--from` to the end of the year is refused too, so no option gets her a closing balance.
If `{"from":"2027-01-09","last_day":"2027-01-31"}` is added by hand, it exits with 0, brings her back
in April, and asks for 362.25 for nine lessons after she has left.

**Input B.** Her `changes` are
`[{"from":"2027-02-01","last_day":"2027-01-26"},{"from":"2027-02-01","last_day":"2027-06-04"}]`, so
she's staying all year. Book `--make-up 2027-01-30 --replaces 2026-10-13`.

**Right answer.** It's booked, and the fees are 1,449.00, as with the second entry alone. NOTES.md
says that changes with one start date "count as one, and where they disagree, the last one listed
wins".

**What it did.** It exits with 1: "the last day can't be 2027-01-26, since the lesson on 2027-01-30
is before the change starts". `--weekday thursday` is refused in the same way. With the make-up
added by hand, the file gets no statement, even in May.

### For the owner to decide
7. **A family can't bring its leaving date forward past the start of a notice that's on record.**
   With just the first entry of input A, `--last-day 2027-01-31` is refused, as NOTES.md says. The
   message doesn't say to take the old entry out. Adding the new one by hand, as README.md's "add
   to `changes`" suggests, bills 161.00 for April.
8. **A call-off without the first change's `--from` does nothing, and isn't refused.** With just the
   first entry of bug 3, `--minutes 45` prints an entry to keep, but Mina still drops to 30 minutes in
   March and loses her rate. The heading shows that, but README.md never says how to call one off.
9. **Other mistyped years get no warning,** though a closure's or a cancellation's does.
   - A student who joins on 2027-01-12, typed as 2026-01-12, has fees of 1,408.75 for 805.00.
   - A year that starts on 2025-09-07 gives Mina 87 lessons, and fees of 3,501.75.
   - With last year's billing months, she owes all 684.25 at once. With a `last_month` of 2028-06,
     she pays until a year after her last lesson.
   - A payment left over from 2025-10-01 is counted toward this year.
10. **A student's own cancellation on a weekday that she has left credits nothing, silently.** After
    a move to Thursdays from 2027-01-11, canceling Tuesday 2027-02-09 is accepted, and isn't shown.
11. **Of two bookings in one command, the first is dropped silently.** Any repeated option takes its
    last value. Only the second make-up is charged, and only its entry is printed.
12. **Editing the policy reprices taught lessons,** as README.md warns. If Mina moved to Thursdays
    from 2026-10-05, adding `weekday` to the policy turns the 603.75 that was taught into 672.50.
13. **Another project can't use the library.** `stet add DIR studio/tuition` fails with "The source
    has no `tuition.stet`", and an import by path is refused as outside the package. It can be called
    only from inside this project, as README.md's sample does. SPEC.md asks for "a library".
