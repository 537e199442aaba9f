# Reviews

## 2027-01-09, at ad4cbd5: two bugs
I played 6,500 random years through the built command, a step at a time, keeping each entry that it
printed. Every statement matched a separate model of NOTES.md, and no taught lesson was repriced.
With no early make-up, 42,000 runs matched the build from before the ticket. I also tried cut,
doubled, nested, linked and misspelled files, odd amounts, dates, options and time zones, 10,000
changes (1.5 s) and README.md's library sample, and found nothing there.

The cases below use the files in example/. Unless they're about something else, Mina also has an
early make-up:

    "canceled": ["2027-02-09"], "make_ups": [{"date":"2027-01-16","replaces":"2027-02-09"}]

### Bug 1: an early make-up can cost a family its older rate
**Input.** The policy is `["earlier_leaving"]`. Mina gave notice, and her `changes` are
`[{"from":"2027-02-01","last_day":"2027-04-30","agreed_on":"2027-01-08"}]`. She calls it off before
it starts: `--today 2027-01-20 --last-day 2027-06-04 --from 2027-02-01`.

**Right answer.** She keeps her older rate. The ticket says "An early make-up never costs us our
older rate", as does rule 8, and NOTES.md lets a change be called off "with the older rate intact".
With the make-up on 2027-02-13 instead, that's what happens, and the fees are 1,408.75.

**What it did.** It exits with 1: "the make-up on 2027-01-16 for 2027-02-09 is past, so a change
can't alter that lesson without an earlier agreed_on". It accepts `--from 2027-02-02`, but then the
older rate ends and the fees are 1,515.00, or 106.25 more for the same lessons.

It needs no `agreed_on`. With the example's own policy and `[{"from":"2027-01-14","minutes":30}]`,
`--today 2027-01-17 --minutes 45` is refused, though no regular lesson has been shorter yet. So is
every `--from` up to 2027-02-09, and each later one loses the rate. With a late make-up or none, the
rate is kept. NOTES.md gives the refusal, but not this cost, and presents it as upholding rule 8.

### Bug 2: keeping the entry that the command prints makes the file unusable later
**Input.** `--today 2027-01-08 --minutes 30 --from 2027-02-01` succeeds, and says to keep
`{"from":"2027-02-01","minutes":30}`. Add just that to `changes`, and run `--today 2027-01-16`.

**Right answer.** A statement with the fees that were quoted, 1,268.50, and the make-up taught at
32.00. The change was accepted eight days before the make-up, and nothing has happened since. The
ticket says that an early make-up "is like any other".

**What it did.** It settles up to 2027-01-15. From 2027-01-16 it exits with 1 and bug 1's message,
even after the year has ended, until the file is edited by hand. Nothing warned of that when the
entry was printed. Booking the make-up after the change does the same, and so does the library's
`with_change`. README.md and NOTES.md describe the refusal, but no owner would want "To keep this
change" to give an entry that breaks the file. About 3 in 10 of the random years that kept the
entries as printed ended this way, and none of those that added the true `agreed_on`.

### For the owner to decide
Each follows README.md or NOTES.md, but could hurt someone.
1. **A taught early make-up blocks leaving, and a new weekday or length, until its lesson's date.**
   That can be most of a year. On 2027-01-20, `--last-day 2027-01-31` gets no closing balance. Taking
   the make-up out gives "nothing is owed", so the teacher loses 40.25 for a lesson that was taught.
2. **Staying after all is refused if a lapsed early make-up's day has passed.** With
   `[{"from":"2027-01-09","last_day":"2027-01-31"}]`, try `--today 2027-01-20 --last-day 2027-06-04`.
   The ticket has the make-up come back, and refuses only a double charge. NOTES.md adds this
   exception to that rule without asking. Taking the entry out works, but the message doesn't say so.
3. **The refusal's message suggests an earlier `agreed_on`, which misbills in both of those cases.**
   With `"agreed_on":"2027-01-15"` in the file, the first lapses a make-up that was taught, and the
   second charges 40.25 for one that wasn't. A mistyped year gets through too:
   `{"from":"2027-01-21","minutes":60,"agreed_on":"2026-01-20"}` bills the taught 45 minutes at 53.67.
4. **Editing a change that hasn't started can silently reprice a taught make-up.** With bug 2's
   change and `"agreed_on":"2027-01-08"`, the make-up is taught at 32.00. Delete the change on
   2027-01-20, and it's 40.25. Without `agreed_on`, so does adding `{"from":"2027-02-01","minutes":45}`
   to the file, though the options refuse it.
5. **A closure with a mistyped year is accepted if it still touches the year.** With no make-up,
   start the spring break on 2026-03-29. All 15 taught lessons vanish, and on 2027-01-08 the studio
   refunds 362.25.
6. **The older limits are as README.md gives them.** With no make-up, on 2027-01-08, the 603.75 that
   was taught becomes 480.00 after a change to 30 minutes from 2026-09-08, and 630.00 after the older
   price is edited to 42.00. A closure that's still to come can reprice taught lessons too.
