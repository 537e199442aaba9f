# Notes

## Open questions for the owner
SPEC.md leaves these open. Each says what the program does for now.

- **Is today's lesson already taught?** Yes. An account is settled as of the end of the day, so a
  new change starts tomorrow at the earliest, and so do the new installments.
- **What does an older rate charge for a new length?** The family has a whole older price list. If
  it keeps that list and the length isn't on it, the change is refused. Nothing is prorated.
- **What if the policy ends an older rate when a family leaves early?** The lessons between the
  start of the change and the leaving date cost the current rate. Earlier ones aren't repriced.
- **Can a change of weekday put two lessons in one week, or none?** Yes. Moving from Tuesday to
  Thursday on a Wednesday gives both lessons. Start the change on a Monday to keep one a week.
- **Is a missed payment due at once?** No. It's spread over the installments that remain.

## Rules that must always hold
1. What we've paid plus what we're still asked to pay equals the year's fees, to the cent.
2. A lesson that's already been taught keeps its price.
3. We lose our older rate only through a kind of change that the studio's policy names.
4. We never pay for a lesson that the teacher canceled, or for a day when the studio was closed,
   and we never pay for a lesson twice.
5. Our monthly payments are equal to within a cent, and none is due in the past or after we leave.
