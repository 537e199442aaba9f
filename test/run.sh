#!/bin/sh
# Tests what only the built program shows: the largest calendar, the real clock and lost output.
set -eu

expect_line() {
  grep -qxF -- "$1" out || { echo "expected '$1', but got:"; head -20 out; exit 1; }
}

cat > studio.json <<'END'
{
  "calendar": {"year": {"first": "0000-01-01", "last": "9999-12-31"}},
  "billing": {"first_month": "0000-01", "last_month": "9999-12", "due_day": 31},
  "rates": [{"minutes": 30, "price": 1000000000}],
  "older_rate_ends_on": []
}
END
echo '{"weekday": "monday", "minutes": 30}' > student.json

# Ten thousand years are 521,775 whole weeks, here at the highest price.
"$PROGRAM" studio.json student.json --today 0000-01-01 --weekday friday --lessons > out
expect_line 'Fees for the year         521775  521,775,000,000,000.00'
expect_line '9999-12-31  4,348,125,000.00'
expect_line '9999-12-31  Friday  30 min  1,000,000,000.00  current rate  to come'

# A policy is applied on each of those days, and a price is prorated for each lesson.
# The final Monday is 9999-12-27.
sed 's/\[\]/["earlier_leaving", "longer_lesson"]/' studio.json > policy.json
echo '{"weekday": "monday", "minutes": 30, "older_rates": [{"minutes": 45, "price": 40.25}]}' > older.json
"$PROGRAM" policy.json older.json --today 0000-01-01 --last-day 9999-12-27 > out
expect_line 'The family keeps its older rate.'
expect_line 'Fees for the year         521775  13,999,223.25'
"$PROGRAM" policy.json older.json --today 0000-01-01 --last-day 9999-12-26 > out
expect_line "From 0000-01-02, an earlier leaving date ends the family's older rate."

# January 3 is a Monday every 400 years. Each of those is canceled, and made up on the last day.
canceled='"0000-01-03"' make_ups=''
for year in $(seq -w 400 400 9600); do
  canceled="$canceled, \"$year-01-03\""
  make_ups="$make_ups, {\"date\": \"9999-12-31\", \"replaces\": \"$year-01-03\"}"
done
cat > made_up.json <<END
{"weekday": "monday", "minutes": 30, "canceled": [$canceled], "make_ups": [${make_ups#,}]}
END
"$PROGRAM" studio.json made_up.json --today 0000-01-01 --lessons \
  --make-up 9999-12-31 --replaces 0000-01-03 > out
expect_line 'Make-up lessons               25       25,000,000,000.00'
expect_line 'Fees for the year         521775  521,775,000,000,000.00'
expect_line '9999-12-31  Friday  30 min  1,000,000,000.00  current rate  to come   make-up for 9600-01-03'

# The last Monday is made up on the first day. It's still charged once that lesson has gone.
cat > ahead.json <<'END'
{"weekday": "monday", "minutes": 30, "canceled": ["9999-12-27"],
 "make_ups": [{"date": "0000-01-01", "replaces": "9999-12-27"}]}
END
"$PROGRAM" studio.json ahead.json --today 0000-01-01 --last-day 9999-12-27 > out
expect_line '  taught                       1        1,000,000,000.00'
expect_line 'Fees for the year         521775  521,775,000,000,000.00'
"$PROGRAM" studio.json ahead.json --today 0000-01-01 --last-day 9999-12-26 > out
expect_line 'Canceled by the teacher        0                    0.00'
expect_line 'Fees for the year         521775  521,775,000,000,000.00'

# Today is the local date. These two zones never share one, so UTC can't pass for both.
for zone in EAST-14 WEST+12; do
  before=$(TZ=$zone date +%F)
  TZ=$zone "$PROGRAM" studio.json student.json > out
  after=$(TZ=$zone date +%F)  # It differs only if midnight has just passed.
  grep -qxF "Settled as of $before." out || expect_line "Settled as of $after."
done

# A statement that couldn't be written isn't a success.
if [ -c /dev/full ]; then
  status=0
  "$PROGRAM" studio.json student.json --today 0000-01-01 > /dev/full 2> out || status=$?
  [ "$status" = 3 ] || { echo "expected exit code 3, but got $status:"; cat out; exit 1; }
fi
