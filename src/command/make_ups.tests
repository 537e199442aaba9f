// Runs the command on make-ups that are on record, which it lists, names as lapsed or refuses.
import server/scenarios { write_file }
import ../main { cancel_for_all, failure, make_up_entry, run_with, with_tool, write_mina }

test "make-ups have a row in the totals, and a last column in the list of lessons" with scenarios {
  with_tool(() => {
    write_mina(canceled: ["2026-11-10", "2027-01-19"], make_ups: [
      make_up_entry("2027-01-26", "2027-01-19"),
      make_up_entry("2027-01-26", "2026-10-13"),
      make_up_entry("2027-01-08", "2026-11-10"),
    ])
    expect run_with("--minutes 30 --last-day 2027-02-09 --from 2027-01-09 --lessons").stdout == """
      Settled as of 2027-01-08.
      30 minutes on Tuesdays, until 2027-02-09.
      From 2027-01-12, a shorter lesson ends the family's older rate.
      Payments are 120.75 ahead of the lessons taught.

                               Lessons   Amount
      Scheduled                     21   804.00
      Make-up lessons                3   112.50
      Canceled by the teacher        3  -112.50
      Fees for the year             21   804.00
        taught                      15   603.75
        still to come                6   200.25
      Paid                               724.50
      Balance                             79.50

      Installments
      2027-02-01  79.50

      Lessons
      2026-09-08  Tuesday  45 min  40.25  older rate    taught
      2026-09-15  Tuesday  45 min  40.25  older rate    taught
      2026-09-22  Tuesday  45 min  40.25  older rate    taught
      2026-09-29  Tuesday  45 min  40.25  older rate    taught
      2026-10-06  Tuesday  45 min  40.25  older rate    taught
      2026-10-13  Tuesday  45 min  40.25  older rate    credited
      2026-10-20  Tuesday  45 min  40.25  older rate    taught
      2026-10-27  Tuesday  45 min  40.25  older rate    taught
      2026-11-03  Tuesday  45 min  40.25  older rate    taught
      2026-11-10  Tuesday  45 min  40.25  older rate    credited
      2026-11-17  Tuesday  45 min  40.25  older rate    taught
      2026-11-24  Tuesday  45 min  40.25  older rate    taught
      2026-12-01  Tuesday  45 min  40.25  older rate    taught
      2026-12-08  Tuesday  45 min  40.25  older rate    taught
      2026-12-15  Tuesday  45 min  40.25  older rate    taught
      2027-01-05  Tuesday  45 min  40.25  older rate    taught
      2027-01-08  Friday   45 min  40.25  older rate    taught    make-up for 2026-11-10
      2027-01-12  Tuesday  30 min  32.00  current rate  to come
      2027-01-19  Tuesday  30 min  32.00  current rate  credited
      2027-01-26  Tuesday  30 min  32.00  current rate  to come
      2027-01-26  Tuesday  45 min  40.25  older rate    to come   make-up for 2026-10-13
      2027-01-26  Tuesday  30 min  32.00  current rate  to come   make-up for 2027-01-19
      2027-02-02  Tuesday  30 min  32.00  current rate  to come
      2027-02-09  Tuesday  30 min  32.00  current rate  to come

      To keep this change, add it to the end of the student's "changes":
      \{"from":"2027-01-09","minutes":30,"last_day":"2027-02-09","agreed_on":"2027-01-08"}

      """
  })
}

test "an early make-up is listed and taught by its own date" with scenarios {
  with_tool(() => {
    cancel_for_all("2027-01-19")
    write_file(
      "student",
      """
        \{
          "weekday": "tuesday", "minutes": 30, "first_day": "2026-12-01", "last_day": "2027-02-02",
          "payments": [
            \{"date": "2026-12-01", "amount": 85.34}, \{"date": "2027-01-04", "amount": 85.33}
          ],
          "make_ups": [\{"date": "2027-01-05", "replaces": "2027-01-19"}]
        }
        """,
    )
    expect run_with("--lessons").stdout == """
      Settled as of 2027-01-08.
      30 minutes on Tuesdays, until 2027-02-02.
      Payments are 10.67 ahead of the lessons taught.

                               Lessons  Amount
      Scheduled                      8  256.00
      Make-up lessons                1   32.00
      Canceled by the teacher        1  -32.00
      Fees for the year              8  256.00
        taught                       5  160.00
        still to come                3   96.00
      Paid                              170.67
      Balance                            85.33

      Installments
      2027-02-01  85.33

      Lessons
      2026-12-01  Tuesday  30 min  32.00  current rate  taught
      2026-12-08  Tuesday  30 min  32.00  current rate  taught
      2026-12-15  Tuesday  30 min  32.00  current rate  taught
      2027-01-05  Tuesday  30 min  32.00  current rate  taught
      2027-01-05  Tuesday  30 min  32.00  current rate  taught    make-up for 2027-01-19
      2027-01-12  Tuesday  30 min  32.00  current rate  to come
      2027-01-19  Tuesday  30 min  32.00  current rate  credited
      2027-01-26  Tuesday  30 min  32.00  current rate  to come
      2027-02-02  Tuesday  30 min  32.00  current rate  to come

      """
  })
}

test "the heading names each make-up that has lapsed, and the totals leave it out" with scenarios {
  with_tool(() => {
    write_mina(canceled: ["2027-02-09"], make_ups: [
      make_up_entry("2027-03-20", "2026-10-13"),
      make_up_entry("2027-02-13", "2027-02-09"),
    ])
    expect run_with("--from 2027-02-01 --weekday thursday --last-day 2027-03-18").stdout == """
      Settled as of 2027-01-08.
      45 minutes on Thursdays, until 2027-03-18.
      The family keeps its older rate.
      Payments are 120.75 ahead of the lessons taught.
      The make-up on 2027-02-13 for 2027-02-09 has lapsed.
      The make-up on 2027-03-20 for 2026-10-13 has lapsed.

                               Lessons    Amount
      Scheduled                     26  1,046.50
      Canceled by the teacher        1    -40.25
      Fees for the year             25  1,006.25
        taught                      15    603.75
        still to come               10    402.50
      Paid                                724.50
      Balance                             281.75

      Installments
      2027-02-01  140.88
      2027-03-01  140.87

      To keep this change, add it to the end of the student's "changes":
      \{"from":"2027-02-01","weekday":"thursday","last_day":"2027-03-18","agreed_on":"2027-01-08"}

      """
  })
}

test "a make-up before the first day is named as lapsed" with scenarios {
  with_tool(() => {
    cancel_for_all("2027-01-19")
    write_file(
      "student",
      """
        \{
          "weekday": "tuesday", "minutes": 45, "first_day": "2027-01-12",
          "make_ups": [\{"date": "2027-01-09", "replaces": "2027-01-19"}]
        }
        """,
    )
    expect run_with("").stdout == """
      Settled as of 2027-01-08.
      45 minutes on Tuesdays, until 2027-06-04.
      Payments are level with the lessons taught.
      The make-up on 2027-01-09 for 2027-01-19 has lapsed.

                               Lessons  Amount
      Scheduled                     20  930.00
      Canceled by the teacher        1  -46.50
      Fees for the year             19  883.50
        taught                       0    0.00
        still to come               19  883.50
      Paid                                0.00
      Balance                           883.50

      Installments
      2027-02-01  176.70
      2027-03-01  176.70
      2027-04-01  176.70
      2027-05-01  176.70
      2027-06-01  176.70

      """
  })
}

test "a recorded make-up that's refused says why" with scenarios {
  with_tool(() => {
    write_mina(make_ups: [make_up_entry("2026-10-24", "2026-10-20")])
    expect run_with("")
      == failure(1, "the make-up on 2026-10-24 for 2026-10-20 replaces a date that isn't canceled")

    write_mina(make_ups: [make_up_entry("2027-01-07", "2026-10-13")])
    expect run_with("--from 2027-01-09 --last-day 2027-01-05") == failure(
      1,
      "the last day can't be 2027-01-05, since the lesson on 2027-01-07 is before the change starts",
    )
  })
}

test "a make-up that costs nothing still has its row in the totals" with scenarios {
  with_tool(() => {
    write_file(
      "student",
      `{"weekday": "tuesday", "minutes": 45, "older_rates": [{"minutes": 45, "price": 0}]}`,
    )
    expect run_with("--make-up 2027-01-16 --replaces 2026-10-13").stdout == """
      Settled as of 2027-01-08.
      45 minutes on Tuesdays, until 2027-06-04.
      The family keeps its older rate.
      Payments are level with the lessons taught.

                               Lessons  Amount
      Scheduled                     36    0.00
      Make-up lessons                1    0.00
      Canceled by the teacher        1    0.00
      Fees for the year             36    0.00
        taught                      15    0.00
        still to come               21    0.00
      Paid                                0.00
      Balance                             0.00

      Closing balance: nothing is owed.

      To keep this make-up, add it to the student's "make_ups":
      \{"date":"2027-01-16","replaces":"2026-10-13"}

      """
  })
}
