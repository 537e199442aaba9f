// The library's entry points, which settle a student's year as of the end of a given day.
// The terms in their claims are defined in agreement/, and promises.stet has the other claims.
part promises, proofs/tuition

import time { Date }
import ./agreement {
  account_for_make_ups, adds_up, call_off_restores, calls_off, can_add, can_settle, charges_for,
  cover_lesson_days, days_agree, effective_changes, enrollment_of, final_terms_agree,
  follow_calendar, follows_agreement, follows_make_ups, full_timeline, full_timelines_agree,
  has_lapsed, has_lesson_to_blame, has_no_backdating, has_sound_make_ups, is_as_agreed,
  is_canceled_day, is_charged, is_fairly_priced, is_itemized, is_lesson_day, is_lesson_for,
  is_listed_alike, is_never_dearer, is_of_kind, is_out_of_reach, is_paid_for_once, is_payable,
  is_recorded, is_spread, is_still_due, is_tally_of, later_entries_build_alike, make_up_timeline,
  make_up_timelines_agree, records_agree_until, regular_lessons_agree, starting_before,
  timeline_that_prices,
}
import ./installments { Plan, plan_for }
import ./lessons { Lesson, Recount, recount }
import ./make_ups { Schedule, with_make_ups }
import ./money { Money }
import ./refusals { Refusal }
import ./student { Change, MakeUp, Student }
import ./studio { Studio }
import ./terms { Terms }
import ./timeline { Enrollment }

pub data Tally { lessons: Int, amount: Money }

pub data Settlement {
  as_of: Date,
  lessons: List<Lesson>,  // The whole year's, with the make-ups, in date order.
  lapsed: List<MakeUp>,   // These make-ups are neither listed, counted nor charged.
  taught: Tally,          // On or before `as_of`.
  to_come: Tally,
  credited: Tally,  // Canceled by the teacher, so they're in neither of the other two.
  make_ups: Tally,  // Each is also in one of the three above.
  fees: Money,      // For the lessons taught and to come.
  paid: Money,
  terms: Terms,  // Once every change has started, even one that starts after the last lesson.
  plan: Plan,
}

// How far the payments are ahead of the lessons taught. It's negative if the family is behind.
pub fn Settlement.ahead_by(self) -> Money { @paid - @taught.amount }

// Settles the year as it stands. Call it before the year begins to get the first installments.
pub fn settle(studio: Studio, student: Student, today: Date) -> Settlement {
  claim succeeds == can_settle(studio, student, today)
  claim if succeeds { adds_up(result, student.payments) }
  claim if succeeds { is_itemized(result, today) }
  claim if succeeds { follow_calendar(studio, student, result.lessons) }
  claim if succeeds { is_payable(result, studio.calendar.year.last, today) }
  claim if succeeds { is_spread(studio, result.plan, result.terms.last_day, today) }
  claim if succeeds { follows_agreement(studio, student, result) }
  claim if succeeds { has_lesson_to_blame(student, result) } by {
    ending_has_its_lesson(studio, student, result)
  }

  claim if succeeds { is_never_dearer(studio, student, result.lessons) }
  claim if succeeds { follows_make_ups(studio, student, result) }
  claim if succeeds { is_paid_for_once(result.lessons) } by {
    lessons_are_paid_for_once(studio, student, result)
  }

  refusals.check_calendar(studio.calendar)
  refusals.check_enrollment(studio.calendar, student)
  refusals.check_make_ups(studio, student)
  refusals.check_dates(studio.calendar, student, today)
  Recount { timeline, lessons: regular, terms } = recount(studio, student)
  Schedule { lessons, lapsed } = with_make_ups(studio, student, timeline, regular)
  refusals.check_made_up_once(lessons)
  proof charged_days_are_listed(studio, student, lessons, lapsed)
  refusals.check_leaving_dates(timeline.changes, lessons)

  taught = tally(lessons, lesson => not lesson.is_canceled and lesson.date <= today)
  to_come = tally(lessons, lesson => not lesson.is_canceled and lesson.date > today)
  credited = tally(lessons, lesson => lesson.is_canceled)
  make_ups = tally(lessons, lesson => lesson.is_make_up())

  fees = taught.amount + to_come.amount
  paid = student.payments.sum(payment => Money(payment.amount))
  plan = remaining_plan(studio, fees - paid, terms.last_day, today)
  Settlement {
    as_of: today,
    lessons,
    lapsed,
    taught,
    to_come,
    credited,
    make_ups,
    fees,
    paid,
    terms,
    plan,
  }
}

// Settles the year with one more change, which has to start after today. To keep the change, use
// `student.with_change(change)` from then on.
pub fn resettle(studio: Studio, student: Student, change: Change, today: Date) -> Settlement {
  claim succeeds
    == (can_add(studio, student, change, today)
      and can_settle(studio, student.with_change(change), today))

  // So every claim on `settle` holds here too.
  claim if succeeds {
    if settle(studio, student.with_change(change), today) returns settled { result == settled }
  }

  refusals.check_new_change(studio, student, change, today)
  settle(studio, student.with_change(change), today)
}

// Settles the year with one more make-up, which has to be after today, and neither canceled nor
// lapsed. To keep the make-up, use `student.with_make_up(make_up)` from then on.
pub fn book_make_up(studio: Studio, student: Student, make_up: MakeUp, today: Date) -> Settlement {
  spec booked = student.with_make_up(make_up)

  claim succeeds
    == (today < make_up.date
      and is_charged(studio, booked, make_up)
      and can_settle(studio, booked, today))
  claim if succeeds {
    if settle(studio, booked, today) returns settled { result == settled }
  }

  claim if succeeds {
    any lesson in result.lessons { is_lesson_for(lesson, make_up) and not lesson.is_canceled }
  } by {
    make_up_is_listed(studio, booked, result.lessons, result.lapsed, make_up)
  }

  with_booking = student.with_make_up(make_up)
  refusals.check_new_make_up(studio, with_booking, make_up, today)
  settlement = settle(studio, with_booking, today)
  if settlement.lapsed.has(make_up) { fail Refusal.bad_make_up(make_up, :would_lapse) }

  settlement
}

fn tally(lessons: [Lesson], is_counted: fn(Lesson) -> Bool) -> Tally {
  claim is_tally_of(result, lessons, is_counted)

  counted = lessons.filter(is_counted)
  Tally { lessons: counted.size, amount: counted.sum(lesson => Money(lesson.price)) }
}

fn remaining_plan(studio: Studio, balance: Money, last_day: Date, today: Date) -> Plan {
  claim is_spread(studio, result, last_day, today)

  plan_for(balance, remaining_due_dates(studio, last_day, today))
}

// A family that stays all year keeps the studio's whole schedule, even if it runs on into the
// summer. One that leaves early has to be paid up by its last day.
fn remaining_due_dates(studio: Studio, last_day: Date, today: Date) -> List<Date> {
  claim every day: Date {
    result.has(day) == is_still_due(studio, last_day, today, day)
  }

  claim every at, day in result {
    every earlier in result[..at] { earlier < day }
  }

  stays_all_year = last_day == studio.calendar.year.last
  studio.billing.due_dates().filter(due => due > today and (stays_all_year or due <= last_day))
}
