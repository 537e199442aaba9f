// Refuses records that would give a family a wrong bill if they were taken as they are.
import time { Date }
import ./agreement {
  can_add, charges_for, has_sound_dates, has_sound_make_ups, is_after_leaving, is_canceled_day,
  is_enrolled, is_sound_calendar,
}
import ./calendar { Calendar, weekday_of }
import ./lessons { Lesson, is_canceled_on }
import ./student { Change, MakeUp, Student }
import ./studio { Studio }
import ./timeline { read_entries }

pub type Refusal =
  | backdated_change(from: Date)
  | backdated_agreement(agreed_on: Date)
  | leaving_date_replaced(by_change_from: Date)
  | change_outside_year(from: Date)
  | lesson_after_leaving(lesson: Date, last_day: Date)
  | empty_enrollment(first_day: Date, last_day: Date)
  | future_payment(date: Date)
  | stray_cancellation(date: Date)
  | closure_outside_year(first_day: Date)
  | cancellation_outside_year(date: Date)
  | bad_make_up(MakeUp, MakeUpFault)

pub table MakeUpFault | reason: Literal {
  nothing_canceled    | "replaces a date that isn't canceled"
  on_replaced_day     | "is on the very date that it replaces"
  outside_year        | "isn't within the studio's year"
  on_closed_day       | "is on a day when the studio is closed"
  charged_twice       | "would be the second that's charged for that lesson"
  backdated           | "has to be booked for a day after today"
  on_canceled_day     | "can't be booked, since that day is canceled"
  would_lapse         | "would lapse, since it's outside the enrollment or replaces no lesson"
}

Refusal is Shown {
  fn text(self) -> LogLine {
    match self {
      :backdated_change(from) => "a new change has to start after today, and not on {from}"
      :backdated_agreement(day) => "a new change can't have been agreed before today, on {day}"
      :leaving_date_replaced(from) =>
        "the change from {from} would replace this last day with its own"
      :change_outside_year(from) => "the change from {from} doesn't start within the studio's year"
      :lesson_after_leaving(lesson, last_day) =>
        "the last day can't be {last_day}, since the lesson on {lesson} is before the change starts"
      :empty_enrollment(first_day, last_day) =>
        "the enrollment from {first_day} to {last_day} has no day in the studio's year"
      :future_payment(date) => "the payment on {date} is dated after today"
      :stray_cancellation(date) => "the student had no lesson to cancel on {date}"
      :closure_outside_year(first_day) =>
        "the closure from {first_day} has no day in the studio's year"
      :cancellation_outside_year(date) =>
        "the studio's cancellation on {date} isn't within its year"
      :bad_make_up(make_up, fault) =>
        "the make-up on {make_up.date} for {make_up.replaces} {fault.reason}"
    }
  }
}

pub fn check_new_change(studio: Studio, student: Student, change: Change, today: Date) {
  claim succeeds == can_add(studio, student, change, today)

  if change.from <= today { fail Refusal.backdated_change(change.from) }
  if change.agreed_on is some(day) and day < today { fail Refusal.backdated_agreement(day) }
  if change.last_day is none { return }

  // Otherwise a family that has just given notice would have its lessons start up again.
  for recorded in read_entries(studio, student).changes {
    if recorded.last_day is not none and recorded.from > change.from {
      fail Refusal.leaving_date_replaced(recorded.from)
    }
  }
}

pub fn check_new_make_up(studio: Studio, student: Student, make_up: MakeUp, today: Date) {
  claim succeeds == (today < make_up.date and not is_canceled_day(studio, student, make_up.date))

  if make_up.date <= today { fail Refusal.bad_make_up(make_up, :backdated) }
  if is_canceled_on(studio, student, make_up.date) {
    fail Refusal.bad_make_up(make_up, :on_canceled_day)
  }
}

// A date's year is most likely mistyped, and every family would pay for lessons that it never had.
pub fn check_calendar(calendar: Calendar) {
  claim succeeds == is_sound_calendar(calendar)

  for closure in calendar.closed {
    if max(closure.first, calendar.year.first) > min(closure.last, calendar.year.last) {
      fail Refusal.closure_outside_year(closure.first)
    }
  }

  for day in calendar.canceled {
    if not calendar.year.has(day) { fail Refusal.cancellation_outside_year(day) }
  }
}

// One of the dates is most likely mistyped, and the family would be refunded all that it has paid.
pub fn check_enrollment(calendar: Calendar, student: Student) {
  claim succeeds == is_enrolled(calendar, student)

  first_day = student.first_day else calendar.year.first
  last_day = student.last_day else calendar.year.last
  if max(first_day, calendar.year.first) > min(last_day, calendar.year.last) {
    fail Refusal.empty_enrollment(first_day, last_day)
  }
}

fn fault_of(studio: Studio, student: Student, make_up: MakeUp) -> MakeUpFault? {
  MakeUp { date, replaces } = make_up
  if not is_canceled_on(studio, student, replaces) { return :nothing_canceled }
  if date == replaces { return :on_replaced_day }
  if not studio.calendar.year.has(date) { return :outside_year }
  if not studio.calendar.is_open(date) { return :on_closed_day }

  none
}

// This goes for canceled and lapsed make-ups too.
pub fn check_make_ups(studio: Studio, student: Student) {
  claim succeeds == has_sound_make_ups(studio, student)

  for make_up in student.make_ups {
    if fault_of(studio, student, make_up) is some(fault) {
      fail Refusal.bad_make_up(make_up, fault)
    }
  }
}

// A lesson is only credited once, so a second make-up would have the family pay for it twice.
pub fn check_made_up_once(lessons: [Lesson]) {
  claim succeeds == every day: Date { charges_for(lessons, day) <= 1 }

  var made_up = Set<Date>()
  for at, lesson in lessons {
    invariant every day: Date {
      charges_for(lessons[..at], day) == if made_up.has(day) { 1 } else { 0 }
    }

    replaces = lesson.replaces else continue
    if lesson.is_canceled { continue }
    if made_up.has(replaces) {
      fail Refusal.bad_make_up(MakeUp { date: lesson.date, replaces }, :charged_twice)
    }

    made_up.add(replaces)
  }
}

// An earlier weekday counts too, since a change can move a student off a day that was canceled.
// So does a lapsed make-up, for the same reason.
fn could_be_lesson_day(calendar: Calendar, student: Student, day: Date) -> Bool {
  weekday = weekday_of(day)
  calendar.year.has(day)
    and (student.weekday == weekday
      or student.changes.any(change => change.weekday == weekday)
      or student.make_ups.any(make_up => make_up.date == day))
}

// These dates are most likely mistyped, and would silently reprice a year or lose a credit.
pub fn check_dates(calendar: Calendar, student: Student, today: Date) {
  claim succeeds == has_sound_dates(calendar, student, today)

  for change in student.changes {
    if not calendar.year.has(change.from) { fail Refusal.change_outside_year(change.from) }
  }

  for payment in student.payments {
    if payment.date > today { fail Refusal.future_payment(payment.date) }
  }

  for day in student.canceled {
    if not could_be_lesson_day(calendar, student, day) { fail Refusal.stray_cancellation(day) }
  }
}

// A change can't take back the lessons before its start, so the family would be charged for one
// after the day that it says it left.
pub fn check_leaving_dates(changes: [Change], lessons: [Lesson]) {
  claim fails == any lesson in lessons {
    not lesson.is_canceled and is_after_leaving(changes, lesson.date)
  }

  for change in changes {
    last_day = change.last_day else continue
    for lesson in lessons {
      if last_day < lesson.date < change.from and not lesson.is_canceled {
        fail Refusal.lesson_after_leaving(lesson.date, last_day)
      }
    }
  }
}
