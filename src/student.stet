// One student's year: how it began, and what has happened since.
import json { Json }
import time { Date }
import ./calendar { Weekday }
import ./money { Transfer }
import ./studio { Minutes, Rates }

// Sets one or more of the terms, for the lessons on or after `from`.
pub data Change {
  from: Date,
  weekday: Weekday? = none,
  minutes: Minutes? = none,
  last_day: Date? = none,
  agreed_on: Date? = none,  // With none, the change counts as made just before it starts.
} where weekday is not none or minutes is not none or last_day is not none, "changes nothing"

// A change that's agreed on a day comes after that day's lessons.
pub fn Change.is_made_by(self, day: Date) -> Bool {
  @from <= day or (@agreed_on is some(agreed) and agreed < day)
}

// A refund that the studio has paid out is a negative payment.
pub data Payment { date: Date, amount: Transfer }

// A lesson that's taught on `date`, in place of the regular one that was canceled on `replaces`.
pub data MakeUp { date: Date, replaces: Date }

// The weekday, length and last day are those that the student enrolled with. Add to `changes` in
// place of editing them, since an edit would rewrite the lessons that were already taught.
pub data Student {
  weekday: Weekday,
  minutes: Minutes,
  first_day: Date? = none,  // For a student who joined after the year began.
  last_day: Date? = none,   // For a student who planned from the start to leave early.
  older_rates: Rates? = none,
  canceled: List<Date> = [],  // Days on which the teacher canceled just this student's lesson.
  payments: List<Payment> = [],
  changes: List<Change> = [],   // In the order agreed, since one can call off an earlier one.
  make_ups: List<MakeUp> = [],  // In any order.
}

pub fn Student.with_change(self, change: Change) -> Student {
  claim identical(result, Student { ..self, changes: result.changes })
  claim result.changes == @changes + [change]

  Student { ..self, changes: @changes + [change] }
}

pub fn Student.with_make_up(self, make_up: MakeUp) -> Student {
  claim identical(result, Student { ..self, make_ups: result.make_ups })
  claim result.make_ups == @make_ups + [make_up]

  Student { ..self, make_ups: @make_ups + [make_up] }
}

// The records without the changes that were made after this day's lessons.
pub fn Student.as_of(self, day: Date) -> Student {
  Student { ..self, changes: @changes.filter(change => change.is_made_by(day)) }
}

Student is Json
Change is Json
MakeUp is Json
