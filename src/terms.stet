// Works out which weekday, length, leaving date and rate apply to a student on a given day.
import time { Date }
import ./calendar { Weekday }
import ./student { Change, Student }
import ./studio { ChangeKind, Minutes, Studio }

pub data Ending { from: Date, kind: ChangeKind }

pub type OlderRate = never_had | kept | ended(Ending)

pub data Terms {
  weekday: Weekday,
  minutes: Minutes,
  last_day: Date,  // Never after the end of the year.
  older_rate: OlderRate,
}

// Nobody has lessons after the year ends, so any later leaving date means staying to its end.
fn within_year(studio: Studio, last_day: Date) -> Date { min(last_day, studio.calendar.year.last) }

fn opening_terms(studio: Studio, student: Student) -> Terms {
  Terms {
    weekday: student.weekday,
    minutes: student.minutes,
    last_day: within_year(studio, student.last_day else studio.calendar.year.last),
    older_rate: if student.older_rates is none { :never_had } else { :kept },
  }
}

// This compares terms, so that a change which only restates one of them is of no kind.
fn is_change_of_kind(kind: ChangeKind, before: Terms, after: Terms) -> Bool {
  match kind {
    :weekday => after.weekday != before.weekday
    :longer_lesson => after.minutes > before.minutes
    :shorter_lesson => after.minutes < before.minutes
    :earlier_leaving => after.last_day < before.last_day
    :later_leaving => after.last_day > before.last_day
  }
}

fn changed_terms(studio: Studio, before: Terms, change: Change) -> Terms {
  after = Terms {
    weekday: change.weekday else before.weekday,
    minutes: change.minutes else before.minutes,
    last_day: within_year(studio, change.last_day else before.last_day),
    older_rate: before.older_rate,
  }

  if before.older_rate is not :kept { return after }

  kind = studio.older_rate_ends_on.first_where(named => is_change_of_kind(named, before, after))
    else return after
  Terms { ..after, older_rate: :ended(Ending { from: change.from, kind }) }
}

fn terms_after(studio: Studio, opening: Terms, changes: [Change]) -> Terms {
  var terms = opening
  for change in changes.sorted_by(change => change.from) {
    terms = changed_terms(studio, terms, change)
  }

  terms
}

fn changes_started_by(student: Student, day: Date) -> List<Change> {
  student.changes.filter(change => change.from <= day)
}

// A change that starts after `day` is never looked at, which is why a past lesson keeps its price.
pub fn terms_on(studio: Studio, student: Student, day: Date) -> Terms {
  terms_after(studio, opening_terms(studio, student), changes_started_by(student, day))
}

pub spec fn is_changed_by(student: Student, changed: Student, change: Change) -> Bool {
  identical(changed, Student { ..student, changes: changed.changes })
    and changed.changes == student.changes + [change]
}

pub proof fn earlier_terms_are_kept(
  studio: Studio,
  student: Student,
  changed: Student,
  change: Change,
  day: Date,
) {
  require is_changed_by(student, changed, change)
  require day < change.from
  claim terms_on(studio, changed, day) == terms_on(studio, student, day)

  prove identical(changes_started_by(changed, day), changes_started_by(student, day))
  prove opening_terms(studio, changed) == opening_terms(studio, student)
  prove terms_after(studio, opening_terms(studio, changed), changes_started_by(changed, day))
    == terms_after(studio, opening_terms(studio, student), changes_started_by(student, day))
  prove terms_on(studio, changed, day)
    == terms_after(studio, opening_terms(studio, changed), changes_started_by(changed, day))
}
