// Works out which weekday, length, leaving date and rate apply to a student on a given day.
part proofs/terms

import time { Date }
import ./agreement {
  history_by, is_named, is_of_kind, keeps_older_rate, last_day_after, minutes_after, weekday_after,
}
import ./calendar { Weekday }
import ./student { Change, Student, is_changed_by }
import ./studio { ChangeKind, Minutes, Studio }

pub data Ending { from: Date, kind: ChangeKind }

pub type OlderRate = never_had | kept | ended(Ending)

pub data Terms {
  weekday: Weekday,
  minutes: Minutes,
  last_day: Date,  // Never after the end of the year.
  older_rate: OlderRate,
}

// Nobody has lessons after the year ends, so any later leaving date means staying to its end.
fn within_year(studio: Studio, last_day: Date) -> Date { min(last_day, studio.calendar.year.last) }

fn opening_terms(studio: Studio, student: Student) -> Terms {
  Terms {
    weekday: student.weekday,
    minutes: student.minutes,
    last_day: within_year(studio, student.last_day else studio.calendar.year.last),
    older_rate: if student.older_rates is none { :never_had } else { :kept },
  }
}

// This compares terms, so that a change which only restates one of them is of no kind.
fn is_change_of_kind(kind: ChangeKind, before: Terms, after: Terms) -> Bool {
  match kind {
    :weekday => after.weekday != before.weekday
    :longer_lesson => after.minutes > before.minutes
    :shorter_lesson => after.minutes < before.minutes
    :earlier_leaving => after.last_day < before.last_day
    :later_leaving => after.last_day > before.last_day
  }
}

// The change sets one of the terms that the policy mentions, in either direction.
pub spec fn touches_policy(studio: Studio, change: Change) -> Bool {
  policy = studio.older_rate_ends_on
  (change.weekday is not none and policy.has(:weekday))
    or (change.minutes is not none and (policy.has(:longer_lesson) or policy.has(:shorter_lesson)))
    or (change.last_day is not none
      and (policy.has(:earlier_leaving) or policy.has(:later_leaving)))
}

fn changed_terms(studio: Studio, before: Terms, change: Change) -> Terms {
  Terms {
    weekday: change.weekday else before.weekday,
    minutes: change.minutes else before.minutes,
    last_day: within_year(studio, change.last_day else before.last_day),
    older_rate: before.older_rate,
  }
}

// Applies the policy to terms that come into force on the day `from`.
fn older_rate_under(studio: Studio, before: Terms, after: Terms, from: Date) -> OlderRate {
  if before.older_rate is not :kept { return before.older_rate }

  kind = studio.older_rate_ends_on.first_where(named => is_change_of_kind(named, before, after))
    else return :kept
  :ended(Ending { from, kind })
}

// The ending gives the date and the kind of the first change that the policy names.
spec fn is_first_named(
  studio: Studio,
  student: Student,
  history: [Change],
  ending: Ending,
) -> Bool {
  student.older_rates is not none
    and studio.older_rate_ends_on.has(ending.kind)
    and is_of_kind(studio, student, history, ending.from, ending.kind)
    and (any change in history { change.from == ending.from })
    and every change in history {
      ending.from <= change.from or not is_named(studio, student, history, change.from)
    }
}

// The weekday, length and last day are those that the enrollment and these changes leave in force.
spec fn are_set_by(studio: Studio, student: Student, history: [Change], terms: Terms) -> Bool {
  terms.weekday == weekday_after(student, history)
    and terms.minutes == minutes_after(student, history)
    and terms.last_day == last_day_after(studio, student, history)
}

// Those terms are right, and the older rate is kept or ended as the policy says.
pub spec fn are_agreed(studio: Studio, student: Student, history: [Change], terms: Terms) -> Bool {
  are_set_by(studio, student, history, terms) and match terms.older_rate {
    :never_had => student.older_rates is none
    :kept => keeps_older_rate(studio, student, history)
    :ended(ending) => is_first_named(studio, student, history, ending)
  }
}

fn terms_after(studio: Studio, student: Student, history: [Change]) -> Terms {
  proved require is_in_date_order(history)
  claim are_agreed(studio, student, history, result)
  claim student.older_rates is none
    or result.older_rate is :kept
    or any change in history { touches_policy(studio, change) }

  var in_force = opening_terms(studio, student), agreed = in_force
  spec var applied = 0  // How many of the changes `in_force` has taken in.
  for at, change in history {
    invariant 0 <= applied <= at and is_between_dates(history, applied)
    invariant applied == at or (at < history.size and history[applied].from == history[at].from)

    // `in_force` stays as it was the day before, while `agreed` takes in the date's changes.
    invariant are_set_by(studio, student, history[..applied], in_force)
    invariant are_set_by(studio, student, history[..at], agreed)
    invariant is_judged(studio, student, history, applied, in_force.older_rate)

    agreed = changed_terms(studio, agreed, change)

    // Changes with one date take effect together, so the policy only sees what they add up to.
    if history.get(at + 1)?.from == change.from { continue }
    proof date_is_judged(studio, student, history, applied, at + 1, in_force, agreed)
    agreed.older_rate = older_rate_under(studio, in_force, agreed, change.from)
    in_force = agreed
    spec applied = at + 1
  }

  in_force
}

fn changes_started_by(student: Student, day: Date) -> List<Change> {
  claim result == history_by(student, day)
  claim is_in_date_order(result)

  student.changes.filter(change => change.from <= day).sorted_by(change => change.from)
}

// A change that starts after `day` is never looked at, which is why a past lesson keeps its price.
pub fn terms_on(studio: Studio, student: Student, day: Date) -> Terms {
  claim are_agreed(studio, student, history_by(student, day), result)
  claim if student.older_rates is not none and result.older_rate is not :kept {
    any change in student.changes { change.from <= day and touches_policy(studio, change) }
  }

  terms_after(studio, student, changes_started_by(student, day))
}

pub proof fn earlier_terms_are_kept(
  studio: Studio,
  student: Student,
  changed: Student,
  change: Change,
  day: Date,
) {
  require is_changed_by(student, changed, change)
  require day < change.from
  claim terms_on(studio, changed, day) == terms_on(studio, student, day)
}
