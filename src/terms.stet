// Works out which weekday, length, leaving date and rate apply to a student on a given day.
part proofs/terms

import time { Date }
import ./agreement {
  are_agreed, are_set_by, calls_off, effective_changes, eve_of, has_lesson_between, has_moved_on,
  has_no_backdating, history_by, history_then, in_effect, in_effect_on, is_lesson_day,
  is_made_after, is_named, is_of_kind, is_overtaken, is_teaching_day, is_within_stay,
  keeps_older_rate, last_day_after, last_lesson_before, left_by, minutes_after, records_on, set_by,
  weekday_after, with_entry,
}
import ./calendar { Weekday, weekday_of }
import ./student { Change, MakeUp, Student }
import ./studio { ChangeKind, Minutes, Studio }

pub data Ending { from: Date, kind: ChangeKind }

pub type OlderRate = never_had | kept | ended(Ending)

pub data Terms {
  weekday: Weekday,
  minutes: Minutes,
  last_day: Date,  // Never after the end of the year.
  older_rate: OlderRate,
}

// Nobody has lessons after the year ends, so any later leaving date means staying to its end.
fn within_year(studio: Studio, last_day: Date) -> Date { min(last_day, studio.calendar.year.last) }

pub fn opening_terms(studio: Studio, student: Student) -> Terms {
  Terms {
    weekday: student.weekday,
    minutes: student.minutes,
    last_day: within_year(studio, student.last_day else studio.calendar.year.last),
    older_rate: if student.older_rates is none { :never_had } else { :kept },
  }
}

pub fn has_lesson(studio: Studio, student: Student, terms: Terms, day: Date) -> Bool {
  claim result == (day <= terms.last_day and is_teaching_day(studio, student, terms.weekday, day))

  first_day = student.first_day else studio.calendar.year.first
  weekday_of(day) == terms.weekday
    and first_day <= day <= terms.last_day
    and studio.calendar.is_open(day)
}

fn changed_terms(studio: Studio, before: Terms, change: Change) -> Terms {
  Terms {
    weekday: change.weekday else before.weekday,
    minutes: change.minutes else before.minutes,
    last_day: within_year(studio, change.last_day else before.last_day),
    older_rate: before.older_rate,
  }
}

fn terms_after(studio: Studio, student: Student, history: [Change]) -> Terms {
  claim are_set_by(studio, student, history, result)

  var terms = opening_terms(studio, student)
  for change in history { terms = changed_terms(studio, terms, change) }

  terms
}

// The change with just the terms that are chosen, or none if that leaves it nothing to set.
fn part_of(change: Change, has_weekday: Bool, has_minutes: Bool, has_last_day: Bool) -> Change? {
  weekday = if has_weekday { change.weekday } else { none }
  minutes = if has_minutes { change.minutes } else { none }
  last_day = if has_last_day { change.last_day } else { none }
  if weekday is none and minutes is none and last_day is none { return none }

  Change { ..change, weekday, minutes, last_day }
}

// An entry takes each term that it names away from one that's listed before it with the same start.
fn remainder_of(earlier: Change, entry: Change) -> Change? {
  claim result == left_by(entry, earlier)

  part_of(earlier, entry.weekday is none, entry.minutes is none, entry.last_day is none)
}

// An entry only sets the terms that it gives a value other than the one just before its start.
fn new_part_of(studio: Studio, before: Terms, entry: Change) -> Change? {
  after = changed_terms(studio, before, entry)
  part_of(
    entry,
    after.weekday != before.weekday,
    after.minutes != before.minutes,
    after.last_day != before.last_day,
  )
}

// The records without the terms that were overridden, called off or only restated. The rest of this
// module takes each change at its word, so give it these records.
pub fn with_effective_changes(studio: Studio, student: Student) -> Student {
  claim identical(result, in_effect(studio, student))

  var changes = List<Change>()  // In order of their starts.
  for at, entry in student.changes {
    invariant changes == effective_changes(studio, student, student.changes[..at])

    var next = changes.filter(change => change.from < entry.from)
    before = terms_after(studio, student, next)
    alongside = changes.filter(change => change.from == entry.from)
    next += alongside.filter_map(earlier => remainder_of(earlier, entry))
    if new_part_of(studio, before, entry) is some(change) { next.push(change) }

    next += changes.filter(change => entry.from < change.from)
    prove new_part_of(studio, before, entry)
      == set_by(studio, student, changes.filter(change => change.from < entry.from), entry)
    prove alongside.filter_map(earlier => remainder_of(earlier, entry))
      == alongside.filter_map(change => left_by(entry, change))
    prove next == with_entry(studio, student, changes, entry)
    changes = next
  }

  Student { ..student, changes }
}

// These terms give a lesson on or after `from` that a student who left on `last_day` would miss.
fn drops_lesson(
  studio: Studio,
  student: Student,
  terms: Terms,
  last_day: Date,
  from: Date,
) -> Bool {
  claim if terms.weekday == weekday_after(student, history_by(student, from)) {
    result == has_lesson_between(studio, student, from, last_day, terms.last_day)
  }

  first = max(from.day_number(), last_day.day_number() + 1)
  for number in first..terms.last_day.day_number() + 1 {
    invariant every day: Date {
      if first <= day.day_number() < number {
        not is_teaching_day(studio, student, terms.weekday, day)
      }
    }

    if has_lesson(studio, student, terms, Date.from_day_number(number)) { return true }
  }

  false
}

// What the policy compares a day's terms with. Both start as the terms of the enrollment.
pub data Past { day_before: Terms, last_lesson: Terms }

// A weekday or a length only counts once a lesson has it, and a last day if it drops or adds one.
// Canceled lessons count, or canceling one could reprice others that were already taught.
fn is_change_of_kind(
  studio: Studio,
  student: Student,
  past: Past,
  terms: Terms,
  day: Date,
  kind: ChangeKind,
) -> Bool {
  claim if leads_up_to(studio, student, past, day)
      and are_set_by(studio, student, history_by(student, day), terms) {
    result == is_of_kind(studio, student, day, kind)
  }

  Past { day_before, last_lesson } = past
  match kind {
    :weekday => terms.weekday != last_lesson.weekday and has_lesson(studio, student, terms, day)
    :longer_lesson =>
      terms.minutes > last_lesson.minutes and has_lesson(studio, student, terms, day)
    :shorter_lesson =>
      terms.minutes < last_lesson.minutes and has_lesson(studio, student, terms, day)
    :earlier_leaving => {
      staying = Terms { ..terms, last_day: day_before.last_day }
      drops_lesson(studio, student, staying, terms.last_day, day)
    }
    :later_leaving => drops_lesson(studio, student, terms, day_before.last_day, day)
  }
}

// Applies the policy to the terms that are in force on this day.
fn older_rate_under(
  studio: Studio,
  student: Student,
  past: Past,
  terms: Terms,
  day: Date,
) -> OlderRate {
  if past.day_before.older_rate is not :kept { return past.day_before.older_rate }

  kind = studio.older_rate_ends_on.first_where(
    named => is_change_of_kind(studio, student, past, terms, day, named)
  ) else return :kept
  :ended(Ending { from: day, kind })
}

// This is how the days before `day` leave things.
pub spec fn leads_up_to(studio: Studio, student: Student, past: Past, day: Date) -> Bool {
  at_last_lesson = history_then(student, last_lesson_before(studio, student, day))
  are_set_by(studio, student, at_last_lesson, past.last_lesson) and match eve_of(studio, day) {
    some(eve) => are_agreed(studio, student, eve, past.day_before)
    none => day == studio.calendar.year.first and past.day_before == opening_terms(studio, student)
  }
}

fn changes_started_by(student: Student, day: Date) -> List<Change> {
  claim result == history_by(student, day)

  student.changes.filter(change => change.from <= day).sorted_by(change => change.from)
}

// A change that starts after `day` is never looked at, which is why a past lesson keeps its price.
// The older rate is still the enrollment's.
fn terms_before_policy(studio: Studio, student: Student, day: Date) -> Terms {
  claim are_set_by(studio, student, history_by(student, day), result)

  terms_after(studio, student, changes_started_by(student, day))
}

pub fn is_enrolled_on(studio: Studio, student: Student, day: Date) -> Bool {
  claim result == is_within_stay(studio, student, day)

  (student.first_day else day) <= day <= terms_before_policy(studio, student, day).last_day
}

pub fn terms_on(studio: Studio, student: Student, past: Past, day: Date) -> Terms {
  proved require leads_up_to(studio, student, past, day)
  claim are_agreed(studio, student, day, result)

  terms = terms_before_policy(studio, student, day)
  Terms { ..terms, older_rate: older_rate_under(studio, student, past, terms, day) }
}

// The terms of this day's regular lesson, if there is one.
pub fn lesson_terms_on(studio: Studio, student: Student, date: Date) -> Terms? {
  claim (result is not none) == is_lesson_day(studio, student, date)
  claim if result is some(terms) { are_agreed(studio, student, date, terms) }

  days = studio.calendar.year.first.through(date)
  enrolled = opening_terms(studio, student)
  var past = Past { day_before: enrolled, last_lesson: enrolled }
  for at, day in days {
    invariant at == days.size or leads_up_to(studio, student, past, days[at])
    invariant at == 0 or are_agreed(studio, student, days[at - 1], past.day_before)

    past.day_before = terms_on(studio, student, past, day)
    if has_lesson(studio, student, past.day_before, day) { past.last_lesson = past.day_before }
  }

  terms = past.day_before
  if has_lesson(studio, student, terms, date) { terms } else { none }
}
