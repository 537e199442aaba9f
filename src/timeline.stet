// Reads the entries in a student's `changes` in the order listed, to find what they really set.
import time { Date }
import ./agreement {
  effective_changes, full_timeline, left_by, set_by, starting_before, with_entry,
}
import ./calendar { Weekday }
import ./student { Change, Student }
import ./studio { Minutes, Rates, Studio }
import ./terms { Terms, changed_terms, terms_after }

// What a student signed up for, before any change.
pub data Enrollment {
  weekday: Weekday,
  minutes: Minutes,
  first_day: Date?,
  last_day: Date?,
  older_rates: Rates?,
}

// A Student has the entries as they were listed. A Timeline has just what they set, without the
// terms that were overridden, called off or only restated, so each change can be taken at its word.
pub data Timeline { enrollment: Enrollment, changes: List<Change> }
  where every at in 1..changes.size { changes[at - 1].from <= changes[at].from }

pub fn read_entries(studio: Studio, student: Student) -> Timeline {
  claim identical(result, full_timeline(studio, student))

  Student { weekday, minutes, first_day, last_day, older_rates, .. } = student
  enrollment = Enrollment { weekday, minutes, first_day, last_day, older_rates }
  var changes = List<Change>()
  for at, entry in student.changes {
    invariant changes == effective_changes(studio, enrollment, student.changes[..at])

    var next = changes.filter(change => change.from < entry.from)
    before = terms_after(studio, enrollment, next)
    alongside = changes.filter(change => change.from == entry.from)
    next += alongside.filter_map(earlier => remainder_of(earlier, entry))
    if new_part_of(studio, before, entry) is some(change) { next.push(change) }

    next += changes.filter(change => entry.from < change.from)
    prove new_part_of(studio, before, entry)
      == set_by(studio, enrollment, starting_before(changes, entry.from), entry)
    prove alongside.filter_map(earlier => remainder_of(earlier, entry))
      == alongside.filter_map(change => left_by(entry, change))
    prove next == with_entry(studio, enrollment, changes, entry)
    changes = next
  }

  Timeline { enrollment, changes }
}

// The change with just the terms that are chosen, or none if that leaves it nothing to set.
fn part_of(change: Change, has_weekday: Bool, has_minutes: Bool, has_last_day: Bool) -> Change? {
  weekday = if has_weekday { change.weekday } else { none }
  minutes = if has_minutes { change.minutes } else { none }
  last_day = if has_last_day { change.last_day } else { none }
  if weekday is none and minutes is none and last_day is none { return none }

  Change { ..change, weekday, minutes, last_day }
}

// An entry takes each term that it names away from one that's listed before it with the same start.
fn remainder_of(earlier: Change, entry: Change) -> Change? {
  claim result == left_by(entry, earlier)

  part_of(earlier, entry.weekday is none, entry.minutes is none, entry.last_day is none)
}

// An entry only sets the terms that it gives a value other than the one just before its start.
fn new_part_of(studio: Studio, before: Terms, entry: Change) -> Change? {
  after = changed_terms(studio, before, entry)
  part_of(
    entry,
    after.weekday != before.weekday,
    after.minutes != before.minutes,
    after.last_day != before.last_day,
  )
}
