// What the entries in a student's `changes` come to, once each is read against those before it.
part of agreement

// What's left of an entry once a later one with the same start has wiped the terms that it names.
pub spec fn left_by(later: Change, entry: Change) -> Change? {
  weekday = if later.weekday is none { entry.weekday } else { none }
  minutes = if later.minutes is none { entry.minutes } else { none }
  last_day = if later.last_day is none { entry.last_day } else { none }
  if weekday is none and minutes is none and last_day is none { return none }

  Change { ..entry, weekday, minutes, last_day }
}

spec fn are_in_order(changes: [Change]) -> Bool {
  every at, change in changes {
    every earlier in changes[..at] { earlier.from <= change.from }
  }
}

// What an entry sets: the terms that it gives a value other than the one that this history leaves.
pub spec fn set_by(
  studio: Studio,
  enrollment: Enrollment,
  history: [Change],
  entry: Change,
) -> Change? {
  is_same_last_day = entry.last_day is some(day)
    and min(day, studio.calendar.year.last) == last_day_after(studio, enrollment, history)
  weekday = if entry.weekday == weekday_after(enrollment, history) { none } else { entry.weekday }
  minutes = if entry.minutes == minutes_after(enrollment, history) { none } else { entry.minutes }
  last_day = if is_same_last_day { none } else { entry.last_day }
  if weekday is none and minutes is none and last_day is none { return none }

  Change { ..entry, weekday, minutes, last_day }
}

pub spec fn starting_before(changes: [Change], day: Date) -> [Change] {
  changes.filter(change => change.from < day)
}

spec fn started_by(changes: [Change], day: Date) -> [Change] {
  changes.filter(change => change.from <= day)
}

spec fn starting_after(changes: [Change], day: Date) -> [Change] {
  changes.filter(change => day < change.from)
}

// The changes with an entry's start, once it's listed: what it leaves of the others, then its own.
spec fn starting_with(
  studio: Studio,
  enrollment: Enrollment,
  changes: [Change],
  entry: Change,
) -> [Change] {
  claim every change in result { change.from == entry.from }
  claim result.size <= changes.count(change => change.from == entry.from) + 1

  left =
    changes.filter(change => change.from == entry.from).filter_map(change => left_by(entry, change))
  added = set_by(studio, enrollment, starting_before(changes, entry.from), entry) else return left
  left + [added]
}

// The changes that are in effect once one more entry is listed.
pub spec fn with_entry(
  studio: Studio,
  enrollment: Enrollment,
  changes: [Change],
  entry: Change,
) -> [Change] {
  claim result.size <= changes.size + 1
  claim if are_in_order(changes) { are_in_order(result) }

  before = starting_before(changes, entry.from)
  alongside = starting_with(studio, enrollment, changes, entry)
  after = starting_after(changes, entry.from)
  prove before.size + changes.count(change => change.from == entry.from) + after.size
    == changes.size
  prove if are_in_order(changes) { are_in_order(before) }
  prove if are_in_order(changes) { are_in_order(after) }
  prove if are_in_order(changes) { are_in_order(before + alongside) }
  before + alongside + after
}

// What these entries set, once each has been read against those listed before it.
pub spec fn effective_changes(
  studio: Studio,
  enrollment: Enrollment,
  listed: [Change],
) -> [Change] {
  opaque

  claim result.size <= listed.size
  claim are_in_order(result)

  latest = listed.last() else return []
  with_entry(
    studio,
    enrollment,
    effective_changes(studio, enrollment, listed[..listed.size - 1]),
    latest,
  )
}

pub spec fn enrollment_of(student: Student) -> Enrollment {
  Student { weekday, minutes, first_day, last_day, older_rates, .. } = student
  Enrollment { weekday, minutes, first_day, last_day, older_rates }
}

// The timeline that all of the student's entries give.
pub spec fn full_timeline(studio: Studio, student: Student) -> Timeline {
  enrollment = enrollment_of(student)
  Timeline { enrollment, changes: effective_changes(studio, enrollment, student.changes) }
}

// The entry has the change's start, and gives each of its terms the value that this history leaves.
pub spec fn calls_off(
  studio: Studio,
  enrollment: Enrollment,
  history: [Change],
  change: Change,
  entry: Change,
) -> Bool {
  entry.from == change.from
    and entry.weekday == change.weekday.map(_ => weekday_after(enrollment, history))
    and entry.minutes == change.minutes.map(_ => minutes_after(enrollment, history))
    and entry.last_day == change.last_day.map(_ => last_day_after(studio, enrollment, history))
}
