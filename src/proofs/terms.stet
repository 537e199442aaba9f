// The lemmas behind the claims on a student's terms, and on what later records leave of them.
part of terms

pub spec fn are_in_order(changes: [Change]) -> Bool {
  every at, change in changes {
    every earlier in changes[..at] { earlier.from <= change.from }
  }
}

pub proof fn effective_changes_are_in_order(studio: Studio, student: Student, listed: [Change]) {
  claim are_in_order(effective_changes(studio, student, listed))

  if listed.last() is some(latest) {
    spec earlier = listed[..listed.size - 1]
    effective_changes_are_in_order(studio, student, earlier)
    entry_keeps_order(studio, student, effective_changes(studio, student, earlier), latest)
  }
}

proof fn entry_keeps_order(studio: Studio, student: Student, changes: [Change], entry: Change) {
  require are_in_order(changes)
  claim are_in_order(with_entry(studio, student, changes, entry))

  spec before = changes.filter(change => change.from < entry.from)
  spec left =
    changes.filter(change => change.from == entry.from).filter_map(change => left_by(entry, change))
  spec after = changes.filter(change => entry.from < change.from)
  prove are_in_order(before)
  prove are_in_order(after)
  prove every change in left { change.from == entry.from }
  prove are_in_order(before + left)
}

pub proof fn call_off_restores(
  studio: Studio,
  student: Student,
  changes: [Change],
  change: Change,
  call_off: Change,
) {
  spec before = changes.filter(one => one.from < change.from)

  require are_in_order(changes), every one in changes { one.from != change.from }
  require calls_off(studio, student, before, change, call_off)

  claim with_entry(studio, student, with_entry(studio, student, changes, change), call_off)
    == changes

  spec after = changes.filter(one => change.from < one.from)
  spec added: [Change] = if set_by(studio, student, before, change) is some(one) {
    [one]
  } else {
    []
  }

  spec asked = with_entry(studio, student, changes, change)
  filter_none(changes, one => one.from == change.from)
  prove asked == before + added + after
  prove every one in added { one.from == change.from and left_by(call_off, one) is none }
  parts_are_found_again(before, added, after, change.from)
  prove added.filter_map(one => left_by(call_off, one)).size == 0
  prove set_by(studio, student, before, call_off) is none
  parts_make_the_whole(changes, change.from)
}

proof fn parts_are_found_again(before: [Change], alongside: [Change], after: [Change], day: Date) {
  require every one in before { one.from < day }
  require every one in alongside { one.from == day }
  require every one in after { day < one.from }
  claim (before + alongside + after).filter(one => one.from < day) == before
  claim (before + alongside + after).filter(one => one.from == day) == alongside
  claim (before + alongside + after).filter(one => day < one.from) == after

  filter_all(before, one => one.from < day)
  filter_none(alongside, one => one.from < day)
  filter_none(after, one => one.from < day)
  filter_none(before, one => one.from == day)
  filter_all(alongside, one => one.from == day)
  filter_none(after, one => one.from == day)
  filter_none(before, one => day < one.from)
  filter_none(alongside, one => day < one.from)
  filter_all(after, one => day < one.from)
}

proof fn parts_make_the_whole(changes: [Change], day: Date) {
  require are_in_order(changes), every one in changes { one.from != day }
  claim changes.filter(one => one.from < day) + changes.filter(one => day < one.from) == changes

  if changes.last() is some(last) and day < last.from {
    parts_make_the_whole(changes[..changes.size - 1], day)
  }
}

pub proof fn later_entries_build_alike(
  studio: Studio,
  student: Student,
  one: [Change],
  other: [Change],
  later: [Change],
) {
  require effective_changes(studio, student, one) == effective_changes(studio, student, other)
  claim effective_changes(studio, student, one + later)
    == effective_changes(studio, student, other + later)

  if later.size > 0 {
    spec earlier = later[..later.size - 1]
    later_entries_build_alike(studio, student, one, other, earlier)
  }
}

// The changes that had taken effect by `today` are the same, if the entries that had started are.
pub proof fn effect_is_kept(
  studio: Studio,
  student: Student,
  today: Date,
  later_studio: Studio,
  later: Student,
) {
  require has_moved_on(studio, student, later_studio, later, today)
  claim has_moved_on(
    studio,
    in_effect(studio, student),
    later_studio,
    in_effect(later_studio, later),
    today,
  )

  later_starts_have_no_say(studio, student, student.changes, today)
}

proof fn later_starts_have_no_say(studio: Studio, student: Student, listed: [Change], day: Date) {
  claim effective_changes(studio, student, listed).filter(change => change.from <= day)
    == effective_changes(studio, student, listed.filter(change => change.from <= day))

  if listed.last() is some(latest) {
    spec earlier = listed[..listed.size - 1]
    later_starts_have_no_say(studio, student, earlier, day)
    entry_keeps_to_its_start(
      studio,
      student,
      effective_changes(studio, student, earlier),
      latest,
      day,
    )
  }
}

proof fn entry_keeps_to_its_start(
  studio: Studio,
  student: Student,
  changes: [Change],
  entry: Change,
  day: Date,
) {
  spec started = changes.filter(change => change.from <= day)

  claim with_entry(studio, student, changes, entry).filter(change => change.from <= day)
    == if entry.from <= day { with_entry(studio, student, started, entry) } else { started }

  spec before = changes.filter(change => change.from < entry.from)
  spec left =
    changes.filter(change => change.from == entry.from).filter_map(change => left_by(entry, change))
  spec after = changes.filter(change => entry.from < change.from)
  spec added: [Change] = if set_by(studio, student, before, entry) is some(one) {
    [one]
  } else {
    []
  }

  prove with_entry(studio, student, changes, entry) == before + left + added + after
  filter_join(before + left + added, after, change => change.from <= day)
  filter_join(before + left, added, change => change.from <= day)
  filter_join(before, left, change => change.from <= day)
  if entry.from <= day {
    narrower_filter_wins(changes, change => change.from <= day, change => change.from < entry.from)
    narrower_filter_wins(changes, change => change.from <= day, change => change.from == entry.from)
    filters_commute(changes, change => change.from <= day, change => entry.from < change.from)
    filter_all(before, change => change.from <= day)
    filter_all(left, change => change.from <= day)
  } else {
    narrower_filter_wins(changes, change => change.from < entry.from, change => change.from <= day)
    filter_none(left, change => change.from <= day)
    filter_none(after, change => change.from <= day)
  }
}

proof fn narrower_filter_wins(
  changes: [Change],
  wide: fn(Change) -> Bool,
  narrow: fn(Change) -> Bool,
) {
  require every change in changes { wide(change) or not narrow(change) }
  claim changes.filter(wide).filter(narrow) == changes.filter(narrow)
}

proof fn filters_commute(changes: [Change], one: fn(Change) -> Bool, other: fn(Change) -> Bool) {
  claim changes.filter(one).filter(other) == changes.filter(other).filter(one)
}

// What a make-up on `date` goes by is the same, as far as `day`.
pub proof fn earlier_effect_is_kept(
  studio: Studio,
  student: Student,
  today: Date,
  later_studio: Studio,
  later: Student,
  date: Date,
  day: Date,
) {
  require has_moved_on(studio, student, later_studio, later, today), date <= today
  require day <= today or has_no_backdating(student, later, today)
  claim has_moved_on(
    studio,
    in_effect_on(studio, student, date),
    later_studio,
    in_effect_on(later_studio, later, date),
    day,
  )

  if day <= today {
    started_records_win(student.changes, today, date, day)
    started_records_win(later.changes, today, date, day)
  } else {
    earlier_records_win(student.changes, today, date)
    earlier_records_win(later.changes, today, date)
  }

  effect_is_kept(studio, records_on(student, date), day, later_studio, records_on(later, date))
}

proof fn started_records_win(changes: [Change], today: Date, date: Date, day: Date) {
  require day <= today
  claim changes
      .filter(change => change.from <= today)
      .filter(change => not is_made_after(change, date))
      .filter(change => change.from <= day)
    == changes
      .filter(change => not is_made_after(change, date))
      .filter(change => change.from <= day)
}

proof fn earlier_records_win(changes: [Change], today: Date, day: Date) {
  require day <= today
  claim changes
      .filter(change => not is_made_after(change, today))
      .filter(change => not is_made_after(change, day))
    == changes.filter(change => not is_made_after(change, day))
}

// With no later change between a make-up and its lesson, it makes no difference which it goes by.
pub proof fn lesson_is_as_it_stood(studio: Studio, student: Student, make_up: MakeUp) {
  spec effective = in_effect(studio, student)
  spec records = in_effect_on(studio, student, make_up.date)

  require not is_overtaken(student, make_up)

  claim keeps_lesson(studio, effective, studio, records, make_up.replaces)

  started_changes_are_on_record(student.changes, make_up.date, make_up.replaces)
  effect_is_kept(studio, student, make_up.replaces, studio, records_on(student, make_up.date))
  regular_lesson_is_kept(studio, effective, make_up.replaces, studio, records, make_up.replaces)
}

proof fn started_changes_are_on_record(changes: [Change], date: Date, day: Date) {
  require every change in changes { not is_made_after(change, date) or day < change.from }
  claim changes
      .filter(change => not is_made_after(change, date))
      .filter(change => change.from <= day)
    == changes.filter(change => change.from <= day)
}

// The later records have a regular lesson on this day just if the others do, on the same terms.
pub spec fn keeps_lesson(
  studio: Studio,
  student: Student,
  later_studio: Studio,
  later: Student,
  day: Date,
) -> Bool {
  is_lesson_day(later_studio, later, day) == is_lesson_day(studio, student, day)
    and if is_lesson_day(studio, student, day) {
      minutes_after(later, history_by(later, day))
          == minutes_after(student, history_by(student, day))
        and keeps_older_rate(later_studio, later, day) == keeps_older_rate(studio, student, day)
    }
}

pub proof fn regular_lesson_is_kept(
  studio: Studio,
  student: Student,
  today: Date,
  later_studio: Studio,
  later: Student,
  day: Date,
) {
  require has_moved_on(studio, student, later_studio, later, today), day <= today
  claim keeps_lesson(studio, student, later_studio, later, day)

  day_is_kept(studio, student, today, later_studio, later, day)
  older_rate_is_kept(studio, student, today, later_studio, later, day)
}

pub proof fn terms_are_kept(
  studio: Studio,
  student: Student,
  later_studio: Studio,
  later: Student,
  before: Terms,
  after: Terms,
) {
  require has_moved_on(studio, student, later_studio, later, studio.calendar.year.last)
  require are_agreed(studio, student, studio.calendar.year.last, before)
  require are_agreed(later_studio, later, studio.calendar.year.last, after)
  claim after == before

  spec year_end = studio.calendar.year.last
  day_is_kept(studio, student, year_end, later_studio, later, year_end)
  prove every day: Date {
    if day <= year_end {
      is_named(later_studio, later, day) == is_named(studio, student, day)
    }
  } by {
    kinds_are_kept(studio, student, year_end, later_studio, later, day)
  }

  if before.older_rate is :ended(ending) {
    kinds_are_kept(studio, student, year_end, later_studio, later, ending.from)
  }
}

proof fn older_rate_is_kept(
  studio: Studio,
  student: Student,
  today: Date,
  later_studio: Studio,
  later: Student,
  day: Date,
) {
  require has_moved_on(studio, student, later_studio, later, today), day <= today
  claim keeps_older_rate(later_studio, later, day) == keeps_older_rate(studio, student, day)

  prove every earlier: Date {
    if earlier <= day {
      is_named(later_studio, later, earlier) == is_named(studio, student, earlier)
    }
  } by {
    kinds_are_kept(studio, student, today, later_studio, later, earlier)
  }
}

proof fn kinds_are_kept(
  studio: Studio,
  student: Student,
  today: Date,
  later_studio: Studio,
  later: Student,
  day: Date,
) {
  require has_moved_on(studio, student, later_studio, later, today), day <= today
  claim every kind: ChangeKind {
    is_of_kind(later_studio, later, day, kind) == is_of_kind(studio, student, day, kind)
  }

  day_is_kept(studio, student, today, later_studio, later, day)
  last_lesson_is_kept(studio, student, today, later_studio, later, day)
  if eve_of(studio, day) is some(eve) {
    day_is_kept(studio, student, today, later_studio, later, eve)
  }

  if last_lesson_before(studio, student, day) is some(earlier) {
    day_is_kept(studio, student, today, later_studio, later, earlier)
  }

  prove every early: Date {
    every late: Date {
      has_lesson_between(later_studio, later, day, early, late)
        == has_lesson_between(studio, student, day, early, late)
    }
  }
}

proof fn last_lesson_is_kept(
  studio: Studio,
  student: Student,
  today: Date,
  later_studio: Studio,
  later: Student,
  day: Date,
) {
  require has_moved_on(studio, student, later_studio, later, today), day <= today
  decreases time.days_between(studio.calendar.year.first, day)
  claim last_lesson_before(later_studio, later, day) == last_lesson_before(studio, student, day)

  if eve_of(studio, day) is some(eve) {
    day_is_kept(studio, student, today, later_studio, later, eve)
    last_lesson_is_kept(studio, student, today, later_studio, later, eve)
  }
}

pub proof fn day_is_kept(
  studio: Studio,
  student: Student,
  today: Date,
  later_studio: Studio,
  later: Student,
  day: Date,
) {
  require has_moved_on(studio, student, later_studio, later, today), day <= today

  spec before = history_by(student, day)
  spec after = history_by(later, day)
  claim weekday_after(later, after) == weekday_after(student, before)
  claim minutes_after(later, after) == minutes_after(student, before)
  claim last_day_after(later_studio, later, after) == last_day_after(studio, student, before)
  claim is_lesson_day(later_studio, later, day) == is_lesson_day(studio, student, day)

  history_is_kept(student, later, today, day)
}

proof fn history_is_kept(student: Student, later: Student, today: Date, day: Date) {
  require day <= today
  require later.changes.filter(change => change.from <= today)
    == student.changes.filter(change => change.from <= today)
  claim history_by(later, day) == history_by(student, day)

  earlier_filter_wins(student.changes, today, day)
  earlier_filter_wins(later.changes, today, day)
}

proof fn earlier_filter_wins(changes: [Change], today: Date, day: Date) {
  require day <= today
  claim changes.filter(change => change.from <= today).filter(change => change.from <= day)
    == changes.filter(change => change.from <= day)
}
