// The lemmas behind the claims on a student's terms, and on what later records leave of them.
part of terms

pub proof fn call_off_restores(
  studio: Studio,
  enrollment: Enrollment,
  changes: [Change],
  change: Change,
  call_off: Change,
) {
  spec before = changes.filter(one => one.from < change.from)

  require are_in_order(changes), every one in changes { one.from != change.from }
  require calls_off(studio, enrollment, before, change, call_off)

  claim with_entry(studio, enrollment, with_entry(studio, enrollment, changes, change), call_off)
    == changes

  spec after = changes.filter(one => change.from < one.from)
  spec added: [Change] = if set_by(studio, enrollment, before, change) is some(one) {
    [one]
  } else {
    []
  }

  spec asked = with_entry(studio, enrollment, changes, change)
  filter_none(changes, one => one.from == change.from)
  prove asked == before + added + after
  prove every one in added { one.from == change.from and left_by(call_off, one) is none }
  parts_are_found_again(before, added, after, change.from)
  prove added.filter_map(one => left_by(call_off, one)).size == 0
  prove set_by(studio, enrollment, before, call_off) is none
  parts_make_the_whole(changes, change.from)
}

proof fn parts_are_found_again(before: [Change], alongside: [Change], after: [Change], day: Date) {
  require every one in before { one.from < day }
  require every one in alongside { one.from == day }
  require every one in after { day < one.from }
  claim (before + alongside + after).filter(one => one.from < day) == before
  claim (before + alongside + after).filter(one => one.from == day) == alongside
  claim (before + alongside + after).filter(one => day < one.from) == after

  filter_all(before, one => one.from < day)
  filter_none(alongside, one => one.from < day)
  filter_none(after, one => one.from < day)
  filter_none(before, one => one.from == day)
  filter_all(alongside, one => one.from == day)
  filter_none(after, one => one.from == day)
  filter_none(before, one => day < one.from)
  filter_none(alongside, one => day < one.from)
  filter_all(after, one => day < one.from)
}

proof fn parts_make_the_whole(changes: [Change], day: Date) {
  require are_in_order(changes), every one in changes { one.from != day }
  claim changes.filter(one => one.from < day) + changes.filter(one => day < one.from) == changes

  if changes.last() is some(last) and day < last.from {
    parts_make_the_whole(changes[..changes.size - 1], day)
  }
}

pub proof fn later_entries_build_alike(
  studio: Studio,
  enrollment: Enrollment,
  one: [Change],
  other: [Change],
  later: [Change],
) {
  require effective_changes(studio, enrollment, one) == effective_changes(studio, enrollment, other)
  claim effective_changes(studio, enrollment, one + later)
    == effective_changes(studio, enrollment, other + later)

  if later.size > 0 {
    spec earlier = later[..later.size - 1]
    later_entries_build_alike(studio, enrollment, one, other, earlier)
  }
}

// The two timelines have the same changes up to `today`, and are otherwise alike.
pub spec fn timelines_agree_until(
  studio: Studio,
  timeline: Timeline,
  later_studio: Studio,
  later: Timeline,
  today: Date,
) -> Bool {
  calendar = Calendar { ..studio.calendar, canceled: later_studio.calendar.canceled }
  identical(later_studio, Studio { ..studio, calendar })
    and identical(later.enrollment, timeline.enrollment)
    and later.changes.filter(change => change.from <= today)
      == timeline.changes.filter(change => change.from <= today)
}

// The changes that had taken effect by `today` are the same, if the entries that had started are.
pub proof fn effect_is_kept(
  studio: Studio,
  student: Student,
  today: Date,
  later_studio: Studio,
  later: Student,
) {
  require has_moved_on(studio, student, later_studio, later, today)
  claim timelines_agree_until(
    studio,
    full_timeline(studio, student),
    later_studio,
    full_timeline(later_studio, later),
    today,
  )

  later_starts_have_no_say(studio, enrollment_of(student), student.changes, today)
}

proof fn later_starts_have_no_say(
  studio: Studio,
  enrollment: Enrollment,
  listed: [Change],
  day: Date,
) {
  claim effective_changes(studio, enrollment, listed).filter(change => change.from <= day)
    == effective_changes(studio, enrollment, listed.filter(change => change.from <= day))

  if listed.last() is some(latest) {
    spec earlier = listed[..listed.size - 1]
    later_starts_have_no_say(studio, enrollment, earlier, day)
    entry_keeps_to_its_start(
      studio,
      enrollment,
      effective_changes(studio, enrollment, earlier),
      latest,
      day,
    )
  }
}

proof fn entry_keeps_to_its_start(
  studio: Studio,
  enrollment: Enrollment,
  changes: [Change],
  entry: Change,
  day: Date,
) {
  spec started = changes.filter(change => change.from <= day)

  claim with_entry(studio, enrollment, changes, entry).filter(change => change.from <= day)
    == if entry.from <= day { with_entry(studio, enrollment, started, entry) } else { started }

  spec before = changes.filter(change => change.from < entry.from)
  spec left =
    changes.filter(change => change.from == entry.from).filter_map(change => left_by(entry, change))
  spec after = changes.filter(change => entry.from < change.from)
  spec added: [Change] = if set_by(studio, enrollment, before, entry) is some(one) {
    [one]
  } else {
    []
  }

  prove with_entry(studio, enrollment, changes, entry) == before + left + added + after
  filter_join(before + left + added, after, change => change.from <= day)
  filter_join(before + left, added, change => change.from <= day)
  filter_join(before, left, change => change.from <= day)
  if entry.from <= day {
    narrower_filter_wins(changes, change => change.from <= day, change => change.from < entry.from)
    narrower_filter_wins(changes, change => change.from <= day, change => change.from == entry.from)
    filters_commute(changes, change => change.from <= day, change => entry.from < change.from)
    filter_all(before, change => change.from <= day)
    filter_all(left, change => change.from <= day)
  } else {
    narrower_filter_wins(changes, change => change.from < entry.from, change => change.from <= day)
    filter_none(left, change => change.from <= day)
    filter_none(after, change => change.from <= day)
  }
}

proof fn narrower_filter_wins(
  changes: [Change],
  wide: fn(Change) -> Bool,
  narrow: fn(Change) -> Bool,
) {
  require every change in changes { wide(change) or not narrow(change) }
  claim changes.filter(wide).filter(narrow) == changes.filter(narrow)
}

proof fn filters_commute(changes: [Change], one: fn(Change) -> Bool, other: fn(Change) -> Bool) {
  claim changes.filter(one).filter(other) == changes.filter(other).filter(one)
}

// What a make-up on `date` goes by is the same, as far as `day`.
pub proof fn earlier_effect_is_kept(
  studio: Studio,
  student: Student,
  today: Date,
  later_studio: Studio,
  later: Student,
  date: Date,
  day: Date,
) {
  require has_moved_on(studio, student, later_studio, later, today), date <= today
  require day <= today or has_no_backdating(student, later, today)
  claim timelines_agree_until(
    studio,
    make_up_timeline(studio, student, date),
    later_studio,
    make_up_timeline(later_studio, later, date),
    day,
  )

  if day <= today {
    started_records_win(student.changes, today, date, day)
    started_records_win(later.changes, today, date, day)
  } else {
    earlier_records_win(student.changes, today, date)
    earlier_records_win(later.changes, today, date)
  }

  effect_is_kept(
    studio,
    without_changes_made_after(student, date),
    day,
    later_studio,
    without_changes_made_after(later, date),
  )
}

proof fn started_records_win(changes: [Change], today: Date, date: Date, day: Date) {
  require day <= today
  claim changes
      .filter(change => change.from <= today)
      .filter(change => not is_made_after(change, date))
      .filter(change => change.from <= day)
    == changes
      .filter(change => not is_made_after(change, date))
      .filter(change => change.from <= day)
}

proof fn earlier_records_win(changes: [Change], today: Date, day: Date) {
  require day <= today
  claim changes
      .filter(change => not is_made_after(change, today))
      .filter(change => not is_made_after(change, day))
    == changes.filter(change => not is_made_after(change, day))
}

// With no later change between a make-up and its lesson, it makes no difference which it goes by.
pub proof fn lesson_is_as_it_stood(studio: Studio, student: Student, make_up: MakeUp) {
  spec timeline = full_timeline(studio, student)
  spec earlier = make_up_timeline(studio, student, make_up.date)

  require not is_overtaken(student, make_up)

  claim keeps_lesson(studio, timeline, studio, earlier, make_up.replaces)

  started_changes_are_on_record(student.changes, make_up.date, make_up.replaces)
  effect_is_kept(
    studio,
    student,
    make_up.replaces,
    studio,
    without_changes_made_after(student, make_up.date),
  )
  regular_lesson_is_kept(studio, timeline, make_up.replaces, studio, earlier, make_up.replaces)
}

proof fn started_changes_are_on_record(changes: [Change], date: Date, day: Date) {
  require every change in changes { not is_made_after(change, date) or day < change.from }
  claim changes
      .filter(change => not is_made_after(change, date))
      .filter(change => change.from <= day)
    == changes.filter(change => change.from <= day)
}

// The later records have a regular lesson on this day just if the others do, on the same terms.
pub spec fn keeps_lesson(
  studio: Studio,
  timeline: Timeline,
  later_studio: Studio,
  later: Timeline,
  day: Date,
) -> Bool {
  is_lesson_day(later_studio, later, day) == is_lesson_day(studio, timeline, day)
    and if is_lesson_day(studio, timeline, day) {
      minutes_after(later.enrollment, history_by(later, day))
          == minutes_after(timeline.enrollment, history_by(timeline, day))
        and keeps_older_rate(later_studio, later, day) == keeps_older_rate(studio, timeline, day)
    }
}

pub proof fn regular_lesson_is_kept(
  studio: Studio,
  timeline: Timeline,
  today: Date,
  later_studio: Studio,
  later: Timeline,
  day: Date,
) {
  require timelines_agree_until(studio, timeline, later_studio, later, today), day <= today
  claim keeps_lesson(studio, timeline, later_studio, later, day)

  day_is_kept(studio, timeline, today, later_studio, later, day)
  older_rate_is_kept(studio, timeline, today, later_studio, later, day)
}

pub proof fn terms_are_kept(
  studio: Studio,
  timeline: Timeline,
  later_studio: Studio,
  later: Timeline,
  before: Terms,
  after: Terms,
) {
  require timelines_agree_until(studio, timeline, later_studio, later, studio.calendar.year.last)
  require are_agreed(studio, timeline, studio.calendar.year.last, before)
  require are_agreed(later_studio, later, studio.calendar.year.last, after)
  claim after == before

  spec year_end = studio.calendar.year.last
  day_is_kept(studio, timeline, year_end, later_studio, later, year_end)
  prove every day: Date {
    if day <= year_end {
      is_named(later_studio, later, day) == is_named(studio, timeline, day)
    }
  } by {
    kinds_are_kept(studio, timeline, year_end, later_studio, later, day)
  }

  if before.older_rate is :ended(ending) {
    kinds_are_kept(studio, timeline, year_end, later_studio, later, ending.from)
  }
}

proof fn older_rate_is_kept(
  studio: Studio,
  timeline: Timeline,
  today: Date,
  later_studio: Studio,
  later: Timeline,
  day: Date,
) {
  require timelines_agree_until(studio, timeline, later_studio, later, today), day <= today
  claim keeps_older_rate(later_studio, later, day) == keeps_older_rate(studio, timeline, day)

  prove every earlier: Date {
    if earlier <= day {
      is_named(later_studio, later, earlier) == is_named(studio, timeline, earlier)
    }
  } by {
    kinds_are_kept(studio, timeline, today, later_studio, later, earlier)
  }
}

proof fn kinds_are_kept(
  studio: Studio,
  timeline: Timeline,
  today: Date,
  later_studio: Studio,
  later: Timeline,
  day: Date,
) {
  require timelines_agree_until(studio, timeline, later_studio, later, today), day <= today
  claim every kind: ChangeKind {
    is_of_kind(later_studio, later, day, kind) == is_of_kind(studio, timeline, day, kind)
  }

  day_is_kept(studio, timeline, today, later_studio, later, day)
  last_lesson_is_kept(studio, timeline, today, later_studio, later, day)
  if eve_of(studio, day) is some(eve) {
    day_is_kept(studio, timeline, today, later_studio, later, eve)
  }

  if last_lesson_before(studio, timeline, day) is some(earlier) {
    day_is_kept(studio, timeline, today, later_studio, later, earlier)
  }

  prove every early: Date {
    every late: Date {
      has_lesson_between(later_studio, later, day, early, late)
        == has_lesson_between(studio, timeline, day, early, late)
    }
  }
}

proof fn last_lesson_is_kept(
  studio: Studio,
  timeline: Timeline,
  today: Date,
  later_studio: Studio,
  later: Timeline,
  day: Date,
) {
  require timelines_agree_until(studio, timeline, later_studio, later, today), day <= today
  decreases time.days_between(studio.calendar.year.first, day)
  claim last_lesson_before(later_studio, later, day) == last_lesson_before(studio, timeline, day)

  if eve_of(studio, day) is some(eve) {
    day_is_kept(studio, timeline, today, later_studio, later, eve)
    last_lesson_is_kept(studio, timeline, today, later_studio, later, eve)
  }
}

pub proof fn day_is_kept(
  studio: Studio,
  timeline: Timeline,
  today: Date,
  later_studio: Studio,
  later: Timeline,
  day: Date,
) {
  require timelines_agree_until(studio, timeline, later_studio, later, today), day <= today

  spec before = history_by(timeline, day)
  spec after = history_by(later, day)
  claim weekday_after(later.enrollment, after) == weekday_after(timeline.enrollment, before)
  claim minutes_after(later.enrollment, after) == minutes_after(timeline.enrollment, before)
  claim last_day_after(later_studio, later.enrollment, after)
    == last_day_after(studio, timeline.enrollment, before)
  claim is_lesson_day(later_studio, later, day) == is_lesson_day(studio, timeline, day)

  history_is_kept(timeline, later, today, day)
}

proof fn history_is_kept(timeline: Timeline, later: Timeline, today: Date, day: Date) {
  require day <= today
  require later.changes.filter(change => change.from <= today)
    == timeline.changes.filter(change => change.from <= today)
  claim history_by(later, day) == history_by(timeline, day)

  earlier_filter_wins(timeline.changes, today, day)
  earlier_filter_wins(later.changes, today, day)
}

proof fn earlier_filter_wins(changes: [Change], today: Date, day: Date) {
  require day <= today
  claim changes.filter(change => change.from <= today).filter(change => change.from <= day)
    == changes.filter(change => change.from <= day)
}
