// The lemmas behind the claims on a student's terms, and on what later records leave of them.
part of agreement

// The two timelines have the same changes up to `today`, and are otherwise alike.
spec fn timelines_agree_until(
  studio: Studio,
  timeline: Timeline,
  later_studio: Studio,
  later: Timeline,
  today: Date,
) -> Bool {
  calendar = Calendar { ..studio.calendar, canceled: later_studio.calendar.canceled }
  identical(later_studio, Studio { ..studio, calendar })
    and identical(later.enrollment, timeline.enrollment)
    and started_by(later.changes, today) == started_by(timeline.changes, today)
}

// The changes that had taken effect by `today` are the same, if the entries that had started are.
pub proof fn effect_is_kept(
  studio: Studio,
  student: Student,
  today: Date,
  later_studio: Studio,
  later: Student,
) {
  require has_moved_on(studio, student, later_studio, later, today)
  claim timelines_agree_until(
    studio,
    full_timeline(studio, student),
    later_studio,
    full_timeline(later_studio, later),
    today,
  )

  later_starts_have_no_say(studio, enrollment_of(student), student.changes, today)
}

// What a make-up on `date` goes by is the same, as far as `day`.
pub proof fn earlier_effect_is_kept(
  studio: Studio,
  student: Student,
  today: Date,
  later_studio: Studio,
  later: Student,
  date: Date,
  day: Date,
) {
  require has_moved_on(studio, student, later_studio, later, today), date <= today
  require day <= today or has_no_backdating(student, later, today)
  claim timelines_agree_until(
    studio,
    make_up_timeline(studio, student, date),
    later_studio,
    make_up_timeline(later_studio, later, date),
    day,
  )

  if day <= today {
    started_records_win(student.changes, today, date, day)
    started_records_win(later.changes, today, date, day)
  } else {
    earlier_records_win(student.changes, today, date)
    earlier_records_win(later.changes, today, date)
  }

  effect_is_kept(
    studio,
    without_changes_made_after(student, date),
    day,
    later_studio,
    without_changes_made_after(later, date),
  )
}

proof fn started_records_win(changes: [Change], today: Date, date: Date, day: Date) {
  require day <= today
  claim changes
      .filter(change => change.from <= today)
      .filter(change => not is_made_after(change, date))
      .filter(change => change.from <= day)
    == changes
      .filter(change => not is_made_after(change, date))
      .filter(change => change.from <= day)
}

proof fn earlier_records_win(changes: [Change], today: Date, day: Date) {
  require day <= today
  claim changes
      .filter(change => not is_made_after(change, today))
      .filter(change => not is_made_after(change, day))
    == changes.filter(change => not is_made_after(change, day))
}

// With no later change between a make-up and its lesson, it makes no difference which it goes by.
pub proof fn lesson_is_as_it_stood(studio: Studio, student: Student, make_up: MakeUp) {
  spec timeline = full_timeline(studio, student)
  spec earlier = make_up_timeline(studio, student, make_up.date)

  require not is_overtaken(student, make_up)

  claim keeps_lesson(studio, timeline, studio, earlier, make_up.replaces)

  started_changes_are_on_record(student.changes, make_up.date, make_up.replaces)
  effect_is_kept(
    studio,
    student,
    make_up.replaces,
    studio,
    without_changes_made_after(student, make_up.date),
  )
  regular_lesson_is_kept(studio, timeline, make_up.replaces, studio, earlier, make_up.replaces)
}

proof fn started_changes_are_on_record(changes: [Change], date: Date, day: Date) {
  require every change in changes { not is_made_after(change, date) or day < change.from }
  claim changes
      .filter(change => not is_made_after(change, date))
      .filter(change => change.from <= day)
    == changes.filter(change => change.from <= day)
}

// The later records have a regular lesson on this day just if the others do, on the same terms.
spec fn keeps_lesson(
  studio: Studio,
  timeline: Timeline,
  later_studio: Studio,
  later: Timeline,
  day: Date,
) -> Bool {
  is_lesson_day(later_studio, later, day) == is_lesson_day(studio, timeline, day)
    and if is_lesson_day(studio, timeline, day) {
      minutes_after(later.enrollment, history_by(later, day))
          == minutes_after(timeline.enrollment, history_by(timeline, day))
        and keeps_older_rate(later_studio, later, day) == keeps_older_rate(studio, timeline, day)
    }
}

pub proof fn regular_lesson_is_kept(
  studio: Studio,
  timeline: Timeline,
  today: Date,
  later_studio: Studio,
  later: Timeline,
  day: Date,
) {
  require timelines_agree_until(studio, timeline, later_studio, later, today), day <= today
  claim keeps_lesson(studio, timeline, later_studio, later, day)

  day_is_kept(studio, timeline, today, later_studio, later, day)
  older_rate_is_kept(studio, timeline, today, later_studio, later, day)
}

pub proof fn terms_are_kept(
  studio: Studio,
  timeline: Timeline,
  later_studio: Studio,
  later: Timeline,
  before: Terms,
  after: Terms,
) {
  require timelines_agree_until(studio, timeline, later_studio, later, studio.calendar.year.last)
  require are_agreed(studio, timeline, studio.calendar.year.last, before)
  require are_agreed(later_studio, later, studio.calendar.year.last, after)
  claim after == before

  spec year_end = studio.calendar.year.last
  day_is_kept(studio, timeline, year_end, later_studio, later, year_end)
  prove every day: Date {
    if day <= year_end {
      is_named(later_studio, later, day) == is_named(studio, timeline, day)
    }
  } by {
    kinds_are_kept(studio, timeline, year_end, later_studio, later, day)
  }

  if before.older_rate is :ended(ending) {
    kinds_are_kept(studio, timeline, year_end, later_studio, later, ending.from)
  }
}

proof fn older_rate_is_kept(
  studio: Studio,
  timeline: Timeline,
  today: Date,
  later_studio: Studio,
  later: Timeline,
  day: Date,
) {
  require timelines_agree_until(studio, timeline, later_studio, later, today), day <= today
  claim keeps_older_rate(later_studio, later, day) == keeps_older_rate(studio, timeline, day)

  prove every earlier: Date {
    if earlier <= day {
      is_named(later_studio, later, earlier) == is_named(studio, timeline, earlier)
    }
  } by {
    kinds_are_kept(studio, timeline, today, later_studio, later, earlier)
  }
}

proof fn kinds_are_kept(
  studio: Studio,
  timeline: Timeline,
  today: Date,
  later_studio: Studio,
  later: Timeline,
  day: Date,
) {
  require timelines_agree_until(studio, timeline, later_studio, later, today), day <= today
  claim every kind: ChangeKind {
    is_of_kind(later_studio, later, day, kind) == is_of_kind(studio, timeline, day, kind)
  }

  day_is_kept(studio, timeline, today, later_studio, later, day)
  last_lesson_is_kept(studio, timeline, today, later_studio, later, day)
  if eve_of(studio, day) is some(eve) {
    day_is_kept(studio, timeline, today, later_studio, later, eve)
  }

  if last_lesson_before(studio, timeline, day) is some(earlier) {
    day_is_kept(studio, timeline, today, later_studio, later, earlier)
  }

  prove every early: Date {
    every late: Date {
      has_lesson_between(later_studio, later, day, early, late)
        == has_lesson_between(studio, timeline, day, early, late)
    }
  }
}

proof fn last_lesson_is_kept(
  studio: Studio,
  timeline: Timeline,
  today: Date,
  later_studio: Studio,
  later: Timeline,
  day: Date,
) {
  require timelines_agree_until(studio, timeline, later_studio, later, today), day <= today
  decreases time.days_between(studio.calendar.year.first, day)
  claim last_lesson_before(later_studio, later, day) == last_lesson_before(studio, timeline, day)

  if eve_of(studio, day) is some(eve) {
    day_is_kept(studio, timeline, today, later_studio, later, eve)
    last_lesson_is_kept(studio, timeline, today, later_studio, later, eve)
  }
}

pub proof fn day_is_kept(
  studio: Studio,
  timeline: Timeline,
  today: Date,
  later_studio: Studio,
  later: Timeline,
  day: Date,
) {
  require timelines_agree_until(studio, timeline, later_studio, later, today), day <= today

  spec before = history_by(timeline, day)
  spec after = history_by(later, day)
  claim weekday_after(later.enrollment, after) == weekday_after(timeline.enrollment, before)
  claim minutes_after(later.enrollment, after) == minutes_after(timeline.enrollment, before)
  claim last_day_after(later_studio, later.enrollment, after)
    == last_day_after(studio, timeline.enrollment, before)
  claim is_lesson_day(later_studio, later, day) == is_lesson_day(studio, timeline, day)

  history_is_kept(timeline, later, today, day)
}

proof fn history_is_kept(timeline: Timeline, later: Timeline, today: Date, day: Date) {
  require day <= today
  require started_by(later.changes, today) == started_by(timeline.changes, today)
  claim history_by(later, day) == history_by(timeline, day)

  earlier_filter_wins(timeline.changes, today, day)
  earlier_filter_wins(later.changes, today, day)
}

proof fn earlier_filter_wins(changes: [Change], today: Date, day: Date) {
  require day <= today
  claim changes.filter(change => change.from <= today).filter(change => change.from <= day)
    == changes.filter(change => change.from <= day)
}
