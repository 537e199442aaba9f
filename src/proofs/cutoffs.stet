// The lemmas which show that nothing after a cutoff day alters the lessons up to it. With today as
// the cutoff, that's why a taught lesson keeps its price. The first few go from the records to
// their timelines, and the rest from those to a day's terms, older rate and lesson.
part of agreement

// The timelines differ only in the changes that start after the cutoff.
spec fn timelines_agree_until(
  studio: Studio,
  timeline: Timeline,
  other_studio: Studio,
  other: Timeline,
  cutoff: Date,
) -> Bool {
  differ_only_in_cancellations(studio, other_studio)
    and identical(other.enrollment, timeline.enrollment)
    and started_by(other.changes, cutoff) == started_by(timeline.changes, cutoff)
}

// What the regular lessons go by is the same up to the cutoff.
pub proof fn full_timelines_agree(
  studio: Studio,
  student: Student,
  other_studio: Studio,
  other: Student,
  cutoff: Date,
) {
  require records_agree_until(studio, student, other_studio, other, cutoff)
  claim timelines_agree_until(
    studio,
    full_timeline(studio, student),
    other_studio,
    full_timeline(other_studio, other),
    cutoff,
  )

  later_starts_have_no_say(studio, enrollment_of(student), student.changes, cutoff)
}

// What a make-up goes by is the same as far as the lesson that it replaces. If that lesson is after
// the cutoff, a backdated change could still reach it.
pub proof fn make_up_timelines_agree(
  studio: Studio,
  student: Student,
  other_studio: Studio,
  other: Student,
  cutoff: Date,
  make_up: MakeUp,
) {
  require records_agree_until(studio, student, other_studio, other, cutoff), make_up.date <= cutoff
  require make_up.replaces <= cutoff or has_no_backdating(student, other, cutoff)
  claim timelines_agree_until(
    studio,
    make_up_timeline(studio, student, make_up.date),
    other_studio,
    make_up_timeline(other_studio, other, make_up.date),
    make_up.replaces,
  )

  spec date = make_up.date
  spec replaces = make_up.replaces
  if replaces <= cutoff {
    earlier_starts_agree(student.changes, other.changes, cutoff, replaces)
    filters_commute(
      student.changes,
      one => one.from <= replaces,
      one => not is_made_after(one, date),
    )

    // The same goes for the other records.
    filters_commute(other.changes, one => one.from <= replaces, one => not is_made_after(one, date))
  } else {
    narrower_filter_wins(
      student.changes,
      one => not is_made_after(one, cutoff),
      one => not is_made_after(one, date),
    )
    narrower_filter_wins(
      other.changes,
      one => not is_made_after(one, cutoff),
      one => not is_made_after(one, date),
    )
  }

  full_timelines_agree(
    studio,
    without_changes_made_after(student, date),
    other_studio,
    without_changes_made_after(other, date),
    replaces,
  )
}

// With no change between a make-up and its lesson, both timelines give that lesson the same terms.
// So the code can look the lesson up, and needn't work it out again.
pub proof fn make_up_sees_regular_lesson(studio: Studio, student: Student, make_up: MakeUp) {
  spec full = full_timeline(studio, student)
  spec earlier = make_up_timeline(studio, student, make_up.date)

  require not may_differ_from_its_lesson(student, make_up)

  claim have_same_lesson(studio, full, studio, earlier, make_up.replaces)

  spec date = make_up.date
  spec replaces = make_up.replaces
  narrower_filter_wins(
    student.changes,
    one => not is_made_after(one, date),
    one => one.from <= replaces,
  )
  full_timelines_agree(studio, student, studio, without_changes_made_after(student, date), replaces)
  regular_lessons_agree(studio, full, studio, earlier, replaces, replaces)
}

// Both timelines have a regular lesson on this day, of one length and rate, or else neither does.
spec fn have_same_lesson(
  studio: Studio,
  timeline: Timeline,
  other_studio: Studio,
  other: Timeline,
  day: Date,
) -> Bool {
  is_lesson_day(other_studio, other, day) == is_lesson_day(studio, timeline, day)
    and if is_lesson_day(studio, timeline, day) {
      minutes_after(other.enrollment, history_by(other, day))
          == minutes_after(timeline.enrollment, history_by(timeline, day))
        and keeps_older_rate(other_studio, other, day) == keeps_older_rate(studio, timeline, day)
    }
}

// A regular lesson up to the cutoff has the same length and rate, which is all that prices it.
pub proof fn regular_lessons_agree(
  studio: Studio,
  timeline: Timeline,
  other_studio: Studio,
  other: Timeline,
  cutoff: Date,
  day: Date,
) {
  require timelines_agree_until(studio, timeline, other_studio, other, cutoff), day <= cutoff
  claim have_same_lesson(studio, timeline, other_studio, other, day)

  days_agree(studio, timeline, other_studio, other, cutoff, day)
  policies_agree(studio, timeline, other_studio, other, cutoff, day)
}

// With the year's end as the cutoff, the statement's last day and older rate are the same too.
pub proof fn final_terms_agree(
  studio: Studio,
  timeline: Timeline,
  other_studio: Studio,
  other: Timeline,
  terms: Terms,
  other_terms: Terms,
) {
  require timelines_agree_until(studio, timeline, other_studio, other, studio.calendar.year.last)
  require are_agreed(studio, timeline, studio.calendar.year.last, terms)
  require are_agreed(other_studio, other, studio.calendar.year.last, other_terms)
  claim other_terms == terms

  spec year_end = studio.calendar.year.last
  policies_agree(studio, timeline, other_studio, other, year_end, year_end)
  if terms.older_rate is :ended(ending) {
    kinds_agree(studio, timeline, other_studio, other, year_end, ending.from)
  }
}

// The policy names the same days up to this one, so the older rate lasts as long in both.
proof fn policies_agree(
  studio: Studio,
  timeline: Timeline,
  other_studio: Studio,
  other: Timeline,
  cutoff: Date,
  day: Date,
) {
  require timelines_agree_until(studio, timeline, other_studio, other, cutoff), day <= cutoff
  claim every earlier: Date {
    if earlier <= day {
      is_named(other_studio, other, earlier) == is_named(studio, timeline, earlier)
    }
  } by {
    kinds_agree(studio, timeline, other_studio, other, cutoff, earlier)
  }

  claim keeps_older_rate(other_studio, other, day) == keeps_older_rate(studio, timeline, day)
}

// A day brings the same kinds of change, since those go by it, its eve and the lesson before it.
proof fn kinds_agree(
  studio: Studio,
  timeline: Timeline,
  other_studio: Studio,
  other: Timeline,
  cutoff: Date,
  day: Date,
) {
  require timelines_agree_until(studio, timeline, other_studio, other, cutoff), day <= cutoff
  claim every kind: ChangeKind {
    is_of_kind(other_studio, other, day, kind) == is_of_kind(studio, timeline, day, kind)
  }

  days_agree(studio, timeline, other_studio, other, cutoff, day)
  last_lessons_agree(studio, timeline, other_studio, other, cutoff, day)
  if eve_of(studio, day) is some(eve) {
    days_agree(studio, timeline, other_studio, other, cutoff, eve)
  }

  if last_lesson_before(studio, timeline, day) is some(earlier) {
    days_agree(studio, timeline, other_studio, other, cutoff, earlier)
  }

  prove every early: Date {
    every late: Date {
      has_lesson_between(other_studio, other, day, early, late)
        == has_lesson_between(studio, timeline, day, early, late)
    }
  }
}

// The policy compares a day with the same earlier lesson in both.
proof fn last_lessons_agree(
  studio: Studio,
  timeline: Timeline,
  other_studio: Studio,
  other: Timeline,
  cutoff: Date,
  day: Date,
) {
  require timelines_agree_until(studio, timeline, other_studio, other, cutoff), day <= cutoff
  decreases time.days_between(studio.calendar.year.first, day)
  claim last_lesson_before(other_studio, other, day) == last_lesson_before(studio, timeline, day)

  if eve_of(studio, day) is some(eve) {
    days_agree(studio, timeline, other_studio, other, cutoff, eve)
    last_lessons_agree(studio, timeline, other_studio, other, cutoff, eve)
  }
}

// A day has the same weekday, length and last day in force, and so a lesson in both or in neither.
pub proof fn days_agree(
  studio: Studio,
  timeline: Timeline,
  other_studio: Studio,
  other: Timeline,
  cutoff: Date,
  day: Date,
) {
  require timelines_agree_until(studio, timeline, other_studio, other, cutoff), day <= cutoff

  spec history = history_by(timeline, day)
  spec other_history = history_by(other, day)
  claim weekday_after(other.enrollment, other_history)
    == weekday_after(timeline.enrollment, history)
  claim minutes_after(other.enrollment, other_history)
    == minutes_after(timeline.enrollment, history)
  claim last_day_after(other_studio, other.enrollment, other_history)
    == last_day_after(studio, timeline.enrollment, history)
  claim is_lesson_day(other_studio, other, day) == is_lesson_day(studio, timeline, day)

  earlier_starts_agree(timeline.changes, other.changes, cutoff, day)
}

// Lists that agree up to the cutoff also agree up to any earlier day.
proof fn earlier_starts_agree(changes: [Change], other: [Change], cutoff: Date, day: Date) {
  require started_by(other, cutoff) == started_by(changes, cutoff), day <= cutoff
  claim started_by(other, day) == started_by(changes, day)

  narrower_filter_wins(changes, change => change.from <= cutoff, change => change.from <= day)
  narrower_filter_wins(other, change => change.from <= cutoff, change => change.from <= day)
}
