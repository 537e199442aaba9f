// When the studio's policy ends a family's older rate.
part of agreement

// The day before this one, unless the year starts on this one.
pub spec fn eve_of(studio: Studio, day: Date) -> Date? {
  if studio.calendar.year.first < day { day.plus_days(-1) } else { none }
}

// The day of the student's last lesson before this day, if there was one.
pub spec fn last_lesson_before(studio: Studio, timeline: Timeline, day: Date) -> Date? {
  decreases time.days_between(studio.calendar.year.first, day)
  claim if result is some(earlier) { earlier < day and is_lesson_day(studio, timeline, earlier) }

  eve = try eve_of(studio, day)
  if is_lesson_day(studio, timeline, eve) { eve } else { last_lesson_before(studio, timeline, eve) }
}

// The changes that had started by that day. With no such day there are none, as at enrollment.
pub spec fn history_then(timeline: Timeline, day: Date?) -> [Change] {
  if day is some(then) { history_by(timeline, then) } else { [] }
}

// Going by the weekday in force on `day`, staying until `late` gives a lesson on or after that day
// which leaving on `early` doesn't.
pub spec fn has_lesson_between(
  studio: Studio,
  timeline: Timeline,
  day: Date,
  early: Date,
  late: Date,
) -> Bool {
  weekday = weekday_after(timeline.enrollment, history_by(timeline, day))
  any other: Date {
    day <= other
      and early < other <= late
      and is_teaching_day(studio, timeline.enrollment, weekday, other)
  }
}

// A lesson's weekday and length are compared with those of the lesson before it, and the last day
// with that of the day before. A last day only counts if it drops or adds a lesson.
pub spec fn is_of_kind(studio: Studio, timeline: Timeline, day: Date, kind: ChangeKind) -> Bool {
  now = history_by(timeline, day)
  last_lesson = history_then(timeline, last_lesson_before(studio, timeline, day))
  has_lesson = is_lesson_day(studio, timeline, day)
  old_last_day =
    last_day_after(studio, timeline.enrollment, history_then(timeline, eve_of(studio, day)))
  new_last_day = last_day_after(studio, timeline.enrollment, now)
  match kind {
    :weekday => has_lesson
      and weekday_after(timeline.enrollment, now) != weekday_after(timeline.enrollment, last_lesson)
    :longer_lesson => has_lesson
      and minutes_after(timeline.enrollment, now) > minutes_after(timeline.enrollment, last_lesson)
    :shorter_lesson => has_lesson
      and minutes_after(timeline.enrollment, now) < minutes_after(timeline.enrollment, last_lesson)
    :earlier_leaving => has_lesson_between(studio, timeline, day, new_last_day, old_last_day)
    :later_leaving => has_lesson_between(studio, timeline, day, old_last_day, new_last_day)
  }
}

// This day of the year brings a change of a kind that the policy names.
spec fn is_named(studio: Studio, timeline: Timeline, day: Date) -> Bool {
  studio.calendar.year.first <= day
    and any kind in studio.older_rate_ends_on { is_of_kind(studio, timeline, day, kind) }
}

// The family had an older rate, and no day up to this one has brought such a change.
spec fn keeps_older_rate(studio: Studio, timeline: Timeline, day: Date) -> Bool {
  timeline.enrollment.older_rates is not none
    and every earlier: Date { day < earlier or not is_named(studio, timeline, earlier) }
}

// The ending gives the first day with a change that the policy names, and of that day's kinds, the
// one that the policy lists first.
spec fn is_first_named(studio: Studio, timeline: Timeline, ending: Ending) -> Bool {
  timeline.enrollment.older_rates is not none
    and is_named(studio, timeline, ending.from)
    and (every day: Date { ending.from <= day or not is_named(studio, timeline, day) })
    and studio.older_rate_ends_on.first_where(
      kind => is_of_kind(studio, timeline, ending.from, kind)
    ) == ending.kind
}

// The weekday, length and last day are this day's, and the older rate is kept or ended as the
// policy says.
pub spec fn are_agreed(studio: Studio, timeline: Timeline, day: Date, terms: Terms) -> Bool {
  are_set_by(studio, timeline.enrollment, history_by(timeline, day), terms)
    and match terms.older_rate {
      :never_had => timeline.enrollment.older_rates is none
      :kept => keeps_older_rate(studio, timeline, day)
      :ended(ending) => ending.from <= day and is_first_named(studio, timeline, ending)
    }
}

// A weekday or a length only costs a family its older rate on the day of a regular lesson that
// differs in that way from an earlier one, or from the enrollment.
pub spec fn has_lesson_to_blame(student: Student, settlement: Settlement) -> Bool {
  :ended(ending) = settlement.terms.older_rate else return true
  if ending.kind is :earlier_leaving | :later_leaving { return true }

  any lesson in settlement.lessons {
    lesson.date == ending.from
      and lesson.replaces is none
      and (differs_from(lesson, ending.kind, number_of(student.weekday), student.minutes)
        or any earlier in settlement.lessons {
          earlier.date < lesson.date
            and earlier.replaces is none
            and differs_from(lesson, ending.kind, earlier.date.weekday(), earlier.minutes)
        })
  }
}

spec fn differs_from(lesson: Lesson, kind: ChangeKind, weekday: Int, minutes: Int) -> Bool {
  (kind is :weekday and lesson.date.weekday() != weekday)
    or (kind is :longer_lesson and lesson.minutes > minutes)
    or (kind is :shorter_lesson and lesson.minutes < minutes)
}
