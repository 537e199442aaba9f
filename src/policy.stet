// Applies the studio's policy, to find whether a day ends a family's older rate.
import time { Date }
import ./agreement {
  are_agreed, are_set_by, eve_of, has_lesson_between, history_by, history_then, is_of_kind,
  is_teaching_day, last_lesson_before, weekday_after,
}
import ./studio { ChangeKind, Studio }
import ./terms { Terms, has_lesson, opening_terms, terms_before_policy }
import ./timeline { Timeline }

pub data Ending { from: Date, kind: ChangeKind }

pub type OlderRate = never_had | kept | ended(Ending)

// What the policy compares a day's terms with. Both start as the terms of the enrollment.
pub data Past { day_before: Terms, last_lesson: Terms }

// This is how the days before `day` leave things.
pub spec fn leads_up_to(studio: Studio, timeline: Timeline, past: Past, day: Date) -> Bool {
  at_last_lesson = history_then(timeline, last_lesson_before(studio, timeline, day))
  are_set_by(studio, timeline.enrollment, at_last_lesson, past.last_lesson)
    and match eve_of(studio, day) {
      some(eve) => are_agreed(studio, timeline, eve, past.day_before)
      none => day == studio.calendar.year.first
        and past.day_before == opening_terms(studio, timeline.enrollment)
    }
}

// The terms that are in force on this day, with the older rate kept or ended as the policy says.
pub fn terms_on(studio: Studio, timeline: Timeline, past: Past, day: Date) -> Terms {
  proved require leads_up_to(studio, timeline, past, day)
  claim are_agreed(studio, timeline, day, result)

  terms = terms_before_policy(studio, timeline, day)
  Terms { ..terms, older_rate: older_rate_under(studio, timeline, past, terms, day) }
}

fn older_rate_under(
  studio: Studio,
  timeline: Timeline,
  past: Past,
  terms: Terms,
  day: Date,
) -> OlderRate {
  if past.day_before.older_rate is not :kept { return past.day_before.older_rate }

  kind = studio.older_rate_ends_on.first_where(
    named => is_change_of_kind(studio, timeline, past, terms, day, named)
  ) else return :kept
  :ended(Ending { from: day, kind })
}

// A weekday or a length only counts once a lesson has it, and a last day if it drops or adds one.
// Canceled lessons count, or canceling one could reprice others that were already taught.
fn is_change_of_kind(
  studio: Studio,
  timeline: Timeline,
  past: Past,
  terms: Terms,
  day: Date,
  kind: ChangeKind,
) -> Bool {
  claim if leads_up_to(studio, timeline, past, day)
      and are_set_by(studio, timeline.enrollment, history_by(timeline, day), terms) {
    result == is_of_kind(studio, timeline, day, kind)
  }

  Past { day_before, last_lesson } = past
  match kind {
    :weekday =>
      terms.weekday != last_lesson.weekday and has_lesson(studio, timeline.enrollment, terms, day)
    :longer_lesson =>
      terms.minutes > last_lesson.minutes and has_lesson(studio, timeline.enrollment, terms, day)
    :shorter_lesson =>
      terms.minutes < last_lesson.minutes and has_lesson(studio, timeline.enrollment, terms, day)
    :earlier_leaving => {
      staying = Terms { ..terms, last_day: day_before.last_day }
      drops_lesson(studio, timeline, staying, terms.last_day, day)
    }
    :later_leaving => drops_lesson(studio, timeline, terms, day_before.last_day, day)
  }
}

// These terms give a lesson on or after `from` that a student who left on `last_day` would miss.
fn drops_lesson(
  studio: Studio,
  timeline: Timeline,
  terms: Terms,
  last_day: Date,
  from: Date,
) -> Bool {
  claim if terms.weekday == weekday_after(timeline.enrollment, history_by(timeline, from)) {
    result == has_lesson_between(studio, timeline, from, last_day, terms.last_day)
  }

  first = max(from.day_number(), last_day.day_number() + 1)
  for number in first..terms.last_day.day_number() + 1 {
    invariant every day: Date {
      if first <= day.day_number() < number {
        not is_teaching_day(studio, timeline.enrollment, terms.weekday, day)
      }
    }

    if has_lesson(studio, timeline.enrollment, terms, Date.from_day_number(number)) { return true }
  }

  false
}
