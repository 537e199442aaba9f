// Works out which weekday, length and leaving date apply to a student on a given day.
import time { Date }
import ./agreement { are_set_by, history_by, is_teaching_day, is_within_stay }
import ./calendar { Weekday, weekday_of }
import ./policy { OlderRate }
import ./student { Change }
import ./studio { Minutes, Studio }
import ./timeline { Enrollment, Timeline }

pub data Terms {
  weekday: Weekday,
  minutes: Minutes,
  last_day: Date,  // Never after the end of the year.
  older_rate: OlderRate,
}

// Nobody has lessons after the year ends, so any later leaving date means staying to its end.
fn within_year(studio: Studio, last_day: Date) -> Date { min(last_day, studio.calendar.year.last) }

pub fn opening_terms(studio: Studio, enrollment: Enrollment) -> Terms {
  Terms {
    weekday: enrollment.weekday,
    minutes: enrollment.minutes,
    last_day: within_year(studio, enrollment.last_day else studio.calendar.year.last),
    older_rate: if enrollment.older_rates is none { :never_had } else { :kept },
  }
}

pub fn has_lesson(studio: Studio, enrollment: Enrollment, terms: Terms, day: Date) -> Bool {
  claim result
    == (day <= terms.last_day and is_teaching_day(studio, enrollment, terms.weekday, day))

  first_day = enrollment.first_day else studio.calendar.year.first
  weekday_of(day) == terms.weekday
    and first_day <= day <= terms.last_day
    and studio.calendar.is_open(day)
}

pub fn changed_terms(studio: Studio, before: Terms, change: Change) -> Terms {
  Terms {
    weekday: change.weekday else before.weekday,
    minutes: change.minutes else before.minutes,
    last_day: within_year(studio, change.last_day else before.last_day),
    older_rate: before.older_rate,
  }
}

pub fn terms_after(studio: Studio, enrollment: Enrollment, history: [Change]) -> Terms {
  claim are_set_by(studio, enrollment, history, result)

  var terms = opening_terms(studio, enrollment)
  for change in history { terms = changed_terms(studio, terms, change) }

  terms
}

// A change that starts after `day` is never looked at, which is why a past lesson keeps its price.
// The older rate is still the enrollment's.
pub fn terms_before_policy(studio: Studio, timeline: Timeline, day: Date) -> Terms {
  claim are_set_by(studio, timeline.enrollment, history_by(timeline, day), result)

  terms_after(studio, timeline.enrollment, timeline.changes.filter(change => change.from <= day))
}

pub fn is_enrolled_on(studio: Studio, timeline: Timeline, day: Date) -> Bool {
  claim result == is_within_stay(studio, timeline, day)

  (timeline.enrollment.first_day else day)
    <= day
    <= terms_before_policy(studio, timeline, day).last_day
}
