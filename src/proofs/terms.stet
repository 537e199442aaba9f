// What the proof of `terms_after` knows as it takes the changes in, a date at a time.
part of terms

spec fn is_in_date_order(history: [Change]) -> Bool {
  every at, change in history {
    every earlier in history[..at] { earlier.from <= change.from }
  }
}

// Cutting the history here doesn't part two changes that have the same date.
spec fn is_between_dates(history: [Change], at: Int) -> Bool {
  at <= 0 or at >= history.size or history[at - 1].from < history[at].from
}

// This is what the policy makes of the first `count` changes.
spec fn is_judged(
  studio: Studio,
  student: Student,
  history: [Change],
  count: Int,
  older_rate: OlderRate,
) -> Bool {
  match older_rate {
    :never_had => student.older_rates is none
    :kept => student.older_rates is not none and every at, change in history {
      at >= count or not is_named(studio, student, history, change.from)
    }
    :ended(ending) => is_first_named(studio, student, history, ending)
  }
}

// The changes from `start` up to `end` are all those of one date, so the terms on either side of
// them are the ones that the policy compares.
proof fn date_is_judged(
  studio: Studio,
  student: Student,
  history: [Change],
  start: Int,
  end: Int,
  before: Terms,
  after: Terms,
) {
  require is_in_date_order(history), 0 <= start < end <= history.size
  require is_between_dates(history, start), is_between_dates(history, end)
  require history[start].from == history[end - 1].from
  require are_set_by(studio, student, history[..start], before)
  require are_set_by(studio, student, history[..end], after)
  claim every kind: ChangeKind {
    is_change_of_kind(kind, before, after)
      == is_of_kind(studio, student, history, history[start].from, kind)
  }

  claim every kind in studio.older_rate_ends_on {
    not is_change_of_kind(kind, before, after)
      or any change in history { touches_policy(studio, change) }
  }

  unset_terms_are_kept(studio, student, history, start)
  unset_terms_are_kept(studio, student, history, end)
  spec day = history[start].from
  filter_is_prefix(history, start, change => change.from < day)
  filter_is_prefix(history, end, change => change.from <= day)
}

proof fn filter_is_prefix(history: [Change], count: Int, is_kept: fn(Change) -> Bool) {
  require 0 <= count <= history.size
  require every at, change in history { is_kept(change) == (at < count) }
  claim history.filter(is_kept) == history[..count]

  filter_join(history[..count], history[count..], is_kept)
  filter_all(history[..count], is_kept)
}

// A term that no change sets is still the one that the student enrolled with.
proof fn unset_terms_are_kept(studio: Studio, student: Student, history: [Change], count: Int) {
  require 0 <= count <= history.size
  claim weekday_after(student, history[..count]) == student.weekday
    or any change in history { change.weekday is not none }
  claim minutes_after(student, history[..count]) == student.minutes
    or any change in history { change.minutes is not none }
  claim last_day_after(studio, student, history[..count]) == opening_terms(studio, student).last_day
    or any change in history { change.last_day is not none }

  if count > 0 { unset_terms_are_kept(studio, student, history, count - 1) }
}
