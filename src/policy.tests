import ./lessons { recount }
import ./samples { date, sample_student, sample_studio }
import ./student { Change, Student }

fn older_rate_after(policy: [ChangeKind], changes: [Change]) -> OlderRate {
  recount(sample_studio(policy), sample_student(changes)).terms.older_rate
}

fn ended(from: Str, kind: ChangeKind) -> OlderRate { :ended(Ending { from: date(from), kind }) }

fn change_of_kind(kind: ChangeKind, from: Date) -> Change {
  match kind {
    :weekday => Change { from, weekday: :thursday }
    :longer_lesson => Change { from, minutes: 60 }
    :shorter_lesson => Change { from, minutes: 30 }
    :earlier_leaving => Change { from, last_day: date("2027-02-28") }
    :later_leaving => Change { from, last_day: date("2027-05-31") }
  }
}

test "each kind of change ends the older rate only if the policy names it" {
  named = each(ChangeKind.all)
  made = each(ChangeKind.all)
  change = change_of_kind(made, date("2027-01-11"))
  student = Student { ..sample_student([change]), last_day: date("2027-04-30") }

  from = match made {
    :weekday => "2027-01-14"
    :longer_lesson | :shorter_lesson => "2027-01-12"
    :earlier_leaving | :later_leaving => "2027-01-11"
  }

  expect recount(sample_studio([named]), student).terms.older_rate
    == if named == made { ended(from, made) } else { :kept }
}

test "restating the terms isn't a change" {
  restated = Change {
    from: date("2027-01-11"),
    weekday: :tuesday,
    minutes: 45,
    last_day: date(each("2027-06-04", "9999-12-31")),
  }

  expect older_rate_after(ChangeKind.all, [restated]) == :kept
}

test "changing back doesn't restore an older rate" {
  away = Change { from: date("2027-01-11"), weekday: :thursday }
  back = Change { from: date("2027-02-01"), weekday: :tuesday }
  expect older_rate_after([:weekday], [away, back]) == ended("2027-01-14", :weekday)
}

test "a length is longer or shorter than the one just before it" {
  shorter = Change { from: date("2027-01-11"), minutes: 30 }
  back = Change { from: date("2027-02-01"), minutes: 45 }
  expect older_rate_after([:longer_lesson], [shorter, back]) == ended("2027-02-02", :longer_lesson)
}

test "a weekday or a length that no lesson has doesn't end the older rate" {
  (from, back) = each(("2027-01-06", "2027-01-07"), ("2026-12-21", "2027-01-04"))
  away = Change { from: date(from), weekday: :friday, minutes: each(30, 60) }
  restored = Change { from: date(back), weekday: :tuesday, minutes: 45 }
  expect older_rate_after(ChangeKind.all, [away, restored]) == :kept

  leaves = Change { from: date("2026-12-01"), last_day: date("2026-12-18") }
  expect older_rate_after([:weekday, :longer_lesson, :shorter_lesson], [away, leaves]) == :kept
}

test "a lesson is compared with the one before it, whatever was agreed in between" {
  longer = Change { from: date("2027-01-06"), minutes: 60 }
  shorter = Change { from: date("2027-01-08"), minutes: 30 }
  expect older_rate_after([:longer_lesson, :shorter_lesson], [longer, shorter])
    == ended("2027-01-12", :shorter_lesson)
}

test "the first lesson is compared with the enrollment" {
  shorter = Change { from: date("2026-09-07"), minutes: 30 }
  expect older_rate_after([:shorter_lesson], [shorter]) == ended("2026-09-08", :shorter_lesson)
}

// Says whether this last day ends the rate, for a student who enrolled until `enrolled`.
fn counts_as_new(enrolled: Str, from: Str, last_day: Str) -> Bool {
  var studio = sample_studio([:earlier_leaving, :later_leaving])
  studio.calendar.canceled = [date("2027-05-25")]
  change = Change { from: date(from), last_day: date(last_day) }
  student = Student {
    ..sample_student([change]),
    first_day: date("2026-10-01"),
    last_day: date(enrolled),
  }

  recount(studio, student).terms.older_rate is not :kept
}

test "a last day counts only if it drops or adds a lesson from the day that its change starts" {
  expect not counts_as_new("2027-06-01", "2027-01-11", "2027-06-04")
  expect counts_as_new("2027-05-31", "2027-01-11", "2027-06-01")
  expect counts_as_new("2027-05-25", "2027-01-11", "2027-05-24")      // That lesson is canceled.
  expect not counts_as_new("2027-04-05", "2027-01-11", "2027-03-23")  // That's spring break.
  expect not counts_as_new("2026-10-05", "2026-09-07", "2026-09-07")  // The student hadn't joined.
  expect not counts_as_new("2027-01-31", "2027-03-03", "2027-03-08")  // February has gone by.
  expect counts_as_new("2027-01-31", "2027-03-02", "2027-03-02")
}

test "a last day is judged by the weekday in force on the day that its change starts" {
  leaves = Change { from: date("2027-01-11"), last_day: date("2027-06-01") }
  moves = Change { from: date("2027-01-11"), weekday: :thursday }
  expect older_rate_after([:earlier_leaving], [leaves, moves])
    == ended("2027-01-11", :earlier_leaving)
  expect older_rate_after(
    [:earlier_leaving],
    [leaves, Change { ..moves, from: date("2027-01-12") }],
  ) == :kept
}

test "a last day is judged by that weekday even if no lesson has it" {
  asks = Change { from: date("2027-01-09"), weekday: :thursday, last_day: date("2027-06-01") }
  back = Change { from: date("2027-01-11"), weekday: :tuesday }
  expect older_rate_after(ChangeKind.all, [asks, back]) == ended("2027-01-09", :earlier_leaving)
}

test "a last day that's withdrawn later has still ended the older rate" {
  leaves = Change { from: date("2027-01-09"), last_day: date("2027-03-31") }
  stays = Change { from: date("2027-01-11"), last_day: date("2027-06-04") }
  expect older_rate_after([:earlier_leaving], [leaves, stays])
    == ended("2027-01-09", :earlier_leaving)
}

test "the earliest ending is given, and on a tie the kind that the policy lists first" {
  policy: List<ChangeKind> =
    each([:shorter_lesson, :earlier_leaving], [:earlier_leaving, :shorter_lesson])
  on_monday = Change { from: date("2027-01-11"), minutes: 30, last_day: date("2027-03-31") }
  expect older_rate_after(policy, [on_monday]) == ended("2027-01-11", :earlier_leaving)

  on_lesson_day = Change { ..on_monday, from: date("2027-01-12") }
  expect older_rate_after(policy, [on_lesson_day]) == ended("2027-01-12", policy[0])
}

test "a family with no older rate has none to lose" {
  change = Change { from: date("2027-01-11"), weekday: :thursday }
  student = Student { ..sample_student([change]), older_rates: none }
  expect recount(sample_studio([:weekday]), student).terms.older_rate == :never_had
}
