import ./samples { date, sample_student, sample_studio }

fn older_rate_after(policy: [ChangeKind], changes: [Change]) -> OlderRate {
  terms_on(sample_studio(policy), sample_student(changes), date("2027-06-04")).older_rate
}

fn ended(from: Str, kind: ChangeKind) -> OlderRate { :ended(Ending { from: date(from), kind }) }

fn change_of_kind(kind: ChangeKind, from: Date) -> Change {
  match kind {
    :weekday => Change { from, weekday: :thursday }
    :longer_lesson => Change { from, minutes: 60 }
    :shorter_lesson => Change { from, minutes: 30 }
    :earlier_leaving => Change { from, last_day: date("2027-02-28") }
    :later_leaving => Change { from, last_day: date("2027-05-31") }
  }
}

test "a change applies from its own date" {
  student = sample_student([Change { from: date("2027-01-12"), minutes: 30 }])
  expect terms_on(sample_studio(), student, date("2027-01-11")).minutes == 45
  expect terms_on(sample_studio(), student, date("2027-01-12")).minutes == 30
}

test "changes apply by date, and as listed within a date" {
  student = sample_student([
    Change { from: date("2027-03-01"), weekday: :monday },
    Change { from: date("2027-03-01"), weekday: :friday },
    Change { from: date("2027-02-01"), weekday: :sunday, minutes: 30 },
  ])
  terms = terms_on(sample_studio(), student, date("2027-03-01"))
  expect (terms.weekday, terms.minutes) == (:friday, 30)
}

test "each kind of change ends the older rate only if the policy names it" {
  named = each(ChangeKind.all)
  made = each(ChangeKind.all)
  change = change_of_kind(made, date("2027-01-11"))
  student = Student { ..sample_student([change]), last_day: date("2027-04-30") }
  expect terms_on(sample_studio([named]), student, date("2027-01-11")).older_rate
    == if named == made { ended("2027-01-11", made) } else { :kept }
}

test "restating the terms isn't a change" {
  restated = Change {
    from: date("2027-01-11"),
    weekday: :tuesday,
    minutes: 45,
    last_day: date(each("2027-06-04", "9999-12-31")),
  }

  expect older_rate_after(ChangeKind.all, [restated]) == :kept
}

test "changing back doesn't restore an older rate" {
  away = Change { from: date("2027-01-11"), weekday: :thursday }
  back = Change { from: date("2027-02-01"), weekday: :tuesday }
  expect older_rate_after([:weekday], [away, back]) == ended("2027-01-11", :weekday)
}

test "a length is longer or shorter than the one just before it" {
  shorter = Change { from: date("2027-01-11"), minutes: 30 }
  back = Change { from: date("2027-02-01"), minutes: 45 }
  expect older_rate_after([:longer_lesson], [shorter, back]) == ended("2027-02-01", :longer_lesson)
}

test "a family with no older rate has none to lose" {
  change = Change { from: date("2027-01-11"), weekday: :thursday }
  student = Student { ..sample_student([change]), older_rates: none }
  expect terms_on(sample_studio([:weekday]), student, date("2027-06-04")).older_rate == :never_had
}
