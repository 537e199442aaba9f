import ./samples { date, school_year }

expect weekday_of(date("2027-01-04")) == :monday
expect weekday_of(date("2027-01-10")) == :sunday
expect weekday_of(date("2028-02-29")) == :tuesday

test "the year includes both of its ends" {
  expect school_year().is_open(date(each("2026-09-07", "2027-06-04")))
  expect not school_year().is_open(date(each("2026-09-06", "2027-06-05")))
}

test "a closure includes both of its ends" {
  expect not school_year().is_open(date(each("2026-12-21", "2027-01-03")))
  expect school_year().is_open(date(each("2026-12-20", "2027-01-04")))
}

test "a holiday gives one weekday fewer lessons than another" {
  calendar = school_year()
  open_days = calendar.year.first.through(calendar.year.last).filter(day => calendar.is_open(day))
  expect open_days.count(day => weekday_of(day) == :tuesday) == 36
  expect open_days.count(day => weekday_of(day) == :thursday) == 35
}
