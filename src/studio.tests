import ./samples { date }

test "a payment that's due on the 31st is due on the last day of a shorter month" {
  billing = Billing {
    first_month: date("2027-12-01").year_month(),
    last_month: date("2028-03-01").year_month(),
    due_day: 31,
  }

  expect "{billing.due_dates()}" == "[2027-12-31, 2028-01-31, 2028-02-29, 2028-03-31]"
}
