import ./samples { date }

fn days(count: Int) -> List<Date> {
  date("2027-01-01").through(date("2027-12-31"))[..count].map(day => day)
}

fn amounts(balance: Money, count: Int) -> Text {
  :installments(installments) = plan_for(balance, days(count)) else return "none"
  installments.map(installment => "{installment.amount}").join(" ")
}

expect amounts(90, 3) == "30.00 30.00 30.00"
expect amounts(100.01, 3) == "33.34 33.34 33.33"
expect amounts(0.02, 5) == "0.01 0.01"

expect plan_for(12.50, []) == :closing_balance(12.50)
expect plan_for(0, days(3)) == :closing_balance(0)
expect plan_for(-0.01, days(3)) == :closing_balance(-0.01)

test "paying the first installment leaves the others as they were" (cents: u32, count: u8) {
  due_dates = days(count)
  balance = Money.units(cents)
  plan = plan_for(balance, due_dates)
  expect plan.total() == balance

  :installments(installments) = plan else return
  expect plan_for(balance - installments[0].amount, due_dates[1..])
    == if installments.size == 1 { :closing_balance(0) } else { :installments(installments[1..]) }
}
