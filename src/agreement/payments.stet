// How the fees add up, and how the balance is spread over the due dates.
part of agreement

// The payments and the plan add up to the prices of the lessons that weren't canceled.
pub spec fn adds_up(settlement: Settlement, payments: [Payment]) -> Bool {
  fees = settlement.lessons.sum(lesson => if lesson.is_canceled { 0 } else { lesson.price.units })
  paid = payments.sum(payment => payment.amount.units)
  still_to_pay = match settlement.plan {
    :installments(installments) => installments.sum(one => one.amount).units
    :closing_balance(amount) => amount.units
  }

  paid + still_to_pay == fees and settlement.fees.units == fees and settlement.paid.units == paid
}

pub spec fn is_tally_of(tally: Tally, lessons: [Lesson], is_counted: fn(Lesson) -> Bool) -> Bool {
  tally.lessons == lessons.count(is_counted)
    and tally.amount.units == lessons.sum(one => if is_counted(one) { one.price.units } else { 0 })
}

// Each lesson is in the subtotals that it belongs to, at its own price.
pub spec fn is_itemized(settlement: Settlement, today: Date) -> Bool {
  lessons = settlement.lessons
  settlement.as_of == today
    and is_tally_of(settlement.credited, lessons, one => one.is_canceled)
    and is_tally_of(settlement.taught, lessons, one => not one.is_canceled and one.date <= today)
    and is_tally_of(settlement.to_come, lessons, one => not one.is_canceled and today < one.date)
    and is_tally_of(settlement.make_ups, lessons, one => one.replaces is not none)
}

// It's the due day of a month that's billed, or the last day of one that's too short to have it.
pub spec fn is_due_date(billing: Billing, day: Date) -> Bool {
  billing.first_month <= day.year_month() <= billing.last_month
    and day.day == min(billing.due_day, time.days_in_month(day.year, day.month))
}

// The due date is still to come, and isn't after the last day of a family that leaves early.
pub spec fn is_still_due(studio: Studio, last_day: Date, today: Date, day: Date) -> Bool {
  is_due_date(studio.billing, day)
    and today < day
    and (day <= last_day or last_day == studio.calendar.year.last)
}

// A family that owes money is asked for it once on each due date that remains, with the odd cents
// first. Only the last dates can be left out, and only when there isn't a cent for each of them.
pub spec fn is_spread(studio: Studio, plan: Plan, last_day: Date, today: Date) -> Bool {
  match plan {
    :closing_balance(owed) => owed <= 0
      or every day: Date { not is_still_due(studio, last_day, today, day) }
    :installments(all) => all.size > 0
      and (every at, one in all {
        is_still_due(studio, last_day, today, one.due)
          and every earlier in all[..at] { earlier.due < one.due and earlier.amount >= one.amount }
      })
      and every day: Date {
        if is_still_due(studio, last_day, today, day) {
          (any one in all { one.due == day })
            or every one in all { one.due < day and one.amount == 0.01 }
        }
      }
  }
}

// Each installment asks for something, and none for over a cent more than another.
pub spec fn are_level(installments: [Installment]) -> Bool {
  every one in installments {
    one.amount > 0 and every other in installments { one.amount.units <= other.amount.units + 1 }
  }
}

// The installments are level, and none is due in the past, or after a family has left early.
pub spec fn is_payable(settlement: Settlement, year_end: Date, today: Date) -> Bool {
  :installments(installments) = settlement.plan else return true
  last_day = settlement.terms.last_day
  are_level(installments) and every one in installments {
    one.due > today and (one.due <= last_day or last_day == year_end)
  }
}
