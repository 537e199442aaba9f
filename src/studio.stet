// What a studio sets for all of its families.
import json { Json }
import time { Date, YearMonth }
import ./agreement { is_due_date }
import ./calendar { Calendar }
import ./money { Price }

pub type Minutes = Int where it > 0

// The price of one lesson of this length.
pub data Rate { minutes: Minutes, price: Price }

pub type Rates = List<Rate> where has_distinct_lengths(it), "a lesson length is listed twice"

fn has_distinct_lengths(rates: [Rate]) -> Bool {
  claim result == every at, rate in rates {
    every earlier in rates[..at] { earlier.minutes != rate.minutes }
  }

  Set.of(rates.map(rate => rate.minutes)).size == rates.size
}

pub fn price_of(rates: [Rate], minutes: Minutes) -> Price? {
  rates.first_where(rate => rate.minutes == minutes)?.price
}

// One payment is due each month. In a month that's too short for `due_day`, it's on the last day.
pub data Billing { first_month: YearMonth, last_month: YearMonth, due_day: time.Day }
  where first_month <= last_month, "the last month is before the first"

spec fn month_number(month: YearMonth) -> Int { month.year * 12 + month.month }

pub fn Billing.due_dates(self) -> List<Date> {
  claim every day: Date { result.has(day) == is_due_date(self, day) }
  claim every at, day in result {
    every earlier in result[..at] { earlier < day }
  }

  months = @first_month.through(@last_month)
  prove months.size == month_number(@last_month) - month_number(@first_month) + 1
  dates = months.map(month => month.first_day().with_day(@due_day))
  prove every at, day in dates {
    month_number(day.year_month()) == month_number(@first_month) + at and is_due_date(self, day)
  }

  prove every day: Date {
    if is_due_date(self, day) { dates.has(day) }
  } by {
    spec at = month_number(day.year_month()) - month_number(@first_month)
    prove dates[at] == day
  }

  dates
}

// The kinds of change that a policy can name.
pub type ChangeKind = weekday | longer_lesson | shorter_lesson | earlier_leaving | later_leaving

pub data Studio {
  calendar: Calendar,
  billing: Billing,
  rates: Rates,
  older_rate_ends_on: List<ChangeKind>,  // The policy. An older rate survives any other change.
}

Studio is Json
