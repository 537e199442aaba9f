// What a studio sets for all of its families.
import json { Json }
import time { Date, YearMonth }
import ./calendar { Calendar }
import ./money { Price }

pub type Minutes = Int where it > 0

// The price of one lesson of this length.
pub data Rate { minutes: Minutes, price: Price }

pub type Rates = List<Rate> where has_distinct_lengths(it), "a lesson length is listed twice"

fn has_distinct_lengths(rates: [Rate]) -> Bool {
  Set.of(rates.map(rate => rate.minutes)).size == rates.size
}

pub fn price_of(rates: [Rate], minutes: Minutes) -> Price? {
  rates.first_where(rate => rate.minutes == minutes)?.price
}

// One payment is due each month. In a month that's too short for `due_day`, it's on the last day.
pub data Billing { first_month: YearMonth, last_month: YearMonth, due_day: time.Day }
  where first_month <= last_month, "the last month is before the first"

pub fn Billing.due_dates(self) -> List<Date> {
  @first_month.through(@last_month).map(month => month.first_day().with_day(@due_day))
}

// The kinds of change that a policy can name.
pub type ChangeKind = weekday | longer_lesson | shorter_lesson | earlier_leaving | later_leaving

pub data Studio {
  calendar: Calendar,
  billing: Billing,
  rates: Rates,
  older_rate_ends_on: List<ChangeKind>,  // The policy. An older rate survives any other change.
}

Studio is Json
