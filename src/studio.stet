// What a studio sets for all of its families.
import ./calendar { Calendar }
import ./money { Price }

pub type Minutes = Int where it > 0

// The price of one lesson of this length.
pub data Rate { minutes: Minutes, price: Price }

pub type Rates = List<Rate> where has_distinct_lengths(it), "a lesson length is listed twice"

fn has_distinct_lengths(rates: [Rate]) -> Bool {
  Set.of(rates.map(rate => rate.minutes)).size == rates.size
}

pub fn price_of(rates: [Rate], minutes: Minutes) -> Price? {
  rates.first_where(rate => rate.minutes == minutes)?.price
}

// The kinds of change that a policy can name.
pub type ChangeKind = weekday | longer_lesson | shorter_lesson | earlier_leaving | later_leaving

pub data Studio {
  calendar: Calendar,
  rates: Rates,
  older_rate_ends_on: List<ChangeKind>,  // The policy. An older rate survives any other change.
}
