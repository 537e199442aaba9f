// What a lesson of a given length costs.
part of agreement

// No length on the list is closer to `minutes` than this rate's, or as close and longer.
spec fn is_nearest(rates: [Rate], minutes: Int, nearest: Rate) -> Bool {
  gap = (nearest.minutes - minutes).abs()
  every other in rates {
    other_gap = (other.minutes - minutes).abs()
    gap < other_gap or (gap == other_gap and other.minutes <= nearest.minutes)
  }
}

// The rate's price in proportion to the minutes, to the nearest cent, with a half going up.
spec fn prorated_cents(rate: Rate, minutes: Int) -> Int {
  (2 * rate.price.units * minutes + rate.minutes) / (2 * rate.minutes)
}

// It's the older list's price for this length. If that has none, it's the nearest length's in
// proportion, or the studio's if that's less.
pub spec fn is_older_price(studio: Studio, older: [Rate], minutes: Minutes, price: Price) -> Bool {
  if any rate in older { rate.minutes == minutes } { return older.has(Rate { minutes, price }) }

  any current in studio.rates {
    current.minutes == minutes and any nearest in older {
      is_nearest(older, minutes, nearest)
        and price.units == min(prorated_cents(nearest, minutes), current.price.units)
    }
  }
}

// The older list has this length, or else it has some other, and the studio's list has this one.
pub spec fn has_older_price(studio: Studio, older: [Rate], minutes: Minutes) -> Bool {
  (any rate in older { rate.minutes == minutes })
    or (older.size > 0 and any rate in studio.rates { rate.minutes == minutes })
}

// The price list that applies on this day gives a price for the length that's agreed for it.
pub spec fn has_price(studio: Studio, timeline: Timeline, day: Date) -> Bool {
  minutes = minutes_after(timeline.enrollment, history_by(timeline, day))
  if keeps_older_rate(studio, timeline, day) {
    timeline.enrollment.older_rates is some(older) and has_older_price(studio, older, minutes)
  } else {
    any rate in studio.rates { rate.minutes == minutes }
  }
}

// The lesson costs what its list gives for its length.
pub spec fn is_fairly_priced(studio: Studio, enrollment: Enrollment, lesson: Lesson) -> Bool {
  if lesson.is_at_older_rate {
    enrollment.older_rates is some(older)
      and is_older_price(studio, older, lesson.minutes, lesson.price)
  } else {
    studio.rates.has(Rate { minutes: lesson.minutes, price: lesson.price })
  }
}

// A length that the family's older list lacks never costs it more than the studio's own price.
pub spec fn is_never_dearer(studio: Studio, student: Student, lessons: [Lesson]) -> Bool {
  every lesson in lessons {
    (student.older_rates is some(older) and any rate in older { rate.minutes == lesson.minutes })
      or any rate in studio.rates {
        rate.minutes == lesson.minutes and lesson.price <= rate.price
      }
  }
}
