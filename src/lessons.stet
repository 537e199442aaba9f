// Lists a student's regular lessons for the whole year, each with its price.
import time { Date }
import ./agreement {
  are_agreed, are_regular, follow_calendar, full_timeline, has_older_price, has_price, is_as_agreed,
  is_canceled_day, is_fairly_priced, is_lesson_day, is_older_price, is_on_agreed_terms,
}
import ./calendar { Span }
import ./money { Money, Price }
import ./policy { Past, leads_up_to, terms_on }
import ./student { Student }
import ./studio { Minutes, Rate, Studio, price_of }
import ./terms { Terms, has_lesson, opening_terms }
import ./timeline { Timeline, read_entries }

pub data Lesson {
  date: Date,
  minutes: Minutes,
  price: Price,  // A canceled lesson has one too, which is the amount of its credit.
  is_at_older_rate: Bool,
  is_canceled: Bool,
  replaces: Date? = none,  // For a make-up, the date of the regular lesson that was canceled.
}

pub fn Lesson.is_make_up(self) -> Bool { @replaces is not none }

// The day whose terms the lesson has.
pub fn Lesson.regular_date(self) -> Date { @replaces else @date }

// The price list that applies to a lesson lacks its length, and it can't be prorated.
pub data NoPrice { date: Date, minutes: Minutes, is_at_older_rate: Bool }

NoPrice is Shown {
  fn text(self) -> LogLine {
    if @is_at_older_rate {
      "the family's older rates have no price for the {@minutes}-minute lesson on {@date}"
    } else {
      "the studio's rates have no price for the {@minutes}-minute lesson on {@date}"
    }
  }
}

// A length that the older list lacks is priced from its nearest. Just falling back on the studio's
// price would take the older rate away through a change that the policy doesn't name.
fn older_price(studio: Studio, older: [Rate], minutes: Minutes) -> Price? {
  claim (result is not none) == has_older_price(studio, older, minutes)
  claim if result is some(price) { is_older_price(studio, older, minutes, price) }

  if price_of(older, minutes) is some(listed) { return listed }

  current = try price_of(studio.rates, minutes)
  nearest = try older.min_by(rate => ((rate.minutes - minutes).abs(), -rate.minutes))
  prorated = Money(nearest.price).mul_div(minutes, nearest.minutes, :half_up)
    else return current  // It's too large for an amount, so it's above any price.
  Price(min(prorated, current))
}

fn lesson_price(studio: Studio, student: Student, terms: Terms) -> Price? {
  if terms.older_rate is :kept {
    older_price(studio, try student.older_rates, terms.minutes)
  } else {
    price_of(studio.rates, terms.minutes)
  }
}

pub fn is_canceled_on(studio: Studio, student: Student, day: Date) -> Bool {
  studio.calendar.canceled.has(day) or student.canceled.has(day)
}

fn lesson_on(studio: Studio, student: Student, terms: Terms, date: Date) -> Lesson {
  spec timeline = full_timeline(studio, student)

  proved require are_agreed(studio, timeline, date, terms)
  claim succeeds == has_price(studio, timeline, date)
  claim if succeeds {
    result.date == date
      and result.replaces is none
      and result.is_canceled == is_canceled_day(studio, student, date)
      and is_fairly_priced(studio, timeline.enrollment, result)
      and is_on_agreed_terms(studio, timeline, result)
  }

  minutes = terms.minutes
  is_at_older_rate = terms.older_rate is :kept
  price = lesson_price(studio, student, terms) else fail NoPrice { date, minutes, is_at_older_rate }
  is_canceled = is_canceled_on(studio, student, date)
  Lesson { date, minutes, price, is_at_older_rate, is_canceled }
}

pub data Recount {
  timeline: Timeline,     // What the lessons go by.
  lessons: List<Lesson>,  // In date order, including those that the teacher canceled.
  terms: Terms,           // On the last day that was recounted.
}

pub fn recount(studio: Studio, student: Student) -> Recount {
  spec timeline = full_timeline(studio, student)

  claim succeeds == every day: Date {
    if is_lesson_day(studio, timeline, day) { has_price(studio, timeline, day) }
  }

  claim if succeeds { identical(result.timeline, timeline) }
  claim if succeeds { are_regular(studio, student, result.lessons) }
  claim if succeeds {
    are_agreed(studio, timeline, studio.calendar.year.last, result.terms)
  }

  recount_span(studio, student, studio.calendar.year)
}

// This day's regular lesson, if there is one. No other lesson has to have a price.
pub fn regular_lesson_on(studio: Studio, student: Student, date: Date) -> Lesson? {
  spec timeline = full_timeline(studio, student)
  spec is_given = is_lesson_day(studio, timeline, date)

  claim succeeds == (not is_given or has_price(studio, timeline, date))
  claim if succeeds { (result is not none) == is_given }
  claim if succeeds and result is some(lesson) {
    lesson.date == date and lesson.replaces is none and is_as_agreed(studio, student, lesson)
  }

  recount_span(studio, student, Span { first: date, last: date }).lessons.first()
}

// Lists the lessons within the span. The walk still starts on the first day of the year, since the
// older rate on one day depends on the days before it.
fn recount_span(studio: Studio, student: Student, span: Span) -> Recount {
  spec agreed = full_timeline(studio, student)
  spec start = studio.calendar.year.first

  claim succeeds == every day: Date {
    if span.first <= day <= span.last and is_lesson_day(studio, agreed, day) {
      has_price(studio, agreed, day)
    }
  }

  claim if succeeds { identical(result.timeline, agreed) }
  claim if succeeds { follow_calendar(studio, student, result.lessons) }
  claim if succeeds {
    every day: Date {
      (span.first <= day <= span.last and is_lesson_day(studio, agreed, day))
        == any lesson in result.lessons { lesson.date == day }
    }
  }

  claim if succeeds {
    every lesson in result.lessons {
      lesson.replaces is none and is_as_agreed(studio, student, lesson)
    }
  }

  claim if succeeds and start <= span.last { are_agreed(studio, agreed, span.last, result.terms) }

  timeline = read_entries(studio, student)
  days = studio.calendar.year.first.through(span.last)
  enrolled = opening_terms(studio, timeline.enrollment)
  var past = Past { day_before: enrolled, last_lesson: enrolled }, lessons = List<Lesson>()
  for at, day in days {
    invariant at == days.size or leads_up_to(studio, timeline, past, days[at])
    invariant at == 0 or are_agreed(studio, timeline, days[at - 1], past.day_before)
    invariant every lesson in lessons {
      span.first <= lesson.date and lesson.date.day_number() < start.day_number() + at
    }

    invariant follow_calendar(studio, student, lessons)
    invariant every lesson in lessons {
      is_lesson_day(studio, timeline, lesson.date) and has_price(studio, timeline, lesson.date)
    }

    invariant every done: Date {
      if is_lesson_day(studio, timeline, done)
          and span.first <= done
          and done.day_number() < start.day_number() + at {
        any lesson in lessons { lesson.date == done }
      }
    }

    terms = terms_on(studio, timeline, past, day)
    past.day_before = terms
    if has_lesson(studio, timeline.enrollment, terms, day) {
      past.last_lesson = terms
      if span.first <= day { lessons.push(lesson_on(studio, student, terms, day)) }
    }
  }

  Recount { timeline, lessons, terms: past.day_before }
}
