// Lists a student's lessons for the whole year, each with its price.
import time { Date }
import ./agreement { has_price, history_by, is_lesson_day, keeps_older_rate, minutes_after }
import ./calendar { weekday_of }
import ./money { Price }
import ./student { Change, Student, is_changed_by }
import ./studio { Minutes, Rate, Studio, price_of }
import ./terms { Terms, are_agreed, earlier_terms_are_kept, terms_on, touches_policy }

pub data Lesson {
  date: Date,
  minutes: Minutes,
  price: Price,  // A canceled lesson has one too, which is the amount of its credit.
  is_at_older_rate: Bool,
  is_canceled: Bool,
}

// The price list that applies to a lesson doesn't have its length.
pub data NoPrice { date: Date, minutes: Minutes, is_at_older_rate: Bool }

NoPrice is Shown {
  fn text(self) -> LogLine {
    if @is_at_older_rate {
      "the family's older rates have no price for the {@minutes}-minute lesson on {@date}"
    } else {
      "the studio's rates have no price for the {@minutes}-minute lesson on {@date}"
    }
  }
}

fn has_lesson(studio: Studio, student: Student, terms: Terms, day: Date) -> Bool {
  claim if are_agreed(studio, student, history_by(student, day), terms) {
    result == is_lesson_day(studio, student, day)
  }

  first_day = student.first_day else studio.calendar.year.first
  weekday_of(day) == terms.weekday
    and first_day <= day <= terms.last_day
    and studio.calendar.is_open(day)
}

// If the older rates lack the length, this is none. Falling back on the studio's rates would take
// the older rate away through a change that the policy doesn't name.
fn lesson_price(studio: Studio, student: Student, terms: Terms) -> Price? {
  if terms.older_rate is :kept {
    price_of(try student.older_rates, terms.minutes)
  } else {
    price_of(studio.rates, terms.minutes)
  }
}

// The lesson costs what's listed for its length, and a family that has older rates is charged by
// them unless a change that the policy mentions has started.
pub spec fn is_fairly_priced(studio: Studio, student: Student, lesson: Lesson) -> Bool {
  rate = Rate { minutes: lesson.minutes, price: lesson.price }
  if lesson.is_at_older_rate {
    return student.older_rates is some(older) and older.has(rate)
  }

  studio.rates.has(rate)
    and (student.older_rates is none or any change in student.changes {
      change.from <= lesson.date and touches_policy(studio, change)
    })
}

// The lesson has the length that's agreed for its day. It's at the older rate exactly when the
// family had one, and no change of a kind that the policy names has started.
pub spec fn is_on_agreed_terms(studio: Studio, student: Student, lesson: Lesson) -> Bool {
  history = history_by(student, lesson.date)
  lesson.minutes == minutes_after(student, history)
    and lesson.is_at_older_rate == keeps_older_rate(studio, student, history)
}

fn lesson_on(studio: Studio, student: Student, date: Date) -> Lesson? {
  claim fails == (is_lesson_day(studio, student, date) and not has_price(studio, student, date))
  claim if succeeds { (result is not none) == is_lesson_day(studio, student, date) }
  claim if succeeds and result is some(lesson) {
    lesson.date == date
      and is_fairly_priced(studio, student, lesson)
      and is_on_agreed_terms(studio, student, lesson)
      and lesson.is_at_older_rate == (terms_on(studio, student, date).older_rate is :kept)
  }

  terms = terms_on(studio, student, date)
  if not has_lesson(studio, student, terms, date) { return none }

  minutes = terms.minutes
  is_at_older_rate = terms.older_rate is :kept
  price = lesson_price(studio, student, terms) else fail NoPrice { date, minutes, is_at_older_rate }
  is_canceled = studio.calendar.canceled.has(date) or student.canceled.has(date)
  Lesson { date, minutes, price, is_at_older_rate, is_canceled }
}

spec fn is_counted(studio: Studio, student: Student, day: Date, lessons: [Lesson]) -> Bool {
  lesson_on(studio, student, day) returns found
    and (found is not some(lesson) or lessons.has(lesson))
}

// No day has two lessons, none is on a closed day, and just the canceled ones are marked for
// credit.
pub spec fn follow_calendar(studio: Studio, student: Student, lessons: [Lesson]) -> Bool {
  calendar = studio.calendar
  every at, lesson in lessons {
    calendar.year.first <= lesson.date <= calendar.year.last
      and lesson.is_canceled
        == (calendar.canceled.has(lesson.date) or student.canceled.has(lesson.date))
      and (every closure in calendar.closed {
        lesson.date < closure.first or closure.last < lesson.date
      })
      and (every earlier in lessons[..at] { earlier.date < lesson.date })
  }
}

// Each of the student's lesson days has a lesson, and no other day does.
pub spec fn cover_lesson_days(studio: Studio, student: Student, lessons: [Lesson]) -> Bool {
  every day: Date {
    is_lesson_day(studio, student, day) == any lesson in lessons { lesson.date == day }
  }
}

// Returns the lessons in date order, including those that the teacher canceled.
pub fn recount(studio: Studio, student: Student) -> List<Lesson> {
  claim succeeds == every day: Date {
    if is_lesson_day(studio, student, day) { has_price(studio, student, day) }
  }

  claim if succeeds { follow_calendar(studio, student, result) }
  claim if succeeds { cover_lesson_days(studio, student, result) }
  claim if succeeds {
    every lesson in result {
      studio.calendar.year.has(lesson.date)
        and lesson_on(studio, student, lesson.date) returns found
        and found == lesson
    }
  }

  claim if succeeds {
    every day: Date {
      if studio.calendar.year.has(day) { is_counted(studio, student, day, result) }
    }
  }

  days = studio.calendar.year.first.through(studio.calendar.year.last)
  var lessons = List<Lesson>()
  for at, day in days {
    invariant every lesson in lessons {
      lesson.date.day_number() < studio.calendar.year.first.day_number() + at
    }

    invariant every done in days[..at] { is_counted(studio, student, done, lessons) }

    if lesson_on(studio, student, day) is some(lesson) { lessons.push(lesson) }
  }

  prove every day: Date {
    if is_lesson_day(studio, student, day) {
      any lesson in lessons { lesson.date == day }
    }
  }

  lessons
}

pub proof fn earlier_lessons_are_kept(
  studio: Studio,
  student: Student,
  changed: Student,
  change: Change,
) {
  require is_changed_by(student, changed, change)
  claim if recount(studio, student) returns before {
    if recount(studio, changed) returns after {
      every lesson: Lesson {
        if lesson.date < change.from { after.has(lesson) == before.has(lesson) }
      }
    }
  }

  prove every day: Date {
    if day < change.from {
      terms_on(studio, changed, day) == terms_on(studio, student, day)
    }
  } by {
    // A lesson depends on the changes only through its day's terms.
    earlier_terms_are_kept(studio, student, changed, change, day)
  }
}
