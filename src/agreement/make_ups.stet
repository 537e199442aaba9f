// Which changes a make-up goes by, when it lapses, and what it's charged.
part of agreement

// The change starts after this day, and doesn't say that it was agreed before it.
spec fn is_made_after(change: Change, day: Date) -> Bool {
  day < change.from and (change.agreed_on is not some(agreed) or day <= agreed)
}

// The student's records, without the changes that were made after this day's lessons.
spec fn without_changes_made_after(student: Student, day: Date) -> Student {
  Student { ..student, changes: student.changes.filter(change => not is_made_after(change, day)) }
}

// What a make-up on this day goes by. A change that's made later can't wipe any of it.
pub spec fn make_up_timeline(studio: Studio, student: Student, day: Date) -> Timeline {
  full_timeline(studio, without_changes_made_after(student, day))
}

// A change that was made after the make-up starts by the date replaced. It applies to the regular
// lesson, and not to the make-up.
pub spec fn may_differ_from_its_lesson(student: Student, make_up: MakeUp) -> Bool {
  any change in student.changes {
    is_made_after(change, make_up.date) and change.from <= make_up.replaces
  }
}

// The make-up is outside the student's stay, or the changes made before it give no lesson for it to
// replace.
pub spec fn has_lapsed(studio: Studio, student: Student, make_up: MakeUp) -> Bool {
  not is_within_stay(studio, full_timeline(studio, student), make_up.date)
    or not is_lesson_day(studio, make_up_timeline(studio, student, make_up.date), make_up.replaces)
}

pub spec fn is_charged(studio: Studio, student: Student, make_up: MakeUp) -> Bool {
  not has_lapsed(studio, student, make_up) and not is_canceled_day(studio, student, make_up.date)
}

// The make-up has lapsed, or the changes made before it give its lesson a length that has a price.
pub spec fn is_priced(studio: Studio, student: Student, make_up: MakeUp) -> Bool {
  has_lapsed(studio, student, make_up)
    or has_price(studio, make_up_timeline(studio, student, make_up.date), make_up.replaces)
}

// How many of the make-ups for this day's lesson are charged.
pub spec fn charged_make_ups(studio: Studio, student: Student, day: Date) -> Int {
  student.make_ups.count(
    make_up => make_up.replaces == day and is_charged(studio, student, make_up)
  )
}

pub spec fn is_lesson_for(lesson: Lesson, make_up: MakeUp) -> Bool {
  lesson.date == make_up.date and lesson.replaces == make_up.replaces
}

// How many of these lessons make up this day's, and are charged.
pub spec fn charges_for(lessons: [Lesson], day: Date) -> Int {
  lessons.count(lesson => lesson.replaces == day and not lesson.is_canceled)
}

// Unless a later change has come between them, a make-up is listed with the lesson that it
// replaces, at the same length, price and rate.
pub spec fn matches_original(student: Student, lessons: [Lesson], lesson: Lesson) -> Bool {
  replaces = lesson.replaces else return true
  may_differ_from_its_lesson(student, MakeUp { date: lesson.date, replaces })
    or any original in lessons {
      original.replaces is none
        and original.date == replaces
        and lesson.minutes == original.minutes
        and lesson.price == original.price
        and lesson.is_at_older_rate == original.is_at_older_rate
    }
}

// Each make-up on record is among the lapsed ones if it has lapsed, and otherwise among the
// lessons, as often as it's recorded. Neither list has any other.
pub spec fn account_for_make_ups(
  studio: Studio,
  student: Student,
  lessons: [Lesson],
  lapsed: [MakeUp],
) -> Bool {
  every make_up: MakeUp {
    recorded = student.make_ups.count(one => one == make_up)
    as_lesson = lessons.count(lesson => is_lesson_for(lesson, make_up))
    as_lapsed = lapsed.count(one => one == make_up)
    if has_lapsed(studio, student, make_up) {
      as_lesson == 0 and as_lapsed == recorded
    } else {
      as_lesson == recorded and as_lapsed == 0
    }
  }
}

// Just the make-ups that haven't lapsed are listed, each like its lesson unless a later change has
// come between them.
pub spec fn follows_make_ups(studio: Studio, student: Student, settlement: Settlement) -> Bool {
  account_for_make_ups(studio, student, settlement.lessons, settlement.lapsed)
    and every lesson in settlement.lessons { matches_original(student, settlement.lessons, lesson) }
}

// What the family is charged for this day's regular lesson and all of its make-ups, in cents.
spec fn cost_of(lessons: [Lesson], day: Date) -> Int {
  lessons.sum(one => if is_charge_for(one, day) { one.price.units } else { 0 })
}

spec fn is_charge_for(lesson: Lesson, day: Date) -> Bool {
  not lesson.is_canceled and (lesson.replaces else lesson.date) == day
}

// A regular lesson and all its make-ups together cost either nothing, or exactly the price of the
// one of them that's charged.
pub spec fn is_paid_for_once(lessons: [Lesson]) -> Bool {
  every lesson in lessons {
    lesson.is_canceled or cost_of(lessons, lesson.replaces else lesson.date) == lesson.price.units
  }
}
