// Draws histories of changes, and compares records that ought to give a family the same answer.
import time { Date }
import ./calendar { Weekday }
import ./samples { date, days_after, made_up, sample_student, sample_studio, today }
import ./student { Change, MakeUp, Student }
import ./studio { ChangeKind, Studio }
import ./tuition { Settlement, book_make_up, resettle, settle }

// Changes start on one of a few Mondays, so that they often share a start.
type Start = Int where 0 <= it <= 3
type Quarters = Int where 2 <= it <= 4
type Weeks = Int where -2 <= it <= 24  // A last day can be before its change starts.

data Request { start: Start, weekday: Weekday?, quarters: Quarters?, stays_for: Weeks? }

fn change_for(request: Request) -> Change? {
  Request { start, weekday, quarters, stays_for } = request
  if weekday is none and quarters is none and stays_for is none { return none }

  from = days_after(date("2027-01-11"), 28 * start)
  Change {
    from,
    weekday,
    minutes: quarters.map(count => count * 15),
    last_day: stays_for.map(weeks => days_after(from, 7 * weeks)),
  }
}

// Gives each term that the change names the value that it has just before the change starts.
fn calling_off(change: Change, earlier: [Change]) -> Change {
  var studio = sample_studio()
  year = studio.calendar.year
  studio.calendar.canceled = year.first.through(year.last)  // So that no last day is refused.
  started = earlier.filter(one => one.from < change.from)
  before = settle(studio, sample_student(started), today()).terms
  Change {
    from: change.from,
    weekday: change.weekday.map(_ => before.weekday),
    minutes: change.minutes.map(_ => before.minutes),
    last_day: change.last_day.map(_ => before.last_day),
  }
}

// Something is asked for and called off, or else just restated, between other requests.
data Story {
  policy: List<ChangeKind>,
  earlier: List<Request>,
  dropped: Request,
  is_just_restated: Bool,
  later: List<Request>,
}

// Returns the story's changes with the dropped request's entries, and then without them.
fn Story.both_ways(self) -> (List<Change>, List<Change>)? {
  dropped = try change_for(@dropped)
  earlier = @earlier.filter_map(change_for).filter(one => one.from != dropped.from)
  later = @later.filter_map(change_for)

  var told = earlier
  if not @is_just_restated { told.push(dropped) }
  told.push(calling_off(dropped, earlier))
  (told + later, earlier + later)
}

type Wait = Int where 1 <= it <= 90
type Question = as_it_stands | change(Request) | make_up(Wait)
type Answer = settled(Settlement) | refused(Text)

fn answer_to(question: Question, policy: [ChangeKind], changes: [Change]) -> Answer? {
  studio = sample_studio(policy)
  replaces = date("2026-10-13")
  student = Student { ..sample_student(changes), canceled: [replaces] }
  settlement = match question {
    :as_it_stands => settle(studio, student, today())
    :change(request) => resettle(studio, student, try change_for(request), today())
    :make_up(wait) =>
      book_make_up(studio, student, MakeUp { date: days_after(today(), wait), replaces }, today())
  } catch e {
    return :refused("{e}")
  }

  :settled(settlement)
}

test "a change that's called off or restated alters no settlement, and causes no refusal" (
  story: Story,
  question: Question,
) {
  (told, untold) = story.both_ways() else return
  expect answer_to(question, story.policy, told) == answer_to(question, story.policy, untold)
}

test "a last day that's overridden is as if the family had never given it" (
  start: Start,
  first: Weeks,
  second: Weeks,
  question: Question,
) {
  changes = [first, second].filter_map(weeks => change_for(Request {
    start,
    weekday: none,
    quarters: none,
    stays_for: weeks,
  }))

  expect answer_to(question, [], changes) == answer_to(question, [], changes[1..])
}

fn outcome_of(studio: Studio, student: Student, change: Change, day: Date) -> Answer {
  settlement = resettle(studio, student, change, day) catch e { return :refused("{e}") }
  :settled(settlement)
}

type WeeksAhead = Int where 0 <= it <= 10

test "a past make-up stays as it is, and no change is refused or priced differently for it" (
  policy: List<ChangeKind>,
  before: Request?,
  ahead: WeeksAhead,
  afterwards: List<Request>,
) {
  studio = sample_studio(policy)
  day = date("2027-01-09")
  replaces = days_after(date("2027-01-12"), 7 * ahead)
  var without = Student { ..sample_student(), canceled: [replaces] }
  if before is some(request) and change_for(request) is some(change) {
    without.changes.push(Change { ..change, agreed_on: today() })
  }

  make_up = MakeUp { date: day, replaces }
  taught = settle(studio, without.with_make_up(make_up), day) catch _ { return }
  for request in afterwards {
    change = Change { ..change_for(request) else continue, agreed_on: day }
    outcome = outcome_of(studio, without.with_make_up(make_up), change, day)
    match outcome_of(studio, without, change, day) {
      :refused(reason) => expect outcome == :refused(reason)
      :settled(plain) => {
        expect outcome is :settled(after)
          and made_up(after) == made_up(taught)
          and after.lapsed == taught.lapsed
          and after.lessons.filter(lesson => not lesson.is_make_up()) == plain.lessons
          and after.terms == plain.terms
        without = without.with_change(change)
      }
    }
  }
}
