import ./calendar { Calendar }
import ./policy { Ending }
import ./samples { date, days_after, make_up, making_up, sample_student, sample_studio, today }
import ./student { Change, Payment, Student }
import ./studio { Rate }

fn settled(student: Student) -> Settlement {
  tuition.settle(sample_studio([:weekday]), student, today())
}

test "a summary shows how the installments come about" {
  change = Change { from: date("2027-01-11"), weekday: :thursday, last_day: date("2027-03-31") }
  student = Student { ..sample_student([change]), canceled: [date("2026-10-13")] }
  expect summary(settled(student)) == """
    Settled as of 2027-01-08.
    45 minutes on Thursdays, until 2027-03-31.
    From 2027-01-14, a new weekday ends the family's older rate.
    Payments are 120.75 ahead of the lessons taught.

                             Lessons    Amount
    Scheduled                     27  1,155.50
    Canceled by the teacher        1    -40.25
    Fees for the year             26  1,115.25
      taught                      15    603.75
      still to come               11    511.50
    Paid                                724.50
    Balance                             390.75

    Installments
    2027-02-01  195.38
    2027-03-01  195.37

    """
}

test "a summary doesn't give the terms of a change that starts after the student has left" {
  moves = Change { from: date("2027-03-01"), weekday: :thursday, minutes: 30 }
  leaves = Change { from: date("2027-01-09"), last_day: date("2027-01-31") }
  expect summary(settled(sample_student([moves, leaves]))).lines()[1]
    == "45 minutes on Tuesdays, until 2027-01-31."
}

test "a summary goes by a last lesson that's canceled, and counts one cent as ahead" {
  student = Student {
    ..sample_student([Change { from: date("2027-05-31"), minutes: 60 }]),
    older_rates: [Rate { minutes: 45, price: 40.25 }, Rate { minutes: 60, price: 52 }],
    payments: [Payment { date: date("2027-01-04"), amount: 603.76 }],
    canceled: [date("2026-10-13"), date("2027-06-01")],
  }

  expect summary(settled(student)).lines()[1..4] == [
    "60 minutes on Tuesdays, until 2027-06-04.",
    "The family keeps its older rate.",
    "Payments are 0.01 ahead of the lessons taught.",
  ]
}

test "a summary doesn't give the weekday or length of a make-up that comes last" {
  shorter = Change { from: date("2027-01-09"), minutes: 30 }
  student = making_up([make_up("2027-06-03", "2026-10-13")], [shorter])
  expect summary(settled(student)).lines()[1] == "30 minutes on Tuesdays, until 2027-06-04."
}

test "lapsed make-ups on one day are in the order of the dates that they replace" {
  student = making_up([make_up("2027-02-13", "2026-10-20"), make_up("2027-02-13", "2026-10-13")])
  expect summary(settled(Student { ..student, last_day: date("2027-01-31") })).lines()[4..7] == [
    "The make-up on 2027-02-13 for 2026-10-13 has lapsed.",
    "The make-up on 2027-02-13 for 2026-10-20 has lapsed.",
    "",
  ]
}

test "the list of lessons shows each one's price and what became of it" {
  student = Student {
    ..sample_student([Change { from: date("2027-01-11"), weekday: :thursday }]),
    first_day: date("2026-12-14"),
    last_day: date("2027-01-14"),
    canceled: [date("2027-01-05")],
  }

  expect lesson_list(settled(student)) == """
    Lessons
    2026-12-15  Tuesday   45 min  40.25  older rate    taught
    2027-01-05  Tuesday   45 min  40.25  older rate    credited
    2027-01-14  Thursday  45 min  46.50  current rate  to come

    """
}

expect plan_text(:closing_balance(0.01)) == "Closing balance: the family owes 0.01.\n"
expect plan_text(:closing_balance(-1200)) == "Closing balance: the studio refunds 1,200.00.\n"
expect plan_text(:closing_balance(0)) == "Closing balance: nothing is owed.\n"

expect standing_line(-5) == "Payments are 5.00 behind the lessons taught.\n"
expect standing_line(0) == "Payments are level with the lessons taught.\n"

fn ending_line(kind: ChangeKind) -> Text {
  older_rate_line(:ended(Ending { from: date("2027-01-11"), kind }))
}

test ending_line {
  :longer_lesson   => "From 2027-01-11, a longer lesson ends the family's older rate.\n"
  :shorter_lesson  => "From 2027-01-11, a shorter lesson ends the family's older rate.\n"
  :earlier_leaving => "From 2027-01-11, an earlier leaving date ends the family's older rate.\n"
  :later_leaving   => "From 2027-01-11, a later leaving date ends the family's older rate.\n"
}

expect older_rate_line(:kept) == "The family keeps its older rate.\n"
expect older_rate_line(:never_had) == ""

test "today's lesson is listed as taught" {
  settlement = tuition.settle(sample_studio(), sample_student(), date("2027-01-12"))
  expect lesson_list(settlement)
    .contains("2027-01-12  Tuesday  45 min  40.25  older rate  taught\n")
}

// The claims stop at the Settlement. This reads its figures back from the page, as a family would.
type DayOfYear = Int where 0 <= it <= 300
type DayInYear = DayOfYear where 18 <= it <= 288
type Paid = Int where -50_000 <= it <= 250_000

fn day_of_year(day: DayOfYear) -> Date { days_after(date("2026-08-20"), day) }

fn cents_in(word: Str) -> Int {
  word.replace(",", "").replace(".", "").to_int() else panic("it's an amount")
}

fn last_figure(line: Str) -> Int { cents_in(line.words().last() else panic("it isn't blank")) }

fn figure_after(label: Str, lines: [Str]) -> Int {
  last_figure(lines.first_where(line => line.starts_with(label)) else panic("the row is there"))
}

// Returns what the lines at the foot of a summary ask the family to pay.
fn asked_for(lines: [Str]) -> Int {
  if lines.find("Installments") is some(at) { return lines[at + 1..].sum(last_figure) }

  closing = lines.last() else panic("there's a closing line")
  if closing == "Closing balance: nothing is owed." { return 0 }
  if closing.contains("the studio refunds") { -last_figure(closing) } else { last_figure(closing) }
}

fn listed_price(line: Str) -> Int { cents_in(line.words().get(4) else panic("it has a price")) }

type Delay = Int where -60 <= it <= 60  // A negative one gives an early make-up.

// Makes up the first few canceled days, each after its delay, if the studio is open then.
fn make_ups_for(calendar: Calendar, delays: [Delay]) -> List<MakeUp> {
  var make_ups = List<MakeUp>()
  for at, replaces in Set.of(calendar.canceled).keys().first_items(delays.size) {
    day = days_after(replaces, delays[at])
    if day != replaces and calendar.is_open(day) { make_ups.push(MakeUp { date: day, replaces }) }
  }

  make_ups
}

test "the printed payments and installments add up to the printed lessons" (
  as_of: DayOfYear,
  last_day: DayOfYear?,
  canceled: List<DayInYear>,
  cents: Paid,
  delays: List<Delay>,
) {
  var studio = sample_studio()
  studio.calendar.canceled = canceled.map(day => day_of_year(day))
  leaves = Change { from: studio.calendar.year.first, last_day: day_of_year(last_day else 300) }
  student = Student {
    ..sample_student([leaves]),
    payments: [Payment { date: day_of_year(0), amount: Money.units(cents) }],
    make_ups: make_ups_for(studio.calendar, delays),
  }

  settlement = tuition.settle(studio, student, day_of_year(as_of))
  page = summary(settlement)
  lines = page.lines()
  fees = figure_after("Fees for the year", lines)
  expect figure_after("Paid", lines) == cents
  expect figure_after("Balance", lines) == fees - cents
  expect asked_for(lines) == fees - cents
  has_make_ups = lines.any(line => line.starts_with("Make-up"))
  made_up = if has_make_ups { figure_after("Make-up lessons", lines) } else { 0 }
  expect figure_after("Scheduled", lines) + made_up + figure_after("Canceled", lines) == fees
  expect figure_after("  taught", lines) + figure_after("  still to come", lines) == fees

  listing = lesson_list(settlement)
  charged = listing.lines().filter(line => line.contains("taught") or line.contains("to come"))
  expect charged.sum(listed_price) == fees

  make_ups = listing.lines().filter(line => line.contains("make-up for"))
  expect has_make_ups == (make_ups.size > 0) and make_ups.sum(listed_price) == made_up
  expect make_ups.size + lines.count(line => line.ends_with("has lapsed.")) == student.make_ups.size
}

type Lead = Int where -200 <= it <= 200

test "the heading says how far the printed payments are from the printed lessons taught" (
  as_of: DayOfYear,
  drawn: Lead,
) {
  unpaid = Student { ..sample_student(), payments: [] }
  taught = tuition.settle(sample_studio(), unpaid, day_of_year(as_of)).taught.amount
  payment = Payment { date: day_of_year(0), amount: taught + Money.units(each(-1, 0, 1, drawn)) }
  student = Student { ..unpaid, payments: [payment] }

  page = summary(tuition.settle(sample_studio(), student, day_of_year(as_of)))
  lines = page.lines()
  expect figure_after("Paid", lines) - figure_after("  taught", lines)
    == match lines[3].words().list() {
      ["Payments", "are", "level", ..] => 0
      ["Payments", "are", amount, "ahead", ..] => cents_in(amount)
      ["Payments", "are", amount, "behind", ..] => -cents_in(amount)
      else => panic("the line says one of those")
    }
}

data Move { from: DayInYear, weekday: Weekday, is_short: Bool }

test "the heading gives the weekday and length of the last lesson that's listed" (
  moves: List<Move>,
  last_day: DayOfYear,
  canceled_from: DayInYear?,
) {
  var studio = sample_studio([:weekday])
  if canceled_from is some(day) {
    studio.calendar.canceled = day_of_year(day).through(studio.calendar.year.last)
  }

  leaves = Change { from: studio.calendar.year.first, last_day: day_of_year(last_day) }
  changes = moves.map(move => Change {
    from: day_of_year(move.from),
    weekday: move.weekday,
    minutes: if move.is_short { 30 } else { 45 },
  })

  settlement = tuition.settle(studio, sample_student(changes + [leaves]), today())
  until = min(day_of_year(last_day), studio.calendar.year.last)
  listing = lesson_list(settlement)
  last_row = listing.lines().last() else panic("it has a title at least")
  expect summary(settlement).lines()[1] == match last_row.words().list() {
    [_, weekday, minutes, ..] => "{minutes} minutes on {weekday}s, until {until}."
    else => "No lessons this year."
  }
}
