// Writes a settlement as text that a teacher can hand to a family.
import time { Date }
import unicode
import ./calendar { Weekday, weekday_of }
import ./installments { Plan }
import ./lessons { Lesson }
import ./money { Money }
import ./policy { OlderRate }
import ./student { MakeUp }
import ./studio { ChangeKind }
import ./tuition { Settlement, Tally }

fn amount_text(amount: Money) -> Text { amount.text().with_commas() }

fn weekday_text(weekday: Weekday) -> Text { weekday.name[..1].upper_ascii() + weekday.name[1..] }

table describe_kind(kind: ChangeKind) -> Str {
  :weekday         => "a new weekday"
  :longer_lesson   => "a longer lesson"
  :shorter_lesson  => "a shorter lesson"
  :earlier_leaving => "an earlier leaving date"
  :later_leaving   => "a later leaving date"
}

// This goes by the last regular lesson, since the final terms can be from a change that starts
// after it.
fn schedule_line(lessons: [Lesson], last_day: Date) -> Text {
  last = lessons.last_where(lesson => not lesson.is_make_up()) else return "No lessons this year.\n"
  "{last.minutes} minutes on {weekday_text(weekday_of(last.date))}s, until {last_day}.\n"
}

fn older_rate_line(older_rate: OlderRate) -> Text {
  match older_rate {
    :never_had => ""
    :kept => "The family keeps its older rate.\n"
    :ended(ending) =>
      "From {ending.from}, {describe_kind(ending.kind)} ends the family's older rate.\n"
  }
}

fn standing_line(ahead_by: Money) -> Text {
  if ahead_by == 0 { return "Payments are level with the lessons taught.\n" }

  direction = if ahead_by > 0 { "ahead of" } else { "behind" }
  "Payments are {amount_text(ahead_by.abs())} {direction} the lessons taught.\n"
}

fn lapsed_line(make_up: MakeUp) -> Text {
  "The make-up on {make_up.date} for {make_up.replaces} has lapsed.\n"
}

fn tally_row(label: Str, tally: Tally) -> List<Text> {
  [label, "{tally.lessons}", amount_text(tally.amount)]
}

// The lines above the credit include the canceled lessons, so that the column adds up.
fn totals_table(settlement: Settlement) -> Text {
  Settlement { taught, to_come, credited, make_ups, fees, paid, .. } = settlement
  var rows: List<List<Text>> = [
    ["", "Lessons", "Amount"],
    tally_row("Scheduled", Tally {
      lessons: settlement.lessons.size - make_ups.lessons,
      amount: fees + credited.amount - make_ups.amount,
    }),
  ]
  if make_ups.lessons > 0 { rows.push(tally_row("Make-up lessons", make_ups)) }
  rows += [
    tally_row("Canceled by the teacher", Tally { ..credited, amount: -credited.amount }),
    tally_row("Fees for the year", Tally {
      lessons: taught.lessons + to_come.lessons,
      amount: fees,
    }),
    tally_row("  taught", taught),
    tally_row("  still to come", to_come),
    ["Paid", "", amount_text(paid)],
    ["Balance", "", amount_text(fees - paid)],
  ]
  unicode.format_table(rows, [:left, :right, :right])
}

fn plan_text(plan: Plan) -> Text {
  match plan {
    :installments(installments) => {
      rows: List<List<Text>> = installments.map(one => ["{one.due}", amount_text(one.amount)])
      "Installments\n{unicode.format_table(rows, [:left, :right])}"
    }
    :closing_balance(owed) if owed > 0 => "Closing balance: the family owes {amount_text(owed)}.\n"
    :closing_balance(owed) if owed < 0 =>
      "Closing balance: the studio refunds {amount_text(-owed)}.\n"
    :closing_balance(_) => "Closing balance: nothing is owed.\n"
  }
}

pub fn summary(settlement: Settlement) -> Text {
  terms = settlement.terms
  "Settled as of {settlement.as_of}.\n"
    + schedule_line(settlement.lessons, terms.last_day)
    + older_rate_line(terms.older_rate)
    + standing_line(settlement.ahead_by())
    + settlement.lapsed.map(lapsed_line).join("")
    + "\n{totals_table(settlement)}\n{plan_text(settlement.plan)}"
}

fn lesson_row(lesson: Lesson, today: Date) -> List<Text> {
  [
    "{lesson.date}",
    weekday_text(weekday_of(lesson.date)),
    "{lesson.minutes} min",
    amount_text(lesson.price),
    if lesson.is_at_older_rate { "older rate" } else { "current rate" },
    if lesson.is_canceled {
      "credited"
    } else if lesson.date <= today {
      "taught"
    } else {
      "to come"
    },
    if lesson.replaces is some(replaced) { "make-up for {replaced}" } else { "" },
  ]
}

pub fn lesson_list(settlement: Settlement) -> Text {
  rows = settlement.lessons.map(lesson => lesson_row(lesson, settlement.as_of))
  "Lessons\n{unicode.format_table(rows, [:left, :left, :right, :right])}"
}
