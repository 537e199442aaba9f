// Sample values that the tests share.
import time { Date }
import ./calendar { Calendar, Span }

pub fn date(text: Str) -> Date { Date.parse(text) else panic("a test's date is valid") }

pub fn span(first: Str, last: Str) -> Span { Span { first: date(first), last: date(last) } }

// Runs from a Monday to a Friday. It has 36 Tuesdays and 35 Thursdays.
pub fn school_year() -> Calendar {
  Calendar {
    year: span("2026-09-07", "2027-06-04"),
    closed: [
      span("2026-11-26", "2026-11-27"),
      span("2026-12-21", "2027-01-03"),
      span("2027-03-29", "2027-04-02"),
    ],
  }
}
