// The tests' dates. The simulated server starts on Monday 2027-03-01, just after 09:00.
import json

pub fn moment(text: Str) -> Moment {
  json.try_decode<Moment>(json.quote(text)) else panic("that's a time")
}

// Days are counted from Monday 2027-01-04, which leaves eight weeks before the server's today.
pub const today = 56

pub fn midnight(day: Int) -> Moment { moment("2027-01-04T00:00:00Z") + 24h * day }

pub fn date(day: Int) -> Text {
  timestamp = "{midnight(day)}"
  timestamp.cut('T').0
}

// Returns the query that asks a report for those days.
pub fn days(first: Int, last: Int) -> Text { "?from={date(first)}&to={date(last)}" }
