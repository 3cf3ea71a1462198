// The tests' dates. The simulated server starts on Monday 2027-03-01, just after 09:00.
import json

pub fn moment(text: Str) -> Moment {
  json.try_decode<Moment>(json.quote(text)) else panic("that's a time")
}
