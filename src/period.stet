// The days that a report covers.
import error
import time { Date }
import server/http
import ./units

// Both days are included.
pub data WantedDays is http.Query { from: Date? = none, to: Date? = none }

// From one midnight to another, in UTC.
pub data Period { since: Moment, until: Moment }

pub spec fn Period.is_datable(self) -> Bool {
  units.is_datable(@since) and units.is_datable(@until)
}

pub spec fn Period.has_day(self, midnight: Moment) -> Bool {
  @since <= midnight < @until and (midnight.micros() - @since.micros()) % 86_400_000_000 == 0
}

// Returns the start of each day, oldest first.
pub fn Period.midnights(self) -> List<Moment> {
  claim if @is_datable() {
    every at: Moment { result.count_of(at) == Int(@has_day(at)) }
  }

  var found = List<Moment>(), midnight = @since
  while midnight < @until {
    invariant if @is_datable() {
      @since <= midnight
        and (midnight.micros() - @since.micros()) % 86_400_000_000 == 0
        and every at: Moment { found.count_of(at) == Int(@has_day(at) and at < midnight) }
    }

    found.push(midnight)
    midnight += 24h
  }

  found
}

// A period ends today unless it says otherwise.
pub fn WantedDays.period(self, usual_days: Int, max_days: Int) -> Period {
  claim if succeeds {
    result.since < result.until and result.until - result.since <= 24h * max_days
  }

  claim if succeeds and @from is some(first) { result.since == first.start_of_day() }
  claim if succeeds and @to is some(last) { result.until == last.start_of_day() + 24h }

  until = (@to?.start_of_day() else Clock.now().round_down(24h)) + 24h
  since = @from?.start_of_day() else (until - 24h * usual_days)
  error.check(since < until, "`from` is after `to`", code: "bad_period")
  error.check(
    until - since <= 24h * max_days,
    "ask for {max_days} days at most",
    code: "bad_period",
  )
  Period { since, until }
}
