// Which days a report covers, and times at the ends of what can be written.
import server/scenarios
import ../main { with_server }
import ../testing/calendar { date, midnight, moment, today }
import ../testing/replies { column, diameters, findings, statuses }
import ../testing/requests { engineer }
import ../testing/trips { Trip, post_survey, register, with_red_line }

with scenarios

test "a period that's backward or too long is refused" {
  with_server(() => {
    register("t1")
    for query in ["?from=2027-02-02&to=2027-02-01", "?from=2026-01-01&to=2027-01-02", "?to=soon"] {
      expect diameters(query).status() == 400
    }

    for query in ["?from=2026-01-01&to=2027-01-01", "?to=9999-12-31", "?to=0000-01-01"] {
      expect diameters(query).int_at("estimates.size") == 0
    }
  })
}

test "the track report covers the last 7 days unless asked, and 31 at most" {
  with_red_line(() => {
    register("t1")
    Trip("t1").leaving(midnight(today - 6) - 3m).post()
    expect findings("").runs_examined == 5
    expect findings("?from={date(today - 30)}").runs_examined == 7
    expect engineer().get("/track?from={date(today - 31)}").text_at("error") == "bad_period"
  })
}

test "a train whose clock is as far back as a time can go doesn't spoil the reports" {
  with_server(() => {
    earliest = "-016298-09-09T13:14:57Z"
    post_survey(since: earliest)
    register("t1", setting_mm: 840)
    Trip("t1").leaving(moment(earliest)).with_size(800).post()
    expect statuses() == ["t1 needs_update"]

    Trip("t1", today - 2).with_size(839).post()
    expect statuses() == ["t1 ok"] and column(diameters(), "estimates", "diameter_mm") == ["839.00"]
    expect findings("").runs_examined == 7
  })
}
