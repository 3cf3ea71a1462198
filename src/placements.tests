import ./state { SurveyEntry }

const first = SurveyEntry { track: "red", position: 10 }

// Posts the entries an hour apart. Returns whether that clears the runs from just after the first.
fn clears(entries: [SurveyEntry]) -> Bool {
  var state = State {}
  for hour, entry in entries { state.places.put(("A", Moment.epoch() + 1h * hour), entry) }

  survey(state).was_placed_again("A", Moment.epoch() + 1m, Moment.epoch() + 24h)
}

test "only another track or position, or `put_back`, clears the runs beside a beacon" {
  news = each(
    SurveyEntry { ..first, track: "blue" },
    SurveyEntry { ..first, position: 10.001 },
    SurveyEntry { ..first, put_back: true },
  )

  expect not clears([first, first, first])
    and not clears([news, SurveyEntry { ..news, put_back: false }])
  expect clears([first, news]) and clears([first, news, first])
}

test "a beacon may take the place that another one had" {
  var state = State {}
  state.places.put(("A", Moment.epoch()), first)
  state.places.put(("B", Moment.epoch() + 1h), first)
  expect survey(state).placement("B", Moment.epoch() + 1h)?.place == first.place()
}
