// Reads a train's passages once for all of its wheels. A passage has a count for each wheel, so
// reading it again for each would take time by the square of their number.
import ./records { are_readings, is_in_walk, reading_at }
import ./runs { Mode, PassageNumber, Reading }
import ./state { PassageKey, State }
import ./survey { Place, Survey }
import ./ticks
import ./units { Name, Pulses }

// A passage can count this many. A train that has more registered gets several pages.
const wheels_per_page = 64

// `/wheels` reads up to five periods for a wheel, and mostly the same ones for the next. The page
// that has gone unused for longest makes room.
const max_pages = 5

// A passage, with a count for each of its page's wheels.
data Row {
  trip: Name,
  number: PassageNumber,
  at: Moment,
  beacon: Name,
  place: Place?,
  mode: Mode,
  counts: List<Pulses?>,
}

spec fn Row.reading_in(self, column: Int) -> Reading? {
  count = try try @counts.get(column)
  Reading {
    trip: @trip,
    number: @number,
    at: @at,
    beacon: @beacon,
    place: @place,
    mode: @mode,
    count,
  }
}

// A train's passages from `since` until just before `until`.
data Page { train: Name, wheels: List<Name>, since: Moment, until: Moment, rows: List<Row> }

spec fn are_in_order(rows: [Row]) -> Bool {
  every j in 0..rows.size {
    every i in 0..j {
      rows[i].at < rows[j].at or (rows[i].at == rows[j].at and rows[i].number < rows[j].number)
    }
  }
}

// It gives each of the wheels just what the stored passage does.
spec fn Row.is_from(self, state: State, beacons: Survey, train: Name, wheels: [Name]) -> Bool {
  every column, wheel in wheels {
    @reading_in(column) == reading_at(state, beacons, wheel, (train, @at, @number))
  }
}

// It has a row for each of the train's passages in that time, and no others.
spec fn Page.is_from(self, state: State, beacons: Survey) -> Bool {
  opaque
  are_in_order(@rows)
    and (every row in @rows {
      @since <= row.at < @until
        and is_in_walk((@train, row.at, row.number), state, @train, @since, @until)
        and row.is_from(state, beacons, @train, @wheels)
    })
    and every key: PassageKey {
      if is_in_walk(key, state, @train, @since, @until) {
        any row in @rows { key == (@train, row.at, row.number) }
      }
    }
}

spec fn are_column(readings: [Reading], rows: [Row], column: Int) -> Bool {
  opaque
  (if are_in_order(rows) { ticks.are_by_time_and_number(readings) })
    and (every one in readings {
      any row in rows { row.reading_in(column) == one }
    })
    and every row in rows {
      if row.reading_in(column) is some(one) { readings.has(one) }
    }
}

fn Page.readings(self, column: Int) -> List<Reading> {
  claim are_column(result, @rows, column)

  @rows.filter_map(row => some(Reading {
    trip: row.trip,
    number: row.number,
    at: row.at,
    beacon: row.beacon,
    place: row.place,
    mode: row.mode,
    count: try try row.counts.get(column),
  }))
}

proof fn column_has_readings(
  page: Page,
  column: Int,
  readings: [Reading],
  state: State,
  beacons: Survey,
) {
  require 0 <= column < page.wheels.size and page.is_from(state, beacons)
  require are_column(readings, page.rows, column)

  claim are_readings(
    readings,
    state,
    beacons,
    page.train,
    page.wheels[column],
    page.since,
    page.until,
  )
}

// When each wheel first coasted up to a placed beacon in that time, as far as that has been read.
type Coastings {
  train: Name,
  since: Moment,
  until: Moment,
  first: Map<Name, Moment> = Map(),
  is_complete: Bool = false,
}
  claim every _, at in @first { @since <= at < @until }

// What was last read for a train. It only saves time if each train's wheels are taken in order.
pub type Logbook { pages: List<Page> = [], coastings: Coastings? = none }

pub spec fn Logbook.is_from(self, state: State, beacons: Survey) -> Bool {
  every page in @pages { page.is_from(state, beacons) }
}

pub fn Logbook.new() -> Logbook { Logbook {} }

// Returns a wheel's readings from `since` until just before `until`, in order of time.
pub fn Logbook.readings(
  edit self,
  state: State,
  beacons: Survey,
  train: Name,
  wheel: Name,
  since: Moment,
  until: Moment,
) -> List<Reading> {
  proved require @is_from(state, beacons)
  claim @is_from(state, beacons)
  claim are_readings(result, state, beacons, train, wheel, since, until)

  @pages.retain(page => page.train == train and page.wheels.has(wheel))
  kept = @pages.find_where(page => page.since == since and page.until == until)
  page = if kept is some(i) {
    @pages.remove(i)
  } else {
    if @pages.size == max_pages { _ = @pages.remove(0) }
    read_page(state, beacons, train, wheel, since, until)
  }

  column = page.wheels.find(wheel) else panic("the page has that wheel")
  readings = page.readings(column)
  proof column_has_readings(page, column, readings, state, beacons)
  @pages.push(page)
  readings
}

// It's for that wheel and the train's next ones.
fn read_page(
  state: State,
  beacons: Survey,
  train: Name,
  wheel: Name,
  since: Moment,
  until: Moment,
) -> Page {
  claim (result.train, result.since, result.until) == (train, since, until)
  claim result.is_from(state, beacons)

  next = state.wheels.all().under(train).after((train, wheel)).limit(wheels_per_page - 1).keys()
  wheels = [wheel] + next.map(key => key.1)
  var rows = List<Row>()
  spec wanted = state.passages_between(train, since, until).rows_left()
  for row in state.passages_between(train, since, until) {
    invariant are_in_order(rows)
    invariant every done in rows {
      since <= done.at < until
        and wanted.has((train, done.at, done.number))
        and done.is_from(state, beacons, train, wheels)
    }

    invariant every done in rows {
      every key: PassageKey {
        if _rest.rows_left().has(key) { (train, done.at, done.number) < key }
      }
    }

    invariant every key: PassageKey {
      if wanted.has(key) {
        _rest.rows_left().has(key) or any done in rows { key == (train, done.at, done.number) }
      }
    }

    (_, at, number) = row.key()
    if not (since <= at < until) { panic("a walk keeps to its range") }
    passage = row.value()
    rows.push(Row {
      trip: passage.trip,
      number,
      at,
      beacon: passage.beacon,
      place: beacons.placement(passage.beacon, at)?.place,
      mode: passage.mode,
      counts: wheels.map(name => passage.pulses.get(name)),
    })
  }

  Page { train, wheels, since, until, rows }
}

// Returns when the wheel first coasted up to a placed beacon in that time. Every estimate draws on
// such a passage, and looking for one is cheaper than measuring the days before it.
pub fn Logbook.first_coasting(
  edit self,
  state: State,
  beacons: Survey,
  train: Name,
  wheel: Name,
  since: Moment,
  until: Moment,
) -> Moment? {
  claim if result is some(at) { since <= at < until }
  claim identical(@pages, old @pages)

  if @coastings is some(known)
      and (known.train, known.since, known.until) == (train, since, until)
      and (known.is_complete or known.first.has(wheel)) {
    return known.first.get(wheel)
  }

  found = read_coastings(state, beacons, train, wheel, since, until)
  @coastings = found
  found.first.get(wheel)
}

// It stops once it has that wheel.
fn read_coastings(
  state: State,
  beacons: Survey,
  train: Name,
  wheel: Name,
  since: Moment,
  until: Moment,
) -> Coastings {
  claim (result.since, result.until) == (since, until)

  var found = Coastings { train, since, until }
  for row in state.passages_between(train, since, until) {
    (_, at, _) = row.key()
    if not (since <= at < until) { panic("a walk keeps to its range") }
    passage = row.value()
    if passage.mode != :coasting or beacons.placement(passage.beacon, at) is none { continue }
    for name, _ in passage.pulses { _ = found.first.get_or_insert(name, at) }

    if passage.pulses.has(wheel) { return found }
  }

  Coastings { ..found, is_complete: true }
}
