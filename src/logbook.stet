// Reads wheels' readings from the stored passages. A passage has a count for each of its train's
// wheels, so it's read once for all of them, or the time would go by the square of their number.
import ./records { are_readings, Records, RegisteredWheel }
import ./runs { Reading, WheelCounts }
import ./state { PassageKey }
import ./ticks { are_by_time_and_number }
import ./units { Name, Pulses }

// A passage can count this many. A train that has more registered gets several pages.
const max_wheels_per_page = 64

// `/wheels` reads up to five periods for a wheel, and mostly the same ones for the next. The page
// that has gone unused for longest makes room.
const max_pages = 5

// A train's passages from `since` until just before `until`. Each has a row, which is a reading
// whose count is still to be filled in. Each wheel has a column, with its count for each row.
data Page {
  train: Name,
  since: Moment,
  until: Moment,
  rows: List<Reading>,
  wheel_names: List<Name>,
  columns: List<List<Pulses?>>,
}

spec fn filled_in(row: Reading, count: Pulses?) -> Reading? { Reading { ..row, count: try count } }

// It gives the wheel just what each row's stored passage does.
spec fn is_column(
  counts: [Pulses?],
  rows: [Reading],
  records: Records,
  train: Name,
  wheel_name: Name,
) -> Bool {
  counts.size == rows.size and every i, row in rows {
    filled_in(row, counts[i]) == records.reading_at((train, row.at, row.number), wheel_name)
  }
}

// It has a row for each of the train's passages in that time, and no others.
spec fn Page.is_from(self, records: Records) -> Bool {
  opaque
  are_by_time_and_number(@rows)
    and (every row in @rows {
      @since <= row.at < @until
        and records.is_in_walk((@train, row.at, row.number), @train, @since, @until)
    })
    and (every key: PassageKey {
      if records.is_in_walk(key, @train, @since, @until) {
        any row in @rows { key == (@train, row.at, row.number) }
      }
    })
    and @columns.size == @wheel_names.size
    and every i, name in @wheel_names { is_column(@columns[i], @rows, records, @train, name) }
}

spec fn are_filled_in(readings: [Reading], rows: [Reading], counts: [Pulses?]) -> Bool {
  opaque
  counts.size == rows.size
    and (if are_by_time_and_number(rows) { are_by_time_and_number(readings) })
    and (every one in readings {
      any i, row in rows { filled_in(row, counts[i]) == one }
    })
    and every i, row in rows {
      if filled_in(row, counts[i]) is some(one) { readings.has(one) }
    }
}

// Returns the rows that have a count, with that. A month's rows are large, so it works in place.
fn fill_in(take rows: List<Reading>, counts: [Pulses?]) -> List<Reading> {
  require counts.size == rows.size

  claim are_filled_in(result, old rows, counts)

  spec blank = rows
  var kept = 0
  for i, count in counts {
    invariant 0 <= kept <= i and rows.size == blank.size
    invariant every j in i..rows.size { rows[j] == blank[j] }
    invariant rows[..kept] == range_list(0, i).filter_map(j => filled_in(blank[j], counts[j]))

    rows[i].count = count else continue
    if kept < i { rows.swap(kept, i) }
    kept += 1
  }

  rows.truncate(kept)
  rows
}

proof fn column_has_readings(
  page: Page,
  column: Int,
  readings: [Reading],
  records: Records,
  wheel: RegisteredWheel,
) {
  require page.is_from(records) and 0 <= column < min(page.wheel_names.size, page.columns.size)
  require (page.train, page.wheel_names[column]) == (wheel.train, wheel.name)
  require are_filled_in(readings, page.rows, page.columns[column])

  claim are_readings(readings, records, wheel, page.since, page.until)
}

// When each wheel first coasted up to a placed beacon in that time, as far as that has been read.
type Coastings {
  train: Name,
  since: Moment,
  until: Moment,
  first: Map<Name, Moment> = Map(),
  is_complete: Bool = false,
}
  claim every _, at in @first { @since <= at < @until }

// It keeps what it last read for a train, which only saves time if its wheels are taken in order.
pub type Logbook {
  pub readonly records: read Records,
  wheels_per_page: Int,
  pages: List<Page> = [],
  coastings: Coastings? = none,
}
  claim every page in @pages { page.is_from(@records) }

pub fn Logbook.for_all_wheels(records: Records) -> Logbook {
  claim identical(result.records, records)

  Logbook { records, wheels_per_page: max_wheels_per_page }
}

// It doesn't read ahead for the train's other wheels.
pub fn Logbook.for_one_wheel(records: Records) -> Logbook {
  claim identical(result.records, records)

  Logbook { records, wheels_per_page: 1 }
}

// Returns a wheel's readings from `since` until just before `until`, in order of time.
pub fn Logbook.readings(
  edit self,
  wheel: RegisteredWheel,
  since: Moment,
  until: Moment,
) -> List<Reading> {
  claim identical(@records, old @records)
  claim are_readings(result, @records, wheel, since, until)

  @pages.retain(page => page.train == wheel.train and page.wheel_names.has(wheel.name))
  kept = @pages.find_where(page => page.since == since and page.until == until)
  page = if kept is some(i) {
    @pages.remove(i)
  } else {
    if @pages.size == max_pages { _ = @pages.remove(0) }
    read_page(@records, wheel.train, @names_from(wheel), since, until)
  }

  column = page.wheel_names.find(wheel.name) else panic("the page has that wheel")
  spec whole = page

  // No other wheel needs the rows after the page's last, so that one gets them without a copy.
  if column == page.wheel_names.size - 1 {
    readings = fill_in(take page.rows, page.columns[column])
    proof column_has_readings(whole, column, readings, @records, wheel)
    return readings
  }

  readings = fill_in(page.rows, page.columns[column])
  proof column_has_readings(whole, column, readings, @records, wheel)
  @pages.push(page)
  readings
}

// Returns the names of that wheel and its train's next ones, as many as a page holds.
fn Logbook.names_from(self, wheel: RegisteredWheel) -> List<Name> {
  next = @records.state.wheels.all().under(wheel.train).after((wheel.train, wheel.name))
  [wheel.name] + next.limit(@wheels_per_page - 1).keys().map(key => key.1)
}

fn read_page(
  records: Records,
  train: Name,
  take wheel_names: List<Name>,
  since: Moment,
  until: Moment,
) -> Page {
  claim (result.train, result.since, result.until) == (train, since, until)
  claim result.is_from(records)

  var rows = List<Reading>(), columns = wheel_names.map(_ => List<Pulses?>())
  spec wanted = records.state.passages_between(train, since, until).rows_left()
  for row in records.state.passages_between(train, since, until) {
    invariant are_by_time_and_number(rows)
    invariant every done in rows {
      since <= done.at < until and wanted.has((train, done.at, done.number))
    }

    invariant every i, name in wheel_names { is_column(columns[i], rows, records, train, name) }

    invariant every done in rows {
      every key: PassageKey {
        if _rest.rows_left().has(key) { (train, done.at, done.number) < key }
      }
    }

    invariant every key: PassageKey {
      if wanted.has(key) {
        _rest.rows_left().has(key) or any done in rows { key == (train, done.at, done.number) }
      }
    }

    (_, at, number) = row.key()
    if not (since <= at < until) { panic("a walk keeps to its range") }
    passage = row.value()
    rows.push(Reading {
      trip: passage.trip,
      number,
      at,
      beacon: passage.beacon,
      place: records.beacons.placement(passage.beacon, at)?.place,
      mode: passage.mode,
      count: 0,
    })

    add_counts(edit columns, wheel_names, passage.pulses)
  }

  Page { train, since, until, rows, wheel_names, columns }
}

fn add_counts(edit columns: [List<Pulses?>], wheel_names: [Name], counts: WheelCounts) {
  require columns.size == wheel_names.size

  claim every i, name in wheel_names { columns[i] == (old columns)[i] + [counts.get(name)] }

  for i, name in wheel_names { columns[i].push(counts.get(name)) }
}

// Returns when the wheel first coasted up to a placed beacon in that time. Every estimate draws on
// such a passage, and looking for one is cheaper than measuring the days before it.
pub fn Logbook.first_coasting(
  edit self,
  wheel: RegisteredWheel,
  since: Moment,
  until: Moment,
) -> Moment? {
  claim if result is some(at) { since <= at < until }
  claim identical(@records, old @records) and identical(@pages, old @pages)

  if @coastings is some(known)
      and (known.train, known.since, known.until) == (wheel.train, since, until)
      and (known.is_complete or known.first.has(wheel.name)) {
    return known.first.get(wheel.name)
  }

  found = read_coastings(@records, wheel, since, until)
  @coastings = found
  found.first.get(wheel.name)
}

// It stops once it has that wheel.
fn read_coastings(
  records: Records,
  wheel: RegisteredWheel,
  since: Moment,
  until: Moment,
) -> Coastings {
  claim (result.since, result.until) == (since, until)

  var found = Coastings { train: wheel.train, since, until }
  for row in records.state.passages_between(wheel.train, since, until) {
    (_, at, _) = row.key()
    if not (since <= at < until) { panic("a walk keeps to its range") }
    passage = row.value()
    if passage.mode != :coasting or records.beacons.placement(passage.beacon, at) is none {
      continue
    }

    for name, _ in passage.pulses { _ = found.first.get_or_insert(name, at) }

    if passage.pulses.has(wheel.name) { return found }
  }

  Coastings { ..found, is_complete: true }
}
