// The one way to run a train in a test. Begin with the usual `Trip`, say what's different about it,
// and post it, or have a `Fleet` do that for many.
//
// Track `red` has beacons A to H, surveyed every 300 m from 0. A wheel has 2840 pulses per turn, so
// at the usual 904 mm, a pulse is a millimeter.
import ../main { with_server }
import ../runs { Mode }
import ../units { Millimeters }
import ./calendar { midnight }
import ./requests { Posted, caller, depot, place, put_wheel, report }

pub const beacons: List<Text> = ["A", "B", "C", "D", "E", "F", "G", "H"]
pub const up_the_line: Str = "ABCDEFGH"
pub const down_the_line: Str = "HGFEDCBA"
pub const surveyed_at: Str = "2026-01-01T00:00:00Z"

pub fn surveyed_m(beacon: Str) -> Int { 300 * Int(beacon[0] - 'A') }

pub fn post_survey(since: Str = surveyed_at, except: [Text] = []) {
  listed = beacons.filter(name => not except.has(name)).map(name => (name, "{surveyed_m(name)}"))
  expect place(depot(), since, listed.map(((name, meters)) => (name[..], meters[..]))).status()
    == 204
}

pub fn with_red_line(scene: fn()) {
  with_server(() => {
    post_survey()
    scene()
  })
}

pub fn register(train: Str, wheel: Str = "w", setting_mm: Millimeters = 904) {
  expect put_wheel(depot(), train, wheel, setting_mm).status() == 204
}

// How much too far a wheel rolls, so a slide is negative. If `wheel` is none, they all do.
pub data Slip { mm: Int, wheel: Text? }

// A trip's way from one beacon to the next, such as "CD". Its first has the number 0.
pub data Leg { number: Int, way: Text, mode: Mode, slips: List<Slip> = [] }

pub fn Leg.from(self) -> Str { @way[..1] }
pub fn Leg.to(self) -> Str { @way[1..] }

pub data Trip {
  train: Text,
  day: Int,
  number: Int,
  start: Moment,
  legs: List<Leg>,
  sizes: List<(Text, Millimeters)> = [("w", 904)],
  shifts_mm: Map<Text, Int> = Map(),
  missed: List<Text> = [],
  sends_mixed: Bool = true,
  repeats: List<(Text, Duration)> = [],
}

fn legs_of(route: Str) -> List<Leg> {
  List.filled_by(route.size - 1, i => Leg {
    number: i,
    way: route[i..i + 2],
    mode: if i == 0 { :driving } else if i == route.size - 2 { :braking } else { :coasting },
  })
}

// The usual trip. A day's trips leave every half hour from 08:00, up and down the line in turn. The
// train drives over the first leg, brakes over the last and coasts between. Each takes a minute.
pub fn Trip.new(train: Str, day: Int = 0, number: Int = 0) -> Trip {
  route = if number % 2 == 0 { up_the_line } else { down_the_line }
  Trip { train, day, number, start: midnight(day) + 8h + 30m * number, legs: legs_of(route) }
}

pub fn Trip.leaving(self, start: Moment) -> Trip { Trip { ..self, start } }

// It goes over the beacons that `route` spells. Call this before giving it modes or slips.
pub fn Trip.over(self, route: Str) -> Trip { Trip { ..self, legs: legs_of(route) } }

// Its wheels really have these sizes.
pub fn Trip.with_wheels(self, sizes: List<(Text, Millimeters)>) -> Trip { Trip { ..self, sizes } }
pub fn Trip.with_size(self, size: Millimeters) -> Trip { @with_wheels([("w", size)]) }

// The beacon is really that far up the track from its surveyed place.
pub fn Trip.with_moved(self, beacon: Str, shift_mm: Int) -> Trip {
  var trip = copy self
  trip.shifts_mm[beacon] = shift_mm
  trip
}

pub fn Trip.with_modes(self, mode_on: fn(Leg) -> Mode) -> Trip {
  Trip { ..self, legs: @legs.map(leg => Leg { ..leg, mode: mode_on(leg) }) }
}

// It brakes into a station at that beacon, drives out of it, and coasts elsewhere.
pub fn Trip.stopping_only_at(self, station: Str) -> Trip {
  @with_modes(leg => {
    if leg.to() == station {
      :braking
    } else if leg.from() == station {
      :driving
    } else {
      :coasting
    }
  })
}

// It doesn't read those beacons. If it both drove and braked since the last one that it read, it
// reports `mixed`, or else `braking` if it's a train that doesn't send that.
pub fn Trip.missing(self, missed: List<Text>, sends_mixed: Bool = true) -> Trip {
  Trip { ..self, missed, sends_mixed }
}

// It stands over the beacon, and reports it once more, that long after the report before.
pub fn Trip.reporting_again(self, beacon: Text, after: Duration = 1s) -> Trip {
  Trip { ..self, repeats: @repeats + [(beacon, after)] }
}

// `slip_mm` says how much too far the wheels roll on a leg, or just the one that's named.
pub fn Trip.slipping(self, slip_mm: fn(Leg) -> Int, wheel: Text? = none) -> Trip {
  var trip = copy self
  for edit leg in trip.legs { leg.slips.push(Slip { mm: slip_mm(leg), wheel }) }

  trip
}

// It's for `slipping`: if the train brakes on this leg, it slides that far.
pub fn Leg.slide(self, mm: Int = 4000) -> Int {
  if @mode == :braking { -mm } else { 0 }
}

fn Trip.real_mm(self, beacon: Str) -> Int {
  1000 * surveyed_m(beacon) + (@shifts_mm.get(beacon) else 0)
}

fn Trip.pulses_on(self, leg: Leg, wheel: Text, size: Millimeters) -> Int {
  length = (@real_mm(leg.to()) - @real_mm(leg.from())).abs()
  slipped =
    leg.slips.sum(slip => if slip.wheel is none or slip.wheel == wheel { slip.mm } else { 0 })
  (length + slipped).mul_div(90_400, size.units, :half_up) else panic("it's small")
}

fn Trip.reported_mode(self, since_last_read: [Leg]) -> Str {
  has_braked = since_last_read.any(leg => leg.mode is :braking | :mixed)
  has_driven = since_last_read.any(leg => leg.mode is :driving | :mixed)
  if has_braked and has_driven and @sends_mixed { return "mixed" }
  if has_braked { "braking" } else if has_driven { "driving" } else { "coasting" }
}

pub fn Trip.passages(self) -> List<Posted> {
  var passages = List<Posted>(), last_read = 0, stood = 0s
  for i in 0..=@legs.size {
    beacon = if i == 0 { @legs[0].from() } else { @legs[i - 1].to() }
    if @missed.has(beacon) { continue }
    passage = Posted {
      trip: "trip-{@start.seconds()}",
      number: passages.size,
      at: @start + 1m * i + stood,
      beacon,
      mode: @reported_mode(@legs[last_read..max(i, 1)]),
      pulses: Map.of(@sizes, ((wheel, size)) => {
        (wheel, @legs[..i].sum(leg => @pulses_on(leg, wheel, size)))
      }),
    }

    passages.push(passage)
    last_read = i
    for (repeated, after) in @repeats {
      if repeated != beacon { continue }
      stood += after
      at = @start + 1m * i + stood
      passages.push(Posted { ..passage, number: passages.size, at, mode: "braking" })
    }
  }

  passages
}

pub fn post_all(train: Str, passages: List<Posted>) {
  expect report(caller(train), passages).int_at("stored") == passages.size
}

pub fn Trip.post(self) { post_all(@train, @passages()) }

// t1, t2 and so on.
pub fn first_trains(count: Size) -> List<Text> { List.filled_by(count, i => "t{i + 1}") }

// It's 0 for t1.
pub fn Trip.train_index(self) -> Int { Int(@train[1] - '1') }

// Each train makes that many trips on each day.
pub data Fleet {
  trains: List<Text> = first_trains(4),
  first_day: Int = 0,
  days: Int = 1,
  trips: Int = 6,
}

// Registers the trains' wheels and posts their trips, a train at a time. `plan` is given each usual
// trip, and returns what really happens, or none if the train stays in the depot.
pub fn Fleet.run(self, plan: fn(Trip) -> Trip?) {
  for train in @trains {
    var passages = List<Posted>(), wheels = Set<Text>()
    for day in @first_day..@first_day + @days {
      for number in 0..@trips {
        trip = plan(Trip(train, day, number)) else continue
        passages += trip.passages()
        wheels.extend(trip.sizes.map(((wheel, _)) => wheel))
      }
    }

    for wheel in wheels { register(train, wheel) }

    post_all(train, passages)
  }
}
