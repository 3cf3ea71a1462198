// Finds the stretches that go unwatched, because most of their runs have too large an error to be
// examined. That's usually a bad mistake in the survey.
import ./leftovers { Leftover }
import ./stretches { Stretch }
import ./tallies { WheelTallies }
import ./units { Name }

// One train's runs may just be those of a faulty sensor.
const min_trains = 2

// The runs over one stretch that were left out for too large an error, and their trains.
data LeftOut { runs: Int = 0, trains: Set<Name> = Set() }

pub type UnusableEvidence { by_stretch: Map<Stretch, LeftOut> = Map() }

pub spec fn UnusableEvidence.run_count(self, stretch: Stretch) -> Int {
  @by_stretch.get(stretch)?.runs else 0
}

pub spec fn UnusableEvidence.has(self, stretch: Stretch, train: Name) -> Bool {
  @by_stretch.get(stretch) is some(left_out) and left_out.trains.has(train)
}

pub spec fn count_on(stretch: Stretch, errors: [Leftover]) -> Int {
  errors.count(one => Stretch.of(one.run) == stretch)
}

pub fn UnusableEvidence.new() -> UnusableEvidence { UnusableEvidence {} }

pub fn UnusableEvidence.add_wheel(edit self, train: Name, too_large: [Leftover]) {
  claim every stretch: Stretch {
    @run_count(stretch) == (old self).run_count(stretch) + count_on(stretch, too_large)
  }

  claim every stretch: Stretch {
    every other: Name {
      @has(stretch, other)
        == ((old self).has(stretch, other) or (other == train and count_on(stretch, too_large) > 0))
    }
  }

  for one in too_large {
    edit left_out = @by_stretch.get_or_insert(Stretch.of(one.run), LeftOut {})
    left_out.runs += 1
    left_out.trains.add(train)
  }
}

// The runs that were left out there, and their trains, sorted.
pub data Unusable { runs: Int, trains: List<Name> }

// Runs of two trains were left out there, and those outnumber the ones that were examined.
spec fn UnusableEvidence.blames(self, stretch: Stretch, wheels: [WheelTallies]) -> Bool {
  @run_count(stretch) > wheels.sum(wheel => wheel.errors_on(stretch).size) and any first: Name {
    any second: Name {
      first != second and @has(stretch, first) and @has(stretch, second)
    }
  }
}

spec fn UnusableEvidence.supports(self, found: Unusable, stretch: Stretch) -> Bool {
  found.runs == @run_count(stretch)
    and found.trains.is_sorted()
    and every train: Name { found.trains.count_of(train) == Int(@has(stretch, train)) }
}

// `listed` has just the stretches that are blamed, even those with another inside.
pub spec fn UnusableEvidence.leads_to(
  self,
  listed: Map<Stretch, Unusable>,
  wheels: [WheelTallies],
) -> Bool {
  opaque
  (every stretch, found in listed { @supports(found, stretch) })
    and every stretch: Stretch { listed.has(stretch) == @blames(stretch, wheels) }
}

pub fn UnusableEvidence.unusable(self, wheels: [WheelTallies]) -> Map<Stretch, Unusable> {
  claim @leads_to(result, wheels)

  var listed = Map<Stretch, Unusable>()
  for stretch, _ in @by_stretch {
    invariant every other: Stretch {
      listed.has(other) == (not _rest.has(other) and @blames(other, wheels))
    }

    if @judge(stretch, wheels) is some(found) { listed[stretch] = found }
  }

  listed
}

fn UnusableEvidence.judge(self, stretch: Stretch, wheels: [WheelTallies]) -> Unusable? {
  claim (result is not none) == @blames(stretch, wheels)
  claim if result is some(found) { @supports(found, stretch) }

  left_out = try @by_stretch.get(stretch)
  trains = left_out.trains.keys()
  if trains.size < min_trains { return none }
  prove trains[0] != trains[1] and @has(stretch, trains[0]) and @has(stretch, trains[1])
  if left_out.runs <= wheels.sum(wheel => wheel.examined_on(stretch)) { return none }
  prove every train: Name { trains.count_of(train) == Int(left_out.trains.has(train)) }
  Unusable { runs: left_out.runs, trains: trains.sorted() }
}
