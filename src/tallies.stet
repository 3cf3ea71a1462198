// Boils a wheel's runs down to what's needed to tell a faulty train from slippery track. A month of
// a fleet's runs is too much to hold until the survey's flaws are known, and to read twice.
import json { Json }
import ./leftovers { Leftover }
import ./stretches { Stretch }
import ./units { Meters, Name }

// The ways in which a wheel can go wrong, in the order that they're listed. Each has its own runs.
pub type Kind = slides | spins | miscounts
pub Kind is Json

// One kind's runs on the day that begins at `midnight`.
pub data Group { midnight: Moment, kind: Kind }

pub spec fn Group.of(one: Leftover, kind: Kind) -> Group {
  Group { midnight: one.run.end.at.round_down(24h), kind }
}

// The run ended on that day, and has one of that kind's modes. A mixed run is in two groups.
pub spec fn Group.has(self, one: Leftover) -> Bool {
  self == Group.of(one, @kind) and match @kind {
    :slides => one.run.mode == some(:braking) or one.run.mode == some(:mixed)
    :spins => one.run.mode == some(:driving) or one.run.mode == some(:mixed)
    :miscounts => one.run.mode == some(:coasting)
  }
}

// The wheel rolled at least 1 m and 0.5% too little for a slide, too much for a spin, or either for
// a miscount, and neither the run before nor the one after made up for that.
pub spec fn Group.suspects(self, one: Leftover) -> Bool {
  size = match @kind {
    :slides => -one.error.units
    :spins => one.error.units
    :miscounts => one.error.units.abs()
  }

  @has(one) and size >= 1000 and size * 200 >= one.run.length().units and not one.is_made_up
}

fn suspected_of(one: Leftover) -> Kind? {
  claim every kind: Kind { (result == some(kind)) == Group.of(one, kind).suspects(one) }

  if one.is_made_up or not leftovers.is_significant(one.error.abs(), one.run.length()) {
    return none
  }

  if one.run.mode == some(:coasting) { return :miscounts }
  if not one.suits_poor_grip() { return none }
  if one.error < 0 { :slides } else { :spins }
}

// A month of a large fleet has millions of these, so they're kept small.
data DayRuns { midnight: Moment, braking: u32 = 0, driving: u32 = 0, coasting: u32 = 0 }

fn DayRuns.count(self, kind: Kind) -> Int {
  match kind {
    :slides => @braking
    :spins => @driving
    :miscounts => @coasting
  }
}

// A wheel's runs over one stretch. `suspects` has the errors that count unless the survey is at
// fault. Most groups have none, so they're kept apart from the counts.
pub type Tally {
  examined: Int = 0,
  days: List<DayRuns> = [],
  suspects: Map<Group, List<Meters>> = Map(),
  pub readonly errors: ProofOnly<List<Leftover>> = proof_only([]),
}
  claim @examined == @errors.size
  claim every group: Group {
    @days.sum(day => if day.midnight == group.midnight { day.count(group.kind) } else { 0 })
      == @errors.count(one => group.has(one))
  }
  claim every group: Group {
    (if @suspects.get(group) is some(found) { found } else { [] })
      == @errors.filter(one => group.suspects(one)).map(one => one.error)
  }
  claim every covered: Set<Group> {
    every kind: Kind {
      @days.sum(day => {
        if covered.has(Group { midnight: day.midnight, kind }) { 0 } else { day.count(kind) }
      }) == @errors.count(one => is_kept_run(one, kind, covered))
    }
  }
  claim every covered: Set<Group> {
    every error: Meters {
      count_kept(@suspects.entry_list(), covered, error)
        == @errors.count(one => one.error == error and is_kept_suspect(one, covered))
    }
  }

spec fn count_kept(
  suspects: [MapEntry<Group, List<Meters>>],
  covered: Set<Group>,
  error: Meters,
) -> Int {
  suspects.sum(entry => {
    is_kept = entry.key.kind != :miscounts and not covered.has(entry.key)
    if is_kept { entry.value.count_of(error) } else { 0 }
  })
}

// `covered` has the groups that the train's faults keep from being held against the track.
pub spec fn is_kept_run(one: Leftover, kind: Kind, covered: Set<Group>) -> Bool {
  Group.of(one, kind).has(one) and not covered.has(Group.of(one, kind))
}

pub spec fn is_kept_suspect(one: Leftover, covered: Set<Group>) -> Bool {
  group = Group.of(one, if one.error < 0 { :slides } else { :spins })
  group.suspects(one) and not covered.has(group)
}

fn Tally.add(edit self, one: Leftover) {
  claim identical(@errors, old @errors + [one])

  @errors = proof_only(@errors + [one])
  @examined += 1
  mode = one.run.mode else return
  midnight = one.run.end.at.round_down(24h)
  if @days.last()?.midnight != midnight { @days.push(DayRuns { midnight }) }
  edit day = @days[@days.size - 1]
  if mode.brakes() { day.braking += 1 }
  if mode.drives() { day.driving += 1 }
  if mode == :coasting { day.coasting += 1 }

  if suspected_of(one) is some(kind) {
    @suspects.get_or_insert(Group { midnight, kind }, []).push(one.error)
  }
}

pub fn Tally.run_count(self, group: Group) -> Int {
  claim result == @errors.count(one => group.has(one))

  @days.sum(day => if day.midnight == group.midnight { day.count(group.kind) } else { 0 })
}

pub fn Tally.suspects_of(self, group: Group) -> [Meters] {
  claim result == @errors.filter(one => group.suspects(one)).map(one => one.error)

  if @suspects.get(group) is some(errors) { errors } else { [] }
}

// Returns the number of that kind's runs, but for the groups that a train's faults cover.
pub fn Tally.kept_runs(self, kind: Kind, covered: Set<Group>) -> Int {
  claim result == @errors.count(one => is_kept_run(one, kind, covered))

  @days.sum(day => {
    if covered.has(Group { midnight: day.midnight, kind }) { 0 } else { day.count(kind) }
  })
}

// Returns the errors that are slides or spins unless the survey is at fault, but for `covered`'s.
pub fn Tally.kept_suspects(self, covered: Set<Group>) -> List<Meters> {
  claim every error: Meters {
    result.count_of(error)
      == @errors.count(one => one.error == error and is_kept_suspect(one, covered))
  }

  var found = List<Meters>()
  for i in 0..@suspects.size {
    invariant every error: Meters {
      found.count_of(error) == count_kept(@suspects.entry_list()[..i], covered, error)
    }

    group = @suspects.key_at(i)
    if group.kind != :miscounts and not covered.has(group) { found.extend(@suspects.value_at(i)) }
  }

  found
}

pub type WheelTallies {
  pub readonly train: Name,
  pub readonly wheel: Name,
  pub readonly by_stretch: Map<Stretch, Tally>,
}

// The errors that the stretch's tally was made from.
pub spec fn WheelTallies.errors_on(self, stretch: Stretch) -> [Leftover] {
  if @by_stretch.get(stretch) is some(tally) { tally.errors } else { [] }
}

pub fn WheelTallies.examined_on(self, stretch: Stretch) -> Int {
  claim result == @errors_on(stretch).size

  @by_stretch.get(stretch)?.examined else 0
}

pub spec fn WheelTallies.are_of(self, errors: [Leftover]) -> Bool {
  every stretch: Stretch {
    @errors_on(stretch) == errors.filter(one => Stretch.of(one.run) == stretch)
  }
}

pub fn WheelTallies.of(train: Name, wheel: Name, errors: [Leftover]) -> WheelTallies {
  claim result.train == train and result.wheel == wheel and result.are_of(errors)

  var found = WheelTallies { train, wheel, by_stretch: Map() }
  for one in errors {
    found.by_stretch.get_or_insert(Stretch.of(one.run), Tally {}).add(one)
  }

  found
}
