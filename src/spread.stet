// A mistake in the survey spoils every run over one piece of track alike. So the other runs only
// outvote those if they're spread along the line.
import ./runs { Run }
import ./units { Name, Position }

// Whether the run went over a track's millimeter with that number, in either direction. So two
// runs that only meet at a beacon have none in common.
pub spec fn goes_over(run: Run, track: Name, millimeter: Int) -> Bool {
  (from, to) = (run.start.position.units, run.end.position.units)
  run.track == track and (from <= millimeter < to or to <= millimeter < from)
}

pub spec fn is_bunched(runs: [Run]) -> Bool {
  any track: Name {
    any millimeter: Int {
      count = runs.count(run => goes_over(run, track, millimeter))
      count > 0 and count * 2 >= runs.size
    }
  }
}

// How many runs went over each millimeter of track.
pub type Coverage { by_track: Map<Name, List<Span>> = Map() }

pub spec fn Coverage.count(self, track: Name, millimeter: Int) -> Int {
  if @by_track.get(track) is some(spans) { count_over(spans, millimeter) } else { 0 }
}

pub spec fn Coverage.is_of(self, runs: [Run]) -> Bool {
  every track: Name {
    every millimeter: Int {
      @count(track, millimeter) == runs.count(run => goes_over(run, track, millimeter))
    }
  }
}

pub fn Coverage.new() -> Coverage { Coverage {} }

pub fn Coverage.add(edit self, track: Name, from: Position, to: Position, run_count: Size = 1) {
  claim every other: Name {
    every millimeter: Int {
      is_over = from.units <= millimeter < to.units or to.units <= millimeter < from.units
      @count(other, millimeter)
        == (old self).count(other, millimeter)
          + if other == track and is_over { run_count } else { 0 }
    }
  }

  span = Span { low: min(from.units, to.units), high: max(from.units, to.units) }
  @by_track.get_or_insert(track, []).grow_by(run_count, span)
}

// `run_count` is how many were added.
pub fn Coverage.half_share_a_piece(self, run_count: Size) -> Bool {
  claim every runs: List<Run> {
    if @is_of(runs) and runs.size == run_count { result == is_bunched(runs) }
  }

  @most() * 2 >= max(run_count, 1)
}

// Returns the most runs that share any piece of track.
pub fn Coverage.most(self) -> Int {
  claim every track: Name {
    every millimeter: Int { @count(track, millimeter) <= result }
  }

  claim result == 0 or any track: Name {
    any millimeter: Int { @count(track, millimeter) == result }
  }

  @by_track.map((_, spans) => most_overlapping(spans)).max() else 0
}

// The millimeters of one track from `low` until just before `high`.
data Span { low: Int, high: Int } where low < high

spec fn count_over(spans: [Span], millimeter: Int) -> Int {
  spans.count(span => span.low <= millimeter < span.high)
}

// The count only rises where a span begins, so those are the places to try.
fn most_overlapping(spans: [Span]) -> Int {
  claim every millimeter: Int { count_over(spans, millimeter) <= result }
  claim any millimeter: Int { count_over(spans, millimeter) == result }

  lows = spans.map(span => span.low).sorted()
  highs = spans.map(span => span.high).sorted()
  prove every millimeter: Int {
    count_over(spans, millimeter) == count_up_to(lows, millimeter) - count_up_to(highs, millimeter)
  } by {
    begun_less_ended(spans, millimeter)
  }

  var starts = copy lows
  starts.dedup()
  counts = starts.map(low => count_up_to(lows, low) - count_up_to(highs, low))
  prove every i, low in starts { counts[i] == count_over(spans, low) }
  most = counts.max() else 0
  prove every low in starts { count_over(spans, low) <= most }
  prove every span in spans { starts.has(span.low) }
  prove every millimeter: Int { count_over(spans, millimeter) <= most } by {
    peaks_at_a_start(spans, millimeter)
  }

  prove if spans.is_empty() { count_over(spans, 0) == most }
  most
}

fn count_up_to(in_order: [Int], last: Int) -> Int {
  claim if in_order.is_sorted() { result == in_order.count(value => value <= last) }

  in_order.partition_point(value => value <= last)
}

proof fn begun_less_ended(spans: [Span], millimeter: Int) {
  claim count_over(spans, millimeter)
    == spans.count(span => span.low <= millimeter) - spans.count(span => span.high <= millimeter)
}

proof fn peaks_at_a_start(spans: [Span], millimeter: Int) {
  claim count_over(spans, millimeter) == 0
    or any span in spans { count_over(spans, millimeter) <= count_over(spans, span.low) }

  if spans.filter(span => span.low <= millimeter).max_by(span => span.low) is some(last) {
    prove every span in spans { span.low > millimeter or span.low <= last.low }
  }
}
