// Picks the trains that were last at a beacon or on a stretch. A parked train's runs may all be
// from before something there moved.
import ./units { Name }

// A train was there on the day that begins at `midnight`.
pub data Visit { train: Name, midnight: Moment }

spec fn have_three_trains_after(visits: [Visit], midnight: Moment) -> Bool {
  any a in visits {
    any b in visits {
      any c in visits {
        min(a.midnight, min(b.midnight, c.midnight)) > midnight
          and a.train != b.train
          and a.train != c.train
          and b.train != c.train
      }
    }
  }
}

// Fewer than three trains were there on a later day than this one's last.
spec fn has(visits: [Visit], train: Name) -> Bool {
  opaque
  any own in visits {
    own.train == train and not have_three_trains_after(visits, own.midnight)
  }
}

pub spec fn shown_by<T: Exact>(items: [T], visit_of: fn(T) -> Visit) -> [T] {
  visits = items.map(one => visit_of(one))
  items.filter(one => has(visits, visit_of(one).train))
}

// Returns the latest trains' crossings or runs, even those from their earlier visits.
pub fn keep<T: Copy + Equal>(items: [T], visit_of: pure fn(T) -> Visit) -> List<T> {
  claim result == shown_by(items, visit_of)
  claim every one in result { items.has(one) }

  latest = of(items.map(one => visit_of(one)))
  items.filter(one => latest.has(visit_of(one).train))
}

// Returns the latest three trains, and any that tie with the third.
fn of(visits: [Visit]) -> Set<Name> {
  claim every train: Name { result.has(train) == has(visits, train) }

  third = last_day_of_third(visits)
  var trains = Set<Name>()
  for i, one in visits {
    invariant every train: Name {
      trains.has(train) == any own in visits[..i] {
        own.train == train and not (third is some(day) and own.midnight < day)
      }
    }

    if third is some(day) and one.midnight < day { continue }
    trains.add(one.train)
  }

  trains
}

fn last_day_of_third(visits: [Visit]) -> Moment? {
  claim every midnight: Moment {
    have_three_trains_after(visits, midnight) == (result is some(day) and midnight < day)
  }

  first = try latest_except(visits, [])
  second = try latest_except(visits, [first.train])
  third = try latest_except(visits, [first.train, second.train])
  third.midnight
}

fn latest_except(visits: [Visit], trains: [Name]) -> Visit? {
  claim if result is some(found) { visits.has(found) and not trains.has(found.train) }
  claim every one in visits {
    trains.has(one.train) or (result is some(found) and one.midnight <= found.midnight)
  }

  visits.filter(one => not trains.has(one.train)).max_by(one => one.midnight)
}
