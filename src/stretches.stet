// Groups faults by stretch of road, so that one misplaced stop makes one finding.
import graph
import ./faults { Case, Fault, has_case }
import ./feed { StopId, TripId }

pub data Stretch { faults: List<Fault> } where not faults.is_empty()

// Faults that share a stop, directly or through other faults, are on one stretch. The stretch that
// affects the most trips comes first.
pub fn group(take all: List<Fault>) -> List<Stretch> {
  // No fault is lost.
  claim every fault in old all {
    any stretch in result { stretch.faults.has(fault) }
  }

  // None is made up.
  claim every stretch in result {
    every fault in stretch.faults { (old all).has(fault) }
  }

  var joined = graph.UnionFind.new(), first_fault_at = Map<StopId, Size>()
  for index, fault in all {
    for stop in fault.stops {
      _ = joined.union(index, first_fault_at.get_or_insert(stop, index))
    }
  }

  var by_root = Map<Int, List<Fault>>()
  spec var roots = List<Int>()
  for index, fault in take all {
    invariant roots.size == index
    invariant every i in 0..index {
      by_root.get(roots[i]) is some(members) and members.has((old all)[i])
    }

    invariant every _, members in by_root {
      every member in members { (old all).has(member) }
    }

    root = joined.find(index)
    spec roots += [root]
    by_root.get_or_insert(root, []).push(fault)
  }

  // A fault holds the figures of all its trips, so these loops move it where `map` would copy it.
  var ranked = List<(Int, Stretch)>(), grouped = List<Stretch>()
  groups = by_root.into_list()
  spec all_groups = groups
  prove every fault in old all {
    any each in all_groups { each.1.has(fault) }
  }

  for index, (_, members) in take groups {
    invariant ranked.size == index
    invariant every i in 0..index { identical(ranked[i].1.faults, all_groups[i].1) }

    stretch = Stretch { faults: members }
    ranked.push((-stretch.trip_count(), stretch))
  }

  ranked.sort_by(each => each.0)
  spec in_order = ranked
  prove every fault in old all {
    any each in in_order { each.1.faults.has(fault) }
  }

  for index, (_, stretch) in take ranked {
    invariant grouped.size == index
    invariant every i in 0..index { identical(grouped[i], in_order[i].1) }

    grouped.push(stretch)
  }

  grouped
}

// Takes the other trips out of each fault, and groups what's left as if they'd never been found.
// `is_kept` is given a fault's stops, one of its trips, and that trip's figures.
pub fn keeping(all: [Stretch], is_kept: fn([StopId], TripId, Case) -> Bool) -> List<Stretch> {
  claim every stretch in all {
    every fault in stretch.faults {
      every trip, case in fault.trips {
        if is_kept(fault.stops, trip, case) {
          any kept in result { has_case(kept.faults, fault.stops, trip, case) }
        }
      }
    }
  }

  claim every stretch in result {
    every fault in stretch.faults {
      every trip, case in fault.trips {
        is_kept(fault.stops, trip, case)
          and any source in all { has_case(source.faults, fault.stops, trip, case) }
      }
    }
  }

  group(faults.in_order_found(kept_faults(all, is_kept)))
}

fn kept_faults(all: [Stretch], is_kept: fn([StopId], TripId, Case) -> Bool) -> List<Fault> {
  // Each trip that's to be kept still has its fault, with its own figures.
  claim every stretch in all {
    every fault in stretch.faults {
      every trip, case in fault.trips {
        if is_kept(fault.stops, trip, case) { has_case(result, fault.stops, trip, case) }
      }
    }
  }

  // No other is left, and none is made up.
  claim every fault in result {
    every trip, case in fault.trips {
      is_kept(fault.stops, trip, case)
        and any stretch in all { has_case(stretch.faults, fault.stops, trip, case) }
    }
  }

  var left = List<Fault>()
  for index, stretch in all {
    invariant every done in all[..index] {
      every fault in done.faults {
        every trip, case in fault.trips {
          if is_kept(fault.stops, trip, case) { has_case(left, fault.stops, trip, case) }
        }
      }
    }

    spec before = left
    for at, fault in stretch.faults {
      invariant every kept in before { left.has(kept) }
      invariant every done in stretch.faults[..at] {
        every trip, case in done.trips {
          if is_kept(done.stops, trip, case) { has_case(left, done.stops, trip, case) }
        }
      }

      trips = fault.trips.filter((trip, case) => is_kept(fault.stops, trip, case))
      prove every trip, case in fault.trips {
        if is_kept(fault.stops, trip, case) { trips.get(trip) == case }
      }

      if not trips.is_empty() { left.push(Fault { stops: fault.stops, trips }) }
    }
  }

  left
}

pub fn Stretch.trip_count(self) -> Int {
  var trips = Set<TripId>()
  for fault in @faults { trips.extend(fault.trips.keys()) }
  trips.size
}

// Returns the stops that are in the most faults. If one stop is misplaced, it's usually among them.
pub fn Stretch.likeliest_stops(self) -> List<StopId> {
  var counts = Map<StopId, Int>()
  for fault in @faults {
    for stop in Set.of(fault.stops) { counts.increment(stop) }
  }

  most = counts.values().max()
  counts.filter_map((stop, count) => if most == count { some(stop) } else { none })
}
