// Groups faults by stretch of road, so that one misplaced stop makes one finding.
import graph
import ./faults { Fault }
import ./feed { StopId, TripId }

pub data Stretch { faults: List<Fault> } where not faults.is_empty()

// Faults that share a stop, directly or through other faults, are on one stretch. The stretch that
// affects the most trips comes first.
pub fn group(take all: List<Fault>) -> List<Stretch> {
  var joined = graph.UnionFind.new(), first_fault_at = Map<StopId, Size>()
  for index, fault in all {
    for stop in fault.stops {
      _ = joined.union(index, first_fault_at.get_or_insert(stop, index))
    }
  }

  var by_root = Map<Int, List<Fault>>()
  for index, fault in take all { by_root.get_or_insert(joined.find(index), []).push(fault) }

  // A fault holds the figures of all its trips, so these loops move it where `map` would copy it.
  var ranked = List<(Int, Stretch)>(), grouped = List<Stretch>()
  for (_, members) in take by_root.into_list() {
    stretch = Stretch { faults: members }
    ranked.push((-stretch.trip_count(), stretch))
  }

  ranked.sort_by(each => each.0)
  for (_, stretch) in take ranked { grouped.push(stretch) }

  grouped
}

pub fn Stretch.trip_count(self) -> Int {
  var trips = Set<TripId>()
  for fault in @faults { trips.extend(fault.trips.keys()) }
  trips.size
}

// Returns the stops that are in the most faults. If one stop is misplaced, it's usually among them.
pub fn Stretch.likeliest_stops(self) -> List<StopId> {
  var counts = Map<StopId, Int>()
  for fault in @faults {
    for stop in Set.of(fault.stops) { counts.increment(stop) }
  }

  most = counts.values().max()
  counts.filter_map((stop, count) => if most == count { some(stop) } else { none })
}
