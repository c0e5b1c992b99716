// Groups faults by stretch of road, so that one misplaced stop makes one finding.
import graph
import ./faults { Fault }
import ./feed { StopId, TripId }

pub data Stretch { faults: List<Fault> } where not faults.is_empty()

// Faults that share a stop, directly or through other faults, are on one stretch. The stretch that
// affects the most trips comes first.
pub fn group(all: [Fault]) -> List<Stretch> {
  var joined = graph.UnionFind.new(), first_fault_at = Map<StopId, Size>()
  for index, fault in all {
    for stop in fault.stops {
      _ = joined.union(index, first_fault_at.get_or_insert(stop, index))
    }
  }

  var by_root = Map<Int, List<Fault>>()
  for index, fault in all { by_root.get_or_insert(joined.find(index), []).push(fault) }

  by_root
    .map((_, members) => Stretch { faults: members })
    .map(stretch => (-stretch.trip_count(), stretch))
    .sorted_by(ranked => ranked.0)
    .map(ranked => ranked.1)
}

pub fn Stretch.trip_count(self) -> Int {
  var trips = Set<TripId>()
  for fault in @faults { trips.extend(fault.trips.keys()) }
  trips.size
}

// Returns the stops that are in the most faults. If one stop is misplaced, it's usually among them.
pub fn Stretch.likeliest_stops(self) -> List<StopId> {
  var counts = Map<StopId, Int>()
  for fault in @faults {
    for stop in Set.of(fault.stops) { counts.increment(stop) }
  }

  most = counts.values().max()
  counts.filter_map((stop, count) => if most == count { some(stop) } else { none })
}
