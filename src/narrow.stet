// Narrows a feed's findings to one route. The checks still run on every trip, since routes can
// share a vehicle.
import ./check { Findings }
import ./faults { has_case }
import ./feed { Feed, TripId }
import ./stretches
import ./vehicles { Conflict, Overlap }

spec fn is_own(route: Text?, schedule: Feed, id: TripId) -> Bool {
  route is none or (schedule.trips.get(Int(id)) is some(trip) and route == trip.route)
}

spec fn involves(route: Text?, schedule: Feed, overlap: Overlap) -> Bool {
  is_own(route, schedule, overlap.earlier.trip) or is_own(route, schedule, overlap.later.trip)
}

pub spec fn has_no_fault(route: Text?, schedule: Feed, found: Findings) -> Bool {
  every stretch in found.stretches {
    every fault in stretch.faults {
      every trip, _ in fault.trips { not is_own(route, schedule, trip) }
    }
  }
}

pub spec fn has_no_overlap(route: Text?, schedule: Feed, found: Findings) -> Bool {
  every conflict in found.conflicts {
    every overlap in conflict.overlaps { not involves(route, schedule, overlap) }
  }
}

// With no route, everything is kept.
pub fn to_route(route: Text?, schedule: Feed, take found: Findings) -> Findings {
  claim if route is none { identical(result, old found) }
  claim result.problems == (old found).problems

  // Each of the route's trips keeps each of its faults, with its figures.
  claim every stretch in (old found).stretches {
    every fault in stretch.faults {
      every trip, case in fault.trips {
        if is_own(route, schedule, trip) {
          any kept in result.stretches { has_case(kept.faults, fault.stops, trip, case) }
        }
      }
    }
  }

  // No other route's trip is left in a fault.
  claim every stretch in result.stretches {
    every fault in stretch.faults {
      every trip, _ in fault.trips {
        if Int(trip) < schedule.trips.size { is_own(route, schedule, trip) }
      }
    }
  }

  // No trip of the route loses an overlap, whichever route the other trip is on.
  claim every conflict in (old found).conflicts {
    every overlap in conflict.overlaps {
      if involves(route, schedule, overlap) {
        any kept in result.conflicts {
          kept.vehicle == conflict.vehicle and kept.overlaps.has(overlap)
        }
      }
    }
  }

  // Each overlap that's left has one of its trips.
  claim every conflict in result.conflicts {
    every overlap in conflict.overlaps { involves(route, schedule, overlap) }
  }

  if route is none { return found }

  found.stretches =
    stretches.keeping(found.stretches, (_, trip, _) => schedule.trips[trip].is_on(route))
  found.conflicts = own_conflicts(route, schedule, found.conflicts)
  found
}

// An overlap with another route's trip stays, or neither route's check would report it.
fn own_conflicts(route: Text?, schedule: Feed, all: [Conflict]) -> List<Conflict> {
  var left = List<Conflict>()
  for conflict in all {
    overlaps = conflict.overlaps.filter(overlap => {
      schedule.trips[overlap.earlier.trip].is_on(route)
        or schedule.trips[overlap.later.trip].is_on(route)
    })

    if not overlaps.is_empty() { left.push(Conflict { vehicle: conflict.vehicle, overlaps }) }
  }

  left
}
