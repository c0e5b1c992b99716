// Narrows a feed's findings to one route. The checks still run on every trip, since routes can
// share a vehicle.
import ./check { Findings }
import ./faults { Fault }
import ./feed { Feed }
import ./stretches { Stretch }
import ./vehicles { Conflict }

// With no route, everything is kept.
pub fn to_route(route: Text?, schedule: Feed, take found: Findings) -> Findings {
  if route is none { return found }

  left = own_faults(route, schedule, found.stretches)
  found.stretches = stretches.group(faults.in_order_found(left))
  found.conflicts = own_conflicts(route, schedule, found.conflicts)
  found
}

fn own_faults(route: Text?, schedule: Feed, all: [Stretch]) -> List<Fault> {
  var left = List<Fault>()
  for stretch in all {
    for fault in stretch.faults {
      trips = fault.trips.filter((trip, _) => schedule.trips[trip].is_on(route))
      if not trips.is_empty() { left.push(Fault { stops: fault.stops, trips }) }
    }
  }

  left
}

// An overlap with another route's trip stays, or neither route's check would report it.
fn own_conflicts(route: Text?, schedule: Feed, all: [Conflict]) -> List<Conflict> {
  var left = List<Conflict>()
  for conflict in all {
    overlaps = conflict.overlaps.filter(overlap => {
      schedule.trips[overlap.earlier.trip].is_on(route)
        or schedule.trips[overlap.later.trip].is_on(route)
    })

    if not overlaps.is_empty() { left.push(Conflict { vehicle: conflict.vehicle, overlaps }) }
  }

  left
}
