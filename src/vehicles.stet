// Follows each vehicle from trip to trip, through the dates on which its trips run.
import ./calendar { ServiceDay }
import ./faults { Faults, Turnaround }
import ./feed { Feed, Journey, StopId, TripId, VehicleId }
import ./geo
import ./speed { Kmh }
import ./timeline { Booking }

// The first time that two trips need the vehicle at once.
pub data Overlap { earlier: Booking, later: Booking }
pub data Conflict { vehicle: VehicleId, overlaps: List<Overlap> }

// `standing` is the least time in seconds that a vehicle has to stand between trips.
pub data Limits { max_speed: Kmh, standing: Size }

// Returns the overlaps. A turnaround that's too short may be down to a misplaced stop, so it's
// added to the faults of the road.
pub fn check(schedule: Feed, limits: Limits, edit found: Faults) -> List<Conflict> {
  journeys = schedule.trips.map(trip => trip.journey())
  days = calendar.days(schedule.services)
  days_by_service = schedule.services.map(service => days.filter(each => service.runs_on(each.day)))
  var trips_by_vehicle = SideTable<VehicleId, List<TripId>>.filled(schedule.vehicles, [])
  for id: TripId, trip in schedule.trips {
    if trip.vehicle is some(vehicle) { trips_by_vehicle[vehicle].push(id) }
  }

  var conflicts = List<Conflict>()
  for vehicle: VehicleId, _ in schedule.vehicles {
    var bookings = List<Booking>()
    for trip in trips_by_vehicle[vehicle] {
      journey = journeys[Int(trip)] else continue
      service = schedule.trips[trip].service else continue
      for day in days_by_service[Int(service)] { bookings.push(book(trip, journey, day)) }
    }

    pairs = timeline.pair_up(edit bookings)
    for pair in pairs.turnarounds {
      (arriving, leaving) = (bookings[pair.earlier], bookings[pair.later])
      check_turnaround(schedule, vehicle, arriving, leaving, limits, edit found)
    }

    if not pairs.overlaps.is_empty() {
      conflicts.push(Conflict { vehicle, overlaps: first_overlaps(bookings, pairs.overlaps) })
    }
  }

  conflicts
}

// A time past 24:00 counts from the start of the trip's own service day, so it falls on the next
// date.
fn book(trip: TripId, journey: Journey, on: ServiceDay) -> Booking {
  Booking {
    start: on.start + journey.leaves,
    end: on.start + journey.arrives,
    trip,
    day: on.day,
    from: journey.from,
    to: journey.to,
  }
}

fn check_turnaround(
  schedule: Feed,
  vehicle: VehicleId,
  arriving: Booking,
  leaving: Booking,
  limits: Limits,
  edit found: Faults,
) {
  (from, to) = (arriving.to, leaving.from)
  meters = geo.whole_meters(schedule.stops[from].position.meters_to(schedule.stops[to].position))
  seconds = leaving.start - arriving.end
  standing = limits.standing
  if seconds >= standing and not speed.is_impossible(meters, seconds - standing, limits.max_speed) {
    return
  }

  stops: List<StopId> = if from == to { [from] } else { [from, to] }
  turnaround = Turnaround {
    vehicle,
    next: leaving.trip,
    day: arriving.day,
    meters,
    seconds,
    standing,
  }

  found.add(stops, arriving.trip, :short_turnaround(turnaround))
}

// Two trips usually overlap on many dates, and only the first is kept.
fn first_overlaps(bookings: [Booking], pairs: [timeline.Pair]) -> List<Overlap> {
  var seen = Set<(TripId, TripId)>(), overlaps = List<Overlap>()
  for pair in pairs {
    (earlier, later) = (bookings[pair.earlier], bookings[pair.later])
    if seen.add((min(earlier.trip, later.trip), max(earlier.trip, later.trip))) {
      overlaps.push(Overlap { earlier, later })
    }
  }

  overlaps
}
