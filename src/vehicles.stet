// Follows each vehicle from trip to trip, through the dates on which its trips run.
import ./calendar { Day, ServiceDay }
import ./clock
import ./faults { Faults, Turnaround }
import ./feed { Feed, Journey, StopId, Trip, TripId, VehicleId }
import ./geo
import ./speed { Kmh }
import ./timeline { Booking }

// The first time that two trips need the vehicle at once.
pub data Overlap { earlier: Booking, later: Booking }
pub data Conflict { vehicle: VehicleId, overlaps: List<Overlap> }

// `standing` is the least time in seconds that a vehicle has to stand between trips.
pub data Limits { max_speed: Kmh, standing: Size }

// Returns the overlaps. A turnaround that's too short may be down to a misplaced stop, so it's
// added to the faults of the road.
pub fn check(schedule: Feed, limits: Limits, edit found: Faults) -> List<Conflict> {
  dates = Dates.of(schedule)
  var conflicts = List<Conflict>()
  for index, duties in duties_by_vehicle(schedule).items {
    vehicle = VehicleId.at(schedule.vehicles, index)
    var bookings = bookings_of(schedule, duties, dates)
    pairs = timeline.pair_up(edit bookings)
    for pair in pairs.turnarounds {
      (arriving, leaving) = (bookings[pair.earlier], bookings[pair.later])
      check_turnaround(schedule, vehicle, arriving, leaving, limits, edit found)
    }

    if not pairs.overlaps.is_empty() {
      conflicts.push(Conflict { vehicle, overlaps: first_overlaps(bookings, pairs.overlaps) })
    }
  }

  conflicts
}

// The service days to look at: when each starts, and which of them each service runs on.
data Dates { by_day: Map<Day, ServiceDay>, by_service: List<List<ServiceDay>> }

fn Dates.of(schedule: Feed) -> Dates {
  var assigned = Set<Day>(), latest: clock.Time = 0
  for trip in schedule.trips {
    assigned.extend(trip.vehicle_by_day.keys())
    if trip.journey() is some(journey) { latest = max(latest, journey.arrives) }
  }

  days = calendar.telling_days(schedule.services, schedule.clocks, assigned, latest)
  Dates {
    by_day: Map.of(days, each => (each.day, each)),
    by_service: schedule.services.map(service => days.filter(each => service.runs_on(each.day))),
  }
}

// A trip that a vehicle runs on one day, or else on all the days when it has no other vehicle.
data Duty { trip: TripId, journey: Journey, only_on: Day? }

fn duties_by_vehicle(schedule: Feed) -> SideTable<VehicleId, List<Duty>> {
  var duties = SideTable<VehicleId, List<Duty>>.filled(schedule.vehicles, [])
  for id: TripId, trip in schedule.trips {
    journey = trip.journey() else continue
    if trip.vehicle is some(usual) {
      duties[usual].push(Duty { trip: id, journey, only_on: none })
    }

    for day, vehicle in trip.vehicle_by_day {
      duties[vehicle].push(Duty { trip: id, journey, only_on: day })
    }
  }

  duties
}

fn bookings_of(schedule: Feed, duties: [Duty], dates: Dates) -> List<Booking> {
  var bookings = List<Booking>()
  for duty in duties {
    trip = schedule.trips[duty.trip]
    if duty.only_on is some(day) {
      bookings.push(
        book(duty, dates.by_day.get(day) else panic("an assignment's date is looked at"))
      )
    } else if trip.service is some(service) {
      for each in dates.by_service[Int(service)] {
        if not trip.vehicle_by_day.has(each.day) { bookings.push(book(duty, each)) }
      }
    }
  }

  bookings
}

// A time past 24:00 counts from the start of the trip's own service day, so it falls on the next
// date.
fn book(duty: Duty, on: ServiceDay) -> Booking {
  Duty { trip, journey, .. } = duty
  Booking {
    start: on.start + journey.leaves,
    end: on.start + journey.arrives,
    trip,
    day: on.day,
    from: journey.from,
    to: journey.to,
  }
}

fn check_turnaround(
  schedule: Feed,
  vehicle: VehicleId,
  arriving: Booking,
  leaving: Booking,
  limits: Limits,
  edit found: Faults,
) {
  (from, to) = (arriving.to, leaving.from)
  meters = geo.whole_meters(schedule.stops[from].position.meters_to(schedule.stops[to].position))
  seconds = leaving.start - arriving.end
  standing = limits.standing
  if seconds >= standing and not speed.is_impossible(meters, seconds - standing, limits.max_speed) {
    return
  }

  stops: List<StopId> = if from == to { [from] } else { [from, to] }
  turnaround = Turnaround {
    vehicle,
    next: leaving.trip,
    day: arriving.day,
    meters,
    seconds,
    standing,
  }

  found.add(stops, arriving.trip, :short_turnaround(turnaround))
}

spec fn is_between(overlap: Overlap, a: TripId, b: TripId) -> Bool {
  (overlap.earlier.trip == a and overlap.later.trip == b)
    or (overlap.earlier.trip == b and overlap.later.trip == a)
}

// Two trips usually overlap on many dates, and only the first is kept.
fn first_overlaps(bookings: [Booking], pairs: [timeline.Pair]) -> List<Overlap> {
  // Each overlap that's kept is the first of the pairs that have its two trips.
  claim every overlap in result {
    any at in 0..pairs.size {
      bookings.get(pairs[at].earlier) == overlap.earlier
        and bookings.get(pairs[at].later) == overlap.later
        and every pair in pairs[..at] { not is_pair_of(bookings, pair, overlap) }
    }
  }

  // No two trips are lost, and none are listed twice.
  claim every pair in pairs {
    any overlap in result { is_pair_of(bookings, pair, overlap) }
  }

  claim every j in 0..result.size {
    every i in 0..j {
      not is_between(result[i], result[j].earlier.trip, result[j].later.trip)
    }
  }

  var seen = Set<(TripId, TripId)>(), overlaps = List<Overlap>()
  for index, pair in pairs {
    invariant every (a, b) in seen {
      a <= b and any overlap in overlaps { is_between(overlap, a, b) }
    }

    invariant every overlap in overlaps {
      seen.has(
        (
          min(overlap.earlier.trip, overlap.later.trip),
          max(overlap.earlier.trip, overlap.later.trip),
        )
      )
    }

    invariant every done in pairs[..index] {
      any overlap in overlaps { is_pair_of(bookings, done, overlap) }
    }

    (earlier, later) = (bookings[pair.earlier], bookings[pair.later])
    if seen.add((min(earlier.trip, later.trip), max(earlier.trip, later.trip))) {
      overlaps.push(Overlap { earlier, later })
    }
  }

  overlaps
}

spec fn is_pair_of(bookings: [Booking], pair: timeline.Pair, overlap: Overlap) -> Bool {
  bookings.get(pair.earlier) is some(earlier)
    and bookings.get(pair.later) is some(later)
    and is_between(overlap, earlier.trip, later.trip)
}

// Whether the trip can be checked for conflicts on any date.
pub fn is_followed(trip: Trip) -> Bool {
  has_vehicle = trip.vehicle is not none or not trip.vehicle_by_day.is_empty()
  has_vehicle and trip.service is not none and trip.journey() is not none
}
