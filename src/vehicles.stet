// Follows each vehicle from trip to trip, through the dates on which its trips run.
import ./calendar { Day, ServiceDay }
import ./clock
import ./duties
import ./faults { Faults, Turnaround }
import ./feed { Feed, Journey, StopId, Trip, TripId, VehicleId }
import ./geo
import ./speed { Kmh }
import ./timeline { Booking }

// The first time that two trips need the vehicle at once.
pub data Overlap { earlier: Booking, later: Booking }
pub data Conflict { vehicle: VehicleId, overlaps: List<Overlap> }

// `standing` is the least time in seconds that a vehicle has to stand between trips.
pub data Limits { max_speed: Kmh, standing: Size }

// The vehicle has trip `s` on service day `a`, and trip `t` on `b`, and the two overlap.
pub spec fn clash(
  schedule: Feed,
  vehicle: VehicleId,
  s: TripId,
  a: ServiceDay,
  t: TripId,
  b: ServiceDay,
) -> Bool {
  (s != t or a.day != b.day)
    and schedule.trips.get(Int(s)) is some(first)
    and schedule.trips.get(Int(t)) is some(second)
    and duties.is_run_by(schedule, first, a.day, vehicle)
    and duties.is_run_by(schedule, second, b.day, vehicle)
    and first.journey() is some(one)
    and second.journey() is some(other)
    and a.start + one.leaves < b.start + other.arrives
    and b.start + other.leaves < a.start + one.arrives
}

// From `a` on to `b`, the clocks don't go forward by more than a day.
pub spec fn keeps_pace(a: ServiceDay, b: ServiceDay) -> Bool {
  a.day <= b.day and b.start - a.start >= (b.day - a.day - 1) * 86_400
}

pub spec fn names(overlaps: [Overlap], trip: TripId) -> Bool {
  any overlap in overlaps { overlap.earlier.trip == trip or overlap.later.trip == trip }
}

pub spec fn reports(conflicts: [Conflict], vehicle: VehicleId, s: TripId, t: TripId) -> Bool {
  any conflict in conflicts {
    conflict.vehicle == vehicle and names(conflict.overlaps, s) and names(conflict.overlaps, t)
  }
}

// Returns the overlaps. A turnaround that's too short may be down to a misplaced stop, so it's
// added to the faults of the road.
pub fn check(schedule: Feed, limits: Limits, edit found: Faults) -> List<Conflict> {
  // Each overlap is real, on the dates that it gives.
  claim every conflict in result {
    every overlap in conflict.overlaps {
      (earlier, later) = (overlap.earlier, overlap.later)
      a = ServiceDay.of(earlier.day, schedule.clocks)
      b = ServiceDay.of(later.day, schedule.clocks)
      duties.is_booked(schedule, conflict.vehicle, a, earlier)
        and duties.is_booked(schedule, conflict.vehicle, b, later)
        and clash(schedule, conflict.vehicle, earlier.trip, a, later.trip, b)
    }
  }

  // If two trips need a vehicle at once on any dates at all, both are named in its conflict.
  claim every vehicle: VehicleId, _ in schedule.vehicles {
    every s: TripId {
      every t: TripId {
        every first: Day {
          every second: Day {
            a = ServiceDay.of(first, schedule.clocks)
            b = ServiceDay.of(second, schedule.clocks)
            if clash(schedule, vehicle, s, a, t, b) and keeps_pace(a, b) {
              reports(result, vehicle, s, t)
            }
          }
        }
      }
    }
  }

  (special, latest) = duties.special_days_and_latest(schedule)
  reach = Size(latest + longest_need(schedule, limits))
  days = calendar.telling_days(schedule.services, schedule.clocks, special, reach)

  // Whatever clashes on some dates also clashes on the days that are looked at.
  spec tz = schedule.clocks
  prove every vehicle: VehicleId {
    every s: TripId {
      every t: TripId {
        every first: Day {
          every second: Day {
            if clash(schedule, vehicle, s, ServiceDay.of(first, tz), t, ServiceDay.of(second, tz))
                and keeps_pace(ServiceDay.of(first, tz), ServiceDay.of(second, tz)) {
              clash_within(schedule, days, vehicle, s, t)
            }
          }
        }
      }
    }
  } by {
    (a, b) = (ServiceDay.of(first, tz), ServiceDay.of(second, tz))
    prove calendar.is_served(schedule.services, first)
      and calendar.is_served(schedule.services, second)

    // No trip lasts long enough to reach a day that's further off than the stand-ins cover.
    prove second - first <= reach / 86_400 + 1
    clash_has_stand_ins(schedule, days, special, vehicle, s, a, t, b)
  }

  check_days(schedule, days, latest, limits, edit found)
}

spec fn clash_within(
  schedule: Feed,
  days: [ServiceDay],
  vehicle: VehicleId,
  s: TripId,
  t: TripId,
) -> Bool {
  any c in days {
    any d in days { clash(schedule, vehicle, s, c, t, d) }
  }
}

proof fn clash_has_stand_ins(
  schedule: Feed,
  days: [ServiceDay],
  special: Set<Day>,
  vehicle: VehicleId,
  s: TripId,
  a: ServiceDay,
  t: TripId,
  b: ServiceDay,
) {
  require clash(schedule, vehicle, s, a, t, b)
  require calendar.have_stand_ins(days, schedule.services, special, a, b)
  require every trip in schedule.trips {
    every day, _ in trip.vehicle_by_day { special.has(day) }
  }

  claim clash_within(schedule, days, vehicle, s, t)
}

// Looks at just the service days that are given.
fn check_days(
  schedule: Feed,
  days: [ServiceDay],
  latest: clock.Time,
  limits: Limits,
  edit found: Faults,
) -> List<Conflict> {
  proved require calendar.is_rising(days)
  claim every conflict in result {
    are_real(schedule, days, conflict.vehicle, conflict.overlaps)
  }

  claim every vehicle: VehicleId, _ in schedule.vehicles {
    every s: TripId {
      every t: TripId {
        if clash_within(schedule, days, vehicle, s, t) { reports(result, vehicle, s, t) }
      }
    }
  }

  dates = duties.Dates.of(schedule, days)
  var conflicts = List<Conflict>()
  for index, work in duties.by_vehicle(schedule).items {
    invariant every done: VehicleId {
      every s: TripId {
        every t: TripId {
          if Int(done) < index and clash_within(schedule, days, done, s, t) {
            reports(conflicts, done, s, t)
          }
        }
      }
    }

    vehicle = VehicleId.at(schedule.vehicles, index)
    bookings = duties.bookings_of(schedule, work, dates, proof_only(vehicle), proof_only(days))
    spec booked = bookings
    overlaps = follow(bookings, (arriving, leaving) => {
      turnaround = short_turnaround(schedule, vehicle, arriving, leaving, limits) else return
      if duties.has_skipped_work(schedule, work, dates, latest, arriving, leaving) { return }
      (from, to) = (arriving.to, leaving.from)
      stops: List<StopId> = if from == to { [from] } else { [from, to] }
      found.add(stops, arriving.trip, :short_turnaround(turnaround))
    })

    prove every s: TripId {
      every t: TripId {
        every c in days {
          every d in days {
            if clash(schedule, vehicle, s, c, t, d) { names(overlaps, s) and names(overlaps, t) }
          }
        }
      }
    } by {
      prove duties.has_booking(booked, s, c.day) and duties.has_booking(booked, t, d.day)
    }

    if not overlaps.is_empty() { conflicts.push(Conflict { vehicle, overlaps }) }
  }

  conflicts
}

// The bookings do overlap, and aren't one trip on one day.
spec fn is_genuine(overlap: Overlap) -> Bool {
  (a, b) = (overlap.earlier, overlap.later)
  timeline.overlap(a, b) and (a.trip != b.trip or a.day != b.day)
}

spec fn are_real(
  schedule: Feed,
  days: [ServiceDay],
  vehicle: VehicleId,
  overlaps: [Overlap],
) -> Bool {
  every overlap in overlaps {
    (any on in days { duties.is_booked(schedule, vehicle, on, overlap.earlier) })
      and (any on in days { duties.is_booked(schedule, vehicle, on, overlap.later) })
      and is_genuine(overlap)
  }
}

// Returns the overlaps in one vehicle's work, and passes on the two bookings of each turnaround.
fn follow(take bookings: List<Booking>, check_turnaround: fn(Booking, Booking)) -> List<Overlap> {
  proved require duties.are_booked_once(bookings)
  claim every overlap in result {
    (old bookings).has(overlap.earlier)
      and (old bookings).has(overlap.later)
      and is_genuine(overlap)
  }

  claim every one in old bookings {
    every other in old bookings {
      if one != other and timeline.overlap(one, other) { names(result, one.trip) }
    }
  }

  pairs = timeline.pair_up(edit bookings)
  proof permutation_distinct(bookings, old bookings, booking => (booking.trip, booking.day))
  for pair in pairs.turnarounds {
    check_turnaround(bookings[pair.earlier], bookings[pair.later])
  }

  overlaps = first_overlaps(bookings, pairs.overlaps)
  prove every i in 0..bookings.size {
    if timeline.is_in(pairs.overlaps, i) { names(overlaps, bookings[i].trip) }
  }

  prove every i in 0..bookings.size {
    every j in 0..bookings.size {
      if i != j and timeline.overlap(bookings[i], bookings[j]) { timeline.is_in(pairs.overlaps, i) }
    }
  }

  prove every booking in bookings { (old bookings).has(booking) }

  overlaps
}

fn short_turnaround(
  schedule: Feed,
  vehicle: VehicleId,
  arriving: Booking,
  leaving: Booking,
  limits: Limits,
) -> Turnaround? {
  // The vehicle has to stand for the whole minimum, and gets the extra minute only for driving.
  claim {
    spare = leaving.start - arriving.end - limits.standing
    meters = meters_between(schedule, arriving.to, leaving.from)
    (result is not none) == (spare < 0 or speed.exceeds(meters, spare + 60, limits.max_speed))
  }

  meters = meters_between(schedule, arriving.to, leaving.from)
  seconds = leaving.start - arriving.end
  standing = limits.standing
  if seconds >= standing and not speed.is_impossible(meters, seconds - standing, limits.max_speed) {
    return none
  }

  Turnaround { vehicle, next: leaving.trip, day: arriving.day, meters, seconds, standing }
}

// A turnaround of this many seconds is enough between any two trips.
fn longest_need(schedule: Feed, limits: Limits) -> Size {
  ends =
    Set.of(schedule.trips.filter_map(trip => trip.journey()).flat_map(each => [each.from, each.to]))
  hub = ends.keys().first() else return 0

  // No two stops are further apart than they'd be by way of a third.
  farthest = ends.map(stop => meters_between(schedule, hub, stop)).max() else panic("hub is one")
  limits.standing + (2 * farthest * 18).ceil_div(5 * Int(limits.max_speed))
}

fn meters_between(schedule: Feed, from: StopId, to: StopId) -> Size {
  geo.whole_meters(schedule.stops[from].position.meters_to(schedule.stops[to].position))
}

spec fn is_between(overlap: Overlap, a: TripId, b: TripId) -> Bool {
  (overlap.earlier.trip == a and overlap.later.trip == b)
    or (overlap.earlier.trip == b and overlap.later.trip == a)
}

// Two trips usually overlap on many dates, and only the first is kept.
fn first_overlaps(bookings: [Booking], pairs: [timeline.Pair]) -> List<Overlap> {
  // Each overlap that's kept is the first of the pairs that have its two trips.
  claim every overlap in result {
    any at in 0..pairs.size {
      bookings.get(pairs[at].earlier) == overlap.earlier
        and bookings.get(pairs[at].later) == overlap.later
        and every pair in pairs[..at] { not is_pair_of(bookings, pair, overlap) }
    }
  }

  // No two trips are lost, and none are listed twice.
  claim every pair in pairs {
    any overlap in result { is_pair_of(bookings, pair, overlap) }
  }

  claim every j in 0..result.size {
    every i in 0..j {
      not is_between(result[i], result[j].earlier.trip, result[j].later.trip)
    }
  }

  var seen = Set<(TripId, TripId)>(), overlaps = List<Overlap>()
  for index, pair in pairs {
    invariant every (a, b) in seen {
      a <= b and any overlap in overlaps { is_between(overlap, a, b) }
    }

    invariant every overlap in overlaps {
      seen.has(
        (
          min(overlap.earlier.trip, overlap.later.trip),
          max(overlap.earlier.trip, overlap.later.trip),
        )
      )
    }

    invariant every done in pairs[..index] {
      any overlap in overlaps { is_pair_of(bookings, done, overlap) }
    }

    (earlier, later) = (bookings[pair.earlier], bookings[pair.later])
    if seen.add((min(earlier.trip, later.trip), max(earlier.trip, later.trip))) {
      overlaps.push(Overlap { earlier, later })
    }
  }

  overlaps
}

spec fn is_pair_of(bookings: [Booking], pair: timeline.Pair, overlap: Overlap) -> Bool {
  bookings.get(pair.earlier) is some(earlier)
    and bookings.get(pair.later) is some(later)
    and is_between(overlap, earlier.trip, later.trip)
}

// Whether the trip can be checked for conflicts on any date.
pub fn is_followed(trip: Trip) -> Bool {
  has_vehicle = trip.vehicle is not none or not trip.vehicle_by_day.is_empty()
  has_vehicle and trip.service is not none and trip.journey() is not none
}
