// Works out which trips each vehicle runs, and puts them on their dates.
import ./calendar { Day, ServiceDay }
import ./clock
import ./feed { Feed, Journey, Trip, TripId, VehicleId }
import ./timeline { Booking }

pub spec fn runs_on(schedule: Feed, trip: Trip, day: Day) -> Bool {
  trip.service is some(id)
    and schedule.services.get(Int(id)) is some(service)
    and calendar.runs(service, day)
}

// The trip runs on this service day, with this vehicle.
pub spec fn is_run_by(schedule: Feed, trip: Trip, day: Day, vehicle: VehicleId) -> Bool {
  runs_on(schedule, trip, day) and (trip.vehicle_by_day.get(day) else trip.vehicle) == vehicle
}

// The booking is for a trip that the vehicle runs on this service day, at the trip's own times.
pub spec fn is_booked(
  schedule: Feed,
  vehicle: VehicleId,
  on: ServiceDay,
  booking: Booking,
) -> Bool {
  schedule.trips.get(Int(booking.trip)) is some(trip)
    and is_run_by(schedule, trip, on.day, vehicle)
    and trip.journey() is some(journey)
    and booking.day == on.day
    and booking.start == on.start + journey.leaves
    and booking.end == on.start + journey.arrives
    and booking.from == journey.from
    and booking.to == journey.to
}

// The service days to look at: when each starts, and which of them each service runs on.
pub data Dates { by_day: Map<Day, ServiceDay>, by_service: List<List<ServiceDay>> }

pub spec fn are_dates_of(dates: Dates, schedule: Feed, days: [ServiceDay]) -> Bool {
  (every day, on in dates.by_day { on.day == day and days.has(on) })
    and (every on in days { dates.by_day.get(on.day) == on })
    and dates.by_service.size == schedule.services.size
    and every s, service in schedule.services {
      calendar.is_rising(dates.by_service[s])
        and (every on in dates.by_service[s] { days.has(on) and calendar.runs(service, on.day) })
        and every on in days {
          if calendar.runs(service, on.day) { dates.by_service[s].has(on) }
        }
    }
}

pub fn Dates.of(schedule: Feed, days: [ServiceDay]) -> Dates {
  proved require calendar.is_rising(days)
  claim are_dates_of(result, schedule, days)

  Dates {
    by_day: Map.of(days, each => (each.day, each)),
    by_service: schedule.services.map(service => days.filter(each => service.runs_on(each.day))),
  }
}

// Returns the days that have a vehicle of their own for some trip, and the latest arrival.
pub fn special_days_and_latest(schedule: Feed) -> (Set<Day>, clock.Time) {
  claim every trip in schedule.trips {
    (every day, _ in trip.vehicle_by_day { result.0.has(day) })
      and if trip.journey() is some(journey) { journey.arrives <= result.1 }
  }

  var assigned = Set<Day>(), latest: clock.Time = 0
  for trip in schedule.trips {
    assigned.extend(trip.vehicle_by_day.keys())
    if trip.journey() is some(journey) { latest = max(latest, journey.arrives) }
  }

  (assigned, latest)
}

// A trip that a vehicle runs on one day, or else on all the days when it has no other vehicle.
pub data Duty { trip: TripId, journey: Journey, only_on: Day? }

pub spec fn is_duty_of(schedule: Feed, vehicle: Int, duty: Duty) -> Bool {
  schedule.trips.get(Int(duty.trip)) is some(trip)
    and trip.journey() == duty.journey
    and (if duty.only_on is some(day) { trip.vehicle_by_day.get(day) } else { trip.vehicle })
      is some(id)
    and Int(id) == vehicle
}

pub spec fn are_distinct(duties: [Duty]) -> Bool {
  every j in 0..duties.size {
    every i in 0..j { duties[i] != duties[j] }
  }
}

// No trip is booked twice for one day.
pub spec fn are_booked_once(bookings: [Booking]) -> Bool {
  every j in 0..bookings.size {
    every i in 0..j {
      bookings[i].trip != bookings[j].trip or bookings[i].day != bookings[j].day
    }
  }
}

pub fn by_vehicle(schedule: Feed) -> SideTable<VehicleId, List<Duty>> {
  claim result.items.size == schedule.vehicles.size
  claim every duties in result.items { are_distinct(duties) }
  claim every vehicle, duties in result.items {
    every duty: Duty { duties.has(duty) == is_duty_of(schedule, vehicle, duty) }
  }

  var duties = SideTable<VehicleId, List<Duty>>.filled(schedule.vehicles, [])
  for id: TripId, trip in schedule.trips {
    invariant duties.items.size == schedule.vehicles.size
    invariant every work in duties.items { are_distinct(work) }
    invariant every vehicle, work in duties.items {
      every duty: Duty {
        work.has(duty) == (is_duty_of(schedule, vehicle, duty) and Int(duty.trip) < Int(id))
      }
    }

    journey = trip.journey() else continue
    if trip.vehicle is some(usual) {
      duties[usual].push(Duty { trip: id, journey, only_on: none })
    }

    for day, vehicle in trip.vehicle_by_day {
      invariant duties.items.size == schedule.vehicles.size
      invariant every work in duties.items { are_distinct(work) }
      invariant every index, work in duties.items {
        every duty: Duty {
          is_done = Int(duty.trip) < Int(id)
            or (duty.trip == id and not (duty.only_on is some(date) and _rest.has(date)))
          work.has(duty) == (is_duty_of(schedule, index, duty) and is_done)
        }
      }

      duties[vehicle].push(Duty { trip: id, journey, only_on: day })
    }
  }

  duties
}

// Books each of the vehicle's trips on each of the `days` when it runs that trip.
pub fn bookings_of(
  schedule: Feed,
  duties: [Duty],
  dates: Dates,
  vehicle: ProofOnly<VehicleId>,
  days: ProofOnly<List<ServiceDay>>,
) -> List<Booking> {
  proved require are_dates_of(dates, schedule, days) and are_distinct(duties)
  proved require every duty: Duty { duties.has(duty) == is_duty_of(schedule, Int(vehicle), duty) }
  claim are_booked_once(result)
  claim every booking in result {
    any on in days { is_booked(schedule, vehicle, on, booking) }
  }

  claim every id: TripId, trip in schedule.trips {
    every on in days {
      if is_run_by(schedule, trip, on.day, vehicle) and trip.journey() is not none {
        has_booking(result, id, on.day)
      }
    }
  }

  var bookings = List<Booking>()
  for index, duty in duties {
    invariant every booking in bookings {
      any on in days { is_booked(schedule, vehicle, on, booking) }
    }

    invariant are_booked_once(bookings)
    invariant every booking in bookings {
      any i in 0..index {
        duties[i].trip == booking.trip and is_due(schedule, duties[i], booking.day)
      }
    }

    invariant every done in duties[..index] {
      every on in days {
        if is_due(schedule, done, on.day) { has_booking(bookings, done.trip, on.day) }
      }
    }

    prove every booking in bookings {
      booking.trip != duty.trip or not is_due(schedule, duty, booking.day)
    }

    trip = schedule.trips[duty.trip]
    service = trip.service else continue
    if duty.only_on is some(day) {
      if schedule.services[service].runs_on(day) {
        bookings.push(
          book(duty, dates.by_day.get(day) else panic("an assignment's date is looked at"))
        )
      }
    } else {
      spec before = bookings
      for at, each in dates.by_service[Int(service)] {
        invariant every booking in before { bookings.has(booking) }
        invariant are_booked_once(bookings)
        invariant every booking in bookings {
          before.has(booking)
            or (booking.trip == duty.trip
              and is_due(schedule, duty, booking.day)
              and at > 0
              and booking.day <= dates.by_service[Int(service)][at - 1].day)
        }

        invariant every on in dates.by_service[Int(service)][..at] {
          trip.vehicle_by_day.has(on.day) or has_booking(bookings, duty.trip, on.day)
        }

        if not trip.vehicle_by_day.has(each.day) { bookings.push(book(duty, each)) }
      }
    }
  }

  prove every id: TripId, trip in schedule.trips {
    every on in days {
      if is_run_by(schedule, trip, on.day, vehicle) and trip.journey() is some(journey) {
        only_on: Day? = if trip.vehicle_by_day.has(on.day) { on.day } else { none }
        duty = Duty { trip: id, journey, only_on }
        duties.has(duty) and is_due(schedule, duty, on.day)
      }
    }
  }

  bookings
}

pub spec fn has_booking(bookings: [Booking], trip: TripId, day: Day) -> Bool {
  any booking in bookings { booking.trip == trip and booking.day == day }
}

spec fn is_due(schedule: Feed, duty: Duty, day: Day) -> Bool {
  schedule.trips.get(Int(duty.trip)) is some(trip)
    and runs_on(schedule, trip, day)
    and if trip.vehicle_by_day.has(day) { duty.only_on == day } else { duty.only_on is none }
}

// Whether the vehicle has a trip between two bookings, on a day that was skipped as a repeat. If
// so, they only seem to follow each other. No trip ends after `latest` on its service day.
pub fn has_skipped_work(
  schedule: Feed,
  duties: [Duty],
  dates: Dates,
  latest: clock.Time,
  arriving: Booking,
  leaving: Booking,
) -> Bool {
  reach = latest / clock.day + 1
  for number in arriving.day - reach..=leaving.day + reach {
    day = Day.of(number) else continue
    if dates.by_day.has(day) { continue }

    // A day with an assignment of its own is never skipped.
    on = ServiceDay.of(day, schedule.clocks)
    for duty in duties {
      booking = book(duty, on)
      is_between = arriving.end < booking.end and booking.start < leaving.start
      if is_between
          and duty.only_on is none
          and schedule.trips[duty.trip].service is some(service)
          and schedule.services[service].runs_on(day) {
        return true
      }
    }
  }

  false
}

// A time past 24:00 counts from the start of the trip's own service day, so it falls on the next
// date.
fn book(duty: Duty, on: ServiceDay) -> Booking {
  Duty { trip, journey, .. } = duty
  Booking {
    start: on.start + journey.leaves,
    end: on.start + journey.arrives,
    trip,
    day: on.day,
    from: journey.from,
    to: journey.to,
  }
}
