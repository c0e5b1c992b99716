// Tests a trip's running times, given where its stops are along its route.
import ./faults { Faults, Run }
import ./feed { Call, StopId, Times, TripId }
import ./fit { Place }
import ./speed { Kmh, Visit }

// Visits whose times are in order, and the position of each among the trip's calls.
data Leg { visits: List<Visit> = [], call_indexes: List<Int> = [] }

// `places` has an item for each call. A stop that has no place is passed over in judging speeds.
pub fn check(trip: TripId, calls: [Call], places: [Place?], limit: Kmh, edit found: Faults) {
  require places.size == calls.size

  // A time that goes back is a fault of its own, so no speed is measured across it.
  var leg = Leg {}, previous: (Int, Times)? = none
  for index, call in calls {
    times = call.times else continue
    if previous is some((before, left)) and times.arrival < left.departure {
      found.add(
        stops_of(calls, before, index),
        trip,
        :time_goes_back(left.departure, times.arrival),
      )
      check_leg(trip, calls, replace(edit leg, Leg {}), limit, edit found)
    }

    leg.add(index, places[index], times)
    if times.departure < times.arrival {
      found.add([call.stop], trip, :time_goes_back(times.arrival, times.departure))
      check_leg(trip, calls, replace(edit leg, Leg {}), limit, edit found)
      leg.add(index, places[index], times)
    }

    previous = (index, times)
  }

  check_leg(trip, calls, leg, limit, edit found)
}

fn Leg.add(edit self, call_index: Int, place: Place?, times: Times) {
  Place { earliest, latest } = place else return
  @visits.push(Visit { earliest, latest, arrival: times.arrival, departure: times.departure })
  @call_indexes.push(call_index)
}

fn check_leg(trip: TripId, calls: [Call], leg: Leg, limit: Kmh, edit found: Faults) {
  for span in speed.too_fast_spans(leg.visits, limit) {
    (from, to) = (leg.visits[span.from], leg.visits[span.to])
    run = Run { meters: from.meters_to(to), leaves: from.departure, arrives: to.arrival }
    stops = stops_of(calls, leg.call_indexes[span.from], leg.call_indexes[span.to])
    found.add(stops, trip, :too_fast(run))
  }
}

fn stops_of(calls: [Call], first: Int, last: Int) -> List<StopId> {
  calls[first..last + 1].map(call => call.stop)
}
