// Tests a trip's running times, given where its stops are along its route.
import ./faults { Faults, Run }
import ./feed { Call, StopId, Times, TripId }
import ./fit { Place }
import ./loops
import ./placing { Placement }
import ./speed { Kmh, Visit }

// Visits whose times are in order, and the position of each among the trip's calls.
data Leg { visits: List<Visit> = [], call_indexes: List<Int> = [] }

// A stop that has no place is passed over in judging speeds.
pub fn check(trip: TripId, calls: [Call], placement: Placement, limit: Kmh, edit found: Faults) {
  count_before = found.times_added
  check_times(trip, calls, placement.places, limit, edit found)

  // A fault that's already found would rule out every pass, and be reported twice.
  if found.times_added == count_before {
    check_passes(trip, calls, placement.passes, limit, edit found)
  }
}

fn check_passes(trip: TripId, calls: [Call], passes: [List<Size>], limit: Kmh, edit found: Faults) {
  var candidates = List<loops.Candidate>(), call_indexes = List<Int>()
  for index, choices in passes {
    if choices.is_empty() { continue }
    candidates.push(loops.Candidate { passes: choices, times: calls[index].times })
    call_indexes.push(index)
  }

  span = loops.impossible_span(candidates, limit) else return
  found.add(
    stops_of(calls, call_indexes[span.from], call_indexes[span.to]),
    trip,
    :too_fast_on_every_pass,
  )
}

fn check_times(trip: TripId, calls: [Call], places: [Place?], limit: Kmh, edit found: Faults) {
  require places.size == calls.size

  // A time that goes back is a fault of its own, so no speed is measured across it.
  var leg = Leg {}, previous: (Int, Times)? = none
  for index, call in calls {
    times = call.times else continue
    if previous is some((before, left)) and times.arrival < left.departure {
      found.add(
        stops_of(calls, before, index),
        trip,
        :time_goes_back(left.departure, times.arrival),
      )
      check_leg(trip, calls, replace(edit leg, Leg {}), limit, edit found)
    }

    leg.add(index, places[index], times)
    if times.departure < times.arrival {
      found.add([call.stop], trip, :time_goes_back(times.arrival, times.departure))
      check_leg(trip, calls, replace(edit leg, Leg {}), limit, edit found)
      leg.add(index, places[index], times)
    }

    previous = (index, times)
  }

  check_leg(trip, calls, leg, limit, edit found)
}

fn Leg.add(edit self, call_index: Int, place: Place?, times: Times) {
  Place { earliest, latest } = place else return
  @visits.push(Visit { earliest, latest, arrival: times.arrival, departure: times.departure })
  @call_indexes.push(call_index)
}

fn check_leg(trip: TripId, calls: [Call], leg: Leg, limit: Kmh, edit found: Faults) {
  for span in speed.too_fast_spans(leg.visits, limit) {
    (from, to) = (leg.visits[span.from], leg.visits[span.to])
    run = Run { meters: from.meters_to(to), leaves: from.departure, arrives: to.arrival }
    stops = stops_of(calls, leg.call_indexes[span.from], leg.call_indexes[span.to])
    found.add(stops, trip, :too_fast(run))
  }
}

fn stops_of(calls: [Call], first: Int, last: Int) -> List<StopId> {
  calls[first..last + 1].map(call => call.stop)
}
