// What can be wrong on a stretch of road. A fault that many trips share is kept once.
import ./calendar
import ./clock { Time }
import ./feed { StopId, TripId, VehicleId }
import ./speed

pub data Run { meters: Int, leaves: Time, arrives: Time } where leaves <= arrives

pub fn Run.needed_speed(self) -> Int { speed.needed(@meters, @arrives - @leaves) }

// A vehicle has `seconds` after one trip to drive `meters` to its `next`, and to stand for
// `standing` seconds. `day` is the first trip's service day.
pub data Turnaround {
  vehicle: VehicleId,
  next: TripId,
  day: calendar.Day,
  meters: Int,
  seconds: Int,
  standing: Int,
}

// Returns none if there's no time left for driving.
pub fn Turnaround.needed_speed(self) -> Int? {
  speed.needed(@meters, try Size.of(@seconds - @standing))
}

pub type Evidence =
  | too_fast(Run)
  | too_fast_on_every_pass
  | time_goes_back(from: Time, to: Time)
  | long_gap(from: Time, to: Time)
  | off_line(meters: Int)      // The farthest of the stops is this far from the line.
  | out_of_order(meters: Int)  // The first stop is this far beyond the second.
  | out_of_order_on_every_pass
  | drawn_backwards
  | short_turnaround(Turnaround)

// `title` is what the list calls it.
pub table Kind               | title: Str {
  too_fast                   | "Too fast"
  too_fast_on_every_pass     | "Too fast"
  time_goes_back             | "Time goes back"
  long_gap                   | "Long gap"
  off_line                   | "Off the line"
  out_of_order               | "Out of order"
  out_of_order_on_every_pass | "Out of order"
  drawn_backwards            | "Drawn backwards"
  short_turnaround           | "Short turnaround"
}

pub fn Evidence.kind(self) -> Kind {
  match self {
    :too_fast(_) => :too_fast
    :too_fast_on_every_pass => :too_fast_on_every_pass
    :time_goes_back(_, _) => :time_goes_back
    :long_gap(_, _) => :long_gap
    :off_line(_) => :off_line
    :out_of_order(_) => :out_of_order
    :out_of_order_on_every_pass => :out_of_order_on_every_pass
    :drawn_backwards => :drawn_backwards
    :short_turnaround(_) => :short_turnaround
  }
}

// This only compares faults of one kind.
fn Evidence.severity(self) -> Int {
  match self {
    :too_fast(run) => run.needed_speed()
    :time_goes_back(from, to) => from - to
    :long_gap(from, to) => to - from
    :off_line(meters) | :out_of_order(meters) => meters
    :too_fast_on_every_pass | :out_of_order_on_every_pass | :drawn_backwards => 0
    :short_turnaround(turnaround) => -turnaround.seconds
  }
}

// A fault as one trip has it. A trip may have it more than once, and `evidence` is its worst.
// `first_found` and `worst_found` are positions in the order of all that was added to the Faults.
pub data Case { trip: TripId, evidence: Evidence, first_found: Int, worst_found: Int }

pub data Fault {
  stops: List<StopId>,       // These are in travel order.
  trips: Map<TripId, Case>,  // These are in the order in which they were found.
}

// One of the faults has these stops, and this trip with these figures.
pub spec fn has_case(all: [Fault], stops: [StopId], trip: TripId, case: Case) -> Bool {
  any fault in all { fault.stops == stops and fault.trips.get(trip) == case }
}

// Of the cases that are equally bad, this is the one that was found first.
pub fn Fault.worst(self) -> Case {
  @trips.values().min_by(case => (-case.evidence.severity(), case.worst_found))
    else panic("a fault has a trip")
}

// Puts faults that have lost some of their trips in the order that they'd have had without them.
pub fn in_order_found(all: [Fault]) -> List<Fault> {
  all.sorted_by(fault => fault.trips.value_at(0).first_found)
}

pub type Faults { by_place: Map<(Kind, List<StopId>), Fault>, added: Int = 0 }
  claim every key, fault in @by_place { fault.stops == key.1 }

pub fn Faults.new() -> Faults { Faults { by_place: Map() } }

// One fault has just these stops, and lists this trip.
pub spec fn Faults.has(self, stops: [StopId], trip: TripId) -> Bool {
  any _, fault in @by_place { fault.stops == stops and fault.trips.has(trip) }
}

pub fn Faults.add(edit self, stops: [StopId], trip: TripId, evidence: Evidence) {
  // Keeping a fault once loses no trip, neither this one nor an earlier one.
  claim @has(stops, trip)
  claim every key, fault in (old self).by_place {
    @by_place.get(key) is some(kept)
      and kept.stops == fault.stops
      and every earlier, _ in fault.trips { kept.trips.has(earlier) }
  }

  @added += 1
  found = Case { trip, evidence, first_found: @added, worst_found: @added }
  edit fault = @by_place.get_or_insert_by((evidence.kind(), copy stops), () => {
    Fault { stops: copy stops, trips: Map() }
  })

  edit case = fault.trips.get_or_insert(trip, found)
  if evidence.severity() > case.evidence.severity() {
    case = Case { ..found, first_found: case.first_found }
  }
}

pub fn Faults.into_list(take self) -> List<Fault> {
  var all = List<Fault>()
  for (_, fault) in take @by_place.into_list() { all.push(fault) }
  all
}
