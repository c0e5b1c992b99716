// Generated feeds that have every kind of finding, among few enough stops that faults are shared.
import ./samples { Sample, main_street }

// X is off every shape, and Z isn't in stops.txt.
type StopNumber = Int where 0 <= it < 7
const stop_ids = ["A", "B", "C", "D", "E", "X", "Z"]

// The minutes from one call to the next.
table Pace | minutes: Int {
  steady   | 5
  instant  | 0
  back     | -2
  long     | 200
  longer   | 240
}

type Calls = List<(StopNumber, Pace)> where 2 <= it.size <= 4
type OneOfThree = Int where 0 <= it < 3
type Shape = unshaped | straight | aside | loop_back

data MessyTrip {
  path: OneOfThree,
  route: OneOfThree,
  block: OneOfThree,
  shape: Shape,
  start: OneOfThree,
}

type MessyTrips = List<MessyTrip> where 1 <= it.size <= 6

pub data Messy { paths: [Calls; 3], trips: MessyTrips }

fn Messy.add_trip(self, edit sample: Sample, index: Int, block: Str) {
  trip = @trips[index]
  var minutes = 8 * 60 + trip.start * 6, calls = ""
  for (stop, pace) in @paths[trip.path] {
    minutes += pace.minutes
    calls += "{stop_ids[stop]}@{minutes / 60}:{(minutes % 60).zero_pad(2)} "
  }

  shape = if trip.shape is :unshaped { "" } else { trip.shape.name }
  sample.trip("t{index}", calls, shape: shape, block: block, route: "r{trip.route}")
}

fn roads() -> Sample {
  var sample = main_street()
  sample.stop("X", 1500, 900)
  sample.shape("straight", [(0, 0), (4000, 0)])
  sample.shape("aside", [(0, 50), (4000, 50)])
  sample.shape("loop_back", [(0, 0), (4000, 0), (0, 0)])
  sample
}

// Trip n is called tn.
pub fn Messy.sample(self) -> Sample {
  var sample = roads()
  for index, trip in @trips { @add_trip(edit sample, index, "b{trip.block}") }
  sample
}

// The feed with just one of its trips, which has no vehicle.
pub fn Messy.only(self, index: Int) -> Sample {
  var sample = roads()
  @add_trip(edit sample, index, "")
  sample
}

// The feed with just the trips of these routes, which share no vehicle.
pub fn Messy.of_routes(self, routes: [Int]) -> Sample {
  var sample = roads()
  for index, trip in @trips {
    if routes.has(trip.route) { @add_trip(edit sample, index, "b{trip.block}r{trip.route}") }
  }

  sample
}
