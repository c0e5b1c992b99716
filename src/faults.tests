import ./feed { Feed }
import ./samples { main_street }

type OneOfThree = Int where 0 <= it < 3

// A trip waits at a stop for some seconds. With so few of each, there are many ties.
data Wait { stop: OneOfThree, trip: OneOfThree, seconds: OneOfThree }

fn three_trips() -> Feed {
  var sample = main_street()
  for id in 0..3 { sample.trip("{id}", "A@8:00 B@8:05") }
  sample.read()
}

fn faults_of(schedule: Feed, waits: [Wait]) -> List<Fault> {
  var found = Faults.new()
  for wait in waits {
    stop = StopId.at(schedule.stops, wait.stop)
    found.add([stop], TripId.at(schedule.trips, wait.trip), :long_gap(0, wait.seconds))
  }

  found.into_list()
}

test "each trip keeps its own worst figures, and the first of the worst is shown" (waits: [Wait]) {
  faults = faults_of(three_trips(), waits)
  expect faults.map(fault => Int(fault.stops[0]))
    == Set.of(waits.map(wait => Int(wait.stop))).keys()
  for fault in faults {
    here = waits.filter(wait => wait.stop == Int(fault.stops[0]))
    expect fault.trips.map((trip, _) => Int(trip))
      == Set.of(here.map(wait => Int(wait.trip))).keys()
    for trip, case in fault.trips {
      own = here.filter(wait => wait.trip == Int(trip)).map(wait => wait.seconds)
      expect case.trip == trip and case.evidence is :long_gap(_, seconds) and own.max() == seconds
    }

    first_worst = here.first_where(wait => here.all(other => other.seconds <= wait.seconds))
    expect first_worst?.trip == Int(fault.worst().trip)
  }
}

// All that the report takes from the faults.
fn as_shown(faults: [Fault]) -> List<(List<StopId>, List<TripId>, TripId, Evidence)> {
  faults.map(
    fault => (copy fault.stops, fault.trips.keys(), fault.worst().trip, fault.worst().evidence)
  )
}

test "taking trips out of faults is like never finding them there" (
  waits: [Wait],
  gone: [[Bool; 3]; 3],
) {
  schedule = three_trips()
  left = faults_of(schedule, waits)
    .map(fault => {
      Fault {
        ..fault,
        trips: fault.trips.filter((trip, _) => not gone[Int(fault.stops[0])][Int(trip)]),
      }
    })
    .filter(fault => not fault.trips.is_empty())
  never_found = faults_of(schedule, waits.filter(wait => not gone[wait.stop][wait.trip]))
  expect as_shown(in_order_found(left)) == as_shown(never_found)
}
