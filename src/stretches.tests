import ./faults { Case }
import ./samples { main_street }

test "a stop that's far away is one finding, whichever way the trips go" {
  var sample = main_street()
  sample.stop("X", 1500, 9000)
  sample.trip("out", "A@8:00 B@8:02 X@8:03 C@8:04")
  sample.trip("back", "C@9:00 X@9:01 B@9:02 A@9:04")
  sample.trip("short", "A@10:00 X@10:03")
  sample.trip("other", "D@8:10 E@8:05")
  expect sample.report().filter(line => line.starts_with("Around"))
    == ["Around X: 3 trips", "Around D, E: 1 trip"]
}

test "each stop of a long run that's too fast is named, since any may be the misplaced one" {
  var sample = main_street()
  sample.trip("t", "A@8:00 B C D E@8:01")
  expect sample.report().first_items(2)
    == ["Around A, B, C and 2 more stops: 1 trip", "Also around D, E"]
}

test "a misplaced stop is named even when another fault is next to it" {
  var sample = main_street()
  sample.stop("X", 1500, 30_000)
  sample.trip("t", "A@8:00 X B@8:05")
  sample.trip("u", "B@9:00 C@8:59")
  expect sample.report().first_items(4) == [
    "Around B: 2 trips",
    "Too fast from A to B: 60,042 m from 08:00 to 08:05 needs at least 601 km/h",
    "by way of X",
    "trip t, on route 1",
  ]
}

// Whether a chain of faults leads from one to the other, found in a slow and obvious way.
fn are_linked(all: [Fault], from: Int, to: Int) -> Bool {
  var reached = Set.of([from])
  for _ in all {
    for index, fault in all {
      shares_a_stop = reached.any(other => all[other].stops.any(stop => fault.stops.has(stop)))
      if shares_a_stop { reached.add(index) }
    }
  }

  reached.has(to)
}

type StopNumber = Int where 0 <= it < 12
type FewFaults = List<(StopNumber, StopNumber)> where it.size <= 10

test "each fault is on one stretch, along with just those that it's linked to" (pairs: FewFaults) {
  var sample = main_street()
  for extra in 0..7 { sample.stop("S{extra}", 0) }
  sample.trip("t", "A@8:00 B@8:05")
  schedule = sample.read()
  trip = TripId.at(schedule.trips, 0)
  all = List.filled_by(pairs.size, index => Fault {
    stops: [StopId.at(schedule.stops, pairs[index].0), StopId.at(schedule.stops, pairs[index].1)],
    // When they were found tells the faults apart.
    trips: Map.of_pairs([
      (trip, Case { trip, evidence: :drawn_backwards, first_found: index, worst_found: index }),
    ]),
  })

  found = group(all)
  expect found.sum(stretch => stretch.faults.size) == all.size
  for i, one in all {
    for j, other in all {
      together = found.count(stretch => stretch.faults.has(one) and stretch.faults.has(other))
      expect together == Int(are_linked(all, i, j))
    }
  }
}
