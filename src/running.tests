import ./samples { Sample, main_street, report_of }

fn running_faults(calls: Str) -> List<Text> {
  report_of(calls).filter(line => line.starts_with("Too fast") or line.starts_with("Time goes"))
}

test "times that rounding can explain are fine" {
  expect running_faults("A@8:00 B@8:00 C@8:01 D E@8:03").is_empty()
  expect running_faults("A@23:58 C@23:59 E@0:01").is_empty()
}

test "a run that's too fast is measured through the stops that have no time" {
  expect running_faults("A@8:00 E B@8:05")
    == ["Too fast from A to B: 7,000 m from 08:00 to 08:05 needs at least 70 km/h"]
}

test "a run across midnight is judged like any other" {
  expect running_faults("A@23:59 E@0:00")
    == ["Too fast from A to E: 4,000 m from 23:59 to 24:00 needs at least 120 km/h"]
}

test "a time that goes back is one fault, and the rest of the trip is still judged" {
  expect running_faults("A@8:00 B@8:50 C@8:10 D@8:15")
    == ["Time goes back from B to C: 08:50, then 08:10"]
  expect running_faults("A@8:00 C@8:00-7:00 E@7:00") == [
    "Time goes back at C: 08:00, then 07:00",
    "Too fast from A to C: 2,000 m from 08:00 to 08:00 needs at least 120 km/h",
    "Too fast from C to E: 2,000 m from 07:00 to 07:00 needs at least 120 km/h",
  ]
}

test "trips that share a fault are counted, and the worst is shown" {
  var sample = main_street()
  sample.trip("slow", "A@8:00 E@8:02")
  sample.trip("fast", "A@9:00 E@9:01")
  sample.trip("fine", "A@10:00 E@10:03")
  expect sample.report().last_items(2) == [
    "Too fast from A to E: 4,000 m from 09:00 to 09:01 needs at least 120 km/h",
    "trip fast and 1 more trip, on route 1",
  ]
}

test "a stop that doesn't fit its line still has its times checked" {
  var sample = main_street()
  sample.shape("S", [(0, 0), (4000, 0)])
  sample.stop("X", 1000, 500)
  sample.trip("t", "A@8:00 X@7:50 B@8:05 E@8:06", shape: "S")
  expect sample.report().filter(line => line.starts_with("T")) == [
    "Time goes back from A to X: 08:00, then 07:50",
    "Too fast from B to E: 3,000 m from 08:05 to 08:06 needs at least 90 km/h",
  ]
}

// The minutes that a bus takes from A to B, where a loop crosses itself, and from there to Z. Those
// are 1 km and 5 km on the first pass, and the other way round on the second.
type Minutes = Int where -1 <= it <= 4
type Loop = (Minutes, Minutes)

// Runs one trip round three loops that are an hour apart. It dawdles in those that aren't
// `hurried`.
fn faults_in(loops: [Loop; 3], hurried: [Int]) -> List<Text> {
  var sample = Sample.new(), corners = List<(Int, Int)>(), calls = ""
  for n, (to_b, to_z) in loops {
    x = n * 10_000
    corners += [(x, 0), (x + 2000, 0), (x + 2000, 1000), (x + 1000, 1000), (x + 1000, -1000)]
    minutes = if hurried.has(n) { [20, 20 + to_b, 20 + to_b + to_z] } else { [20, 30, 40] }
    for index, (name, east, north) in [("A", 0, 0), ("B", 1000, 0), ("Z", 1000, -1000)] {
      sample.stop("{name}{n}", x + east, north)
      calls.add(" {name}{n}@{n}:{minutes[index]}")
    }
  }

  sample.shape("S", corners)
  sample.trip("t", calls, shape: "S")
  sample.report().filter(line => line.starts_with("T")).sorted()
}

test "each part of a trip has the same faults, whatever is wrong in the others" (loops: [Loop; 3]) {
  alone = faults_in(loops, [0]) + faults_in(loops, [1]) + faults_in(loops, [2])
  expect faults_in(loops, [0, 1, 2]) == alone.sorted()
}

test "a trip can be impossible on three loops" {
  expect faults_in([(2, 3), (3, 2), (3, 3)], [0, 1, 2]) == List.filled_by(3, n => {
    "Too fast from A{n} to Z{n}, on any of the passes of shape S"
  })
}
