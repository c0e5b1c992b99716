import server/scenarios { CommandResult, run_command }
import ./check
import ./commands { with_feeds }
import ./samples { Sample, main_street, meridian }

fn faults_of(sample: Sample) -> List<Text> {
  sample.report().filter(line => not line.starts_with("Around") and not line.starts_with("trip "))
}

fn with_road() -> Sample {
  var sample = main_street()
  sample.shape("S", [(0, 0), (4000, 0)])
  sample
}

// The line crosses itself at B, 1 km and 5 km along. L is on the loop, and Z is at the end.
fn with_lasso() -> Sample {
  var sample = main_street()
  sample.shape("S", [(0, 10), (2000, 10), (2000, 1010), (1000, 1010), (1000, -990)])
  sample.stop("L", 1500, 1010)
  sample.stop("Z", 1000, -990)
  sample
}

test "a corner that's passed twice is placed by the order of the stops, not by the nearer pass" {
  var sample = with_lasso()
  sample.trip("both", "A@8:00 B@8:01 C@8:02 L@8:04 B@8:05 Z@8:06", shape: "S")
  sample.trip("first", "A@8:00 B@8:01 L@8:04 Z@8:06", shape: "S")
  expect sample.report().is_empty()

  sample.trip("second", "A@8:00 L B@8:01 Z@8:06", shape: "S")
  expect faults_of(sample)
    == ["Too fast from A to B: 5,010 m from 08:00 to 08:01 needs at least 151 km/h"]
}

test "if either pass could be meant, neither is held against the trip, but the loop still counts" {
  var sample = with_lasso()
  sample.trip("early", "A@8:00 B@8:01 Z@8:06", shape: "S")
  sample.trip("late", "A@8:00 B@8:05 Z@8:06", shape: "S")
  expect sample.report().is_empty()

  sample.trip("shortcut", "A@8:00 B@8:01 Z@8:02", shape: "S")
  expect faults_of(sample)
    == ["Too fast from A to Z: 6,000 m from 08:00 to 08:02 needs at least 120 km/h"]
}

test "a time that's too early for one pass and too late for the other is reported" {
  var sample = with_lasso()
  sample.trip("t", "A@8:00 B@8:02 Z@8:05", shape: "S")
  expect faults_of(sample) == ["Too fast from A to Z, on any of the passes of shape S"]
}

test "it's still reported when the trip has another fault further on" {
  var sample = with_lasso()
  sample.stop("Y", 1000, -1050)
  sample.trip("t", "A@8:00 B@8:02 Z@8:05 Y@8:04", shape: "S")
  expect faults_of(sample).has("Too fast from A to Z, on any of the passes of shape S")
}

test "a stop that pushes others onto the wrong pass is in the fault that they seem to have" {
  // The line goes straight from B to C, loops back to B, and then takes 5 km to reach C again.
  // X belongs between A and B, but it's on the loop.
  var sample = main_street()
  loop_back = [(0, 0), (2000, 0), (2000, -1000), (1000, -1000), (1000, 0)]
  sample.shape("S", loop_back + [(1000, 2000), (2000, 2000), (2000, 0)])
  sample.stop("X", 1500, -1000)
  sample.trip("t", "A@7:00 X B@8:01 C@8:02", shape: "S")
  sample.trip("undrawn", "A@8:00 X@8:00")
  expect sample.report().filter(line => not line.starts_with("trip ")) == [
    "Around X: 2 trips",
    "Too fast from X to C, on any of the passes of shape S",
    "by way of B",
    "Too fast from A to X: 1,803 m from 08:00 to 08:00 needs at least 109 km/h",
  ]
}

test "a circular route starts and ends at one stop" {
  var sample = main_street()
  sample.shape("S", [(0, 0), (2000, 0), (2000, 500), (0, 500), (0, 0)])
  sample.trip("t", "A@8:00 B@8:01 C@8:02 A@8:05", shape: "S")
  expect sample.report().is_empty()
}

test "a stop that's off the line isn't also too fast" {
  var sample = with_road()
  sample.stop("X", 3900, 101)
  sample.trip("t", "A@8:00 X@8:01 C@8:02", shape: "S")
  expect faults_of(sample) == ["Off the line at X: 101 m from shape S"]
}

test "a stop that's exactly on a long straight step isn't off the line" {
  var sample = Sample.new()
  for row in ["A,,40,0", "B,,42,0", "C,,49,0"] { sample.row(:stops, row) }
  for row in ["L,1,40,0", "L,2,49,0"] { sample.row(:shapes, row) }
  sample.trip("t", "A@6:00 B@10:00 C@23:00", shape: "L")
  limits = check.Limits { ..samples.limits, max_gap_minutes: 13 * 60 }
  expect check.findings(sample.read(), limits).stretches == []
}

test "stops in a row that are off the line are one fault, which names each shape" {
  var sample = main_street()
  sample.shape("S", [(0, 0), (1000, 0)])
  sample.shape("T", [(0, 0), (1200, 0)])
  for shape in ["T", "S"] { sample.trip(shape, "A@8:00 B C D@8:10", shape) }
  expect faults_of(sample) == ["Off the line from C to D: up to 2,000 m from shape S (also T)"]
}

test "a stop that's out of order is named with the neighbor that it's on the wrong side of" {
  var sample = with_road()
  sample.trip("swap", "A@8:00 C@8:10 B@8:20 D@8:30", shape: "S")
  sample.trip("stray", "B@8:00 C@8:10 D@8:20 A@8:30 E@8:40", shape: "S")
  expect faults_of(sample) == [
    "Out of order: C is served before B, but lies 1,000 m beyond it on shape S",
    "Out of order: D is served before A, but lies 3,000 m beyond it on shape S",
  ]
}

test "where any of three stops may be out of order on a road that's used both ways, all are named" {
  var sample = Sample.new()
  sample.shape("S", [(0, 0), (6000, 0), (0, 0)])
  for n in 0..=12 {
    sample.stop("s{n}", if n == 8 { 5527 } else { min(n, 12 - n) * 1000 })
  }

  calls = List.filled_by(13, n => "s{n}@8:{(n * 2).zero_pad(2)}")
  sample.trip("t", calls.join(" "), shape: "S")
  expect sample.report() == [
    "Around s6, s7, s8: 1 trip",
    "Out of order: s6, s7, s8 can't come in that order along shape S",
    "trip t, on route 1",
  ]
}

test "a stop that's too far behind an earlier one is named with that one, and not just its neighbor" {
  var sample = with_road()
  for (id, east) in [("X", 500), ("Y", 480), ("Z", 460)] { sample.stop(id, east) }
  sample.trip("t", "A@8:00 X Y Z B@8:10", shape: "S")
  expect faults_of(sample) == ["Out of order: X, Y, Z can't come in that order along shape S"]
}

test "a line that's drawn backwards is one fault, and speeds are still judged along it" {
  var sample = with_road()
  sample.trip("t", "E@8:00 D@8:10 B@8:10 A@8:30", shape: "S")
  expect faults_of(sample) == [
    "Drawn backwards from E to A: shape S",
    "Too fast from D to B: 2,000 m from 08:10 to 08:10 needs at least 120 km/h",
  ]
}

test "one line can have a trip that's out of order and one that runs backwards" with scenarios {
  var sample = meridian()
  sample.row(:shapes, "L,1,51.50,0\nL,2,51.53,0")
  sample.trip("t1", "A@8:00 C@8:10 B@8:20 D@8:30", shape: "L", service: "W", block: "b1")
  sample.trip(
    "t2",
    "D@9:00 C@9:10 B@9:20 A@9:30",
    shape: "L",
    service: "W",
    block: "b2",
    route: "2",
  )
  with_feeds([("f", sample)], () => {
    expect run_command("f") == CommandResult {
      exit_code: 1,
      stdout: """
        f: 2 findings in 2 trips

        Around C, B: 1 trip
          Out of order: C is served before B, but lies 1,112 m beyond it on shape L
            trip t1, on route 1

        Around D, A: 1 trip
          Drawn backwards from D to A: shape L
            trip t2, on route 2

        """,
    }
  })
}

test "a misplaced stop that's called at on each of two laps isn't blamed on the line" {
  // X belongs at C, but it's on the way back from T.
  var sample = main_street()
  lap: List<(Int, Int)> = [(0, 0), (2000, 0), (2000, 2000)]
  sample.shape("S", lap + lap + [(0, 0)])
  sample.stop("T", 2000, 2000)
  sample.stop("X", 1000, 1000)
  sample.trip("t", "A@8:00 X T A X T A@9:00", shape: "S")
  expect faults_of(sample).all(line => line.starts_with("Out of order"))
  expect sample.names("X")
}

type StopNumber = Int where 0 <= it < 9
type Hundreds = Int where -15 <= it <= 25

test "one misplaced stop appears once" (
  moved: StopNumber,
  east: Hundreds,
  north: Hundreds,
  snaps: u8,
) {
  spots = [
    (0, 0),
    (500, 0),
    (1000, 0),
    (2000, 0),
    (2000, 1000),
    (1500, 1000),
    (1000, 500),
    (1000, -500),
    (1000, -1000),
  ]

  // Most spots are far from the road, so it's often moved onto one of the road's streets.
  wrong =
    [(east * 100, 0), (1000, north * 100), (east * 100, 1000), (east * 100, north * 100)][snaps % 4]
  var sample = Sample.new()
  for index, right in spots {
    spot = if index == moved { wrong } else { right }
    sample.stop("s{index}", spot.0, spot.1)
  }

  corners = [(0, 0), (2000, 0), (2000, 1000), (1000, 1000), (1000, -1000)]
  sample.shape("out", corners)
  sample.shape("back", corners.reversed())
  out = "s0@8:00 s1@8:00 s2@8:01 s3@8:02 s4@8:03 s5@8:03 s6@8:04 s2@8:05 s7@8:05 s8@8:06"
  sample.trip("out", out, shape: "out")
  sample.trip("undrawn", out)
  sample.trip("express", "s0@8:00 s2@8:01 s5@8:03 s8@8:06", shape: "out")
  sample.trip(
    "back",
    "s8@9:00 s7 s2@9:01 s6@9:01 s5 s4@9:03 s3@9:04 s2 s1@9:05 s0@9:06",
    shape: "back",
  )

  report = sample.report()
  expect report.count(line => line.starts_with("Around")) <= 1
  expect report.is_empty() or sample.names("s{moved}")
  if wrong == spots[moved] { expect report.is_empty() }
  if wrong.0 < -100 or wrong.1 > 1100 { expect report.any(line => line.contains("s{moved}")) }
}
