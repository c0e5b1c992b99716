import ./samples { Sample, main_street }

fn problems_of(sample: Sample) -> List<Text> {
  sample.read().problems.map(problem => "{problem.file}:{problem.line}: {problem.message}")
}

fn first_trip(sample: Sample) -> Text {
  schedule = sample.read()
  schedule.trips[0].calls
    .map(call => {
      id = schedule.stops[call.stop].id
      times = call.times else return id
      "{id}@{clock.show(times.arrival)}-{clock.show(times.departure)}"
    })
    .join(" ")
}

test "calls are put in the order of their numbers, and one time stands for both" {
  var sample = main_street()
  sample.row(:trips, "1,t,")
  for row in ["t,10,C,8:10,", "t,9,B,,", "t,0,A,,8:00"] { sample.row(:stop_times, row) }
  expect first_trip(sample) == "A@08:00-08:00 B C@08:10-08:10"
  expect problems_of(sample).is_empty()
}

test "midnight can pass between stops, or while the bus waits" {
  var sample = main_street()
  sample.trip("t", each("A@23:50 B@23:58-0:02 C D@0:10", "A@23:50 B@23:58-24:02 C D@0:10"))
  expect first_trip(sample) == "A@23:50-23:50 B@23:58-24:02 C D@24:10-24:10"
}

test "a stop with a bad position is reported once, and still counts toward midnight" {
  var sample = main_street()
  latitude = each("91", "north", "NaN", "inf")
  sample.row(:stops, "X,,{latitude},0")
  sample.trip("t", "X@23:50 A@0:05 B@0:10")
  sample.trip("u", "X@8:00 A@8:05")
  expect problems_of(sample)
    == ["stops.txt:7: stop_lat \"{latitude}\" isn't a number from -90 to 90"]
  expect first_trip(sample) == "A@24:05-24:05 B@24:10-24:10"
}

test "mistakes in ids, times and trips are reported with their lines" {
  var sample = main_street()
  sample.stop("A", 5)
  sample.trip("t", "A@8:00 Z@8:05 B@8:61 C@8:15")
  sample.trip("short", "A@8:00")
  sample.trip("open", "A@8:00 B")
  sample.trip("late", "A B@8:00")
  sample.row(:trips, "1,t,")
  sample.row(:stop_times, "t,3,D,8:20,8:20")
  sample.row(:stop_times, "ghost,1,D,8:20,8:20")
  expect problems_of(sample) == [
    `stop_times.txt:3: stop_id "Z" isn't in stops.txt`,
    `stop_times.txt:4: arrival_time "8:61" isn't a time`,
    `stop_times.txt:4: departure_time "8:61" isn't a time`,
    `stop_times.txt:11: trip "t" has stop_sequence 3 twice`,
    `stop_times.txt:12: trip_id "ghost" isn't in trips.txt`,
    `stops.txt:7: stop_id "A" is used twice`,
    `trips.txt:3: trip "short" has fewer than two stops`,
    `trips.txt:4: trip "open" has no time at its last stop`,
    `trips.txt:5: trip "late" has no time at its first stop`,
    `trips.txt:6: trip_id "t" is used twice`,
  ]
  expect first_trip(sample) == "A@08:00-08:00 B C@08:15-08:15"
}

test "a place inside a station needs no position" {
  var sample = Sample.new()
  sample.files[:stops] = "stop_id,stop_lat,stop_lon,location_type\nA,0,0,0\nstairs,,,3\n"
  sample.trip("t", "A@8:00 A@8:10")
  expect problems_of(sample).is_empty()
}

test "a feed with no trips, or without one of its main files, isn't clean" {
  var sample = main_street()
  expect problems_of(sample) == ["trips.txt:1: there are no trips"]
  file = each(File.stops, File.trips, File.stop_times)
  _ = sample.files.swap_remove(file)
  expect sample.read() fails sheet.Unreadable { .. }
}

test "a shape's points are put in the order of their numbers" {
  var sample = main_street()
  for row in ["S,10,0,0.02", "S,2,0,0", "S,9,0,0.01"] { sample.row(:shapes, row) }
  sample.trip("t", "A@8:00 B@8:05", shape: "S")
  schedule = sample.read()
  expect schedule.problems.is_empty() and schedule.trips[0].shape is not none
  expect schedule.shapes[0].line.passes(geo.Point(0.0, 0.02))
    == [geo.Pass { along: 2224, offset: 0 }]
}

test "a shape that can't be trusted is reported once, and isn't used" {
  var sample = main_street()
  sample.shape("dot", [(0, 0), (0, 0)])
  sample.shape("twice", [(0, 0), (1000, 0)])
  sample.row(:shapes, "twice,1,0,0.02")
  sample.shape("torn", [(0, 0), (1000, 0)])
  sample.row(:shapes, "torn,2,0,181")
  for shape in ["dot", "twice", "torn", "gone"] { sample.trip(shape, "A@8:00 B@8:05", shape) }
  expect problems_of(sample) == [
    `shapes.txt:2: shape "dot" has no length`,
    `shapes.txt:6: shape "twice" has shape_pt_sequence 1 twice`,
    `shapes.txt:9: shape_pt_lon "181" isn't a number from -180 to 180`,
    `trips.txt:5: shape_id "gone" isn't in shapes.txt`,
  ]
  expect sample.read().trips.all(trip => trip.shape is none)
}
