import ./samples { main_street }

// Shows each overlap with "x" and each turnaround with ">", between the two starts.
fn paired(spans: [(Int, Int)]) -> List<Text> {
  var sample = main_street()
  sample.trip("t", "A@8:00 B@8:05")
  schedule = sample.read()
  (trip, stop) = (TripId.at(schedule.trips, 0), StopId.at(schedule.stops, 0))
  var bookings =
    spans.map(((start, end)) => Booking { start, end, trip, day: 0, from: stop, to: stop })
  pairs = pair_up(edit bookings)
  pairs.overlaps.map(pair => "{bookings[pair.earlier].start}x{bookings[pair.later].start}")
    + pairs.turnarounds.map(pair => "{bookings[pair.earlier].start}>{bookings[pair.later].start}")
}

test "trips that only touch don't overlap" {
  expect paired([(20, 30), (10, 20)]) == ["10>20"]
  expect paired([(19, 30), (10, 20)]) == ["10x19"]
  expect paired([]).is_empty()
}

test "a long trip overlaps all that it covers, and the next turnaround is from its end" {
  expect paired([(0, 100), (10, 20), (30, 40), (110, 120)]) == ["0x10", "0x30", "0>110"]
}

test "a trip that takes no time overlaps only one that's under way" {
  expect paired([(10, 20), (10, 10), (20, 20), (25, 30)]) == ["10>10", "10>20", "20>25"]
  expect paired([(10, 20), (15, 15)]) == ["10x15"]
}
