import server/scenarios { CommandResult, run_command }
import ./commands { with_feeds }
import ./samples { Sample, main_street, meridian, on_meridian }

fn with_services() -> Sample {
  var sample = main_street()
  sample.service("fri", "0000100")
  sample.service("sat", "0000010")
  sample
}

test "two trips that overlap in one block are reported once, with their first date" {
  var sample = with_services()
  sample.trip("a", "A@8:00 B@8:30", block: "7")
  sample.trip("b", "B@8:29 A@9:00", service: "sat", block: "7")
  sample.trip("other", "A@8:00 B@8:30", block: "8")
  for id in ["loose", "loose too"] { sample.trip(id, "A@8:00 B@8:30") }
  expect sample.report() == [
    "In two places at once: block 7",
    "Trip a of Sat 2027-01-09, 08:00 to 08:30",
    "overlaps trip b of Sat 2027-01-09, 08:29 to 09:00",
  ]
}

test "trips at the same time conflict only if they share a date" {
  var sample = with_services()
  sample.service("february", "0000100", first: "20270201", last: "20270228")
  for id in ["fri", "sat", "february"] { sample.trip(id, "A@8:00 B@8:30", service: id, block: "7") }
  expect sample.report().is_empty()

  sample.row(:calendar_dates, "sat,20270115,1")
  expect sample.report()[1] == "Trip fri of Fri 2027-01-15, 08:00 to 08:30"

  sample.row(:calendar_dates, "fri,20270115,2")
  expect sample.report().is_empty()
}

test "Friday's trip past midnight meets Saturday's early trip, and not Friday's" {
  var sample = with_services()
  sample.trip("night", each("A@23:50 B@24:40", "A@23:50 B@0:40"), service: "fri", block: "7")
  sample.trip("early friday", "B@0:30 A@1:00", service: "fri", block: "7")
  expect sample.report().is_empty()

  sample.trip("early", "B@0:30 A@1:00", service: "sat", block: "7")
  expect sample.report()[1..] == [
    "Trip night of Fri 2027-01-08, 23:50 to 24:40",
    "overlaps trip early of Sat 2027-01-09, 00:30 to 01:00",
  ]
}

test "a mistyped time doesn't move the rest of a night trip to the morning before" {
  var sample = main_street()
  sample.trip("night", "A@23:50 B@11:55 C@0:05 D@0:30", block: "7")
  sample.trip("early", "E@0:10 A@0:40", block: "7")
  expect sample.report() == [
    "Around B: 1 trip",
    "Time goes back from A to B: 23:50, then 11:55",
    "trip night, on route 1",
    "Long gap from B to C: 11:55, then 24:05",
    "trip night, on route 1",
    "In two places at once: block 7",
    "Trip night of Mon 2027-01-04, 23:50 to 24:30",
    "overlaps trip early of Tue 2027-01-05, 00:10 to 00:40",
  ]
}

test "waiting at the ends of a trip isn't part of it" {
  var sample = main_street()
  sample.trip("a", "A@8:00 B@8:30-8:40", block: "7")
  sample.trip("b", "B@8:25-8:30 A@9:00", block: "7")
  expect sample.report().is_empty()
}

test "a trip that ends before it starts is only reported for that" {
  var sample = main_street()
  sample.trip("a", "A@8:00 B@9:00", block: "7")
  sample.trip("b", "B@8:40 A@8:30", block: "7")
  expect sample.report().size == 3 and sample.report()[1].starts_with("Time goes back")
}

test "a vehicle needs time to reach its next trip, and gets the extra minute too" {
  var sample = main_street()
  sample.trip("a", "B@7:30 A@8:00", block: "7")
  sample.trip("b", "E@8:03 A@8:30", block: "7")
  expect sample.report().is_empty()

  sample.trip("c", "E@8:32 A@9:00", block: "7")
  expect sample.report() == [
    "Around A, E: 1 trip",
    "Short turnaround from A to E: 4,000 m in 2 min needs at least 80 km/h",
    "trip b, on route 1",
    "block 7 goes from trip b of Mon 2027-01-04 to trip c",
  ]
}

test "a turnaround is only between trips that follow each other on some date" {
  var sample = with_services()
  sample.trip("a", "B@23:30 A@23:59", service: "fri", block: "7")
  sample.trip("same clock", "E@0:00 A@0:30", service: "fri", block: "7")
  expect sample.report().is_empty()

  sample.trip("b", "E@0:00 A@0:30", service: "sat", block: "7")
  expect sample.report()[3] == "block 7 goes from trip a of Fri 2027-01-08 to trip b"
}

test "a turnaround isn't made up where the trip in between is on a day that's skipped as a repeat" {
  // Each night, the bus just manages to go from a to the day before's night trip, and on to b. It
  // couldn't go straight from a to b, since it would get only one extra minute.
  var sample = main_street()
  sample.service("later", "1111111", first: "20270105")
  sample.service("once", "0001000", first: "20270121", last: "20270121")
  sample.trip("a", "B@0:00 A@0:30", service: "later", block: "7")
  sample.trip("night", "B@24:30 D@24:31", block: "7")
  sample.trip("b", "E@0:31 B@1:00", service: "later", block: "7")
  sample.trip("elsewhere", "A@8:00 B@8:10", service: "once", block: "8")
  expect sample.report().is_empty()
}

test "a coach that can't reach its next trip is reported, even if that's two days later" {
  var sample = main_street()
  for (id, east) in [("P", 3_300_000), ("Q", 3_301_000)] { sample.stop(id, east) }
  for row in ["x,20270104,1", "y,20270110,1", "x,20270120,1", "y,20270122,1"] {
    sample.row(:calendar_dates, row)
  }

  sample.trip("a", "A@22:00 B@23:00", service: "x", block: "7")
  sample.trip("b", "P@0:30 Q@1:00", service: "y", block: "7")
  expect sample.report().last() == "block 7 goes from trip a of Wed 2027-01-20 to trip b"
}

test "a misplaced terminus is one finding, with the turnarounds that it spoils" {
  var sample = main_street()
  sample.stop("X", 4000, 50_000)
  sample.trip("a", "A@8:00 D@8:10 X@8:12", block: "7")
  sample.trip("b", "E@8:15 A@8:30", block: "7")
  report = sample.report()
  expect report.filter(line => line.starts_with("Around")) == ["Around X: 1 trip"]
  expect report.any(line => line.starts_with("Short turnaround from X to E"))
}

test "a vehicle that's assigned to two blocks conflicts on just the dates when it has both" {
  var sample = with_services()
  sample.trip("a", "A@8:00 B@8:30", block: "7")
  sample.trip("b", "A@8:10 B@8:40", block: "8")
  for row in ["bus,7,,,20270111", "bus,8,,,20270112"] { sample.row(:vehicle_assignments, row) }
  expect sample.report().is_empty()

  sample.row(:vehicle_assignments, each("bus,7,,daily,20270112", "bus,,a,,20270112", "bus,7,,,"))
  expect sample.report().first_items(2)
    == ["In two places at once: vehicle bus", "Trip a of Tue 2027-01-12, 08:00 to 08:30"]
}

test "a vehicle for one date replaces the usual one, which replaces the block" {
  var sample = main_street()
  sample.trip("a", "A@8:00 B@8:30", block: "7")
  sample.trip("b", "A@8:10 B@8:40", block: "7")
  sample.row(:vehicle_assignments, "bus,,a,,")
  expect sample.report().is_empty()

  for row in ["spare,,b,,20270104", "bus,,b,,"] { sample.row(:vehicle_assignments, row) }
  expect sample.report()[1] == "Trip a of Tue 2027-01-05, 08:00 to 08:30"
}

test "an assignment's date is the service day, even for a trip that's after midnight" {
  var sample = with_services()
  sample.trip("night", "A@24:10 B@24:40", service: "fri")
  sample.trip("early", "B@0:30 A@1:00", service: "sat")
  for row in ["bus,,night,,20270115", "bus,,early,,20270116"] {
    sample.row(:vehicle_assignments, row)
  }

  expect sample.report()[2] == "overlaps trip early of Sat 2027-01-16, 00:30 to 01:00"
}

// Saturday's last trip ends at 28:30, and the first on Sunday starts at `start`.
fn weekend(first: Str, last: Str, start: Str) -> List<Text> {
  var sample = main_street()
  sample.row(:agency, "agency_timezone\nEurope/Berlin")
  sample.service("sat", "0000010", first, last)
  sample.service("sun", "0000001", first, last)
  sample.trip("night", "A@27:50 B@28:30", service: "sat", block: "7")
  sample.trip("early", "B@{start} A@6:00", service: "sun", block: "7")
  sample.report()
}

test "the night is an hour shorter when the clocks go forward, and longer when they go back" {
  expect weekend("20270101", "20270327", "5:00").is_empty()
  expect weekend("20270101", "20271231", "5:00")[2]
    == "overlaps trip early of Sun 2027-03-28, 05:00 to 06:00"
  expect weekend("20271030", "20271031", "3:30").is_empty()
  expect not weekend("20271030", "20271031", "3:29").is_empty()
}

test "a conflict that the clocks make is shown with the times as published" with scenarios {
  var sample = meridian()
  sample.row(:agency, "agency_timezone\nEurope/London")
  sample.service("SA", "0000010", "20270301", "20270430")
  sample.service("SU", "0000001", "20270301", "20270430")
  sample.trip("night", "A@27:50 B@28:30", service: "SA", block: "b1")
  sample.trip("early", "B@5:00 A@5:30", service: "SU", block: "b1")
  with_feeds([("f", sample)], () => {
    expect run_command("f") == CommandResult {
      exit_code: 1,
      stdout: """
        f: 1 finding in 2 trips
        Note: 2 trips with no shape, measured in straight lines

        In two places at once: block b1
          Trip night of Sat 2027-03-27, 27:50 to 28:30
            overlaps trip early of Sun 2027-03-28, 05:00 to 05:30

        """,
    }
  })
}

test "calendars that run for a century are checked to the end" {
  var sample = main_street()
  sample.service("always", "1111111", last: "21261231")
  sample.service("far", "0000001", first: "21261201", last: "21261231")
  sample.trip("a", "A@8:00 B@8:30", service: "always", block: "7")
  sample.trip("b", "A@8:10 B@8:40", service: "far", block: "7")
  expect sample.report()[1] == "Trip a of Sun 2126-12-01, 08:00 to 08:30"
}

test "a trip that's repeated at a headway is judged for speed, but not for conflicts" {
  var sample = main_street()
  sample.trip("a", "A@8:00 B@8:30", block: "7")
  sample.trip("often", "A@8:10 E@8:11", block: "7")
  sample.row(:frequencies, "trip_id,start_time,end_time,headway_secs\noften,12:00,14:00,600")
  expect sample.report().size == 3 and sample.report()[1].starts_with("Too fast")
  expect sample.read().trips.map(is_followed) == [true, false]
}

test "a trip at a headway doesn't come between the two trips of a turnaround" with scenarios {
  var sample = on_meridian([
    ("1", "t1", "b1", "A@8:00 B@8:10"),
    ("1", "t2", "b1", "B@8:14 A@8:24"),
    ("2", "often", "b1", "C@8:05 D@8:15"),
  ])
  sample.row(:frequencies, "trip_id,start_time,end_time,headway_secs\noften,08:00:00,10:00:00,600")
  with_feeds([("f", sample)], () => {
    expect run_command("--min-turnaround 5 f") == CommandResult {
      exit_code: 1,
      stdout: """
        f: 1 finding in 3 trips
        Note: 3 trips with no shape, measured in straight lines
        Note: 1 trip with no vehicle or fixed times, not checked for conflicts

        Around B: 1 trip
          Short turnaround at B: 4 min is less than the minimum of 5 min
            trip t1, on route 1
            block b1 goes from trip t1 of Mon 2027-01-04 to trip t2

        """,
    }
  })
}
