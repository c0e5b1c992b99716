import server/scenarios { CommandResult, run_command }
import ./commands { with_feeds }
import ./samples { Sample, main_street }

fn problems_of(sample: Sample) -> List<Text> {
  sample.read().problems.map(problem => "{problem.file}:{problem.line}: {problem.message}")
}

fn first_trip(sample: Sample) -> Text {
  schedule = sample.read()
  schedule.trips[0].calls
    .map(call => {
      id = schedule.stops[call.stop].id
      times = call.times else return id
      "{id}@{clock.show(times.arrival)}-{clock.show(times.departure)}"
    })
    .join(" ")
}

test "calls are put in the order of their numbers, and one time stands for both" {
  var sample = main_street()
  sample.row(:trips, "1,t,,daily,")
  for row in ["t,10,C,8:10,", "t,9,B,,", "t,0,A,,8:00"] { sample.row(:stop_times, row) }
  expect first_trip(sample) == "A@08:00-08:00 B C@08:10-08:10"
  expect problems_of(sample).is_empty()
}

test "midnight can pass between stops, or while the bus waits" {
  var sample = main_street()
  sample.trip("t", each("A@23:50 B@23:58-0:02 C D@0:10", "A@23:50 B@23:58-24:02 C D@0:10"))
  expect first_trip(sample) == "A@23:50-23:50 B@23:58-24:02 C D@24:10-24:10"
}

// The minutes that a bus takes to reach a stop and waits there, and how the stop's row is written.
type Minutes = Int where 0 <= it <= 55
type Spelling = past_24 | from_0 | no_time | unknown_stop
type NightCalls = List<(Minutes, Minutes, Spelling)> where it.size <= 6
type MinuteOfDay = Int where 0 <= it < 24 * 60

test "however its times past midnight are written, a trip is on the day when it began" (
  before_midnight: MinuteOfDay,
  calls: NightCalls,
) {
  var minute = 24 * 60 - 1 - before_midnight
  var written = "A@{clock.show(minute * 60)}", expected = "{written}-{clock.show(minute * 60)}"
  for (drive, wait, spelling) in calls {
    (arrival, departure) = ((minute + drive) * 60, (minute + drive + wait) * 60)
    minute += drive + wait
    as_run = "{clock.show(arrival)}-{clock.show(departure)}"
    by_the_clock = "{clock.show(arrival % 86_400)}-{clock.show(departure % 86_400)}"
    (row, call) = match spelling {
      :past_24 => (" B@{as_run}", " B@{as_run}")
      :from_0 => (" B@{by_the_clock}", " B@{as_run}")
      :no_time => (" B", " B")
      :unknown_stop => (" Z@{by_the_clock}", "")
    }

    written.add(row)
    expected.add(call)
  }

  var sample = main_street()
  sample.trip("t", written)
  expect first_trip(sample) == expected
}

test "a stop with a bad position is reported once, and still counts toward midnight" {
  var sample = main_street()
  latitude = each("91", "north", "NaN", "inf")
  sample.row(:stops, "X,,{latitude},0")
  sample.trip("t", "X@23:50 A@0:05 B@0:10")
  sample.trip("u", "X@8:00 A@8:05")
  expect problems_of(sample)
    == ["stops.txt:7: stop_lat \"{latitude}\" isn't a number from -90 to 90"]
  expect first_trip(sample) == "A@24:05-24:05 B@24:10-24:10"
}

test "mistakes in ids, times and trips are reported with their lines" {
  var sample = main_street()
  sample.stop("A", 5)
  sample.trip("t", "A@8:00 Z@8:05 B@8:61 C@8:15")
  sample.trip("short", "A@8:00")
  sample.trip("open", "A@8:00 B")
  sample.trip("late", "A B@8:00")
  sample.row(:trips, "1,t,,daily,")
  sample.row(:stop_times, "t,3,D,8:20,8:20")
  sample.row(:stop_times, "ghost,1,D,8:20,8:20")
  expect problems_of(sample) == [
    `stop_times.txt:3: stop_id "Z" isn't in stops.txt`,
    `stop_times.txt:4: arrival_time "8:61" isn't a time`,
    `stop_times.txt:4: departure_time "8:61" isn't a time`,
    `stop_times.txt:11: trip "t" has stop_sequence 3 twice`,
    `stop_times.txt:12: trip_id "ghost" isn't in trips.txt`,
    `stops.txt:7: stop_id "A" is used twice`,
    `trips.txt:3: trip "short" has fewer than two stops`,
    `trips.txt:4: trip "open" has no time at its last stop`,
    `trips.txt:5: trip "late" has no time at its first stop`,
    `trips.txt:6: trip_id "t" is used twice`,
  ]
  expect first_trip(sample) == "A@08:00-08:00 B C@08:15-08:15"
}

test "a row counts toward a trip's two stops if its number is repeated, but not if it has none" {
  var sample = main_street()
  for trip in ["twice", "lost"] { sample.trip(trip, "A@8:00") }
  sample.row(:stop_times, "twice,0,B,8:05,8:05\nlost,x,B,8:05,8:05")
  expect problems_of(sample) == [
    `stop_times.txt:4: trip "twice" has stop_sequence 0 twice`,
    `stop_times.txt:5: stop_sequence "x" isn't a whole number`,
    `trips.txt:3: trip "lost" has fewer than two stops`,
  ]
}

test "a place inside a station needs no position" {
  var sample = Sample.new()
  sample.files[:stops] = "stop_id,stop_lat,stop_lon,location_type\nA,0,0,0\nstairs,,,3\n"
  sample.trip("t", "A@8:00 A@8:10")
  expect problems_of(sample).is_empty()
}

test "a call at a place inside a station is reported as that, and left out" {
  var sample = Sample.new()
  sample.files[:stops] =
    "stop_id,stop_lat,stop_lon,location_type\nA,52,0,\nB,52.01,0,3\nD,52.03,0,0\n"
  sample.trip("t", "A@8:00 B@8:03 X@8:06 D@8:09")
  expect problems_of(sample) == [
    `stop_times.txt:3: stop_id "B" is a place inside a station, where no bus calls`,
    `stop_times.txt:4: stop_id "X" isn't in stops.txt`,
  ]
  expect first_trip(sample) == "A@08:00-08:00 D@08:09-08:09"
}

type StopName = a | b | c
type LocationType = Int where 0 <= it <= 4
type StopState = whole | no_position | garbled
type StopRows = List<(StopName, LocationType?, StopState)> where it.size <= 5

test "a stop is said not to be in stops.txt only if no row has it" (rows: StopRows) {
  var sample = Sample.new()
  sample.files[:stops] = "stop_id,location_type,stop_lat,stop_lon\n"
  for (name, location_type, state) in rows {
    position = match state {
      :whole => "0,0"
      :no_position => ","
      :garbled => "0,0,0"
    }

    sample.row(:stops, "{name},{location_type.map(n => "{n}") else ""},{position}")
  }

  sample.trip("t", "a@8:00 b@8:01 c@8:02")
  expected = List.filled_by(3, n => n).filter_map(n => {
    name = StopName.all[n]
    own = rows.filter(row => row.0 == name)
    start = "stop_times.txt:{n + 2}: stop_id \"{name}\""
    if own.is_empty() { return some("{start} isn't in stops.txt") }
    is_inside = own.all(row => (row.1 == 3 or row.1 == 4) and row.2 is not :garbled)
    if is_inside {
      some("{start} is a place inside a station, where no bus calls")
    } else {
      none
    }
  })

  expect problems_of(sample).filter(problem => problem.starts_with("stop_times")) == expected
}

test "a feed with no trips, or without one of its main files, isn't clean" {
  var sample = main_street()
  expect problems_of(sample) == ["trips.txt:1: there are no trips"]
  file = each(File.stops, File.trips, File.stop_times)
  _ = sample.files.swap_remove(file)
  expect sample.read() fails sheet.Unreadable { .. }
}

test "a shape's points are put in the order of their numbers" {
  var sample = main_street()
  for row in ["S,10,0,0.02", "S,2,0,0", "S,9,0,0.01"] { sample.row(:shapes, row) }
  sample.trip("t", "A@8:00 B@8:05", shape: "S")
  schedule = sample.read()
  expect schedule.problems.is_empty() and schedule.trips[0].shape is not none
  expect schedule.shapes[0].line.passes(geo.Point(0.0, 0.02))
    == [geo.Pass { along: 2224, offset: 0 }]
}

test "a shape that can't be trusted is reported once, and isn't used" {
  var sample = main_street()
  sample.shape("dot", [(0, 0), (0, 0)])
  sample.shape("twice", [(0, 0), (1000, 0)])
  sample.row(:shapes, "twice,1,0,0.02")
  sample.shape("torn", [(0, 0), (1000, 0)])
  sample.row(:shapes, "torn,2,0,181")
  for shape in ["dot", "twice", "torn", "gone"] { sample.trip(shape, "A@8:00 B@8:05", shape) }
  expect problems_of(sample) == [
    `shapes.txt:2: shape "dot" has no length`,
    `shapes.txt:6: shape "twice" has shape_pt_sequence 1 twice`,
    `shapes.txt:9: shape_pt_lon "181" isn't a number from -180 to 180`,
    `trips.txt:5: shape_id "gone" isn't in shapes.txt`,
  ]
  expect sample.read().trips.all(trip => trip.shape is none)
}

test "a stray comma in a shape's row doesn't cut the corner, or in a stop's row make it unknown" {
  var sample = main_street()
  sample.stop("L", 1000, 1000)
  sample.row(:stops, "X,Main St, North,0,0")
  for row in ["S,0,0,0", "S,1,0,009,0.009", "S,2,0,0.018"] { sample.row(:shapes, row) }
  sample.trip("t", "A@8:00 L X C@8:10", shape: "S")
  expect sample.report() == [
    "In the files",
    "shapes.txt line 3: the row has more cells than the header",
    "stops.txt line 8: the row has more cells than the header",
  ]
}

test "a stray comma in a trip's row or a service's isn't held against the rows that name them" {
  var sample = main_street()
  sample.service("sat", "0000010", last: "20270129,x")
  sample.trip("t1", "A@8:00 D@8:30", block: "Mill Lane, north")
  sample.trip("t2", "A@8:10 D@8:40", service: "sat", block: "b2")
  sample.trip("t3", "A@8:20 D@8:50", block: "b3")
  expect sample.report() == [
    "In the files",
    "calendar.txt line 3: the row has more cells than the header",
    "trips.txt line 2: the row has more cells than the header",
  ]
  expect sample.notes() == [
    "Note: 2 trips with no shape, measured in straight lines",
    "Note: 1 trip with no vehicle or fixed times, not checked for conflicts",
  ]
}

// The days of January 2027 on which the first trip runs.
fn january_days(sample: Sample) -> List<Int> {
  schedule = sample.read()
  service = schedule.services[schedule.trips[0].service else return []]
  new_year = calendar.parse_day("20270101") else panic("that's a date")
  List.filled_by(31, index => index + 1).filter(day => service.runs_on(new_year + day - 1))
}

test "a service runs on its weekdays from its first date to its last, with its exceptions" {
  var sample = main_street()
  sample.service("s", "1000001", first: "20270104", last: "20270117")
  sample.trip("t", "A@8:00 B@8:05", service: "s")
  expect january_days(sample) == [4, 10, 11, 17]

  for row in ["s,20270110,2", "s,20270102,1", "s,20270102,1"] { sample.row(:calendar_dates, row) }
  expect january_days(sample) == [2, 4, 11, 17] and problems_of(sample).is_empty()
}

test "a service can be just a list of dates" {
  var sample = main_street()
  _ = sample.files.swap_remove(:calendar)
  sample.row(:calendar_dates, "daily,20270120,1")
  sample.trip("t", "A@8:00 B@8:05")
  expect january_days(sample) == [20] and problems_of(sample).is_empty()
}

test "mistakes in the calendars are reported once" {
  var sample = main_street()
  sample.service("daily", "1111111")
  sample.service("leap", "1111111", last: "20270229")
  sample.service("upside", "1111111", last: "20270103")
  sample.service("maybe", "11?1111")
  for row in ["x,20270110,1", "x,20270110,2", "x,20270111,3"] { sample.row(:calendar_dates, row) }
  for service in ["leap", "gone"] { sample.trip(service, "A@8:00 B@8:05", service: service) }
  expect problems_of(sample) == [
    `calendar.txt:3: service_id "daily" is used twice`,
    `calendar.txt:4: end_date "20270229" isn't a date like 20270131`,
    `calendar.txt:5: end_date "20270103" is before start_date`,
    `calendar.txt:6: wednesday "?" isn't 1 or 0`,
    `calendar_dates.txt:3: date "20270110" is both added to and removed from service "x"`,
    `calendar_dates.txt:4: exception_type "3" isn't 1 or 2`,
    `trips.txt:3: service_id "gone" isn't in calendar.txt or calendar_dates.txt`,
  ]
}

test "an assignment that matches nothing, or contradicts another, is reported" {
  var sample = main_street()
  sample.trip("t", "A@8:00 B@8:05", block: "7")
  rows = [
    "bus,7,,,", "bus,,t,,", "van,,t,,", "bus,9,,,", "bus,,,,", "bus,7,,x,", "bus,7,,,20270201",
  ]
  for row in rows { sample.row(:vehicle_assignments, row) }
  expect problems_of(sample) == [
    `vehicle_assignments.txt:4: trip "t" already has another vehicle`,
    `vehicle_assignments.txt:5: block_id "9" isn't in trips.txt`,
    `vehicle_assignments.txt:6: the row has neither a trip_id nor a block_id`,
    `vehicle_assignments.txt:7: service_id "x" has none of this row's trips`,
    `vehicle_assignments.txt:8: date "20270201" has none of this row's trips`,
  ]
}

test "a feed has one time zone" {
  var sample = main_street()
  sample.trip("t", "A@8:00 B@8:05")
  sample.row(:agency, "agency_timezone\nMars\nEurope/Berlin\nEurope/Berlin\nEurope/London")
  expect problems_of(sample) == [
    `agency.txt:2: agency_timezone "Mars" isn't a time zone`,
    `agency.txt:5: agency_timezone "Europe/London" differs from the first agency's`,
  ]
}

test "a misspelled column of the assignments is named, after the other notes" with scenarios {
  var sample = main_street()
  sample.trip("t1", "A@8:00 D@8:30", block: "b1")
  sample.trip("t2", "A@8:10 D@8:40", block: "b2")
  sample.files[:vehicle_assignments] =
    "vehicle_id,block_id,service_date,depot\n412,b1,20270104,North\n412,b2,20270105,North\n"
  with_feeds([("north", sample)], () => {
    expect run_command("north") == CommandResult {
      exit_code: 1,
      stdout: """
        north: 1 finding in 2 trips
        Note: 2 trips with no shape, measured in straight lines
        Note: columns not read in vehicle_assignments.txt: service_date, depot

        In two places at once: vehicle 412
          Trip t1 of Mon 2027-01-04, 08:00 to 08:30
            overlaps trip t2 of Mon 2027-01-04, 08:10 to 08:40

        """,
    }
  })
}

// A column as a header has it, and its name in the note if it should be there.
table Column  | written: Str    | noted: Str {
  trip        | "trip_id"       | ""
  block       | " Block_ID"     | ""
  service     | "service_id"    | ""
  date        | "DATE"          | ""
  unnamed     | " "             | ""
  misspelled  | "service_date"  | "service_date"
  in_capitals | "Service_Date " | "service_date"
  accented    | "dépôt"         | "dépôt"
  shouted     | "DÉPÔT"         | "dépôt"
  of_trips    | "route_id"      | "route_id"
}

test "each column of the assignments is read or else noted, once and in order" (
  before: List<Column>,
  after: List<Column>,
) {
  var sample = main_street(), unread = List<Text>()
  sample.shape("S", [(0, 0), (4000, 0)])
  sample.trip("t", "A@8:00 B@8:05", shape: "S", block: "7")
  sample.row(:agency, "agency_timezone,depot\nEurope/London,North")  // This file gets no note.
  header =
    before.map(column => column.written) + ["vehicle_id"] + after.map(column => column.written)
  sample.files[:vehicle_assignments] = header.join(",")
  for column in before + after {
    if not column.noted.is_empty() { unread.push_unique("{column.noted}") }
  }

  note = "Note: columns not read in vehicle_assignments.txt: {unread.join(", ")}"
  expect sample.notes() == if unread.is_empty() { [] } else { [note] }
  expect sample.findings().count() == problems_of(sample).size
  expect problems_of(sample).all(problem => problem.contains("is repeated"))
}
