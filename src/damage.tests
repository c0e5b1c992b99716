// Damages feeds in the ways that leave part of them unreadable. That has to be reported, and
// mustn't be held against other rows. A change that leaves a well-formed feed, such as a lost row
// or a wrong digit, can't always be noticed.
import server/scenarios { CommandResult, run_command }
import ./check
import ./commands { with_feeds }
import ./gtfs { File }
import ./listing
import ./samples { Sample, clean_feed, main_street, meridian, on_meridian, whole_feed }
import ./sheet

type Damage =
  | gibberish  // This goes in a cell that has to be a number, a time, a date or another row's id.
  | not_utf8
  | open_quote
  | lone_cr
  | extra_cell
  | stray_comma
  | lost_cell
  | cut_short
  | joined_rows
  | repeated_column
  | lost_column_name
  | lost_header
  | emptied  // Nothing is left, or just a byte-order mark or blank lines.

// The numbers are taken modulo what the file has.
data Hit { damage: Damage, row: u16, column: u16 }

// Whether any text will do in a column. A row that names a trip is for that trip, whatever its
// block.
fn is_free(file: File, column: Str, names_a_trip: Bool) -> Bool {
  match column {
    "stop_name" | "route_id" | "vehicle_id" | "agency_name" | "headway_secs" => true
    "stop_id" => file is :stops
    "shape_id" => file is :shapes
    "service_id" => file is :calendar_dates
    "block_id" => names_a_trip
    else => false
  }
}

fn damaged(file: File, text: Str, hit: Hit) -> List<u8> {
  var rows: List<List<Text>> = text.lines().map(line => line.split(',').map(cell => "{cell}"))
  header = copy rows[0]
  (any_row, row) = (Int(hit.row) % rows.size, 1 + Int(hit.row) % (rows.size - 1))
  (columns, column) = (List.filled_by(header.size, at => at), Int(hit.column) % header.size)
  match hit.damage {
    :gibberish => {
      names_a_trip = header.find("trip_id") is some(at) and not rows[row][at].is_empty()
      strict = columns.filter(at => not is_free(file, header[at], names_a_trip))
      rows[row][strict[Int(hit.column) % strict.size]] = "?"
    }
    :not_utf8 => rows[any_row][column].add("~")  // This is made into a bad byte below.
    :open_quote => rows[any_row][column].insert(0, "\"")
    :lone_cr => rows[any_row][column].insert(0, "\r ")
    :extra_cell => rows[row].push("x")
    :stray_comma => rows[row][column].add(",")
    :lost_cell => _ = rows[row].remove(column)
    :cut_short => {
      rows.truncate(row + 1)
      rows[row].truncate(max(column, 1))
    }
    :joined_rows => rows[row] += copy rows[row]
    :repeated_column => for edit cells in rows { cells.push(copy cells[column]) }
    :lost_column_name => {
      used = columns.filter(at => not rows[row][at].is_empty())
      rows[0][used[Int(hit.column) % used.size]] = ""
    }
    :lost_header => _ = rows.remove(0)
    :emptied => return copy ["", "\u{feff}", "\r\n", " ,\n\n"][(hit.row +% hit.column) % 4].bytes
  }

  rows.map(cells => "{cells.join(",")}\n").join("").bytes.map(b => if b == '~' { 0xe9 } else { b })
}

fn findings_after(hits: [(File, Hit)]) -> check.Findings {
  sample = whole_feed()
  var files = Map.of_pairs(sample.files.map((file, text) => (file, copy text.bytes)))
  for (file, hit) in hits { files[file] = damaged(file, sample.files[file], hit) }
  check.findings(gtfs.read(files), samples.limits)
}

fn is_called_clean(hits: [(File, Hit)]) -> Bool {
  findings = findings_after(hits) catch sheet.Unreadable { .. } { return false }
  findings.count() == 0
}

test "the feed that's damaged has every file, and is clean before" {
  expect File.all.all(file => whole_feed().files.has(file))
  expect is_called_clean([])
}

test "each kind of damage is noticed in each column of each file" {
  (file, damage) = (each(File.all), each(Damage.all))
  for column in 0..whole_feed().files[file].lines()[0].split(',').count() {
    for row in 0..2 {
      expect not is_called_clean([(file, Hit { damage, row: u16(row), column: u16(column) })])
    }
  }
}

type Hits = List<(File, Hit)> where 1 <= it.size <= 3

test "a feed that's damaged at random isn't called clean" (hits: Hits) {
  expect not is_called_clean(hits)
}

test "damage to a stop's or a shape's row is all that's reported, so long as its id is left" {
  file = each(File.stops, File.shapes)
  damage =
    each(Damage.gibberish, :not_utf8, :open_quote, :lone_cr, :extra_cell, :lost_cell, :joined_rows)
  lines = whole_feed().files[file].lines().map(line => "{line}")
  for row in 1..lines.size {
    for column in 1..lines[0].split(',').count() {
      findings = findings_after([(file, Hit { damage, row: u16(row), column: u16(column) })])
      in_file = findings.problems.count(problem => problem.file == file.file_name())
      expect in_file > 0 and findings.count() == in_file
    }
  }
}

test "a file of assignments that arrived empty isn't called clean" with scenarios {
  var sample = clean_feed()
  sample.files[:vehicle_assignments] = ""
  with_feeds([("north", sample)], () => {
    expect run_command("north") == CommandResult {
      exit_code: 1,
      stdout: """
        north: 1 finding in 1 trip

        In the files
          vehicle_assignments.txt line 1: the file is empty, without even a header

        """,
    }
  })
}

test "a stray comma is reported, even if the row's last cell is blank" with scenarios {
  var sample = on_meridian([("1", "t1", "b1", "A@8:00 C@8:30"), ("1", "t2", "b1", "C@8:10 A@8:40")])
  sample.files[:trips] = """
    route_id,service_id,trip_id,trip_headsign,direction_id,block_id,wheelchair_accessible
    1,W,t1,Town, North,0,b1,
    1,W,t2,Depot,1,b1,
    ,,,,,,,,,

    """
  with_feeds([("f", sample)], () => {
    expect run_command("f") == CommandResult {
      exit_code: 1,
      stdout: """
        f: 1 finding in 1 trip
        Note: 1 trip with no shape, measured in straight lines

        In the files
          trips.txt line 2: the row has more cells than the header

        """,
    }
  })
}

// Trips and services, each named in every way but by a block. The service `both` is in both
// calendar files.
fn linked_feed() -> Sample {
  var sample = main_street()
  for id in ["weekly", "both"] { sample.service(id, "1000000") }
  for id in ["dated", "both"] { sample.row(:calendar_dates, "{id},20270105,1") }
  runs = [("weekly", "20270104"), ("dated", "20270105"), ("both", "20270104"), ("both", "20270105")]
  for n, (service, date) in runs {
    sample.trip("t{n}", "A@{n}:00 A@{n}:10", service: service)
    for narrowed in [",", "{service},", ",{date}", "{service},{date}"] {
      sample.row(:vehicle_assignments, "bus,,t{n},{narrowed}")
    }
  }

  sample.row(:frequencies, "trip_id\nt0")
  sample.trip("whole", "A@9:00 A@9:10")
  sample
}

// The rows of linked_feed that may be garbled, by their files and their lines.
const linked_rows: List<(File, Int)> = [
  (:trips, 2),
  (:trips, 3),
  (:trips, 4),
  (:trips, 5),
  (:calendar, 3),
  (:calendar, 4),
  (:calendar_dates, 2),
  (:calendar_dates, 3),
]

table Garbling | suffix: Str {
  extra_cell   | ",x"
  open_quote   | ",\""
  lone_cr      | ",\r x"
}

test "garbled trips and services are all that's reported, and hide no other row's mistake" (
  garblings: [Garbling?; 8],
) {
  var sample = linked_feed(), garbled_rows = 0
  for index, (file, line) in linked_rows {
    garbling = garblings[index] else continue
    var lines = sample.files[file].lines().map(text => "{text}\n")
    lines[line - 1] = "{lines[line - 1].trim()}{garbling.suffix}\n"
    sample.files[file] = lines.join("")
    garbled_rows += 1
  }

  // These give no id, so they can't excuse a cell that's blank.
  sample.row(:trips, "1,,,daily,,x")
  sample.row(:calendar_dates, ",20270105,1,x")
  garbled = sample.read().problems
  expect garbled.sum(problem => problem.rows) == garbled_rows + 2
  expect garbled.all(problem => problem.file is "trips.txt" | "calendar.txt" | "calendar_dates.txt")
  expect sample.findings().count() == garbled.size

  for service in ["", "gone", "t0"] {
    sample.trip("on {service}", "A@9:00 A@9:10", service: service)
  }

  for row in ["ghost,0,A,,", "weekly,0,A,,", ",0,A,,", "t1,9,Z,1:61,1:20"] {
    sample.row(:stop_times, row)
  }

  sample.row(:frequencies, "ghost")
  for row in ["ghost,,", "t2,gone,", "whole,weekly,", "whole,,20280101", "t3,,soon"] {
    sample.row(:vehicle_assignments, "bus,,{row}")
  }

  others = sample.read().problems.filter(problem => not garbled.has(problem))
  expect others.map(problem => "{problem.file} x{problem.rows}: {problem.message}") == [
    `frequencies.txt x1: trip_id "ghost" isn't in trips.txt`,
    `stop_times.txt x1: trip_id "ghost" isn't in trips.txt`,
    `stop_times.txt x1: trip_id "weekly" isn't in trips.txt`,
    `stop_times.txt x1: trip_id is blank`,
    `stop_times.txt x1: stop_id "Z" isn't in stops.txt`,
    `stop_times.txt x1: arrival_time "1:61" isn't a time`,
    `trips.txt x1: service_id "" isn't in calendar.txt or calendar_dates.txt`,
    `trips.txt x1: service_id "gone" isn't in calendar.txt or calendar_dates.txt`,
    `trips.txt x1: service_id "t0" isn't in calendar.txt or calendar_dates.txt`,
    `vehicle_assignments.txt x1: trip_id "ghost" isn't in trips.txt`,
    `vehicle_assignments.txt x1: service_id "gone" has none of this row's trips`,
    `vehicle_assignments.txt x1: service_id "weekly" has none of this row's trips`,
    `vehicle_assignments.txt x1: date "20280101" has none of this row's trips`,
    `vehicle_assignments.txt x1: date "soon" isn't a date like 20270131`,
  ]
}

// Route 2's trips have a stray comma in their headsigns.
fn garbled_route(other_rows: Str) -> Sample {
  var sample = on_meridian([("2", "t2", "b2", "A@8:00 C@8:30"), ("2", "t3", "b2", "C@9:00 A@9:30")])
  sample.files[:trips] = "route_id,service_id,trip_id,trip_headsign,block_id\n"
    + "{other_rows}2,W,t2,Town, North,b2\n2,W,t3,Town, North,b2\n"
  sample
}

test "a route whose trips are all garbled gets the rows that need mending" with scenarios {
  var sample = garbled_route("1,W,t1,Depot,b1\n")
  sample.row(:stop_times, "t1,1,A,8:00,8:00\nt1,2,F,8:01,8:01")
  with_feeds([("f", sample)], () => {
    expect run_command("--route 2 f") == CommandResult {
      exit_code: 1,
      stdout: """
        f: 1 finding in 0 trips on route 2

        In the files
          trips.txt line 3: the row has more cells than the header (and 1 more row)

        """,
    }
  })
}

test "a feed whose trips are all garbled isn't said to have none" with scenarios {
  with_feeds([("f", garbled_route(""))], () => {
    expect run_command("--list f") == CommandResult {
      exit_code: 1,
      stdout: """
        folder,finding,kind,route,trip,stops,detail
        f,1,In the files,,,,trips.txt line 2: the row has more cells than the header (and 1 more row)

        """,
    }
  })
}

// A row of trips.txt, where route 2 is the one that's asked for.
table TripRow    | written: Str  | is_garbled: Bool {
  on_route       | "2,a,,W,"     | false
  on_other_route | "1,b,,W,"     | false
  without_id     | "1,,,W,"      | false
  blank          | ",,,,,,"      | false
  extra_cell     | "2,c,,W,,"    | true
  open_quote     | `"2,d,,W,`    | true
  lone_cr        | "1,e,,W,\r x" | true
  garbled_no_id  | "2,,f,,W,"    | true
}

type TripRows = List<TripRow> where it.size <= 3

test "a route or a feed is said to have no trips only if no row could be one" (rows: TripRows)
    with scenarios {
  var sample = meridian()
  for row in rows { sample.row(:trips, row.written) }
  sample.row(:stop_times, "a,1,A,8:00,8:00,x")  // Another file's garbled row is no trip.
  is_garbled = rows.any(row => row.is_garbled)
  with_feeds([("f", sample)], () => {
    whole = run_command("--list f")
    has_trip = rows.any(row => row is :on_route | :on_other_route)
    expect whole.stdout.contains("there are no trips") == not (has_trip or is_garbled)

    // All the findings are about the files, so the route has them too.
    stderr = "buscheck: f: there's no route \"2\"\n"
    expect whole.exit_code == 1
    expect run_command("--list --route 2 f")
      == if rows.has(:on_route) or is_garbled {
        whole
      } else {
        CommandResult { exit_code: 2, stdout: listing.header, stderr }
      }
  })
}

test "a mistyped calendar cell isn't held against its service's assignments" with scenarios {
  var sample = on_meridian([("1", "t1", "b1", "A@8:00 C@8:30")])
  sample.files[:calendar] = sample.files[:calendar].lines()[0] + "\n"
  sample.service("W", "1111100", last: "20271131")
  sample.service("S", "0000010", last: "20271130")
  sample.service("U", "0000001", last: "20271130")
  sample.row(:calendar_dates, "U,2027-03-29,1")
  sample.trip("t2", "A@9:00 C@9:30", service: "S", block: "b2")
  sample.trip("t3", "A@10:00 C@10:30", service: "U", block: "b3")
  for row in ["412,b1,,,20270104", "412,b1,,,20270105", "413,b2,,,20270104", "414,b3,,,20270329"] {
    sample.row(:vehicle_assignments, row)
  }

  with_feeds([("f", sample)], () => {
    expect run_command("f") == CommandResult {
      exit_code: 1,
      stdout: """
        f: 3 findings in 3 trips
        Note: 3 trips with no shape, measured in straight lines
        Note: 1 trip with no vehicle or fixed times, not checked for conflicts

        In the files
          calendar.txt line 2: end_date "20271131" isn't a date like 20270131
          calendar_dates.txt line 2: date "2027-03-29" isn't a date like 20270131
          vehicle_assignments.txt line 4: date "20270104" has none of this row's trips

        """,
    }
  })
}

test "a service that a bad row leaves with no date has its trips noted" with scenarios {
  var sample = meridian()
  sample.row(:calendar_dates, "X,20270105,2\nX,20270106,3")
  sample.trip("t1", "A@8:00 B@8:30", service: "X", block: "b1")
  sample.trip("t2", "B@8:10 A@8:40", service: "W", block: "b1")
  sample.row(:vehicle_assignments, "412,,t1,X,20270106")
  with_feeds([("f", sample)], () => {
    expect run_command("f") == CommandResult {
      exit_code: 1,
      stdout: """
        f: 1 finding in 2 trips
        Note: 2 trips with no shape, measured in straight lines
        Note: 1 trip with no vehicle or fixed times, not checked for conflicts

        In the files
          calendar_dates.txt line 3: exception_type "3" isn't 1 or 2

        """,
    }
  })
}

type State = sound | mistyped | garbled

// A row of calendar.txt, after its id, and the days of January 2027 that it gives.
table WeeklyRow | state: State | days: [Int] | cells: Str {
  two_days      | :sound       | [4, 5]      | "1,1,0,0,0,0,0,20270104,20270110"
  no_weekdays   | :sound       | []          | "0,0,0,0,0,0,0,20270104,99991231"
  out_of_range  | :sound       | []          | "0,0,0,0,0,0,1,20270104,20270106"
  bad_start     | :mistyped    | []          | "1,1,1,0,0,0,0,2027-01-04,20270110"
  bad_end       | :mistyped    | []          | "1,1,1,0,0,0,0,20270104,20271131"
  bad_weekday   | :mistyped    | []          | "1,1,l,0,0,0,0,20270104,20270110"
  upside_down   | :mistyped    | []          | "1,1,1,0,0,0,0,20270110,20270104"
  cut_short     | :mistyped    | []          | "1,1,1"
  stray_comma   | :garbled     | []          | "1,1,1,0,0,0,0,2027,0104,20270110"
}

// A row of calendar_dates.txt is for one of three days of January 2027.
type January = Int where 4 <= it <= 6

table DatedRow | rest: Str {
  added        | ",1"
  removed      | ",2"
  bad_date     | "x,1"
  bad_type     | ",3"
  stray_comma  | ",,1"
}

type WeeklyRows = List<WeeklyRow> where it.size <= 2
type DatedRows = List<(January, DatedRow)> where it.size <= 3

test "any calendar row that isn't used excuses its own service's dates, and no other's" (
  weekly: WeeklyRows,
  dated: DatedRows,
) {
  if weekly.is_empty() and dated.is_empty() { return }  // There's no such service.

  var sample = main_street(), runs = Map<Int, Bool>(), unused_rows = 0
  for (day, row) in dated {
    sample.row(:calendar_dates, "s,2027010{day}{row.rest}")
    is_added = row is :added
    if row is not :added | :removed or runs.get_or_insert(day, is_added) != is_added {
      unused_rows += 1
    }
  }

  // Only the first of these that can be split into cells is a candidate.
  for row in weekly { sample.row(:calendar, "s,{row.cells}") }
  unused_rows += weekly.size
  if weekly.first_where(row => row.state is not :garbled) is some(row) and row.state is :sound {
    unused_rows -= 1
    for day in row.days { _ = runs.get_or_insert(day, true) }
  }

  sample.service("other", "0000001")
  sample.trip("t", "A@8:00 B@8:05", service: "s", block: "7")
  sample.trip("u", "A@9:00 B@9:05", service: "other", block: "8")
  var expected = List<Text>()
  for day in 4..=6 {
    for row in ["7,,", "7,,s", ",t,", "8,,"] {
      sample.row(:vehicle_assignments, "bus,{row},2027010{day}")
    }

    rows = if unused_rows > 0 or runs.get(day) == true { 1 } else { 4 }
    expected.push("x{rows}: date \"2027010{day}\" has none of this row's trips")
  }

  problems = sample.read().problems.filter(problem => not problem.message.contains("fewer cells"))
  in_calendars = problems.filter(problem => problem.file.starts_with("calendar"))
  expect in_calendars.sum(problem => problem.rows) == unused_rows
  others = problems.filter(problem => not in_calendars.has(problem))
  expect others.map(problem => "x{problem.rows}: {problem.message}").sorted() == expected.sorted()

  note = "Note: 1 trip with no vehicle or fixed times, not checked for conflicts"
  expect sample.notes().has(note) == (unused_rows > 0 and not runs.any((_, does_run) => does_run))
}
