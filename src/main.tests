// Tests the folders, the exit codes and the command line. What --list, --accept and --route do is
// tested in listing.tests, accept.tests and narrow.tests.
import server/scenarios { CommandResult, main_host, run_command, start_command, write_file }
import ./commands { with_feeds }
import ./samples { Sample, clean_feed, main_street, meridian, mill_lane, on_meridian, whole_feed }

test "a clean feed exits with 0" with scenarios {
  with_feeds([("north", clean_feed())], () => {
    expect run_command("north") == CommandResult { stdout: "north: no findings in 1 trip\n" }
  })
}

test "each operator gets a report, and bad rows are findings" with scenarios {
  var south = clean_feed()
  south.trip("u", "A@9:00 Z\u{1b}@9:03 Z\u{1b}@9:04 C@9:06")
  with_feeds([("north", clean_feed()), ("south", south)], () => {
    expect run_command("south north") == CommandResult {
      exit_code: 1,
      stdout: """
        south: 1 finding in 2 trips
        Note: 1 trip with no shape, measured in straight lines
        Note: 1 trip with no vehicle or fixed times, not checked for conflicts

        In the files
          stop_times.txt line 6: stop_id "Z\u{fffd}" isn't in stops.txt (and 1 more row)

        north: no findings in 1 trip

        """,
    }
  })
}

test "a feed that can't be read exits with 2, and the others are still checked" with scenarios {
  var partial = clean_feed()
  _ = partial.files.swap_remove(:trips)
  with_feeds([("north", clean_feed()), ("partial", partial)], () => {
    write_file("west.zip", "PK")
    expect run_command("partial gone west.zip north") == CommandResult {
      exit_code: 2,
      stdout: "north: no findings in 1 trip\n",
      stderr: """
        buscheck: partial: trips.txt is missing
        buscheck: gone: no such folder
        buscheck: west.zip: this isn't a folder. If it's a zip file, unzip it first

        """,
    }
  })
}

test "a file that's there but can't be read exits with 2, even if it's optional" with scenarios {
  file = each(gtfs.File.all)
  var sample = clean_feed()
  sample.row(file, "")
  with_feeds([("north", sample)], () => {
    main_host().edit_disk((edit disk) => disk.denied.push("north/{file.file_name()}"))
    result = run_command("north")
    expect result.exit_code == 2 and result.stdout.is_empty()
    expect result.stderr.starts_with("buscheck: north/{file.file_name()}: ")
  })
}

test "a file of assignments that arrived empty isn't called clean" with scenarios {
  var sample = clean_feed()
  sample.files[:vehicle_assignments] = ""
  with_feeds([("north", sample)], () => {
    expect run_command("north") == CommandResult {
      exit_code: 1,
      stdout: """
        north: 1 finding in 1 trip

        In the files
          vehicle_assignments.txt line 1: the file is empty, without even a header

        """,
    }
  })
}

test "a misspelled column of the assignments is named, after the other notes" with scenarios {
  var sample = main_street()
  sample.trip("t1", "A@8:00 D@8:30", block: "b1")
  sample.trip("t2", "A@8:10 D@8:40", block: "b2")
  sample.files[:vehicle_assignments] =
    "vehicle_id,block_id,service_date,depot\n412,b1,20270104,North\n412,b2,20270105,North\n"
  with_feeds([("north", sample)], () => {
    expect run_command("north") == CommandResult {
      exit_code: 1,
      stdout: """
        north: 1 finding in 2 trips
        Note: 2 trips with no shape, measured in straight lines
        Note: columns not read in vehicle_assignments.txt: service_date, depot

        In two places at once: vehicle 412
          Trip t1 of Mon 2027-01-04, 08:00 to 08:30
            overlaps trip t2 of Mon 2027-01-04, 08:10 to 08:40

        """,
    }
  })
}

test "--max-speed sets the limit" with scenarios {
  with_feeds([("north", clean_feed())], () => {
    expect run_command("north --max-speed 18").exit_code == 0
    expect run_command("north --max-speed 17").stdout.contains("needs at least 18 km/h")
    expect run_command("north --max-speed 0").exit_code == 2
  })
}

test "--max-offset sets how far a stop can be from its line" with scenarios {
  var sample = main_street()
  sample.shape("S", [(0, 150), (4000, 150)])
  sample.trip("t", "A@8:00 B@8:03", shape: "S")
  with_feeds([("north", sample)], () => {
    expect run_command("north").stdout.contains("up to 150 m from shape S")
    expect run_command("north --max-offset 149").exit_code == 1
    expect run_command("north --max-offset 150").exit_code == 0
  })
}

test "--max-gap sets how long a trip can go between two times" with scenarios {
  var fine = main_street(), slow = main_street()
  fine.trip("t", "A@8:00 B@11:01")
  slow.trip("t", "A@8:00 B@11:01:01")
  with_feeds([("fine", fine), ("slow", slow)], () => {
    expect run_command("fine").exit_code == 0 and run_command("slow").exit_code == 1
    expect run_command("fine --max-gap 179").stdout.contains("from A to B: 08:00, then 11:01")
    expect run_command("fine --max-gap 0").exit_code == 1
    for fits in ["181", "65535"] { expect run_command("slow --max-gap {fits}").exit_code == 0 }
    for wrong in ["-1", "65536"] { expect run_command("slow --max-gap {wrong}").exit_code == 2 }
  })
}

test "--min-turnaround sets how long a bus stands between trips" with scenarios {
  var sample = main_street()
  sample.trip("a", "A@8:00 B@8:10", block: "7")
  sample.trip("b", "B@8:15 A@8:25", block: "7")
  sample.trip("c", "E@8:31 D@8:40", block: "7")
  with_feeds([("north", sample)], () => {
    expect run_command("north --min-turnaround 5").exit_code == 0
    report = run_command("north --min-turnaround 6").stdout
    expect report.contains("at B: 5 min is less than the minimum of 6 min")
    expect report.contains("A to E: 4,000 m in 6 min, less 6 min standing, needs at least 240 km/h")
  })
}

test "--trip shows where each stop is placed" with scenarios {
  var sample = main_street()
  sample.shape("S", [(0, 0), (2000, 0), (0, 0)])
  sample.trip("t", "A@23:50 B E@23:58-0:01 A@0:10", shape: "S")
  with_feeds([("north", sample)], () => {
    expect run_command("north --trip t") == CommandResult {
      stdout: """
        Trip t, along shape S
        Stop  Arrives  Leaves          Meters
        A     23:50    23:50                0
        B                      1,000 or 3,000
        E     23:58    24:01      doesn't fit
        A     24:10    24:10            4,000

        """,
    }

    expect run_command("north --trip u")
      == CommandResult { exit_code: 2, stderr: "buscheck: north: there's no trip \"u\"\n" }
    expect run_command("north north --trip t").exit_code == 2
  })
}

// A thorough run damages these files, so this feed has rows in every one of them.
test "a feed with every kind of file is read" with scenarios {
  var sample = whole_feed()
  sample.trip("back", "C@23:55 B A@0:05", shape: "S", block: "8")
  expect gtfs.File.all.all(file => sample.files.has(file))
  with_feeds([("north", sample)], () => {
    result = run_command("north")
    expect result.exit_code == 1 and result.stdout.starts_with("north: 1 finding in 4 trips")
    expect result.stdout.contains("Drawn backwards from C to A: shape S")
  })
}

test "a wrong command line exits with 2" with scenarios {
  with_feeds([], () => {
    expect run_command("").exit_code == 2
    expect run_command("--help").stdout.contains("usage")
  })
}

test "a report that can't be written exits with 3" with scenarios {
  with_feeds([("north", clean_feed())], () => {
    process = start_command("north")
    process.close_output()
    expect process.wait_for_exit(1m) == 3
  })
}

test "neither --list nor --accept can be used with --trip" with scenarios {
  with_feeds([("north", clean_feed())], () => {
    write_file("known.csv", listing.header)
    for option in ["--list", "--accept known.csv"] {
      result = run_command("{option} --trip t north")
      expect result.exit_code == 2 and result.stdout.is_empty()
      expect result.stderr.contains("--trip can't be used with {option.cut(' ').0}")
    }
  })
}

test "a list that can't be written exits with 3, even if it's just the header" with scenarios {
  with_feeds([("north", clean_feed())], () => {
    process = start_command("--list north")
    process.close_output()
    expect process.wait_for_exit(1m) == 3
  })
}

test "--route takes one folder and no --trip, and is in the help" with scenarios {
  with_feeds([("f", clean_feed()), ("g", clean_feed())], () => {
    for (rest, message) in [
      ("f g", "--route takes just one FOLDER"),
      ("--trip t1 f", "--trip can't be used with --route"),
    ] {
      result = run_command("--route 1 {rest}")
      expect result.exit_code == 2 and result.stdout.is_empty() and result.stderr.contains(message)
    }

    expect run_command("--help").stdout.contains("--route ID")
  })
}

test "a stray comma is reported, even if the row's last cell is blank" with scenarios {
  var sample = on_meridian([("1", "t1", "b1", "A@8:00 C@8:30"), ("1", "t2", "b1", "C@8:10 A@8:40")])
  sample.files[:trips] = """
    route_id,service_id,trip_id,trip_headsign,direction_id,block_id,wheelchair_accessible
    1,W,t1,Town, North,0,b1,
    1,W,t2,Depot,1,b1,
    ,,,,,,,,,

    """
  with_feeds([("f", sample)], () => {
    expect run_command("f") == CommandResult {
      exit_code: 1,
      stdout: """
        f: 1 finding in 1 trip
        Note: 1 trip with no shape, measured in straight lines

        In the files
          trips.txt line 2: the row has more cells than the header

        """,
    }
  })
}

test "a second --route doesn't take the place of the first" with scenarios {
  sample = on_meridian([
    ("1", "t1", "b1", "A@8:00 F@8:01"),
    ("2", "t2", "b2", "A@8:00 C@8:30"),
    ("2", "t3", "b2", "C@9:00 A@9:30"),
  ])
  with_feeds([("f", sample)], () => {
    expect run_command("--route 1 --route 2 f") == CommandResult {
      exit_code: 2,
      stderr: "buscheck: --route can only be given once (see --help)\n",
    }
  })
}

// Every option that takes a value, with two values that give different answers.
table Option     | flag: Str          | first: Str  | second: Str | is_single: Bool {
  max_speed      | "--max-speed"      | "1"         | "900"       | false
  max_offset     | "--max-offset"     | "1"         | "900"       | false
  max_gap        | "--max-gap"        | "1"         | "900"       | false
  min_turnaround | "--min-turnaround" | "1"         | "900"       | false
  accept         | "--accept"         | "known.csv" | "none.csv"  | true
  route          | "--route"          | "1"         | "2"         | true
  trip           | "--trip"           | "t1"        | "t2"        | true
}

test "an option that names something can't be repeated, and a limit's last value counts"
    with scenarios {
  option = each(Option.all)
  var sample = mill_lane()
  sample.trip("t4", "C@8:20 A@8:30", block: "a")
  with_feeds([("f", sample)], () => {
    write_file("known.csv", listing.header + "f,1,Off the line,,,B,\n")
    write_file("none.csv", listing.header)
    alone = run_command("{option.flag} {option.second} f")
    expect alone.exit_code < 2 and alone != run_command("{option.flag} {option.first} f")

    refusal = "buscheck: {option.flag} can only be given once (see --help)\n"
    expected = if option.is_single {
      CommandResult { exit_code: 2, stderr: refusal }
    } else {
      alone
    }

    for value in [option.first, option.second] {
      for (before, after) in [(" ", " "), ("=", " "), (" ", "="), ("=", "=")] {
        earlier = "{option.flag}{before}{value}"
        later = "{option.flag}{after}{option.second}"
        for line in ["{earlier} {later} f", "{earlier} f {later}", "{earlier} {later} -- f"] {
          expect run_command(line) == expected
        }
      }
    }
  })
}

test "a value or a folder that's spelled like an option doesn't repeat it" with scenarios {
  sample = on_meridian([("--route", "t1", "b1", "A@8:00 B@8:03")])
  with_feeds([("--route", sample)], () => {
    expect run_command("--list --list --route=--route -- --route")
      == CommandResult { stdout: listing.header }
  })
}

// Route 2's trips have a stray comma in their headsigns.
fn garbled_route(other_rows: Str) -> Sample {
  var sample = on_meridian([("2", "t2", "b2", "A@8:00 C@8:30"), ("2", "t3", "b2", "C@9:00 A@9:30")])
  sample.files[:trips] = "route_id,service_id,trip_id,trip_headsign,block_id\n"
    + "{other_rows}2,W,t2,Town, North,b2\n2,W,t3,Town, North,b2\n"
  sample
}

test "a route whose trips are all garbled gets the rows that need mending" with scenarios {
  var sample = garbled_route("1,W,t1,Depot,b1\n")
  sample.row(:stop_times, "t1,1,A,8:00,8:00\nt1,2,F,8:01,8:01")
  with_feeds([("f", sample)], () => {
    expect run_command("--route 2 f") == CommandResult {
      exit_code: 1,
      stdout: """
        f: 1 finding in 0 trips on route 2

        In the files
          trips.txt line 3: the row has more cells than the header (and 1 more row)

        """,
    }
  })
}

test "a feed whose trips are all garbled isn't said to have none" with scenarios {
  with_feeds([("f", garbled_route(""))], () => {
    expect run_command("--list f") == CommandResult {
      exit_code: 1,
      stdout: """
        folder,finding,kind,route,trip,stops,detail
        f,1,In the files,,,,trips.txt line 2: the row has more cells than the header (and 1 more row)

        """,
    }
  })
}

// A row of trips.txt, where route 2 is the one that's asked for.
table TripRow    | written: Str  | is_garbled: Bool {
  on_route       | "2,a,,W,"     | false
  on_other_route | "1,b,,W,"     | false
  without_id     | "1,,,W,"      | false
  blank          | ",,,,,,"      | false
  extra_cell     | "2,c,,W,,"    | true
  open_quote     | `"2,d,,W,`    | true
  lone_cr        | "1,e,,W,\r x" | true
  garbled_no_id  | "2,,f,,W,"    | true
}

type TripRows = List<TripRow> where it.size <= 3

test "a route or a feed is said to have no trips only if no row could be one" (rows: TripRows)
    with scenarios {
  var sample = meridian()
  for row in rows { sample.row(:trips, row.written) }
  sample.row(:stop_times, "a,1,A,8:00,8:00,x")  // Another file's garbled row is no trip.
  is_garbled = rows.any(row => row.is_garbled)
  with_feeds([("f", sample)], () => {
    whole = run_command("--list f")
    has_trip = rows.any(row => row is :on_route | :on_other_route)
    expect whole.stdout.contains("there are no trips") == not (has_trip or is_garbled)

    // All the findings are about the files, so the route has them too.
    stderr = "buscheck: f: there's no route \"2\"\n"
    expect whole.exit_code == 1
    expect run_command("--list --route 2 f")
      == if rows.has(:on_route) or is_garbled {
        whole
      } else {
        CommandResult { exit_code: 2, stdout: listing.header, stderr }
      }
  })
}

test "a mistyped calendar cell isn't held against its service's assignments" with scenarios {
  var sample = on_meridian([("1", "t1", "b1", "A@8:00 C@8:30")])
  sample.files[:calendar] = sample.files[:calendar].lines()[0] + "\n"
  sample.service("W", "1111100", last: "20271131")
  sample.service("S", "0000010", last: "20271130")
  sample.service("U", "0000001", last: "20271130")
  sample.row(:calendar_dates, "U,2027-03-29,1")
  sample.trip("t2", "A@9:00 C@9:30", service: "S", block: "b2")
  sample.trip("t3", "A@10:00 C@10:30", service: "U", block: "b3")
  for row in ["412,b1,,,20270104", "412,b1,,,20270105", "413,b2,,,20270104", "414,b3,,,20270329"] {
    sample.row(:vehicle_assignments, row)
  }

  with_feeds([("f", sample)], () => {
    expect run_command("f") == CommandResult {
      exit_code: 1,
      stdout: """
        f: 3 findings in 3 trips
        Note: 3 trips with no shape, measured in straight lines
        Note: 1 trip with no vehicle or fixed times, not checked for conflicts

        In the files
          calendar.txt line 2: end_date "20271131" isn't a date like 20270131
          calendar_dates.txt line 2: date "2027-03-29" isn't a date like 20270131
          vehicle_assignments.txt line 4: date "20270104" has none of this row's trips

        """,
    }
  })
}

test "a time that can't be read makes up no gap, and the trip's other gaps stay" with scenarios {
  sample = on_meridian([("1", "t1", "b1", "A@8:00 B@1o:00:00 C@12:00 D@16:00")])
  with_feeds([("f", sample)], () => {
    expect run_command("f") == CommandResult {
      exit_code: 1,
      stdout: """
        f: 3 findings in 1 trip
        Note: 1 trip with no shape, measured in straight lines

        In the files
          stop_times.txt line 3: arrival_time "1o:00:00" isn't a time
          stop_times.txt line 3: departure_time "1o:00:00" isn't a time

        Around C, D: 1 trip
          Long gap from C to D: 12:00, then 16:00
            trip t1, on route 1

        """,
    }
  })
}

test "a call that's left out for its number makes up no gap, and hides none" with scenarios {
  var sample = on_meridian([("1", "t1", "b1", ""), ("1", "t2", "b2", ""), ("1", "t3", "b3", "")])
  sample.row(:stop_times, "t1,1,A,8:00,8:00\nt1,1,B,10:00,10:00\nt1,3,C,12:00,12:00")
  sample.row(:stop_times, "t2,1,A,8:00,8:00\nt2,x,B,10:00,10:00\nt2,3,C,12:00,12:00")
  sample.row(:stop_times, "t3,1,A,8:00,8:00\nt3,1,B,8:05,8:05\nt3,3,C,11:30,11:30")
  with_feeds([("f", sample)], () => {
    expect run_command("f") == CommandResult {
      exit_code: 1,
      stdout: """
        f: 4 findings in 3 trips
        Note: 3 trips with no shape, measured in straight lines

        In the files
          stop_times.txt line 3: trip "t1" has stop_sequence 1 twice
          stop_times.txt line 6: stop_sequence "x" isn't a whole number
          stop_times.txt line 9: trip "t3" has stop_sequence 1 twice

        Around A, C: 1 trip
          Long gap from A to C: 08:00, then 11:30
            trip t3, on route 1

        """,
    }
  })
}
