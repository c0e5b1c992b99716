// Tests the folders, the exit codes and the command line. What --list, --accept and --route do is
// tested in listing.tests, accept.tests and narrow.tests.
import server/scenarios { CommandResult, main_host, run_command, start_command, write_file }
import ./commands { with_feeds }
import ./samples { Sample, clean_feed, main_street, meridian, mill_lane, on_meridian, whole_feed }

test "a clean feed exits with 0" with scenarios {
  with_feeds([("north", clean_feed())], () => {
    expect run_command("north") == CommandResult { stdout: "north: no findings in 1 trip\n" }
  })
}

test "each operator gets a report, and bad rows are findings" with scenarios {
  var south = clean_feed()
  south.trip("u", "A@9:00 Z\u{1b}@9:03 Z\u{1b}@9:04 C@9:06")
  with_feeds([("north", clean_feed()), ("south", south)], () => {
    expect run_command("south north") == CommandResult {
      exit_code: 1,
      stdout: """
        south: 1 finding in 2 trips
        Note: 1 trip with no shape, measured in straight lines
        Note: 1 trip with no vehicle or fixed times, not checked for conflicts

        In the files
          stop_times.txt line 6: stop_id "Z\u{fffd}" isn't in stops.txt (and 1 more row)

        north: no findings in 1 trip

        """,
    }
  })
}

// A thorough run damages these files, so this feed has rows in every one of them.
test "a feed with every kind of file is read" with scenarios {
  var sample = whole_feed()
  sample.trip("back", "C@23:55 B A@0:05", shape: "S", block: "8")
  expect gtfs.File.all.all(file => sample.files.has(file))
  with_feeds([("north", sample)], () => {
    result = run_command("north")
    expect result.exit_code == 1 and result.stdout.starts_with("north: 1 finding in 4 trips")
    expect result.stdout.contains("Drawn backwards from C to A: shape S")
  })
}

test "a feed that can't be read exits with 2, and the others are still checked" with scenarios {
  var partial = clean_feed()
  _ = partial.files.swap_remove(:trips)
  with_feeds([("north", clean_feed()), ("partial", partial)], () => {
    write_file("west.zip", "PK")
    expect run_command("partial gone west.zip north") == CommandResult {
      exit_code: 2,
      stdout: "north: no findings in 1 trip\n",
      stderr: """
        buscheck: partial: trips.txt is missing
        buscheck: gone: no such folder
        buscheck: west.zip: this isn't a folder. If it's a zip file, unzip it first

        """,
    }
  })
}

test "a file that's there but can't be read exits with 2, even if it's optional" with scenarios {
  file = each(gtfs.File.all)
  var sample = clean_feed()
  sample.row(file, "")
  with_feeds([("north", sample)], () => {
    main_host().edit_disk((edit disk) => disk.denied.push("north/{file.file_name()}"))
    result = run_command("north")
    expect result.exit_code == 2 and result.stdout.is_empty()
    expect result.stderr.starts_with("buscheck: north/{file.file_name()}: ")
  })
}

test "a report that can't be written exits with 3" with scenarios {
  with_feeds([("north", clean_feed())], () => {
    process = start_command("north")
    process.close_output()
    expect process.wait_for_exit(1m) == 3
  })
}

test "a list that can't be written exits with 3, even if it's just the header" with scenarios {
  with_feeds([("north", clean_feed())], () => {
    process = start_command("--list north")
    process.close_output()
    expect process.wait_for_exit(1m) == 3
  })
}

test "--max-speed sets the limit" with scenarios {
  with_feeds([("north", clean_feed())], () => {
    expect run_command("north --max-speed 18").exit_code == 0
    expect run_command("north --max-speed 17").stdout.contains("needs at least 18 km/h")
    expect run_command("north --max-speed 0").exit_code == 2
  })
}

test "--max-offset sets how far a stop can be from its line" with scenarios {
  var sample = main_street()
  sample.shape("S", [(0, 150), (4000, 150)])
  sample.trip("t", "A@8:00 B@8:03", shape: "S")
  with_feeds([("north", sample)], () => {
    expect run_command("north").stdout.contains("up to 150 m from shape S")
    expect run_command("north --max-offset 149").exit_code == 1
    expect run_command("north --max-offset 150").exit_code == 0
  })
}

test "--max-gap sets how long a trip can go between two times" with scenarios {
  var fine = main_street(), slow = main_street()
  fine.trip("t", "A@8:00 B@11:01")
  slow.trip("t", "A@8:00 B@11:01:01")
  with_feeds([("fine", fine), ("slow", slow)], () => {
    expect run_command("fine").exit_code == 0 and run_command("slow").exit_code == 1
    expect run_command("fine --max-gap 179").stdout.contains("from A to B: 08:00, then 11:01")
    expect run_command("fine --max-gap 0").exit_code == 1
    for fits in ["181", "65535"] { expect run_command("slow --max-gap {fits}").exit_code == 0 }
    for wrong in ["-1", "65536"] { expect run_command("slow --max-gap {wrong}").exit_code == 2 }
  })
}

test "--min-turnaround sets how long a bus stands between trips" with scenarios {
  var sample = main_street()
  sample.trip("a", "A@8:00 B@8:10", block: "7")
  sample.trip("b", "B@8:15 A@8:25", block: "7")
  sample.trip("c", "E@8:31 D@8:40", block: "7")
  with_feeds([("north", sample)], () => {
    expect run_command("north --min-turnaround 5").exit_code == 0
    report = run_command("north --min-turnaround 6").stdout
    expect report.contains("at B: 5 min is less than the minimum of 6 min")
    expect report.contains("A to E: 4,000 m in 6 min, less 6 min standing, needs at least 240 km/h")
  })
}

test "--trip shows where each stop is placed" with scenarios {
  var sample = main_street()
  sample.shape("S", [(0, 0), (2000, 0), (0, 0)])
  sample.trip("t", "A@23:50 B E@23:58-0:01 A@0:10", shape: "S")
  with_feeds([("north", sample)], () => {
    expect run_command("north --trip t") == CommandResult {
      stdout: """
        Trip t, along shape S
        Stop  Arrives  Leaves          Meters
        A     23:50    23:50                0
        B                      1,000 or 3,000
        E     23:58    24:01      doesn't fit
        A     24:10    24:10            4,000

        """,
    }

    expect run_command("north --trip u")
      == CommandResult { exit_code: 2, stderr: "buscheck: north: there's no trip \"u\"\n" }
    expect run_command("north north --trip t").exit_code == 2
  })
}

test "--trip measures along a line that runs north and back" with scenarios {
  var sample = meridian()
  sample.row(:shapes, "L,1,51.50,0\nL,2,51.52,0\nL,3,51.50,0")
  sample.trip("t1", "A@23:50 B E@23:58 A@0:10", shape: "L", service: "W", block: "b1")
  with_feeds([("f", sample)], () => {
    expect run_command("--trip t1 f") == CommandResult {
      stdout: """
        Trip t1, along shape L
        Stop  Arrives  Leaves          Meters
        A     23:50    23:50                0
        B                      1,112 or 3,336
        E     23:58    23:58      doesn't fit
        A     24:10    24:10            4,448

        """,
    }
  })
}

test "a wrong command line exits with 2" with scenarios {
  with_feeds([], () => {
    expect run_command("").exit_code == 2
    expect run_command("--help").stdout.contains("usage")
  })
}

test "neither --list nor --accept can be used with --trip" with scenarios {
  with_feeds([("north", clean_feed())], () => {
    write_file("known.csv", listing.header)
    for option in ["--list", "--accept known.csv"] {
      result = run_command("{option} --trip t north")
      expect result.exit_code == 2 and result.stdout.is_empty()
      expect result.stderr.contains("--trip can't be used with {option.cut(' ').0}")
    }
  })
}

test "--route takes one folder and no --trip, and is in the help" with scenarios {
  with_feeds([("f", clean_feed()), ("g", clean_feed())], () => {
    for (rest, message) in [
      ("f g", "--route takes just one FOLDER"),
      ("--trip t1 f", "--trip can't be used with --route"),
    ] {
      result = run_command("--route 1 {rest}")
      expect result.exit_code == 2 and result.stdout.is_empty() and result.stderr.contains(message)
    }

    expect run_command("--help").stdout.contains("--route ID")
  })
}

test "a second --route doesn't take the place of the first" with scenarios {
  sample = on_meridian([
    ("1", "t1", "b1", "A@8:00 F@8:01"),
    ("2", "t2", "b2", "A@8:00 C@8:30"),
    ("2", "t3", "b2", "C@9:00 A@9:30"),
  ])
  with_feeds([("f", sample)], () => {
    expect run_command("--route 1 --route 2 f") == CommandResult {
      exit_code: 2,
      stderr: "buscheck: --route can only be given once (see --help)\n",
    }
  })
}

// Every option that takes a value, with two values that give different answers.
table Option     | flag: Str          | first: Str  | second: Str | is_single: Bool {
  max_speed      | "--max-speed"      | "1"         | "900"       | false
  max_offset     | "--max-offset"     | "1"         | "900"       | false
  max_gap        | "--max-gap"        | "1"         | "900"       | false
  min_turnaround | "--min-turnaround" | "1"         | "900"       | false
  accept         | "--accept"         | "known.csv" | "none.csv"  | true
  route          | "--route"          | "1"         | "2"         | true
  trip           | "--trip"           | "t1"        | "t2"        | true
}

test "an option that names something can't be repeated, and a limit's last value counts"
    with scenarios {
  option = each(Option.all)
  var sample = mill_lane()
  sample.trip("t4", "C@8:20 A@8:30", block: "a")
  with_feeds([("f", sample)], () => {
    write_file("known.csv", listing.header + "f,1,Off the line,,,B,\n")
    write_file("none.csv", listing.header)
    alone = run_command("{option.flag} {option.second} f")
    expect alone.exit_code < 2 and alone != run_command("{option.flag} {option.first} f")

    refusal = "buscheck: {option.flag} can only be given once (see --help)\n"
    expected = if option.is_single {
      CommandResult { exit_code: 2, stderr: refusal }
    } else {
      alone
    }

    for value in [option.first, option.second] {
      for (before, after) in [(" ", " "), ("=", " "), (" ", "="), ("=", "=")] {
        earlier = "{option.flag}{before}{value}"
        later = "{option.flag}{after}{option.second}"
        for line in ["{earlier} {later} f", "{earlier} f {later}", "{earlier} {later} -- f"] {
          expect run_command(line) == expected
        }
      }
    }
  })
}

test "a value or a folder that's spelled like an option doesn't repeat it" with scenarios {
  sample = on_meridian([("--route", "t1", "b1", "A@8:00 B@8:03")])
  with_feeds([("--route", sample)], () => {
    expect run_command("--list --list --route=--route -- --route")
      == CommandResult { stdout: listing.header }
  })
}
