import server/scenarios { CommandResult, run_command, write_file }
import ./commands { with_feeds }
import ./listing
import ./messy { Messy }
import ./report
import ./samples { Sample, main_street, on_meridian }

// The findings' numbers and their order may change.
fn faults_in(rows: [List<Text>]) -> List<Text> {
  rows.filter(row => not row[5].is_empty()).map(row => row[2..].join("|")).sorted()
}

test "a route's faults are exactly its rows from the whole list" (feed: Messy) {
  sample = feed.sample()
  whole = sample.rows()
  for route in ["r0", "r1", "r2"] {
    expect faults_in(sample.rows(route)) == faults_in(whole.filter(row => row[3] == route))
  }
}

test "a route keeps each line about the files, and each overlap of one of its trips" (feed: Messy) {
  sample = feed.sample()
  whole = sample.rows().filter(row => row[5].is_empty())
  for route in ["r0", "r1", "r2"] {
    // The two rows of an overlap have the same detail.
    expected = whole.filter(row => {
      row[2] == "In the files" or whole.any(own => own[3] == route and own[6] == row[6])
    })

    left = sample.rows(route).filter(row => row[5].is_empty())
    expect left.map(row => row[2..].join("|")) == expected.map(row => row[2..].join("|"))
  }
}

test "a route's trips are still named if they're each paired with another route's" {
  var sample = main_street()
  sample.trip("long", "A@8:00 A@10:00", block: "7", route: "2")
  sample.trip("a", "A@8:10 A@8:30", block: "7")
  sample.trip("b", "A@8:20 A@8:40", block: "7")
  sample.trip("other", "A@9:00 A@9:10", block: "7", route: "3")
  expect sample.rows("1").map(row => copy row[4]) == ["long", "a", "long", "b"]
}

test "a turnaround between two routes is for the one that arrives" {
  var sample = main_street()
  sample.trip("in", "B@8:00 A@8:10", block: "7")
  sample.trip("out", "E@8:10 D@8:20", block: "7", route: "2")
  expect sample.rows("1").map(row => row[2..5].join("|")) == ["Short turnaround|1|in"]
  expect sample.rows("2").is_empty()
}

test "another route's trip between two of this route's makes up no turnaround" {
  var sample = main_street()
  sample.trip("a", "B@8:00 A@8:10", block: "7")
  sample.trip("link", "A@8:10 E@8:11", block: "7", route: "2")
  sample.trip("b", "E@8:11 D@8:20", block: "7")
  expect sample.rows("1").is_empty()
}

// The lines about the files are left out, since they're for every route.
fn route_report(sample: Sample, route: Text?) -> Text {
  schedule = sample.read()
  found = Findings { ..to_route(route, schedule, sample.findings()), problems: [] }
  report.text("f", schedule, found, route: route)
}

test "a route that shares no vehicle is reported as if it were the whole feed" (feed: Messy) {
  for route in 0..3 {
    alone = route_report(feed.of_routes([route]), none).cut('\n')
    expect route_report(feed.of_routes([0, 1, 2]), "r{route}")
      == "{alone.0} on route r{route}\n{alone.1 else ""}"
  }
}

// Routes 1 and 10 share a fault, which is worse on route 10. Route 3 has none.
fn three_routes() -> Sample {
  on_meridian([
    ("1", "t1", "b1", "A@8:00 B@8:03 C@8:02 D@8:09"),
    ("10", "t2", "b2", "A@9:00 B@9:07 C@9:01"),
    ("1", "t3", "b3", "A@10:00 B@10:03 C@10:06"),
    ("10", "t4", "", "C@10:00 E@10:01"),
    ("3", "t5", "b5", "A@11:00 B@11:03 C@11:06"),
  ])
}

test "--route counts its own trips, shows its own worst, and has its own verdict" with scenarios {
  with_feeds([("f", three_routes())], () => {
    expect run_command("--route 1 f") == CommandResult {
      exit_code: 1,
      stdout: """
        f: 1 finding in 2 trips on route 1
        Note: 2 trips with no shape, measured in straight lines

        Around B, C: 1 trip
          Time goes back from B to C: 08:03, then 08:02
            trip t1, on route 1

        """,
    }

    expect run_command("--route 3 f") == CommandResult {
      stdout: """
        f: no findings in 1 trip on route 3
        Note: 1 trip with no shape, measured in straight lines

        """,
    }
  })
}

test "a finding that another route joined is split, and ordered again" with scenarios {
  sample = on_meridian([
    ("1", "t1", "b1", "A@8:03 B@8:02"),
    ("2", "t2", "b2", "B@9:00 E@13:00"),
    ("1", "t3", "b3", "E@10:03 F@10:02"),
    ("1", "t4", "b4", "E@11:05 F@11:02"),
  ])
  with_feeds([("f", sample)], () => {
    expect run_command("--list --route 1 f") == CommandResult {
      exit_code: 1,
      stdout: """
        folder,finding,kind,route,trip,stops,detail
        f,1,Time goes back,1,t3,E > F,"Time goes back from E to F: 10:03, then 10:02"
        f,1,Time goes back,1,t4,E > F,"Time goes back from E to F: 11:05, then 11:02"
        f,2,Time goes back,1,t1,A > B,"Time goes back from A to B: 08:03, then 08:02"

        """,
    }
  })
}

test "--route shows its own turnarounds and conflicts" with scenarios {
  sample = on_meridian([
    ("1", "t1", "b", "A@8:00 D@8:09"),
    ("1", "t2", "b", "D@8:05 C@8:08"),
    ("1", "t3", "b", "E@8:09 F@8:12"),
    ("1", "t4", "", "A@9:00 B@9:03"),
    ("2", "t5", "", "D@9:07 C@9:01"),
  ])
  with_feeds([("f", sample)], () => {
    expect run_command("--route 1 f") == CommandResult {
      exit_code: 1,
      stdout: """
        f: 2 findings in 4 trips on route 1
        Note: 4 trips with no shape, measured in straight lines
        Note: 1 trip with no vehicle or fixed times, not checked for conflicts

        Around D, E: 1 trip
          Short turnaround from D to E: 7,784 m in 0 min needs at least 468 km/h
            trip t1, on route 1
            block b goes from trip t1 of Mon 2027-01-04 to trip t3

        In two places at once: block b
          Trip t1 of Mon 2027-01-04, 08:00 to 08:09
            overlaps trip t2 of Mon 2027-01-04, 08:05 to 08:08

        """,
    }
  })
}

test "a vehicle that two routes need at once is reported for both, and no other" with scenarios {
  sample = on_meridian([
    ("1", "t1", "b", "A@8:00 D@8:09"),
    ("2", "t2", "b", "D@8:05 C@8:08"),
    ("3", "t3", "b", "D@12:00 A@12:09"),
  ])
  with_feeds([("f", sample)], () => {
    for route in ["1", "2"] {
      expect run_command("--route {route} f") == CommandResult {
        exit_code: 1,
        stdout: """
          f: 1 finding in 1 trip on route {route}
          Note: 1 trip with no shape, measured in straight lines

          In two places at once: block b
            Trip t1 of Mon 2027-01-04, 08:00 to 08:09
              overlaps trip t2 of Mon 2027-01-04, 08:05 to 08:08

          """,
      }

      expect run_command("--list --route {route} f") == run_command("--list f")
    }

    expect run_command("--list --route 3 f") == CommandResult { stdout: listing.header }
  })
}

test "a bad row is a finding for every route" with scenarios {
  sample =
    on_meridian([("1", "t1", "b1", "A@8:00 B@8:03"), ("2", "t2", "b2", "A@9:00 Q@9:03 C@9:06")])
  with_feeds([("f", sample)], () => {
    expect run_command("--route 1 f") == CommandResult {
      exit_code: 1,
      stdout: """
        f: 1 finding in 1 trip on route 1
        Note: 1 trip with no shape, measured in straight lines

        In the files
          stop_times.txt line 5: stop_id "Q" isn't in stops.txt

        """,
    }
  })
}

test "a route that no trip has exactly exits with 2" with scenarios {
  var sample = three_routes()
  sample.trip("night", "A@23:00 B@23:03", route: "N")
  with_feeds([("f", sample)], () => {
    for route in ["9", "0", "01", "n"] {
      stderr = "buscheck: f: there's no route \"{route}\"\n"
      expect run_command("--route {route} f") == CommandResult { exit_code: 2, stderr }
      expect run_command("--list --route {route} f")
        == CommandResult { exit_code: 2, stdout: listing.header, stderr }
    }
  })
}

test "--route counts its own accepted faults, and notes no row that another needs" with scenarios {
  known = """
    folder,kind,route,trip,stops,detail
    f,Time goes back,,,B > C,
    f,Too fast,10,t4,C > E,
    f,Long gap,1,,A > B,

    """
  with_feeds([("f", three_routes())], () => {
    write_file("known.csv", known)
    expect run_command("--accept known.csv --route 1 f") == CommandResult {
      stdout: """
        f: no findings in 2 trips on route 1
        Note: 2 trips with no shape, measured in straight lines
        Note: 1 accepted fault not shown
        Note: lines of known.csv that match nothing: 4

        """,
    }

    expect run_command("--accept known.csv --route 3 f") == CommandResult {
      stdout: """
        f: no findings in 1 trip on route 3
        Note: 1 trip with no shape, measured in straight lines
        Note: lines of known.csv that match nothing: 4

        """,
    }
  })
}

test "findings are split and ordered again after both --accept and --route" with scenarios {
  sample = on_meridian([
    ("1", "t1", "b1", "A@8:05 B@8:03"),
    ("1", "t2", "b2", "B@9:00 C@13:00"),
    ("1", "t3", "b3", "C@10:05 D@10:03"),
    ("1", "t4", "b4", "C@11:05 D@11:01"),
    ("2", "t5", "b5", "A@12:09 B@12:01 C@12:00"),
  ])
  with_feeds([("f", sample)], () => {
    write_file("known.csv", "folder,kind,route,trip,stops,detail\nf,Long gap,1,,B > C,\n")
    expect run_command("--list --accept known.csv --route 1 f") == CommandResult {
      exit_code: 1,
      stdout: """
        folder,finding,kind,route,trip,stops,detail
        f,1,Time goes back,1,t3,C > D,"Time goes back from C to D: 10:05, then 10:03"
        f,1,Time goes back,1,t4,C > D,"Time goes back from C to D: 11:05, then 11:01"
        f,2,Time goes back,1,t1,A > B,"Time goes back from A to B: 08:05, then 08:03"

        """,
    }
  })
}
