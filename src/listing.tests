import server/scenarios { CommandResult, run_command }
import ./commands { with_feeds }
import ./messy { Messy }
import ./samples { Sample, main_street, mill_lane, on_meridian }

fn lines_of(sample: Sample, name: Str = "f") -> List<Text> {
  text(name, sample.read(), sample.findings()).lines().map(line => "{line}")
}

test "no cell can run as a formula or control the terminal, and no other is marked" {
  sign = each("=", "+", "-", "@")
  var sample = main_street()
  sample.row(:stops, "{sign}X,\"Pier, {sign}2\",0,0")
  sample.row(:trips, "{sign}1,t\u{1b}{sign},,daily,")
  sample.row(:stop_times, "t\u{1b}{sign},1,{sign}X,8:05,8:00\nt\u{1b}{sign},2,A,8:10,8:10")
  detail = "\"Time goes back at Pier, {sign}2 ({sign}X): 08:05, then 08:00\""
  expect lines_of(sample, "{sign}f\n")
    == ["'{sign}f\u{fffd},1,Time goes back,'{sign}1,t\u{fffd}{sign},'{sign}X,{detail}"]
}

test "a turnaround's rows are in the order of trips.txt, and an overlap's in that of time" {
  var sample = main_street()
  sample.trip("late", "B@12:00 A@12:10", block: "7")
  sample.trip("last", "E@12:10 D@12:20", block: "7")
  sample.trip("early", "B@8:00 A@8:10", block: "7")
  sample.trip("next", "E@8:10 D@8:20", block: "7")
  sample.trip("second", "A@9:05 B@9:15", block: "8")
  sample.trip("first", "A@9:00 B@9:10", block: "8")
  expect lines_of(sample).map(line => "{line.split(',').get(4) else ""}")
    == ["late", "early", "first", "second"]
}

test "a trip that has one fault twice has one row, with its worst figures" {
  var sample = main_street()
  sample.trip("t", "A@8:00-12:00 B@12:05 A@12:10-17:00 B@17:05")
  expect lines_of(sample) == ["f,1,Long gap,1,t,A,\"Long gap at A: 12:10, then 17:00\""]
}

// Returns the lines of each finding, without their indents.
fn reported(sample: Sample) -> List<List<Text>> {
  var found = List<List<Text>>()
  for block in sample.whole_report().split_text("\n\n").list()[1..] {
    lines = block.lines().map(line => "{line.trim()}")
    if lines[0] == "In the files" {
      for line in lines[1..] { found.push([lines[0], line]) }
    } else {
      found.push(lines)
    }
  }

  found
}

// Reads the count from a line such as "trip t1 and 2 more trips, on route r0".
fn trips_counted(line: Str) -> Int {
  1 + (line.cut_text(" and ").1.map(rest => rest.cut(' ').0.to_int() else panic("a count")) else 0)
}

// Checks the rows of a finding that starts with "Around".
fn check_stretch(lines: [Text], rows: [List<Text>]) {
  expect lines[0].ends_with(": {Set.of(rows.map(row => row[4][..])).size.with_noun("trip")}")

  var done = 0, what = ""
  for line in lines[1..] {
    if line.starts_with("trip ") {
      own = rows[done..done + trips_counted(line)]
      done += own.size
      expect own.all(row => what.starts_with(row[2]) and row[5] == own[0][5])
      expect own.map(row => row[4][..]) == Set.of(own.map(row => row[4][..])).keys().sorted()
      expect own.all(row => line.contains(row[3]))

      worst = own.first_where(row => line.starts_with("trip {row[4]}")) else panic("it has a row")
      expect worst[6].cut(';').0 == what.cut_text(" (also ").0
    } else if not line.starts_with("by way of") {
      what = line
    }
  }

  expect done == rows.size
}

test "the list has the report's findings, and a row for each trip that they count" (feed: Messy) {
  sample = feed.sample()
  (rows, findings) = (sample.rows(), reported(sample))
  groups = rows.chunks_by(row => row[1][..]).list()
  expect groups.map(group => group[0][1].to_int() else 0)
    == List.filled_by(findings.size, i => i + 1)
  for index, lines in findings {
    (heading, group) = (lines[0], groups[index])
    if heading == "In the files" {
      expect group.map(row => row[2..].join("|")) == ["In the files||||{lines[1]}"]
    } else if heading.strip_prefix("In two places at once: ") is some(vehicle) {
      expect group.size == lines.size - 1
      for at, row in group {
        first = at / 2 * 2 + 1
        expect row[2] == "In two places at once" and row[5].is_empty()
        expect row[6] == "{vehicle}: {lines[first]} {lines[first + 1]}"
        expect lines[at + 1].contains("rip {row[4]} of ")
      }
    } else {
      check_stretch(lines, group)
    }
  }
}

test "a trip's details are what the report says of that trip by itself" (feed: Messy) {
  rows = feed.sample().rows().filter(row => not row[5].is_empty() and row[2] != "Short turnaround")
  for index, _ in feed.trips {
    stretches = reported(feed.only(index)).filter(lines => lines[0].starts_with("Around"))
    alone = stretches.flat_map(lines => copy lines[1..]).filter(line => {
      not ["trip ", "by way of", "Also around"].any(start => line.starts_with(start))
    })

    expect rows.filter(row => row[4] == "t{index}").map(row => copy row[6]).sorted()
      == alone.sorted()
  }
}

fn every_sort_of_finding() -> Sample {
  on_meridian([
    ("1", "t1", "b", "A@8:00 B@8:03 C@8:02 D@8:09"),
    ("1", "t2", "b", "D@8:05 C@8:08"),
    ("2", "t3", "b", "E@8:09 F@8:12"),
    ("2", "t4", "c", "A@9:00 Q@9:01 B@9:07 C@9:01"),
  ])
}

test "--list has rows for bad files, faults, turnarounds and overlaps" with scenarios {
  with_feeds([("f", every_sort_of_finding())], () => {
    expect run_command("--list f") == CommandResult {
      exit_code: 1,
      stdout: """
        folder,finding,kind,route,trip,stops,detail
        f,1,In the files,,,,"stop_times.txt line 11: stop_id ""Q"" isn't in stops.txt"
        f,2,Time goes back,1,t1,B > C,"Time goes back from B to C: 08:03, then 08:02"
        f,2,Time goes back,2,t4,B > C,"Time goes back from B to C: 09:07, then 09:01"
        f,3,Short turnaround,1,t1,D > E,"Short turnaround from D to E: 7,784 m in 0 min needs at least 468 km/h; block b goes from trip t1 of Mon 2027-01-04 to trip t3"
        f,4,In two places at once,1,t1,,"block b: Trip t1 of Mon 2027-01-04, 08:00 to 08:09 overlaps trip t2 of Mon 2027-01-04, 08:05 to 08:08"
        f,4,In two places at once,1,t2,,"block b: Trip t1 of Mon 2027-01-04, 08:00 to 08:09 overlaps trip t2 of Mon 2027-01-04, 08:05 to 08:08"

        """,
    }
  })
}

test "--list has one header, whatever becomes of the folders" with scenarios {
  north = on_meridian([("1", "t1", "b", "A@8:00 B C@12:00")])
  east = on_meridian([("1", "t1", "b", "A@8:00 B@8:03")])
  south = on_meridian([("7", "t9", "b", "A@8:00 B@8:03-8:02 C@8:06")])
  with_feeds([("north", north), ("east", east), ("south", south)], () => {
    header = "folder,finding,kind,route,trip,stops,detail\n"
    stderr = "buscheck: west: no such folder\n"
    expect run_command("--list east") == CommandResult { stdout: header }
    expect run_command("--list west") == CommandResult { exit_code: 2, stdout: header, stderr }
    expect run_command("--list north east west south") == CommandResult {
      exit_code: 2,
      stdout: """
        folder,finding,kind,route,trip,stops,detail
        north,1,Long gap,1,t1,A > B > C,"Long gap from A to C: 08:00, then 12:00"
        south,1,Time goes back,7,t9,B,"Time goes back at B: 08:03, then 08:02"

        """,
      stderr,
    }
  })
}

test "--list gives each trip its own figures and shape" with scenarios {
  with_feeds([("f", mill_lane())], () => {
    expect run_command("--list f") == CommandResult {
      exit_code: 1,
      stdout: """
        folder,finding,kind,route,trip,stops,detail
        f,1,Off the line,1,t1,B,Off the line at Mill Lane (B): 277 m from shape L
        f,1,Off the line,2,t2,B,Off the line at Mill Lane (B): 346 m from shape M
        f,1,Off the line,1,t3,B,Off the line at Mill Lane (B): 277 m from shape L
        f,1,Too fast,1,t3,A > B > C,"Too fast from A to C: 4,448 m from 10:00 to 10:01 needs at least 134 km/h"

        """,
    }
  })
}
