import csv
import server/scenarios { CommandResult, run_command, write_file }
import ./commands { with_feeds }
import ./messy { Messy }
import ./samples { Sample, main_street, mill_lane, on_meridian }

fn refusal(contents: [u8]) -> List<Text> {
  _ = read("k.csv", contents) catch e { return e.messages }
  []
}

test "columns come in any order, and the others are ignored, even if repeated or unnamed" {
  contents = "\u{feff}why,Kind,stops,folder,trip,route,detail,why,\r\n"
    + "a,Long gap,B,f/,t,1,,b,c\r\n\r\n,Long gap, B ,f,t,1,,,\r\n"
  entry = Entry { kind: "Long gap", route: "1", trip: "t", stops: "B", detail: "" }
  known = read("k.csv", contents)
  expect known.by_folder.keys() == ["f"] and known.by_folder["f"].keys() == [entry]
  expect known.by_folder["f"][entry] == [2, 4]
}

test "each of the seven kinds can be accepted" {
  kind = each(
    "Too fast",
    "Time goes back",
    "Long gap",
    "Off the line",
    "Out of order",
    "Drawn backwards",
    "Short turnaround",
  )
  expect refusal("{listing.header}f,,{kind},,,B,").is_empty()
}

test "any other kind is refused" {
  kind = each("In the files", "In two places at once", "long gap", "Too slow")
  expect refusal("{listing.header}f,,{kind},,,B,")
    == ["k.csv line 2: kind \"{kind}\" can't be accepted"]
}

test "each row that's damaged or lacks a cell that it needs is named" {
  rows = """
    ,1,Long gap,1,t,B,
    f,1,,1,t,B,
    f,1,Long gap,1,t, ,
    f,1,Long gap,1,t,B,
    f,1,Long gap,1,t,B
    f,1,Long gap,1,t,B,Long gap at B: 08:03, then 15:00
    f,1,Long gap,1,t,B,"Long gap
    f,1,Long gap,1,t,B,
    """
  expect refusal(concat([listing.header, rows, [u8(0xe9)]])) == [
    "k.csv line 2: folder is blank",
    "k.csv line 3: kind is blank",
    "k.csv line 4: stops is blank",
    "k.csv line 6: the row has fewer cells than the header",
    "k.csv line 7: the row has more cells than the header",
    "k.csv line 8: a quote isn't closed",
    "k.csv line 9: the row isn't UTF-8",
  ]
}

test "every column but the finding is needed, once" {
  column = each("folder", "kind", "route", "trip", "stops", "detail")
  expect refusal(listing.header.replace(column, "why")) == ["k.csv has no column {column}"]
  expect refusal("{column},{listing.header}") == ["k.csv has the column {column} twice"]
  expect refusal(listing.header.replace("finding,", "")).is_empty()
  expect refusal("") == ["k.csv line 1: the file is empty, without even a header"]
}

test "accepted rows that are wrong or missing exit with 2 before anything else" with scenarios {
  sample = on_meridian([("1", "t1", "b", "A@8:00 B@8:09"), ("1", "t2", "b", "B@8:05 C@8:08")])
  with_feeds([("f", sample)], () => {
    write_file(
      "known.csv",
      listing.header + "f,1,Long gap,1,t1,B,\nf,2,In two places at once,1,t1,,\n",
    )
    for option in ["", "--list"] {
      expect run_command("{option} --accept known.csv gone f") == CommandResult {
        exit_code: 2,
        stderr: "buscheck: known.csv line 3: kind \"In two places at once\" can't be accepted\n",
      }

      expect run_command("{option} --accept lost.csv gone f")
        == CommandResult { exit_code: 2, stderr: "buscheck: lost.csv: no such file or folder\n" }
    }
  })
}

test "an accepted row with an extra cell is refused, even if that's blank" with scenarios {
  with_feeds([("f", on_meridian([("1", "t1", "b1", "A@8:00 C@12:00")]))], () => {
    write_file("known.csv", "folder,kind,route,trip,stops,detail\nf,Long gap,1,t1,A > C,,\n")
    expect run_command("--accept known.csv f") == CommandResult {
      exit_code: 2,
      stderr: "buscheck: known.csv line 2: the row has more cells than the header\n",
    }
  })
}

fn sifted(sample: Sample, rows: Str, folder: Str = "f") -> Sifted {
  sift(read("k.csv", listing.header + rows), folder, sample.read(), sample.findings())
}

fn notes_on(sample: Sample, result: Sifted, route: Text? = none) -> List<Text> {
  report.accepted_notes(sample.read(), result.accepted, route)
}

// What a planner does to a row. The columns are numbered as in the list.
type Column = Int where it == 0 or 3 <= it <= 6
type Wildcard = Int where it is 3 | 4 | 6
type Change = blank(Wildcard) | mistype(Column) | other_kind
type Changes = List<Change> where it.size <= 3
data Kept { row: u8, changes: Changes }

fn changed(take row: List<Text>, changes: [Change]) -> List<Text> {
  for change in changes {
    match change {
      :blank(column) => row[column] = ""
      :mistype(column) => row[column] += "x"
      :other_kind => row[2] = if row[2] == "Long gap" { "Too fast" } else { "Long gap" }
    }
  }

  row
}

// The folder, kind and stops have to be the same, and so do the route, trip and detail unless the
// kept row's are blank.
fn model_accepts(kept: [Text], listed: [Text]) -> Bool {
  [0, 2, 5].all(column => kept[column] == listed[column])
    and [3, 4, 6].all(column => kept[column].is_empty() or kept[column] == listed[column])
}

// The findings' numbers and their order may change.
fn contents_of(rows: [List<Text>]) -> List<Text> { rows.map(row => row[2..].join("|")).sorted() }

test "accepting hides just the listed rows that match, and the notes say so" (
  feed: Messy,
  picks: [Kept],
) {
  sample = feed.sample()
  listed = sample.rows()
  around = listed.filter(row => not row[5].is_empty())
  if around.is_empty() { return }

  kept = picks.map(pick => changed(around[Int(pick.row) % around.size], pick.changes))
  var file = csv.Writer.for_programs(',')
  for row in kept { file.write_row(row) }
  route: Text? = each(none, "r0", "r1")
  result = sifted(sample, file.take_text())

  left = listed.filter(row => not kept.any(own => model_accepts(own, row)))
  expect contents_of(sample.rows_for(result.findings)) == contents_of(left)

  var expected = List<Text>(), unused = List<Text>()
  hidden = listed.count(row => (route is none or route == row[3]) and not left.has(row))
  if hidden > 0 {
    expected.push("Note: {hidden.with_noun("accepted fault")} not shown")
  }

  for index, own in kept {
    if own[0] == "f" and not listed.any(row => model_accepts(own, row)) {
      unused.push("{index + 2}")
    }
  }

  if not unused.is_empty() {
    expected.push("Note: lines of k.csv that match nothing: {unused.join(", ")}")
  }

  expect notes_on(sample, result, route) == expected
}

test "a row that matches nothing changes no finding, nor their order" (feed: Messy) {
  sample = feed.sample()
  expect sifted(sample, "f,,Long gap,,,nowhere,").findings == sample.findings()
}

test "a list accepts its own faults, whatever their names" (name: Text, sign: u8) {
  // A feed's cell can't span lines, and is only an id if it isn't blank.
  odd = ["", "=", "'=", " -", "'", "\u{1b}", "\""][Int(sign) % 7] + name + "."
  id = "\"{odd.replace("\"", "\"\"").replace("\n", "").replace("\r", "")}\""
  var sample = main_street()
  sample.row(:stops, "{id},{id},0,0")
  sample.row(:trips, "{id},{id},,daily,")
  sample.row(:stop_times, "{id},1,{id},8:05,8:00\n{id},2,A,8:10,8:10")
  folder = odd + each("", " ", "/", "\t")
  result = sifted(sample, listing.text(folder, sample.read(), sample.findings()), folder)
  expect result.findings.count() == 0
    and notes_on(sample, result) == ["Note: 1 accepted fault not shown"]
}

test "a row still matches if a spreadsheet has dropped its marks" {
  var sample = main_street()
  sample.stop("@X", 0)
  sample.row(:trips, "-1,=t,,daily,")
  sample.row(:stop_times, "=t,1,@X,8:05,8:00\n=t,2,A,8:10,8:10")
  expect sifted(sample, "+f,,Time goes back,-1,=t,@X,", "+f").findings.count() == 0
}

test "accepting the row of a trip that has one fault twice hides both" {
  var sample = main_street()
  sample.trip("t", "A@8:00-12:00 B@12:05 A@12:10-17:00 B@17:05")
  result = sifted(sample, "f,1,Long gap,1,t,A,\"Long gap at A: 12:10, then 17:00\"")
  expect result.findings.count() == 0
    and notes_on(sample, result) == ["Note: 1 accepted fault not shown"]
}

test "what's accepted leaves the list, and a blank trip matches any" with scenarios {
  with_feeds([("f", mill_lane())], () => {
    row = "f,9,Off the line,1,,B,Off the line at Mill Lane (B): 277 m from shape L\n"
    write_file("known.csv", listing.header + row)
    expect run_command("--list --accept known.csv f") == CommandResult {
      exit_code: 1,
      stdout: """
        folder,finding,kind,route,trip,stops,detail
        f,1,Off the line,2,t2,B,Off the line at Mill Lane (B): 346 m from shape M
        f,1,Too fast,1,t3,A > B > C,"Too fast from A to C: 4,448 m from 10:00 to 10:01 needs at least 134 km/h"

        """,
    }
  })
}

test "the worst trip that's left is shown, and rows that match nothing are noted" with scenarios {
  sample = on_meridian([
    ("1", "t1", "a", "A@8:00 B@8:03-15:00 C@15:03"),
    ("2", "t2", "b", "A@8:00 B@8:03-13:00 C@13:03"),
    ("2", "t3", "c", "A@8:00 B@8:03-12:00 C@12:03"),
    ("2", "t4", "d", "A@8:00 B@8:03 C@8:06"),
  ])
  known = """
    folder,finding,kind,route,trip,stops,detail
    f,1,Long gap,1,t1,B,"Long gap at B: 08:03, then 15:00"
    f,1,Long gap,2,t2,B,"Long gap at B: 08:03, then 12:30"
    f,1,Long gap,2,t4,B,"Long gap at B: 08:03, then 12:00"

    """
  with_feeds([("f", sample)], () => {
    write_file("known.csv", known)
    expect run_command("--accept known.csv f") == CommandResult {
      exit_code: 1,
      stdout: """
        f: 1 finding in 4 trips
        Note: 4 trips with no shape, measured in straight lines
        Note: 1 accepted fault not shown
        Note: lines of known.csv that match nothing: 3, 4

        Around B: 2 trips
          Long gap at B: 08:03, then 13:00
            trip t2 and 1 more trip, on route 2

        """,
    }
  })
}

test "a row is only for its own folder, which is clean once nothing is left" with scenarios {
  first = ("1", "t1", "a", "A@8:00 B@8:03-15:00 C@15:03")
  north = on_meridian([first, ("2", "t2", "b", "A@8:00 B@8:03-13:00 C@13:03")])
  known = """
    why,kind,stops,folder,trip,route,detail
    school bus waits,Long gap,B,north/,,,
    not checked today,Long gap,B,west,,,

    """
  with_feeds([("north", north), ("south", on_meridian([first]))], () => {
    write_file("known.csv", known)
    expect run_command("--accept known.csv north//").exit_code == 0
    expect run_command("--list --accept known.csv north")
      == CommandResult { stdout: listing.header }
    expect run_command("--accept known.csv north south") == CommandResult {
      exit_code: 1,
      stdout: """
        north: no findings in 2 trips
        Note: 2 trips with no shape, measured in straight lines
        Note: 2 accepted faults not shown

        south: 1 finding in 1 trip
        Note: 1 trip with no shape, measured in straight lines

        Around B: 1 trip
          Long gap at B: 08:03, then 15:00
            trip t1, on route 1

        """,
    }
  })
}

test "a finding splits if the fault that joined it is accepted" with scenarios {
  sample = on_meridian([
    ("1", "t1", "a", "A@8:05 B@8:03"),
    ("2", "t2", "b", "B@8:00 C@12:00"),
    ("3", "t3", "c", "C@9:05 D@9:03"),
    ("3", "t4", "d", "C@10:05 D@10:01"),
  ])
  with_feeds([("f", sample)], () => {
    write_file("known.csv", listing.header + "f,1,Long gap,2,t2,B > C,\n")
    expect run_command("--accept known.csv f") == CommandResult {
      exit_code: 1,
      stdout: """
        f: 2 findings in 4 trips
        Note: 4 trips with no shape, measured in straight lines
        Note: 3 trips with no vehicle or fixed times, not checked for conflicts
        Note: 1 accepted fault not shown

        Around C, D: 2 trips
          Time goes back from C to D: 10:05, then 10:01
            trip t4 and 1 more trip, on route 3

        Around A, B: 1 trip
          Time goes back from A to B: 08:05, then 08:03
            trip t1, on route 1

        """,
    }
  })
}
