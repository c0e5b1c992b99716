import server/scenarios { CommandResult, run_command }
import ./clock
import ./commands { with_feeds }
import ./samples { Sample, main_street, on_meridian, report_of }

test "a mistyped time doesn't pass as a very slow trip" {
  expect report_of("A@14:00 B@14:03 C@14:05 D@0:00")
    == ["Around C, D: 1 trip", "Long gap from C to D: 14:05, then 24:00", "trip t, on route 1"]
  expect report_of("A@21:00 B@8:03 C@8:06 D@8:09")
    == ["Around A, B: 1 trip", "Long gap from A to B: 21:00, then 32:03", "trip t, on route 1"]
}

test "a gap passes over stops that have no time, and midnight makes none" {
  expect report_of("A@23:50 B C@0:05 D@0:10").is_empty()
  expect report_of("A@21:00 B C@8:06 D@8:09").first_items(2)
    == ["Around A, B, C: 1 trip", "Long gap from A to C: 21:00, then 32:06"]
}

test "a gap comes after the trip's other running faults, on the same stretch" {
  expect report_of("A@14:00 B@0:00 C@14:05 D@14:08") == [
    "Around B: 1 trip",
    "Time goes back from B to C: 24:00, then 14:05",
    "trip t, on route 1",
    "Long gap from A to B: 14:00, then 24:00",
    "trip t, on route 1",
  ]
}

test "trips that share a gap are counted, and the longest is shown" {
  var sample = main_street()
  sample.trip("t1", "A@8:00 B@11:01")
  sample.trip("t2", "C@8:00 D@8:03-11:05 C@11:08")
  sample.trip("t3", "C@9:00 D@9:03-19:03 C@19:06")
  expect sample.report() == [
    "Around D: 2 trips",
    "Long gap at D: 09:03, then 19:03",
    "trip t3 and 1 more trip, on route 1",
  ]
}

test "the wait between two trips is no gap, and a trip with a gap still holds its vehicle" {
  var sample = main_street()
  sample.trip("a", "A@6:00 B@6:10", block: "7")
  sample.trip("b", "B@18:00 A@18:10", block: "7")
  expect sample.report().is_empty()

  sample.trip("c", "B@8:00 B@18:05", block: "7")
  expect sample.report().has("Long gap from B to B: 08:00, then 18:05")
  expect sample.report().last() == "overlaps trip b of Mon 2027-01-04, 18:00 to 18:10"
}

test "a call that's left out doesn't make up a gap, or hide one between its neighbors" {
  unknown: List<Text> = ["In the files", `stop_times.txt line 3: stop_id "X" isn't in stops.txt`]
  expect report_of("A@8:00 X@10:00 C@12:00") == unknown
  expect report_of("A@8:00 X@8:03 C@12:00").has("Long gap from A to C: 08:00, then 12:00")
}

test "a time that can't be read makes up no gap, and the trip's other gaps stay" with scenarios {
  sample = on_meridian([("1", "t1", "b1", "A@8:00 B@1o:00:00 C@12:00 D@16:00")])
  with_feeds([("f", sample)], () => {
    expect run_command("f") == CommandResult {
      exit_code: 1,
      stdout: """
        f: 3 findings in 1 trip
        Note: 1 trip with no shape, measured in straight lines

        In the files
          stop_times.txt line 3: arrival_time "1o:00:00" isn't a time
          stop_times.txt line 3: departure_time "1o:00:00" isn't a time

        Around C, D: 1 trip
          Long gap from C to D: 12:00, then 16:00
            trip t1, on route 1

        """,
    }
  })
}

test "a departure starts a gap even if its arrival can't be read" with scenarios {
  sample = on_meridian([("1", "t1", "b1", "A@4:00 B@o8:00:00-8:00 C@12:00")])
  with_feeds([("f", sample)], () => {
    expect run_command("f") == CommandResult {
      exit_code: 1,
      stdout: """
        f: 2 findings in 1 trip
        Note: 1 trip with no shape, measured in straight lines

        In the files
          stop_times.txt line 3: arrival_time "o8:00:00" isn't a time

        Around B, C: 1 trip
          Long gap from B to C: 08:00, then 12:00
            trip t1, on route 1

        """,
    }
  })
}

test "a call that's left out for its number makes up no gap, and hides none" with scenarios {
  var sample = on_meridian([("1", "t1", "b1", ""), ("1", "t2", "b2", ""), ("1", "t3", "b3", "")])
  sample.row(:stop_times, "t1,1,A,8:00,8:00\nt1,1,B,10:00,10:00\nt1,3,C,12:00,12:00")
  sample.row(:stop_times, "t2,1,A,8:00,8:00\nt2,x,B,10:00,10:00\nt2,3,C,12:00,12:00")
  sample.row(:stop_times, "t3,1,A,8:00,8:00\nt3,1,B,8:05,8:05\nt3,3,C,11:30,11:30")
  with_feeds([("f", sample)], () => {
    expect run_command("f") == CommandResult {
      exit_code: 1,
      stdout: """
        f: 4 findings in 3 trips
        Note: 3 trips with no shape, measured in straight lines

        In the files
          stop_times.txt line 3: trip "t1" has stop_sequence 1 twice
          stop_times.txt line 6: stop_sequence "x" isn't a whole number
          stop_times.txt line 9: trip "t3" has stop_sequence 1 twice

        Around A, C: 1 trip
          Long gap from A to C: 08:00, then 11:30
            trip t3, on route 1

        """,
    }
  })
}

test "a misnumbered call may fill a gap wherever the numbers skip" with scenarios {
  var sample = on_meridian([("1", "tens", "b1", ""), ("1", "ones", "b2", "")])
  for (trip, step) in [("tens", 10), ("ones", 1)] {
    for index, call in ["A,8:00,8:00", "B,12:00,12:00", "C,12:10,12:10"] {
      sample.row(:stop_times, "{trip},{(index + 1) * step},{call}")
    }

    sample.row(:stop_times, "{trip},x,D,10:00,10:00")
  }

  with_feeds([("f", sample)], () => {
    expect run_command("--list f") == CommandResult {
      exit_code: 1,
      stdout: """
        folder,finding,kind,route,trip,stops,detail
        f,1,In the files,,,,"stop_times.txt line 5: stop_sequence ""x"" isn't a whole number (and 1 more row)"
        f,2,Long gap,1,ones,A > B,"Long gap from A to B: 08:00, then 12:00"

        """,
    }
  })
}

// The seconds from one of a trip's times to the next.
table Step      | seconds: Int {
  back          | -600
  same          | 0
  short         | 300
  half_limit    | 91 * 60
  longest_fine  | 181 * 60
  a_second_more | 181 * 60 + 1
  hours         | 600 * 60
}

// A call at a stop that isn't in stops.txt is `left_out`.
type Kind = on_line | off_line | untimed | left_out
data DrawnCall { kind: Kind, drive: Step, wait: Step }
type DrawnCalls = List<DrawnCall> where it.size <= 7

// An arrival or a departure, as the file has it.
data Written { stop: Int, time: clock.Time, is_left_out: Bool, is_unreadable: Bool = false }

// Takes every two times that are checked and have no other such time between them, nor one that
// can't be read.
fn expected_gaps(times: [Written]) -> List<Text> {
  var lines = List<Text>()
  for from, start in times {
    if start.is_left_out or start.is_unreadable { continue }
    to = from + 1 + (times[from + 1..].find_where(next => not next.is_left_out) else continue)
    if times[from..to + 1].any(each => each.is_unreadable) { continue }
    end = times[to]
    steps = List.filled_by(to - from, i => times[from + i + 1].time - times[from + i].time)
    if end.time - start.time > 181 * 60 and steps.any(seconds => seconds > 181 * 60) {
      place = if start.stop == end.stop {
        "at s{end.stop}"
      } else {
        "from s{start.stop} to s{end.stop}"
      }

      lines.push("Long gap {place}: {clock.show(start.time)}, then {clock.show(end.time)}")
    }
  }

  lines
}

test "just the gaps over the limit are reported, whatever else is wrong with the trip" (
  calls: DrawnCalls,
) {
  var sample = Sample.new(), times = List<Written>(), text = "", now = 20 * 3600
  sample.shape("S", [(0, 0), (7000, 0)])
  for n, call in calls {
    if call.kind is not :left_out {
      sample.stop("s{n}", n * 1000, if call.kind is :off_line { 500 } else { 0 })
    }

    text.add(" s{n}")
    if call.kind is :untimed { continue }
    for (step, mark) in [(call.drive, "@"), (call.wait, "-")] {
      now += step.seconds
      text.add("{mark}{clock.show(now)}")
      times.push(Written { stop: n, time: now, is_left_out: call.kind is :left_out })
    }
  }

  sample.trip("t", text, shape: "S")
  expect sample.report().filter(line => line.starts_with("Long gap")).sorted()
    == expected_gaps(times).sorted()
}

type Number = own | repeated | unreadable

// What's wrong with a row of stop_times.txt.
table Damage       | number: Number | has_stop: Bool | bad_arrival: Bool | bad_departure: Bool {
  sound            | :own           | true           | false             | false
  unknown_stop     | :own           | false          | false             | false
  repeated         | :repeated      | true           | false             | false
  unnumbered       | :unreadable    | true           | false             | false
  arrival          | :own           | true           | true              | false
  departure        | :own           | true           | false             | true
  both_times       | :own           | true           | true              | true
  stop_and_time    | :own           | false          | false             | true
  repeat_and_time  | :repeated      | true           | true              | false
  number_and_times | :unreadable    | true           | true              | true
}

type Onward = Step where it is not :back
data DamagedCall { damage: Damage, drive: Onward, wait: Onward }
type DamagedCalls = List<DamagedCall> where it.size <= 7

// Returns a trip's rows, and the gaps that they should have. `numbers` has each call's
// stop_sequence.
fn rows_and_gaps(calls: [DamagedCall], numbers: [Text]) -> (List<Text>, List<Text>) {
  var rows = List<Text>(), times = List<Written>(), now = 20 * 3600
  for n, call in calls {
    damage = call.damage
    is_left_out = not damage.has_stop or damage.number is not :own
    var row = "t,{numbers[n]},{if damage.has_stop { "s{n}" } else { "gone" }}"
    for (step, is_unreadable) in [
      (call.drive, damage.bad_arrival),
      (call.wait, damage.bad_departure),
    ] {
      now += step.seconds
      row.add(",{clock.show(now)}{if is_unreadable { "o" } else { "" }}")
      times.push(Written { stop: n, time: now, is_left_out, is_unreadable })
    }

    rows.push(row)
  }

  (rows, expected_gaps(times).sorted())
}

fn gaps_in(rows: [Text]) -> List<Text> {
  var sample = Sample.new()
  for n in 0..8 { sample.stop("s{n}", n * 1000) }
  sample.trip("t", "")
  for row in rows { sample.row(:stop_times, row) }
  sample.report().filter(line => line.starts_with("Long gap")).sorted()
}

const first_call = DamagedCall { damage: :sound, drive: :same, wait: :same }

test "a damaged row makes up no gap, and hides none that it isn't in" (later: DamagedCalls) {
  // The numbers may skip one for a row that has lost its own, or run straight on.
  skipped = each(0, 1)
  calls = [first_call] + later
  var numbers = List<Text>(), last = 0, next = 0
  for call in calls {
    number = call.damage.number
    if number is :own { last = next }
    next += if number is :own { 1 } else { skipped }
    numbers.push(if number is :unreadable { "x" } else { "{last}" })
  }

  (rows, expected) = rows_and_gaps(calls, numbers)
  expect gaps_in(rows) == expected
}

type Misnumbered = DamagedCall where it.damage is :sound | :repeated | :unnumbered | :unknown_stop
type ShuffledCalls = List<(Misnumbered, u8)> where it.size <= 7

test "a call's times fill its own gap, wherever its number or the file puts it" (
  later: ShuffledCalls,
) {
  // The first row stays first, so it's never the one that's left out for having its number.
  calls = [first_call] + later.map(call => call.0)
  numbers = List.filled_by(calls.size, n => match calls[n].damage.number {
    :own => "{n}"
    :repeated => "0"
    :unreadable => "x"
  })

  (rows, expected) = rows_and_gaps(calls, numbers)
  order = List.filled_by(later.size, n => n).sorted_by(n => later[n].1)
  expect gaps_in([rows[0]] + order.map(n => rows[n + 1])) == expected
}

test "a call with no number is read past midnight, even if its row comes first" {
  expect gaps_in(["t,x,s1,0:00,0:00", "t,1,s0,22:00,22:00", "t,3,s2,2:00,2:00"]).is_empty()
}

test "a gap between rows that follow each other stays, whatever times a damaged row has" {
  row = each("t,x,s3,10:00,10:00", "t,3,s3,10:00,10:00", "t,,s3,1o:00,", "t,4,s3,1o:00,")
  rows: List<Text> = ["t,1,s0,8:00,8:00", "t,2,s1,12:00,12:00", "t,3,s2,12:10,12:10", row]
  expect gaps_in(rows) == ["Long gap from s0 to s1: 08:00, then 12:00"]
}

test "a row with neither a number nor a time hides no gap in a file that's out of order" {
  rows: List<Text> = ["t,4,s3,16:00,16:00", "t,3,s2,8:10,8:10", "t,x,s1,?,?", "t,1,s0,8:00,8:00"]
  expect gaps_in(rows) == ["Long gap from s2 to s3: 08:10, then 16:00"]
}

test "a row whose number can't be read is reported just for that" {
  var sample = main_street()
  sample.trip("t", "A@8:00 B@8:05")
  sample.row(:stop_times, "t,x,gone,1o:00,1o:00")
  expect sample.report()
    == ["In the files", `stop_times.txt line 4: stop_sequence "x" isn't a whole number`]
}
