import ./clock
import ./samples { Sample, main_street }

fn report_of(calls: Str) -> List<Text> {
  var sample = main_street()
  sample.trip("t", calls)
  sample.report()
}

test "a mistyped time doesn't pass as a very slow trip" {
  expect report_of("A@14:00 B@14:03 C@14:05 D@0:00")
    == ["Around C, D: 1 trip", "Long gap from C to D: 14:05, then 24:00", "trip t, on route 1"]
  expect report_of("A@21:00 B@8:03 C@8:06 D@8:09")
    == ["Around A, B: 1 trip", "Long gap from A to B: 21:00, then 32:03", "trip t, on route 1"]
}

// The seconds from one of a trip's times to the next.
table Step      | seconds: Int {
  back          | -600
  same          | 0
  short         | 300
  half_limit    | 91 * 60
  longest_fine  | 181 * 60
  a_second_more | 181 * 60 + 1
  hours         | 600 * 60
}

// A call at a stop that isn't in stops.txt is `left_out`.
type Kind = on_line | off_line | untimed | left_out
data DrawnCall { kind: Kind, drive: Step, wait: Step }
type DrawnCalls = List<DrawnCall> where it.size <= 7

// An arrival or a departure, as the file has it.
data Written { stop: Int, time: clock.Time, is_left_out: Bool }

// Takes every two times that are checked and have no other such time between them.
fn expected_gaps(times: [Written]) -> List<Text> {
  var lines = List<Text>()
  for from, start in times {
    if start.is_left_out { continue }
    to = from + 1 + (times[from + 1..].find_where(next => not next.is_left_out) else continue)
    end = times[to]
    steps = List.filled_by(to - from, i => times[from + i + 1].time - times[from + i].time)
    if end.time - start.time > 181 * 60 and steps.any(seconds => seconds > 181 * 60) {
      place = if start.stop == end.stop {
        "at s{end.stop}"
      } else {
        "from s{start.stop} to s{end.stop}"
      }

      lines.push("Long gap {place}: {clock.show(start.time)}, then {clock.show(end.time)}")
    }
  }

  lines
}

test "just the gaps over the limit are reported, whatever else is wrong with the trip" (
  calls: DrawnCalls,
) {
  var sample = Sample.new(), times = List<Written>(), text = "", now = 20 * 3600
  sample.shape("S", [(0, 0), (7000, 0)])
  for n, call in calls {
    if call.kind is not :left_out {
      sample.stop("s{n}", n * 1000, if call.kind is :off_line { 500 } else { 0 })
    }

    text.add(" s{n}")
    if call.kind is :untimed { continue }
    for (step, mark) in [(call.drive, "@"), (call.wait, "-")] {
      now += step.seconds
      text.add("{mark}{clock.show(now)}")
      times.push(Written { stop: n, time: now, is_left_out: call.kind is :left_out })
    }
  }

  sample.trip("t", text, shape: "S")
  expect sample.report().filter(line => line.starts_with("Long gap")).sorted()
    == expected_gaps(times).sorted()
}
