import ./samples { Sample, main_street }

fn lines_of(sample: Sample, name: Str = "f") -> List<Text> {
  text(name, sample.read(), sample.findings()).lines().map(line => "{line}")
}

test "no cell can run as a formula or control the terminal, and no other is marked" {
  sign = each("=", "+", "-", "@")
  var sample = main_street()
  sample.row(:stops, "{sign}X,\"Pier, {sign}2\",0,0")
  sample.row(:trips, "{sign}1,t\u{1b}{sign},,daily,")
  sample.row(:stop_times, "t\u{1b}{sign},1,{sign}X,8:05,8:00\nt\u{1b}{sign},2,A,8:10,8:10")
  detail = "\"Time goes back at Pier, {sign}2 ({sign}X): 08:05, then 08:00\""
  expect lines_of(sample, "{sign}f\n")
    == ["'{sign}f\u{fffd},1,Time goes back,'{sign}1,t\u{fffd}{sign},'{sign}X,{detail}"]
}

test "a turnaround's rows are in the order of trips.txt, and an overlap's in that of time" {
  var sample = main_street()
  sample.trip("late", "B@12:00 A@12:10", block: "7")
  sample.trip("last", "E@12:10 D@12:20", block: "7")
  sample.trip("early", "B@8:00 A@8:10", block: "7")
  sample.trip("next", "E@8:10 D@8:20", block: "7")
  sample.trip("second", "A@9:05 B@9:15", block: "8")
  sample.trip("first", "A@9:00 B@9:10", block: "8")
  expect lines_of(sample).map(line => "{line.split(',').get(4) else ""}")
    == ["late", "early", "first", "second"]
}

test "a trip that has one fault twice has one row, with its worst figures" {
  var sample = main_street()
  sample.trip("t", "A@8:00-12:00 B@12:05 A@12:10-17:00 B@17:05")
  expect lines_of(sample) == ["f,1,Long gap,1,t,A,\"Long gap at A: 12:10, then 17:00\""]
}
