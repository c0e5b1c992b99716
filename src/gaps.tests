import ./samples { main_street }

fn report_of(calls: Str) -> List<Text> {
  var sample = main_street()
  sample.trip("t", calls)
  sample.report()
}

test "a mistyped time doesn't pass as a very slow trip" {
  expect report_of("A@14:00 B@14:03 C@14:05 D@0:00")
    == ["Around C, D: 1 trip", "Long gap from C to D: 14:05, then 24:00", "trip t, on route 1"]
  expect report_of("A@21:00 B@8:03 C@8:06 D@8:09")
    == ["Around A, B: 1 trip", "Long gap from A to B: 21:00, then 32:03", "trip t, on route 1"]
}
