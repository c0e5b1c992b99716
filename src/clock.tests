fn at(text: Str) -> Written { parse(text) else panic("{text} is a time") }

expect parse("8:05:09") == 29_109
expect parse("08:05") == 29_100
expect parse("25:10:00") == 90_600
expect parse("999:59:59") == 3_599_999

expect show_length(300) == "5 min" and show_length(90) == "1 min 30 s"

test "what isn't a time is refused" {
  text = each("", "8", "8:5", "8:60", "8:00:60", "-1:00", "+1:00", "1000:00", ":00", "8:00:00:00")
  expect parse(text) is none
}

test "a time reads back as it's shown" (time: Written) { expect parse(show(time)) == time }

fn read_after(first: Str, previous: Str, written: Str) -> Text {
  show(on_service_day(at(first), at(previous), at(written)))
}

test "a time past midnight stays on the day when the trip began" {
  expect read_after("23:30", "23:55", "00:05") == "24:05"
  expect read_after("23:30", "23:55", "24:05") == "24:05"
  expect read_after("23:30", "24:05", "00:15") == "24:15"
  expect read_after("20:00", "27:00", "09:00") == "33:00"
  expect read_after("00:05", "00:05", "00:15") == "00:15"
}

test "a mistyped time isn't taken for midnight" {
  expect read_after("08:00", "08:20", "08:10") == "08:10"
  expect read_after("08:00", "21:05", "08:10") == "08:10"
  expect read_after("20:00", "20:00", "08:05") == "08:05"
}
