// Times as a schedule writes them: seconds from the start of the trip's service day.

pub const day = 86_400

// An hour has at most three digits, and passing midnight can add one day.
pub type Written = Int where 0 <= it < 1000 * 3600
pub type Time = Int where 0 <= it < 1000 * 3600 + day

// Reads H:MM:SS or H:MM. The hour may be 24 or more.
pub fn parse(text: Str) -> Written? {
  (hours, some(rest)) = text.cut(':') else return none
  (minutes, seconds) = rest.cut(':')
  if hours.size > 3 { return none }
  whole_hours = try hours.parse_digits(10)
  Written.of(
    Int(whole_hours) * 3600 + try sixtieths(minutes) * 60 + try sixtieths(seconds else "00")
  )
}

fn sixtieths(text: Str) -> Int? {
  number = try text.parse_digits(10)
  if text.size == 2 and number < 60 { Int(number) } else { none }
}

// Writes 08:05 or 25:10:30.
pub fn show(time: Time) -> Text {
  minutes = "{(time / 3600).zero_pad(2)}:{(time / 60 % 60).zero_pad(2)}"
  if time % 60 == 0 { minutes } else { "{minutes}:{(time % 60).zero_pad(2)}" }
}

// Writes 5 min or 5 min 30 s.
pub fn show_length(seconds: Int) -> Text {
  if seconds % 60 == 0 { "{seconds / 60} min" } else { "{seconds / 60} min {seconds % 60} s" }
}

// Some operators write the time after 23:55 as 24:05, and others as 00:05. This reads both as
// 24:05, given the trip's first time and its previous one.
pub fn on_service_day(first: Time, previous: Time, written: Written) -> Time {
  claim result == written or result == written + day

  // A trip that begins before midnight and goes on for less than 12 hours is read as it's run,
  // even if the previous time was mistyped.
  claim if first <= written + day < first + day / 2 { result == written + day }

  // A time that's in order, or a little out of order, is never moved to another day.
  claim if written >= first or written >= max(first, previous) - day / 2 { result == written }

  has_passed_midnight = written < first and written < max(first, previous) - day / 2
  if has_passed_midnight { written + day } else { written }
}
