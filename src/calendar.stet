// The dates on which trips run.
import time { Date }
import zone { Zone }
import ./clock

pub type Day = time.DayNumber

// `weekdays` begins with Monday.
pub data Weekly { first: Day, last: Day, weekdays: [Bool; 7] }

// An exception is true if the service is added on that day, and false if it's taken away.
pub data Service { weekly: Weekly? = none, exceptions: Map<Day, Bool> = Map() }

pub fn Service.runs_on(self, day: Day) -> Bool {
  if @exceptions.get(day) is some(is_added) { return is_added }
  weekly = @weekly else return false
  weekly.first <= day <= weekly.last and weekly.weekdays[Date.from_day_number(day).weekday() - 1]
}

// Reads YYYYMMDD.
pub fn parse_day(text: Str) -> Day? {
  if text.size != 8 { return none }
  digits = Int(try text.parse_digits(10))
  (try Date.of(digits / 10_000, digits / 100 % 100, digits % 100)).day_number()
}

// A service day, and the second since 1970 that its times count from.
pub data ServiceDay { day: Day, start: Int }

// GTFS counts from 12 hours before noon, which isn't midnight on a day when the clocks change.
fn ServiceDay.of(day: Day, clocks: Zone) -> ServiceDay {
  noon = time.TimeOfDay { hour: 12, minute: 0, second: 0, ms: 0 }
  moment = match clocks.to_moment(zone.LocalTime { date: Date.from_day_number(day), time: noon }) {
    :unique(moment) | :ambiguous(moment, _) | :skipped(moment, _) => moment
  }

  ServiceDay { day, start: moment.seconds() - clock.day / 2 }
}

// Returns the days that have to be looked at to see every way in which trips meet, in order. A
// calendar may run to the year 9999, but it repeats, so a run of days is left out if an earlier run
// had the same services and the same lengths.
//
// No trip ends after `latest` on its service day. A day in `special` is like no other.
pub fn telling_days(
  services: [Service],
  clocks: Zone,
  special: Set<Day>,
  latest: clock.Time,
) -> List<ServiceDay> {
  // A run has each day that its first day's trips reach into, and the next, for their turnarounds.
  run_length = latest / clock.day + 2
  (first, kinds) = day_kinds(services, special)
  days = List.filled_by(kinds.size, index => ServiceDay.of(first + index, clocks))

  var telling = List<ServiceDay>(), seen = Set<List<(Int, Int)>>(), taken = 0
  for start in 0..days.size {
    end = min(start + run_length, days.size)
    run = List.filled_by(
      end - start,
      i => (kinds[start + i], days[start + i].start - days[start].start),
    )
    if seen.add(run) {
      telling.extend(days[max(start, taken)..end])
      taken = end
    }
  }

  telling
}

// Returns the first day that any service names, and a number for each day from there to the last.
// Two days have the same number only if the same services run on them, and neither is special.
fn day_kinds(services: [Service], special: Set<Day>) -> (Int, List<Int>) {
  // Between these days, each week is like the one before.
  var changes = Set<Int>()
  for service in services {
    if service.weekly is some(weekly) { changes.extend([weekly.first, weekly.last + 1]) }
    for day, _ in service.exceptions { changes.extend([day, day + 1]) }
  }

  first = changes.keys().min() else 0
  var kinds = List<Int>(), numbers = Map<(List<Bool>, Day?), Int>(), steady_since = first
  for day in first..(changes.keys().max() else 0) {
    if changes.has(day) { steady_since = day }
    if special.has(day) { steady_since = day + 1 }
    kinds.push(
      if day - 7 >= steady_since {
        kinds[kinds.size - 7]
      } else {
        mark: Day? = if special.has(day) { day } else { none }
        numbers.get_or_insert((services.map(service => service.runs_on(day)), mark), numbers.size)
      }
    )
  }

  (first, kinds)
}
