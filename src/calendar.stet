// The dates on which trips run.
import time { Date }
import zone { Zone }
import ./clock

pub type Day = time.DayNumber

// `weekdays` begins with Monday.
pub data Weekly { first: Day, last: Day, weekdays: [Bool; 7] }

// An exception is true if the service is added on that day, and false if it's taken away.
pub data Service { weekly: Weekly? = none, exceptions: Map<Day, Bool> = Map() }

// Day 0 was a Thursday.
pub spec fn runs(service: Service, day: Int) -> Bool {
  if Day.of(day) is some(date) and service.exceptions.get(date) is some(is_added) {
    is_added
  } else {
    service.weekly is some(weekly)
      and weekly.first <= day <= weekly.last
      and weekly.weekdays[(day + 3).floor_mod(7)]
  }
}

pub fn Service.runs_on(self, day: Day) -> Bool {
  claim result == runs(self, day)

  if @exceptions.get(day) is some(is_added) { return is_added }
  weekly = @weekly else return false
  weekly.first <= day <= weekly.last and weekly.weekdays[Date.from_day_number(day).weekday() - 1]
}

pub fn Service.has_dates(self) -> Bool {
  if @exceptions.any((_, is_added) => is_added) { return true }
  weekly = @weekly else return false

  // With a weekday, the loop ends at the first week that has no exception.
  if not weekly.weekdays.has(true) { return false }
  for day in weekly.first..=weekly.last {
    if @runs_on(day) { return true }
  }

  false
}

// Reads YYYYMMDD.
pub fn parse_day(text: Str) -> Day? {
  if text.size != 8 { return none }
  digits = Int(try text.parse_digits(10))
  (try Date.of(digits / 10_000, digits / 100 % 100, digits % 100)).day_number()
}

// A service day, and the second since 1970 that its times count from.
pub data ServiceDay { day: Day, start: Int }

// GTFS counts from 12 hours before noon, which isn't midnight on a day when the clocks change.
pub fn ServiceDay.of(day: Day, clocks: Zone) -> ServiceDay {
  claim result.day == day

  noon = time.TimeOfDay { hour: 12, minute: 0, second: 0, ms: 0 }
  moment = match clocks.to_moment(zone.LocalTime { date: Date.from_day_number(day), time: noon }) {
    :unique(moment) | :ambiguous(moment, _) | :skipped(moment, _) => moment
  }

  ServiceDay { day, start: moment.seconds() - clock.day / 2 }
}

// One day can stand in for the other, since the same services run on both, and neither is special.
pub spec fn are_alike(services: [Service], special: Set<Day>, a: Day, b: Day) -> Bool {
  a == b
    or (not special.has(a)
      and not special.has(b)
      and every service in services { runs(service, a) == runs(service, b) })
}

pub spec fn is_rising(days: [ServiceDay]) -> Bool {
  every j in 0..days.size {
    every i in 0..j { days[i].day < days[j].day }
  }
}

pub spec fn is_served(services: [Service], day: Day) -> Bool {
  any service in services { runs(service, day) }
}

// Two of the `days` are like `a` and `b`, are no later, and start just as far apart.
pub spec fn have_stand_ins(
  days: [ServiceDay],
  services: [Service],
  special: Set<Day>,
  a: ServiceDay,
  b: ServiceDay,
) -> Bool {
  any c in days {
    any d in days {
      are_alike(services, special, a.day, c.day)
        and are_alike(services, special, b.day, d.day)
        and c.day <= a.day
        and d.day - c.day == b.day - a.day
        and d.start - c.start == b.start - a.start
    }
  }
}

// Returns the days that have to be looked at to see every way in which trips meet, in order. A
// calendar may run to the year 9999, but it repeats, so a run of days is left out if an earlier run
// had the same services and the same lengths.
//
// No trip, nor a turnaround after it that could be too short, ends after `reach` on its service
// day. A day in `special` is like no other.
pub fn telling_days(
  services: [Service],
  clocks: Zone,
  special: Set<Day>,
  reach: Size,
) -> List<ServiceDay> {
  claim every each in result { each == ServiceDay.of(each.day, clocks) }
  claim is_rising(result)

  // Nothing is lost by leaving days out, for any two days that a trip could reach across.
  claim every a: Day {
    every b: Day {
      if is_served(services, a) and is_served(services, b) and 0 <= b - a <= reach / 86_400 + 1 {
        have_stand_ins(
          result,
          services,
          special,
          ServiceDay.of(a, clocks),
          ServiceDay.of(b, clocks),
        )
      }
    }
  }

  // A run has each day that its first day's trips reach into, and one more, since clocks change.
  run_length = reach / clock.day + 2
  (first, kinds) = day_kinds(services, special)
  days = List.filled_by(kinds.size, index => ServiceDay.of(first + index, clocks))
  indexes = first_runs(days, kinds, run_length)
  telling = indexes.map(index => days[index])
  prove every i in 0..days.size {
    days[i].day == first + i and are_alike(services, special, days[i].day, kinds[i])
  }

  prove every a in 0..days.size {
    every b in a..min(a + run_length, days.size) {
      have_stand_ins(telling, services, special, days[a], days[b])
    }
  } by {
    prove every c in indexes {
      if indexes.has(c + b - a) and repeats(days, kinds, a, b, c, c + b - a) {
        have_stand_ins(telling, services, special, days[a], days[b])
      }
    } by {
      prove are_alike(services, special, days[a].day, days[c].day)
      prove are_alike(services, special, days[b].day, days[c + b - a].day)
    }
  }

  telling
}

// The days at `c` and `d` are of the same kinds as those at `a` and `b`, and as far apart.
spec fn repeats(days: [ServiceDay], kinds: [Day], a: Int, b: Int, c: Int, d: Int) -> Bool {
  0 <= c <= a <= b < days.size
    and days.size == kinds.size
    and d - c == b - a
    and kinds[c] == kinds[a]
    and kinds[d] == kinds[b]
    and days[d].start - days[c].start == days[b].start - days[a].start
}

// Returns the positions of the days that are in a run which is unlike every earlier one.
fn first_runs(days: [ServiceDay], kinds: [Day], run_length: Size) -> List<Int> {
  require days.size == kinds.size, run_length > 0

  claim every index in result { 0 <= index < days.size }
  claim every j in 0..result.size {
    every i in 0..j { result[i] < result[j] }
  }

  claim every a in 0..days.size {
    every b in a..min(a + run_length, days.size) {
      any c in result {
        result.has(c + b - a) and repeats(days, kinds, a, b, c, c + b - a)
      }
    }
  }

  var telling = List<Int>(), seen = Map<List<(Day, Int)>, Int>(), taken = 0
  for start in 0..days.size {
    invariant 0 <= taken <= min(start + run_length, days.size)
    invariant every index in telling { 0 <= index < taken }
    invariant every j in 0..telling.size {
      every i in 0..j { telling[i] < telling[j] }
    }

    invariant every i in start..taken { telling.has(i) }
    invariant every run, at in seen {
      0 <= at < start
        and is_run(days, kinds, at, run)
        and every i in at..at + run.size { telling.has(i) }
    }

    invariant every a in 0..start {
      every b in a..min(a + run_length, days.size) {
        any c in telling {
          telling.has(c + b - a) and repeats(days, kinds, a, b, c, c + b - a)
        }
      }
    }

    end = min(start + run_length, days.size)
    run = List.filled_by(
      end - start,
      i => (kinds[start + i], days[start + i].start - days[start].start),
    )
    prove is_run(days, kinds, start, run)
    first = seen.get_or_insert(run, start)
    if first == start {
      from = max(start, taken)
      spec before = telling
      telling += List.filled_by(end - from, i => from + i)
      taken = end
      prove every i in from..end { telling[before.size + i - from] == i and telling.has(i) }
    }

    prove every i in first..first + run.size { telling.has(i) }

    prove every b in start..end {
      telling.has(first + b - start) and repeats(days, kinds, start, b, first, first + b - start)
    }
  }

  telling
}

spec fn is_run(days: [ServiceDay], kinds: [Day], at: Int, run: [(Day, Int)]) -> Bool {
  0 <= at and at + run.size <= days.size and days.size == kinds.size and every i in 0..run.size {
    run[i].0 == kinds[at + i] and run[i].1 == days[at + i].start - days[at].start
  }
}

// Returns the first day that any service names, and a kind for each day from there to the last. A
// day's kind is the first day that's like it.
fn day_kinds(services: [Service], special: Set<Day>) -> (Int, List<Day>) {
  claim every i in 0..result.1.size {
    Day.of(result.0 + i) is some(day) and are_alike(services, special, day, result.1[i])
  }

  claim every service in services {
    every day: Day {
      if runs(service, day) { result.0 <= day < result.0 + result.1.size }
    }
  }

  changes = changes_of(services)
  first = changes.keys().min() else 0
  var kinds = List<Day>(), first_with = Map<List<Bool>, Day>(), steady_since = first
  for number in first..(changes.keys().max() else 0) {
    invariant kinds.size == number - first
    invariant first <= steady_since <= number
    invariant every day in steady_since + 1..number { not changes.has(day) }
    invariant every day in special { not steady_since <= day < number }
    invariant every running, example in first_with {
      not special.has(example)
        and running.size == services.size
        and every s in 0..services.size { running[s] == runs(services[s], example) }
    }

    invariant every i in 0..kinds.size {
      Day.of(first + i) is some(date) and are_alike(services, special, date, kinds[i])
    }

    day = Day(number)
    if changes.has(day) { steady_since = day }
    if special.has(day) {
      steady_since = day + 1
      kinds.push(day)
    } else if day - 7 >= steady_since {
      prove every service in services { runs(service, day) == runs(service, day - 7) }
      prove are_alike(services, special, day - 7, kinds[kinds.size - 7])
      prove not special.has(day - 7)
      prove are_alike(services, special, day, kinds[kinds.size - 7])
      kinds.push(kinds[kinds.size - 7])
    } else {
      kinds.push(first_with.get_or_insert(services.map(service => service.runs_on(day)), day))
    }
  }

  (first, kinds)
}

spec fn has_changes(changes: Set<Int>, service: Service) -> Bool {
  (if service.weekly is some(weekly) { changes.has(weekly.first) and changes.has(weekly.last + 1) })
    and every day, _ in service.exceptions { changes.has(day) and changes.has(day + 1) }
}

// Between these days, each week is like the one before.
fn changes_of(services: [Service]) -> Set<Int> {
  claim every service in services { has_changes(result, service) }

  var changes = Set<Int>()
  for service in services {
    if service.weekly is some(weekly) { changes.extend([weekly.first, weekly.last + 1]) }
    for day, _ in service.exceptions { changes.extend([day, day + 1]) }
  }

  changes
}
