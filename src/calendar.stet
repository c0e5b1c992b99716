// The dates on which trips run.
import time { Date }
import zone { Zone }
import ./clock

pub type Day = time.DayNumber

// `weekdays` begins with Monday.
pub data Weekly { first: Day, last: Day, weekdays: [Bool; 7] }

// An exception is true if the service is added on that day, and false if it's taken away.
pub data Service { weekly: Weekly? = none, exceptions: Map<Day, Bool> = Map() }

pub fn Service.runs_on(self, day: Day) -> Bool {
  if @exceptions.get(day) is some(is_added) { return is_added }
  weekly = @weekly else return false
  weekly.first <= day <= weekly.last and weekly.weekdays[Date.from_day_number(day).weekday() - 1]
}

// Reads YYYYMMDD.
pub fn parse_day(text: Str) -> Day? {
  if text.size != 8 { return none }
  digits = Int(try text.parse_digits(10))
  (try Date.of(digits / 10_000, digits / 100 % 100, digits % 100)).day_number()
}

// A service day, and the second since 1970 that its times count from.
pub data ServiceDay { day: Day, start: Int }

// GTFS counts from 12 hours before noon, which isn't midnight on a day when the clocks change.
fn ServiceDay.of(day: Day, clocks: Zone) -> ServiceDay {
  noon = time.TimeOfDay { hour: 12, minute: 0, second: 0, ms: 0 }
  moment = match clocks.to_moment(zone.LocalTime { date: Date.from_day_number(day), time: noon }) {
    :unique(moment) | :ambiguous(moment, _) | :skipped(moment, _) => moment
  }

  ServiceDay { day, start: moment.seconds() - clock.day / 2 }
}

// Returns each day from the first on which any service may run to the last.
pub fn days(services: [Service], clocks: Zone) -> List<ServiceDay> {
  var named = List<Day>()
  for service in services {
    if service.weekly is some(weekly) { named.extend([weekly.first, weekly.last]) }
    named.extend(service.exceptions.keys())
  }

  (first, last) = (named.min() else return [], named.max() else return [])
  List.filled_by(last - first + 1, index => ServiceDay.of(first + index, clocks))
}
