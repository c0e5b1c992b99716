// The dates on which trips run.
import time { Date }

pub type Day = time.DayNumber

// `weekdays` begins with Monday.
pub data Weekly { first: Day, last: Day, weekdays: [Bool; 7] }

// An exception is true if the service is added on that day, and false if it's taken away.
pub data Service { weekly: Weekly? = none, exceptions: Map<Day, Bool> = Map() }

pub fn Service.runs_on(self, day: Day) -> Bool {
  if @exceptions.get(day) is some(is_added) { return is_added }
  weekly = @weekly else return false
  weekly.first <= day <= weekly.last and weekly.weekdays[Date.from_day_number(day).weekday() - 1]
}

// Reads YYYYMMDD.
pub fn parse_day(text: Str) -> Day? {
  if text.size != 8 { return none }
  digits = Int(try text.parse_digits(10))
  (try Date.of(digits / 10_000, digits / 100 % 100, digits % 100)).day_number()
}
