// Compares the vehicle check with a slow model, which tries every two trips on every two dates.
import time
import ./check
import ./samples { Sample, main_street }

// Day 0 is Monday, March 1, 2027. Berlin's clocks go forward on day 27.
type DayIndex = Int where 0 <= it < 42
type OneOfThree = Int where 0 <= it < 3
type Hour = Int where 0 <= it <= 50
type Length = Int where 0 <= it <= 8

type Exceptions = List<DayIndex> where it.size <= 2
data ModelService { weekdays: [Bool; 7], from: DayIndex, to: DayIndex, flipped: Exceptions }

// On the day `lent`, the trip is run by the spare vehicle and not by its block's.
data ModelTrip {
  service: OneOfThree,
  is_in_first_block: Bool,
  hour: Hour,
  length: Length,
  lent: DayIndex?,
}

type ModelTrips = List<ModelTrip> where 1 <= it.size <= 5

fn runs(service: ModelService, day: Int) -> Bool {
  is_in_range = min(service.from, service.to) <= day <= max(service.from, service.to)
  (is_in_range and service.weekdays[day % 7]) != service.flipped.has(day)
}

fn date(day: Int) -> Text {
  if day < 31 { "202703{(day + 1).zero_pad(2)}" } else { "202704{(day - 30).zero_pad(2)}" }
}

fn block_of(trip: ModelTrip) -> Str {
  if trip.is_in_first_block { "x" } else { "y" }
}

fn sample_of(services: [ModelService], trips: [ModelTrip]) -> Sample {
  var sample = main_street()
  sample.row(:agency, "agency_timezone\nEurope/Berlin")
  for id, service in services {
    weekdays = service.weekdays.map(is_on => "{Int(is_on)}").join("")
    sample.service(
      "{id}",
      weekdays,
      date(min(service.from, service.to)),
      date(max(service.from, service.to)),
    )
    for day in service.flipped {
      sample.row(:calendar_dates, "{id},{date(day)},{if runs(service, day) { 1 } else { 2 }}")
    }
  }

  for id, trip in trips {
    calls = "A@{trip.hour}:00 A@{trip.hour + trip.length}:00"
    sample.trip("{id}", calls, service: "{trip.service}", block: block_of(trip))
    if trip.lent is some(day) { sample.row(:vehicle_assignments, "spare,,{id},,{date(day)}") }
  }

  sample
}

fn overlaps(services: [ModelService], a: ModelTrip, a_day: Int, b: ModelTrip, b_day: Int) -> Bool {
  a_vehicle = if a.lent == a_day { "spare" } else { block_of(a) }
  b_vehicle = if b.lent == b_day { "spare" } else { block_of(b) }
  a_start = a_day * 24 - Int(a_day >= 27) + a.hour
  b_start = b_day * 24 - Int(b_day >= 27) + b.hour
  a_start < b_start + b.length
    and b_start < a_start + a.length
    and a_vehicle == b_vehicle
    and runs(services[a.service], a_day)
    and runs(services[b.service], b_day)
}

test "the trips in conflict are just those that overlap on some date" (
  services: [ModelService; 3],
  trips: ModelTrips,
) {
  var expected = Set<Int>()
  for i, a in trips {
    for j, b in trips {
      for a_day in 0..42 {
        for b_day in 0..42 {
          if (i, a_day) != (j, b_day) and overlaps(services, a, a_day, b, b_day) { expected.add(i) }
        }
      }
    }
  }

  day_zero = (time.Date.of(2027, 3, 1) else panic("that's a date")).day_number()
  var named = Set<Int>()
  for conflict in check.findings(sample_of(services, trips).read(), samples.limits).conflicts {
    for overlap in conflict.overlaps {
      (a, b) = (overlap.earlier, overlap.later)
      expect overlaps(
        services,
        trips[Int(a.trip)],
        a.day - day_zero,
        trips[Int(b.trip)],
        b.day - day_zero,
      )
      named.extend([Int(a.trip), Int(b.trip)])
    }
  }

  expect named == expected
}
