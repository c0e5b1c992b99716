// Compares the vehicle check with a slow model, which tries every two trips on every two dates.
import time
import ./check
import ./samples { Sample, main_street }

// Day 0 is Monday, March 1, 2027. Berlin's clocks go forward on day 27.
type DayIndex = Int where 0 <= it < 42
type OneOfThree = Int where 0 <= it < 3
type Hour = Int where 0 <= it <= 50
type Length = Int where 0 <= it <= 8

type Exceptions = List<DayIndex> where it.size <= 2
data ModelService { weekdays: [Bool; 7], from: DayIndex, to: DayIndex, flipped: Exceptions }

// On the day `lent`, the trip is run by the spare vehicle and not by its block's.
data ModelTrip {
  service: OneOfThree,
  is_in_first_block: Bool,
  hour: Hour,
  length: Length,
  lent: DayIndex?,
}

type ModelTrips = List<ModelTrip> where 1 <= it.size <= 5

fn runs(service: ModelService, day: Int) -> Bool {
  is_in_range = min(service.from, service.to) <= day <= max(service.from, service.to)
  (is_in_range and service.weekdays[day % 7]) != service.flipped.has(day)
}

fn date(day: Int) -> Text {
  if day < 31 { "202703{(day + 1).zero_pad(2)}" } else { "202704{(day - 30).zero_pad(2)}" }
}

fn block_of(trip: ModelTrip) -> Str {
  if trip.is_in_first_block { "x" } else { "y" }
}

fn with_calendars(services: [ModelService]) -> Sample {
  var sample = main_street()
  sample.row(:agency, "agency_timezone\nEurope/Berlin")
  for id, service in services {
    weekdays = service.weekdays.map(is_on => "{Int(is_on)}").join("")
    sample.service(
      "{id}",
      weekdays,
      date(min(service.from, service.to)),
      date(max(service.from, service.to)),
    )
    for day in service.flipped {
      sample.row(:calendar_dates, "{id},{date(day)},{if runs(service, day) { 1 } else { 2 }}")
    }
  }

  sample
}

fn sample_of(services: [ModelService], trips: [ModelTrip]) -> Sample {
  var sample = with_calendars(services)
  for id, trip in trips {
    calls = "A@{trip.hour}:00 A@{trip.hour + trip.length}:00"
    sample.trip("{id}", calls, service: "{trip.service}", block: block_of(trip))
    if trip.lent is some(day) { sample.row(:vehicle_assignments, "spare,,{id},,{date(day)}") }
  }

  sample
}

fn overlaps(services: [ModelService], a: ModelTrip, a_day: Int, b: ModelTrip, b_day: Int) -> Bool {
  a_vehicle = if a.lent == a_day { "spare" } else { block_of(a) }
  b_vehicle = if b.lent == b_day { "spare" } else { block_of(b) }
  a_start = a_day * 24 - Int(a_day >= 27) + a.hour
  b_start = b_day * 24 - Int(b_day >= 27) + b.hour
  a_start < b_start + b.length
    and b_start < a_start + a.length
    and a_vehicle == b_vehicle
    and runs(services[a.service], a_day)
    and runs(services[b.service], b_day)
}

test "the trips in conflict are just those that overlap on some date" (
  services: [ModelService; 3],
  trips: ModelTrips,
) {
  var expected = Set<Int>()
  for i, a in trips {
    for j, b in trips {
      for a_day in 0..42 {
        for b_day in 0..42 {
          if (i, a_day) != (j, b_day) and overlaps(services, a, a_day, b, b_day) { expected.add(i) }
        }
      }
    }
  }

  day_zero = (time.Date.of(2027, 3, 1) else panic("that's a date")).day_number()
  var named = Set<Int>()
  for conflict in check.findings(sample_of(services, trips).read(), samples.limits).conflicts {
    for overlap in conflict.overlaps {
      (a, b) = (overlap.earlier, overlap.later)
      expect overlaps(
        services,
        trips[Int(a.trip)],
        a.day - day_zero,
        trips[Int(b.trip)],
        b.day - day_zero,
      )
      named.extend([Int(a.trip), Int(b.trip)])
    }
  }

  expect named == expected
}

// A bus has to stand for `standing` hours between trips. It takes `apart` hours at the limit to get
// from the stops with even numbers to those with odd ones.
data Needs { standing: UnderAWeek, apart: UnderAWeek = 0 }

// Trip n has stop n to itself, so a fault's stops say which two trips it's between. It runs at n
// minutes past the hour, so that no two times are tied. All the trips are in one block.
fn reported_turnarounds(
  services: [ModelService],
  trips: [ModelTrip],
  needs: Needs,
) -> Set<(Int, Int)> {
  var sample = with_calendars(services)
  for id, trip in trips {
    sample.stop("{id}", id % 2 * needs.apart * 60_000)
    calls = "{id}@{trip.hour}:0{id} {id}@{trip.hour + trip.length}:0{id}"
    sample.trip("{id}", calls, service: "{trip.service}", block: "x")
    if trip.lent is some(day) {
      sample.row(:vehicle_assignments, "spare{id},,{id},,{date(day)}")
    }
  }

  schedule = sample.read()
  limits = check.Limits {
    ..samples.limits,
    max_gap_minutes: 8 * 60,  // No trip's Length is more.
    min_turnaround_minutes: u16(needs.standing * 60),
  }

  var pairs = Set<(Int, Int)>()
  for stretch in check.findings(schedule, limits).stretches {
    for fault in stretch.faults {
      :short_turnaround(turnaround) =
        fault.worst().evidence else panic("the trips themselves are fine")
      pairs.add((Int(fault.worst().trip), Int(turnaround.next)))
    }
  }

  pairs
}

// Finds each time that the vehicle is free for less than it needs, and the trips on either side.
fn short_turnarounds(
  services: [ModelService],
  trips: [ModelTrip],
  needs: Needs,
) -> Set<(Int, Int)> {
  var runs_made = List<ModelRun>(), pairs = Set<(Int, Int)>()
  for id, trip in trips {
    for day in 0..42 {
      if not runs(services[trip.service], day) or trip.lent == day { continue }
      start = (day * 24 - Int(day >= 27) + trip.hour) * 60 + id
      runs_made.push(ModelRun { trip: id, start, end: start + trip.length * 60 })
    }
  }

  for next in runs_made {
    last = runs_made.filter(run => run.start < next.start).max_by(run => run.end) else continue
    driving = if last.trip % 2 == next.trip % 2 { 0 } else { max(needs.apart * 60 - 1, 0) }
    if 0 <= next.start - last.end < needs.standing * 60 + driving {
      pairs.add((last.trip, next.trip))
    }
  }

  pairs
}

data ModelRun { trip: Int, start: Int, end: Int }
type UnderADay = Int where 0 <= it <= 22
type UnderAWeek = Int where 0 <= it < 7 * 24

test "the short turnarounds are just those between trips that follow each other on some date" (
  services: [ModelService; 3],
  trips: ModelTrips,
  hours: UnderADay,
) {
  needs = Needs { standing: hours }
  expect reported_turnarounds(services, trips, needs) == short_turnarounds(services, trips, needs)
}

test "none is missed or made up, even if the standing or the driving takes several days" (
  services: [ModelService; 3],
  trips: ModelTrips,
  needs: Needs,
) {
  expect reported_turnarounds(services, trips, needs) == short_turnarounds(services, trips, needs)
}

test "a long turnaround isn't made up across days that are skipped" {
  mondays_and_thursdays = [true, false, false, true, false, false, false]
  tuesdays = [false, true, false, false, false, false, false]
  services = [
    ModelService { weekdays: mondays_and_thursdays, from: 0, to: 31, flipped: [] },
    ModelService { weekdays: tuesdays, from: 0, to: 29, flipped: [] },
  ]

  trips = [(0, 0, 0), (1, 14, 1), (0, 30, 8)].map(((service, hour, length)) => {
    ModelTrip { service, is_in_first_block: true, hour, length, lent: none }
  })

  needs = Needs { standing: 34 }
  expect reported_turnarounds(services, trips, needs) == short_turnarounds(services, trips, needs)
}
