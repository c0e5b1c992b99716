// Runs every check on one feed.
import ./faults { Faults }
import ./feed { Feed, TripId }
import ./placing
import ./running
import ./sheet
import ./speed
import ./stretches { Stretch }

pub data Limits { max_speed: speed.Kmh }

pub data Findings { problems: List<sheet.Problem>, stretches: List<Stretch> }

pub fn Findings.count(self) -> Int { @problems.size + @stretches.size }

pub fn findings(schedule: Feed, limits: Limits) -> Findings {
  var found = Faults.new()
  for id: TripId, trip in schedule.trips {
    places = placing.along_straight_lines(schedule, trip.calls.map(call => call.stop))
    running.check(id, trip.calls, places, limits.max_speed, edit found)
  }

  Findings { problems: schedule.problems, stretches: stretches.group(found.list()) }
}
