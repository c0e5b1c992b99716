// Runs every check on one feed.
import ./faults { Faults }
import ./feed { Feed, TripId }
import ./gaps
import ./placing { Pattern, Placement }
import ./running
import ./sheet
import ./speed
import ./stretches { Stretch }
import ./vehicles { Conflict }

pub data Limits {
  max_speed: speed.Kmh,
  max_offset: Size,
  max_gap_minutes: u16,
  min_turnaround_minutes: u16 = 0,
}

pub data Findings {
  problems: List<sheet.Problem>,
  stretches: List<Stretch>,
  conflicts: List<Conflict>,
}

pub fn Findings.count(self) -> Int { @problems.size + @stretches.size + @conflicts.size }

pub fn findings(schedule: Feed, limits: Limits) -> Findings {
  // Each row that couldn't be read is a finding.
  claim result.problems == schedule.problems and result.count() >= schedule.problems.size

  // So is each conflict.
  claim any vehicles.check(_, _, _) returned conflicts { result.conflicts == conflicts }

  var found = Faults.new(), placements = Map<Pattern, Placement>()
  for id: TripId, trip in schedule.trips {
    pattern = Pattern.of(trip)
    placement = placements.get_or_insert_by(pattern, () => {
      placing.place(schedule, pattern, limits.max_offset)
    })

    for misfit in placement.misfits { found.add(misfit.stops, id, misfit.evidence) }
    for fault in running.check(trip.calls, placement, limits.max_speed) {
      found.add(pattern.stops[fault.span.from..fault.span.to + 1], id, fault.evidence)
    }

    for gap in gaps.long_gaps(trip, limits.max_gap_minutes) {
      found.add(pattern.stops[gap.span.from..gap.span.to + 1], id, :long_gap(gap.start, gap.end))
    }
  }

  standing = Int(limits.min_turnaround_minutes) * 60
  conflicts =
    vehicles.check(schedule, vehicles.Limits { max_speed: limits.max_speed, standing }, edit found)
  Findings { problems: schedule.problems, stretches: stretches.group(found.into_list()), conflicts }
}
