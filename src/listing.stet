// Puts findings into CSV, with a row for each trip that's at fault.
import csv
import printf
import ./check { Findings }
import ./faults { Case, Fault }
import ./feed { Feed, StopId }
import ./report
import ./vehicles { Conflict, Overlap }

pub const header = "folder,finding,kind,route,trip,stops,detail\n"

// A row, apart from its folder and its finding.
pub data Entry { kind: Text, route: Text = "", trip: Text = "", stops: Text = "", detail: Text }

// Returns one folder's rows, without the header.
pub fn text(name: Str, schedule: Feed, findings: Findings) -> Text {
  // A writer for people would quote more cells than need it, and put marks inside them.
  var out = csv.Writer.for_programs(',', line_ending: :lf)
  for index, entries in by_finding(schedule, findings) {
    for entry in entries {
      cells: [Str; 7] = [
        name,
        "{index + 1}",
        entry.kind,
        entry.route,
        entry.trip,
        entry.stops,
        entry.detail,
      ]
      out.write_row(cells.map(cell => safe_cell(cell)))
    }
  }

  out.take_text()
}

// Names come from other people's files, so they mustn't be able to control the terminal, or run as
// a formula in a spreadsheet.
pub fn safe_cell(cell: Str) -> Text {
  shown = printf.replace_control_chars(cell)
  if shown.get(0) is some('=' | '+' | '-' | '@') { "'{shown}" } else { shown }
}

spec fn is_for(schedule: Feed, entry: Entry, case: Case) -> Bool {
  schedule.trips.get(Int(case.trip)) is some(trip)
    and entry.trip == trip.id
    and entry.route == trip.route
    and entry.kind == case.evidence.kind().title
}

// Returns the rows of each finding, in the report's order.
fn by_finding(schedule: Feed, findings: Findings) -> List<List<Entry>> {
  claim result.size == findings.count()

  // Each trip of each fault has a row in that fault's finding.
  claim every index, stretch in findings.stretches {
    every fault in stretch.faults {
      every _, case in fault.trips {
        any entry in result[findings.problems.size + index] { is_for(schedule, entry, case) }
      }
    }
  }

  var found = List<List<Entry>>()
  for problem in findings.problems {
    found.push([Entry { kind: "In the files", detail: report.problem_line(problem) }])
  }

  for stretch in findings.stretches {
    found.push(stretch.faults.flat_map(fault => fault_entries(schedule, fault)))
  }

  for conflict in findings.conflicts {
    found.push(conflict.overlaps.flat_map(overlap => overlap_entries(schedule, conflict, overlap)))
  }

  found
}

fn fault_entries(schedule: Feed, fault: Fault) -> List<Entry> {
  claim result.size == fault.trips.size
  claim every _, case in fault.trips {
    any entry in result { is_for(schedule, entry, case) }
  }

  fault.trips.values()
    .sorted_by(case => case.trip)
    .map(case => case_entry(schedule, fault.stops, case))
}

pub fn case_entry(schedule: Feed, stops: [StopId], case: Case) -> Entry {
  claim is_for(schedule, result, case)

  alone = Fault { stops: copy stops, trips: Map.of_pairs([(case.trip, case)]) }
  var detail = report.fault_text(schedule, alone)
  if report.handover_text(schedule, case) is some(handover) { detail += "; {handover}" }

  trip = schedule.trips[case.trip]
  Entry {
    kind: case.evidence.kind().title,
    route: trip.route,
    trip: trip.id,
    stops: stops.map(stop => schedule.stops[stop].id).join(" > "),
    detail,
  }
}

fn overlap_entries(schedule: Feed, conflict: Conflict, overlap: Overlap) -> List<Entry> {
  (first, second) = report.overlap_lines(schedule, overlap)
  detail = "{report.vehicle_label(schedule, conflict.vehicle)}: {first} {second}"
  [overlap.earlier, overlap.later].map(booking => {
    trip = schedule.trips[booking.trip]
    Entry { kind: "In two places at once", route: trip.route, trip: trip.id, detail }
  })
}
