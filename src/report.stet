// Puts findings into words.
import printf
import time
import unicode
import zone
import ./calendar
import ./check { Findings }
import ./clock
import ./faults { Case, Fault, Run, Turnaround }
import ./feed { Feed, StopId, Trip, TripId, VehicleId }
import ./fit { Place }
import ./sheet
import ./stretches { Stretch }
import ./timeline { Booking }
import ./vehicles

// What `--accept` did in one folder, whatever the route.
pub data Accepted {
  hidden: List<TripId> = [],  // The trip of each row that it took out of the list.
  file: Text = "",
  unused_lines: List<Int> = [],  // These lines of the file match nothing.
}

// If the findings were narrowed to a `route`, just its trips are counted.
pub fn text(
  name: Str,
  schedule: Feed,
  findings: Findings,
  accepted: Accepted = Accepted {},
  route: Text? = none,
) -> Text {
  count = if findings.count() == 0 { "no findings" } else { findings.count().with_noun("finding") }
  trips = schedule.trips.count(trip => trip.is_on(route)).with_noun("trip")
  on_route = route.map(id => " on route {id}") else ""
  var lines: List<Text> = ["{name}: {count} in {trips}{on_route}"]
  lines += notes(schedule, route) + accepted_notes(schedule, accepted, route)
  if not findings.problems.is_empty() {
    lines += ["", "In the files"]
    for problem in findings.problems { lines.push("  {problem_line(problem)}") }
  }

  for stretch in findings.stretches {
    lines.push("")
    lines += heading(schedule, stretch)
    in_heading = Set.of(stretch.likeliest_stops())
    for fault in stretch.faults { lines += fault_lines(schedule, fault, in_heading) }
  }

  for conflict in findings.conflicts {
    lines += ["", "In two places at once: {vehicle_label(schedule, conflict.vehicle)}"]
    for overlap in conflict.overlaps {
      (first, second) = overlap_lines(schedule, overlap)
      lines += ["  {first}", "    {second}"]
    }
  }

  printable(lines)
}

// Says what couldn't be checked, so that "no findings" isn't taken for more than it is.
fn notes(schedule: Feed, route: Text?) -> List<Text> {
  var lines = List<Text>()
  undrawn = schedule.trips.count(trip => trip.is_on(route) and trip.shape is none)
  if undrawn > 0 {
    lines.push("Note: {undrawn.with_noun("trip")} with no shape, measured in straight lines")
  }

  unfollowed = schedule.trips.count(trip => trip.is_on(route) and not vehicles.is_followed(trip))
  if unfollowed > 0 {
    lines.push(
      "Note: {unfollowed.with_noun("trip")} with no vehicle or fixed times, not checked for conflicts"
    )
  }

  unread = schedule.unread_assignment_columns
  if not unread.is_empty() {
    lines.push("Note: columns not read in vehicle_assignments.txt: {unread.join(", ")}")
  }

  lines
}

pub fn accepted_notes(schedule: Feed, accepted: Accepted, route: Text?) -> List<Text> {
  var lines = List<Text>()
  hidden = accepted.hidden.count(trip => schedule.trips[trip].is_on(route))
  if hidden > 0 {
    lines.push("Note: {hidden.with_noun("accepted fault")} not shown")
  }

  if not accepted.unused_lines.is_empty() {
    numbers = accepted.unused_lines.map(number => "{number}").join(", ")
    lines.push("Note: lines of {accepted.file} that match nothing: {numbers}")
  }

  lines
}

// Names come from other people's files, so they mustn't be able to control the terminal.
fn printable(lines: [Text]) -> Text {
  lines.map(line => "{printf.replace_control_chars(line)}\n").join("")
}

pub fn problem_line(problem: sheet.Problem) -> Text {
  others = if problem.rows > 1 { " (and {(problem.rows - 1).with_noun("more row")})" } else { "" }
  "{problem.file} line {problem.line}: {problem.message}{others}"
}

fn stop_label(schedule: Feed, id: StopId) -> Text {
  stop = schedule.stops[id]
  if stop.name.is_empty() { stop.id } else { "{stop.name} ({stop.id})" }
}

fn stop_labels(schedule: Feed, ids: [StopId]) -> Text {
  ids.map(id => stop_label(schedule, id)).join(", ")
}

// Any of the likeliest stops may be the misplaced one, so those that don't fit are on a second
// line.
fn heading(schedule: Feed, stretch: Stretch) -> List<Text> {
  stops = stretch.likeliest_stops().map(stop => stop_label(schedule, stop))
  (named, trips) = (stops.first_items(3).join(", "), stretch.trip_count().with_noun("trip"))
  if stops.size <= 3 { return ["Around {named}: {trips}"] }
  [
    "Around {named} and {(stops.size - 3).with_noun("more stop")}: {trips}",
    "  Also around {stops[3..].join(", ")}",
  ]
}

fn run_text(run: Run) -> Text {
  times = "from {clock.show(run.leaves)} to {clock.show(run.arrives)}"
  "{run.meters.with_commas()} m {times} needs at least {run.needed_speed().with_commas()} km/h"
}

// Says what's wrong, with the figures of the trip that it's worst in.
pub fn fault_text(schedule: Feed, fault: Fault) -> Text {
  first = stop_label(schedule, fault.stops[0])
  last = stop_label(schedule, fault.stops[fault.stops.size - 1])
  place = if fault.stops.size == 1 { "at {first}" } else { "from {first} to {last}" }
  match fault.worst().evidence {
    :too_fast(run) => "Too fast {place}: {run_text(run)}"
    :too_fast_on_every_pass =>
      "Too fast {place}, on any of the passes of {shapes_text(schedule, fault)}"
    :time_goes_back(from, to) => "Time goes back {place}: {clock.show(from)}, then {clock.show(to)}"
    :long_gap(from, to) => "Long gap {place}: {clock.show(from)}, then {clock.show(to)}"
    :off_line(meters) => {
      distance = "{if fault.stops.size > 1 { "up to " } else { "" }}{meters.with_commas()} m"
      "Off the line {place}: {distance} from {shapes_text(schedule, fault)}"
    }
    :out_of_order(meters) => {
      distance = "{meters.with_commas()} m beyond it on {shapes_text(schedule, fault)}"
      "Out of order: {first} is served before {last}, but lies {distance}"
    }
    :out_of_order_on_every_pass => {
      stops = stop_labels(schedule, fault.stops)
      "Out of order: {stops} can't come in that order along {shapes_text(schedule, fault)}"
    }
    :drawn_backwards => "Drawn backwards {place}: {shapes_text(schedule, fault)}"
    :short_turnaround(turnaround) => "Short turnaround {place}: {turnaround_text(turnaround)}"
  }
}

// Says what's wrong, and then which trips it's wrong in.
fn fault_lines(schedule: Feed, fault: Fault, in_heading: Set<StopId>) -> List<Text> {
  worst = fault.worst()
  var lines: List<Text> = ["  {fault_text(schedule, fault)}"]

  // The misplaced stop may be between the two ends, and left out of a heading that other faults
  // share.
  if fault.stops.size > 2 and worst.evidence is not :out_of_order_on_every_pass {
    between = fault.stops[1..fault.stops.size - 1]
    if between.any(stop => not in_heading.has(stop)) {
      lines.push("    by way of {stop_labels(schedule, between)}")
    }
  }

  lines.push("    {trips_text(schedule, fault)}")
  if handover_text(schedule, worst) is some(handover) { lines.push("    {handover}") }

  lines
}

// Says which vehicle and trips a turnaround is between. Other faults have no such line.
pub fn handover_text(schedule: Feed, case: Case) -> Text? {
  :short_turnaround(turnaround) = case.evidence else return none
  (arriving, leaving) = (schedule.trips[case.trip].id, schedule.trips[turnaround.next].id)
  vehicle = vehicle_label(schedule, turnaround.vehicle)
  "{vehicle} goes from trip {arriving} of {day_text(turnaround.day)} to trip {leaving}"
}

fn turnaround_text(turnaround: Turnaround) -> Text {
  (gap, standing) = (clock.show_length(turnaround.seconds), clock.show_length(turnaround.standing))
  needed = turnaround.needed_speed() else return "{gap} is less than the minimum of {standing}"
  less = if turnaround.standing > 0 { ", less {standing} standing," } else { "" }
  "{turnaround.meters.with_commas()} m in {gap}{less} needs at least {needed.with_commas()} km/h"
}

// Names the worst trip's shape, and then any others that have the fault.
fn shapes_text(schedule: Feed, fault: Fault) -> Text {
  shapes =
    Set.of([fault.worst().trip] + fault.trips.keys()).filter_map(trip => schedule.trips[trip].shape)
  ids = Set.of(shapes).map(shape => schedule.shapes[shape].id)
  if ids.size == 1 { "shape {ids[0]}" } else { "shape {ids[0]} (also {ids[1..].join(", ")})" }
}

fn trips_text(schedule: Feed, fault: Fault) -> Text {
  var routes = fault.trips.map((trip, _) => schedule.trips[trip].route).sorted()
  routes.dedup()
  others = fault.trips.size - 1
  more = if others > 0 { " and {others.with_noun("more trip")}" } else { "" }
  noun = if routes.size == 1 { "route" } else { "routes" }
  "trip {schedule.trips[fault.worst().trip].id}{more}, on {noun} {routes.join(", ")}"
}

pub fn vehicle_label(schedule: Feed, vehicle: VehicleId) -> Text {
  match schedule.vehicles[vehicle] {
    :named(id) => "vehicle {id}"
    :block(id) => "block {id}"
  }
}

fn day_text(day: calendar.Day) -> Text {
  zone.format("%a %F", time.Date.from_day_number(day).start_of_day())
}

pub fn overlap_lines(schedule: Feed, overlap: vehicles.Overlap) -> (Text, Text) {
  (
    "Trip {booking_text(schedule, overlap.earlier)}",
    "overlaps trip {booking_text(schedule, overlap.later)}",
  )
}

fn booking_text(schedule: Feed, booking: Booking) -> Text {
  trip = schedule.trips[booking.trip]
  journey = trip.journey() else panic("a trip without a journey isn't booked")
  "{trip.id} of {day_text(booking.day)}, {clock.show(journey.leaves)} to {clock.show(journey.arrives)}"
}

// Shows where each of a trip's stops was placed. `places` has an item for each call.
pub fn trip_table(schedule: Feed, trip: Trip, places: [Place?]) -> Text {
  route = trip.shape.map(shape => "shape {schedule.shapes[shape].id}") else "straight lines"
  var rows: List<List<Text>> = [["Stop", "Arrives", "Leaves", "Meters"]]
  for index, call in trip.calls {
    rows.push([
      printf.replace_control_chars(stop_label(schedule, call.stop)),
      call.times.map(times => clock.show(times.arrival)) else "",
      call.times.map(times => clock.show(times.departure)) else "",
      places[index].map(place => place_text(place)) else "doesn't fit",
    ])
  }

  printable(["Trip {trip.id}, along {route}"])
    + unicode.format_table(rows, [:left, :left, :left, :right])
}

fn place_text(place: Place) -> Text {
  earliest = place.earliest.with_commas()
  if place.earliest == place.latest {
    earliest
  } else {
    "{earliest} or {place.latest.with_commas()}"
  }
}
