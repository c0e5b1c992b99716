// Builds a Feed from GTFS files. A row that's wrong is reported, and the rest is still read.
part gtfs_calendar, gtfs_stop_times, gtfs_vehicles

import tzdata
import unicode
import ./calendar
import ./clock
import ./feed {
  Call, Feed, Omission, Omissions, Omitted, ServiceId, Shape, ShapeId, Stop, StopId, Times, Trip,
  TripId, Vehicle, VehicleId,
}
import ./geo
import ./sheet { BadRow, Problems, Rejected, Row }

// `columns` has the required ones. `id_column` is for the id by which other files name a row.
pub table File        | is_required: Bool | id_column: Str? | columns: Str {
  stops               | true              | "stop_id"       | "stop_id stop_lat stop_lon"
  trips               | true              | "trip_id"       | "route_id service_id trip_id"
  stop_times          | true              | none            | "trip_id arrival_time departure_time stop_id stop_sequence"
  shapes              | false             | "shape_id"      | "shape_id shape_pt_lat shape_pt_lon shape_pt_sequence"
  calendar            | false             | "service_id"    | "service_id start_date end_date"
  calendar_dates      | false             | "service_id"    | "service_id date exception_type"
  vehicle_assignments | false             | none            | "vehicle_id"
  agency              | false             | none            | "agency_timezone"
  frequencies         | false             | none            | "trip_id"
}

pub fn File.file_name(self) -> Text { "{@name}.txt" }

// The contents of the files that a feed has.
pub type Files = Map<File, List<u8>>

// A stop whose position can't be read has no StopId. It's reported once, and its calls are left
// out.
type StopIds = Map<Text, StopId?>

data StopIndex { by_id: StopIds, inside_stations: Set<Text> }

// Likewise, a trip whose shape can't be used is checked as if it had none.
type ShapeIds = Map<Text, ShapeId?>

data TripIndex {
  by_id: Map<Text, TripId?> = Map(),  // A trip whose row is garbled has no TripId.
  by_block: Map<Text, List<TripId>> = Map(),
  lines: List<Int> = [],                            // Each trip's line in trips.txt.
  partly_read_services: Map<TripId, Text> = Map(),  // These trips' services are partly read.
  has_garbled_row: Bool = false,
}

data ShapeRow { sequence: u64, line: Int, point: geo.Point }

pub fn read(files: Files) -> Feed {
  var schedule = Feed {}, problems = Problems.new()
  read_time_zone(files, edit schedule, edit problems)
  stops = read_stops(files, edit schedule, edit problems)
  shape_ids = read_shapes(files, edit schedule, edit problems)
  services = read_services(files, edit schedule, edit problems)
  trips = read_trips(files, shape_ids, services, edit schedule, edit problems)
  read_frequencies(files, trips, edit schedule, edit problems)
  read_vehicles(files, trips, services, edit schedule, edit problems)
  schedule.unread_assignment_columns = unread_assignment_columns(files)
  read_calls(files, stops, trips, edit schedule, edit problems)

  if schedule.trips.is_empty() and not trips.has_garbled_row {
    problems.add(File.trips.file_name(), 1, "there are no trips")
  }

  schedule.problems = problems.list()
  schedule.has_garbled_trip = trips.has_garbled_row
  schedule
}

fn each_row(
  files: Files,
  file: File,
  edit problems: Problems,
  handle: fn(edit Row) fails BadRow,
) -> Rejected {
  contents = files.get(file) else {
    if file.is_required {
      fail sheet.Unreadable { message: "{file.file_name()} is missing" }
    }

    return Rejected {}
  }

  name = file.file_name()
  var rows = sheet.open(name, contents, file.columns.words().list(), edit problems)
  rows.check_other_columns(edit problems)
  rows.each_row(file.id_column, edit problems, handle)
}

fn new_id<T>(row: Row, column: Str, known: Map<Text, T>) -> Text {
  id = row.required(column)
  if known.has(id) { fail row.mistake(column, "is used twice") }
  id
}

fn look_up<T: Plain>(row: Row, column: Str, known: Map<Text, T>, file: File) -> T {
  known.get(row.required(column)) else fail row.mistake(column, "isn't in {file.file_name()}")
}

fn degrees(row: Row, column: Str, limit: F64) -> F64 {
  if row.required(column).to_float() is some(value) and -limit <= value <= limit { return value }
  fail row.mistake(column, "isn't a number from {-limit} to {limit}")
}

fn position(row: Row, latitude: Str, longitude: Str) -> geo.Point {
  geo.Point(degrees(row, latitude, 90.0), degrees(row, longitude, 180.0))
}

fn read_stops(files: Files, edit schedule: Feed, edit problems: Problems) -> StopIndex {
  var ids = StopIds(), inside_stations = Set<Text>()
  rejected = each_row(files, :stops, edit problems, (edit row) => {
    id = new_id(row, "stop_id", ids)

    // A place inside a station needs no position, and no bus calls there.
    if row.cell("location_type") is "3" | "4" {
      inside_stations.add(id)
      return
    }

    ids[id] = none
    stop = Stop { id, name: row.cell("stop_name"), position: position(row, "stop_lat", "stop_lon") }
    schedule.stops.push(stop)
    ids[id] = StopId.at(schedule.stops, schedule.stops.size - 1)
  })

  for id in rejected.ids {
    if not ids.has(id) { ids[id] = none }
  }

  StopIndex { by_id: ids, inside_stations }
}

fn read_shapes(files: Files, edit schedule: Feed, edit problems: Problems) -> ShapeIds {
  var rows = Map<Text, List<ShapeRow>>(), ids = ShapeIds()
  rejected = each_row(files, :shapes, edit problems, (edit row) => {
    id = row.required("shape_id")
    sequence = row.whole_number("shape_pt_sequence")
    point = position(row, "shape_pt_lat", "shape_pt_lon")
    rows.get_or_insert(id, []).push(ShapeRow { sequence, line: row.line(), point })
  })

  for id in rejected.ids { ids[id] = none }

  for id, edit points in rows {
    ids[id] = none
    if rejected.ids.has(id) { continue }
    points.sort_by(point => point.sequence)
    schedule.shapes.push(Shape { id, line: line_of(id, points, edit problems) else continue })
    ids[id] = ShapeId.at(schedule.shapes, schedule.shapes.size - 1)
  }

  ids
}

fn line_of(shape: Str, rows: [ShapeRow], edit problems: Problems) -> geo.Line? {
  for index in 1..rows.size {
    if rows[index].sequence == rows[index - 1].sequence {
      message = "shape \"{shape}\" has shape_pt_sequence {rows[index].sequence} twice"
      problems.add(File.shapes.file_name(), rows[index].line, message)
      return none
    }
  }

  line = geo.Line.through(rows.map(row => row.point))
  if line is none {
    problems.add(File.shapes.file_name(), rows[0].line, "shape \"{shape}\" has no length")
  }

  line
}

fn shape_of(edit row: Row, shape_ids: ShapeIds) -> ShapeId? {
  if row.cell("shape_id").is_empty() { return none }
  look_up(row, "shape_id", shape_ids, :shapes) catch e {
    row.complain(e)
    none
  }
}

fn read_trips(
  files: Files,
  shape_ids: ShapeIds,
  services: ServiceIndex,
  edit schedule: Feed,
  edit problems: Problems,
) -> TripIndex {
  var trips = TripIndex {}
  rejected = each_row(files, :trips, edit problems, (edit row) => {
    id = new_id(row, "trip_id", trips.by_id)
    shape = shape_of(edit row, shape_ids)
    service = service_of(edit row, services)
    schedule.trips.push(Trip { id, route: row.cell("route_id"), shape, service })

    trip = TripId.at(schedule.trips, schedule.trips.size - 1)
    trips.by_id[id] = trip
    trips.lines.push(row.line())
    block = row.cell("block_id")
    if not block.is_empty() { trips.by_block.get_or_insert(block, []).push(trip) }
    service_id = row.cell("service_id")
    if services.partly_read.has(service_id) { trips.partly_read_services[trip] = service_id }
  })

  trips.has_garbled_row = rejected.has_garbled_row
  for id in rejected.ids {
    if not trips.by_id.has(id) { trips.by_id[id] = none }
  }

  trips
}
