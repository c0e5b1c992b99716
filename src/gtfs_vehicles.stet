// Reads which vehicle runs each trip.
part of gtfs

const assignment_columns: [Str; 5] = ["vehicle_id", "trip_id", "block_id", "service_id", "date"]

// Any of these may be a misspelling, which would leave an assignment wider than it was meant to be.
fn unread_assignment_columns(files: Files) -> List<Text> {
  names = sheet.column_names(files.get(:vehicle_assignments) else return [])
  unread = names.filter(name => not assignment_columns.has(name))
  Set.of(unread.map(name => unicode.lower(name))).keys()
}

fn vehicle_id(
  take vehicle: Vehicle,
  edit ids: Map<Vehicle, VehicleId>,
  edit schedule: Feed,
) -> VehicleId {
  ids.get_or_insert_by(vehicle, () => {
    schedule.vehicles.push(vehicle)
    VehicleId.at(schedule.vehicles, schedule.vehicles.size - 1)
  })
}

fn read_vehicles(
  files: Files,
  trips: TripIndex,
  service_ids: ServiceIds,
  edit schedule: Feed,
  edit problems: Problems,
) {
  var ids = Map<Vehicle, VehicleId>()
  each_row(files, :vehicle_assignments, edit problems, (edit row) => {
    vehicle = vehicle_id(:named(row.required("vehicle_id")), edit ids, edit schedule)
    day: calendar.Day? = if row.cell("date").is_empty() { none } else { day_in(row, "date") }
    var clash: TripId? = none
    for trip in assigned_trips(row, day, trips, service_ids, schedule) {
      if not assign(edit schedule.trips[trip], day, vehicle) { clash = clash else trip }
    }

    if clash is some(trip) {
      fail BadRow { message: "trip \"{schedule.trips[trip].id}\" already has another vehicle" }
    }
  })

  for block, members in trips.by_block {
    vehicle = vehicle_id(:block(block), edit ids, edit schedule)
    for trip in members {
      schedule.trips[trip].vehicle = schedule.trips[trip].vehicle else vehicle
    }
  }
}

// Returns false if an earlier row gave the trip a different vehicle.
fn assign(edit trip: Trip, day: calendar.Day?, vehicle: VehicleId) -> Bool {
  if day is some(date) {
    return trip.vehicle_by_day.get_or_insert(date, vehicle) == vehicle
  }

  trip.vehicle = trip.vehicle else vehicle
  trip.vehicle == vehicle
}

// A row names a trip or a block, and may narrow that to one service or one date.
fn assigned_trips(
  row: Row,
  day: calendar.Day?,
  trips: TripIndex,
  service_ids: ServiceIds,
  schedule: Feed,
) -> List<TripId> {
  var named = List<TripId>()
  if not row.cell("trip_id").is_empty() {
    named.push(look_up(row, "trip_id", trips.by_id, :trips))
  } else if not row.cell("block_id").is_empty() {
    named.extend(
      trips.by_block.get(row.cell("block_id"))
        else fail row.mistake("block_id", "isn't in trips.txt")
    )
  } else {
    fail BadRow { message: "the row has neither a trip_id nor a block_id" }
  }

  if not row.cell("service_id").is_empty() {
    service = service_ids.get(row.cell("service_id"))
    named.retain(trip => service is not none and schedule.trips[trip].service == service)
    if named.is_empty() {
      fail row.mistake("service_id", "has none of this row's trips")
    }
  }

  if day is some(date) {
    named.retain(
      trip => schedule.trips[trip].service is some(id) and schedule.services[id].runs_on(date)
    )
    if named.is_empty() { fail row.mistake("date", "has none of this row's trips") }
  }

  named
}

fn read_frequencies(files: Files, trips: TripIndex, edit schedule: Feed, edit problems: Problems) {
  each_row(files, :frequencies, edit problems, (edit row) => {
    schedule.trips[look_up(row, "trip_id", trips.by_id, :trips)].is_repeated = true
  })
}
