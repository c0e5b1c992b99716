// Reads which vehicle runs each trip.
part of gtfs

const assignment_columns: [Str; 5] = ["vehicle_id", "trip_id", "block_id", "service_id", "date"]

// Any of these may be a misspelling, which would leave an assignment wider than it was meant to be.
fn unread_assignment_columns(files: Files) -> List<Text> {
  names = sheet.column_names(files.get(:vehicle_assignments) else return [])
  unread = names.filter(name => not assignment_columns.has(name))
  Set.of(unread.map(name => unicode.lower(name))).keys()
}

fn vehicle_id(
  take vehicle: Vehicle,
  edit ids: Map<Vehicle, VehicleId>,
  edit schedule: Feed,
) -> VehicleId {
  ids.get_or_insert_by(vehicle, () => {
    schedule.vehicles.push(vehicle)
    VehicleId.at(schedule.vehicles, schedule.vehicles.size - 1)
  })
}

fn read_vehicles(
  files: Files,
  trips: TripIndex,
  services: ServiceIndex,
  edit schedule: Feed,
  edit problems: Problems,
) {
  var ids = Map<Vehicle, VehicleId>()
  _ = each_row(files, :vehicle_assignments, edit problems, (edit row) => {
    vehicle = vehicle_id(:named(row.required("vehicle_id")), edit ids, edit schedule)
    day: calendar.Day? = if row.cell("date").is_empty() { none } else { day_in(row, "date") }
    var clash: TripId? = none
    for trip in assigned_trips(row, day, trips, services, schedule) {
      if not assign(edit schedule.trips[trip], day, vehicle) { clash = clash else trip }
    }

    if clash is some(trip) {
      fail BadRow { message: "trip \"{schedule.trips[trip].id}\" already has another vehicle" }
    }
  })

  for block, members in trips.by_block {
    vehicle = vehicle_id(:block(block), edit ids, edit schedule)
    for trip in members {
      schedule.trips[trip].vehicle = schedule.trips[trip].vehicle else vehicle
    }
  }
}

// Returns false if an earlier row gave the trip a different vehicle.
fn assign(edit trip: Trip, day: calendar.Day?, vehicle: VehicleId) -> Bool {
  if day is some(date) {
    return trip.vehicle_by_day.get_or_insert(date, vehicle) == vehicle
  }

  trip.vehicle = trip.vehicle else vehicle
  trip.vehicle == vehicle
}

// A row names a trip or a block, and may narrow that to one service or one date.
fn assigned_trips(
  row: Row,
  day: calendar.Day?,
  trips: TripIndex,
  services: ServiceIndex,
  schedule: Feed,
) -> List<TripId> {
  service_id = row.cell("service_id")
  var named = List<TripId>()
  if not row.cell("trip_id").is_empty() {
    match look_up(row, "trip_id", trips.by_id, :trips) {
      some(trip) => named.push(trip)
      // The trip's row is garbled, so it could be in any service that there is.
      none => if service_id.is_empty() or services.has(service_id) { return [] }
    }
  } else if not row.cell("block_id").is_empty() {
    named.extend(
      trips.by_block.get(row.cell("block_id"))
        else fail row.mistake("block_id", "isn't in trips.txt")
    )
  } else {
    fail BadRow { message: "the row has neither a trip_id nor a block_id" }
  }

  if not service_id.is_empty() {
    service = services.by_id.get(service_id)
    named.retain(trip => match service {
      some(id) => schedule.trips[trip].service == id
      none => trips.partly_read_services.get(trip) is some(id) and id == service_id
    })

    if named.is_empty() {
      fail row.mistake("service_id", "has none of this row's trips")
    }
  }

  if day is some(date) {
    may_run = named.any(trip => trips.partly_read_services.has(trip))
    named.retain(
      trip => schedule.trips[trip].service is some(id) and schedule.services[id].runs_on(date)
    )
    if named.is_empty() and not may_run { fail row.mistake("date", "has none of this row's trips") }
  }

  named
}

fn read_frequencies(files: Files, trips: TripIndex, edit schedule: Feed, edit problems: Problems) {
  _ = each_row(files, :frequencies, edit problems, (edit row) => {
    trip = look_up(row, "trip_id", trips.by_id, :trips) else return
    schedule.trips[trip].is_repeated = true
  })
}
