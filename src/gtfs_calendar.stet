// Reads the files that say on which dates trips run.
part of gtfs

type ServiceIds = Map<Text, ServiceId>

// A service is partly read if it has a rejected row, so it may run on dates that weren't read. If
// it's left with none, it has no ServiceId.
data ServiceIndex { by_id: ServiceIds, partly_read: Set<Text> }

fn ServiceIndex.has(self, id: Str) -> Bool { @by_id.has(id) or @partly_read.has(id) }

const weekday_columns: [Str; 7] = [
  "monday", "tuesday", "wednesday", "thursday", "friday", "saturday", "sunday",
]

fn day_in(row: Row, column: Str) -> calendar.Day {
  calendar.parse_day(row.required(column))
    else fail row.mistake(column, "isn't a date like 20270131")
}

// Returns true for `yes` and false for `no`.
fn choice(row: Row, column: Str, yes: Str, no: Str) -> Bool {
  text = row.required(column)
  if text != yes and text != no { fail row.mistake(column, "isn't {yes} or {no}") }
  text == yes
}

fn weekdays_in(row: Row) -> [Bool; 7] {
  var weekdays = [false; 7]
  for index, column in weekday_columns { weekdays[index] = choice(row, column, "1", "0") }
  weekdays
}

fn service_named(id: Str, edit ids: ServiceIds, edit schedule: Feed) -> ServiceId {
  ids.get_or_insert_by(id, () => {
    schedule.services.push(calendar.Service {})
    ServiceId.at(schedule.services, schedule.services.size - 1)
  })
}

fn read_services(files: Files, edit schedule: Feed, edit problems: Problems) -> ServiceIndex {
  var ids = ServiceIds()
  in_calendar = each_row(files, :calendar, edit problems, (edit row) => {
    service = service_named(new_id(row, "service_id", ids), edit ids, edit schedule)
    weekly = calendar.Weekly {
      first: day_in(row, "start_date"),
      last: day_in(row, "end_date"),
      weekdays: weekdays_in(row),
    }

    if weekly.last < weekly.first { fail row.mistake("end_date", "is before start_date") }
    schedule.services[service].weekly = weekly
  })

  in_dates = each_row(files, :calendar_dates, edit problems, (edit row) => {
    id = row.required("service_id")
    service = service_named(id, edit ids, edit schedule)
    is_added = choice(row, "exception_type", "1", "2")
    edit exceptions = schedule.services[service].exceptions
    if exceptions.get_or_insert(day_in(row, "date"), is_added) != is_added {
      fail row.mistake("date", "is both added to and removed from service \"{id}\"")
    }
  })

  partly_read = in_calendar.ids.union(in_dates.ids)
  ids.retain((id, service) => not partly_read.has(id) or schedule.services[service].has_dates())
  ServiceIndex { by_id: ids, partly_read }
}

fn service_of(edit row: Row, services: ServiceIndex) -> ServiceId? {
  if not services.has(row.cell("service_id")) {
    row.complain(row.mistake("service_id", "isn't in calendar.txt or calendar_dates.txt"))
  }

  services.by_id.get(row.cell("service_id"))
}

fn read_time_zone(files: Files, edit schedule: Feed, edit problems: Problems) {
  var chosen: Text? = none
  _ = each_row(files, :agency, edit problems, (edit row) => {
    name = row.required("agency_timezone")
    if chosen is some(first) and first != name {
      fail row.mistake("agency_timezone", "differs from the first agency's")
    }

    schedule.clocks =
      tzdata.load(name) else fail row.mistake("agency_timezone", "isn't a time zone")
    chosen = name
  })
}
