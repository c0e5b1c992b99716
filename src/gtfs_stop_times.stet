// Reads where and when each trip calls.
part of gtfs

type TimeCell = blank | unreadable | time(clock.Written)

// A row is misnumbered unless its stop_sequence is its own. It's repeated if an earlier row has it.
type Sequence = own(u64) | repeated(u64) | unreadable

// A row of stop_times.txt. It has no `stop` if that can't be used.
data CallRow {
  sequence: Sequence,
  line: Int,
  stop: StopId?,
  arrival: TimeCell,
  departure: TimeCell,
}

fn CallRow.number(self) -> u64? {
  match @sequence {
    :own(number) | :repeated(number) => number
    :unreadable => none
  }
}

// Returns none if the row's call is left out, for its stop or for its number.
fn CallRow.kept_stop(self) -> StopId? {
  if @sequence is :own(_) { @stop } else { none }
}

// One time stands for both.
fn CallRow.times(self) -> (clock.Written, clock.Written)? {
  match (@arrival, @departure) {
    (:time(arrival), :time(departure)) => (arrival, departure)
    (:time(only), _) | (_, :time(only)) => (only, only)
    else => none
  }
}

fn read_calls(
  files: Files,
  stops: StopIndex,
  trips: TripIndex,
  edit schedule: Feed,
  edit problems: Problems,
) {
  var rows = read_call_rows(files, stops, trips, edit problems)
  for index, edit trip in schedule.trips {
    put_in_order(edit rows[index])
    mark_repeated_numbers(trip.id, edit rows[index], edit problems)
    if incompleteness(rows[index]) is some(what) {
      problems.add(File.trips.file_name(), trips.lines[index], "trip \"{trip.id}\" {what}")
    }

    times = service_day_times(rows[index])
    trip.calls = calls_of(rows[index], times)
    trip.omissions = omissions_of(rows[index], times)
  }
}

fn stop_of(edit row: Row, stops: StopIndex) -> StopId? {
  look_up(row, "stop_id", stops.by_id, :stops) catch e {
    if stops.inside_stations.has(row.cell("stop_id")) {
      row.complain(row.mistake("stop_id", "is a place inside a station, where no bus calls"))
    } else {
      row.complain(e)
    }

    none
  }
}

fn time_in(row: Row, column: Str) -> TimeCell {
  text = row.cell(column)
  if text.is_empty() { return :blank }
  :time(clock.parse(text) else return :unreadable)
}

// Returns each trip's rows, as they come in the file.
fn read_call_rows(
  files: Files,
  stops: StopIndex,
  trips: TripIndex,
  edit problems: Problems,
) -> List<List<CallRow>> {
  var rows = List.filled(trips.lines.size, List<CallRow>())
  _ = each_row(files, :stop_times, edit problems, (edit row) => {
    trip = look_up(row, "trip_id", trips.by_id, :trips)
    (arrival, departure) = (time_in(row, "arrival_time"), time_in(row, "departure_time"))
    var call = CallRow { sequence: :unreadable, line: row.line(), stop: none, arrival, departure }
    {
      call.sequence = :own(row.whole_number("stop_sequence"))
      call.stop = stop_of(edit row, stops)
      for (column, cell) in [("arrival_time", arrival), ("departure_time", departure)] {
        if cell is :unreadable { row.complain(row.mistake(column, "isn't a time")) }
      }
    } catch e {
      row.complain(e)
    }

    if trip is some(id) { rows[Int(id)].push(call) }
  })

  rows
}

// A row with no number keeps its place if the others are in order, and otherwise goes before them.
fn put_in_order(edit rows: List<CallRow>) {
  if not rows.filter_map(row => row.number()).is_sorted() {
    rows.sort_by(row => (row.number() is not none, row.number() else 0))
  }
}

// This and the functions below take one trip's rows, in order.
fn mark_repeated_numbers(trip: Str, edit rows: List<CallRow>, edit problems: Problems) {
  var last: u64? = none
  for edit row in rows {
    number = row.number() else continue
    if last == number {
      message = "trip \"{trip}\" has stop_sequence {number} twice"
      problems.add(File.stop_times.file_name(), row.line, message)
      row.sequence = :repeated(number)
    }

    last = number
  }
}

// Each row that has a number counts as a stop here, even if that's repeated.
fn incompleteness(rows: [CallRow]) -> Str? {
  first = rows.find_where(row => row.number() is not none) else 0
  last = rows.find_last_where(row => row.number() is not none) else 0
  if first == last { return "has fewer than two stops" }
  if rows[first].times() is none { return "has no time at its first stop" }
  if rows[last].times() is none { return "has no time at its last stop" }
  none
}

// Returns each row's times, carried past midnight. A misnumbered row may be out of place, so its
// times don't affect how any other's are read.
fn service_day_times(rows: [CallRow]) -> List<Times?> {
  first_row = rows.first_where(row => row.sequence is :own(_) and row.times() is not none)
  first = first_row?.times()?.0 else 0
  var previous: clock.Time = 0
  rows.map(row => {
    (written_arrival, written_departure) = try row.times()
    arrival = clock.on_service_day(first, previous, written_arrival)
    departure = clock.on_service_day(first, arrival, written_departure)
    if row.sequence is :own(_) { previous = departure }
    some(Times { arrival, departure })
  })
}

fn calls_of(rows: [CallRow], times: [Times?]) -> List<Call> {
  var calls = List<Call>()
  for index, row in rows {
    calls.push(Call { stop: row.kept_stop() else continue, times: times[index] })
  }

  calls
}

fn omissions_of(rows: [CallRow], times: [Times?]) -> Omissions {
  has_misnumbered = rows.any(row => row.sequence is not :own(_))
  var found = List<Omission>(), next_call = 0, last_number: u64? = none
  for index, row in rows {
    if row.arrival is :unreadable { found.push(Omission { next_call, what: :unreadable_time }) }

    if has_misnumbered and row.sequence is :own(number) {
      if last_number is some(last) and number - last > 1 {
        found.push(Omission { next_call, what: :skipped_number })
      }

      last_number = number
    }

    if row.kept_stop() is not none {
      next_call += 1
    } else if times[index] is some(known) {
      what: Omitted = if row.sequence is :own(_) { :bad_stop(known) } else { :misnumbered(known) }
      found.push(Omission { next_call, what })
    }

    if row.departure is :unreadable { found.push(Omission { next_call, what: :unreadable_time }) }
  }

  found
}
