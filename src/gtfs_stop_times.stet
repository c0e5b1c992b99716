// Reads where and when each trip calls.
part of gtfs

type TimeCell = blank | unreadable | time(clock.Written)

// A row is misnumbered unless its stop_sequence is its own. An earlier row has a repeated one.
type Sequence = own(u64) | repeated(u64) | unreadable

// A row of stop_times.txt. It has no `stop` if that can't be used.
data CallRow {
  sequence: Sequence,
  line: Int,
  stop: StopId?,
  arrival: TimeCell,
  departure: TimeCell,
}

fn CallRow.number(self) -> u64? {
  match @sequence {
    :own(number) | :repeated(number) => number
    :unreadable => none
  }
}

// One time stands for both.
fn CallRow.times(self) -> (clock.Written, clock.Written)? {
  match (@arrival, @departure) {
    (:time(arrival), :time(departure)) => (arrival, departure)
    (:time(only), _) | (_, :time(only)) => (only, only)
    else => none
  }
}

fn read_calls(
  files: Files,
  stops: StopIndex,
  trips: TripIndex,
  edit schedule: Feed,
  edit problems: Problems,
) {
  var rows = read_call_rows(files, stops, trips, edit problems)
  for index, edit trip in schedule.trips {
    put_in_order(edit rows[index])
    mark_repeated_numbers(trip.id, edit rows[index], edit problems)
    if incompleteness(rows[index]) is some(what) {
      problems.add(File.trips.file_name(), trips.lines[index], "trip \"{trip.id}\" {what}")
    }

    add_calls(edit trip, rows[index])
  }
}

fn stop_of(edit row: Row, stops: StopIndex) -> StopId? {
  look_up(row, "stop_id", stops.by_id, :stops) catch e {
    if stops.inside_stations.has(row.cell("stop_id")) {
      row.complain(row.mistake("stop_id", "is a place inside a station, where no bus calls"))
    } else {
      row.complain(e)
    }

    none
  }
}

fn time_in(row: Row, column: Str) -> TimeCell {
  text = row.cell(column)
  if text.is_empty() { return :blank }
  :time(clock.parse(text) else return :unreadable)
}

// Returns each trip's rows, as they come in the file.
fn read_call_rows(
  files: Files,
  stops: StopIndex,
  trips: TripIndex,
  edit problems: Problems,
) -> List<List<CallRow>> {
  var rows = List.filled(trips.lines.size, List<CallRow>())
  _ = each_row(files, :stop_times, edit problems, (edit row) => {
    trip = look_up(row, "trip_id", trips.by_id, :trips)
    (arrival, departure) = (time_in(row, "arrival_time"), time_in(row, "departure_time"))
    var call = CallRow { sequence: :unreadable, line: row.line(), stop: none, arrival, departure }
    {
      call.sequence = :own(row.whole_number("stop_sequence"))
      call.stop = stop_of(edit row, stops)
      for (column, cell) in [("arrival_time", arrival), ("departure_time", departure)] {
        if cell is :unreadable { row.complain(row.mistake(column, "isn't a time")) }
      }
    } catch e {
      row.complain(e)
    }

    if trip is some(id) { rows[Int(id)].push(call) }
  })

  rows
}

// A row with no number keeps its place if the others are in order, and otherwise goes before them.
fn put_in_order(edit rows: List<CallRow>) {
  if not rows.filter_map(row => row.number()).is_sorted() {
    rows.sort_by(row => (row.number() is not none, row.number() else 0))
  }
}

// This and the functions below take one trip's rows, in order.
fn mark_repeated_numbers(trip: Str, edit rows: List<CallRow>, edit problems: Problems) {
  var last: u64? = none
  for edit row in rows {
    number = row.number() else continue
    if last == number {
      message = "trip \"{trip}\" has stop_sequence {number} twice"
      problems.add(File.stop_times.file_name(), row.line, message)
      row.sequence = :repeated(number)
    }

    last = number
  }
}

// Each row that has a number counts as a stop here, even if that's repeated.
fn incompleteness(all: [CallRow]) -> Str? {
  rows = all.filter(row => row.number() is not none)
  if rows.size < 2 { return "has fewer than two stops" }
  if rows[0].times() is none { return "has no time at its first stop" }
  if rows[rows.size - 1].times() is none { return "has no time at its last stop" }
  none
}

// The damage that comes after the calls which have been added so far.
fn latest_damage(edit trip: Trip) -> edit Damage {
  trip.damage.get_or_insert(trip.calls.size, Damage {})
}

// Takes a trip's rows in order, and puts their times on its service day.
fn add_calls(edit trip: Trip, rows: [CallRow]) {
  first_row = rows.first_where(row => row.sequence is :own(_) and row.times() is not none)
  first = first_row?.times()?.0 else 0
  has_misnumbered = rows.any(row => row.sequence is not :own(_))
  var previous: clock.Time = 0, last_number: u64? = none
  for row in rows {
    if row.arrival is :unreadable { latest_damage(edit trip).has_unreadable_time = true }

    times = row.times().map(((written_arrival, written_departure)) => {
      arrival = clock.on_service_day(first, previous, written_arrival)
      Times { arrival, departure: clock.on_service_day(first, arrival, written_departure) }
    })

    if row.sequence is :own(number) {
      // A misnumbered call may belong where its row is, or wherever the numbers skip.
      if has_misnumbered and last_number is some(last) and number - last > 1 {
        latest_damage(edit trip).may_have_misnumbered_call = true
      }

      (last_number, previous) = (number, times?.departure else previous)
      if row.stop is some(stop) {
        trip.calls.push(Call { stop, times })
      } else if times is some(known) {
        latest_damage(edit trip).left_out.extend([known.arrival, known.departure])
      }
    } else if times is some(known) {
      latest_damage(edit trip).may_have_misnumbered_call = true
      trip.misnumbered_times.extend([known.arrival, known.departure])
    }

    if row.departure is :unreadable { latest_damage(edit trip).has_unreadable_time = true }
  }

  trip.misnumbered_times.sort()
}
