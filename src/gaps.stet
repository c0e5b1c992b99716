// Finds the long gaps in a trip's times, which are likelier to be slips than slow running.
import ./clock { Time }
import ./feed { Call, Omission, Omissions, Times, Trip }
import ./spans { Span }
import ./speed

// The calls at the two ends of `span` are the same one if the bus is waiting there.
pub data Gap { span: Span, start: Time, end: Time }

// It runs from a departure to the next arrival that has a time, or from an arrival to the departure
// at that stop.
spec fn is_gap(calls: [Call], gap: Gap) -> Bool {
  (from, to) = (gap.span.from, gap.span.to)
  0 <= from <= to < calls.size
    and calls[from].times is some(left)
    and calls[to].times is some(reached)
    and if from == to {
      gap.start == left.arrival and gap.end == left.departure
    } else {
      gap.start == left.departure
        and gap.end == reached.arrival
        and every i in from + 1..to { calls[i].times is none }
    }
}

spec fn is_long_gap(calls: [Call], gap: Gap, limit: u16) -> Bool {
  is_gap(calls, gap) and gap.end - gap.start - 60 > Int(limit) * 60
}

spec fn is_within(omission: Omission, span: Span) -> Bool {
  span.from < omission.next_call <= span.to
}

spec fn is_whole(trip: Trip, gap: Gap) -> Bool {
  every omission in trip.omissions { not is_within(omission, gap.span) }
}

spec fn has_unreadable_time(trip: Trip, gap: Gap) -> Bool {
  any omission in trip.omissions {
    is_within(omission, gap.span) and omission.what is :unreadable_time
  }
}

// Returns them in travel order. `limit` is in minutes.
pub fn long_gaps(trip: Trip, limit: u16) -> List<Gap> {
  // Each is one of the trip's gaps, and is over the limit even with a minute taken off.
  claim every gap in result { is_long_gap(trip.calls, gap, limit) }

  // Every such gap is found, unless something was omitted from it.
  claim every gap: Gap {
    if is_long_gap(trip.calls, gap, limit) and is_whole(trip, gap) { result.has(gap) }
  }

  // None is measured across a time that can't be read.
  claim every gap in result { not has_unreadable_time(trip, gap) }

  // Rounding is never to blame. Whichever way it went, the real times are over the limit too.
  claim every gap in result {
    every shift in 0..60 {
      every start: Size {
        every end: Size {
          if gap.start == (start + shift) / 60 * 60 and gap.end == (end + shift) / 60 * 60 {
            end - start > Int(limit) * 60
          }
        }
      }
    }
  }

  misnumbered = misnumbered_times(trip.omissions)
  var found = List<Gap>(), previous: (Int, Times)? = none
  for index, call in trip.calls {
    invariant match previous {
      none => every i in 0..index { trip.calls[i].times is none }
      some((before, left)) => 0 <= before < index
        and trip.calls[before].times == left
        and every i in before + 1..index { trip.calls[i].times is none }
    }

    times = call.times else continue
    if previous is some((before, left)) and is_long(left.departure, times.arrival, limit) {
      gap = Gap {
        span: Span { from: before, to: index },
        start: left.departure,
        end: times.arrival,
      }

      if not may_be_filled(trip, gap, misnumbered, limit) { found.push(gap) }
    }

    if is_long(times.arrival, times.departure, limit) {
      span = Span { from: index, to: index }
      found.push(Gap { span, start: times.arrival, end: times.departure })
    }

    previous = (index, times)
  }

  found
}

fn is_long(start: Time, end: Time, limit: u16) -> Bool {
  end - start - speed.rounding_seconds > Int(limit) * 60
}

// Returns them earliest first.
fn misnumbered_times(omissions: [Omission]) -> List<Time> {
  var times = List<Time>()
  for omission in omissions {
    if omission.what is :misnumbered(own) { times.extend([own.arrival, own.departure]) }
  }

  times.sort()
  times
}

fn omissions_within(all: Omissions, span: Span) -> [Omission] {
  claim every omission in result { all.has(omission) and is_within(omission, span) }
  claim every omission in all {
    if is_within(omission, span) { result.has(omission) }
  }

  later = all[all.partition_point(omission => omission.next_call <= span.from)..]
  later[..later.partition_point(omission => omission.next_call <= span.to)]
}

// A bad row mustn't make up a gap, so this looks at the times that such rows had.
fn may_be_filled(trip: Trip, gap: Gap, misnumbered: [Time], limit: u16) -> Bool {
  claim if is_whole(trip, gap) { result == not is_long(gap.start, gap.end, limit) }
  claim if has_unreadable_time(trip, gap) { result }

  within = omissions_within(trip.omissions, gap.span)
  prove if is_whole(trip, gap) { within.is_empty() } by {
    prove if not within.is_empty() { within.has(within[0]) }
  }

  if within.any(omission => omission.what is :unreadable_time) { return true }

  // A misnumbered call may belong where any such row stands, or wherever the numbers skip.
  has_room = within.any(omission => omission.what is :misnumbered(_) | :skipped_number)
  fillers: [Time] = if has_room { misnumbered } else { [] }

  // A call at a bad stop has a sure place, so its times count in travel order.
  var latest = gap.start
  for omission in within {
    :bad_stop(times) = omission.what else continue
    if has_long_part(latest, times.arrival, fillers, limit)
        or has_long_part(times.arrival, times.departure, fillers, limit) {
      return false
    }

    latest = times.departure
  }

  not has_long_part(latest, gap.end, fillers, limit)
}

// Splits the time from `start` to `end` at those `fillers` that fall in it. They're in order.
fn has_long_part(start: Time, end: Time, fillers: [Time], limit: u16) -> Bool {
  claim if fillers.is_empty() { result == is_long(start, end, limit) }

  var latest = start
  for time in fillers[fillers.partition_point(time => time <= start)..] {
    if time >= end { break }
    if is_long(latest, time, limit) { return true }
    latest = time
  }

  is_long(latest, end, limit)
}
