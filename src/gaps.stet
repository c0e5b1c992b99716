// Finds the long gaps in a trip's times, which are likelier to be slips than slow running.
import ./clock { Time }
import ./feed { Call, Times, Trip }
import ./spans { Span }
import ./speed

// The calls at the two ends of `span` are the same one if the bus is waiting there.
pub data Gap { span: Span, start: Time, end: Time }

// It runs from a departure to the next arrival that has a time, or from an arrival to the departure
// at that stop.
spec fn is_gap(calls: [Call], gap: Gap) -> Bool {
  (from, to) = (gap.span.from, gap.span.to)
  0 <= from <= to < calls.size
    and calls[from].times is some(left)
    and calls[to].times is some(reached)
    and if from == to {
      gap.start == left.arrival and gap.end == left.departure
    } else {
      gap.start == left.departure
        and gap.end == reached.arrival
        and every i in from + 1..to { calls[i].times is none }
    }
}

spec fn is_long_gap(calls: [Call], gap: Gap, limit: u16) -> Bool {
  is_gap(calls, gap) and gap.end - gap.start - 60 > Int(limit) * 60
}

// None of its rows is damaged.
spec fn is_whole(trip: Trip, gap: Gap) -> Bool {
  every i in gap.span.from..gap.span.to { not trip.damage.has(i + 1) }
}

spec fn has_unreadable_time(trip: Trip, gap: Gap) -> Bool {
  any i in gap.span.from..gap.span.to {
    trip.damage.get(i + 1) is some(damage) and damage.has_unreadable_time
  }
}

// Returns them in travel order. `limit` is in minutes.
pub fn long_gaps(trip: Trip, limit: u16) -> List<Gap> {
  // Each is one of the trip's gaps, and is over the limit even with a minute taken off.
  claim every gap in result { is_long_gap(trip.calls, gap, limit) }

  // Every such gap is found, unless it has a damaged row.
  claim every gap: Gap {
    if is_long_gap(trip.calls, gap, limit) and is_whole(trip, gap) { result.has(gap) }
  }

  // None is measured across a time that can't be read.
  claim every gap in result { not has_unreadable_time(trip, gap) }

  // Rounding is never to blame. Whichever way it went, the real times are over the limit too.
  claim every gap in result {
    every shift in 0..60 {
      every start: Size {
        every end: Size {
          if gap.start == (start + shift) / 60 * 60 and gap.end == (end + shift) / 60 * 60 {
            end - start > Int(limit) * 60
          }
        }
      }
    }
  }

  var found = List<Gap>(), previous: (Int, Times)? = none
  for index, call in trip.calls {
    invariant match previous {
      none => every i in 0..index { trip.calls[i].times is none }
      some((before, left)) => 0 <= before < index
        and trip.calls[before].times == left
        and every i in before + 1..index { trip.calls[i].times is none }
    }

    times = call.times else continue
    if previous is some((before, left)) and is_long(left.departure, times.arrival, limit) {
      gap = Gap {
        span: Span { from: before, to: index },
        start: left.departure,
        end: times.arrival,
      }

      if not may_be_filled(trip, gap, limit) { found.push(gap) }
    }

    if is_long(times.arrival, times.departure, limit) {
      span = Span { from: index, to: index }
      found.push(Gap { span, start: times.arrival, end: times.departure })
    }

    previous = (index, times)
  }

  found
}

fn is_long(start: Time, end: Time, limit: u16) -> Bool {
  end - start - speed.rounding_seconds > Int(limit) * 60
}

// A damaged row mustn't make up a gap, so this looks at the times that such rows had.
fn may_be_filled(trip: Trip, gap: Gap, limit: u16) -> Bool {
  claim if is_whole(trip, gap) { result == not is_long(gap.start, gap.end, limit) }
  claim if has_unreadable_time(trip, gap) { result }

  var left_out = List<Time>(), others: [Time] = []
  for index in gap.span.from..gap.span.to {
    damage = trip.damage.get(index + 1) else continue
    if damage.has_unreadable_time { return true }
    if damage.may_have_misnumbered_call { others = trip.misnumbered_times }
    left_out.extend(damage.left_out)
  }

  var latest = gap.start
  for time in left_out {
    if has_long_part(latest, time, others, limit) { return false }
    latest = time
  }

  not has_long_part(latest, gap.end, others, limit)
}

// Splits the time from `start` to `end` at those `others` that fall in it. They're in order.
fn has_long_part(start: Time, end: Time, others: [Time], limit: u16) -> Bool {
  claim if others.is_empty() { result == is_long(start, end, limit) }

  var latest = start
  for time in others[others.partition_point(time => time <= start)..] {
    if time >= end { break }
    if is_long(latest, time, limit) { return true }
    latest = time
  }

  is_long(latest, end, limit)
}
