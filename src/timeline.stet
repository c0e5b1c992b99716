// One vehicle's work, on a clock that runs on from day to day.
import ./calendar { Day }
import ./feed { StopId, TripId }

// One trip on one service day. Its times are seconds since 1970.
pub data Booking { start: Int, end: Int, trip: TripId, day: Day, from: StopId, to: StopId }
  where start <= end

// One trip may leave at the very time that another arrives.
pub spec fn overlap(a: Booking, b: Booking) -> Bool { a.start < b.end and b.start < a.end }

// The positions of two bookings.
pub data Pair { earlier: Int, later: Int }

pub data Pairs { overlaps: List<Pair> = [], turnarounds: List<Pair> = [] }

pub spec fn is_in(pairs: [Pair], position: Int) -> Bool {
  any pair in pairs { pair.earlier == position or pair.later == position }
}

// Sorts the bookings, and pairs each with the earlier one that ends last. Listing every two that
// overlap would swamp the report for a feed that puts all its trips in one block.
pub fn pair_up(edit bookings: List<Booking>) -> Pairs {
  claim is_permutation(bookings, old bookings)

  // No conflict is made up.
  claim every pair in result.overlaps {
    0 <= pair.earlier < pair.later < bookings.size
      and overlap(bookings[pair.earlier], bookings[pair.later])
  }

  // The earlier one is the booking that ends last.
  claim every pair in result.overlaps {
    every i in 0..pair.later { bookings[i].end <= bookings[pair.earlier].end }
  }

  // Each booking that overlaps an earlier one is reported.
  claim every j in 0..bookings.size {
    every i in 0..j {
      if overlap(bookings[i], bookings[j]) {
        any pair in result.overlaps { pair.later == j }
      }
    }
  }

  // So is the earlier one, though perhaps with another booking.
  claim every j in 0..bookings.size {
    every i in 0..j {
      if overlap(bookings[i], bookings[j]) { is_in(result.overlaps, i) }
    }
  }

  // A turnaround starts when the vehicle has finished all its earlier work.
  claim every pair in result.turnarounds {
    0 <= pair.earlier < pair.later < bookings.size and every i in 0..pair.later {
      bookings[i].end <= bookings[pair.earlier].end <= bookings[pair.later].start
    }
  }

  // The bookings are left in order, and each one that finds the vehicle free has its turnaround.
  claim every j in 0..bookings.size {
    every i in 0..j { bookings[i].start <= bookings[j].start }
  }

  claim every j in 1..bookings.size {
    if every i in 0..j { bookings[i].end <= bookings[j].start } {
      any pair in result.turnarounds { pair.later == j }
    }
  }

  // No booking is in two pairs as the later one.
  claim result.overlaps.size + result.turnarounds.size == max(bookings.size - 1, 0)

  bookings.sort_by(booking => (booking.start, booking.end))
  var pairs = Pairs {}, earlier = 0
  if bookings.is_empty() { return pairs }

  for later in 1..bookings.size {
    invariant 0 <= earlier < later
    invariant every i in 0..later { bookings[i].end <= bookings[earlier].end }

    // A booking that isn't in an overlap yet is the last one, or else overlaps nothing after it.
    invariant every i in 0..later {
      is_in(pairs.overlaps, i)
        or (i == earlier and i == later - 1)
        or (every j in i + 1..bookings.size { not overlap(bookings[i], bookings[j]) })
    }

    if bookings[later].start < bookings[earlier].end {
      pairs.overlaps.push(Pair { earlier, later })
    } else {
      pairs.turnarounds.push(Pair { earlier, later })
    }

    if bookings[later].end >= bookings[earlier].end { earlier = later }
  }

  pairs
}
