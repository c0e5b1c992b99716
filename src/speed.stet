// Decides whether a bus could keep to its times, on their most generous reading.
import ./clock { Time }
import ./spans { Span, touches }

pub type Kmh = u16 where it > 0

// Whichever way an operator rounds to the minute, a run can take up to a minute more than it seems.
pub const rounding_seconds = 60

pub spec fn exceeds(meters: Int, seconds: Int, limit: Kmh) -> Bool {
  meters * 3600 > Int(limit) * 1000 * seconds
}

// `seconds` is the difference between two published times.
pub fn is_impossible(meters: Int, seconds: Int, limit: Kmh) -> Bool {
  claim result == exceeds(meters, seconds + 60, limit)

  meters * 18 > Int(limit) * 5 * (seconds + rounding_seconds)
}

// The lowest speed that would do, in km/h.
pub fn needed(meters: Int, seconds: Size) -> Int {
  (meters * 18).ceil_div(5 * (seconds + rounding_seconds))
}

// A timed stop, in meters from the start of the route. Where the route passes the stop more than
// once, and the order of the stops doesn't say which pass is meant, `earliest` and `latest` differ.
pub data Visit { earliest: Size, latest: Size, arrival: Time, departure: Time }

// The least distance that the bus can have covered.
pub fn Visit.meters_to(self, later: Visit) -> Int { later.earliest - @latest }

pub spec fn is_too_fast(from: Visit, to: Visit, limit: Kmh) -> Bool {
  exceeds(to.earliest - from.latest, to.arrival - from.departure + 60, limit)
}

fn cannot_reach(from: Visit, to: Visit, limit: Kmh) -> Bool {
  claim result == is_too_fast(from, to, limit)

  is_impossible(from.meters_to(to), to.arrival - from.departure, limit)
}

// How far ahead a bus is, as it leaves a stop, of one that drives at the limit all day.
fn lead(visit: Visit, limit: Kmh) -> Int { visit.latest * 18 - Int(limit) * 5 * visit.departure }

spec fn exact_lead(visit: Visit, limit: Kmh) -> Int {
  visit.latest * 18 - Int(limit) * 5 * visit.departure
}

// Returns the shortest parts of a trip that are too fast, in order. It compares every two stops and
// not just neighbors, since a bus gains the extra minute only once, however many stops it passes.
pub fn too_fast_spans(visits: [Visit], limit: Kmh) -> List<Span> {
  // Each span is too fast.
  claim every span in result {
    0 <= span.from < span.to < visits.size
      and is_too_fast(visits[span.from], visits[span.to], limit)
  }

  // Wherever the trip is too fast between two stops, a span has some of the road between them.
  claim every to in 0..visits.size {
    every from in 0..to {
      if is_too_fast(visits[from], visits[to], limit) { touches(result, from, to) }
    }
  }

  if visits.is_empty() { return [] }

  // Of the visits since the last span, `hindmost` is the hardest to get anywhere from in time.
  var spans = List<Span>(), hindmost = 0
  spec var start = 0
  for to in 1..visits.size {
    invariant 0 <= start <= hindmost < to
    invariant start == 0 or (spans.last() is some(last) and last.from < last.to == start)
    invariant every i in start..to {
      exact_lead(visits[hindmost], limit) <= exact_lead(visits[i], limit)
    }

    if cannot_reach(visits[hindmost], visits[to], limit) {
      var from = to - 1
      while not cannot_reach(visits[from], visits[to], limit) { from -= 1 }
      spans.push(Span { from, to })
      hindmost = to
      spec start = to
    } else if lead(visits[to], limit) <= lead(visits[hindmost], limit) {
      hindmost = to
    }
  }

  spans
}
