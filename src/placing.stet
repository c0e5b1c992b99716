// Finds how far along its route each of a trip's stops is, and which stops don't fit the route.
import ./faults { Evidence }
import ./feed { Feed, ShapeId, StopId, Trip }
import ./fit { Place }
import ./geo

// Trips with the same pattern have their stops in the same places.
pub data Pattern { shape: ShapeId?, stops: List<StopId> }

pub fn Pattern.of(trip: Trip) -> Pattern {
  Pattern { shape: trip.shape, stops: trip.calls.map(call => call.stop) }
}

pub data Misfit { stops: List<StopId>, evidence: Evidence }

// `places` has an item for each stop, which is none if the stop doesn't fit.
//
// `passes` has every pass of each stop that fits, and `open_passes` has those within its place, in
// rising order. Each of the two is empty if it would have no more than one pass for any stop.
pub data Placement {
  places: List<Place?>,
  passes: List<List<Size>> = [],
  open_passes: List<List<Size>> = [],
  misfits: List<Misfit> = [],
}

pub fn place(schedule: Feed, pattern: Pattern, max_offset: Size) -> Placement {
  points = pattern.stops.map(stop => schedule.stops[stop].position)
  shape = pattern.shape else return Placement { places: along_straight_lines(points) }
  along_line(schedule.shapes[shape].line, pattern.stops, points, max_offset)
}

// No road between two stops is shorter than a straight line.
fn along_straight_lines(points: [geo.Point]) -> List<Place?> {
  var places = List<Place?>(), meters = 0.0
  for index, point in points {
    if index > 0 { meters += points[index - 1].meters_to(point) }
    places.push(Place { earliest: geo.whole_meters(meters), latest: geo.whole_meters(meters) })
  }

  places
}

fn along_line(line: geo.Line, stops: [StopId], points: [geo.Point], max_offset: Size) -> Placement {
  // `near` has the positions of the stops that are near the line, and `passes` has their passes.
  var offsets = List<Size>(), near = List<Int>(), passes = List<List<Size>>()
  for index, point in points {
    all = line.passes(point)
    offsets.push(all.map(pass => pass.offset).min() else panic("a line passes every point"))
    if offsets[index] <= max_offset {
      near.push(index)
      passes.push(all.filter(pass => pass.offset <= max_offset).map(pass => pass.along))
    }
  }

  var misfits = off_line(stops, offsets, max_offset), fitted = fit.most_stops(passes)
  near_stops = near.map(index => stops[index])
  mirrored = passes.map(choices => choices.map(along => Size(line.length() - along)))
  if fitted.any(found => found is none)
      and fit.all_stops(mirrored) is some(places)
      and not may_be_one_misplaced_stop(near_stops, passes) {
    passes = mirrored
    fitted = places.map(found => some(found))
    misfits.push(Misfit { stops: [stops[0], stops[stops.size - 1]], evidence: :drawn_backwards })
  }

  misfits += out_of_order(near_stops, passes, fitted)

  var places = List<Place?>.filled(stops.size, none)
  var all_passes = List.filled(stops.size, List<Size>())
  var open_passes = List.filled(stops.size, List<Size>())
  for rank, index in near {
    found = fitted[rank] else continue
    places[index] = found
    all_passes[index] = passes[rank].sorted()
    open_passes[index] = all_passes[index].filter(pass => found.earliest <= pass <= found.latest)
  }

  Placement {
    places,
    passes: if_repeated(all_passes),
    open_passes: if_repeated(open_passes),
    misfits,
  }
}

// Whether there's a stop without which the others are in order, however often it's called at.
fn may_be_one_misplaced_stop(stops: [StopId], passes: [List<Size>]) -> Bool {
  Set.of(stops).any(suspect => {
    others = List.filled_by(stops.size, i => i).filter(i => stops[i] != suspect)
    fit.earliest(others.map(i => copy passes[i])) is not none
  })
}

fn if_repeated(take passes: List<List<Size>>) -> List<List<Size>> {
  if passes.any(choices => choices.size > 1) { passes } else { [] }
}

// Stops in a row that are all off the line are one misfit, since the line probably lacks a detour.
fn off_line(stops: [StopId], offsets: [Size], max_offset: Size) -> List<Misfit> {
  var misfits = List<Misfit>(), start = 0
  for run in offsets.chunks_by(offset => offset > max_offset) {
    if run.max() is some(farthest) and farthest > max_offset {
      misfits.push(Misfit {
        stops: copy stops[start..start + run.size],
        evidence: :off_line(farthest),
      })
    }

    start += run.size
  }

  misfits
}

// Names each stop that was left out, along with the placed ones that it can't be in order with. Any
// of them may be the misplaced stop. That's usually just a neighbor, but where the line passes the
// stops twice, it can take several to rule out every choice of passes.
fn out_of_order(stops: [StopId], passes: [List<Size>], places: [Place?]) -> List<Misfit> {
  claim result.size == places.count(found => found is none)

  var misfits = List<Misfit>()
  for index, found in places {
    if found is not none { continue }

    tried = List.filled_by(places.size, i => i).filter(i => i == index or places[i] is not none)
    at = tried.count(i => i < index)
    span = fit.clash_around(tried.map(i => copy passes[i]), at)
      else panic("a stop that fits among the others isn't left out")
    clashing = tried[span.from..span.to + 1]
    evidence: Evidence = match clashing {
      [first, second] => :out_of_order(meters_beyond(passes[first], passes[second]))
      else => :out_of_order_on_every_pass
    }

    misfits.push(Misfit { stops: clashing.map(i => stops[i]), evidence })
  }

  misfits
}

// How far one stop is beyond another at the least, given their passes.
fn meters_beyond(first: [Size], second: [Size]) -> Int {
  (some(least), some(most)) =
    (first.min(), second.max()) else panic("a stop that's near has a pass")
  least - most
}
