// Finds how far along its route each of a trip's stops is.
import ./feed { Feed, StopId }
import ./geo
import ./running { Place }

// No road between two stops is shorter than a straight line.
pub fn along_straight_lines(schedule: Feed, stops: [StopId]) -> List<Place?> {
  var places = List<Place?>(), meters = 0.0
  for index, stop in stops {
    if index > 0 {
      meters += schedule.stops[stops[index - 1]].position.meters_to(schedule.stops[stop].position)
    }

    places.push(Place { earliest: geo.whole_meters(meters), latest: geo.whole_meters(meters) })
  }

  places
}
