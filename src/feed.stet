// One operator's schedule, with its ids resolved.
import ./calendar
import ./clock { Time }
import ./geo
import ./sheet

pub type StopId = index of Feed.stops
pub type ShapeId = index of Feed.shapes
pub type ServiceId = index of Feed.services
pub type TripId = index of Feed.trips

pub data Stop { id: Text, name: Text, position: geo.Point }
pub data Shape { id: Text, line: geo.Line }
pub data Times { arrival: Time, departure: Time }

// A stop between two timing points may have no times.
pub data Call { stop: StopId, times: Times? }

pub data Trip {
  id: Text,
  route: Text,
  shape: ShapeId?,
  service: ServiceId?,     // A trip whose service is unknown runs on no date.
  calls: List<Call> = [],  // These are in travel order.
}

pub data Feed {
  stops: List<Stop> = [],
  shapes: List<Shape> = [],
  services: List<calendar.Service> = [],
  trips: List<Trip> = [],
  problems: List<sheet.Problem> = [],
}
