// One operator's schedule, with its ids resolved.
import zone { Zone }
import ./calendar
import ./clock { Time }
import ./geo
import ./sheet

pub type StopId = index of Feed.stops
pub type ShapeId = index of Feed.shapes
pub type ServiceId = index of Feed.services
pub type VehicleId = index of Feed.vehicles
pub type TripId = index of Feed.trips

pub data Stop { id: Text, name: Text, position: geo.Point }
pub data Shape { id: Text, line: geo.Line }
pub data Times { arrival: Time, departure: Time }

// A stop between two timing points may have no times.
pub data Call { stop: StopId, times: Times? }

// What a trip's rows have, or may have, and its calls don't. Without it, a gap could look longer.
pub type Omitted =
  | unreadable_time
  | bad_stop(Times)     // A call that's left out because its stop can't be used.
  | misnumbered(Times)  // A call whose stop_sequence is repeated or can't be read.
  | skipped_number      // The numbers skip here, in a trip that has a misnumbered row.

// `next_call` is the position of the trip's call that comes after it.
pub data Omission { next_call: Int, what: Omitted }

// These are in travel order.
pub type Omissions = List<Omission>
  where every i in 1..it.size { it[i - 1].next_call <= it[i].next_call }

// A block is one vehicle's work, so it stands for that vehicle wherever no other is named.
pub type Vehicle = named(Text) | block(Text)

pub data Trip {
  id: Text,
  route: Text,
  shape: ShapeId?,
  service: ServiceId?,  // A trip whose service is unknown runs on no date.
  vehicle: VehicleId? = none,
  vehicle_by_day: Map<calendar.Day, VehicleId> = Map(),  // On these service days, it has another.
  is_repeated: Bool = false,  // It runs every few minutes, so its times are only a pattern.
  calls: List<Call> = [],  // These are in travel order.
  omissions: Omissions = [],
}

// If no route is given, every trip counts.
pub fn Trip.is_on(self, route: Text?) -> Bool { route is none or route == @route }

// The time for which a trip needs its vehicle, and where that starts and ends.
pub data Journey { from: StopId, leaves: Time, to: StopId, arrives: Time } where leaves <= arrives

// Returns none if the trip lacks the times, or ends before it starts. Other checks report those.
// A repeated trip has none either, since it takes many vehicles, at other times than its own.
pub fn Trip.journey(self) -> Journey? {
  if @is_repeated { return none }
  first = try @calls.find_where(call => call.times is not none)
  last = try @calls.find_last_where(call => call.times is not none)
  (leaves, arrives) = (try @calls[first].times?.departure, try @calls[last].times?.arrival)
  if first == last or arrives < leaves { return none }
  Journey { from: @calls[first].stop, leaves, to: @calls[last].stop, arrives }
}

pub data Feed {
  clocks: Zone = Zone.new_utc(),
  stops: List<Stop> = [],
  shapes: List<Shape> = [],
  services: List<calendar.Service> = [],
  vehicles: List<Vehicle> = [],
  trips: List<Trip> = [],
  problems: List<sheet.Problem> = [],
  has_garbled_trip: Bool = false,  // Such a row isn't among the trips, and could be on any route.
  unread_assignment_columns: List<Text> = [],
} where not has_garbled_trip or not problems.is_empty()
