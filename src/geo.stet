// Places on the Earth, which is taken to be a sphere.
import vectors { Vec3 }

const earth_radius = 6_371_000.0

// A point is a unit vector, so the poles and the 180th meridian need no special care.
pub type Point { direction: Vec3<F64> }

pub fn Point.new(latitude: F64, longitude: F64) -> Point {
  north = latitude.to_radians()
  east = longitude.to_radians()
  Point {
    direction: Vec3 { x: north.cos() * east.cos(), y: north.cos() * east.sin(), z: north.sin() },
  }
}

// The distance along the ground.
pub fn Point.meters_to(self, other: Point) -> F64 {
  earth_radius * @direction.cross(other.direction).length().atan2(@direction.dot(other.direction))
}

pub fn whole_meters(meters: F64) -> Size {
  meters.round().to_int(0, Size.largest()) else panic("a distance on the Earth is finite")
}

// A drawn route. `along` has the distance to each point from the first.
pub type Line { points: List<Point>, along: List<F64> } where points.size == along.size >= 2

// Returns none unless there are at least two different points.
pub fn Line.through(drawn: [Point]) -> Line? {
  var points = List<Point>(), along = List<F64>(), meters = 0.0
  for point in drawn {
    if points.last() is some(previous) {
      if (point.direction - previous.direction).length_squared() == 0.0 { continue }
      meters += previous.meters_to(point)
    }

    points.push(point)
    along.push(meters)
  }

  if points.size < 2 { none } else { Line { points, along } }
}

pub fn Line.length(self) -> Size { whole_meters(@along[@along.size - 1]) }

// A place where a line stops coming closer to a point, in meters along the line and from the point.
pub data Pass { along: Size, offset: Size }

// Returns every pass, near or far, in order along the line. There's always at least one, and a loop
// has one for each time that it comes by.
pub fn Line.passes(self, point: Point) -> List<Pass> {
  var passes = List<Pass>(), is_approaching = true
  for index in 0..@points.size - 1 {
    (start, end) = (@points[index], @points[index + 1])
    (past_start, before_end) = within_step(start, end, point)
    if past_start <= 0.0 {
      if is_approaching { passes.push(@pass_at(index, start, point)) }
    } else if before_end > 0.0 {
      // A long step cuts under the ground, but only the direction of this vector matters.
      share = past_start / (past_start + before_end)
      nearest = Point { direction: start.direction.mix(end.direction, share) }
      passes.push(@pass_at(index, nearest, point))
    }

    is_approaching = before_end <= 0.0
  }

  last = @points.size - 1
  if is_approaching { passes.push(@pass_at(last, @points[last], point)) }
  passes
}

// Weighs how far `point` is past a step's start, and before its end, along the ground. If either is
// below 0, only the signs mean anything.
fn within_step(start: Point, end: Point, point: Point) -> (F64, F64) {
  (step, from_start) = (end.direction - start.direction, point.direction - start.direction)
  (ahead, step_squared) = (from_start.dot(step), step.length_squared())
  left = step_squared - ahead

  // Those two are along the chord. What's beyond an end of it is beyond that end on the ground.
  if ahead < 0.0 or left < 0.0 { return (ahead, left) }

  // This takes off the part of each that comes from the chord's dip under the ground at that end.
  (dip, from_end) = (step_squared / 4.0, point.direction - end.direction)
  (ahead - dip * from_start.length_squared(), left - dip * from_end.length_squared())
}

fn Line.pass_at(self, index: Int, nearest: Point, point: Point) -> Pass {
  Pass {
    along: whole_meters(@along[index] + @points[index].meters_to(nearest)),
    offset: whole_meters(nearest.meters_to(point)),
  }
}
