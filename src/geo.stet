// Places on the Earth, which is taken to be a sphere.
import vectors { Vec3 }

const earth_radius = 6_371_000.0

// A point is a unit vector, so the poles and the 180th meridian need no special care.
pub type Point { direction: Vec3<F64> }

pub fn Point.new(latitude: F64, longitude: F64) -> Point {
  north = latitude.to_radians()
  east = longitude.to_radians()
  Point {
    direction: Vec3 { x: north.cos() * east.cos(), y: north.cos() * east.sin(), z: north.sin() },
  }
}

// The distance along the ground.
pub fn Point.meters_to(self, other: Point) -> F64 {
  earth_radius * @direction.cross(other.direction).length().atan2(@direction.dot(other.direction))
}

pub fn whole_meters(meters: F64) -> Int {
  meters.round().to_int() else panic("a distance on the Earth is finite")
}
