fn distance(from: Point, to: Point) -> Int { whole_meters(from.meters_to(to)) }

test "distances match known ones" {
  expect distance(Point(51.5, -0.1), Point(51.5, -0.1)) == 0
  expect distance(Point(0.0, 0.0), Point(1.0, 0.0)) == 111_195
  expect distance(Point(60.0, 10.0), Point(60.0, 10.01)) == 556
  expect distance(Point(0.0, 179.995), Point(0.0, -179.995)) == 1112
  expect distance(Point(90.0, 0.0), Point(-90.0, 0.0)) == 20_015_087
}

fn at(east: Int, north: Int) -> Point { Point(F64(north) / 111_194.927, F64(east) / 111_194.927) }

fn passes_of(corners: [(Int, Int)], east: Int, north: Int) -> List<(Int, Int)> {
  line = Line.through(corners.map(corner => at(corner.0, corner.1))) else panic("it's a line")
  line.passes(at(east, north)).map(pass => (pass.along, pass.offset))
}

test "a straight line passes a point once, even at a corner or beyond an end" {
  road = [(0, 0), (500, 0), (500, 0), (1000, 0)]
  expect passes_of(road, 300, 20) == [(300, 20)]
  expect passes_of(road, 500, 0) == [(500, 0)]
  expect passes_of(road, -30, 40) == [(0, 50)]
  expect passes_of(road, 1030, -40) == [(1000, 50)]
}

test "a loop passes its corner twice" {
  lasso = [(0, 0), (2000, 0), (2000, 1000), (1000, 1000), (1000, -1000)]
  expect passes_of(lasso, 1005, 10).filter(pass => pass.1 < 100) == [(1005, 10), (4990, 5)]
  expect passes_of([(0, 0), (1000, 0), (0, 0)], 400, 10) == [(400, 10), (1600, 10)]
}

test "a long step follows the ground, and can cross the 180th meridian" {
  expect passes_of([(0, 0), (100_000, 0)], 50_000, 0) == [(50_000, 0)]
  line = Line.through([Point(0.0, 179.99), Point(0.0, -179.99)]) else panic("it's a line")
  expect line.passes(Point(0.0, 180.0)) == [Pass { along: 1112, offset: 0 }]
}

expect Line.through([at(5, 5), at(5, 5)]) is none

type Near = Int where -200 <= it <= 200
type Corners = List<(Near, Near)> where it.size <= 6

test "the nearest pass is as near as any spot on the line" (
  more: Corners,
  east: Near,
  north: Near,
) {
  corners = [(-201, 0), (0, 201)] + more.map(corner => (Int(corner.0), Int(corner.1)))
  var nearest = F64.infinity()
  for index in 1..corners.size {
    ((x0, y0), (x1, y1)) = (corners[index - 1], corners[index])
    for step in 0..=1000 {
      x = F64(x0 - east) + F64((x1 - x0) * step) / 1000.0
      y = F64(y0 - north) + F64((y1 - y0) * step) / 1000.0
      nearest = min(nearest, (x * x + y * y).sqrt())
    }
  }

  found = passes_of(corners, east, north).map(pass => pass.1).min() else panic("there's a pass")
  expect (F64(found) - nearest).abs() < 1.0
}

// Turns the whole Earth about each of its axes, which changes no distance.
type Degrees = Int where 0 <= it < 360

fn turned(point: Point, angles: [Degrees; 3]) -> Point {
  var v = point.direction
  for degrees in angles {
    (sin, cos) = (F64(degrees).to_radians().sin(), F64(degrees).to_radians().cos())
    v = Vec3 { x: v.z, y: v.x * cos - v.y * sin, z: v.x * sin + v.y * cos }
  }

  Point { direction: v }
}

// A step is from 1 m to 19,000 km long, and a point is up to 1,900 km to its side.
type Digits = Int where 1 <= it <= 19
type Zeros = Int where 0 <= it <= 6
type Percent = Int where -5 <= it <= 105
type Aside = Int where -19 <= it <= 19
type AsideZeros = Int where 0 <= it <= 5

test "a step of any length, anywhere, passes a point once, level with it or at its nearer end" (
  length: (Digits, Zeros),
  share: Percent,
  aside: (Aside, AsideZeros),
  angles: [Degrees; 3],
) {
  (meters, north) = (length.0 * Int(10).pow(length.1), aside.0 * Int(10).pow(aside.1))
  east = meters * share / 100
  ends = [turned(at(0, 0), angles), turned(at(meters, 0), angles)]
  line = Line.through(ends) else panic("it's a line")
  point = turned(at(east, north), angles)
  offset = if 0 <= east <= meters { north.abs() } else { distance(ends[Int(east > 0)], point) }
  expect line.passes(point) == [Pass { along: east.clamp(0, meters), offset }]
}
