fn distance(from: Point, to: Point) -> Int { whole_meters(from.meters_to(to)) }

test "distances match known ones" {
  expect distance(Point(51.5, -0.1), Point(51.5, -0.1)) == 0
  expect distance(Point(0.0, 0.0), Point(1.0, 0.0)) == 111_195
  expect distance(Point(60.0, 10.0), Point(60.0, 10.01)) == 556
  expect distance(Point(0.0, 179.995), Point(0.0, -179.995)) == 1112
  expect distance(Point(90.0, 0.0), Point(-90.0, 0.0)) == 20_015_087
}
