fn point(latitude: F64, longitude: F64) -> Point {
  Point.of(Position { latitude, longitude }) else panic("not on the Earth")
}

test "distances are right anywhere on the Earth" {
  // A thousandth of a degree is 111.2 meters along a meridian or the equator.
  expect point(50.0, 14.0).distance(point(50.001, 14.0)) == 111
  expect point(60.0, 14.0).distance(point(60.0, 14.002)) == 111
  expect point(0.0, 179.9995).distance(point(0.0, -179.9995)) == 111
  expect point(89.9995, 0.0).distance(point(89.9995, 180.0)) == 111
}

test "the compass points the same way in every hemisphere" {
  latitude = each(-40.0, 0.0, 45.0)
  longitude = each(-120.0, 0.0, 150.0)
  here = point(latitude, longitude)
  expect here.compass(point(latitude + 0.001, longitude)) == :north
  expect here.compass(point(latitude, longitude + 0.001)) == :east
  expect here.compass(point(latitude - 0.001, longitude)) == :south
  expect here.compass(point(latitude - 0.001, longitude - 0.001)) == :southwest
  expect here.compass(point(latitude + 0.001, longitude - 0.001)) == :northwest
}

test "a position off the Earth is refused" {
  bad = each(180.5, -180.5, F64.infinity(), 0.0 / 0.0)
  expect Point.of(Position { latitude: bad / 2.0, longitude: 0.0 }) is none
  expect Point.of(Position { latitude: 0.0, longitude: bad }) is none
}
