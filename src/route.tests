import /tests/helpers/town { landmark, point, turn, via, zigzag }

test "a route is cut into legs at its turns" {
  route = zigzag()
  expect route.length == 600
  expect route.legs.map(leg => leg.at) == [0, 200, 400]
  expect List.filled_by(3, leg => route.heading(leg, 0))
    == [some(Compass.north), some(:east), some(:north)]
}

test "rounding doesn't add up over many short segments" {
  waypoints = List.filled_by(101, step => via(step, step))
  expect Route.new(waypoints, "").length == 141
}

test "a kink at the curb doesn't decide a heading" {
  expect Route.new([via(0, 0), via(2, 0), via(2, 50)], "").heading(0, 0) == :north
}

test "a turn at either end starts no leg" {
  route = Route.new([turn(0, 0, :around), turn(0, 50, :left)], "")
  expect route.legs.size == 1 and route.legs[0].turn is none
}

test "a bad route is refused" {
  expect Route.new([via(0, 0)], "") fails :too_few_waypoints
  expect Route.new([via(0, 0), via(0, 9_000_000)], "") fails :bad_waypoint(1)
  expect Route.new([via(0, 0), via(0, 9)], "", [landmark("", 0, 0)]) fails :bad_landmark(0)
}

fn found(route: Route, east: Int, north: Int, from: Int = 0, to: Int = 999) -> List<(Int, Int)> {
  route.approaches(point(east, north), from, to).map(each => (Int(each.along), Int(each.offset)))
}

test "a street that's walked twice is approached twice" {
  route = Route.new([via(0, 0), turn(0, 100, :around), via(0, 0)], "")
  expect found(route, 3, 70) == [(70, 3), (130, 3)]
  expect found(route, 3, 70, from: 71) == [(130, 3)]
  expect found(route, 0, 110) == [(100, 10)]
  expect found(route, 0, -10) == [(0, 10), (200, 10)]
}

test "a point beyond the stretch isn't pulled onto its edge" {
  route = Route.new(List.filled_by(21, step => via(0, step * 5)), "")
  expect found(route, 0, 52, to: 40) == []
  expect found(route, 0, 32, from: 40) == []
}

test "repeated waypoints change nothing" {
  route = Route.new([via(0, 0), via(0, 0), via(0, 50), via(0, 50), via(0, 90), via(0, 90)], "")
  expect found(route, 4, 60) == [(60, 4)]
  expect found(route, 0, 95) == [(90, 5)]
  expect found(Route.new([via(0, 0), via(0, 0)], ""), 3, 4) == [(0, 5)]
}

type Coordinate = Int where -100 <= it <= 100
type Spot = (Coordinate, Coordinate)

// Returns each spot's distance from `point`, and how far along the line it is, every 10 cm or less.
fn sample(corners: [Spot], point: Spot) -> List<(F64, F64)> {
  var samples = List<(F64, F64)>(), walked = 0.0
  for index in 1..corners.size {
    (from, to) = (corners[index - 1], corners[index])
    (east, north) = (F64(to.0 - from.0), F64(to.1 - from.1))
    for step in 0..=3000 {
      part = F64(step) / 3000.0
      offset = (F64(from.0 - point.0) + east * part).hypot(F64(from.1 - point.1) + north * part)
      samples.push((offset, walked + east.hypot(north) * part))
    }

    walked += east.hypot(north)
  }

  samples
}

test "approaches are where they say, and the route's nearest spot is one of them" (
  corners: [Spot; 5],
  spot: Spot,
) {
  route = Route.new(corners.map(corner => via(corner.0, corner.1)), "")
  approaches = route.approaches(point(spot.0, spot.1), 0, route.length)
  samples = sample(corners, spot)
  for found in approaches {
    expect samples.any(((offset, along)) => {
      (offset - F64(found.offset)).abs() <= 0.6 and (along - F64(found.along)).abs() <= 1.1
    })
  }

  nearest = samples.map(each => each.0).min() else panic("there are samples")
  expect approaches.any(found => F64(found.offset) <= nearest + 0.6)
}

fn circle(east: Int, north: Int) -> Circle { Circle { center: point(east, north), radius: 40.0 } }

test "the way out is where the route leaves a circle, between waypoints or after a corner" {
  expect zigzag().way_out(circle(24, 100), 70, 30) == 132
  expect zigzag().way_out(circle(0, 200), each(130, 200, 270), 30) == 240
  expect zigzag().way_out(circle(0, 0), 0, 30) == 40
  expect zigzag().way_out(circle(0, 160), 130, 30) == 200
}

test "there's none if the route is outside the circle nearby, or ends in it" {
  expect zigzag().way_out(circle(0, 200), each(129, 271), 30) is none
  expect zigzag().way_out(circle(60, 100), 100, 30) is none
  expect zigzag().way_out(circle(200, each(360, 400)), 560, 30) is none
}

test "a repeated waypoint doesn't end a stretch" {
  route = Route.new([via(0, 0), via(0, 200), via(0, 200), via(0, 400)], "")
  expect route.way_out(circle(0, 200), 160, 30) == 240
}

test "a route that's in a circle twice has the way out of the nearer stretch" {
  route = Route.new([via(0, 0), via(0, 250), via(0, 0)], "")
  expect route.way_out(circle(0, 200), each(160, 235, 249), 30) == 240
  expect route.way_out(circle(0, 200), each(251, 265), 30) == 340
}

test "a later stretch in a circle is only counted if the route soon gets to it" {
  route = Route.new([via(0, 0), via(0, 250), via(0, 0)], "")
  expect route.meters_in(circle(0, 200), 240, 19) == 0
  expect route.meters_in(circle(0, 200), 240, 20) == 80
}
