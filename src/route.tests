import ./town { turn, via, zigzag }

test "a route is cut into legs at its turns" {
  route = zigzag()
  expect route.length == 600
  expect route.legs.map(leg => leg.at) == [0, 200, 400]
  expect route.legs.map(leg => leg.heading) == [Compass.north, :east, :north]
}

test "rounding doesn't add up over many short segments" {
  waypoints = List.filled_by(101, step => via(step, step))
  expect Route.new(waypoints, "").length == 141
}

test "a kink at the curb doesn't decide a heading" {
  expect Route.new([via(0, 0), via(2, 0), via(2, 50)], "").legs[0].heading == :north
}

test "a turn at either end starts no leg" {
  route = Route.new([turn(0, 0, :around), turn(0, 50, :left)], "")
  expect route.legs.size == 1 and route.legs[0].turn is none
}

test "a bad route is refused" {
  expect Route.new([via(0, 0)], "") fails :too_few_waypoints
  expect Route.new([via(0, 0), via(0, 9_000_000)], "") fails :bad_waypoint(1)
}
