import ./fixes { Accuracy }
import /tests/helpers/town { point, turn, via, zigzag }

// Gives a tracker one reading a second.
type Walk { route: Route, tracker: Tracker = Tracker {}, now: Duration = 0s }

fn Walk.stand(edit self, east: Int, north: Int, accuracy: Accuracy = 5) -> Sighting {
  @now += 1s
  @tracker.track(@route, Reading { time: @now, point: point(east, north), accuracy })
}

fn Walk.jump(edit self, east: Int, north: Int) -> Sighting {
  @now += 1s
  @tracker.track(@route, Reading {
    time: @now,
    point: point(east, north),
    accuracy: 5,
    is_jump: true,
  })
}

// Walks a meter a second along a street, starting one step after `from`.
fn Walk.go(edit self, from: (Int, Int), to: (Int, Int)) -> List<Sighting> {
  var sightings = List<Sighting>(), east = from.0, north = from.1
  while (east, north) != to {
    east += (to.0 - east).sign()
    north += (to.1 - north).sign()
    sightings.push(@stand(east, north))
  }

  sightings
}

fn is_on_route(sighting: Sighting) -> Bool { sighting is :on_route(_) }

fn there_and_back() -> Route { Route.new([via(0, 0), turn(0, 200, :around), via(0, 0)], "") }

test "progress follows the walker around a corner, and doesn't go back" {
  var walk = Walk { route: zigzag() }
  expect walk.go((0, 0), (0, 200)).all(is_on_route)
  expect walk.go((0, 200), (50, 200)).all(is_on_route)
  expect walk.stand(40, 203) is :on_route(Place { along: 240, progress: 250, .. })
}

test "a vaguer reading may be farther from the route" {
  var walk = Walk { route: zigzag() }
  expect not is_on_route(walk.stand(30, 10, 5))
  expect is_on_route(walk.stand(30, 10, 10))
}

test "the way out isn't mistaken for the way back" {
  var walk = Walk { route: there_and_back() }
  _ = walk.go((0, 0), (0, 150))
  _ = walk.go((0, 150), (0, 140))
  expect walk.tracker.trail.progress == 150
  _ = walk.go((0, 140), (0, 200))
  expect walk.go((0, 200), (0, 100)).all(is_on_route)
  expect walk.tracker.trail.progress == 300
}

test "after a silence the walker is found wherever they could have got to" {
  var walk = Walk { route: zigzag() }
  _ = walk.go((0, 0), (0, 50))
  expect not is_on_route(walk.stand(150, 200))
  walk.now += 4m
  expect walk.stand(150, 200) is :on_route(Place { along: 350, .. })
}

test "setting out the wrong way around a loop doesn't finish it" {
  var walk = Walk {
    route: Route.new([via(0, 0), via(0, 200), via(200, 200), via(200, 0), via(0, 0)], ""),
  }

  expect first_departure(walk.go((0, 0), (60, 0))) is not none
  expect walk.tracker.trail.progress == 0
}

fn first_departure(sightings: [Sighting]) -> Int? {
  sightings.find_where(each => each is :departed)
}

test "missing a turn is a departure, ten seconds after the route is out of range" {
  var walk = Walk { route: zigzag() }
  _ = walk.go((0, 0), (0, 225))
  expect first_departure(walk.go((0, 225), (0, 240))) == 10
  expect walk.tracker.departure.has_left
}

test "a jump doesn't put off a departure, whether it's on the route or off it" {
  var walk = Walk { route: zigzag() }
  _ = walk.go((0, 0), (0, 225))
  expect walk.jump(0, 232) is :unsure and walk.jump(0, 220) is :unsure
  expect first_departure(walk.go((0, 227), (0, 235))) is none
  expect walk.jump(0, 242) is :departed
}

test "walking back along the route is a departure" {
  var walk = Walk { route: zigzag() }
  _ = walk.go((0, 0), (0, 150))
  expect first_departure(walk.go((0, 150), (0, 100))) == 37
}

test "going back alongside the route is a departure, even with vague readings" {
  var walk = Walk { route: zigzag() }
  for north in 0..=150 { _ = walk.stand(0, north, 20) }
  sightings = List.filled_by(85, step => walk.stand(12, 150 - step, 20))
  expect first_departure(sightings) == 80
}

test "a departure is reported again every 30 seconds, until the walker comes back" {
  var walk = Walk { route: zigzag() }
  _ = walk.go((0, 0), (0, 236))
  expect first_departure(walk.go((0, 236), (0, 270))) == 29
  _ = walk.go((0, 270), (0, 200))
  expect walk.go((0, 200), (60, 200)).all(is_on_route) and not walk.tracker.departure.has_left
}

test "a fix that jumps away gets 30 seconds to come back" {
  var walk = Walk { route: zigzag() }
  _ = walk.go((0, 0), (0, 50))
  expect first_departure(walk.go((60, 50), (60, 80))) is none
  expect walk.go((0, 80), (0, 90)).all(is_on_route)
  expect first_departure(walk.go((60, 90), (60, 130))) == 30
}

test "one position is never a departure, however often it's repeated" {
  var walk = Walk { route: zigzag() }
  _ = walk.go((0, 0), (0, 50))
  for _ in 0..300 { expect walk.stand(60, 50) is :unsure }
}

test "turning around early is a shortcut, and not a departure" {
  var walk = Walk { route: there_and_back() }
  _ = walk.go((0, 0), (0, 180))
  expect first_departure(walk.go((0, 180), (0, 140))) is none
  expect walk.tracker.trail.progress == 260
}

test "progress catches up at once with a walker who has had time to go around a hairpin" {
  var walk = Walk { route: there_and_back() }
  _ = walk.go((0, 0), (0, 185))
  for _ in 0..30 { _ = walk.stand(0, 185) }
  expect walk.go((0, 185), (0, 150)).all(is_on_route) and walk.tracker.trail.progress == 250
}
