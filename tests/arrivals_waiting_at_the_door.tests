// Walkers who reach the door without going around the last corner.

import random
import ./helpers/castle { to_the_castle }
import ./helpers/outings { replay }
import ./helpers/town { meters_apart, turn, via }
import ./helpers/tracks { Track }
import /src/fixes { Fix }
import /src/route { Route }

fn arrivals(route: Route, fixes: [Fix]) -> List<Int> {
  replay(route, fixes).said.filter(each => each.phrase.topic is :arrival).map(each => each.second())
}

// It comes within 15 meters of (10, 200) after 135 seconds.
fn cutting_the_corner() -> Track { Track {}.to(0, 192).to(7, 192).rest(120) }

test "a walker who cuts the last corner arrives after 10 seconds at the door" {
  heard = replay(to_the_castle(10), cutting_the_corner().fixes()).said
  expect heard[2..].map(each => "{each.second()}: {each.phrase.text}")
    == ["129: In 20 meters, turn right onto Mill Lane.", "145: You have arrived at the castle."]
}

test "a walker who stands 20 meters away doesn't, though a fix strays to the door" {
  var track = Track {}.to(0, 183).rest(120)
  track.spots[180] = (3.0, 190.0)
  expect arrivals(to_the_castle(10), track.fixes(period: each(1, 3, 10, 30))) == []
}

// Goes around a block that's `north` meters long, and ends with a street of 10 meters.
fn round_tour(north: Int) -> Route {
  corners = [turn(0, north, :right), turn(10, north, :right), turn(10, 0, :right)]
  Route.new([via(0, 0)] + corners + [via(0, 0)], "")
}

test "nor does one at the start of a round tour, even if they're told all its turns there" {
  expect arrivals(round_tour(each(20, 40, 300)), Track {}.rest(120).fixes(each(5, 30))) == []
}

test "a walker who stands anywhere by the door arrives, and none arrives far from it" (seed: u32) {
  var rng = random.new(seed)
  (east, accuracy, period) = (rng.between(1, 20), rng.between(3, 20), rng.between(1, 3))
  stop = (east + rng.between(-10, 10), 200 + rng.between(-10, 10))
  track = Track {}.to(0, rng.between(170, 200), 0.8 + rng.float()).to(stop.0, stop.1)
  waiting = track.rest(60)

  expect arrivals(to_the_castle(east), waiting.fixes(accuracy, period)) is [second]
    and second <= track.spots.size + 10 + 2 * period
    and meters_apart(waiting.spots[second], (F64(east), 200.0)) <= 22.0
}

test "it takes three fixes at the door, however seldom they come" {
  period = each(10, 20, 45)
  first = 135.round_up(period)
  expect arrivals(to_the_castle(10), cutting_the_corner().fixes(5, period)) == [first + 2 * period]
}

test "the wait starts again if the walker steps away, but not for a stray" {
  var strayed = cutting_the_corner()
  strayed.spots[140] = (0.0, each(182.0, 100.0))
  expect arrivals(to_the_castle(10), strayed.fixes()) == [145]

  hesitant = Track {}.to(0, 191).to(0, 186).to(0, 191).rest(60)
  expect arrivals(to_the_castle(10), hesitant.fixes()) == [152]
}

test "a walker whose signal comes back at the door arrives, though two streets fit" {
  fixes = cutting_the_corner().fixes()
  expect arrivals(to_the_castle(10), fixes[..133] + fixes[160..]) == [171]
}

test "a last street of over 20 meters has to be walked" {
  waiting = Track {}.to(0, 190).to(9, 190).rest(60).fixes()
  corner = [via(0, 0), turn(0, 200, :right), via(15, 200)]
  expect arrivals(Route.new(corner + [via(18, 196)], ""), waiting).size == 1
  expect arrivals(Route.new(corner + [via(19, 196)], ""), waiting) == []
}

test "a stray that sets off the last reminder doesn't end the tour" {
  // The route passes 12 meters from its end, 40 meters before the first of three merged turns.
  corners = [turn(0, 200, :right), turn(12, 200, :right), turn(12, 180, :straight_on)]
  route = Route.new([via(0, 0)] + corners + [via(12, 160)], "")
  var track = Track {}.to(0, 160).rest(200)
  track.spots[180] = (0.0, 185.0)
  expect arrivals(route, track.fixes(period: each(10, 30))) == []

  // Someone who really went that far has had it.
  expect arrivals(route, Track {}.to(0, 182).to(0, 165).rest(20).fixes()).size == 1
}
