// Walkers who reach the door without going around the last corner.

import ./replay { replay }
import ./tracks { Track, to_the_castle }
import /src/fixes { Fix }
import /src/route { Route }
import /src/town { turn, via }

fn arrivals(route: Route, fixes: [Fix]) -> List<Int> {
  replay(route, fixes).heard.filter(each => each.phrase.topic is :arrival).map(each => each.second)
}

// It comes within 15 meters of (10, 200) after 135 seconds.
fn cutting_the_corner() -> Track { Track {}.to(0, 192).to(7, 192).rest(120) }

test "a walker who cuts the last corner arrives after 10 seconds at the door" {
  heard = replay(to_the_castle(10), cutting_the_corner().fixes()).heard
  expect heard[2..].map(each => "{each.second}: {each.phrase.text}")
    == ["129: In 20 meters, turn right onto Mill Lane.", "145: You have arrived at the castle."]
}

test "a walker who stands 20 meters away doesn't, though a fix strays to the door" {
  var track = Track {}.to(0, 183).rest(120)
  track.spots[180] = (3.0, 190.0)
  expect arrivals(to_the_castle(10), track.fixes(period: each(1, 3, 10, 30))) == []
}

// Goes around a block that's `north` meters long, and ends with a street of 10 meters.
fn round_tour(north: Int) -> Route {
  corners = [turn(0, north, :right), turn(10, north, :right), turn(10, 0, :right)]
  Route.new([via(0, 0)] + corners + [via(0, 0)], "")
}

test "nor does one at the start of a round tour, even if they're told all its turns there" {
  expect arrivals(round_tour(each(20, 40, 300)), Track {}.rest(120).fixes(each(5, 30))) == []
}
