// Walkers who rest with no signal near a later pass of the route, and those who really walk to it.

import random
import ./outings { Outing }
import ./tracks { Track }
import /src/route { Route, Waypoint }
import /src/town { stop, turn, via }

fn up_high_street(rest: [Waypoint]) -> Route {
  Route.new([via(0, 0, "High Street")] + rest, "the castle")
}

// Goes around a block, and comes back west by Mill Lane, `north` meters up.
fn around_the_block(north: Int, rest: [Waypoint]) -> Outing {
  corners = [
    turn(0, 500, :right, "Top Lane"),
    turn(200, 500, :right, "East Road"),
    turn(200, north, :right, "Mill Lane"),
  ]
  Outing(up_high_street(corners + rest), [])
}

fn around(take track: Track, north: Int) -> Track { track.to(0, 500).to(200, 500).to(200, north) }

fn in_a_cafe(east: Int, north: Int) -> Track {
  Track {}.to(0, 200).to(east, north).lose_signal().rest(600).regain_signal()
}

test "a rest with no signal, or a vague one, doesn't skip to a later street" {
  (east, north, end) = each((16, 200, 25), (10, 198, -200))
  track = around(in_a_cafe(east, north).rest(each(0, 120)).to(0, 200), 200).to(end, 200)
  outing = around_the_block(200, [via(end, 200)])
  seen = Track { spots: track.spots }

  var vague = seen.fixes()
  for second in track.unseen { vague[second].accuracy = 65.0 }

  walked = outing.walk_with(track, each(track.fixes(), vague))
  expect walked.log() == outing.walk(seen).log() and walked.said.size == 8
  expect walked.requests == []
}

fn from_the_square(rest: [Waypoint]) -> Outing {
  corners = [turn(0, 200, :right, "Mill Lane"), turn(300, 200, :left), turn(300, 500, :left)]
  Outing(up_high_street(corners + [turn(0, 500, :left)] + rest), [stop("Market Square", 0, 200)])
}

test "nor does it end a visit" {
  lost = Track {}.to(0, 200).to(-10, 235).lose_signal().to(-10, 248).rest(600)
  found = lost.regain_signal().rest(30)
  rested = from_the_square([via(0, 240)]).walk(found)
  expect rested.stages() == [:on_route, :visiting]
  expect rested.walk(found.to(0, 200).to(100, 200)).texts()[rested.said.size..]
    == ["Head east on Mill Lane."]
}

fn home_by_high_street() -> Outing {
  around_the_block(300, [turn(0, 300, :left, "High Street"), via(0, 0)])
}

// Returns how many of 300 walkers, whose fixes drift, are put on the way home or get a new route.
fn misplaced(track: Track, accuracy: Int) -> Int {
  var rng = random.new(1), count = 0
  for _ in 0..300 {
    walked = home_by_high_street().walk_with(track, track.drifting_fixes(accuracy, edit rng))
    if walked.prompter.progress() > 500 or not walked.requests.is_empty() { count += 1 }
  }

  count
}

test "on a street that's walked both ways, it's as safe as a rest with a signal" {
  set_time_limit(120s)
  track = Track {}.to(0, 150).lose_signal().rest(900).regain_signal().rest(120).to(0, 400)
  accuracy = each(5, 10, 20)
  expect misplaced(track, accuracy) <= misplaced(Track { spots: track.spots }, accuracy)
}

test "a walker who really goes around unseen is guided on, once only the later pass fits" {
  home = around(Track {}.to(0, 150).lose_signal(), 300).to(0, 300).to(0, 150).regain_signal()
  walked = home_by_high_street().walk(home.to(0, 0))
  expect walked.arrival() is not none and walked.requests == []

  across = around(Track {}.to(0, 200).lose_signal(), 200).to(10, 200).regain_signal()
  expect around_the_block(200, [via(-200, 200)]).walk(across.to(-200, 200)).texts()[1..]
    == ["Head west on Mill Lane.", "You have arrived at the castle."]
}
