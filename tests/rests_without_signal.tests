// Walkers who rest with no signal near a later pass of the route, and those who really walk to it.

import random
import ./helpers/castle { by_high_street, by_mill_lane, market_square, through_square }
import ./helpers/outings { Outing }
import ./helpers/town { turn, via }
import ./helpers/tracks { Track }
import /src/route { Waypoint }
import /src/stops { Stop }

// Goes around a block, and comes back west by Mill Lane, `north` meters up.
fn around_the_block(north: Int, rest: [Waypoint]) -> Outing {
  corners = [
    turn(0, 500, :right, "Top Lane"),
    turn(200, 500, :right, "East Road"),
    turn(200, north, :right, "Mill Lane"),
  ]
  Outing(by_high_street(corners + rest))
}

fn around(take track: Track, north: Int) -> Track { track.to(0, 500).to(200, 500).to(200, north) }

fn in_a_cafe(east: Int, north: Int) -> Track {
  Track {}.to(0, 200).to(east, north).lose_signal().rest(600).regain_signal()
}

test "a rest with no signal, or a vague one, doesn't skip to a later street" {
  (east, north, end) = each((16, 200, 25), (10, 198, -200))
  track = around(in_a_cafe(east, north).rest(each(0, 120)).to(0, 200), 200).to(end, 200)
  outing = around_the_block(200, [via(end, 200)])
  seen = Track { spots: track.spots }

  var vague = seen.fixes()
  for second in track.unseen { vague[second].accuracy = 65.0 }

  walked = outing.walk_with(track, each(track.fixes(), vague))
  expect walked.log() == outing.walk(seen).log() and walked.said.size == 8
  expect walked.requests == []
}

fn from_the_square(rest: [Waypoint]) -> Outing {
  corners = [turn(300, 200, :left), turn(300, 500, :left), turn(0, 500, :left)]
  through_square(by_mill_lane(corners + rest))
}

test "nor does it end a visit" {
  lost = Track {}.to(0, 200).to(-10, 235).lose_signal().to(-10, 248).rest(600)
  found = lost.regain_signal().rest(30)
  rested = from_the_square([via(0, 240)]).walk(found)
  expect rested.stages() == [:on_route, :visiting]
  expect rested.walk(found.to(0, 200).to(100, 200)).texts()[rested.said.size..]
    == ["Head east on Mill Lane."]
}

fn home_by_high_street() -> Outing {
  around_the_block(300, [turn(0, 300, :left, "High Street"), via(0, 0)])
}

// Returns how many of 300 walkers, whose fixes drift, are put on the way home or get a new route.
fn misplaced(track: Track, accuracy: Int) -> Int {
  var rng = random.new(1), count = 0
  for _ in 0..300 {
    walked = home_by_high_street().walk_with(track, track.drifting_fixes(accuracy, edit rng))
    if walked.prompter.progress() > 500 or not walked.requests.is_empty() { count += 1 }
  }

  count
}

test "on a street that's walked both ways, it's as safe as a rest with a signal" {
  set_time_limit(120s)
  track = Track {}.to(0, 150).lose_signal().rest(900).regain_signal().rest(120).to(0, 400)
  accuracy = each(5, 10, 20)
  expect misplaced(track, accuracy) <= misplaced(Track { spots: track.spots }, accuracy)
}

test "a walker who really goes around unseen is guided on, once only the later pass fits" {
  home = around(Track {}.to(0, 150).lose_signal(), 300).to(0, 300).to(0, 150).regain_signal()
  walked = home_by_high_street().walk(home.to(0, 0))
  expect walked.arrival() is not none and walked.requests == []

  across = around(Track {}.to(0, 200).lose_signal(), 200).to(10, 200).regain_signal()
  expect around_the_block(200, [via(-200, 200)]).walk(across.to(-200, 200)).texts()[1..]
    == ["Head west on Mill Lane.", "You have arrived at the castle."]
}

type Corners = List<(Int, Int)>

// After a block, it comes by (0, 200) again in any direction, up to 20 meters to either side.
fn later_pass(edit rng: random.Rng) -> Corners {
  (east, north) = (rng.between(-20, 20), rng.between(180, 220))
  (eastward, northward) = [(0, 1), (0, -1), (-1, 0), (-1, 1), (-1, -1)][rng.below(5)]
  from = (east - 100 * eastward, north - 100 * northward)
  to = (east + 150 * eastward, north + 150 * northward)
  [(0, 400), (200, 400), (200, from.1), from, if rng.chance(0.3) { (east, north) } else { to }]
}

fn by_corners(corners: Corners, has_stop: Bool) -> Outing {
  route =
    by_high_street(corners.map(((east, north)) => turn(east, north, :right, "{east}/{north}")))
  if has_stop { Outing(route, [Stop { ..market_square(), radius: 30.0 }]) } else { Outing(route) }
}

fn through(take track: Track, corners: [(Int, Int)]) -> Track {
  for (east, north) in corners { track = track.to(east, north) }
  track
}

test "whatever passes the cafe later, a walker hears every turn and arrives at the end" (
  seed: u32,
  has_stop: Bool,
) {
  var rng = random.new(seed)
  (corners, accuracy) = (later_pass(edit rng), rng.between(3, 20))
  lost = Track {}.to(0, 200).rest(5).lose_signal().to(rng.between(-20, 20), rng.between(190, 210))
  var track = lost.rest(rng.between(20, 1200)).regain_signal().rest(rng.below(60)).to(0, 210)

  var walked = by_corners(corners, has_stop)
  for (east, north) in corners[..4] {
    track = track.to(east, north)
    walked = walked.walk(track, accuracy)
    expect walked.texts().any(text => text.contains(" {east}/{north}"))
  }

  expect walked.arrival() is none
  walked = walked.walk(through(track, corners[4..]), accuracy)
  expect walked.arrival() is not none and walked.requests == []
}

test "one who was really on that pass, and goes on along it, arrives with no new route" (
  seed: u32,
  has_stop: Bool,
) {
  var rng = random.new(seed)
  corners = later_pass(edit rng)
  (from, end) = (corners[3], corners[4])
  if end.0.abs() <= 20 and (end.1 - 200).abs() <= 20 { return }

  unseen = through(Track {}.to(0, 200).lose_signal(), corners[..4])
  found = unseen.to((3 * from.0 + 2 * end.0) / 5, (3 * from.1 + 2 * end.1) / 5).regain_signal()
  track = found.rest(rng.below(60)).to(end.0, end.1)
  walked = by_corners(corners, has_stop).walk(track, rng.between(3, 20))
  expect walked.requests == []

  // A pass that ends beside High Street, going the same way, can't be told from it.
  expect walked.arrival() is not none or (end.0 == from.0 and end.1 > from.1)
}

test "where both passes go the same way, the walker gets bearings for the turn that parts them" {
  lap = [turn(0, 300, :right, "Top Lane"), turn(100, 300, :right), turn(100, 100, :right)]
  route = by_high_street(lap + [turn(0, 100, :right, "High Street"), via(0, 500)])
  track = in_a_cafe(0, 200).to(0, 250).lose_signal().rest(each(0, 60)).regain_signal()
  walked = Outing(route).walk(track.to(0, 300).to(20, 300))
  expect walked.texts()[1..] == ["Head north on High Street, then east on Top Lane."]
  expect walked.standings.last() == :on_route
}

test "one stray after the rest doesn't end the tour, however seldom the device reports" {
  var track = in_a_cafe(16, 200).rest(200)
  track.spots[900] = (each(27.0, 35.0), 200.0)
  walked = around_the_block(200, [via(25, 200)]).walk(track, 5, each(1, 3, 10, 30))
  expect walked.arrival() is none and walked.prompter.progress() <= 200
}

test "first fixes that are off the route altogether don't end the tour either" {
  track = in_a_cafe(-30, 200).rest(3).to(16, 200).rest(60)
  expect around_the_block(200, [via(25, 200)]).walk(track).arrival() is none
}

test "a rest isn't held against a walker who then goes around a hairpin unseen" {
  route = by_high_street([
    turn(0, 350, :right),
    turn(10, 350, :right),
    turn(10, 200, :left, "Quay"),
    via(200, 200),
  ])
  unseen = in_a_cafe(0, 200).to(0, 240).lose_signal().to(0, 350).to(10, 350).to(10, 320)
  walked = Outing(route).walk(unseen.regain_signal().to(10, 200).to(100, 200), 17)
  expect walked.requests == [] and walked.texts().last() == "In 30 meters, turn left onto Quay."
}

test "a visitor who rests by the edge isn't put on the last street, just outside" {
  route = by_high_street([turn(0, 200, :right), turn(44, 200, :left), via(44, 235)])
  walked = through_square(route).walk(in_a_cafe(25, 228).rest(60), 20)
  expect walked.stages().last() == :visiting
}

test "one who went around its corner unseen isn't told to turn there" {
  route = by_high_street([turn(0, 200, :right), turn(44, 200, :left), via(44, 400)])
  unseen = Track {}.to(0, 200).lose_signal().to(44, 200).to(44, 203)
  walked = through_square(route).walk(unseen.regain_signal().to(44, 400), 15)
  expect not walked.said.any(each => each.phrase.turn_at == 244) and walked.arrival() is not none
}

test "turning back, well after the rest, gets a new route as ever" {
  track = Track {}.to(0, 150).lose_signal().rest(900).regain_signal().to(0, 250).to(0, 150)
  expect home_by_high_street().walk(track).stages() == [:on_route, :on_route, :off_route]
}
