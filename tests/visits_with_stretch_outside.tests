// Routes that step out of a stop and back in.

import random
import ./helpers/castle { by_mill_lane, through_square }
import ./helpers/outings { Outing }
import ./helpers/town { turn, via }
import ./helpers/tracks { Track }
import /src/route { Route }

fn to_the_door(east: Int = 42) -> Route {
  by_mill_lane([turn(east, 200, :sharp_left, "Gate Walk"), via(10, 230)])
}

fn up_castle_hill(east: Int = 42) -> Route {
  corners = [turn(east, 200, :sharp_left, "Gate Walk"), turn(10, 230, :right, "Castle Hill")]
  by_mill_lane(corners + [via(10, 400)])
}

fn cutting_the_corner() -> Track { Track {}.to(0, 200).to(37, 200).to(10, 230) }

test "a visitor who isn't seen going around the corner outside still arrives" {
  unseen = Track {}.to(0, 200).to(33, 200).lose_signal().to(42, 200).to(34, 208).regain_signal()
  walked = through_square(to_the_door()).walk(each(cutting_the_corner(), unseen.to(10, 230)))
  expect walked.texts().last() == "You have arrived at the castle."
}

test "they hear of the next turn before it, and a press doesn't send them back" {
  var walked = through_square(up_castle_hill()).walk(cutting_the_corner())
  expect walked.texts().last() == "In 20 meters, turn right onto Castle Hill."
  walked = walked.walk(cutting_the_corner().rest(1))
  expect walked.press() == "Head north on Castle Hill."
}

test "walkers whose fix drifts arrive, and hear of the next turn" {
  set_time_limit(120s)
  var rng = random.new(1)
  east = each(42, 50, 60)
  track = Track {}.to(0, 200).to(east, 200).to(10, 230)
  for _ in 0..300 {
    fixes = track.rest(60).drifting_fixes(5, edit rng)
    arrived = through_square(to_the_door(east)).walk_with(track.rest(60), fixes)
    expect arrived.arrival() is not none

    told = through_square(up_castle_hill(east)).walk_with(track, fixes[..track.spots.size])
    expect told.texts().any(text => text.contains("Castle Hill"))
  }
}

test "a stretch outside that's longer than a shortcut has to be walked" {
  loop_east = [turn(300, 200, :left), turn(300, 500, :left), turn(0, 500, :left), via(0, 230)]
  loop_north = [turn(42, 200, :left), turn(42, 260, :left), turn(0, 260, :left), via(0, 230)]
  track = Track {}.to(0, 200).to(37, 200).to(0, 230).rest(600)
  expect through_square(by_mill_lane(each(loop_east, loop_north))).walk(track).arrival() is none
}

test "so does one whose corner the visitor hasn't been told of" {
  track = Track {}.to(0, 200).to(10, 230).rest(600)
  expect through_square(to_the_door()).walk(track).arrival() is none
}

// The corner is up to 15 meters outside, and the route comes back to a door or a turn anywhere in
// the square's north. The walker may cut the corner or go around it unseen, and then look around.
test "a visitor who was told of the corner hears of the next turn, and arrives" (seed: u32) {
  var rng = random.new(seed)
  accuracy = rng.between(3, 15)
  corner = rng.between(41, 55)
  (east, north) = (rng.between(-22, 22), rng.between(205, 232))

  var track = Track {}.to(0, 200).to(corner - rng.between(1, 12), 200)
  if rng.chance(0.5) {
    if rng.chance(0.5) { track = track.lose_signal() }
    track = track.to(corner, 200).to((3 * corner + east) / 4, (600 + north) / 4).regain_signal()
  }

  for _ in 0..rng.below(3) {
    track = track.to(rng.between(-28, 28), rng.between(172, 228)).rest(rng.below(60))
  }

  track = track.to(east, north)
  rest = [turn(corner, 200, :sharp_left), turn(east, north, :right, "Castle Hill")]

  // A door that's as good as on Mill Lane, and near the corner, can be missed with no stop too.
  (route, waiting) = (by_mill_lane(rest), track.rest(2))
  is_hidden = north - 200 <= accuracy
    and east >= 20
    and Outing(route).walk(waiting, accuracy).arrival() is none
  expect through_square(route).walk(waiting, accuracy).arrival() is not none or is_hidden

  told = through_square(by_mill_lane(rest + [via(east, 400)])).walk(track, accuracy)
  expect told.texts().any(text => text.contains("Castle Hill"))
  walked = told.walk(track.to(east, 400), accuracy)
  expect walked.arrival() is not none and walked.requests == []
}

test "one who looks around, and then goes to the corner after all, hears of both turns again" {
  (east, north) = each((-30, 200), (-1, 223), (1, 216))
  looking = Track {}.to(0, 200).to(30, 200).to(east, north).rest(600)
  looked = through_square(up_castle_hill()).walk(looking)
  at_corner = looked.walk(looking.to(42, 200))
  expect at_corner.texts()[looked.said.size..].any(text => text.contains("Gate Walk"))

  walked = at_corner.walk(looking.to(42, 200).to(10, 230))
  expect walked.texts()[at_corner.said.size..].any(text => text.contains("Castle Hill"))
}

test "a bend outside, which has no turn to tell of, may be cut too" {
  walked = through_square(by_mill_lane([via(42, 200), via(10, 230)]))
  expect walked.walk(cutting_the_corner()).arrival() is not none
}

test "a visitor doesn't arrive on their way out past the door" {
  walked = through_square(by_mill_lane([turn(44, 200, :around), via(20, 200)]))
  going_out = Track {}.to(0, 200).to(37, 200)
  expect walked.walk(going_out).arrival() is none
  expect walked.walk(going_out.to(20, 200)).arrival() is not none
}

test "a walker who follows the route out and back in is told its new way out" {
  walked = through_square(up_castle_hill(55)).walk(Track {}.to(0, 200).to(55, 200).to(10, 230))
  expect walked.texts().last() == "When you're ready, leave by Castle Hill, heading north."
}
