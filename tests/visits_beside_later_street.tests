// Visitors who are already on a later street when the way on is due.

import random
import ./helpers/castle { by_gate_walk, sentences, through_square, way_on }
import ./helpers/outings { Outing }
import ./helpers/town { meters_apart, turn, via }
import ./helpers/tracks { Track }
import /src/route { Route }

const up_gate_walk = "Head north on Gate Walk."

test "a visitor who has made the next turn gets its bearings in place of the way on" {
  var walked = through_square(by_gate_walk(), sentences(8))
    .walk(Track {}.to(0, 200).to(44, 200).to(44, 232), 15)
  expect walked.log().last() == "44,214: {up_gate_walk}"
  expect walked.standings.last() == :visiting and walked.press() == up_gate_walk
}

test "one who stays in the square gets the way on, even beside the later street" {
  (east, north) = each((0, 200), (25, 228))
  var walked = through_square(by_gate_walk(), sentences(12))
    .walk(Track {}.to(0, 200).to(east, north).rest(90), 15)
  expect walked.texts().last() == way_on and walked.press() == way_on
}

test "one who is just outside gets the later street if it's the nearer, however far off it is" {
  (east, words) = each((5, up_gate_walk), (-5, way_on))
  var walked = through_square(by_gate_walk()).walk(Track {}.to(0, 200).to(east, 243).rest(5))
  expect walked.press() == words and walked.standings.last() == :visiting
}

test "a welcome that had to wait gives the later street too" {
  route = Route.new([via(0, 0, "Mill Lane"), turn(4, 0, :left, "Gate Walk"), via(4, 200)], "")
  walked = Outing(route, [town.stop("the well", -7, 0, 10)]).walk(Track {}.to(4, 0).to(4, 10), 15)
  expect walked.texts().last() == "This is the well. {up_gate_walk}"
}

test "nothing names the way on's street to a visitor who is outside, and nearer to the next" (
  seed: u32,
) {
  var rng = random.new(seed)
  east = rng.between(41, 70)
  cut = (rng.between(0, 28), rng.between(200, 228))
  track = Track {}.to(0, 200).to(cut.0, cut.1).to(east, rng.between(200, 230)).to(east, 300)

  var walked = through_square(by_gate_walk(east), sentences(rng.below(12)))
  eagerness = rng.float().powi(3)
  for second, fix in track.fixes(rng.between(3, 30)) {
    walked.send(fix, track.spots[second])
    if rng.chance(eagerness) { _ = walked.press() }
  }

  for said in walked.said {
    spot = track.spots[(said.time_ms - if said.phrase.is_repeat { 0 } else { 1 }) / 1000]
    is_nearer = F64(east) - spot.0 + 1.0 < spot.1 - 200.0
    is_visiting = walked.standings[said.time_ms / 1000] is :visiting
    if said.is_from_fix or said.phrase.topic is :stop or not is_visiting { continue }
    if is_nearer and meters_apart(spot, (0.0, 200.0)) > 40.1 {
      expect said.phrase.text == up_gate_walk
    }
  }
}
