// Walkers who really leave the route, to the side or by turning back.

import random
import ./helpers/castle { to_the_castle }
import ./helpers/outings { Outing, replay }
import ./helpers/town { Spot, turn, via }
import ./helpers/tracks { Track }
import /src/route { Route }

// Returns how far north the walker is when a route is first asked for.
fn north_at_request(track: Track) -> F64 {
  track.spots[replay(to_the_castle(), track.fixes()).requests[0].second].1.round()
}

test "turning back gets a new route, and so does missing the turn" {
  expect 58.0 <= north_at_request(Track {}.to(0, 120).to(0, 0)) < 95.0
  expect 225.0 < north_at_request(Track {}.to(0, 300)) <= 242.0
}

test "going back beside a later street of the route doesn't put off a new one" {
  loop_back = [via(0, 0), turn(0, 110, :right), turn(40, 110, :right), via(40, 54), via(20, -6)]
  track = Track {}.to(0, 100).to(0, 0)
  expect replay(Route.new(loop_back, ""), track.fixes(10)).requests[0]
    == replay(to_the_castle(), track.fixes(10)).requests[0]
}

type Accuracy = Int where 3 <= it <= 20

fn pace(edit rng: random.Rng) -> F64 { 0.5 + 1.5 * rng.float() }

// Goes to a spot on High Street, perhaps with a rest there or a little before.
fn set_out(north: Int, edit rng: random.Rng) -> Track {
  stop = north - if rng.chance(0.5) { 0 } else { rng.below(50) }
  rest = if rng.chance(0.5) { 0 } else { rng.below(600) }
  Track {}.to(0, stop, pace(edit rng)).rest(rest).to(0, north, pace(edit rng))
}

// The library rounds to whole meters, and measures on a sphere.
const rounding = 0.51

// Expects the first request to come `seconds` after the walker is beyond their leeway, at most.
fn expect_request(track: Track, accuracy: Int, seconds: Int, meters_gone: fn(Spot) -> F64) {
  leeway = F64(15 + 2 * accuracy)
  left = track.spots.find_last_where(spot => meters_gone(spot) <= leeway) else panic("it sets out")
  expect replay(to_the_castle(), track.fixes(accuracy)).requests is [first, ..]
    and left < first.second <= left + 1 + seconds
}

test "on exact fixes, going back takes 25 seconds at most, even if the walker then stands" (
  seed: u32,
  accuracy: Accuracy,
) {
  var rng = random.new(seed)
  north = rng.between(60, 195)
  back = 15 + 2 * accuracy + rng.between(10, 100)
  track = set_out(north, edit rng).to(0, north - back, pace(edit rng)).rest(60)
  farthest = track.spots.map(spot => spot.1).max_by(each => each) else panic("it sets out")
  expect_request(track, accuracy, 25, spot => farthest - spot.1 - 2.0 * rounding)
}

test "on exact fixes, leaving to the side takes 10 seconds, even after a rest" (
  seed: u32,
  accuracy: Accuracy,
) {
  var rng = random.new(seed)
  north = rng.between(60, 120)
  track = set_out(north, edit rng).to(-100, north + rng.between(-100, 90), pace(edit rng))
  expect_request(track, accuracy, 10, spot => -spot.0 - rounding)
}

test "going back gets a new route, however the fix wanders" (seed: u32, accuracy: Accuracy) {
  var rng = random.new(seed)
  track = set_out(190, edit rng).to(0, 150 - 7 * accuracy, pace(edit rng))
  fixes = track.drifting_fixes(accuracy, edit rng)
  expect not replay(to_the_castle(), fixes).requests.is_empty()
}

test "a walker who comes back, with no new route, is guided on by the old one" {
  back = Track {}.to(0, 100).to(-50, 100).to(0, 100)
  var walked = Outing(to_the_castle()).walk(back)
  expect walked.stages() == [:on_route, :off_route, :on_route]
  expect walked.standings.last() == :on_route

  walked = walked.walk(back.to(0, 200).to(200, 200))
  expect walked.requests is [request] and request.spot == walked.said[1].spot
  expect walked.log()[1..] == [
    "-40,100: You've left the route. I'm finding a new one.",
    "0,135: In 70 meters, turn right onto Mill Lane.",
    "0,180: In 20 meters, turn right onto Mill Lane.",
    "186,200: You have arrived at the castle.",
  ]
}
