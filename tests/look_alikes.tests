// Landmarks that could have the walker turn too soon.

import random
import ./helpers/castle { by_high_street }
import ./helpers/devices { Device, Noise }
import ./helpers/outings { replay }
import ./helpers/town { junction, landmark, turn, via }
import ./helpers/tracks { Track }
import /src/fixes { Fix }
import /src/route { Route, Waypoint }

fn turns_heard(route: Route, track: Track) -> List<Text> {
  turns = replay(route, track.fixes()).said.filter(each => each.phrase.turn_at is not none)
  turns.map(each => each.phrase.text)
}

// Returns what's said of a turn with one landmark beside it, and another at the junction before.
fn heard_between(earlier: Str, at_corner: Str) -> List<Text> {
  waypoints = [junction(0, 150), turn(0, 200, :right, "Mill Lane"), via(200, 200)]
  landmarks = [landmark(earlier, 5, 150, 80), landmark(at_corner, 5, 200, 80)]
  turns_heard(by_high_street(waypoints, landmarks), Track {}.to(0, 200))
}

test "a landmark isn't named if one with a name that's alike is at an earlier junction" {
  (one, other) = each(
    ("the stone fountain", "the fountain"),
    ("The Fountain", "stone fountain"),
    ("the drinking-fountain", "the  fountain"),
    ("the church,St. Anne's", "St. Anne's Church"),
    ("the CAFÉ\u{a0}Roma", "the cafe\u{301}"),
  )
  for heard in [heard_between(one, other), heard_between(other, one)] {
    expect heard
      == ["In 60 meters, turn right onto Mill Lane.", "In 20 meters, turn right onto Mill Lane."]
  }
}

test "names aren't alike just for sharing a word, or part of one" {
  (earlier, at_corner) = each(("the red house", "the blue house"), ("the barracks", "the bar"))
  expect heard_between(earlier, at_corner)[1] == "At {at_corner}, turn right onto Mill Lane."
}

test "accents count in a name, though case doesn't" {
  expect heard_between("the cafe", "the café")[1] == "At the café, turn right onto Mill Lane."
  expect heard_between("the CAFÉ", "the café")[1] == "In 20 meters, turn right onto Mill Lane."
}

// Goes through (0, 200) by way of `first_pass`, and around a block to turn there.
fn looping(first_pass: [Waypoint], west: Int, north: Int) -> Route {
  block = [via(0, 200 + north), via(-west, 200 + north), via(-west, 200)]
  onward = [turn(0, 200, :bear_right, "Mill Lane"), via(150, 100)]
  by_high_street(first_pass + block + onward, [landmark("the fountain", 5, 200, 80)])
}

fn around_the_block(west: Int, north: Int) -> Track {
  Track {}.to(0, 200 + north).to(-west, 200 + north).to(-west, 200).to(0, 200)
}

test "a corner that the route goes through first gets its landmark only after that" {
  expect turns_heard(looping([junction(0, 200)], 10, 10), around_the_block(10, 10))
    == ["In 70 meters, bear right onto Mill Lane.", "At the fountain, bear right onto Mill Lane."]
}

test "on any loop, the landmark is named only once the walker is really through" (
  seed: u32,
  noise: Noise,
  is_marked: Bool,
) {
  var rng = random.new(seed)
  (west, north) = (rng.between(5, 40), rng.between(5, 40))
  route = looping(if is_marked { [junction(0, 200)] } else { [] }, west, north)
  var device = Device { accuracy: F64(rng.between(3, 20)), noise }, fixes = List<Fix>()
  for second, spot in around_the_block(west, north).spots {
    fixes.push(device.fix(second, spot, edit rng))
  }

  for heard in replay(route, fixes).said.filter(each => each.phrase.turn_at is not none) {
    beyond = F64(heard.second()) * 1.4 - 200.0
    if heard.phrase.text.contains("fountain") {
      expect beyond > 0.0
    } else if noise is :exact and F64(min(west, north)) > device.accuracy {
      expect beyond <= device.accuracy + 1.0
    }
  }
}
