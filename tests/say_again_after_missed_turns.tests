// Walkers who go on beyond the end of a street, and press "say again".

import random
import ./helpers/castle { by_high_street, to_the_castle }
import ./helpers/outings { Outing }
import ./helpers/town { turn, via }
import ./helpers/tracks { Track }
import /src/route { Route }

fn early_turn() -> Outing {
  Outing(by_high_street([turn(0, 20, :right, "Mill Lane"), via(200, 20)]))
}

test "a press after a missed turn near the start speaks as if the turn had been made" {
  var walked = early_turn()
  for north in [40, 58] {
    walked = walked.walk(Track {}.to(0, north))
    expect walked.press() == "Head east on Mill Lane."
  }

  expect walked.walk(Track {}.to(0, 70)).requests is [request] and request.spot.1.round() == 60.0
}

test "so does one after any missed turn, even if the corner went by unseen" (
  seed: u32,
  is_unseen: Bool,
) {
  var rng = random.new(seed)
  (corner, accuracy) = (rng.between(3, 120), rng.between(3, 20))
  end = via(each(-200, 200), corner + rng.between(-200, 200))
  route = Route.new([via(0, 0, "High Street"), turn(0, corner, :right, "Mill Lane"), end], "")

  var track = Track {}.to(0, rng.below(corner))
  if is_unseen {
    track = track.lose_signal().to(0, corner + rng.below(80)).regain_signal()
  }

  found = track.spots.size + 1
  track = track.to(0, corner + 150)

  var walked = Outing(route)
  for fix in track.fixes(accuracy) {
    second = fix.time_ms / 1000
    walked.send(fix, track.spots[second])
    words = walked.press() else continue
    if second >= found and walked.spot.1 > F64(corner + accuracy) + 0.1 {
      expect not words.contains("High Street")
      expect words.contains("Mill Lane") == walked.requests.is_empty()
    }
  }
}

test "the last street is left out too, for a walker who has gone by its end" {
  beside = Track {}.to(0, 200).to(100, 200).to(100, 250)
  (east, words) = each((218, "Head east on Mill Lane."), (224, "You're almost there."))
  var walked = Outing(to_the_castle()).walk(beside.to(east, 250), 20)
  expect walked.press() == words
}

test "a street that curls back isn't left out while the walker is on it" {
  crescent = [via(0, 0, "Crescent"), via(0, 20), via(20, 20), turn(20, 12, :left), via(200, 12)]
  var walked = Outing(Route.new(crescent, "")).walk(Track {}.rest(10))
  expect walked.press() == "Head north on Crescent. In 50 meters, turn left."
}

test "a step of no length isn't all that's left" {
  corners = [turn(0, 200, :right), turn(0, 200, :right, "Mill Lane")]
  var walked = Outing(Route.new([via(0, 0)] + corners + [via(200, 200)], ""))
  walked = walked.walk(Track {}.to(0, 100).lose_signal().to(0, 240).regain_signal().rest(5))
  expect walked.press() == "Head east on Mill Lane."
}
