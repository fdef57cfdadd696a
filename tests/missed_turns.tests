// Walkers who go on beyond the end of a street, and press "say again".

import ./outings { Outing }
import ./tracks { Track }
import /src/route { Route }
import /src/town { turn, via }

fn early_turn() -> Outing {
  waypoints = [via(0, 0, "High Street"), turn(0, 20, :right, "Mill Lane"), via(200, 20)]
  Outing(Route.new(waypoints, "the castle"), [])
}

test "a press after a missed turn near the start speaks as if the turn had been made" {
  var walked = early_turn()
  for north in [40, 58] {
    walked = walked.walk(Track {}.to(0, north))
    expect walked.press() == "Head east on Mill Lane."
  }

  expect walked.walk(Track {}.to(0, 70)).requests is [spot] and spot.1.round() == 59.0
}
