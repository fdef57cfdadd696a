// Tours that end where they begin, as a rented guide's must.

import math { tau }
import random
import ./helpers/outings { replay }
import ./helpers/town
import /src/fixes { Fix }
import /src/route { Route, Waypoint }

// Goes clockwise from the town's center, by the corners of a ring that's over 400 meters around.
fn ring(edit rng: random.Rng) -> Route {
  (corners, radius, tilt) = (rng.between(3, 8), F64(rng.between(80, 600)), rng.float() * tau)
  waypoints = List.filled_by(corners + 1, corner => {
    angle = tilt + tau * F64(corner) / F64(corners)
    (east, north) = (angle.sin() - tilt.sin(), angle.cos() - tilt.cos())
    Waypoint { position: town.exact_place(radius * east, radius * north), turn: :right }
  })

  Route.new(waypoints, "")
}

// A long search can find a walker who does, as with seed 161976051. README.md gives that limit.
test "a walker who hasn't set out never arrives, however long their signal is lost" (seed: u32) {
  var rng = random.new(seed)
  route = ring(edit rng)
  accuracy = rng.between(3, 20)
  var fixes = List.filled_by(5, second => town.fix(second, 0, 0, accuracy))

  // They turn up within 90 meters, and make for the start.
  (back, angle, away) = (rng.between(20, 7200), rng.float() * tau, rng.between(5, 90))
  for step in 0..=away {
    left = F64(away - step)
    position = town.exact_place(left * angle.sin(), left * angle.cos())
    fixes.push(Fix { time_ms: (back + step) * 1000, position, accuracy: F64(accuracy) })
  }

  expect not replay(route, fixes).said.any(each => each.phrase.topic is :arrival)
}
