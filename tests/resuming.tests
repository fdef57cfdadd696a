// Visitors whose visit ends at the square's edge, and who go on looking around.

import random
import ./outings { Outing }
import ./tracks { Track }
import /src/route { Route, Waypoint }
import /src/town { stop, turn, via }

const way_on = "When you're ready, leave by Mill Lane, heading east."

// It crosses Market Square, turns left `east` meters along Mill Lane, and ends with `rest`.
fn by_gate_walk(east: Int, rest: [Waypoint]) -> Outing {
  corners = [turn(0, 200, :right, "Mill Lane"), turn(east, 200, :left, "Gate Walk")]
  route = Route.new([via(0, 0, "High Street")] + corners + rest, "the castle")
  Outing(route, [stop("Market Square", 0, 200)])
}

fn outing() -> Outing { by_gate_walk(44, [via(44, 400)]) }

fn to_the_bench() -> Track { Track {}.to(0, 200).to(25, 228) }

test "a visit resumes after the fix, or the walker, has been out by a later street" {
  out = each(to_the_bench().to(32, 235).to(25, 228).rest(30), Track {}.to(0, 200).to(31, 236))
  back = out.to(0, 200).rest(70)
  var walked = outing().walk(back)
  expect walked.requests == []
  expect walked.stages() == [:on_route, :visiting, :on_route, :visiting]
  expect walked.press() == way_on

  expect walked.walk(back.to(44, 200).to(44, 400)).texts()[walked.said.size..] == [
    "In 20 meters, turn left onto Gate Walk.",
    "Head north on Gate Walk.",
    "You have arrived at the castle.",
  ]
}

// Returns how many of 300 rests of ten minutes on the bench bring a new route.
fn needless_routes(accuracy: Int) -> Int {
  var rng = random.new(1), count = 0
  track = to_the_bench().rest(600).to(0, 200).rest(70)
  for _ in 0..300 {
    walked = outing().walk_with(track, track.drifting_fixes(accuracy, edit rng))
    if not walked.requests.is_empty() { count += 1 }
  }

  count
}

test "a rest by the edge brings a new route as seldom as one on a street" {
  set_time_limit(120s)
  expect [5, 10, 20].map(needless_routes) == [0, 0, 0]
}
