// Visitors whose visit ends at the square's edge, and who go on looking around.

import random
import ./outings { Outing }
import ./tracks { Track }
import /src/route { Route, Waypoint }
import /src/town { stop, turn, via }

const way_on = "When you're ready, leave by Mill Lane, heading east."

// It crosses Market Square, turns left `east` meters along Mill Lane, and ends with `rest`.
fn by_gate_walk(east: Int, rest: [Waypoint]) -> Outing {
  corners = [turn(0, 200, :right, "Mill Lane"), turn(east, 200, :left, "Gate Walk")]
  route = Route.new([via(0, 0, "High Street")] + corners + rest, "the castle")
  Outing(route, [stop("Market Square", 0, 200)])
}

fn outing() -> Outing { by_gate_walk(44, [via(44, 400)]) }

fn to_the_bench() -> Track { Track {}.to(0, 200).to(25, 228) }

test "a visit resumes after the fix, or the walker, has been out by a later street" {
  out = each(to_the_bench().to(32, 235).to(25, 228).rest(30), Track {}.to(0, 200).to(31, 236))
  back = out.to(0, 200).rest(70)
  var walked = outing().walk(back)
  expect walked.requests == []
  expect walked.stages() == [:on_route, :visiting, :on_route, :visiting]
  expect walked.press() == way_on

  expect walked.walk(back.to(44, 200).to(44, 400)).texts()[walked.said.size..] == [
    "In 20 meters, turn left onto Gate Walk.",
    "Head north on Gate Walk.",
    "You have arrived at the castle.",
  ]
}

// Returns how many of 300 rests of ten minutes on the bench bring a new route.
fn needless_routes(accuracy: Int) -> Int {
  var rng = random.new(1), count = 0
  track = to_the_bench().rest(600).to(0, 200).rest(70)
  for _ in 0..300 {
    walked = outing().walk_with(track, track.drifting_fixes(accuracy, edit rng))
    if not walked.requests.is_empty() { count += 1 }
  }

  count
}

test "a rest by the edge brings a new route as seldom as one on a street" {
  set_time_limit(120s)
  expect [5, 10, 20].map(needless_routes) == [0, 0, 0]
}

// The walker may step out beside Gate Walk or around its corner, several times.
test "looking around costs no turn and no arrival, and no turn that was made is announced" (
  seed: u32,
) {
  var rng = random.new(seed)
  (east, quay, accuracy) = (rng.between(41, 50), rng.between(225, 280), rng.between(5, 15))
  var track = Track {}.to(0, 200), made = 0
  for _ in 0..rng.between(1, 3) {
    north = rng.between(205, 236)
    if rng.chance(0.3) {
      track = track.to(east, 200).to(east, min(north, quay))
      made = max(made, 200 + east)
    } else {
      track = track.to(rng.between(30, east), north)
    }

    track = track.rest(rng.below(60)).to(rng.between(-28, -15), rng.between(172, 228)).rest(10)
  }

  looked =
    by_gate_walk(east, [turn(east, quay, :right, "Quay"), via(300, quay)]).walk(track, accuracy)
  expect looked.standings.last() == :visiting

  var walked = looked
  for (north, street) in [(200, "Gate Walk"), (quay, "Quay")] {
    track = if north == 200 { track.to(0, 200).to(east, north) } else { track.to(east, north) }
    walked = walked.walk(track, accuracy)
    expect walked.texts()[looked.said.size..].any(text => text.contains(street))
  }

  walked = walked.walk(track.to(300, quay), accuracy)
  expect walked.requests == [] and walked.arrival() is not none
  expect walked.said[looked.said.size..]
    .filter_map(each => each.phrase.turn_at)
    .all(at => at > made)
}

test "a visit doesn't resume once the walker has been beyond their leeway, or has a new route" {
  (north, has_new_route) = each((250, false), (235, true))
  out = to_the_bench().to(44, north)
  var walked = outing().walk(out)
  if has_new_route {
    walked.prompter.follow(Route.new([via(44, 235), via(44, 400)], ""))
  }

  expect walked.walk(out.to(0, 200).rest(30)).stages()
    == [:on_route, :visiting, :on_route, :off_route]
}

test "but one stray doesn't keep it from resuming" {
  var track = to_the_bench().to(38, 235).rest(120).to(0, 200).rest(70)
  track.spots[240] = (44.0, 255.0)
  walked = outing().walk(track, 5, each(1, 10))
  expect walked.requests == [] and walked.standings.last() == :visiting
}
