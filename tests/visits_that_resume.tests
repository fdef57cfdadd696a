// Visitors whose visit ends at the square's edge, and who go on looking around.

import random
import ./helpers/castle { by_gate_walk, by_the_quay, through_square, way_on }
import ./helpers/outings { Outing }
import ./helpers/town { stop, turn, via }
import ./helpers/tracks { Track }
import /src/route { Route }

fn outing() -> Outing { through_square(by_gate_walk()) }

fn to_the_bench() -> Track { Track {}.to(0, 200).to(25, 228) }

test "a visit resumes after the fix, or the walker, has been out by a later street" {
  out = each(to_the_bench().to(32, 235).to(25, 228).rest(30), Track {}.to(0, 200).to(31, 236))
  back = out.to(0, 200).rest(70)
  var walked = outing().walk(back)
  expect walked.requests == []
  expect walked.stages() == [:on_route, :visiting, :on_route, :visiting]
  expect walked.press() == way_on

  expect walked.walk(back.to(44, 200).to(44, 400)).texts()[walked.said.size..] == [
    "In 20 meters, turn left onto Gate Walk.",
    "Head north on Gate Walk.",
    "You have arrived at the castle.",
  ]
}

// Returns how many of 300 rests of ten minutes on a bench bring a new route.
fn needless_routes(east: Int, north: Int, accuracy: Int) -> Int {
  var rng = random.new(1), count = 0
  track = Track {}.to(0, 200).to(east, north).rest(600).to(0, 200).rest(70)
  for _ in 0..300 {
    walked = outing().walk_with(track, track.drifting_fixes(accuracy, edit rng))
    if not walked.requests.is_empty() { count += 1 }
  }

  count
}

// README.md quotes these counts.
test "a rest by the edge brings a new route as seldom as one on a street" {
  set_time_limit(120s)
  expect [5, 10, 20].map(accuracy => needless_routes(25, 228, accuracy)) == [0, 0, 0]

  // From here, the fix can drift out of range of Gate Walk while it's still outside the circle.
  expect [5, 10, 20].map(accuracy => needless_routes(18, 234, accuracy)) == [0, 0, 1]
}

// The walker may step out beside Gate Walk or around its corner, several times. In the end they
// set out from the far side, since a turn is only told again to someone who has gone well back.
test "looking around costs no turn and no arrival, and no turn that was made is announced" (
  seed: u32,
) {
  var rng = random.new(seed)
  (east, quay, accuracy) = (rng.between(41, 50), rng.between(225, 280), rng.between(5, 15))
  var track = Track {}.to(0, 200), made = 0
  for _ in 0..rng.between(1, 3) {
    north = rng.between(205, 236)
    if rng.chance(0.3) {
      track = track.to(east, 200).to(east, min(north, quay))
      made = max(made, 200 + east)
    } else {
      track = track.to(rng.between(30, east), north)
    }

    track = track.rest(rng.below(60)).to(rng.between(-28, -15), rng.between(172, 228)).rest(10)
  }

  looked = through_square(by_the_quay(east, quay)).walk(track, accuracy)
  expect looked.standings.last() == :visiting

  var walked = looked
  for (north, street) in [(200, "Gate Walk"), (quay, "Quay")] {
    track = if north == 200 { track.to(-35, 200).to(east, north) } else { track.to(east, north) }
    walked = walked.walk(track, accuracy)
    expect walked.texts()[looked.said.size..].any(text => text.contains(street))
  }

  walked = walked.walk(track.to(300, quay), accuracy)
  expect walked.requests == [] and walked.arrival() is not none
  expect walked.said[looked.said.size..]
    .filter_map(each => each.phrase.turn_at)
    .all(at => at > made)
}

test "a visit doesn't resume once the walker has been beyond their leeway, or has a new route" {
  (north, has_new_route) = each((250, false), (235, true))
  out = to_the_bench().to(44, north)
  var walked = outing().walk(out)
  if has_new_route {
    walked.prompter.follow(Route.new([via(44, 235), via(44, 400)], ""))
  }

  expect walked.walk(out.to(0, 200).rest(30)).stages()
    == [:on_route, :visiting, :on_route, :off_route]
}

test "but one stray doesn't keep it from resuming" {
  var track = to_the_bench().to(38, 235).rest(120).to(0, 200).rest(70)
  track.spots[240] = (44.0, 255.0)
  walked = outing().walk(track, 5, each(1, 10))
  expect walked.requests == [] and walked.standings.last() == :visiting
}

test "progress never goes back, so a cut across only counts once the visit can't resume" {
  out = to_the_bench().to(44, 235)
  var walked = outing().walk(out)
  expect walked.standings.last() == :on_route and walked.prompter.progress() < 240
  expect walked.walk(out.to(44, 260).rest(1)).prompter.progress() == 304

  track = out.to(0, 200).to(44, 200).to(44, 220).to(0, 200).to(44, 200).to(44, 400)
  for fix in track.fixes()[out.spots.size..] {
    before = walked.prompter.progress()
    walked.send(fix, walked.spot)
    expect walked.prompter.progress() >= before
  }
}

test "a walker who steps into a park from the road around it is found on that road again" {
  ring = List.filled_by(10, step => {
    angle = F64(10 * step).to_radians()
    (
      (210.0 * angle.cos()).to_int_clamped(0, 210),
      300 + (210.0 * angle.sin()).to_int_clamped(0, 210),
    )
  })

  var track = Track {}.to(0, 300)
  for (east, north) in ring { track = track.to(east, north) }

  road = ring.map(((east, north)) => via(east, north))
  route = Route.new([via(0, 0), turn(0, 300, :right)] + road + [via(0, 700)], "")
  walked = Outing(route, [stop("the park", 0, 300, 200)]).walk(track.to(0, 450).to(0, 700))
  expect walked.stages() == [:on_route, :visiting, :on_route, :visiting, :on_route, :arrived]
}
