// Walkers who rest on a street, while their fix drifts.

import random
import ./helpers/castle { to_the_castle }
import ./helpers/outings { replay }
import ./helpers/tracks { Track }

// Where the fixes go for someone who sits down 100 meters up High Street.
fn drifting_rest() -> Track {
  sitting = Track {}.to(0, 100).rest(30)
  sitting.to(0, 118, 1.0).to(0, 81, 1.0).to(5, 81, 1.0).to(-5, 81, 1.0).to(0, 100, 1.0).rest(30)
}

test "a fix that drifts up the street and down it during a rest gets no new route" {
  played = replay(to_the_castle(), drifting_rest().fixes(10))
  expect played.requests == []
  expect played.said.map(each => each.phrase.text) == ["Head north on High Street."]
}

test "nor does it with one stray added, wherever and whenever that comes" {
  (period, east, north) = (each(1, 3, 10), each(-40, -5, 0, 24), each(-24, -5, 0, 24))
  for second in 0..drifting_rest().spots.size by period {
    var track = drifting_rest()
    track.spots[second] = (track.spots[second].0 + F64(east), track.spots[second].1 + F64(north))
    expect replay(to_the_castle(), track.fixes(10, period)).requests == []
  }
}

// Returns how many of 1,000 rests of ten minutes bring a new route.
fn needless_routes(accuracy: Int) -> Int {
  var rng = random.new(1), count = 0
  for _ in 0..1000 {
    track = Track {}.to(0, rng.between(80, 200)).rest(600).to(0, 200).to(40, 200)
    fixes = track.drifting_fixes(accuracy, edit rng)
    if not replay(to_the_castle(), fixes).requests.is_empty() { count += 1 }
  }

  count
}

// README.md quotes these counts.
test "long rests seldom bring a new route" {
  set_time_limit(120s)
  expect [5, 10, 20].map(needless_routes) == [0, 3, 23]
}
