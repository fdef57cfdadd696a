// Walkers who rest while their fix wanders, and those who really leave.

import ./replay { replay }
import ./tracks { Track, to_the_castle }

// Where the fixes go for someone who sits down 100 meters up High Street.
fn drifting_rest() -> Track {
  sitting = Track {}.to(0, 100).rest(30)
  sitting.to(0, 118, 1.0).to(0, 81, 1.0).to(5, 81, 1.0).to(-5, 81, 1.0).to(0, 100, 1.0).rest(30)
}

test "a fix that drifts up the street and down it during a rest gets no new route" {
  played = replay(to_the_castle(), drifting_rest().fixes(10))
  expect played.requests == []
  expect played.heard.map(each => each.phrase.text) == ["Head north on High Street."]
}

// Returns how far north the walker is when a route is first asked for.
fn north_at_request(track: Track) -> F64 {
  track.spots[replay(to_the_castle(), track.fixes()).requests[0]].1.round()
}

test "turning back gets a new route, and so does missing the turn" {
  expect 58.0 <= north_at_request(Track {}.to(0, 120).to(0, 0)) < 95.0
  expect 225.0 < north_at_request(Track {}.to(0, 300)) <= 242.0
}
