// Walks in which the device gives one bad fix, and then recovers.

import ./helpers/castle { by_gate_walk, to_the_castle }
import ./helpers/outings { Outing, replay }
import ./helpers/town { fix }
import ./helpers/tracks { Track, usual_pace }
import /src/fixes { Fix }

// Returns a true fix each second, for a walk of `length` meters that jogs `east` at (0, 200).
fn walk(east: Int, length: Int, accuracy: Int = 5) -> List<Fix> {
  Track {}.to(0, 200).to(east, 200).to(east, 500).fixes(accuracy)[..=second_at(length)]
}

fn second_at(along: Int) -> Int {
  (F64(along) / usual_pace).round().to_int() else panic("the walks are short")
}

// Replaces the fix that's `along` the walk.
fn spoil(take fixes: List<Fix>, along: Int, east: Int, north: Int, accuracy: Int) -> List<Fix> {
  fixes[second_at(along)] = fix(second_at(along), east, north, accuracy)
  fixes
}

// Returns how far the walker had gone each time that they heard `words`.
fn heard_at(played: Outing, words: Str) -> List<F64> {
  played.said
    .filter(each => each.phrase.text.contains(words))
    .map(each => F64(each.second()) * usual_pace)
}

fn is_reminded_of_mill_lane(played: Outing) -> Bool {
  heard_at(played, "turn right onto Mill Lane").any(along => 14.0 <= 200.0 - along <= 26.0)
}

test "a stray while waiting at a crossing gets no new route" {
  whole = walk(20, 420, 15)
  stop = second_at(190)
  var waiting = List.filled_by(60, step => fix(stop + step, -2, 189 + step % 2 * 2, 15))
  waiting[29] = fix(stop + 29, 20, 220, 15)
  rest = whole[stop..].map(each => Fix { ..each, time_ms: each.time_ms + 60_000 })

  played = replay(by_gate_walk(20), whole[..stop] + waiting + rest)
  expect played.requests == []
  expect heard_at(played, "You have arrived").size == 1
}

test "a vague fix near the end doesn't end the tour" {
  played = replay(to_the_castle(30), spoil(walk(30, 230), 166, 18, 200, 40))
  expect is_reminded_of_mill_lane(played)
  expect heard_at(played, "You have arrived") is [along] and along > 200.0
}

test "after a vague fix near the end, missing the last turn gets a new route" {
  played = replay(to_the_castle(30), spoil(walk(0, 400), 166, 18, 200, 40))
  expect heard_at(played, "You have arrived") == []
  expect played.requests is [first, ..] and first.second < second_at(250)
}

test "a vague fix past the corner doesn't cost the reminder" {
  played = replay(by_gate_walk(200), spoil(walk(200, 600), 161, 10, 200, 45))
  expect is_reminded_of_mill_lane(played)
}

test "a wrong fix that claims to be accurate doesn't cost the reminder" {
  played = replay(by_gate_walk(200), spoil(walk(200, 600), 179, 0, 195, 5))
  expect is_reminded_of_mill_lane(played)
}

test "a vague fix on the next street gives no bearings for it" {
  played = replay(by_gate_walk(30), spoil(walk(30, 430), 166, 12, 200, 40))
  expect heard_at(played, "Head east") == []
  expect is_reminded_of_mill_lane(played)
}

test "a jump around the corner is believed after a silence" {
  whole = walk(200, 600)
  played = replay(by_gate_walk(200), whole[..=second_at(100)] + whole[second_at(230)..])
  expect played.said.map(each => each.phrase.text) == [
    "Head north on High Street.",
    "Head east on Mill Lane.",
    "In 70 meters, turn left onto Gate Walk.",
    "In 20 meters, turn left onto Gate Walk.",
    "You have arrived at the castle.",
  ]
}

test "a device that's vague all the way still gets its directions" {
  played = replay(by_gate_walk(200), walk(200, 600, 40))
  expect heard_at(played, "turn right onto Mill Lane") is [_, right] and right < 200.0
  expect heard_at(played, "turn left onto Gate Walk") is [_, left] and left < 400.0
  expect played.requests == []
  expect heard_at(played, "You have arrived").size == 1
}

test "a stray back on the route doesn't put off a new route" {
  missed = walk(0, 300)
  expect replay(by_gate_walk(200), spoil(missed, 236, 0, 205, 30)).requests
    == replay(by_gate_walk(200), missed).requests
}

test "a vague fix at the right place doesn't bring the reminder forward" {
  played = replay(by_gate_walk(200), spoil(walk(200, 600), 147, 0, 147, 45))
  expect is_reminded_of_mill_lane(played)
}

test "a stray within twice the accuracy doesn't cost the reminder" {
  played = replay(by_gate_walk(200), spoil(walk(200, 600, 15), 168, 0, 190, 15))
  expect heard_at(played, "In 30 meters, turn right onto Mill Lane").size == 1
}

test "a small stray doesn't announce the arrival" {
  played = replay(to_the_castle(30), spoil(walk(30, 230), 204, 16, 200, 5))
  expect heard_at(played, "You have arrived") is [along] and along > 214.0
}

test "a small stray just after a silence doesn't announce a passed turn" {
  spoiled = spoil(walk(200, 600), 204, 0, 190, 5)
  played = replay(by_gate_walk(200), spoiled[..second_at(100)] + spoiled[second_at(203)..])
  expect heard_at(played, "turn right") == []
}

test "a small stray doesn't begin a story" {
  aside = town.story(40, 100, ["Look right."])
  played = replay(by_gate_walk(200), spoil(walk(200, 600), 100, 12, 100, 5), [aside])
  expect heard_at(played, "Look right") == []
}

// Returns the fixes of a walker who stands `north` of the start for a minute, from `second` on.
fn standing(second: Int, north: Int) -> List<Fix> {
  List.filled_by(60, step => fix(second + step, step % 2, north))
}

test "a stray after a few seconds with no signal gets no new route" {
  stop = second_at(98)
  fixes = walk(200, 98) + [fix(stop + 10, 0, 128)] + standing(stop + 11, 98)
  expect replay(by_gate_walk(200), fixes).requests == []
}

test "a stray after a few seconds with no signal doesn't end the tour" {
  stop = second_at(196)
  fixes = walk(30, 196) + [fix(stop + 10, 25, 200)] + standing(stop + 11, 196)
  expect heard_at(replay(to_the_castle(30), fixes), "You have arrived") == []
}

test "a cached position in a patchy signal doesn't announce a passed turn" {
  whole = walk(200, 600)
  lone = whole[second_at(182)]
  cached = Fix { ..lone, time_ms: second_at(238) * 1000 }
  fixes = whole[..second_at(120)] + [lone, cached] + whole[second_at(238) + 1..]
  expect heard_at(replay(by_gate_walk(200), fixes), "turn right") == []
}

test "a stray position that the device repeats gets no new route" {
  stop = second_at(98)
  stuck = List.filled_by(8, step => fix(stop + 1 + step, 0, 133))
  expect replay(by_gate_walk(200), walk(200, 98) + stuck + standing(stop + 9, 98)).requests == []
}

test "a stray from a device that reports every 10 seconds gets no new route" {
  walking = List.filled_by(8, step => fix(10 * step, 0, 14 * step))
  stopped = List.filled_by(18, step => fix(90 + 10 * step, 2 - step % 2 * 2, 98))
  expect replay(by_gate_walk(200), walking + [fix(80, 0, 128)] + stopped).requests == []
}

test "a stray at the outset gets no new route, with a fix every 40 seconds" {
  var fixes = walk(200, 600).filter(each => each.time_ms % 40_000 == 0)
  fixes[1] = fix(40, 500, 0)
  expect replay(by_gate_walk(200), fixes).requests == []
}

test "going back is still a departure if every position is repeated for 5 seconds" {
  fixes = List.filled_by(180, second => fix(second, 0, 140 - (second / 5 * 7 - 140).abs()))
  expect replay(by_gate_walk(200), fixes).requests is [first, ..] and 100 < first.second <= 145
}

fn misdate(take fixes: List<Fix>, second: Int, error_ms: Int) -> List<Fix> {
  fixes[second].time_ms += error_ms
  fixes
}

test "a fix that's dated too late doesn't cost a turn" {
  played = replay(by_gate_walk(200), misdate(walk(200, 600), second_at(130), 55_000))
  expect is_reminded_of_mill_lane(played)
}

test "a fix that's dated an hour out doesn't end a round tour" {
  at_the_desk = List.filled_by(20, second => fix(second, 10, second % 2))
  played = replay(town.round_block(), misdate(at_the_desk, 5, each(3_600_000, -3_600_000)))
  expect heard_at(played, "You have arrived") == []
}

test "fixes that were held up in a silence don't announce a passed turn" {
  whole = walk(200, 600)
  (lost, found) = (second_at(170), second_at(230))
  fixes = whole[..lost] + [whole[found]] + whole[lost..found] + whole[found + 1..]
  expect heard_at(replay(by_gate_walk(200), fixes), "turn right") is [preview] and preview < 170.0
}

test "a clock that goes back an hour for good moves no phrase" {
  track = Track {}.to(0, 200).to(200, 200)
  var walked = Outing(to_the_castle())
  for second, true_fix in track.fixes() {
    error_ms = if second < second_at(98) { 0 } else { -3_600_000 }
    walked.send(Fix { ..true_fix, time_ms: true_fix.time_ms + error_ms }, track.spots[second])
  }

  expect walked.log() == Outing(to_the_castle()).walk(track).log()
  expect walked.said.size == 4 and walked.requests == []
}
