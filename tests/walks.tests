// Random walks with a wandering fix. The rules are judged by where the walker really is, which the
// library never sees.

import random
import ./replay { Heard, replay }
import /prompter { Prompter }
import /src/fixes { Fix }
import /src/geo { Point }
import /src/route { Route, Waypoint }
import /src/stories { Line, Story }
import /src/town
import /src/voice { Phrase }

const turn_count = 12
const sentence_count = 4

// `at` is its distance along the route.
data Corner { east: Int, north: Int, at: Int }

type Tour { corners: List<Corner>, route: Route, stories: List<Story> }

fn street(corner: Int) -> Text { "Street {corner.zero_pad(2)}" }

// A route that goes north by jogs to the east or west, with a story at every third corner.
fn Tour.new(edit rng: random.Rng) -> Tour {
  var corners: List<Corner> = [Corner { east: 0, north: 0, at: 0 }]
  var waypoints: List<Waypoint> = [town.via(0, 0, street(0))]
  var stories = List<Story>(), side = 1
  for index in 1..=turn_count + 1 {
    last = corners[index - 1]
    length = if rng.chance(0.3) { rng.between(10, 30) } else { rng.between(30, 200) }
    is_northward = index % 2 == 1
    if is_northward {
      side = if rng.chance(0.5) { 1 } else { -1 }
    }

    east = last.east + if is_northward { 0 } else { side * length }
    north = last.north + if is_northward { length } else { 0 }
    is_right = if is_northward { side == 1 } else { east < last.east }

    corners.push(Corner { east, north, at: last.at + length })
    waypoints.push(town.turn(east, north, if is_right { :right } else { :left }, street(index)))
    if index % 3 == 0 {
      sentences = List.filled_by(sentence_count, _ => "Word ".repeat(rng.between(3, 50)))
      stories.push(Story { position: town.place(east, north), radius: 60.0, sentences })
    }
  }

  Tour { corners, route: Route.new(waypoints, ""), stories }
}

// Returns the place that's `along` the route, for a walker who goes straight on at `last_corner`.
fn Tour.place(self, along: F64, last_corner: Int) -> (F64, F64) {
  end = @corners[..last_corner].find_where(corner => F64(corner.at) > along) else last_corner
  (from, to) = (@corners[end - 1], @corners[end])
  fraction = (along - F64(from.at)) / F64(to.at - from.at)
  (
    F64(from.east) + F64(to.east - from.east) * fraction,
    F64(from.north) + F64(to.north - from.north) * fraction,
  )
}

// A device whose error drifts, but stays within its stated accuracy. With no `drift` it's exact.
type Device { accuracy: F64, drift: F64 = 0.7, east_error: F64 = 0.0, north_error: F64 = 0.0 }

fn Device.fix(edit self, second: Int, truth: (F64, F64), edit rng: random.Rng) -> Fix {
  limit = @accuracy * @drift
  @east_error = (@east_error + rng.normal() * limit / 4.0).clamp(-limit, limit)
  @north_error = (@north_error + rng.normal() * limit / 4.0).clamp(-limit, limit)
  position = town.exact_place(truth.0 + @east_error, truth.1 + @north_error)
  Fix { time_ms: second * 1000, position, accuracy: @accuracy }
}

// Plays phrases at its own pace, and remembers what was heard.
type Earpiece {
  playing: Phrase? = none,
  ends: Int = 0,
  directions: Text = "",
  whole_lines: List<Line> = [],
}

fn Earpiece.play(edit self, next: Phrase?, second: Int) {
  phrase = next else return
  expect phrase.interrupts == (@playing is not none)
  expect not (phrase.interrupts and phrase.topic is :story)
  if phrase.topic is :directions { @directions.add(phrase.text) }
  @ends = second + 1 + phrase.text.size / 15
  @playing = phrase
}

fn Earpiece.tick(edit self, edit prompter: Prompter, second: Int) {
  if second < @ends { return }
  phrase = @playing.take() else return
  if phrase.line is some(line) { @whole_lines.push(line) }
  @play(prompter.finished(phrase.id), second)
}

type Trouble = drift | strays | silences

test "a walker who keeps to the route is guided to its end" (seed: u32, trouble: Trouble) {
  var rng = random.new(seed)
  tour = Tour(edit rng)
  length = F64(tour.corners[turn_count + 1].at)
  var prompter = Prompter.new(tour.route, tour.stories), earpiece = Earpiece {}
  var device = Device { accuracy: F64(rng.between(3, 20)) }
  pace = 0.8 + rng.float()
  var along = 0.0, second = 0, rest_ends = 5, silence_ends = 0, last_stray = 5, has_arrived = false

  while second < rest_ends + 120 or along < length {
    second += 1
    if second >= rest_ends and along < length {
      along = min(along + pace, length)
      if along == length {
        rest_ends = second
      } else if rng.chance(0.005) {
        rest_ends = second + rng.below(90)
      }
    }

    earpiece.tick(edit prompter, second)
    if trouble is :silences and second > 5 and along < length and rng.chance(0.01) {
      silence_ends = second + rng.below(90)
    }

    if second < silence_ends { continue }

    var truth = tour.place(along, turn_count + 1)
    if trouble is :strays and second > last_stray + 1 and rng.chance(0.1) {
      (angle, miss) = (rng.float() * 6.3, 4.0 * device.accuracy + 20.0 + rng.float() * 200.0)
      truth = (truth.0 + miss * angle.cos(), truth.1 + miss * angle.sin())
      last_stray = second
    }

    update = prompter.update(device.fix(second, truth, edit rng))
    earpiece.play(update.phrase, second)
    has_arrived = update.standing is :arrived
    expect not update.needs_route
    if update.phrase is some(phrase) and phrase.turn_at is some(at) { expect F64(at) > along }

    for corner in 1..=turn_count {
      if trouble is not :silences and F64(tour.corners[corner].at) <= along {
        expect earpiece.directions.contains(street(corner))
      }
    }
  }

  expect has_arrived

  // Each story that began was heard whole, in order and once.
  while earpiece.playing is not none {
    second += 1
    earpiece.tick(edit prompter, second)
  }

  for lines in earpiece.whole_lines.chunks(sentence_count) {
    expect lines
      == List.filled_by(sentence_count, sentence => Line { story: lines[0].story, sentence })
    expect earpiece.whole_lines.count(line => line == lines[0]) == 1
  }
}

fn Tour.distance_from(self, spot: (F64, F64)) -> F64 {
  var least = F64.infinity()
  for index in 1..@corners.size {
    (from, to) = (@corners[index - 1], @corners[index])
    east = spot.0 - spot.0.clamp(F64(min(from.east, to.east)), F64(max(from.east, to.east)))
    north = spot.1 - spot.1.clamp(F64(from.north), F64(to.north))
    least = min(least, (east * east + north * north).sqrt())
  }

  least
}

test "a walker who misses a turn gets a new route within 12 seconds of being clear of the old" (
  seed: u32,
) {
  var rng = random.new(seed)
  tour = Tour(edit rng)
  missed = 1 + rng.below(turn_count - 2)
  var prompter = Prompter.new(tour.route), device = Device { accuracy: F64(rng.between(3, 20)) }
  var second = 0, seconds_clear = 0
  loop {
    second += 1
    along = F64(second) * 1.4
    truth = tour.place(along, missed)
    seconds_clear = if tour.distance_from(truth) > 16.0 + 3.0 * device.accuracy {
      seconds_clear + 1
    } else {
      0
    }

    expect seconds_clear <= 12

    update = prompter.update(device.fix(second, truth, edit rng))
    if update.needs_route {
      expect along > F64(tour.corners[missed].at)
      return
    }

    // The walk may happen to pass the destination, as nearly as this device can tell.
    if update.standing is :arrived {
      end = tour.corners[turn_count + 1]
      expect (truth.0 - F64(end.east)).hypot(truth.1 - F64(end.north))
        <= 31.0 + 3.0 * device.accuracy
      return
    }
  }
}

// Returns a fix for each second of a walk with rests, which goes straight on at `last_corner`.
fn Tour.record(self, last_corner: Int, take device: Device, edit rng: random.Rng) -> List<Fix> {
  pace = 0.8 + rng.float()
  var fixes = List<Fix>(), along = 0.0, rest_ends = 0
  while along < F64(@corners[last_corner].at + 150) {
    if fixes.size >= rest_ends {
      along += pace
      if rng.chance(0.005) { rest_ends = fixes.size + rng.below(90) }
    }

    fixes.push(device.fix(fixes.size, @place(along, last_corner), edit rng))
  }

  fixes
}

// Returns a fix of any accuracy, which is up to `meters` east or west and north or south of `good`.
fn misplace(good: Fix, meters: Int, edit rng: random.Rng) -> Fix {
  center = town.place(0, 0)
  shifted = town.place(rng.between(-meters, meters), rng.between(-meters, meters))
  var bad = Fix { ..good, accuracy: F64(rng.between(0, 50)) }
  bad.position.latitude += shifted.latitude - center.latitude
  bad.position.longitude += shifted.longitude - center.longitude
  bad
}

fn meters_between(one: Fix, other: Fix) -> F64 {
  (some(from), some(to)) =
    (Point.of(one.position), Point.of(other.position)) else panic("the town is on the Earth")
  from.exact_distance(to)
}

// Returns a walk with some of its fixes spoiled, never two in a row, and the walk without those.
// `is_bad` says whether a neighboring fix shows one to be bad.
fn spoil(
  fixes: [Fix],
  is_bad: fn(Fix, Fix) -> Bool,
  edit rng: random.Rng,
) -> (List<Fix>, List<Fix>) {
  var spoiled = copy fixes[..3], good = copy fixes[..3]
  for second in 3..fixes.size - 1 {
    bad = misplace(fixes[second], rng.below(90), edit rng)
    is_single = good[good.size - 1].time_ms == fixes[second - 1].time_ms
    if is_single
        and is_bad(fixes[second - 1], bad)
        and is_bad(fixes[second + 1], bad)
        and rng.chance(0.1) {
      spoiled.push(bad)
    } else {
      spoiled.push(fixes[second])
      good.push(fixes[second])
    }
  }

  (spoiled, good)
}

// Expects the same directions, arrival and stories from both walks, and the same new routes.
fn expect_same_guidance(tour: Tour, spoiled: [Fix], good: [Fix]) {
  (got, wanted) =
    (replay(tour.route, spoiled, tour.stories), replay(tour.route, good, tour.stories))
  expect guidance(got.heard) == guidance(wanted.heard)
  expect got.requests == wanted.requests
  expect got.heard.filter_map(each => each.phrase.line)
    == wanted.heard.filter_map(each => each.phrase.line)
}

fn guidance(heard: [Heard]) -> List<Text> {
  spoken = heard.filter(each => each.phrase.topic is not :story)
  spoken.map(each => "{each.second}: {each.phrase.text}")
}

test "a walk goes as if the fixes that their neighbors contradict had never come" (seed: u32) {
  var rng = random.new(seed)
  tour = Tour(edit rng)
  last_corner = if rng.chance(0.3) { 1 + rng.below(turn_count) } else { turn_count + 1 }
  fixes = tour.record(last_corner, Device { accuracy: F64(rng.between(3, 20)) }, edit rng)
  (spoiled, good) = spoil(
    fixes,
    (neighbor, bad) => meters_between(neighbor, bad) > 2.0 * neighbor.accuracy + 6.0,
    edit rng,
  )
  expect_same_guidance(tour, spoiled, good)
}

test "a steady device's walk goes as if fixes 6 meters off or vaguer had never come" (seed: u32) {
  var rng = random.new(seed)
  tour = Tour(edit rng)
  device = Device { accuracy: F64(rng.between(3, 40)), drift: 0.0 }
  fixes = tour.record(turn_count + 1, device, edit rng)
  (spoiled, good) = spoil(
    fixes,
    (neighbor, bad) => meters_between(neighbor, bad) >= 6.0
      or bad.accuracy >= neighbor.accuracy + 6.0,
    edit rng,
  )
  expect_same_guidance(tour, spoiled, good)
}
