// Random walks with bad fixes, each compared with the same walk without them.

import random
import ./helpers/devices { Device }
import ./helpers/outings { Said, replay }
import ./helpers/tours { Tour, turn_count }
import ./helpers/town
import /prompter { Prompter }
import /src/fixes { Fix, FixFilter }
import /src/geo { Point }

// Returns a fix for each second of a walk with rests, which goes straight on at `last_corner`.
fn record(tour: Tour, last_corner: Int, take device: Device, edit rng: random.Rng) -> List<Fix> {
  pace = 0.8 + rng.float()
  var fixes = List<Fix>(), along = 0.0, rest_ends = 0
  while along < F64(tour.corners[last_corner].at + 150) {
    if fixes.size >= rest_ends {
      along += pace
      if rng.chance(0.005) { rest_ends = fixes.size + rng.below(90) }
    }

    fixes.push(device.fix(fixes.size, tour.place(along, last_corner), edit rng))
  }

  fixes
}

// Returns a fix of any accuracy, which is up to `meters` east or west and north or south of `good`.
fn misplace(good: Fix, meters: Int, edit rng: random.Rng) -> Fix {
  center = town.place(0, 0)
  shifted = town.place(rng.between(-meters, meters), rng.between(-meters, meters))
  var bad = Fix { ..good, accuracy: F64(rng.between(0, 50)) }
  bad.position.latitude += shifted.latitude - center.latitude
  bad.position.longitude += shifted.longitude - center.longitude
  bad
}

fn meters_between(one: Fix, other: Fix) -> F64 {
  (some(from), some(to)) =
    (Point.of(one.position), Point.of(other.position)) else panic("the town is on the Earth")
  from.exact_distance(to)
}

// Returns a walk with some of its fixes spoiled, never two in a row, and the walk without those.
// `is_bad` says whether a neighboring fix shows one to be bad.
fn spoil(
  fixes: [Fix],
  is_bad: fn(Fix, Fix) -> Bool,
  edit rng: random.Rng,
) -> (List<Fix>, List<Fix>) {
  var spoiled = copy fixes[..3], good = copy fixes[..3]
  for second in 3..fixes.size - 1 {
    bad = misplace(fixes[second], rng.below(90), edit rng)
    is_single = good[good.size - 1].time_ms == fixes[second - 1].time_ms
    if is_single
        and is_bad(fixes[second - 1], bad)
        and is_bad(fixes[second + 1], bad)
        and rng.chance(0.1) {
      spoiled.push(bad)
    } else {
      spoiled.push(fixes[second])
      good.push(fixes[second])
    }
  }

  (spoiled, good)
}

// Expects the same directions, arrival and stories from both walks, and the same new routes.
fn expect_same_guidance(tour: Tour, spoiled: [Fix], good: [Fix]) {
  (got, wanted) =
    (replay(tour.route, spoiled, tour.stories), replay(tour.route, good, tour.stories))
  expect guidance(got.said) == guidance(wanted.said)
  expect got.requests == wanted.requests
  expect got.said.filter_map(each => each.phrase.line)
    == wanted.said.filter_map(each => each.phrase.line)
}

fn guidance(heard: [Said]) -> List<Text> {
  spoken = heard.filter(each => each.phrase.topic is not :story)
  spoken.map(each => "{each.second()}: {each.phrase.text}")
}

test "a walk goes as if the fixes that their neighbors contradict had never come" (seed: u32) {
  var rng = random.new(seed)
  tour = Tour(edit rng)
  last_corner = if rng.chance(0.3) { 1 + rng.below(turn_count) } else { turn_count + 1 }
  fixes = record(tour, last_corner, Device { accuracy: F64(rng.between(3, 20)) }, edit rng)
  (spoiled, good) = spoil(
    fixes,
    (neighbor, bad) => meters_between(neighbor, bad) > 2.0 * neighbor.accuracy + 6.0,
    edit rng,
  )
  expect_same_guidance(tour, spoiled, good)
}

test "a steady device's walk goes as if fixes 6 meters off or vaguer had never come" (seed: u32) {
  var rng = random.new(seed)
  tour = Tour(edit rng)
  device = Device { accuracy: F64(rng.between(3, 40)), noise: :exact }
  fixes = record(tour, turn_count + 1, device, edit rng)
  (spoiled, good) = spoil(
    fixes,
    (neighbor, bad) => meters_between(neighbor, bad) >= 6.0
      or bad.accuracy >= neighbor.accuracy + 6.0,
    edit rng,
  )
  expect_same_guidance(tour, spoiled, good)
}

// Returns how many of a walk's fixes come before the walker is within 60 meters of the destination.
fn count_on_the_way(tour: Tour, fixes: [Fix]) -> Int {
  end = tour.corners[turn_count + 1]
  destination = town.fix(0, end.east, end.north)
  fixes.find_where(fix => meters_between(fix, destination) <= 60.0)
    else panic("the walk gets there")
}

// After a few seconds, a fix near the last one is taken as it is. After a silence, none is.
test "the first fix after a gap isn't acted on alone, however patchy the signal is" (seed: u32) {
  var rng = random.new(seed)
  tour = Tour(edit rng)
  device = Device { accuracy: F64(rng.between(3, 20)), noise: :exact }
  fixes = record(tour, turn_count + 1, device, edit rng)
  end = count_on_the_way(tour, fixes) - 130  // That leaves time for two silences.
  var prompter = Prompter.new(tour.route), second = 0
  while second < end {
    last = fixes[second]
    expect not prompter.update(last).needs_route
    second += 1
    if second < 3 or not rng.chance(0.05) { continue }

    gap = if rng.chance(0.5) { rng.between(2, 10) } else { rng.between(11, 60) }
    second += gap
    var stray = Fix { ..misplace(last, 2 * gap, edit rng), time_ms: fixes[second - 1].time_ms }
    stray.accuracy = last.accuracy
    if gap <= 10 and meters_between(last, stray) < 12.0 + last.accuracy { continue }

    progress = prompter.progress()
    update = prompter.update(stray)
    expect update.phrase is none and not update.needs_route and prompter.progress() == progress

    // Either the signal comes back, or this was a lone fix between two silences.
    if rng.chance(0.3) {
      second += rng.between(11, 60)
      expect prompter.update(fixes[second]).standing is :unsure
      second += 1
    }

    for fix in fixes[second..second + 5] { expect not prompter.update(fix).needs_route }
    second += 5
  }
}

test "one stray position gets no new route, wherever it is and however long it's held" (seed: u32) {
  var rng = random.new(seed)
  tour = Tour(edit rng)
  device = Device { accuracy: F64(rng.between(3, 20)), noise: :exact }
  whole = record(tour, turn_count + 1, device, edit rng)
  stop = rng.between(3, count_on_the_way(tour, whole) - 1)
  stray = misplace(whole[stop + rng.between(-3, 100)], rng.below(40), edit rng)

  // The walker stands still, while the device sticks and then recovers.
  held = rng.between(1, 90)
  rest = List.filled_by(held + 60, step => {
    given = if step < held { stray } else { misplace(whole[stop], 1, edit rng) }
    Fix { time_ms: (stop + step) * 1000, position: given.position, accuracy: whole[0].accuracy }
  })

  expect replay(tour.route, whole[..stop] + rest).requests == []
}

test "one stray position gets no new route, however seldom the device reports" (seed: u32) {
  var rng = random.new(seed)
  tour = Tour(edit rng)
  device = Device { accuracy: F64(rng.between(3, 20)), noise: :exact }
  whole = record(tour, turn_count + 1, device, edit rng)
  on_the_way = whole[..count_on_the_way(tour, whole)]
  period = rng.between(1, 4 << rng.below(6))
  sent = on_the_way.filter(fix => fix.time_ms / 1000 % period == 0)

  // The stray is near a place that they could have jogged to. They may stand a while, and go on.
  stop = rng.below(sent.size)
  near = (stop * period + rng.between(-period, 3 * period)).clamp(0, whole.size - 1)
  stray = misplace(whole[near], rng.below(20), edit rng)
  rest = List.filled_by(rng.below(20), _ => {
    Fix { ..misplace(sent[stop], 2, edit rng), accuracy: whole[0].accuracy }
  })

  var fixes = sent[..=stop] + [stray] + rest + sent[stop..]
  for index in 0..fixes.size { fixes[index].time_ms = index * period * 1000 }
  expect replay(tour.route, fixes).requests == []
}

test "two seconds after a fix with the wrong date, the rest are acted on at their true times" (
  seed: u32,
) {
  var rng = random.new(seed)
  tour = Tour(edit rng)
  device = Device { accuracy: F64(rng.between(3, 20)), noise: :exact }
  var filter = FixFilter(), last_bad = 0
  for second, fix in record(tour, turn_count + 1, device, edit rng) {
    if second > last_bad + 2 and rng.chance(0.05) {
      error = rng.between(11_000, 11_000 << rng.below(25)) * if rng.chance(0.5) { 1 } else { -1 }
      accuracy = if rng.chance(0.5) { fix.accuracy } else { F64(rng.between(3, 200)) }
      expect filter.believe(Fix { ..fix, time_ms: fix.time_ms + error, accuracy }) is none
      last_bad = second
      continue
    }

    reading = filter.believe(fix)
    if second >= last_bad + 2 {
      expect reading is some(good) and not good.is_jump and good.time == 1s * second
    }
  }
}
