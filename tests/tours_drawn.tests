// Random walks with a wandering fix. The rules are judged by where the walker really is, which the
// library never sees.

import random
import ./helpers/devices { Device, Noise, Period }
import ./helpers/tours { Tour, turn_count }
import ./helpers/walker { Trouble, Walker }

test "a walker who keeps to the route is guided to its end" (seed: u32, trouble: Trouble) {
  var rng = random.new(seed)
  tour = Tour(edit rng)
  var walker = Walker(tour, Device { accuracy: F64(rng.between(3, 20)) })
  walker.keep_to(tour, trouble, edit rng)
  walker.hear_out()
}

// The test above fails on this seed, and README.md gives the limit. The last street is 16 meters
// long and the accuracy is 17, so two passes still fit when the walker stops. Stet's draws depend
// on the numbers in the code, so any edit may bring up such a seed there.
test "a known fault: one who is lost among tight streets until the end never arrives" {
  var rng = random.new(1472)
  tour = Tour(edit rng)
  var walker = Walker(tour, Device { accuracy: F64(rng.between(3, 20)) })
  expect walker.count_arrivals(tour, :silences, edit rng) == 0
  expect walker.outing.standings.last() == :unsure
}

test "so is one whose device jumps about, or reports only every few seconds" (
  seed: u32,
  noise: Noise,
  period: Period,
) {
  var rng = random.new(seed)
  tour = Tour(edit rng)
  var walker = Walker(tour, Device { accuracy: F64(rng.between(4, 15)), noise, period })
  walker.keep_to(tour, :nothing, edit rng)
  walker.hear_out()
}

test "so is one whose steady device seldom reports, and sometimes strays" (
  seed: u32,
  period: Period,
) {
  var rng = random.new(seed)
  tour = Tour(edit rng)
  var walker = Walker(tour, Device { accuracy: F64(rng.between(4, 15)), noise: :exact, period })
  walker.keep_to(tour, :strays, edit rng)
  walker.hear_out()
}

// The new route starts where the walker is, and they wait there for it.
fn expect_new_route(seed: u32, device: Device, patience: Int) {
  var rng = random.new(seed)
  tour = Tour(edit rng)
  var walker = Walker(tour, device)
  spot = walker.miss_turn(tour, 1 + rng.below(turn_count - 2), patience, edit rng) else return
  for _ in 0..rng.below(8) {
    walker.tick()
    if walker.report(spot, edit rng) is some(update) { expect not update.needs_route }
  }

  start = (spot.0.round().to_int_clamped(-9999, 9999), spot.1.round().to_int_clamped(0, 9999))
  detour = Tour(edit rng, start, "Avenue")
  walker.outing.prompter.follow(detour.route)
  walker.keep_to(detour, :nothing, edit rng)
  walker.hear_out()
}

type Accuracy = Int where 3 <= it <= 20

test "a walker who misses a turn gets a new route within 12 seconds of being clear of the old" (
  seed: u32,
  accuracy: Accuracy,
) {
  expect_new_route(seed, Device { accuracy: F64(accuracy) }, 12)
}

// The 10 seconds of patience can begin with a late fix and end with one.
test "a device that jumps about or seldom reports gets one within 15 seconds" (
  seed: u32,
  noise: Noise,
  period: Period,
) {
  expect_new_route(seed, Device { accuracy: F64(4 + seed % 12), noise, period }, 15)
}
