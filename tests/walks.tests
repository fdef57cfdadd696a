// Random walks with a wandering fix. The rules are judged by where the walker really is, which the
// library never sees.

import random
import ./tours { Device, Noise, Period, Tour, turn_count }
import ./walker { Trouble, Walker }
import /prompter { Prompter }

test "a walker who keeps to the route is guided to its end" (seed: u32, trouble: Trouble) {
  var rng = random.new(seed)
  tour = Tour(edit rng)
  var walker = Walker(tour, Device { accuracy: F64(rng.between(3, 20)) })
  walker.keep_to(tour, trouble, edit rng)
  walker.hear_out()
}

test "so is one whose device jumps about, or reports only every few seconds" (
  seed: u32,
  noise: Noise,
  period: Period,
) {
  var rng = random.new(seed)
  tour = Tour(edit rng)
  var walker = Walker(tour, Device { accuracy: F64(rng.between(4, 15)), noise, period })
  walker.keep_to(tour, :drift, edit rng)
  walker.hear_out()
}

test "a walker who misses a turn gets a new route within 12 seconds of being clear of the old" (
  seed: u32,
) {
  var rng = random.new(seed)
  tour = Tour(edit rng)
  missed = 1 + rng.below(turn_count - 2)
  var prompter = Prompter.new(tour.route), device = Device { accuracy: F64(rng.between(3, 20)) }
  var second = 0, seconds_clear = 0
  loop {
    second += 1
    along = F64(second) * 1.4
    truth = tour.place(along, missed)
    seconds_clear = if tour.distance_from(truth) > 16.0 + 3.0 * device.accuracy {
      seconds_clear + 1
    } else {
      0
    }

    expect seconds_clear <= 12

    update = prompter.update(device.fix(second, truth, edit rng))
    if update.needs_route {
      expect along > F64(tour.corners[missed].at)
      return
    }

    // The walk may happen to pass the destination, as nearly as this device can tell.
    if update.standing is :arrived {
      end = tour.corners[turn_count + 1]
      expect (truth.0 - F64(end.east)).hypot(truth.1 - F64(end.north))
        <= 31.0 + 3.0 * device.accuracy
      return
    }
  }
}
