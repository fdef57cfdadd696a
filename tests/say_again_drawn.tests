// Random tours that are walked twice on the same fixes, once with presses of "say again".

import random
import ./helpers/devices { Device, Noise, Period }
import ./helpers/outings { Outing, Said }
import ./helpers/tours { Tour, turn_count }
import ./helpers/town { Spot }
import ./helpers/words { expect_true_words }
import /src/stops { Stop }
import /src/voice { Phrase }

// `eagerness` is the chance of a press in each second.
type Twins { quiet: Outing, pressing: Outing, device: Device, eagerness: F64, second: Int = 0 }

fn Twins.new(tour: Tour, stops: [Stop], device: Device, edit rng: random.Rng) -> Twins {
  outing = Outing(tour.route, stops, tour.stories)
  Twins { quiet: outing, pressing: outing, device, eagerness: rng.float().powi(3) }
}

// Spends a second at a spot, and returns any repeat.
fn Twins.stand(edit self, spot: Spot, has_signal: Bool, edit rng: random.Rng) -> Phrase? {
  @second += 1
  fix = @device.fix(@second, spot, edit rng)
  if has_signal and @second % @device.period == 0 {
    @quiet.send(fix, spot)
    @pressing.send(fix, spot)
    expect @pressing.prompter.progress() == @quiet.prompter.progress()
  }

  if not rng.chance(@eagerness) { return none }
  press(edit @pressing, fix.time_ms + rng.below(1000), spot)
}

// Expects a press to be answered, unless a new direction would have to wait.
fn press(edit outing: Outing, time_ms: Int, spot: Spot) -> Phrase? {
  outing.listen_until(time_ms, spot)
  is_busy = outing.said.last() is some(last) and is_guidance(last) and time_ms < wait_ends(last)
  expect (outing.press() is none) == is_busy
  if is_busy { return none }

  phrase = outing.said[outing.said.size - 1].phrase
  if phrase.turn_at is some(at) { expect at > outing.prompter.progress() }
  phrase
}

// The wait is counted from a fix, so for the way on after a stop's sentences, from the one before.
fn wait_ends(said: Said) -> Int {
  fix_ms = if said.is_from_fix { said.time_ms } else { (said.time_ms - 1) / 1000 * 1000 }
  fix_ms + 70 * said.phrase.text.size
}

fn is_guidance(said: Said) -> Bool {
  said.phrase.topic is not :story | :stop and not said.phrase.is_repeat
}

// Returns all that guided the walker, and when, but for the way on after a stop's sentences.
fn guidance(outing: Outing) -> List<(Int, Text)> {
  outing.said
    .filter(each => is_guidance(each) and each.is_from_fix)
    .map(each => (each.time_ms, each.phrase.text))
}

fn Twins.expect_same_walk(self) {
  expect @pressing.standings == @quiet.standings and @pressing.requests == @quiet.requests

  // No sentence is skipped, or heard to its end twice.
  whole = @pressing.said.filter(each => each.is_whole)
  for lines in whole.filter_map(each => each.phrase.line).chunks_by(line => line.story) {
    for index, line in lines { expect line.sentence == index }
  }

  for index, line in whole.filter_map(each => each.phrase.stop_line) {
    expect line.sentence == index
  }
}

test "a repeat is true of where the walker really is, and moves no direction" (
  seed: u32,
  noise: Noise,
  period: Period,
) {
  var rng = random.new(seed)
  tour = Tour(edit rng)
  device = Device { accuracy: F64(rng.between(4, 15)), noise, period }
  var twins = Twins(tour, [], device, edit rng), along = 0.0
  while along < F64(tour.corners[turn_count + 1].at) {
    if twins.second > 5 * period { along += 1.4 }
    spot = tour.place(along, turn_count + 1)
    phrase = twins.stand(spot, true, edit rng) else continue

    // The walker has gone on since the last fix that was acted on.
    acted_on = twins.quiet.standings.find_last_where(each => each is :on_route) else continue
    gone = 1.4 * F64(twins.second - (acted_on + 1) * period)
    if phrase.topic is :directions {
      expect_true_words(tour, phrase, along, device.accuracy + gone)
    }
  }

  twins.expect_same_walk()
  expect guidance(twins.pressing) == guidance(twins.quiet)
}

fn miss_a_turn_with_silences(seed: u32) {
  var rng = random.new(seed)
  tour = Tour(edit rng)
  missed = rng.between(1, turn_count)
  var twins = Twins(tour, [], Device { accuracy: F64(rng.between(3, 20)) }, edit rng)
  var along = 0.0, silence_ends = 0, is_lost = false, found_at = 0.0
  while along < F64(tour.corners[missed].at + 200) {
    along += 1.4
    if rng.chance(0.01) { silence_ends = twins.second + rng.below(90) }
    has_signal = twins.second >= silence_ends
    repeat = twins.stand(tour.place(along, missed), has_signal, edit rng)
    if not has_signal {
      is_lost = true
    } else if is_lost and twins.quiet.standings.last() == :on_route {
      (is_lost, found_at) = (false, along)
    }

    // Someone who goes around a hairpin unseen can be found on the street before it, just like one
    // who was indoors there. Then they're misplaced with no presses too.
    if repeat is some(phrase) and phrase.turn_at is some(at) and F64(at) > found_at {
      expect F64(at) > min(along, F64(tour.corners[missed].at + 1))
    }
  }

  twins.expect_same_walk()
  expect guidance(twins.pressing) == guidance(twins.quiet)
}

test "one who loses the signal, or misses a turn, hears no passed turn and gets the same requests" (
  seed: u32,
) {
  miss_a_turn_with_silences(seed)
}

test "presses change nothing for one who is put on the wrong street after a silence" {
  miss_a_turn_with_silences(each(3_276_832, 2_756_944_583))
}

// The first direction that differs has to be one that waited for the way on after a stop's
// sentences, and it has to come sooner.
fn Twins.expect_same_guidance_at_stop(self) {
  (pressing, quiet) = (guidance(@pressing), guidance(@quiet))
  if pressing == quiet { return }

  way_on = @quiet.said.first_where(each => is_guidance(each) and not each.is_from_fix)
    else panic("the guidance differs, though there was no way on to wait for")
  moved = pressing.find_where(each => not quiet.has(each)) else panic("a direction was lost")
  expect way_on.time_ms <= pressing[moved].0 < wait_ends(way_on) <= quiet[moved].0
}

test "presses at a stop move no direction, unless it would have waited for the way on" (seed: u32) {
  var rng = random.new(seed)
  tour = Tour(edit rng)
  corner = tour.corners[rng.between(1, 4)]
  square = Stop {
    ..town.stop("the square", corner.east, corner.north, rng.between(10, 60)),
    sentences: List.filled(rng.below(5), "Word ".repeat(rng.between(5, 20))),
  }

  device = Device { accuracy: F64(rng.between(4, 15)), noise: :exact }
  var twins = Twins(tour, [square], device, edit rng), along = 0.0
  while along < F64(tour.corners[turn_count + 1].at) {
    along += 1.4
    phrase = twins.stand(tour.place(along, turn_count + 1), true, edit rng) else continue
    if phrase.turn_at is some(at) { expect F64(at) > along }
    expect not phrase.text.contains("the square")
  }

  twins.expect_same_walk()
  twins.expect_same_guidance_at_stop()
}
