// A simulated walker, who listens to the library and judges it by where they really are.

import random
import ./devices { Device }
import ./outings { Outing }
import ./tours { Tour, sentence_count, turn_count }
import ./town { Spot, meters_apart }
import ./words { expect_true_words }
import /prompter { Update }
import /src/stories { Line }

// What goes wrong on a walk, apart from the device's noise.
pub type Trouble = nothing | strays | silences

pub data Walker { outing: Outing, device: Device, second: Int = 0 }

pub fn Walker.new(tour: Tour, take device: Device) -> Walker {
  Walker { outing: Outing(tour.route, [], tour.stories, :own_pace), device }
}

// Lets a second pass.
pub fn Walker.tick(edit self) {
  @second += 1
  @outing.listen_until(@second * 1000, @outing.spot)
}

// Sends the device's fix of a spot, if it reports in this second.
pub fn Walker.report(edit self, spot: Spot, edit rng: random.Rng) -> Update? {
  fix = @device.fix(@second, spot, edit rng)
  if (@second - 1) % @device.period != 0 { return none }
  @outing.answer_to(fix, spot)
}

// A direction, and how far along the tour the walker was when it began.
data Heard { along: F64, text: Text }

// Walks a tour from its start to its end, with rests, and expects to be guided all the way.
pub fn Walker.keep_to(edit self, tour: Tour, trouble: Trouble, edit rng: random.Rng) {
  expect @count_arrivals(tour, trouble, edit rng) == 1
}

// The same, but this returns how often the walker was told that they'd arrived.
pub fn Walker.count_arrivals(edit self, tour: Tour, trouble: Trouble, edit rng: random.Rng) -> Int {
  end = tour.corners[turn_count + 1]
  length = F64(end.at)
  pace = 0.8 + rng.float()
  settled = @second + 5 * @device.period
  var along = 0.0, rest_ends = if rng.chance(0.5) { settled } else { 0 }
  var silence_ends = 0, is_lost = false, found_at: F64? = none, last_stray = settled
  var heard = List<Heard>(), next_turn = 1, arrivals = 0

  while along < length or @second < rest_ends + 120 {
    @tick()
    if @second >= rest_ends and along < length {
      along = min(along + pace, length)
      if along == length {
        rest_ends = @second
      } else if rng.chance(0.005) {
        rest_ends = @second + rng.below(90)
      }
    }

    if next_turn <= turn_count and F64(tour.corners[next_turn].at) <= along {
      // After a silence, nothing is owed until the library knows which street this is.
      if not is_lost and not (found_at is some(found) and along - found < 100.0) {
        expect_warning(tour, next_turn, heard, @device)
      }

      next_turn += 1
    }

    if trouble is :silences and @second > settled and along < length and rng.chance(0.01) {
      silence_ends = @second + rng.below(90)
    }

    if @second < silence_ends {
      is_lost = true
      continue
    }

    truth = tour.place(along, turn_count + 1)
    is_stray = trouble is :strays and @second >= last_stray + 2 * @device.period and rng.chance(0.1)
    if is_stray { last_stray = @second }
    spot = if is_stray { far_from(truth, @device.accuracy, edit rng) } else { truth }
    update = @report(spot, edit rng) else continue
    expect not update.needs_route
    if is_lost and update.standing is :on_route { (is_lost, found_at) = (false, along) }

    if update.phrase is some(phrase) {
      match phrase.topic {
        :directions => {
          expect_true_words(tour, phrase, along, @device.accuracy)
          heard.push(Heard { along, text: phrase.text })
        }
        :arrival => {
          expect meters_apart(truth, end.spot()) <= 16.0 + 2.0 * @device.accuracy
          arrivals += 1
        }
        :departure | :story | :stop => expect phrase.topic is :story
      }
    }

    expect (update.standing is :arrived) == (arrivals > 0)
  }

  arrivals
}

// Goes straight on at a turn, and expects a new route to be asked for within `patience` seconds of
// being clear of the old. Returns where that was, or none if the walk passed the destination first.
pub fn Walker.miss_turn(
  edit self,
  tour: Tour,
  missed: Int,
  patience: Int,
  edit rng: random.Rng,
) -> Spot? {
  var along = 0.0, seconds_clear = 0
  loop {
    @tick()
    along += 1.4
    truth = tour.place(along, missed)
    is_clear = tour.distance_from(truth) > 16.0 + 3.0 * @device.accuracy
    seconds_clear = if is_clear { seconds_clear + 1 } else { 0 }
    expect seconds_clear <= patience

    update = @report(truth, edit rng) else continue
    if update.needs_route {
      expect along > F64(tour.corners[missed].at)
      expect update.standing is :off_route and update.phrase?.topic == :departure
      return truth
    }

    // The walk may happen to pass the destination, as nearly as this device can tell.
    if update.standing is :arrived {
      end = tour.corners[turn_count + 1]
      expect meters_apart(truth, end.spot()) <= 31.0 + 3.0 * @device.accuracy
      return none
    }
  }
}

fn far_from(spot: Spot, accuracy: F64, edit rng: random.Rng) -> Spot {
  (angle, miss) = (rng.float() * 6.3, 4.0 * accuracy + 20.0 + rng.float() * 200.0)
  (spot.0 + miss * angle.cos(), spot.1 + miss * angle.sin())
}

// Expects a walker who has just reached a turn to have heard of it. At the end of a long street,
// that takes a preview and then a reminder.
fn expect_warning(tour: Tour, turn: Int, heard: [Heard], device: Device) {
  corner = tour.corners[turn]
  mentions = heard.filter(each => each.text.contains(corner.street))
  expect not mentions.is_empty()
  if corner.at - tour.corners[turn - 1].at <= 100 { return }

  // Fixes that are far apart can leap over the preview, and then the reminder is 10 meters sooner.
  has_preview = mentions.size >= 2
  expect has_preview or device.period > 1

  // A reminder is due at 15 meters plus the accuracy, and the fix may be ahead by that much again.
  range = 16.0 + 2.0 * device.accuracy + if has_preview { 0.0 } else { 10.0 }
  expect F64(corner.at) - mentions[mentions.size - 1].along <= range
}

// Listens to the end, and expects each story that began to be heard whole, in order and once.
pub fn Walker.hear_out(edit self) {
  while @outing.playing() is not none { @tick() }
  whole_lines = @outing.said.filter(each => each.is_whole).filter_map(each => each.phrase.line)
  for lines in whole_lines.chunks(sentence_count) {
    expect lines
      == List.filled_by(sentence_count, sentence => Line { story: lines[0].story, sentence })
    expect whole_lines.count(line => line == lines[0]) == 1
  }
}
