// Random walks with a wandering fix. The rules are judged by where the walker really is, which the
// library never sees.

import random
import ./words { expect_true_words }
import ./tours { Device, Tour, sentence_count, turn_count }
import /prompter { Prompter }
import /src/stories { Line }
import /src/voice { Phrase }

// Plays phrases at its own pace, and remembers what was heard.
type Earpiece {
  playing: Phrase? = none,
  ends: Int = 0,
  directions: Text = "",
  whole_lines: List<Line> = [],
}

fn Earpiece.play(edit self, next: Phrase?, second: Int) {
  phrase = next else return
  expect phrase.interrupts == (@playing is not none)
  expect not (phrase.interrupts and phrase.topic is :story)
  if phrase.topic is :directions { @directions.add(phrase.text) }
  @ends = second + 1 + phrase.text.size / 15
  @playing = phrase
}

fn Earpiece.tick(edit self, edit prompter: Prompter, second: Int) {
  if second < @ends { return }
  phrase = @playing.take() else return
  if phrase.line is some(line) { @whole_lines.push(line) }
  @play(prompter.finished(phrase.id), second)
}

type Trouble = drift | strays | silences

test "a walker who keeps to the route is guided to its end" (seed: u32, trouble: Trouble) {
  var rng = random.new(seed)
  tour = Tour(edit rng)
  length = F64(tour.corners[turn_count + 1].at)
  var prompter = Prompter.new(tour.route, tour.stories), earpiece = Earpiece {}
  var device = Device { accuracy: F64(rng.between(3, 20)) }
  pace = 0.8 + rng.float()
  var along = 0.0, second = 0, rest_ends = 5, silence_ends = 0, last_stray = 5, has_arrived = false

  while second < rest_ends + 120 or along < length {
    second += 1
    if second >= rest_ends and along < length {
      along = min(along + pace, length)
      if along == length {
        rest_ends = second
      } else if rng.chance(0.005) {
        rest_ends = second + rng.below(90)
      }
    }

    earpiece.tick(edit prompter, second)
    if trouble is :silences and second > 5 and along < length and rng.chance(0.01) {
      silence_ends = second + rng.below(90)
    }

    if second < silence_ends { continue }

    var truth = tour.place(along, turn_count + 1)
    if trouble is :strays and second > last_stray + 1 and rng.chance(0.1) {
      (angle, miss) = (rng.float() * 6.3, 4.0 * device.accuracy + 20.0 + rng.float() * 200.0)
      truth = (truth.0 + miss * angle.cos(), truth.1 + miss * angle.sin())
      last_stray = second
    }

    update = prompter.update(device.fix(second, truth, edit rng))
    earpiece.play(update.phrase, second)
    has_arrived = update.standing is :arrived
    expect not update.needs_route
    if update.phrase is some(phrase) and phrase.topic is :directions {
      expect_true_words(tour, phrase, along, device.accuracy)
    }

    for corner in 1..=turn_count {
      if trouble is not :silences and F64(tour.corners[corner].at) <= along {
        expect earpiece.directions.contains(tour.corners[corner].street)
      }
    }
  }

  expect has_arrived

  // Each story that began was heard whole, in order and once.
  while earpiece.playing is not none {
    second += 1
    earpiece.tick(edit prompter, second)
  }

  for lines in earpiece.whole_lines.chunks(sentence_count) {
    expect lines
      == List.filled_by(sentence_count, sentence => Line { story: lines[0].story, sentence })
    expect earpiece.whole_lines.count(line => line == lines[0]) == 1
  }
}

test "a walker who misses a turn gets a new route within 12 seconds of being clear of the old" (
  seed: u32,
) {
  var rng = random.new(seed)
  tour = Tour(edit rng)
  missed = 1 + rng.below(turn_count - 2)
  var prompter = Prompter.new(tour.route), device = Device { accuracy: F64(rng.between(3, 20)) }
  var second = 0, seconds_clear = 0
  loop {
    second += 1
    along = F64(second) * 1.4
    truth = tour.place(along, missed)
    seconds_clear = if tour.distance_from(truth) > 16.0 + 3.0 * device.accuracy {
      seconds_clear + 1
    } else {
      0
    }

    expect seconds_clear <= 12

    update = prompter.update(device.fix(second, truth, edit rng))
    if update.needs_route {
      expect along > F64(tour.corners[missed].at)
      return
    }

    // The walk may happen to pass the destination, as nearly as this device can tell.
    if update.standing is :arrived {
      end = tour.corners[turn_count + 1]
      expect (truth.0 - F64(end.east)).hypot(truth.1 - F64(end.north))
        <= 31.0 + 3.0 * device.accuracy
      return
    }
  }
}
