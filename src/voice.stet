// Keeps track of the one phrase that the walker is hearing.

import ./geo { Meters }
import ./stops { StopLine }
import ./stories { Line }

// `stop` is for a stop's sentences. Its welcome and its way on are directions.
pub type Topic = directions | departure | arrival | story | stop

// Something to say to the walker at once. Don't queue it, since a late direction is a wrong one.
pub data Phrase {
  // Pass this to `finished` when the phrase has been spoken to its end.
  id: Int,
  topic: Topic,
  text: Text,
  // Whether an earlier phrase hasn't been reported finished. If so, stop it and drop it.
  interrupts: Bool,
  // If it announces turns, how many meters from the route's start the first of them is.
  turn_at: Meters?,
  // If it's from a story, which sentence it is.
  line: Line?,
  // The same, if it's from a stop.
  stop_line: StopLine? = none,
  // Whether it answers a press of "say again".
  is_repeat: Bool = false,
}

type Playing {
  id: Int,
  topic: Topic,
  ends: Duration,
  stop_line: StopLine?,
  is_repeat: Bool = false,
  // Whether it's a direction that would have come sooner, but for a repeat.
  is_put_off: Bool = false,
}

pub type Voice { playing: Playing? = none, last_id: Int = 0 }

// About 150 words a minute.
const time_per_character = 70ms

pub fn speaking_time(text: Str) -> Duration { time_per_character * text.char_count() }

pub fn Voice.new() -> Voice { Voice {} }

// Starts a phrase, in place of any that's playing.
pub fn Voice.say(
  edit self,
  topic: Topic,
  take text: Text,
  now: Duration,
  turn_at: Meters? = none,
  line: Line? = none,
  stop_line: StopLine? = none,
) -> Phrase {
  interrupts = @playing is not none
  @last_id += 1
  @playing = Playing { id: @last_id, topic, ends: now + speaking_time(text), stop_line }
  Phrase { id: @last_id, topic, text, interrupts, turn_at, line, stop_line }
}

// The same, for a phrase that the walker has asked to hear again.
pub fn Voice.repeat(
  edit self,
  topic: Topic,
  take text: Text,
  now: Duration,
  turn_at: Meters? = none,
) -> Phrase {
  phrase = @say(topic, text, now, turn_at)
  if edit @playing is some(playing) { playing.is_repeat = true }
  Phrase { ..phrase, is_repeat: true }
}

// Records that a repeat has put off the direction that's playing.
pub fn Voice.note_put_off(edit self) {
  if edit @playing is some(playing) { playing.is_put_off = true }
}

// Returns the topic of the phrase that ended, or none if `id` isn't the one that's playing.
pub fn Voice.finish(edit self, id: Int) -> Topic? {
  playing = try @playing
  if playing.id != id { return none }
  @playing = none
  playing.topic
}

pub spec fn Voice.is_telling(self, id: Int) -> Bool {
  @playing is some(playing) and playing.id == id and playing.topic is :story
}

// Whether nothing is playing but perhaps a story, a stop's sentence or a repeat.
pub spec fn Voice.is_free(self) -> Bool {
  not (@playing is some(playing) and playing.topic is not :story | :stop and not playing.is_repeat)
}

pub fn Voice.stop_line(self) -> StopLine? { (try @playing).stop_line }

pub fn Voice.is_silent(self) -> Bool { @playing is none }

// A sentence or a repeat may always be cut into. So may a direction that has had as long as it
// should take, so that a lost report can't leave the walker without directions.
pub fn Voice.can_cut_in(self, now: Duration) -> Bool {
  playing = @playing else return true
  playing.topic is :story | :stop or playing.is_repeat or now >= playing.ends
}

// A new direction doesn't wait for one that a repeat has put in its way, either.
pub fn Voice.can_give_direction(self, now: Duration) -> Bool {
  @can_cut_in(now) or (@playing is some(playing) and playing.is_put_off)
}
