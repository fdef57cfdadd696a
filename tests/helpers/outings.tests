// Plays the server for the tests. It sends fixes and presses, speaks each phrase, reports it
// finished, and keeps a record of the walk.

import ./town { Spot }
import ./tracks { Track }
import /prompter { Prompter, Standing, Update }
import /src/fixes { Fix }
import /src/route { Route }
import /src/stops { Stop }
import /src/stories { Story }
import /src/voice { Phrase }

// A phrase, when it began and where the walker was, and whether they heard it to its end.
pub data Said {
  time_ms: Int,
  spot: Spot,
  phrase: Phrase,
  is_from_fix: Bool,
  is_whole: Bool = false,
}

pub fn Said.second(self) -> Int { @time_ms / 1000 }

// When a route was asked for, and where the walker was.
pub data Request { second: Int, spot: Spot }

// How long the server takes over a phrase.
pub type Speech = as_expected | whole_seconds | own_pace | instant

fn Speech.time_for(self, text: Str) -> Duration {
  expected = 70ms * text.size
  match self {
    :as_expected => expected
    :whole_seconds => 1s * max(expected.seconds(), 1)
    :own_pace => 1s * (1 + text.size / 15)
    :instant => 0s
  }
}

pub data Outing {
  prompter: Prompter,
  speech: Speech,
  said: List<Said> = [],
  // When the last phrase will end, if it's still playing.
  ends_ms: Int? = none,
  requests: List<Request> = [],
  // The walker's standing after each fix.
  standings: List<Standing> = [],
  // The time, and where the walker really is.
  now_ms: Int = 0,
  spot: Spot = (0.0, 0.0),
}

pub fn Outing.new(
  route: Route,
  stops: [Stop] = [],
  stories: [Story] = [],
  speech: Speech = :as_expected,
) -> Outing {
  Outing { prompter: Prompter.with_stops(route, stories, stops), speech }
}

// Sends a list of fixes, with speech that takes no time. The walker is wherever a fix says.
pub fn replay(route: Route, fixes: [Fix], stories: [Story] = []) -> Outing {
  var outing = Outing(route, [], stories, :instant)
  for fix in fixes { outing.send(fix, town.spot_of(fix.position)) }
  outing
}

// Sends the fixes of a track, apart from as many as have been sent already.
pub fn Outing.walk(take self, track: Track, accuracy: Int = 5, period: Int = 1) -> Outing {
  @walk_with(track, track.fixes(accuracy, period))
}

// The same, for fixes that needn't be exact.
pub fn Outing.walk_with(take self, track: Track, fixes: [Fix]) -> Outing {
  for fix in fixes[@standings.size..] { @send(fix, track.spots[fix.time_ms / 1000]) }
  self
}

// Sends a fix of a walker who is really at `spot`.
pub fn Outing.send(edit self, fix: Fix, spot: Spot) { _ = @answer_to(fix, spot) }

// The same, for a test that looks at the answer itself.
pub fn Outing.answer_to(edit self, fix: Fix, spot: Spot) -> Update {
  @listen_until(fix.time_ms, spot)
  update = @prompter.update(fix)
  expect (update.standing is :visiting) == (@prompter.visited_stop() is not none)
  if update.needs_route { @requests.push(Request { second: fix.time_ms / 1000, spot }) }
  @standings.push(update.standing)
  @play(update.phrase, fix.time_ms, spot, is_from_fix: true)
  if @speech is :instant { @listen_until(fix.time_ms, spot) }
  update
}

// Lets time pass, in which the walker gets to `spot`.
pub fn Outing.listen_until(edit self, time_ms: Int, spot: Spot) {
  (@now_ms, @spot) = (time_ms, spot)
  while @ends_ms is some(ends) and ends <= time_ms {
    last = @said.size - 1
    (@said[last].is_whole, @ends_ms) = (true, none)
    @play(@prompter.finished(@said[last].phrase.id), ends, spot)
  }
}

// Presses "say again", and returns the words that it brings.
pub fn Outing.press(edit self) -> Text? {
  phrase = try @prompter.say_again(@now_ms)
  expect phrase.is_repeat
  @play(phrase, @now_ms, @spot)
  phrase.text
}

fn Outing.play(edit self, next: Phrase?, now_ms: Int, spot: Spot, is_from_fix: Bool = false) {
  phrase = next else return
  expect phrase.interrupts == (@ends_ms is not none)
  expect not (phrase.interrupts and phrase.topic is :story | :stop)
  expect (phrase.topic is :stop) == (phrase.stop_line is not none)
  if phrase.stop_line is some(line) { expect @prompter.visited_stop() == line.stop }
  @ends_ms = now_ms + @speech.time_for(phrase.text).ms()
  @said.push(Said { time_ms: now_ms, spot, phrase, is_from_fix })
}

pub fn Outing.playing(self) -> Phrase? {
  if @ends_ms is none { none } else { @said.last()?.phrase }
}

pub fn Outing.texts(self) -> List<Text> { @said.map(each => each.phrase.text) }

// Each phrase after its place, to the nearest meter.
pub fn Outing.log(self) -> List<Text> {
  @said.map(each => "{each.spot.0.round()},{each.spot.1.round()}: {each.phrase.text}")
}

// The standings in order, each once for as long as it lasted, leaving out `unsure`.
pub fn Outing.stages(self) -> List<Standing> {
  var stages = copy @standings
  stages.dedup()
  stages.filter(each => each is not :unsure)
}

// Where the walker was when they were told that they'd arrived.
pub fn Outing.arrival(self) -> Spot? {
  @said.first_where(each => each.phrase.topic is :arrival)?.spot
}
