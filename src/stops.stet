// The open places where a walker may wander, and what they've heard of each.

import ./geo { Circle, Meters, Point, Position }

pub data Stop {
  // As it's spoken after "This is", such as "Market Square".
  name: Text,
  // The circle should be open ground that the route enters. Its radius is from 10 to 200 meters.
  position: Position,
  radius: F64,
  sentences: List<Text> = [],
}

// The stop's position in the list that was passed in.
pub data BadStop { stop: Size }

// One sentence, by its position in the list of stops and in its stop.
pub data StopLine { stop: Size, sentence: Size }

const least_radius = 10.0
const greatest_radius = 200.0

// Circles that are meant to touch may overlap by this many meters, since positions are rounded.
const touching = 0.1

type Script {
  name: Text,
  sentences: List<Text>,
  // How many of them have been heard to their end.
  heard: Size = 0,
  is_named: Bool = false,
  // Whether a repeat may have put off the end of its sentences.
  is_put_off: Bool = false,
  // The way out that the walker was last told of, on this route.
  way_out: Meters? = none,
}

pub type Itinerary { pub readonly circles: List<Circle> = [], scripts: List<Script> = [] }

pub fn Itinerary.new() -> Itinerary { Itinerary {} }

pub fn Itinerary.of(stops: [Stop]) -> Itinerary fails BadStop {
  var circles = List<Circle>()
  for index, stop in stops {
    circles.push(check(stop, circles) else fail BadStop { stop: index })
  }

  scripts = stops.map(stop => Script { name: stop.name, sentences: stop.sentences })
  Itinerary { circles, scripts }
}

fn check(stop: Stop, earlier: [Circle]) -> Circle? {
  if stop.name.is_blank() or stop.sentences.any(sentence => sentence.is_blank()) { return none }
  if not (least_radius <= stop.radius <= greatest_radius) { return none }

  center = try Point.of(stop.position)
  if earlier.any(other => other.gap(center) < stop.radius - touching) { return none }
  Circle { center, radius: stop.radius }
}

pub fn Itinerary.stop_at(self, point: Point) -> Size? {
  @circles.find_where(circle => circle.has(point))
}

pub fn Itinerary.has_told(self, stop: Size, way_out: Meters) -> Bool {
  @scripts[stop].way_out == way_out
}

// Records that a way out is being told, and returns the stop's name unless that has been said.
pub fn Itinerary.open(edit self, stop: Size, way_out: Meters) -> Text? {
  edit script = @scripts[stop]
  script.way_out = way_out
  if replace(edit script.is_named, true) { none } else { script.name }
}

// A repeat can hold up any stop that has been opened, since a later visit goes on with no welcome.
pub fn Itinerary.note_repeat(edit self) {
  for edit script in @scripts { script.is_put_off = script.is_named }
}

pub fn Itinerary.is_put_off(self, stop: Size) -> Bool { @scripts[stop].is_put_off }

pub fn Itinerary.forget_route(edit self) {
  for edit script in @scripts { script.way_out = none }
}

// Returns the first of a stop's sentences that hasn't been heard to its end.
pub fn Itinerary.next_line(self, stop: Size) -> StopLine? {
  script = @scripts[stop]
  if script.heard < script.sentences.size {
    StopLine { stop, sentence: script.heard }
  } else {
    none
  }
}

pub fn Itinerary.text(self, line: StopLine) -> Text { @scripts[line.stop].sentences[line.sentence] }

// Records that a line was heard to its end.
pub fn Itinerary.advance(edit self, line: StopLine) {
  @scripts[line.stop].heard = line.sentence + 1
}
