// Puts directions into English.

import ./directions { Direction, Span }
import ./landmarks
import ./route { Leg, Route }
import ./tracker { Place }

pub const departure = "You've left the route. I'm finding a new one."

// A turn that's this many meters after another needs no distance.
const immediate = 15

pub fn arrival(route: Route) -> Text {
  if route.destination.is_empty() {
    "You have arrived."
  } else {
    "You have arrived at {route.destination}."
  }
}

pub fn direction(route: Route, place: Place, due: Direction) -> Text {
  var sentences = List<Text>()
  if due.bearings is some(span) { sentences.push(bearings(route, span)) }
  if due.turns is some(span) {
    legs = route.legs[span.from..span.to]
    site = landmarks.choose(route.sites, route.junctions, legs[0].start, place.point)
    sentences.push(turns(legs, place, site.map(chosen => chosen.name), due.is_reminder))
  }

  sentences.join(" ")
}

pub fn bearings(route: Route, span: Span) -> Text {
  steps = route.legs[span.from..span.to].map(leg => "{leg.heading.word}{street("on", leg)}")
  "Head {steps.join(", then ")}."
}

fn turns(legs: [Leg], place: Place, landmark: Text?, is_reminder: Bool) -> Text {
  first = legs[0]
  ahead = distance(first.at - place.along)
  var text = match landmark {
    some(name) if is_reminder => "At {name}, {action(first)}"
    some(name) => "In {ahead}, at {name}, {action(first)}"
    none => "In {ahead}, {action(first)}"
  }

  for index in 1..legs.size {
    gap = legs[index].at - legs[index - 1].at
    text.add(if gap <= immediate { ", then " } else { ", then after {distance(gap)} " })
    text.add(action(legs[index]))
  }

  text + "."
}

fn action(leg: Leg) -> Text {
  turn = leg.turn else panic("the first leg is never announced as a turn")
  "{turn.words}{street(if turn is :around { "on" } else { "onto" }, leg)}"
}

fn street(preposition: Str, leg: Leg) -> Text {
  if leg.street.is_empty() { "" } else { " {preposition} {leg.street}" }
}

// Nobody paces out 63 meters.
fn distance(meters: Int) -> Text {
  step = if meters < 25 { 5 } else { 10 }
  "{max((meters + step / 2) / step, 1) * step} meters"
}
