// Puts directions into English.

import ./directions { Direction, Span }
import ./geo { Meters }
import ./landmarks { Site }
import ./places { Place }
import ./route { Leg, Route }

pub const departure = "You've left the route. I'm finding a new one."
pub const almost_there = "You're almost there."

// A turn that's this many meters after another needs no distance.
const immediate = 15

pub fn arrival(route: Route) -> Text {
  if route.destination.is_empty() {
    "You have arrived."
  } else {
    "You have arrived at {route.destination}."
  }
}

// Opens a visit, with the stop's name if that's still to be said.
pub fn welcome(route: Route, way_out: Meters, later: Meters?, name: Text?) -> Text {
  words = way_on(route, way_out, later)
  if name is some(said) { "This is {said}. {words}" } else { words }
}

// A visitor who is at a spot on a `later` street gets bearings from there instead.
pub fn way_on(route: Route, way_out: Meters, later: Meters?) -> Text {
  if later is some(along) {
    own = route.leg_at(along)
    return bearings(route, Span { from: own, to: own + 1 }, along)
  }

  leg = route.leg_at(way_out)
  heading = route.heading(leg, way_out) else panic("a route goes on beyond a way out")
  name = route.legs[leg].street
  "When you're ready, leave{if name.is_empty() { "" } else { " by {name}," }} heading {heading.word}."
}

// Whether `text` is exactly the words for a direction. Its only landmark is the one that's chosen
// for its first turn, as seen from the walker's place. Before a loop through there, it has none.
pub spec fn says(text: [u8], route: Route, place: Place, due: Direction) -> Bool {
  if not due.is_in(route) { return false }
  match due.turns {
    none => due.bearings is some(way) and text == bearings(route, way, place.along)
    some(span) => {
      first = route.legs[span.from]
      site: Site? = if landmarks.may_precede_loop(route, first, place) {
        none
      } else {
        landmarks.choose(route.sites, route.junctions, first.start, place.point)
      }

      opening: [u8] = if due.bearings is some(way) {
        bearings(route, way, place.along) + " "
      } else {
        ""
      }

      text
        == opening
          + lead_in(first.at - place.along, site, due.is_reminder)
          + steps(route.legs[span.from..span.to])
          + "."
    }
  }
}

spec fn lead_in(meters: Int, site: Site?, is_reminder: Bool) -> [u8] {
  match site {
    some(chosen) if is_reminder => "At " + chosen.name + ", "
    some(chosen) => "In " + distance(meters) + ", at " + chosen.name + ", "
    none => "In " + distance(meters) + ", "
  }
}

// The legs' turns in order, each with its own side and street.
spec fn steps(legs: [Leg]) -> [u8] {
  last = legs.last() else return ""
  turn = last.turn else return ""
  onto: [u8] = if last.street.is_empty() { "" } else if turn is :around { " on " } else { " onto " }
  step = turn.words + onto + last.street
  if legs.size == 1 { return step }

  gap = last.at - legs[legs.size - 2].at
  link: [u8] = if gap <= 15 { ", then " } else { ", then after " + distance(gap) + " " }
  steps(legs[..legs.size - 1]) + link + step
}

pub fn direction(route: Route, place: Place, due: Direction) -> Text {
  claim if due.is_in(route) { says(result, route, place, due) }

  var sentences = List<Text>()
  if due.bearings is some(span) { sentences.push(bearings(route, span, place.along)) }
  if due.turns is some(span) {
    legs = route.legs[span.from..span.to]
    site = landmarks.at_turn(route, legs[0], place)
    sentences.push(turns(legs, place, site, due.is_reminder))
  }

  sentences.join(" ")
}

// Describes legs by the compass, for a walker who is `along` the route.
pub fn bearings(route: Route, span: Span, along: Meters) -> Text {
  require span.from < span.to <= route.legs.size

  var headings = List<Text>()
  for leg in span.from..span.to {
    heading = route.heading(leg, along) else continue
    headings.push("{heading.word}{street("on", route.legs[leg])}")
  }

  // The walker's own leg can only have no length if it's the last.
  if headings.is_empty() { almost_there } else { "Head {headings.join(", then ")}." }
}

fn turns(legs: [Leg], place: Place, site: Site?, is_reminder: Bool) -> Text {
  claim result == lead_in(legs[0].at - place.along, site, is_reminder) + steps(legs) + "."

  first = legs[0]
  ahead = distance(first.at - place.along)
  var text = match site {
    some(chosen) if is_reminder => "At {chosen.name}, {action(first)}"
    some(chosen) => "In {ahead}, at {chosen.name}, {action(first)}"
    none => "In {ahead}, {action(first)}"
  }

  for index in 1..legs.size {
    invariant text == lead_in(first.at - place.along, site, is_reminder) + steps(legs[..index])

    gap = legs[index].at - legs[index - 1].at
    text.add(if gap <= immediate { ", then " } else { ", then after {distance(gap)} " })
    text.add(action(legs[index]))
  }

  text + "."
}

fn action(leg: Leg) -> Text {
  turn = leg.turn else panic("the first leg is never announced as a turn")
  "{turn.words}{street(if turn is :around { "on" } else { "onto" }, leg)}"
}

fn street(preposition: Str, leg: Leg) -> Text {
  if leg.street.is_empty() { "" } else { " {preposition} {leg.street}" }
}

// Nobody paces out 63 meters.
fn distance(meters: Int) -> Text {
  step = if meters < 25 { 5 } else { 10 }
  "{max((meters + step / 2) / step, 1) * step} meters"
}
