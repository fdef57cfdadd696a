// Brings the latest direction up to date, for a walker who asks to hear it again.

import ./directions { Direction, Span, is_beside, reminder_distance }
import ./fixes { Reading, meters_jogged }
import ./places { Place }
import ./route { Route }
import ./visits { Visit }

// Returns the legs to describe to a walker who hasn't been put on the route yet. `seen` is their
// last reading. Returns none if it's beyond the route's end.
pub fn at_start(route: Route, latest: Direction?, seen: Reading?) -> Span? {
  way = latest?.bearings else Span { from: 0, to: route.first_leg_after(0) }
  without_passed(route, way, way.from, seen)
}

// Returns what's left of the latest direction, which is at least the bearing of the walker's
// street, unless they were `seen` beyond the route's end.
pub fn on_route(route: Route, latest: Direction?, place: Place, seen: Reading?) -> Direction? {
  next = route.first_leg_after(place.progress)
  own = route.leg_at(place.along)
  told = latest else Direction.by_compass(Span { from: own, to: next })

  // A street keeps its bearing for as long as the walker may still be on it.
  rearmost = route.leg_at(place.along - place.accuracy)
  from = min(max(told.bearings?.from else own, rearmost), own)
  way = try without_passed(route, Span { from, to: max(next, end_of(told)) }, own, seen)
  if way.from <= own and own == next - 1 and turns_left(route, told, place, next) is some(turns) {
    return Direction { ..told, bearings: told.bearings.map(_ => Span { ..way, to: next }), turns }
  }

  Direction.by_compass(way)
}

// Someone who misses a turn stays at its corner, as far as the route goes. So this goes by their
// reading to leave out the streets that they're beyond. They were last put on the leg `own`.
fn without_passed(route: Route, way: Span, own: Size, seen: Reading?) -> Span? {
  reading = seen else return way
  var from = way.from
  for leg in way.from..route.legs.size {
    if leg > max(own, from) { break }
    leads_nowhere = leg == from and route.legs[leg].at == route.end_of(leg)
    if leads_nowhere or route.is_beyond(leg, reading.point, reading.accuracy) { from = leg + 1 }
  }

  if from < route.legs.size { Span { from, to: max(way.to, from + 1) } } else { none }
}

// Takes the place of `on_route` during a visit. Returns none unless the walker is near a turn that
// they've been told of on it, and hasn't cut across to a later street.
pub fn at_stop(route: Route, visit: Visit, latest: Direction?, place: Place) -> Direction? {
  if not visit.has_told_a_turn() { return none }

  told = try latest
  (way_out, along) = (visit.ground.way_out, visit.ground.along(place))
  passed = visit.ground.behind(place)
  is_near = route.legs[..end_of(told)].any(leg => {
    leg.at > way_out
      and ((leg.at - along).abs() <= reminder_distance + place.accuracy
        or is_beside(leg, passed, place))
  })

  if not is_near { return none }

  next = route.first_leg_after(passed)
  own = route.leg_at(max(along, way_out))
  if route.legs[own].at <= way_out and visit.ground.later_street(route, place) is not none {
    return none
  }

  if own == next - 1
      and along == place.along
      and turns_left(route, told, place, next) is some(turns) {
    return Direction { ..told, bearings: none, turns }
  }

  Direction.by_compass(Span { from: own, to: max(next, end_of(told)) })
}

// Returns a direction's turns from `next` on, if that one is surely ahead, and any that it had
// before that are surely made.
fn turns_left(route: Route, told: Direction, place: Place, next: Size) -> Span? {
  turns = try told.turns
  if not (turns.from <= next < turns.to) { return none }
  if turns.from < next and place.along - place.accuracy < route.legs[next - 1].at { return none }

  // The walker may have gone on since they were put there.
  reach = max(place.progress, place.along + meters_jogged(place.gap)) + place.accuracy
  if route.legs[next].at <= max(reach, place.may_have_reached()) { return none }
  Span { from: next, to: turns.to }
}

// Returns the first leg beyond those that a direction tells of.
fn end_of(told: Direction) -> Size { max(told.bearings?.to else 0, told.turns?.to else 0) }
