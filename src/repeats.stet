// Brings the latest direction up to date, for a walker who asks to hear it again.

import ./directions { Direction, Span, is_beside, reminder_distance }
import ./fixes { meters_jogged }
import ./route { Route }
import ./tracker { Place }
import ./visits { Visit }

// Returns the legs to describe to a walker who hasn't been put on the route yet.
pub fn at_start(route: Route, latest: Direction?) -> Span {
  if latest is some(told) and told.bearings is some(way) { return way }
  Span { from: 0, to: route.first_leg_after(0) }
}

// Returns what's left of the latest direction, which is at least the bearing of the walker's
// street.
pub fn on_route(route: Route, latest: Direction?, place: Place) -> Direction {
  next = route.first_leg_after(place.progress)
  own = route.first_leg_after(place.along) - 1
  told = latest else return Direction.by_compass(Span { from: own, to: next })

  // A street keeps its bearing for as long as the walker may still be on it.
  rearmost = route.first_leg_after(place.along - place.accuracy) - 1
  from = min(max(told.bearings?.from else own, rearmost), own)
  if own == next - 1 and turns_left(route, told, place, next) is some(turns) {
    return Direction { ..told, bearings: told.bearings.map(_ => Span { from, to: next }), turns }
  }

  Direction.by_compass(Span { from, to: max(next, end_of(told)) })
}

// Takes the place of `on_route` during a visit. Returns none unless the walker is near a turn that
// they've been told of on it.
pub fn at_stop(route: Route, visit: Visit, latest: Direction?, place: Place) -> Direction? {
  if not visit.has_told_a_turn() { return none }

  told = try latest
  (way_out, along) = (visit.ground.way_out, visit.ground.along(place))
  passed = max(place.progress, way_out)
  is_near = route.legs[..end_of(told)].any(leg => {
    leg.at > way_out
      and ((leg.at - along).abs() <= reminder_distance + place.accuracy
        or is_beside(leg, passed, place))
  })

  if not is_near { return none }

  next = route.first_leg_after(passed)
  own = route.first_leg_after(max(along, way_out)) - 1
  if own == next - 1
      and along == place.along
      and turns_left(route, told, place, next) is some(turns) {
    return Direction { ..told, bearings: none, turns }
  }

  Direction.by_compass(Span { from: own, to: max(next, end_of(told)) })
}

// Returns a direction's turns from `next` on, if that one is surely ahead, and any that it had
// before that are surely made.
fn turns_left(route: Route, told: Direction, place: Place, next: Size) -> Span? {
  turns = try told.turns
  if not (turns.from <= next < turns.to) { return none }
  if turns.from < next and place.along - place.accuracy < route.legs[next - 1].at { return none }

  // The walker may have gone on since they were put there.
  reach = max(place.progress, place.along + meters_jogged(place.gap)) + place.accuracy
  if route.legs[next].at <= max(reach, place.farthest) { return none }
  Span { from: next, to: turns.to }
}

// Returns the first leg beyond those that a direction tells of.
fn end_of(told: Direction) -> Size { max(told.bearings?.to else 0, told.turns?.to else 0) }
