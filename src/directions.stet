// Decides which turns to announce, and when. A turn gets a preview, and then a reminder.

import ./arrivals { arrival_distance }
import ./fixes { Accuracy }
import ./geo { Meters }
import ./places { Place }
import ./route { Leg, Route }
import ./visits { Visit }

// The route's legs from `from` up to but not including `to`.
pub data Span { from: Size, to: Size }

pub spec fn Span.is_in(self, route: Route) -> Bool { @from < @to <= route.legs.size }

pub spec fn Span.has(self, leg: Int) -> Bool { @from <= leg < @to }

pub data Direction {
  // Legs to describe by the compass, because the walker may already be on them.
  bearings: Span?,
  // Legs whose turns to announce.
  turns: Span?,
  is_reminder: Bool,
}

// Whether it has something to say, and only about legs that the route has.
pub spec fn Direction.is_in(self, route: Route) -> Bool {
  (@bearings is not none or @turns is not none)
    and not (@bearings is some(way) and not way.is_in(route))
    and not (@turns is some(span) and not span.is_in(route))
}

pub fn Direction.by_compass(bearings: Span) -> Direction {
  Direction { bearings, turns: none, is_reminder: false }
}

// Meters before a turn. The fix's accuracy is added to both, since the walker may be that much
// nearer.
const preview_distance = 60
pub const reminder_distance = 15

// A preview that would come this close before the reminder is left out.
const least_spacing = 10

// Nobody remembers more steps than this.
const most_steps = 3

// How many meters a walker may go unseen, if the fixes that are acted on are seconds apart.
const stride = 10

// What the walker has heard of this route. Each number counts legs from its start, so it's also the
// first leg that they haven't heard of in that way.
pub type Announcer {
  // Heard of in any way, if only in a preview. These get no more previews.
  pub readonly told: Size = 0,
  // Heard of from close by, in a reminder or as bearings. These are owed nothing more.
  warned: Size = 0,
  // Heard of in a reminder. A leg that has only had bearings still gets one, if there's a chance.
  reminded: Size = 0,
  // Whether a visit has ended, and the walker is still to get their bearings.
  owes_bearings: Bool = false,
  // The last direction that was given, apart from a stop's welcome and way on.
  pub readonly latest: Direction? = none,
}
  claim @reminded <= @warned

pub fn Announcer.has_warned_of(self, leg: Int) -> Bool { leg < @warned }

pub spec fn Announcer.agrees_on_turns(self, other: Announcer) -> Bool {
  identical(self, Announcer { ..other, owes_bearings: @owes_bearings })
}

pub fn Announcer.new() -> Announcer { Announcer {} }

// Returns what the walker should be told now, if anything.
pub fn Announcer.due(self, route: Route, place: Place) -> Direction? {
  // Each turn that's announced is ahead by more than the fix may be off.
  claim if result is some(direction) and direction.turns is some(span) {
    span.from < span.to <= route.legs.size
      and every leg in span.from..span.to { route.legs[leg].at > place.progress + place.accuracy }
  }

  // They're the next turns, and no more than three.
  claim if result is some(direction) and direction.turns is some(span) {
    span.from == route.first_leg_after(place.progress) and span.to <= span.from + 3
  }

  claim if result is some(direction) { direction.is_in(route) }

  // No leg ahead is skipped.
  claim if result is some(direction) and direction.bearings is some(way) {
    way.from < route.first_leg_after(place.progress)
      and (direction.turns is none or way.to <= route.first_leg_after(place.progress))
  }

  next = route.first_leg_after(place.progress)

  bearings: Span? = if @told < next {
    // The walker may be on a leg that they've heard nothing of, at the start or after a silence.
    Span { from: @first_bearing(route, place), to: next }
  } else if @owes_reminder(route, place) {
    Span { from: next - 2, to: next }
  } else if @owes_bearings {
    Span { from: next - 1, to: next }
  } else {
    none
  }

  if next < route.legs.size {
    // A turn that may be passed can't be announced, but the walker still has to know the way.
    if route.legs[next].at <= place.progress + place.accuracy {
      way = Span { from: @first_bearing(route, place), to: end_of_bearings(route, place, next) }
      if @warned < way.to or @owes_bearings { return Direction.by_compass(way) }
      return Direction.by_compass(try @way_beside(route, place))
    }

    turns = close_turns(route, place, next)
    if @is_reminder_due(route, place, turns) {
      return Direction { bearings, turns, is_reminder: true }
    }

    if @is_preview_due(route, place, turns) {
      return Direction { bearings, turns, is_reminder: false }
    }
  }

  Direction.by_compass(try (@way_beside(route, place) else bearings))
}

// Takes the place of `due` during a visit, when there's only a turn that's beyond the way out, and
// near, to tell of.
pub fn Announcer.due_beyond(self, route: Route, visit: Visit, place: Place) -> Direction? {
  // The turns are the next beyond the way out, and ahead by more than the fix may be off.
  claim if result is some(direction) and direction.turns is some(span) {
    direction.bearings is none
      and span.from == @known_to(route, visit, place)
      and span.from == route.first_leg_after(visit.ground.behind(place))
      and span.from < span.to <= min(route.legs.size, span.from + 3)
      and route.legs[span.from].at > place.progress + place.accuracy
  }

  claim if result is some(direction) { direction.is_in(route) }

  // No leg is left out, unless the visitor has skipped it.
  claim if result is some(direction) and direction.bearings is some(way) {
    way.from <= @known_to(route, visit, place)
  }

  known = @known_to(route, visit, place)
  passed = visit.ground.behind(place)
  next = route.first_leg_after(passed)
  along = visit.ground.along(place)

  // A visitor who has cut across to a later street may yet be in the circle, so bearings begin with
  // the last street that they know of.
  from = max(min(known, next) - 1, 0)
  unheard = max(known, next)
  if is_in_range(route, unheard, along, place.accuracy) {
    turns = close_turns(route, place, unheard)
    is_surely_ahead =
      route.legs[next].at > max(place.progress + place.accuracy, place.may_have_reached())
    if known == next and is_surely_ahead and along == place.along {
      return Direction { bearings: none, turns, is_reminder: true }
    }

    return Direction.by_compass(Span { from, to: turns.to })
  }

  // They may also have come to a corner that they could have skipped.
  beside = try [known, @warned].first_where(leg => {
    leg < route.legs.size and is_beside(route.legs[leg], passed, place)
  })

  Direction.by_compass(Span { from: min(from, max(beside - 1, 0)), to: beside + 1 })
}

// Returns how many legs a visitor has been warned of, or has skipped.
fn Announcer.known_to(self, route: Route, visit: Visit, place: Place) -> Size {
  max(@warned, route.first_leg_after(visit.skipped(route, place)))
}

fn is_in_range(route: Route, leg: Size, along: Int, accuracy: Accuracy) -> Bool {
  leg < route.legs.size and route.legs[leg].at - along - accuracy <= reminder_distance
}

// Returns the legs to describe to a walker who is somewhere near the start, unless they've heard of
// the route already.
pub fn Announcer.opening(self, route: Route, accuracy: Accuracy) -> Span? {
  if @told > 0 { return none }
  Span { from: 0, to: route.first_leg_after(reminder_distance + accuracy) }
}

// Returns the legs to describe to a walker who is only likely to be `along` the route, if they're
// near a turn that they haven't been warned of.
pub fn Announcer.way_ahead(self, route: Route, along: Meters, accuracy: Accuracy) -> Span? {
  next = route.first_leg_after(along)
  to = route.first_leg_after(along + reminder_distance + accuracy)
  if max(@warned, next) < to { Span { from: min(@warned, next - 1), to } } else { none }
}

// Returns how far the walker can go before the next direction. It's negative from a turn's reminder
// until the turn, which is no time for a story either.
pub fn Announcer.clear_meters(self, route: Route, place: Place) -> Int {
  next = route.first_leg_after(place.progress)
  if next == route.legs.size { return route.length - place.along - arrival_distance }
  sure_distance(route, place, next)
    - if @told <= next { preview_distance } else { reminder_distance }
}

// Records that a direction was given.
pub fn Announcer.record(edit self, direction: Direction) {
  @latest = direction
  if direction.bearings is some(bearings) {
    @told = max(@told, bearings.to)
    @warned = max(@warned, bearings.to)
    @owes_bearings = false
  }

  if direction.turns is some(turns) {
    @told = max(@told, turns.to)
    if direction.is_reminder {
      @warned = max(@warned, turns.to)
      @reminded = max(@reminded, turns.to)
    }
  }
}

// Counts the legs up to a stop's way out as heard of in every way. The way on stands in for them,
// and for any bearings that were owed.
pub fn Announcer.skip_to(edit self, route: Route, way_out: Meters) {
  next = route.first_leg_after(way_out)
  (@told, @warned, @reminded) = (max(@told, next), max(@warned, next), max(@reminded, next))
  @owes_bearings = false
}

// Has a visitor told again of the turns beyond the way out, unless they're still near the first.
pub fn Announcer.forget_beyond(edit self, route: Route, visit: Visit, place: Place) {
  ground = visit.ground
  next = route.first_leg_after(ground.behind(place))

  // Someone who has skipped a stretch outside may yet go and walk it.
  first = if visit.may_skip_to(route, place.along) {
    route.first_leg_after(ground.passed)
  } else {
    next
  }

  if @warned > first and not is_in_range(route, next, ground.along(place), place.accuracy) {
    (@told, @warned, @reminded) = (first, first, first)
  }
}

pub fn Announcer.owe_bearings(edit self) { @owes_bearings = true }

// Returns the leg that bearings begin with. It's the walker's own, but a route's first fix can be
// put a street or two on while they're still at the start.
fn Announcer.first_bearing(self, route: Route, place: Place) -> Size {
  if @told == 0 and route.legs[0].start.distance(place.point) <= place.accuracy + stride {
    return 0
  }

  route.leg_at(place.progress)
}

// Fixes that are far apart can leap from before a reminder to just around the corner, while the
// walker may still be short of it.
pub fn Announcer.owes_reminder(self, route: Route, place: Place) -> Bool {
  leg = route.leg_at(place.progress)
  leg > 0 and @warned <= leg and place.along - place.accuracy < route.legs[leg].at
}

fn close_turns(route: Route, place: Place, from: Size) -> Span {
  require from < route.legs.size

  claim result.from == from and from < result.to <= min(route.legs.size, from + 3)

  var to = from + 1
  while to < min(route.legs.size, from + most_steps) and is_close(route, place, to) { to += 1 }
  Span { from, to }
}

// In a maze that's tighter than the fix, progress can lag by several turns. So bearings go on past
// the usual number of steps, to each leg that the walker may already be on.
fn end_of_bearings(route: Route, place: Place, next: Size) -> Size {
  require next < route.legs.size

  claim next < result <= route.legs.size

  var to = next + 1
  while to < route.legs.size {
    is_merged = to < next - 1 + most_steps and is_close(route, place, to)
    if not is_merged and route.legs[to].at > place.may_have_reached() + place.accuracy { break }
    to += 1
  }

  to
}

// Progress can stick on a street that runs beside the walker's, while they go on to a corner. This
// returns the legs up to the first turn that they haven't heard of, if they may be about to reach
// it.
fn Announcer.way_beside(self, route: Route, place: Place) -> Span? {
  unheard = max(@told, route.first_leg_after(place.progress))
  if not is_beside(try route.legs.get(unheard), place.progress, place) { return none }
  Span { from: @first_bearing(route, place), to: unheard + 1 }
}

pub fn is_beside(leg: Leg, progress: Meters, place: Place) -> Bool {
  reach = place.accuracy + if place.gap >= 2s { stride } else { 0 }
  leg.at - progress <= preview_distance and leg.start.distance(place.point) <= reach
}

// A turn is merged with the one before if its own reminder would be due before that one is made.
fn is_close(route: Route, place: Place, leg: Size) -> Bool {
  route.legs[leg].at - route.legs[leg - 1].at <= reminder_distance + place.accuracy
}

fn Announcer.is_reminder_due(self, route: Route, place: Place, turns: Span) -> Bool {
  lead = reminder_distance + if @told <= turns.from { least_spacing } else { 0 }

  // Someone who walks straight past a corner stays at it, as far as the route goes.
  is_on_approach = turns.from == 1 or place.along > route.legs[turns.from - 1].at

  // In a long run of close turns, the next few are given when the walker has only one left in mind.
  is_needed = @reminded < min(turns.to, turns.from + 2)
  is_on_approach and is_needed and sure_distance(route, place, turns.from) <= lead
}

fn Announcer.is_preview_due(self, route: Route, place: Place, turns: Span) -> Bool {
  // It can wait until the turn before it has surely been made.
  is_on_approach = turns.from == 1 or place.along - place.accuracy > route.legs[turns.from - 1].at
  is_on_approach
    and @told <= turns.from
    and sure_distance(route, place, turns.from) <= preview_distance
}

// Returns how far the walker has to go to a leg's turn, at the least.
fn sure_distance(route: Route, place: Place, leg: Size) -> Int {
  route.legs[leg].at - place.along - place.accuracy
}
