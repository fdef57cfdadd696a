// Works out which pass of the route a walker is on, after their signal was lost.

import ./fixes { Reading, wobble }
import ./geo { Meters }
import ./places { is_clear, leeway }
import ./rests { Rest }
import ./route { Approach, Route }
import ./streaks { extra_patience, patience }
import ./trails { Trail }
import ./visits { Visit }

// What's still in doubt since the last silence, which is usually nothing.
pub type Silence {
  // Where the walker was seen after it, until they're placed on the route again.
  pub readonly reappearance: Reading? = none,
  // It lasts for as long as a later pass of the route may be the true one.
  rest: Rest? = none,
}

// What a reading shows about a later pass than the one where the walker may have rested.
pub type LaterPass =
  // There's no rest, or the reading fits their own pass, or it fits none.
  | not_shown
  // It only fits a later one, but it's too soon to put them there.
  | too_soon
  // That has lasted, but earlier readings have ruled that pass out.
  | ruled_out
  // They've walked there unseen, since this last reading before the silence.
  | walked_since(Reading)

pub fn Silence.new() -> Silence { Silence {} }

// Takes the first reading after a silence.
pub fn Silence.note_end(edit self, trail: Trail, reading: Reading) {
  lost = (@rest?.lost else trail.last) else return
  (@reappearance, @rest) = (reading, Rest(lost, @rested_along(trail)))
}

// Records that the walker has been found. It may still turn out that they're on a later pass.
pub fn Silence.note_found(edit self) { @reappearance = none }

// Returns how far the walker has got, if they haven't moved unseen.
pub fn Silence.rested_along(self, trail: Trail) -> Meters {
  max(trail.progress, @rest?.along else 0)
}

// Returns how far they may be if they have, or 0 if there's no such doubt.
pub fn Silence.last_pass(self) -> Meters { @rest?.last_pass else 0 }

pub fn Silence.is_beyond_rest(self, spot: Approach) -> Bool {
  @rest is some(rest) and rest.is_later(spot)
}

// Takes each reading that's no jump, of a walker who isn't visiting.
pub fn Silence.follow_on_street(
  edit self,
  route: Route,
  trail: Trail,
  reading: Reading,
) -> LaterPass {
  claim if is_clear(route, reading.point, reading.accuracy) {
    result is :not_shown and identical(@reappearance, old @reappearance)
  }

  rest = @rest else return :not_shown
  reach = trail.progress + trail.range_since(rest.lost, route, reading)
  passes = trail.nearby(route, reading, reach)
  if @resting_spot(trail, passes, reading) is some(own) {
    @note_own_pass(reading, own, passes)
    return :not_shown
  }

  // Someone who has been found may simply have gone on from there.
  if @reappearance is none and trail.fits(route, reading) { return :not_shown }

  // A fix that's only just off their own pass gets as long to come back as before a departure.
  margin = leeway(reading.accuracy)
  spots =
    route.approaches(reading.point, trail.wander_limit(reading), @rested_along(trail) + margin)
  grace = match spots.last_where(each => each.offset <= margin + reading.accuracy) {
    some(spot) if spot.along < trail.rear_limit(reading) => patience + extra_patience
    some(_) => patience
    none => 0s
  }

  @note_off_own_pass(reading, passes, grace)
}

// The same for a visitor, whose own pass is the stop.
pub fn Silence.follow_at_stop(
  edit self,
  route: Route,
  trail: Trail,
  visit: Visit,
  reading: Reading,
) -> LaterPass {
  rest = @rest else return :not_shown
  reach = visit.reach(route, trail.along, trail.range_since(rest.lost, route, reading))
  passes = trail.nearby(route, reading, reach)
  (circle, margin) = (visit.ground.circle, leeway(reading.accuracy))
  if circle.has(reading.point, margin) {
    along = visit.end_of_pass(route, trail.along, reading)
    @note_own_pass(reading, Approach { along, offset: 0 }, passes)
    return :not_shown
  }

  grace = if circle.has(reading.point, margin + reading.accuracy) { patience } else { 0s }
  @note_off_own_pass(reading, passes, grace)
}

// Returns the spot that a walker who only rested is at, if one of `passes` fits.
fn Silence.resting_spot(self, trail: Trail, passes: [Approach], reading: Reading) -> Approach? {
  progress = @rested_along(trail)
  limit = progress + leeway(reading.accuracy)
  near = try passes.last_where(each => each.along <= limit)

  // The next street is no later pass, unless the route doubles back to it.
  own = passes.filter(each => each.along - near.along <= near.offset + each.offset + wobble)
  trail.expected_up_to(progress, reading).likeliest(own)
}

fn Silence.note_own_pass(edit self, reading: Reading, own: Approach, passes: [Approach]) {
  edit rest = @rest else return
  rest.note_own_pass(reading, own, passes)
  if rest.is_certain() and @reappearance is none { @rest = none }
}

// The rest is over once a later pass has fit for over `grace`. The walker is then looked for as if
// they'd only now turned up.
fn Silence.note_off_own_pass(
  edit self,
  reading: Reading,
  passes: [Approach],
  grace: Duration,
) -> LaterPass {
  edit rest = @rest else return :not_shown
  later = passes.filter(each => rest.is_later(each))
  if later.is_empty() { return :not_shown }
  if not rest.note_later_pass(reading, grace) { return :too_soon }

  (lost, is_ruled_out) = (rest.lost, later.all(each => rest.rules_out(each, reading)))
  @rest = none
  if is_ruled_out { return :ruled_out }

  @reappearance = reading
  :walked_since(lost)
}

// Returns how far along their own pass a walker is going, while a later one still fits as well.
pub fn Silence.likely_along(self) -> Meters? {
  rest = try @rest
  if @reappearance is not none and rest.is_going_on { rest.along } else { none }
}

// Returns the passes that the walker may be put on. While they may only have rested, that's none
// beyond their own, even if it's likelier.
pub fn Silence.possible_passes(
  edit self,
  route: Route,
  trail: Trail,
  reading: Reading,
  reach: Int,
  take nearby: List<Approach>,
) -> List<Approach> {
  claim every spot in result { (old nearby).has(spot) }

  if @reappearance is none { return nearby }
  rest = @rest else return @disambiguate(route, trail, reading, reach, nearby)

  allowed = nearby.filter(each => not rest.rules_out(each, reading))
  possible = @disambiguate(route, trail, reading, reach, allowed)
  likeliest = trail.expected(reading).likeliest(possible) else return []
  if rest.is_later(likeliest) { [] } else { possible }
}

// After a silence, a walker beside two passes of the route could be on either, and a wrong guess
// would announce turns that are behind them. So this returns no passes until the way that the
// walker moves has ruled out all but one.
fn Silence.disambiguate(
  edit self,
  route: Route,
  trail: Trail,
  reading: Reading,
  reach: Int,
  take nearby: List<Approach>,
) -> List<Approach> {
  claim every spot in result { (old nearby).has(spot) }

  first_seen = @reappearance else return nearby
  closest = nearby.min_by(each => each.offset) else return []
  fitting = nearby.filter(each => each.offset <= closest.offset + reading.accuracy)
  if not is_ambiguous(fitting, reading, reach) { return fitting }
  if first_seen.point.distance(reading.point) <= first_seen.accuracy + reading.accuracy {
    return []
  }

  earlier = trail.nearby(route, first_seen, reach)
  forward = fitting.filter(each => {
    earlier.any(before => 0 < each.along - before.along <= first_seen.reach(reading))
  })

  @reappearance = reading
  if is_ambiguous(forward, reading, reach) { [] } else { forward }
}

fn is_ambiguous(passes: [Approach], reading: Reading, reach: Int) -> Bool {
  passes.any(each => passes[0].along + reading.accuracy < each.along <= reach)
}
