// Follows a walker along one route, and tells a real departure from a wandering fix.

part rests

import ./departures { Departure }
import ./fixes { Reading, wobble }
import ./geo { Meters }
import ./partings { Cut }
import ./places { Place, Sighting, is_clear, is_near, leeway, longest_shortcut }
import ./route { Approach, Route }
import ./streaks { Streak, extra_patience, patience }
import ./trails { Trail }
import ./visits { Ground, Visit }

pub type Tracker {
  pub readonly trail: Trail = Trail(),
  pub readonly departure: Departure = Departure(),
  // The last reading that was no jump, on the route or off it.
  pub readonly latest: Reading? = none,
  // The farthest that two readings in a row have put a visitor, though it's no progress.
  ventured: Meters = 0,
  // The leg that a visitor went straight to, if they're beyond the way out and didn't use it.
  pub readonly cut_to: Size? = none,
  // Where the walker was seen after a silence, until they're placed on the route again.
  reappearance: Reading? = none,
  // It lasts for as long as a later pass of the route may be the true one.
  rest: Rest? = none,
  // Readings that fit the route farther on than the walker could have got along it.
  shortcut: Streak? = none,
}

pub fn Tracker.new() -> Tracker { Tracker {} }

// When the walker was last put on the route.
pub spec fn Tracker.last_seen(self) -> Duration? { @trail.last?.time }

pub spec fn Tracker.agrees_on_place(self, other: Tracker) -> Bool {
  identical(self, Tracker { ..other, departure: @departure })
    and @departure.agrees_but_for_strikes(other.departure)
}

// Whether the walker is being followed, and the route passes near a reading, but nowhere that's
// farther on than they could have got.
pub spec fn Tracker.has_place_for(self, route: Route, reading: Reading) -> Bool {
  last = @trail.last else return false
  if reading.time - last.time > 10s { return false }
  if @departure.is_going_back(reading.time) { return false }

  reach = @trail.progress + last.reach(reading)
  passes = @trail.nearby(route, reading, reach)
  @reappearance is none and passes.size > 0 and every pass in passes { pass.along <= reach }
}

pub fn Tracker.track(edit self, route: Route, reading: Reading) -> Sighting {
  claim @departure.strikes() <= (old self).departure.strikes() + 1
  claim if result is :departed { (old self).departure.strikes() >= 2 }
  claim if result is not :unsure { @departure.strikes() == 0 }
  claim if result is :on_route(_) { @departure.has_no_doubt() and @last_seen() == reading.time }
  claim @trail.progress >= old @trail.progress
  claim if @trail.progress > old @trail.progress {
    result is :on_route(place) and place.along == @trail.progress
  }

  claim if result is :on_route(place) {
    place.along <= place.progress
      and place.progress == @trail.progress
      and place.accuracy == reading.accuracy
      and identical(place.point, reading.point)
      and not reading.is_jump
  }

  claim if result is :on_route(place) {
    is_near(route, reading.point, reading.accuracy, place.along)
  }

  // A fix that's in step, and beside the route, is acted on.
  claim if not (reading.is_jump or reading.follows_silence)
      and (old self).has_place_for(route, reading) {
    result is :on_route(_)
  }

  // A departure is never more than 30 seconds from its deadline, and each new position that's clear
  // of the route counts toward it. So does any such position, once the walker has left.
  claim if @departure.deadline() is some(ends) {
    ends <= reading.time + 30s or old @departure.deadline() == ends
  }

  claim if is_clear(route, reading.point, reading.accuracy)
      and (old @departure.has_left or (old self).departure.is_new_position(reading.point)) {
    result is :departed
      or (result is :unsure and @departure.has_counted(old @departure, reading.point, reading.time))
  }

  if not reading.is_jump {
    @note(reading)
    if @is_between_passes(route, reading) { return :unsure }
  }

  reach = @reach(route, reading)
  nearby = @trail.nearby(route, reading, reach)

  // A jump only counts toward a departure, which takes other fixes too and mustn't be put off.
  if reading.is_jump {
    return if nearby.is_empty() { @departure.note_astray(route, @trail, reading) } else { :unsure }
  }

  if nearby.is_empty() or @departure.keeps_going_back(route, @trail, reading) {
    @shortcut = none
    return @departure.note_astray(route, @trail, reading)
  }

  @departure.call_off()
  possible = @possible_passes(route, reading, reach, nearby)
  approach = @trail.expected(reading).likeliest(possible) else return :unsure
  if approach.along > reach and not @trail.is_catching_up(reading, approach) {
    streak = (@shortcut else Streak(@trail, reading)).extended(reading)
    @shortcut = streak
    if not streak.is_convincing(reading.time) { return :unsure }
  }

  (@departure, @shortcut) = (Departure(), none)
  @reappearance = none
  gap = @trail.time_unseen(reading)
  @trail.advance(reading, approach.along)
  last_pass = possible.last_where(each => each.offset <= reading.accuracy) else approach
  :on_route(Place {
    along: approach.along,
    progress: @trail.progress,
    last_pass: last_pass.along,
    point: reading.point,
    accuracy: reading.accuracy,
    gap,
  })
}

// Returns where the last reading that was acted on put the walker. Its `gap` runs from then until
// `now`.
pub fn Tracker.last_place(self, now: Duration) -> Place? {
  last = try @trail.last
  skipped = if @shortcut is none { 0 } else { longest_shortcut }
  Place {
    along: @trail.along,
    progress: max(@trail.progress, @trail.along),
    last_pass: @trail.along + skipped,
    ventured: @ventured,
    point: last.point,
    accuracy: last.accuracy,
    gap: now - last.time,
  }
}

// Returns how far along the route the walker could have got, without a shortcut.
fn Tracker.reach(self, route: Route, reading: Reading) -> Int {
  @trail.progress + @trail.range_since(@trail.last, route, reading)
}

// Records a reading that's no jump, and any silence before it.
pub fn Tracker.note(edit self, reading: Reading) {
  @latest = reading
  if reading.follows_silence and (@rest?.lost else @trail.last) is some(lost) {
    (@reappearance, @rest) = (reading, Rest(lost, @rested_along()))
  }
}

// Takes the place of `track` for a reading that mustn't count toward a departure. Returns false,
// and does nothing, if it fits the route or the walker has left already.
pub fn Tracker.excuse(edit self, route: Route, reading: Reading) -> Bool {
  if @departure.has_left or not @trail.nearby(route, reading, @reach(route, reading)).is_empty() {
    return false
  }

  if reading.is_jump { return true }

  @note(reading)
  @departure.call_off()
  @shortcut = none
  true
}

// Takes the place of `track` during a visit, when the route is the stop's circle and what's beyond
// its way out. A place that's beyond isn't kept as progress, since the walker may only be looking
// around at the edge. Any other is as far along as it's near the way out.
pub fn Tracker.roam(edit self, route: Route, visit: Visit, reading: Reading) -> Sighting {
  claim @departure.strikes() <= (old self).departure.strikes() + 1
  claim if result is :departed { (old self).departure.strikes() >= 2 }
  claim if result is not :unsure { @departure.strikes() == 0 }
  claim if result is :on_route(_) { @departure.has_no_doubt() and @last_seen() == reading.time }
  claim old @trail.progress <= @trail.progress <= max(old @trail.progress, visit.ground.way_out)
  claim if @trail.progress > old @trail.progress { result is :on_route(_) }
  claim if result is :on_route(place) {
    place.progress == max(@trail.progress, place.along)
      and (@trail.progress == old @trail.progress or @trail.progress <= place.along)
      and place.accuracy == reading.accuracy
      and identical(place.point, reading.point)
      and not reading.is_jump
  }

  claim if result is :on_route(place) and place.along > visit.ground.way_out {
    is_near(route, reading.point, reading.accuracy, place.along)
  }

  // A departure is as it is in `track`, with the circle as part of the route.
  claim if @departure.deadline() is some(ends) {
    ends <= reading.time + 30s or old @departure.deadline() == ends
  }

  claim if visit.ground.circle.has(reading.point, 15 + 2 * reading.accuracy) {
    result is not :departed and (reading.is_jump or @departure.has_no_doubt())
  } else if is_clear(route, reading.point, reading.accuracy)
      and (old @departure.has_left or (old self).departure.is_new_position(reading.point)) {
    result is :departed
      or (result is :unsure and @departure.has_counted(old @departure, reading.point, reading.time))
  }

  if not reading.is_jump {
    @note(reading)
    if @is_between_stop_and_pass(route, visit, reading) { return :unsure }
  }

  ground = visit.ground
  reach = visit.reach(route, @trail.along, @trail.range_since(@trail.last, route, reading))
  nearby = @trail.nearby(route, reading, reach)
  before = nearby.filter(each => each.along <= ground.way_out)
  if before.size == nearby.size and not ground.circle.has(reading.point, leeway(reading.accuracy)) {
    sighting = @departure.note_aside(@trail, reading)
    if sighting is :departed { @cut_to = none }
    return sighting
  }

  if reading.is_jump { return :unsure }

  (@departure, @shortcut) = (Departure(), none)
  @trail.allow_back_to(ground.way_out)
  beyond = nearby.filter(each => @may_have_left_by(route, each, visit, before, reading))
  if ground.circle.has(reading.point, reading.accuracy) { @reappearance = none }
  possible = @possible_passes(route, reading, reach, beyond)
  if possible.is_empty() and not beyond.is_empty() { return :unsure }

  onward = @likeliest_beyond(ground, possible, reading)
  along = onward?.along else max(ground.way_out - ground.exit.distance(reading.point), 0)
  @cut_to = @leg_cut_to(route, onward, reading)
  if @cut_to is none {
    // It takes two readings, or a stray by the way out would make the turn there seem passed.
    twice = min(along, @trail.along)
    @ventured = max(@ventured, twice)
    if (onward else @trail.expected(reading).likeliest(before)) is some(approach) {
      @trail.count_up_to(min(min(approach.along, ground.way_out), twice))
    }
  }

  // In a silence they may have gone around a corner, though they aren't put beyond it.
  rest_pass = @rest?.last_pass else 0
  if rest_pass <= @rested_along() { @ventured = max(@ventured, rest_pass) }

  gap = @trail.time_unseen(reading)
  @trail.wander(reading, along)
  @reappearance = none
  :on_route(Place {
    along,
    progress: max(@trail.progress, along),
    last_pass: max(rest_pass, along),
    ventured: @ventured,
    point: reading.point,
    accuracy: reading.accuracy,
    gap,
  })
}

// A cut begins with a leap to a spot beyond the way out, and lasts until a turn is made there.
fn Tracker.leg_cut_to(self, route: Route, onward: Approach?, reading: Reading) -> Size? {
  (spot, last) = (try onward, try @trail.last)
  if @cut_to is some(leg) {
    return if spot.along < route.end_of(leg) { leg } else { none }
  }

  if spot.along <= @trail.along + last.reach(reading) { return none }
  route.leg_at(spot.along)
}

// Goes on from the place where a visit ended.
pub fn Tracker.rejoin(edit self, ground: Ground, place: Place) {
  @trail.rejoin(ground.way_out, place.progress)
  @cut_to = none
}

// Takes back the progress since a cut, for a visit that resumes.
pub fn Tracker.take_back(edit self, cut: Cut) {
  @trail.take_back_to(cut.progress)
  @cut_to = cut.leg
}

// Chooses as `track` would, if the visitor's last place had been kept.
fn Tracker.likeliest_beyond(
  self,
  ground: Ground,
  spots: [Approach],
  reading: Reading,
) -> Approach? {
  likeliest = try @trail.expected_beyond(ground.way_out, reading).likeliest(spots)
  if @rest is some(rest) and rest.is_later(likeliest) { none } else { likeliest }
}

// Whether a visitor may be at a spot on the route beyond the way out. `before` has the spots up to
// there that fit the reading too.
fn Tracker.may_have_left_by(
  self,
  route: Route,
  spot: Approach,
  visit: Visit,
  before: [Approach],
  reading: Reading,
) -> Bool {
  ground = visit.ground
  if spot.along <= ground.way_out { return false }

  is_nearest = before.all(other => spot.offset <= other.offset)
  fits = is_nearest or spot.offset <= reading.accuracy
  if not ground.circle.has(reading.point, reading.accuracy) { return fits }

  // The route may come back in beside the street that the visitor is still going out by. So they
  // have to have turned back, or be plainly nearer to it.
  lead = reading.accuracy + wobble - visit.meters_back
  has_turned = before.all(other => other.offset - spot.offset > lead)
  if fits and has_turned and visit.may_skip_to(route, spot.along) { return true }

  // The route may keep so close to the circle that no fix on it is clear, or even go back in.
  is_in_step = spot.offset <= reading.accuracy + wobble and @can_step_to(spot, reading)
  if is_in_step and @trail.along > ground.way_out { return true }

  gap = ground.circle.gap(reading.point)
  has_stepped_out = is_in_step and gap > F64(-reading.accuracy)
  has_cut_across = F64(spot.offset) < gap and not reading.follows_silence
  is_nearest and (has_stepped_out or has_cut_across)
}

// Whether a visitor could have got to a spot since they were last placed, leaving out any silence.
fn Tracker.can_step_to(self, spot: Approach, reading: Reading) -> Bool {
  last = (@reappearance else @trail.last) else return false
  spot.along <= @trail.along + min(last.reach(reading), longest_shortcut)
}

// After a silence, a walker beside two passes of the route could be on either, and a wrong guess
// would announce turns that are behind them. So this returns no passes until the way that the
// walker moves has ruled out all but one.
fn Tracker.disambiguate(
  edit self,
  route: Route,
  reading: Reading,
  reach: Int,
  take nearby: List<Approach>,
) -> List<Approach> {
  claim every spot in result { (old nearby).has(spot) }

  first_seen = @reappearance else return nearby
  closest = nearby.min_by(each => each.offset) else return []
  fitting = nearby.filter(each => each.offset <= closest.offset + reading.accuracy)
  if not is_ambiguous(fitting, reading, reach) { return fitting }
  if first_seen.point.distance(reading.point) <= first_seen.accuracy + reading.accuracy {
    return []
  }

  earlier = @trail.nearby(route, first_seen, reach)
  forward = fitting.filter(each => {
    earlier.any(before => 0 < each.along - before.along <= first_seen.reach(reading))
  })

  @reappearance = reading
  if is_ambiguous(forward, reading, reach) { [] } else { forward }
}

fn is_ambiguous(passes: [Approach], reading: Reading, reach: Int) -> Bool {
  passes.any(each => passes[0].along + reading.accuracy < each.along <= reach)
}
