// Follows a walker along one route, and tells a real departure from a wandering fix.

import ./departures { Departure }
import ./fixes { Reading, wobble }
import ./geo { Meters }
import ./partings { Cut }
import ./places { Place, Sighting, is_clear, is_near, leeway, longest_shortcut }
import ./route { Approach, Route }
import ./silences { LaterPass, Silence }
import ./streaks { Streak }
import ./trails { Trail }
import ./visits { Ground, Visit }

pub type Tracker {
  pub readonly trail: Trail = Trail(),
  pub readonly departure: Departure = Departure(),
  // The last reading that was no jump, on the route or off it.
  pub readonly latest: Reading? = none,
  // The farthest that two readings in a row have put a visitor, though it's no progress.
  ventured: Meters = 0,
  // The leg that a visitor went straight to, if they're beyond the way out and didn't use it.
  pub readonly cut_to: Size? = none,
  pub readonly silence: Silence = Silence(),
  // Readings that fit the route farther on than the walker could have got along it.
  shortcut: Streak? = none,
}

pub fn Tracker.new() -> Tracker { Tracker {} }

// When the walker was last put on the route.
pub spec fn Tracker.last_seen(self) -> Duration? { @trail.last?.time }

pub spec fn Tracker.agrees_on_place(self, other: Tracker) -> Bool {
  identical(self, Tracker { ..other, departure: @departure })
    and @departure.agrees_but_for_strikes(other.departure)
}

// Whether the walker is being followed, and the route passes near a reading, but nowhere that's
// farther on than they could have got.
pub spec fn Tracker.has_place_for(self, route: Route, reading: Reading) -> Bool {
  last = @trail.last else return false
  if reading.time - last.time > 10s { return false }
  if @departure.is_going_back(reading.time) { return false }

  reach = @trail.progress + last.reach(reading)
  passes = @trail.nearby(route, reading, reach)
  @silence.reappearance is none and passes.size > 0 and every pass in passes { pass.along <= reach }
}

pub fn Tracker.track(edit self, route: Route, reading: Reading) -> Sighting {
  claim @departure.strikes() <= (old self).departure.strikes() + 1
  claim if result is :departed { (old self).departure.strikes() >= 2 }
  claim if result is not :unsure { @departure.strikes() == 0 }
  claim if result is :on_route(_) { @departure.has_no_doubt() and @last_seen() == reading.time }
  claim @trail.progress >= old @trail.progress
  claim if @trail.progress > old @trail.progress {
    result is :on_route(place) and place.along == @trail.progress
  }

  claim if result is :on_route(place) {
    place.along <= place.progress
      and place.progress == @trail.progress
      and place.accuracy == reading.accuracy
      and identical(place.point, reading.point)
      and not reading.is_jump
  }

  claim if result is :on_route(place) {
    is_near(route, reading.point, reading.accuracy, place.along)
  }

  // A fix that's in step, and beside the route, is acted on.
  claim if not (reading.is_jump or reading.follows_silence)
      and (old self).has_place_for(route, reading) {
    result is :on_route(_)
  }

  // A departure is never more than 30 seconds from its deadline, and each new position that's clear
  // of the route counts toward it. So does any such position, once the walker has left.
  claim if @departure.deadline() is some(ends) {
    ends <= reading.time + 30s or old @departure.deadline() == ends
  }

  claim if is_clear(route, reading.point, reading.accuracy)
      and (old @departure.has_left or (old self).departure.is_new_position(reading.point)) {
    result is :departed
      or (result is :unsure and @departure.has_counted(old @departure, reading.point, reading.time))
  }

  if not reading.is_jump {
    @note(reading)
    pass = @silence.follow_on_street(route, @trail, reading)
    @allow_for(pass)
    if pass is :too_soon { return :unsure }
  }

  reach = @trail.reach(route, reading)
  nearby = @trail.nearby(route, reading, reach)

  // A jump only counts toward a departure, which takes other fixes too and mustn't be put off.
  if reading.is_jump {
    return if nearby.is_empty() { @departure.note_astray(route, @trail, reading) } else { :unsure }
  }

  if nearby.is_empty() or @departure.keeps_going_back(route, @trail, reading) {
    @shortcut = none
    return @departure.note_astray(route, @trail, reading)
  }

  @departure.call_off()
  possible = @silence.possible_passes(route, @trail, reading, reach, nearby)
  approach = @trail.expected(reading).likeliest(possible) else return :unsure
  if approach.along > reach and not @trail.is_catching_up(reading, approach) {
    streak = (@shortcut else Streak(@trail, reading)).extended(reading)
    @shortcut = streak
    if not streak.is_convincing(reading.time) { return :unsure }
  }

  (@departure, @shortcut) = (Departure(), none)
  @silence.note_found()
  gap = @trail.time_unseen(reading)
  @trail.advance(reading, approach.along)
  last_pass = possible.last_where(each => each.offset <= reading.accuracy) else approach
  :on_route(Place {
    along: approach.along,
    progress: @trail.progress,
    last_pass: last_pass.along,
    point: reading.point,
    accuracy: reading.accuracy,
    gap,
  })
}

// Returns where the last reading that was acted on put the walker. Its `gap` runs from then until
// `now`.
pub fn Tracker.last_place(self, now: Duration) -> Place? {
  last = try @trail.last
  skipped = if @shortcut is none { 0 } else { longest_shortcut }
  Place {
    along: @trail.along,
    progress: max(@trail.progress, @trail.along),
    last_pass: @trail.along + skipped,
    ventured: @ventured,
    point: last.point,
    accuracy: last.accuracy,
    gap: now - last.time,
  }
}

// Records a reading that's no jump, and any silence before it.
pub fn Tracker.note(edit self, reading: Reading) {
  @latest = reading
  if reading.follows_silence { @silence.note_end(@trail, reading) }
}

// A reading that fits a later pass is no sign of a departure, even if it doesn't place the walker.
fn Tracker.allow_for(edit self, pass: LaterPass) {
  if pass is not :not_shown { @departure.call_off() }
  if pass is :walked_since(lost) { @trail.forget_since(lost) }
}

// Takes the place of `track` for a reading that mustn't count toward a departure. Returns false,
// and does nothing, if it fits the route or the walker has left already.
pub fn Tracker.excuse(edit self, route: Route, reading: Reading) -> Bool {
  if @departure.has_left or @trail.fits(route, reading) { return false }

  if reading.is_jump { return true }

  @note(reading)
  @departure.call_off()
  @shortcut = none
  true
}

// Takes the place of `track` during a visit, when the route is the stop's circle and what's beyond
// its way out. A place that's beyond isn't kept as progress, since the walker may only be looking
// around at the edge. Any other is as far along as it's near the way out.
pub fn Tracker.roam(edit self, route: Route, visit: Visit, reading: Reading) -> Sighting {
  claim @departure.strikes() <= (old self).departure.strikes() + 1
  claim if result is :departed { (old self).departure.strikes() >= 2 }
  claim if result is not :unsure { @departure.strikes() == 0 }
  claim if result is :on_route(_) { @departure.has_no_doubt() and @last_seen() == reading.time }
  claim old @trail.progress <= @trail.progress <= max(old @trail.progress, visit.ground.way_out)
  claim if @trail.progress > old @trail.progress { result is :on_route(_) }
  claim if result is :on_route(place) {
    place.progress == max(@trail.progress, place.along)
      and (@trail.progress == old @trail.progress or @trail.progress <= place.along)
      and place.accuracy == reading.accuracy
      and identical(place.point, reading.point)
      and not reading.is_jump
  }

  claim if result is :on_route(place) and place.along > visit.ground.way_out {
    is_near(route, reading.point, reading.accuracy, place.along)
  }

  // A departure is as it is in `track`, with the circle as part of the route.
  claim if @departure.deadline() is some(ends) {
    ends <= reading.time + 30s or old @departure.deadline() == ends
  }

  claim if visit.ground.circle.has(reading.point, 15 + 2 * reading.accuracy) {
    result is not :departed and (reading.is_jump or @departure.has_no_doubt())
  } else if is_clear(route, reading.point, reading.accuracy)
      and (old @departure.has_left or (old self).departure.is_new_position(reading.point)) {
    result is :departed
      or (result is :unsure and @departure.has_counted(old @departure, reading.point, reading.time))
  }

  if not reading.is_jump {
    @note(reading)
    pass = @silence.follow_at_stop(route, @trail, visit, reading)
    @allow_for(pass)
    if pass is :too_soon { return :unsure }
  }

  ground = visit.ground
  reach = visit.reach(route, @trail.along, @trail.range_since(@trail.last, route, reading))
  nearby = @trail.nearby(route, reading, reach)
  before = nearby.filter(each => each.along <= ground.way_out)
  if before.size == nearby.size and not ground.circle.has(reading.point, leeway(reading.accuracy)) {
    sighting = @departure.note_aside(@trail, reading)
    if sighting is :departed { @cut_to = none }
    return sighting
  }

  if reading.is_jump { return :unsure }

  (@departure, @shortcut) = (Departure(), none)
  @trail.allow_back_to(ground.way_out)
  beyond = nearby.filter(each => @may_have_left_by(route, each, visit, before, reading))
  if ground.circle.has(reading.point, reading.accuracy) { @silence.note_found() }
  possible = @silence.possible_passes(route, @trail, reading, reach, beyond)
  if possible.is_empty() and not beyond.is_empty() { return :unsure }

  onward = @likeliest_beyond(ground, possible, reading)
  along = onward?.along else max(ground.way_out - ground.exit.distance(reading.point), 0)
  @cut_to = @leg_cut_to(route, onward, reading)
  if @cut_to is none {
    // It takes two readings, or a stray by the way out would make the turn there seem passed.
    twice = min(along, @trail.along)
    @ventured = max(@ventured, twice)
    if (onward else @trail.expected(reading).likeliest(before)) is some(approach) {
      @trail.count_up_to(min(min(approach.along, ground.way_out), twice))
    }
  }

  // In a silence they may have gone around a corner, though they aren't put beyond it.
  rest_pass = @silence.last_pass()
  if rest_pass <= @silence.rested_along(@trail) { @ventured = max(@ventured, rest_pass) }

  gap = @trail.time_unseen(reading)
  @trail.wander(reading, along)
  @silence.note_found()
  :on_route(Place {
    along,
    progress: max(@trail.progress, along),
    last_pass: max(rest_pass, along),
    ventured: @ventured,
    point: reading.point,
    accuracy: reading.accuracy,
    gap,
  })
}

// A cut begins with a leap to a spot beyond the way out, and lasts until a turn is made there.
fn Tracker.leg_cut_to(self, route: Route, onward: Approach?, reading: Reading) -> Size? {
  (spot, last) = (try onward, try @trail.last)
  if @cut_to is some(leg) {
    return if spot.along < route.end_of(leg) { leg } else { none }
  }

  if spot.along <= @trail.along + last.reach(reading) { return none }
  route.leg_at(spot.along)
}

// Goes on from the place where a visit ended.
pub fn Tracker.rejoin(edit self, ground: Ground, place: Place) {
  @trail.rejoin(ground.way_out, place.progress)
  @cut_to = none
}

// Takes back the progress since a cut, for a visit that resumes.
pub fn Tracker.take_back(edit self, cut: Cut) {
  @trail.take_back_to(cut.progress)
  @cut_to = cut.leg
}

// Chooses as `track` would, if the visitor's last place had been kept.
fn Tracker.likeliest_beyond(
  self,
  ground: Ground,
  spots: [Approach],
  reading: Reading,
) -> Approach? {
  likeliest = try @trail.expected_beyond(ground.way_out, reading).likeliest(spots)
  if @silence.is_beyond_rest(likeliest) { none } else { likeliest }
}

// Whether a visitor may be at a spot on the route beyond the way out. `before` has the spots up to
// there that fit the reading too.
fn Tracker.may_have_left_by(
  self,
  route: Route,
  spot: Approach,
  visit: Visit,
  before: [Approach],
  reading: Reading,
) -> Bool {
  ground = visit.ground
  if spot.along <= ground.way_out { return false }

  is_nearest = before.all(other => spot.offset <= other.offset)
  fits = is_nearest or spot.offset <= reading.accuracy
  if not ground.circle.has(reading.point, reading.accuracy) { return fits }

  // The route may come back in beside the street that the visitor is still going out by. So they
  // have to have turned back, or be plainly nearer to it.
  lead = reading.accuracy + wobble - visit.meters_back
  has_turned = before.all(other => other.offset - spot.offset > lead)
  if fits and has_turned and visit.may_skip_to(route, spot.along) { return true }

  // The route may keep so close to the circle that no fix on it is clear, or even go back in.
  is_in_step = spot.offset <= reading.accuracy + wobble and @can_step_to(spot, reading)
  if is_in_step and @trail.along > ground.way_out { return true }

  gap = ground.circle.gap(reading.point)
  has_stepped_out = is_in_step and gap > F64(-reading.accuracy)
  has_cut_across = F64(spot.offset) < gap and not reading.follows_silence
  is_nearest and (has_stepped_out or has_cut_across)
}

// Whether a visitor could have got to a spot since they were last placed, leaving out any silence.
fn Tracker.can_step_to(self, spot: Approach, reading: Reading) -> Bool {
  last = (@silence.reappearance else @trail.last) else return false
  spot.along <= @trail.along + min(last.reach(reading), longest_shortcut)
}
