// Follows a visitor, who may be anywhere in a stop's circle, or on the route beyond its way out.

part of tracker

// The leg that a visitor went straight to, away from the way out, and their progress before that.
// It may only have been their fix that drifted there. So a cut outlasts the visit that it ends,
// and is taken back if that visit resumes.
pub data Cut { leg: Size, progress: Meters }

// Returns none for a walker who has since made a turn, which shows that they really were there.
fn Cut.after(self, route: Route, along: Meters) -> Cut? {
  if along < route.end_of(@leg) { self } else { none }
}

// `along` is a visitor's spot beyond the way out. Short of that, it's the way out less their
// distance from it. `walked` is how much of the route up to there the reading shows to be behind.
type Whereabouts { along: Meters, walked: Meters }

// Takes the place of `track` during a visit.
pub fn Tracker.roam(edit self, route: Route, visit: Visit, reading: Reading) -> Sighting {
  claim @departure.strikes() <= (old self).departure.strikes() + 1
  claim if result is :departed { (old self).departure.strikes() >= 2 }
  claim if result is not :unsure { @departure.strikes() == 0 }
  claim if result is :on_route(_) {
    @departure.has_no_doubt() and not @departure.has_left and @last_seen() == reading.time
  }

  claim old @trail.progress <= @trail.progress <= max(old @trail.progress, visit.ground.way_out)
  claim @settled_progress() >= (old self).settled_progress()
  claim if (old self).settled_progress() == old @trail.progress {
    @settled_progress() == @trail.progress
  }

  claim if @trail.progress > old @trail.progress { result is :on_route(_) }
  claim if result is :on_route(place) {
    place.progress == max(@trail.progress, place.along)
      and (@trail.progress == old @trail.progress or @trail.progress <= place.along)
      and place.accuracy == reading.accuracy
      and identical(place.point, reading.point)
      and not reading.is_jump
  }

  claim if result is :on_route(place) and place.along > visit.ground.way_out {
    is_near(route, reading.point, reading.accuracy, place.along)
  }

  // A departure is as it is in `track`, with the circle as part of the route.
  claim if @departure.deadline() is some(ends) {
    ends <= reading.time + 30s or old @departure.deadline() == ends
  }

  claim if visit.ground.circle.has(reading.point, 15 + 2 * reading.accuracy) {
    result is not :departed and (reading.is_jump or @departure.has_no_doubt())
  } else if is_clear(route, reading.point, reading.accuracy)
      and (old @departure.has_left or (old self).departure.is_new_position(reading.point)) {
    result is :departed
      or (result is :unsure and @departure.has_counted(old @departure, reading.point, reading.time))
  }

  if not reading.is_jump {
    @note(reading)
    pass = @silence.follow_at_stop(route, @trail, visit, reading)
    @allow_for(pass)
    if pass is :too_soon { return :unsure }
  }

  ground = visit.ground
  reach = visit.reach(route, @trail.along, @trail.range_since(@trail.last, route, reading))
  nearby = @trail.nearby(route, reading, reach)
  is_by_stop = ground.circle.has(reading.point, leeway(reading.accuracy))
  if not is_by_stop and nearby.all(each => each.along <= ground.way_out) {
    return @note_visitor_astray(reading)
  }

  if reading.is_jump { return :unsure }

  @clear_doubts()
  @trail.allow_back_to(ground.way_out)
  found = @find_visitor(route, visit, reading, reach, nearby) else return :unsure
  :on_route(@place_visitor(route, ground, reading, found))
}

fn Tracker.note_visitor_astray(edit self, reading: Reading) -> Sighting {
  sighting = @departure.note_aside(@trail, reading)
  if sighting is :departed { @cut = none }
  sighting
}

// Chooses among the `nearby` spots and the circle. Returns none if a silence leaves that in doubt.
fn Tracker.find_visitor(
  edit self,
  route: Route,
  visit: Visit,
  reading: Reading,
  reach: Int,
  nearby: [Approach],
) -> Whereabouts? {
  ground = visit.ground
  before = nearby.filter(each => each.along <= ground.way_out)
  beyond = nearby.filter(each => @may_have_left_by(route, each, visit, before, reading))
  if ground.circle.has(reading.point, reading.accuracy) { @silence.note_found() }
  possible = @silence.possible_passes(route, @trail, reading, reach, beyond)
  if possible.is_empty() and not beyond.is_empty() { return none }

  if @trail.expected_beyond(ground.way_out, reading).likeliest(possible) is some(onward)
      and not @silence.is_beyond_rest(onward) {
    return Whereabouts { along: onward.along, walked: ground.way_out }
  }

  Whereabouts {
    along: max(ground.way_out - ground.exit.distance(reading.point), 0),
    walked: @trail.expected(reading).likeliest(before)?.along else 0,
  }
}

// Whether a visitor may be at a spot on the route beyond the way out. `before` has the spots up to
// there that fit the reading too.
fn Tracker.may_have_left_by(
  self,
  route: Route,
  spot: Approach,
  visit: Visit,
  before: [Approach],
  reading: Reading,
) -> Bool {
  ground = visit.ground
  if spot.along <= ground.way_out { return false }

  is_nearest = before.all(other => spot.offset <= other.offset)
  fits = is_nearest or spot.offset <= reading.accuracy
  if not ground.circle.has(reading.point, reading.accuracy) { return fits }

  // The route may come back in beside the street that the visitor is still going out by. So they
  // have to have turned back, or be plainly nearer to it.
  lead = reading.accuracy + wobble - visit.meters_back
  has_turned = before.all(other => other.offset - spot.offset > lead)
  if fits and has_turned and visit.may_skip_to(route, spot.along) { return true }

  // The route may keep so close to the circle that no fix on it is clear, or even go back in.
  is_in_step = spot.offset <= reading.accuracy + wobble and @can_step_to(spot, reading)
  if is_in_step and @trail.along > ground.way_out { return true }

  gap = ground.circle.gap(reading.point)
  has_stepped_out = is_in_step and gap > F64(-reading.accuracy)
  has_cut_across = F64(spot.offset) < gap and not reading.follows_silence
  is_nearest and (has_stepped_out or has_cut_across)
}

// Whether a visitor could have got to a spot since they were last placed, leaving out any silence.
fn Tracker.can_step_to(self, spot: Approach, reading: Reading) -> Bool {
  last = (@silence.reappearance else @trail.last) else return false
  spot.along <= @trail.along + min(last.reach(reading), longest_shortcut)
}

// A place beyond the way out isn't kept as progress, since the walker may only be looking around at
// the edge.
fn Tracker.place_visitor(
  edit self,
  route: Route,
  ground: Ground,
  reading: Reading,
  found: Whereabouts,
) -> Place {
  @cut = @cut_at(route, ground, reading, found.along)
  if @cut is none {
    // It takes two readings, or a stray by the way out would make the turn there seem passed.
    twice = min(found.along, @trail.along)
    @ventured = max(@ventured, twice)
    @trail.count_up_to(min(found.walked, twice))
  }

  // In a silence they may have gone around a corner, though they aren't put beyond it.
  last_pass = @silence.last_pass()
  if last_pass <= @silence.rested_along(@trail) { @ventured = max(@ventured, last_pass) }
  @silence.note_found()

  gap = @trail.time_unseen(reading)
  @trail.wander(reading, found.along)
  Place {
    along: found.along,
    progress: max(@trail.progress, found.along),
    last_pass: max(last_pass, found.along),
    ventured: @ventured,
    point: reading.point,
    accuracy: reading.accuracy,
    gap,
  }
}

// A cut begins with a leap to a spot beyond the way out, and lasts until a turn is made there.
fn Tracker.cut_at(self, route: Route, ground: Ground, reading: Reading, along: Meters) -> Cut? {
  if along <= ground.way_out { return none }
  if @cut is some(cut) { return cut.after(route, along) }

  last = try @trail.last
  if along <= @trail.along + last.reach(reading) { return none }
  Cut { leg: route.leg_at(along), progress: @trail.progress }
}

// Goes on from the place where a visit ended.
pub fn Tracker.rejoin(edit self, ground: Ground, place: Place) {
  @trail.rejoin(ground.way_out, place.progress)
}

// Lets any cut stand, once its visit can't resume.
pub fn Tracker.keep_cut(edit self) { @cut = none }

// Takes back the progress since any cut, for a visit that resumes. Returns whether there was one.
pub fn Tracker.take_back_cut(edit self) -> Bool {
  cut = @cut else return false
  @trail.take_back_to(cut.progress)
  true
}

// Returns the progress that nothing can take back.
pub fn Tracker.settled_progress(self) -> Meters { @cut?.progress else @trail.progress }
