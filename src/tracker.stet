// Follows a walker along one route, and tells a real departure from a wandering fix.

part rests

import ./fixes { Reading, wobble }
import ./geo { Meters, Point }
import ./partings { Cut }
import ./places { Place, Sighting, is_clear, is_near, leeway, longest_shortcut, street_width }
import ./route { Approach, Route }
import ./trails { Trail }
import ./visits { Ground, Visit }

// It takes this many different positions in a row to show that the walker isn't where we expected.
const positions_needed = 3

// They have to last a while too. A walker leaves a route step by step, while a fix that's reflected
// off a building jumps away and may stay there, so a jump gets longer to come back.
const patience = 10s
const long_patience = 30s

// Going back gets this much longer, since a resting walker's fix can drift that way for a while.
const extra_patience = 14s

// Readings in a row that disagree with the walker's progress.
type Streak { ends: Duration, positions: Size = 0, latest: Point? = none }

// Readings that have fallen behind the walker's progress, and haven't come forward again.
type Retreat { streak: Streak, rearmost: Meters }

pub type Tracker {
  pub readonly trail: Trail = Trail(),
  // Whether the walker has departed, and not come back.
  pub readonly has_left: Bool = false,
  // The last reading that was no jump, on the route or off it.
  pub readonly latest: Reading? = none,
  // The farthest that two readings in a row have put a visitor, though it's no progress.
  ventured: Meters = 0,
  // The leg that a visitor went straight to, if they're beyond the way out and didn't use it.
  pub readonly cut_to: Size? = none,
  // Where the walker was seen after a silence, until they're placed on the route again.
  reappearance: Reading? = none,
  // It lasts for as long as a later pass of the route may be the true one.
  rest: Rest? = none,
  off_route: Streak? = none,
  retreat: Retreat? = none,
  shortcut: Streak? = none,
}

pub fn Tracker.new() -> Tracker { Tracker {} }

// How many fixes in a row have counted toward a departure.
pub spec fn Tracker.strikes(self) -> Int { max(@far_strikes(), @retreat?.streak.positions else 0) }

// How many of them were farther off than a fix wanders.
pub spec fn Tracker.far_strikes(self) -> Int {
  if @off_route is some(streak) { streak.positions } else { 0 }
}

pub spec fn Tracker.has_no_doubt(self) -> Bool { @off_route is none and @retreat is none }

// When the walker was last put on the route.
pub spec fn Tracker.last_seen(self) -> Duration? { @trail.last?.time }

pub spec fn Tracker.agrees_on_place(self, other: Tracker) -> Bool {
  identical(self, Tracker { ..other, off_route: @off_route })
}

pub spec fn Tracker.agrees_on_doubts(self, other: Tracker) -> Bool {
  identical((@off_route, @retreat, @has_left), (other.off_route, other.retreat, other.has_left))
}

// When the fixes that have counted toward a departure will have lasted long enough.
pub spec fn Tracker.deadline(self) -> Duration? { @off_route?.ends }

// The last position that counted toward a departure.
pub spec fn Tracker.last_strike(self) -> Point? { (try @off_route).latest }

pub spec fn Tracker.is_new_position(self, point: Point) -> Bool {
  not (@last_strike() is some(last) and last.distance(point) == 0)
}

// Whether a position has been counted, and it's still too soon to ask for a route.
pub spec fn Tracker.has_counted(self, before: Tracker, point: Point, now: Duration) -> Bool {
  ends = @deadline() else return false
  identical(@last_strike(), some(point))
    and @far_strikes() == min(before.far_strikes() + 1, 3)
    and (before.deadline() is none or before.deadline() == ends)
    and (@far_strikes() < 3 or now < ends)
}

// Whether the walker is being followed, and the route passes near a reading, but nowhere that's
// farther on than they could have got.
pub spec fn Tracker.has_place_for(self, route: Route, reading: Reading) -> Bool {
  last = @trail.last else return false
  if reading.time - last.time > 10s { return false }
  if @retreat is some(retreat) and retreat.streak.is_convincing(reading.time) { return false }

  reach = @trail.progress + last.reach(reading)
  passes = @trail.nearby(route, reading, reach)
  @reappearance is none and passes.size > 0 and every pass in passes { pass.along <= reach }
}

pub fn Tracker.track(edit self, route: Route, reading: Reading) -> Sighting {
  claim @strikes() <= (old self).strikes() + 1
  claim if result is :departed { (old self).strikes() >= 2 }
  claim if result is not :unsure { @strikes() == 0 }
  claim if result is :on_route(_) { @has_no_doubt() and @last_seen() == reading.time }
  claim @trail.progress >= old @trail.progress
  claim if @trail.progress > old @trail.progress {
    result is :on_route(place) and place.along == @trail.progress
  }

  claim if result is :on_route(place) {
    place.along <= place.progress
      and place.progress == @trail.progress
      and place.accuracy == reading.accuracy
      and identical(place.point, reading.point)
      and not reading.is_jump
  }

  claim if result is :on_route(place) {
    is_near(route, reading.point, reading.accuracy, place.along)
  }

  // A fix that's in step, and beside the route, is acted on.
  claim if not (reading.is_jump or reading.follows_silence)
      and (old self).has_place_for(route, reading) {
    result is :on_route(_)
  }

  // A departure is never more than 30 seconds from its deadline, and each new position that's clear
  // of the route counts toward it. So does any such position, once the walker has left.
  claim if @deadline() is some(ends) { ends <= reading.time + 30s or old @deadline() == ends }
  claim if is_clear(route, reading.point, reading.accuracy)
      and (old @has_left or (old self).is_new_position(reading.point)) {
    result is :departed
      or (result is :unsure and @has_counted(old self, reading.point, reading.time))
  }

  if not reading.is_jump {
    @note(reading)
    if @is_between_passes(route, reading) { return :unsure }
  }

  reach = @reach(route, reading)
  nearby = @trail.nearby(route, reading, reach)

  // A jump only counts toward a departure, which takes other fixes too and mustn't be put off.
  if reading.is_jump {
    return if nearby.is_empty() { @note_astray(route, reading) } else { :unsure }
  }

  if nearby.is_empty() or @keeps_going_back(route, reading) {
    @shortcut = none
    return @note_astray(route, reading)
  }

  (@off_route, @retreat) = (none, none)
  possible = @possible_passes(route, reading, reach, nearby)
  approach = @trail.expected(reading).likeliest(possible) else return :unsure
  if approach.along > reach and not @trail.is_catching_up(reading, approach) {
    streak = (@shortcut else @new_streak(reading)).extended(reading)
    @shortcut = streak
    if not streak.is_convincing(reading.time) { return :unsure }
  }

  @shortcut = none
  @reappearance = none
  @has_left = false
  gap = @trail.time_unseen(reading)
  @trail.advance(reading, approach.along)
  last_pass = possible.last_where(each => each.offset <= reading.accuracy) else approach
  :on_route(Place {
    along: approach.along,
    progress: @trail.progress,
    last_pass: last_pass.along,
    point: reading.point,
    accuracy: reading.accuracy,
    gap,
  })
}

// Returns where the last reading that was acted on put the walker. Its `gap` runs from then until
// `now`.
pub fn Tracker.last_place(self, now: Duration) -> Place? {
  last = try @trail.last
  skipped = if @shortcut is none { 0 } else { longest_shortcut }
  Place {
    along: @trail.along,
    progress: max(@trail.progress, @trail.along),
    last_pass: @trail.along + skipped,
    ventured: @ventured,
    point: last.point,
    accuracy: last.accuracy,
    gap: now - last.time,
  }
}

// Returns how far along the route the walker could have got, without a shortcut.
fn Tracker.reach(self, route: Route, reading: Reading) -> Int {
  @trail.progress + @trail.range_since(@trail.last, route, reading)
}

// Records a reading that's no jump, and any silence before it.
pub fn Tracker.note(edit self, reading: Reading) {
  @latest = reading
  if reading.follows_silence and (@rest?.lost else @trail.last) is some(lost) {
    (@reappearance, @rest) = (reading, Rest(lost, @rested_along()))
  }
}

// Takes the place of `track` for a reading that mustn't count toward a departure. Returns false,
// and does nothing, if it fits the route or the walker has left already.
pub fn Tracker.excuse(edit self, route: Route, reading: Reading) -> Bool {
  if @has_left or not @trail.nearby(route, reading, @reach(route, reading)).is_empty() {
    return false
  }

  if reading.is_jump { return true }

  @note(reading)
  (@off_route, @retreat, @shortcut) = (none, none, none)
  true
}

// Takes the place of `track` during a visit, when the route is the stop's circle and what's beyond
// its way out. A place that's beyond isn't kept as progress, since the walker may only be looking
// around at the edge. Any other is as far along as it's near the way out.
pub fn Tracker.roam(edit self, route: Route, visit: Visit, reading: Reading) -> Sighting {
  claim @strikes() <= (old self).strikes() + 1
  claim if result is :departed { (old self).strikes() >= 2 }
  claim if result is not :unsure { @strikes() == 0 }
  claim if result is :on_route(_) { @has_no_doubt() and @last_seen() == reading.time }
  claim old @trail.progress <= @trail.progress <= max(old @trail.progress, visit.ground.way_out)
  claim if @trail.progress > old @trail.progress { result is :on_route(_) }
  claim if result is :on_route(place) {
    place.progress == max(@trail.progress, place.along)
      and (@trail.progress == old @trail.progress or @trail.progress <= place.along)
      and place.accuracy == reading.accuracy
      and identical(place.point, reading.point)
      and not reading.is_jump
  }

  claim if result is :on_route(place) and place.along > visit.ground.way_out {
    is_near(route, reading.point, reading.accuracy, place.along)
  }

  // A departure is as it is in `track`, with the circle as part of the route.
  claim if @deadline() is some(ends) { ends <= reading.time + 30s or old @deadline() == ends }
  claim if visit.ground.circle.has(reading.point, 15 + 2 * reading.accuracy) {
    result is not :departed and (reading.is_jump or @has_no_doubt())
  } else if is_clear(route, reading.point, reading.accuracy)
      and (old @has_left or (old self).is_new_position(reading.point)) {
    result is :departed
      or (result is :unsure and @has_counted(old self, reading.point, reading.time))
  }

  if not reading.is_jump {
    @note(reading)
    if @is_between_stop_and_pass(route, visit, reading) { return :unsure }
  }

  ground = visit.ground
  reach = visit.reach(route, @trail.along, @trail.range_since(@trail.last, route, reading))
  nearby = @trail.nearby(route, reading, reach)
  before = nearby.filter(each => each.along <= ground.way_out)
  if before.size == nearby.size and not ground.circle.has(reading.point, leeway(reading.accuracy)) {
    @note_off_route(reading)
    return @judge_departure(reading)
  }

  if reading.is_jump { return :unsure }

  (@off_route, @retreat, @shortcut, @has_left) = (none, none, none, false)
  @trail.allow_back_to(ground.way_out)
  beyond = nearby.filter(each => @may_have_left_by(route, each, visit, before, reading))
  if ground.circle.has(reading.point, reading.accuracy) { @reappearance = none }
  possible = @possible_passes(route, reading, reach, beyond)
  if possible.is_empty() and not beyond.is_empty() { return :unsure }

  onward = @likeliest_beyond(ground, possible, reading)
  along = onward?.along else max(ground.way_out - ground.exit.distance(reading.point), 0)
  @cut_to = @leg_cut_to(route, onward, reading)
  if @cut_to is none {
    // It takes two readings, or a stray by the way out would make the turn there seem passed.
    twice = min(along, @trail.along)
    @ventured = max(@ventured, twice)
    if (onward else @trail.expected(reading).likeliest(before)) is some(approach) {
      @trail.count_up_to(min(min(approach.along, ground.way_out), twice))
    }
  }

  // In a silence they may have gone around a corner, though they aren't put beyond it.
  rest_pass = @rest?.last_pass else 0
  if rest_pass <= @rested_along() { @ventured = max(@ventured, rest_pass) }

  gap = @trail.time_unseen(reading)
  @trail.wander(reading, along)
  @reappearance = none
  :on_route(Place {
    along,
    progress: max(@trail.progress, along),
    last_pass: max(rest_pass, along),
    ventured: @ventured,
    point: reading.point,
    accuracy: reading.accuracy,
    gap,
  })
}

// A cut begins with a leap to a spot beyond the way out, and lasts until a turn is made there.
fn Tracker.leg_cut_to(self, route: Route, onward: Approach?, reading: Reading) -> Size? {
  (spot, last) = (try onward, try @trail.last)
  if @cut_to is some(leg) {
    return if spot.along < route.end_of(leg) { leg } else { none }
  }

  if spot.along <= @trail.along + last.reach(reading) { return none }
  route.leg_at(spot.along)
}

// Goes on from the place where a visit ended.
pub fn Tracker.rejoin(edit self, ground: Ground, place: Place) {
  @trail.rejoin(ground.way_out, place.progress)
  @cut_to = none
}

// Takes back the progress since a cut, for a visit that resumes.
pub fn Tracker.take_back(edit self, cut: Cut) {
  @trail.take_back_to(cut.progress)
  @cut_to = cut.leg
}

// Chooses as `track` would, if the visitor's last place had been kept.
fn Tracker.likeliest_beyond(
  self,
  ground: Ground,
  spots: [Approach],
  reading: Reading,
) -> Approach? {
  likeliest = try @trail.expected_beyond(ground.way_out, reading).likeliest(spots)
  if @rest is some(rest) and rest.is_later(likeliest) { none } else { likeliest }
}

// Whether a visitor may be at a spot on the route beyond the way out. `before` has the spots up to
// there that fit the reading too.
fn Tracker.may_have_left_by(
  self,
  route: Route,
  spot: Approach,
  visit: Visit,
  before: [Approach],
  reading: Reading,
) -> Bool {
  ground = visit.ground
  if spot.along <= ground.way_out { return false }

  is_nearest = before.all(other => spot.offset <= other.offset)
  fits = is_nearest or spot.offset <= reading.accuracy
  if not ground.circle.has(reading.point, reading.accuracy) { return fits }

  // The route may come back in beside the street that the visitor is still going out by. So they
  // have to have turned back, or be plainly nearer to it.
  lead = reading.accuracy + wobble - visit.meters_back
  has_turned = before.all(other => other.offset - spot.offset > lead)
  if fits and has_turned and visit.may_skip_to(route, spot.along) { return true }

  // The route may keep so close to the circle that no fix on it is clear, or even go back in.
  is_in_step = spot.offset <= reading.accuracy + wobble and @can_step_to(spot, reading)
  if is_in_step and @trail.along > ground.way_out { return true }

  gap = ground.circle.gap(reading.point)
  has_stepped_out = is_in_step and gap > F64(-reading.accuracy)
  has_cut_across = F64(spot.offset) < gap and not reading.follows_silence
  is_nearest and (has_stepped_out or has_cut_across)
}

// Whether a visitor could have got to a spot since they were last placed, leaving out any silence.
fn Tracker.can_step_to(self, spot: Approach, reading: Reading) -> Bool {
  last = (@reappearance else @trail.last) else return false
  spot.along <= @trail.along + min(last.reach(reading), longest_shortcut)
}

// Counts a reading that's off the route, or well behind, toward a departure.
fn Tracker.note_astray(edit self, route: Route, reading: Reading) -> Sighting {
  if @spot_behind(route, reading) is some(along) and along >= @trail.wander_limit(reading) {
    if reading.is_jump { return :unsure }
    @note_wander(reading, along)
  } else {
    @note_off_route(reading)
  }

  if edit @retreat is some(retreat) { retreat.streak = retreat.streak.extended(reading) }
  @judge_departure(reading)
}

fn Tracker.judge_departure(edit self, reading: Reading) -> Sighting {
  if not @has_departed(reading.time) { return :unsure }

  // If no route comes, this new streak asks again.
  @off_route = Streak { ends: reading.time + long_patience }
  @retreat = none
  (@has_left, @cut_to) = (true, none)
  :departed
}

fn Tracker.has_departed(self, now: Duration) -> Bool {
  (@off_route is some(streak) and streak.is_convincing(now))
    or (@retreat is some(retreat) and retreat.streak.is_convincing(now - extra_patience))
}

// Someone who has turned back keeps going or stands, while a wandering fix soon comes forward.
fn Tracker.note_wander(edit self, reading: Reading, along: Meters) {
  @off_route = none
  @retreat = if @retreat is some(retreat) and retreat.goes_on_to(along) {
    Retreat { ..retreat, rearmost: min(retreat.rearmost, along) }
  } else {
    Retreat { streak: @new_streak(reading), rearmost: along }
  }
}

fn Retreat.goes_on_to(self, along: Meters) -> Bool { along <= @rearmost + wobble }

fn Tracker.note_off_route(edit self, reading: Reading) {
  // Any time that they spent going back counts too.
  ends = @new_streak(reading).ends
  begun = @off_route else Streak { ends: min(ends, @retreat?.streak.ends else ends) }

  // A walker who has left may well stand still to wait for their route, so a repeat counts too.
  latest: Point? = if @has_left { none } else { begun.latest }
  @off_route = Streak { ..begun, latest }.extended(reading)
}

// In the extra time that they get, someone who's going back may pass a later part of the route.
// That's no return to it.
fn Tracker.keeps_going_back(self, route: Route, reading: Reading) -> Bool {
  @retreat is some(retreat)
    and retreat.streak.is_convincing(reading.time)
    and @spot_behind(route, reading) is some(along)
    and retreat.goes_on_to(along)
}

// Returns how far along the route a reading is, if it's too far back to place the walker. They have
// to have been seen going back, or a wrong turn that leads past an earlier street would count.
fn Tracker.spot_behind(self, route: Route, reading: Reading) -> Meters? {
  if @has_left or @trail.along >= @trail.progress - wobble { return none }

  from = @trail.wander_limit(reading) - street_width
  passes = route.approaches(reading.point, from, @trail.rear_limit(reading) - 1)
  nearest = try passes.min_by(each => each.offset)

  // Someone who's about as far aside by the time that they fall behind is on a side street.
  aside = if @retreat is none { street_width + reading.accuracy } else { leeway(reading.accuracy) }
  if nearest.offset <= aside { nearest.along } else { none }
}

fn Tracker.new_streak(self, reading: Reading) -> Streak {
  Streak {
    ends: reading.time + if @trail.has_walked_to(reading) { patience } else { long_patience },
  }
}

// A device that has lost its signal may repeat one position, which only counts once.
fn Streak.extended(self, reading: Reading) -> Streak {
  if @latest is some(latest) and latest.distance(reading.point) == 0 { return self }
  Streak { ends: @ends, positions: min(@positions + 1, positions_needed), latest: reading.point }
}

fn Streak.is_convincing(self, now: Duration) -> Bool {
  @positions >= positions_needed and now >= @ends
}

// After a silence, a walker beside two passes of the route could be on either, and a wrong guess
// would announce turns that are behind them. So this returns no passes until the way that the
// walker moves has ruled out all but one.
fn Tracker.disambiguate(
  edit self,
  route: Route,
  reading: Reading,
  reach: Int,
  take nearby: List<Approach>,
) -> List<Approach> {
  claim every spot in result { (old nearby).has(spot) }

  first_seen = @reappearance else return nearby
  closest = nearby.min_by(each => each.offset) else return []
  fitting = nearby.filter(each => each.offset <= closest.offset + reading.accuracy)
  if not is_ambiguous(fitting, reading, reach) { return fitting }
  if first_seen.point.distance(reading.point) <= first_seen.accuracy + reading.accuracy {
    return []
  }

  earlier = @trail.nearby(route, first_seen, reach)
  forward = fitting.filter(each => {
    earlier.any(before => 0 < each.along - before.along <= first_seen.reach(reading))
  })

  @reappearance = reading
  if is_ambiguous(forward, reading, reach) { [] } else { forward }
}

fn is_ambiguous(passes: [Approach], reading: Reading, reach: Int) -> Bool {
  passes.any(each => passes[0].along + reading.accuracy < each.along <= reach)
}
