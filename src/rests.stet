// A silence that the walker may have spent resting. If they turn up where they were last seen, they
// most likely did, but they may have walked on to a later pass of the route.

part of tracker

// One reading may be a stray, so it takes this many in a row to rule out a later pass.
const misses_needed = 2

type Rest {
  // The last reading that was acted on before the silence.
  lost: Reading,
  // Where they turned up on their own pass, and the farthest that they've been on it since.
  found: Meters? = none,
  along: Meters,
  // Whether they're going on along it, with no later pass nearer.
  is_going_on: Bool = false,
  // How far along they may be on the last pass that their reading is right on.
  last_pass: Meters = 0,
  // The farthest that they'd have been on the next pass that fits, and how often none has.
  later: Meters = 0,
  misses: Size = 0,
  // When their own pass stopped fitting.
  doubted: Duration? = none,
}

fn Rest.new(lost: Reading, along: Meters) -> Rest { Rest { lost, along } }

fn Rest.is_later(self, spot: Approach) -> Bool { spot.along > @along }

// Whether a spot is on a later pass, and the walker would be farther back than a fix wanders.
fn Rest.rules_out(self, spot: Approach, reading: Reading) -> Bool {
  @is_later(spot) and spot.along < @later - leeway(reading.accuracy) - 2 * reading.accuracy
}

// Takes a reading that fits their own pass at `own`. `passes` has all that it fits.
fn Rest.note_own_pass(edit self, reading: Reading, own: Approach, passes: [Approach]) {
  found = @found else own.along
  (@found, @along, @doubted) = (found, max(@along, own.along), none)
  @is_going_on =
    own.along - found > reading.accuracy and passes.all(each => own.offset <= each.offset + wobble)
  last = passes.last_where(each => each.offset <= reading.accuracy + wobble)
  @last_pass = last.map(spot => spot.along + reading.accuracy) else 0

  match passes.first_where(each => @is_later(each) and not @rules_out(each, reading)) {
    some(next) => (@later, @misses) = (max(@later, next.along), 0)
    none => @misses = min(@misses + 1, misses_needed)
  }
}

// Takes a reading that only fits a later pass, and returns whether to believe it. That takes more
// such readings, for over `grace`, unless the walker has plainly turned up somewhere else.
fn Rest.note_later_pass(edit self, reading: Reading, grace: Duration) -> Bool {
  since = @doubted else reading.time
  (@doubted, @is_going_on) = (since, false)
  has_moved = @found is none and @lost.point.distance(reading.point) > 3 * reading.accuracy
  has_moved or reading.time - since > grace
}

fn Rest.is_certain(self) -> Bool { @misses >= misses_needed }

// Follows a rest on a street. Returns true while a reading only fits a later pass, and it's too
// soon to put the walker there.
fn Tracker.is_between_passes(edit self, route: Route, reading: Reading) -> Bool {
  claim if is_clear(route, reading.point, reading.accuracy) {
    not result and identical(self, Tracker { ..old self, rest: @rest })
  }

  rest = @rest else return false
  meters = @trail.range_since(rest.lost, route, reading)
  passes = @trail.nearby(route, reading, @trail.progress + meters)
  if @resting_spot(passes, reading) is some(own) {
    @note_rest(reading, own, passes)
    return false
  }

  if @reappearance is none
      and not @trail.nearby(route, reading, @reach(route, reading)).is_empty() {
    return false
  }

  // A fix that's only just off their own pass gets as long to come back as before a departure.
  margin = leeway(reading.accuracy)
  spots = route.approaches(reading.point, @trail.wander_limit(reading), @rested_along() + margin)
  grace = match spots.last_where(each => each.offset <= margin + reading.accuracy) {
    some(spot) if spot.along < @trail.rear_limit(reading) => patience + extra_patience
    some(_) => patience
    none => 0s
  }

  @waits_for_later_pass(reading, passes, grace)
}

// The same for a rest at a stop.
fn Tracker.is_between_stop_and_pass(
  edit self,
  route: Route,
  visit: Visit,
  reading: Reading,
) -> Bool {
  rest = @rest else return false
  meters = @trail.range_since(rest.lost, route, reading)
  passes = @trail.nearby(route, reading, visit.reach(route, @trail.along, meters))
  (circle, margin) = (visit.ground.circle, leeway(reading.accuracy))
  if circle.has(reading.point, margin) {
    along = visit.end_of_pass(route, @trail.along, reading)
    @note_rest(reading, Approach { along, offset: 0 }, passes)
    return false
  }

  grace = if circle.has(reading.point, margin + reading.accuracy) { patience } else { 0s }
  @waits_for_later_pass(reading, passes, grace)
}

// Returns how far the walker has got, if they haven't moved unseen.
fn Tracker.rested_along(self) -> Meters { max(@trail.progress, @rest?.along else 0) }

// Returns the spot that they're at in that case, if one of `passes` fits.
fn Tracker.resting_spot(self, passes: [Approach], reading: Reading) -> Approach? {
  progress = @rested_along()
  limit = progress + leeway(reading.accuracy)
  near = try passes.last_where(each => each.along <= limit)

  // The next street is no later pass, unless the route doubles back to it.
  own = passes.filter(each => each.along - near.along <= near.offset + each.offset + wobble)
  @trail.expected_up_to(progress, reading).likeliest(own)
}

fn Tracker.note_rest(edit self, reading: Reading, own: Approach, passes: [Approach]) {
  edit rest = @rest else return
  rest.note_own_pass(reading, own, passes)
  if rest.is_certain() and @reappearance is none { @rest = none }
}

// Takes a reading that doesn't fit the pass where the walker rested. Once a later one has fit for
// over `grace`, this has them looked for as if they'd only now turned up.
fn Tracker.waits_for_later_pass(
  edit self,
  reading: Reading,
  passes: [Approach],
  grace: Duration,
) -> Bool {
  edit rest = @rest else return false
  later = passes.filter(each => rest.is_later(each))
  if later.is_empty() { return false }

  @departure.call_off()
  if not rest.note_later_pass(reading, grace) { return true }

  if not later.all(each => rest.rules_out(each, reading)) {
    @trail.forget_since(rest.lost)
    @reappearance = reading
  }

  @rest = none
  false
}

// Returns how far along their own pass a walker is going, while a later one still fits as well.
pub fn Tracker.likely_along(self) -> Meters? {
  rest = try @rest
  if @reappearance is not none and rest.is_going_on { rest.along } else { none }
}

// Returns the passes that the walker may be put on. While they may only have rested, that's none
// beyond their own, even if it's likelier.
fn Tracker.possible_passes(
  edit self,
  route: Route,
  reading: Reading,
  reach: Int,
  nearby: [Approach],
) -> List<Approach> {
  claim every spot in result { nearby.has(spot) }

  if @reappearance is none { return nearby }
  rest = @rest else return @disambiguate(route, reading, reach, nearby)

  allowed = nearby.filter(each => not rest.rules_out(each, reading))
  possible = @disambiguate(route, reading, reach, allowed)
  likeliest = @trail.expected(reading).likeliest(possible) else return []
  if rest.is_later(likeliest) { [] } else { possible }
}
