// Tells a real departure from a wandering fix.

import ./fixes { Reading, wobble }
import ./geo { Meters, Point }
import ./places { Sighting, leeway, street_width }
import ./route { Route }
import ./streaks { Streak, extra_patience, long_patience }
import ./trails { Trail }

// Readings that have fallen behind the walker's progress, and haven't come forward again.
type Retreat { streak: Streak, rearmost: Meters }

// The signs so far that the walker has left the route.
pub type Departure {
  // Whether they have departed, and not come back.
  pub readonly has_left: Bool = false,
  off_route: Streak? = none,
  retreat: Retreat? = none,
}

// There are no signs when a route begins, and whenever the walker is put on it.
pub fn Departure.new() -> Departure { Departure {} }

// How many fixes in a row have counted toward a departure.
pub spec fn Departure.strikes(self) -> Int {
  max(@far_strikes(), @retreat?.streak.positions else 0)
}

// How many of them were farther off than a fix wanders.
pub spec fn Departure.far_strikes(self) -> Int {
  if @off_route is some(streak) { streak.positions } else { 0 }
}

pub spec fn Departure.has_no_doubt(self) -> Bool { @off_route is none and @retreat is none }

pub spec fn Departure.agrees_but_for_strikes(self, other: Departure) -> Bool {
  identical(self, Departure { ..other, off_route: @off_route })
}

// When the fixes that have counted toward a departure will have lasted long enough.
pub spec fn Departure.deadline(self) -> Duration? { @off_route?.ends }

// Whether they've gone back for so long that a later pass of the route may not count.
pub spec fn Departure.is_going_back(self, now: Duration) -> Bool {
  @retreat is some(retreat) and retreat.streak.is_convincing(now)
}

// The last position that counted toward a departure.
pub spec fn Departure.last_strike(self) -> Point? { (try @off_route).latest }

pub spec fn Departure.is_new_position(self, point: Point) -> Bool {
  not (@last_strike() is some(last) and last.distance(point) == 0)
}

// Whether a position has been counted, and it's still too soon to ask for a route.
pub spec fn Departure.has_counted(self, before: Departure, point: Point, now: Duration) -> Bool {
  ends = @deadline() else return false
  identical(@last_strike(), some(point))
    and @far_strikes() == min(before.far_strikes() + 1, 3)
    and (before.deadline() is none or before.deadline() == ends)
    and (@far_strikes() < 3 or now < ends)
}

// Forgets the readings that have counted. A walker who has left isn't back until they're placed.
pub fn Departure.call_off(edit self) { (@off_route, @retreat) = (none, none) }

// Counts a reading that's off the route, or well behind, toward a departure.
pub fn Departure.note_astray(edit self, route: Route, trail: Trail, reading: Reading) -> Sighting {
  if @spot_behind(route, trail, reading) is some(along) and along >= trail.wander_limit(reading) {
    if reading.is_jump { return :unsure }
    @note_wander(trail, reading, along)
  } else {
    @note_off_route(trail, reading)
  }

  if edit @retreat is some(retreat) { retreat.streak = retreat.streak.extended(reading) }
  @judge(reading)
}

// The same for a visitor. Any way that they leave is to the side, so there's no extra wait.
pub fn Departure.note_aside(edit self, trail: Trail, reading: Reading) -> Sighting {
  @note_off_route(trail, reading)
  @judge(reading)
}

fn Departure.judge(edit self, reading: Reading) -> Sighting {
  if not @is_convincing(reading.time) { return :unsure }

  // If no route comes, this new streak asks again.
  @off_route = Streak { ends: reading.time + long_patience }
  @retreat = none
  @has_left = true
  :departed
}

fn Departure.is_convincing(self, now: Duration) -> Bool {
  (@off_route is some(streak) and streak.is_convincing(now))
    or (@retreat is some(retreat) and retreat.streak.is_convincing(now - extra_patience))
}

// Someone who has turned back keeps going or stands, while a wandering fix soon comes forward.
fn Departure.note_wander(edit self, trail: Trail, reading: Reading, along: Meters) {
  @off_route = none
  @retreat = if @retreat is some(retreat) and retreat.goes_on_to(along) {
    Retreat { ..retreat, rearmost: min(retreat.rearmost, along) }
  } else {
    Retreat { streak: Streak(trail, reading), rearmost: along }
  }
}

fn Retreat.goes_on_to(self, along: Meters) -> Bool { along <= @rearmost + wobble }

fn Departure.note_off_route(edit self, trail: Trail, reading: Reading) {
  // Any time that they spent going back counts too.
  ends = Streak(trail, reading).ends
  begun = @off_route else Streak { ends: min(ends, @retreat?.streak.ends else ends) }

  // A walker who has left may well stand still to wait for their route, so a repeat counts too.
  latest: Point? = if @has_left { none } else { begun.latest }
  @off_route = Streak { ..begun, latest }.extended(reading)
}

// In the extra time that they get, someone who's going back may pass a later part of the route.
// That's no return to it.
pub fn Departure.keeps_going_back(self, route: Route, trail: Trail, reading: Reading) -> Bool {
  @retreat is some(retreat)
    and retreat.streak.is_convincing(reading.time)
    and @spot_behind(route, trail, reading) is some(along)
    and retreat.goes_on_to(along)
}

// Returns how far along the route a reading is, if it's too far back to place the walker. They have
// to have been seen going back, or a wrong turn that leads past an earlier street would count.
fn Departure.spot_behind(self, route: Route, trail: Trail, reading: Reading) -> Meters? {
  if @has_left or trail.along >= trail.progress - wobble { return none }

  from = trail.wander_limit(reading) - street_width
  passes = route.approaches(reading.point, from, trail.rear_limit(reading) - 1)
  nearest = try passes.min_by(each => each.offset)

  // Someone who's about as far aside by the time that they fall behind is on a side street.
  aside = if @retreat is none { street_width + reading.accuracy } else { leeway(reading.accuracy) }
  if nearest.offset <= aside { nearest.along } else { none }
}
