// One visit to a stop, from the walker's stepping into its circle until they leave.

import ./arrivals
import ./directions { reminder_distance }
import ./fixes { Accuracy, Reading, wobble }
import ./geo { Circle, Meters, Point }
import ./places { Place, Sighting, leeway, longest_shortcut }
import ./route { Route, Stretch }

// The route has to be in the circle within this many meters of the walker's progress.
const stretch_range = 30

const fixes_needed = 2

// A walker has gone elsewhere if their fix has moved this many meters more than it can err.
const elsewhere = 10

// A stop's circle, and where the route leaves it.
pub data Ground {
  circle: Circle,
  way_out: Meters,
  exit: Point,
  // The turns up to here aren't told. It's the way out, unless the visit began beyond that.
  passed: Meters,
} where way_out <= passed

// Returns none if a walker who has got this far can't visit the circle.
pub fn Ground.of(route: Route, circle: Circle, progress: Meters) -> Ground? {
  way_out = try route.way_out(circle, progress, stretch_range)
  Ground { circle, way_out, exit: route.point_at(way_out), passed: max(way_out, progress) }
}

// Returns how far along the route a visitor is, by the meters that they have to go to the way out.
// Unlike a place's own, this can be before the route's start.
pub fn Ground.along(self, place: Place) -> Int {
  if place.along > @way_out { place.along } else { @way_out - @exit.distance(place.point) }
}

// Returns how much of the route has no turn that's still ahead of a visitor.
pub fn Ground.behind(self, place: Place) -> Meters { max(@passed, place.along) }

// Returns a visitor's spot on a later street than the way on's, if their fix shows that they've
// left that one behind. A street that's more than a shortcut away doesn't count.
pub fn Ground.later_street(self, route: Route, place: Place) -> Meters? {
  claim if place.along <= @way_out and @circle.has(place.point) { result is none }
  claim if result is some(along) {
    route.first_leg_after(along) > route.first_leg_after(@way_out)
  }

  leg = route.leg_at(@way_out)
  corner = (try route.legs.get(leg + 1)).at
  if @circle.has(place.point) and not @is_back_in(route, place) { return none }

  to = @after_shortcut(route, max(place.along, @way_out))
  nearest = route.nearest(place.point, route.legs[leg].at, to)
  if nearest.along > corner { return nearest.along }
  if route.is_beyond(leg, place.point, place.accuracy) { corner } else { none }
}

// Returns how far the longest shortcut leads, since the route in the circle doesn't count.
fn Ground.after_shortcut(self, route: Route, from: Meters) -> Meters {
  min(from + longest_shortcut + route.meters_in(@circle, from, longest_shortcut), route.length)
}

// Whether a visitor is on a part of the route that has come back into the circle.
fn Ground.is_back_in(self, route: Route, place: Place) -> Bool {
  spot = route.point_at(place.along)
  place.along > @way_out
    and @circle.has(spot)
    and spot.distance(place.point) <= place.accuracy + wobble
}

// Whether the route goes well into the circle, and comes back out near the walker's progress.
pub fn Ground.doubles_back(self, route: Route, progress: Meters, accuracy: Accuracy) -> Bool {
  @way_out - progress > 2 * @exit.distance(route.point_at(progress)) + 4 * (accuracy + wobble)
}

pub type Visit {
  pub readonly stop: Size,
  pub readonly ground: Ground,
  // Whether its route or its way out is new, so that it opens and ends with a direction.
  pub readonly is_new: Bool,
  // How many fixes in a row have been clear of the circle, on the route beyond the way out.
  pub readonly fixes_out: Size = 0,
  // And how many have been at the route's end, which may be too near for any to be clear.
  pub readonly fixes_at_end: Size = 0,
  // Whether the walker came in by the way out, and hasn't yet turned toward it again.
  pub readonly is_going_in: Bool,
  rearmost: Int,
  // The way out, or the farthest that they've come back from to resume the visit.
  pub readonly reached: Meters,
  // The last stretch that's back in the circle, of those that they may go straight to.
  way_back: Stretch? = none,
  // The most that they've gone away from the way out, since there was one.
  pub readonly meters_back: Meters = 0,
  least_to_exit: Meters? = none,
  // Where they were last told of a turn, on this visit.
  warned_at: Place? = none,
}

pub fn Visit.new(stop: Size, ground: Ground, is_new: Bool, is_going_in: Bool) -> Visit {
  Visit { stop, ground, is_new, is_going_in, rearmost: ground.way_out, reached: ground.way_out }
}

// Whether it's to one of the server's stops, whose circles these are.
pub spec fn Visit.is_among(self, circles: [Circle]) -> Bool {
  @stop < circles.size and identical(@ground.circle, circles[@stop])
}

// Returns a visit that had ended, for a walker who has come back from `progress`. If it was only
// `cut_short`, its bearings are still to come.
pub fn Visit.resumed(self, route: Route, progress: Meters, cut_short: Bool) -> Visit {
  // The route itself may have led them back in.
  from = max(progress - stretch_range, @last_way_out())
  Visit {
    ..self,
    is_new: @is_new and cut_short,
    fixes_out: 0,
    fixes_at_end: 0,
    reached: max(@reached, progress),
    way_back: route.way_back(@ground.circle, from, progress + stretch_range) else @way_back,
    warned_at: none,
  }
}

fn Visit.last_way_out(self) -> Meters { @way_back?.to else @ground.way_out }

// Takes the sighting of each reading that's no jump.
pub fn Visit.note(edit self, route: Route, sighting: Sighting) {
  :on_route(place) = sighting else {
    (@fixes_out, @fixes_at_end) = (0, 0)
    return
  }

  along = @ground.along(place)
  @rearmost = min(@rearmost, along)
  if along - @rearmost > place.accuracy + wobble { @is_going_in = false }

  if @way_back is not none {
    to_exit = @ground.exit.distance(place.point)
    least = min(@least_to_exit else to_exit, to_exit)
    (@least_to_exit, @meters_back) = (least, max(@meters_back, to_exit - least))
  }

  // Only a visit tells a turn that has been made before, so one that resumed lasts until after it.
  is_retracing =
    route.first_leg_after(@ground.behind(place)) < route.first_leg_after(place.progress)
  margin = if is_retracing { leeway(place.accuracy) } else { place.accuracy }
  is_out = along > @ground.way_out and not @ground.circle.has(place.point, margin)
  @fixes_out = if is_out { @fixes_out + 1 } else { 0 }

  is_at_end = not @is_going_in and arrivals.has_crossed_to_end(route, @ground, place)
  @fixes_at_end = if is_at_end { @fixes_at_end + 1 } else { 0 }
}

// Lets the walker skip the next short stretch outside, if its first corner is among the `told`
// legs. If it has no corner, they have to come as near to it as for a reminder.
pub fn Visit.note_told(edit self, route: Route, told: Size, place: Place) {
  way_out = @last_way_out()
  back = route.way_back(@ground.circle, way_out, way_out + longest_shortcut) else return
  corner = route.first_leg_after(way_out)
  is_known = if corner < route.first_leg_after(back.from) {
    corner < told
  } else {
    way_out - @ground.along(place) <= reminder_distance + place.accuracy
  }

  if is_known { @way_back = back }
}

// Whether a spot beyond the way out is in the circle, and the walker may go straight there.
pub fn Visit.may_skip_to(self, route: Route, along: Meters) -> Bool {
  back = @way_back else return false
  @ground.way_out < along <= back.to and @ground.circle.has(route.point_at(along), wobble)
}

// Returns how much of the route a visitor needn't hear of, from where they are.
pub fn Visit.skipped(self, route: Route, place: Place) -> Meters {
  back = if @may_skip_to(route, place.along) { @way_back?.from else 0 } else { 0 }
  max(@ground.way_out, min(place.along, max(@reached, back)))
}

// The most that can be.
pub spec fn Visit.skippable(self) -> Int {
  max(max(@ground.way_out, @reached), @way_back?.from else 0)
}

// Returns how far along the route a visitor could be, who was last put `along` it and may since
// have gone `meters`. They're as good as at the way out, or as far as they've been, and they skip
// any later part of the route that's in the circle.
pub fn Visit.reach(self, route: Route, along: Meters, meters: Int) -> Int {
  from = max(@reached, along)
  from + meters + route.meters_in(@ground.circle, from, meters + longest_shortcut)
}

// Returns where the pass of the route ends that a visitor is on, `along` it. That's where it goes
// beyond a reading's leeway from the circle, or after a shortcut if it keeps near.
pub fn Visit.end_of_pass(self, route: Route, along: Meters, reading: Reading) -> Meters {
  (circle, from) = (@ground.circle, max(max(@reached, @last_way_out()), along))
  surroundings = Circle { ..circle, radius: circle.radius + F64(leeway(reading.accuracy)) }
  min(route.way_out(surroundings, from, 0) else route.length, @ground.after_shortcut(route, from))
}

pub fn Visit.is_over(self) -> Bool { @fixes_out >= fixes_needed }

pub fn Visit.note_warning(edit self, place: Place) { @warned_at = place }

pub fn Visit.has_told_a_turn(self) -> Bool { @warned_at is not none }

// Whether any turn that the walker has been told of was before the visit, or they've since gone
// back to look around. A stray may also have set it off.
pub fn Visit.has_drawn_back(self, place: Place) -> Bool {
  warned = @warned_at else return true
  @ground.along(place) < @ground.along(warned)
    and warned.point.distance(place.point) > warned.accuracy + place.accuracy + elsewhere
}
