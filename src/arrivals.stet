// Decides when a walker has arrived. The route's *end* is measured along the route, and the *door*
// is that same spot, measured in a straight line.

import ./directions { Announcer, reminder_distance }
import ./fixes { Reading, same_place }
import ./places { Place, Sighting }
import ./route { Route }
import ./visits { Ground, Visit }

// The three ways to arrive.
pub type Arrival =
  // The walker has followed the route to its end.
  | walked
  // A visitor has crossed a stop to the end, which is too near for the visit to be over first.
  | crossed(Ground, Place)
  // They've cut the corner of a short last street, and stood at the door for a while.
  | waited

// Meters from the end, or from the door.
pub const arrival_distance = 15

const fixes_to_cross = 2

const short_street = 20
const wait = 10s
const fixes_to_wait = 3

// Takes each reading that's no jump, with its sighting, and returns how the walker has arrived.
pub fn judge(
  edit doorstep: Doorstep,
  route: Route,
  announcer: Announcer,
  visit: Visit?,
  reading: Reading,
  sighting: Sighting,
) -> Arrival? {
  spec is_at_door = route.distance_to_end(reading.point) <= 15
  spec last = route.legs.size - 1

  claim doorstep.fixes <= if is_at_door { (old doorstep).fixes + 1 } else { 0 }
  claim if result is some(:waited) {
    is_at_door
      and (old doorstep).fixes >= 2
      and last > 0
      and route.length - route.legs[last].at <= 20
      and announcer.has_warned_of(last)
  }

  claim if result is some(:walked) {
    visit is none
      and sighting is :on_route(place)
      and route.length - place.along <= 15
      and route.distance_to_end(place.point) <= 15 + place.accuracy
      and every leg in 1..route.legs.size { route.legs[leg].at <= place.progress }
  }

  claim if result is some(:crossed(_, place)) {
    sighting is :on_route(seen) and identical(seen, place) and (visit?.fixes_at_end else 0) >= 2
  }

  // The way on may stand in for the last turn, but not while the walker goes in past the door.
  is_going_in = visit?.is_going_in else false
  is_warned = announcer.has_warned_of(route.legs.size - 1) and not is_going_in
  if is_warned and sighting is :on_route(place) { doorstep.note_approach(route, place) }
  has_waited = doorstep.note(route, reading)
  if has_waited and is_warned and sighting is not :departed { return :waited }

  :on_route(place) = sighting else return none
  match visit {
    none if has_walked_to_end(route, announcer, place) => :walked
    some(current) if current.fixes_at_end >= fixes_to_cross => :crossed(current.ground, place)
    else => none
  }
}

fn has_walked_to_end(route: Route, announcer: Announcer, place: Place) -> Bool {
  route.first_leg_after(place.progress) == route.legs.size
    and route.length - place.along <= arrival_distance
    and may_be_at_door(route, place)
    and not announcer.owes_reminder(route, place)
}

// A visit counts the readings in a row for which this is true.
pub fn has_crossed_to_end(route: Route, ground: Ground, place: Place) -> Bool {
  claim if result { can_arrive_by_crossing(route, place) }

  // A fix in the circle isn't around a corner beyond the way out, unless the route ends back
  // inside.
  if last_turn(route) > ground.way_out
      and ground.circle.has(place.point)
      and not ground.circle.has(route.point_at(route.length)) {
    return false
  }

  last_turn(route) <= place.progress
    and route.length - ground.along(place) <= arrival_distance
    and may_be_at_door(route, place)
}

// Every turn is passed, and the fix is near both the end and the door.
pub spec fn can_arrive_by_crossing(route: Route, place: Place) -> Bool {
  route.legs[route.legs.size - 1].at <= place.progress
    and places.is_near(route, place.point, place.accuracy, route.length)
    and route.distance_to_end(place.point) <= 15 + place.accuracy
}

// A fix that's level with the route's end may still be on another street.
fn may_be_at_door(route: Route, place: Place) -> Bool {
  route.distance_to_end(place.point) <= arrival_distance + place.accuracy
}

// Notices a walker who waits at the door.
pub type Doorstep {
  // How many fixes in a row have been at the door, and since when.
  pub readonly fixes: Size = 0,
  since: Duration = 0s,
  // Whether a later fix has borne out the last turn's reminder, which a stray may have set off.
  is_expected: Bool = false,
}

pub fn Doorstep.new() -> Doorstep { Doorstep {} }

// Takes each reading that's acted on, and returns whether the walker has waited long enough.
fn Doorstep.note(edit self, route: Route, reading: Reading) -> Bool {
  is_short = route.legs.size > 1 and route.length - last_turn(route) <= short_street
  if not (is_short and route.distance_to_end(reading.point) <= arrival_distance) {
    @fixes = 0
    return false
  }

  if @fixes == 0 { @since = reading.time }
  @fixes = min(@fixes + 1, fixes_to_wait)
  @is_expected and @fixes == fixes_to_wait and reading.time - @since >= wait
}

// Takes each place that the walker is put at after the last turn's reminder.
fn Doorstep.note_approach(edit self, route: Route, place: Place) {
  // All the turns of a very small round tour can be told at its start.
  is_setting_out =
    route.distance_to_end(route.legs[0].start) == 0 and place.along < route.length / 2
  is_borne_out = last_turn(route) - place.along <= reminder_distance + place.accuracy
    or F64(place.progress - place.along) < same_place
  @is_expected = not is_setting_out and (@is_expected or is_borne_out)
}

fn last_turn(route: Route) -> Int { route.legs[route.legs.size - 1].at }
