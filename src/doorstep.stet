// Notices a walker who waits at the door, having cut the corner of a short last street.

import ./directions { reminder_distance }
import ./fixes { Reading, same_place }
import ./places { Place }
import ./route { Route }

const short_street = 20

// Meters from the route's end, in a straight line.
const door_range = 15

const wait = 10s
const fixes_needed = 3

pub type Doorstep {
  // How many fixes in a row have been at the door, and since when.
  pub readonly fixes: Size = 0,
  since: Duration = 0s,
  // Whether a later fix has borne out the last turn's reminder, which a stray may have set off.
  is_expected: Bool = false,
}

pub fn Doorstep.new() -> Doorstep { Doorstep {} }

// Takes each reading that's acted on, and returns whether the walker has waited long enough.
pub fn Doorstep.note(edit self, route: Route, reading: Reading) -> Bool {
  is_short = route.legs.size > 1 and route.length - last_turn(route) <= short_street
  if not (is_short and route.distance_to_end(reading.point) <= door_range) {
    @fixes = 0
    return false
  }

  if @fixes == 0 { @since = reading.time }
  @fixes = min(@fixes + 1, fixes_needed)
  @is_expected and @fixes == fixes_needed and reading.time - @since >= wait
}

// Takes each place that the walker is put at after the last turn's reminder.
pub fn Doorstep.note_approach(edit self, route: Route, place: Place) {
  // All the turns of a very small round tour can be told at its start.
  is_setting_out =
    route.distance_to_end(route.legs[0].start) == 0 and place.along < route.length / 2
  is_borne_out = last_turn(route) - place.along <= reminder_distance + place.accuracy
    or F64(place.progress - place.along) < same_place
  @is_expected = not is_setting_out and (@is_expected or is_borne_out)
}

fn last_turn(route: Route) -> Int { route.legs[route.legs.size - 1].at }
