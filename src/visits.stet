// One visit to a stop, from the walker's stepping into its circle until they leave.

import ./geo { Circle, Meters, Point }
import ./route { Route }
import ./tracker { Place, Sighting }

// The route has to be in the circle within this many meters of the walker's progress.
const stretch_range = 30

const fixes_needed = 2

// A stop's circle, and where the route leaves it.
pub data Ground { circle: Circle, way_out: Meters, exit: Point }

// Returns none if a walker who has got this far can't visit the circle.
pub fn Ground.of(route: Route, circle: Circle, progress: Meters) -> Ground? {
  way_out = try route.way_out(circle, progress, stretch_range)
  Ground { circle, way_out, exit: route.point_at(way_out) }
}

pub type Visit {
  pub readonly stop: Size,
  pub readonly ground: Ground,
  // Whether its route or its way out is new, so that it opens and ends with a direction.
  pub readonly is_new: Bool,
  // How many fixes in a row have been clear of the circle, on the route beyond the way out.
  pub readonly fixes_out: Size = 0,
}

pub fn Visit.new(stop: Size, ground: Ground, is_new: Bool) -> Visit {
  Visit { stop, ground, is_new }
}

// Takes the sighting of each reading that's no jump.
pub fn Visit.note(edit self, sighting: Sighting) {
  is_out = sighting is :on_route(place)
    and place.along > @ground.way_out
    and not @ground.circle.has(place.point, place.accuracy)
  @fixes_out = if is_out { @fixes_out + 1 } else { 0 }
}

pub fn Visit.is_over(self) -> Bool { @fixes_out >= fixes_needed }
