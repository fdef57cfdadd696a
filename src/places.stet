// Where a reading puts the walker on their route, and how far off it may be.

import ./fixes { Accuracy }
import ./geo { Meters, Point }
import ./route { Approach, Route }

pub data Place {
  along: Meters,
  // The farthest that any reading has put them on this route. All turns up to there are passed.
  progress: Meters,
  // How far along they'd be on the last pass of the route that can't be ruled out.
  last_pass: Meters,
  // How far they've been as a visitor, though it's no progress. It's 0 where that's left aside.
  ventured: Meters = 0,
  point: Point,
  accuracy: Accuracy,
  // The time since they were last put on the route.
  gap: Duration,
}

// No turn up to here is surely ahead of the walker.
pub fn Place.may_have_reached(self) -> Meters { max(@last_pass, @ventured) }

// `departed` means that it's time to ask for a new route.
pub type Sighting = on_route(Place) | unsure | departed

// A route is a line down the middle of a street, and the walker may be this far to one side.
pub const street_width = 15

// How many meters of the route a walker may skip without leaving it. If there were no limit,
// setting out the wrong way around a loop would count as finishing it.
pub const longest_shortcut = 100

// A device's true error is over its stated accuracy about a third of the time, but seldom double.
pub fn leeway(accuracy: Accuracy) -> Int { street_width + 2 * accuracy }

// Whether a fix is no more than 15 meters plus twice its accuracy from the route, at a spot that's
// `along` it.
pub spec fn is_near(route: Route, point: Point, accuracy: Int, along: Int) -> Bool {
  any spot: Approach {
    spot.along == along and spot.offset <= 15 + 2 * accuracy and route.is_measured_from(point, spot)
  }
}

// Whether a fix is more than 15 meters plus twice its accuracy from all of the route.
pub spec fn is_clear(route: Route, point: Point, accuracy: Int) -> Bool {
  every spot: Approach {
    if route.is_measured_from(point, spot) { spot.offset > 15 + 2 * accuracy }
  }
}
