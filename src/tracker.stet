// Follows a walker along one route.

import ./fixes { Accuracy, Reading }
import ./geo { Meters, Point }
import ./route { Approach, Route }

// Where a reading puts the walker.
pub data Place {
  along: Meters,
  // The farthest that any reading has put them on this route. All turns up to there are passed.
  progress: Meters,
  point: Point,
  accuracy: Accuracy,
}

pub type Sighting = on_route(Place) | unsure

// A route is a line down the middle of a street, and the walker may be this far to one side.
const street_width = 15

// How many meters of the route a walker may skip without leaving it. If there were no limit,
// setting out the wrong way around a loop would count as finishing it.
const longest_shortcut = 100

pub type Tracker {
  pub readonly progress: Meters = 0,
  // How far the walker has got even if every reading erred forward.
  sure_progress: Int = 0,
  last_on_route: Reading? = none,
}

pub fn Tracker.new() -> Tracker { Tracker {} }

pub fn Tracker.track(edit self, route: Route, reading: Reading) -> Sighting {
  reach = @progress + (@last_on_route.map(last => last.reach(reading)) else longest_shortcut)
  approach = @best_approach(route, reading, reach + longest_shortcut) else return :unsure
  if approach.along > reach { return :unsure }

  @progress = max(@progress, approach.along)
  @sure_progress = max(@sure_progress, approach.along - reading.accuracy)
  @last_on_route = reading
  :on_route(Place {
    along: approach.along,
    progress: @progress,
    point: reading.point,
    accuracy: reading.accuracy,
  })
}

// Returns the likeliest place on the route, or none if the reading is off it or well behind.
fn Tracker.best_approach(self, route: Route, reading: Reading, limit: Int) -> Approach? {
  // A device's true error is over its stated accuracy about a third of the time, but seldom double.
  tolerance = street_width + 2 * reading.accuracy
  route.approaches(reading.point, @sure_progress - tolerance, limit)
    .filter(approach => approach.offset <= tolerance)
    .min_by(approach => @unlikeliness(approach, reading.accuracy))
}

// Where a route doubles back, the nearer pass is likelier until the walker plainly goes backward.
fn Tracker.unlikeliness(self, approach: Approach, accuracy: Accuracy) -> Int {
  ahead = max(approach.along - @progress, 0)
  behind = max(@sure_progress - accuracy - approach.along, 0)
  4 * (approach.offset + behind) + ahead
}
