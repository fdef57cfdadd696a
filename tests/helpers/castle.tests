// The routes to the castle, and Market Square, which most walks that are laid out by hand share.

import ./outings { Outing }
import ./town { stop, turn, via }
import /src/landmarks { Landmark }
import /src/route { Route, Waypoint }
import /src/stops { Stop }

// Starts up High Street from the town's center, and goes on by `rest`.
pub fn by_high_street(rest: [Waypoint], landmarks: [Landmark] = []) -> Route {
  Route.new([via(0, 0, "High Street")] + rest, "the castle", landmarks)
}

// The same, after a right turn onto Mill Lane at (0, 200).
pub fn by_mill_lane(rest: [Waypoint], landmarks: [Landmark] = []) -> Route {
  by_high_street([turn(0, 200, :right, "Mill Lane")] + rest, landmarks)
}

// Ends `east` meters along Mill Lane.
pub fn to_the_castle(east: Int = 200, landmarks: [Landmark] = []) -> Route {
  by_mill_lane([via(east, 200)], landmarks)
}

// Turns left onto Gate Walk, `east` meters along Mill Lane, and ends on it.
pub fn by_gate_walk(east: Int = 44, north: Int = 400) -> Route {
  by_mill_lane([turn(east, 200, :left, "Gate Walk"), via(east, north)])
}

// The same, but it goes on from there with a right turn onto the Quay.
pub fn by_the_quay(east: Int, north: Int) -> Route {
  corners = [turn(east, 200, :left, "Gate Walk"), turn(east, north, :right, "Quay")]
  by_mill_lane(corners + [via(300, north)])
}

// It's around the corner of Mill Lane, which leaves it at (40, 200).
pub fn market_square(lines: [Text] = []) -> Stop {
  Stop { ..stop("Market Square", 0, 200), sentences: lines }
}

pub const way_on = "When you're ready, leave by Mill Lane, heading east."

pub fn through_square(route: Route, lines: [Text] = []) -> Outing {
  Outing(route, [market_square(lines)])
}

// Each is different, and 100 characters long.
pub fn sentences(count: Size) -> List<Text> {
  List.filled_by(count, index => "{index}".pad_end(100, '.'))
}
