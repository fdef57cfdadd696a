// A town for the tests, in which a place is so many meters east and north of its center.

import /src/fixes { Fix }
import /src/geo { Point, Position }
import /src/landmarks { Landmark }
import /src/route { Route, Turn, Waypoint }
import /src/stops { Stop }
import /src/stories { Story }

// Meters east and north of the town's center.
pub type Spot = (F64, F64)

pub fn meters_apart(one: Spot, other: Spot) -> F64 { (one.0 - other.0).hypot(one.1 - other.1) }

const meters_per_degree = 111_194.93

pub fn exact_place(east: F64, north: F64) -> Position {
  Position {
    latitude: 50.0 + north / meters_per_degree,
    longitude: 14.0 + east / (meters_per_degree * 50.0.to_radians().cos()),
  }
}

pub fn spot_of(position: Position) -> (F64, F64) {
  (
    (position.longitude - 14.0) * meters_per_degree * 50.0.to_radians().cos(),
    (position.latitude - 50.0) * meters_per_degree,
  )
}

pub fn place(east: Int, north: Int) -> Position { exact_place(F64(east), F64(north)) }

pub fn point(east: Int, north: Int) -> Point {
  Point.of(place(east, north)) else panic("the town is on the Earth")
}

pub fn via(east: Int, north: Int, street: Str = "") -> Waypoint {
  Waypoint { position: place(east, north), street }
}

pub fn turn(east: Int, north: Int, way: Turn, street: Str = "") -> Waypoint {
  Waypoint { position: place(east, north), turn: way, street }
}

pub fn junction(east: Int, north: Int) -> Waypoint {
  Waypoint { ..via(east, north), is_junction: true }
}

pub fn landmark(name: Str, east: Int, north: Int, visible_range: Int = 100) -> Landmark {
  Landmark { name, position: place(east, north), visible_range: F64(visible_range) }
}

pub fn story(east: Int, north: Int, sentences: [Str]) -> Story {
  Story { position: place(east, north), radius: 30.5, sentences: sentences.map(each => "{each}") }
}

pub fn stop(name: Str, east: Int, north: Int, radius: Int = 40) -> Stop {
  Stop { name, position: place(east, north), radius: F64(radius) }
}

// Goes 200 meters north, 200 east and 200 north.
pub fn zigzag() -> Route {
  waypoints = [
    via(0, 0, "High Street"),
    turn(0, 200, :right, "Mill Lane"),
    turn(200, 200, :left, "Castle Hill"),
    via(200, 400),
  ]

  Route.new(waypoints, "the castle")
}

// Goes clockwise around a block of 300 meters, and ends where it starts.
pub fn round_block() -> Route {
  corners = [turn(0, 300, :right), turn(300, 300, :right), turn(300, 0, :right)]
  Route.new([via(0, 0)] + corners + [via(0, 0)], "the shop")
}

pub fn fix(second: Int, east: Int, north: Int, accuracy: Int = 5) -> Fix {
  Fix { time_ms: second * 1000, position: place(east, north), accuracy: F64(accuracy) }
}
