// Random tours, and devices that report a walker's place on one.

import random
import /src/fixes { Fix }
import /src/route { Route, Waypoint }
import /src/stories { Story }
import /src/town

pub const turn_count = 12
pub const sentence_count = 4

// `at` is its distance along the route.
pub data Corner { east: Int, north: Int, at: Int }

pub data Tour { corners: List<Corner>, route: Route, stories: List<Story> }

pub fn street(corner: Int) -> Text { "Street {corner.zero_pad(2)}" }

// A route that goes north by jogs to the east or west, with a story at every third corner.
pub fn Tour.new(edit rng: random.Rng) -> Tour {
  var corners: List<Corner> = [Corner { east: 0, north: 0, at: 0 }]
  var waypoints: List<Waypoint> = [town.via(0, 0, street(0))]
  var stories = List<Story>(), side = 1
  for index in 1..=turn_count + 1 {
    last = corners[index - 1]
    length = if rng.chance(0.3) { rng.between(10, 30) } else { rng.between(30, 200) }
    is_northward = index % 2 == 1
    if is_northward {
      side = if rng.chance(0.5) { 1 } else { -1 }
    }

    east = last.east + if is_northward { 0 } else { side * length }
    north = last.north + if is_northward { length } else { 0 }
    is_right = if is_northward { side == 1 } else { east < last.east }

    corners.push(Corner { east, north, at: last.at + length })
    waypoints.push(town.turn(east, north, if is_right { :right } else { :left }, street(index)))
    if index % 3 == 0 {
      sentences = List.filled_by(sentence_count, _ => "Word ".repeat(rng.between(3, 50)))
      stories.push(Story { position: town.place(east, north), radius: 60.0, sentences })
    }
  }

  Tour { corners, route: Route.new(waypoints, ""), stories }
}

// Returns the place that's `along` the route, for a walker who goes straight on at `last_corner`.
pub fn Tour.place(self, along: F64, last_corner: Int) -> (F64, F64) {
  end = @corners[..last_corner].find_where(corner => F64(corner.at) > along) else last_corner
  (from, to) = (@corners[end - 1], @corners[end])
  fraction = (along - F64(from.at)) / F64(to.at - from.at)
  (
    F64(from.east) + F64(to.east - from.east) * fraction,
    F64(from.north) + F64(to.north - from.north) * fraction,
  )
}

pub fn Tour.distance_from(self, spot: (F64, F64)) -> F64 {
  var least = F64.infinity()
  for index in 1..@corners.size {
    (from, to) = (@corners[index - 1], @corners[index])
    east = spot.0 - spot.0.clamp(F64(min(from.east, to.east)), F64(max(from.east, to.east)))
    north = spot.1 - spot.1.clamp(F64(from.north), F64(to.north))
    least = min(least, (east * east + north * north).sqrt())
  }

  least
}

// A device whose error drifts, but stays within its stated accuracy. With no `drift` it's exact.
pub data Device { accuracy: F64, drift: F64 = 0.7, east_error: F64 = 0.0, north_error: F64 = 0.0 }

pub fn Device.fix(edit self, second: Int, truth: (F64, F64), edit rng: random.Rng) -> Fix {
  limit = @accuracy * @drift
  @east_error = (@east_error + rng.normal() * limit / 4.0).clamp(-limit, limit)
  @north_error = (@north_error + rng.normal() * limit / 4.0).clamp(-limit, limit)
  position = town.exact_place(truth.0 + @east_error, truth.1 + @north_error)
  Fix { time_ms: second * 1000, position, accuracy: @accuracy }
}
