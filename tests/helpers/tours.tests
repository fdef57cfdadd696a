// Draws random tours, with side streets, landmarks and stories.

import random
import ./town { Spot }
import /src/landmarks { Landmark }
import /src/route { Route, Waypoint }
import /src/stories { Story }

pub const turn_count = 12
pub const sentence_count = 4

// `at` is its distance along the route, and `street` is the one that leads on from it.
pub data Corner { east: Int, north: Int, at: Int, street: Text }

pub fn Corner.spot(self) -> Spot { (F64(@east), F64(@north)) }

pub data Sight { spot: Spot, landmark: Landmark }

// The first and last corners are the start and the end. A junction is any corner but the start, or
// a side street.
pub data Tour {
  corners: List<Corner>,
  junctions: List<Spot>,
  sights: List<Sight>,
  route: Route,
  stories: List<Story>,
}

// A route that goes north by jogs to the east or west, past side streets and landmarks, with a
// story at every third corner. Its streets have `name` and a number.
pub fn Tour.new(edit rng: random.Rng, from: (Int, Int) = (0, 0), name: Str = "Street") -> Tour {
  start = Corner { east: from.0, north: from.1, at: 0, street: "{name} 00" }
  var waypoints: List<Waypoint> = [town.via(start.east, start.north, start.street)]
  var corners: List<Corner> = [start]
  var junctions = List<Spot>(), sights = List<Sight>(), stories = List<Story>(), side = 1
  for index in 1..=turn_count + 1 {
    last = corners[index - 1]
    length = if rng.chance(0.3) { rng.between(10, 30) } else { rng.between(30, 200) }
    is_northward = index % 2 == 1
    if is_northward {
      side = if rng.chance(0.5) { 1 } else { -1 }
    }

    (eastward, northward) = if is_northward { (0, 1) } else { (side, 0) }
    if rng.chance(0.4) {
      gone = rng.between(1, length - 1)
      (east, north) = (last.east + eastward * gone, last.north + northward * gone)
      waypoints.push(town.junction(east, north))
      junctions.push((F64(east), F64(north)))
    }

    (east, north) = (last.east + eastward * length, last.north + northward * length)
    is_right = is_northward == (side == 1)
    corner = Corner { east, north, at: last.at + length, street: "{name} {index.zero_pad(2)}" }
    waypoints.push(town.turn(east, north, if is_right { :right } else { :left }, corner.street))
    junctions.push(corner.spot())
    for _ in 0..rng.below(3) { sights.push(Sight.near(corner, edit rng)) }
    corners.push(corner)
    if index % 3 == 0 {
      sentences = List.filled_by(sentence_count, _ => "Word ".repeat(rng.between(3, 50)))
      stories.push(Story { position: town.place(east, north), radius: 60.0, sentences })
    }
  }

  route = Route.new(waypoints, "", sights.map(sight => sight.landmark))
  Tour { corners, junctions, sights, route, stories }
}

// With so few names, a landmark often has a namesake nearby.
const sight_names: List<Text> = [
  "the bank", "the chapel", "the fountain", "the kiosk", "the mill", "the stone fountain",
  "the stone mill", "the river-bank", "the millpond",
]

fn Sight.near(corner: Corner, edit rng: random.Rng) -> Sight {
  (east, north) = (corner.east + rng.between(-22, 22), corner.north + rng.between(-22, 22))
  name = sight_names[rng.below(sight_names.size)]
  var landmark = town.landmark(name, east, north, rng.between(10, 150))
  if rng.chance(0.4) { landmark.facing = rng.float() * 360.0 }
  Sight { spot: (F64(east), F64(north)), landmark }
}

// Returns the place that's `along` the route, for a walker who goes straight on at `last_corner`.
pub fn Tour.place(self, along: F64, last_corner: Int) -> Spot {
  end = @corners[..last_corner].find_where(corner => F64(corner.at) > along) else last_corner
  (from, to) = (@corners[end - 1], @corners[end])
  fraction = (along - F64(from.at)) / F64(to.at - from.at)
  (
    F64(from.east) + F64(to.east - from.east) * fraction,
    F64(from.north) + F64(to.north - from.north) * fraction,
  )
}

pub fn Tour.distance_from(self, spot: Spot) -> F64 {
  var least = F64.infinity()
  for index in 1..@corners.size {
    (from, to) = (@corners[index - 1], @corners[index])
    east = spot.0 - spot.0.clamp(F64(min(from.east, to.east)), F64(max(from.east, to.east)))
    north = spot.1 - spot.1.clamp(F64(from.north), F64(to.north))
    least = min(least, (east * east + north * north).sqrt())
  }

  least
}
