// A route, measured so that each place on it is a number of meters from its start.

import ./geo { Circle, Compass, Meters, Point, Position }
import ./landmarks { Landmark, Site }

pub table Turn | words: Str {
  straight_on  | "go straight on"
  bear_left    | "bear left"
  left         | "turn left"
  sharp_left   | "turn sharp left"
  bear_right   | "bear right"
  right        | "turn right"
  sharp_right  | "turn sharp right"
  around       | "turn around"
}

// A point of the route's line.
pub data Waypoint {
  position: Position,
  // What the walker has to be told here. The first and last waypoints need none, and one that's
  // given there only marks a junction.
  turn: Turn? = none,
  // The street that the route goes on by. It's read at the start and at turns, and may be empty.
  street: Text = "",
  // Whether another street or path meets the route here. A turn is a junction anyway.
  is_junction: Bool = false,
}

// A number is a position in the list that was passed in.
pub type BadRoute = too_few_waypoints | bad_waypoint(Size) | bad_landmark(Size)

// The stretch from the start or a turn to the next turn or the end. Only the first has no turn.
pub data Leg { at: Meters, start: Point, waypoint: Size, turn: Turn?, street: Text }

type Vertex { point: Point, at: Meters }

// A route that has been checked and measured. Any number of walkers can be given the same one.
pub type Route {
  vertices: List<Vertex>,
  pub readonly legs: List<Leg>,
  // Every place where the walker could turn, whether or not the route does.
  pub readonly junctions: List<Point>,
  pub readonly sites: List<Site>,
  pub readonly length: Meters,
  pub readonly destination: Text,
} where legs.size >= 1, every index in 1..legs.size { legs[index - 1].at <= legs[index].at }
  claim @vertices.last()?.at == @length

// A heading is taken over this many meters, so that a kink at the curb doesn't decide it.
const heading_span = 15

spec fn Waypoint.is_at(self, point: Point) -> Bool { identical(Point.of(@position), some(point)) }

spec fn has_points_of(vertices: [Vertex], waypoints: [Waypoint]) -> Bool {
  vertices.size == waypoints.size
    and every index, vertex in vertices { waypoints[index].is_at(vertex.point) }
}

// Whether these are the legs that begin at the waypoints before `end`.
spec fn has_legs_of(legs: [Leg], waypoints: [Waypoint], end: Int) -> Bool {
  every index, leg in legs {
    leg.waypoint < min(end, waypoints.size)
      and waypoints[leg.waypoint].is_at(leg.start)
      and leg.street == waypoints[leg.waypoint].street
      and if index == 0 {
        leg.waypoint == 0
      } else {
        leg.waypoint > legs[index - 1].waypoint
          and leg.turn is not none
          and leg.turn == waypoints[leg.waypoint].turn
      }
  }
    and every index in 1..min(end, waypoints.size) {
      if waypoints[index].turn is not none {
        any leg in legs { leg.waypoint == index }
      }
    }
}

spec fn has_junctions_of(junctions: [Point], waypoints: [Waypoint]) -> Bool {
  every waypoint in waypoints {
    if waypoint.is_junction or waypoint.turn is not none {
      any junction in junctions { waypoint.is_at(junction) }
    }
  }
}

// `destination` is the name that's spoken on arrival, and may be empty.
export fn Route.new(waypoints: [Waypoint], destination: Str, landmarks: [Landmark] = []) -> Route
    fails BadRoute {
  // Each leg has its own waypoint's corner, turn and street, in order, and no turn is left out.
  claim if succeeds { has_legs_of(result.legs, waypoints, waypoints.size - 1) }

  // Its line goes through the waypoints, and ends at the last.
  claim if succeeds {
    has_points_of(result.vertices, waypoints)
      and result.length == result.vertices[waypoints.size - 1].at
  }

  // Every junction and landmark is there for a landmark to be checked against.
  claim if succeeds { has_junctions_of(result.junctions, waypoints) }
  claim if succeeds {
    result.sites.size == landmarks.size
      and every index, site in result.sites { site.stands_for(landmarks[index]) }
  }

  if waypoints.size < 2 { fail :too_few_waypoints }

  vertices = measure(waypoints)
  var legs: List<Leg> = [leg_from(0, waypoints, vertices)]
  for index in 1..waypoints.size - 1 {
    if waypoints[index].turn is not none { legs.push(leg_from(index, waypoints, vertices)) }
  }

  var junctions = List<Point>()
  for index, waypoint in waypoints {
    if waypoint.is_junction or waypoint.turn is not none { junctions.push(vertices[index].point) }
  }

  var sites = List<Site>()
  for index, landmark in landmarks { sites.push(Site.of(landmark) else fail :bad_landmark(index)) }

  Route { vertices, legs, junctions, sites, length: vertices[vertices.size - 1].at, destination }
}

fn measure(waypoints: [Waypoint]) -> List<Vertex> fails BadRoute {
  claim if succeeds { has_points_of(result, waypoints) }

  var vertices = List<Vertex>(), length = 0.0
  for index, waypoint in waypoints {
    point = Point.of(waypoint.position) else fail :bad_waypoint(index)
    if vertices.last() is some(previous) { length += previous.point.exact_distance(point) }
    vertices.push(Vertex { point, at: geo.round_meters(length) })
  }

  vertices
}

fn leg_from(index: Size, waypoints: [Waypoint], vertices: [Vertex]) -> Leg {
  require index + 1 < waypoints.size, vertices.size == waypoints.size

  start = vertices[index]
  Leg {
    at: start.at,
    start: start.point,
    waypoint: index,
    turn: if index == 0 { none } else { waypoints[index].turn },
    street: waypoints[index].street,
  }
}

pub fn Route.end_of(self, leg: Size) -> Meters { @legs.get(leg + 1)?.at else @length }

// Returns the way that a leg leads on from `along`, or from its nearer end if that's not on it. A
// leg of no length leads nowhere.
pub fn Route.heading(self, leg: Size, along: Int) -> Compass? {
  (start, end) = (@legs[leg].at, @end_of(leg))
  if start == end { return none }

  from = max(min(along, end - heading_span), start)
  @point_at(from).compass(@point_at(min(from + heading_span, end)))
}

pub fn Route.point_at(self, along: Int) -> Point {
  index = @vertices.partition_point(vertex => vertex.at < along)
  if index == 0 { return @vertices[0].point }

  (start, end) = (@vertices[index - 1], @vertices[index])
  start.point.toward(end.point, F64(along - start.at) / F64(end.at - start.at))
}

// Returns the first leg that starts beyond `along`, or the number of legs if none does.
pub fn Route.first_leg_after(self, along: Int) -> Size {
  claim 1 <= result <= @legs.size
  claim every leg in 1..@legs.size { (leg < result) == (@legs[leg].at <= along) }

  1 + @legs[1..].partition_point(leg => leg.at <= along)
}

// Returns the leg that a place is on. A corner belongs to the leg that starts there.
pub fn Route.leg_at(self, along: Int) -> Size { @first_leg_after(along) - 1 }

// A place where the route comes closer to some point than it does just before or after.
pub data Approach { along: Meters, offset: Meters }

// Whether `place` is the route's end, or the spot on one of its segments that's nearest to `point`.
pub spec fn Route.is_measured_from(self, point: Point, place: Approach) -> Bool {
  is_end = @vertices.last() is some(end)
    and place.along == end.at
    and place.offset == point.distance(end.point)
  is_end or any index in 1..@vertices.size {
    point.fraction_along(@vertices[index - 1].point, @vertices[index].point) is some(fraction)
      and fraction < 1.0
      and place == approach(point, @vertices[index - 1], @vertices[index], max(fraction, 0.0))
  }
}

// In a straight line.
pub fn Route.distance_to_end(self, point: Point) -> Meters {
  claim any spot: Approach {
    spot.along == @length and spot.offset == result and @is_measured_from(point, spot)
  }

  end = @vertices[@vertices.size - 1]
  prove @is_measured_from(point, Approach { along: end.at, offset: point.distance(end.point) })
  point.distance(end.point)
}

// Returns each approach to `point` that's between `from` and `to` meters along the route. There may
// be several, since a route can double back or cross itself.
pub fn Route.approaches(self, point: Point, from: Int, to: Int) -> List<Approach> {
  claim every place in result { @is_measured_from(point, place) }

  var found = List<Approach>()
  first = @first_segment(from)

  // Whether the route was still getting closer to the point at the end of the last segment.
  var is_closing = true
  for index in first..@vertices.size {
    (start, end) = (@vertices[index - 1], @vertices[index])
    if start.at > to { break }
    fraction = point.fraction_along(start.point, end.point) else continue

    if fraction < 1.0 and (fraction > 0.0 or is_closing) {
      found.push(approach(point, start, end, max(fraction, 0.0)))
    }

    is_closing = fraction >= 1.0
  }

  if is_closing and @vertices.last() is some(end) {
    found.push(Approach { along: end.at, offset: point.distance(end.point) })
  }

  found.filter(each => from <= each.along <= to)
}

// Returns the first of the spots from `from` to `to` meters along that are nearest to `point`.
pub fn Route.nearest(self, point: Point, from: Meters, to: Meters) -> Approach {
  var best = Approach { along: from, offset: point.distance(@point_at(from)) }
  end = Approach { along: to, offset: point.distance(@point_at(to)) }
  for spot in @approaches(point, from, to) + [end] {
    if spot.offset < best.offset { best = spot }
  }

  best
}

// Whether a point is nearest to a leg at its end, and more than `margin` meters on from there.
pub fn Route.is_beyond(self, leg: Size, point: Point, margin: Int) -> Bool {
  (start, end) = (@legs[leg].at, @end_of(leg))
  (from, to) = (@point_at(max(end - heading_span, start)), @point_at(end))
  fraction = point.fraction_along(from, to) else return false
  (fraction - 1.0) * from.exact_distance(to) > F64(margin)
    and @nearest(point, start, end).offset == point.distance(to)
}

fn approach(point: Point, start: Vertex, end: Vertex, fraction: F64) -> Approach {
  Approach {
    along: along_segment(start, end, fraction),
    offset: point.distance(start.point.toward(end.point, fraction)),
  }
}

fn along_segment(start: Vertex, end: Vertex, fraction: F64) -> Meters {
  geo.round_meters(F64(start.at) + F64(end.at - start.at) * fraction)
}

// A part of the route that's inside a circle.
pub data Stretch { from: Meters, to: Meters }

// Returns where the route leaves a circle that it's inside within `range` meters of `along`, unless
// it ends first. If it's inside more than once, the nearest stretch counts.
pub fn Route.way_out(self, circle: Circle, along: Meters, range: Meters) -> Meters? {
  stretches = @stretches_in(circle, along - range, along + range)
  nearest = try stretches.min_by(each => each.distance(along))
  if nearest.distance(along) <= range and nearest.to < @length { nearest.to } else { none }
}

// Returns the first stretch that enters a circle after `from` meters along, and by `to`.
pub fn Route.way_back(self, circle: Circle, from: Int, to: Int) -> Stretch? {
  @stretches_in(circle, from, to).first_where(each => from < each.from <= to)
}

fn Stretch.distance(self, along: Meters) -> Int { max(max(@from - along, along - @to), 0) }

// Returns the stretches on the segments between `from` and `to`, each followed to its end.
fn Route.stretches_in(self, circle: Circle, from: Int, to: Int) -> List<Stretch> {
  var found = List<Stretch>()
  for index in @first_segment(from)..@vertices.size {
    if @vertices[index - 1].at > max(to, found.last()?.to else 0) { break }

    inside = @segment_in(circle, index) else continue
    if found.last()?.to == inside.from {
      found[found.size - 1].to = inside.to
    } else {
      found.push(inside)
    }
  }

  found
}

// Returns how many meters of the route after `from` are in a circle, until it has gone `outside`
// meters that aren't.
pub fn Route.meters_in(self, circle: Circle, from: Meters, outside: Int) -> Int {
  var meters = 0
  for index in @first_segment(from)..@vertices.size {
    if @vertices[index - 1].at > from + outside + meters { break }

    inside = @segment_in(circle, index) else continue
    if inside.from <= from + outside + meters {
      meters += max(inside.to - max(inside.from, from), 0)
    }
  }

  meters
}

// A segment is known by the vertex that it ends at.
fn Route.first_segment(self, from: Int) -> Size {
  max(@vertices.partition_point(vertex => vertex.at < from), 1)
}

fn Route.segment_in(self, circle: Circle, index: Size) -> Stretch? {
  (start, end) = (@vertices[index - 1], @vertices[index])
  (enters, leaves) = try circle.part_of(start.point, end.point)
  Stretch { from: along_segment(start, end, enters), to: along_segment(start, end, leaves) }
}
