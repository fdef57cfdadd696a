// Positions on the Earth, which is taken to be a sphere. They're worked on as points in space, so
// that the date line and the poles need no special care.

// Latitude and longitude, in degrees.
pub data Position { latitude: F64, longitude: F64 }

// Whole meters are finer than any fix, and keep the rules about distances exact. The upper bound is
// far beyond any route, and is only there so that sums can't overflow.
pub type Meters = Int where 0 <= it <= 1 << 50

// Meters from the center of the Earth.
pub type Point { x: F64, y: F64, z: F64 }

pub table Compass | word: Str {
  north           | "north"
  northeast       | "northeast"
  east            | "east"
  southeast       | "southeast"
  south           | "south"
  southwest       | "southwest"
  west            | "west"
  northwest       | "northwest"
}

const earth_radius = 6_371_000.0

// Returns none if the position isn't on the Earth.
pub fn Point.of(position: Position) -> Point? {
  if not (position.latitude.abs() <= 90.0 and position.longitude.abs() <= 180.0) { return none }

  latitude = position.latitude.to_radians()
  longitude = position.longitude.to_radians()
  Point {
    x: earth_radius * latitude.cos() * longitude.cos(),
    y: earth_radius * latitude.cos() * longitude.sin(),
    z: earth_radius * latitude.sin(),
  }
}

pub fn round_meters(length: F64) -> Meters {
  length.round().to_int(0, 1 << 50) else panic("a length between points on the Earth is in range")
}

pub fn Point.distance(self, other: Point) -> Meters { round_meters(@exact_distance(other)) }

pub fn Point.floor_distance(self, other: Point) -> Meters {
  round_meters(@exact_distance(other).floor())
}

pub fn Point.exact_distance(self, other: Point) -> F64 {
  step = other.minus(self)
  step.dot(step).sqrt()
}

// Returns the direction of `other`, in degrees clockwise from north, from -180 to 180.
pub fn Point.bearing(self, other: Point) -> F64 {
  // Both parts are too large by the same factor, which doesn't change their angle.
  step = other.minus(self)
  east = (step.y * @x - step.x * @y) * earth_radius
  north = step.z * (@x * @x + @y * @y) - @z * (step.x * @x + step.y * @y)
  east.atan2(north).to_degrees()
}

pub fn Point.compass(self, other: Point) -> Compass {
  eighths = (@bearing(other) / 45.0).round().to_int(-4, 4) else panic("a bearing is an angle")
  Compass.all[eighths.floor_mod(8)]
}

// Returns where this point falls on the line through two others, as 0 at `from` and 1 at `to`.
// Returns none if those are the same place.
pub fn Point.fraction_along(self, from: Point, to: Point) -> F64? {
  line = to.minus(from)
  if line.dot(line) < 1e-6 { return none }
  @minus(from).dot(line) / line.dot(line)
}

// Returns the point that's a fraction of the way to `to`.
pub fn Point.toward(self, to: Point, fraction: F64) -> Point {
  line = to.minus(self)
  Point { x: @x + line.x * fraction, y: @y + line.y * fraction, z: @z + line.z * fraction }
}

// Its radius is in meters.
pub data Circle { center: Point, radius: F64 }

// Returns how many meters outside the circle a point is, which is negative if it's inside.
pub fn Circle.gap(self, point: Point) -> F64 { @center.exact_distance(point) - @radius }

// Whether a point is in the circle, or no more than `margin` meters outside it.
pub fn Circle.has(self, point: Point, margin: Int = 0) -> Bool { @gap(point) <= F64(margin) }

// Returns the part of the way from one point to another that's in the circle, as two fractions.
pub fn Circle.part_of(self, from: Point, to: Point) -> (F64, F64)? {
  middle = try @center.fraction_along(from, to)
  offset = @center.exact_distance(from.toward(to, middle))
  if offset > @radius { return none }

  half = (@radius * @radius - offset * offset).sqrt() / from.exact_distance(to)
  (first, last) = (max(middle - half, 0.0), min(middle + half, 1.0))
  if first <= last { (first, last) } else { none }
}

fn Point.minus(self, other: Point) -> Point {
  Point { x: @x - other.x, y: @y - other.y, z: @z - other.z }
}

fn Point.dot(self, other: Point) -> F64 { @x * other.x + @y * other.y + @z * other.z }
