// Where a walker has been put on one route, and so where to look for them next.

import ./fixes { Reading, longest_gap }
import ./geo { Meters }
import ./pacing { time_per_meter }
import ./places { leeway, longest_shortcut, street_width }
import ./route { Approach, Route }

// A stray costs its own fix and the next, so a walker's first place on a route can be this many of
// their device's periods in coming.
const periods_to_place = 3

pub type Trail {
  pub readonly progress: Meters = 0,
  // When the progress last grew.
  advanced: Duration = 0s,
  // How far the walker has got even if every reading erred forward. Falling well behind it is a
  // departure, so it takes two different positions to raise it.
  sure_progress: Int = 0,
  // The last reading that was acted on, and how far along the route it put them.
  pub readonly last: Reading? = none,
  pub readonly along: Meters = 0,
}

pub fn Trail.new() -> Trail { Trail {} }

// Puts the walker `along` the route, and counts that as progress.
pub fn Trail.advance(edit self, reading: Reading, along: Meters) {
  if along > @progress { (@progress, @advanced) = (along, reading.time) }
  @sure_progress = max(@sure_progress, @confirmed(reading, along))
  (@last, @along) = (reading, along)
}

// Returns how far the walker is shown to have got by a reading that's `along` the route. A lone
// position may be a stray, so it only goes as far as the different one before it.
fn Trail.confirmed(self, reading: Reading, along: Meters) -> Int {
  sure = along - reading.accuracy
  if not reading.is_lone { return sure }

  last = @last else return 0
  is_new = last.point.exact_distance(reading.point) > 0.0
  if is_new { min(sure, @along - last.accuracy) } else { 0 }
}

// Puts a visitor `along` the route, which isn't progress in itself.
pub fn Trail.wander(edit self, reading: Reading, along: Meters) {
  (@last, @along) = (reading, along)
}

pub fn Trail.count_up_to(edit self, progress: Meters) { @progress = max(@progress, progress) }

// Lets the walker go back as far as `along`, without that being a departure.
pub fn Trail.allow_back_to(edit self, along: Meters) { @sure_progress = min(@sure_progress, along) }

// Goes on from where a visit ended. Only the route up to its way out is surely behind.
pub fn Trail.rejoin(edit self, way_out: Meters, progress: Meters) {
  @count_up_to(progress)
  @sure_progress = way_out
  if @last is some(last) { @advanced = last.time }
}

pub fn Trail.take_back_to(edit self, progress: Meters) {
  @progress = progress
  @allow_back_to(progress)
}

// Has the walker looked for as if no reading had been acted on since `lost`.
pub fn Trail.forget_since(edit self, lost: Reading) { @last = lost }

// Returns how far along the route the walker could have got, without a shortcut.
pub fn Trail.reach(self, route: Route, reading: Reading) -> Int {
  @progress + @range_since(@last, route, reading)
}

// Returns how many meters they could have gone on since `last`.
pub fn Trail.range_since(self, last: Reading?, route: Route, reading: Reading) -> Int {
  meters = match last {
    some(seen) => seen.reach(reading)
    none => max(longest_shortcut, periods_to_place * reading.usual_jog)
  }

  // Someone who was lost at the start and turns up near it has been indoors. They may have had the
  // time to go all around a tour that ends there, but to guess so would end it.
  is_recent = last is some(seen) and reading.time - seen.time <= longest_gap
  has_stayed = not is_recent
    and @sure_progress <= street_width
    and route.legs[0].start.distance(reading.point) <= longest_shortcut
  if not has_stayed { return meters }

  // Even a shortcut from there leaves them in the first half, unless the route is very short.
  min(meters, max(route.length / 2 - longest_shortcut, longest_shortcut))
}

// Returns the places on the route that fit a reading. There are none if it's off the route or well
// behind.
pub fn Trail.nearby(self, route: Route, reading: Reading, reach: Int) -> List<Approach> {
  claim every spot in result {
    spot.offset <= 15 + 2 * reading.accuracy and route.is_measured_from(reading.point, spot)
  }

  route.approaches(reading.point, @rear_limit(reading), reach + longest_shortcut)
    .filter(approach => approach.offset <= leeway(reading.accuracy))
}

pub fn Trail.fits(self, route: Route, reading: Reading) -> Bool {
  not @nearby(route, reading, @reach(route, reading)).is_empty()
}

// A reading that's farther back along the route than this doesn't place the walker on it.
pub fn Trail.rear_limit(self, reading: Reading) -> Int {
  @sure_progress - reading.accuracy - street_width
}

// A resting walker's fix may get back to here, since in time it errs far both ways.
pub fn Trail.wander_limit(self, reading: Reading) -> Int {
  @rear_limit(reading) - 2 * reading.accuracy
}

// Whether a reading that wasn't acted on has the walker at the start. One that comes within a
// second of a good one is left alone, since waiting for the next then costs little.
pub fn Trail.is_at_start(self, route: Route, reading: Reading) -> Bool {
  if @last is some(last) and reading.time - last.time <= 1s { return false }
  route.legs[0].start.distance(reading.point) <= leeway(reading.accuracy)
}

// Progress can stick on one side of a hairpin while the walker goes around it. Then a leap is no
// shortcut, since they've had the time to walk all of it.
pub fn Trail.is_catching_up(self, reading: Reading, approach: Approach) -> Bool {
  @has_walked_to(reading)
    and time_per_meter * (approach.along - @progress) <= (reading.time - @advanced) * 2
}

pub fn Trail.time_unseen(self, reading: Reading) -> Duration {
  @last.map(last => reading.time - last.time) else 0s
}

pub fn Trail.has_walked_to(self, reading: Reading) -> Bool {
  @last is some(last) and last.can_walk_to(reading)
}

// Where a walker should be, if they've gone on at an ordinary pace or less.
pub fn Trail.expected(self, reading: Reading) -> Expected {
  @expected_up_to(@progress + @meters_unseen(reading), reading)
}

// The same, for one who is thought to be no farther than `along`.
pub fn Trail.expected_up_to(self, along: Int, reading: Reading) -> Expected {
  Expected { from: @sure_progress - reading.accuracy, to: along }
}

// The same, for a visitor who has gone on from the way out, or from their last place beyond it.
// Both that place and this reading may be off.
pub fn Trail.expected_beyond(self, way_out: Meters, reading: Reading) -> Expected {
  along = max(way_out, @along)
  Expected { from: along - 2 * reading.accuracy, to: along + @meters_unseen(reading) }
}

fn Trail.meters_unseen(self, reading: Reading) -> Int { @time_unseen(reading) / time_per_meter }

// The part of the route that a walker should be on. It chooses among passes that fit one reading.
pub type Expected { from: Int, to: Int }

// A spot that's off to the side or behind takes a wrong fix to explain, while one that's ahead only
// takes a brisk walk or a cut corner. So a meter of the first kind weighs as much as this many of
// the second. The number is a judgment: less would hold a walker on the near side of a hairpin
// after they'd gone around it, and more would put them on the far side too soon.
const error_weight = 4

// Where a route doubles back, the nearer pass is likelier until the walker plainly goes backward.
pub fn Expected.likeliest(self, spots: [Approach]) -> Approach? {
  spots.min_by(spot => @unlikeliness(spot))
}

fn Expected.unlikeliness(self, spot: Approach) -> Int {
  (behind, ahead) = (max(@from - spot.along, 0), max(spot.along - @to, 0))
  error_weight * (spot.offset + behind) + ahead
}
