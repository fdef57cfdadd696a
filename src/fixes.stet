// Decides which position fixes to believe, without looking at the route.

import ./geo { Point, Position }

// A position that the walker's device reported.
pub data Fix {
  // When it was measured, in milliseconds from any starting point.
  time_ms: Int,
  position: Position,
  // How many meters off the position may be.
  accuracy: F64,
}

pub type BadFix = bad_time | bad_position | bad_accuracy

// A fix that's vaguer than this can't tell one street from the next.
export const worst_accuracy = 50

pub type Accuracy = Int where 0 <= it <= worst_accuracy

// A fix that's accurate enough to use. Its time is on the filter's clock.
pub data Reading {
  time: Duration,
  point: Point,
  accuracy: Accuracy,
  // Whether the walker was lost to view for a while before it.
  follows_silence: Bool = false,
}

// A jog, in meters a second.
const top_speed = 3

// Devices are often a little more sure of themselves than they should be.
const spare_meters = 5

// Even a good device's fixes wobble by this many meters from one to the next.
const wobble = 2

// A longer gap between fixes is a silence, unless the device always reports that seldom.
const longest_gap = 10s

// A fix that seems this much older than the last one wasn't delayed. One of the two has the wrong
// time, and dropping all fixes until the clock had caught up could leave the walker with no guide.
const longest_delay = 60s

pub type FixFilter {
  // The time since the first fix. Unlike a device's clock, it never goes back.
  pub readonly now: Duration = 0s,
  device_time: Moment? = none,
  previous: Reading? = none,
  // How long the previous fix can bear out another.
  previous_lifetime: Duration = longest_gap,
  is_previous_believed: Bool = false,
  believed: Reading? = none,
}

pub fn FixFilter.new() -> FixFilter { FixFilter {} }

// Returns the fix if it's new and accurate, and a recent fix bears it out. So the first fix, and
// the first after a silence, wait for the next. Those are often a device's cached position.
pub fn FixFilter.believe(edit self, fix: Fix) -> Reading? fails BadFix {
  claim if fails { identical(self, old self) }
  claim if succeeds and result is some(reading) { F64(reading.accuracy) >= fix.accuracy }

  time = Moment.checked_from_ms(fix.time_ms) else fail :bad_time
  point = Point.of(fix.position) else fail :bad_position
  if not (fix.accuracy >= 0.0) { fail :bad_accuracy }

  if not @advance_clock(time) { return none }
  accuracy = try fix.accuracy.ceil().to_int(0, worst_accuracy)
  follows_silence =
    not @is_previous_believed and not (@believed is some(last) and @now - last.time <= longest_gap)
  reading = Reading { time: @now, point, accuracy, follows_silence }

  // The last believed fix counts too, so that a stray doesn't cast doubt on the fix after it.
  is_borne_out =
    bears_out(@previous, reading, @previous_lifetime) or bears_out(@believed, reading, longest_gap)
  if @previous is some(previous) {
    @previous_lifetime = max(longest_gap, (@now - previous.time) * 2)
  }

  @previous = reading
  @is_previous_believed = is_borne_out
  if not is_borne_out { return none }

  @believed = reading
  reading
}

// Returns false for a fix that was repeated or overtaken on its way.
fn FixFilter.advance_clock(edit self, time: Moment) -> Bool {
  if @device_time is some(latest) {
    if latest - longest_delay <= time <= latest { return false }
    if time > latest { @now += time - latest } else { (@previous, @believed) = (none, none) }
  }

  @device_time = time
  true
}

// The sharper fix's accuracy counts for both, or a fix could be anywhere just by being vague.
fn bears_out(witness: Reading?, reading: Reading, max_age: Duration) -> Bool {
  witness is some(earlier)
    and reading.time - earlier.time <= max_age
    and earlier.point.distance(reading.point)
      <= earlier.jog_until(reading) + 2 * min(earlier.accuracy, reading.accuracy) + wobble
}

pub fn Reading.can_walk_to(self, later: Reading) -> Bool {
  @point.distance(later.point) <= @reach(later)
}

// Returns how many meters apart two readings of the same walker can be.
pub fn Reading.reach(self, later: Reading) -> Int {
  @jog_until(later) + @accuracy + later.accuracy + spare_meters
}

fn Reading.jog_until(self, later: Reading) -> Int { ((later.time - @time) * top_speed).seconds() }
