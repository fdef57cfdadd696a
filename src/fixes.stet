// Decides which position fixes to believe, without looking at the route.

import ./cadence { Cadence }
import ./geo { Point, Position }

// A position that the walker's device reported.
pub data Fix {
  // When it was measured, in milliseconds from any starting point.
  time_ms: Int,
  position: Position,
  // How many meters off the position may be.
  accuracy: F64,
}

// Its accuracy in whole meters, unless it's too vague to use.
pub spec fn Fix.whole_accuracy(self) -> Int? { @accuracy.ceil().to_int(0, 50) }

// Clocks stop at the ends of their range, so claims about time only reach 9,000 years or so.
pub const far_ms = 1 << 48

// Returns the two fixes' points and the meters of a jog between them, if `later` is up to 10
// seconds after this one.
spec fn Fix.step_to(self, later: Fix) -> (Point, Point, Int)? {
  gap = later.time_ms - @time_ms
  if not (0 < gap <= 10_000 and @time_ms >= -far_ms and later.time_ms <= far_ms) { return none }
  (try Point.of(@position), try Point.of(later.position), gap * 3 / 1000)
}

// Whether `later` could be the same walker's next fix, from a device that's as accurate as it says.
pub spec fn Fix.leads_to(self, later: Fix) -> Bool {
  (from, to, jog) = @step_to(later) else return false
  (some(one), some(other)) = (@whole_accuracy(), later.whole_accuracy()) else return false
  from.distance(to) <= jog + 2 * min(one, other) + 2
}

// The same, from a device that hardly wobbles and hasn't got vaguer. However late it is, it's no
// farther on than a jog of 3 seconds.
pub spec fn Fix.leads_steadily_to(self, later: Fix) -> Bool {
  (from, to, jog) = @step_to(later) else return false
  (some(one), some(other)) = (@whole_accuracy(), later.whole_accuracy()) else return false
  other <= one and max(from.distance(to), from.floor_distance(to)) <= min(jog, 9) + 2
}

pub type BadFix = bad_time | bad_position | bad_accuracy

// A fix that's vaguer than this can't tell one street from the next.
export const worst_accuracy = 50

pub type Accuracy = Int where 0 <= it <= worst_accuracy

// A fix that's accurate enough to use. Its time is on the filter's clock.
pub data Reading {
  time: Duration,
  point: Point,
  accuracy: Accuracy,
  // Whether the walker was lost to view for a while before it.
  follows_silence: Bool = false,
  // Whether it's out of step with the fixes before it. It may be true, but it can't be taken back
  // once it has moved the walker or been spoken, so that's left to the next one.
  is_jump: Bool = false,
  // Whether no other position is close to it. If fixes are far apart, a stray looks like a jog, and
  // a device that's stuck repeats one.
  is_lone: Bool = false,
  // How many meters a walker could jog from one of this device's fixes to the next.
  usual_jog: Int = 0,
}

// A jog, in meters a second.
const top_speed = 3

// Devices are often a little more sure of themselves than they should be.
const spare_meters = 5

// Even a good device's fixes wobble by this many meters from one to the next.
pub const wobble = 2

// Two fixes show the same place if they're under this many meters apart.
pub const same_place = 6.0

// A longer gap between fixes is a silence, unless the device keeps reporting that seldom.
pub const longest_gap = 10s

// A fix that seems this much older than the last one wasn't delayed. One of the two has the wrong
// time, and dropping all fixes until the clock had caught up could leave the walker with no guide.
const longest_delay = 60s

// A fix whose date is far from the one before, and the clocks as they were until it came. It's
// either the end of a silence, a change of clock or a mistake, and the next fix shows which.
type Leap { point: Point, accuracy: F64, device_time: Moment, now: Duration }

pub type FixFilter {
  // The time since the first fix. It only goes back to undo a leap.
  pub readonly now: Duration = 0s,
  device_time: Moment? = none,
  leap: Leap? = none,
  previous: Reading? = none,
  cadence: Cadence = Cadence(),
  is_previous_steady: Bool = false,
  believed: Reading? = none,
  // The last believed fix that was no jump.
  steady: Reading? = none,
  // How many meters the device's fixes have lately jumped about. It takes two jumps in a row to
  // raise it, so a single stray can't make room for itself or for another.
  scatter: Int = 0,
  last_jump: Int = 0,
}
  claim @scatter >= 0 and @last_jump >= 0 and @sure_time() <= @now

// The time that no later fix can take back.
pub spec fn FixFilter.sure_time(self) -> Duration { @leap?.now else @now }

// Whether a fix is dated after all that have been taken.
pub spec fn FixFilter.is_new(self, fix: Fix) -> Bool {
  not (@device_time is some(latest)
    and Moment.checked_from_ms(fix.time_ms) is some(time)
    and time <= latest)
}

// Whether `fix` is the last one that was taken.
pub spec fn FixFilter.has_taken(self, fix: Fix) -> Bool {
  (some(time), some(reading)) = (@device_time, @previous) else return false
  Moment.checked_from_ms(fix.time_ms) == time
    and reading.time == @now
    and identical(Point.of(fix.position), some(reading.point))
    and fix.whole_accuracy() == Int(reading.accuracy)
}

pub spec fn FixFilter.can_follow(self, last: Fix) -> Bool {
  @has_taken(last) and 0s <= @now <= Duration.from_ms(3 * far_ms)
}

// Whether the last fix that was taken was believed, and was no jump.
pub spec fn FixFilter.is_steady(self) -> Bool { @is_previous_steady }

pub fn FixFilter.new() -> FixFilter { FixFilter {} }

// Returns the time on this clock of a date on the device's, or now if that's later.
pub fn FixFilter.time_at(self, time_ms: Int) -> Duration {
  latest = @device_time else return @now
  @now + max(Duration.from_ms(time_ms) - Duration.from_ms(latest.ms()), 0s)
}

// Returns the fix if it's new and accurate, and a recent fix bears it out. So the first fix, and
// the first after a silence, wait for the next. Those are often a device's cached position.
pub fn FixFilter.believe(edit self, fix: Fix) -> Reading? fails BadFix {
  claim if fails { identical(self, old self) }
  claim if succeeds and result is some(reading) {
    F64(reading.accuracy) >= fix.accuracy
      and fix.whole_accuracy() == Int(reading.accuracy)
      and identical(Point.of(fix.position), some(reading.point))
  }

  // An honest device's fixes are believed, and a steady one's are acted on.
  claim if succeeds and fix.whole_accuracy() is not none and (old self).is_new(fix) {
    @has_taken(fix)
  }

  claim if succeeds and result is some(reading) {
    @has_taken(fix) and reading.time == @now and @is_steady() != reading.is_jump
  }

  claim every last: Fix {
    if succeeds and (old self).can_follow(last) and last.leads_to(fix) {
      result is not none and @now == old @now + Duration.from_ms(fix.time_ms - last.time_ms)
    }
  }

  claim every last: Fix {
    if succeeds and (old self).can_follow(last) and last.leads_steadily_to(fix) {
      result is some(reading) and not reading.is_jump
    }
  }

  claim @sure_time() >= (old self).sure_time()
  claim if succeeds and result is not none { @sure_time() == @now }

  time = Moment.checked_from_ms(fix.time_ms) else fail :bad_time
  point = Point.of(fix.position) else fail :bad_position
  if not (fix.accuracy >= 0.0) { fail :bad_accuracy }

  if not @advance_clock(time, point, fix.accuracy) { return none }
  accuracy = try fix.accuracy.ceil().to_int(0, worst_accuracy)
  follows_silence =
    not @is_previous_steady and not (@steady is some(last) and @now - last.time <= longest_gap)
  reading = Reading { time: @now, point, accuracy, follows_silence }

  previous_lifetime = max(longest_gap, (@cadence.period() else 0s) * 2)
  if @previous is some(previous) { @cadence.note(@now - previous.time) }
  nearest = @nearest_witness(reading, previous_lifetime)
  @previous = reading
  @is_previous_steady = false
  witness = try nearest
  @leap = none

  jump = @jump(witness, reading)
  @scatter = max(@scatter - 1, min(jump, @last_jump))
  @last_jump = jump
  @believed = reading
  @is_previous_steady = @is_in_step(witness, reading)
  if @is_previous_steady { @steady = reading }
  is_lone = not (0.0 < witness.point.exact_distance(point) < same_place)
  usual_jog = meters_jogged(@cadence.period() else 0s)
  Reading { ..reading, is_jump: not @is_previous_steady, is_lone, usual_jog }
}

// Returns the recent fix that best bears out a reading, if any does. The last believed fix counts
// too, so that a stray doesn't cast doubt on the fix after it. So does the last steady one, but
// only for a reading that's back in step with it.
fn FixFilter.nearest_witness(self, reading: Reading, previous_lifetime: Duration) -> Reading? {
  latest = @nearer(
    as_witness(@previous, reading, previous_lifetime),
    as_witness(@believed, reading, longest_gap),
    reading,
  )
  steady = as_witness(@steady, reading, longest_gap) else return latest
  if @is_in_step(steady, reading) { @nearer(latest, steady, reading) } else { latest }
}

// A device that always jumps about gets room for that, up to its accuracy.
fn FixFilter.is_in_step(self, earlier: Reading, reading: Reading) -> Bool {
  @jump(earlier, reading) <= wobble + min(2 * @scatter, earlier.accuracy)
}

// Returns false for a fix that was repeated or overtaken on its way.
fn FixFilter.advance_clock(edit self, time: Moment, point: Point, accuracy: F64) -> Bool {
  if (@leap, @device_time) is (some(leap), some(dated)) and leap.is_belied(dated, time, point) {
    (@device_time, @now, @leap) = (leap.device_time, leap.now, none)
    @forget_witnesses()
  }

  if @device_time is some(latest) {
    if latest - longest_delay <= time <= latest { return false }

    is_leap = time < latest or time - latest > longest_gap
    @leap = if is_leap { Leap { point, accuracy, device_time: latest, now: @now } } else { none }
    if time > latest { @now += time - latest } else { @forget_witnesses() }
  }

  @device_time = time
  true
}

fn FixFilter.forget_witnesses(edit self) { (@previous, @believed, @steady) = (none, none, none) }

// Whether a fix goes on by the old clock, and so shows that the leap to `dated` was a mistake. One
// that was only overtaken looks the same, unless the walker was already where the leap put them.
fn Leap.is_belied(self, dated: Moment, time: Moment, point: Point) -> Bool {
  if time <= @device_time { return false }
  if dated < @device_time { return time - dated > longest_delay }
  time < dated - longest_delay
    or (time < dated and @point.exact_distance(point) <= @accuracy + F64(wobble))
}

// Returns the candidate if it bears out the reading. The sharper one's accuracy counts for both, or
// a fix could be anywhere just by being vague.
fn as_witness(candidate: Reading?, reading: Reading, max_age: Duration) -> Reading? {
  earlier = try candidate
  if reading.time - earlier.time > max_age { return none }
  limit = earlier.jog_until(reading) + 2 * min(earlier.accuracy, reading.accuracy) + wobble
  if earlier.point.distance(reading.point) <= limit { earlier } else { none }
}

fn FixFilter.nearer(self, one: Reading?, other: Reading?, reading: Reading) -> Reading? {
  (some(first), some(second)) = (one, other) else return one else other
  if @jump(first, reading) <= @jump(second, reading) { first } else { second }
}

// Returns how many meters farther a later reading may put the walker than a jog explains. Being
// vaguer counts, since it brings directions forward just as moving does. The jog only lasts for one
// period, since the first fix after a gap is often a bad one, and the next will soon tell.
fn FixFilter.jump(self, earlier: Reading, later: Reading) -> Int {
  claim if earlier.time <= later.time and later.accuracy <= earlier.accuracy {
    result <= max(earlier.point.floor_distance(later.point) - min(earlier.jog_until(later), 9), 0)
  }

  blur = max(later.accuracy - earlier.accuracy, 0)
  gap = later.time - earlier.time
  jog = meters_jogged(min(gap, @cadence.period() else gap))
  max(earlier.point.floor_distance(later.point) + blur - jog, 0)
}

pub fn Reading.can_walk_to(self, later: Reading) -> Bool {
  @point.distance(later.point) <= @reach(later)
}

// Returns how many meters apart two readings of the same walker can be.
pub fn Reading.reach(self, later: Reading) -> Int {
  @jog_until(later) + @accuracy + later.accuracy + spare_meters
}

fn Reading.jog_until(self, later: Reading) -> Int { meters_jogged(later.time - @time) }

pub fn meters_jogged(time: Duration) -> Int { (time * top_speed).seconds() }
