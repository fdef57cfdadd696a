// Follows a walker along one route. It puts each reading to the trail, the silence and the
// departure, which keep their own state, and says where that leaves the walker.

part roaming

import ./departures { Departure }
import ./fixes { Reading, wobble }
import ./geo { Meters }
import ./places { Place, Sighting, is_clear, is_near, leeway, longest_shortcut }
import ./route { Approach, Route }
import ./silences { LaterPass, Silence }
import ./streaks { Streak }
import ./trails { Trail }
import ./visits { Ground, Visit }

pub type Tracker {
  pub readonly trail: Trail = Trail(),
  pub readonly silence: Silence = Silence(),
  pub readonly departure: Departure = Departure(),
  // Readings that fit the route farther on than the walker could have got along it.
  shortcut: Streak? = none,
  // The last reading that was no jump, on the route or off it.
  pub readonly latest: Reading? = none,
  // The farthest that two readings in a row have put a visitor, though it's no progress.
  ventured: Meters = 0,
  pub readonly cut: Cut? = none,
}
  // What a cut would take back is progress since it began.
  claim if @cut is some(cut) { cut.progress <= @trail.progress }

pub fn Tracker.new() -> Tracker { Tracker {} }

// When the walker was last put on the route.
pub spec fn Tracker.last_seen(self) -> Duration? { @trail.last?.time }

pub spec fn Tracker.agrees_on_place(self, other: Tracker) -> Bool {
  identical(self, Tracker { ..other, departure: @departure })
    and @departure.agrees_but_for_strikes(other.departure)
}

// Whether the walker is being followed, and the route passes near a reading, but nowhere that's
// farther on than they could have got.
pub spec fn Tracker.has_place_for(self, route: Route, reading: Reading) -> Bool {
  last = @trail.last else return false
  if reading.time - last.time > 10s { return false }
  if @departure.is_going_back(reading.time) { return false }

  reach = @trail.progress + last.reach(reading)
  passes = @trail.nearby(route, reading, reach)
  @silence.reappearance is none and passes.size > 0 and every pass in passes { pass.along <= reach }
}

pub fn Tracker.track(edit self, route: Route, reading: Reading) -> Sighting {
  claim @departure.strikes() <= (old self).departure.strikes() + 1
  claim if result is :departed { (old self).departure.strikes() >= 2 }
  claim if result is not :unsure { @departure.strikes() == 0 }
  claim if result is :on_route(_) {
    @departure.has_no_doubt() and not @departure.has_left and @last_seen() == reading.time
  }

  claim @trail.progress >= old @trail.progress
  claim @settled_progress() >= (old self).settled_progress()
  claim if old @cut is none { @cut is none }
  claim if @trail.progress > old @trail.progress {
    result is :on_route(place) and place.along == @trail.progress
  }

  claim if result is :on_route(place) {
    place.along <= place.progress
      and place.progress == @trail.progress
      and place.accuracy == reading.accuracy
      and identical(place.point, reading.point)
      and not reading.is_jump
  }

  claim if result is :on_route(place) {
    is_near(route, reading.point, reading.accuracy, place.along)
  }

  // A fix that's in step, and beside the route, is acted on.
  claim if not (reading.is_jump or reading.follows_silence)
      and (old self).has_place_for(route, reading) {
    result is :on_route(_)
  }

  // A departure is never more than 30 seconds from its deadline, and each new position that's clear
  // of the route counts toward it. So does any such position, once the walker has left.
  claim if @departure.deadline() is some(ends) {
    ends <= reading.time + 30s or old @departure.deadline() == ends
  }

  claim if is_clear(route, reading.point, reading.accuracy)
      and (old @departure.has_left or (old self).departure.is_new_position(reading.point)) {
    result is :departed
      or (result is :unsure and @departure.has_counted(old @departure, reading.point, reading.time))
  }

  if not reading.is_jump {
    @note(reading)
    pass = @silence.follow_on_street(route, @trail, reading)
    @allow_for(pass)
    if pass is :too_soon { return :unsure }
  }

  reach = @trail.reach(route, reading)
  nearby = @trail.nearby(route, reading, reach)

  // A jump only counts toward a departure, which takes other fixes too and mustn't be put off.
  if reading.is_jump {
    return if nearby.is_empty() { @departure.note_astray(route, @trail, reading) } else { :unsure }
  }

  if nearby.is_empty() or @departure.keeps_going_back(route, @trail, reading) {
    @shortcut = none
    return @departure.note_astray(route, @trail, reading)
  }

  @departure.call_off()
  possible = @silence.possible_passes(route, @trail, reading, reach, nearby)
  approach = @trail.expected(reading).likeliest(possible) else return :unsure
  if approach.along > reach and not @trail.is_catching_up(reading, approach) {
    streak = (@shortcut else Streak(@trail, reading)).extended(reading)
    @shortcut = streak
    if not streak.is_convincing(reading.time) { return :unsure }
  }

  @clear_doubts()
  @silence.note_found()
  gap = @trail.time_unseen(reading)
  @trail.advance(reading, approach.along)
  @cut = @cut?.after(route, @trail.progress)
  last_pass = possible.last_where(each => each.offset <= reading.accuracy) else approach
  :on_route(Place {
    along: approach.along,
    progress: @trail.progress,
    last_pass: last_pass.along,
    point: reading.point,
    accuracy: reading.accuracy,
    gap,
  })
}

// Returns where the last reading that was acted on put the walker. Its `gap` runs from then until
// `now`.
pub fn Tracker.last_place(self, now: Duration) -> Place? {
  last = try @trail.last
  skipped = if @shortcut is none { 0 } else { longest_shortcut }
  Place {
    along: @trail.along,
    progress: max(@trail.progress, @trail.along),
    last_pass: @trail.along + skipped,
    ventured: @ventured,
    point: last.point,
    accuracy: last.accuracy,
    gap: now - last.time,
  }
}

// Records a reading that's no jump, and any silence before it.
pub fn Tracker.note(edit self, reading: Reading) {
  @latest = reading
  if reading.follows_silence { @silence.note_end(@trail, reading) }
}

fn Tracker.clear_doubts(edit self) { (@departure, @shortcut) = (Departure(), none) }

// A reading that fits a later pass is no sign of a departure, even if it doesn't place the walker.
fn Tracker.allow_for(edit self, pass: LaterPass) {
  if pass is not :not_shown { @departure.call_off() }
  if pass is :walked_since(lost) { @trail.forget_since(lost) }
}

// Takes the place of `track` for a reading that mustn't count toward a departure. Returns false,
// and does nothing, if it fits the route or the walker has left already.
pub fn Tracker.excuse(edit self, route: Route, reading: Reading) -> Bool {
  if @departure.has_left or @trail.fits(route, reading) { return false }

  if reading.is_jump { return true }

  @note(reading)
  @clear_doubts()
  true
}
