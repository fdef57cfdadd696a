// The life of a visit, which only this module changes.
// - It begins with two readings in a row in a stop's circle, even during a visit to another.
// - It ends on the route beyond the way out, or with a departure, the arrival or a new route.
// - One that ended on the route resumes if the walker comes back before they've gone far.

import ./directions { Announcer }
import ./fixes { Reading }
import ./geo { Circle, Meters }
import ./places { Place, Sighting, leeway }
import ./route { Route }
import ./stops { Itinerary }
import ./tracker { Tracker }
import ./visits { Ground, Visit }
import /proofs/sightings { has_placed, has_watched, may_resume_among }

pub type Sightseer {
  // The stop that the last reading to be acted on was in, unless it was being visited.
  pub readonly entered: Size? = none,
  pub readonly visit: Visit? = none,
  pub readonly parting: Parting? = none,
}

// A visit that has ended, and may resume.
pub data Parting {
  visit: Visit,
  // Whether the last reading was beyond its leeway from the circle.
  is_away: Bool = false,
}

pub fn Sightseer.new() -> Sightseer { Sightseer {} }

// Has the tracker follow the walker along the route or around a stop, and begins and ends visits.
pub fn Sightseer.locate(
  edit self,
  edit tracker: Tracker,
  edit announcer: Announcer,
  route: Route,
  itinerary: Itinerary,
  reading: Reading,
) -> Sighting {
  proved require may_resume_among(self, itinerary.circles)

  if not reading.is_jump { @watch_stops(edit tracker, route, itinerary, reading) }

  if @visit is some(visit) {
    return @roam(edit tracker, edit announcer, route, visit, reading)
  }

  if @may_be_lost_in_stop(route, itinerary, tracker.trail.progress, reading) {
    tracker.note(reading)
    return :unsure
  }

  may_be_inside = @parting is some(parting) and parting.may_be_inside(reading)
  if may_be_inside and tracker.excuse(route, reading) { return :unsure }
  tracker.track(route, reading)
}

// Records that a visitor was told of a turn.
pub fn Sightseer.note_warning(edit self, place: Place) {
  if edit @visit is some(visit) { visit.note_warning(place) }
}

// Ends any visit for good, at the arrival.
pub fn Sightseer.finish(edit self, edit tracker: Tracker) {
  (@visit, @parting) = (none, none)
  tracker.keep_cut()
}

// Begins or resumes a visit, if it's time to.
fn Sightseer.watch_stops(
  edit self,
  edit tracker: Tracker,
  route: Route,
  itinerary: Itinerary,
  reading: Reading,
) {
  proved require may_resume_among(self, itinerary.circles)

  claim tracker.settled_progress() >= (old tracker).settled_progress()
    and identical(tracker.departure, (old tracker).departure)
  claim identical(tracker.trail, (old tracker).trail)
    or (old @visit is none
      and @visit is not none
      and tracker.trail.progress <= (old tracker).trail.progress)
  claim reading.is_jump or has_watched(self, old self, itinerary.circles, reading)
  claim identical(@visit, old @visit)
    or (old @entered is not none
      and not (old @visit is some(left) and left.ground.circle.has(reading.point))
      and @visit is some(begun)
      and begun.ground.circle.has(reading.point))

  claim if old @visit is some(visit) and visit.ground.circle.has(reading.point) { @entered is none }

  @parting = @parting?.after(reading)
  if @visit is none and @parting is none { tracker.keep_cut() }

  stop = @note_entry(itinerary, reading) else return
  if @parting is some(parting)
      and parting.visit.stop == stop
      and not @has_new_way_out(route, parting.visit, tracker.trail.progress, reading) {
    @resume(edit tracker, route, parting.visit)
  } else {
    @begin(edit tracker, route, itinerary, stop, reading)
  }
}

// Returns the stop that this reading and the one before are in, unless it's being visited.
fn Sightseer.note_entry(edit self, itinerary: Itinerary, reading: Reading) -> Size? {
  is_staying = @visit is some(visit) and visit.ground.circle.has(reading.point, reading.accuracy)
  before = @entered
  @entered = if is_staying { none } else { itinerary.stop_at(reading.point) }

  // Someone who follows the route from one stop into the next ends the first visit as usual.
  if before != @entered or (@visit?.fixes_out else 0) > 0 { none } else { @entered }
}

fn Sightseer.begin(
  edit self,
  edit tracker: Tracker,
  route: Route,
  itinerary: Itinerary,
  stop: Size,
  reading: Reading,
) {
  progress = tracker.trail.progress
  ground = @ground_of(route, itinerary.circles[stop], progress) else return

  // A cut that ended a visit stands now, but one that's under way goes on into this visit.
  if @visit is none { tracker.keep_cut() }
  is_new = not itinerary.has_told(stop, ground.way_out)
  @visit = Visit(stop, ground, is_new, ground.doubles_back(route, progress, reading.accuracy))
}

fn Sightseer.resume(edit self, edit tracker: Tracker, route: Route, ended: Visit) {
  // If another visit has come between, any cut is that one's.
  reached = tracker.trail.progress
  was_cut_short = @visit is none and tracker.take_back_cut()
  (@visit, @parting) = (ended.resumed(route, reached, was_cut_short), none)
}

// Follows a visitor, and ends the visit if it's time to.
fn Sightseer.roam(
  edit self,
  edit tracker: Tracker,
  edit announcer: Announcer,
  route: Route,
  take visit: Visit,
  reading: Reading,
) -> Sighting {
  spec before = old visit

  claim has_placed(self, tracker, old tracker, route, reading, result) and @entered == old @entered
  claim tracker.trail.progress >= (old tracker).trail.progress
    and announcer.agrees_on_turns(old announcer)
  claim match @visit {
    some(after) => after.stop == before.stop
      and identical(after.ground, before.ground)
      and after.fixes_at_end <= before.fixes_at_end + 1
    none =>
      not before.ground.circle.has(reading.point) and (result is :departed or before.fixes_out > 0)
  }

  claim if places.is_clear(route, reading.point, reading.accuracy)
      and not before.ground.circle.has(reading.point, 15 + 2 * reading.accuracy)
      and (old tracker).departure.is_new_position(reading.point) {
    result is :departed
      or (result is :unsure
        and tracker.departure.has_counted((old tracker).departure, reading.point, reading.time))
  }

  claim if not reading.is_jump
      and before.ground.circle.has(reading.point)
      and route.distance_to_end(reading.point) > 15 + reading.accuracy {
    @visit?.fixes_out == 0 and @visit?.fixes_at_end == 0 and tracker.departure.strikes() == 0
  }

  sighting = tracker.roam(route, visit, reading)
  if not reading.is_jump { visit.note(route, sighting) }
  if sighting is :on_route(place) { visit.note_told(route, announcer.told, place) }

  @visit = if sighting is :departed { none } else { visit }
  if sighting is :on_route(place) and visit.is_over() {
    (@visit, @parting) = (none, Parting { visit })
    tracker.rejoin(visit.ground, place)
    if visit.is_new { announcer.owe_bearings() }
  }

  sighting
}

// Whether the walker has followed the route back into a stop, which it then leaves again.
fn Sightseer.has_new_way_out(
  self,
  route: Route,
  ended: Visit,
  progress: Meters,
  reading: Reading,
) -> Bool {
  @ground_of(route, ended.ground.circle, progress) is some(ground)
    and ground.way_out > ended.ground.way_out
    and ground.circle.has(route.point_at(progress), reading.accuracy)
}

fn Sightseer.ground_of(self, route: Route, circle: Circle, progress: Meters) -> Ground? {
  if Ground.of(route, circle, progress) is some(ground) { return ground }

  // Someone who comes straight from another stop is as good as at its way out.
  Ground.of(route, circle, (try @visit).ground.way_out)
}

// After a silence, the first fix in a stop's circle could be put far beyond its way out. So it
// waits for the second, which begins the visit.
fn Sightseer.may_be_lost_in_stop(
  self,
  route: Route,
  itinerary: Itinerary,
  progress: Meters,
  reading: Reading,
) -> Bool {
  if reading.is_jump or not reading.follows_silence { return false }
  stop = @entered else return false
  @parting?.visit.stop == stop
    or (@ground_of(route, itinerary.circles[stop], progress) is some(ground)
      and progress <= ground.way_out)
}

// Takes each reading that's no jump, and returns none once the walker has gone too far to resume.
// A lone position may be a stray, so it takes another.
fn Parting.after(self, reading: Reading) -> Parting? {
  is_away = not @visit.ground.circle.has(reading.point, leeway(reading.accuracy))
  if is_away and (@is_away or not reading.is_lone) { none } else { Parting { ..self, is_away } }
}

// Whether the walker may really be in the circle. A device seldom errs by twice its accuracy.
fn Parting.may_be_inside(self, reading: Reading) -> Bool {
  @visit.ground.circle.has(reading.point, 2 * reading.accuracy)
}
