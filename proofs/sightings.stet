// What the steps of `Sightseer.locate` pass on to the proofs that come after them.

import /src/arrivals
import /src/fixes { Reading }
import /src/geo { Circle }
import /src/places { Place, Sighting }
import /src/route { Route }
import /src/sightseer { Sightseer }
import /src/tracker { Tracker }

// Whether a reading has moved the tracker on from `before` as its sighting says.
pub spec fn has_placed(
  walker: Sightseer,
  tracker: Tracker,
  before: Tracker,
  route: Route,
  reading: Reading,
  sighting: Sighting,
) -> Bool {
  tracker.departure.strikes() <= before.departure.strikes() + 1
    and tracker.settled_progress() >= before.settled_progress()
    and match sighting {
      :unsure => tracker.trail.progress <= before.trail.progress
      :departed => tracker.trail.progress == before.trail.progress
        and walker.visit is none
        and tracker.departure.strikes() == 0
        and before.departure.strikes() >= 2
      :on_route(place) => tracker.departure.has_no_doubt()
        and not tracker.departure.has_left
        and tracker.last_seen() == reading.time
        and not reading.is_jump
        and place.accuracy == reading.accuracy
        and identical(place.point, reading.point)
        and has_moved_to(walker, route, place, before.trail.progress, tracker.trail.progress)
    }
}

spec fn has_moved_to(
  walker: Sightseer,
  route: Route,
  place: Place,
  from: Int,
  progress: Int,
) -> Bool {
  visit = walker.visit
    else return progress == place.progress == max(from, place.along)
      and places.is_near(route, place.point, place.accuracy, place.along)

  progress <= min(place.progress, max(from, visit.ground.way_out))
    and (visit.fixes_at_end == 0 or arrivals.can_arrive_by_crossing(route, place))
}

// Whether a visit has only begun with two readings in a row in its circle.
pub spec fn has_watched(
  walker: Sightseer,
  before: Sightseer,
  circles: [Circle],
  reading: Reading,
) -> Bool {
  is_entered = if reading.is_jump {
    walker.entered == before.entered
  } else if walker.entered is some(stop) {
    stop < circles.size and circles[stop].has(reading.point)
  } else {
    true
  }

  stop = walker.visit?.stop else return is_entered
  is_entered
    and (before.visit?.stop == stop
      or (not reading.is_jump and before.entered == stop and walker.entered == stop))
}

// Whether any visit that may resume is to one of these circles.
pub spec fn may_resume_among(walker: Sightseer, circles: [Circle]) -> Bool {
  parting = walker.parting else return true
  parting.visit.is_among(circles)
}
