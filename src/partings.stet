// A visit that has ended on the route beyond the way out, and that resumes if the walker comes
// back.

import ./fixes { Reading }
import ./geo { Meters }
import ./places { leeway }
import ./route { Route }
import ./visits { Visit }

// The leg that a visitor went straight to, away from the way out, and their progress before that.
// It may only have been their fix that drifted there.
pub data Cut { leg: Size, progress: Meters }

pub data Parting {
  visit: Visit,
  // A cut that ended it, which counts for nothing if it resumes.
  cut: Cut?,
  // Whether the last reading was beyond its leeway from the circle.
  is_away: Bool = false,
}

// Takes each reading that's no jump, and returns none once the walker has gone too far to resume.
// A lone position may be a stray, so it takes another.
pub fn Parting.after(self, reading: Reading) -> Parting? {
  is_away = not @visit.ground.circle.has(reading.point, leeway(reading.accuracy))
  if is_away and (@is_away or not reading.is_lone) { none } else { Parting { ..self, is_away } }
}

// Whether the walker may really be in the circle. A device seldom errs by twice its accuracy.
pub fn Parting.may_be_inside(self, reading: Reading) -> Bool {
  @visit.ground.circle.has(reading.point, 2 * reading.accuracy)
}

// A cut stands once the walker has made a turn since.
pub fn Parting.note_progress(edit self, route: Route, progress: Meters) {
  if @cut is some(cut) and progress >= route.end_of(cut.leg) { @cut = none }
}
