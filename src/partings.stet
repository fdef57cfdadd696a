// A visit that has ended on the route beyond the way out, and that resumes if the walker comes
// back.

import ./fixes { Reading }
import ./places { leeway }
import ./visits { Visit }

pub data Parting {
  visit: Visit,
  // Whether the last reading was beyond its leeway from the circle.
  is_away: Bool = false,
}

// Takes each reading that's no jump, and returns none once the walker has gone too far to resume.
// A lone position may be a stray, so it takes another.
pub fn Parting.after(self, reading: Reading) -> Parting? {
  is_away = not @visit.ground.circle.has(reading.point, leeway(reading.accuracy))
  if is_away and (@is_away or not reading.is_lone) { none } else { Parting { ..self, is_away } }
}

// Whether the walker may really be in the circle. A device seldom errs by twice its accuracy.
pub fn Parting.may_be_inside(self, reading: Reading) -> Bool {
  @visit.ground.circle.has(reading.point, 2 * reading.accuracy)
}
