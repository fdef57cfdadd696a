// Decides what to tell a walker, and when.

import ./src/fixes { BadFix, Fix, FixFilter }
import ./src/geo { Meters }
import ./src/route { Route }
import ./src/tracker { Sighting, Tracker }

// What the fixes so far say about the walker. It's `unsure` while the latest one is in doubt, and
// `off_route` from a departure until they come back or get a new route.
pub type Standing = on_route | unsure | off_route

pub data Update {
  standing: Standing,
  // If true, find a route from the walker's position, and pass it to `follow`. It's true again
  // every 30 seconds for as long as they wander without one.
  needs_route: Bool,
}

// Guides one walker.
pub type Prompter { route: Route, filter: FixFilter = FixFilter(), tracker: Tracker = Tracker() }

export fn Prompter.new(route: Route) -> Prompter { Prompter { route } }

// Changes to a new route, which should start about where the walker is.
export fn Prompter.follow(edit self, route: Route) {
  @route = route
  @tracker = Tracker()
}

// Returns how many meters of the current route are behind the walker.
export fn Prompter.progress(self) -> Meters { @tracker.progress }

// Takes the walker's next fix. Send about one a second, even while they stand still. A fix that's
// refused changes nothing.
export fn Prompter.update(edit self, fix: Fix) -> Update fails BadFix {
  sighting: Sighting = match @filter.believe(fix) {
    some(reading) => @tracker.track(@route, reading)
    none => :unsure
  }

  Update { standing: @standing(sighting), needs_route: sighting is :departed }
}

fn Prompter.standing(self, sighting: Sighting) -> Standing {
  if @tracker.has_left { return :off_route }
  if sighting is :on_route(_) { :on_route } else { :unsure }
}
