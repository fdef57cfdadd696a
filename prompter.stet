// Decides what to tell a walker, and when.

import ./src/fixes { BadFix, Fix, FixFilter }
import ./src/geo { Meters }
import ./src/route { Route }
import ./src/tracker { Tracker }

// What the latest fix says about the walker.
pub type Standing = on_route | unsure

pub data Update { standing: Standing }

// Guides one walker.
pub type Prompter { route: Route, filter: FixFilter = FixFilter(), tracker: Tracker = Tracker() }

export fn Prompter.new(route: Route) -> Prompter { Prompter { route } }

// Returns how many meters of the current route are behind the walker.
export fn Prompter.progress(self) -> Meters { @tracker.progress }

// Takes the walker's next fix. Send about one a second, even while they stand still. A fix that's
// refused changes nothing.
export fn Prompter.update(edit self, fix: Fix) -> Update fails BadFix {
  reading = @filter.believe(fix) else return Update { standing: :unsure }
  match @tracker.track(@route, reading) {
    :on_route(_) => Update { standing: :on_route }
    :unsure => Update { standing: :unsure }
  }
}
