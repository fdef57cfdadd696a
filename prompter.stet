// Decides what to tell a walker, and when.

import ./src/directions { Announcer }
import ./src/fixes { BadFix, Fix, FixFilter }
import ./src/geo { Meters }
import ./src/route { Route }
import ./src/tracker { Place, Sighting, Tracker }
import ./src/voice { Phrase, Voice }
import ./src/wording

// What the fixes so far say about the walker. It's `unsure` while the latest one is in doubt, and
// `off_route` from a departure until they come back or get a new route.
pub type Standing = on_route | unsure | off_route | arrived

pub data Update {
  standing: Standing,
  // If true, find a route from the walker's position, and pass it to `follow`. It's true again
  // every 30 seconds for as long as they wander without one.
  needs_route: Bool,
  phrase: Phrase?,
}

// Guides one walker.
pub type Prompter {
  filter: FixFilter = FixFilter(),
  voice: Voice = Voice(),

  // These start again with each route.
  route: Route,
  tracker: Tracker = Tracker(),
  announcer: Announcer = Announcer(),
  has_arrived: Bool = false,
}

export fn Prompter.new(route: Route) -> Prompter { Prompter { route } }

// Changes to a new route, which should start about where the walker is.
export fn Prompter.follow(edit self, route: Route) {
  @route = route
  @tracker = Tracker()
  @announcer = Announcer()
  @has_arrived = false
}

// Returns how many meters of the current route are behind the walker.
export fn Prompter.progress(self) -> Meters { @tracker.progress }

// Takes the walker's next fix. Send about one a second, even while they stand still. A fix that's
// refused changes nothing.
export fn Prompter.update(edit self, fix: Fix) -> Update fails BadFix {
  had_left = @tracker.has_left
  sighting: Sighting = match @filter.believe(fix) {
    some(reading) if not @has_arrived => @tracker.track(@route, reading)
    else => :unsure
  }

  phrase: Phrase? = match sighting {
    :on_route(place) => @give_direction(place)
    :departed if not had_left => @voice.say(:departure, wording.departure, @filter.now)
    :departed | :unsure => none
  }

  Update { standing: @standing(sighting), needs_route: sighting is :departed, phrase }
}

// Reports that a phrase was spoken to its end. A report about one that was interrupted is ignored.
export fn Prompter.finished(edit self, id: Int) { _ = @voice.finish(id) }

fn Prompter.give_direction(edit self, place: Place) -> Phrase? {
  now = @filter.now
  if not @voice.can_give_direction(now) { return none }

  if directions.is_at_end(@route, place) {
    @has_arrived = true
    return @voice.say(:arrival, wording.arrival(@route), now)
  }

  due = try @announcer.due(@route, place)
  @announcer.record(due)
  turn_at = due.turns.map(turns => @route.legs[turns.from].at)
  @voice.say(:directions, wording.direction(@route, place, due), now, turn_at)
}

fn Prompter.standing(self, sighting: Sighting) -> Standing {
  if @has_arrived { return :arrived }
  if @tracker.has_left { return :off_route }
  if sighting is :on_route(_) { :on_route } else { :unsure }
}
