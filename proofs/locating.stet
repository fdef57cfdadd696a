// What `Prompter.locate` passes on to the proof of `update`.

part of prompter

// Whether a reading has moved the walker as its sighting says, and changed nothing that's spoken.
spec fn Prompter.has_placed(self, before: Prompter, reading: Reading, sighting: Sighting) -> Bool {
  identical(self, Prompter {
    ..before,
    tracker: @tracker,
    announcer: @announcer,
    sightseer: @sightseer,
  })
    and @announcer.agrees_on_turns(before.announcer)
    and (@tracker.trail.progress >= before.tracker.trail.progress
      or (before.sightseer.visit is none and @sightseer.visit is not none))
    and sightings.has_placed(@sightseer, @tracker, before.tracker, @route, reading, sighting)
}

// Whether a reading is beyond its leeway from the route and from every stop.
spec fn Prompter.is_clear_of(self, point: Point, accuracy: Accuracy) -> Bool {
  places.is_clear(@route, point, accuracy)
    and every circle in @itinerary.circles { not circle.has(point, 15 + 2 * accuracy) }
}
