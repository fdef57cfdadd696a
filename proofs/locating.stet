// What `Prompter.locate` passes on to the proof of `update`.

part of prompter

// Whether a reading has moved the walker as its sighting says, and changed nothing that's spoken.
spec fn Prompter.has_placed(self, before: Prompter, reading: Reading, sighting: Sighting) -> Bool {
  identical(self, Prompter {
    ..before,
    tracker: @tracker,
    announcer: @announcer,
    sightseer: @sightseer,
  })
    and @announcer.agrees_on_turns(before.announcer)
    and @tracker.departure.strikes() <= before.tracker.departure.strikes() + 1
    and @progress() >= before.progress()
    and (@tracker.trail.progress >= before.tracker.trail.progress
      or (before.sightseer.visit is none and @sightseer.visit is not none))
    and match sighting {
      :unsure => @tracker.trail.progress <= before.tracker.trail.progress
      :departed => @tracker.trail.progress == before.tracker.trail.progress
        and @sightseer.visit is none
        and @tracker.departure.strikes() == 0
        and before.tracker.departure.strikes() >= 2
      :on_route(place) => @tracker.departure.has_no_doubt()
        and @tracker.last_seen() == reading.time
        and not reading.is_jump
        and place.accuracy == reading.accuracy
        and identical(place.point, reading.point)
        and @has_moved_to(place, before.tracker.trail.progress)
    }
}

spec fn Prompter.has_moved_to(self, place: Place, from: Int) -> Bool {
  visit = @sightseer.visit
    else return @tracker.trail.progress == place.progress == max(from, place.along)
      and places.is_near(@route, place.point, place.accuracy, place.along)

  @tracker.trail.progress <= min(place.progress, max(from, visit.ground.way_out))
    and (visit.fixes_at_end == 0 or arrivals.can_arrive_by_crossing(@route, place))
}

// Whether a reading is beyond its leeway from the route and from every stop.
spec fn Prompter.is_clear_of(self, point: Point, accuracy: Accuracy) -> Bool {
  places.is_clear(@route, point, accuracy)
    and every circle in @itinerary.circles { not circle.has(point, 15 + 2 * accuracy) }
}
