// The steps of an update that guide the walker: placing them, and then saying where to go.

part of prompter

// Follows the walker along the route or around a stop, and begins and ends their visits.
fn Prompter.locate(edit self, reading: Reading) -> Sighting {
  proved require reading.time <= @filter.sure_time() and not @has_arrived

  claim @has_placed(old self, reading, result)
  claim sightings.has_watched(@sightseer, old @sightseer, @itinerary.circles, reading)
  claim if old @sightseer.visit is none
      and reading.is_jump
      and (old self).tracker.departure.has_no_doubt() {
    identical(self, Prompter { ..old self, tracker: @tracker })
      and @tracker.agrees_on_place(old @tracker)
      and result is :unsure
  }

  claim if old @sightseer.visit is none
      and not (reading.is_jump or reading.follows_silence)
      and (old self).tracker.has_place_for(@route, reading) {
    result is :on_route(_) or @sightseer.visit is not none
  }

  claim if (old self).is_clear_of(reading.point, reading.accuracy)
      and (old self).tracker.departure.is_new_position(reading.point) {
    result is :departed
      or (result is :unsure
        and @tracker.departure.has_counted(old @tracker.departure, reading.point, reading.time))
  }

  claim if old @sightseer.visit is some(visit) and visit.ground.circle.has(reading.point) {
    identical(@sightseer.visit?.ground, some(visit.ground))
  }

  claim if (old self).is_settled() {
    @sightseer.visit is some(visit)
      and (old self).visited_stop() == visit.stop
      and visit.fixes_at_end <= 1
  }

  claim if not reading.is_jump and (old self).is_amid_stop(reading.point, reading.accuracy) {
    @is_staying()
  }

  @sightseer.locate(edit @tracker, edit @announcer, @route, @itinerary, reading)
}

fn Prompter.standing(self, sighting: Sighting) -> Standing {
  if @has_arrived { return :arrived }
  if @sightseer.visit is not none { return :visiting }
  if @tracker.departure.has_left { return :off_route }
  if sighting is :on_route(_) { :on_route } else { :unsure }
}

// Returns the words of the arrival, if it's time for them.
fn Prompter.watch_for_arrival(edit self, reading: Reading?, sighting: Sighting) -> Phrase? {
  believed = try reading
  if believed.is_jump or @has_arrived { return none }

  way = try arrivals.judge(edit @doorstep, @route, @announcer, @sightseer.visit, believed, sighting)
  if not @voice.can_give_direction(@filter.now) { return none }

  if way is :crossed(ground, place) { @tracker.rejoin(ground, place) }
  @has_arrived = true
  @sightseer.finish(edit @tracker)
  @voice.say(:arrival, wording.arrival(@route), @filter.now)
}

// Returns any direction that's due, or the notice of a departure unless the walker `had_left`.
fn Prompter.direct(edit self, reading: Reading?, sighting: Sighting, had_left: Bool) -> Phrase? {
  match sighting {
    :on_route(place) => @guide(place)
    :departed if not had_left => @report_departure()
    :departed => none
    :unsure if @has_arrived => none
    :unsure => @orient(reading)
  }
}

fn Prompter.guide(edit self, place: Place) -> Phrase? {
  if @sightseer.visit is some(visit) { return @guide_visitor(visit, place) }

  phrase = @give_direction(place)
  @pacer.note(place.progress, @announcer.clear_meters(@route, place), @filter.now)
  phrase
}

fn Prompter.give_direction(edit self, place: Place) -> Phrase? {
  claim @progress() >= (old self).progress()
  claim if result is some(phrase)
      and phrase.topic is :directions
      and place.along <= place.progress == @tracker.trail.progress {
    @is_true_to_route(phrase, place.point)
  }

  claim every leg in 1..@route.legs.size {
    if @route.legs[leg].at > place.progress
        and @announcer.has_warned_of(leg)
        and not (old self).announcer.has_warned_of(leg) {
      result is some(phrase) and @tells_of(phrase, leg)
    }
  }

  claim every leg: Int {
    if place.along == place.progress == @tracker.trail.progress
        and (old self).voice.is_free()
        and @is_nearing(leg, place.accuracy) {
      @announcer.has_warned_of(leg)
    }
  }

  // A story never holds up a direction.
  claim every id: Int {
    if (old self).voice.is_telling(id) and (old self).announcer.due(@route, place) is not none {
      result is some(phrase) and phrase.interrupts
    }
  }

  if not @voice.can_give_direction(@filter.now) { return none }
  @announce(place, try @announcer.due(@route, place))
}

fn Prompter.announce(edit self, place: Place, due: Direction) -> Phrase {
  @announcer.record(due)
  turn_at = due.turns.map(turns => @route.legs[turns.from].at)
  @voice.say(:directions, wording.direction(@route, place, due), @filter.now, turn_at)
}

fn Prompter.guide_visitor(edit self, visit: Visit, place: Place) -> Phrase? {
  proved require identical(@sightseer.visit, some(visit))

  claim if result is some(phrase) and phrase.topic is :directions {
    @is_true_to_visit(visit.ground, phrase, place.point)
  }

  claim every leg in 1..@route.legs.size {
    if @route.legs[leg].at > visit.skippable()
        and @announcer.has_warned_of(leg)
        and not (old self).announcer.has_warned_of(leg) {
      result is some(phrase) and @tells_of(phrase, leg)
    }
  }

  claim identical(
    (@route, @filter, @tracker, @doorstep, @has_arrived),
    (old @route, old @filter, old @tracker, old @doorstep, old @has_arrived),
  )
  claim identical(@itinerary.circles, old @itinerary.circles)
  claim @sightseer.entered == old @sightseer.entered
    and identical(@sightseer.parting, old @sightseer.parting)
  claim @visited_stop() == visit.stop
    and identical(@sightseer.visit?.ground, some(visit.ground))
    and @sightseer.visit?.skippable() == visit.skippable()
  claim result is none or result?.topic == :directions

  claim if result is some(phrase) {
    every id: Int { not @voice.is_telling(id) }
      and not (phrase.turn_at is some(at) and at <= place.progress + place.accuracy)
  }

  (now, ground) = (@filter.now, visit.ground)
  @announcer.skip_to(@route, ground.way_out)
  if visit.has_drawn_back(place) { @announcer.forget_beyond(@route, visit, place) }
  if not @voice.can_give_direction(now) { return none }

  // The welcome can wait, and a turn can't.
  if not visit.is_going_in and @announcer.due_beyond(@route, visit, place) is some(due) {
    @sightseer.note_warning(place)
    return @announce(place, due)
  }

  if @itinerary.has_told(visit.stop, ground.way_out) { return none }
  name = @itinerary.open(visit.stop, ground.way_out)
  later = ground.later_street(@route, place)
  @voice.say(:directions, wording.welcome(@route, ground.way_out, later, name), now)
}

// Returns the way on, as it is for the last fix that was acted on.
fn Prompter.way_on(self, ground: Ground) -> Text {
  place = @tracker.last_place(@filter.now) else panic("a visitor has been placed")
  wording.way_on(@route, ground.way_out, ground.later_street(@route, place))
}

// A turn may come before any fix can be acted on, near the start or while two passes fit after a
// rest. Bearings announce no turn, so they needn't wait for one.
fn Prompter.orient(edit self, reading: Reading?) -> Phrase? {
  claim identical(self, Prompter { ..old self, voice: @voice, announcer: @announcer })
  claim if result is none { identical(self, old self) }
  claim if result is some(phrase) {
    reading is some(held)
      and (not held.is_jump or @tracker.trail.is_at_start(@route, held))
      and phrase.topic is :directions
      and phrase.turn_at is none
      and @is_true_direction(phrase, held.point)
      and every id: Int { not @voice.is_telling(id) }
  }

  claim every leg in 1..@route.legs.size {
    if @announcer.has_warned_of(leg) and not (old self).announcer.has_warned_of(leg) {
      result is some(phrase) and @tells_of(phrase, leg)
    }
  }

  held = try reading
  if not @voice.can_give_direction(@filter.now) { return none }

  if @tracker.trail.is_at_start(@route, held)
      and @announcer.opening(@route, held.accuracy) is some(way) {
    return @give_bearings(way, 0)
  }

  if held.is_jump or @sightseer.visit is not none { return none }
  along = try @tracker.silence.likely_along()
  @give_bearings(try @announcer.way_ahead(@route, along, held.accuracy), along)
}

fn Prompter.give_bearings(edit self, way: Span, along: Meters) -> Phrase {
  @announcer.record(Direction.by_compass(way))
  @voice.say(:directions, wording.bearings(@route, way, along), @filter.now)
}

fn Prompter.report_departure(edit self) -> Phrase {
  @pacer = Pacer(@filter.now)  // The new route's first direction is about to come.
  @voice.say(:departure, wording.departure, @filter.now)
}
