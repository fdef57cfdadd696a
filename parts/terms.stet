// The terms that the claims in prompter.stet and proved.stet are written in. They spell out their
// own numbers, so that a slip in one of the code's constants can't change both.

part of prompter

// Whether two prompters have their walkers at the same place, and have told them the same turns.
pub spec fn Prompter.agrees_with(self, other: Prompter) -> Bool {
  @agrees_on_place(other) and identical(@tracker, other.tracker)
}

// The same, though one of them may have begun to suspect a departure.
pub spec fn Prompter.agrees_on_place(self, other: Prompter) -> Bool {
  @tracker.agrees_on_place(other.tracker) and identical(self, Prompter {
    ..other,
    filter: @filter,
    voice: @voice,
    storyteller: @storyteller,
    tracker: @tracker,
  })
}

spec fn Prompter.is_at_outset(self) -> Bool {
  @tracker.trail.progress == 0
    and @doorstep.fixes == 0
    and not @has_arrived
    and @sightseer.visit is none
    and @sightseer.parting is none
    and @sightseer.entered is none
    and every leg: Size { not @announcer.has_warned_of(leg) }
}

spec fn Prompter.is_true_direction(self, phrase: Phrase, point: Point) -> Bool {
  match @sightseer.visit {
    none => @is_true_to_route(phrase, point)
    some(visit) => @is_true_to_visit(visit.ground, phrase, point)
  }
}

// A direction either gives bearings alone, or words the next one to three turns, of which the first
// is at `turn_at`. Any landmark is the one for that turn, as seen from `point`.
spec fn Prompter.is_true_to_route(self, phrase: Phrase, point: Point) -> Bool {
  at = phrase.turn_at else return any way: Span, along: Meters {
    way.is_in(@route)
      and (along <= @tracker.trail.progress or @tracker.silence.likely_along() == along)
      and phrase.text == wording.bearings(@route, way, along)
  }

  any place: Place, due: Direction {
    due.turns is some(span)
      and identical(place.point, point)
      and place.along <= @tracker.trail.progress
      and span.from == @route.first_leg_after(@tracker.trail.progress)
      and span.to <= span.from + 3
      and wording.says(phrase.text, @route, place, due)
      and @route.legs[span.from].at == at
  }
}

// During a visit it's the welcome, bearings alone, or one to three turns beyond the way out.
spec fn Prompter.is_true_to_visit(self, ground: Ground, phrase: Phrase, point: Point) -> Bool {
  if phrase.turn_at is some(at) {
    return at > ground.way_out and any place: Place, due: Direction {
      due.turns is some(span)
        and identical(place.point, point)
        and span.to <= span.from + 3
        and wording.says(phrase.text, @route, place, due)
        and @route.legs[span.from].at == at
    }
  }

  is_welcome = any place: Place, name: Text? {
    identical(place.point, point)
      and phrase.text
        == wording.welcome(@route, ground.way_out, ground.later_street(@route, place), name)
  }

  is_welcome or any way: Span, along: Meters {
    way.is_in(@route) and phrase.text == wording.bearings(@route, way, along)
  }
}

// A repeat is the way on, bearings alone, or the words for turns, of which the first is at
// `turn_at`. Their distance and their landmark are those for the walker's last place.
spec fn Prompter.is_true_repeat(self, phrase: Phrase, now: Duration) -> Bool {
  if phrase.turn_at is some(at) {
    place = @tracker.last_place(now) else return false
    return any again: Direction {
      again.turns is some(span)
        and wording.says(phrase.text, @route, place, again)
        and @route.legs[span.from].at == at
    }
  }

  is_way_on = @sightseer.visit is some(visit) and phrase.text == @way_on(visit.ground)
  is_way_on or phrase.text == wording.almost_there or any way: Span, along: Meters {
    way.is_in(@route) and phrase.text == wording.bearings(@route, way, along)
  }
}

pub spec fn is_within(fix: Fix, circle: Circle) -> Bool {
  Point.of(fix.position) is some(point) and circle.has(point)
}

// The walker is visiting, and no fix has begun to show them leaving or arriving.
spec fn Prompter.is_settled(self) -> Bool { @is_staying() and @doorstep.fixes == 0 }

spec fn Prompter.is_staying(self) -> Bool {
  visit = @sightseer.visit else return false
  visit.fixes_out == 0
    and visit.fixes_at_end == 0
    and @tracker.departure.strikes() == 0
    and @sightseer.entered is none
}

// Whether `fix` follows steadily on `last`, in the visited stop and away from the route's end.
spec fn Prompter.is_step_in_stop(self, last: Fix, fix: Fix) -> Bool {
  (some(point), some(accuracy)) = (Point.of(fix.position), fix.whole_accuracy()) else return false
  @filter.can_follow(last) and last.leads_steadily_to(fix) and @is_amid_stop(point, accuracy)
}

spec fn Prompter.is_amid_stop(self, point: Point, accuracy: Int) -> Bool {
  @sightseer.visit is some(visit)
    and visit.ground.circle.has(point)
    and @route.distance_to_end(point) > 15 + accuracy
}

// Whether a phrase's words include a leg, as a bearing or as a turn.
spec fn Prompter.tells_of(self, phrase: Phrase, leg: Int) -> Bool {
  is_bearing = any way: Span, along: Meters {
    way.is_in(@route) and way.has(leg) and phrase.text == wording.bearings(@route, way, along)
  }

  is_bearing or any place: Place, due: Direction {
    due.turns is some(span) and span.has(leg) and wording.says(phrase.text, @route, place, due)
  }
}

// Whether the walker is on the street before a leg, and near enough to be reminded of its turn.
spec fn Prompter.is_nearing(self, leg: Int, accuracy: Int) -> Bool {
  1 <= leg < @route.legs.size
    and @route.legs[leg - 1].at
      < @tracker.trail.progress
      < @route.legs[leg].at
      <= @tracker.trail.progress + 15 + accuracy
}

// Whether `fix` follows steadily on `last`, which was acted on, and the route has a place for it.
spec fn Prompter.is_next_step(self, last: Fix, fix: Fix) -> Bool {
  (some(point), some(accuracy)) = (Point.of(fix.position), fix.whole_accuracy()) else return false
  if @sightseer.visit is not none { return false }
  if not (@filter.can_follow(last) and @filter.is_steady() and last.leads_steadily_to(fix)) {
    return false
  }

  time = @filter.now + Duration.from_ms(fix.time_ms - last.time_ms)
  @tracker.has_place_for(@route, Reading { time, point, accuracy })
}

// Every turn is passed, and the fix is near a spot in the route's last 15 meters. That's so of
// a visitor who has crossed a stop to the end, too.
spec fn Prompter.can_arrive_by_walking(self, fix: Fix) -> Bool {
  (some(point), some(accuracy)) = (Point.of(fix.position), fix.whole_accuracy()) else return false
  every leg in 1..@route.legs.size { @route.legs[leg].at <= @tracker.trail.progress }
    and any along: Meters {
      @route.length - along <= 15 and places.is_near(@route, point, accuracy, along)
    }
}

// The last street is short, the walker has been warned of its turn, and the fix is by its end.
spec fn Prompter.can_arrive_by_waiting(self, fix: Fix) -> Bool {
  last = @route.legs.size - 1
  last > 0
    and @route.length - @route.legs[last].at <= 20
    and @announcer.has_warned_of(last)
    and @has_door_within(fix, 15)
}

// In a straight line.
spec fn Prompter.has_door_within(self, fix: Fix, meters: Int) -> Bool {
  Point.of(fix.position) is some(point) and @route.distance_to_end(point) <= meters
}

// A story never interrupts, and what it says is the whole of the bookmarked sentence. A stop is the
// same, and only speaks while it's being visited.
spec fn Prompter.is_in_turn(self, phrase: Phrase) -> Bool {
  if phrase.topic is :stop {
    return not phrase.interrupts
      and phrase.stop_line is some(line)
      and @visited_stop() == line.stop
      and @itinerary.next_line(line.stop) == line
      and phrase.text == @itinerary.text(line)
  }

  phrase.topic is not :story
    or (not phrase.interrupts
      and phrase.line is some(line)
      and @storyteller.bookmark == line
      and phrase.text == @storyteller.text(line))
}

// The fixes are from a device that's as accurate as it says, and reports at least every 10 seconds.
pub spec fn Prompter.is_left_by(self, fixes: [Fix]) -> Bool {
  fixes.size >= 4
    and not @has_arrived
    and @filter.has_taken(fixes[0])
    and 0s <= @filter.now <= Duration.from_ms(far_ms)
    and fixes[fixes.size - 1].time_ms - fixes[1].time_ms >= 30_000
    and (Point.of(fixes[1].position) is some(first) and @tracker.departure.is_new_position(first))
    and every index in 1..fixes.size { @is_step_away(fixes[index - 1], fixes[index]) }
}

spec fn Prompter.is_step_away(self, last: Fix, fix: Fix) -> Bool {
  (some(from), some(to)) = (Point.of(last.position), Point.of(fix.position)) else return false
  accuracy = fix.whole_accuracy() else return false
  last.leads_to(fix)
    and from.distance(to) > 0
    and places.is_clear(@route, to, accuracy)
    and every circle in @itinerary.circles { not circle.has(to, 15 + 2 * accuracy) }
}
