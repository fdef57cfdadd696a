// Decides what to tell a walker, and when.
//
// This file has the calls that a server makes, and the rules that each one call keeps.
// - parts/ has the steps behind those calls, and the terms that the rules are written in.
// - proved.stet has the rules about several calls in a row.
// - proofs/ has what only the prover needs. Nothing there is a promise to the server.

part parts/guidance, parts/presses, parts/sentences, parts/terms
part proofs/departure, proofs/locating

import ./proofs/sightings
import ./src/arrivals { Doorstep }
import ./src/directions { Announcer, Direction, Span }
import ./src/fixes { Accuracy, BadFix, Fix, FixFilter, Reading, far_ms }
import ./src/geo { Circle, Meters, Point }
import ./src/pacing { Pacer }
import ./src/places { Place, Sighting }
import ./src/repeats
import ./src/route { Route }
import ./src/sightseer { Sightseer }
import ./src/stops { BadStop, Itinerary, Stop, StopLine }
import ./src/stories { BadStory, Line, Story, Storyteller }
import ./src/tracker { Tracker }
import ./src/visits { Ground, Visit }
import ./src/voice { Phrase, Voice }
import ./src/wording

// What the fixes so far say about the walker. It's `unsure` while the latest one is in doubt, and
// `off_route` from a departure until they come back or get a new route. It's `visiting` for the
// whole of a visit to a stop.
pub type Standing = on_route | unsure | off_route | arrived | visiting

pub data Update {
  standing: Standing,
  // If true, find a route from the walker's position, and pass it to `follow`. It's true again
  // every 30 seconds for as long as they're without one.
  needs_route: Bool,
  phrase: Phrase?,
}

// Guides one walker.
pub type Prompter {
  filter: FixFilter = FixFilter(),
  voice: Voice = Voice(),
  storyteller: Storyteller,
  itinerary: Itinerary = Itinerary(),

  // These start again with each route.
  route: Route,
  tracker: Tracker = Tracker(),
  announcer: Announcer = Announcer(),
  pacer: Pacer = Pacer(0s),
  doorstep: Doorstep = Doorstep(),
  has_arrived: Bool = false,
  sightseer: Sightseer = Sightseer(),
}
  // A walker who stays off the route never has more than 30 seconds to wait.
  claim if @tracker.departure.deadline() is some(ends) { ends <= @filter.sure_time() + 30s }

  // A visit is to one of the server's stops, and comes before the arrival.
  claim if @sightseer.visit is some(visit) {
    not @has_arrived and visit.is_among(@itinerary.circles)
  }

  // So is one that may resume.
  claim if @sightseer.parting is some(parting) { parting.visit.is_among(@itinerary.circles) }

  // Only a visit that may resume holds back any progress.
  claim @tracker.settled_progress() == @tracker.trail.progress
    or (@sightseer.visit is none and @sightseer.parting is not none)
  claim if @sightseer.visit is none and @sightseer.parting is none { @tracker.cut is none }

  claim every pub method { identical(@itinerary.circles, old @itinerary.circles) }

  // Only a fix or a new route moves the walker, or undoes their arrival.
  claim every pub method except [update, follow] {
    identical((@route, @tracker, @has_arrived), (old @route, old @tracker, old @has_arrived))
      and identical((@doorstep, @sightseer), (old @doorstep, old @sightseer))
  }

  // Only a fix warns of a turn.
  claim every pub method except [update] {
    every leg: Size {
      if @announcer.has_warned_of(leg) { (old self).announcer.has_warned_of(leg) }
    }
  }

  // Only a fix counts toward a departure.
  claim every pub method except [update] {
    @tracker.departure.strikes() <= (old self).tracker.departure.strikes()
  }

  // Only a report moves the walker's place in a story. A direction or a new route doesn't.
  claim every pub method except [finished] {
    if old @storyteller.bookmark is not none { @storyteller.bookmark == old @storyteller.bookmark }
  }

// The stories belong to the whole walk, so a new route neither repeats nor drops one.
export fn Prompter.new(route: Route, stories: [Story] = []) -> Prompter fails BadStory {
  claim if succeeds { identical(result.route, route) and result.is_at_outset() }

  Prompter { route, storyteller: Storyteller.new(stories) }
}

// The same, with stops where the walker may wander. They last through new routes too.
export fn Prompter.with_stops(route: Route, stories: [Story], stops: [Stop]) -> Prompter
    fails BadStory | BadStop {
  claim if succeeds { identical(result.route, route) and result.is_at_outset() }

  Prompter { route, storyteller: Storyteller.new(stories), itinerary: Itinerary.of(stops) }
}

// Changes to a new route, which should start about where the walker is.
export fn Prompter.follow(edit self, route: Route) {
  // Nothing that was said of the old route counts for the new one.
  claim identical(@route, route) and @is_at_outset()

  @route = route
  @tracker = Tracker()
  @announcer = Announcer()
  @pacer = Pacer(@filter.now)
  @doorstep = Doorstep()
  @has_arrived = false
  @sightseer = Sightseer()
  @itinerary.forget_route()
}

// Returns how many meters of the current route are behind the walker. A cut across from a stop to a
// later street doesn't count while it can still be taken back.
export fn Prompter.progress(self) -> Meters { @tracker.settled_progress() }

// Returns the stop that's being visited, by its position in the list that was passed in.
export fn Prompter.visited_stop(self) -> Size? { @sightseer.visit?.stop }

// Takes the walker's next fix. Send about one a second, even while they stand still. A fix that's
// refused changes nothing.
export fn Prompter.update(edit self, fix: Fix) -> Update fails BadFix {
  claim if fails { identical(self, old self) }
  claim identical(@route, old @route)

  // Progress never goes back. The tracker's may be ahead of it, by a cut that a visit takes back.
  claim (old self).progress() <= @progress() <= @tracker.trail.progress
  claim if @tracker.trail.progress < old @tracker.trail.progress {
    old @sightseer.visit is none and (@sightseer.visit is not none or @has_arrived)
  }

  // A turn is only announced if it's beyond both, by more than this fix may be off.
  claim if succeeds and result.phrase is some(phrase) and phrase.turn_at is some(at) {
    at > @tracker.trail.progress and F64(at - @tracker.trail.progress) > fix.accuracy
  }

  // And a direction's words are those of the turns that it's said to be about.
  claim if succeeds and result.phrase is some(phrase) and phrase.topic is :directions {
    Point.of(fix.position) is some(point) and @is_true_direction(phrase, point)
  }

  // The walker is told that they've arrived just when the tour ends, and only at its end.
  claim if succeeds {
    (result.standing is :arrived) == @has_arrived
      and (result.phrase?.topic == :arrival) == (@has_arrived and not old @has_arrived)
  }

  claim if old @has_arrived { @has_arrived }
  claim if @has_arrived and not old @has_arrived {
    @can_arrive_by_walking(fix)
      or ((old self).can_arrive_by_waiting(fix) and old @doorstep.fixes >= 2)
  }

  // Either way, the fix is within 15 meters plus its accuracy of the door, in a straight line.
  claim if @has_arrived and not old @has_arrived {
    fix.whole_accuracy() is some(accuracy) and @has_door_within(fix, 15 + accuracy)
  }

  // Each fix of a wait was at the door, with none in between that put the walker anywhere else.
  claim @doorstep.fixes <= old @doorstep.fixes + if @has_door_within(fix, 15) { 1 } else { 0 }
  claim if succeeds and result.standing is :on_route and not @has_door_within(fix, 15) {
    @doorstep.fixes == 0
  }

  // After that there are only stories.
  claim if succeeds and old @has_arrived {
    not result.needs_route and not (result.phrase is some(phrase) and phrase.topic is not :story)
  }

  // After a good fix, the next is acted on too, if it's in step with that one and beside the route.
  claim if succeeds and result.standing is :on_route {
    @filter.has_taken(fix) and @filter.is_steady()
  }

  claim every last: Fix {
    if succeeds and (old self).is_next_step(last, fix) {
      result.standing is :on_route | :arrived | :visiting
    }
  }

  // A fix that brings the walker near a turn leaves them warned of it, even if a story is playing.
  // Only words can do that, or a visit that lets them skip the turn.
  claim every leg: Int {
    if succeeds
        and @sightseer.visit is none
        and @tracker.trail.progress > old @tracker.trail.progress
        and (old self).voice.is_free()
        and fix.whole_accuracy() is some(accuracy)
        and @is_nearing(leg, accuracy) {
      @announcer.has_warned_of(leg)
    }
  }

  claim every leg in 1..@route.legs.size {
    if @route.legs[leg].at > max(@tracker.trail.progress, @sightseer.visit?.skippable() else 0)
        and @announcer.has_warned_of(leg)
        and not (old self).announcer.has_warned_of(leg) {
      succeeds and result.phrase is some(phrase) and @tells_of(phrase, leg)
    }
  }

  // It takes three fixes off the route to ask for another, with none on it in between.
  claim @tracker.departure.strikes() <= (old self).tracker.departure.strikes() + 1
  claim if succeeds and result.needs_route { (old self).tracker.departure.strikes() >= 2 }
  claim if succeeds and (result.needs_route or result.standing is :on_route) {
    @tracker.departure.strikes() == 0
  }

  claim if succeeds and result.standing is :on_route {
    @tracker.departure.has_no_doubt()
      and not @tracker.departure.has_left
      and @tracker.last_seen() == @filter.now
  }

  // A fix in the stop that's being visited is no departure, and only an arrival ends the visit.
  claim if succeeds {
    (result.standing is :visiting) == (@sightseer.visit is not none)
  }

  claim if succeeds
      and old @sightseer.visit is some(visit)
      and is_within(fix, visit.ground.circle) {
    not result.needs_route
      and result.phrase?.topic != :departure
      and (@has_arrived or identical(@sightseer.visit?.ground, some(visit.ground)))
  }

  // Nothing beyond the way out is passed during a visit.
  claim if @sightseer.visit is some(visit) {
    @tracker.trail.progress <= max(old @tracker.trail.progress, visit.ground.way_out)
  }

  // A visit begins with a fix in the circle, and an earlier one, with none on the route in between.
  claim if @sightseer.visit is some(visit) and (old self).visited_stop() != visit.stop {
    is_within(fix, visit.ground.circle) and old @sightseer.entered == visit.stop
  }

  claim if @sightseer.entered is some(stop)
      and (old @sightseer.entered != stop or (succeeds and result.standing is :on_route)) {
    stop < @itinerary.circles.size and is_within(fix, @itinerary.circles[stop])
  }

  // It only ends if an earlier fix has begun to end it, and one fix in the circle undoes that.
  claim if (old self).is_settled() { @visited_stop() == (old self).visited_stop() }
  claim every last: Fix {
    if succeeds and (old self).is_step_in_stop(last, fix) { @is_settled() }
  }

  claim if succeeds and result.phrase is some(phrase) { @is_in_turn(phrase) }

  // A phrase that's cut off can no longer be reported as heard.
  claim if succeeds and result.phrase is some(phrase) {
    every id: Int {
      if @voice.is_telling(id) { id == phrase.id and phrase.topic is :story }
    }
  }

  reading = @filter.believe(fix)
  had_left = @tracker.departure.has_left
  sighting: Sighting = match reading {
    some(believed) if not @has_arrived => @locate(believed)
    else => :unsure
  }

  direction = @watch_for_arrival(reading, sighting) else @direct(reading, sighting, had_left)
  prove if direction is some(said) {
    said.topic is not :story | :stop and every id: Int { not @voice.is_telling(id) }
  }

  phrase = direction else @next_sentence(reading)
  Update { standing: @standing(sighting), needs_route: sighting is :departed, phrase }
}

// Reports that a phrase was spoken to its end, and returns the next sentence if there's room for
// it, or the way on after a stop's last. A report about a phrase that was interrupted is ignored.
export fn Prompter.finished(edit self, id: Int) -> Phrase? {
  claim if result is some(phrase) { @is_in_turn(phrase) }
  claim if result is some(phrase) and phrase.topic is not :story | :stop {
    @sightseer.visit is some(visit)
      and phrase.topic is :directions
      and phrase.turn_at is none
      and phrase.text == @way_on(visit.ground)
  }

  // The place in a story moves on by one sentence if that's what was heard, and otherwise stays.
  claim if (old self).voice.is_telling(id) and old @storyteller.bookmark is some(heard) {
    match @storyteller.bookmark {
      some(next) => next.story == heard.story and next.sentence == heard.sentence + 1
      none => heard.sentence + 1 == @storyteller.sentence_count(heard.story)
    }
  } else {
    @storyteller.bookmark == old @storyteller.bookmark
  }

  stop_line = @voice.stop_line()
  topic = try @voice.finish(id)
  if topic is :story { @storyteller.advance() }
  if stop_line is some(line) and @finish_stop_line(line) is some(way_on) { return way_on }
  @next_sentence(none)
}

// Reports that the walker pressed "say again", at a time on the clock of their fixes. Returns the
// phrase to repeat, or none while a new direction would have to wait.
export fn Prompter.say_again(edit self, time_ms: Int) -> Phrase? {
  spec pressed = (old @filter).time_at(time_ms)

  // A press moves nobody, and counts as no direction, arrival or sentence.
  claim identical(self, Prompter { ..old self, voice: @voice, itinerary: @itinerary })
  claim if result is none { identical(self, old self) }

  // From then on, a new direction can be given just when it could have been.
  claim every time: Duration {
    if time >= pressed {
      @voice.can_give_direction(time) == (old self).voice.can_give_direction(time)
    }
  }

  // It cuts into a sentence or a repeat, which can then no longer be reported as heard.
  claim if (old self).voice.is_free() { result is not none }
  claim if result is some(phrase) {
    phrase.is_repeat
      and phrase.interrupts != (old self).voice.is_silent()
      and @voice.is_free()
      and every id: Int { not @voice.is_telling(id) }
  }

  claim if result is some(phrase) {
    if @has_arrived {
      phrase.topic is :arrival and phrase.text == wording.arrival(@route)
    } else if @tracker.departure.has_left and @sightseer.visit is none {
      phrase.topic is :departure and phrase.text == wording.departure
    } else {
      phrase.topic is :directions and @is_true_repeat(phrase, pressed)
    }
  }

  claim if result is some(phrase)
      and @sightseer.visit is some(visit)
      and not visit.has_told_a_turn() {
    phrase.text == @way_on(visit.ground)
  }

  // A turn is only repeated if it's beyond all the progress, and beyond a jog since the last fix
  // that was acted on, by more than that fix may be off.
  claim if result is some(phrase) and phrase.turn_at is some(at) {
    @tracker.last_place(pressed) is some(place)
      and at > @tracker.trail.progress + place.accuracy
      and at > place.along + (place.gap * 3).seconds() + place.accuracy
      and at > (@sightseer.visit?.ground.way_out else 0)
  }

  now = @filter.time_at(time_ms)
  if not @voice.can_cut_in(now) { return none }

  @itinerary.note_repeat()
  @answer_press(now)
}
