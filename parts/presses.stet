// Answers a press of "say again".

part of prompter

fn Prompter.answer_press(edit self, now: Duration) -> Phrase {
  if @has_arrived { return @voice.repeat(:arrival, wording.arrival(@route), now) }
  if @sightseer.visit is some(visit) {
    if @tracker.last_place(now) is some(place)
        and repeats.at_stop(@route, visit, @announcer.latest, place) is some(again) {
      return @repeat(place, again, now)
    }

    return @voice.repeat(:directions, @way_on(visit.ground), now)
  }

  if @tracker.departure.has_left { return @voice.repeat(:departure, wording.departure, now) }

  if @tracker.last_place(now) is some(place) {
    if repeats.on_route(@route, @announcer.latest, place, @tracker.latest) is some(again) {
      return @repeat(place, again, now)
    }
  } else if repeats.at_start(@route, @announcer.latest, @tracker.latest) is some(way) {
    return @voice.repeat(:directions, wording.bearings(@route, way, 0), now)
  }

  @voice.repeat(:directions, wording.almost_there, now)
}

fn Prompter.repeat(edit self, place: Place, again: Direction, now: Duration) -> Phrase {
  turn_at = again.turns.map(turns => @route.legs[turns.from].at)
  @voice.repeat(:directions, wording.direction(@route, place, again), now, turn_at)
}
