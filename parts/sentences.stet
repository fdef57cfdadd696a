// Speaks the sentences of stops and stories, in the gaps between directions.

part of prompter

// Begins a sentence, if nothing is playing. A stop's welcome and its sentences come before stories.
fn Prompter.next_sentence(edit self, reading: Reading?) -> Phrase? {
  claim identical(self, Prompter { ..old self, voice: @voice, storyteller: @storyteller })
  claim if reading is none or old @storyteller.bookmark is not none {
    @storyteller.bookmark == old @storyteller.bookmark
  }

  claim if result is some(phrase) {
    phrase.topic is :story | :stop
      and phrase.turn_at is none
      and @is_in_turn(phrase)
      and every id: Int {
        if @voice.is_telling(id) { id == phrase.id and phrase.topic is :story }
      }
  }

  if not @voice.is_silent() { return none }
  if @sightseer.visit is some(visit) {
    if not @itinerary.has_told(visit.stop, visit.ground.way_out) { return none }
    if @itinerary.next_line(visit.stop) is some(line) { return @tell_stop_line(line) }
  }

  @tell_story(reading)
}

fn Prompter.tell_stop_line(edit self, line: StopLine) -> Phrase {
  @voice.say(:stop, @itinerary.text(line), @filter.now, stop_line: line)
}

// Records that a stop's sentence was heard. Returns the way on if it was the last, and the walker
// is still visiting.
fn Prompter.finish_stop_line(edit self, line: StopLine) -> Phrase? {
  @itinerary.advance(line)
  visit = try @sightseer.visit
  if visit.stop != line.stop or @itinerary.next_line(line.stop) is not none { return none }

  way_on = @voice.say(:directions, @way_on(visit.ground), @filter.now)
  if @itinerary.is_put_off(line.stop) { @voice.note_put_off() }
  way_on
}

// Goes on with the story that's under way, or else begins one.
fn Prompter.tell_story(edit self, reading: Reading?) -> Phrase? {
  if @storyteller.bookmark is some(line) { return @tell_story_line(line) }

  believed = try reading
  if believed.is_jump { return none }
  @tell_story_line(try @storyteller.opening_near(believed.point))
}

fn Prompter.tell_story_line(edit self, line: Line) -> Phrase? {
  text = @storyteller.text(line)
  is_at_leisure = @has_arrived or @sightseer.visit is not none
  if not (is_at_leisure or @pacer.has_room_for(voice.speaking_time(text), @filter.now)) {
    return none
  }

  @storyteller.start(line)
  @voice.say(:story, text, @filter.now, line: line)
}
