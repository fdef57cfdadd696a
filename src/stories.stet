// Chooses a story, and keeps the walker's place in it.

import ./geo { Point, Position }

pub data Story {
  // It begins if the walker is within `radius` meters of this, when there's a gap to begin it in.
  position: Position,
  radius: F64,
  sentences: List<Text>,
}

// The story's position in the list that was passed in.
pub data BadStory { story: Size }

// One sentence, by its position in the list of stories and in its story.
pub data Line { story: Size, sentence: Size }

data Tale { point: Point, radius: F64, sentences: List<Text>, has_begun: Bool = false }
  where sentences.size >= 1

pub type Storyteller {
  tales: List<Tale>,
  // The first sentence not yet heard to its end, of the story that's under way.
  pub readonly bookmark: Line? = none,
}

pub fn Storyteller.new(stories: [Story]) -> Storyteller fails BadStory {
  var tales = List<Tale>()
  for index, story in stories { tales.push(check(story) else fail BadStory { story: index }) }
  Storyteller { tales }
}

fn check(story: Story) -> Tale? {
  if not (story.radius >= 0.0) { return none }
  if story.sentences.is_empty() or story.sentences.any(sentence => sentence.is_blank()) {
    return none
  }

  Tale { point: try Point.of(story.position), radius: story.radius, sentences: story.sentences }
}

pub spec fn Storyteller.sentence_count(self, story: Int) -> Int {
  if @tales.get(story) is some(tale) { tale.sentences.size } else { 0 }
}

// Returns the first line of the nearest story that's in range and hasn't been told.
pub fn Storyteller.opening_near(self, walker: Point) -> Line? {
  claim if result is some(line) { line.sentence == 0 }

  var nearest: Line? = none, least = F64.infinity()
  for story, tale in @tales {
    if tale.has_begun { continue }
    distance = tale.point.exact_distance(walker)
    if distance <= tale.radius and distance < least {
      nearest = Line { story, sentence: 0 }
      least = distance
    }
  }

  nearest
}

pub fn Storyteller.text(self, line: Line) -> Text { @tales[line.story].sentences[line.sentence] }

// Records that a line is being spoken.
pub fn Storyteller.start(edit self, line: Line) {
  @tales[line.story].has_begun = true
  @bookmark = line
}

// Records that the bookmarked line was heard to its end.
pub fn Storyteller.advance(edit self) {
  line = @bookmark else panic("a sentence only ends while its story is under way")
  is_last = line.sentence + 1 == @tales[line.story].sentences.size
  @bookmark = if is_last { none } else { Line { ..line, sentence: line.sentence + 1 } }
}
