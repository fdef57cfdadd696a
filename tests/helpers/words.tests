// Reads a direction as a walker would, and checks its words against the streets of a tour. It works
// from the corners' places alone, and shares no code with the library.

import ./tours { Sight, Tour, turn_count }
import ./town { Spot, meters_apart }
import /src/voice { Phrase }

// The library rounds to whole meters, and measures on a sphere.
const rounding = 0.6

// Expects a direction to be true for a walker who is really `along` the tour, with a device that's
// no more than `accuracy` off.
pub fn expect_true_words(tour: Tour, phrase: Phrase, along: F64, accuracy: F64) {
  var turn_at: Int? = none
  for sentence in phrase.text.trim_suffix(".").split_text(". ") {
    if sentence.strip_prefix("Head ") is some(steps) {
      expect_true_bearings(tour, steps)
    } else {
      turn_at = expect_true_turns(tour, sentence, along, accuracy)
    }
  }

  expect (phrase.turn_at is none) == (turn_at is none)
  if (phrase.turn_at, turn_at) is (some(given), some(spoken)) {
    expect (given - spoken).abs() <= 1 and F64(given) > along
  }
}

// Returns the corner that starts the street which a step names.
fn named_corner(tour: Tour, step: Str) -> Int {
  tour.corners.find_where(corner => step.ends_with(corner.street))
    else panic("no street of the tour is in: {step}")
}

// Returns the way that the street leads on from a corner, as a step east and north.
fn heading(tour: Tour, corner: Int) -> (Int, Int) {
  (from, to) = (tour.corners[corner], tour.corners[corner + 1])
  ((to.east - from.east).sign(), (to.north - from.north).sign())
}

fn expect_true_bearings(tour: Tour, sentence: Str) {
  steps = sentence.split_text(", then ").list()
  first = named_corner(tour, steps[0])
  for index, step in steps {
    way = ["west", "north", "east"][heading(tour, first + index).0 + 1]
    expect step == "{way} on {tour.corners[first + index].street}"
  }
}

// Returns how far along the tour the first of the turns is.
fn expect_true_turns(tour: Tour, sentence: Str, along: F64, accuracy: F64) -> Int {
  steps = sentence.split_text(", then ").list()
  first = named_corner(tour, steps[0])
  expect steps.size <= 3
  for index, step in steps {
    corner = first + index
    (before, after) = (heading(tour, corner - 1), heading(tour, corner))
    side = if before.0 * after.1 - before.1 * after.0 > 0 { "left" } else { "right" }
    expect step.ends_with("turn {side} onto {tour.corners[corner].street}")
    if index > 0 {
      gap = tour.corners[corner].at - tour.corners[corner - 1].at
      expect if meters_after("after ", step) is some(said) {
        (said - gap).abs() <= 6
      } else {
        gap <= 16
      }
    }
  }

  ahead = F64(tour.corners[first].at) - along
  expect ahead > 0.0

  // In a hairpin that's narrower than the accuracy, no fix can say which side the walker is on. So
  // a distance is only judged once they're on the street that it's measured along.
  if along >= F64(tour.corners[first - 1].at) and meters_after("In ", steps[0]) is some(said) {
    expect (F64(said) - ahead).abs() <= accuracy + 6.0
  }

  walker = tour.place(along, turn_count + 1)
  expect_true_landmark(tour, landmark_in(steps[0]), tour.corners[first].spot(), walker, accuracy)
  tour.corners[first].at
}

fn meters_after(word: Str, step: Str) -> Int? { (try step.strip_prefix(word)).cut(' ').0.to_int() }

fn landmark_in(step: Str) -> Text? {
  rest = try step.lower_ascii().cut_text("at ").1
  "{rest.cut(',').0}"
}

// A landmark is named only if it may do, and always if one plainly does.
fn expect_true_landmark(tour: Tour, named: Text?, corner: Spot, walker: Spot, accuracy: F64) {
  if named is some(name) {
    expect tour.sights.any(sight => {
      sight.landmark.name == name
        and marks_only(tour, sight, corner, rounding)
        and is_in_view(sight, walker, accuracy + rounding)
    })
  } else {
    expect not tour.sights.any(sight => {
      marks_only(tour, sight, corner, -rounding) and is_in_view(sight, walker, -accuracy - rounding)
    })
  }
}

// Whether the sight is at the corner, and nothing of its name could send the walker down another
// street. It gets `slack` meters of the benefit of the doubt.
fn marks_only(tour: Tour, sight: Sight, corner: Spot, slack: F64) -> Bool {
  namesakes = tour.sights.filter(other => {
    are_alike(other.landmark.name, sight.landmark.name)
      and meters_apart(other.spot, corner) <= 150.0 - slack
  })

  meters_apart(sight.spot, corner) <= 20.0 + slack and tour.junctions.all(junction => {
    junction == corner or namesakes.all(other => meters_apart(other.spot, junction) > 40.0 - slack)
  })
}

fn are_alike(one: Str, other: Str) -> Bool { has_words_of(one, other) or has_words_of(other, one) }

fn has_words_of(name: Str, other: Str) -> Bool {
  spaced = " the {name.replace("-", " ")} "
  other.replace("-", " ").words().all(word => spaced.contains(" {word} "))
}

fn is_in_view(sight: Sight, walker: Spot, slack: F64) -> Bool {
  if meters_apart(sight.spot, walker) > sight.landmark.visible_range + slack { return false }
  facing = (sight.landmark.facing else return true).to_radians()
  (walker.0 - sight.spot.0) * facing.sin() + (walker.1 - sight.spot.1) * facing.cos() > -slack
}
