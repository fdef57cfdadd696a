// Streets that bend, or have no length. Bearings are judged by the way that they really run.

import math { tau }
import random
import ./helpers/outings { replay }
import ./helpers/town { Spot, meters_apart }
import /src/fixes { Fix }
import /src/route { Route, Waypoint }

// A meter of a street. `heading` is in turns clockwise from north.
data Step { from: Spot, heading: F64, street: Text }

data Path { waypoints: List<Waypoint> = [], steps: List<Step> = [], end: Spot = (0.0, 0.0) }

fn Path.mark(edit self, street: Str, is_turn: Bool) {
  position = town.exact_place(@end.0, @end.1)
  @waypoints.push(Waypoint { position, street, turn: if is_turn { :right } else { none } })
}

fn Path.go(edit self, meters: Int, heading: F64, street: Str) {
  for _ in 0..meters {
    @steps.push(Step { from: @end, heading, street })
    @end = (@end.0 + (heading * tau).sin(), @end.1 + (heading * tau).cos())
  }
}

// Three streets, of which the second bends by up to half a circle. A step of no length may come
// before each.
fn Path.new(edit rng: random.Rng) -> Path {
  var path = Path {}, heading = rng.float()
  for street in ["First", "Second", "Third"] {
    if rng.chance(0.3) { path.mark("Nowhere", true) }
    pieces = if street == "Second" { rng.between(8, 20) } else { 3 }
    bend = if street == "Second" { -rng.float() / 2.0 / F64(pieces) } else { 0.0 }
    for piece in 0..pieces {
      path.mark(street, piece == 0)
      path.go(rng.between(15, 30), heading, street)
      heading += bend
    }

    heading += 0.25
  }

  path.mark("", false)
  path
}

const compass: List<Text> = [
  "north", "northeast", "east", "southeast", "south", "southwest", "west", "northwest",
]

// Expects a bearing to be within 45 degrees of the way that its street runs near the walker, or
// else near its end that's toward them.
fn expect_true_bearing(path: Path, words: Str, second: Int) {
  (word, street) = words.cut_text(" on ")
  heading = F64(compass.find(word) else panic("{word} is no bearing")) / 8.0
  first = path.steps.find_where(step => step.street == street) else panic("no street: {words}")
  last = path.steps.find_last_where(step => step.street == street) else panic("it was just found")
  nearest = path.steps[second.clamp(first, last)].from
  expect path.steps[first..=last].any(step => {
    meters_apart(step.from, nearest) <= 15.0 and ((step.heading - heading) * tau).cos() > 0.707
  })
}

test "bearings point the way that the street runs, wherever the signal comes back" (seed: u32) {
  var rng = random.new(seed)
  path = Path(edit rng)
  back = rng.between(40, path.steps.size - 20)
  var fixes = List<Fix>()
  for second, step in path.steps {
    if 25 <= second < back { continue }
    position = town.exact_place(step.from.0, step.from.1)
    fixes.push(Fix { time_ms: second * 1000, position, accuracy: 4.0 })
  }

  heard = replay(Route.new(path.waypoints, ""), fixes).said
  expect heard[0].phrase.text.starts_with("Head ")
  for each in heard {
    bearings = each.phrase.text.cut('.').0.strip_prefix("Head ") else continue
    for words in bearings.split_text(", then ") { expect_true_bearing(path, words, each.second()) }
  }
}
