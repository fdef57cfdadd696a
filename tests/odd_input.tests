// Tangled routes, walkers who jump about and a server that reports whatever it likes.

import ./helpers/town
import /prompter { Prompter }
import /src/fixes { Fix }
import /src/geo { Position }
import /src/route { Route, Turn, Waypoint }

// With so few places, routes often repeat a point, double back and cross themselves.
type Block = Int where 0 <= it <= 3
type Accuracy = Int where 0 <= it <= 60
type Gap = Int where -70 <= it <= 70

data Stop { east: Block, north: Block, turn: Turn?, is_junction: Bool }

type Step =
  | stand(Block, Block, Accuracy, Gap)
  | send(Fix)
  | finish_latest
  | finish(Int)
  | press(Gap)
  | press_at(Int)
  | follow(List<Stop>)

const block = 18

fn tangle(stops: [Stop]) -> Route {
  waypoints = stops.map(stop => {
    Waypoint {
      position: town.place(stop.east * block, stop.north * block),
      turn: stop.turn,
      is_junction: stop.is_junction,
    }
  })

  Route.new([town.via(0, 0)] + waypoints + [town.via(0, 0)], "", [
    town.landmark("the well", 50, 50),
  ])
}

test "no order of calls panics, or announces a turn that's behind" (
  stops: List<Stop>,
  steps: List<Step>,
) {
  var yard = town.stop("the yard", 18, 18, 20)
  yard.sentences = ["One.", "Two."]
  squares = [yard, town.stop("the green", 48, 18, 10)]
  stories = [town.story(0, 0, ["One.", "Two."])]
  var prompter = Prompter.with_stops(tangle(stops), stories, squares[..each(0, 2)])
  var second = 0, latest = 0
  for step in steps {
    match step {
      :stand(east, north, accuracy, gap) => {
        second += gap
        for _ in 0..3 {
          second += 2
          phrase = prompter.update(town.fix(second, east * block, north * block, accuracy)).phrase
            else continue
          latest = phrase.id
          if phrase.turn_at is some(at) { expect at > prompter.progress() + accuracy }
        }
      }
      :send(fix) => {
        _ = prompter.update(fix) catch _ {}
      }
      :finish_latest => if prompter.finished(latest) is some(phrase) { latest = phrase.id }
      :finish(id) => _ = prompter.finished(id)
      :press(gap) => if prompter.say_again((second + gap) * 1000) is some(phrase) {
        latest = phrase.id
        if phrase.turn_at is some(at) { expect at > prompter.progress() }
      }
      :press_at(time_ms) => _ = prompter.say_again(time_ms)
      :follow(others) => prompter.follow(tangle(others))
    }
  }
}

test "a walk across the date line or a pole is like any other" {
  (start, middle, end) = each(
    ((0.0, 179.999), (0.0, 180.0), (0.0, -179.999)),
    ((89.999, 0.0), (90.0, 0.0), (89.999, 180.0)),
  )
  waypoints = [start, middle, end].map(((latitude, longitude)) => {
    Waypoint { position: Position { latitude, longitude }, turn: :straight_on }
  })

  var prompter = Prompter.new(Route.new(waypoints, ""))
  for index, waypoint in waypoints {
    for second in 0..3 {
      _ = prompter.update(Fix {
        time_ms: (index * 80 + second) * 1000,
        position: waypoint.position,
        accuracy: 5.0,
      })
    }

    expect prompter.progress() == index * 111
  }
}
