// Walks through stops, laid out by hand.

import ./tracks { to_the_castle }
import /prompter { Prompter }
import /src/stops { BadStop, Stop }
import /src/stories { BadStory }
import /src/town { stop }

const laid_out = "It was laid out in 1250."
const fridays = "The market is on Fridays."

fn market() -> Stop {
  Stop { ..stop("Market Square", 0, 200), sentences: [laid_out, fridays] }
}

test "a stop that makes no sense, or overlaps an earlier one, is refused" {
  good = stop("the green", 500, 0)
  bad = each(
    Stop { ..good, name: "" },
    Stop { ..good, name: " " },
    Stop { ..good, sentences: ["Look.", " "] },
    Stop { ..good, radius: 9.0 },
    Stop { ..good, radius: 201.0 },
    Stop { ..good, radius: 0.0 / 0.0 },
    stop("the green", 0, 9_000_000),
    stop("the green", 70, 200),
    stop("the green", 79, 200),
    stop("the well", 0, 200, 10),
  )
  expect Prompter.with_stops(to_the_castle(), [], [market(), bad]) fails BadStop { stop: 1 }
}

test "stops may touch, and have a radius from 10 to 200 meters" {
  radius = each(10, 40, 200)
  stops = [market(), stop("the green", 40 + radius, 200, radius)]
  expect Prompter.with_stops(to_the_castle(), [], stops).progress() == 0
}

test "a bad story is still refused beside stops" {
  expect Prompter.with_stops(to_the_castle(), [town.story(0, 0, [])], [market()]) fails BadStory {
    story: 0,
  }
}
