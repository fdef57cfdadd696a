// The claims take each turn's words from the same table as the code does, so they're spelled out
// here.

import ./geo { Compass }
import ./route { Turn }
import /tests/helpers/town { point, turn, via }

fn reminder(way: Turn, street: Str) -> Text {
  route = Route.new([via(0, 0), turn(0, 100, way, street), via(50, 100)], "")
  place = Place {
    along: 80,
    progress: 80,
    last_pass: 80,
    point: point(0, 80),
    accuracy: 5,
    gap: 1s,
  }

  direction(route, place, Direction {
    bearings: none,
    turns: Span { from: 1, to: 2 },
    is_reminder: true,
  })
}

test reminder {
  :straight_on, "Quay" => "In 20 meters, go straight on onto Quay."
  :bear_left, "Quay"   => "In 20 meters, bear left onto Quay."
  :left, "Quay"        => "In 20 meters, turn left onto Quay."
  :sharp_left, "Quay"  => "In 20 meters, turn sharp left onto Quay."
  :bear_right, "Quay"  => "In 20 meters, bear right onto Quay."
  :right, "Quay"       => "In 20 meters, turn right onto Quay."
  :sharp_right, "Quay" => "In 20 meters, turn sharp right onto Quay."
  :around, "Quay"      => "In 20 meters, turn around on Quay."
  :around, ""          => "In 20 meters, turn around."
}

test "each compass point is spoken by its own name" {
  heading = each(Compass.all)
  expect heading.word == heading.name
}

test "a route of no length has no bearings to give" {
  route = Route.new([via(0, 0), via(0, 0)], "")
  expect bearings(route, Span { from: 0, to: 1 }, 0) == "You're almost there."
}
