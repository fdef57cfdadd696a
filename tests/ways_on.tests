// Visitors who are already on a later street when the way on is due.

import ./outings { Outing }
import ./tracks { Track }
import /src/route { Route }
import /src/stops { Stop }
import /src/town { turn, via }

const way_on = "When you're ready, leave by Mill Lane, heading east."
const up_gate_walk = "Head north on Gate Walk."

// It crosses Market Square, and turns left `east` meters along Mill Lane.
fn by_gate_walk(sentences: Size, east: Int = 44) -> Outing {
  corners = [turn(0, 200, :right, "Mill Lane"), turn(east, 200, :left, "Gate Walk")]
  market = Stop {
    ..town.stop("Market Square", 0, 200),
    sentences: List.filled(sentences, "Word ".repeat(20)),
  }

  Outing(Route.new([via(0, 0, "High Street")] + corners + [via(east, 400)], "the castle"), [market])
}

test "a visitor who has made the next turn gets its bearings in place of the way on" {
  var walked = by_gate_walk(8).walk(Track {}.to(0, 200).to(44, 200).to(44, 232), 15)
  expect walked.log().last() == "44,213: {up_gate_walk}"
  expect walked.standings.last() == :visiting and walked.press() == up_gate_walk
}

test "one who stays in the square gets the way on, even beside the later street" {
  (east, north) = each((0, 200), (25, 228))
  var walked = by_gate_walk(12).walk(Track {}.to(0, 200).to(east, north).rest(90), 15)
  expect walked.texts().last() == way_on and walked.press() == way_on
}
