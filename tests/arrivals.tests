// Walkers who pass the door on another street.

import ./outings { Outing }
import ./tracks { Track, to_the_castle }

test "a walker on a parallel street doesn't arrive, and gets a new route" {
  halfway = Track {}.to(0, 200).to(100, 200)
  walked = Outing(to_the_castle(), []).walk(halfway.to(100, 250).to(350, 250), 20)
  expect walked.arrival() is none
  expect walked.requests is [first, ..] and first.0 < 250.0

  expect Outing(to_the_castle(), []).walk(halfway.to(200, 200), 20).log().last()
    == "185,200: You have arrived at the castle."
}
