// Walkers who pass the door on another street.

import ./helpers/castle { to_the_castle }
import ./helpers/outings { Outing }
import ./helpers/tracks { Track }

test "a walker on a parallel street doesn't arrive, and gets a new route" {
  halfway = Track {}.to(0, 200).to(100, 200)
  walked = Outing(to_the_castle()).walk(halfway.to(100, 250).to(350, 250), 20)
  expect walked.arrival() is none
  expect walked.requests is [first, ..] and first.spot.0 < 250.0

  expect Outing(to_the_castle()).walk(halfway.to(200, 200), 20).log().last()
    == "185,200: You have arrived at the castle."
}

test "one who passes within 15 meters plus the accuracy of the door does arrive" {
  (accuracy, spare) = (each(3, 5, 20, 50), each(0, 1))
  north = 215 + accuracy + spare
  track = Track {}.to(0, 200).to(50, 200).to(50, north).to(300, north)
  expect (Outing(to_the_castle()).walk(track, accuracy).arrival() is none) == (spare > 0)
}
