// Random tours with a stop, judged by where the walker really is.

import math { tau }
import random
import ./helpers/castle { to_the_castle }
import ./helpers/devices { Device, Noise, Period }
import ./helpers/outings { Outing }
import ./helpers/tours { Tour, turn_count }
import ./helpers/town { Spot, meters_apart }
import ./helpers/tracks { Track }
import /src/stops { Stop }

data Square { center: Spot, radius: F64 }

fn Square.has(self, spot: Spot) -> Bool { meters_apart(@center, spot) <= @radius }

fn Square.anywhere(self, edit rng: random.Rng) -> Spot {
  (angle, meters) = (rng.float() * tau, @radius * rng.float().sqrt())
  (@center.0 + meters * angle.cos(), @center.1 + meters * angle.sin())
}

fn Square.stop(self, sentences: Size) -> Stop {
  Stop {
    name: "the square",
    position: town.exact_place(@center.0, @center.1),
    radius: @radius,
    sentences: List.filled(sentences, "Word ".repeat(20)),
  }
}

type Visitor { tour: Tour, square: Square, outing: Outing, device: Device, second: Int = 0 }

// Spends a second at a spot. The walker has passed the tour's turns up to `along`, and no others.
fn Visitor.stand(edit self, spot: Spot, along: F64, edit rng: random.Rng) {
  @second += 1
  fix = @device.fix(@second, spot, edit rng)
  if @second % @device.period != 0 { return }

  heard = @outing.said.size
  @outing.send(fix, spot)
  expect @outing.requests == []
  for said in @outing.said[heard..] {
    if said.phrase.turn_at is some(at) { expect F64(at) > along }
    if said.phrase.topic is :arrival {
      expect meters_apart(spot, @tour.corners[turn_count + 1].spot())
        <= 16.0 + 2.0 * @device.accuracy
    }
  }
}

// Strolls and rests about the square from `along` the tour, and returns where they rejoin it.
fn Visitor.wander(edit self, along: F64, edit rng: random.Rng) -> F64 {
  var way_out = along
  while @square.has(@tour.place(way_out + 0.5, turn_count + 1)) { way_out += 0.5 }

  var from = @tour.place(along, turn_count + 1)
  for left in reverse 0..4 {
    to = if left > 0 { @square.anywhere(edit rng) } else { @tour.place(way_out, turn_count + 1) }
    seconds = (meters_apart(from, to) / 1.4).to_int_clamped(0, 999) + 1
    rest = if left > 0 { rng.below(60) } else { 0 }
    for second in 1..=seconds + rest {
      done = F64(min(second, seconds)) / F64(seconds)
      @stand((from.0 + (to.0 - from.0) * done, from.1 + (to.1 - from.1) * done), along, edit rng)
      expect @outing.standings.last() == :visiting
    }

    from = to
  }

  way_out
}

// The way on stands in for a turn that's in the square, or leads into it while a visit is on.
fn Visitor.expect_warning(self, turn: Int) {
  corner = @tour.corners[turn]
  if @outing.texts().any(text => text.contains(corner.street)) { return }

  ahead = List.filled_by(32, meters => @tour.place(F64(corner.at + meters), turn_count + 1))
  expect ahead.any(spot => @square.has(spot)) and @outing.stages().has(:visiting)
}

// The square is anywhere that the tour enters it, but well away from the tour's end.
fn visit_a_square(seed: u32, noise: Noise, period: Period) {
  var rng = random.new(seed)
  tour = Tour(edit rng)
  end = tour.corners[turn_count + 1]
  radius = F64(rng.between(10, if rng.chance(0.8) { 60 } else { 200 }))
  on_route = tour.place(rng.float() * F64(tour.corners[6].at), turn_count + 1)
  square = Square { center: Square { center: on_route, radius }.anywhere(edit rng), radius }
  if meters_apart(square.center, end.spot()) <= radius + 50.0 { return }

  outing = Outing(tour.route, [square.stop(rng.below(9))], tour.stories)
  device = Device { accuracy: F64(rng.between(4, 15)), noise, period }
  var visitor = Visitor { tour, square, outing, device }
  var along = 0.0, next_turn = 1, wants_to_look = rng.chance(0.7)
  for _ in 0..5 * period { visitor.stand((0.0, 0.0), 0.0, edit rng) }

  while along < F64(end.at + 40) {
    along += 1.4
    if next_turn <= turn_count and F64(tour.corners[next_turn].at) <= along {
      visitor.expect_warning(next_turn)
      next_turn += 1
    }

    spot = tour.place(min(along, F64(end.at)), turn_count + 1)
    visitor.stand(spot, along, edit rng)
    if wants_to_look and square.has(spot) and visitor.outing.standings.last() == :visiting {
      (along, wants_to_look) = (visitor.wander(along, edit rng), false)
    }
  }

  said = visitor.outing.said
  expect said.count(each => each.phrase.topic is :arrival) == 1
  expect said.count(each => each.phrase.text.starts_with("This is")) <= 1
  whole = said.filter(each => each.is_whole).filter_map(each => each.phrase.stop_line)
  expect whole.map(line => Int(line.sentence)) == List.filled_by(whole.size, index => Int(index))
}

test "a walker who wanders about a stop is left in peace, and is guided on from it" (
  seed: u32,
  noise: Noise,
  period: Period,
) {
  visit_a_square(seed, noise, period)
}

type Seconds = Int where 1 <= it <= 60

test "one stray, anywhere, begins and ends no visit, however seldom the device reports" (
  seed: u32,
  period: Seconds,
  is_inside: Bool,
) {
  var rng = random.new(seed)
  square = Square { center: (0.0, 200.0), radius: 40.0 }
  rest = if is_inside {
    (rng.between(-25, 25), rng.between(175, 225))
  } else {
    (0, rng.between(130, 159))
  }

  var track = Track {}.to(0, 130).rest(3 * period).to(rest.0, rest.1).rest(20 * period)
  stray = track.spots.size / period - 10
  track.spots[stray * period] =
    Square { center: track.at, radius: F64(rng.between(5, 150)) }.anywhere(edit rng)

  route = to_the_castle(if rng.chance(0.5) { 200 } else { rng.between(42, 60) })
  walked = Outing(route, [square.stop(2)]).walk(track, rng.between(3, 20), period)
  expect walked.standings[stray - 5..].all(each => (each is :visiting) == is_inside)
}

test "a visitor who leaves away from the route gets a new one after 10 seconds beyond the leeway" (
  seed: u32,
) {
  var rng = random.new(seed)
  (radius, accuracy) = (F64(rng.between(10, 150)), rng.between(3, 50))
  angle = tau * (0.26 + 0.49 * rng.float())
  far = (400.0 * angle.cos(), 200.0 + 400.0 * angle.sin())
  track = Track {}.to(0, 200).to(far.0.to_int_clamped(-400, 0), far.1.to_int_clamped(-200, 600))

  square = Square { center: (0.0, 200.0), radius }
  walked = Outing(to_the_castle(400), [square.stop(2)]).walk(track, accuracy)
  beyond = meters_apart(walked.requests[0].spot, square.center) - radius - F64(15 + 2 * accuracy)
  expect 13.9 <= beyond <= 15.5
}
