// Walks through stops, laid out by hand.

import ./helpers/castle {
  by_gate_walk, by_the_quay, market_square, sentences, through_square, to_the_castle, way_on,
}
import ./helpers/outings { Outing }
import ./helpers/town { stop, turn, via }
import ./helpers/tracks { Track }
import /prompter { Prompter }
import /src/route { Route, Waypoint }
import /src/stops { BadStop, Stop, StopLine }
import /src/stories { BadStory, Story }

const welcome = "This is Market Square. When you're ready, leave by Mill Lane, heading east."
const laid_out = "It was laid out in 1250."
const fridays = "The market is on Fridays."

fn market() -> Stop { market_square([laid_out, fridays]) }

test "a stop that makes no sense, or overlaps an earlier one, is refused" {
  good = stop("the green", 500, 0)
  bad = each(
    Stop { ..good, name: "" },
    Stop { ..good, name: " " },
    Stop { ..good, sentences: ["Look.", " "] },
    Stop { ..good, radius: 9.0 },
    Stop { ..good, radius: 201.0 },
    Stop { ..good, radius: 0.0 / 0.0 },
    stop("the green", 0, 9_000_000),
    stop("the green", 70, 200),
    stop("the green", 79, 200),
    stop("the well", 0, 200, 10),
  )
  expect Prompter.with_stops(to_the_castle(), [], [market(), bad]) fails BadStop { stop: 1 }
}

test "stops may touch, and have a radius from 10 to 200 meters" {
  radius = each(10, 40, 200)
  stops = [market(), stop("the green", 40 + radius, 200, radius)]
  expect Prompter.with_stops(to_the_castle(), [], stops).progress() == 0
}

test "a bad story is still refused beside stops" {
  expect Prompter.with_stops(to_the_castle(), [town.story(0, 0, [])], [market()]) fails BadStory {
    story: 0,
  }
}

fn outing(stop: Stop = market()) -> Outing { Outing(to_the_castle(), [stop]) }

fn straight_through() -> Track { Track {}.to(0, 200).to(200, 200) }

test "a walker who keeps to the route is welcomed, and gets bearings as they leave" {
  expect outing().walk(straight_through()).log() == [
    "0,1: Head north on High Street.",
    "0,136: In 60 meters, turn right onto Mill Lane.",
    "0,162: {welcome}",
    "0,171: {laid_out}",
    "0,172: {fridays}",
    "0,175: {way_on}",
    "48,200: Head east on Mill Lane.",
    "185,200: You have arrived at the castle.",
  ]
}

test "one who wanders about the square hears the same, and is visiting throughout" {
  track = Track {}.to(0, 170).to(-35, 200).rest(600).to(0, 238).to(0, 165).to(40, 200).to(200, 200)
  walked = outing().walk(track)
  expect walked.texts() == outing().walk(straight_through()).texts()
  expect walked.stages() == [:on_route, :visiting, :on_route, :arrived] and walked.requests == []
  expect Outing(to_the_castle()).walk(track).requests != []
}

test "leaving by another street is a departure to the side, even by the way in" {
  (north, least) = each((290, 275.0), (110, 117.0))
  walked = outing().walk(Track {}.to(0, 200).to(0, north))
  expect walked.requests is [request] and least <= request.spot.1 <= least + 8.0
  expect walked.said.last() is some(last)
    and last.phrase.topic is :departure
    and last.spot == walked.requests[0].spot
  expect walked.stages() == [:on_route, :visiting, :off_route]
}

test "a visit on a new route opens with the way on alone" {
  away = Track {}.to(0, 282)
  var walked = outing().walk(away)
  heard = walked.said.size
  back = [via(0, 282, "North Street"), turn(0, 200, :left, "Mill Lane"), via(200, 200)]
  walked.prompter.follow(Route.new(back, ""))
  expect walked.walk(away.to(0, 200).to(60, 200)).log()[heard + 2..]
    == ["0,238: {way_on}", "48,200: Head east on Mill Lane."]
}

test "a new route ends a visit, and another begins if it leads out of the circle" {
  sitting = Track {}.to(0, 200).rest(30)
  var walked = outing().walk(sitting)
  heard = walked.said.size
  walked.prompter.follow(Route.new([via(0, 200), via(-200, 200)], ""))
  expect walked.prompter.visited_stop() is none
  expect walked.walk(sitting.to(35, 200).rest(60).to(-60, 200)).texts()[heard..]
    == ["Head west.", "When you're ready, leave heading west.", "Head west."]
}

test "one stray neither begins nor ends a visit" {
  period = each(1, 10)
  var outside = Track {}.to(0, 150).rest(120)
  outside.spots[180] = (0.0, 170.0)
  expect outing().walk(outside, 5, period).stages().all(each => each is :on_route)

  var inside = outside.to(0, 200).to(20, 200).rest(200)
  inside.spots[400] = (50.0, 200.0)
  walked = outing().walk(inside, 5, period)
  expect walked.standings[300 / period..].all(each => each is :visiting)
  expect not walked.texts().has("Head east on Mill Lane.") and walked.prompter.progress() == 220
}

test "a stray between two fixes doesn't break the row" {
  var track = Track {}.to(0, 170)
  track.spots[116] = (90.0, 160.0)
  expect outing().walk(track).standings[115..118] == [:on_route, :unsure, :visiting]
}

test "a walker who comes back on the same route visits again, with no welcome or bearings" {
  walked = outing().walk(Track {}.to(0, 200).to(each(55, 69), 200).to(-30, 200).to(200, 200))
  expect walked.texts() == outing().walk(straight_through()).texts()
  expect walked.stages() == [:on_route, :visiting, :on_route, :visiting, :on_route, :arrived]
}

test "a stop beside a street is left by that street" {
  expect outing(stop("the rose garden", 30, 100)).walk(Track {}.to(0, 150)).log()[1..] == [
    "0,76: This is the rose garden. When you're ready, leave by High Street, heading north.",
    "0,136: Head north on High Street. In 60 meters, turn right onto Mill Lane.",
  ]
}

test "there's no visit where the route doesn't enter, or where it ends" {
  (garden, track) = each(
    (stop("the rose garden", 60, 100), Track {}.to(0, 100).to(60, 100)),
    (stop("the rose garden", 200, 200), straight_through().rest(60)),
  )
  (walked, plain) = (outing(garden).walk(track), Outing(to_the_castle()).walk(track))
  expect walked.log() == plain.log() and walked.standings == plain.standings
  expect walked.stages().last() is some(:off_route | :arrived)
}

test "any length of route in the circle may be skipped, even if it steps outside on the way" {
  north = each(650, 720)
  paths = [turn(0, north, :around), turn(0, 500, :right), turn(-150, 500, :around, "Avenue")]
  park =
    Outing(Route.new([via(0, 0)] + paths + [via(400, 500)], ""), [stop("the park", 0, 500, 200)])
  walked = park.walk(Track {}.to(0, 310).to(190, 500).to(400, 500))
  expect walked.log()[2..] == ["208,500: Head east on Avenue.", "385,500: You have arrived."]
}

test "a long loop outside the circle can't be skipped" {
  loop_east = [turn(0, 200, :right), turn(300, 200, :around), via(-300, 200)]
  walked = Outing(Route.new([via(0, 0)] + loop_east, ""), [market()])
  expect walked.walk(Track {}.to(0, 200).to(-90, 200)).stages()
    == [:on_route, :visiting, :off_route]

  // Someone who walks it is told the new way out.
  texts = walked.walk(Track {}.to(0, 200).to(300, 200).to(-90, 200)).texts()
  expect texts.last_items(2) == ["When you're ready, leave heading west.", "Head west."]
}

test "a walker goes from one stop into the next, by the route or across the grass" {
  stops = [stop("the green", 140, 200, 100), market()]
  route = Route.new([via(0, 0), turn(0, 200, :right), via(400, 200)], "")
  square = Track {}.to(0, 200)
  walked = Outing(route, stops).walk(square)
  expect walked.prompter.visited_stop() == 1

  onward = walked.walk(each(square.to(140, 200), square.to(25, 230).to(140, 280)))
  expect onward.prompter.visited_stop() == 0 and onward.requests == []
  expect onward.texts().last() == "This is the green. When you're ready, leave heading east."
}

fn mentions(walked: Outing, street: Str) -> List<Text> {
  walked.log().filter(line => line.contains(street))
}

test "a turn just beyond the way out is told near it, and not beside its street" {
  looking = Track {}.to(0, 200).to(25, 228).rest(60)
  looked = Outing(by_gate_walk(), [market()]).walk(looking)
  expect mentions(looked, "Gate Walk") == [] and looked.prompter.progress() <= 240

  walked = looked.walk(looking.to(10, 200).to(44, 200).to(44, 400))
  expect mentions(walked, "Gate Walk")
    == ["25,200: In 20 meters, turn left onto Gate Walk.", "44,212: Head north on Gate Walk."]
  expect walked.requests == [] and walked.stages().last() == :arrived
}

test "it's told again to a walker who went back to look around" {
  track = Track {}.to(0, 200).to(28, 200).to(-30, 200).rest(600).to(43, 200)
  expect mentions(Outing(by_gate_walk(), [market()]).walk(track), "turn left onto Gate Walk").size
    == 2
}

test "a stray by the way out doesn't cost its reminder" {
  var sitting = Track {}.to(0, 200).to(15, 200).rest(200)
  sitting.spots[250] = (each(39.0, 45.0), 200.0)
  sat = Outing(by_gate_walk(), [market()]).walk(sitting, 5, 10)
  expect sat.walk(sitting.to(43, 200), 5, 10).texts()[sat.said.size..] is [text]
    and text.ends_with("turn left onto Gate Walk.")
}

test "a turn that was passed is only given as bearings when the visit resumes" {
  out = Track {}.to(0, 200).to(44, 200).to(44, 215)
  left = Outing(by_gate_walk(), [market()]).walk(out)
  again = left.walk(out.to(0, 200).rest(60).to(44, 200).to(44, 250))
  expect again.log() == left.log() + ["24,200: Head east on Mill Lane, then north on Gate Walk."]
  expect again.stages().count(each => each is :visiting) == 2
}

test "a second turn is told before a vague fix is clear of the circle, even across the square" {
  square = Track {}.to(0, 200)
  track = each(square.to(44, 200), square.to(0, 230).to(44, 230)).to(44, 239)
  walked = Outing(by_the_quay(44, 240), [market()]).walk(track, 20)
  expect mentions(walked, "Quay").size == 1 and walked.stages().last() == :visiting
}

test "the bearings after a visit come even if a turn that has been told is a step away" {
  expect Outing(by_gate_walk(52), [market()]).walk(Track {}.to(0, 200).to(52, 200)).log().last()
    == "48,200: Head east on Mill Lane, then north on Gate Walk."
}

test "a turn at the very way out is part of the way on" {
  by_gate = "When you're ready, leave by Gate Walk, heading north."
  expect mentions(
    Outing(by_gate_walk(40), [market()]).walk(Track {}.to(0, 200).to(40, 200)),
    "Gate Walk",
  ) == ["0,162: This is Market Square. {by_gate}", "0,175: {by_gate}"]
}

test "a walker whose signal comes back in the square hasn't passed the turn beyond it" {
  var walked = Outing(by_gate_walk(), [market()]).walk(Track {}.to(0, 150))
  for second in 200..210 { walked.send(town.fix(second, 25, 228), (25.0, 228.0)) }
  expect walked.stages().last() == :visiting and mentions(walked, "Gate Walk") == []
}

// It goes to the middle of the square and back, and ends with `rest`.
fn in_and_out(rest: [Waypoint]) -> Outing {
  Outing(Route.new([via(0, 0), turn(0, 200, :around)] + rest, ""), [market()])
}

test "a turn beside the way in is told on the way out" {
  going_in = Track {}.to(0, 200)
  walked = in_and_out([turn(0, 152, :left, "Quay"), via(200, 152)]).walk(going_in)
  expect mentions(walked, "Quay") == []
  expect mentions(walked.walk(going_in.to(0, 160)), "Quay")
    == ["0,172: In 20 meters, turn left onto Quay."]
}

test "a visitor arrives at a door that's just beyond the way out, but not by one stray" {
  var sitting = Track {}.to(0, 200).to(15, 200).rest(200)
  sitting.spots[250] = (43.0, 200.0)
  period = each(1, 10)
  sat = Outing(to_the_castle(43), [market()]).walk(sitting, 5, period)
  expect sat.stages() == [:on_route, :visiting]

  walked = sat.walk(sitting.to(30, 200).rest(60), 5, period)
  expect walked.stages() == [:on_route, :visiting, :arrived]
  expect walked.texts().last() == "You have arrived at the castle."
}

test "one who crosses the square to a door arrives, though no fix is clear of the circle" {
  looking = Track {}.to(0, 200).to(25, 228).rest(60)
  looked = Outing(by_gate_walk(44, 235), [market()]).walk(looking, 20)
  expect looked.stages().last() == :visiting
  expect looked.walk(looking.to(44, 235).rest(5), 20).stages().last() == :arrived
}

test "a door beside the way in doesn't end the tour on the way in" {
  going_in = Track {}.to(0, 165, 0.7).rest(30).to(0, 200)
  last_turn = each(via(0, 170), turn(0, 170, :straight_on))
  walked = in_and_out([last_turn, via(0, 156)]).walk(going_in)
  expect walked.stages().last() == :visiting
  expect walked.walk(going_in.to(0, 156)).stages().last() == :arrived
}

test "a route that barely steps out of the circle is followed back in, to its end" {
  corners = [turn(0, 243, :right), turn(10, 243, :right), turn(10, 200, :left, "Arcade")]
  route = Route.new([via(0, 0)] + corners + [via(38, 200)], "")
  walked = Outing(route, [market()]).walk(Track {}.to(0, 243).to(10, 243).to(10, 200).to(38, 200))
  expect walked.texts().last_items(2)
    == ["In 20 meters, turn left onto Arcade.", "You have arrived."]
}

test "a story waits for the stop, and resumes at the start of its interrupted sentence" {
  tale = sentences(10)
  story = Story { position: town.place(0, 140), radius: 30.0, sentences: tale }
  stories = [story, town.story(0, 200, ["Another."])]
  walked = Outing(to_the_castle(), [market()], stories).walk(Track {}.to(0, 200).rest(90))

  at = walked.texts().find(welcome) else panic("there's no welcome")
  cut = walked.said[at - 1].phrase.line else panic("no story was playing")
  expect walked.said[at].phrase.interrupts
  expect walked.texts()[at + 1..]
    == [laid_out, fridays, way_on] + tale[cut.sentence..] + ["Another."]

  second = walked.said[at + 2].phrase
  expect second.stop_line == StopLine { stop: 0, sentence: 1 } and second.line is none
}

test "a stop's sentences end with the visit, and go on at the next" {
  out = Track {}.to(0, 200).to(55, 200).rest(60)
  left = outing(market_square(sentences(20))).walk(out)
  expect left.texts().last() == "Head east on Mill Lane."

  // A visit that ends with no bearings lets its sentence end.
  again = left.walk(each(out, out.to(30, 200).to(55, 200).rest(60)).to(30, 200).rest(150))
  cut = left.said[left.said.size - 2]
  expect not cut.is_whole and again.texts()[left.said.size] == cut.phrase.text
  expect again.stages().last() == :visiting and again.texts().last() == way_on

  whole = again.said.filter(each => each.is_whole and each.phrase.topic is :stop)
  expect whole.map(each => each.phrase.text) == sentences(20)
}

test "a welcome waits for a direction to end, and no sentence comes between them" {
  stops = [Stop { ..market(), radius: 62.0 }]
  walked = Outing(to_the_castle(), stops, [town.story(0, 168, ["Look."])]).walk(Track {}.to(0, 180))
  expect walked.texts()[1..]
    == ["In 60 meters, turn right onto Mill Lane.", welcome, laid_out, fridays, way_on, "Look."]
  expect walked.said.all(each => each.is_whole)
}

test "a turn cuts into a stop's sentence, which wasn't held back for it" {
  route = Route.new([via(0, 0), turn(0, 244, :left), via(-200, 244)], "")
  walked = Outing(route, [market_square(sentences(20))])
  expect walked.walk(Track {}.to(0, 232)).texts().last_items(3) is [cut, direction, resumed]
    and direction == "In 20 meters, turn left."
    and resumed == cut
}

test "nor is a story's sentence held back during a visit" {
  long = "Word ".repeat(100)
  story = Story { position: town.place(0, 195), radius: 5.0, sentences: [long] }
  expect Outing(to_the_castle(), [market()], [story]).walk(Track {}.to(0, 195)).texts().last()
    == long
}

test "a visitor whose signal comes back far along the route is found there" {
  var walked = Outing(by_gate_walk(), [market()]).walk(Track {}.to(0, 200))
  for second in 400..403 { walked.send(town.fix(second, 44, 370), (44.0, 370.0)) }
  expect walked.standings.last_items(3) == [:visiting, :visiting, :on_route]
  expect walked.texts().last() == "Head north on Gate Walk."
}

test "a walk may start in a stop, and go farther from its way out than the route has come" {
  route = Route.new([via(0, 0), turn(0, 30, :left), via(-200, 30)], "")
  looking = Track {}.rest(20).to(0, -50).rest(60)
  looked = Outing(route, [stop("the yard", 0, -20)]).walk(looking)
  expect looked.texts()[1..] == ["This is the yard. When you're ready, leave heading north."]
  expect looked.walk(looking.to(0, 15)).texts()[2..] == ["In 20 meters, turn left."]
}

test "after the arrival there are stories, but no visit and no request" {
  story = Story { position: town.place(200, 260), radius: 20.0, sentences: ["Look up."] }
  arrived = Outing(to_the_castle(), [market_square()], [story]).walk(straight_through())
  expect arrived.texts().last() == "You have arrived at the castle."

  walked = arrived.walk(straight_through().to(200, 260).to(0, 200).rest(60))
  expect walked.log()[arrived.said.size..] == ["200,241: Look up."]
  expect walked.standings[arrived.standings.size..].all(each => each is :arrived)
  expect walked.prompter.visited_stop() is none and walked.requests == []
}

test "a stop's sentences last through a new route" {
  (lines, stopped) = (sentences(6), Track {}.to(0, 196).rest(1))
  var walked = through_square(to_the_castle(), lines).walk(stopped)
  heard = walked.said.size
  expect walked.playing()?.text == lines[2]

  walked.prompter.follow(Route.new([via(0, 196, "West Lane"), via(-200, 196)], ""))
  walked = walked.walk(stopped.rest(60))
  by_west_lane = "When you're ready, leave by West Lane, heading west."
  expect walked.said[heard].phrase.interrupts
  expect walked.texts()[heard..]
    == ["Head west on West Lane.", by_west_lane] + lines[2..] + [by_west_lane]
}
