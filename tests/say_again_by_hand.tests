// Presses of "say again", on walks that are laid out by hand.

import ./helpers/castle { by_gate_walk, sentences, through_square, to_the_castle, way_on }
import ./helpers/outings { Outing }
import ./helpers/town { fix, landmark, turn, via }
import ./helpers/tracks { Track }
import /prompter { Prompter }
import /src/landmarks { Landmark }
import /src/route { Route }
import /src/stories { Story }
import /src/voice { Phrase }

const up_high_street = "Head north on High Street."
const along_mill_lane = "Head east on Mill Lane."
const around_the_corner = "Head north on High Street, then east on Mill Lane."
const notice = "You've left the route. I'm finding a new one."
const arrival = "You have arrived at the castle."

fn outing() -> Outing { Outing(to_the_castle()) }

fn outing_past(sight: Landmark) -> Outing { Outing(to_the_castle(landmarks: [sight])) }

// It ends with a fix at that very spot on High Street.
fn up_to(north: Int) -> Track { Track {}.to(0, north).rest(1) }

fn press_after(take before: Outing, track: Track) -> Text? {
  var walked = before.walk(track)
  walked.press()
}

fn last_phrase(walked: Outing) -> Phrase { walked.said[walked.said.size - 1].phrase }

test "a press repeats the latest direction, with its distance brought up to date" {
  var walked = outing().walk(Track {}.to(0, 138))
  expect walked.log().last() == "0,136: In 60 meters, turn right onto Mill Lane."
  expect walked.press() is none

  walked = walked.walk(Track {}.to(0, 162))
  expect walked.press() == "In 40 meters, turn right onto Mill Lane."
  expect last_phrase(walked).topic is :directions and last_phrase(walked).turn_at == 200

  walked = walked.walk(up_to(190).rest(600))
  expect walked.log().last() == "0,181: In 20 meters, turn right onto Mill Lane."
  expect walked.press() == "In 10 meters, turn right onto Mill Lane."
}

test "a repeat names the landmark as its preview or its reminder did" {
  walked = outing_past(landmark("the fountain", 5, 200, 80))
  expect press_after(walked, up_to(161))
    == "In 40 meters, at the fountain, turn right onto Mill Lane."
  expect press_after(walked, up_to(190).rest(600)) == "At the fountain, turn right onto Mill Lane."
}

test "a landmark that has gone out of sight isn't repeated" {
  walked = outing_past(landmark("the fountain", 5, 200, 25)).walk(up_to(182))
  expect walked.texts().last() == "At the fountain, turn right onto Mill Lane."
  expect press_after(walked, up_to(182).to(0, 170).rest(1))
    == "In 30 meters, turn right onto Mill Lane."
}

test "a press stands in for neither the opening nor the arrival" {
  var walked = outing()
  expect walked.press() == up_high_street
  walked = walked.walk(up_to(100))
  expect walked.log()[1] == "0,1: {up_high_street}"
  expect walked.press() == up_high_street

  walked = walked.walk(up_to(100).to(0, 200).to(200, 200).rest(1))
  expect walked.texts().last() == arrival
  expect walked.press() == arrival and last_phrase(walked).topic is :arrival
  expect walked.said.map(each => each.phrase.is_repeat)
    == [true, false, true, false, false, false, true]

  walked.prompter.follow(Route.new([via(200, 200, "Quay"), via(200, 0)], ""))
  expect walked.press() == "Head south on Quay."
}

test "a repeat cuts into the one before, and a reminder cuts into a repeat" {
  var walked = outing().walk(Track {}.to(0, 149))
  track = Track {}.to(0, 180)
  for second in 107..=128 {
    walked.send(track.fixes()[second], track.spots[second])
    expect walked.press() is not none and last_phrase(walked).interrupts == (second > 107)
  }

  walked = walked.walk(Track {}.to(0, 181))
  expect walked.log().last() == "0,181: In 20 meters, turn right onto Mill Lane."
  expect last_phrase(walked).interrupts and not last_phrase(walked).is_repeat
}

test "a sentence that a repeat cuts into resumes from its start" {
  tale = sentences(3)
  story = Story { position: town.place(0, 30), radius: 30.0, sentences: tale }
  var walked = Outing(to_the_castle(), [], [story]).walk(Track {}.to(0, 20))
  expect walked.press() == up_high_street and last_phrase(walked).interrupts
  expect walked.walk(up_to(100)).texts()[1..]
    == [tale[0], tale[1], up_high_street, tale[1], tale[2]]
}

test "after a departure it's the notice, until there's a route" {
  var walked = outing().walk(up_to(60).to(-50, 60).rest(1))
  expect walked.requests.size == 1
  expect walked.press() == notice and last_phrase(walked).topic is :departure

  walked.prompter.follow(Route.new([via(-50, 60, "Back Lane"), via(-50, 300)], ""))
  expect walked.press() == "Head north on Back Lane."
}

test "or until the walker comes back" {
  away = up_to(150).to(-50, 150)
  expect press_after(outing(), away) == notice
  expect press_after(outing(), away.to(0, 150)) == "In 50 meters, turn right onto Mill Lane."
}

test "a stray doesn't change the distance" {
  var walked = outing().walk(up_to(150).rest(10))
  walked.send(fix(walked.standings.size, 0, each(100, 140, 160, 210)), walked.spot)
  expect walked.press() == "In 50 meters, turn right onto Mill Lane."
}

test "a turn that may be passed is repeated as bearings, and one that's passed isn't repeated" {
  expect press_after(outing(), up_to(194)) == "In 5 meters, turn right onto Mill Lane."
  expect press_after(outing(), up_to(195)) == around_the_corner
  expect press_after(outing(), up_to(200).to(each(1, 100), 200).rest(1)) == along_mill_lane
  expect press_after(outing(), up_to(200).to(0, 190).rest(1)) == around_the_corner
}

test "merged turns are repeated together, and each is left out once it's surely made" {
  corners = [turn(0, 200, :right, "Arcade"), turn(15, 200, :left, "Quay")]
  walked = Outing(Route.new([via(0, 0)] + corners + [via(15, 400)], ""))
  expect press_after(walked, up_to(160))
    == "In 40 meters, turn right onto Arcade, then turn left onto Quay."

  (east, words) = each(
    (4, "Head east on Arcade, then north on Quay."),
    (5, "In 10 meters, turn left onto Quay."),
    (10, "Head east on Arcade, then north on Quay."),
    (15, "Head north on Quay."),
  )
  expect press_after(walked, up_to(200).to(east, 200).rest(1)) == words
}

test "bearings and a turn that came together are repeated together" {
  route = Route.new([via(0, 0, "High Street"), turn(0, 60, :left), via(-200, 60)], "")
  expect press_after(Outing(route), up_to(20)) == "{up_high_street} In 40 meters, turn left."
}

test "a street keeps its bearing until it's surely behind" {
  var walked = Outing(Route.new([via(0, -3), turn(0, 0, :left), via(-200, 0)], ""))
  expect press_after(walked, Track {}.rest(10)) == "Head north, then west."
  expect press_after(walked, Track {}.rest(10).to(-5, 0).rest(1)) == "Head west."
}

test "a bearing is for where the walker is now, on a street that bends" {
  route = Route.new([via(0, 0, "Crescent"), via(0, 100), via(200, 100)], "")
  expect press_after(Outing(route), up_to(100).to(50, 100)) == "Head east on Crescent."
}

test "a press before any fix passes over a first step of no length" {
  var walked = Outing(Route.new([via(0, 0), turn(0, 0, :left, "Quay"), via(-200, 0)], ""))
  expect walked.press() == "Head west on Quay."
}

test "a turn is repeated as bearings once the walker may have got to it unseen" {
  (seconds, words) = each(
    (14, "In 50 meters, turn right onto Mill Lane."),
    (15, around_the_corner),
    (600, around_the_corner),
  )
  var walked = outing().walk(up_to(150))
  second = walked.now_ms / 1000 + seconds
  has_vague_fix = each(false, true)
  if has_vague_fix { walked.send(fix(second, 0, 150, 80), walked.spot) }
  walked.listen_until(second * 1000, walked.spot)
  expect walked.press() == words
}

test "so is one that a shortcut may have skipped" {
  hairpin = [via(0, 0), turn(0, 200, :right), turn(30, 200, :right), via(30, 0)]
  var walked = Outing(Route.new(hairpin, "")).walk(up_to(160).to(30, 160).rest(1))
  expect walked.standings.last() == :unsure and walked.press() == "Head north, then east."
}

test "a lost report only silences the button for as long as the direction should take" {
  var prompter = Prompter.new(to_the_castle())
  for second in 0..2 { _ = prompter.update(fix(second, 0, 0)) }
  ends = 1000 + 70 * up_high_street.size
  expect prompter.say_again(each(Int.min_value(), ends - 1)) is none
  expect prompter.say_again(each(ends, Int.max_value()))?.text == up_high_street
}

test "during a visit it's the way on, or a turn that has been told and is near" {
  sitting = up_to(200).to(-35, 200).rest(600)
  var walked = through_square(by_gate_walk()).walk(sitting)
  expect walked.press() == way_on

  standing = sitting.to(34, 200).rest(10)
  walked = walked.walk(standing)
  expect walked.texts().last() == "In 20 meters, turn left onto Gate Walk."
  expect walked.press() == "In 10 meters, turn left onto Gate Walk."
  expect press_after(walked, standing.to(24, 200).rest(1))
    == "In 20 meters, turn left onto Gate Walk."
  expect press_after(walked, standing.to(23, 200).rest(1)) == way_on
}

test "a visitor who is at that turn, or has been around it, gets bearings" {
  corner = up_to(200).to(44, 200)
  (track, words) = each(
    (up_to(200).to(40, 200), "Head east on Mill Lane, then north on Gate Walk."),
    (corner.to(44, 205), "Head north on Gate Walk."),
    (corner.to(44, 205).to(34, 200), "Head east on Mill Lane, then north on Gate Walk."),
  )
  var walked = through_square(by_gate_walk()).walk(track.rest(1))
  expect walked.standings.last() == :visiting and walked.press() == words
}

test "a turn that was only told before the visit isn't repeated during it" {
  route = Route.new([via(0, 0), turn(0, 214, :left), via(-200, 214)], "")
  var walked = Outing(route, [town.stop("the well", 0, 200, 10)]).walk(up_to(200).rest(20), 12)
  expect walked.texts().last_items(2)
    == ["In 30 meters, turn left.", "This is the well. When you're ready, leave heading north."]
  expect walked.press() == "When you're ready, leave heading north."
}

test "after a visit it's no longer the way on" {
  expect press_after(through_square(by_gate_walk(200)), up_to(200).to(70, 200)) == along_mill_lane
}

test "a press gives nothing during the welcome, and cuts into a stop's sentence" {
  lines = sentences(2)
  welcomed = through_square(by_gate_walk(200), lines).walk(up_to(163))
  expect press_after(welcomed, up_to(163)) is none

  var walked = welcomed.walk(up_to(163).rest(14))
  expect walked.press() == way_on and last_phrase(walked).interrupts
  expect walked.walk(up_to(163).rest(60)).texts()[welcomed.said.size..]
    == [lines[0], lines[1], way_on, lines[1], way_on]
}

test "a way on that a press has put off doesn't hold up a reminder" {
  track = Track {}.to(0, 200).to(35, 200)
  reminder = "24,200: In 20 meters, turn left onto Gate Walk."
  fresh = through_square(by_gate_walk(), sentences(4))
  expect fresh.walk(track).log().has(reminder)

  var walked = fresh.walk(Track { ..track, spots: track.spots[..each(115..161)] })
  _ = walked.press()
  expect walked.walk(track).log().has(reminder)
}

test "but a press doesn't cut into it" {
  var walked = through_square(by_gate_walk(), sentences(1)).walk(up_to(163).rest(7))
  expect walked.press() == way_on

  walked = walked.walk(up_to(163).rest(19))
  expect last_phrase(walked).text == way_on and not last_phrase(walked).is_repeat
  expect walked.press() is none
}

test "a way on that no press has put off holds up a reminder as ever" {
  track = Track {}.to(0, 200).rest(5).to(35, 200)
  var walked =
    through_square(by_gate_walk(), sentences(6)).walk(Track {}.to(0, each(100, 160, 165)))
  if each(false, true) { _ = walked.press() }
  expect walked.walk(track).log().last() == "27,200: In 15 meters, turn left onto Gate Walk."
}

test "a press that's dated before the last fix counts as made at that fix" {
  var walked = outing().walk(up_to(150))
  expect walked.prompter.say_again(walked.now_ms - 60_000)?.text
    == "In 50 meters, turn right onto Mill Lane."
}
