import ./src/route { Waypoint }
import ./tests/helpers/outings { Outing }
import ./tests/helpers/town { fix, junction, landmark, round_block, story, turn, via, zigzag }

// A walker who is on a whole meter at each second, so that a test can say just where a phrase
// comes.
type Stroll {
  outing: Outing,
  second: Int = 0,
  east: Int = 0,
  north: Int = 0,
  accuracy: Int = 5,
  // How many phrases the test has been given.
  heard: Size = 0,
}

fn Stroll.new(route: Route, stories: [Story] = []) -> Stroll {
  Stroll { outing: Outing(route, [], stories, :whole_seconds) }
}

fn Stroll.tick(edit self) {
  @second += 1
  @outing.send(fix(@second, @east, @north, @accuracy), (F64(@east), F64(@north)))
}

fn Stroll.newly_heard(edit self) -> List<Text> {
  from = replace(edit @heard, @outing.said.size)
  @outing.log()[from..]
}

// Walks there at a meter a second, and returns what was heard on the way, and where.
fn Stroll.go(edit self, east: Int, north: Int) -> List<Text> {
  while (@east, @north) != (east, north) {
    @east += (east - @east).sign()
    @north += (north - @north).sign()
    @tick()
  }

  @newly_heard()
}

fn Stroll.wait(edit self, seconds: Int) -> List<Text> {
  for _ in 0..seconds { @tick() }
  @newly_heard()
}

// Gets there in a minute, with no signal on the way.
fn Stroll.reappear(edit self, east: Int, north: Int) {
  (@second, @east, @north) = (@second + 60, east, north)
}

test "a stray fix further up the route makes no progress" {
  var prompter = Prompter.new(zigzag())
  expect prompter.update(fix(0, 0, 0)).standing == :unsure
  expect prompter.update(fix(1, 0, 2)).standing == :on_route
  expect prompter.update(fix(2, 0, 60)).standing == :unsure
  expect prompter.update(fix(3, 0, 4)).standing == :on_route
  expect prompter.progress() == 4
}

test "each turn gets a preview and a reminder" {
  var stroll = Stroll(zigzag())
  expect stroll.go(0, 200) == [
    "0,2: Head north on High Street.",
    "0,135: In 70 meters, turn right onto Mill Lane.",
    "0,180: In 20 meters, turn right onto Mill Lane.",
  ]
  expect stroll.go(200, 200) == [
    "135,200: In 70 meters, turn left onto Castle Hill.",
    "180,200: In 20 meters, turn left onto Castle Hill.",
  ]
  expect stroll.go(200, 500) == ["200,385: You have arrived at the castle."]
  expect stroll.outing.requests.size == 0
}

test "a wrong turn asks for a route, and the new route is followed" {
  var stroll = Stroll(zigzag())
  _ = stroll.go(0, 200)
  expect stroll.go(0, 240) == ["0,236: You've left the route. I'm finding a new one."]
  expect stroll.go(0, 270) == [] and stroll.outing.requests.size == 2

  stroll.outing.prompter.follow(Route.new([via(0, 270), turn(0, 320, :right), via(90, 320)], ""))
  expect stroll.go(0, 280) == ["0,271: Head north. In 50 meters, turn right."]
}

test "a walker who stands waiting for a new route has it asked for again" {
  var stroll = Stroll(zigzag())
  _ = stroll.go(0, 236)
  expect stroll.wait(90) == [] and stroll.outing.requests.size == 4
}

test "a turn that was passed without a signal isn't announced" {
  var stroll = Stroll(zigzag())
  _ = stroll.go(0, 120)
  stroll.reappear(10, 200)
  expect stroll.go(30, 200) == ["12,200: Head east on Mill Lane."]
}

test "bearings on a winding street are for the part that the walker is on" {
  crescent = [turn(0, 100, :right, "Crescent"), via(60, 100), via(80, 120), via(60, 140)]
  var stroll = Stroll(Route.new([via(0, 0)] + crescent + [via(-200, 140)], ""))
  _ = stroll.go(0, 30)
  stroll.second += 120
  stroll.reappear(30, 140)
  expect stroll.go(20, 140) == ["28,140: Head west on Crescent."]
}

test "a step of no length gets no bearing" {
  route = Route.new([via(0, 0, "Quay"), turn(0, 0, :left, "Bridge"), via(0, -200)], "")
  var stroll = Stroll(route)
  expect stroll.go(0, -10) == ["0,-2: Head south on Bridge."]
}

test "a passed turn isn't announced to someone who steps back" {
  var stroll = Stroll(zigzag())
  _ = stroll.go(0, 120)
  stroll.reappear(0, 200)
  expect stroll.go(2, 200) == ["2,200: Head east on Mill Lane."]
  expect stroll.go(0, 200) + stroll.go(0, 185) + stroll.go(0, 200) == []
}

test "a cached position from before the turn announces nothing" {
  var stroll = Stroll(zigzag())
  _ = stroll.go(0, 140)
  stroll.reappear(0, 185)
  stroll.tick()
  (stroll.east, stroll.north) = (25, 200)
  expect stroll.go(40, 200) == []
}

test "a turn that may be passed is given as bearings" {
  var stroll =
    Stroll(Route.new([via(0, 0, "Quay"), turn(0, 12, :left, "Bridge"), via(-90, 12)], ""))
  stroll.accuracy = 10
  expect stroll.go(0, 12) == ["0,2: Head north on Quay, then west on Bridge."]
}

// Returns what's said at each fix, on a route whose first turn is 10 meters from its start.
fn opening(fixes: [Fix]) -> List<Text> {
  route = Route.new([via(0, 0, "Quay"), turn(0, 10, :left, "Bridge"), via(-90, 10)], "")
  var prompter = Prompter.new(route)
  said = fixes.map(each => prompter.update(each).phrase?.text else "")
  expect prompter.progress() == 0
  said
}

test "a route opens on a fix that jumps about near its start, once, and with no progress" {
  expect opening([fix(0, 8, -5, 12), fix(3, -8, 8, 12), fix(9, 20, -10, 12)])
    == ["", "Head north on Quay, then west on Bridge.", ""]
}

test "a route doesn't open on a fix that jumps about somewhere else" {
  expect opening([fix(0, -60, 0, 12), fix(3, -75, 10, 12)]) == ["", ""]
}

test "a route opens with its first street, even if a vague fix is nearer to its third" {
  waypoints = [via(0, 0), turn(0, 11, :left), turn(-11, 11, :right, "Hill"), via(-11, 200)]
  var stroll = Stroll(Route.new(waypoints, ""))
  (stroll.east, stroll.north, stroll.accuracy) = (-12, 12, 17)
  expect stroll.wait(5) == ["-12,12: Head north, then west, then north on Hill."]
}

test "a new route opens on a jump if the notice of the departure held up its first fix" {
  var stroll = Stroll(zigzag())
  _ = stroll.go(0, 236)
  stroll.outing.prompter.follow(Route.new([via(0, 236), turn(0, 248, :left), via(-90, 248)], ""))
  expect stroll.outing.prompter.update(fix(238, 0, 236)).phrase is none
  expect stroll.outing.prompter.update(fix(241, 8, 248)).phrase?.text == "Head north, then west."
}

// Stops a meter short of the reminder, and is somewhere else at the next fix, 3 seconds later.
fn leap_to(route: Route, east: Int, north: Int) -> Stroll {
  var stroll = Stroll(route)
  stroll.accuracy = 15
  _ = stroll.go(0, 169)
  (stroll.second, stroll.east, stroll.north) = (stroll.second + 2, east, north)
  stroll
}

test "a reminder that the fixes leap over is given as bearings, once" {
  (east, north) = each((0, 186), (3, 200))
  var stroll = leap_to(zigzag(), east, north)
  expect stroll.wait(20) == ["{east},{north}: Head north on High Street, then east on Mill Lane."]
  expect stroll.go(0, 200) + stroll.go(100, 200) == []
}

test "the arrival waits for the last turn's reminder" {
  route = Route.new([via(0, 0), turn(0, 200, :right), via(15, 200)], "")
  expect leap_to(route, 3, 200).wait(20)
    == ["3,200: Head north, then east.", "3,200: You have arrived."]
}

test "a route that's over at its first fix doesn't open afterward" {
  var stroll = Stroll(Route.new([via(0, 0, "Quay"), via(0, 14)], "the castle"))
  expect stroll.wait(20) == ["0,0: You have arrived at the castle."]
}

test "a vague fix brings a direction forward" {
  var stroll = Stroll(zigzag())
  stroll.accuracy = 30
  expect stroll.go(0, 200)[2] == "0,155: In 50 meters, turn right onto Mill Lane."
}

test "someone who misses a turn isn't told the one after it" {
  var stroll =
    Stroll(Route.new([via(0, 0), turn(0, 100, :right), turn(28, 100, :left), via(28, 50)], ""))
  _ = stroll.go(0, 99)
  expect stroll.go(0, 125) == []
}

test "directions go on even if nothing is reported finished" {
  var prompter = Prompter.new(zigzag()), phrases = List<Phrase>()
  for second in 0..200 {
    if prompter.update(fix(second, 0, second)).phrase is some(phrase) { phrases.push(phrase) }
  }

  expect phrases.map(phrase => phrase.interrupts) == [false, true, true]
}

// Loses the signal for two minutes on a route that comes back `apart` meters to the east.
fn lost_on_a_spur(apart: Int) -> Stroll {
  waypoints = [
    via(0, 0),
    turn(0, 200, :right),
    turn(apart, 200, :right),
    turn(apart, 60, :left),
    via(300, 60),
  ]
  var stroll = Stroll(Route.new(waypoints, ""))
  _ = stroll.go(0, 100)
  stroll.second += 60
  stroll
}

test "after a silence, the way back isn't mistaken for the way out" {
  (apart, known_at) = each((1, 147), (22, 158))
  var stroll = lost_on_a_spur(apart)
  stroll.reappear(apart, 160)
  expect stroll.go(apart, 100)
    == ["{apart},{known_at}: Head south.", "{apart},125: In 70 meters, turn left."]
  expect stroll.outing.requests.size == 0
}

test "after a silence, the way out isn't mistaken for the way back" {
  var stroll = lost_on_a_spur(1)
  stroll.reappear(0, 130)
  expect stroll.go(0, 150) == ["0,143: In 60 meters, turn right, then turn right."]
}

test "a round tour doesn't end when the walker comes out of the shop where it starts" {
  var stroll = Stroll(round_block())
  _ = stroll.wait(5)
  stroll.second += 360
  east = each(10, 40)
  stroll.reappear(east, 0)

  // 40 meters from the start is off the route, as it would be with no silence.
  expect stroll.go(0, 0) == if east == 40 { ["28,0: {wording.departure}"] } else { [] }
  expect stroll.go(0, 240) == ["0,235: In 70 meters, turn right."]
}

test "a vague fix in a narrow hairpin doesn't announce it" {
  var stroll =
    Stroll(Route.new([via(0, 0), turn(0, 200, :left), turn(-10, 200, :left), via(-10, 0)], ""))
  stroll.accuracy = 17
  _ = stroll.go(0, 160)

  // The walker may have got around it, and be 10 meters west of this.
  stroll.reappear(0, 184)
  stroll.second -= 45
  expect stroll.go(0, 178) == []
}

test "a fix that stays on the wrong side of a hairpin still leads to the turn after it" {
  waypoints = [
    via(0, 0),
    turn(0, 100, :right),
    turn(10, 100, :right),
    turn(10, 60, :left, "Lane"),
    via(200, 60),
  ]
  var stroll = Stroll(Route.new(waypoints, ""))
  stroll.accuracy = 12
  _ = stroll.go(0, 95)
  expect stroll.go(0, 62) == ["0,72: Head north, then east, then south, then east on Lane."]
}

test "a fix that slips back to the street before still leads to a turn that's beside it" {
  waypoints = [
    via(0, 0),
    turn(0, 100, :right),
    turn(11, 100, :right),
    turn(11, 60, :left, "Lane"),
    via(200, 60),
  ]
  var stroll = Stroll(Route.new(waypoints, ""))
  stroll.accuracy = 18
  _ = stroll.go(0, 105) + stroll.go(13, 105)
  expect stroll.go(-2, 105) + stroll.go(-2, 72) == ["-2,73: Head south, then east on Lane."]
}

test "after a silence, nothing is said while two passes that go the same way both fit" {
  waypoints = [
    via(0, 0),
    turn(0, 150, :right),
    turn(8, 150, :right),
    turn(8, 50, :left),
    turn(16, 50, :left),
    via(16, 400),
  ]
  var stroll = Stroll(Route.new(waypoints, ""))
  stroll.accuracy = 20
  _ = stroll.go(0, 40)
  stroll.second += 120
  stroll.reappear(6, 60)
  expect stroll.go(6, 140) == []
}

// Goes north, with a jog to the east of `gap` meters.
fn dogleg(gap: Int) -> Route {
  Route.new(
    [via(0, 0), turn(0, 100, :right, "Arcade"), turn(gap, 100, :left, "Mews"), via(gap, 300)],
    "",
  )
}

test "close turns are one direction" {
  var stroll = Stroll(dogleg(12))
  _ = stroll.go(0, 10)
  expect stroll.go(0, 100) + stroll.go(12, 100) + stroll.go(12, 200) == [
    "0,35: In 70 meters, turn right onto Arcade, then turn left onto Mews.",
    "0,80: In 20 meters, turn right onto Arcade, then turn left onto Mews.",
  ]
}

test "turns are merged unless the second has room for its own direction" {
  var sharp = Stroll(dogleg(30)), vague = Stroll(dogleg(30))
  vague.accuracy = 15
  expect sharp.go(0, 100)[2] == "0,80: In 20 meters, turn right onto Arcade."
  expect sharp.go(30, 100) == ["1,100: In 30 meters, turn left onto Mews."]
  expect vague.go(0, 100)[2]
    == "0,70: In 30 meters, turn right onto Arcade, then after 30 meters turn left onto Mews."
  expect vague.go(30, 100) == []
}

// Returns what's heard on a flight of five turns that are 15 meters apart.
fn on_the_stairs(accuracy: Int) -> List<Text> {
  corners = [(0, 50), (15, 50), (15, 65), (30, 65), (30, 80)]
  var waypoints: List<Waypoint> = [via(0, 0)]
  for index, (east, north) in corners {
    waypoints.push(turn(east, north, if index % 2 == 0 { :right } else { :left }, "{index + 1}"))
  }

  var stroll = Stroll(Route.new(waypoints + [via(200, 80)], "")), heard = List<Text>()
  _ = stroll.go(0, 10)
  stroll.accuracy = accuracy
  for (east, north) in corners { heard.append(stroll.go(east, north)) }
  heard + stroll.go(100, 80)
}

test "a run that's too tight for a vague fix goes on as bearings" {
  expect on_the_stairs(20) == [
    "0,15: In 40 meters, turn right onto 1, then turn left onto 2, then turn right onto 3.",
    "15,50: Head north on 2, then east on 3, then north on 4.",
    "15,65: Head east on 3, then north on 4, then east on 5.",
  ]
}

test "a long run of close turns comes three at a time" {
  expect on_the_stairs(5) == [
    "0,30: In 20 meters, turn right onto 1, then turn left onto 2, then turn right onto 3.",
    "15,51: In 15 meters, turn right onto 3, then turn left onto 4, then turn right onto 5.",
  ]
}

// Returns what's said about a left turn that has a pump beside it, after passing `before`.
fn directions_at_pump(before: Waypoint, visible_range: Int) -> List<Text> {
  waypoints = [via(0, 0), before, turn(0, 200, :left), via(-90, 200)]
  var stroll = Stroll(Route.new(waypoints, "", [landmark("the pump", 5, 195, visible_range)]))
  _ = stroll.go(0, 100)
  stroll.go(0, 200)
}

test "a landmark is named once it's in sight" {
  expect directions_at_pump(via(0, 170), 100)
    == ["0,135: In 70 meters, at the pump, turn left.", "0,180: At the pump, turn left."]
  expect directions_at_pump(via(0, 170), 30)
    == ["0,135: In 70 meters, turn left.", "0,180: At the pump, turn left."]
}

test "a side street or another turn near a landmark keeps it out of the directions" {
  before = each(junction(0, 170), turn(0, 170, :straight_on))
  heard = directions_at_pump(before, 100)
  expect heard.any(line => line.contains("turn left"))
    and not heard.any(line => line.contains("pump"))
}

// These take 3, 9 and 2 seconds to say.
const founding = "St. Anne's was founded c. 1400 by the weavers."
const fire = "Its tower burned down twice, and each time the town sold the bells to pay for a new one, and then could not afford to buy them back."
const silence = "It has been silent ever since."

fn church(east: Int, north: Int) -> Story { story(east, north, [founding, fire, silence]) }

test "a story is told once, when its sight is near" {
  var stroll = Stroll(zigzag(), [church(0, 60)])
  _ = stroll.go(0, 10)
  expect stroll.go(0, 80) == ["0,30: {founding}", "0,33: {fire}", "0,42: {silence}"]
  expect stroll.wait(60) == []
}

test "the nearer of two sights comes first, and one that's left behind is skipped" {
  var stroll = Stroll(zigzag(), [story(0, 20, ["Far."]), church(0, 0), story(0, -25, ["Behind."])])
  expect stroll.go(0, 80)[1..].map(line => line.cut(' ').1 else "")
    == [founding, fire, silence, "Far."]
}

test "a sentence that wouldn't fit waits until after the turn" {
  var stroll = Stroll(zigzag(), [church(0, 200)])
  _ = stroll.go(0, 160)
  expect stroll.go(0, 200) + stroll.go(50, 200) == [
    "0,170: {founding}",
    "0,180: In 20 meters, turn right onto Mill Lane.",
    "0,200: {fire}",
    "9,200: {silence}",
  ]
}

test "someone who stops short of a turn hears the story, and the direction interrupts it" {
  var stroll = Stroll(zigzag(), [church(0, 200)])
  _ = stroll.go(0, 178)
  expect stroll.wait(10) == ["0,178: {fire}"]
  expect stroll.go(0, 200) == ["0,180: In 20 meters, turn right onto Mill Lane.", "0,200: {fire}"]
}

test "a late report about an interrupted sentence doesn't skip it" {
  var stroll = Stroll(zigzag(), [church(0, 200)])
  _ = stroll.go(0, 178) + stroll.wait(10)
  interrupted = stroll.outing.playing() else panic("nothing is playing")
  _ = stroll.go(0, 180)
  expect stroll.outing.prompter.finished(interrupted.id) is none
  expect stroll.go(0, 200) == ["0,200: {fire}"]
}

test "a story goes on across a new route, and after the arrival" {
  var stroll = Stroll(zigzag(), [church(0, 60)])
  _ = stroll.go(0, 35)
  stroll.outing.prompter.follow(Route.new([via(0, 35), via(0, 55)], ""))
  expect stroll.go(0, 55)
    == ["0,36: Head north.", "0,40: You have arrived.", "0,41: {fire}", "0,50: {silence}"]
}

test "a story that makes no sense is refused" {
  good = church(0, 0)
  bad = each(
    story(0, 0, []),
    story(0, 0, [" "]),
    Story { ..good, radius: -1.0 },
    church(0, 9_000_000),
  )
  expect Prompter.new(zigzag(), [good, bad]) fails BadStory { story: 1 }
}
