import ./src/route { Waypoint }
import ./src/town { fix, landmark, turn, via, zigzag }

// A walker whose device sends a fix each second, and whose server speaks at the usual pace.
type Stroll {
  prompter: Prompter,
  second: Int = 0,
  east: Int = 0,
  north: Int = 0,
  accuracy: Int = 5,
  requests: Int = 0,
  heard: List<Text> = [],
  playing: Phrase? = none,
  seconds_left: Int = 0,
}

fn Stroll.new(route: Route) -> Stroll { Stroll { prompter: Prompter.new(route) } }

fn Stroll.tick(edit self) {
  @second += 1
  @seconds_left -= 1
  if @seconds_left <= 0 and @playing.take() is some(phrase) { @prompter.finished(phrase.id) }

  update = @prompter.update(fix(@second, @east, @north, @accuracy))
  if update.needs_route { @requests += 1 }
  @hear(update.phrase)
}

fn Stroll.hear(edit self, next: Phrase?) {
  phrase = next else return
  expect phrase.interrupts == (@playing is not none)
  @heard.push("{@east},{@north}: {phrase.text}")
  @seconds_left = voice.speaking_time(phrase.text).seconds()
  @playing = phrase
}

// Walks there at a meter a second, and returns what was heard on the way, and where.
fn Stroll.go(edit self, east: Int, north: Int) -> List<Text> {
  while (@east, @north) != (east, north) {
    @east += (east - @east).sign()
    @north += (north - @north).sign()
    @tick()
  }

  replace(edit @heard, [])
}

// Gets there in a minute, with no signal on the way.
fn Stroll.reappear(edit self, east: Int, north: Int) {
  (@second, @east, @north) = (@second + 60, east, north)
}

test "a stray fix further up the route makes no progress" {
  var prompter = Prompter.new(zigzag())
  expect prompter.update(fix(0, 0, 0)).standing == :unsure
  expect prompter.update(fix(1, 0, 2)).standing == :on_route
  expect prompter.update(fix(2, 0, 60)).standing == :unsure
  expect prompter.update(fix(3, 0, 4)).standing == :on_route
  expect prompter.progress() == 4
}

test "each turn gets a preview and a reminder" {
  var stroll = Stroll(zigzag())
  expect stroll.go(0, 200) == [
    "0,2: Head north on High Street.",
    "0,135: In 70 meters, turn right onto Mill Lane.",
    "0,180: In 20 meters, turn right onto Mill Lane.",
  ]
  expect stroll.go(200, 200) == [
    "135,200: In 70 meters, turn left onto Castle Hill.",
    "180,200: In 20 meters, turn left onto Castle Hill.",
  ]
  expect stroll.go(200, 500) == ["200,385: You have arrived at the castle."]
  expect stroll.requests == 0
}

test "a wrong turn asks for a route, and the new route is followed" {
  var stroll = Stroll(zigzag())
  _ = stroll.go(0, 200)
  expect stroll.go(0, 240) == ["0,236: You've left the route. I'm finding a new one."]
  expect stroll.go(0, 270) == [] and stroll.requests == 2

  stroll.prompter.follow(Route.new([via(0, 270), turn(0, 320, :right), via(90, 320)], ""))
  expect stroll.go(0, 280) == ["0,271: Head north. In 50 meters, turn right."]
}

test "a turn that was passed without a signal isn't announced" {
  var stroll = Stroll(zigzag())
  _ = stroll.go(0, 120)
  stroll.reappear(10, 200)
  expect stroll.go(30, 200) == ["12,200: Head east on Mill Lane."]
}

test "a passed turn isn't announced to someone who steps back" {
  var stroll = Stroll(zigzag())
  _ = stroll.go(0, 120)
  stroll.reappear(0, 200)
  expect stroll.go(2, 200) == ["2,200: Head east on Mill Lane."]
  expect stroll.go(0, 200) + stroll.go(0, 185) + stroll.go(0, 200) == []
}

test "a cached position from before the turn announces nothing" {
  var stroll = Stroll(zigzag())
  _ = stroll.go(0, 140)
  stroll.reappear(0, 185)
  stroll.tick()
  (stroll.east, stroll.north) = (25, 200)
  expect stroll.go(40, 200) == []
}

test "a turn that may be passed is given as bearings" {
  var stroll =
    Stroll(Route.new([via(0, 0, "Quay"), turn(0, 12, :left, "Bridge"), via(-90, 12)], ""))
  stroll.accuracy = 10
  expect stroll.go(0, 12) == ["0,2: Head north on Quay, then west on Bridge."]
}

test "a vague fix brings a direction forward" {
  var stroll = Stroll(zigzag())
  stroll.accuracy = 30
  expect stroll.go(0, 200)[2] == "0,155: In 50 meters, turn right onto Mill Lane."
}

test "someone who misses a turn isn't told the one after it" {
  var stroll =
    Stroll(Route.new([via(0, 0), turn(0, 100, :right), turn(28, 100, :left), via(28, 50)], ""))
  _ = stroll.go(0, 99)
  expect stroll.go(0, 125) == []
}

test "directions go on even if nothing is reported finished" {
  var prompter = Prompter.new(zigzag()), phrases = List<Phrase>()
  for second in 0..200 {
    if prompter.update(fix(second, 0, second)).phrase is some(phrase) { phrases.push(phrase) }
  }

  expect phrases.map(phrase => phrase.interrupts) == [false, true, true]
}

// Goes north, with a jog to the east of `gap` meters.
fn dogleg(gap: Int) -> Route {
  Route.new(
    [via(0, 0), turn(0, 100, :right, "Arcade"), turn(gap, 100, :left, "Mews"), via(gap, 300)],
    "",
  )
}

test "close turns are one direction" {
  var stroll = Stroll(dogleg(12))
  _ = stroll.go(0, 10)
  expect stroll.go(0, 100) + stroll.go(12, 100) + stroll.go(12, 200) == [
    "0,35: In 70 meters, turn right onto Arcade, then turn left onto Mews.",
    "0,80: In 20 meters, turn right onto Arcade, then turn left onto Mews.",
  ]
}

test "turns are merged unless the second has room for its own direction" {
  var sharp = Stroll(dogleg(30)), vague = Stroll(dogleg(30))
  vague.accuracy = 15
  expect sharp.go(0, 100)[2] == "0,80: In 20 meters, turn right onto Arcade."
  expect sharp.go(30, 100) == ["1,100: In 30 meters, turn left onto Mews."]
  expect vague.go(0, 100)[2]
    == "0,70: In 30 meters, turn right onto Arcade, then after 30 meters turn left onto Mews."
  expect vague.go(30, 100) == []
}

test "a long run of close turns comes three at a time" {
  corners = [(0, 50), (15, 50), (15, 65), (30, 65), (30, 80)]
  var waypoints: List<Waypoint> = [via(0, 0)]
  for index, (east, north) in corners {
    waypoints.push(turn(east, north, if index % 2 == 0 { :right } else { :left }, "{index + 1}"))
  }

  var stroll = Stroll(Route.new(waypoints + [via(200, 80)], "")), heard = List<Text>()
  _ = stroll.go(0, 10)
  for (east, north) in corners { heard.append(stroll.go(east, north)) }
  expect heard + stroll.go(100, 80) == [
    "0,30: In 20 meters, turn right onto 1, then turn left onto 2, then turn right onto 3.",
    "15,51: In 15 meters, turn right onto 3, then turn left onto 4, then turn right onto 5.",
  ]
}

// Returns what's said about a left turn that has a pump beside it, after passing `before`.
fn directions_at_pump(before: Waypoint, visible_range: Int) -> List<Text> {
  waypoints = [via(0, 0), before, turn(0, 200, :left), via(-90, 200)]
  var stroll = Stroll(Route.new(waypoints, "", [landmark("the pump", 5, 195, visible_range)]))
  _ = stroll.go(0, 100)
  stroll.go(0, 200)
}

test "a landmark is named once it's in sight" {
  expect directions_at_pump(via(0, 170), 100)
    == ["0,135: In 70 meters, at the pump, turn left.", "0,180: At the pump, turn left."]
  expect directions_at_pump(via(0, 170), 30)
    == ["0,135: In 70 meters, turn left.", "0,180: At the pump, turn left."]
}

test "a side street or another turn near a landmark keeps it out of the directions" {
  before = each(Waypoint { ..via(0, 170), is_junction: true }, turn(0, 170, :straight_on))
  heard = directions_at_pump(before, 100)
  expect heard.any(line => line.contains("turn left"))
    and not heard.any(line => line.contains("pump"))
}
