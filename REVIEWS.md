# Reviews

## 2027-01-07, of 863a6fb

Four bugs were seen, and the first can end a tour a kilometer early.

**What was tried,** through the C++ interface, with callers that aren't committed:
- About 40 walks laid out by hand, with cafes that have no signal, tours that meet themselves, cut and missed corners, returns to a stop, presses, and a new route during a story.
- 20,000 drawn tours with corners at any angle, exact fixes and presses, half of them with stops. No passed turn was announced, no route was asked for, and every walker arrived. One turn went unheard, after a stop where two streets were closer than the accuracy.
- 10 million fixes on tangled routes, with steps of no length, odd text, extreme dates, presses and new routes. Nothing panicked.
- A 20 km route with 20,000 waypoints, 2,000 landmarks, 2,000 stories and a press every second. It took 0.5 s, or 1.2 s with the walker off the route.

Places are (east, north) in meters. Unless a case says otherwise, the walker starts at (0, 0) and goes at 1.4 m a second, with an exact fix each second, of accuracy 5 m. Speech takes 70 ms a character, and is reported finished.
- The *castle route* runs up High Street from (0, 0) to (0, 200), and turns right onto Mill Lane, to (200, 200).
- The *Gate Walk route* is the same, but turns left at (44, 200) onto Gate Walk, to (44, 400).
- *Market Square* is a stop at (0, 200), with a radius of 40 m and no sentences.
- A *drifting device* is the one in tests/rests.tests, which is beyond its accuracy a third of the time.

### Bugs

**1. A rest with no signal can skip most of the tour, or end it, though the walker hasn't moved.**
- *Input.* The route runs from (0, 0) up High Street, and turns right at (0, 500), (200, 500) and (200, 200), to the castle at (25, 200). The walker goes by (0, 200) to a cafe at (16, 200). For ten minutes there are no fixes, or only ones of accuracy 65 m. Then fixes come again from (16, 200), and they go on up High Street.
- *Right answer.* They hear of the turn at (0, 500), as they do if the cafe has a signal. They're where they were last seen, which is still on High Street. NOTES.md says that if two passes fit after a silence, no direction is given until the walker's movement shows which they're on.
- *What happened.* The second fix brought "You have arrived at the castle.", and progress went from 200 to 1,175 m. They heard nothing more, and no route was asked for, even 200 m past the turn.
- *At a crossing.* Let that route go on to (-200, 200), with the cafe at (10, 198). They hear bearings for the last street, and then "You've left the route" at (0, 241), while they follow it. A silence of 330 s is enough to skip the loop.
- *During a visit.* The route goes through Market Square, turns right onto Mill Lane, turns left at (300, 200), (300, 500) and (0, 500), and ends at (0, 240). The walker goes by (0, 200) to (-10, 235), loses their signal, and is seen at (-10, 248) ten minutes later. They arrive, with 1,100 m unwalked. With a signal, the visit goes on.
- *On a tour that comes home by its first street.* It turns at (0, 500), (200, 500), (200, 300) and (0, 300), and ends at (0, 0). The walker sits at (0, 150) for 15 minutes with no signal and 2 with one, and goes on north. On a drifting device, 202 of 1,000 were put on the way home, and as many had a route asked for. With a signal throughout, none did.

**2. A visitor who never leaves the square is told "You've left the route", if a later street runs near its edge.**
- *Input.* It's the Gate Walk route, with Market Square. The walker goes by (0, 200) to (25, 228), which is in the circle, and sits. The fix drifts by (1, 1) a second to (32, 235), and back. Half a minute later they walk to (0, 200), and stay.
- *Right answer.* No departure and no request, by rule 8 in NOTES.md.
- *What happened.* They heard "Head north on Gate Walk." on their bench, and "You've left the route. I'm finding a new one." at (9, 210). The request was repeated every 30 s in the middle of the square.
- *How often.* Of 1,000 ten-minute rests there on a drifting device, 585 brought a request at an accuracy of 5 m, and 825 at 10 m. README.md gives none and 3 for rests on a street. At (21, 224), 8 m inside the edge, it was 1 and 247. A device that stays within its accuracy brought none.
- *On exact fixes* it happens to a visitor who steps 8 m out of the circle, to (31, 236), and straight back. That follows the rules for ending and beginning a visit to the letter, so those and rule 8 are at odds.

**3. The way on is said after the walker has taken it, and has made the next turn.**
- *Input.* It's the Gate Walk route, and Market Square has eight sentences of 100 characters. The accuracy is 15 m. The walker follows the route without stopping.
- *Right answer.* Nothing sends them along Mill Lane once they've turned off it. SPEC.md says that a passed turn is never announced, and the way on stands in for the turn onto Mill Lane.
- *What happened.* They heard "In 30 meters, turn left onto Gate Walk.", and did so. At (44, 213), going north, they heard "When you're ready, leave by Mill Lane, heading east." East leads off the route there. "Head north on Gate Walk." came 16 s later.
- *How often.* At an accuracy of 5 m, with seven sentences, it's said at (44, 203). In 362 of the 10,000 drawn tours with stops, a way on that was no repeat named a street that the walker had left by over 3 m. In 3, the welcome did.

**4. A press on an ordinary street moves a reminder, eight minutes later.** It's slight, but it breaks a rule that must hold.
- *Input.* The castle route goes on, with left turns at (200, 200), (200, 400) and (0, 400), a right at (0, 200), and a left at (-44, 200), to (-44, 0). Market Square has 16 sentences of 80 characters. The walker follows the route, and presses once, at (120, 200), with nothing playing and no visit on.
- *Right answer.* The last turn's reminder comes at 735 s, as it does with no press, by rule 11. The one exception in README.md and NOTES.md is for a press during a stop's sentences, and this press put nothing off.
- *What happened.* It came at 733 s, and cut off the way on after about a second.

### Gaps for the owner to decide

Each of these follows from a rule or a limit in README.md or NOTES.md, was seen, and could hurt a walker.
- **A turn just beyond a stop isn't told again on a later visit.** On the Gate Walk route, the walker gets to (44, 215), goes back to Market Square for ten minutes, and sets out again. They hear nothing of Gate Walk, and a press 10 m before it gives only the way on. If they keep east as it says, they get a new route.
- **A press can give a way on that's behind the walker.** On that route, at an accuracy of 15 m, one at (44, 232) gives "leave by Mill Lane, heading east".
- **A walker who reaches a stop with no signal gets no visit.** On the castle route, one who's lost at (0, 120) and found strolling at (-32, 200) hears "You've left the route" in Market Square. So does one who wanders in a stop where the route ends.
- **An early arrival can't be undone.** With Mill Lane 30 m long and an accuracy of 15 m, two bad fixes at (16, 200) and (17, 200) end the tour of a walker at (0, 180). With it 12 m long and an accuracy of 20 m, a walker on the wrong street arrives at (-50, 201), 62 m from the door. Neither gets a route after that.
- **A device that stays vaguer than 50 m brings no warning.** On the castle route, it turns vague at (0, 100). A press at (0, 500), 300 m past the turn, still gives "Head north on High Street."
- **A passed turn can still be announced.** That was seen after a hairpin with no signal, after a cached position sent twice, and after one stray from a device that reports every 10 s.
- **Punctuation hides a look-alike.** With "St. Anne's church" at a junction 50 m earlier, the walker still hears "At St Anne’s church, turn right".
- **Long rests on a street** brought a needless route 22 times in 1,000 at an accuracy of 20 m, much as README.md says.

## 2027-01-08, of 9ff9bf0

Three more bugs were seen, and the first leaves a walker at the door, never told that they've arrived. The code is as it was for the review above, so its four are still open.

**What was tried,** through the C++ interface, with callers that aren't committed:
- About 40 walks laid out by hand, with new routes that come at once or late, stories across a departure, late starts, trams, backlogs, clocks that are set back, and routes that step out of a stop and back in.
- 650,000 walks of drawn tours, changing one thing at a time: the pace, the accuracy, ten fixes a second, waypoints every 40 cm, long street names, rests, stories, and up to eight stops that may touch. No route was asked for, and no sentence was heard out of order. Four walkers never arrived, which led to bug 1.
- 2.4 million walks with one stray or one wrong date, each compared with the same walk without it. None brought a request or a passed turn. With true dates and a fix each second, none cost a reminder or ended a tour early.
- 50,000 walkers at once, 20,000 new routes for one walker, 100,000 refused arguments, and walkers who move between threads and outlive their `Route`. A walker on a short route takes about 4 KB, and memory didn't grow.

The places, the walker, the castle route, Market Square and the drifting device are as in the review above.

### Bugs

**1. If the route steps out of a stop and back in, a walker may never arrive, or never hear of a turn.**
- *Input.* The route goes up High Street, and turns right in Market Square, at (0, 200). It turns sharp left onto Gate Walk at (42, 200), and ends at the castle at (10, 230), in the circle. The walker cuts that corner by 5 m. They go by (0, 200) and (37, 200) to (10, 230), and stand there for ten minutes.
- *Right answer.* "You have arrived at the castle.", as they hear with no stop. NOTES.md says that a visitor arrives with two fixes in a row within 15 m of the end.
- *What happened.* Nothing was said after the reminder of Gate Walk. A press at the door gave "When you're ready, leave by Mill Lane, heading east." When they went home down High Street, they were told that they'd left the route. A walker who keeps exactly to the route, and has no signal from (33, 200) to (34, 208), doesn't arrive either.
- *With another turn.* Let the route turn right at (10, 230) onto Castle Hill, to (10, 400). They reach that corner without having heard of it, against rule 4, and a press there sends them back to Mill Lane. With no stop, they're told of it.
- *How often.* Of 1,000 walkers who kept exactly to the route, on a drifting device with an accuracy of 5 m, 210 never arrived, and 199 didn't hear of Castle Hill. With no stop, none failed. With the corner 10, 20 and 30 m outside the circle, 174, 25 and 1 never arrived. On a device that stays within its accuracy, 40 didn't, or 71 with the corner 10 m outside. README.md advises against such a route, but only warns of an unheard turn, in 1 of 20,000 drawn walks.

**2. A walker who has missed a turn, and presses "say again", is told to keep going the wrong way.**
- *Input.* The route goes up High Street from (0, 0), and turns right at (0, 20) onto Mill Lane, to (200, 20). The walker hears "Head north on High Street. In 15 meters, turn right onto Mill Lane.", misses it and keeps north. They press at (0, 40).
- *Right answer.* Nothing that sends them north, since the corner is 20 m behind them. NOTES.md says that passed turns are left out, and that a street's bearing stays only until the fix is its accuracy beyond it. On the castle route, a press 20 m past the corner gives "Head east on Mill Lane."
- *What happened.* They heard "Head north on High Street, then east on Mill Lane.", and the same at (0, 58), 38 m past the corner. It's so on a new route whose first turn is near its start, too.

**3. A story starts up for under a second, between "You've left the route" and the new route's first direction.** It's slight, and nothing is lost.
- *Input.* It's the castle route, with a story at (0, 60), of radius 30 m, that has 12 sentences of 100 characters. The walker goes west from (0, 60). A route is asked for at (-41, 60), and the server gives one at once, as the demo does, north on Back Lane to (-41, 300).
- *Right answer.* The notice, then "Head north on Back Lane.", and then the interrupted sentence. NOTES.md says that a sentence is held back if it wouldn't end before the next direction. That's the order if the route takes 5 s to come.
- *What happened.* The sentence began again when the notice ended, was cut off 0.8 s later by the direction, and then began a third time.

### Gaps for the owner to decide

Each of these follows from a rule or a limit in README.md or NOTES.md, was seen, and could hurt a walker. Unless it says otherwise, it's on the castle route.
- **A new route's first turn can be passed before it's told.** The walker misses Mill Lane, and at (0, 241) is at once given a route that turns right at (0, 243), onto Top Lane. Its opening waits for the notice, so at (0, 246) they hear "Head north on High Street, then east on Top Lane." If the router takes 8 s, they hear that 10 m past the corner.
- **A slow router leaves the walker beyond the new route's start.** If it takes 13 s to send that walker back, they hear "In 10 meters, turn left" 29 m from the corner. If it always takes 20 s, and they keep walking, they hear "You've left the route" every 51 s, and never a direction. README.md doesn't say how soon a route has to come.
- **A walker who sets out before their device has a fix is told that they've left the route.** One whose first usable fix came 250 m along a straight first street heard that, and was never put on the route.
- **A landmark beyond the corner can stand at a side street that the server can't mark,** since only junctions on the route can be. With "the fountain" at (5, 219), the reminder is "At the fountain, turn right onto Mill Lane.", with no distance, though Mill Lane comes 19 m before it.
- **The rule for waiting at the door also takes someone who's walking past.** On a route that turns right at (0, 200) and (12, 200), and ends at (12, 182), they arrive at (0, 189), with two turns and 41 m to go. They get no route after that.
- **A wrong clock can cost a turn.** One fix at (0, 130) that's dated 55 s ahead, and is 60 m off, cost both the preview and the reminder, against rule 7. So did a clock that was set back by 55 s there.
- **Fixes that come in a late batch announce passed turns.** After a minute with no connection, a walker at (40, 200) heard "In 20 meters, turn right onto Mill Lane." README.md doesn't tell the server to drop late fixes.
- **A walker who stands still far from the route gets no new one,** if their fix moves by under half a meter. One came up from a metro 2 km away, and after ten minutes a press still gave "Head north on High Street."
- **A small stop that touches a larger one may be silent.** With a stop of radius 10 m at (50, 200), beside Market Square, and an accuracy of 10 m, a walker sat at its center for ten minutes. They only heard of it as they left.
- **Long street names can hold up a direction until after its turn.** With names of 12 to 38 characters and turns as little as 3 m apart, a street's name came over 3 m past its corner in 1 of 200 drawn walks. At 2 m a second, a turn went unheard in 1 of 3,000.
