# Walking Directions Prompter

This library decides what an audio guide should tell a tourist who is walking through a city, and when. Your C++ server gives it a route, and then each *fix*, which is a position and its accuracy from the walker's device. The library returns phrases to speak. It names landmarks at turns, fits stories in between the directions, and asks for a new route when the walker has really gone wrong. Routing, speech and connections stay with your server, since the library has no clock, files or network.

## Guide a walk

This program leads a walker up High Street, past a story, and around a corner to the castle.

```cpp
#include <algorithm>
#include <iostream>
#include "prompter.hpp"
using namespace walking;

int main() {
  Route route({{{50.0000, 14.0000}, "High Street"},
               {{50.0003, 14.0000}, "", {}, true},  // A side street that the route goes past.
               {{50.0018, 14.0000}, "Mill Lane", Turn::right},
               {{50.0018, 14.0030}}},
              "the castle", {{"the fountain", {50.0018, 14.0001}, 80}});  // It's visible from 80 m.
  Story church = {{50.0006, 14.0000}, 30, {"This is St. Anne's.", "It was built c. 1400."}};
  Prompter prompter(route, {church});

  for (int second = 0; second < 300; second++) {
    Position here = {50 + std::min(second, 144) * 0.0000125, 14 + std::max(second - 144, 0) * 0.00002};
    Update update = prompter.update({std::chrono::seconds(second), here, 5});  // Accurate to 5 m.
    if (update.needs_route) { /* Ask your router, and call prompter.follow(new_route). */ }

    // Printing is instant. A server calls finished() later, when the speech has ended.
    for (auto phrase = update.phrase; phrase; phrase = prompter.finished(phrase->id)) {
      std::cout << phrase->text << "\n";
    }
  }
}
```

Save it as walk.cpp in this folder, and then build and run it.

```sh
stet release prompter.stet --lib c -o out
(cd out && cc -O2 -DSTET_HIDES_NOTHING -c prompter_rt.c prompter_try.c)
c++ -std=c++17 -O2 -Iout -Ihosts/cpp walk.cpp out/*.o out/libprompter.a -pthread -o out/walk
out/walk
```

It prints what the walker hears.

```text
Head north on High Street.
This is St. Anne's.
It was built c. 1400.
In 70 meters, at the fountain, turn right onto Mill Lane.
At the fountain, turn right onto Mill Lane.
You have arrived at the castle.
```

Each turn gets a *preview* and then a *reminder*. A direction such as "Head north" gives *bearings*, which the library also falls back on when a turn may be passed already.

[hosts/cpp/prompter.hpp](hosts/cpp/prompter.hpp) is the C++ interface. The C one is out/prompter.h, whose comments describe each field. [hosts/cpp/demo.cpp](hosts/cpp/demo.cpp) plays a fuller server, and [NOTES.md](NOTES.md) has the distances and times that the library goes by.

## What your server has to do

- **Keep a `Prompter` for each walker,** and use it from one thread at a time. Threads may share a `Route`.
- **Send a fix about once a second,** even while the walker stands still, since directions come with fixes.
- **Drop fixes that come late,** and positions that a device has cached or is stuck on. They can announce a passed turn, or begin or end a visit to a stop.
- **Speak each phrase at once,** in place of whatever is playing. Never queue one.
- **Call `finished(id)` when a phrase has been spoken to its end,** or to skip one that can't be spoken. Stories and stops wait for that.
- **Give a new route within seconds** of `needs_route`, or the walker will have left its start.
- **Mark every junction** that the route goes straight through, so that landmarks can be checked against it.
- **Give landmarks that look alike one name.** The library sees that "the fountain" is like "the stone fountain", but not that it's like "the well".

Bad input throws `Refused`, and changes nothing. Text that isn't UTF-8 makes a constructor throw `Stopped`.

## Add stops

A stop is an open place where the walker may wander without being told that they've left the route. Its circle should be open ground that the route enters and leaves cleanly, since the library knows nothing of walls. Its radius is from 10 to 200 m, and stops mustn't overlap. They last through new routes.

```cpp
TourStop square = {"Market Square", {50.0018, 14.0000}, 40, {"It was laid out in 1250."}};
Prompter prompter(route, {church}, {square});  // From C, call prompter_Prompter_with_stops.
```

A walker who comes into the circle hears its name and the *way on*, such as "When you're ready, leave by Mill Lane, heading east." That's the street at the *way out*, where the route leaves the circle. Then come the stop's sentences, the way on again, and any story that was waiting. They get bearings when they go on, or a new route if they leave some other way. If they soon come back, the visit resumes.

During a visit the update's `standing` is `visiting`, and `visited_stop()` says which stop it is. A stop's sentence has the topic `stop` and a `stop_line`.

## Add a "say again" button

Report a press with its time, on the same clock as the fixes. Speak the answer and report it finished as usual.

```cpp
if (auto phrase = prompter.say_again(time)) speak(*phrase);
```

The walker hears this route's latest direction, brought up to date, so "In 60 meters" may come back as "In 40 meters". If there's none, or its turns are passed, they get bearings for their street. During a visit they usually hear the way on. After a departure they hear its notice until they come back or get a route, and after the arrival they hear that until they get a route.

A repeat has `is_repeat` set, so look at that before you act on a phrase's topic. It cuts into a sentence or another repeat, and no direction waits for it. A press during a new direction gives nothing.

## What's proved

The proofs are about fixes, since the library never sees where the walker really is. They cover the input that isn't refused, and a refused fix is proved to change nothing. They use three terms.

- *Progress* is how much of the route counts as walked. It's proved never to go back on one route. The rules for words and reminders also count a cut across from a stop, which `progress()` leaves out while the visit could resume.
- A fix's *leeway* is 15 m plus twice its accuracy, which is rounded up to whole meters.
- A *good fix* is one that leaves the standing `on_route`.

These rules are proved.

- **A passed turn isn't announced.** It has to be beyond the walker's progress by more than the fix's accuracy. Bearings and the way on don't count as announcing a turn, and during a visit progress stops at the way out.
- **A direction has the right turns.** Any that it announces are the next one to three in order, or during a visit one to three beyond the way out. Each has its own waypoint's side and street.
- **A turn gets its reminder.** When a fix takes the progress along a street to within 15 m plus its accuracy of the next turn, the walker is told of it, perhaps as bearings, unless they have been already. This holds while nothing but a sentence or a repeat is playing. It leaves out visits, and turns that a visitor may skip.
- **A steady device is followed.** After a good fix, the next is acted on if it's near the route, and near no part that would be a shortcut. It has to be *in step*, which means that it comes within 10 s, is no vaguer, and has moved by no more than 2 m plus 3 m a second, or 11 m in all.
- **A stray doesn't ask for a route.** After a good fix, a request or a new route, the next two fixes never do. A stray within a second of a good fix also brings no direction, arrival or progress, if it's at least 6 m plus that fix's accuracy away. At 6 m plus twice the accuracy, it doesn't count toward a departure either.
- **A real departure does ask for one.** Before the arrival, three or more fixes in a row over 30 s are enough, if they're beyond their leeway from the whole route and every stop. Each has to be a new position, accurate to 50 m, and within 10 s of the one before. It can be no farther from that one than 3 m a second, plus 2 m and twice the sharper accuracy.
- **Nobody arrives far from the door.** The fix has to be within 15 m plus its accuracy of the route's end. Every turn has to be passed too, unless the last street is 20 m or shorter, its turn has been told or skipped by a visit, and three fixes have been within 15 m of the end. Apart from repeats, the arrival is spoken at most once for a route, and only stories follow it.
- **A story never interrupts, or loses its place.** It speaks whole sentences, and only moves on, by one, when a sentence is reported finished.
- **A landmark can't mean another turn.** It's within 20 m of the direction's first turn, and within its visible range of the fix. No other turn or marked junction is within 40 m of it, or of any landmark with a like name within 150 m of the corner. If a visible one qualifies, one is named, unless the walker may have to go straight through that corner first.
- **A visitor is left in peace.** During a visit, a fix in the circle brings no departure or request, and only ends the visit by arriving. It takes two fixes in the circle to begin one. One stray doesn't end one, if the fix before was in step, in the circle, and over 15 m plus its accuracy from the route's end. A stop's sentence only begins during a visit to it, and never interrupts.
- **A press moves nobody.** It doesn't change where the walker is thought to be, which turns they've been told, or their place in a story. It's always answered if nothing but a sentence or a repeat is playing, and the answer holds up no direction. A turn is only repeated if it would still be ahead of a walker who had gone on at 3 m a second since the last fix that was acted on.

The rules about departures, and about fixes that are in step, hold for dates within 8,000 years of 1970.

## What's only tested

Everything else is only tested, on walks that are laid out by hand, and on random ones that are judged by where a simulated walker really is. That includes these things.

- Valid input is accepted, distances are measured rightly, and a fix is put at the right place on the route, even after a rest.
- The English and the spoken distances are right. Bearings, the way on and repeats are for the right street, and a visitor isn't told of a turn that they've made.
- Previews come, close turns are merged, reminders come before the walker really reaches the turn, and the arrival does come.
- Within the limits below, a whole walk sounds the same with a stray as without it, and presses move none of its directions. Nearer strays, and those at the start or after a gap, are only tested too.
- A departure usually takes only 10 s, turning back is one too, the walker is told, and the request is repeated.
- Stories fit the gaps, and do resume. Visits do begin, end and resume, at the right way out and with their phrases in order.
- A landmark's front is in view, its name is split into the right words, and a loop through its corner is noticed.
- The C++ wrapper passes values and errors on intact.

Indexes, sums and the order of a route's turns are checked at run time. If one failed, that walker's `Prompter` would throw `Stopped`, and the server would carry on. Following a 100 km route with 100,000 waypoints and as many fixes takes under a second, even with 4,000 stops.

## Limits

The library hasn't been tried on recordings of real walks, and a device that stays wrong by more than its accuracy can mislead it. The counts here are from simulations, in which a *drifting* device is beyond its accuracy a third of the time.

**Bad fixes**
- One bad fix costs what a lost one does, so a direction may come a little late, or a short street may get no preview. An error that a jog could explain, such as 5 m in a second, isn't noticed.
- Two bad fixes in a row that agree are acted on. They can cost a reminder, or bring the arrival early.
- A fix with the wrong date costs the next one too, and can silence those that it overtakes. A clock that's set back by under a minute can cost a turn.
- A fix every 5 s is too seldom. A turn went unheard in 1 walk in 500, and in 1 in 14 at 10 s, where one stray can also bring a passed turn.

**Leaving the route**
- A first fix that's far along the route brings a request. A fix that stands quite still far from the route brings none, and nor does a device that stays vaguer than 50 m.
- Turning back takes about 14 s longer to notice than leaving to the side, or more if the fix wanders or the route winds.
- A drifting device can bring a needless route. Of 1,000 ten-minute rests on a street, none did at an accuracy of 5 m, 3 did at 10 m, and 23 did at 20 m. Of 600 by a stop's edge, one did, at 20 m.
- A new route's first turn can be passed before it's told, and a story can start up just before that route's opening.

**Routes that come near themselves**
- Streets that are closer together than the accuracy can be mistaken for each other. Rarely, a turn then goes unheard, a passed one is announced, the arrival never comes, or a route is asked for.
- That's far more common on a spur that goes out and back along one street. On tours with three spurs, a turn went unheard by 37 in 1,000 walkers who kept to a sidewalk and cut corners. Leave out a spur that's under three times the usual accuracy long.
- After a silence, there are no directions while two passes of the route both fit. Among tight streets that can last to the end, and then the arrival never comes.
- Someone who walks a loop or a hairpin with no signal may be found on the earlier pass. They may miss a turn or their arrival, or hear of a turn that they've passed.
- After a rest with no signal, a drifting fix can put the walker on a later pass. With a cafe 16 m from the street, it did in up to 5 of 1,000 rests.

**The arrival**
- An arrival can't be undone, and it can come early on a U-shaped finish.
- Someone who is lost at the start of a small round tour, turns up by a later street and walks back can arrive. Seed 161976051 shows that in [tests/round_tours.tests](tests/round_tours.tests).

**Stops**
- There's no visit where the route ends in the circle, and there may be none for a walker who reaches it with no signal.
- A small stop that touches a larger one may be silent until the walker leaves.
- A visitor who's just outside the circle, or whose fix drifts there, can get bearings for a street that they aren't on.
- If the route steps out of the circle and back in, a visitor may miss a door that's beside the street that it goes out by.

**Landmarks**
- Punctuation can hide a look-alike name, as with "St. Anne's" and "St Anne's".
- A landmark beyond the corner may stand at a side street that the server can't mark, since it isn't on the route.

**Presses**
- After a missed turn, a press speaks as if the turn had been made, until the departure is confirmed.
- A press during a stop's sentences, or between two visits, can let a direction cut into the way on that follows those sentences, and come a few seconds sooner. Otherwise presses move no direction.

## Work on the library

Start at [prompter.stet](prompter.stet), which has the public calls and says where the proofs go. A fix goes through these modules in src/.

1. fixes.stet decides whether to believe it.
2. sightseer.stet begins and ends visits, and has tracker.stet put the fix on the route.
3. arrivals.stet and directions.stet decide what's due, and wording.stet puts that into English.

Each file in tests/ is named for what it tests, and tests/helpers/ has the server, the tracks and the routes that they share. Check a change with `stet prove --thorough` and `stet test --thorough --scripts`, which also runs the example above.
