# Walking Directions Prompter

A library that decides what to tell a walker, and when. Your C++ server gives it a route, landmarks, stories, stops and a stream of position fixes. It returns phrases to speak, and says when a new route is needed. It has no clock, files or network of its own.

    0:54  Its tower burned down twice, and each time the town sold the bells to pay for a new one.
    1:00  (cutting in) In 60 meters, turn right onto the Arcade, then turn left onto Mill Lane.
    1:06  Its tower burned down twice, and each time the town sold the bells to pay for a new one.
    ...
    3:30  (again) In 40 meters, at the stone fountain, turn right onto Castle Hill.
    3:46  At the stone fountain, turn right onto Castle Hill.
    4:30  You've left the route. I'm finding a new one.
    ...
    5:31  This is Market Square. When you're ready, leave by Rampart Road, heading east.

## Build it, and run the demo

```sh
stet release prompter.stet --lib c -o out
(cd out && cc -O2 -DSTET_HIDES_NOTHING -c prompter_rt.c prompter_try.c)
c++ -std=c++17 -O2 -Iout -Ihosts/cpp hosts/cpp/demo.cpp out/*.o out/libprompter.a -pthread -o out/demo
out/demo
```

Build your own program the same way. [hosts/cpp/prompter.hpp](hosts/cpp/prompter.hpp) is the C++ interface, and the comments in out/prompter.h describe each field.

## Use it

```cpp
#include <iostream>
#include "prompter.hpp"
using namespace walking;

int main() {
  Route route({{{50.0000, 14.0000}, "High Street"},
               {{50.0003, 14.0000}, "", {}, true},  // A side street that the route goes past.
               {{50.0018, 14.0000}, "Mill Lane", Turn::right},
               {{50.0018, 14.0030}}},
              "the castle", {{"the fountain", {50.0018, 14.0001}, 80}});  // It's visible from 80 m.
  Prompter prompter(route, {{{50.0006, 14.0000}, 30, {"This is St. Anne's.", "It was built c. 1400."}}});

  for (int second = 0; second < 140; second++) {
    Update update = prompter.update({std::chrono::seconds(second), {50 + second * 0.0000125, 14}, 5});
    if (update.needs_route) { /* Ask your router, and call prompter.follow(new_route). */ }

    // Printing is instant. A server calls finished() later, when the speech has ended.
    for (auto phrase = update.phrase; phrase; phrase = prompter.finished(phrase->id)) {
      std::cout << phrase->text << "\n";
    }
  }
}
```

The server's part:
- **Keep a `Prompter` for each walker,** and use it from one thread at a time. Threads may share a `Route`.
- **Send a fix about once a second,** even while the walker stands still. Only a fix brings a new direction, apart from the way on after a stop's last sentence.
- **Drop positions that a device has cached or is stuck on.** The library can't tell those from a walker who stands still.
- **Speak each phrase at once,** in place of whatever is playing. Never queue one.
- **Call `finished(id)` when a phrase has been spoken to its end,** or to skip one that can't be spoken. Stories and stops wait for that.
- **Mark every junction** that the route goes straight through. A landmark can't be checked against a street that the library doesn't know of.
- **Leave a spur out of the route** if it goes out and back along one street, and is under three times the usual accuracy long. The library can lose track of which way the walker is going there.
- **Give landmarks that look alike one name,** such as a fountain and a well. The library only knows that two names are alike if every word of one, but for "the", is in the other, as with "the fountain" and "the stone fountain".

Bad input throws `Refused`, and changes nothing. Text has to be UTF-8, or the constructor throws `Stopped`. [NOTES.md](NOTES.md) has the distances and times that the library goes by.

## Stops

A stop is an open place where the walker may wander, without being told that they've left the route. It has a name, a position, a radius of 10 to 200 m and any number of sentences. Stops mustn't overlap, and they last through new routes.

```cpp
TourStop square = {"Market Square", {50.0018, 14.0000}, 40, {"It was laid out in 1250."}};
Prompter prompter(route, stories, {square});
```

A walker who comes into the circle hears its name and the *way on*, which is the street and bearing at the *way out*, where the route leaves it. Then come its sentences, the way on again, and any story that was waiting. They get bearings when they go on, or a new route if they leave some other way.

- **A visitor who's outside the circle, and nearer to a later street, gets bearings for that street** in place of the way on. It needn't be near them, so it may be a street that they aren't on.
- **A visit resumes if the walker comes back into the circle,** unless they've been over 15 m plus twice the accuracy from it, or have a new route. They then hear the turns beyond the way out again, as bearings if they've already been around one.
- **A fix that drifts out of the circle can bring needless bearings,** but seldom a new route. Of 600 ten-minute rests by the edge, on a device that's beyond its accuracy a third of the time, none brought one at an accuracy of 5 or 10 m, and one did at 20 m.

During a visit the standing is `visiting`, and `visited_stop()` says which stop it is. A stop's sentence has the topic `stop` and a `stop_line`. From C, give stops to `prompter_Prompter_with_stops`.

- **A stop's circle should be open ground that the route enters,** since the library knows nothing of walls. There's no visit where the route doesn't enter, or where it ends.
- **Have the route cross the edge cleanly.** If it clips the circle, or steps out and straight back in, the way on is for that first way out. A visitor may skip a stretch outside of up to 100 m, once they've been told of its corner. A longer one has to be walked. They may still miss a door that's within the accuracy of the street that they'd have gone out by.

## Say again

When the walker presses the button, report it with its time, on the same clock as their fixes. Speak the phrase at once, and report it finished as usual.

```cpp
if (auto phrase = prompter.say_again(time)) speak(*phrase);
```

They hear this route's latest direction, brought up to date by the last fix that was acted on. So "In 60 meters, turn right onto Mill Lane." may come back as "In 40 meters, turn right onto Mill Lane." If there's none, or its turns are passed, they get bearings for their street. There are three exceptions:

- **During a visit** it's the way on, or the bearings that take its place, unless they're within a reminder's range of a turn that they've been told of on this visit.
- **After a departure** it's "You've left the route. I'm finding a new one.", until they come back or get a route.
- **After the arrival** it's the arrival, until they get a route.

A repeat has `is_repeat` set, and its topic is `directions`, `departure` or `arrival`. So look at that flag before you act on a topic. It cuts into an earlier repeat, or into a sentence, which then resumes from its start. A new direction never waits for it, and while one would have to wait, a press gives nothing.

- **A turn that may be passed is repeated as bearings,** such as "Head north on High Street, then east on Mill Lane." That includes one that the walker could have jogged to since the last fix that was acted on, so it's what they hear in a cafe with no signal.
- **After a missed turn, a press speaks as if the turn had been made,** until the departure is confirmed. It leaves out a street once the fix is more than its accuracy beyond that street's end. Beyond the last street, it's "You're almost there."
- **Presses don't move a preview, reminder, arrival or request, except in one case.** A press during a stop's sentences, or between two visits to it, can put off the way on that follows them. A direction that would have waited for that way on then comes a few seconds sooner, and one that's due during it cuts in.

## Bad fixes

A fix that's out of step with the recent ones, or suddenly much vaguer, isn't acted on. If the next fix is back in step, the walk goes on as if that one had never come, so whatever was due is said a second late. At most, one near a route's start gives its opening bearings. The limits are:

- **Two bad fixes in a row that agree are acted on,** since that's also how a real jump looks, or a device that turns vague. They can still cost a reminder or bring the arrival early. That includes one position sent twice, so a cached one can announce a passed turn. A device that's stuck for over two minutes while the walker goes on can get them a new route.
- **A fix with the wrong date costs the next one too.** If it's up to 10 s late, it silences the ones that it overtakes. So does one that's up to a minute late and in the wrong place, since that's just how a backlog looks.
- **An error that a jog could explain isn't noticed.** That's under 6 m from the fix a second before, counting lost accuracy as distance, and 3 m more for each further second between them, up to 12 m unless the device keeps reporting less often than every 3 s. A device that has lately been jumping about gets up to its accuracy more.
- **A bad fix still costs what a lost one does.** On a short street, that second can leave no room for both a preview and a reminder, and then there's only the reminder, 10 m sooner. On a device that jumps about, the next fix to set off a direction may be several seconds later. If that's too late for the reminder, the turn is given as compass bearings.
- **A small stray off the route still counts toward a departure,** if it's within twice the accuracy and about 5 m of a recent fix. That way a real departure isn't put off. It takes two more positions off the route, and 10 s in which no fix on the route is acted on.

## Rests with no signal

After a silence, a walker isn't put on a later pass of the route while their fixes still fit where they were last seen, or the stop that they were visiting. Once the fixes fit only the later pass, they go on from there, with no new route. The limits are:

- **Someone who really walked the whole loop unseen may miss their arrival,** if the door is that near to where they were last seen. They can miss a turn there too, even after a short silence around a hairpin.
- **If both passes run the same way, the turns come as bearings** until the two part. There are none while the later pass is plainly the nearer.
- **A fix that drifts off the walker's own street can still put them on the later pass.** That's where it would otherwise have brought a needless new route, or if it's the first after the silence. With a cafe 16 m from the street, and a device that's beyond its accuracy a third of the time, it happened in up to 5 of 1,000 simulated rests.

## Seldom fixes, tight streets and long rests

Devices are tested with a fix every 1, 2 or 3 s, anywhere within its stated accuracy. In 20,000 drawn walks with a fix every 3 s, accurate to between 4 and 15 m, no turn was reached unheard, and one lost its reminder. The limits are:

- **Streets that are closer together than the accuracy can be mistaken for each other.** A distance may then be measured from the wrong one. Very rarely, in about 1 drawn walk in 10,000 or fewer, a turn goes unheard, the arrival never comes, or a route is asked for needlessly. A long search with `stet test --for` may find such a walk.
- **That's far more common if the route goes out and back along one street, or the walker keeps to a sidewalk.** On simulated tours with three such spurs, a passed turn was announced in about 3 walks in 1,000. With the walker also up to 10 m off the line and cutting corners, it was 14, and a turn went unheard in 37.
- **A walker who goes around a hairpin with no signal can be found on the street before it,** mostly if they then miss a turn. A direction or a repeat may then name a turn that they've passed. A repeat did in about 1 of 1,000 drawn walks that had many silences and a missed turn.
- **A long rest can still bring a needless new route,** if the device is beyond its stated accuracy a third of the time, as many are. Of 1,000 ten-minute rests within 120 m of a corner, that's none at an accuracy of 5 m, 3 at 10 m and 23 at 20 m. `stet test tests/rests_with_signal.tests` counts them again.
- **Turning back takes longer to notice than leaving to the side,** since it looks like such a rest. On exact fixes a second apart that's up to 14 s longer, and so is a wrong turn that leads back beside the street before. It can be more where the route winds close to itself. If the fix keeps wandering forward, the walker may have to go back 15 m plus four times its accuracy.
- **A fix every 5 s or more is too seldom.** A turn was reached unheard in about 1 walk in 500 at 5 s, and 1 in 14 at 10 s, mostly a first turn close to the start. At 10 s a stray of 30 m can't be told from a jog, so a single one can bring a passed turn, though not a new route. A device that slows down that much may get no directions until it has done so for five fixes.

## What's proved

The proofs are about fixes, since the library never sees where the walker really is. They use these words:

- *Progress* is how much of the route the library counts as walked. It never goes back on one route. A cut across from a stop to a later street isn't counted while a resumed visit could take it back, though the rules for the words and for reminders go by it.
- A fix's *accuracy* is rounded up to whole meters, and its *leeway* is 15 m plus twice that.
- A *good fix* is one that left the standing `on_route`, so none is good during a visit.
- A *jog* is 3 m a second.

All the rules below share three gaps:

- **Measuring distances, and putting a fix at the right place on the route, are only tested.** That includes keeping a walker on their own pass after a rest.
- **That valid input is accepted is only tested.** The rules are about the fixes, routes, stories and stops that aren't refused. A refused fix is proved to change nothing.
- **That bearings and the way on are for the right street is only tested.** They don't count as announcing a turn. So it's only tested that the way on and a repeat leave out a street that's behind the walker.

The rules:

- **Passed turns.** A turn is only announced if it's beyond the walker's progress, by more than the fix's accuracy. During a visit, progress stops at the way out. So it's only tested that a visitor isn't told a turn beyond it that they've already made.
- **The words.** A new direction is compass bearings, or the next one to three turns in order, or both. During a visit it's the way on, bearings, or one to three turns in order beyond the way out. Each turn has the side and street of its own waypoint, and `turn_at` is the first of them. The distances that are spoken, and the English for turns, bearings and the way on, are only tested.
- **Reminders.** When a fix takes the walker's progress along a street to within 15 m plus its accuracy of the next turn, they're told of that turn, unless they have been already. That may be as bearings.
  - This holds while nothing but a sentence or a repeat is playing. It leaves out visits, and the turns that a visitor may skip.
  - That the words come from close by, and before they really reach the turn, is only tested. So are previews.
- **Good fixes.** After a good fix, the next is acted on if it's *in step* and near the route, with no part of the route near it that would be a shortcut. In step means that it comes within 10 s, is no vaguer, and is within 2 m plus a jog of up to 3 s.
- **Stray positions.** After a good fix, a request for a route or a new route, the next two fixes never ask for one, wherever they are. More is proved of a stray that comes within a second after a good fix:
  - If it's at least 6 m plus the good fix's accuracy away, counting any accuracy that it has lost as distance, it brings no direction, arrival or request. Nor does it change where the walker is thought to be, or which turns they've been told.
  - If it's at least 6 m plus twice that accuracy away, it doesn't count toward a departure either. If the next fix contradicts it in the same way, later fixes are believed just as if it had never come.
  - That a whole walk then sounds the same, with each reminder, the arrival and no later request, is only tested. So are nearer strays, those at the start, after a gap or off the route, and that a stray begins no story.
- **Departures.** Until the walker has arrived, a route is asked for if three or more fixes in a row, over 30 s, are beyond their leeway from all of the route, and from every stop's circle.
  - Each has to be a new position, accurate to 50 m, and within 10 s of the fix before. It can be no farther from that one than a jog, 2 m and twice the sharper accuracy.
  - That it usually takes only 10 s, that going back along the route counts too, that the walker is told, and that the request is repeated, are only tested.
- **The arrival.** Apart from repeats, it's spoken at most once for a route, and only stories follow it, until a new route is given. That it does come is only tested. It's only spoken on a fix that's within 15 m plus its accuracy of the route's end, in a straight line, and in one of two cases:
  - The walker's progress has reached every turn, and the fix is within its leeway of a spot in the route's last 15 m.
  - The last street is 20 m or shorter, the walker has been told of its turn or a visit has skipped it, and this fix and two earlier ones are within 15 m of the route's end, with no good fix elsewhere in between. That those fixes span 10 s, and that a reminder which a stray set off doesn't count, are only tested.
- **Stories.** A story never interrupts. Each of its phrases is a whole sentence, and it only moves on, by one, when that sentence is reported finished. So it can only resume at the start of the interrupted sentence, even on a new route. That a preview cuts in as a reminder does, and that the story does resume, are only tested.
- **Landmarks.** One that's spoken is one of the server's, within 20 m of the direction's first turn, and within its visible range of the fix. No other turn or marked junction is within 40 m of it. The same goes for any landmark with a like name within 150 m of the corner.
  - If a visible one qualifies, one is spoken, unless the walker may still have to go straight through that corner first.
  - Judging that, judging whether a landmark's front is in view, and splitting its name into words, are only tested.
- **Stops.** While a visit lasts, a fix in its circle never brings a departure or a request, and doesn't end the visit unless the walker arrives. That doesn't cover a fix that drifts out of the circle, which can end the visit. That it then resumes, with no request, is only tested.
  - A visit only begins or resumes on a fix in the circle, after an earlier one there, with no good fix outside it in between. A walk with no stops has no visits.
  - One stray doesn't end a visit, wherever it is and however late, if the fix before it was in step, in the circle, and over 15 m plus its accuracy from the route's end.
  - A stop's sentence only begins during a visit to that stop, always from its start, and never interrupts.
  - That visits do begin and end, where the way out is, skipping a stretch outside, the order of what's said, and that stops change nothing in a walk that has none, are only tested.
- **Say again.** A press doesn't change where the walker is thought to be, which turns they've been told, their place in a story, or what counts toward a departure or the arrival. It's always answered if nothing but a sentence or a repeat is playing. The answer is marked as a repeat, and holds up no direction.
  - A turn is only repeated if it's beyond the walker's progress, and beyond a jog since the last fix that was acted on, by more than that fix's accuracy. Its distance and its landmark are those for that fix. Keeping that fix, and timing the press, are only tested.
  - After the arrival, the answer is the arrival. That it's the notice after a departure, the way on during a visit, and otherwise the latest direction, is only tested.
  - That a press keeps the walker's place in a stop's sentences isn't proved. That a whole walk's directions and requests come when they would have is only tested.

The rules about departures, and about fixes that are in step, hold for dates within 8,000 years of 1970.

## What's only tested

Everything else, including merging, the timing of stories and the C++ wrapper. A device that stays wrong by more than its stated accuracy can still mislead the library, and it hasn't been tried on recordings of real walks.

- [tests/tours_drawn.tests](tests/tours_drawn.tests) judges drawn tours by where a simulated walker really is: left against right, landmarks, reminders, the arrival, a missed turn and the route that follows it. Its devices drift, jump about, stray, lose their signal or report seldom. The tours only have right angles.
- [tests/bad_fixes_drawn.tests](tests/bad_fixes_drawn.tests) compares walks with and without their bad fixes, and draws strays after gaps and from devices that report up to two minutes apart, stuck positions and wrong dates.
- [tests/rests_with_signal.tests](tests/rests_with_signal.tests) draws long rests and real departures, and [tests/arrivals_waiting_at_the_door.tests](tests/arrivals_waiting_at_the_door.tests) draws walkers who cut the last corner. [tests/look_alikes.tests](tests/look_alikes.tests) draws loops through a corner.
- [tests/visits_drawn.tests](tests/visits_drawn.tests) draws walkers who wander about a stop, stray or leave it, and [tests/visits_by_hand.tests](tests/visits_by_hand.tests) has walks that are laid out by hand.
- [tests/rests_without_signal.tests](tests/rests_without_signal.tests) draws rests with no signal beside a later pass, and [tests/arrivals_passing_the_door.tests](tests/arrivals_passing_the_door.tests) has walkers who pass the door on another street.
- [tests/visits_with_stretch_outside.tests](tests/visits_with_stretch_outside.tests) draws routes that step out of a stop and back in, and [tests/visits_that_resume.tests](tests/visits_that_resume.tests) draws visitors who do.
- [tests/visits_beside_later_street.tests](tests/visits_beside_later_street.tests) and [tests/say_again_after_missed_turns.tests](tests/say_again_after_missed_turns.tests) draw walkers who have left a street behind.
- [tests/say_again_drawn.tests](tests/say_again_drawn.tests) walks drawn tours with and without presses of "say again", and [tests/say_again_by_hand.tests](tests/say_again_by_hand.tests) has presses that are laid out by hand.
- [tests/winding.tests](tests/winding.tests) judges bearings on streets that bend, and [tests/round_tours.tests](tests/round_tours.tests) has tours that end where they begin.

Indexes, sums and the order of a route's turns are checked at run time. If one failed, that walker's `Prompter` would throw `Stopped`, and the server would carry on. A 100 km route with 100,000 waypoints and as many fixes takes under a second, even with 5,000 stops.
