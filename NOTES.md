# Notes

## Rules that must always hold
1. I'm never told to take a turn that I've already passed.
2. One stray position never gets me a new route, at once or later, however seldom my device reports.
3. If I really leave the route or turn back, a new one is asked for.
4. While my device has a signal, I hear of each turn before I reach it, even if a story is playing. At a stop, the way on stands in for the turns up to the way out.
5. An interrupted story goes on from the start of the interrupted sentence, and I miss none of it.
6. I'm only told to turn at a landmark that I can see, and that can't send me down another street.
7. One bad fix never ends my tour, or costs me the reminder of a turn. However seldom my device reports, one stray isn't taken for waiting at the door.
8. While I stay within a stop that I'm visiting, I'm never told that I've left the route, and no new one is asked for, however long I stay.
9. One stray position never begins or ends a visit.
10. Stops change nothing in a walk that has none.
11. However often I press "say again", each preview, reminder, arrival and request for a route comes just when it would have. The one exception is under "Say again".
12. The button changes nothing in a walk with no presses.
13. Resting where I was last seen never skips any of my tour, however long I have no signal.
14. Looking around a square never costs me a later turn or my arrival.
15. Neither the way on nor a repeat sends me along a street that my fix shows I've left behind.

## Other rules
**Fixes**
- A fix that's vaguer than 50 m is ignored, and so is one that's repeated or overtaken. One that's over a minute older than the last is taken as a change of clock.
- A position that's sent twice, with two dates, is two fixes in a row at a stop or at the door, since a walker who stands still may repeat one. So a device that's stuck on a stray can begin or end a visit, unless the server drops its repeats.
- A fix that's dated over 10 s ahead, or over a minute back, is forgotten if the next goes on by the old clock. If the two are within a minute of each other, they also have to be within its accuracy and 2 m, or the second is taken as overtaken.
- A fix is only believed if the walker could have jogged there from a recent one, at 3 m a second, give or take 2 m and twice the accuracy of the sharper of the two. So the first fix, and the first after more than 10 s of silence, wait for the next.
- A believed fix is a jump if it's 3 m or more beyond a jog from each recent fix, counting any accuracy that it has lost as distance. A jump brings no progress and no direction but a route's opening, begins no story, and leaves the standing unsure. Off the route it counts toward a departure, but on the route it doesn't call one off.
- That jog lasts no longer than the device's period, or 3 s if that's more. The period is its shortest gap between fixes, and only grows after five longer gaps in a row. So the first fix after a gap is a jump if it's 12 m on. Where the period is over 5 s, a silence takes two periods.
- After two jumps in a row, a fix gets twice the smaller one as extra room, up to the accuracy. That shrinks by 2 m with each fix.
- After a silence, if two passes of the route fit, no direction is given until the walker's movement shows which they're on. Even then they aren't put on a later pass, while their fixes fit the route within 15 m plus twice the accuracy of where they were lost, or lead on from there. The street around a corner is no later pass, unless it doubles back.
- If they go on along their own pass by more than the accuracy, with no other over 2 m nearer, they get its turns as bearings in the meantime. That's for a later pass that runs the same way.
- They're put on the later pass after two fixes that fit only it, with no new route. While the fix is out by no more than its accuracy to the side, that takes 10 s. While it's out by no more than twice that going back, it takes 24 s. There's no wait for a walker who turns up there, over three times the accuracy from their last fix.
- A later pass is ruled out once two fixes in a row haven't fit it, or are over 15 m plus four times their accuracy back along it.
- A visitor's own pass is the stop, up to 15 m plus twice the accuracy from its circle. A later one is any that leaves that area first, unless they may skip to it, or that's more than a shortcut on.
- A walker who was lost at the start, and turns up within 100 m of it, is taken to be in the route's first half. So a round tour doesn't end because they went indoors before setting out.

**Departures**
- A fix is off the route if it's more than 15 m plus twice its accuracy to the side, or back along it.
- A new route takes three such positions in a row, over 10 s, or over 30 s if the fix jumped there or was never on the route. A position that's repeated counts once.
- A walker can't be said to have gone back from a place that only one position has shown. Another has to be under 6 m from it, or farther along the route.
- Going back takes 14 s longer while the fix is no more than 15 m plus four times its accuracy back, since it may only be wandering during a rest. The wait starts again whenever the fix comes forward by over 2 m. Three positions that are farther back, or off to the side, end the extra wait. There's none for a fix that's already over 15 m plus its accuracy aside as it falls behind.
- The walker is told once. The request is repeated every 30 s, even if they stand still, until they get a route or come back.
- Skipping up to about 100 m of the route is a shortcut, and needs no new route. A walker is first looked for in its first 100 m, or as far as they could jog in three of their device's periods.

**Directions**
- They're in English, with meters.
- A turn gets a preview at 60 m and a reminder at 15 m, each plus the fix's accuracy. If the first chance to speak is within 10 m of the reminder, there's only the reminder.
- A turn isn't announced if the fix is too vague to say whether it's passed. If the walker hasn't heard of it yet, or only in a preview, they get compass bearings, which are true on either side of the corner.
- If no fix came in time for the reminder, the turn is given as bearings while the fix is within its accuracy of the corner, on either side. The arrival waits for that.
- Turns within 15 m plus the accuracy of each other are merged, three at a time.
- A route opens with compass bearings, and so does a street that the walker reached without hearing of it. They begin with the route's first street if the fix is within 10 m plus its accuracy of the start.
- A bearing is the way that the next 15 m of a street run, from where the walker is on it. A step of no length gets none, and if that leaves nothing to say, it's "You're almost there."
- A jump near the start opens a route too, with the streets that begin within 15 m plus its accuracy, unless it's within a second of a good fix.
- A turn that the walker hasn't heard of, and that's up to 60 m on, is also given as bearings once the fix is within its accuracy of the corner, in a straight line. That's 10 m more if no fix was acted on for 2 s before it.
- A direction waits for the one before to end, but no longer than that should take to say. The notice of a departure waits for nothing.
- The walker arrives 15 m from the end, once past the last turn, if the fix is within 15 m plus its accuracy of the end in a straight line. After that there are only stories, until a new route is given.
- Where the last street is 20 m or shorter, they also arrive once they've had its turn's reminder, or bearings for it, and every fix acted on for 10 s, three at the least, has been within 15 m of the end in a straight line.
- That reminder only counts once a later fix bears it out, since a stray may have set it off. That's a fix in the reminder's range of the last turn, or under 6 m behind the farthest one.
- Nobody arrives that way at the start of a round tour. They have to have been put in its second half.

**Landmarks**
- One could be confused with any other turn or junction of the route that's near it, on either side of the street, or near another landmark of the same name.
- One is visible within its range, and from the front if it faces some way. The one that's visible from farthest is chosen, and then the nearest to the corner.
- Two names count as the same if every word of one, leaving out "the", is a word of the other. Words are split at spaces, hyphens and commas. Their case doesn't count, but their accents do.
- If the route first goes through a turn's corner, or within 2 m of it, none is named until that pass is surely behind. That takes a fix that's more than its accuracy from the corner, and from the way up to it.
- Only the first of several merged turns gets one.

**Stories**
- The server splits a story into sentences, since a guess goes wrong at "St. Anne" and "c. 1400". A sentence counts as heard once the server reports that it was spoken to its end.
- A story begins while the walker is within its radius, nearest first, and is told once. One that's left behind before there's a gap is skipped. One that has begun is always finished.
- A sentence is held back if it wouldn't end before the next direction, at 70 ms a character and an ordinary pace, and from a turn's reminder until the turn. A walker who has stopped for 10 s hears it anyway.

**Stops**
- A stop is refused for a blank name or sentence, a bad position, a radius that isn't from 10 to 200 m, or a circle that overlaps an earlier one. Circles may touch, give or take 10 cm.
- A visit begins with two fixes in a row within the circle, if the route is inside it within 30 m of the walker's progress, ahead or behind. Of two such stretches, the nearer counts. The *way out* is where it leaves the circle. There's no visit if the route ends first, or after the arrival.
- The way out is the first place that the route leaves the circle, even if it only clips the edge and comes straight back in. The turns after it are told to a walker who follows the route from there, steps out of the circle near one, or skips the stretch outside.
- A stretch outside may be skipped if it's up to 100 m long, and the visitor has been told of its first corner. If it has none, they have to have come within a reminder's range of it. They're then put on the part that comes back in, if it's nearer than the route up to the way out, or within the accuracy.
- For that, the meters by which it's nearer, and those that they've gone back from the way out, have to add up to more than the accuracy and 2 m. One who then goes to that corner after all is told of it again, at the latest within the accuracy of it.
- A fix that isn't believed, or is a jump, neither counts toward two in a row nor breaks the row.
- A visit opens with the stop's name and the *way on*, which is the street and bearing at the way out. That's a direction. The name is said once in a walk. A later visit opens with the way on, and ends with bearings, only if its route or its way out is new.
- Then come the stop's sentences, from the first that wasn't heard to its end, and the way on again after the last. Stories wait for those. No sentence is held back during a visit, and none of the stop's begins after it.
- While the last fix acted on is outside the circle, and nearer to a later street than to the way on's, bearings for the nearest such street take the way on's place, in a welcome and a repeat too. That street has to be within a shortcut. A fix that's more than its accuracy beyond the end of the way on's street gets the next one. The same goes inside the circle, for a visitor who has been put on a street that comes back in, and is within the accuracy and 2 m of it.
- The standing is `visiting` throughout, even after a bad fix. Progress doesn't grow beyond the way out.
- The turns up to the way out aren't announced, and none gets a preview. One beyond it gets its reminder at 15 m plus the accuracy, measured by way of the way out, and comes before a welcome that's still waiting.
- That turn is told again to a walker who has gone back by over 10 m plus twice the accuracy, and nears it again. It's given as bearings if they may have been around it. So is a later turn that they cut across to.
- Where the route keeps too close to the circle for a fix to be clear of it, the visit goes on, and a walker who follows the route is told each turn as they near it.
- Where the route comes back out beside its way in, there's no turn and no arrival until the walker has come back toward the way out, by more than the accuracy and 2 m.
- A visitor arrives by waiting at the door, or with two fixes in a row within 15 m of the end. After a silence, the first fix in a circle that's about to be visited isn't acted on.
- A visit ends with bearings after two fixes in a row that are outside the circle by more than their accuracy, and on the route beyond the way out. Any length of route inside the circle may be skipped, and about 100 m outside it. A fix that's nearer to the route before the way out only counts if it's within its accuracy of the route beyond.
- Two fixes in a row in the circle then resume it, with no welcome, unless the walker has a new route, or has been over 15 m plus twice the accuracy from the circle. That takes two fixes, or one with another under 6 m from it. Until then, a fix within twice its accuracy of the circle doesn't begin a departure.
- A walker who follows the route back into the circle begins a new visit instead, if it has another way out.
- A resumed visit tells the turns beyond the way out again. One that the walker has been around is given as bearings, by rule 1, and the visit lasts until they're past it or too far off to resume.
- A cut across to a street beyond the way out may only be drift. It's no progress until the walker makes a turn there, or can no longer resume the visit. Only a visit that resumes after such a cut ends with bearings again.
- A visit also ends with the arrival, a new route or a departure. That's one to the side, from the circle and the route beyond the way out, so going back gets no extra wait.
- If a walker goes from one stop straight into the next, away from the route, the new visit takes over with no bearings and no departure. That takes two fixes in its circle that are outside the old one by more than their accuracy.

**Say again**
- A press repeats this route's latest direction, with the distance, bearing and landmark for the last fix that was acted on. Turns that are passed are left out. If that leaves nothing, it's bearings for the walker's street.
- The turns are given as bearings if the next may be passed, or the one before it in the same direction may not be made yet. One may be passed if it's within the fix's accuracy and a jog since that fix, or while a shortcut is suspected.
- Bearings begin with the street that the fix is on, even if the walker has been farther. A street that the direction gave a bearing for stays until the fix is its accuracy beyond it.
- A street is left out once the last fix is more than its accuracy beyond its end, the way that its last 15 m run. That fix may be off the route, but it can't be a jump. If no street is left, it's "You're almost there."
- During a visit it's the way on, without the name. Within a reminder's range of a turn that was told on this visit, before or after it, it's as on the route. Once the visit is over, the way on is never repeated.
- After a departure it's the notice, until the walker comes back or gets a route. After the arrival it's the arrival, until they get a route.
- A repeat cuts into a repeat or a sentence, and no direction waits for it. A press gives nothing during a new direction, notice or arrival, for as long as that should take to say.
- A sentence that a repeat cut into resumes as after any direction. So a story's may be held back for a turn, and a stop's waits for a visit.
- If no fix has been acted on for a while, rule 1 comes first. Once the walker could have jogged to the turn, it's repeated as bearings.
- A press during a stop's sentences, or between two visits to it, can put off the way on that follows them. A new direction then cuts into that way on, and one that would have waited for it comes as soon as it's due, a few seconds sooner than with no press.
- A press that's dated before the last fix counts as made at that fix.
