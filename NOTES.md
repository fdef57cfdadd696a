# Notes

## Rules that must always hold
1. I'm never told to take a turn that I've already passed. Neither the way on nor a repeat sends me along a street that my fix shows I've left behind.
2. However seldom my device reports, one stray position never gets me a new route, at once or later, never begins or ends a visit, and isn't taken for waiting at the door. One bad fix never ends my tour, or costs me the reminder of a turn.
3. If I really leave the route or turn back, a new one is asked for.
4. While my device has a signal, I hear of each turn before I reach it, even if a story is playing. At a stop, the way on stands in for the turns up to the way out.
5. An interrupted story goes on from the start of the interrupted sentence, and I miss none of it.
6. I'm only told to turn at a landmark that I can see, and that can't send me down another street.
7. However long I stay within a stop that I'm visiting, I'm never told that I've left the route, and no new one is asked for. Looking around never costs me a later turn or my arrival.
8. However often I press "say again", each preview, reminder, arrival and request for a route comes just when it would have. The exception is a press during a stop's sentences, or between two visits. It can let a direction cut into the way on after those sentences, and come a few seconds sooner.
9. Resting where I was last seen never skips any of my tour, however long I have no signal.

## Other rules
These use README.md's terms. The *leeway* is 15 m plus twice the fix's accuracy, a *reminder's range* is 15 m plus the accuracy, and a *jog* is 3 m a second.

**Fixes**
- A fix that's vaguer than 50 m is ignored, and so is one that's repeated or overtaken. One that's over a minute older than the last is taken as a change of clock.
- A fix that's dated over 10 s ahead, or over a minute back, is forgotten if the next goes on by the old clock. If the two are within a minute of each other, they also have to be within its accuracy and 2 m, or the second is taken as overtaken.
- A fix is only believed if the walker could have jogged there from a recent one, give or take 2 m and twice the sharper accuracy. So the first fix, and the first after more than 10 s of silence, wait for the next.
- A believed fix is a *jump* if it's 3 m or more beyond a jog from each recent fix, counting any accuracy that it has lost as distance. After two jumps in a row, a fix gets twice the smaller one as extra room, up to the accuracy. That shrinks by 2 m with each fix.
- That jog lasts no longer than the device's period, or 3 s if that's more. The period is its shortest gap between fixes, and only grows after five longer gaps in a row. Where it's over 5 s, a silence takes two periods.
- A jump brings no progress and no direction but a route's opening, begins no story, and leaves the standing unsure. Off the route it counts toward a departure, but on the route it doesn't call one off.
- At a stop or at the door, a fix that's a jump or isn't believed neither counts toward fixes in a row nor breaks the row. A position that's sent twice, with two dates, counts twice there, but only once toward a departure.

**Silences**
- After a silence, if two passes of the route fit, no direction is given until the walker's movement shows which they're on. Even then they aren't put on a later pass, while their fixes fit the route within the leeway of where they were lost, or lead on from there. The street around a corner is no later pass, unless it doubles back.
- If they go on along their own pass by more than the accuracy, with no other over 2 m nearer, they get its turns as bearings in the meantime.
- They're put on the later pass after two fixes that fit only it, with no new route. While the fix is out by no more than its accuracy to the side, that takes 10 s. While it's out by no more than twice that going back, it takes 24 s. There's no wait for a walker who turns up there, over three times the accuracy from their last fix.
- A later pass is ruled out once two fixes in a row haven't fit it, or are over 15 m plus four times their accuracy back along it.
- A visitor's own pass is the stop, up to the leeway from its circle. A later one is any that leaves that area first, unless they may skip to it, or that's more than a shortcut on.
- The first fix after a silence isn't acted on if it's in a circle that's about to be visited.
- A walker who was lost at the start, and turns up within 100 m of it, is taken to be in the route's first half.

**Departures**
- A fix is off the route if it's beyond its leeway to the side, or back along it. A new route takes three such positions in a row, over 10 s, or over 30 s if the fix jumped there or was never on the route.
- A walker can't be said to have gone back from a place that only one position has shown. Another has to be under 6 m from it, or farther along the route.
- Going back takes 14 s longer while the fix is no more than 15 m plus four times its accuracy back. The wait starts again whenever the fix comes forward by over 2 m. Three positions that are farther back, or off to the side, end the extra wait. There's none for a fix that's already over 15 m plus its accuracy aside as it falls behind.
- A visitor departs by being beyond the leeway from the circle and the route after the way out. That's always to the side, with no extra wait.
- The walker is told once. The request is repeated every 30 s, even if they stand still, until they get a route or come back.
- Skipping up to about 100 m of the route is a *shortcut*, and needs no new route. A visitor may also skip any length inside the circle. A walker is first looked for in the route's first 100 m, or as far as they could jog in three of their device's periods.

**Directions**
- They're in English, with meters. Only a fix brings a new one, apart from the way on after a stop's last sentence.
- A turn gets a preview at 60 m and a reminder at 15 m, each plus the fix's accuracy. If the first chance to speak is within 10 m of the reminder, there's only the reminder.
- Turns within a reminder's range of each other are merged, three at a time.
- A turn that has had no reminder is given as bearings, once, while the fix is within its accuracy of the corner, on either side.
- So is one that the walker hasn't heard of at all, if it's up to 60 m on and the fix is within its accuracy of the corner in a straight line. That's 10 m more if no fix was acted on for 2 s before it.
- A route opens with bearings, and so does a street that the walker reached without hearing of it. They begin with the route's first street if the fix is within 10 m plus its accuracy of the start.
- A jump near the start opens a route too, with the streets that begin within a reminder's range, unless it's within a second of a good fix.
- A bearing is the way that the next 15 m of a street run, from where the walker is on it. A step of no length gets none. If no street is left to give, it's "You're almost there."
- A direction waits for the one before to end, but no longer than that should take to say. The notice of a departure waits for nothing.

**The arrival**
- The walker arrives 15 m from the end, once past the last turn and after any bearings that it's owed, if the fix is within a reminder's range of the end in a straight line. For a visitor, that takes two fixes in a row.
- Where the last street is 20 m or shorter, they also arrive by waiting at the door, even during a visit. Every fix acted on for 10 s, three at the least, has to be within 15 m of the end in a straight line. They have to have had the last turn's reminder or bearings, and a later fix in that reminder's range, or under 6 m behind the farthest one. On a round tour, they have to have been put in its second half.

**Landmarks**
- One is visible within its range, and from the front if it faces some way. The one that's visible from farthest is chosen, and then the nearest to the corner. Only the first of several merged turns gets one.
- Two names are alike if every word of one, leaving out "the", is a word of the other. Words are split at spaces, hyphens and commas. Their case doesn't count, but their accents do.
- If the route first goes through a turn's corner, or within 2 m of it, none is named until that pass is surely behind. That takes a fix that's more than its accuracy from the corner, and from the way up to it.

**Stories**
- A story begins while the walker is within its radius, nearest first, and is told once. One that's left behind before there's a gap is skipped. One that has begun is always finished, even on a new route.
- The server splits it into sentences. One is held back if it wouldn't end before the next direction, at 70 ms a character and an ordinary pace, and from a turn's reminder until the turn. A visitor, or a walker who has stopped for 10 s, hears it anyway.

**Stops**
- A stop is also refused for a blank name or sentence, or a bad position. Circles may touch, give or take 10 cm.
- A visit begins with two fixes in a row within the circle, if the route is inside it within 30 m of the walker's progress, ahead or behind. Of two such stretches, the nearer counts. Its way out is the first place that it leaves, even if it comes straight back in. There's no visit after the arrival.
- The stop's name is said once in a walk. A later visit opens with the way on, and ends with bearings, only if its route or its way out is new. The welcome and the way on are directions.
- A stop's sentences go on from the first that wasn't heard to its end, and none is held back.
- While the last fix acted on is outside the circle, and nearer to a later street than to the way on's, bearings for the nearest such street take the way on's place, in a welcome and a repeat too. That street has to be within a shortcut, but needn't be near the fix. A fix that's more than its accuracy beyond the end of the way on's street gets the next one. The same goes inside the circle, for a visitor who has been put on a street that comes back in, and is within the accuracy and 2 m of it.
- A visitor gets no previews. A turn beyond the way out gets its reminder, measured by way of the way out, and comes before a welcome that's still waiting. That goes for each turn in order, where the route keeps too close to the circle for the visit to end.
- Such a turn is told again to a walker who has gone back by over 10 m plus twice the accuracy, or whose visit has resumed. It's given as bearings if they may have been around it, and so is a later turn that they cut across to.
- A stretch that steps outside may be skipped if it's up to 100 m long, and the visitor has been told of its first corner. If it has none, they have to have come within a reminder's range of it. They're then put on the part that comes back in, if it's nearer than the route up to the way out, or within the accuracy.
- For that, the meters by which it's nearer, and those that they've gone back from the way out, have to add up to more than the accuracy and 2 m. One who then goes to that corner after all is told of it again, at the latest within the accuracy of it.
- Where the route comes back out beside its way in, there's no turn and no arrival until the walker has come back toward the way out, by more than the accuracy and 2 m.
- A visit ends after two fixes in a row that are outside the circle by more than their accuracy, and on the route beyond the way out. A fix that's nearer to the route before the way out only counts if it's within its accuracy of the route beyond. A visit also ends with the arrival, a new route or a departure.
- One that ended on the route resumes after two fixes in a row in the circle, with no welcome, unless the walker has a new route, or has been beyond the leeway from the circle. That takes two fixes, or one with another under 6 m from it. Until then, a fix within twice its accuracy of the circle doesn't begin a departure.
- A resumed visit lasts until the walker is past any turn that they had been around, or is too far off to resume. One who follows the route back into the circle begins a new visit instead, if it has another way out.
- A cut across to a street beyond the way out is no progress until the walker makes a turn there, or can no longer resume the visit. Only a visit that resumes after such a cut ends with bearings again.
- If a walker goes from one stop straight into the next, away from the route, the new visit takes over with no bearings and no departure. That takes two fixes in its circle that are outside the old one by more than their accuracy.

**Say again**
- A repeat has the distance, bearing and landmark for the last fix that was acted on, and leaves out the turns that are passed. A press that's dated before the last fix counts as made at that fix.
- The turns are given as bearings if the next may be passed, or the one before it in the same direction may not be made yet. One may be passed if it's within the fix's accuracy and a jog since that fix, or while a shortcut is suspected.
- Bearings begin with the street that the fix is on, even if the walker has been farther. A street that the direction gave a bearing for stays until the fix is its accuracy beyond it. Any street is left out once the last fix is more than its accuracy beyond its end, the way that its last 15 m run. That fix may be off the route, but it can't be a jump.
- A visitor gets the turn in place of the way on, within a reminder's range of one that was told on this visit, before or after it. A repeat never has the stop's name, and is never the way on once the visit is over.
- A press gives nothing during a new direction, notice or arrival, for as long as that should take to say.
- A sentence that a repeat cut into resumes as after any direction. So a story's may be held back for a turn, and a stop's waits for a visit.
