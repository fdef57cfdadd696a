# Notes

## Open questions
SPEC.md is a short brief, so these were decided here.
- **What if a fix is too vague to say whether a turn is passed?** The turn isn't announced. If the walker hasn't heard of it yet, they get compass bearings, which are true on either side of the corner.
- **Which turns could be confused with a landmark?** Any other turn or junction of the route that's near it, on either side of the street, or near another landmark of the same name. So the server has to mark the junctions that the route goes straight through.
- **Who splits a story into sentences?** The server, since a guess goes wrong at "St. Anne" and "c. 1400".
- **How does the library know what was heard?** The server reports each phrase that it has spoken to the end.

## Rules that must always hold
1. I'm never told to take a turn that I've already passed.
2. One stray position never gets me a new route.
3. If I really leave the route, a new one is asked for.
4. I hear of each turn before I reach it, even if a story is playing.
5. An interrupted story goes on from the start of the interrupted sentence, and I miss none of it.
6. I'm only told to turn at a landmark that I can see, and that can't send me down another street.
