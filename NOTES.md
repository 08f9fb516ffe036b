# Notes

## Rules that must always hold
1. The boat only gains speed from blades that I can see pulling in the water.
2. A crew that pulls together beats a faster, ragged one, and mashing or holding the key loses, within the limits that README.md gives.
3. If I raise the tempo gently, within the limits that README.md gives, the crew comes with me, even if my taps are up to 30 ms off. If I rush, late strokes spread down the boat, blades clash and we slow down.
4. A paddler who's marked early or late really was, against the nearest beat that I played.
5. However scattered the crew is, a few seconds of steady, easier drumming brings it back.
6. The ghost is my fastest finished race of this session, stroke for stroke. A regatta race that I finish counts, won or lost, and a rival's run never does.
7. A rival races just the same race, whatever I do and however I got to its round. It races by my rules, so its speed comes from its own strokes, and if I played its beats we'd tie.
8. I win the regatta only by beating all four rivals in order, with one loss at most. Its start card says "No title" exactly when winning every race from there wouldn't make me champion.
9. The screen shows a finished race as it really went. The card has the times that the boats made, the strip never has the loser in front, and the status line never favors the loser or calls a race level that has a winner.
10. A digit never changes a race that's on.
11. No stray key can stop me from drumming or quitting.

## Other rules
### The crew
- The crew is the same in every race and every session.
- The crew is always ready for 80 beats a minute. What it's ready for falls back toward that while it's rushed, or drummed well below it.
- A double tap alarms the whole crew at once, as mashing does. A whole race of mashing or holding loses to a steady 60.
- The crew smooths over a gap between beats that's within a fifth, and within 80 ms, of the usual one. It also smooths over a gap of 340 ms or more that's within 130 ms of the usual one, if any of the four gaps before was within 80 ms of it. It takes any other change as a new tempo.
- If the drum stops, the marks go away, and the crew paddles on at its own paces and drifts apart. Beats more than two seconds apart set no tempo.
- A stroke that's exactly midway between two beats is late.
- Blades that pull at different times roll the hull, which then loses most of its speed above 7.2 km/h. That begins at about 85% together, and is at its worst by 70%. A crew keeps the distance that it gained while it was together.

### A race
- The race is paused, for both boats, if the program is stopped for more than a second, as by Ctrl-Z. A slow or stalled terminal only loses frames.
- If the other boat finishes first, I race on to the line. If I finish or give up first, it stops where it is.
- A race that I give up doesn't count for the ghost, and a dead heat leaves the old ghost.
- A rival's first beat falls with mine. After a beat at t seconds, its next comes 60 / tempo seconds later, rounded down to a microsecond. The Mill Ducks' tempo is 80. The Firecrackers' is 80 + 2t before 20 s, then 150 before 25 s, then 90. The Herons' is 75 + t, up to 120. The Golden Dragons' is 80 + 1.2t, up to 125.

### The keys
- Space does nothing after the finish, r does nothing at a start line, and the digits other than 1 to 4 never do anything.
- On the card that says I've won the regatta or the final, or that I'm out, g begins a new regatta at the heat, and r goes back to the ghost.
- Bytes that come within 10 ms of the last count as the same key's, and so do digits within 50 ms, since that's what a function key looks like.

### The screen
- A rival is a solid boat in its own colors, in the ghost's lane. Its clashes are shown, but only my paddlers get early and late marks.
- The status line gives the gap to the other boat, by name, until it has finished. A gap that would show as 0.0 m is called level, or "just behind" once I've won.
- If the strip's markers would share a cell, they're shown side by side. Giving up leaves them where they were, so mine may be in front.
- The start cards that offer g for a regatta also say that 1 to 4 pick a round.
- A regatta's start card names the round and the rival, and says whether I've used my second chance. If there's no title, it adds "No title this time. Press 1 to race all four rounds".
- A regatta's finish card says who won, by how much, and what comes next. If I gave up, it has no table and no margin.
- Winning the final after beginning with 2, 3 or 4 has its confetti, but the card says that I won the final, and not that I won the regatta or am champion.
- The finish card's table says how far I was ahead or behind at each 50 m. If I finish first, the other boat's times are those that it would have gone on to make. "Together" is my crew's average over the time that those 50 m took.
- A small terminal loses the strip and the table before the result, and the other lane and then the stern are cut off. A large one gets larger pixels.
