# Notes

## Open questions
- Should a gentle rise stop short of 1.5 a second, or the crew forgive more? I'm promised that taps up to 30 ms off keep the crew on every gentle rise, but a few hands don't. On 80 + 1.5t up to 130, play every tap 30 ms early, but for the 36th to the 43rd, which are off by -5, +30, +25, -30, -20, -5, +10 and +30 ms. The crew falls to 56% together, blades clash, and it takes 53.49 s against 52.19. The same beats have to make the same race as before, so it stays, and README.md gives it as an exception to rule 3.
- Should the promise that two seconds of mashing lose begin at a beat of 60, and not 45? At 45, eleven taps 201 ms apart from the start line gain 0.04 s. Ten taps 223 ms apart gain 1.46 s, if the next is back on the old beat. Gains of that second kind turn up as far as 57, and none from 60 to 90. These race as before too, and README.md gives them as exceptions to rule 2.

## Rules that must always hold
1. The boat only gains speed from blades that I can see pulling in the water.
2. A crew that pulls together beats a faster, ragged one, and mashing or holding the key loses.
3. If I raise the tempo gently, the crew comes with me, even if my taps are up to 30 ms off. If I rush, late strokes spread down the boat, blades clash and we slow down.
4. A paddler who's marked early or late really was, against the nearest beat that I played.
5. However scattered the crew is, a few seconds of steady, easier drumming brings it back.
6. The ghost is my fastest finished race of this session, stroke for stroke. A regatta race that I finish counts, won or lost, and a rival's run never does.
7. A rival races by my rules, and takes no notice of me. Its speed comes from its own strokes, and if I played its beats we'd tie.
8. I win the regatta only by beating all four rivals in order, with one loss at most.
9. The times on the card are the ones that the boats really made.
10. The strip never shows the loser of a race in front of its winner at the finish.
11. A rival races just the same race, however I got to its round.
12. A digit never changes a race that's on.
13. No stray key can stop me from drumming or quitting.
14. A regatta's start card says "No title" exactly when winning every race from there wouldn't make me champion.
15. Once I've finished a race that has a winner, the status line never calls it level or favors the loser.

## Other rules
- A hand is steady if every tap is within 30 ms of when it was due, early or late, in any pattern. On a rise from 75 to 120, by one a second, it finishes in under 60 s. From five seconds in, the crew is at least 80% together and no blades clash.
- Rule 3's gentle rise is the one that README.md gives under Limits.
- A mark is for a stroke that's more than 60 ms from the nearest beat played, however uneven the hand. So true marks may come and go under a steady one.
- Easier drumming is any tempo from 45 beats a minute up to what the crew is ready for, which is never less than 80. A slower beat needn't bring the crew back. An even beat at 45 to 55 clears the marks within seven seconds, after a pause of any length.
- A crew is ragged while it stays under 70% together, and that has to lose to a crew that's together at 80. A crew keeps what it gained while it was together.
- A race of mashing or holding loses to a steady 60, and a stretch of it loses to carrying on in time, within the limits that README.md gives. A burst of under two seconds needn't lose, and the last two seconds needn't matter.
- The first race has no ghost.
- A stroke is timed by its catch, when the blade enters the water. One that's so late that the next beat is nearer is early for that beat, and one that's exactly midway is late.
- A mark changes only once no later beat could overturn it. Until then it shows the stroke before. Marks go away when the drum has stopped.
- The crew is the same in every race and every session.
- What the crew is ready for falls back toward 80 while it's rushed, or drummed well below it.
- A rush alarms the bow first, but taps at 300 a minute or more alarm the whole crew at once. That includes a double tap.
- The crew smooths over a gap between beats that's within a fifth, and within 80 ms, of the usual one. It also smooths over a gap of 340 ms or more that's within 130 ms of the usual one, if any of the four gaps before was within 80 ms of it. It takes any other change as a new tempo.
- Blades that pull at different times roll the hull, which then loses most of its speed above 7.2 km/h. That begins at about 85% together, and is at its worst by 70%.
- If the drum stops, the crew paddles on at its own paces and drifts apart. Beats more than two seconds apart set no tempo.
- Space does nothing after the finish. A race that's given up doesn't count, and a dead heat leaves the old ghost.
- The race is paused, for both boats, if the program is stopped for more than a second, as by Ctrl-Z. A slow or stalled terminal only loses frames: the race goes on, and each tap counts from when it arrived.
- Whatever bytes a stray key sends, it costs me the next key at most, and only if that comes within half a second. Bytes that come within 10 ms of the last count as the same key's, and so do digits within 50 ms, since that's what a function key looks like. Arrow keys, function keys and pastes do nothing. A paste whose end never comes is over when I press one of the game's keys.
- A rival's first beat falls with mine. After a beat at t seconds, its next comes 60 / tempo seconds later, rounded down to a microsecond. The Mill Ducks' tempo is 80. The Firecrackers' is 80 + 2t before 20 s, then 150 before 25 s, then 90. The Herons' is 75 + t, up to 120. The Golden Dragons' is 80 + 1.2t, up to 125.
- A rival is a solid boat in its own colors, in the ghost's lane. Its clashes are shown, but only my paddlers get early and late marks.
- The status line gives the gap to the rival, by name, until it has finished. I then race on to the line. If I finish or give up first, the other boat stops where it is.
- A gap that would show as 0.0 m is called level. But once I've won, the status line says "Ghost just behind", or the same of the rival by name.
- During a race, g does nothing. At a regatta's start line, r does nothing. Giving up is a loss, and its card has no table and no margin.
- At any start line and on any finish card, 1, 2, 3 and 4 begin a new regatta at the start line of the heat, the quarter-final, the semi-final and the final. It takes the place of any that I was in, so my second chance is unused, and my earlier wins no longer count. During a race they do nothing, and they aren't beats. The other digits never do anything.
- Winning the final after beginning with 2, 3 or 4 doesn't win the regatta. That win has its confetti, but the card says that I won the final, and not that I won the regatta or am champion.
- On the card that says I've won the regatta or the final, or that I'm out, g begins a new regatta at the heat, and r goes back to the ghost.
- The start cards that offer g for a regatta also say that 1 to 4 pick a round.
- A regatta's start card names the round and the rival, and says whether I've used my second chance. If I began with 2, 3 or 4, it adds "No title this time. Press 1 to race all four rounds". Its finish card says who won, by how much, and what comes next.
- The strip marks my boat with Y, and the other with G or R. If they'd share a cell, they're shown side by side, with the leader in front, or mine if we're level. A boat that has finished stays in front of one that finishes later, whatever the margin, and a dead heat is level. Giving up leaves the markers where they were, so mine may be in front.
- The finish card's table has the time when each boat first got to 50, 100, 150 and 200 m, and how far I was ahead or behind. If I finish first, the other boat's times are those that it would have gone on to make. "Together" is my crew's average over the time that those 50 m took.
- At 80 by 24, everything fits, and no card hides my boat. A smaller terminal loses the strip and the table before the result, and the ghost's lane and then the stern are cut off. A large one gets larger pixels.
