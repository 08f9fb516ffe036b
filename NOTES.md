# Notes

## Open questions
- The spec doesn't say who the first race is against. There's no best run yet, so it has no ghost.
- It doesn't say how much easier "easier drumming" is. Here it's any tempo from 45 beats a minute up to what the crew is ready for, which is never less than 80. Easing from a bad rush to a milder one isn't enough, and a beat slower than 30 never brings the crew back, however steady it is.
- It doesn't say how steady "steady" is. An unsteady hand brings the crew back together, but some marks keep appearing, since each is judged against the beat as it fell. When the gaps vary by about 30 ms, two or three paddlers are marked on average. The other choice is to allow more than 60 ms.
- It doesn't say how ragged is ragged, or how much faster. Here a crew that stays under 70% together is slower, at any pace, than one that's together at 80. It can still beat a slower one, and a crew that's ragged for only part of a race keeps what it gained in the rest.
- It doesn't say what mashing or holding loses to. Here a race of it loses to a steady 60, and a stretch of it loses to carrying on in time. In the last two seconds or so it makes little difference either way, since the boat is home before the crew falls apart.
- A terminal can't tell a held key from taps. A key that repeats just once on each beat is two taps, and counts as drumming if they happen to be evenly spaced. So does a held key whose repeat is set as slow as a real tempo: at 90 a minute it finishes in 66 s.

## Rules that must always hold
1. The boat only gains speed from blades that I can see pulling in the water.
2. A crew that pulls together beats a faster, ragged one, and mashing or holding the key loses.
3. If I raise the tempo gently, the crew comes with me. If I rush, late strokes spread down the boat, blades clash and we slow down.
4. A paddler who's marked early or late really was, against the nearest beat that I played.
5. However scattered the crew is, a few seconds of steady, easier drumming brings it back.
6. The ghost is my fastest finished race of this session, stroke for stroke.

## Other rules
- A stroke is timed by its catch, when the blade enters the water. One that's so late that the next beat is nearer is early for that beat, and one that's exactly midway is late.
- A mark changes only once no later beat could overturn it. Until then it shows the stroke before. Marks go away when the drum has stopped.
- The crew is the same in every race and every session.
- What the crew is ready for falls back toward 80 while it's rushed, or drummed well below it.
- A rush alarms the bow first, but taps at 300 a minute or more alarm the whole crew at once. That includes a double tap.
- The crew smooths over a gap between beats that's within a fifth, and within 80 ms, of the usual one. It takes a larger change as a new tempo.
- Blades that pull at different times roll the hull, which then loses most of its speed above 7.2 km/h. That begins at about 85% together, and is at its worst by 70%.
- If the drum stops, the crew paddles on at its own paces and drifts apart. Beats more than two seconds apart set no tempo.
- Space does nothing after the finish. A race that's given up doesn't count, and a dead heat leaves the old ghost.
- The race is paused if the program is stopped for more than a second, as by Ctrl-Z. A slow or stalled terminal only loses frames: the race goes on, and each tap counts from when it arrived.
- In a small terminal, the ghost's lane and then the stern are cut off. A large one gets larger pixels.
