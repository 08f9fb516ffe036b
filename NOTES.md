# Notes

## Open questions
- The spec doesn't say who the first race is against. There's no best run yet, so it has no ghost.

## Rules that must always hold
1. The boat only gains speed from blades that I can see pulling in the water.
2. A crew that pulls together beats a faster, ragged one, and mashing or holding the key loses.
3. If I raise the tempo gently, the crew comes with me. If I rush, late strokes spread down the boat, blades clash and we slow down.
4. A paddler who's marked early or late really was, against the nearest beat that I played.
5. However scattered the crew is, a few seconds of steady, easier drumming brings it back.
6. The ghost is my fastest finished race of this session, stroke for stroke.
