# Dragon Boat Drummer

Tap the beat for twenty paddlers, and coax the tempo upward without shaking the crew out of time. A race is 200 meters, and takes about a minute. From the second one on, you race a ghost of your best run.

    stet build
    tmp/main

It's best in a terminal of at least 80 by 24 with 256 colors, and also works with 16 or none.

| Key | What it does |
|-|-|
| Space | Beats the drum. The first beat starts the race |
| r | Goes back to the start line |
| q | Quits |

Begin with the blinking drum, at 75 beats a minute, and add one or two a second. The green part of the gauge is what the crew is ready for, and it grows while you keep the needle near its end. Paddlers are marked `L` if they're late and `E` if they're early, and `*` is a clash of blades. If the crew scatters, ease back into the green and hold steady. Under 55 seconds is good, and under 50 is hard.

## What's proved
- The boat never gains speed unless a blade is in the water and clear of the others, and it never drifts backward. A tap by itself moves neither the boat nor a paddle. That the screen shows those same blades is only tested.
- A stroke is judged late or early only if it was more than 60 ms after or before the nearest beat played, and no beat still to come could be nearer. A paddler's mark is the verdict on one of their last two strokes. Timing the keys and drawing the marks are only tested.
- The best run is the fastest finished race of the session, and it's the one that the ghost is given. Replaying it stroke for stroke is only tested.
- A tempo of 80 or less never alarms the crew.

## What's only tested
- A crew that's together beats a faster, ragged one, and mashing or holding the key loses. Scripted drummers race the whole course to check this.
- A gentle rise carries the crew along. A rush sends late strokes from the bow to the stern, and then blades clash and the boat slows.
- About five seconds of steady drumming, at any tempo from 45 to the end of the green, brings a scattered crew back. It's tried after generated spells of drumming, and on waves that are set up by hand.
- The screen can be drawn at any size. Arithmetic and indexes are checked at run time.

## The code
In src/, `drum`, `paddler`, `crew`, `blade` and `boat` make up a `race`, and `timing` judges its strokes. The crew's tuning is at the top of crew.stet. `game` and `ghost` keep the session. `view` has the keys, `scene` draws the `river` and `boat_art` on a `picture`, and `hud` and `coach` have the words.
