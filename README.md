# Dragon Boat Drummer

Tap the beat for twenty paddlers, and coax the tempo upward without shaking the crew out of time. A race is 200 meters, and takes about a minute. From the second one on, you race a ghost of your best run. Or you can enter a regatta, against four rival crews.

    stet build
    tmp/main

It's best in a terminal of at least 80 by 24 with 256 colors, and also works with 16 or none.

| Key | What it does |
|-|-|
| Space | Beats the drum. The first beat starts the race |
| r | Goes back to the start line. In a regatta, it gives up the race, or goes on after the finish |
| g | Begins or leaves a regatta, unless a race is on |
| 1 to 4 | Begins a new regatta at the heat, the quarter-final, the semi-final or the final, unless a race is on |
| q | Quits |

Begin with the blinking drum, at 75 beats a minute, and add about one a second. Your taps can be up to 30 ms early or late, and the crew will still come with you. The green part of the gauge is what the crew is ready for, and it grows while you keep the needle near its end. Paddlers are marked `L` if they're late and `E` if they're early, and `*` is a clash of blades. If the crew scatters, ease back into the green and hold steady. Under 55 seconds is good, and under 50 is hard.

The strip above the river shows the whole course, with `Y` for you, and `G` for the ghost or `R` for a rival. The finish card has both boats' times at every 50 m, and how together your crew was, so you can see where the race was won or lost.

## The regatta
| Round | Rival | How they drum |
|-|-|-|
| Heat | Mill Ducks | A steady 80 |
| Quarter-final | Firecrackers | A fast start, then a rush that scatters them |
| Semi-final | Herons | From 75, rising gently to 120 |
| Final | Golden Dragons | From 80, rising faster to 125 |

A rival has a crew just like yours. Win, and you go on to the next round. After your first loss you race that round again, and a second puts you out. Giving up is a loss, and a dead heat is raced again at no cost. Every race that you finish counts for your ghost.

To go straight to a round, press its number at any start line or on any finish card. That begins a new regatta, with your second chance unused. You can win the final from there, but you only win the regatta by beating all four rivals, so for that begin with g or 1.

## Limits
- A terminal can't tell a held key from taps, so a key that repeats at a playable tempo counts as drumming.
- A very large terminal can delay a tap while a frame is worked out: by about 13 ms at 500 by 140, and 40 ms at 1000 by 280.
- A terminal under 24 rows or 60 columns has no strip, and the finish card loses its table if that won't fit above your boat.
- A beat that's slower than 45 a minute may not bring a scattered crew back.

## What's proved
- In every tick of a race, the boat is driven by the crew's own blades and by nothing else. It gains no more speed than the blades that are in the water and clear of the others could give it alone, and a lifted or clashing blade never helps. It never drifts backward, and a tap by itself moves neither the boat nor a paddle. That the screen shows those same blades, and that clashes and raggedness slow the boat, is only tested.
- A stroke is timed by the tick in which its blade enters the water. It's judged late or early exactly when it was more than 60 ms after or before the nearest beat played, and no beat still to come could be nearer. The mark that the screen is given is the verdict on the paddler's last stroke as soon as that's certain, and until then on the one before. There's no verdict only while neither is certain. Timing the keys and drawing the marks are only tested.
- The best run is the fastest finished race of the session, and it's the one that the ghost is given outside a regatta. The ghost keeps up with the player's clock, has every paddle and the boat where they were at that time in its race, and finishes in the same time. Drawing it is only tested.
- In a regatta, the other boat replays a race that has the beats of that round's rival and no others, whatever you do and however you got to that round. All that's proved of your races holds for it too, and anyone who plays those beats to the finish gets the same time. That the beats have the right tempos is only tested.
- A regatta is won exactly when all four rivals have been beaten in order, which is with one loss at most, and you're out exactly at your second loss. It only gains the result of the race that has just ended. That's a win if you finished in a faster time, and a loss if you were slower or gave up, and a race that has begun can't be left in any other way. That the keys lead where they should, and the cards' words, are only tested.
- Picking a round changes nothing while a race is on. At any other time, it puts you at that round's start line, with no results and your second chance unused. That the keys 1 to 4 pick the right rounds, and that the other digits do nothing, is only tested.
- A finished race has a time for each of 50, 100, 150 and 200 m. Each is the tick in which the boat got there, and the last is the race's time. The average "Together", and printing the table, are only tested.
- On the strip, each boat's marker has a cell of its own. Until a boat finishes, the one that has gone farther is in front, or yours if you're level. From then on, the winner's is on the finish line with the other behind it, and after a dead heat yours is. How far along the strip a racing boat is shown, and drawing the letters in those cells, are only tested.
- A beat that comes 750 ms or more after the one before, which is 80 a minute or slower, never alarms the crew. While the crew hears a tempo that it's ready for, everyone's fluster fades in every tick.
- Whatever was played before, the crew isn't alarmed once the last nine taps are each within 30 ms of an even beat, at a tempo from 45 to 120 that it's ready for. A tempo that's rising or faster than that, and that the crew then stays together, are only tested.
- Nobody is more flustered than the paddler ahead of them. A heard tempo of 175 or more alarms the crew fully however far it was coaxed, and one of 300 or more flusters everyone at once. That a lesser rush flusters anyone, and what fluster does to the strokes, is only tested.

The proofs say nothing of a call that panics. Arithmetic, indexes and that time never runs backward are checked at run time.

## What's only tested
- A crew that's together at 80 a minute is faster than one that stays under 70% together, at any pace up to 150. It's tried with generated rhythms, and generated spreads of the blades.
- Mashing or holding the key loses. Scripted drummers race the whole course to check this. They mash and hold from the start line and after coaxing the crew to a sprint, tap several times on a beat, hold the key for a moment on each beat, and limp.
- A gentle rise carries the crew along. From 75 to 120, with taps that are up to 30 ms off, the race takes under a minute, and after five seconds the crew stays 80% together with no clash. It's tried with generated hands, and with every pattern of up to five taps that are each 30 ms early or late.
- A rush sends late strokes from the bow to the stern, and then blades clash and the boat slows.
- About five seconds of steady drumming, at any tempo from 45 to the end of the green, brings a scattered crew back. The clashes stop within four seconds, the marks clear within seven, and the boat has nine tenths of its speed within ten. It's tried with an exactly even beat, after generated spells of drumming and on waves that are set up by hand. With taps that are up to 30 ms off at any of those tempos, or gaps that are off by up to 40 ms at 45 to 80, the crew is together and clear of clashes within five seconds, though marks still come and go.
- The race has just the beats that were played, at the times that they arrived, however slow the terminal is to show the frames.
- The rivals make their times, only the Firecrackers clash, and no rival's paddlers are marked. A whole regatta is played from the keys, with wins, losses, a dead heat, giving up and a pause. The final is also won from each of the four rounds, and only the regatta that began at the heat makes you champion.
- The strip and the status line agree with the finish card, in generated races against the ghost, photo finishes and dead heats.
- At 80 by 24, every card fits, and none hides your boat.
- The screen can be drawn at any size.

## The code
In src/, `drum`, `paddler`, `crew`, `blade` and `boat` make up a `race`, `timing` judges its strokes, and `splits` times each 50 m. The tuning is at the top of crew.stet and boat.stet. `game` keeps the session, and `ghost` replays a race in the other lane, which may be a `rival`'s. `regatta` has the rules of the rounds. `history` says what a race has to be, given its beats, and only the proofs use it. `keyboard` times the keys, `view` says what they do, `scene` draws the `river` and `boat_art` on a `picture`, `strip` shows the course, and `hud`, `card` and `coach` have the words.
