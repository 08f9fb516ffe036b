# Dragon Boat Drummer

Tap the beat for twenty paddlers, and coax the tempo upward without shaking the crew out of time. A race is 200 meters, and takes about a minute. From the second one on, you race a ghost of your best run. Or you can enter a regatta, against four rival crews.

    stet build
    tmp/main

It's best in a terminal of at least 80 by 24 with 256 colors, and also works with 16 or none.

| Key | What it does |
|-|-|
| Space | Beats the drum. The first beat starts the race |
| r | Goes back to the start line. In a regatta, it gives up the race, or goes on after the finish |
| g | Begins or leaves a regatta, unless a race is on |
| 1 to 4 | Begins a new regatta at the heat, the quarter-final, the semi-final or the final, unless a race is on |
| q | Quits |

Begin with the blinking drum, at 75 beats a minute, and add about one a second. Your taps can be up to 30 ms early or late, and the crew will still come with you. The green part of the gauge is what the crew is ready for, and it grows while you keep the needle near its end. Paddlers are marked `L` if they're late and `E` if they're early, and `*` is a clash of blades. If the crew scatters, ease back into the green and hold steady. Under 55 seconds is good, and under 50 is hard.

The strip above the river shows the whole course, with `Y` for you, and `G` for the ghost or `R` for a rival. The finish card has both boats' times at every 50 m, and how together your crew was, so you can see where the race was won or lost.

## The regatta
| Round | Rival | How they drum |
|-|-|-|
| Heat | Mill Ducks | A steady 80 |
| Quarter-final | Firecrackers | A fast start, then a rush that scatters them |
| Semi-final | Herons | From 75, rising gently to 120 |
| Final | Golden Dragons | From 80, rising faster to 125 |

A rival has a crew just like yours. Win, and you go on to the next round. After your first loss you race that round again, and a second puts you out. Giving up is a loss, and a dead heat is raced again at no cost. Every race that you finish counts for your ghost.

To go straight to a round, press its number at any start line or on any finish card. That begins a new regatta, with your second chance unused. You can win the final from there, but you only win the regatta by beating all four rivals, so for that begin with g or 1. If you begin with 2, 3 or 4, each start card says that there's no title this time.

## Limits
- A gentle rise starts at 75 to 80, adds up to 1.5 a second, and goes no higher than 130. On such a rise, taps that are up to 30 ms off cost under half a second. From five seconds in, the crew stays 80% together with no clash. A steeper or higher rise may lose the crew.
  - There are rare exceptions, for a hand that drifts late over a few taps and then snaps back early. The worst that's known, at 1.5 a second, costs 1.3 s, with a clash. None is known at one a second.
- Mashing or holding, with gaps of 240 ms or less, loses to an even beat of 45 to 90 once it lasts two seconds. That's so anywhere from the start line until the last two seconds. A shorter burst gains under half a second on an even beat of 60 to 90.
  - There are exceptions on beats that are slower than 60. At 45 or 46, two seconds of mashing from the start line can gain about a tenth of a second. And under 60, a mash with an odd gap before or after it can gain up to about two seconds, as when you go back to where your old beat would have been.
- A terminal can't tell a held key from taps, so a key that repeats at a playable tempo counts as drumming.
- A paste whose end never comes mustn't silence the drum, so one of the game's keys ends it. If a slow line cuts a paste up, and a piece has nothing but those keys in it, that piece and the rest may count as typing.
- A very large terminal can delay a tap while a frame is worked out: by about 13 ms at 500 by 140, and 40 ms at 1000 by 280.
- A terminal under 24 rows or 60 columns has no strip, and the finish card loses its table if that won't fit above your boat.
- A beat that's slower than 45 a minute may not bring a scattered crew back.

## What's proved
The proofs are about the game's rules, which move a race on in ticks of 10 ms. Apart from the words that are named below, all that's drawn or written on the screen is only tested. So is what each key does, and when it arrived. And so is telling when a race is on, which is from your first beat until you finish or give up.

- **Speed comes from the blades.** The boat gains no more speed than its pulling blades could give it, and a lifted or clashing blade never helps. It never drifts backward, and a tap by itself moves neither the boat nor a paddle. That clashes and raggedness slow the boat is only tested.
- **The marks are true.** A stroke is late or early exactly when its blade enters the water more than 60 ms from the nearest beat that you played. While a beat that's still to come could change that, the paddler is judged on the stroke before, if that one is certain.
- **The ghost is your best run.** Outside a regatta, you race your fastest finished race of the session. It keeps to your race's clock, repeats every stroke, and finishes in the same time.
- **A rival always races the same race,** whatever you do and however you got to its round. It races by your rules, and if you play its beats, you tie. That its beats have the tempos in the table is only tested.
- **A regatta's results are real.** A faster finish is a win, and a slower one or giving up is a loss. Short of quitting, finishing and giving up are the only ways out of a regatta race.
- **Four wins in order take the title, and a second loss puts you out.** No other results do either. That the game keeps your wins and losses from one race to the next, and goes by them, is only tested.
- **Picking a round starts afresh.** It puts you at that round's start line, with no results and your second chance unused. While a race is on, it changes nothing.
- **You're told if there's no title.** A regatta's start card has the line "No title this time" exactly when winning every race from there wouldn't make you champion. Showing that card is only tested.
- **The times are real.** A finished race has the time when the boat got to each of 50, 100, 150 and 200 m, and the last is the race's time. The average "Together" is only tested.
- **The strip has the leader in front.** The two markers never share a cell. Once a boat has finished, the winner's is on the finish line. If you're level, or it's a dead heat, yours is in front. How far along a racing boat is shown is only tested.
- **The status line agrees with the result.** Once you've crossed the line, it says that the other boat is behind if you won, however narrowly, and that it has finished if you lost. The name and the gap that it gives are only tested.

A rush *alarms* the crew, and alarm makes paddlers *flustered*, so that they hesitate. The crew goes by the tempo that it *hears*, which smooths over an uneven hand.

- **Easy drumming never alarms the crew.** That's any beat that comes 750 ms or more after the one before, which is 80 a minute or slower.
- **Nor does a steady hand,** whatever was played before. That's once the last nine taps are each within 30 ms of an even beat, at a tempo from 45 to 120 that the crew is ready for. A rising or faster tempo is only tested.
- **Fluster fades** in every tick while the crew hears a tempo that it's ready for.
- **Fluster starts at the bow.** Nobody is more flustered than the paddler ahead of them.
- **No coaxing gets the crew ready for mashing.** Hearing 175 a minute or more alarms it fully, and 300 or more flusters everyone at once. That mashing is heard as such a tempo is only tested.

Beyond that, how alarm turns into fluster, and what fluster does to the strokes, are only tested.

The proofs say nothing of a call that panics. Arithmetic, indexes and that time never runs backward are checked at run time.

## What's only tested
- A crew that's together at 80 a minute is faster than one that stays under 70% together, at any pace up to 150. It's tried with generated rhythms, and generated spreads of the blades.
- Mashing or holding the key loses, within the limits above, which are tried with generated bursts all along the course. Scripted drummers also race the whole course. They mash and hold from the start line and after coaxing the crew to a sprint, tap several times on a beat, hold the key for a moment on each beat, and limp.
- A gentle rise carries the crew along. From 75 to 120, with taps that are up to 30 ms off, the race takes under a minute, and after five seconds the crew stays 80% together with no clash. It's tried with generated hands, and with every pattern of up to five taps that are each 30 ms early or late. The limits of a gentle rise, above, are tried with generated rises and hands, and at 1.5 a second to 130 with every such pattern of six taps.
- A rush sends late strokes from the bow to the stern, and then blades clash and the boat slows.
- About five seconds of steady drumming, at any tempo from 45 to the end of the green, brings a scattered crew back. The clashes stop within four seconds, the marks clear within seven, and the boat has nine tenths of its speed within ten. It's tried with an exactly even beat, after generated spells of drumming and on waves that are set up by hand. With taps that are up to 30 ms off at any of those tempos, or gaps that are off by up to 40 ms at 45 to 80, the crew is together and clear of clashes within five seconds, though marks still come and go.
- The race has just the beats that were played, at the times that they arrived, however slow the terminal is to show the frames.
- A stray key costs you the next key at most, and only if that comes within half a second, so it can't stop you from drumming or quitting. It's tried with generated bytes, and with the front of each kind of escape sequence, followed by keys at least 10 ms apart, or digits at least 50 ms apart. Arrow keys, function keys and pastes do nothing. They're tried in pieces too.
- The rivals make their times, only the Firecrackers clash, and no rival's paddlers are marked. A whole regatta is played from the keys, with wins, losses, a dead heat, giving up and a pause. The final is also won from each of the four rounds, and only the regatta that began at the heat makes you champion.
- The strip and the status line agree with the finish card, in generated races against the ghost, photo finishes and dead heats.
- At 80 by 24, every card fits, and none hides your boat.
- The screen can be drawn at any size.

## The code
In src/, `drum`, `paddler`, `crew`, `blade` and `boat` make up a `race`, `timing` judges its strokes, and `splits` times each 50 m. The tuning is at the top of crew.stet and boat.stet. `game` keeps the session, and `ghost` replays a race in the other lane, which may be a `rival`'s. `regatta` has the rules of the rounds. `history` says what a race has to be, given its beats, and only the proofs use it. `keyboard` times the keys, `view` says what they do, `scene` draws the `river` and `boat_art` on a `picture`, `strip` shows the course, and `hud`, `card` and `coach` have the words.
