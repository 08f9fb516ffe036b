# Dragon Boat Drummer

This is a game for the terminal, in which you tap the beat for twenty paddlers, and coax the tempo upward without shaking the crew out of time. A race is 200 meters, and takes about a minute. From the second one on, you race a ghost of your best run, or you can enter a regatta against four rival crews.

## Build it and race
The game is best in a terminal of at least 80 by 24 with 256 colors, and also works with 16 or none. Build it and start it from this folder:

    stet build
    tmp/main

Press 1, and this card appears over the river:

            Regatta: the heat
         You race the Mill Ducks
    You still have your second chance
            Tap space to start

Tap the space bar in time with the blinking drum, which is 75 beats a minute, and then add about one beat a minute in each second. That beats the Mill Ducks, who take 73.49 seconds. Under 55 is good, and under 50 is hard.

| Key | What it does |
|-|-|
| Space | It beats the drum. The first beat starts the race. |
| r | It goes back to the start line. In a regatta, it gives up the race, or goes on after the finish. |
| g | It begins or leaves a regatta, unless a race is on. |
| 1 to 4 | They begin a new regatta at that round, unless a race is on. |
| q | It quits. |

The green part of the gauge is what the crew is ready for, and it grows while you keep the needle near its end. If you rush past it, the paddlers get flustered and hesitate. They're marked `L` if they're late and `E` if they're early, and `*` is a clash of blades. To bring them back, ease into the green and hold steady.

The strip above the river shows the whole course, with `Y` for you, and `G` for the ghost or `R` for a rival. The finish card has both boats' times at every 50 m, and how together your crew was.

## The regatta
| Round | Rival | How they drum |
|-|-|-|
| 1. Heat | Mill Ducks | They hold a steady 80. |
| 2. Quarter-final | Firecrackers | They start fast, and then rush and scatter. |
| 3. Semi-final | Herons | They rise gently from 75 to 120. |
| 4. Final | Golden Dragons | They rise faster, from 80 to 125. |

A rival has a crew just like yours. If you win, you go on to the next round. After your first loss you race that round again, and a second puts you out. Giving up is a loss, and a dead heat is raced again at no cost. You only take the title by beating all four rivals in one regatta, so for that, begin with g or 1.

## Limits
- A gentle rise starts at 75 to 80, adds up to 1.5 a second, and goes no higher than 130. On such a rise, taps that are up to 30 ms off cost under half a second. From five seconds in, the crew stays 80% together with no clash. A steeper or higher rise may lose the crew.
  - There are rare exceptions, for a hand that drifts late over a few taps and then snaps back early. The worst that's known, at 1.5 a second, costs 1.3 s, with a clash. None is known at one a second.
- Mashing or holding, with gaps of 240 ms or less, loses to an even beat of 45 to 90 once it lasts two seconds. That's so anywhere from the start line until the last two seconds. A shorter burst gains under half a second on an even beat of 60 to 90.
  - There are exceptions on beats that are slower than 60. At 45 or 46, two seconds of mashing from the start line can gain about a tenth of a second. And under 60, a mash with an odd gap before or after it can gain up to about two seconds, as when you go back to where your old beat would have been.
- A terminal can't tell a held key from taps, so a key that repeats at a playable tempo counts as drumming.
- A paste whose end never comes mustn't silence the drum, so one of the game's keys ends it. If a slow line cuts a paste up, and a piece has nothing but those keys in it, that piece and the rest may count as typing.
- A very large terminal can delay a tap while a frame is worked out: by about 13 ms at 500 by 140, and 40 ms at 1000 by 280.
- A terminal under 24 rows or 60 columns has no strip, and the finish card loses its table if that won't fit above your boat.
- A beat that's slower than 45 a minute may not bring a scattered crew back.

## What's proved
`stet prove` shows that these rules hold for every input. It says nothing of a call that panics, and arithmetic, indexes and the order of times are checked as the game runs.

- The boat gains no more speed than its pulling blades could give it, and a lifted or clashing blade never helps. It never drifts backward, and a tap by itself moves neither the boat nor a paddle.
- A stroke is late or early exactly when its blade enters the water more than 60 ms from the nearest beat that you played. While a beat that's still to come could change that, the paddler is judged on the stroke before, if that one is certain.
- A beat that comes 750 ms or more after the last never alarms the crew. Nor is it alarmed once your last nine taps are each within 30 ms of an even beat, at a tempo from 45 to 120 that the crew is ready for.
- Nobody is more flustered than the paddler ahead, and fluster fades while the crew hears a tempo that it's ready for. Hearing 175 a minute or more always alarms it fully, and 300 or more flusters everyone at once.
- Outside a regatta, you race your fastest finished race of the session. This ghost keeps to your clock, repeats every stroke, and finishes in the same time.
- A rival always races the same race, whatever you do and however you got to its round. If you play its beats, you tie.
- A faster finish is a win, and a slower one or giving up is a loss. Short of quitting, there's no other way out of a regatta race than to finish it or give it up.
- Four wins in order take the title, a second loss puts you out, and no other results do either. A regatta's start card says "No title this time" exactly when winning every race from there wouldn't make you champion.
- Picking a round puts you at its start line, with no results and your second chance unused. While a race is on, it changes nothing.
- A finished race has the time when the boat got to each 50 m, and the last of those is the race's time.
- The strip's two markers never share a cell, and the leader's is in front, or yours if you're level. Once a boat has finished, the winner's is on the finish line, or yours after a dead heat.
- Once you've crossed the line, the status line says that the other boat is behind if you won, however narrowly, and that it has finished if you lost.

## What's only tested
`stet test --scripts` tries the rest, with scripted and generated drumming.

- Clashes and raggedness slow the boat. A crew that's together at 80 a minute is faster than one that stays under 70% together, at any pace up to 150.
- Mashing or holding the key is heard as a very fast tempo, and loses, within the limits above.
- A gentle rise carries the crew along, within those limits too. From 75 to 120, by one a second, with taps that are up to 30 ms off, the race takes under a minute.
- A rush flusters the crew, which sends late strokes from the bow to the stern. Then blades clash and the boat slows.
- An even beat, at any tempo from 45 to the end of the green, brings a scattered crew back. The clashes stop within four seconds, the marks clear within seven, and the boat has nine tenths of its speed within ten. With taps that are up to 30 ms off, or gaps that are up to 40 ms off at 45 to 80, the crew is together and clear of clashes within five seconds, though marks still come and go.
- Each key does what the table says, and a race is on from your first beat until you finish or give up. It has just the beats that you played, at the times that they arrived, however slow the terminal is.
- A stray key costs you the next key at most, and only if that comes within half a second. Arrow keys, function keys and pastes do nothing.
- The rivals drum at the tempos in the table, and only the Firecrackers clash. The game keeps your wins and losses from one race to the next, and goes by them.
- The screen shows what the rules have worked out. That covers the blades and the marks, which card is shown, names, gaps, the average "Together", and how far along the strip a racing boat is.
- The screen can be drawn at any size. At 80 by 24, every card fits, and none hides your boat.

## The code
In src/, `drum`, `paddler`, `crew`, `blade` and `boat` make up a `race`, which `timing` judges and `splits` times. The tuning is at the top of crew.stet and boat.stet. `game` keeps the session, and `regatta` has the rules of the rounds. `ghost` replays a race in the other lane, which may be a `rival`'s, and `opponent` names it. `history` says what a race has to be, for the proofs alone.

`command` lists the keys, `keyboard` times them, and `view` says what they do. `scene` draws the `river` and `boat_art` on a `picture`, `strip` shows the course, and `hud`, `card` and `coach` have the words. The tests drum through drummers.tests, and read the screen through player.tests.
