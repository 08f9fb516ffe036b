# Reviews

## 2027-01-07, at f730946
I found two small bugs, and none in picking a round.

### What I tried
- **In the built program, on a terminal:** picking rounds at start lines and on finish cards, digits during a race, a held digit, 200 digits at once, the keypad, function and Alt keys, non-ASCII digits, bad UTF-8, and pastes of up to 1 MB. I also tried whole races with the terminal stalled for 10 s and for 70 s, Ctrl-Z, SIGSTOP, SIGTERM, a hangup, no colors, and sizes from 0 by 0 to 1000 by 280.
- **With exact taps, by `stet eval`:** photo finishes, dead heats, picking the final after three wins, and lurching and very slow beats.
- **On a throwaway model that gives the game's times:** 60,000 recoveries from a scattered crew, and searches for the worst steady hand on the rise (58.1 s, 93% together), the fastest crew that stays ragged (2.4 m/s, against 2.8 at a steady 80) and the fastest race of mashing (114 s). All of those keep the rules. Each finding below was seen in the game itself.

### Bugs
1. **A short stretch of mashing or holding gains time on a slow beat.**
   - Input: from the start line, tap five times 220 ms apart, and then every 1333 ms (45 a minute) to the finish. Compare it with tapping every 1333 ms throughout.
   - Right answer: the mashed race is slower. SPEC.md says that mashing or holding loses, and NOTES.md says that "a stretch of it loses to carrying on in time", except in the last two seconds.
   - What it did: the mashed race took 129.35 s, and the even one 130.09 s. On a real terminal they took 129.33 and 130.08.
   - Holding the key at the start (a gap of 250 ms, and then five of 33 ms) takes 129.43 s. Four gaps of 240 ms after twelve even ones take 129.99 s. At 50 a minute, the first input gains 0.24 s. At 60 and 80 it loses, as it should, so it doesn't help against any rival.
2. **After a narrow win, the status line says that the boats are level.**
   - Input: with no regatta, finish a race with a tap every 759.88 ms (74.51 s). Press r, and finish one with a tap every 760 ms (74.50 s).
   - Right answer: the status line doesn't call it level. README.md says that it agrees with the finish card, photo finishes included.
   - What it did: the card said "A new best! You beat the ghost by 0.01 s", under a status line that said "Level with the ghost". The strip was right.

### For the owner to decide
These follow the ticket, README.md or NOTES.md, but could hurt a player.
- **Pressing 4 for the final can cost the title, with no warning.** Press g, and win three races. The card says "Press r for the final". Press 4 instead, and the start card is the same as r would give, but the three wins are gone. Winning then says "You won the final! Press g to race all four rounds". This bears on the open question in NOTES.md.
- **A ragged crew can beat one that's together at under 60.** Gaps of 600 and 780 ms in turn finish in 101.20 s, at about 42% together. A tidy 50 a minute takes 117.38 s. SPEC.md says that a crew pulling together beats a faster, ragged one, and NOTES.md only asks that of a crew at 80.
- **A key that repeats slowly wins races.** A tap every 660 ms finishes in 65.47 s, which beats the Mill Ducks and the Firecrackers with no coaxing.
- **A very slow beat doesn't bring the crew back.** After a rush, a tap every 2.1 s still lets it fall to 2% together, 15 to 30 s later. One every 1.5, 1.7 or 2 s does bring it back.
- **Giving up while ahead shows two results.** The card says "The Golden Dragons won the final", while the status line says "Golden Dragons 0.3 m behind", and Y leads on the strip.
- **A narrow terminal cuts off the new prompt.** At 66 by 24, the card for a final won from a picked round ends "or r for the g". It also loses its table, though the table itself would fit.
