# Reviews

## 2027-01-07, at f730946
I found two small bugs, and none in picking a round.

### What I tried
- **In the built program, on a terminal:** picking rounds at start lines and on finish cards, digits during a race, a held digit, 200 digits at once, the keypad, function and Alt keys, non-ASCII digits, bad UTF-8, and pastes of up to 1 MB. I also tried whole races with the terminal stalled for 10 s and for 70 s, Ctrl-Z, SIGSTOP, SIGTERM, a hangup, no colors, and sizes from 0 by 0 to 1000 by 280.
- **With exact taps, by `stet eval`:** photo finishes, dead heats, picking the final after three wins, and lurching and very slow beats.
- **On a throwaway model that gives the game's times:** 60,000 recoveries from a scattered crew, and searches for the worst steady hand on the rise (58.1 s, 93% together), the fastest crew that stays ragged (2.4 m/s, against 2.8 at a steady 80) and the fastest race of mashing (114 s). All of those keep the rules. Each finding below was seen in the game itself.

### Bugs
1. **A short stretch of mashing or holding gains time on a slow beat.**
   - Input: from the start line, tap five times 220 ms apart, and then every 1333 ms (45 a minute) to the finish. Compare it with tapping every 1333 ms throughout.
   - Right answer: the mashed race is slower. SPEC.md says that mashing or holding loses, and NOTES.md says that "a stretch of it loses to carrying on in time", except in the last two seconds.
   - What it did: the mashed race took 129.35 s, and the even one 130.09 s. On a real terminal they took 129.33 and 130.08.
   - Holding the key at the start (a gap of 250 ms, and then five of 33 ms) takes 129.43 s. Four gaps of 240 ms after twelve even ones take 129.99 s. At 50 a minute, the first input gains 0.24 s. At 60 and 80 it loses, as it should, so it doesn't help against any rival.
2. **After a narrow win, the status line says that the boats are level.**
   - Input: with no regatta, finish a race with a tap every 759.88 ms (74.51 s). Press r, and finish one with a tap every 760 ms (74.50 s).
   - Right answer: the status line doesn't call it level. README.md says that it agrees with the finish card, photo finishes included.
   - What it did: the card said "A new best! You beat the ghost by 0.01 s", under a status line that said "Level with the ghost". The strip was right.

### For the owner to decide
These follow the ticket, README.md or NOTES.md, but could hurt a player.
- **Pressing 4 for the final can cost the title, with no warning.** Press g, and win three races. The card says "Press r for the final". Press 4 instead, and the start card is the same as r would give, but the three wins are gone. Winning then says "You won the final! Press g to race all four rounds". This bears on the open question in NOTES.md.
- **A ragged crew can beat one that's together at under 60.** Gaps of 600 and 780 ms in turn finish in 101.20 s, at about 42% together. A tidy 50 a minute takes 117.38 s. SPEC.md says that a crew pulling together beats a faster, ragged one, and NOTES.md only asks that of a crew at 80.
- **A key that repeats slowly wins races.** A tap every 660 ms finishes in 65.47 s, which beats the Mill Ducks and the Firecrackers with no coaxing.
- **A very slow beat doesn't bring the crew back.** After a rush, a tap every 2.1 s still lets it fall to 2% together, 15 to 30 s later. One every 1.5, 1.7 or 2 s does bring it back.
- **Giving up while ahead shows two results.** The card says "The Golden Dragons won the final", while the status line says "Golden Dragons 0.3 m behind", and Y leads on the strip.
- **A narrow terminal cuts off the new prompt.** At 66 by 24, the card for a final won from a picked round ends "or r for the g". It also loses its table, though the table itself would fit.

## 2027-01-07, at d714540
This looked where the review above didn't. I found two more bugs, and a worse case of its first. Its own two are still open, since no code has changed.

### What I tried
- **In the built program, on a terminal:** Ctrl-Z at a real shell, with typing, `bg`, `fg` and `kill`. Also resizing during a race, Ctrl-S, capitals, r several times over, Alt-[ between taps, 16 colors, and replacing the ghost in a regatta and then racing it.
- **By `stet eval`:** keys that begin an escape sequence and don't end it, and the races below with exact taps.
- **On a throwaway model that gives the game's times:** other rises than 75 to 120, with thousands of steady hands, and steady hands that follow the gauge or the steerer. Also recovery at 122 to 138, missed and doubled beats, sudden slowing, and short mashes all along the course at 55 to 135. Each finding below was seen in the game itself.

### Bugs
1. **A steady hand loses the crew on a rise that goes on to 140.**
   - Input: press 4. After a tap that's due at t seconds, the next is due 60 / min(75 + 1.5t, 140) seconds later. Play them off by -30, +30, -30, +30, +30 and +30 ms, over and over.
   - Right answer: about the same race as with exact taps, which takes 52.67 s, never alarms the crew, and keeps it 94% together. Rule 3 in NOTES.md, and README.md, say that the crew comes with a gentle rise even if taps are up to 30 ms off, and neither gives a top tempo.
   - What it did: the crew fell to 57% together, blades clashed, and the race took 58.28 s, which turns a win into a loss. On a real terminal the two took 52.68 and 58.88.
   - A tempo of 80 + 1.3t, with taps off by -30, -30, +30 and +30 ms, does the same: 54.36 s and 20% together, against 52.38 s and 94%.
   - Both rises end in the gauge's yellow. If the owner doesn't call that gentle, it's the rule that needs a limit. No hand that I tried clashed on a rise of one a second, in the green, or while doing all that the steerer said.
2. **Alt-[ just before a tap silences the drum for as long as I keep drumming.** It takes a stray key within 50 ms of the tap, so it will be rare.
   - Input: press g, and tap every 750 ms. Press Alt-[ (the bytes 1b 5b) 30 ms before the eleventh tap, and keep tapping.
   - Right answer: at most that one tap is lost. README.md says that the race has just the beats that were played.
   - What it did: none of the next 17 taps was heard. At 20 s the crew was 3% together, the Mill Ducks were 12.8 m ahead, and the steerer called "Give us a beat!". In another such race, r brought the drum back, in place of giving up. The same key 200 ms before a tap does no harm.
3. **A short mash can win a race against a rival.** This is bug 1 above, which isn't confined to slow beats as it seemed.
   - Input: press 2, tap three times 60 ms apart, and then every 677 ms. Compare it with tapping every 677 ms throughout.
   - Right answer: the mashed race is slower, since a stretch of mashing loses to carrying on in time.
   - What it did: the even race took 66.82 s, and lost to the Firecrackers by 0.05 s. The mashed one took 66.74 s, and beat them by 0.03 s.
   - Holding the key (gaps of 250, 33 and 33 ms) before a tap every 660 ms takes 65.28 s, against 65.47 s. At 60 a minute, three gaps of 220 ms at the start take 97.69 s, against 97.90 s.

### For the owner to decide
- **The bottom line offers keys that do nothing.** It says "r give up" at a regatta's start line, and "g leave regatta" during a race.
- **A second r skips the result.** Holding r in a regatta race gives it up and goes straight past the card. If that was my second loss, I'm back outside the regatta without seeing that I'm out.
- **With Caps Lock on, q, r and g do nothing,** though the drum still works.
- **One more beat a minute costs 43 s.** From the start line, a tap every 660 ms (91 a minute) takes 65.47 s, and one every 652 ms (92) takes 108.53 s. Both begin in the gauge's red, but the first is forgiven, and beats a tidy 80 by 8 s.
