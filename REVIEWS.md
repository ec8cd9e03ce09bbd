# Reviews

## 2027-01-08, of ebd66db

I tried the game through `Game.obey` and `Game.step`, and the page in Chromium. Every bug below was seen on the page.

- 16 nights of 200 seconds with random commands, half of them after the great flash, checking the rules of energy, rest, lessons, taps and encores on every tick. None broke, and nothing panicked.
- The ring or a held beat from 400 random places around the crowns, and the ring after 500 rushes of taps. A tree that saw the lantern best was always won in good time.
- 250 rushes with ↑ and ↓, and encores at many moments, places and tempos, each beside the same night without them.
- 22 window sizes, the keys while the help is open, and a drag that ends on the buttons.

### Bugs

**1. The advice says "Keep it steady" for a minute to a held beat that's teaching nothing.**
- Input: on night 1, press → twice, and press H at 4 seconds. Wait 6 seconds. Press ↑ 25 times and then ↓ 10 times, a quarter of a second apart, and leave the beat held.
- Right: the advice says what to change. Tapping on the ring instead wins the island in under two seconds. The owner called "Keep it steady" a fault when steadiness is what fails (the ticket in b065f5e).
- Seen: with "Your tempo" at 64 and the island's tag at 72, it says "Keep it steady. This tree is learning your tempo." for 63 seconds. The tag doesn't move for 55 of them, and when I counted, 20 and 40 seconds in, none of its fireflies had had a lesson for ten seconds. Its energy falls from 70% to 41% before it turns gold. Four of the 250 rushes got that advice for about a minute, such as night 3's island after 35 ↑ and 15 ↓, 14 sixtieths apart.

**2. One encore, midway between two beats, can bring a held beat early.**
- Input: earn night 1's great flash as `play_up_to_the_great_flash` in site/src/app.tests does, and wait a second. Press ↓ seven times, waiting a second after each. Touch (770, 565) on the map, wait 1.1 seconds, and press E.
- Right: the beats come at ticks 5814, 5878, 5942, 6007 and 6071, as they do without E. The ticket says that an encore must leave a held beat alone.
- Seen: the encore is at tick 5845, and the beats come at 5814, 5878, 5942, **5995** and 6059. They stay a fifth of a second early from then on. It's rare: 5 of some 2,600 single encores moved the beat, all after the tempo had been lowered. The same happens with nine ↓ and E after 1.4 or 2.5 seconds.

**3. In a narrow window that's 520 pixels high or less, the words pile up.**
- Input: open the page at 360 by 512, or at 320 by 454, as a small phone's browser bars or a split screen may leave it.
- Right: the title, the score and the advice can each be read.
- Seen: from the first frame, the score's labels are printed over the title, and the advice runs down the left edge, a word or two to a line. Tags cover some of its words at 320 by 454, and after the great flash at both sizes.

**4. On a phone that's held sideways, the row with the Encore button covers two tags.**
- Input: earn the great flash in a window of 844 by 340, 915 by 360, 800 by 360 or 780 by 310.
- Right: the buttons are clear of the tags. The ticket says that they still fit on a phone, and at the first two sizes they're clear at dusk.
- Seen: Slower and How to play lie over the tags of the two bottom trees, and hide most of them at 844 by 340. At 667 by 325, the row overlaps those tags at dusk too.

### For the owner to decide

README.md names the first three, and they look deliberate.

- **An encore just after a beat can light almost nobody, and the page doesn't say why.** After night 1's great flash, of 4,593 fireflies, 975 answer a tenth of a second after a beat, and 21 a fifth of a second after. All answer from 0.4 seconds on. Should the call wait until the river is awake, or be explained?
- **An encore near a beat cancels an early beat that was due,** so it too changes a held beat. In bug 2, touch (165, 345) instead, and call the encore at tick 6001. The beat after 6007 comes at 6071, where it would have come at 6059. Is that allowed by "leaves a held beat alone"?
- **Encores soon spend the river.** After that great flash, "They're going dark" comes in 57 seconds with none, 22 with two a second, and 12 with five a second. That warning blames only tapping and the held beat.
- **Next night ends a night at one press, with no way back,** even a won one. It's between Sound and How to play, and is 28 pixels wide on the smallest phone once Encore shows. Should it ask first?
