# Reviews

## 2027-01-08, of ebd66db

I tried the game through `Game.obey` and `Game.step`, and the page in Chromium. Every bug below was seen on the page.

- 16 nights of 200 seconds with random commands, half of them after the great flash, checking the rules of energy, rest, lessons, taps and encores on every tick. None broke, and nothing panicked.
- The ring or a held beat from 400 random places around the crowns, and the ring after 500 rushes of taps. A tree that saw the lantern best was always won in good time.
- 250 rushes with ↑ and ↓, and encores at many moments, places and tempos, each beside the same night without them.
- 22 window sizes, the keys while the help is open, and a drag that ends on the buttons.

### Bugs

**1. The advice says "Keep it steady" for a minute to a held beat that's teaching nothing.**
- Input: on night 1, press → twice, and press H at 4 seconds. Wait 6 seconds. Press ↑ 25 times and then ↓ 10 times, a quarter of a second apart, and leave the beat held.
- Right: the advice says what to change. Tapping on the ring instead wins the island in under two seconds. The owner called "Keep it steady" a fault when steadiness is what fails (the ticket in b065f5e).
- Seen: with "Your tempo" at 64 and the island's tag at 72, it says "Keep it steady. This tree is learning your tempo." for 63 seconds. The tag doesn't move for 55 of them, and when I counted, 20 and 40 seconds in, none of its fireflies had had a lesson for ten seconds. Its energy falls from 70% to 41% before it turns gold. Four of the 250 rushes got that advice for about a minute, such as night 3's island after 35 ↑ and 15 ↓, 14 sixtieths apart.

**2. One encore, midway between two beats, can bring a held beat early.**
- Input: earn night 1's great flash as `play_up_to_the_great_flash` in site/src/app.tests does, and wait a second. Press ↓ seven times, waiting a second after each. Touch (770, 565) on the map, wait 1.1 seconds, and press E.
- Right: the beats come at ticks 5814, 5878, 5942, 6007 and 6071, as they do without E. The ticket says that an encore must leave a held beat alone.
- Seen: the encore is at tick 5845, and the beats come at 5814, 5878, 5942, **5995** and 6059. They stay a fifth of a second early from then on. It's rare: 5 of some 2,600 single encores moved the beat, all after the tempo had been lowered. The same happens with nine ↓ and E after 1.4 or 2.5 seconds.

**3. In a narrow window that's 520 pixels high or less, the words pile up.**
- Input: open the page at 360 by 512, or at 320 by 454, as a small phone's browser bars or a split screen may leave it.
- Right: the title, the score and the advice can each be read.
- Seen: from the first frame, the score's labels are printed over the title, and the advice runs down the left edge, a word or two to a line. Tags cover some of its words at 320 by 454, and after the great flash at both sizes.

**4. On a phone that's held sideways, the row with the Encore button covers two tags.**
- Input: earn the great flash in a window of 844 by 340, 915 by 360, 800 by 360 or 780 by 310.
- Right: the buttons are clear of the tags. The ticket says that they still fit on a phone, and at the first two sizes they're clear at dusk.
- Seen: Slower and How to play lie over the tags of the two bottom trees, and hide most of them at 844 by 340. At 667 by 325, the row overlaps those tags at dusk too.

### For the owner to decide

README.md names the first three, and they look deliberate.

- **An encore just after a beat can light almost nobody, and the page doesn't say why.** After night 1's great flash, of 4,593 fireflies, 975 answer a tenth of a second after a beat, and 21 a fifth of a second after. All answer from 0.4 seconds on. Should the call wait until the river is awake, or be explained?
- **An encore near a beat cancels an early beat that was due,** so it too changes a held beat. In bug 2, touch (165, 345) instead, and call the encore at tick 6001. The beat after 6007 comes at 6071, where it would have come at 6059. Is that allowed by "leaves a held beat alone"?
- **Encores soon spend the river.** After that great flash, "They're going dark" comes in 57 seconds with none, 22 with two a second, and 12 with five a second. That warning blames only tapping and the held beat.
- **Next night ends a night at one press, with no way back,** even a won one. It's between Sound and How to play, and is 28 pixels wide on the smallest phone once Encore shows. Should it ask first?

## 2027-01-08, of 4309586

The code is the same as in the review above, so I looked where that didn't, and didn't try its bugs again. Every bug below was seen on the page, in Chromium.

- Following the ring at 10 to 60 frames a second, early and late. On the page, a script supplied the frames and read the ring from what was sent to the GPU. I had no slow phone to try.
- Doing what the advice says: waiting for the wanderers on nights 1 to 12, and going where it sends you after the win. That earned the great flash in all 36 runs, by hand and with a held beat.
- Nights 5 to 44 with the keys alone, which all gave the great flash within two minutes. The ring won all of 1,500 split trees within the minute.
- Three rivers that went dark and fed again, 90 returns to a tree that had been sped up and left, a held beat at 160 places in and around the crowns, and held tempos at the edge of what a tree can learn.
- Caps Lock, a Cyrillic keyboard, Enter kept down on Encore, a pile of toasts, a hidden tab, losing the GPU with the help open, and windows of 1 by 1 and 9,000 by 200. Nothing panicked.

### Bugs

**1. When frames are slow, a slightly early hand's tempo runs away again.**
- Input: at 15 frames a second, on night 1, leave the lantern where it is. From 4 seconds on, press Space 50 ms before each ring closes.
- Right: "Your tempo" stays at 49 and the island stays gold, as they do at 30 and 60 frames a second. README.md says that a tap within a fifteenth of a second keeps the beat, and gives no lowest frame rate. This is fault 3 and case 4 of the ticket in b065f5e.
- Seen: "Your tempo" is 61 after 15 seconds, 88 after 45 and 144 after 90, when no tree is gold. Quicker frames do it too. At the tree tagged 69 (press → three times), the tempo should hold at 70. In 90 seconds it reaches 101 at 20 frames a second with taps 40 ms early, and 100 at 30 frames a second with taps 60 ms early. Late taps held the island's tempo at every rate.

**2. The advice says to wait for the wanderers until the river goes dark, though they bring nothing more.**
- Input: press Next night for night 2, press H, and wait as the advice says.
- Right: once waiting has stopped working, the advice says what will. The only tree left that's near the tempo is the one tagged 54, and touching it wins it within ten seconds. The ticket in b065f5e calls it a fault when a newcomer who does just what the page says is let down.
- Seen: from 0:05 to 3:01 it says "Wanderers are carrying your beat. Wait for them, or touch a tree that's near your tempo." The fourth tree turns gold at 0:46, and there's never a fifth. At 3:02 it says "They're going dark", with that tag still at 54 and the island's energy at 14%. Through `Game.step`, night 9 gives the same advice for 158 seconds after its last gain.

**3. The advice still sends you to trees after the great flash.** This one does little harm.
- Input: earn night 1's great flash as `play_up_to_the_great_flash` in site/src/app.tests does, and wait two seconds. Press H, wait 75 seconds, press H again, and touch (1432, 325) on the map.
- Right: README.md lists it as settled that the advice "stops sending you to trees once the great flash is earned".
- Seen: three seconds later, and for the 15 more that I watched, it ends "A slow tree has been left behind. Tap a slightly slower beat of your own, and go back for it."

### For the owner to decide

- **At the great flash, Next night moves to where How to play was.** In a window of 1280 by 720, How to play runs from x = 814 to 846, and once Encore appears, Next night runs from 815 to 847. They overlap on a phone too. I pointed at How to play just before the great flash and clicked just after it, and the night was gone, with both its times. Should the buttons stay still, or Next night ask first, as the review above suggests?
