# Conducting the Fireflies

This is a rhythm game for the browser. Nine mangroves stand in a river at dusk, with some 4,600 fireflies in them. Each firefly nudges its clock when it sees a neighbor flash, so waves and spirals run through the crowns, and a long exposure colors each tree by its tempo. You have a paper lantern and five lamps. Bring all nine trees to your beat before their energy runs out, and then make the whole river flash at once. You can also just watch.

## Your first night

Run this, and open http://127.0.0.1:8080 in a browser that has WebGPU.

    stet run

The lantern starts by the island, whose tag reads 48. That's its tempo, in beats a minute.

1. Press H, which holds the beat, so that the lantern taps by itself. Within ten seconds the island's tag turns gold, and the score reads "49", "1 of 9" and "5". The advice begins "This tree is gold, so hang a lamp here (L) to keep it on your beat."
2. Press L. A lamp appears, and "Lamps left" drops to 4.
3. Go to the slowest tree that isn't gold, and ease the tempo toward it. Work up to the quickest, and follow the advice if you get stuck.

To keep the beat yourself, tap each time the ring closes on the lantern.

| To | Do this |
|-|-|
| Tap the lantern | Press Space, or touch the river. |
| Move the lantern | Press ← or →, touch a tree, or drag. |
| Hold the beat, or let it go | Press H. |
| Hold a faster or slower beat | Press ↑ or ↓. |
| Hang a lamp, or take it back | Press L. |
| Call for an encore | Press E. |

The last four have buttons too, beside those for Sound, Next night and How to play. Space taps even while a button has the focus, so press a button with Enter.

## The rules

These three come from the spec:

1. Every flash costs one whole unit of energy, and an empty firefly stays dark until it feeds.
2. Only flashes in a firefly's line of sight can shift its clock.
3. A firefly ignores all signals during the rest after its own flash, which lasts a fifth of a second.

### Fireflies

- A firefly flashes when its clock comes round. Each flash that it sees nudges its clock toward that moment, forward or back, whichever is nearer. If it sees two lights, it answers both. Very quick taps may hold a clock back so that it never comes round.
- Ferns and palms block sight, but a mangrove's own leaves don't. Eleven winged wanderers carry your beat across the gaps.
- A firefly only learns a tempo that's within an eighth of its own. What it has learned is its *lesson*, which it passes on. A lesson ends a minute after the tap or held beat that it came from, and the firefly then drifts back to the tempo that it was born with.
- A firefly won't leave to feed while it has a lesson, even if it's empty. So after two or three minutes the trees start to go dark. That doesn't lose the night: stop the beat, and they feed at the lotus flowers and light up again.

### Tapping and the ring

- A tap within 50 ms of the ring, either way, keeps the ring's tempo. It's judged by when you made it, so that holds on any screen that draws at least 15 frames a second.
- To change tempo, tap an even beat that's slightly quicker or slower. Once your taps have drifted off the ring, it takes your tempo. Tempos run from 30 to 150, and a pause of over two seconds starts afresh.
- Two taps under a thirtieth of a second apart may share a flash.
- The ring keeps your tempo for as long as the tree can learn it, and otherwise takes the tree's. If a rush has split a tree between two tempos, the ring leads one part back to the other, which may take most of a minute. With stragglers on both sides, it goes for the larger group.
- A *miss* is a beat that the tree could have learned from, but that didn't get through, as when the tree is a little ahead and rests through it. After three in a row, the ring closes a fifth of a second early, and takes the tree's tempo unless the tree is gold. Tap that much early once, and carry on evenly. That tap doesn't count as a quicker one, even if it's off the ring.
- A held beat taps each ring for you, the early ones too. Only ↑ and ↓ change its tempo, by one at each press, and they start holding if you weren't. Space takes the beat back, but a touch only moves the lantern.

### Winning

- A tree's tag shows its tempo and its energy, with a red bar below 30%. The tree follows, and its tag is gold, when four in five of its own fireflies have energy, have a lesson and are within a tenth of your tempo, in any phase. So a night can be won with tags from 55 to 63.
- The followers are counted four times a second. The night is won at the first count that finds all nine, and stays won.
- Each flash of the lantern is a beat, and is judged 0.15 seconds later. A tree is *in step* if it's gold then, and four in five of its own fireflies last flashed within 0.15 seconds of the beat, before or after. Its tag has a star until the next beat is judged, or for two seconds.
- The *great flash* takes all nine in step on three beats running, each 0.4 to 2 seconds after the one before.
- Next night shuffles the trees' tempos, and starts afresh. It acts at one press, and there's no way back, even to a night that was won.

### Lamps

- L hangs one of your five lamps where the lantern is, for the tree that sees the lantern best at that very moment. That tree has to be gold. If it has a lamp already, you take that back instead, gold or not.
- A lamp flashes when the lantern does, if it sees the lantern or another lamp that's flashing. It sees 500 units, on a map that's 1,600 wide, but not through ferns or palms. Threads show which lamps are joined, and one that's cut off looks unlit.
- To a firefly, a lamp's flash is the lantern's own, so its tree keeps learning, and doesn't feed.

### Encores

- Once the night's great flash is earned, you can call as many encores as you like, though keeping E down calls just one. Wherever the lantern is, the fireflies and wanderers answer with a flash, all on the same sixtieth of a second.
- It's an extra flash, which doesn't restart their clocks. One whose usual flash is due just then flashes once. Otherwise it counts as any flash does: it costs energy, begins a rest, earns a star if it's near a beat, makes a gold tree sing, and nudges an empty firefly that sees it.
- Those that are empty or resting miss the call, and don't answer later. So a call just after a beat may light almost nobody, and the page doesn't say why. Call midway between two beats.
- An encore isn't a beat, so it doesn't flash the lantern or the lamps. One that's within a fifth of a second of a beat keeps that beat's lesson from resting fireflies, so the count of misses starts again, and the next beat isn't a miss either. By changing which beats get through, an encore may bring on or put off an early beat. It disturbs a held beat in no other way.

### The advice

- Warnings replace any other advice, even the news of a win or of the great flash. They're for darkness, a held beat that's getting nowhere, a wrong tempo and missed taps, in that order. Your tempo is only judged while your taps are making one.
- The warning of darkness comes when a tree is nearly spent, or too dark to follow. It blames your beat, even when it's encores that have spent the river.
- If a held beat has gone ten seconds without winning the tree that it's by, you're told to let it go and tap the ring. Time spent on "too slow" or "too fast" doesn't count toward those ten seconds, unless the tree has split.
- Once 20 seconds have passed with no tree turning gold for the first time that night, the advice stops saying to wait for the wanderers. It names the slowest tree that isn't gold and can learn your tempo.
- It suggests a lamp at the first tree that turns gold by the lantern, for as long as none is hung.
- Between the win and the great flash, it sends you to trees that are out of step. After that, it only helps you to win back those that are no longer gold.

### The page

- In any window of at least 320 by 454, or 640 by 310, the title, advice, score, tags and buttons are on screen, and none covers another. A toast or a tooltip may cover a tag for a moment, and the same goes for the rest.
- A tag leaves its trunk only to keep clear. On a phone, the tags of trees that are off the screen stay at the edge, and point their way.
- The buttons shift when Encore appears, so Next night may land where How to play was. On the smallest phones, those two are then only 28 pixels wide.
- The night goes on behind How to play, but pauses in a hidden tab.

## What's proved, and what's only tested

    stet prove   # proves the claims
    stet test    # takes about 15 minutes on four cores, since it draws in software

### Proved

The page changes a night only by a step, which is a sixtieth of a second (`Game.step`), or by one of your commands (`Game.obey`). No command changes a firefly, except by starting the next night.

- **Fireflies.** Every step keeps the spec's three rules for every firefly, with or without lamps or an encore. A firefly that has energy flashes just when its clock comes round or it answers an encore, and the long exposure records just those flashes. It sees a flash exactly when it's within that light's reach, with no fern or palm on the line between them, and a flash that's missed never arrives later. One that's awake and sees a flash is nudged the right way, though within 3% of a beat the proof only says that it gets no farther away.
- **Lessons.** None outlasts its minute, however it was passed on, and nobody sets off to feed while they have one. Each flash moves a firefly's tempo only toward a fresher lesson that it can learn, or back toward its own when it has none.
- **The lantern.** It flashes only for your taps, each at once, and on the beats that you hold. A tap within 50 ms of the ring doesn't itself move the ring, and either gives you the ring's tempo or leaves yours as it was. That doesn't cover a tap after a pause or a skipped ring. A held beat keeps its tempo, and stays even but for the early beat after three misses, so at most one in three is early.
- **Frames.** The plan for a frame has each of your commands once, in order, and before its last step.
- **Winning.** A tree follows or is in step, a night is won and the great flash is awarded exactly when the rules say. Every beat is judged once. The great flash never comes before the win, and after it neither of their times changes.
- **Lamps.** A lamp flashes exactly when the rules say, once, with the lantern's own flash. At most five are hung, no tree has two, and a night starts with none. Only your press moves one, and that leaves the lantern and its beat alone.
- **Encores.** There's one exactly when you've just called for it, after that night's great flash. An earlier call changes nothing, and none is carried into the next night. A beat that's less than a fifth of a second after an encore isn't a miss.

The proofs cover the calls that return, and don't rule out a panic. Where the compiler can't prove them, these are checked at run time: indexes, ranges, that every tree has fireflies, and that none begins the night with a lesson.

They take as given where each firefly and the lantern have flown to, who has set off for a meal, and each light's reach. They begin at your commands, and say nothing of what the page shows or advises.

### Only tested

The other rules are only tested or seen in play. These steps on the way to the proved ones are only tested too:

- Keys, buttons and touches become the right commands, a time stamp says when a tap was made, and the page carries out each frame's plan. A tap flashes in the first frame that moves the game on, and holds the tempo even when frames are uneven or the page hears of it a frame late.
- The lantern makes the right tempo of taps that are off the ring. The right beats count as misses, and a tree brings the ring forward or changes its tempo when it should.
- A press hangs or takes back the right lamp, or is refused for the right reason.
- A nudge goes as far as it should, and a step shows each flash just once, as a plain model does. A near tempo is learned, and a hungry firefly sets off and feeds at a flower.

Other tests play whole nights, and find that:

- The ring or a held beat wins a fresh tree within ten seconds, and the ring wins a split one within a minute. A tree follows a gentle rise in tempo, and not a sudden one. The beat needs wanderers to cross open water.
- Even taps near a tree's tempo reach it within four beats, or the advice says to tap early, and doing so wins the tree. Someone who then taps more slowly than the ring may be told a second time. After any rush with ↑ and ↓, doing as the advice says wins the tree too.
- The first four nights' great flash can be earned with the keys alone in two and a half minutes.
- Left alone for five minutes, the first night keeps its colors, its energy and at least five spirals. The spirals are seeded at dusk, and after that only the nudges hold them together.
- The page draws everything where it belongs, and draws an empty firefly dark. Its layout is clear in about 100 windows, with a mouse and with a touch screen.

When each note sounds is tested, but nobody has listened to them. The page has only been run on Chromium's software GPU, and never on a real phone.

## Where things are

The code is all in site/src, and the styles are in site/style.css.

| File | What it does |
|-|-|
| rules/ | It has the whole-number rules for clocks, fireflies and sight, with their proofs. |
| river/ | It has the map, the flights and the start of a night. |
| world.stet | It steps the river. step_rules.stet says what a step has to do, and exposure.stet records the flashes. |
| lantern.stet | It turns taps and a held beat into flashes that have a tempo, and carries the ring. |
| steering.stet | It counts misses, and decides when the ring closes early and which tempo it takes. |
| lamps.stet | It relays the beat. |
| survey.stet | It counts the followers, and says why a tree can't learn your tempo. |
| judge.stet | It judges each beat, and awards the great flash. |
| game.stet | It obeys commands, puts the parts of a step in order, and keeps the score. |
| coach.stet | It words the advice, and headway.stet notices when you're getting nowhere. |
| session.stet | It runs the game on each frame. pacing.stet fits steps and commands into the frames. |
| paint/ | It draws, in the colors of palette.stet. chimes.stet makes the sound. |
| app.stet | It's the page, with its buttons in controls.stet and its words in readouts.stet. |
| layout.stet | It measures the page, so that tags.stet can keep the tags clear. |

A module's own tests are beside it. Those that play whole nights are in tests/night, and those of what the page shows are in tests/page, with a file for each subject. Their shared helpers are in tests/helpers. Spec functions and plain models repeat the code's numbers on purpose, since they're there to check it.

The page uses Stet's look, icons, dialog, tooltips, shortcuts and toasts. A toast says why a lamp or an encore was refused, but the advice isn't one, since it has to stay for as long as it applies. The page leaves out zoomable and gestures, since a press has to flash the lantern at once and a drag has to carry it.
