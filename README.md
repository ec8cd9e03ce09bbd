# Conducting the Fireflies

Nine mangroves stand in a river at dusk, with some 4,600 fireflies in them. Each firefly nudges its clock when it sees a neighbor flash, so waves and spirals run through the crowns, and a long exposure colors each tree by its tempo. You have a paper lantern and five lamps. Bring all nine trees to your beat before their energy runs out, and then make the whole river flash at once. Or just watch.

    stet run     # serves it at http://127.0.0.1:8080, for a browser that has WebGPU
    stet prove   # proves the rules
    stet test    # takes a few minutes, since it draws in software

## Playing

- **Tap,** or press Space, as the ring closes on the lantern. Within 50 ms either way, you're keeping the beat, and your tempo is the ring's. That holds on any screen that draws at least 15 frames a second, since a tap is judged by when you made it. The ring holds that tempo for as long as the tree can learn it, and otherwise takes the tree's. Touch a tree, or press ← or →, to send the lantern there.
- **Watch for an early ring.** A tree rests just after it flashes, so one that's a little ahead of you misses tap after tap. When three in a row haven't got through, the ring closes a fifth of a second early, and takes the tree's tempo unless the tree is gold. The advice says to tap that much early once, and carry on evenly. That tap doesn't count as a quicker one, even if it misses the ring.
- **Speed up gently.** Tap an even beat of your own that's slightly quicker, or slower to ease off. Once your taps have drifted off the ring, it takes your tempo, and you can keep to it again. A firefly only learns a tempo that's within an eighth of its own, so win the slow trees first. If a rush splits a tree between two tempos, the ring leads one part back to the other. If there are stragglers on both sides, it goes for the larger group. A tree's tag shows its tempo and energy, and turns gold when four in five of its fireflies are keeping to within a tenth of your tempo.
- **Use the wanderers.** Ferns and palms block the light, but eleven winged wanderers carry your beat across the gaps. Once 20 seconds have passed with no tree turning gold for the first time that night, the advice stops saying to wait for them, and names the slowest tree that isn't gold and can learn your tempo.
- **Hang lamps.** L, or the button, hangs one of your five where the lantern is, for the tree that sees the lantern best. That tree has to be gold. If it has a lamp already, you take that back instead, gold or not. A lamp flashes when the lantern does, if it sees the lantern or another lamp that's flashing. It sees 500 units, on a map that's 1,600 wide, but not through ferns or palms. Threads show which lamps are joined, and one that's cut off looks unlit. To a firefly, a lamp's flash is the lantern's own, so its tree keeps learning, and doesn't feed.
- **Earn the great flash.** Each flash of the lantern is a beat, and is judged 0.15 seconds later. A tree is in step if it's gold then, and four in five of its own fireflies flashed within 0.15 seconds of the beat, before or after. Its tag gets a star. The great flash takes all nine in step on three beats running, each 0.4 to 2 seconds after the one before.
- **Call for an encore.** Once the night's great flash is earned, E or the Encore button signals the whole river, wherever the lantern is, and the fireflies and wanderers answer with a flash, all on the same sixtieth of a second. It's an extra one, and doesn't restart their clocks. One whose usual flash is due just then flashes once. Like any flash, it costs a unit of energy and begins a rest, so an empty firefly stays dark, and one that's resting ignores the call. For the fullest answer, call midway between two beats. Call as many as you like, though keeping E down calls one. An encore isn't a beat, so it doesn't flash the lantern or the lamps. All that it can do to a held beat is bring on or put off an early one.
- **Don't take too long.** A firefly follows you for a minute after the tap that its lesson came from, and won't leave to feed meanwhile. After two or three minutes the trees start to go dark. Stop tapping or holding the beat, and they feed at the lotus flowers and light up again.
- **Hold the beat** (H) taps each ring for you, the early ones too, and ↑ and ↓ change its tempo. If it has gone ten seconds without winning the tree that it's by, the advice says to stop holding it and tap the ring. Time for which you're told that it's too slow or too fast doesn't count, unless the tree has split. There are also buttons for sound, and for a new night with the tempos shuffled. Space taps even while one of them has the focus, so press it with Enter.

## The rules

The spec leaves these open, and the owner has settled them:

- A night isn't lost when the energy runs out. A dark river feeds once it's left alone, and can still be won.
- An empty follower waits for its lesson to end before it goes to feed, so it stays dark for as long as you keep teaching it.
- A tree follows when it's within a tenth of your tempo, in any phase. So a night can be won with tags from 55 to 63.
- Very quick taps may hold a slow tree's clocks back, so that those in sight never flash, though they have energy.
- Only ferns and palms block sight. A mangrove's own leaves don't.
- "Gold" is what the tag shows, which is counted four times a second. Which tree sees the lantern best is worked out at the very moment of the press.
- A firefly that sees two lights, such as the lantern and a lamp, answers both.
- A star goes two seconds after its beat was judged, unless another has been judged by then.
- Warnings of darkness, a held beat that's getting nowhere, a wrong tempo or missed taps replace any other advice, even the news of a win or of the great flash.
- The advice suggests a lamp at the first tree that turns gold by the lantern, for as long as none is hung.
- After the great flash, the advice stops sending you to trees that are only out of step. It still helps you to win back those that are no longer gold.
- Next night acts at one press.
- An empty firefly and a resting one miss an encore, and don't answer later. An encore never waits for the river to wake.
- An encore that's within a fifth of a second of a beat keeps that beat's lesson from resting fireflies. So neither that beat nor the next counts as a miss, and the count starts again. Otherwise a few encores would bring the ring or a held beat early.
- An encore's flashes count as any others do. They earn a star if they're near a beat, a gold tree sings, and an empty firefly that sees one is nudged.
- An encore may change which beats get through, and so bring on or put off one of a held beat's early beats. It disturbs a held beat in no other way.
- The warning of darkness keeps its words, even when it's encores that have spent the river.

### Proved

The page changes a night only by a step, which is a sixtieth of a second (`Game.step`), or by one of your commands (`Game.obey`). No command changes a firefly, except by starting the next night. Every step keeps these rules for every firefly, with or without lamps or an encore (site/src/step_rules.stet):

- Every flash costs exactly one unit of energy, and only a meal gives any back.
- An empty firefly doesn't flash until it has fed. Any other flashes each time that its clock comes round, and for an encore unless it's resting. The long exposure records just those flashes.
- A firefly's clock runs on at its own tempo unless it sees a flash. It sees one exactly when it's within that light's reach, and no spot on the line between them is in one of the river's ferns or palms.
- A flash begins a rest of a fifth of a second, during which no signal changes the firefly at all. Every flash, including the lantern's and a lamp's, acts only at the moment when it's made, so one that's missed never arrives later.
- A firefly that's awake and sees a flash has its clock nudged toward the moment of its own flash, forward or back, whichever is nearer. If it's already within 3% of a beat of that moment, the proof only says that it gets no farther away.
- A lesson, which is your tempo as a firefly has learned it, ends a minute after the tap that it came from, however it was passed on, unless the firefly sees a fresher one. A held beat counts as a tap. So nobody follows a minute after the last tap, and nobody sets off to feed while following.

These are proved of the lamps (site/src/lamps.stet) and of the great flash (site/src/judge.stet):

- A lamp flashes exactly when the lantern does and an unbroken chain of sight joins the two, with no link over 500 units. The lamps give one flash for each of those, which is the lantern's own, from the lamp's place.
- At most five are hung, and no tree has two. They stay as they are until you press L or the button, which leaves the lantern and its beat alone. A night starts with none hung. Which lamp a press hangs or takes back, or why it's refused, is only tested.
- Every flash of the lantern is judged once, 0.15 seconds later. A tree is in step exactly when its tag is gold then, and four in five of its own fireflies last flashed within 0.15 seconds of the beat.
- The great flash is awarded exactly when all nine have first been in step on three beats running, each 0.4 to 2 seconds after the one before. It's kept for the rest of the night, and never comes before the win.

These are proved of the encore (site/src/game.stet):

- There's an encore exactly when you've just called for one, after that night's great flash. A call before the great flash changes nothing, and none is carried into the next night.
- An encore doesn't itself flash the lantern or a lamp, or change a held beat's tempo. The times of the win and the great flash never change once the great flash is earned.
- A beat that's less than a fifth of a second after an encore isn't counted as a miss. With or without encores, only three misses in a row can move a held beat, as below.

These are proved too:

- The lantern flashes only for your taps, each at once, and on the beats that you've asked it to hold.
- The plan for a frame has each of your commands once, in order, and before its last step (site/src/pacing.stet). That the page carries it out is only tested.
- A held beat keeps its tempo and stays even until you change it, with one exception. After three misses in a row, the next beat comes a fifth of a second early, and the rest carry on from there. So at most one in three is early. A miss is a beat that didn't get through to the tree, and telling which beats those are is only tested.
- A tap that was made within 50 ms of the ring doesn't itself move the ring, and either gives you the ring's tempo or leaves yours as it was. That doesn't cover a tap after a pause or a skipped ring. Working out when it was made, from its time stamp, is only tested, and so is when a tree brings that ring forward, or changes its tempo.
- A firefly's tempo only moves toward a lesson that's fresher than its own and within an eighth of it, or back toward the one that it was born with when it isn't following. That's proved of each flash that it's shown.
- The followers are counted four times a second. A tree follows exactly when at least four in five of its own fireflies have energy, have a lesson, and are within a tenth of the lantern's tempo. The night is won at the first count that finds all nine following, and stays won.

### Where the proofs stop

They cover the calls that return, and don't rule out a panic. Where the compiler can't prove them, these are checked at run time: indexes, ranges, that every tree has fireflies, and that none begins the night with a lesson.

They take as given where each firefly and the lantern have flown to, who has set off for a meal, each light's reach, and the tempo that the lantern makes of taps that are off the ring. They don't say how far a nudge goes, or that a lesson is ever learned. They begin at your commands, so turning keys, buttons and touches into those is only tested. They end at the long exposure's marks, the lamps' flashes, the count of followers and the verdict on each beat, and say nothing of how those are shown, or of the advice.

### Only tested

- A firefly has its meal at a flower, and a hungry one sets off once its lesson has ended.
- A step shows each flash just once, with its own tempo, as a plain model does. A firefly answers a lamp as it would the lantern in that place. A near tempo is learned.
- From 15 frames a second up, even uneven ones, taps within 50 ms of the ring hold the tempo, also when the page hears of them a frame late. Each tap flashes in the first frame that moves the game on, though two that are under a thirtieth of a second apart may share a flash.
- Taps make the tempo that they should, and start afresh after a pause of over two seconds. The ring follows an even beat that's slightly quicker or slower.
- Tapping within 50 ms of the ring, or holding the beat, turns a fresh tree gold within ten seconds. That hand's tempo holds, and it also wins a tree that has split. That takes under a minute, even with stragglers on both sides of the ring.
- Even taps near a tree's tempo reach it within four beats, or the advice says to tap early, and doing so wins the tree. Someone who then taps more slowly than the ring may be told a second time.
- After any rush with ↑ and ↓, a held beat isn't told to keep it steady for over ten seconds, and doing as the advice says wins the tree. The ring may take most of a minute over a tree that's badly split.
- The advice stops saying to wait after those 20 seconds, and names the right tree.
- The advice only judges your tempo while your taps are making one. It calls for a rest when a tree is nearly spent, or is too dark to follow.
- A tree follows a gentle rise in tempo, and not a sudden one. The beat needs wanderers to cross open water.
- The first four nights can be won, and their great flash earned with the keys alone in two and a half minutes. Conducting for too long darkens the river, and it recovers.
- Left alone for five minutes, the first night keeps its colors, its energy and at least five spirals. The spirals are seeded at dusk, and after that only the nudges hold them together.
- An empty firefly is drawn dark, on its perch and in flight, from when its last flash has faded until it has fed.
- A star stays until the next beat is judged, or for two seconds. The advice gives its warnings first, and otherwise speaks of lamps and the great flash when it should.
- Just after night 1's great flash, an encore midway between two beats lights every tree, and the lantern and lamps go on just as they would have. Its button shows only after the great flash.
- In any window of at least 320 by 454, or 640 by 310, the title, advice, score, tags and buttons are on screen, and none covers another. That's tried in about 100 windows, with a mouse and with a touch screen, at dusk and with long advice after the great flash. A toast or a tooltip may cover them for a moment.
- A tag leaves its trunk only to keep clear. On a phone, the tags of trees that are off the screen stay at the edge, and point their way.
- The page draws the fireflies, trees, ferns, reflections, wanderers, flowers, lanterns, lamps, threads and aurora where they belong, and its words, buttons, keys and dragging work.

When each note sounds is tested, but nobody has listened to them. The page has only been run on Chromium's software GPU.

## The code

It's all in site/src. rules/ has the whole-number rules and their proofs, and river/ has the map and the flights. world.stet steps them, step_rules.stet says what a step has to do, lamps.stet relays the beat, survey.stet counts the followers, headway.stet notices when you're getting nowhere, judge.stet judges each beat, game.stet keeps the score, pacing.stet fits its steps and your commands into the frames, paint/ draws, tags.stet places the tags, and app.stet is the page.

The page uses Stet's look, icons, dialog, tooltips, shortcuts and toasts. A toast says why a lamp or an encore was refused, but the advice isn't one, since it has to stay for as long as it applies. It leaves out zoomable and gestures, since a press has to flash the lantern at once and a drag has to carry it.
