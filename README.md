# Conducting the Fireflies

Nine mangroves stand in a river at dusk, with some 4,600 fireflies in them. Each firefly nudges its clock when it sees a neighbor flash, so waves and spirals run through the crowns, and a long exposure colors each tree by its tempo. You have a paper lantern. Bring all nine trees to your beat before their energy runs out, or just watch.

    stet run     # serves it at http://127.0.0.1:8080, for a browser that has WebGPU
    stet prove   # proves the rules
    stet test    # takes a few minutes, since it draws in software

## Playing

- **Tap,** or press Space, as the ring closes on the lantern. Touch a tree, or press ← or →, to send the lantern there.
- **Speed up gently.** A firefly only learns a tempo that's within an eighth of its own, so win the slow trees first. A tree's tag shows its tempo and energy, and turns gold when four in five of its fireflies are keeping to within a tenth of your tempo.
- **Use the wanderers.** Ferns and palms block the light, but eleven winged wanderers carry your beat across the gaps.
- **Don't take too long.** A firefly follows you for a minute after the tap that its lesson came from, and won't leave to feed meanwhile. After two or three minutes the trees start to go dark. Leave them, and they feed at the lotus flowers and light up again.
- **Hold the beat** (H) taps for you, and ↑ and ↓ change its tempo. There are also buttons for sound, and for a new night with the tempos shuffled.

## The rules

These are proved of every firefly, in each of the four things that can be done to the swarm: a tick, showing it flashes, a move and a meal (site/src/rules).

- Every flash costs exactly one unit of energy, and only feeding gives any back.
- An empty firefly doesn't flash. Any other flashes each time that its clock comes round.
- A firefly's clock runs on at its own tempo unless it sees a flash. If it does see one, no spot on the line between them is in the foliage.
- A flash begins a rest of a fifth of a second, during which no signal changes the firefly at all.

It's also proved that a firefly which is awake, and is shown a flash that it can see, does move its clock, unless that's already within 3% of the beat.

These are only tested:

- The world's step puts those four together properly. It shows just the flashes that happened, uses the river's ferns and palms as its foliage, and feeds a firefly only at a flower.
- A light is seen as far as its reach and no farther, and everyone who can see it is shown it.
- A tree follows a gentle rise in tempo, and not a sudden one. The beat needs wanderers to cross open water.
- The first four nights can be won. Conducting for too long darkens the river, and it recovers.
- Left alone for five minutes, the first night keeps its colors, its energy and at least five spirals. The spirals are seeded at dusk, and after that only the nudges hold them together.
- The page draws the fireflies, trees, reflections, wanderers, flowers and lanterns where they belong, and its words, buttons and keys work.

When each note sounds is tested, but nobody has listened to them. The page has only been run on Chromium's software GPU.

## The code

It's all in site/src. rules/ has the whole-number rules and their proofs, and river/ has the map and the flights. world.stet steps them, game.stet keeps the score, paint/ draws, and app.stet is the page.

The page uses Stet's look, icons, dialog, tooltips and shortcuts. It leaves out toasts, since the advice has to stay for as long as it applies. It leaves out zoomable and gestures too, since a press has to flash the lantern at once and a drag has to carry it.
