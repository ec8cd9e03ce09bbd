@import "stet/look";

@palette { color: #ffc46b; gray: cool }

:root {
  --font-heading: "Iowan Old Style", "Palatino Linotype", Palatino, Georgia, serif;
  --candle: #ffd98f;
  --moonlit: #cdd3ee;
  --shade: rgb(8 11 28 / 72%);
}

html, body { height: 100%; overflow: hidden; background: #0b1026; }

canvas {
  position: fixed;
  inset: 0;
  width: 100%;
  height: 100%;
  outline: none;
  cursor: pointer;
  touch-action: none;
  -webkit-tap-highlight-color: transparent;
}

/* The words and the buttons each have a cell of their own, and tags.stet keeps the tags off them. */
main {
  position: fixed;
  inset: 0;
  display: grid;
  grid-template: "title score" auto "advice score" 1fr "controls controls" auto / minmax(0, 1fr) auto;
  column-gap: 16px;
  place-items: start;
  padding: 20px 28px 14px;
  background: none;
}

/* Taps go through the words, to the river behind them. */
h1, .advice, .score, .tags {
  position: relative;
  margin: 0;
  pointer-events: none;
  user-select: none;
}

/* They have to be read against the great flash too. */
h1, .advice, .score { text-shadow: 0 0 2px #0b1026, 0 0 5px #0b1026, 0 0 10px #0b1026; }

h1 { grid-area: title; font: italic 400 26px/1.2 var(--font-heading); color: var(--candle); }

.advice { grid-area: advice; margin-top: 7px; max-width: min(34rem, 55vw); font-size: 15px; color: var(--moonlit); }

.score {
  grid-area: score;
  margin-top: 2px;
  display: grid;
  grid-template-columns: repeat(3, auto);
  gap: 6px 28px;
  text-align: right;
}

.score > div { display: block; }
.score dt { font-size: 11px; letter-spacing: 0.12em; text-transform: uppercase; color: var(--moonlit); }
.score dd { margin: 0; font: 28px/1.2 var(--font-heading); color: var(--candle); }

.tags { position: fixed; inset: 0; padding: 0; list-style: none; }

.tags li {
  position: absolute;
  min-width: 36px;
  margin: 0;
  padding: 1px 5px 5px;
  translate: -50% -50%;
  border-radius: 7px;
  font-size: 12px;
  line-height: 16px;
  text-align: center;
  white-space: nowrap;
  color: var(--moonlit);
  background: var(--shade);
  transition: background 0.6s, color 0.6s, box-shadow 0.6s;
}

.tags li.following { color: #3a2000; background: var(--candle); box-shadow: 0 0 18px #ffb34799; }

/* The tag of a tree that's off the screen points its way. */
.tags li[data-points]::before {
  content: "";
  position: absolute;
  top: calc(50% - 7px);
  width: 7px;
  height: 14px;
  background: var(--moonlit);
}

.tags li[data-points=left]::before { right: 100%; clip-path: polygon(0 50%, 100% 0, 100% 100%); }
.tags li[data-points=right]::before { left: 100%; clip-path: polygon(100% 50%, 0 0, 0 100%); }
.tags li.following[data-points]::before { background: var(--candle); }

.tags svg { display: inline; width: 12px; height: 12px; margin-left: 2px; vertical-align: -1px; fill: currentColor; }
.tags [role=meter] { height: 2px; background: rgb(128 128 128 / 35%); }
.tags [role=meter] div { height: 100%; background: currentColor; }
.tags .low { color: #f0344a; }

.controls {
  position: relative;
  grid-area: controls;
  justify-self: center;
  width: max-content;
  max-width: calc(100vw - 4px);
  display: flex;
  gap: 2px;
  padding: 4px;
  border: 1px solid rgb(255 255 255 / 10%);
  border-radius: 99px;
  background: var(--shade);
}

.controls button { flex: none; border-radius: 99px; white-space: nowrap; color: var(--moonlit); }
.controls button[aria-pressed=true] { color: #3a2000; background: var(--candle); }

/* A touch screen's buttons are larger, so these give up some width where the row wouldn't fit. */
.controls button.icon { flex-shrink: 1; min-width: 28px; padding-inline: 0; }

/* It's as wide for either of its labels, so that the other buttons stay still. */
.controls .lamp { width: 9.5em; padding-inline: 0; }

.controls .encore { color: var(--candle); }

/* controls.stet says when the buttons close up, since that depends on how many there are. */
.controls.tight { gap: 0; }
.controls.tight button:not(.icon) { width: 5em; padding: 0; font-size: 12px; line-height: 1.1; white-space: normal; }
.controls.tight button.encore { width: 3.8em; }

/* A notice lies over the sky, and lets taps through. */
.toasts { --toasts-inset: 130px 28px auto auto; }
.toast { pointer-events: none; }
.toast button { pointer-events: auto; }

dialog h2 { outline: none; }

/* A small window changes three things: the margins, the size of the words, and where they go. */

/* 1. A narrow window has slimmer margins. */
@media (max-width: 760px) {
  main { padding-inline: 16px; }
  .toasts { --toasts-inset: 150px 16px auto auto; }
}

/* 2. A short window has smaller words, set closer together. */
@media (max-height: 520px) {
  main { padding: 8px 16px 14px; }
  h1 { font-size: 18px; }
  .advice { margin-top: 2px; max-width: 55vw; font-size: 13px; }
  .score { margin-top: 0; gap: 0 12px; }
  .score dd { font-size: 20px; }
}

/* 3. A narrow window has one column, with the score over the buttons. A short one can't spare the
   height, so it keeps two columns down to 600 pixels. Where 2 applies too, these rules win. */
@media (max-width: 760px) and (min-height: 521px), (max-width: 600px) {
  main { grid-template: "title" auto "advice" 1fr "score" auto "controls" auto / minmax(0, 1fr); }
  h1, .advice, .score { justify-self: stretch; max-width: none; text-align: center; }
  .score { margin-bottom: 16px; justify-content: center; gap: 0 5vw; white-space: nowrap; }

  /* A second row would crowd the nearest trees, so after the win all six figures share one if they can. */
  .score.won { display: flex; flex-wrap: wrap; align-items: end; gap: 0 2vw; margin-inline: -12px; }
  .score.won dt { font-size: 10px; line-height: 1.2; letter-spacing: 0; text-transform: none; }
  .score.won dd { font-size: min(5vw, 24px); }
}
