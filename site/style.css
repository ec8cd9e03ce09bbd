@import "stet/look";

@palette { color: #ffc46b; gray: cool }

:root {
  --font-heading: "Iowan Old Style", "Palatino Linotype", Palatino, Georgia, serif;
  --candle: #ffd98f;
  --moonlit: #cdd3ee;
  --shade: rgb(8 11 28 / 72%);
}

html, body { height: 100%; overflow: hidden; background: #0b1026; }

canvas {
  position: fixed;
  inset: 0;
  width: 100%;
  height: 100%;
  outline: none;
  cursor: pointer;
  touch-action: none;
  -webkit-tap-highlight-color: transparent;
}

/* Taps go through the words, to the river behind them. */
h1, .advice, .score, .tags {
  position: fixed;
  margin: 0;
  pointer-events: none;
  user-select: none;
}

/* They have to be read against the great flash too. */
h1, .advice, .score { text-shadow: 0 0 2px #0b1026, 0 0 5px #0b1026, 0 0 10px #0b1026; }

h1 { top: 20px; left: 28px; font: italic 400 26px/1.2 var(--font-heading); color: var(--candle); }

.advice { top: 58px; left: 28px; max-width: min(34rem, 55vw, 100vw - 370px); font-size: 15px; color: var(--moonlit); }

.score {
  top: 22px;
  right: 28px;
  display: grid;
  grid-template-columns: repeat(3, auto);
  gap: 6px 28px;
  text-align: right;
}

.score > div { display: block; }
.score dt { font-size: 11px; letter-spacing: 0.12em; text-transform: uppercase; color: var(--moonlit); }
.score dd { margin: 0; font: 28px/1.2 var(--font-heading); color: var(--candle); }

.tags { inset: 0; padding: 0; list-style: none; }

.tags li {
  position: absolute;
  min-width: 36px;
  margin: 0;
  padding: 1px 5px 5px;
  translate: -50% -50%;
  border-radius: 7px;
  font-size: 12px;
  line-height: 16px;
  text-align: center;
  white-space: nowrap;
  color: var(--moonlit);
  background: var(--shade);
  transition: background 0.6s, color 0.6s, box-shadow 0.6s;
}

.tags li.following { color: #3a2000; background: var(--candle); box-shadow: 0 0 18px #ffb34799; }

/* The tag of a tree that's off the screen points its way. */
.tags li[data-points]::before {
  content: "";
  position: absolute;
  top: calc(50% - 7px);
  width: 7px;
  height: 14px;
  background: var(--moonlit);
}

.tags li[data-points=left]::before { right: 100%; clip-path: polygon(0 50%, 100% 0, 100% 100%); }
.tags li[data-points=right]::before { left: 100%; clip-path: polygon(100% 50%, 0 0, 0 100%); }
.tags li.following[data-points]::before { background: var(--candle); }

.tags svg { display: inline; width: 12px; height: 12px; margin-left: 2px; vertical-align: -1px; fill: currentColor; }
.tags [role=meter] { height: 2px; background: rgb(128 128 128 / 35%); }
.tags [role=meter] div { height: 100%; background: currentColor; }
.tags .low { color: #f0344a; }

.controls {
  position: fixed;
  bottom: 14px;
  left: 50%;
  display: flex;
  gap: 2px;
  padding: 4px;
  translate: -50%;
  border: 1px solid rgb(255 255 255 / 10%);
  border-radius: 99px;
  background: var(--shade);
}

.controls button { border-radius: 99px; white-space: nowrap; color: var(--moonlit); }
.controls button[aria-pressed=true] { color: #3a2000; background: var(--candle); }

/* It's as wide for either of its labels, so that the other buttons stay still. */
.controls .lamp { width: 9.5em; padding-inline: 0; }

.controls .encore { color: var(--candle); }

/* A notice lies over the sky, and lets taps through. */
.toasts { --toasts-inset: 130px 28px auto auto; }
.toast { pointer-events: none; }
.toast button { pointer-events: auto; }

dialog h2 { outline: none; }

@media (max-width: 760px) {
  h1, .advice, .score { left: 16px; right: 16px; max-width: none; text-align: center; }
  .score { top: auto; bottom: 72px; justify-content: center; gap: 0 5vw; white-space: nowrap; }
  .toasts { --toasts-inset: 150px 16px auto auto; }
}

/* A second row would cover the nearest trees' tags, so after the win all six figures share one. */
@media (max-width: 760px) and (min-height: 521px) {
  .score:has(> :nth-child(4)) { display: flex; align-items: end; gap: 2vw; inset-inline: 4px; }
  .score:has(> :nth-child(4)) dt { font-size: 10px; line-height: 1.2; letter-spacing: 0; text-transform: none; }
  .score:has(> :nth-child(4)) dd { font-size: min(5vw, 24px); }
}

@media (max-width: 600px) {
  .controls { gap: 0; }
  .controls button:not(.icon) { width: 5em; padding: 0; font-size: 12px; line-height: 1.1; white-space: normal; }
}

/* The other buttons close up to make room for the encore's, on a phone that's held either way. */
@media (max-width: 760px) {
  .controls:has(.encore) { gap: 0; }
  .controls:has(.encore) button:not(.icon) { width: 5em; padding: 0; font-size: 12px; line-height: 1.1; white-space: normal; }
  .controls:has(.encore) button.encore { width: 3.8em; }
}

@media (max-width: 350px) {
  .controls:has(.encore) { padding-inline: 2px; }
  .controls:has(.encore) .icon { width: 28px; min-width: 0; padding-inline: 0; }
}

@media (max-height: 520px) {
  h1 { top: 8px; font-size: 18px; text-align: left; }
  .advice { top: 32px; max-width: min(55vw, 100vw - 310px); font-size: 13px; text-align: left; }
  .score { inset: 8px 16px auto auto; gap: 0 12px; }
  .score dd { font-size: 20px; }
}
