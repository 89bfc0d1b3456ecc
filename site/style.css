@import "stet/look";

@palette { color: #e0a040; gray: warm }

:root { color-scheme: dark; --font-heading: "Iowan Old Style", Palatino, Georgia, serif; }
html, body { margin: 0; height: 100%; overflow: hidden; background: #1d2528; }
canvas { position: fixed; inset: 0; width: 100%; height: 100%; cursor: crosshair; }
canvas:focus-visible { outline-offset: -3px; }

/* A touch on the sand is a stroke, and so couldn't undo a zoom that was made anywhere else. */
main:not(.zoomed) *, main:not(.zoomed) ::backdrop { touch-action: pan-x pan-y; }
main:not(.zoomed) canvas { touch-action: none; }

.ring {
  position: fixed;
  width: 1.5rem;
  height: 1.5rem;
  translate: -50% -50%;
  border: 2px solid #f8f0e0;
  border-radius: 50%;
  box-shadow: 0 0 0 2px #121e24;
  pointer-events: none;
}
.ring.down { background: rgb(18 30 36 / 0.68); }

.bar {
  position: fixed;
  inset-inline: 0;
  display: flex;
  justify-content: space-between;
  gap: 0.4rem;
  padding: 0.75rem;
  pointer-events: none;
}
.bar.top { top: 0; align-items: start; anchor-name: --words; }

.panel {
  padding: 0.45rem 0.85rem;
  border-radius: 0.7rem;
  color: #f8f0e0;
  background: rgb(18 30 36 / 0.68);
  font-size: 0.85rem;
  line-height: 1.35;
}
.panel p, .panel h1 { margin: 0; }
.heading h1 { font-size: 1.15rem; font-weight: 500; line-height: 1.35; }
.verdict { color: #ffc968; }
.tally { text-align: end; font-variant-numeric: tabular-nums; }
.tally strong { font: 500 1.15rem / 1.35 var(--font-heading); color: #ffc968; }
.grains { font-size: 0.75rem; opacity: 0.8; }
.bar.bottom { bottom: 0; align-items: end; anchor-name: --buttons; }
.cluster { display: flex; flex-direction: column; align-items: start; gap: 0.4rem; }
.cluster:last-child { align-items: end; }
.cluster .panel { display: flex; gap: 0.15rem; padding: 0.25rem; pointer-events: auto; }
.panel button {
  min-height: 2.1rem;
  padding: 0 0.6rem;
  gap: 0.35rem;
  border: none;
  border-radius: 0.5rem;
  font: inherit;
  color: inherit;
  background: none;
  box-shadow: none;
}
.panel button:hover:enabled { background: rgb(255 255 255 / 0.14); }
.panel button[aria-pressed="true"]:enabled { color: #2a2013; background: #f3dcae; }

.needs-gpu { position: fixed; inset: 45% 1rem auto; text-align: center; }

/* A notice goes under the caption, clear of the labyrinth, and higher if the buttons need the room.
   While the book is open, it has the top of the window to itself. The room is for three lines. */
main { --notice-room: 5.25rem; --notice-top: 6rem; }
@supports (anchor-name: --words) {
  main { --notice-top: min(anchor(--words bottom, 6rem), anchor(--buttons top, 100%) - var(--notice-room)); }
}
main:has(.book) { --notice-top: 0.25rem; }
.toasts { --toasts-inset: var(--notice-top) 0.4rem auto auto; }
.toast { padding-block: 0.4rem; font-size: 0.85rem; line-height: 1.35; }
dialog { top: var(--notice-room); max-height: calc(100dvh - var(--notice-room) - 1rem); }

.book { width: min(56rem, 100vw - 1rem); max-width: none; }
.book header { display: flex; justify-content: space-between; align-items: center; }
.book h2, .book h3 { margin: 0; font-weight: 500; }
.book h3 { font-size: 1rem; }
.book ol {
  display: grid;
  grid-template-columns: repeat(auto-fill, minmax(min(12rem, 100%), 1fr));
  gap: 1.25rem 1rem;
  padding: 0;
  list-style: none;
}
.book li { display: grid; grid-template-rows: auto 1fr; gap: 0.4rem; margin: 0; }
.book li > svg {
  width: 100%;
  height: clamp(8rem, 9rem * var(--tallness), 28rem);
  border-radius: 0.5rem;
  background: rgb(255 255 255 / 0.05);
}
.book li rect { fill: #e3cfa4; }
.book li path { fill: none; stroke: #6b5232; stroke-linecap: round; stroke-linejoin: round; }
.book li circle { fill: #59636b; stroke: #f8f0e0; stroke-width: 2; }
.book [role="group"] { display: grid; grid-template-columns: 1fr auto; gap: 0.4rem; }
.book dl { display: grid; grid-template-columns: repeat(3, 1fr); margin: 0; text-align: center; }
.book dt { font-size: 0.75rem; font-weight: normal; opacity: 0.8; }
.book dd { margin: 0; font: 500 1.15rem / 1.35 var(--font-heading); color: #ffc968; }

@media (max-width: 1000px) {
  .panel:not(.waves, .calls) button span { display: none; }
}

@media (max-width: 760px) {
  .bar { padding: 0.4rem; }
  .panel { padding: 0.3rem 0.55rem; font-size: 0.75rem; }
  .heading h1, .tally strong { font-size: 0.95rem; }
  .tally { max-width: 40%; }
  .grains { font-size: 0.65rem; }
}

@media (max-width: 520px) {
  .bar.bottom { flex-wrap: wrap; }
  .cluster { display: contents; }
  .cluster .panel:last-child { order: 1; }
  .calls button { padding: 0 0.45rem; }
  .grains, .calls svg { display: none; }
}
