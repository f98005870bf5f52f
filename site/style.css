@import "stet/look";

@palette { color: #e59a8c; gray: warm }

:root {
  --serif: "Iowan Old Style", "Palatino Linotype", Palatino, Georgia, serif;
  --font-heading: var(--serif);
  --radius: 6px;
  --coal: #1b1816;
  --desk: #27221f;
  --seam: #403833;
  --paper: #f3ecdc;
  --ink: #2a2320;
  --lamp: #e9b949;
}

body { background: var(--coal) }

.app {
  display: grid;
  grid-template: "masthead masthead" auto "desk key" minmax(0, 1fr) / minmax(0, 1fr) clamp(19rem, 25vw, 25rem);
  height: 100dvh;
}

.app.for-players { grid-template: "masthead" auto "desk" minmax(0, 1fr) / minmax(0, 1fr) }

/* A tool's warning may still be up, and it can name a shaft or a door that they don't know of. */
.for-players [data-kind="warning"] { display: none }

.masthead {
  grid-area: masthead;
  display: flex;
  align-items: center;
  gap: 0.25rem;
  padding: 0.5rem 1rem;
  border-bottom: 1px solid var(--seam);
}

.masthead h1 { margin: 0 auto 0 0; font-size: 1.35rem; white-space: nowrap }
.masthead h1 em { color: var(--primary-text); font-weight: normal }

/* The desk */

.desk {
  grid-area: desk;
  display: grid;
  grid-template: "depths toolbar" auto "depths board" minmax(0, 1fr) "depths hint" auto / 7rem minmax(0, 1fr);
  gap: 0.6rem 0.9rem;
  padding: 0.75rem 1rem 0.6rem;
  background: var(--desk);
}

.toolbar { grid-area: toolbar; display: flex; flex-wrap: wrap; align-items: center; gap: 0.5rem 0.75rem }
.toolbar .segmented button[aria-pressed="true"] { background: var(--paper); color: var(--ink) }
.zoom { margin-inline-start: auto }
.zoom > * { position: static }
.zoom button { border: 0; background: none; box-shadow: none }
.zoom button:hover:enabled { background: var(--seam) }
.history { display: flex }
.bore { width: 1.2rem; height: 1.2rem; fill: currentColor }

.hint {
  grid-area: hint;
  margin: 0;
  min-height: 1.5em;
  color: var(--muted-foreground);
  font-size: 0.9rem;
  text-align: center;
}

.board { grid-area: board; position: relative; overflow: hidden; border-radius: 3px; user-select: none }
.board > svg { position: absolute; inset: 0; width: 100%; height: 100%; max-width: none }

/* The pane has a layer of its own, so that drawing on it doesn't repaint the sheet. */
#pane { touch-action: none; cursor: crosshair; will-change: transform }
#pane.tool-move { cursor: grab }
#pane.panning { cursor: grabbing }
#pane:focus { outline: none }
#pane:focus-visible { outline: 2px solid var(--lamp); outline-offset: -2px }
#pane * { pointer-events: none }
.cursor { fill: #fff4; stroke-width: 2 }
.glow { fill: #ffc93c88; stroke: #d98a00; stroke-width: 3; stroke-linejoin: round }
.doorway { fill: none; stroke: #ee7a00; stroke-width: 17; stroke-linecap: round; stroke-linejoin: round; opacity: 0.4 }
.door-to-be { font-family: var(--serif) }
.door-to-be > :first-child { fill: none; stroke: var(--ink); stroke-width: 2 }
.no-entry { fill: none; stroke: #c62f22; stroke-width: 3.5; stroke-linecap: round }
.to-be { opacity: 0.8; fill: var(--ink) }
.to-be text { font: bold 20px var(--serif); text-anchor: middle; stroke: var(--paper); stroke-width: 5; paint-order: stroke }
.scribble { opacity: 0.88 }

/* The depth gauge */

.depths { grid-area: depths; display: flex; flex-direction: column }
.headframe { width: 6rem; fill: none; stroke: #b9ab9c; stroke-width: 2; stroke-linecap: round }
.headframe .cable { stroke: var(--lamp); stroke-width: 2 }
.sheave { transform-origin: 33px 22px; stroke: var(--lamp); transition: rotate 0.5s ease-in-out }
.sheave circle { fill: var(--desk); stroke-width: 3 }

.strata { position: relative; display: grid; grid-auto-rows: 1fr; flex: 0 1 22rem; border-top: 3px solid #b9ab9c }

.strata button {
  display: flex;
  flex-direction: column;
  align-items: center;
  justify-content: center;
  gap: 0;
  padding: 0 0 0 1.6rem;
  border-radius: 0;
  border-bottom: 2px solid var(--desk);
  background: linear-gradient(90deg, transparent 0.4rem, var(--coal) 0 1.6rem, transparent 0),
    color-mix(in srgb, var(--bed) 24%, var(--desk));
  color: var(--bed);
  transition: background-color 0.3s, color 0.3s;
}

.strata button:hover { background-color: color-mix(in srgb, var(--bed) 36%, var(--desk)); color: white }
.strata button[aria-pressed="true"] { background-color: var(--bed); color: var(--ink) }
.strata strong { font: bold 1.5rem/1.1 var(--serif) }
.strata small { color: inherit; font-size: 0.75rem }
.strata .dug { padding-inline: 2px; line-height: 1.15; text-align: center; white-space: normal }

.cage {
  position: absolute;
  top: -3px;
  left: 15px;
  width: 2px;
  background: var(--lamp);
  pointer-events: none;
  transition: height 0.5s ease-in-out;
}

.cage::after {
  content: "";
  position: absolute;
  bottom: -14px;
  left: -6px;
  width: 14px;
  height: 20px;
  border: 2px solid var(--lamp);
  border-radius: 5px 5px 1px 1px;
  background: repeating-linear-gradient(90deg, var(--coal) 0 2px, var(--lamp) 0 4px);
  box-shadow: 0 0 12px #e9b94999;
}

.depths .showing {
  display: flex;
  flex-direction: column;
  align-items: center;
  gap: 0.3rem;
  margin-top: 0.8rem;
  color: var(--muted-foreground);
  font-size: 0.8rem;
  text-align: center;
}

@media (prefers-reduced-motion: reduce) {
  .sheave, .cage { transition: none }
}

/* Help */

.help { width: min(36rem, 92vw); max-width: none }
.help h2 { outline: none }
.help li { margin-block: 0.3rem }
.help dl.shortcuts { display: block; columns: 2 13rem; column-gap: 2rem }

/* On a narrow screen, the levels go in a row and the key goes below the map. */

@media screen and (max-width: 1420px) {
  .toolbar { column-gap: 0.5rem }
  .toolbar .segmented button { padding-inline: 0.5rem }
}

@media screen and (max-width: 1240px) {
  .toolbar button:not([aria-pressed="true"]) .word { position: absolute; clip-path: inset(50%); width: 1px; overflow: hidden }
}

@media screen and (max-width: 860px) {
  .app { grid-template: "masthead" "desk" "key" / minmax(0, 1fr); height: auto; min-height: 100dvh }
  .desk { grid-template: "depths" "toolbar" "board" "hint" / minmax(0, 1fr); padding: 0.6rem 0.5rem }
  .for-players .desk { align-content: start }
  .board { aspect-ratio: 1160 / 876 }

  .depths { flex-flow: row wrap; gap: 0.6rem 1rem }
  .headframe, .cage { display: none }
  .strata { flex: 1 1 20rem; grid-auto-flow: column; grid-auto-columns: 1fr; gap: 2px; border: 0 }
  .strata button { padding: 0.3rem 0; background-image: none; border-radius: 4px }
  .strata strong { font-size: 1.15rem }
  .depths .showing { flex-direction: row; margin: 0 }
}

@media screen and (max-width: 720px) {
  .masthead { gap: 0; padding-inline: 0.5rem }
  .masthead h1 { font-size: 1rem; line-height: 1.05 }
  .masthead h1 em { display: block }
  .zoom { margin-inline: 0 auto }
  .masthead button, .toolbar .segmented button { padding-inline: 0.6rem }
  .masthead .word { position: absolute; clip-path: inset(50%); width: 1px; overflow: hidden }
}

@media screen and (max-height: 450px) {
  .strata strong { font-size: 1.15rem }
}

/* Here the words may wrap. Room is kept for that, so the map doesn't move when they change. */
@media screen and (max-width: 350px) {
  .strata .dug { height: 2.3em }
}

/* On paper, the map has the first page, and the key follows. */

@page { size: landscape; margin: 10mm }

@media print {
  :root, body, .app, .desk { display: block; height: auto; padding: 0; background: none }
  .masthead, .toolbar, .depths, .hint, .board > :not(.paper) { display: none }
  .app:not(.for-players) .board { break-after: page }
  .board > .paper { position: static; display: block; height: 185mm }
  .zoomed { transform: none }
  .parchment { fill: white }
}
