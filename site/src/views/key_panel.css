.key {
  grid-area: key;
  overflow-y: auto;
  padding: 1rem 1.1rem 2rem;
  background: var(--paper);
  color: var(--ink);
  font-family: var(--serif);
  line-height: 1.35;
  --faded: #6b5f55;
}

/* The fields read as part of the page until they're pointed at. */
input, textarea {
  width: calc(100% + 0.6rem);
  height: auto;
  min-height: 0;
  margin: 0 -0.3rem;
  padding: 0 0.3rem;
  border: 0;
  border-radius: 3px;
  background: none;
  box-shadow: none;
  color: inherit;
  font: inherit;
}

:is(input, textarea):is(:hover, :focus) { background: #fffaf0; box-shadow: 0 0 0 1px #c9bca2 }
input { font-weight: bold; text-overflow: ellipsis }
input::placeholder { color: inherit; opacity: 1 }
input:focus::placeholder { opacity: 0.4 }
.title { font-size: 1.5rem }
.name { font-size: 1.1rem }

textarea {
  display: block;
  width: calc(100% - 2.1rem);
  margin: 0.15rem 0 0 2.1rem;
  color: #54473d;
  font-size: 0.95rem;
  font-style: italic;
  resize: none;
}

textarea::placeholder { color: #85786b }

.tally { margin: 0.1rem 0 0; padding-bottom: 0.6rem; border-bottom: 3px double var(--ink); color: var(--faded) }

.start { display: flex; align-items: center; gap: 0.6rem; padding: 0.5rem 0; border-bottom: 1px solid #d8cdb6; font: inherit; white-space: nowrap }
.start select { flex: 1; min-width: 0; background-color: #fffaf0; font: inherit; text-overflow: ellipsis }

.first-steps { margin: 2.5rem 1rem; color: var(--faded); font-size: 1.05rem; text-align: center }
.first-steps svg { width: 11rem; margin: 0 auto 0.8rem; fill: none; stroke: #9c3b32; stroke-width: 4; stroke-linecap: round }

.entry { padding: 0.65rem 0 0.55rem; border-bottom: 1px solid #d8cdb6; break-inside: avoid }
.entry header { display: grid; grid-template-columns: 2.4rem minmax(0, 1fr); align-items: center }
.entry h4 { margin: 0; font-size: 1rem }
.entry small { color: var(--faded); font-size: 0.85rem }

.roundel {
  grid-row: span 2;
  display: grid;
  place-items: center;
  width: 1.9rem;
  height: 1.9rem;
  border-radius: 50%;
  color: white;
  font-weight: bold;
  print-color-adjust: exact;
}

.exits { margin: 0.25rem -0.3rem 0; padding: 0; list-style: none; font-size: 0.98rem }
.exits li { display: flex; gap: 0.4rem; margin: 0; padding: 0.1rem 0.3rem; border-radius: 3px; cursor: default }
.exits li:is(:hover, :focus-visible) { background: #ffc93c55 }
.exits b { flex: none; min-width: 2rem }
.other .exits b { min-width: 4rem }

.caution, .unseen { display: flex; align-items: center; gap: 0.4rem; margin: 0.3rem 0 0 2.4rem; color: #9c3b32; font-style: italic }
.unseen { color: #215b76 }

.part {
  margin: 1.2rem 0 0;
  color: var(--faded);
  font-size: 0.8rem;
  letter-spacing: 0.14em;
  text-transform: uppercase;
  break-after: avoid;
}

.set-aside { padding-bottom: 0.55rem; border-bottom: 1px solid #d8cdb6 }
.set-aside p { margin: 0.2rem 0; color: var(--faded); font-size: 0.85rem }
.set-aside div { display: flex; align-items: center; gap: 0.4rem }
.set-aside textarea { flex: 1; margin: 0.15rem 0 0 -0.3rem }

/* A field would cut a long name short, so paper gets plain text. */
.printed { display: none }

@media print {
  .key { overflow: visible; padding: 0; columns: 3; column-gap: 8mm }
  input, textarea, .first-steps, .start, .set-aside { display: none }
  .key, .exits li:is(:hover, :focus-visible) { background: none; outline: none }
  .printed { display: block; margin: 0; overflow-wrap: anywhere }
  p.printed { margin: 0.2rem 0 0 2.4rem; font-style: italic; white-space: pre-line }
}
