p { margin: 0; line-height: 1.35 }
h2 { margin: 0; font-size: 1.3rem }
h3 { margin: 0 0 0.25rem; font-size: 1rem }

.preview { display: grid; grid-template-columns: 9rem 1fr; align-items: center; gap: 1rem }
.preview div { display: grid; gap: 0.75rem }
.preview p { color: var(--faded-ink); font-size: 0.92rem; font-style: italic }

.result { display: grid; gap: 0.6rem; padding-block: 1rem }

blockquote {
  margin: 0;
  padding: 0;
  border: 0;
  color: var(--ink);
  font-size: 1.1rem;
  font-style: italic;
}

.slips { color: #a3120b }
ul { display: grid; gap: 0.15rem; margin: 0; padding: 0; list-style: none }
li { display: flex; align-items: center; gap: 0.5rem; margin: 0; color: var(--faded-ink) }
li.earned { color: var(--ink); font-weight: 700 }
li.earned :global(svg) { fill: #e8b11a; color: #a87a00 }

.playback {
  display: grid;
  grid-template-columns: 12rem 1fr;
  align-items: center;
  gap: 0.75rem 1rem;
}

.controls { grid-column: 1 / -1; display: flex; align-items: center; gap: 0.6rem }
.controls > :first-child { flex: none; width: 6.5rem }
.controls input { flex: 1; min-width: 0 }
.stitch { min-height: 5.5em; font-variant-numeric: lining-nums tabular-nums }
