.toolbox { display: grid; gap: 0.5rem }
.pencils, .others { display: flex; gap: 0.4rem }

.pencil { flex: auto; min-width: 0; height: 3rem; padding: 0 0.3rem; gap: 0.4rem; font-weight: 400 }

.swatch {
  display: grid;
  place-items: center;
  flex: none;
  width: 1.6rem;
  height: 1.6rem;
  border-radius: 4px;
}

.tick { stroke-width: 3.5 }
.question { font-family: system-ui, sans-serif; font-size: 1.1rem; font-weight: 700; line-height: 1 }

.swatch.bare { background: #d3b383; color: #4a3518 }

.tally {
  display: grid;
  line-height: 1.1;
  text-align: start;
  font-variant-numeric: lining-nums tabular-nums;
}

.tally span { text-transform: capitalize }
.over b { color: #b3120c; text-decoration: underline wavy }

.others .pencil { flex: none; height: auto; padding-inline: 0.5rem }
.others .swatch { width: 1.3rem; height: 1.3rem }
.tear { flex: 1; min-width: 0; padding-inline: 0.3rem; gap: 0.3rem }
.tear small { color: inherit; font-size: 0.9em; font-weight: 400 }
.tear small::before { content: "· " }

button[aria-pressed="true"] {
  border-color: var(--wall);
  background: var(--wall);
  color: var(--cream);
}

button[aria-pressed="true"] .swatch { box-shadow: 0 0 0 1.5px var(--cream) }
button[aria-pressed="true"] .over b { color: #ffb4a8 }

/* On a phone the stitcher's card is out of sight, so her holes are repeated beside the pencils. */
.reminder { display: none }

@media (max-width: 56rem) {
  .toolbox { grid-template-columns: minmax(0, 1fr) 4.5rem }
  .reminder { display: block; grid-area: 1 / 2 / 3; align-self: center }
  .pencil { height: 2.6rem }
}

@media (max-width: 32rem) {
  .name { display: none }
  .pencils, .others, .pencil { gap: 0.2rem }
  .swatch { width: 1.3rem; height: 1.3rem }
}
