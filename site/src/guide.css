.guide {
  width: min(44rem, 100vw - 1rem);
  max-width: none;
  background: var(--cream);
  color: var(--ink);
}

h2 { margin: 0; outline: none; font-size: 1.4rem; font-style: italic; font-weight: 400 }

section {
  display: grid;
  grid-template-columns: 6.5rem 1fr;
  align-items: center;
  gap: 1rem;
  margin: 0.75rem 0;
  padding: 0;
  border: 0;
}

p { margin: 0; line-height: 1.4 }
details p { margin-bottom: 0.5rem }

.picture { --ply: 18px; border-radius: var(--radius); background: #d3b383 }
.symbols { display: flex; align-items: center; justify-content: center; aspect-ratio: 1 }
.symbols :global(svg) { width: 50%; height: auto; color: #5a4120 }
.stars :global(svg) { width: 28%; fill: #e8b11a }
.signs { gap: 10%; color: #5a4120; font: 700 2rem system-ui, sans-serif }
.signs :global(svg) { width: 36%; stroke-width: 3.5 }
.rule { fill: none; stroke: #4a351866; stroke-width: 3 }
.ridge { stroke: #2f62a8; stroke-width: 9; stroke-dasharray: 18 14 }
.box { fill: #fffaf066; stroke: var(--wall); stroke-width: 12 }
text { fill: var(--wall); font-size: 100px; font-weight: 700; text-anchor: middle }

@media (max-width: 32rem) {
  section { grid-template-columns: 4.5rem 1fr; align-items: start; gap: 0.75rem }
}
