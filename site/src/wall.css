.wall {
  display: grid;
  grid-template-columns: repeat(auto-fit, minmax(16rem, 1fr));
  gap: 1.5rem 2.25rem;
  margin-top: 2.5rem;
  color: var(--cream);
  outline: none;
}

.group { display: grid; grid-template-columns: repeat(3, 1fr); gap: 0.6rem 0.8rem }

h2 {
  grid-column: 1 / -1;
  margin: 0;
  padding-bottom: 0.2rem;
  border-bottom: 1px solid #faf4e440;
  font-size: 1.05rem;
  font-weight: 400;
  font-style: italic;
}

.hanging {
  display: grid;
  gap: 0.35rem;
  align-content: start;
  padding: 0;
  color: inherit;
  background: none;
}

.hanging:focus-visible { outline: 2px solid var(--cream); outline-offset: 3px }

.edge {
  border: 5px solid;
  border-color: #8d6a44 #74532f #63452a #7f5d39;
  box-shadow: 0 4px 9px #0009;
  transition: rotate 0.2s;
}

.turned .edge { border-color: #e3c16f #c39a42 #a67c2c #d4ae58 }
.hanging:hover .edge { rotate: -2.5deg }
.edge :global(svg) { display: block; width: 100%; height: auto }
.paper { background: #d3b383; fill: #f3ead3 }

.caption {
  display: flex;
  align-items: center;
  justify-content: center;
  gap: 1px;
  border-radius: 1em;
  font-size: 0.8rem;
  white-space: nowrap;
}

.caption :global(svg) { width: 0.8em; height: 0.8em; fill: currentColor }
[aria-current] .caption { background: var(--gilt); color: var(--ink); font-weight: 700 }
