.squares {
  position: absolute;
  display: grid;
  grid-template: repeat(var(--size), 1fr) / repeat(var(--size), 1fr);
  touch-action: pinch-zoom;
}

.squares button {
  all: unset;
  cursor: pointer;
  -webkit-tap-highlight-color: transparent;
}

/* A button with round corners couldn't be pressed there, so its outlines are drawn on this. */
.squares button::after { content: ""; display: block; height: 100%; border-radius: 4px }
.squares button:focus-visible::after { outline: 3px solid var(--wall); outline-offset: -2px }
.tearing button { cursor: crosshair }

@media (hover: hover) {
  .squares:not(.tearing) button.hovered::after { box-shadow: inset 0 0 0 2px #33281c99 }
}

.tear-ring {
  fill: #fffaf052;
  stroke: #33281c;
  stroke-width: 4;
  stroke-dasharray: 12 9;
  stroke-linejoin: round;
}

.stretch { fill: #fffdf5; opacity: 0.3 }

.count {
  position: absolute;
  inset: auto 0 1.4%;
  width: fit-content;
  margin: 0 auto;
  padding: 0.1em 0.8em;
  border-radius: 1em;
  background: #faf4e4d9;
  font-size: clamp(0.75rem, 2.2vmin, 1.05rem);
  pointer-events: none;
}
