.squares {
  position: absolute;
  display: grid;
  grid-template: repeat(var(--size), 1fr) / repeat(var(--size), 1fr);
}

.squares button {
  all: unset;
  cursor: crosshair;
}
