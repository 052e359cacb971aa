@import "stet/look";

@palette { color: #9c2f2b; gray: warm }

:root {
  color-scheme: light;
  --font-sans: "Iowan Old Style", "Palatino Linotype", Palatino, Georgia, "Liberation Serif", serif;
  --font-heading: var(--font-sans);
  --font-size: 16px;
  --radius: 5px;
  --wall: #22403d;
  --cream: #faf4e4;
  --ink: #33281c;
  --faded-ink: #6b5a43;
  --gilt: #e8c877;
  --doubt: #6d1fb0;
}

body {
  background:
    radial-gradient(ellipse at 35% 30%, #ffffff1a, transparent 65%),
    repeating-linear-gradient(90deg, #0000 0 46px, #ffffff08 46px 50px, #0000 50px 56px, #ffffff08 56px 60px),
    var(--wall);
  color: var(--ink);
}

.room {
  --frame-width: clamp(28rem, 100dvh - 5.5rem, 56rem);
  min-height: 100dvh;
  padding: 0 1.5rem 2rem;
}

.room > :is(header, main, section) {
  max-width: calc(var(--frame-width) + 27rem);
  margin-inline: auto;
}

.masthead { display: flex; align-items: center; gap: 0.25rem; height: 3.75rem; color: var(--cream) }
.masthead button { color: inherit; font-weight: 400 }
.masthead button:hover { background: #ffffff1f }
.masthead button:focus-visible { outline-color: var(--cream) }

.masthead h1 {
  flex: 1;
  margin: 0;
  font-size: 1.55rem;
  font-weight: 400;
  font-style: italic;
  letter-spacing: 0.01em;
}

.room > main {
  display: grid;
  grid-template: "stage premise" auto "stage desk" 1fr / minmax(0, 1fr) 25rem;
  align-items: start;
  gap: 0.75rem 2rem;
}

.desk { grid-area: desk; display: grid; gap: 0.75rem }

.premise {
  grid-area: premise;
  margin: 0;
  color: var(--cream);
  font-size: 1.15rem;
  font-style: italic;
  line-height: 1.3;
}

/* A slip of card on the desk. */
.slip {
  --secondary: #ede2c6;
  position: relative;
  margin: 0;
  padding: 0.75rem 1rem;
  border-radius: var(--radius);
  background: var(--cream);
  box-shadow: 0 2px 8px #0006;
}

.stage { grid-area: stage; perspective: 2400px }
.swivel { display: grid; transform-style: preserve-3d; transition: transform 1.1s ease-in-out }
.swivel.turned { transform: rotateY(180deg) }

/* The frame's four sides are borders, which gives it mitered corners. */
.frame {
  grid-area: 1 / 1;
  backface-visibility: hidden;
  border: clamp(8px, 2.2vmin, 20px) solid;
  border-color: #8d6a44 #74532f #63452a #7f5d39;
  box-shadow: 0 0 0 1px #2a1b0c, 0 14px 30px #0009;
}

.frame.gilded {
  transform: rotateY(180deg);
  border-color: #e3c16f #c39a42 #a67c2c #d4ae58;
  outline: 3px ridge #f2da96;
  outline-offset: -7px;
  pointer-events: none;
}

.gilded .opening { background: #efe5cd }

.opening { position: relative; aspect-ratio: 1; background: #d3b383; user-select: none }

.opening::after {
  content: "";
  position: absolute;
  inset: 0;
  box-shadow: inset 0 2px 14px #2d1a0580;
  pointer-events: none;
}

/* Each drawing has a layer of its own, so that the paper isn't painted again for every mark. */
.layer {
  position: absolute;
  inset: 0;
  width: 100%;
  height: 100%;
  will-change: transform;
  pointer-events: none;
}

@media (max-width: 56rem) {
  .room { padding-inline: 0.5rem }
  .room > :is(header, main, section) { max-width: 36rem }
  .room > main { grid-template: "premise" "stage" "desk" / minmax(0, 1fr); gap: 0.5rem }
  .premise { font-size: 0.95rem; line-height: 1.2 }
  .desk { gap: 0.5rem }
  .slip { padding: 0.6rem }

  /* The tools come first, so that they're on the screen together with the frame. */
  .desk > .preview { order: 2 }
  .desk > .stitcher { order: 1 }
  .masthead { height: 3rem }
  .masthead h1 { font-size: 1.2rem }
}

@media (prefers-reduced-motion: reduce) {
  *, ::before, ::after { animation-duration: 0s !important; transition-duration: 0s !important }
}
