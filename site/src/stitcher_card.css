.stitcher { display: grid; grid-template: auto 1fr / 1fr 5.2rem 5.2rem; gap: 0.15rem 0.5rem }
h2 { margin: 0; font-size: 1.15rem }
h2 span { color: var(--faded-ink); font-weight: 400 }
p { grid-column: 1; margin: 0; font-size: 0.92rem; line-height: 1.3 }

figure { grid-area: 1 / 2 / 3; margin: 0; text-align: center }
figure + figure { grid-column: 3 }
figcaption { color: var(--faded-ink); font-size: 0.85rem; font-style: italic }
svg { display: block; width: 100% }

text {
  text-anchor: middle;
  dominant-baseline: central;
  font-family: system-ui, sans-serif;
  font-weight: 700;
}

.cross rect { fill: #ecdfc0 }
.cross circle { fill: var(--wall) }
.cross text { fill: var(--cream); font-size: 34px }
.beyond { stroke: #b8322f80; stroke-width: 7; stroke-dasharray: 9 7 }

.route path { fill: none; stroke: #b8322f; stroke-width: 7; stroke-linejoin: round }
.route circle { fill: #ecdfc0 }
.route text { fill: var(--ink); font-size: 48px }
