.chip { animation: press 0.14s ease-out }
.chip rect { stroke: #fffaf0; stroke-width: 3.5; paint-order: stroke }
.chip path { stroke-width: 5; stroke-linecap: round }
.dot { fill: #4a3518; opacity: 0.75 }

.doubt { fill: none }
.doubt .halo { stroke: #fffaf0; stroke-width: 13 }
.doubt .line { stroke: var(--doubt); stroke-width: 7 }

@keyframes press {
  from { scale: 0.6 }
}

text {
  text-anchor: middle;
  dominant-baseline: central;
  font-family: system-ui, sans-serif;
  font-weight: 700;
}

.chip text { font-size: 34px }

.tag { font-size: 21px }
.tag rect { stroke: #fffaf0; stroke-width: 5; paint-order: stroke }
.tags { filter: drop-shadow(0 1px 2px #2d1a05b3) }

@media (max-width: 32rem) {
  .tags { scale: 1.25 }
}
