.lifted { filter: drop-shadow(2px 5px 5px #2d1a0599) }
.grid { fill: none; stroke: #4a35183d; stroke-width: 1.5 }

.arrows {
  fill: none;
  stroke: #5a4120;
  stroke-width: 2.5;
  stroke-linecap: round;
  stroke-linejoin: round;
  opacity: 0.7;
}

.rulers { fill: #5a4120; text-anchor: middle; dominant-baseline: central; font-style: italic }

.ridge { fill: none; stroke-linecap: round; opacity: 0.85; transition: opacity 0.2s }
.ridge.faint { opacity: 0.45 }
.ridge.spent { opacity: 0.22 }
.crease { stroke: #5c3c12; stroke-width: 7; opacity: 0.25 }
.tint { stroke-width: 4; stroke-dasharray: 11 10 }

.tear { animation: rip 0.35s steps(5) }

@keyframes rip {
  from { scale: 0.2; rotate: -25deg }
}
