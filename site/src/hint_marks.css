.box { fill-opacity: 0.4; stroke: var(--wall); stroke-width: 7; animation: beckon 0.5s ease-out }
.likely .box { fill-opacity: 0.2; stroke-dasharray: 14 10 }
.mistaken .box { fill: none; stroke: #c0140c }

text {
  fill: var(--wall);
  stroke: var(--cream);
  stroke-width: 7;
  paint-order: stroke;
  font-size: 54px;
  font-weight: 700;
  text-anchor: middle;
  dominant-baseline: central;
}

.hole-circle { fill: #fffaf099; stroke: var(--wall); stroke-width: 5 }
.excluded { stroke: var(--wall); stroke-width: 4; stroke-linecap: round; opacity: 0.6 }

@keyframes beckon {
  from { scale: 1.8; opacity: 0 }
}
