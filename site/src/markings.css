.chip { animation: press 0.14s ease-out }
.chip rect { stroke: #fffaf0; stroke-width: 3.5; paint-order: stroke }
.chip path { stroke-width: 5; stroke-linecap: round }
.dot { fill: #4a3518; opacity: 0.75 }

@keyframes press {
  from { scale: 0.6 }
}
