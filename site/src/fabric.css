.weave { position: absolute; width: 0; height: 0 }

.yarn path { fill: none; stroke-linecap: round; stroke-linejoin: round }
.shade { stroke: #2b1c0a4d; stroke-width: calc(var(--ply, 13px) + 4px); translate: 1px 2px }
.core { stroke-width: var(--ply, 13px) }

.yarn .twist {
  stroke: #0000001f;
  stroke-width: calc(var(--ply, 13px) - 2px);
  stroke-linecap: butt;
  stroke-dasharray: 2.5 9;
}

.sheen { stroke: #ffffff42; stroke-width: calc(var(--ply, 13px) / 4); translate: -1px -2px }

.miniature { display: block; stroke-width: 42; stroke-linecap: round }

.plump { stroke: #2b1c0a40; stroke-width: 5; paint-order: stroke }
.furrows { fill: none; stroke: #1a0d0038; stroke-width: 2 }
.gleams { fill: none; stroke: #ffffff3d; stroke-width: 3.5; stroke-linecap: round }
