.tail { --ply: 9px }

.tracing { opacity: 0.25; transition: opacity 1s }
.tracing.gone { opacity: 0 }
.wrong { fill: none; stroke: #c0140c; stroke-width: 7; filter: drop-shadow(0 0 3px white) }

.behind { stroke-width: 10; stroke-linecap: round; stroke-dasharray: 4 20; opacity: 0.7 }
.needle { transition: opacity 0.08s }
.needle.under { opacity: 0.3 }

.steel {
  fill: #e6eaee;
  fill-rule: evenodd;
  stroke: #59626c;
  stroke-width: 2.5;
  stroke-linejoin: round;
}

.bare-back { display: block; width: 100% }
