// The back of the frame: brown paper, with the linen and its thread showing through the windows.
import ./cloth { Floss, Picture, Square, column_name }
import ./evidence { Evidence }
import ./fabric { Linen, Strand }
import ./shapes {
  Layer, arrows_path, full_width, grid_path, margin, middle_of, ragged_path, strand_path, unit,
  view_box,
}

// The ridges of the `favored` color are drawn more boldly than the rest, until they've been read.
pub view Backing(evidence: Evidence, charted: Picture, favored: Floss?) {
  size = evidence.size

  <svg class="layer" viewBox={view_box(size)} aria-hidden="true">
    <filter id="grain" x="0" y="0" width="1" height="1">
      <feTurbulence type="fractalNoise" baseFrequency="0.012 0.35" numOctaves="3"/>
      <feColorMatrix values="0 0 0 0 0.35  0 0 0 0 0.22  0 0 0 0 0.08  0.3 0 0 0 -0.08"/>
    </filter>
    <mask id="torn-core"><Holes windows={evidence.windows} size={size} layer={:core}/></mask>
    <mask id="torn-face"><Holes windows={evidence.windows} size={size} layer={:face}/></mask>

    <Linen size={size}/>
    for i, strand in evidence.strands key i { <Strand strand={strand}/> }
    <g class="lifted"><Sheet size={size} fill="#efdcb4" mask="url(#torn-core)"/></g>
    <g mask="url(#torn-face)">
      <Sheet size={size} fill="#d3b383"/>
      <Sheet size={size} filter="url(#grain)"/>
    </g>
  </svg>
  <svg class="layer" viewBox={view_box(size)} aria-hidden="true">
    <path class="grid" d={grid_path(size)}/>
    <g mask="url(#torn-core)">
      for i, strand in evidence.strands if strand.from != strand.to key i {
        <g
          class="ridge"
          class.spent={evidence.is_read(strand, charted)}
          class.faint={favored is some(floss) and floss != strand.floss}
        >
          <path class="crease" d={strand_path(strand)}/>
          <path class="tint" d={strand_path(strand)} stroke={strand.floss.color}/>
        </g>
      }
    </g>
    <Rulers size={size}/>
    <path class="arrows" d={arrows_path(evidence.stitcher.route, size)}/>
  </svg>
}

view Sheet(size: Int, ...rect) {
  <rect x={-margin} y={-margin} width={full_width(size)} height={full_width(size)} .../>
}

view Holes(windows: [Square], size: Int, layer: Layer) {
  <Sheet size={size} fill="white"/>
  for window in windows key window.name() {
    <g transform="translate({middle_of(window).text()})">
      <path class="tear" d={ragged_path(window, layer)}/>
    </g>
  }
}

view Rulers(size: Int) {
  <g class="rulers" font-size={16 + size * 2}>
    for i in 0..size {
      <text x={i * unit + unit / 2} y="-62">{column_name(i)}</text>
      <text x="-64" y={i * unit + unit / 2}>"{i + 1}"</text>
    }
  </g>
}
