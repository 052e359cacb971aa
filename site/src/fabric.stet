// Linen and thread, as they're drawn on both sides of the sampler.
import ./cloth { Floss, Picture }
import ./shapes { full_width, margin, middle_of, point_of, strand_path, unit, view_box }
import ./thread { Stitch }

// The patterns that the drawings share. Draw this once on the page.
pub view Weave() {
  <svg class="weave" aria-hidden="true">
    <pattern id="threads" width="25" height="25" patternUnits="userSpaceOnUse">
      <rect width="25" height="25" fill="#efe5cd"/>
      <path d="M0 6h12M12.5 18.5h12M18.5 0v12M6 12.5v12" stroke="#f8f1df" stroke-width="9"/>
      <path d="M0 0h25M0 12.5h25M0 0v25M12.5 0v25" stroke="#d9cbaa" stroke-width="1.2"/>
    </pattern>
    <pattern id="linen" x="-50" y="-50" width={unit} height={unit} patternUnits="userSpaceOnUse">
      <rect width={unit} height={unit} fill="url(#threads)"/>
      <circle cx="50" cy="50" r="8" fill="#dccdaa"/>
      <circle cx="50" cy="50" r="4.5" fill="#97835e"/>
    </pattern>
  </svg>
}

pub view Linen(size: Int) {
  <rect
    x={-margin}
    y={-margin}
    width={full_width(size)}
    height={full_width(size)}
    fill="url(#linen)"
  />
}

// A length of twisted floss.
pub view Yarn(path: Str, floss: Floss, ...g) {
  <g class="yarn" ...>
    <path class="shade" d={path}/>
    <path class="core" d={path} stroke={floss.color}/>
    <path class="twist" d={path}/>
    <path class="sheen" d={path}/>
  </g>
}

// The first `part` of a stitch on the front, which is plump in the middle and pinched at its holes.
pub view Leg(stitch: Stitch, part: F64 = 1.0, ...g) {
  (from, to) = (point_of(stitch.from.hole), point_of(stitch.to.hole))
  angle = (to.y - from.y).atan2(to.x - from.x).to_degrees()

  <g transform="translate({from.text()}) rotate({angle.round()}) scale({part} 1)" ...>
    <path
      class="plump"
      d="M3 -4C18 -31 123 -31 138 -4V4C123 31 18 31 3 4Z"
      fill={stitch.floss.color}
    />
    <path
      class="furrows"
      d="M4 -2C25 -20 110 -14 137 -1M4 0C40 -4 100 6 137 0M4 2C30 14 115 21 137 2"
    />
    <path
      class="gleams"
      d="M30 -15C55 -20 85 -20 112 -15M34 -6C55 -8 85 -6 108 -4M36 5C55 7 85 10 106 9M40 16C58 19 80 20 98 19"
    />
  </g>
}

// A whole picture, small.
pub view Miniature(picture: Picture, size: Int, ...svg) {
  <svg class="miniature" viewBox={view_box(size)} role="img" ...>
    <Linen size={size}/>
    for square, floss in picture key square.name() {
      <path d="M{middle_of(square).text()}m-31 -31l62 62m0 -62l-62 62" stroke={floss.color}/>
    }
  </svg>
}

// A stitch on the back, or the knot at an end of the thread.
pub view Strand(strand: Stitch) {
  if strand.from == strand.to {
    knot = point_of(strand.from.hole)
    <Yarn
      class="knot"
      floss={strand.floss}
      path="M{knot.text()}m-26 26q4 -18 30 -20a9 9 0 1 0 -12 -4"
    />
  } else {
    <Yarn class="strand" floss={strand.floss} path={strand_path(strand)}/>
  }
}
