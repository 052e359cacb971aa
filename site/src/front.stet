// The sampler being sewn, from either side.
import ./cloth { Picture, Square }
import ./fabric { Leg, Linen, Strand, Yarn }
import ./play
import ./sewing
import ./shapes { Point, middle_of, point_of, squares_path, unit, view_box }
import ./thread { Stitch }

// Positions are all as seen from the back, so the front is drawn in a mirror.
pub view Front() {
  live size = play.evidence.size
  live mirror = "matrix(-1 0 0 1 {@size * unit} 0)"

  <svg class="layer" viewBox={view_box(@size)} role="img" aria-label="The front of the sampler">
    <Linen size={@size}/>
    <g transform={@mirror}>
      <Tracing charted={play.charted} wrong={play.wrong} is_finished={sewing.is_finished}/>
      for i, stitch in sewing.stitches if i < sewing.done and stitch.side == :front key i {
        <Leg class="leg" stitch={stitch}/>
      }
      if sewing.is_finished {
        for square in play.wrong key square.name() {
          <circle
            class="wrong"
            data-square={square.name()}
            cx={middle_of(square).x}
            cy={middle_of(square).y}
            r="54"
          />
        }
      }
    </g>
  </svg>
  <svg class="layer" viewBox={view_box(@size)} aria-hidden="true">
    if sewing.current is some(stitch) {
      <g transform={@mirror}><Working stitch={stitch} part={max(sewing.part, 0.0)}/></g>
    }
  </svg>
}

// The player's chart, faint on the linen for the needle to sew over. Only its slips stay at the
// end.
view Tracing(charted: Picture, wrong: [Square], is_finished: Bool) {
  for square, floss in charted key square.name() {
    <path
      class="tracing"
      class.gone={is_finished and not wrong.has(square)}
      d={squares_path([square])}
      fill={floss.color}
    />
  }
}

// Behind the cloth, the needle and its thread are only a shadow.
view Working(stitch: Stitch, part: F64) {
  from = point_of(stitch.from.hole)
  tip = from.toward(point_of(stitch.to.hole), part)

  if stitch.side == :front {
    <Leg stitch={stitch} part={part}/>
  } else {
    <path class="behind" d="M{from.text()}L{tip.text()}" stroke={stitch.floss.color}/>
  }
  <Needle stitch={stitch} tip={tip}/>
}

view Needle(stitch: Stitch, tip: Point) {
  <g
    class="needle"
    class.under={stitch.side == :back}
    transform="translate({tip.text()}) rotate(-32)"
  >
    <Yarn class="tail" floss={stitch.floss} path="M0 -196C70 -190 75 -50 0 0M0 -196q-30 0 -42 46"/>
    <path class="steel" d="M0 0L6 -50L8 -205a8 14 0 0 0 -16 0L-6 -50ZM-3 -182h6v-28h-6Z"/>
  </g>
}

// The back with all its paper gone.
pub view BareBack() {
  live size = play.evidence.size

  <svg
    class="bare-back"
    viewBox={view_box(@size)}
    role="img"
    aria-label="The whole back of the sampler"
  >
    <Linen size={@size}/>
    for i, stitch in sewing.stitches if i < sewing.done and stitch.side == :back key i {
      <Strand strand={stitch}/>
    }
  </svg>
}
