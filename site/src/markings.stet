// What the player has put on the paper.
import ./cloth { Square }
import ./game { Chart, Mark }
import ./shapes { middle_of }

pub view Marks(chart: Chart) {
  for square, mark in chart key square.name() { <Chip square={square} mark={mark}/> }
}

view Chip(square: Square, mark: Mark) {
  <g transform="translate({middle_of(square).text()})">
    match mark {
      :cross(floss) => <g class="chip">
        <rect x="-29" y="-29" width="58" height="58" rx="9" fill={floss.color}/>
        <path d="M-12 -12l24 24m0 -24l-24 24" stroke={floss.ink}/>
      </g>
      :dot => <circle class="dot" r="7"/>
    }
  </g>
}
