// What's written on the paper: the player's marks, the squares in doubt and the holes' numbers.
import ./cloth { Hole, Picture, Square }
import ./evidence { Pin, uncharted }
import ./game { Chart, Mark }
import ./shapes { full_width, middle_of, point_of }

// A cross that's been charted where its tag says takes over the tag's number.
pub view Marks(chart: Chart, tags: [Pin]) {
  for square, mark in chart key square.name() {
    tag = tags.first_where(tag => tag.square == square and mark == :cross(tag.floss))
    <Chip square={square} mark={mark} number={tag.map(it => it.pass.cross)}/>
  }
}

pub view Chip(square: Square, mark: Mark, number: Int?) {
  <g transform="translate({middle_of(square).text()})" data-square={square.name()}>
    match mark {
      :cross(floss) => <g class="chip">
        <rect x="-29" y="-29" width="58" height="58" rx="9" fill={floss.color}/>
        if number is some(shown) {
          <text fill={floss.ink}>"{shown}"</text>
        } else {
          <path d="M-11 -11l22 22m0 -22l-22 22" stroke={floss.ink}/>
        }
      </g>
      :dot => <circle class="dot" r="7"/>
    }
  </g>
}

// An outline runs outside a square's cross and inside a hint's box, so all three can be seen. Its
// corners are cut off, well clear of the holes.
const doubt_outline = "M-18 -38h36l20 20v36l-20 20h-36l-20 -20v-36z"

pub view Doubts(squares: [Square]) {
  for square in squares key square.name() {
    <g class="doubt" transform="translate({middle_of(square).text()})">
      <path class="halo" d={doubt_outline}/>
      <path class="line" d={doubt_outline}/>
    </g>
  }
}

// The numbers of the holes whose crosses are still to be charted.
pub view Tags(tags: [Pin], charted: Picture, size: Int) {
  live waiting = uncharted(tags, charted)

  for hole in Set.of(@waiting.map(tag => tag.pass.hole)) key "{hole.x},{hole.y}" {
    <TagStack hole={hole} tags={@waiting.filter(tag => tag.pass.hole == hole)} size={size}/>
  }
}

// Tags are scaled so that they're about as large on the screen for any size of cloth.
view TagStack(hole: Hole, tags: [Pin], size: Int) {
  scale = (F64(full_width(size)) / 1000.0).sqrt()

  <g transform="translate({point_of(hole).text()}) scale({scale})" data-hole="{hole.x},{hole.y}">
    <g class="tags">
      for i, tag in tags key tag.square.name() {
        width = 16 + 13 * tag.pass.name().size
        <g class="tag" transform="translate(0 {30 * i - 15 * (tags.size - 1)})">
          <rect x={-width / 2} y="-14" width={width} height="28" rx="14" fill={tag.floss.color}/>
          <text fill={tag.floss.ink}>{tag.pass.name()}</text>
        </g>
      }
    </g>
  </g>
}
