// What a hint or the worked example draws on the paper.
import ./cloth { Floss, Hole, Square }
import ./evidence { Pin }
import ./hints { Certainty, Hint }
import ./shapes { middle_of, point_of }

// A forced cross has a solid box round it, and a likely one has a broken box and a question mark.
pub view HintMarks(hint: Hint) {
  match hint {
    :forced(cross) => <g>
      <Grounds cross={cross}/>
      <Box class="forced" square={cross.square} floss={cross.floss} sign="!"/>
    </g>
    :mistaken(cross) => <g>
      <Grounds cross={cross}/>
      <Box class="mistaken" square={cross.square} floss={cross.floss} sign=""/>
    </g>
    :likely(guess) => <Box class="likely" square={guess.square} floss={guess.floss} sign="?"/>
    :chart_fits | :none_forced | :none_likely | :too_tangled => <g/>
  }
}

pub view Example(tag: Pin) {
  <HoleCircle hole={tag.pass.hole}/>
  <Box class="example" square={tag.square} floss={tag.floss} sign=""/>
}

view Box(square: Square, floss: Floss, sign: Str, ...g) {
  <g transform="translate({middle_of(square).text()})" data-hinted={square.name()} ...>
    <rect class="box" x="-44" y="-44" width="88" height="88" rx="10" fill={floss.color}/>
    <text>{sign}</text>
  </g>
}

view Grounds(cross: Certainty) {
  for square in cross.excluded key square.name() {
    <path class="excluded" d="M{middle_of(square).text()}m-40 40l80 -80"/>
  }
  match cross.clue?.source {
    some(:pinned(pin)) => <HoleCircle hole={pin.pass.hole}/>
    some(:unused_hole(hole)) => <HoleCircle hole={hole}/>
    else => <g/>
  }
}

view HoleCircle(hole: Hole) {
  <circle class="hole-circle" cx={point_of(hole).x} cy={point_of(hole).y} r="38"/>
}
