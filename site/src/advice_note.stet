// Hints as they're shown: a note on the desk, and a pointer on the paper.
import ./advice
import ./cloth { Floss, Hole, Square }
import ./coaching
import ./evidence { Pin }
import ./fabric { Miniature }
import ./hints { Certainty, Hint }
import ./play
import ./shapes { middle_of, point_of }
import ./wording

pub view AdviceNote() {
  <section class="slip advice" aria-label="Advice">
    <div class="note" role="status">
      if play.verdict is some(verdict) {
        <p class="verdict" class.settled={verdict == :only_chart}>{wording.verdict(verdict)}</p>
      }
      if play.tool == :tear {
        <p>{coaching.aiming(play.verdict, play.tears_left)}</p>
      } else if advice.hint is some(hint) {
        <HintText hint={hint}/>
      } else if play.verdict is some(verdict) {
        <p>{coaching.last_step(verdict, play.tears_left)}</p>
      } else {
        <p>{coaching.next_step(play.evidence, play.charted, play.tears_left)}</p>
      }
    </div>
    <div class="questions">
      <span>
        if play.game.hints == 0 { "A hint costs a star" } else { "Hints" }
      </span>
      <button class="sure" on.click={advice.ask(:what_is_forced)}>"What's forced?"</button>
      <button class="unsure" on.click={advice.ask(:what_is_likely)}>"What's likely?"</button>
    </div>
  </section>
}

view HintText(hint: Hint) {
  <p>
    <strong>{wording.headline(hint)}</strong>
    " "
    <span class="reason">{wording.reason(hint, play.evidence.stitcher, play.tears_left)}</span>
    " "
    match hint {
      :forced(_) | :likely(_) => <button class="link" on.click={advice.follow(event)}>
        "Chart it"
      </button>
      :mistaken(_) => <button class="link" on.click={advice.follow(event)}>"Rub it out"</button>
      :chart_fits | :none_forced | :none_likely | :too_tangled => ""
    }
  </p>
  if hint is :likely(guess) {
    <Miniature
      class="rival"
      picture={guess.rival}
      size={play.evidence.size}
      aria-label={
        if guess.rival == play.charted { "Your own chart" } else { "Another chart that fits" }
      }
    />
  }
}

// A forced cross has a solid box round it, and a likely one has a broken box and a question mark.
pub view Pointer(hint: Hint) {
  match hint {
    :forced(cross) => <g>
      <Grounds cross={cross}/>
      <Box class="forced" square={cross.square} floss={cross.floss} sign="!"/>
    </g>
    :mistaken(cross) => <g>
      <Grounds cross={cross}/>
      <Box class="mistaken" square={cross.square} floss={cross.floss} sign=""/>
    </g>
    :likely(guess) => <Box class="likely" square={guess.square} floss={guess.floss} sign="?"/>
    :chart_fits | :none_forced | :none_likely | :too_tangled => <g/>
  }
}

pub view Example(tag: Pin) {
  <Ring hole={tag.pass.hole}/>
  <Box class="example" square={tag.square} floss={tag.floss} sign=""/>
}

view Box(square: Square, floss: Floss, sign: Str, ...g) {
  <g transform="translate({middle_of(square).text()})" data-hinted={square.name()} ...>
    <rect class="box" x="-44" y="-44" width="88" height="88" rx="10" fill={floss.color}/>
    <text>{sign}</text>
  </g>
}

view Grounds(cross: Certainty) {
  for square in cross.excluded key square.name() {
    <path class="excluded" d="M{middle_of(square).text()}m-40 40l80 -80"/>
  }
  match cross.clue?.source {
    some(:pinned(pin)) => <Ring hole={pin.pass.hole}/>
    some(:unused_hole(hole)) => <Ring hole={hole}/>
    else => <g/>
  }
}

view Ring(hole: Hole) {
  <circle class="ring" cx={point_of(hole).x} cy={point_of(hole).y} r="38"/>
}
