// The note on the desk, with the verdict and either the advice or a hint.
import ./advice { Advice }
import ./asking
import ./fabric { Miniature }
import ./hints { Hint }
import ./play
import ./wording

pub view AdviceNote() {
  <section class="slip advice" aria-label="Advice">
    <div class="note" role="status">
      if play.verdict is some(verdict) {
        <p class="verdict" class.settled={verdict == :only_chart}>{wording.verdict(verdict)}</p>
      }
      if play.tool == :tear {
        <AdviceText given={advice.aiming(play.verdict, play.tears_left)}/>
      } else if asking.hint is some(hint) {
        <HintText hint={hint}/>
      } else if play.verdict is some(verdict) {
        <AdviceText given={advice.last_step(verdict, play.tears_left)}/>
      } else {
        <AdviceText given={advice.next_step(play.evidence, play.charted, play.tears_left)}/>
      }
    </div>
    <div class="questions">
      <span>
        if play.game.hints == 0 { "A hint costs a star" } else { "Hints" }
      </span>
      <button class="sure" on.click={asking.ask(:what_is_forced)}>"What's forced?"</button>
      <button class="unsure" on.click={asking.ask(:what_is_likely)}>"What's likely?"</button>
    </div>
  </section>
}

view AdviceText(given: Advice) {
  <p>{wording.guidance(given, play.evidence.stitcher)}</p>
}

view HintText(hint: Hint) {
  <p>
    <strong>{wording.headline(hint)}</strong>
    " "
    <span class="reason">{wording.reason(hint, play.evidence.stitcher, play.tears_left)}</span>
    " "
    match hint {
      :forced(_) | :likely(_) => <button class="link" on.click={asking.follow(event)}>
        "Chart it"
      </button>
      :mistaken(_) => <button class="link" on.click={asking.follow(event)}>"Rub it out"</button>
      :chart_fits | :none_forced | :none_likely | :too_tangled => ""
    }
  </p>
  if hint is :likely(guess) {
    <Miniature
      class="rival"
      picture={guess.rival}
      size={play.evidence.size}
      aria-label={
        if guess.rival == play.charted { "Your own chart" } else { "Another chart that fits" }
      }
    />
  }
}
