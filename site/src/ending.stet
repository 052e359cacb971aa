// Turning the frame round, and what's on the desk afterward.
import icons { Icon }
import widgets/dialog
import ./fabric { Miniature }
import ./focus
import ./front { BareBack }
import ./game { Star }
import ./patterns { mirrored }
import ./play
import ./sewing
import ./wall
import ./wording

action turn() {
  skip if running

  asked_about = copy play.sampler
  play.finish_stroke()
  if play.verdict != :only_chart {
    detail = "{wording.risk(play.verdict)} You can't change it once you've seen the front."
    if not await dialog.confirm(
      "Turn the frame already?",
      detail: detail,
      accept: "Turn it anyway",
      decline: "Keep charting",
    ) {
      return
    }
  }

  // Another tab may have taken down a different sampler meanwhile.
  if play.sampler != asked_about { return }
  play.turn()
  sewing.start()
  Window.scroll_to("top")
}

pub view Preview() {
  live size = play.evidence.size

  <section class="slip preview" aria-label="Your chart">
    <Miniature
      picture={mirrored(play.charted, @size)}
      size={@size}
      aria-label="Your chart from the front"
    />
    <div>
      <p>"Your chart from the front, where left and right change places."</p>
      <button class.primary={play.verdict == :only_chart} on.click={turn()}>
        <Icon name={icons.rotate_3d}/>
        "Turn the frame"
      </button>
    </div>
  </section>
}

pub view Result() {
  live stars = play.game.stars(play.sampler)
  live earned_tears = play.game.earned_tears_made(play.sampler)

  <section class="slip result" aria-label="Result" aria-live="polite">
    if sewing.is_finished and play.game.caption(play.sampler) is some(caption) {
      <h2>"{play.sampler.stitcher.full_name}’s {caption.animal}"</h2>
      <blockquote>{caption.verse.0} <br/> {caption.verse.1}</blockquote>
      if not play.wrong.is_empty() {
        <p class="slips">
          "Your chart differs in {play.wrong.size.with_noun("square", "squares")}, ringed in red."
        </p>
      }
      <ul>
        for star in Star.all {
          <li class.earned={@stars.has(star)}>
            <Icon name={icons.star}/>
            if not @stars.has(star) { <span class="sr-only">"Not earned: "</span> }
            {star.label}
          </li>
        }
      </ul>
      if @earned_tears > 0 {
        <p>"You made {@earned_tears.with_noun("earned tear", "earned tears")}."</p>
      }
      if play.album.next() is some(next) {
        <button class="primary" on.click={wall.take_down(next, event)}>
          "Take down the next sampler"
        </button>
      } else {
        <p>"That's the last. Every sampler on the wall now faces the room."</p>
      }
    } else {
      <h2>"{play.sampler.stitcher.full_name} takes up her needle"</h2>
      <p>"Your chart is the faint color on the linen. Watch whether she sews over it."</p>
    }
  </section>
}

pub view Playback() {
  <section class="slip playback" aria-label="The needle">
    <div class="controls">
      <button id={focus.play_button_id} autofocus on.click={sewing.toggle()}>
        if sewing.is_running { "Pause" } else if sewing.is_finished { "Sew again" } else { "Go on" }
      </button>
      <input
        type="range"
        aria-label="Stitches made"
        min="0"
        max={sewing.stitches.size}
        value={sewing.done}
        on.input={sewing.go_to(value)}
      />
      <button
        class="icon ghost"
        aria-label="Skip to the end"
        disabled={sewing.is_finished}
        on.click={sewing.finish()}
      >
        <Icon name={icons.skip_forward}/>
      </button>
    </div>
    <BareBack/>
    <div>
      <h3>"The back, with no paper"</h3>
      <p class="stitch">
        if sewing.current is some(stitch) {
          "The {stitch.floss.label} thread goes from {stitch.from.name()} to {stitch.to.name()}, on the {stitch.side.name}."
        } else {
          "{play.evidence.skeins.size} threads, {play.picture.size} crosses and {sewing.stitches.size} stitches, front and back by turns."
        }
      </p>
    </div>
  </section>
}
