// The pencils, and the means to tear and to undo.
import icons { Icon }
import ./cloth { count_crosses }
import ./evidence { Skein }
import ./game { Mark }
import ./play
import ./signs
import ./stitcher_card { CrossDiagram }

pub view Toolbox() {
  live tears = if play.has_earned_tear { "1 earned" } else { "{play.tears_left} left" }

  <section class="slip toolbox" aria-label="Tools">
    <div class="reminder"><CrossDiagram stitcher={play.evidence.stitcher}/></div>
    <div class="pencils">
      for skein in play.evidence.skeins key skein.floss { <ColoredPencil skein={skein}/> }
    </div>
    <div class="others">
      <Pencil mark={:dot} aria-label="Dot for a bare square">
        <span class="swatch bare">"•"</span>
        <span class="name">"Bare"</span>
      </Pencil>
      <button
        class="tear"
        aria-label="Tear a window"
        aria-description={@tears}
        aria-pressed={play.tool == :tear}
        disabled={not play.has_tear}
        on.click={play.toggle_tearing()}
      >
        <Icon name={icons.scan_eye}/>
        <span>"Tear" <span class="name">" a window"</span></span>
        <small>{@tears}</small>
      </button>
      <button
        class="icon ghost"
        aria-label="Undo"
        disabled={not play.can_undo}
        on.click={play.undo_stroke()}
      >
        <Icon name={icons.undo_2}/>
      </button>
      <button
        class="icon ghost"
        aria-label="Redo"
        disabled={not play.can_redo}
        on.click={play.redo_stroke()}
      >
        <Icon name={icons.redo_2}/>
      </button>
    </div>
  </section>
}

view ColoredPencil(skein: Skein) {
  live count = count_crosses(play.charted, skein.floss)
  live is_full = @count == skein.crosses

  // Only a full color reads the placings, which may have to be found on the spot.
  live is_done = @is_full and signs.is_done(skein.floss, play.charted, play.placings, play.verdict)
  live ending = if @is_done { ", done" } else if @is_full { ", not done" } else { "" }

  <Pencil
    mark={:cross(skein.floss)}
    aria-label="Pencil for {skein.floss.label}"
    aria-description="{@count} of {skein.crosses} charted{@ending}"
  >
    <span class="swatch" style.background-color={skein.floss.color} style.color={skein.floss.ink}>
      if @is_done {
        <Icon class="tick" name={icons.check}/>
      } else if @is_full {
        <span class="question">"?"</span>
      } else {
        <Icon name={icons.x}/>
      }
    </span>
    <span class="tally" class.over={@count > skein.crosses}>
      <span class="name">"{skein.floss.label} "</span>
      <b>"{@count}/{skein.crosses}"</b>
    </span>
  </Pencil>
}

view Pencil(mark: Mark, children: view(), ...button) {
  <button
    class="pencil"
    aria-pressed={play.tool == :pencil(mark)}
    on.click={play.choose_pencil(mark)}
    ...
  >
    children()
  </button>
}
