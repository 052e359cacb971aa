import icons { Icon }
import widgets/dialog
import ./advice_note { AdviceNote }
import ./board { Board }
import ./commands
import ./ending { Playback, Preview, Result }
import ./fabric { Weave }
import ./focus
import ./front { Front }
import ./game { Game }
import ./guide { Guide }
import ./play
import ./presses
import ./samplers { Sampler, samplers }
import ./sewing
import ./stitcher_card { StitcherCard }
import ./toolbox { Toolbox }
import ./wall { Wall }

view Page() {
  <div class="room" on.keydown={commands.hear(event)} on.pointerup={presses.release(event)}>
    <Weave/>
    <Masthead/>
    <main>
      <p class="premise">
        if play.game.is_turned {
          "Here is the hidden side, sewn just as it was in {play.sampler.year}, with one unbroken thread for each color."
        } else {
          "A little animal is stitched on the hidden side. Can you chart it from the thread on the back?"
        }
      </p>
      <Frame key={play.sampler.year}/>
      <Desk/>
    </main>
    <Wall/>
    <dialog.ConfirmDialog/>
  </div>
}

view Masthead() {
  var shows_guide = false
  var to_start_over: Sampler? = none

  <header class="masthead" id="top">
    <h1>"The Back of the Sampler"</h1>
    <button class="ghost" aria-label="How to play" on.click={@shows_guide = true}>
      <Icon name={icons.book_open}/>
      <span class="wide-only">"How to play"</span>
    </button>
    <button
      class="ghost"
      aria-label="Start over"
      disabled={play.game == Game()}
      on.click={@to_start_over = play.sampler}
    >
      <Icon name={icons.rotate_ccw}/>
      <span class="wide-only">"Start over"</span>
    </button>
    <button class="ghost" aria-label="Go to the wall" on.click={wall.visit()}>
      <Icon name={icons.layout_grid}/>
      <span class="wide-only">"The wall, {wall.turned_count} of {samplers.size} turned"</span>
    </button>
  </header>
  if @shows_guide { <Guide on.close={@shows_guide = false}/> }
  if @to_start_over is some(sampler) {
    <StartOver asked_about={sampler} on.close={@to_start_over = none}/>
  }
}

// This isn't dialog.confirm, which doesn't say whether it was answered by key.
view StartOver(asked_about: Sampler, on.close) {
  fn paper_over(click: PointerEvent) {
    // Another tab may have taken down a different sampler meanwhile.
    if play.sampler == asked_about {
      play.start_over()
      sewing.finish()
      if focus.is_from_key(click) { focus.go_to_sampler() }
    }

    on.close()
  }

  <dialog.AlertDialog
    class="confirm"
    aria-labelledby="start-over-question"
    aria-describedby="start-over-detail"
    on.close={on.close()}
  >
    <h2 id="start-over-question">"Start this sampler over?"</h2>
    <p id="start-over-detail">"It gets new paper, and its chart and its stars are lost."</p>
    <div class="confirm-buttons">
      <button on.click={on.close()}>"Cancel"</button>
      <button class="danger" on.click={paper_over(event)}>"Paper it over"</button>
    </div>
  </dialog.AlertDialog>
}

// The front isn't drawn until the frame is turned, so there's nothing to peek at.
view Frame() {
  <div class="stage">
    <div class="swivel" class.turned={play.game.is_turned}>
      <div class="frame" inert={play.game.is_turned}><div class="opening"><Board/></div></div>
      <div class="frame gilded">
        <div class="opening">
          if play.game.is_turned { <Front/> }
        </div>
      </div>
    </div>
  </div>
}

view Desk() {
  <div class="desk">
    if play.game.is_turned {
      <Playback/>
      <Result/>
    } else {
      <StitcherCard sampler={play.sampler}/>
      <Toolbox/>
      <AdviceNote/>
      <Preview/>
    }
  </div>
}
