import icons { Icon }
import widgets/dialog
import ./advice_note { AdviceNote }
import ./board { Board }
import ./commands
import ./ending { Playback, Preview, Result }
import ./fabric { Weave }
import ./front { Front }
import ./game { Game }
import ./guide { Guide }
import ./play
import ./samplers { samplers }
import ./sewing
import ./stitcher_card { StitcherCard }
import ./toolbox { Toolbox }
import ./wall { Wall }

view Page() {
  <div class="room" on.keydown={commands.hear(event)}>
    <Weave/>
    <Masthead/>
    <main>
      <p class="premise">
        if play.game.is_turned {
          "Here is the hidden side, sewn just as it was in {play.sampler.year}, with one unbroken thread for each color."
        } else {
          "A little animal is stitched on the hidden side. Can you chart it from the thread on the back?"
        }
      </p>
      <Frame key={play.sampler.year}/>
      <Desk/>
    </main>
    <Wall/>
    <dialog.ConfirmDialog/>
  </div>
}

view Masthead() {
  var shows_guide = false

  <header class="masthead" id="top">
    <h1>"The Back of the Sampler"</h1>
    <button class="ghost" aria-label="How to play" on.click={@shows_guide = true}>
      <Icon name={icons.book_open}/>
      <span class="wide-only">"How to play"</span>
    </button>
    <button
      class="ghost"
      aria-label="Start over"
      disabled={play.game == Game()}
      on.click={start_over()}
    >
      <Icon name={icons.rotate_ccw}/>
      <span class="wide-only">"Start over"</span>
    </button>
    <button class="ghost" aria-label="Go to the wall" on.click={wall.visit()}>
      <Icon name={icons.layout_grid}/>
      <span class="wide-only">"The wall, {wall.turned_count} of {samplers.size} turned"</span>
    </button>
  </header>
  if @shows_guide { <Guide on.close={@shows_guide = false}/> }
}

action start_over() {
  skip if running

  asked_about = copy play.sampler
  is_sure = await dialog.confirm(
    "Start this sampler over?",
    detail: "It gets new paper, and its chart and its stars are lost.",
    accept: "Paper it over",
    is_destructive: true,
  )

  // Another tab may have taken down a different sampler meanwhile.
  if not is_sure or play.sampler != asked_about { return }
  play.start_over()
  sewing.finish()
}

// The front isn't drawn until the frame is turned, so there's nothing to peek at.
view Frame() {
  <div class="stage">
    <div class="swivel" class.turned={play.game.is_turned}>
      <div class="frame" inert={play.game.is_turned}><div class="opening"><Board/></div></div>
      <div class="frame gilded">
        <div class="opening">
          if play.game.is_turned { <Front/> }
        </div>
      </div>
    </div>
  </div>
}

view Desk() {
  <div class="desk">
    if play.game.is_turned {
      <Playback/>
      <Result/>
    } else {
      <StitcherCard sampler={play.sampler}/>
      <Toolbox/>
      <AdviceNote/>
      <Preview/>
    }
  </div>
}
