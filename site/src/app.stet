import widgets/dialog
import ./advice_note { AdviceNote }
import ./board { Board }
import ./ending { Playback, Preview, Result }
import ./fabric { Weave }
import ./front { Front }
import ./play
import ./stitcher_card { StitcherCard }
import ./toolbox { Toolbox }

view Page() {
  <div class="room">
    <Weave/>
    <header class="masthead" id="top"><h1>"The Back of the Sampler"</h1></header>
    <main>
      <Frame/>
      <Desk/>
    </main>
    <dialog.ConfirmDialog/>
  </div>
}

// The front isn't drawn until the frame is turned, so there's nothing to peek at.
view Frame() {
  <div class="stage">
    <div class="swivel" class.turned={play.game.is_turned}>
      <div class="frame" inert={play.game.is_turned}><div class="opening"><Board/></div></div>
      <div class="frame gilded">
        <div class="opening">
          if play.game.is_turned { <Front/> }
        </div>
      </div>
    </div>
  </div>
}

view Desk() {
  <div class="desk">
    if play.game.is_turned {
      <Playback/>
      <Result/>
    } else {
      <StitcherCard sampler={play.sampler}/>
      <Toolbox/>
      <AdviceNote/>
      <Preview/>
    }
  </div>
}
