import ./advice_note { AdviceNote }
import ./board { Board }
import ./fabric { Weave }
import ./play
import ./stitcher_card { StitcherCard }
import ./toolbox { Toolbox }

view Page() {
  <div class="room">
    <Weave/>
    <header class="masthead"><h1>"The Back of the Sampler"</h1></header>
    <main>
      <div class="stage"><div class="frame"><div class="opening"><Board/></div></div></div>
      <div class="desk">
        <StitcherCard sampler={play.sampler}/>
        <Toolbox/>
        <AdviceNote/>
      </div>
    </main>
  </div>
}
