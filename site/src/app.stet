import ./board { Board }
import ./fabric { Weave }
import ./play

view Page() {
  <div class="room">
    <Weave/>
    <header class="masthead"><h1>"The Back of the Sampler"</h1></header>
    <main>
      <div class="stage"><div class="frame"><div class="opening"><Board/></div></div></div>
      <div class="desk">
        <p class="slip">"{play.game.tears_left(play.sampler).with_noun("tear", "tears")} left"</p>
      </div>
    </main>
  </div>
}
