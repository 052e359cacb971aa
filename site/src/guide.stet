// How to play, in a dialog.
import icons { Icon }
import widgets/dialog
import widgets/shortcuts
import ./cloth { Square }
import ./commands
import ./fabric { Yarn }
import ./game { Star, Mark }
import ./markings { Chip, Doubts }
import ./stitcher_card { CrossDiagram }

pub view Guide(on.close) {
  <dialog.Dialog class="guide" aria-label="How to play" on.close={on.close()}>
    <h2 tabindex="-1" autofocus>"How to read the back of a sampler"</h2>
    <section>
      <CrossDiagram stitcher={:ada}/>
      <p>
        <strong>"The needle changes sides at every hole. "</strong>
        "A cross takes four, a to d. The thread runs from a to b and from c to d on the front, and makes every other move on the back, where you can see it. A tag such as 7c marks hole c of that color's seventh cross, and the stitcher's card says which corner that is."
      </p>
    </section>
    <section>
      <Counting/>
      <p>
        <strong>"Each color is one thread, sewn in order. "</strong>
        "If crosses 4 and 6 have just one square between them on her route, it has cross 5. If 6 and 7 are far apart, that color has nothing between them. And a hole with no thread has no cross beside it."
      </p>
    </section>
    <section>
      <Passing/>
      <p>
        <strong>"You have only a few tears. "</strong>
        "Any strand that shows in a window can be followed under the paper to both of its holes, so a long one may tell you about the far side of the cloth."
      </p>
    </section>
    <section>
      <div class="picture symbols signs" aria-hidden="true"><Icon name={icons.check}/>"?"</div>
      <p>
        <strong>"A tick means that a color is done. "</strong>
        "Its pencil is ticked once it has all its crosses, in the only squares that the thread allows, and you'll never have to move them. A question mark means that it has its full number, but either a cross is misplaced or the thread you can see doesn't settle it yet. The signs aren't hints, and cost no star."
      </p>
    </section>
    <section>
      <InDoubt/>
      <p>
        <strong>"You never have to guess. "</strong>
        "Whenever your chart fits the thread, you're told whether another fits too, and that costs no star. The squares where such charts differ are in doubt, and are outlined. Turning the frame asks first, unless yours is known to be the only chart."
      </p>
    </section>
    <section>
      <div class="picture symbols"><Icon name={icons.scan_eye}/></div>
      <p>
        <strong>"Doubt earns a tear. "</strong>
        "Once your tears are spent, finish any chart that fits. If squares are in doubt, you earn a tear on one of them, as often as it takes. It's withdrawn if the chart stops fitting. If the page can't tell what's in doubt, it says so, and the tear may go on any square that has no window."
      </p>
    </section>
    <section>
      <TwoHints/>
      <p>
        <strong>"Forced isn't the same as likely. "</strong>
        "A forced cross is in every chart that fits the thread you can see. A likely one is a good bet, and may be wrong. Hints know only what you know."
      </p>
    </section>
    <section>
      <div class="picture symbols stars">
        for _ in Star.all { <Icon name={icons.star}/> }
      </div>
      <p>
        <strong>"There are three stars to earn. "</strong>
        "Turn the frame with every square right, and you earn the first. A right chart also earns the second if you took no hints, and the third if you have a tear to spare. An earned tear is never one to spare, and costs neither of the other stars. Any hint costs the second star, even one that finds nothing or can't tell."
      </p>
    </section>
    <details>
      <summary>"Pencils and keys"</summary>
      <p>
        "Click or drag to chart, and click a mark again to rub it out. The right button makes a dot. On the paper, the arrow keys move, and Enter marks or tears."
      </p>
      <shortcuts.Sheet commands={commands.commands}/>
    </details>
    <button class="primary" on.click={on.close()}>"Back to the frame"</button>
  </dialog.Dialog>
}

view Counting() {
  <svg class="picture" viewBox="0 -100 300 300" aria-hidden="true">
    <path class="rule" d="M0 0h300M0 100h300M100 0v100M200 0v100"/>
    for column, number in [some(4), none, some(6)] key column {
      <Chip square={Square { column, row: 0 }} mark={Mark.cross(:madder)} number={number}/>
    }
  </svg>
}

view Passing() {
  <svg class="picture" viewBox="0 0 400 400" aria-hidden="true">
    <path class="ridge" d="M370 90L30 310"/>
    <circle cx="200" cy="200" r="112" fill="url(#threads)" stroke="#efdcb4" stroke-width="16"/>
    <Yarn floss={:woad} path="M283 146L117 254"/>
  </svg>
}

view InDoubt() {
  <svg class="picture" viewBox="-25 -75 250 250" aria-hidden="true">
    <Doubts squares={[Square { column: 0, row: 0 }, Square { column: 1, row: 0 }]}/>
    <Chip square={Square { column: 0, row: 0 }} mark={Mark.cross(:madder)} number={none}/>
  </svg>
}

view TwoHints() {
  <svg class="picture" viewBox="0 0 400 400" aria-hidden="true">
    <rect class="box" x="35" y="130" width="140" height="140" rx="16"/>
    <rect class="box" x="225" y="130" width="140" height="140" rx="16" stroke-dasharray="24 16"/>
    <text x="105" y="235">"!"</text>
    <text x="295" y="235">"?"</text>
  </svg>
}
