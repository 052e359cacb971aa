// The back of the frame as something to work on, with a button over each square. What a press there
// means is decided in presses.stet.
import ./advice
import ./asking
import ./backing { Backing }
import ./cloth { Square, all_squares }
import ./clues { Clue, stretch_around }
import ./cursor
import ./focus
import ./hint_marks { Example, HintMarks }
import ./markings { Doubts, Marks, Tags }
import ./play
import ./presses
import ./shapes { full_width, margin, middle_of, ragged_path, squares_path, view_box }
import ./wording

// A hint that speaks of lit squares keeps them lit, wherever the cursor is.
live stretch: Clue? = if asking.stretch.is_empty()
    and play.floss is some(floss)
    and cursor.square is some(square) {
  stretch_around(play.evidence, play.charted, floss, square)
} else {
  none
}

live lit: List<Square> = if @stretch is some(clue) { clue.squares } else { asking.stretch }

pub view Board() {
  live size = play.evidence.size

  <Backing evidence={play.evidence} charted={play.charted} favored={play.floss}/>
  <svg class="layer" viewBox={view_box(@size)} aria-hidden="true">
    <path class="stretch" d={squares_path(@lit)}/>
    <Doubts squares={play.doubtful}/>
    <Marks chart={play.chart} tags={play.tags}/>
    if asking.hint is some(hint) {
      <HintMarks hint={hint}/>
    } else if play.tool != :tear
        and advice.worked_example(play.evidence, play.charted) is some(tag) {
      <Example tag={tag}/>
    }
    <Tags tags={play.tags} charted={play.charted} size={@size}/>
    if play.tool == :tear and cursor.square is some(square) and play.can_tear(square) {
      <path
        class="tear-ring"
        d={ragged_path(square, :core)}
        transform="translate({middle_of(square).text()})"
      />
    }
  </svg>
  <Squares size={@size}/>
  if @stretch is some(clue) {
    <p class="count">{wording.count(clue, play.charted)}</p>
  }
}

// Within a pixel of a line, the browser may pick the button across it. So a button's own square is
// only for keys, and a pointer's always comes from the cursor.
view Squares(size: Int) {
  // The Tab key stops at just this square, and the arrows move it.
  var tab_stop = Square { column: 0, row: 0 }

  <div
    id={cursor.grid_id}
    class="squares"
    class.tearing={play.tool == :tear}
    role="group"
    aria-label="The back of the sampler"
    style.inset="{100.0 * F64(margin) / F64(full_width(size))}%"
    style.--size={size}
    on.pointermove={presses.follow(event)}
    on.pointercancel={presses.cancel(event)}
    on.pointerleave={cursor.lose_pointer(event)}
    on.contextmenu.prevent={}
  >
    for square in all_squares(size) key square.name() {
      <button
        id={focus.square_id(square)}
        class="plain"
        class.hovered={cursor.hovered == square}
        tabindex={if square == @tab_stop { 0 } else { -1 }}
        aria-label={square.name()}
        aria-description={wording.square(square, play.chart, play.tags, play.doubtful)}
        on.pointerdown={presses.begin(event)}
        // With this, the button goes on hearing a pointer that's dragged off the board.
        on.pointermove={}
        on.mousedown={
          presses.count_clicks(event)
          cursor.correct_focus(event, square)
        }
        on.click={presses.click(event, square)}
        on.keydown={focus.follow_arrow(event, square, size)}
        on.focus={
          @tab_stop = square
          cursor.follow_focus(square)
        }
      ></button>
    }
  </div>
}
