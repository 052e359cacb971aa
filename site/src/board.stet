// The back of the frame as something to work on, with a button over each square.
import ./advice
import ./advice_note { Example, Pointer }
import ./backing { Backing }
import ./cloth { Square, all_squares }
import ./clues { Clue, stretch_around }
import ./coaching
import ./cursor
import ./doubles
import ./focus
import ./markings { Doubts, Marks, Tags }
import ./play
import ./shapes { full_width, margin, middle_of, ragged_path, squares_path, view_box }
import ./wording

// For this many milliseconds after a tear, a press is taken as the rest of a double click.
const settling_time = 400.0
var torn_at = -settling_time

// The pointer whose press the paper has taken, until it's let go.
var holder: Int? = none

// The square that the latest press may tear.
var aimed: Square? = none

// A hint that speaks of lit squares keeps them lit, wherever the cursor is.
live stretch: Clue? = if advice.stretch.is_empty()
    and play.floss is some(floss)
    and cursor.square is some(square) {
  stretch_around(play.evidence, play.charted, floss, square)
} else {
  none
}

live lit: List<Square> = if @stretch is some(clue) { clue.squares } else { advice.stretch }

pub view Board() {
  live size = play.evidence.size

  <Backing evidence={play.evidence} charted={play.charted} favored={play.floss}/>
  <svg class="layer" viewBox={view_box(@size)} aria-hidden="true">
    <path class="stretch" d={squares_path(@lit)}/>
    <Doubts squares={play.doubtful}/>
    <Marks chart={play.chart} tags={play.tags}/>
    if advice.hint is some(hint) {
      <Pointer hint={hint}/>
    } else if play.tool != :tear
        and coaching.worked_example(play.evidence, play.charted) is some(tag) {
      <Example tag={tag}/>
    }
    <Tags tags={play.tags} charted={play.charted} size={@size}/>
    if play.tool == :tear and cursor.square is some(square) and play.can_tear(square) {
      <path
        class="aim"
        d={ragged_path(square, :core)}
        transform="translate({middle_of(square).text()})"
      />
    }
  </svg>
  <Squares size={@size}/>
  if @stretch is some(clue) {
    <p class="count">{wording.count(clue, play.charted)}</p>
  }
}

// Within a pixel of a line, the browser may pick the button across it. So a button's own square is
// only for keys, and a pointer's always comes from the cursor.
view Squares(size: Int) {
  // The Tab key stops at just this square, and the arrows move it.
  var tab_stop = Square { column: 0, row: 0 }

  <div
    id={cursor.grid_id}
    class="squares"
    class.tearing={play.tool == :tear}
    role="group"
    aria-label="The back of the sampler"
    style.inset="{100.0 * F64(margin) / F64(full_width(size))}%"
    style.--size={size}
    on.pointermove={follow(event)}
    on.pointercancel={if not is_stray(event) { drop_press() }}
    on.pointerleave={cursor.lose_pointer(event)}
    on.contextmenu.prevent={}
  >
    for square in all_squares(size) key square.name() {
      <button
        id={focus.square_id(square)}
        class="plain"
        class.hovered={cursor.hovered == square}
        tabindex={if square == @tab_stop { 0 } else { -1 }}
        aria-label={square.name()}
        aria-description={wording.square(square, play.chart, play.tags, play.doubtful)}
        on.pointerdown={press(event)}
        // With this, the button goes on hearing a pointer that's dragged off the board.
        on.pointermove={}
        on.mousedown={check_press(event, square)}
        on.click={if focus.is_from_key(event) { press_by_key(event, square) } else { click(event) }}
        on.keydown={step(event, square, size)}
        on.focus={
          @tab_stop = square
          cursor.follow_focus(square)
        }
      ></button>
    }
  </div>
}

// While one pointer draws, any other is ignored, such as a thumb that brushes the paper.
fn is_stray(event: PointerEvent) -> Bool { play.is_drawing and @holder != event.id }

// The second button makes dots, whichever pencil is in hand.
fn press(event: PointerEvent) {
  if is_stray(event) { return }
  ringed = cursor.square
  position = cursor.follow_pointer(event)
  if doubles.began_elsewhere(event) { return drop_press() }
  @holder = event.id

  // A mouse tears only where the ring already was. Elsewhere its press just brings the ring.
  @aimed = if event.touch or event.pen or cursor.square == ringed { cursor.square } else { none }
  square = cursor.square else return
  :pencil(mark) = play.tool else return
  if event.time_stamp - @torn_at < settling_time { return }
  if event.button == 0 { play.begin_stroke(square, mark) }
  if event.button == 2 { play.begin_stroke(square, :dot) }
  play.move_stroke(position)
}

fn follow(event: PointerEvent) {
  if is_stray(event) { return }
  play.move_stroke(cursor.follow_pointer(event))
}

// A mousedown follows the press, with the browser's count of clicks and its choice of a button.
fn check_press(event: PointerEvent, picked: Square) {
  if doubles.began_elsewhere(event) { drop_press() }
  if cursor.square == picked { return }
  event.prevent_default()
  if cursor.square is some(square) { focus.go_to(square) }
}

fn drop_press() {
  play.cancel_stroke()
  @holder = none
  @aimed = none
}

// This hears the end of every press on the page.
pub fn release(event: PointerEvent) {
  if is_stray(event) { return }
  play.finish_stroke()
  doubles.hear_release(event, @holder == event.id)
  @holder = none
}

// A pencil has made its stroke by now. A click comes even if the pointer has slid away, and a tear
// can't be taken back, so the ring has to be where the press began.
fn click(event: PointerEvent) {
  square = @aimed.take() else return
  if play.tool == :tear and cursor.square == square { tear(event, square) }
}

// A key that finds the ring elsewhere, or out of sight, just brings it to the focus.
fn press_by_key(event: PointerEvent, square: Square) {
  match play.tool {
    :pencil(mark) => play.toggle(square, mark)
    :tear if cursor.is_shown_on(square) => tear(event, square)
    :tear => cursor.show_on(square)
  }
}

fn tear(event: PointerEvent, square: Square) {
  play.tear(square)
  @torn_at = event.time_stamp
}

fn step(event: KeyEvent, from: Square, size: Int) {
  to = match event.key {
    "ArrowLeft" => Square { ..from, column: from.column - 1 }
    "ArrowRight" => Square { ..from, column: from.column + 1 }
    "ArrowUp" => Square { ..from, row: from.row - 1 }
    "ArrowDown" => Square { ..from, row: from.row + 1 }
    else => return
  }

  event.prevent_default()
  if to.is_within(size) { focus.go_to(to) }
}
