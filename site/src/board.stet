// The back of the frame as something to work on, with a button over each square.
import ./advice
import ./advice_note { Example, Pointer }
import ./backing { Backing }
import ./cloth { Square, all_squares }
import ./clues { Clue, stretch_around }
import ./coaching
import ./cursor
import ./focus
import ./markings { Doubts, Marks, Tags }
import ./play
import ./shapes { full_width, margin, middle_of, ragged_path, squares_path, view_box }
import ./wording

// For this many milliseconds after a tear, a press is taken as the rest of a double click.
const settling_time = 400.0
var torn_at = -settling_time

// The pointer that began the latest stroke.
var pencil_holder = 0

// The square that the latest press may tear.
var aimed: Square? = none

// A hint that speaks of lit squares keeps them lit, wherever the cursor is.
live stretch: Clue? = if advice.stretch.is_empty()
    and play.floss is some(floss)
    and cursor.square is some(square) {
  stretch_around(play.evidence, play.charted, floss, square)
} else {
  none
}

live lit: List<Square> = if @stretch is some(clue) { clue.squares } else { advice.stretch }

pub view Board() {
  live size = play.evidence.size

  <Backing evidence={play.evidence} charted={play.charted} favored={play.floss}/>
  <svg class="layer" viewBox={view_box(@size)} aria-hidden="true">
    <path class="stretch" d={squares_path(@lit)}/>
    <Doubts squares={play.doubtful}/>
    <Marks chart={play.chart} tags={play.tags}/>
    if advice.hint is some(hint) {
      <Pointer hint={hint}/>
    } else if play.tool != :tear
        and coaching.worked_example(play.evidence, play.charted) is some(tag) {
      <Example tag={tag}/>
    }
    <Tags tags={play.tags} charted={play.charted} size={@size}/>
    if play.tool == :tear and cursor.square is some(square) and play.can_tear(square) {
      <path
        class="aim"
        d={ragged_path(square, :core)}
        transform="translate({middle_of(square).text()})"
      />
    }
  </svg>
  <Squares size={@size}/>
  if @stretch is some(clue) {
    <p class="count">{wording.count(clue, play.charted)}</p>
  }
}

view Squares(size: Int) {
  // The Tab key stops at just this square, and the arrows move it.
  var tab_stop = Square { column: 0, row: 0 }

  <div
    id={cursor.grid_id}
    class="squares"
    class.tearing={play.tool == :tear}
    role="group"
    aria-label="The back of the sampler"
    style.inset="{100.0 * F64(margin) / F64(full_width(size))}%"
    style.--size={size}
    on.pointermove={follow(event)}
    on.pointerup={if not is_stray(event) { play.finish_stroke() }}
    on.pointercancel={if not is_stray(event) { play.cancel_stroke() }}
    on.pointerleave={cursor.lose_pointer(event)}
    on.contextmenu.prevent={}
  >
    for square in all_squares(size) key square.name() {
      <button
        id={focus.square_id(square)}
        class="plain"
        tabindex={if square == @tab_stop { 0 } else { -1 }}
        aria-label={square.name()}
        aria-description={wording.square(square, play.chart, play.tags, play.doubtful)}
        on.pointerdown={press(event, square)}
        // With this, the button goes on hearing a pointer that's dragged off the board.
        on.pointermove={}
        on.click={click(event, square)}
        on.keydown={step(event, square, size)}
        on.focus={
          @tab_stop = square
          cursor.move_to(square)
        }
      ></button>
    }
  </div>
}

// While one pointer draws, any other is ignored, such as a thumb that brushes the paper.
fn is_stray(event: PointerEvent) -> Bool { play.is_drawing and event.id != @pencil_holder }

// The second button makes dots, whichever pencil is in hand.
fn press(event: PointerEvent, square: Square) {
  if is_stray(event) { return }
  @pencil_holder = event.id

  // A mouse tears only where the ring already was. Elsewhere its press just brings the ring.
  @aimed = if event.touch or event.pen or cursor.square == square { square } else { none }
  cursor.move_to(square)
  :pencil(mark) = play.tool else return
  if event.time_stamp - @torn_at < settling_time { return }
  if event.button == 0 { play.begin_stroke(square, mark) }
  if event.button == 2 { play.begin_stroke(square, :dot) }
}

fn follow(event: PointerEvent) {
  if is_stray(event) { return }
  cursor.follow_pointer(event)
  if cursor.square is some(square) { play.extend_stroke(square) }
}

// A pointer has made its stroke by now, so only a click that comes from a key makes one here.
fn click(event: PointerEvent, square: Square) {
  match play.tool {
    :tear => tear(event, square)
    :pencil(mark) if focus.is_from_key(event) => play.toggle(square, mark)
    else => return
  }
}

// A tear can't be taken back, so it's never made while the ring shows somewhere else. The square
// that was pressed gets the click even if the pointer has slid away, and a key's goes to the focus.
fn tear(event: PointerEvent, square: Square) {
  is_from_key = focus.is_from_key(event)
  if not is_from_key and @aimed != square { return }
  if cursor.square == square or (is_from_key and cursor.square is none) {
    play.tear(square)
    @torn_at = event.time_stamp
  } else if is_from_key {
    cursor.move_to(square)
  }
}

fn step(event: KeyEvent, from: Square, size: Int) {
  to = match event.key {
    "ArrowLeft" => Square { ..from, column: from.column - 1 }
    "ArrowRight" => Square { ..from, column: from.column + 1 }
    "ArrowUp" => Square { ..from, row: from.row - 1 }
    "ArrowDown" => Square { ..from, row: from.row + 1 }
    else => return
  }

  event.prevent_default()
  if to.is_within(size) { focus.go_to(to) }
}
