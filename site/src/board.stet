// The back of the frame as something to work on, with a button over each square.
import ./backing { Backing }
import ./cloth { Square, all_squares }
import ./markings { Marks }
import ./play
import ./shapes { full_width, margin, middle_of, ragged_path, view_box }

// The square that the pointer or the keyboard was last on.
var cursor: Square? = none

// For this many milliseconds after a tear, a press is taken as the rest of a double click.
const settling_time = 400.0
var torn_at = -settling_time

pub view Board() {
  live size = play.evidence.size

  <Backing evidence={play.evidence} favored={play.floss}/>
  <svg class="layer" viewBox={view_box(@size)} aria-hidden="true">
    <Marks chart={play.chart}/>
    if play.tool == :tear and @cursor is some(square) and play.game.can_tear(play.sampler, square) {
      <path
        class="aim"
        d={ragged_path(square, 12.0)}
        transform="translate({middle_of(square).text()})"
      />
    }
  </svg>
  <Squares size={@size}/>
}

view Squares(size: Int) {
  <div
    class="squares"
    class.tearing={play.tool == :tear}
    role="group"
    aria-label="The back of the sampler"
    style.inset="{100.0 * F64(margin) / F64(full_width(size))}%"
    style.--size={size}
    on.pointermove={follow(event, size)}
    on.pointerup={play.finish_stroke()}
    on.pointercancel={play.cancel_stroke()}
    on.pointerleave={if not event.touch { @cursor = none }}
    on.contextmenu.prevent={}
  >
    for square in all_squares(size) key square.name() {
      <button
        class="plain"
        aria-label={square.name()}
        aria-description={describe(square)}
        on.pointerdown={press(event, square)}
        // With this, the button goes on hearing a pointer that's dragged off the board.
        on.pointermove={}
        on.click={click(event, square)}
      ></button>
    }
  </div>
}

fn describe(square: Square) -> Text {
  match play.chart.get(square) {
    some(:cross(floss)) => "{floss.label} cross"
    some(:dot) => "dot"
    none => "blank"
  }
}

// The second button makes dots, whichever pencil is in hand.
fn press(event: PointerEvent, square: Square) {
  @cursor = square
  :pencil(mark) = play.tool else return
  if event.time_stamp - @torn_at < settling_time { return }
  if event.button == 0 { play.begin_stroke(square, mark) }
  if event.button == 2 { play.begin_stroke(square, :dot) }
}

fn follow(event: PointerEvent, size: Int) {
  if not (0.0 <= event.x < event.width and 0.0 <= event.y < event.height) { return }
  square = Square {
    column: (event.x / event.width * F64(size)).floor().to_int_clamped(0, size - 1),
    row: (event.y / event.height * F64(size)).floor().to_int_clamped(0, size - 1),
  }

  if @cursor == square { return }
  @cursor = square
  play.extend_stroke(square)
}

// A pointer has made its stroke by now, so only a click that comes from a key makes one here.
fn click(event: PointerEvent, square: Square) {
  match play.tool {
    :tear => {
      play.tear(square)
      @torn_at = event.time_stamp
    }
    :pencil(mark) if event.click_count == 0 => {
      play.begin_stroke(square, mark)
      play.finish_stroke()
    }
    else => return
  }
}
