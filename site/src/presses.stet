// What a press on the paper means: a stroke, a tear or nothing. The browser tells of one press by
// several events, and each has a function here, in this order.
//
//   pointerdown     begin          A pencil starts its stroke, and the press aims at the ring.
//   mousedown       count_clicks   A slow double click is found out, and dropped.
//   pointermove     follow         The stroke and the ring go with the pointer.
//   pointerup       release        The stroke is kept.
//   click           click          A tear in hand is made, if the ring is where the press aimed.
//
// A finger's mousedown comes after its pointerup. A touch that the browser takes over ends with
// `cancel`, and a key sends only a click. The cursor says which square a pointer is on, and play
// makes the marks and tears, but neither decides anything about a press.
import ./cloth { Square }
import ./cursor
import ./focus
import ./play

// The pointer whose press the paper has taken, until it's let go.
var held_pointer: Int? = none

// The only square that the latest press may tear.
var aimed_at: Square? = none

// The second button makes dots, whichever pencil is in hand.
pub fn begin(event: PointerEvent) {
  if is_stray(event) { return }
  ringed = cursor.square
  position = cursor.follow_pointer(event)
  if goes_on_from_elsewhere(event) { return drop_press() }
  @held_pointer = event.id

  // A mouse tears only where the ring already was. Elsewhere its press just brings the ring.
  is_aimed = event.touch or event.pen or cursor.square == ringed
  @aimed_at = if is_aimed { cursor.square } else { none }

  square = cursor.square else return
  :pencil(mark) = play.tool else return
  if goes_on_from_tear(event) { return }
  if event.button == 0 { play.begin_stroke(square, mark) }
  if event.button == 2 { play.begin_stroke(square, :dot) }
  play.move_stroke(position)
}

// The browser's own count of clicks comes only with a mousedown, so the question is asked again.
pub fn count_clicks(event: PointerEvent) {
  if goes_on_from_elsewhere(event) { drop_press() }
}

pub fn follow(event: PointerEvent) {
  if is_stray(event) { return }
  play.move_stroke(cursor.follow_pointer(event))
}

// This hears the end of every press on the page, on the paper or not.
pub fn release(event: PointerEvent) {
  if is_stray(event) { return }
  play.finish_stroke()
  @release_elsewhere = if @held_pointer == event.id { none } else { event }
  @held_pointer = none
}

// `button` is the square whose button got the click, which only a key goes by. A pointer's click
// comes even if it has slid away, and a tear can't be taken back.
pub fn click(event: PointerEvent, button: Square) {
  if focus.is_from_key(event) { return press_by_key(event, button) }
  square = @aimed_at.take() else return
  if play.tool == :tear and cursor.square == square { tear(event, square) }
}

pub fn cancel(event: PointerEvent) {
  if not is_stray(event) { drop_press() }
}

// A key that finds the ring elsewhere, or out of sight, just brings it to the focus.
fn press_by_key(event: PointerEvent, square: Square) {
  match play.tool {
    :pencil(mark) => play.toggle(square, mark)
    :tear if cursor.is_shown_on(square) => tear(event, square)
    :tear => cursor.show_on(square)
  }
}

fn tear(event: PointerEvent, square: Square) {
  play.tear(square)
  @torn_at = event.time_stamp
}

fn drop_press() {
  play.cancel_stroke()
  @held_pointer = none
  @aimed_at = none
}

// While one pointer draws, any other is ignored, such as a thumb that brushes the paper.
fn is_stray(event: PointerEvent) -> Bool { play.is_drawing and @held_pointer != event.id }

// Two kinds of double click would do harm, and they differ in where the first click fell. Neither
// test is made of a key. Times are in milliseconds.

// The first tore the paper, which put the pencil back in hand. So for a moment no pointer starts a
// stroke, on any square. Its press is still the paper's, and may aim another tear.
const pause_after_tear = 400.0
var torn_at = -pause_after_tear

fn goes_on_from_tear(press: PointerEvent) -> Bool { press.time_stamp - @torn_at < pause_after_tear }

// The first wasn't meant for the paper, but closed a dialog or scrolled from the wall, and so put
// the paper under the pointer. A press that's soon after and within a few pixels is dropped whole.
// Stet would drop its click (stet doc PAGES.unasked), but a pencil has marked by then.
const pause_after_elsewhere = 500.0
const mouse_slip = 16.0
const finger_slip = 48.0

// The end of the latest press, unless the paper had taken that.
var release_elsewhere: PointerEvent? = none

fn goes_on_from_elsewhere(press: PointerEvent) -> Bool {
  first = @release_elsewhere else return false
  slip = (press.client_x - first.client_x).hypot(press.client_y - first.client_y)
  is_near = slip <= if press.touch or press.pen { finger_slip } else { mouse_slip }
  is_soon = press.time_stamp - first.time_stamp <= pause_after_elsewhere
  press.click_count > 1 or (is_near and is_soon)
}
