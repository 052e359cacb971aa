// The square that a pointer or the keyboard was last on, which is where the ring is drawn.
import page { Rect }
import ./cloth { Square }
import ./focus
import ./play
import ./shapes { Point }
import ./stroke { Position, fineness }

pub const grid_id: HtmlName = "squares"

pub var square: Square? = none

// Where a mouse or a pen is in the window, for as long as the cursor goes by it.
var hover: Point? = none

pub live hovered: Square? = if @hover is none { none } else { @square }

// Returns where the pointer is, unless it's off the grid.
pub fn follow_pointer(event: PointerEvent) -> Position? {
  point = Point { x: event.client_x, y: event.client_y }
  position = position_of(point, page.rect(page.id_selector(grid_id)))
  @square = position?.square()
  @hover = if event.touch { none } else { point }
  position
}

// A finger or a pen leaves as it's lifted, before its click comes, so the cursor stays for that.
pub fn lose_pointer(event: PointerEvent) {
  if @hover is not none and not event.touch and not event.pen { @square = none }
  @hover = none
}

// A mousedown would focus the button that the browser `picked`, which may be across a line from the
// cursor.
pub fn correct_focus(mousedown: PointerEvent, picked: Square) {
  if @square == picked { return }
  mousedown.prevent_default()
  if @square is some(square) { focus.go_to(square) }
}

// A press gives the focus to the cursor's own square, and the cursor still goes by that pointer.
pub fn follow_focus(focused: Square) {
  if @square != focused { move_to(focused) }
}

fn move_to(place: Square) {
  @square = place
  @hover = none
}

// Whether the cursor is on this square, with the square's middle in the window.
pub fn is_shown_on(place: Square) -> Bool {
  if @square != place { return false }
  box = page.rect(page.id_selector(focus.square_id(place))) else return false
  (width, height) = Window.size()
  0.0 <= box.x + box.width / 2.0 <= F64(width) and 0.0 <= box.y + box.height / 2.0 <= F64(height)
}

pub fn show_on(place: Square) {
  move_to(place)
  Window.scroll_into_view(focus.square_id(place))
}

// A scroll or a resize puts another square under a pointer that hasn't moved.
task follow_paper {
  run while @hover is not none

  await page.watch_rect(page.id_selector(grid_id), grid => {
    if @hover is some(point) { @square = position_of(point, grid)?.square() }
  })
}

// Nothing else says which square a point of the window belongs to.
fn position_of(point: Point, drawn: Rect?) -> Position? {
  grid = try drawn
  (across, down) = ((point.x - grid.x) / grid.width, (point.y - grid.y) / grid.height)
  if not (0.0 <= across < 1.0 and 0.0 <= down < 1.0) { return none }
  side = play.evidence.size * fineness
  Position {
    x: (across * F64(side)).floor().to_int_clamped(0, side - 1),
    y: (down * F64(side)).floor().to_int_clamped(0, side - 1),
  }
}
