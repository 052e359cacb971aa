// The square that a pointer or the keyboard was last on, which is where the ring is drawn.
import page { Rect }
import ./cloth { Square }
import ./play
import ./shapes { Point }

pub const grid_id: HtmlName = "squares"

pub var square: Square? = none

// Where a mouse or a pen is in the window, for as long as the cursor goes by it.
var hover: Point? = none

pub live hovered: Square? = if @hover is none { none } else { @square }

pub fn follow_pointer(event: PointerEvent) {
  point = Point { x: event.client_x, y: event.client_y }
  @square = square_at(point, page.rect(page.id_selector(grid_id)))
  @hover = if event.touch { none } else { point }
}

// A finger or a pen leaves as it's lifted, before its click comes, so the cursor stays for that.
pub fn lose_pointer(event: PointerEvent) {
  @hover = none
  if not event.touch and not event.pen { @square = none }
}

pub fn move_to(focused: Square) {
  if @square == focused { return }
  @square = focused
  @hover = none
}

// A scroll or a resize puts another square under a pointer that hasn't moved.
task follow_paper {
  run while @hover is not none

  await page.watch_rect(page.id_selector(grid_id), grid => {
    if @hover is some(point) { @square = square_at(point, grid) }
  })
}

// Nothing else says which square a point of the window belongs to.
fn square_at(point: Point, drawn: Rect?) -> Square? {
  grid = try drawn
  (across, down) = ((point.x - grid.x) / grid.width, (point.y - grid.y) / grid.height)
  if not (0.0 <= across < 1.0 and 0.0 <= down < 1.0) { return none }
  size = play.evidence.size
  Square {
    column: (across * F64(size)).floor().to_int_clamped(0, size - 1),
    row: (down * F64(size)).floor().to_int_clamped(0, size - 1),
  }
}
