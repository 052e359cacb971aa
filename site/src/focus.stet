// Where the keyboard goes next. A held key presses only once, even if the focus moves meanwhile
// (stet doc PAGES.unasked), so it does nothing where it arrives.
import ./cloth { Square }
import ./play

pub const play_button_id: HtmlName = "play-sewing"

pub fn square_id(square: Square) -> HtmlName { "square-{square.name()}" }

// Whether a click came from Enter or Space, and not from a pointer.
pub fn is_from_key(click: PointerEvent) -> Bool { click.click_count == 0 }

pub fn go_to(square: Square) { Window.focus(square_id(square)) }

// An arrow key goes to the next square, and stops at the edge of the grid.
pub fn follow_arrow(event: KeyEvent, from: Square, size: Int) {
  to = match event.key {
    "ArrowLeft" => Square { ..from, column: from.column - 1 }
    "ArrowRight" => Square { ..from, column: from.column + 1 }
    "ArrowUp" => Square { ..from, row: from.row - 1 }
    "ArrowDown" => Square { ..from, row: from.row + 1 }
    else => return
  }

  event.prevent_default()
  if to.is_within(size) { go_to(to) }
}

// Goes to where work begins on the sampler that's out.
pub fn go_to_sampler() {
  if play.game.is_turned {
    Window.focus(play_button_id)

    // The button may have had the focus already, in which case that scrolled nothing.
    Window.scroll_into_view(play_button_id)
  } else {
    go_to(Square { column: 0, row: 0 })
  }
}
