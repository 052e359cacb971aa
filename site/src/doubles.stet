// A click on a dialog or the wall can put the paper under the pointer, in time for the rest of a
// double click. Stet drops that click (stet doc PAGES.unasked), but a pencil marks at the press.

// In milliseconds, from one press's end to the next one's start.
const longest_pause = 500.0

// How many pixels the second press may land from the first.
const mouse_slip = 16.0
const finger_slip = 48.0

// The end of the latest press, unless that was meant for the paper.
var elsewhere: PointerEvent? = none

pub fn hear_release(release: PointerEvent, was_for_paper: Bool) {
  @elsewhere = if was_for_paper { none } else { release }
}

// Whether a press goes on from one that wasn't meant for the paper. The browser's own count allows
// for a slow double click, but it comes only with a mousedown.
pub fn began_elsewhere(press: PointerEvent) -> Bool {
  first = @elsewhere else return false
  slip = (press.client_x - first.client_x).hypot(press.client_y - first.client_y)
  is_near = slip <= if press.touch or press.pen { finger_slip } else { mouse_slip }
  press.click_count > 1 or (is_near and press.time_stamp - first.time_stamp <= longest_pause)
}
