// Each point of the grid belongs to one square, whatever is done there.
import test_tabs { BrowserTab, css, open_tab, wait }
import ./app
import ./steps { click_in_place, newest_window, ring, windows }

with test_tabs

fn new_fox(tab: BrowserTab) {
  tab.store(:local, "samplers", none)
  tab.click("Sampler 12")
  wait(1s)
}

const half_pixels = [-2.0, -1.5, -1.0, -0.5, 0.0, 0.5, 1.0, 1.5, 2.0]

test "by the line between two of the fox's squares, a click tears at the ring and charts one" {
  set_time_limit(120s)
  tab = open_tab("/")
  is_upright = each(true, false)
  for offset in half_pixels {
    new_fox(tab)
    (grid, beside, below) =
      (tab.bounding_box(css(".squares")), tab.bounding_box("B5"), tab.bounding_box("A6"))
    (x, y, slip_x, slip_y) = if is_upright {
      (beside.x - grid.x + offset, beside.y - grid.y + 20.0, 0.0, 1.0)
    } else {
      (20.0, below.y - grid.y + offset, 1.0, 0.0)
    }

    tab.point_at(css(".squares"), x, y)
    tab.pointer_down()
    tab.point_at(css(".squares"), x + slip_x, y + slip_y)
    tab.pointer_up()
    expect tab.count(css(".chip")) == 1

    tab.click("Tear a window")
    tab.point_at(css(".squares"), x, y)
    aimed = ring(tab)
    click_in_place(tab)
    expect windows(tab) == 2 and newest_window(tab) == aimed
  }
}
