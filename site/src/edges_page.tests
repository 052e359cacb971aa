// Each point of the grid belongs to one square, whatever is done there.
import random
import test_tabs { BrowserTab, css, open_tab, wait }
import ./cloth { Square }
import ./samplers { samplers }
import ./steps { click_in_place, mark_at, newest_window, place_of, ring, windows }

with test_tabs

fn new_game(tab: BrowserTab, number: Int) {
  tab.store(:local, "samplers", none)
  tab.click("Sampler {number}")
  wait(1s)
}

const half_pixels = [-2.0, -1.5, -1.0, -0.5, 0.0, 0.5, 1.0, 1.5, 2.0]

test "by the line between two of the fox's squares, a click tears at the ring and charts one" {
  set_time_limit(120s)
  tab = open_tab("/")
  is_upright = each(true, false)
  for offset in half_pixels {
    new_game(tab, 12)
    (grid, beside, below) =
      (tab.bounding_box(css(".squares")), tab.bounding_box("B5"), tab.bounding_box("A6"))
    (x, y, slip_x, slip_y) = if is_upright {
      (beside.x - grid.x + offset, beside.y - grid.y + 20.0, 0.0, 1.0)
    } else {
      (20.0, below.y - grid.y + offset, 1.0, 0.0)
    }

    tab.point_at(css(".squares"), x, y)
    tab.pointer_down()
    tab.point_at(css(".squares"), x + slip_x, y + slip_y)
    tab.pointer_up()
    expect tab.count(css(".chip")) == 1

    tab.click("Tear a window")
    tab.point_at(css(".squares"), x, y)
    aimed = ring(tab)
    click_in_place(tab)
    expect windows(tab) == 2 and newest_window(tab) == aimed
  }
}

// How far into a square of this width a point lies. Most are just inside one of its edges.
fn depth(width: F64, edit rng: random.Rng) -> F64 {
  [0.2, 0.7, width / 2.0, width - 0.7, width - 0.2][rng.below(5)]
}

test "a point of any square is that square's, for a pencil, a finger, the focus and a tear" {
  set_time_limit(120s)
  tab = open_tab("/")
  window_width = each(1280, 390)
  tab.resize(window_width, 800)
  var rng = random.new(window_width)
  for i, sampler in samplers {
    new_game(tab, i + 1)
    size = sampler.size()
    square = Square { column: rng.below(size), row: rng.below(size) }
    (grid, name) = (css(".squares"), square.name())
    width = tab.bounding_box(grid).width / F64(size)
    x = F64(square.column) * width + depth(width, edit rng)
    y = F64(square.row) * width + depth(width, edit rng)

    tab.point_at(grid, x, y)
    expect tab.name_of(css(".hovered")) == name
    click_in_place(tab)
    expect tab.count(css(".chip")) == 1 and mark_at(tab, name) != "blank" and tab.is_focused(name)

    wait(1s)
    tab.finger_down(grid, x, y)
    tab.finger_up()
    expect tab.count(css(".chip")) == 0

    if square == sampler.old_tear { continue }
    wait(1s)
    tab.click("Tear a window")
    tab.point_at(grid, x, y)
    expect ring(tab) == place_of(name)
    if i % 2 == 0 {
      click_in_place(tab)
    } else {
      tab.finger_down(grid, x, y)
      tab.finger_up()
    }

    expect windows(tab) == 2 and newest_window(tab) == place_of(name)
  }
}
