// The second half of a double click or tap lands on whatever the first half uncovered.
import test_tabs { BrowserTab, css, open_tab, wait }
import ./app
import ./samplers { samplers }
import ./shapes { Point }
import ./steps { mark_at, open_game, tallies, verdict }

with test_tabs

fn middle(tab: BrowserTab, target: Str) -> Point {
  box = tab.bounding_box(target)
  Point { x: box.x + box.width / 2.0, y: box.y + box.height / 2.0 }
}

// Taps a point of the window, which has to be on the grid.
fn tap_grid(tab: BrowserTab, point: Point) {
  grid = tab.bounding_box(css(".squares"))
  tab.finger_down(css(".squares"), point.x - grid.x, point.y - grid.y)
  tab.finger_up()
}

test "a double click on \"Keep charting\" leaves the fox as it was" {
  tab = open_game(samplers[11], "", samplers[11].picture())
  tab.click("Turn the frame")
  tab.double_click("Keep charting")
  expect tallies(tab) == ["50/50", "5/5", "5/5"]
}

test "a double click on \"Cancel\" marks nothing, and a click a second later does" {
  tab = open_game(samplers[0], "B4 D6", samplers[0].picture())
  tab.click("Start over")
  tab.double_click("Cancel")
  expect mark_at(tab, "F4") == "blank" and verdict(tab) == ["Only your chart fits."]
  wait(1s)
  tab.pointer_down()
  tab.pointer_up()
  expect mark_at(tab, "F4") == "gold cross"
}

test "a double tap on the wall leaves the whale as it was" {
  tab = open_game(samplers[5], "", samplers[5].picture())
  tab.resize(390, 800)
  for target in ["Sampler 1", "Go to the wall"] {
    tab.tap(target)
    wait(1s)
  }

  point = middle(tab, "Sampler 6")
  tab.tap("Sampler 6")
  tap_grid(tab, point)
  expect tallies(tab) == ["31/31", "8/8", "1/1"]
}
