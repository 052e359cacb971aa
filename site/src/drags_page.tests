// A drag charts the squares that it went over, and no others.
import test_tabs { BrowserTab, css, open_tab }
import ./app
import ./cloth { all_squares }

with test_tabs

// Drags the mouse through these points, each in one move. They're in squares from the grid's top
// left corner.
fn drag_through(tab: BrowserTab, size: Int, points: [(F64, F64)]) {
  grid = css(".squares")
  width = tab.bounding_box(grid).width / F64(size)
  for i, (x, y) in points {
    tab.point_at(grid, x * width, y * width)
    if i == 0 { tab.pointer_down() }
  }

  tab.pointer_up()
}

fn charted(tab: BrowserTab, size: Int) -> Text {
  names = all_squares(size).map(square => square.name())
  names.filter(name => tab.count(css("[data-square=\"{name}\"] .chip")) == 1).join(" ")
}

test "a drag round the outside charts where it left and where it came back, as one stroke" {
  tab = open_tab("/")
  drag_through(tab, 6, [(0.5, 0.5), (-0.5, 0.5), (-0.5, 6.5), (5.5, 6.5), (5.5, 5.5)])
  expect charted(tab, 6) == "A1 F6"
  tab.click("Undo")
  expect charted(tab, 6) == "" and tab.is_disabled("Undo")
}

test "a drag by the margin above doesn't fill the row" {
  tab = open_tab("/")
  tab.click("Sampler 2")
  drag_through(tab, 7, [(0.5, 0.5), (0.5, -0.5), (6.5, -0.5), (6.5, 0.5)])
  expect charted(tab, 7) == "A1 G1"
}

test "a quick drag inside the grid leaves no gaps" {
  (to, names) = each(((5.5, 3.5), "A4 B4 C4 D4 E4 F4"), ((3.5, 0.5), "D1 C2 B3 A4"))
  tab = open_tab("/")
  drag_through(tab, 6, [(0.5, 3.5), to])
  expect charted(tab, 6) == names
}
