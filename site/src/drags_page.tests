// A drag charts the squares that it went over, and no others.
import random
import test_tabs { BrowserTab, css, open_tab }
import ./cloth { Square, all_squares }
import ./helpers { squares_at }

with test_tabs

// Drags the mouse through these points, each in one move. They're in squares from the grid's top
// left corner.
fn drag_through(tab: BrowserTab, size: Int, points: [(F64, F64)]) {
  grid = css(".squares")
  width = tab.bounding_box(grid).width / F64(size)
  for i, (x, y) in points {
    tab.point_at(grid, x * width, y * width)
    if i == 0 { tab.pointer_down() }
  }

  tab.pointer_up()
}

fn charted(tab: BrowserTab, size: Int) -> Text {
  names = all_squares(size).map(square => square.name())
  names.filter(name => tab.count(css("[data-square=\"{name}\"] .chip")) == 1).join(" ")
}

test "a drag round the outside charts where it left and where it came back, as one stroke" {
  tab = open_tab("/")
  drag_through(tab, 6, [(0.5, 0.5), (-0.5, 0.5), (-0.5, 6.5), (5.5, 6.5), (5.5, 5.5)])
  expect charted(tab, 6) == "A1 F6"
  tab.click("Undo")
  expect charted(tab, 6) == "" and tab.is_disabled("Undo")
}

test "a drag by the margin above doesn't fill the row" {
  tab = open_tab("/")
  tab.click("Sampler 2")
  drag_through(tab, 7, [(0.5, 0.5), (0.5, -0.5), (6.5, -0.5), (6.5, 0.5)])
  expect charted(tab, 7) == "A1 G1"
}

test "a quick drag inside the grid leaves no gaps" {
  (to, names) = each(((5.5, 3.5), "A4 B4 C4 D4 E4 F4"), ((3.5, 0.5), "D1 C2 B3 A4"))
  tab = open_tab("/")
  drag_through(tab, 6, [(0.5, 3.5), to])
  expect charted(tab, 6) == names
}

// The square that a point is in, as if the grid had no edge.
fn square_under(x: F64, y: F64) -> Square {
  Square { column: x.floor().to_int_clamped(-9, 9), row: y.floor().to_int_clamped(-9, 9) }
}

// The squares that a straight move goes over, found by walking along it.
fn gone_over(from: (F64, F64), to: (F64, F64)) -> List<Square> {
  List.filled_by(1001, i => {
    part = F64(i) / 1000.0
    square_under(from.0 + (to.0 - from.0) * part, from.1 + (to.1 - from.1) * part)
  })
}

test "any drag charts only squares that it went over, with no gaps while it stays on the grid" {
  set_time_limit(120s)
  tab = open_tab("/")
  var rng = random.new(5)
  for _ in 0..30 {
    // The first point is on the grid, and the others may be just off it.
    points = List.filled_by(2 + rng.below(3), i => {
      (low, span) = if i == 0 { (0.0, 6.0) } else { (-0.7, 7.4) }
      (low + span * rng.float(), low + span * rng.float())
    })

    drag_through(tab, 6, points)
    marked = squares_at(charted(tab, 6))
    var touched = points.map(((x, y)) => square_under(x, y)).filter(square => square.is_within(6))
    expect touched.all(square => marked.has(square))
    for i in 1..points.size {
      way = gone_over(points[i - 1], points[i])
      if not way.all(square => square.is_within(6)) { continue }
      touched.extend(way)
      expect way.all(
        square => marked.any(other => other.row == square.row)
          and marked.any(other => other.column == square.column)
      )
    }

    expect marked.filter(square => not touched.has(square)) == []
    tab.press("ctrl+z")
  }
}
