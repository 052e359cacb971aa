// A drag charts the squares that it went over, and no others, as one stroke.
import random
import test_tabs { BrowserTab, css, open_blank_tab, open_tab }
import ./cloth { Square, all_squares }
import ./helpers { squares_at }
import ./steps { mark_at, tallies, tear_at, windows }

with test_tabs

// Drags the mouse through these points, each in one move. They're in squares from the grid's top
// left corner.
fn drag_through(tab: BrowserTab, size: Int, points: [(F64, F64)]) {
  grid = css(".squares")
  width = tab.bounding_box(grid).width / F64(size)
  for i, (x, y) in points {
    tab.point_at(grid, x * width, y * width)
    if i == 0 { tab.pointer_down() }
  }

  tab.pointer_up()
}

fn charted(tab: BrowserTab, size: Int) -> Text {
  names = all_squares(size).map(square => square.name())
  names.filter(name => tab.count(css("[data-square=\"{name}\"] .chip")) == 1).join(" ")
}

test "a drag round the outside charts where it left and where it came back, as one stroke" {
  tab = open_tab("/")
  drag_through(tab, 6, [(0.5, 0.5), (-0.5, 0.5), (-0.5, 6.5), (5.5, 6.5), (5.5, 5.5)])
  expect charted(tab, 6) == "A1 F6"
  tab.click("Undo")
  expect charted(tab, 6) == "" and tab.is_disabled("Undo")
}

test "a drag by the margin above doesn't fill the row" {
  tab = open_tab("/")
  tab.click("Sampler 2")
  drag_through(tab, 7, [(0.5, 0.5), (0.5, -0.5), (6.5, -0.5), (6.5, 0.5)])
  expect charted(tab, 7) == "A1 G1"
}

test "a quick drag inside the grid leaves no gaps" {
  (to, names) = each(((5.5, 3.5), "A4 B4 C4 D4 E4 F4"), ((3.5, 0.5), "D1 C2 B3 A4"))
  tab = open_tab("/")
  drag_through(tab, 6, [(0.5, 3.5), to])
  expect charted(tab, 6) == names
}

// The square that a point is in, as if the grid had no edge.
fn square_under(x: F64, y: F64) -> Square {
  Square { column: x.floor().to_int_clamped(-9, 9), row: y.floor().to_int_clamped(-9, 9) }
}

// The squares that a straight move goes over, found by walking along it.
fn gone_over(from: (F64, F64), to: (F64, F64)) -> List<Square> {
  List.filled_by(1001, i => {
    part = F64(i) / 1000.0
    square_under(from.0 + (to.0 - from.0) * part, from.1 + (to.1 - from.1) * part)
  })
}

test "any drag charts only squares that it went over, with no gaps while it stays on the grid" {
  set_time_limit(120s)
  tab = open_tab("/")
  var rng = random.new(5)
  for _ in 0..30 {
    // The first point is on the grid, and the others may be just off it.
    points = List.filled_by(2 + rng.below(3), i => {
      (low, span) = if i == 0 { (0.0, 6.0) } else { (-0.7, 7.4) }
      (low + span * rng.float(), low + span * rng.float())
    })

    drag_through(tab, 6, points)
    marked = squares_at(charted(tab, 6))
    var touched = points.map(((x, y)) => square_under(x, y)).filter(square => square.is_within(6))
    expect touched.all(square => marked.has(square))
    for i in 1..points.size {
      way = gone_over(points[i - 1], points[i])
      if not way.all(square => square.is_within(6)) { continue }
      touched.extend(way)
      expect way.all(
        square => marked.any(other => other.row == square.row)
          and marked.any(other => other.column == square.column)
      )
    }

    expect marked.filter(square => not touched.has(square)) == []
    tab.press("ctrl+z")
  }
}

// How a stroke ends, and what may interrupt it.

test "a drag is one stroke to undo and redo, and undoing mends no paper" {
  tab = open_tab("/")
  tab.click("A1")
  tab.drag("A4", "E4")
  tear_at(tab, "B5")
  expect tallies(tab) == ["6/16", "0/3"]
  tab.click("Undo")
  expect tallies(tab) == ["1/16", "0/3"] and windows(tab) == 2
  tab.click("Redo")
  expect tallies(tab) == ["6/16", "0/3"] and tab.is_disabled("Redo")
}

test "a stroke that's let go off the board ends there" {
  tab = open_tab("/")
  tab.point_at("A4", 10, 10)
  tab.pointer_down()
  tab.point_at("C4", 10, 10)
  tab.point_at(css("h1"), 5, 5)
  tab.pointer_up()
  tab.hover("F6")
  expect tallies(tab) == ["3/16", "0/3"] and not tab.is_disabled("Undo")
}

test "a stroke that's let go over a dialog ends there, and the mouse draws no more" {
  tab = open_tab("/")
  tab.point_at("A4", 10, 10)
  tab.pointer_down()
  tab.point_at("B4", 10, 10)
  tab.press_in("How to play", "enter")
  tab.point_at(css(".guide h2"), 10, 10)
  tab.pointer_up()
  tab.press("escape")
  before = tallies(tab)
  for name in ["A6", "F6"] { tab.hover(name) }
  expect tallies(tab) == before and not tab.is_disabled("Undo")
}

test "a touch that's interrupted leaves no mark, and a tap leaves one" {
  tab = open_blank_tab()
  tab.add_touch_screen()
  tab.visit("/")
  tab.finger_down("A4", 10, 10)
  tab.finger_move("C4", 10, 10)
  expect tallies(tab) == ["3/16", "0/3"]
  tab.cancel_touch()
  expect tallies(tab) == ["0/16", "0/3"]
  tab.tap("B2")
  expect tallies(tab) == ["1/16", "0/3"]
}

test "a second finger on the paper doesn't take away the stroke that's being drawn" {
  tab = open_blank_tab()
  tab.add_touch_screen()
  tab.visit("/")
  tab.finger_down("A4", 10, 10)
  tab.finger_move("D4", 10, 10)
  tab.finger_down("F1", 10, 10, finger: 2)
  tab.finger_up(finger: 2)
  tab.finger_up()
  expect tallies(tab) == ["4/16", "0/3"] and mark_at(tab, "F1") == "blank"
}

test "a pinch leaves no mark, and the next tap leaves one" {
  tab = open_blank_tab()
  tab.add_touch_screen()
  tab.visit("/")
  tab.finger_down("C3", 10, 10)
  tab.finger_down("D4", 10, 10, finger: 2)
  tab.finger_move("F6", 10, 10, finger: 2)
  tab.finger_up(finger: 2)
  tab.finger_up()
  expect tab.count(css(".chip")) == 0
  tab.tap("B2")
  expect tab.count(css(".chip")) == 1
}

test "whatever is done in the middle of a stroke, the stroke is kept" {
  set_time_limit(120s)
  tab = open_tab("/")

  // The wall has to be in view, or going to it would scroll the paper under the pointer.
  tab.resize(1280, 1500)
  tab.click("F6")
  tab.point_at("A4", 10, 10)
  tab.pointer_down()
  tab.point_at("D4", 10, 10)
  match each("key", "turn", "another sampler") {
    "key" => {
      keys = each(
        "2",
        "0",
        "t",
        "f",
        "l",
        "escape",
        "up enter enter",
        "ctrl+z ctrl+shift+z",
        "ctrl+shift+z",
      )
      for key in keys.words() { tab.press(key) }
    }
    "turn" => for target in ["Turn the frame", "Turn it anyway"] { tab.press_in(target, "enter") }
    else => for target in ["Sampler 2", "Sampler 1"] { tab.press_in(target, "enter") }
  }

  tab.pointer_up()
  tab.reload()
  expect tab.count(css(".chip")) == 5
}
