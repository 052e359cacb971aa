// What a click, a tap or a key does to the paper. Drags are in drags_page.tests.
import random
import test_tabs { BrowserTab, css, open_blank_tab, open_tab, wait }
import ./cloth { Square, all_squares }
import ./helpers { duckling, fox, whale }
import ./samplers { samplers }
import ./shapes { Point }
import ./steps {
  click_all, click_in_place, is_in_hand, mark_at, newest_window, open_game, place_of, ring, tallies,
  tear_at, verdict, windows,
}

with test_tabs

// A pencil marks the square that's pressed.

test "pencils mark squares, and a second click rubs a mark out" {
  tab = open_tab("/")
  click_all(tab, "A1 B1 C1 B1")
  tab.click("Pencil for orange")
  click_all(tab, "C1 F2")
  tab.click("Dot for a bare square")
  tab.click("A6")
  expect ["A1", "B1", "C1", "A6"].map(name => mark_at(tab, name))
    == ["gold cross", "blank", "orange cross", "dot"]
  expect tallies(tab) == ["1/16", "2/3"]
}

test "the second button makes a dot" {
  tab = open_tab("/")
  tab.right_click("A1")
  expect mark_at(tab, "A1") == "dot"
}

test "the second button turns a cross into a dot and rubs that out, and never tears" {
  tab = open_tab("/")
  tab.click("A4")
  expect mark_at(tab, "A4") == "gold cross"
  for mark in ["dot", "blank"] {
    tab.right_click("A4")
    expect mark_at(tab, "A4") == mark
  }

  tab.click("Tear a window")
  tab.hover("E5")
  tab.right_click("E5")
  expect mark_at(tab, "E5") == "blank" and windows(tab) == 1
  expect is_in_hand(tab, "Tear a window")
}

// A tear is made only on the square whose ring the player was shown, or that they tapped.

test "windows can be torn until the tears run out" {
  tab = open_tab("/")
  tear_at(tab, "B4")
  expect windows(tab) == 2 and tab.is_visible("2 left")
  for name in ["E5", "A1"] { tear_at(tab, name) }
  expect windows(tab) == 4 and tab.is_disabled("Tear a window")
  expect tallies(tab) == ["0/16", "0/3"]
}

test "a tap tears the square that it's on" {
  tab = open_blank_tab()
  tab.add_touch_screen()
  tab.visit("/")
  for target in ["B2", "Tear a window", "A4"] { tab.tap(target) }
  expect windows(tab) == 2 and newest_window(tab) == place_of("A4")
}

test "a press that slides to another square doesn't tear the one where it began" {
  tab = open_tab("/")
  tab.click("Tear a window")
  tab.drag("A4", "E5")
  expect tab.count(css("#torn-face [transform=\"{place_of("A4")}\"]")) == 0
}

test "a press tears only where the ring is when it's let go" {
  set_time_limit(120s)
  tab = open_tab("/")
  tab.click("Tear a window")
  tab.point_at("A4", 10, 10)
  tab.pointer_down()
  (path, is_torn) =
    each(("A4", true), ("B4", false), ("B4 A4", true), ("off", false), ("off A4", true))
  for name in path.words() {
    if name == "off" { tab.point_at("A4", -60, 10) } else { tab.point_at(name, 20, 20) }
  }

  aimed = ring(tab)
  tab.pointer_up()
  expect windows(tab) == if is_torn { 2 } else { 1 }
  if is_torn { expect newest_window(tab) == aimed }
  expect is_in_hand(tab, "Tear a window") == not is_torn
}

test "a key tears only where the ring is, and first brings it back from the pointer" {
  tab = open_tab("/")
  tab.press_in("A4", "t")
  tab.hover("E5")
  expect ring(tab) == place_of("E5")
  tab.press("enter")
  expect windows(tab) == 1 and ring(tab) == place_of("A4")
  tab.press("enter")
  expect windows(tab) == 2 and newest_window(tab) == place_of("A4")
}

test "the ring follows a scroll, and a click tears where it is" {
  tab = open_tab("/")
  tab.click("Tear a window")
  tab.hover("C3")
  tab.scroll_by("C3", 0, 100)
  wait(2s)
  aimed = ring(tab)
  click_in_place(tab)
  expect windows(tab) == 2 and newest_window(tab) == aimed
  expect aimed == place_of("C4")
  for target in ["Tear a window", "B4"] { tab.click(target) }
  expect windows(tab) == 3 and newest_window(tab) == place_of("B4")
}

test "with the mouse off the paper, the first key shows the ring and the second tears" {
  tab = open_game(duckling, "B4 D6", duckling.picture())
  key = each("enter", "space")
  for _ in 0..2 { tab.click("A1") }
  tab.hover(css("h1"))
  for pressed in ["t", key] { tab.press(pressed) }
  expect windows(tab) == 3 and ring(tab) == place_of("A1")
  tab.press(key)
  expect windows(tab) == 4 and newest_window(tab) == place_of("A1")
}

test "a square that was reached by the keys has the ring, and one Enter tears it" {
  tab = open_tab("/")
  tab.focus("A1")
  for key in ["down", "down", "down", "t"] { tab.press(key) }
  expect ring(tab) == place_of("A4")
  tab.press("enter")
  expect windows(tab) == 2 and newest_window(tab) == place_of("A4")
}

// What can part the ring from the mouse, or bring the two together.
type Disturbance = point | leave | scroll | resize | arrow | refocus

fn disturb(tab: BrowserTab, disturbance: Disturbance, edit rng: random.Rng) {
  name = ["B3", "C3", "E3", "B4", "C4", "E4"][rng.below(6)]
  match disturbance {
    :point => tab.hover(name)
    :leave => tab.hover(css("h1"))
    :scroll => tab.scroll_by(name, 0, [-100.0, 100.0][rng.below(2)])
    :resize => tab.resize([1100, 1280][rng.below(2)], [700, 800][rng.below(2)])
    :arrow => tab.press(["left", "right", "up", "down"][rng.below(4)])
    :refocus => tab.focus(name)
  }
}

test "whatever came before, a click tears just where the ring was, or nowhere" {
  set_time_limit(120s)
  tab = open_tab("/")
  var rng = random.new(each(1, 2))
  for _ in 0..15 {
    tab.store(:local, "samplers", none)
    for key in ["escape", "t"] { tab.press_in("C3", key) }
    tab.hover("C3")
    var is_led_by_mouse = true
    for _ in 0..=rng.below(3) {
      disturbance = Disturbance.all[rng.below(Disturbance.all.size)]
      disturb(tab, disturbance, edit rng)
      if disturbance is :point | :arrow | :refocus { is_led_by_mouse = disturbance == :point }
    }

    // Without a pause, the click may come before the ring has caught up with the paper.
    has_paused = rng.below(2) == 0
    if has_paused { wait(100ms) }
    aimed = ring(tab)
    click_in_place(tab)
    if is_led_by_mouse and has_paused and aimed is not none { expect windows(tab) == 2 }
    if windows(tab) > 1 { expect windows(tab) == 2 and newest_window(tab) == aimed }
  }
}

// The ring, if the middle of its square is in a window of this height.
fn ring_in_sight(tab: BrowserTab, height: F64) -> Text? {
  aimed = try ring(tab)
  square = try all_squares(6).first_where(square => place_of(square.name()) == aimed)
  box = tab.bounding_box(square.name())
  if 0.0 <= box.y + box.height / 2.0 <= height { aimed } else { none }
}

test "whatever came before, a key tears only where a ring is in sight, and at most takes two" {
  set_time_limit(120s)
  tab = open_tab("/")
  key = each("enter", "space")
  var rng = random.new(key.size)
  for _ in 0..15 {
    tab.store(:local, "samplers", none)
    for pressed in ["escape", "t"] { tab.press_in(["B1", "B6"][rng.below(2)], pressed) }
    for _ in 0..=rng.below(3) {
      disturb(tab, Disturbance.all[rng.below(Disturbance.all.size)], edit rng)
    }

    // A low window may leave the focus out of sight.
    height = [300, 800][rng.below(2)]
    tab.resize(1280, height)
    tab.scroll_by(css(".room"), 0, [-400.0, 0.0, 400.0][rng.below(3)])
    for _ in 0..2 {
      wait(100ms)
      aimed = ring_in_sight(tab, F64(height))
      tab.press(key)
      if windows(tab) == 1 { continue }
      expect newest_window(tab) == aimed
      break
    }

    expect windows(tab) == 2 or tab.is_focused("D2")
  }
}

// Each point of the grid belongs to one square, whatever is done there.

fn new_game(tab: BrowserTab, number: Int) {
  tab.store(:local, "samplers", none)
  tab.click("Sampler {number}")
  wait(1s)
}

const half_pixels = [-2.0, -1.5, -1.0, -0.5, 0.0, 0.5, 1.0, 1.5, 2.0]

test "by the line between two of the fox's squares, a click tears at the ring and charts one" {
  set_time_limit(120s)
  tab = open_tab("/")
  is_upright = each(true, false)
  for offset in half_pixels {
    new_game(tab, 12)
    (grid, beside, below) =
      (tab.bounding_box(css(".squares")), tab.bounding_box("B5"), tab.bounding_box("A6"))
    (x, y, slip_x, slip_y) = if is_upright {
      (beside.x - grid.x + offset, beside.y - grid.y + 20.0, 0.0, 1.0)
    } else {
      (20.0, below.y - grid.y + offset, 1.0, 0.0)
    }

    tab.point_at(css(".squares"), x, y)
    tab.pointer_down()
    tab.point_at(css(".squares"), x + slip_x, y + slip_y)
    tab.pointer_up()
    expect tab.count(css(".chip")) == 1

    tab.click("Tear a window")
    tab.point_at(css(".squares"), x, y)
    aimed = ring(tab)
    click_in_place(tab)
    expect windows(tab) == 2 and newest_window(tab) == aimed
  }
}

// How far into a square of this width a point lies. Most are just inside one of its edges.
fn depth(width: F64, edit rng: random.Rng) -> F64 {
  [0.2, 0.7, width / 2.0, width - 0.7, width - 0.2][rng.below(5)]
}

test "a point of any square is that square's, for a pencil, a finger, the focus and a tear" {
  set_time_limit(120s)
  tab = open_tab("/")
  window_width = each(1280, 390)
  tab.resize(window_width, 800)
  var rng = random.new(window_width)
  for i, sampler in samplers {
    new_game(tab, i + 1)
    size = sampler.size()
    square = Square { column: rng.below(size), row: rng.below(size) }
    (grid, name) = (css(".squares"), square.name())
    width = tab.bounding_box(grid).width / F64(size)
    x = F64(square.column) * width + depth(width, edit rng)
    y = F64(square.row) * width + depth(width, edit rng)

    tab.point_at(grid, x, y)
    expect tab.name_of(css(".hovered")) == name
    click_in_place(tab)
    expect tab.count(css(".chip")) == 1 and mark_at(tab, name) != "blank" and tab.is_focused(name)

    wait(1s)
    tab.finger_down(grid, x, y)
    tab.finger_up()
    expect tab.count(css(".chip")) == 0

    if square == sampler.old_tear { continue }
    wait(1s)
    tab.click("Tear a window")
    tab.point_at(grid, x, y)
    expect ring(tab) == place_of(name)
    if i % 2 == 0 {
      click_in_place(tab)
    } else {
      tab.finger_down(grid, x, y)
      tab.finger_up()
    }

    expect windows(tab) == 2 and newest_window(tab) == place_of(name)
  }
}

// The second half of a double click marks nothing after a tear.

test "a double click tears one window, and an open window takes no tear" {
  tab = open_tab("/")
  tear_at(tab, "D2")
  expect windows(tab) == 1 and tab.is_visible("3 left")
  tab.double_click("B4")
  expect windows(tab) == 2 and tab.is_visible("2 left") and mark_at(tab, "B4") == "blank"
}

test "just after a tear, a click on any square marks nothing, but a key does" {
  tab = open_tab("/")
  for target in ["Tear a window", "B4"] { tab.click(target) }
  wait(200ms)
  tab.click("E5")
  expect mark_at(tab, "E5") == "blank"
  wait(1s)
  tab.click("E5")
  expect mark_at(tab, "E5") == "gold cross"
  for target in ["Tear a window", "A1"] { tab.click(target) }
  tab.press("enter")
  expect mark_at(tab, "A1") == "gold cross" and windows(tab) == 3
}

// Nor does it, when it lands on paper that the first half uncovered.

fn middle(tab: BrowserTab, target: Str) -> Point {
  box = tab.bounding_box(target)
  Point { x: box.x + box.width / 2.0, y: box.y + box.height / 2.0 }
}

type Hand = mouse | finger

// Clicks or taps a point of the window, whatever is there.
fn press_at(tab: BrowserTab, hand: Hand, point: Point) {
  top = if tab.count(css("dialog[open]")) > 0 { css("dialog[open]") } else { css("html") }
  box = tab.bounding_box(top)
  (x, y) = (point.x - box.x, point.y - box.y)
  if hand == :finger {
    tab.finger_down(top, x, y)
    tab.finger_up()
  } else {
    tab.point_at(top, x, y)
    click_in_place(tab)
  }
}

test "a double click on \"Keep charting\" leaves the fox as it was" {
  tab = open_game(fox, "", fox.picture())
  tab.click("Turn the frame")
  tab.double_click("Keep charting")
  expect tallies(tab) == ["50/50", "5/5", "5/5"]
}

test "a double click on \"Cancel\" marks nothing, and a click a second later does" {
  tab = open_game(duckling, "B4 D6", duckling.picture())
  tab.click("Start over")
  tab.double_click("Cancel")
  expect mark_at(tab, "F4") == "blank" and verdict(tab) == ["Only your chart fits."]
  wait(1s)
  click_in_place(tab)
  expect mark_at(tab, "F4") == "gold cross"
}

test "a double tap on the wall leaves the whale as it was" {
  tab = open_game(whale, "", whale.picture())
  tab.resize(390, 800)
  for target in ["Sampler 1", "Go to the wall"] {
    tab.tap(target)
    wait(1s)
  }

  point = middle(tab, "Sampler 6")
  tab.tap("Sampler 6")
  press_at(tab, :finger, point)
  expect tallies(tab) == ["31/31", "8/8", "1/1"]
}

// Each control that puts the paper in its own place, with those that lead to it, and the size of a
// window in which it does so.
table Cover     | steps: Str                           | width: Int | height: Int {
  question      | "Turn the frame,Keep charting"       | 1280       | 800
  cancel        | "Start over,Cancel"                  | 1280       | 800
  paper_over    | "Start over,Paper it over"           | 390        | 700
  guide         | "How to play,Back to the frame"      | 390        | 450
  other_sampler | "Go to the wall,Sampler 6"           | 390        | 800
  same_sampler  | "Sampler 5,Go to the wall,Sampler 5" | 390        | 800
}

test "presses that go on from one that uncovered the paper change nothing, and a later one does" {
  set_time_limit(120s)
  (cover, hand) = (each(Cover.all), each(Hand.all))
  var rng = random.new(2 * Int(cover) + Int(hand))
  for has_tear in [false, true] {
    tab = open_game(duckling, "B4", Map())
    tab.resize(cover.width, cover.height)
    steps = cover.steps.split(',').list()
    if has_tear { tab.press_in("A1", "t") }
    for step in steps[..steps.size - 1] { tab.press_in(step, "enter") }
    control = steps[steps.size - 1]
    tab.focus(control)
    wait(1s)
    point = middle(tab, control)
    press_at(tab, hand, point)
    saved = tab.stored(:local, "samplers")

    // A finger lands less exactly than a mouse. There may be a third press, too.
    slip = if hand == :finger { 15.0 } else { 3.0 }
    for _ in 0..=rng.below(2) {
      wait([0ms, 200ms, 450ms][rng.below(3)])
      press_at(tab, hand, Point { ..point, x: point.x + slip * F64(rng.below(3) - 1) })
      expect tab.stored(:local, "samplers") == saved
    }

    wait(1s)
    press_at(tab, hand, point)
    expect tab.stored(:local, "samplers") != saved
    tab.close()
  }
}

test "a double click beside the guide closes it, and marks nothing" {
  tab = open_tab("/")
  tab.hover("A3")
  tab.press_in("How to play", "enter")
  wait(1s)
  for _ in 0..2 { click_in_place(tab) }
  expect tab.count(css("dialog[open]")) == 0 and tallies(tab) == ["0/16", "0/3"]
  wait(1s)
  click_in_place(tab)
  expect mark_at(tab, "A3") == "gold cross"
}

test "a quick press on the paper counts if it's somewhere else, or follows one on the paper" {
  tab = open_game(duckling, "B4", Map())
  hand = each(Hand.all)
  tab.click("Start over")
  press_at(tab, hand, middle(tab, "Cancel"))
  for name in ["E4", "A1", "A1", "A1"] { press_at(tab, hand, middle(tab, name)) }
  expect tallies(tab) == ["2/16", "0/3"]
}
