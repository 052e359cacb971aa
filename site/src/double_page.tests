// The second half of a double click or tap lands on whatever the first half uncovered.
import random
import test_tabs { BrowserTab, css, open_tab, wait }
import ./helpers { duckling, fox, whale }
import ./shapes { Point }
import ./steps { click_in_place, mark_at, open_game, tallies, verdict, windows }

with test_tabs

fn middle(tab: BrowserTab, target: Str) -> Point {
  box = tab.bounding_box(target)
  Point { x: box.x + box.width / 2.0, y: box.y + box.height / 2.0 }
}

type Hand = mouse | finger

// Clicks or taps a point of the window, whatever is there.
fn press_at(tab: BrowserTab, hand: Hand, point: Point) {
  top = if tab.count(css("dialog[open]")) > 0 { css("dialog[open]") } else { css("html") }
  box = tab.bounding_box(top)
  (x, y) = (point.x - box.x, point.y - box.y)
  if hand == :finger {
    tab.finger_down(top, x, y)
    tab.finger_up()
  } else {
    tab.point_at(top, x, y)
    click_in_place(tab)
  }
}

test "a double click on \"Keep charting\" leaves the fox as it was" {
  tab = open_game(fox, "", fox.picture())
  tab.click("Turn the frame")
  tab.double_click("Keep charting")
  expect tallies(tab) == ["50/50", "5/5", "5/5"]
}

test "a double click on \"Cancel\" marks nothing, and a click a second later does" {
  tab = open_game(duckling, "B4 D6", duckling.picture())
  tab.click("Start over")
  tab.double_click("Cancel")
  expect mark_at(tab, "F4") == "blank" and verdict(tab) == ["Only your chart fits."]
  wait(1s)
  click_in_place(tab)
  expect mark_at(tab, "F4") == "gold cross"
}

test "a double tap on the wall leaves the whale as it was" {
  tab = open_game(whale, "", whale.picture())
  tab.resize(390, 800)
  for target in ["Sampler 1", "Go to the wall"] {
    tab.tap(target)
    wait(1s)
  }

  point = middle(tab, "Sampler 6")
  tab.tap("Sampler 6")
  press_at(tab, :finger, point)
  expect tallies(tab) == ["31/31", "8/8", "1/1"]
}

// Each control that puts the paper in its own place, with those that lead to it, and the size of a
// window in which it does so.
table Cover     | steps: Str                           | width: Int | height: Int {
  question      | "Turn the frame,Keep charting"       | 1280       | 800
  cancel        | "Start over,Cancel"                  | 1280       | 800
  paper_over    | "Start over,Paper it over"           | 390        | 700
  guide         | "How to play,Back to the frame"      | 390        | 450
  other_sampler | "Go to the wall,Sampler 6"           | 390        | 800
  same_sampler  | "Sampler 5,Go to the wall,Sampler 5" | 390        | 800
}

test "presses that go on from one that uncovered the paper change nothing, and a later one does" {
  set_time_limit(120s)
  (cover, hand) = (each(Cover.all), each(Hand.all))
  var rng = random.new(2 * Int(cover) + Int(hand))
  for has_tear in [false, true] {
    tab = open_game(duckling, "B4", Map())
    tab.resize(cover.width, cover.height)
    steps = cover.steps.split(',').list()
    if has_tear { tab.press_in("A1", "t") }
    for step in steps[..steps.size - 1] { tab.press_in(step, "enter") }
    control = steps[steps.size - 1]
    tab.focus(control)
    wait(1s)
    point = middle(tab, control)
    press_at(tab, hand, point)
    saved = tab.stored(:local, "samplers")

    // A finger lands less exactly than a mouse. There may be a third press, too.
    slip = if hand == :finger { 15.0 } else { 3.0 }
    for _ in 0..=rng.below(2) {
      wait([0ms, 200ms, 450ms][rng.below(3)])
      press_at(tab, hand, Point { ..point, x: point.x + slip * F64(rng.below(3) - 1) })
      expect tab.stored(:local, "samplers") == saved
    }

    wait(1s)
    press_at(tab, hand, point)
    expect tab.stored(:local, "samplers") != saved
    tab.close()
  }
}

test "a double click beside the guide closes it, and marks nothing" {
  tab = open_tab("/")
  tab.hover("A3")
  tab.press_in("How to play", "enter")
  wait(1s)
  for _ in 0..2 { click_in_place(tab) }
  expect tab.count(css("dialog[open]")) == 0 and tallies(tab) == ["0/16", "0/3"]
  wait(1s)
  click_in_place(tab)
  expect mark_at(tab, "A3") == "gold cross"
}

test "a quick press on the paper counts if it's somewhere else, or follows one on the paper" {
  tab = open_game(duckling, "B4", Map())
  hand = each(Hand.all)
  tab.click("Start over")
  press_at(tab, hand, middle(tab, "Cancel"))
  for name in ["E4", "A1", "A1", "A1"] { press_at(tab, hand, middle(tab, name)) }
  expect tallies(tab) == ["2/16", "0/3"]
}

test "just after a tear, a click on any square marks nothing, but a key does" {
  tab = open_tab("/")
  for target in ["Tear a window", "B4"] { tab.click(target) }
  wait(200ms)
  tab.click("E5")
  expect mark_at(tab, "E5") == "blank"
  wait(1s)
  tab.click("E5")
  expect mark_at(tab, "E5") == "gold cross"
  for target in ["Tear a window", "A1"] { tab.click(target) }
  tab.press("enter")
  expect mark_at(tab, "A1") == "gold cross" and windows(tab) == 3
}
